# Notes

## Rules that must always hold
1. Every win that's listed can be played as it's written, so it never fails when I paste it as a
   solution, and it never spends mana that I don't have.
2. Skipping reordered actions never hides a win.
3. Undoing an action puts the table back exactly, with all that its triggers did.
4. A limit can make my puzzle's verdict unknown, but never changes it to another. If a limit stopped
   any branch of the search, the puzzle is never called unique, impossible or "as intended".
5. If nothing stopped the search and my puzzle has a second win, I'm told.
6. A combination that's called endless really can go on forever.
7. The wins that are listed are different from each other.
8. My puzzle is called "as intended" only if every solution wins as written and there's no other win
   or shortcut, listed or not. It's called "not as intended" only if a solution really fails or some
   win really isn't one of mine.
9. `damage WHO mana` deals exactly the mana that I have at that moment, and leaves my mana as it
   was.
10. `summon` brings in only a copy that's in reserve or has died.
11. One event's triggers fire in the order that their cards are described.

## Other rules
- A line that takes all the actions of a shorter win, and some more, is that win with padding, even
  if it needs the extra ones because it takes the others in another order. So a puzzle that names no
  solution is still unique if its one win is a shortcut, and a unit that's played but needn't attack
  isn't listed as unused.
- A card or a power that asks for a target can't be used without one. A unit can't be the target of
  its own `play`, and a unit with no attack can't attack.
- A report numbers a card's copies from the board, then the hand, then the reserve. A win uses the
  first of those on your board, unless it matters which.
- Of several copies in the hand, the first is the one that's played. So a solution's `play Imp #2`
  fails while Imp #1 is in the hand, and the reason says so. A spell's number makes no difference,
  and a step may number a card that the report wouldn't, if there is such a copy.
- An effect on several units hits them all at once, so units that die together don't set off each
  other's `when ally dies`.
- A trigger that's waiting still fires if its unit has left the board. Effects do nothing to a unit
  that's off the board, except that `return self` also brings back a spent spell or a dead unit.
- Unused cards are taken out one at a time, from the last described. One isn't listed if the line
  would win sooner without it, and may not be if it only offsets another unused card.
- A unit that enters again has its printed attack and health.
- An action whose triggers repeat forever without beating the foe ends nothing and wins nothing. It
  doesn't count as a stopped branch. One whose triggers pass `--max-triggers` first does. A
  solution's triggers are called endless or stopped just when the search would call them so.
- A large puzzle in which a removed enemy could be summoned may count more tables, and so reach
  `--max-states` sooner.
- A stopped search may list wins that are padded, and may miss endless combinations. It says "not
  unique" only if the actions that all its wins share can't win by themselves. If 3 million moves
  don't settle that, or one of them passes `--max-triggers`, it lists the wins and says "unknown".
- Each way of using a card is shown in a loop at least once, and at the foe if it can go on there,
  but not with each of its other targets. A loop is listed even if it gains nothing, or if the foe
  would be beaten before it starts. Its setup is the shortest after which the round comes back to
  the same table within 100 rounds, even if the round then deals nothing.
- A loop may be shown as harmless, though it would hurt the foe through a trigger after another
  setup, or at another unit, or once you have mana. Chains are listed for each set of units, with
  copies told apart, so ten copies of a card can give 1,023.
- Nothing but a comment may follow `solution:` on its line. A colon in a comment doesn't end a
  solution.
- A step that can be read but never played, such as one with a missing target or an attack on your
  own unit, isn't refused. Its solution fails at that step.
- The win that's found just past `--max-wins` isn't listed, but it counts toward the verdict.
- `--max-triggers` doesn't cap "wins against up to N life". Once a solution has won, its last step's
  triggers are followed for up to 1,000,000, the most that the option allows. If they've neither
  ended nor repeated by then, N is the damage so far.
- Names such as Fire, Will and Fire at Will can make the report print one step for two actions.
  Pasted, it's refused as ambiguous, and a card has to be renamed. A reading that no table could
  allow, such as a target for a card that takes none, doesn't make a step ambiguous.

# Notes

## Open questions
SPEC.md leaves these to the programmer. The owner may want other answers.

- **When are two wins different?** Here a win is the actions that it takes, counted with their
  targets, in whatever order. Copies of a card count as the same card. A line that takes all the
  actions of a shorter win, and some more, is that win with padding. So if a shortcut only leaves
  steps out of the intended solution, the puzzle is still unique, and the shortcut is the one win
  that's listed. Its unused cards show that only if a whole card is left out: a unit that's played
  but needn't attack isn't unused. Nor is a line a second win if it needs its extra actions only
  because it takes the others in another order. The alternative is to let a puzzle name its intended
  solution, and report any win that differs.
- **Which endless combinations are listed?** Here it's one loop for each way of using a card, after
  its shortest setup. So a loop may be shown as harmless, though it would hurt the foe through a
  trigger after another setup, or at another unit. Chains are listed for each set of units, with
  copies told apart, so ten copies of a card can give 1,023. The alternatives are a search for loops
  that hurt the foe, and listing only the smallest sets.
- **Should the report say whether the audit finished?** It doesn't, so "unique" reads the same for a
  small puzzle that was audited and a large one that wasn't. The alternative is a line that says.
- **How large can a puzzle be?** To fit in four words, a table has at most 32 cards, of which 15 are
  units, and the foe has at most 999 life. A larger puzzle is refused.
- **Do numbers grow without end?** No. It's a rule of the invented game that mana, attack and health
  stop at 30.

## Rules that must always hold
1. Every win that's listed can be played as it's written, and never spends mana that I don't have.
2. Skipping reordered actions never hides a win.
3. Undoing an action puts the table back exactly, with all that its triggers did.
4. My puzzle is never called unique, or impossible, if a limit stopped any branch of the search.
5. If nothing stopped the search and my puzzle has a second win, I'm told.
6. A combination that's called endless really can go on forever.
7. The wins that are listed are different from each other.
8. A limit can make my puzzle's verdict unknown, but never changes it to another.

## Other rules
- A card or a power that asks for a target can't be used without one. A unit can't be the target of
  its own `play`, and a unit with no attack can't attack.
- Of several copies in the hand, the first is the one that's played. A report numbers a card's
  copies from the board, then the hand, then the reserve. A win uses the first of those on your
  board, unless it matters which.
- An effect on several units hits them all at once, so units that die together don't set off each
  other's `when ally dies`.
- A trigger that's waiting still fires if its unit has left the board. Effects do nothing to a unit
  that's off the board, except that `return self` also brings back a spent spell or a dead unit.
- Unused cards are taken out one at a time, from the last described. One isn't listed if the line
  would win sooner without it, and may not be if it only offsets another unused card.
- A unit that enters again has its printed attack and health.
- An action whose triggers repeat forever without beating the foe ends nothing and wins nothing. It
  doesn't count as a stopped branch. One whose triggers pass `--max-triggers` does.
- `--max-states` applies to each search separately. A puzzle that may have an endless combination is
  surveyed twice, and the report's counts add up both. A limit on either rules out "unique".
- A stopped search may list wins that are padded, and may miss endless combinations. It says "not
  unique" only if the actions that all its wins share can't win by themselves. If 3 million moves
  don't settle that, or one of them passes `--max-triggers`, it lists the wins and says "unknown".
- Each way of using a card is shown in a loop at least once, and at the foe if it can go on there,
  but not with each of its other targets. A loop is listed even if it gains nothing, or if the foe
  would be beaten before it starts. Its setup is the shortest after which the round comes back to
  the same table within 100 rounds.

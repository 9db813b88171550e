# Notes

## Open questions
SPEC.md leaves these to the programmer. The owner may want other answers.

- **When are two wins different?** Here a win is the actions that it takes, counted with their
  targets, in whatever order. Copies of a card count as the same card. A line that takes all the
  actions of a shorter win, and some more, is that win with padding. So if a shortcut only leaves
  steps out of the intended solution, the puzzle is still unique, and what shows the shortcut is
  the list of unused cards.
- **How large can a puzzle be?** To fit in four words, a table has at most 32 cards, of which 15 are
  units, and the foe has at most 999 life. A larger puzzle is refused.
- **Do numbers grow without end?** No. It's a rule of the invented game that mana, attack and health
  stop at 30.

## Rules that must always hold
1. Every win that's listed can be played as it's written, and never spends mana that I don't have.
2. Skipping reordered actions never hides a win.
3. Undoing an action puts the table back exactly, with all that its triggers did.
4. My puzzle is never called unique, or impossible, if a limit stopped any branch of the search.
5. If nothing stopped the search and my puzzle has a second win, I'm told.
6. A combination that's called endless really can go on forever.

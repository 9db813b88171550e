// Checks that wins are different from each other. It shares no logic with the search for them.
import ./puzzle { Action, Puzzle, Side, Verb }

// What a piece is called, if copies of a card can't be told apart.
pub data Name { card: Size, side: Side }

pub type Aimed = nothing | foe | unit(Name?)

pub data Deed { verb: Verb, source: Name?, target: Aimed }

// Says that each line takes some action more often than each other line does. So none of them is
// another in a new order, or with other copies of its cards, or with padding.
pub spec fn differ(puzzle: Puzzle, lines: [List<Action>]) -> Bool {
  every i in 0..lines.size {
    every j in 0..lines.size { i == j or has_more(puzzle, lines[i], lines[j]) }
  }
}

spec fn has_more(puzzle: Puzzle, line: [Action], other: [Action]) -> Bool {
  any deed: Deed { times(puzzle, line, deed) > times(puzzle, other, deed) }
}

pub spec fn times(puzzle: Puzzle, line: [Action], deed: Deed) -> Int {
  line.count(action => deed_of(puzzle, action) == deed)
}

pub fn are_different(puzzle: Puzzle, lines: [List<Action>]) -> Bool {
  claim result == differ(puzzle, lines)

  tallies = lines.map(line => tally(puzzle, line))
  every i in 0..lines.size {
    every j in 0..lines.size { i == j or exceeds(tallies[i], tallies[j]) }
  }
}

fn exceeds(tally: Map<Deed, Int>, other: Map<Deed, Int>) -> Bool {
  tally.any((deed, count) => count > (other.get(deed) else 0))
}

pub fn tally(puzzle: Puzzle, line: [Action]) -> Map<Deed, Int> {
  claim every deed: Deed { (result.get(deed) else 0) == times(puzzle, line, deed) }

  var counts = Map<Deed, Int>()
  for at, action in line {
    invariant every deed: Deed { (counts.get(deed) else 0) == times(puzzle, line[..at], deed) }

    counts.get_or_insert(deed_of(puzzle, action), 0) += 1
  }

  counts
}

pub fn deed_of(puzzle: Puzzle, action: Action) -> Deed {
  target: Aimed = match action.target {
    :nothing => :nothing
    :foe => :foe
    :unit(piece) => :unit(name_of(puzzle, piece))
  }

  Deed { verb: action.verb, source: name_of(puzzle, action.source), target }
}

fn name_of(puzzle: Puzzle, piece: Size) -> Name? {
  puzzle.pieces.get(piece).map(found => Name { card: found.card, side: found.side })
}

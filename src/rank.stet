// Ranks tables so that every move lowers the rank, where it can find a way to.
//
// A rank counts the ready units, and adds a weight for each card in the hand, each unit on the
// board and each point of mana. Those weights start as low as they could be, and are raised as
// moves turn up that need it.
import ./layout { Layout }
import ./packed { Field, Table }

const max_weight = 15

// A move that uses up several things has the first kind raised.
type Kind = card | mana | unit

data Term { kind: Kind, field: Field, weight: Int }

pub type Ranking { pub readonly ready_bits: u64, terms: List<Term> }

pub fn Ranking.new(layout: Layout) -> Ranking {
  var terms = List<Term>()
  for field in layout.hand {
    if field.mask != 0 { terms.push(Term { kind: :card, field, weight: 1 }) }
  }

  terms.push(Term { kind: :mana, field: layout.mana, weight: 0 })
  for unit in 0..layout.board.mask.count_ones() {
    terms.push(Term { kind: :unit, field: layout.place_of(unit), weight: 0 })
  }

  Ranking { ready_bits: layout.ready_bits(), terms }
}

// Returns how much lower the rank is after a move than before it.
pub fn Ranking.drop(self, before: Table, after: Table) -> Int {
  var drop =
    (before.words[0] & @ready_bits).count_ones() - (after.words[0] & @ready_bits).count_ones()
  for term in @terms {
    if term.weight > 0 {
      drop += term.weight * (before.get(term.field) - after.get(term.field))
    }
  }

  drop
}

// Raises the weights of what a move used up. Returns false if none could be raised.
pub fn Ranking.raise(edit self, before: Table, after: Table) -> Bool {
  kind = @terms.first_where(term => is_used_up(term, before, after))?.kind else return false
  var is_raised = false
  for edit term in @terms {
    if term.kind == kind and is_used_up(term, before, after) and term.weight < max_weight {
      term.weight += 1
      is_raised = true
    }
  }

  is_raised
}

fn is_used_up(term: Term, before: Table, after: Table) -> Bool {
  after.get(term.field) < before.get(term.field)
}

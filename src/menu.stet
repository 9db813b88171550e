// Finds all of a table's legal moves at once, by looking up a few of its fields.
import ./move_set { MoveSet }
import ./packed { Field, has, only }
import ./rules { Move, Rules, Tactic, lanes }
import ./words { Words }

// Neighboring fields share a lookup, up to this many bits.
const max_gate_bits = 11

// For each value of a field, the moves that it doesn't rule out.
data Gate<m> { field: Field, allowed: List<MoveSet<m>> }

pub type Menu<m> { gates: List<Gate<m>> }

// Returns the moves in the order that they're tried, without those of cards that never reach the
// hand. A `Pick` is a place in this list.
pub fn picks(rules: Rules) -> List<Move> {
  rules.moves()
    .filter(move => {
      tactic = rules.tactics[move / lanes]
      tactic.verb != :play or rules.layout.hand[tactic.source].mask != 0
    })
    .sorted_by(move => (move / lanes, -move))
}

pub fn Menu.new<m>(rules: Rules) -> Menu<m> {
  moves = picks(rules)
  var gates = List<Gate<m>>()
  fields = rules.layout
  gates.push(gate(rules, moves, fields.mana, (mana, tactic, _) => tactic.cost <= mana))

  packed.each_piece(rules.friendly, piece => {
    gates.push(gate(rules, moves, fields.hand[piece], (held, tactic, _) => {
      is_barred = if held == 0 { tactic.source == piece } else { has(tactic.earlier_copies, piece) }
      tactic.verb != :play or not is_barred
    }))
  })

  packed.each_piece(rules.units, unit => {
    place = Field { ..fields.board, shift: fields.board.shift + unit, mask: 1 }
    guards = rules.guards & ~rules.friendly
    gates.push(gate(rules, moves, place, (present, tactic, lane) => {
      if present == 0 { return lane != unit }
      tactic.verb != :attack or only(unit) & guards == 0 or has(guards & rules.units, lane)
    }))
  })

  packed.each_piece(rules.units & rules.friendly, unit => {
    gates.push(gate(rules, moves, fields.units[unit].ready, (ready, tactic, _) => {
      ready == 1 or tactic.verb == :play or tactic.source != unit
    }))

    // Attack never falls, so other units always have some.
    if rules.bodies[unit].attack == 0 {
      gates.push(gate(rules, moves, fields.units[unit].attack, (attack, tactic, _) => {
        attack > 0 or tactic.verb != :attack or tactic.source != unit
      }))
    }
  })

  Menu { gates: merged(gates) }
}

pub inline fn Menu.legal<m, n>(self, now: Words<n>) -> MoveSet<m> {
  var legal = MoveSet<m> { words: [u64.max_value(); m] }
  for each in @gates { legal = legal.both(each.allowed[now.get(each.field)]) }
  legal
}

// `allows` is given a value of the field, and a move's tactic and lane.
fn gate<m>(
  rules: Rules,
  moves: [Move],
  field: Field,
  allows: fn(Int, Tactic, Int) -> Bool,
) -> Gate<m> {
  allowed = List.filled_by(Int(field.mask) + 1, value => {
    var set = MoveSet<m> {}
    for pick, move in moves {
      set.add_if(u16(pick), allows(value, rules.tactics[move / lanes], move % lanes))
    }

    set
  })

  Gate { field, allowed }
}

fn merged<m>(take gates: List<Gate<m>>) -> List<Gate<m>> {
  var wide = List<Gate<m>>()
  for low in take gates.sorted_by(
    each => (each.field.word, each.field.mask == 0, -each.field.shift)
  ) {
    if edit wide.last() is some(high) and joined(high, low) is some(both) {
      high = both
    } else {
      wide.push(low)
    }
  }

  wide
}

// Returns none if the fields don't touch, or would be too wide together.
fn joined<m>(high: Gate<m>, low: Gate<m>) -> Gate<m>? {
  width = low.field.mask.bit_width()
  touches = high.field.word == low.field.word and high.field.shift == low.field.shift + width
  if width > 0 and not touches { return none }
  if high.field.mask.bit_width() + width > max_gate_bits { return none }

  mask = (high.field.mask << width) | low.field.mask
  Gate {
    field: Field { word: high.field.word, shift: high.field.shift - width, mask },
    allowed: high.allowed.flat_map(first => low.allowed.map(second => first.both(second))),
  }
}

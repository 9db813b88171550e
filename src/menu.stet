// Finds all of a table's legal moves at once, by looking up a few of its fields, and which of them
// sleep.
import ./footprint { Independence }
import ./layout { life_field }
import ./move_set { MoveSet, Pick }
import ./packed { Field, has, members, only }
import ./rules { Move, Rules, Tactic, lanes }
import ./words { Words }

// The bits just below the life are looked up in this many windows.
const window_count = 3
const window_bits = 11

// For each value of a field, the moves that it doesn't rule out.
data Gate<m> { field: Field, allowed: List<MoveSet<m>> }

// The moves that are independent of one, and those of them that are tried before it.
data Neighbors<m> { independent: MoveSet<m> = MoveSet {}, earlier: MoveSet<m> = MoveSet {} }

pub type Menu<m> {
  pub readonly moves: List<Move>,
  windows: Box<[[MoveSet<m>; 1 << window_bits]; window_count]>,
  // The gates that aren't inside a window. Most puzzles have one or none.
  other_gates: List<Gate<m>>,
  neighbors: List<Neighbors<m>>,
  costless: MoveSet<m> = MoveSet {},
  pub readonly independence: ProofOnly<Independence>,
}
  claim every pick in 0..min(@moves.size, @neighbors.size) {
    @neighbors[pick].are_of(pick, @moves, @independence)
  }

// Returns the moves in the order that they're tried, without those of cards that never reach the
// hand. A `Pick` is a place in this list.
pub fn picks(rules: Rules) -> List<Move> {
  rules.moves()
    .filter(move => {
      tactic = rules.tactics[move / lanes]
      tactic.verb != :play or rules.layout.hand[tactic.source].mask != 0
    })
    .sorted_by(move => (move / lanes, -move))
}

pub fn Menu.new<m>(rules: Rules, independence: Independence) -> Menu<m> {
  claim result.independence == independence

  moves = picks(rules)
  var every_move = MoveSet<m> {}
  for pick in 0..moves.size { every_move.add_if(u16(pick), true) }

  var menu = Menu {
    moves,
    windows: Box.of([[every_move; 1 << window_bits]; window_count]),
    other_gates: [],
    neighbors: List.filled_by(moves.size, pick => Neighbors<m>.of(pick, moves, independence)),
    independence: proof_only(independence),
  }

  for pick, move in moves {
    menu.costless.add_if(u16(pick), rules.tactics[move / lanes].cost == 0)
  }

  menu.neighbors.push(Neighbors { independent: every_move })
  for each in take gates_of<m>(rules, moves) { menu.add(each) }
  menu
}

// A pick that's no move, and leaves the same moves asleep.
pub inline fn Menu.stay<m>(self) -> Pick { u16(@moves.size) }

pub inline fn Menu.legal<m, n>(self, now: Words<n>) -> MoveSet<m> {
  var legal = @windows[0][Int((now.first >> window_shift(0)) % (1 << window_bits))]
  for i in 1..window_count {
    legal = legal.both(@windows[i][Int((now.first >> window_shift(i)) % (1 << window_bits))])
  }

  for each in @other_gates { legal = legal.both(each.allowed[now.get(each.field)]) }
  legal
}

// Returns what sleeps below a move. `doomed` has the table's legal moves, less the earlier ones
// that didn't lead to a dead table.
pub inline fn Menu.asleep_after<m>(
  self,
  pick: Pick,
  asleep: MoveSet<m>,
  doomed: MoveSet<m>,
) -> MoveSet<m> {
  // A move sleeps only below an independent one, and only if it slept or was doomed before that.
  claim every other in 0..64 * m {
    if pick < @moves.size and result.holds(other) {
      other < @moves.size
        and @independence.has(@moves[pick], @moves[other])
        and (asleep.holds(other) or (doomed.holds(other) and other < pick))
    }
  }

  asleep.both(@neighbors[pick].independent).either(doomed.both(@neighbors[pick].earlier))
}

// Returns the moves that are independent of this one, and are tried before it.
pub inline fn Menu.earlier<m>(self, pick: Pick) -> MoveSet<m> { @neighbors[pick].earlier }

// Returns moves after which this one is still legal, and does the same.
pub inline fn Menu.harmless_to<m>(self, pick: Pick) -> MoveSet<m> {
  independent = @neighbors[pick].independent
  if @costless.has(pick) { independent } else { independent.both(@costless) }
}

inline fn window_shift(window: Int) -> Int { life_field.shift - window_bits * (window + 1) }

fn Menu.add<m>(edit self, take added: Gate<m>) {
  field = added.field
  for i in 0..window_count {
    offset = if field.mask == 0 { 0 } else { field.shift - window_shift(i) }
    if field.word == 0 and 0 <= offset <= window_bits - field.mask.bit_width() {
      for bits, edit allowed in @windows[i] {
        allowed = allowed.both(added.allowed[(bits >> offset) & Int(field.mask)])
      }

      return
    }
  }

  @other_gates.push(added)
}

fn Neighbors.of<m>(own: Size, moves: [Move], independence: Independence) -> Neighbors<m> {
  claim result.are_of(own, moves, independence)

  var found = Neighbors<m> {}
  for pick, other in moves {
    is_independent = independence.has(moves[own], other)
    found.independent.add_if(u16(pick), is_independent)
    found.earlier.add_if(u16(pick), is_independent and pick < own)
  }

  found
}

spec fn Neighbors.are_of<m>(self, own: Int, moves: [Move], independence: Independence) -> Bool {
  every other in 0..64 * m {
    is_independent =
      0 <= own < moves.size and other < moves.size and independence.has(moves[own], moves[other])
    (is_independent or not @independent.holds(other))
      and ((is_independent and other < own) or not @earlier.holds(other))
  }
}

fn gates_of<m>(rules: Rules, moves: [Move]) -> List<Gate<m>> {
  var gates = List<Gate<m>>()
  fields = rules.layout
  gates.push(gate(rules, moves, fields.mana, (mana, tactic, _) => tactic.cost <= mana))

  for piece in members(rules.friendly) {
    gates.push(gate(rules, moves, fields.hand[piece], (held, tactic, _) => {
      is_barred = if held == 0 { tactic.source == piece } else { has(tactic.earlier_copies, piece) }
      tactic.verb != :play or not is_barred
    }))
  }

  for unit in members(rules.units) {
    guards = rules.guards & ~rules.friendly
    gates.push(gate(rules, moves, fields.place_of(unit), (present, tactic, lane) => {
      if present == 0 { return lane != unit }
      tactic.verb != :attack or only(unit) & guards == 0 or has(guards & rules.units, lane)
    }))
  }

  for unit in members(rules.units & rules.friendly) {
    gates.push(gate(rules, moves, fields.units[unit].ready, (ready, tactic, _) => {
      ready == 1 or tactic.verb == :play or tactic.source != unit
    }))

    // Attack never falls, so other units always have some.
    if rules.bodies[unit].attack == 0 {
      gates.push(gate(rules, moves, fields.units[unit].attack, (attack, tactic, _) => {
        attack > 0 or tactic.verb != :attack or tactic.source != unit
      }))
    }
  }

  gates
}

// `allows` is given a value of the field, and a move's tactic and lane.
fn gate<m>(
  rules: Rules,
  moves: [Move],
  field: Field,
  allows: fn(Int, Tactic, Int) -> Bool,
) -> Gate<m> {
  allowed = List.filled_by(Int(field.mask) + 1, value => {
    var set = MoveSet<m> {}
    for pick, move in moves {
      set.add_if(u16(pick), allows(value, rules.tactics[move / lanes], move % lanes))
    }

    set
  })

  Gate { field, allowed }
}

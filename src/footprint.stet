// Works out which moves are independent, from masks of what each one may read and write.
//
// If two moves are independent and can be made one after the other, then they can be made in the
// other order too, and lead to the same table, unless the foe is beaten on the way.
import ./packed { Pieces, Table, each_piece, has, only }
import ./puzzle { Event }
import ./rules { Move, Rules, Step, Trigger, aimed, foe, lanes, trigger }

// A set of the table's cells: where each piece is, each unit's attack and health, whether each unit
// is ready, and the mana. The foe's life has no cell, since it only falls and nothing depends on
// it.
type Cells = u64

fn places(pieces: Pieces) -> Cells { pieces }
fn stats(units: Pieces) -> Cells { u64(units) << 32 }
fn readiness(units: Pieces) -> Cells { u64(units) << 47 }
const mana: Cells = 1 << 62

// Boosts give the same sum in any order, so they don't clash with each other, as writes would.
data Footprint { reads: Cells = 0, writes: Cells = 0, boosts: Cells = 0 }

fn disturbs(a: Footprint, b: Footprint) -> Bool {
  (a.writes & (b.reads | b.writes | b.boosts)) | (a.boosts & b.reads) != 0
}

// A set of moves is a row of words, with a bit for each move.
pub type Independence { row_size: Size, words: List<u64> }

// With this, no two moves are independent, so a search skips nothing.
pub fn Independence.empty(rules: Rules) -> Independence {
  row_size = rules.move_count().ceil_div(64)
  Independence { row_size, words: List.filled(rules.move_count() * row_size, u64(0)) }
}

pub fn Independence.of(rules: Rules) -> Independence {
  footprints = rules.moves().map(move => (move, footprint_of(rules, move)))
  var found = Independence.empty(rules)
  for (a, first) in footprints {
    for (b, second) in footprints {
      if not disturbs(first, second) and not disturbs(second, first) {
        found.words[a * found.row_size + b / 64] |= u64(1) << (b % 64)
      }
    }
  }

  found
}

pub fn Independence.has(self, a: Move, b: Move) -> Bool {
  (@words[a * @row_size + b / 64] >> (b % 64)) & 1 == 1
}

// Returns a mask of the table's bits that a move may read. With the others it can only pay its
// cost, take life from the foe, add a boost, and reset a unit that enters or leaves.
pub fn deciding_bits(rules: Rules, move: Move) -> Table {
  touched = footprint_of(rules, move)
  cells = touched.reads | touched.writes
  tactic = rules.tactics[move / lanes]
  fighters = if tactic.verb == :attack { only(tactic.source) | only(move % lanes) } else { 0 }
  fields = rules.layout
  var mask = Table {}
  if touched.writes & mana != 0 { mask.fill(fields.mana) }
  each_piece(u32.wrap(cells), piece => mask.fill(fields.hand[piece]))
  mask.put(fields.board, u32.wrap(cells) & rules.units)
  each_piece(rules.units, unit => {
    if has(fighters, unit) { mask.fill(fields.units[unit].attack) }
    if touched.writes & places(only(unit)) != 0 { mask.fill(fields.units[unit].health) }
    if cells & readiness(only(unit)) != 0 { mask.fill(fields.units[unit].ready) }
  })

  mask
}

// Returns the units that a move may boost.
pub fn boosted_units(rules: Rules, move: Move) -> Pieces {
  u32(footprint_of(rules, move).boosts >> 32)
}

// Follows all that a move could do on any table, through every trigger that it could set off.
//
// Whatever touches a unit reads its place. So a unit's coming or going is just a write of its
// place, though it resets the unit's other cells too.
type Tracer { rules: read Rules, touched: Footprint = Footprint {}, seen: Set<Trigger> = Set() }

fn footprint_of(rules: Rules, move: Move) -> Footprint {
  tactic = rules.tactics[move / lanes]
  source = only(tactic.source)
  target = only(move % lanes) & ~foe
  var tracer = Tracer { rules }
  tracer.touched.reads = places(source | target | tactic.earlier_copies)

  // Two payments that are affordable in one order are affordable in the other, so paying only
  // clashes with gaining mana.
  if tactic.cost > 0 { tracer.touched.reads |= mana }

  match tactic.verb {
    :play if has(rules.units, tactic.source) => tracer.enter(source)
    :play => {
      tracer.touched.writes |= places(source)
      tracer.set_off(:spell, rules.units)
    }
    :power => tracer.touched.writes |= readiness(source)
    :attack => {
      tracer.touched.reads |= stats(source) | places(rules.guards & tactic.targets)
      tracer.touched.writes |= readiness(source)
      tracer.set_off(:attacks, source)
      if target != 0 { tracer.damage(source | target) }
    }
  }

  tracer.run(tactic.steps, target)
  tracer.touched
}

fn Tracer.run(edit self, steps: [Step], target: Pieces) {
  for step in steps {
    match step {
      :damage(reach, _) => @damage(aimed(reach, target) & ~foe)
      :boost(reach, _, _) => {
        @touched.reads |= places(aimed(reach, target))
        @touched.boosts |= stats(aimed(reach, target))
      }
      :ready(reach) => {
        @touched.reads |= places(aimed(reach, target))
        @touched.writes |= readiness(aimed(reach, target))
      }
      :recall(reach) => @touched.writes |= places(aimed(reach, target))
      :recall_self(piece) => @touched.writes |= places(only(piece))
      :summon(copies) => @enter(copies)
      :mana(_) => @touched.writes |= mana
    }
  }
}

// Any damage may kill.
fn Tracer.damage(edit self, units: Pieces) {
  @touched.writes |= places(units)
  @set_off(:hurt, units)
  @set_off(:dies, units)
  each_piece(units, unit => @set_off(:ally_dies, @rules.allies_of(unit) & ~only(unit)))
}

fn Tracer.enter(edit self, units: Pieces) {
  @touched.writes |= places(units)
  each_piece(units, unit => @set_off(:ally_enters, @rules.allies_of(unit) & ~only(unit)))
}

fn Tracer.set_off(edit self, event: Event, units: Pieces) {
  listeners = units & @rules.listeners[Int(event)]
  @touched.reads |= places(listeners)
  each_piece(listeners, unit => {
    if @seen.add(trigger(event, unit)) { @run(@rules.triggers[trigger(event, unit)], 0) }
  })
}

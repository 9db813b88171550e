// Remembers what each move did, so that doing it again takes one addition for each word.
//
// A move reads only a few fields, and those take few values. So it's made in the game, triggers and
// all, just the first time that it meets those values, and is then unmade.
import hint
import ./footprint { deciding_bits }
import ./game { Game }
import ./layout { life_field }
import ./move_set { Pick }
import ./packed { Table, Words }
import ./puzzle { max_stat }
import ./rules { Move, Rules }
import ./menu

const entry_bits = 14

data Entry<n> {
  // The bits that decided what the move did, with its pick plus one in place of the life.
  key: Words<n> = [0; n],
  // The first word loses its other bits, and then each word has its change added.
  kept: u64 = 0,
  change: Words<n> = [0; n],
}

pub type Memo<n> {
  rules: read Rules,
  moves: List<Move>,
  masks: List<Words<n>>,
  // An entry's second place is next to its first, and holds the older of the two.
  entries: List<Entry<n>>,
  ready_bits: u64,
  // Between moves, its table has all the mana and every ready bit, to see what a move takes away.
  game: Game,
}

pub fn Memo.new<n>(rules: Rules) -> Memo<n> {
  moves = menu.picks(rules)
  var plenty = Table {}
  for unit in rules.layout.units { plenty.fill(unit.ready) }
  ready_bits = plenty.words[0]
  plenty.put(rules.layout.mana, max_stat)
  plenty.put(life_field, rules.start.get(life_field))
  Memo {
    rules,
    moves,
    masks: moves.map(move => deciding_bits(rules, move).first_words<n>()),
    entries: List.filled(1 << entry_bits, Entry<n> {}),
    ready_bits,
    game: Game.new(plenty),
  }
}

// Says whether the result of `after` has beaten the foe. If so, it's no longer a table.
pub inline fn is_won<n>(now: Words<n>) -> Bool { Int.wrap(now[0]) < 1 << life_field.shift }

// Returns the table after a legal move. If the move's triggers may not finish, that's the same
// table again, and only the game can say what happens.
pub inline fn Memo.after<n>(edit self, now: Words<n>, pick: Pick) -> Words<n> {
  var key = now
  for i in 0..n { key[i] &= @masks[pick][i] }
  key[0] |= u64(pick + 1) <<% life_field.shift
  at = Int(packed.hash(key) >> (64 - entry_bits))
  if not packed.is_same(@entries[at].key, key) { @recall(at, key, pick) }

  var next = now
  next[0] &= @entries[at].kept
  for i in 0..n { next[i] = next[i] +% @entries[at].change[i] }
  next
}

// Puts a key's entry in its first place.
fn Memo.recall<n>(edit self, at: Int, key: Words<n>, pick: Pick) {
  hint.no_inline()
  @entries.swap(at, at ^ 1)
  if @entries[at].key != key { @entries[at] = @learn(key, pick) }
}

fn Memo.learn<n>(edit self, key: Words<n>, pick: Pick) -> Entry<n> {
  mask = @masks[pick]
  mark = @game.mark()
  for i in 0..n {
    @game.suppose(i, (@game.now().words[i] & ~mask[i]) | (key[i] & mask[i]))
  }

  var before = @game.now()
  outcome = @game.make(@rules, @moves[pick])
  after = @game.now()
  @game.unmake(mark)
  if outcome is :endless(_) | :stopped { return Entry { key, kept: u64.max_value() } }

  var entry = Entry { key, kept: ~(@ready_bits & ~mask[0] & ~after.words[0]) }
  before.words[0] &= entry.kept
  for i in 0..n { entry.change[i] = after.words[i] -% before.words[i] }
  entry
}

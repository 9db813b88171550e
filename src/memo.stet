// Remembers what each move did, so that doing it again takes one addition for each word.
//
// A move reads only a few fields, and those take few values. So it's made in the game, triggers and
// all, just the first time that it meets those values, and is then unmade.
import hint
import ./footprint { deciding_bits }
import ./game { Game }
import ./layout { life_field }
import ./move_set { Pick }
import ./packed { Table }
import ./puzzle { max_stat }
import ./rules { Move, Rules }
import ./words { Words }
import ./menu

const entry_bits = 14

data Entry<n> {
  // The bits that decided what the move did, with its pick plus one in place of the life.
  key: Words<n> = Words {},
  // The first word loses its other bits, and then each word has its change added.
  kept: u64 = 0,
  change: Words<n> = Words {},
}

pub type Memo<n> {
  rules: read Rules,
  moves: List<Move>,
  masks: List<Words<n>>,
  // An entry's second place is next to its first, and holds the older of the two.
  entries: List<Entry<n>>,
  ready_bits: u64,
  // Between moves, its table has all the mana and every ready bit, to see what a move takes away.
  game: Game,
}

pub fn Memo.new<n>(rules: Rules) -> Memo<n> {
  moves = menu.picks(rules)
  var plenty = Table {}
  for unit in rules.layout.units { plenty.fill(unit.ready) }
  ready_bits = plenty.words[0]
  plenty.put(rules.layout.mana, max_stat)
  plenty.put(life_field, rules.start.get(life_field))
  Memo {
    rules,
    moves,
    masks: moves.map(move => Words<n>.of(deciding_bits(rules, move))),
    entries: List.filled(1 << entry_bits, Entry<n> {}),
    ready_bits,
    game: Game.new(plenty),
  }
}

// Says whether the result of `after` has beaten the foe. If so, it's no longer a table.
pub inline fn is_won<n>(now: Words<n>) -> Bool { Int.wrap(now.first) < 1 << life_field.shift }

// Returns the table after a legal move. If the move's triggers may not finish, that's the same
// table again, and only the game can say what happens.
pub inline fn Memo.after<n>(edit self, now: Words<n>, pick: Pick) -> Words<n> {
  key = @key(now, pick)
  at = Int(key.hash() >> (64 - entry_bits))
  if not @entries[at].key.is_same(key) {
    hint.cold_path()
    @recall(at, now, pick)
  }

  now.with_first(now.first & @entries[at].kept).zip(@entries[at].change, (a, b) => a +% b)
}

inline fn Memo.key<n>(self, now: Words<n>, pick: Pick) -> Words<n> {
  bits = now.zip(@masks[pick], (a, b) => a & b)
  bits.with_first(bits.first | (u64(pick) + 1) <<% life_field.shift)
}

// Puts a move's entry in its first place.
fn Memo.recall<n>(edit self, at: Int, now: Words<n>, pick: Pick) {
  hint.no_inline()
  @entries.swap(at, at ^ 1)
  if @entries[at].key != @key(now, pick) { @entries[at] = @learn(now, pick) }
}

fn Memo.learn<n>(edit self, now: Words<n>, pick: Pick) -> Entry<n> {
  (key, mask, mark) = (@key(now, pick), @masks[pick].whole(), @game.mark())
  for i, word in now.whole().words[..2 + n] {
    @game.suppose(i, (@game.now().words[i] & ~mask.words[i]) | (word & mask.words[i]))
  }

  before = Words<n>.of(@game.now())
  outcome = @game.make(@rules, @moves[pick])
  after = Words<n>.of(@game.now())
  @game.unmake(mark)
  if outcome is :endless(_) | :stopped { return Entry { key, kept: u64.max_value() } }

  kept = ~(@ready_bits & ~mask.words[0] & ~after.first)
  Entry { key, kept, change: after.zip(before.with_first(before.first & kept), (a, b) => a -% b) }
}

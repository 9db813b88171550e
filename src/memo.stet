// Remembers what each move did, so that doing it again takes one addition for each word.
//
// A move reads only a few fields, and those take few values. So it's made in the game, triggers and
// all, just the first time that it meets those values, and is then unmade.
import hint
import ./footprint { deciding_bits }
import ./game { Game }
import ./layout { life_field }
import ./move_set { Pick }
import ./packed { Table }
import ./puzzle { max_stat }
import ./rank { Ranking }
import ./rules { Move, Rules }
import ./words { Words }
import ./menu

const entry_bits = 14

data Entry<n> {
  // The bits that decided what the move did, with its pick plus one in place of the life.
  key: Words<n> = Words {},
  // The first word loses its other bits, and then each word has its change added.
  kept: u64 = 0,
  change: Words<n> = Words {},
  // How much the rank falls, apart from the bits that aren't kept.
  drop: i16 = 0,
}

pub type Memo<n> {
  rules: read Rules,
  moves: List<Move>,
  masks: List<Words<n>>,
  // An entry's second place is next to its first, and holds the older of the two.
  entries: List<Entry<n>>,
  ready_bits: u64,
  ranking: Ranking,
  // Between moves, its table has all the mana and every ready bit, to see what a move takes away.
  game: Game,
}

pub fn Memo.new<n>(rules: Rules) -> Memo<n> {
  moves = menu.picks(rules)
  var plenty = Table {}
  plenty.words[0] = rules.layout.ready_bits()
  plenty.put(rules.layout.mana, max_stat)
  plenty.put(life_field, rules.start.get(life_field))
  Memo {
    rules,
    moves,
    masks: moves.map(move => Words<n>.of(deciding_bits(rules, move))),
    entries: List.filled(1 << entry_bits, Entry<n> {}),
    ready_bits: rules.layout.ready_bits(),
    ranking: Ranking.new(rules.layout),
    game: Game.new(plenty),
  }
}

// Says whether the result of `after` has beaten the foe. If so, it's no longer a table.
pub inline fn is_won<n>(now: Words<n>) -> Bool { Int.wrap(now.first) < 1 << life_field.shift }

// Returns the table after a legal move. If the move's triggers may not finish, that's the same
// table again, and only the game can say what happens.
pub inline fn Memo.after<n>(edit self, now: Words<n>, pick: Pick) -> Words<n> {
  @after_and_drop(now, pick).0
}

// Also returns how much the move lowers the rank.
pub inline fn Memo.after_and_drop<n>(edit self, now: Words<n>, pick: Pick) -> (Words<n>, i16) {
  key = @key(now, pick)
  at = Int(key.hash() >> (64 - entry_bits))
  if not @entries[at].key.is_same(key) {
    hint.cold_path()
    @recall(at, now, pick)
  }

  entry = @entries[at]
  next = now.with_first(now.first & entry.kept).zip(entry.change, (a, b) => a +% b)
  (next, entry.drop +% i16((now.first & ~entry.kept).count_ones()))
}

// Tries to change the ranking so that a move which didn't lower the rank will.
pub fn Memo.rerank<n>(edit self, before: Words<n>, after: Words<n>) {
  if @ranking.raise(before.whole(), after.whole()) { @entries.fill(Entry {}) }
}

inline fn Memo.key<n>(self, now: Words<n>, pick: Pick) -> Words<n> {
  bits = now.zip(@masks[pick], (a, b) => a & b)
  bits.with_first(bits.first | (u64(pick) + 1) <<% life_field.shift)
}

// Puts a move's entry in its first place.
fn Memo.recall<n>(edit self, at: Int, now: Words<n>, pick: Pick) {
  hint.no_inline()
  @entries.swap(at, at ^ 1)
  if @entries[at].key != @key(now, pick) { @entries[at] = @learn(now, pick) }
}

fn Memo.learn<n>(edit self, now: Words<n>, pick: Pick) -> Entry<n> {
  (key, mask, mark) = (@key(now, pick), @masks[pick].whole(), @game.mark())
  for i, word in now.whole().words[..2 + n] {
    @game.suppose(i, (@game.now().words[i] & ~mask.words[i]) | (word & mask.words[i]))
  }

  before = Words<n>.of(@game.now())
  outcome = @game.make(@rules, @moves[pick])
  after = Words<n>.of(@game.now())
  @game.unmake(mark)
  if outcome is :endless(_) | :stopped { return Entry { key, kept: u64.max_value() } }

  kept = ~(@ready_bits & ~mask.words[0] & ~after.first)
  base = before.with_first(before.first & kept)
  drop = i16(@ranking.drop(base.whole(), after.whole()))
  Entry { key, kept, change: after.zip(base, (a, b) => a -% b), drop }
}

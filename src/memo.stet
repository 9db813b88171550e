// Remembers what each move did, so that doing it again takes one addition for each word.
//
// A move reads only a few fields, and those take few values. So it's made in the game, triggers and
// all, just the first time that it meets those values, and is then unmade.
import hint
import ./footprint { deciding_bits }
import ./game { Game }
import ./layout { life_field }
import ./move_set { Pick }
import ./packed { Table }
import ./puzzle { max_stat }
import ./rank { Ranking }
import ./rules { Move, Rules }
import ./words { Words }
import ./menu

const entry_bits = 14
const life_bits: u64 = life_field.mask << life_field.shift

data Entry<n> {
  // The bits that decided what the move did, with its pick plus one in place of the life.
  key: Words<n> = Words {},
  // The first word loses its other bits, and then each word has its change added.
  kept: u64 = 0,
  change: Words<n> = Words {},
  // How much the rank falls, apart from the bits that aren't kept.
  drop: Int = 0,
}

// The table after a move, and how much lower its rank is.
pub data Result<n> { now: Words<n>, drop: Int }

pub type Memo<n> {
  rules: read Rules,
  moves: List<Move>,
  // For each pick, a mask that makes its key from a table whose life bits are all set.
  masks: List<Words<n>>,
  // An entry's second place is next to its first, and holds the older of the two.
  entries: List<Entry<n>>,
  ready_bits: u64,
  ranking: Ranking,
  // Between moves, its table has all the mana and every ready bit, to see what a move takes away.
  game: Game,
} where entries.size == 1 << entry_bits

// The pick after the last move's changes nothing.
pub fn Memo.new<n>(rules: Rules) -> Memo<n> {
  moves = menu.picks(rules)
  var plenty = Table {}
  plenty.words[0] = rules.layout.ready_bits()
  plenty.put(rules.layout.mana, max_stat)
  plenty.put(life_field, rules.start.get(life_field))
  masks = List.filled_by(moves.size + 1, pick => {
    var mask = if pick < moves.size { deciding_bits(rules, moves[pick]) } else { Table {} }
    mask.put(life_field, pick + 1)
    Words<n>.of(mask)
  })

  Memo {
    rules,
    moves,
    masks,
    entries: List.filled(1 << entry_bits, Entry<n> {}),
    ready_bits: rules.layout.ready_bits(),
    ranking: Ranking.new(rules.layout),
    game: Game.new(plenty),
  }
}

// Says whether the result of `after` has beaten the foe. If so, it's no longer a table.
pub inline fn is_won<n>(now: Words<n>) -> Bool { Int.wrap(now.first) < 1 << life_field.shift }

// Returns the table after a legal move. If the move's triggers may not finish, that's the same
// table again, and only the game can say what happens.
pub inline fn Memo.after<n>(edit self, now: Words<n>, pick: Pick) -> Words<n> {
  @result(now, pick).now
}

pub inline fn Memo.result<n>(edit self, now: Words<n>, pick: Pick) -> Result<n> {
  loop {
    if @recall(now, pick) is some(result) { return result }
    @study(now, pick)
  }
}

// Returns none if the move has to be studied first.
pub inline fn Memo.recall<n>(self, now: Words<n>, pick: Pick) -> Result<n>? {
  key = @key(now, pick)
  entry = @entries[place_of(key)]
  if not entry.key.is_same(key) { return none }
  Result {
    now: now.with_first(now.first & entry.kept).zip(entry.change, (a, b) => a +% b),
    drop: entry.drop +% (now.first & ~entry.kept).count_ones(),
  }
}

// Puts a move's entry in its first place.
pub fn Memo.study<n>(edit self, now: Words<n>, pick: Pick) {
  hint.no_inline()
  key = @key(now, pick)
  at = place_of(key)
  @entries.swap(at, at ^ 1)
  if not @entries[at].key.is_same(key) { @entries[at] = @learn(now, pick) }
}

// Tries to change the ranking so that a move which didn't lower the rank will.
pub fn Memo.rerank<n>(edit self, before: Words<n>, after: Words<n>) {
  if @ranking.raise(before.whole(), after.whole()) { @entries.fill(Entry {}) }
}

inline fn Memo.key<n>(self, now: Words<n>, pick: Pick) -> Words<n> {
  now.with_first(now.first | life_bits).zip(@masks[pick], (a, b) => a & b)
}

inline fn place_of<n>(key: Words<n>) -> Int { Int(key.hash() >> (64 - entry_bits)) }

fn Memo.learn<n>(edit self, now: Words<n>, pick: Pick) -> Entry<n> {
  unchanged = Entry { key: @key(now, pick), kept: u64.max_value() }
  move = @moves.get(pick) else return unchanged
  mask = @masks[pick].with_first(@masks[pick].first & ~life_bits)
  others = Words<n>.of(@game.now()).zip(mask, (a, b) => a & ~b)
  before = now.zip(mask, (a, b) => a & b).zip(others, (a, b) => a | b)

  mark = @game.mark()
  for i, word in before.whole().words[..2 + n] { @game.suppose(i, word) }
  outcome = @game.make(@rules, move)
  after = Words<n>.of(@game.now())
  @game.unmake(mark)
  if outcome is :endless(_) | :stopped { return unchanged }

  kept = ~(@ready_bits & ~mask.first & ~after.first)
  base = before.with_first(before.first & kept)
  drop = @ranking.drop(base.whole(), after.whole())
  Entry { key: unchanged.key, kept, change: after.zip(base, (a, b) => a -% b), drop }
}

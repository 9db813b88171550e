// Remembers what each move did, so that doing it again takes one addition for each word.
//
// A move reads only a few fields, and those take few values. So it's made in the game, triggers and
// all, just the first time that it meets those values, and is then unmade.
import ./delta { Delta, edges_of }
import ./footprint { Footprint, footprint_of }
import ./game { Game }
import ./layout { life_field }
import ./lesson { Lesson, deciding_bits }
import ./move_set { Pick }
import ./packed { Table }
import ./rank { Ranking }
import ./rules { Move, Rules }
import ./words { Words }
import ./menu

const entry_bits = 14

const life_bits: u64 = life_field.mask << life_field.shift

data Entry<n> {
  // The bits that decided what the move did, with its pick plus one in place of the life.
  key: Words<n> = Words {},
  // A table loses its other bits, and then has the delta added.
  kept: Words<n> = Words {},
  delta: Delta<n> = Delta<n>.zero(),
  // How much the rank falls, apart from the ready bits that aren't kept.
  drop: i32 = 0,
}

// The table after a move, and how much lower its rank is.
pub data Result<n> { now: Words<n>, drop: Int }

pub type Memo<n> {
  rules: read Rules,
  moves: List<Move>,
  footprints: List<Footprint>,
  // For each pick, a mask that makes its key from a table whose life bits are all set.
  masks: List<Words<n>>,
  // An entry's second place is next to its first, and holds the older of the two.
  entries: List<Entry<n>>,
  edges: Words<n>,
  ranking: Ranking,
  // Between moves, it has the puzzle's start.
  game: Game,
} where entries.size == 1 << entry_bits

// The pick after the last move's changes nothing.
pub fn Memo.new<n>(rules: Rules) -> Memo<n> {
  moves = menu.picks(rules)
  footprints = moves.map(move => footprint_of(rules, move))
  masks = List.filled_by(moves.size + 1, pick => {
    var mask = if pick < moves.size {
      deciding_bits(rules.layout, footprints[pick])
    } else {
      Table {}
    }

    mask.put(life_field, pick + 1)
    Words<n>.of(mask)
  })

  Memo {
    rules,
    moves,
    footprints,
    masks,
    entries: List.filled(1 << entry_bits, Entry<n> {}),
    edges: Words<n>.of(edges_of(rules.layout)),
    ranking: Ranking.new(rules.layout),
    game: Game.new(rules.start),
  }
}

// Says whether the result of `after` has beaten the foe. If so, it's no longer a table.
pub inline fn is_won<n>(now: Words<n>) -> Bool { Int.wrap(now.first) < 1 << life_field.shift }

// Returns the table after a legal move. If the move's triggers may not finish, that's the same
// table again, and only the game can say what happens.
pub inline fn Memo.after<n>(edit self, now: Words<n>, pick: Pick) -> Words<n> {
  @result(now, pick).now
}

pub inline fn Memo.result<n>(edit self, now: Words<n>, pick: Pick) -> Result<n> {
  loop {
    if @recall(now, pick) is some(result) { return result }
    @study(now, pick)
  }
}

// Returns none if the move has to be studied first.
pub inline fn Memo.recall<n>(self, now: Words<n>, pick: Pick) -> Result<n>? {
  key = @key(now, pick)
  entry = @entries[place_of(key)]
  if not entry.key.is_same(key) { return none }
  Result {
    now: entry.delta.added_to(now.zip(entry.kept, (a, b) => a & b), @edges),
    drop: entry.drop + (now.first & ~entry.kept.first & @ranking.ready_bits).count_ones(),
  }
}

// Puts a move's entry in its first place, or else gives the move a longer key.
pub fn Memo.study<n>(edit self, now: Words<n>, pick: Pick) {
  key = @key(now, pick)
  at = place_of(key)
  @entries.swap(at, at ^ 1)
  if not @entries[at].key.is_same(key) and @learn(now, pick) is some(entry) { @entries[at] = entry }
}

// Tries to change the ranking so that a move which didn't lower the rank will.
pub fn Memo.rerank<n>(edit self, before: Words<n>, after: Words<n>) {
  if @ranking.raise(before.whole(), after.whole()) { @entries.fill(Entry {}) }
}

inline fn Memo.key<n>(self, now: Words<n>, pick: Pick) -> Words<n> {
  now.with_first(now.first | life_bits).zip(@masks[pick], (a, b) => a & b)
}

inline fn place_of<n>(key: Words<n>) -> Int { Int(key.hash() >> (64 - entry_bits)) }

// Returns none if it had to lengthen the key.
fn Memo.learn<n>(edit self, now: Words<n>, pick: Pick) -> Entry<n>? {
  all = Words<n>.of(Table { words: [u64.max_value(); 4] })
  unchanged = Entry { key: @key(now, pick), kept: all }
  move = @moves.get(pick) else return unchanged
  lesson = try_move(edit @game, @rules, now.whole(), move, @masks[pick].whole())
  if lesson.outcome is :endless(_) | :stopped { return unchanged }
  if lesson.unsteady_stat(@rules.layout, @footprints[pick]) is some(stat) {
    var mask = @masks[pick].whole()
    mask.fill(@rules.layout.field(stat))
    @masks[pick] = Words<n>.of(mask)
    return none
  }

  kept = Words<n>.of(lesson.kept_bits(@rules.layout))
  base = Words<n>.of(lesson.before).zip(kept, (a, b) => a & b)
  Entry {
    key: unchanged.key,
    kept,
    delta: Delta.between(base, Words<n>.of(lesson.after), @edges),
    drop: i32(@ranking.drop(base.whole(), lesson.after)),
  }
}

// Makes a move and unmakes it. With all of the foe's life, it takes as much as it ever will.
fn try_move(edit game: Game, rules: Rules, now: Table, move: Move, mask: Table) -> Lesson {
  var before = now
  before.put(life_field, rules.start.get(life_field))
  mark = game.mark()
  for i, word in before.words { game.suppose(i, word) }
  outcome = game.make(rules, move)
  lesson = Lesson { mask, before, after: game.now(), moved: game.moved, outcome }
  game.unmake(mark)
  lesson
}

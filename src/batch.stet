// One core's share of a sweep's step. It makes the moves from some lines, sorts the results by
// shard, and then takes back those that the shards found new.
import ./atlas { Ledger }
import ./distances { dead }
import ./entry { Result, is_won }
import ./memo { Memo }
import ./menu { Menu }
import ./move_set { MoveSet, Pick }
import ./shards { shard_count, shard_of }
import ./survey { Effort }
import ./tiles { Tiles }
import ./words { Words }

// How many lookups are started before the first is finished.
const lookahead = 24

// The end of a line of moves. The lines are also their own change log: each holds the words that
// the next move changed, so going back to it unmakes that move.
pub data Line<n, m> {
  now: Words<n> = Words {},
  asleep: MoveSet<m> = MoveSet {},
  // The line that this one goes on from, and the move that it adds.
  parent: u32 = 0,
  pick: Pick = 0,
  // How many ranks the table is below the one that has come up.
  wait: i16 = 0,
}

// A move from one of the lines, and the `wait` after it.
data Branch { line: u32 = 0, pick: Pick = 0, wait: i16 = 0 }

// A question for a shard, about the table that one of the branches leads to. Two facts share its
// last field, since a separate flag would make most queries a third larger.
data Query<n> { now: Words<n> = Words {}, hash: u32 = 0, branch_and_due: u32 = 0 }

inline fn Query.new<n>(now: Words<n>, hash: u32, branch: Size, is_due: Bool) -> Query<n> {
  Query { now, hash, branch_and_due: u32(2 * branch + Int(is_due)) }
}

// The place of its branch in the batch.
inline fn Query.branch<n>(self) -> u32 { @branch_and_due / 2 }

// Says whether the table's rank has come up.
inline fn Query.is_due<n>(self) -> Bool { @branch_and_due % 2 == 1 }

// A move that doesn't lower the rank, or one that wins or leads to a table that's alive.
pub type Obstacle<n> = rise(before: Words<n>, after: Words<n>) | hope

pub type Batch<n, m> {
  pub memo: Memo<n>,
  pub readonly effort: Effort = Effort {},
  // The first move that it couldn't take.
  pub readonly obstacle: Obstacle<n>? = none,
  // A win, or a table that's alive, is an obstacle too.
  pub is_wary: Bool,
  legal: List<MoveSet<m>> = [],
  branches: List<Branch> = [],
  branch_count: Size = 0,
  // Each shard has an equal part of this, and uses them up to its end.
  queries: List<Query<n>> = [],
  ends: [Int; shard_count] = [0; shard_count],
}

pub fn Batch.new<n, m>(take memo: Memo<n>, is_wary: Bool) -> Batch<n, m> { Batch { memo, is_wary } }

// Does a whole step, for one that's too small to share, from the lines between `first` and `last`.
// The longer lines start at `end`, and it returns where they stop.
pub fn Batch.step_alone<n, m>(
  edit self,
  menu: Menu<m>,
  edit ledger: Ledger<n>,
  edit lines: List<Line<n, m>>,
  first: Size,
  last: Size,
  end: Size,
) -> Size {
  claim @obstacle is not none
    or every Memo<n>.result(_, _, pick) returned next { gets_on(menu.moves.size, pick, next) }

  @list_moves(menu, lines[first..last])
  @queries.grow_to(@branch_count, Query {})
  lines.grow_to(end + @branch_count, Line {})
  @obstacle = none
  var count = 0
  for i, edit branch in @branches[..@branch_count] {
    now = lines[first + branch.line].now
    result = @memo.result(now, branch.pick)
    wait = result.drop + branch.wait
    hash = ledger.hash(result.now)
    if is_won(result.now) and not @is_wary { continue }
    if is_won(result.now) or (@is_wary and ledger.distance(result.now, hash) != dead) {
      @obstacle = :hope
    } else if wait < 0 {
      @obstacle = :rise(now, result.now)
    }

    if @obstacle is not none { return end }
    branch.wait = i16(wait)
    ledger.prefetch(hash)
    @queries[count] = Query.new(result.now, hash, i, is_due: wait == 0)
    count += 1
  }

  var top = end
  for query in @queries[..count] {
    lines[top] = @longer_line(menu, lines, first, query)
    top += Int(ledger.mark(query.now, query.hash, query.is_due()))
  }

  top
}

// A move whose triggers don't finish leaves its table as it was, so it never passes this test. It's
// an obstacle, and the walk then makes it in the game.
spec fn gets_on<n>(stay: Int, pick: Pick, next: Result<n>) -> Bool {
  pick == stay or next.drop > 0 or is_won(next.now)
}

spec fn all_get_on<n>(stay: Int) -> Bool {
  every Memo<n>.recall(_, _, pick) returned found {
    if found is some(next) { gets_on(stay, pick, next) }
  }
}

// The batch's lines start at `first`.
inline fn Batch.longer_line<n, m>(
  self,
  menu: Menu<m>,
  lines: [Line<n, m>],
  first: Size,
  query: Query<n>,
) -> Line<n, m> {
  branch = @branches[query.branch()]
  parent = first + branch.line
  asleep = menu.asleep_after(branch.pick, lines[parent].asleep, @legal[branch.line])
  Line { now: query.now, asleep, parent: u32(parent), pick: branch.pick, wait: branch.wait }
}

pub fn Batch.make_moves<n, m>(edit self, menu: Menu<m>, ledger: Ledger<n>, lines: [Line<n, m>]) {
  claim @obstacle is not none or all_get_on<n>(menu.moves.size)

  @list_moves(menu, lines)
  @queries.grow_to(shard_count * @branch_count, Query {})
  for i in 0..shard_count { @ends[i] = @start(i) }
  @obstacle = none

  var done = 0
  loop {
    invariant @obstacle is none
      and all_get_on<n>(menu.moves.size)
      and done <= @branch_count <= @branches.size
    invariant every i in done..@branch_count {
      @branches[i].pick == menu.moves.size or @branches[i].wait == -1
    }

    done =
      ask(@memo, ledger, lines, edit @branches[..@branch_count], done, edit @queries, edit @ends)
    if done == @branch_count { break }
    (now, pick) = (lines[@branches[done].line].now, @branches[done].pick)
    match @memo.recall(now, pick) {
      none => @memo.study(now, pick)
      some(result) if is_won(result.now) and not @is_wary => done += 1
      some(result) => {
        @obstacle = if is_won(result.now) { :hope } else { :rise(now, result.now) }
        return
      }
    }
  }

  if @is_wary and (any shard in 0..shard_count { meets_alive(ledger, @queries_for(shard)) }) {
    @obstacle = :hope
  }
}

fn meets_alive<n>(ledger: Ledger<n>, queries: [Query<n>]) -> Bool {
  not ledger.is_all_dead() and queries.any(query => ledger.distance(query.now, query.hash) != dead)
}

pub fn Batch.list_moves<n, m>(edit self, menu: Menu<m>, lines: [Line<n, m>]) {
  claim @effort.states <= lines.size
  claim @branch_count <= @branches.size and every branch in @branches[..@branch_count] {
    branch.pick == menu.moves.size or branch.wait == -1
  }

  @legal.grow_to(lines.size, MoveSet {})
  var count = 0, waiting = 0, skipped = 0
  for i, line in lines {
    if @branches.size - count < 64 * m { @branches.grow_by(@branches.size + 64 * m, Branch {}) }
    legal = menu.legal(line.now)
    @legal[i] = legal
    if line.wait > 0 {
      @branches[count] = Branch { line: u32(i), pick: menu.stay(), wait: line.wait - 1 }
      count += 1
      waiting += 1
    } else {
      skipped += legal.both(line.asleep).size()
      legal.without(line.asleep).each(pick => {
        @branches[count] = Branch { line: u32(i), pick, wait: -1 }
        count += 1
      })
    }
  }

  @branch_count = count
  @effort = Effort { states: lines.size - waiting, made: count - waiting, skipped }
}

// Turns branches into queries, from `first` up to one that the memo doesn't know, or that wins, or
// that doesn't lower the rank. Returns where it stopped.
fn ask<n, m>(
  memo: Memo<n>,
  ledger: Ledger<n>,
  lines: [Line<n, m>],
  edit branches: [Branch],
  first: Size,
  edit queries: [Query<n>],
  edit ends: [Int; shard_count],
) -> Size {
  for i in first..branches.size {
    result = memo.recall(lines[branches[i].line].now, branches[i].pick) else return i
    wait = result.drop + branches[i].wait
    if wait < 0 or is_won(result.now) { return i }
    branches[i].wait = i16(wait)
    hash = ledger.hash(result.now)
    queries[ends[shard_of(hash)]] = Query.new(result.now, hash, i, is_due: wait == 0)
    ends[shard_of(hash)] += 1
  }

  branches.size
}

inline fn Batch.start<n, m>(self, shard: Int) -> Int { @queries.size / shard_count * shard }

inline fn Batch.queries_for<n, m>(self, shard: Int) -> [Query<n>] {
  @queries[@start(shard)..@ends[shard]]
}

// What a shard found for one batch.
pub type Answer {
  // The places of the queries whose tables were new.
  places: List<u32> = [],
  pub readonly count: Size = 0,
}

pub fn Answer.new() -> Answer { Answer {} }

// Marks the new tables whose rank has come up.
pub fn Batch.put_to<n, m>(self, index: Int, edit shard: Tiles<n>, edit answer: Answer) {
  queries = @queries_for(index)
  for query in queries.first_items(lookahead) { shard.prefetch(query.hash) }
  answer.places.grow_to(queries.size, 0)
  var count = 0
  for i, query in queries {
    if i + lookahead < queries.size { shard.prefetch(queries[i + lookahead].hash) }
    answer.places[count] = u32(i)
    count += Int(shard.mark(query.now, query.hash, query.is_due()))
  }

  answer.count = count
}

// Writes the lines to the new tables, in the order of their moves. `answers` has this batch's
// answer at `own` for each shard.
pub fn Batch.extend_lines<n, m>(
  self,
  menu: Menu<m>,
  lines: [Line<n, m>],
  first: Size,
  answers: [List<Answer>],
  own: Int,
  edit longer: [Line<n, m>],
) {
  var is_new = List.filled(@branch_count / 64 + 1, u64(0))
  for index, row in answers {
    queries = @queries_for(index)
    for place in row[own].places[..row[own].count] {
      branch = queries[place].branch()
      is_new[branch / 64] |= u64(1) << (branch % 64)
    }
  }

  var count = 0
  new_before = is_new.map(word => replace(edit count, count + word.count_ones()))
  for index, row in answers {
    queries = @queries_for(index)
    for place in row[own].places[..row[own].count] {
      at = queries[place].branch()
      earlier = is_new[at / 64] & ((u64(1) << (at % 64)) - 1)
      longer[new_before[at / 64] + earlier.count_ones()] =
        @longer_line(menu, lines, first, queries[place])
    }
  }
}

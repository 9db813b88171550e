// The survey's fast path. It settles all that follows from one table.
//
// A depth-first search waits for memory and guesses wrong at every table. A sweep takes thousands
// of tables a step further at once, on all cores, yet comes to each by the same line as that search
// would. It keeps its lines in the search's order, and moves them down one rank at a time. Every
// move lowers the rank, so when a table's rank comes up, all of the lines to it are in the list,
// and the first one has it. A list that's too long is taken a part at a time, each part to its end.
//
// Tables are settled as dead on the way down. A sweep gives up at a move that doesn't lower the
// rank, and at the limit on tables. What it has finished stands, and the survey takes over the
// rest. At first it's wary, and gives up at any way to a win too. If those prove common, it goes on
// past them, and a review finds the tables that are alive on the way back.
import parallel
import ./atlas { Ledger }
import ./batch { Answer, Batch, Line, Obstacle }
import ./distances { dead }
import ./memo { Memo }
import ./menu { Menu }
import ./move_set { MoveSet }
import ./review { Doubt, Review }
import ./rules { Rules }
import ./shards { shard_count }
import ./survey { Effort }
import ./words { Words }

const batch_count = 4

// Starting another sweep takes about as long as this many lines.
const restart_cost = 16

// About how many moves a step makes. It never changes what's found.
pub data Pace {
  // Steps start small and grow with the sweep, so that little is lost if it gives up.
  least: Int = 64,
  most: Int = 131_072,
  // A step of at least this many is shared among the cores.
  shared: Int = 1024,
  // How many lines may be lost by giving up at wins, before sweeps go on past them.
  patience: Int = 200_000,
}

pub type Sweep<n, m> {
  menu: read Menu<m>,
  pace: Pace,
  pub ledger: Ledger<n>,
  // This counts the tables that have been settled.
  pub effort: Effort = Effort {},
  // How many lines it had to leave unfinished when it last gave up.
  pub readonly wasted: Int = 0,
  // How many more may be lost before it stops being wary.
  patience: Int,
  // How many more tables it may enter.
  room: Int = 0,
  // How many moves it has made since it began.
  move_count: Int = 0,
  // The lists of all the ranks that it's working on, one after another.
  lines: List<Line<n, m>> = [Line {}],
  batches: List<Batch<n, m>>,
  // For each shard, its answer to each batch.
  answers: List<List<Answer>>,
  reviews: List<Review<n, m>>,
  // The doubts about each rank's lines, one rank after another.
  doubts: List<Doubt<m>> = [],
}

// What came of a step. Its longer lines end at `top`, and have to be taken back if it `is_blocked`.
data StepResult { top: Int, is_blocked: Bool, effort: Effort = Effort {} }

pub fn Sweep.new<n, m>(rules: Rules, menu: Menu<m>, pace: Pace) -> Sweep<n, m> {
  Sweep {
    menu,
    pace,
    patience: pace.patience,
    ledger: Ledger<n>.new(rules.can_win),
    batches: [Batch<n, m>.new(Memo<n>.new(rules), true)],
    reviews: List.filled_by(batch_count, _ => Review<n, m>.new()),
    answers: List.filled_by(shard_count, _ => List.filled_by(batch_count, _ => Answer.new())),
  }
}

pub inline fn Sweep.memo<n, m>(self) -> edit Memo<n> { @batches[0].memo }

inline fn Sweep.is_wary<n, m>(self) -> Bool { @patience > 0 }

// Returns false if it gave up. The table has to be new, and `room` at least 1.
pub fn Sweep.run<n, m>(edit self, now: Words<n>, asleep: MoveSet<m>, room: Int) -> Bool {
  proved require room >= 1

  // It has finished only if it left nothing out. If it hasn't, there's still room for the table.
  claim result == Sweep.take_back never called
  claim if result { has_stepped() and no_step_is_blocked() }
  claim @effort.states - old @effort.states <= if result { room } else { room - 1 }

  (@room, @move_count, @wasted) = (room - 1, 0, 0)
  @lines[0] = Line { now, asleep }
  @ledger.settle(now, dead)
  @doubts.clear()
  is_wary = @is_wary()
  for edit batch in @batches { batch.is_wary = is_wary }
  if @descend(0, 1, 1) == 1 { return true }
  if @batches.any(batch => batch.obstacle is some(:hope)) { @patience -= restart_cost + @wasted }
  false
}

// Follows the lines of one rank to their ends. Returns the first that it couldn't finish, or else
// `end`, and takes back those from there on. `branching` is a guess at how many moves each has.
fn Sweep.descend<n, m>(edit self, first: Int, end: Int, branching: Int) -> Int {
  proved require first <= end and @room >= 0
  claim first <= result <= end
  claim first == end or has_stepped()
  claim (result == end) == Sweep.take_back never called
  claim if result == end { no_step_is_blocked() and @room >= 0 }
  claim @effort.states + max(@room, 0) <= old @effort.states + old @room + result - first

  // The lines above are left alone, so going back to one finds its table just as it was.
  claim keeps(@lines, old @lines, end)

  var done = first
  while done < end {
    // Each line takes a place from the room as it's made, and gives it up once it's counted.
    invariant @effort.states + @room <= old @effort.states + old @room + done - first

    next = done + @part_size(end - done, branching)
    is_shared = (next - done) * branching >= @pace.shared
    step = if is_shared { @step_together(done, next, end) } else { @step_alone(done, next, end) }
    @move_count += step.effort.made
    @room -= Size(step.top - end)
    if step.is_blocked or @room < 0 {
      @take_back(end, step.top)
      break
    }

    first_doubt = @doubts.size
    reached = @descend(end, step.top, 1 + step.effort.made / (next - done))
    if reached < step.top {
      // The lines before the parent of the first unfinished one are finished too.
      stuck: Int = @lines[reached].parent
      if stuck >= next { panic("a line goes on from one of its step's own") }
      @batches[0].list_moves(@menu, @lines[done..stuck])
      @effort = @effort.plus(@batches[0].effort)
      @review(done, stuck, stuck + 1, first_doubt, is_shared)
      done = stuck
      break
    }

    // The lines that only waited have entered no table.
    @room += Size(next - done - step.effort.states)
    @effort = @effort.plus(step.effort)
    @review(done, next, next, first_doubt, is_shared)
    done = next
  }

  if done < end { @take_back(done, end) }
  done
}

spec fn keeps<n, m>(lines: [Line<n, m>], before: [Line<n, m>], end: Int) -> Bool {
  lines.size >= before.size and every i in 0..min(end, before.size) { lines[i] == before[i] }
}

spec fn has_stepped() -> Bool { Sweep.step_alone called or Sweep.step_together called }

spec fn no_step_is_blocked() -> Bool {
  Sweep.step_alone never returned StepResult { is_blocked: true, .. }
    and Sweep.step_together never returned StepResult { is_blocked: true, .. }
}

// Finds which of the lines from `first` to `finished` are alive. Those from there to `last` only
// answer doubts.
fn Sweep.review<n, m>(
  edit self,
  first: Int,
  finished: Int,
  last: Int,
  first_doubt: Int,
  is_shared: Bool,
) {
  claim @effort.states == old @effort.states and @room == old @room

  if @is_wary() { return }
  count = if is_shared { batch_count } else { 1 }
  if is_shared {
    bounds = @share_out(first, last)
    (menu, ledger, lines, doubts) = (@menu, @ledger, @lines, @doubts[first_doubt..])
    edit batches = @batches
    edit reviews = @reviews
    parallel.each_index(batch_count, i => {
      edit batch = batches[i]
      edit own = reviews[i]
      own.run(
        edit batch.memo,
        menu,
        ledger,
        lines[bounds[i]..bounds[i + 1]],
        bounds[i],
        finished,
        doubts,
      )
    })
  } else {
    @reviews[0].run(
      edit @batches[0].memo,
      @menu,
      @ledger,
      @lines[first..last],
      first,
      finished,
      @doubts[first_doubt..],
    )
  }

  @doubts.truncate(first_doubt)
  for each in @reviews[..count] {
    @doubts.extend(each.passed_up())
    @effort.made += each.woken
    @effort.skipped -= each.woken
    @ledger.note_alive(each.alive)
  }
}

// Returns the bounds of each batch's lines.
fn Sweep.share_out<n, m>(edit self, first: Int, last: Int) -> List<Int> {
  while @batches.size < batch_count { @batches.push(Batch<n, m>.new(copy @memo(), @is_wary())) }
  List.filled_by(batch_count + 1, i => first + (last - first) * i / batch_count)
}

// Cuts a list into equal parts, so that the last one isn't too small to share.
inline fn Sweep.part_size<n, m>(self, line_count: Int, branching: Int) -> Int {
  moves = (@move_count / 4).clamp(@pace.least, @pace.most)
  if line_count * branching <= moves { return line_count }
  line_count.ceil_div((line_count * branching).ceil_div(moves))
}

inline fn Sweep.step_alone<n, m>(edit self, first: Int, last: Int, end: Int) -> StepResult {
  claim @effort == old @effort and @room == old @room
  claim keeps(@lines, old @lines, end)
  claim result.is_blocked or @batches[0].obstacle is none

  top = @batches[0].step_alone(@menu, edit @ledger, edit @lines, first, last, end)
  if @batches[0].obstacle is some(:rise(before, after)) { @rerank(before, after) }
  StepResult { top, is_blocked: @batches[0].obstacle is not none, effort: @batches[0].effort }
}

fn Sweep.step_together<n, m>(edit self, first: Int, last: Int, end: Int) -> StepResult {
  claim @effort == old @effort and @room == old @room
  claim keeps(@lines, old @lines, end)
  claim result.is_blocked or every batch in @batches { batch.obstacle is none }

  bounds = @share_out(first, last)
  (menu, ledger, lines) = (@menu, @ledger, @lines)
  @batches.parallel_each((i, edit batch) => {
    batch.make_moves(menu, ledger, lines[bounds[i]..bounds[i + 1]])
  })

  if @batches.first_where(batch => batch.obstacle is not none)?.obstacle is some(obstacle) {
    if obstacle is :rise(before, after) { @rerank(before, after) }
    return StepResult { top: end, is_blocked: true }
  }

  @look_up()
  var starts: List<Int> = [0], effort = Effort {}
  for i, batch in @batches {
    starts.push(starts[i] + @answers.sum(row => row[i].count))
    effort = effort.plus(batch.effort)
  }

  top = end + starts[batch_count]
  @lines.grow_to(top, Line {})
  extend_lines(@menu, @batches, @answers, bounds, starts, @lines[..end], edit @lines[end..])
  StepResult { top, is_blocked: false, effort }
}

// Each batch has the lines between two `bounds`, and writes between two `starts`.
fn extend_lines<n, m>(
  menu: Menu<m>,
  batches: [Batch<n, m>],
  answers: [List<Answer>],
  bounds: [Int],
  starts: [Int],
  lines: [Line<n, m>],
  edit longer: [Line<n, m>],
) {
  parallel.parts(edit longer, starts, (i, edit part) => {
    batches[i].extend_lines(menu, lines, bounds[i], answers, i, edit part)
  })
}

fn Sweep.look_up<n, m>(edit self) {
  batches = @batches
  edit shards = @ledger.shards
  edit answers = @answers

  // The shards grow together, or each would keep the others waiting.
  is_crowded = shards.any(shard => shard.is_crowded())
  parallel.each_index(shard_count, i => {
    edit shard = shards[i]
    edit row = answers[i]
    if is_crowded { shard.grow() }
    for k, batch in batches { batch.put_to(i, edit shard, edit row[k]) }
  })
}

fn Sweep.rerank<n, m>(edit self, before: Words<n>, after: Words<n>) {
  for edit batch in @batches { batch.memo.rerank(before, after) }
}

fn Sweep.take_back<n, m>(edit self, first: Int, end: Int) {
  for line in @lines[first..end] {
    if line.wait == 0 { @ledger.unmark(line.now) }
  }

  @wasted += end - first
}

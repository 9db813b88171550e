// The survey's fast path. It settles all that follows from one table, if all of that is dead.
//
// A depth-first search waits for memory and guesses wrong at every table. A sweep takes hundreds of
// tables a step further at once, yet comes to each by the same line as that search would. It keeps
// its lines in the search's order, and moves them down one rank at a time. Every move lowers the
// rank, so when a table's rank comes up, all of the lines to it are in the list, and the first one
// has it.
//
// It gives up at a win, at a move that doesn't lower the rank, and at the limit on tables. What it
// has finished stands, and the survey takes over the rest.
import hint
import ./atlas { Ledger, unsettled }
import ./memo { Memo }
import ./menu { Menu }
import ./move_set { MoveSet }
import ./rules { Rules }
import ./survey { Effort }
import ./words { Words }

const min_batch = 32
const max_batch = 1024

// The end of a line. The steps are also the lines' change log: each holds the words that the next
// move changed, so going back to it unmakes that move.
data Step<n> {
  now: Words<n> = Words {},
  hash: u64 = 0,
  parent: u32 = 0,
  pick: u16 = 0,
  // How many ranks the table is below the one that has come up.
  wait: i16 = 0,
}

data Choices<m> { legal: MoveSet<m> = MoveSet {}, asleep: MoveSet<m> = MoveSet {} }

pub type Sweep<n, m> {
  menu: read Menu<m>,
  pub memo: Memo<n>,
  pub ledger: Ledger<n>,
  // This counts the tables that have been settled.
  pub effort: Effort = Effort {},
  // How many tables it had to leave unfinished when it last gave up.
  pub readonly wasted: Int = 0,
  // How many more tables it may enter.
  room: Int = 0,
  // How many steps it has made since it began.
  step_count: Int = 0,
  steps: List<Step<n>> = [Step {}, Step {}],
  choices: List<Choices<m>> = [Choices {}, Choices {}],
}

pub fn Sweep.new<n, m>(rules: Rules, menu: Menu<m>) -> Sweep<n, m> {
  Sweep { menu, memo: Memo<n>.new(rules), ledger: Ledger<n>.new(rules.can_win) }
}

// Returns false if it gave up. The table has to be new, and `room` at least 1.
pub fn Sweep.run<n, m>(edit self, now: Words<n>, asleep: MoveSet<m>, room: Int) -> Bool {
  (@room, @step_count, @wasted) = (room, 0, 0)
  @choices[0].asleep = asleep
  @steps[1] = Step { now, hash: @ledger.prepare(now), parent: 0, pick: @menu.stay() }
  @descend(1, 2)
}

// Follows the steps of one rank to the end, or else takes back those that it couldn't.
fn Sweep.descend<n, m>(edit self, first: Int, unsifted_end: Int) -> Bool {
  (end, is_usual) = @sift(first, unsifted_end)
  var done = first
  while is_usual and done < end {
    batch = (@step_count / 16).clamp(min_batch, max_batch)
    @steps.grow_to(end + batch + 64 * m, Step {})
    @choices.grow_to(@steps.size, Choices {})
    (next, top, effort) = @expand(done, end, end + batch)
    @step_count += top - end
    if not @descend(end, top) { break }
    @effort = @effort.plus(effort)
    done = next
  }

  for step in @steps[done..end] {
    if step.wait == 0 { @ledger.unmark(step.now, step.hash) }
  }

  @wasted += end - done
  is_usual and done == end
}

// Makes the moves from some steps, as new steps from `end` on, until those reach `limit`. Returns
// where it stopped, where the new steps end, and the effort.
fn Sweep.expand<n, m>(edit self, first: Int, end: Int, limit: Int) -> (Int, Int, Effort) {
  hint.no_inline()
  var at = first, top = end, effort = Effort {}
  while at < end and top < limit {
    step = @steps[at]
    before = @choices[step.parent]
    asleep = @menu.asleep_after(step.pick, before.asleep, before.legal)
    legal = @menu.legal(step.now)
    @choices[at] = Choices { legal, asleep }
    if step.wait > 0 {
      @steps[top] = Step { ..step, parent: u32(at), pick: @menu.stay(), wait: step.wait - 1 }
      top += 1
    } else {
      awake = legal.without(asleep)
      effort.states += 1
      effort.made += awake.size()
      effort.skipped += legal.both(asleep).size()
      awake.each(pick => {
        (now, drop) = @memo.after_and_drop(step.now, pick)
        @steps[top] = Step {
          now,
          hash: @ledger.prepare(now),
          parent: u32.wrap(at),
          pick,
          wait: drop - 1,
        }

        top += 1
      })
    }

    at += 1
  }

  (at, top, effort)
}

// Keeps just the steps to new tables, and marks those whose rank has come up. Returns where they
// end, and false if the sweep has to give up.
fn Sweep.sift<n, m>(edit self, first: Int, end: Int) -> (Int, Bool) {
  hint.no_inline()
  var kept = first, marked = 0
  for at in first..end {
    step = @steps[at]
    if step.wait < 0 {
      hint.cold_path()
      @memo.rerank(@steps[step.parent].now, step.now)
      return (kept, false)
    }

    distance = @ledger.mark_if(step.now, step.hash, step.wait == 0)
    if distance < unsettled { return (kept, false) }
    @steps[kept] = step
    kept += Int(distance == unsettled)
    marked += Int((distance == unsettled) & (step.wait == 0))
  }

  @room -= marked
  (kept, @room >= 0)
}

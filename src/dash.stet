// The survey's fast path. It settles all that follows from one table, in the survey's own order, as
// long as nothing unusual happens.
//
// It knows nothing of cycles. A table is settled only once all of its moves have been followed, so
// one that's met again on its own line just looks new. The dash then goes round and round, settling
// nothing, until it's too deep. It gives up there, or at the limit on tables. What it has settled
// stands, and the survey takes over the rest of the line.
import hint
import ./atlas { Distance, Ledger, dead, unsettled }
import ./memo { Memo }
import ./menu { Menu }
import ./move_set { MoveSet, Pick }
import ./rules { Rules }
import ./survey { Effort }
import ./words { Words }

const max_depth = 64
const max_steps = 1 << 15

// A move, and the table after it. The steps are also the line's change log: each holds the words
// that the next move changed, so going back to it unmakes that move.
data Step<n> { now: Words<n> = Words {}, hash: u64 = 0, pick: Int = 0 }

// A step that led to a new table, and the steps that follow it.
data Child<m> {
  step: Int = 0,
  first_step: Int = 0,
  end_step: Int = 0,
  legal: MoveSet<m> = MoveSet {},
  asleep: MoveSet<m> = MoveSet {},
}

pub type Dash<n, m> {
  menu: read Menu<m>,
  pub memo: Memo<n>,
  pub ledger: Ledger<n>,
  // This counts the tables that have been settled.
  pub effort: Effort = Effort {},
  // How many steps were in hand when it last gave up.
  pub readonly wasted: Int = 0,
  // How many more tables it may enter.
  room: Int = 0,
  depth: Int = 0,
  steps: List<Step<n>> = [Step {}],
  children: List<Child<m>> = [Child {}],
}

pub fn Dash.new<n, m>(rules: Rules, menu: Menu<m>) -> Dash<n, m> {
  Dash { menu, memo: Memo<n>.new(rules), ledger: Ledger<n>.new(rules.can_win) }
}

// Visits the table after a move, given what was asleep and doomed before it. Returns how far a win
// is by way of that move, or `unsettled` if it gave up.
pub fn Dash.run<n, m>(
  edit self,
  now: Words<n>,
  pick: Pick,
  asleep: MoveSet<m>,
  doomed: MoveSet<m>,
  room: Int,
) -> Distance {
  (@room, @depth) = (room, 0)
  @steps[0] = Step { now, hash: @ledger.prepare(now), pick }
  @children[0].step = 0
  @visit(0, 1, 1, asleep, doomed)
}

// Visits the children of one table, and returns its distance by way of them. The steps from `used`
// on are free.
//
// A lookup in a large ledger waits for memory far longer than a move takes. So all of the
// children's moves are made first, to start those lookups together.
fn Dash.visit<n, m>(
  edit self,
  first: Int,
  end: Int,
  used: Int,
  asleep: MoveSet<m>,
  doomed_at_first: MoveSet<m>,
) -> Distance {
  most_steps = used + (end - first + 1) * 64 * m
  if most_steps > @steps.size or @depth == max_depth {
    hint.cold_path()
    if @depth == max_depth or used > max_steps { return @give_up(used) }
    @steps.grow_to(most_steps, Step {})
    @children.grow_to(most_steps, Child {})
  }

  @depth += 1
  var top = used, nearest = dead, doomed = copy doomed_at_first
  for child in first..end { top = @expand(child, top, asleep, doomed) }
  for child in first..end {
    step = @steps[@children[child].step]

    // An earlier child may have led here.
    var distance = if child == first { unsettled } else { @ledger.look_up(step.now, step.hash) }
    if distance == unsettled {
      if @room == 0 { return @give_up(top) }
      @room -= 1

      var free = top
      if nearest != dead {
        hint.cold_path()
        free = @wake(child, top, asleep, doomed)
      }

      distance = @follow(child, end, free)
      if distance == unsettled { return unsettled }
      @count(child)
      @ledger.settle(step.now, step.hash, distance)
    }

    if distance != dead {
      hint.cold_path()
      doomed.remove(u16(step.pick))
      nearest = min(nearest, distance + 1)
    }
  }

  @depth -= 1
  nearest
}

// Makes a child's moves that are awake, as steps from `top` on. Returns where they end.
inline fn Dash.expand<n, m>(
  edit self,
  child: Int,
  top: Int,
  asleep: MoveSet<m>,
  doomed: MoveSet<m>,
) -> Int {
  step = @children[child].step
  now = @steps[step].now
  (legal, sleeping) =
    (@menu.legal(now), @menu.asleep_after(u16.wrap(@steps[step].pick), asleep, doomed))
  var end_step = top
  legal.without(sleeping).each(pick => {
    next = @memo.after(now, pick)
    @steps[end_step] = Step { now: next, hash: @ledger.prepare(next), pick }
    end_step += 1
  })

  @children[child] = Child { step, first_step: top, end_step, legal, asleep: sleeping }
  end_step
}

// A child was expanded as if the earlier ones would be dead. If it matters that they weren't, this
// expands it again.
fn Dash.wake<n, m>(edit self, child: Int, top: Int, asleep: MoveSet<m>, doomed: MoveSet<m>) -> Int {
  hint.no_inline()
  sleeping = @menu.asleep_after(u16(@steps[@children[child].step].pick), asleep, doomed)
  if sleeping == @children[child].asleep { top } else { @expand(child, top, asleep, doomed) }
}

// Returns a child's distance. Those of its steps that lead to new tables become children in turn.
inline fn Dash.follow<n, m>(edit self, child: Int, first: Int, used: Int) -> Distance {
  var end = first, nearest = dead, doomed = copy @children[child].legal
  for step in @children[child].first_step..@children[child].end_step {
    distance = @ledger.look_up(@steps[step].now, @steps[step].hash)
    @children[end].step = step
    end += Int(distance == unsettled)
    if distance < unsettled {
      hint.cold_path()
      doomed.remove(u16(@steps[step].pick))
      nearest = min(nearest, distance + 1)
    }
  }

  if end == first { return nearest }
  asleep = @children[child].asleep
  below = @visit(first, end, used, asleep, doomed)
  if below == unsettled { unsettled } else { min(nearest, below) }
}

inline fn Dash.count<n, m>(edit self, child: Int) {
  @effort.states += 1
  @effort.made += @children[child].end_step - @children[child].first_step
  @effort.skipped += @children[child].legal.both(@children[child].asleep).size()
}

fn Dash.give_up<n, m>(edit self, used: Int) -> Distance {
  @wasted = used
  unsettled
}

// Visits every table that can be reached, depth first, and finds which of them can still be won.
//
// A table is dead if no win follows from it. Once a move is known to lead to a dead table, it's put
// to sleep, and it stays asleep below each later move that's independent of it: making it there
// would only reorder the two, and so reach something that follows from that dead table. A skipped
// move therefore leads to a table that has already been visited and found dead, and the survey
// comes out exactly as it would without skipping.
//
// Tables that lead back to each other are dead or alive together, so they're settled together, by
// Tarjan's algorithm.
//
// The walk here can handle any table, but it hands most of the work to sweeps, which find the same.
import ./atlas { Atlas, Ledger, TableId, narrow_set, wide_set, widest_set }
import ./sweep { Pace, Sweep }
import ./distances { Distance, dead }
import ./footprint { Independence }
import ./game { Outcome }
import ./memo { Memo }
import ./menu { Menu }
import ./move_set { MoveSet, Pick }
import ./packed { Table }
import ./pending { Pending }
import ./rules { Move, Rules }
import ./words { Words }

pub type MaxStates = Int where 1 <= it <= 1_000_000_000

// The limits that have stopped a branch.
pub data Stops { states: Bool = false, triggers: Bool = false }

pub fn Stops.any(self) -> Bool { @states or @triggers }

pub fn Stops.with_those_of(self, other: Stops) -> Stops {
  Stops { states: @states or other.states, triggers: @triggers or other.triggers }
}

pub data Effort { states: Int = 0, made: Int = 0, skipped: Int = 0 }

pub fn Effort.plus(self, other: Effort) -> Effort {
  Effort {
    states: @states + other.states,
    made: @made + other.made,
    skipped: @skipped + other.skipped,
  }
}

pub type Survey {
  pub readonly atlas: Atlas,
  pub readonly start_id: TableId,
  pub readonly stops: Stops,
  pub readonly effort: Effort,
  // Each move that's part of a cycle of tables, and the first table where it was seen to be.
  pub readonly cycle_moves: Map<Move, Table>,
  // Each outcome that left a chain of triggers unfinished, and the first move that had it.
  pub readonly unfinished: Map<Outcome, Move>,
}

pub fn Survey.into_atlas(take self) -> Atlas { take @atlas }

// The walk is built for a few sizes: tables of `2 + n` words, and sets of moves of `m`.
pub fn survey(
  rules: Rules,
  independence: Independence,
  max_states: MaxStates,
  pace: Pace = Pace {},
) -> Survey {
  // It reports a stop exactly if the walk had no room for a table, or the game stopped a move.
  claim result.stops.states == Walk.note_no_room called
  claim result.stops.triggers == Memo.outcome returned :stopped
  claim result.effort.states <= max_states

  is_narrow = rules.layout.word_count <= 2
  set_words = menu.picks(rules).size.ceil_div(64)
  if is_narrow and set_words <= 1 {
    survey_in<0, 1>(rules, independence, max_states, pace, ledger => Atlas.narrow(ledger))
  } else if is_narrow and set_words <= narrow_set {
    survey_in<0, narrow_set>(rules, independence, max_states, pace, ledger => Atlas.narrow(ledger))
  } else if set_words <= wide_set {
    survey_in<2, wide_set>(rules, independence, max_states, pace, ledger => Atlas.wide(ledger))
  } else {
    survey_in<2, widest_set>(rules, independence, max_states, pace, ledger => Atlas.widest(ledger))
  }
}

fn survey_in<n, m>(
  rules: Rules,
  independence: Independence,
  max_states: MaxStates,
  pace: Pace,
  to_atlas: fn(take Ledger<n>) -> Atlas,
) -> Survey {
  claim result.stops.states == Walk.note_no_room called
  claim result.stops.triggers == Memo.outcome returned :stopped
  claim result.effort.states <= max_states

  choices = Menu<m>.new(rules, independence)
  var walk = Walk<n, m> {
    max_states,
    menu: choices,
    sweep: Sweep<n, m>.new(rules, choices, pace),
    pending: Pending<n>.new(),
  }

  walk.enter(Words<n>.of(rules.start), 0, MoveSet {})
  while not walk.frames.is_empty() {
    if walk.top().untried.is_empty() { walk.leave() } else { walk.try_move() }
  }

  Walk { sweep, stops, cycle_moves, unfinished, .. } = take walk
  effort = sweep.effort
  atlas = to_atlas(take sweep.ledger)
  start_id = atlas.find(rules.start) else panic("a survey visits its start")
  Survey { atlas, start_id, stops, effort, cycle_moves, unfinished }
}

// A table on the current line. The frames are the line's change log too: each holds the words that
// the next move changed, so dropping the top one unmakes that move.
data Frame<n, m> {
  now: Words<n>,
  asleep: MoveSet<m>,
  // The legal moves, less those that have turned out not to lead to a dead table.
  doomed: MoveSet<m>,
  untried: MoveSet<m>,
  // Its place among the pending tables, and the earliest of those that it's known to lead to.
  place: u32,
  earliest: u32,
  distance: Distance = dead,
  // The move that led here.
  pick: Pick,
}

type Walk<n, m> {
  max_states: MaxStates,
  menu: read Menu<m>,
  sweep: Sweep<n, m>,
  // How many tables to enter before the next sweep. It keeps failed sweeps to a part of the time.
  rest: Int = 0,
  pending: Pending<n>,
  frames: List<Frame<n, m>> = [],
  stops: Stops = Stops {},
  cycle_moves: Map<Move, Table> = Map(),
  // The same moves, in a set that's quicker to ask.
  cycle_picks: MoveSet<m> = MoveSet {},
  unfinished: Map<Outcome, Move> = Map(),
}

// Says that the tables on the line are unchanged, so going back to one finds it just as it was.
spec fn Walk.keeps_line<n, m>(self, earlier: [Frame<n, m>]) -> Bool {
  every i in 0..min(@frames.size, earlier.size) { @frames[i].now == earlier[i].now }
}

inline fn Walk.top<n, m>(self) -> edit Frame<n, m> { @frames[@frames.size - 1] }

fn Walk.try_move<n, m>(edit self) {
  proved require @sweep.effort.states <= @max_states
  claim @sweep.effort.states <= @max_states and @max_states == old @max_states
  claim @frames.size >= old @frames.size and @keeps_line(old @frames)
  claim @stops.states == (old @stops.states or Walk.note_no_room called)
  claim @stops.triggers == (old @stops.triggers or Memo.outcome returned :stopped)

  // No move is dropped. It wins, the game makes it, its table is known or entered, or it's a stop.
  claim Walk.note_win called
    or Memo.outcome called
    or Ledger.look_up returned some(_)
    or Pending.find returned some(_)
    or Walk.enter called
    or Walk.note_no_room called

  // The memo leaves the table as it was if a move's triggers may not finish. That goes to the game.
  claim before Ledger<n>.look_up(_, next) { next != (old @frames)[old @frames.size - 1].now }
  claim Ledger.look_up called or Memo.outcome called or Walk.note_win called

  claim if Walk.note_no_room called { old @sweep.effort.states == @max_states }

  pick = @top().untried.first()
  @top().untried.remove(pick)
  next = match @sweep.memo().landing(@top().now, pick) {
    :moved(words) => words
    :stayed => return @note_cycle(pick, @top().place, dead)
    :won => return @note_win(pick, 1)
    :unfinished(outcome) => return @note_unfinished(pick, outcome)
  }

  if @sweep.ledger.look_up(next) is some(distance) { return @note_arrival(pick, distance) }
  if @pending.find(next) is some(place) { return @note_cycle(pick, place, dead) }

  room = @max_states - @sweep.effort.states
  if room == 0 { return @note_no_room(pick) }

  asleep = @menu.asleep_after(pick, @top().asleep, @top().doomed)
  if @rest == 0 {
    if @sweep.run(next, asleep, room) {
      distance = @sweep.ledger.look_up(next) else panic("a sweep that finishes settles its table")
      return @note_arrival(pick, distance)
    }

    @rest = 1 + @sweep.wasted / 8
  }

  @rest -= 1
  @enter(next, pick, asleep)
}

fn Walk.enter<n, m>(edit self, now: Words<n>, pick: Pick, asleep: MoveSet<m>) {
  claim @sweep.effort.states == old @sweep.effort.states + 1
  claim @frames.size == old @frames.size + 1 and @frames[old @frames.size].now == now
  claim @keeps_line(old @frames)

  legal = @menu.legal(now)
  untried = legal.without(asleep)
  visit = Effort { states: 1, made: untried.size(), skipped: legal.both(asleep).size() }
  @sweep.effort = @sweep.effort.plus(visit)

  // This starts all of the table's lookups together.
  untried.each(move => @sweep.ledger.prefetch(@sweep.ledger.hash(@sweep.memo().after(now, move))))
  place = u32(@pending.size())
  @pending.push(now)
  @frames.push(Frame { now, asleep, doomed: legal, untried, place, earliest: place, pick })
}

fn Walk.leave<n, m>(edit self) {
  claim @frames.size == old @frames.size - 1 and @keeps_line(old @frames)

  frame = @frames.pop() else panic("the walk ends with its last frame")
  if frame.earliest < frame.place {
    return @note_cycle(frame.pick, frame.earliest, frame.distance)
  }

  while @pending.size() > frame.place {
    now = @pending.pop()
    @sweep.ledger.settle(now, frame.distance)
  }

  if frame.distance != dead and not @frames.is_empty() { @note_win(frame.pick, frame.distance + 1) }
}

inline fn Walk.note_arrival<n, m>(edit self, pick: Pick, distance: Distance) {
  if distance != dead { @note_win(pick, distance + 1) }
}

inline fn Walk.note_win<n, m>(edit self, pick: Pick, distance: Distance) {
  @top().doomed.remove(pick)
  @top().distance = min(@top().distance, distance)
}

fn Walk.note_no_room<n, m>(edit self, pick: Pick) {
  @stops.states = true
  @top().doomed.remove(pick)
}

fn Walk.note_unfinished<n, m>(edit self, pick: Pick, outcome: Outcome) {
  @top().doomed.remove(pick)
  _ = @unfinished.get_or_insert(outcome, @menu.moves[pick])
  if outcome == :stopped { @stops.triggers = true }
}

// A move leads to a table that leads back to this one, and `earliest` and `nearest_win` are what
// that table's own visit found.
fn Walk.note_cycle<n, m>(edit self, pick: Pick, earliest: u32, nearest_win: Distance) {
  if not @cycle_picks.has(pick) {
    @cycle_picks.add_if(pick, true)
    @cycle_moves[@menu.moves[pick]] = @top().now.whole()
  }

  @top().earliest = min(@top().earliest, earliest)
  @note_win(pick, nearest_win)
}

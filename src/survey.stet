// Visits every table that can be reached, depth first, and finds which of them can still be won.
//
// A table is dead if no win follows from it. Once a move is known to lead to a dead table, it's put
// to sleep, and it stays asleep below each later move that's independent of it: making it there
// would only reorder the two, and so reach something that follows from that dead table. A skipped
// move therefore leads to a table that has already been visited and found dead, and the survey
// comes out exactly as it would without skipping.
//
// Tables that lead back to each other are dead or alive together, so they're settled together, by
// Tarjan's algorithm.
import ./atlas { Atlas, Distance, Ledger, TableId, dead, unsettled }
import ./footprint { Independence }
import ./game { Game, Outcome }
import ./memo { Memo, is_won }
import ./menu { Menu }
import ./move_set { MoveSet, Pick }
import ./packed { Table, Words }
import ./pending { Pending }
import ./rules { Move, Rules }
import ./tiles { Spot }

pub type MaxStates = Int where 1 <= it <= 1_000_000_000

// The limits that have stopped a branch.
pub data Stops { states: Bool = false, triggers: Bool = false }

pub fn Stops.any(self) -> Bool { @states or @triggers }

pub fn Stops.with_those_of(self, other: Stops) -> Stops {
  Stops { states: @states or other.states, triggers: @triggers or other.triggers }
}

pub data Effort { states: Int = 0, made: Int = 0, skipped: Int = 0 }

pub fn Effort.plus(self, other: Effort) -> Effort {
  Effort {
    states: @states + other.states,
    made: @made + other.made,
    skipped: @skipped + other.skipped,
  }
}

pub type Survey {
  pub readonly atlas: Atlas,
  pub readonly start_id: TableId,
  pub readonly stops: Stops,
  pub readonly effort: Effort,
  // Each move that's part of a cycle of tables, and the first table where it was seen to be.
  pub readonly cycle_moves: Map<Move, Table>,
  // Each outcome that left a chain of triggers unfinished, and the first move that had it.
  pub readonly unfinished: Map<Outcome, Move>,
}

// The walk is built for a few sizes: tables of `n` words, and sets of moves of `m`.
pub fn survey(rules: Rules, independence: Independence, max_states: MaxStates) -> Survey {
  move_count = menu.picks(rules).size
  if rules.layout.word_count <= 2 and move_count <= 64 {
    survey_in<2, 1>(rules, independence, max_states, ledger => Atlas.narrow(ledger))
  } else if rules.layout.word_count <= 2 and move_count <= 128 {
    survey_in<2, 2>(rules, independence, max_states, ledger => Atlas.narrow(ledger))
  } else if move_count <= 256 {
    survey_in<4, 4>(rules, independence, max_states, ledger => Atlas.wide(ledger))
  } else {
    survey_in<4, 16>(rules, independence, max_states, ledger => Atlas.wide(ledger))
  }
}

fn survey_in<n, m>(
  rules: Rules,
  independence: Independence,
  max_states: MaxStates,
  to_atlas: fn(take Ledger<n>) -> Atlas,
) -> Survey {
  moves = menu.picks(rules)
  var walk = Walk<n, m> {
    rules,
    max_states,
    moves,
    neighbors: moves.map(move => Neighbors<m>.of(move, moves, independence)),
    menu: Menu<m>.new(rules),
    memo: Memo<n>.new(rules),
    ledger: Ledger<n>.new(rules.can_win),
    pending: Pending<n>.new(),
    edges: List.filled(64 * m, Edge<n> { spot: Spot { key: [0; n], hash: 0, cell: 0 }, pick: 0 }),
  }

  walk.run()
  Walk { ledger, stops, effort, cycle_moves, unfinished, .. } = take walk
  atlas = to_atlas(ledger)
  start_id = atlas.find(rules.start) else panic("a survey visits its start")
  Survey { atlas, start_id, stops, effort, cycle_moves, unfinished }
}

// The moves that are independent of one, and those of them that are tried before it.
data Neighbors<m> { independent: MoveSet<m> = MoveSet {}, earlier: MoveSet<m> = MoveSet {} }

fn Neighbors.of<m>(move: Move, moves: [Move], independence: Independence) -> Neighbors<m> {
  var found = Neighbors<m> {}
  for pick, other in moves {
    if other == move { found.earlier = found.independent }
    found.independent.add_if(u16(pick), independence.has(move, other))
  }

  found
}

// A table on the current line. The frames are the line's change log too: each holds the words that
// the next move changed, so dropping the top one unmakes that move.
data Frame<n, m> {
  now: Words<n>,
  asleep: MoveSet<m>,
  // The legal moves, less those that have turned out not to lead to a dead table.
  doomed: MoveSet<m>,
  // The moves that are still to be looked into.
  untried: MoveSet<m>,
  // Its place among the pending tables, and the earliest of those that it's known to lead to.
  place: u32,
  earliest: u32,
  distance: Distance = dead,
  // The move that led here.
  pick: Pick,
}

// A move whose table is being loaded.
data Edge<n> { spot: Spot<n>, pick: Pick }

type Walk<n, m> {
  rules: read Rules,
  max_states: MaxStates,
  moves: List<Move>,
  neighbors: List<Neighbors<m>>,
  menu: Menu<m>,
  memo: Memo<n>,
  ledger: Ledger<n>,
  pending: Pending<n>,
  edges: List<Edge<n>>,
  frames: List<Frame<n, m>> = [],
  stops: Stops = Stops {},
  effort: Effort = Effort {},
  cycle_moves: Map<Move, Table> = Map(),
  unfinished: Map<Outcome, Move> = Map(),
}

inline fn Walk.top<n, m>(self) -> edit Frame<n, m> { @frames[@frames.size - 1] }

simd fn Walk.run<n, m>(edit self) {
  @enter(@rules.start.first_words<n>(), 0, MoveSet<m> {})
  while not @frames.is_empty() {
    if @top().untried.is_empty() { @leave() } else { @try_move(@top().untried.first()) }
  }
}

inline fn Walk.try_move<n, m>(edit self, pick: Pick) {
  @top().untried.remove(pick)
  next = @memo.after(@top().now, pick)
  if is_won(next) { return @note_win(pick, 1) }

  spot = @ledger.spot(next)
  distance = @ledger.look_up(next, spot)
  if distance == dead { return }
  if distance != unsettled { return @note_win(pick, distance + 1) }
  if @pending.find(next, spot) is some(place) { return @note_return(pick, next, place) }
  if @effort.states == @max_states {
    @stops.states = true
    return @top().doomed.remove(pick)
  }

  near = @neighbors[pick]
  @enter(next, pick, @top().asleep.both(near.independent).either(@top().doomed.both(near.earlier)))
}

inline fn Walk.enter<n, m>(edit self, now: Words<n>, pick: Pick, asleep: MoveSet<m>) {
  legal = @menu.legal(now)
  awake = legal.without(asleep)
  @effort.states += 1
  @effort.made += awake.size()
  @effort.skipped += legal.both(asleep).size()

  // Most moves lead to a table that's known to be dead. Those lookups wait for memory together.
  var count = 0, untried = MoveSet<m> {}
  awake.each(move => {
    spot = @ledger.spot(@memo.after(now, move))
    @ledger.prefetch(spot)
    @edges[count] = Edge { spot, pick: move }
    count += 1
  })

  for edge in @edges[..count] {
    untried.add_if(edge.pick, not @ledger.is_surely_dead(edge.spot))
  }

  place = u32(@pending.size())
  @pending.push(now, @ledger.spot(now))
  @frames.push(Frame { now, asleep, doomed: legal, untried, place, earliest: place, pick })
}

inline fn Walk.leave<n, m>(edit self) {
  frame = @frames.pop() else panic("the walk ends with its last frame")
  if frame.earliest < frame.place {
    return @note_cycle(frame.pick, frame.earliest, frame.distance)
  }

  while @pending.size() > frame.place {
    now = @pending.last()
    spot = @ledger.spot(now)
    @pending.pop(spot)
    @ledger.settle(now, spot, frame.distance)
  }

  if frame.distance != dead and not @frames.is_empty() { @note_win(frame.pick, frame.distance + 1) }
}

inline fn Walk.note_win<n, m>(edit self, pick: Pick, distance: Distance) {
  @top().doomed.remove(pick)
  @top().distance = min(@top().distance, distance)
}

// The memo has said that a move leads to a pending table. If that's the current one, the move's
// triggers may not have finished.
fn Walk.note_return<n, m>(edit self, pick: Pick, next: Words<n>, place: u32) {
  outcome: Outcome = if next == @top().now { @outcome_of(@moves[pick]) } else { :done }
  match outcome {
    :done => @note_cycle(pick, place, dead)
    :won => @note_win(pick, 1)
    :endless(_) | :stopped => {
      @top().doomed.remove(pick)
      _ = @unfinished.get_or_insert(outcome, @moves[pick])
      if outcome == :stopped { @stops.triggers = true }
    }
  }
}

fn Walk.outcome_of<n, m>(self, move: Move) -> Outcome {
  var game = Game.new(Table.of(@top().now))
  game.make(@rules, move)
}

// A move leads to a table that leads back to this one, and `earliest` and `nearest_win` are what
// that table's own visit found.
fn Walk.note_cycle<n, m>(edit self, pick: Pick, earliest: u32, nearest_win: Distance) {
  _ = @cycle_moves.get_or_insert(@moves[pick], Table.of(@top().now))
  @top().earliest = min(@top().earliest, earliest)
  @note_win(pick, nearest_win)
}

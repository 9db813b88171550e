// Visits every table that can be reached, depth first, and finds which of them can still be won.
//
// A table is dead if no win follows from it. Once a move is known to lead to a dead table, it's put
// to sleep, and it stays asleep below each later move that's independent of it: making it there
// would only reorder the two, and so reach something that follows from that dead table. A skipped
// move therefore leads to a table that has already been visited and found dead, and the survey
// comes out exactly as it would without skipping.
//
// Tables that lead back to each other are dead or alive together, so they're settled together, by
// Tarjan's algorithm.
import hint
import ./atlas { Atlas, Distance, Ledger, TableId, dead, unsettled }
import ./footprint { Independence }
import ./game { Game, Outcome }
import ./memo { Memo, is_won }
import ./menu { Menu }
import ./move_set { MoveSet, Pick }
import ./packed { Table }
import ./pending { Pending }
import ./rules { Move, Rules }
import ./tiles { Spot }
import ./words { Words }

pub type MaxStates = Int where 1 <= it <= 1_000_000_000

// A group of children is full once they have this many moves to look up.
const max_group_moves = 48

// Below this depth, a group has one child, so that a very long line holds no more than its tables.
const max_group_depth = 64

// The limits that have stopped a branch.
pub data Stops { states: Bool = false, triggers: Bool = false }

pub fn Stops.any(self) -> Bool { @states or @triggers }

pub fn Stops.with_those_of(self, other: Stops) -> Stops {
  Stops { states: @states or other.states, triggers: @triggers or other.triggers }
}

pub data Effort { states: Int = 0, made: Int = 0, skipped: Int = 0 }

pub fn Effort.plus(self, other: Effort) -> Effort {
  Effort {
    states: @states + other.states,
    made: @made + other.made,
    skipped: @skipped + other.skipped,
  }
}

pub type Survey {
  pub readonly atlas: Atlas,
  pub readonly start_id: TableId,
  pub readonly stops: Stops,
  pub readonly effort: Effort,
  // Each move that's part of a cycle of tables, and the first table where it was seen to be.
  pub readonly cycle_moves: Map<Move, Table>,
  // Each outcome that left a chain of triggers unfinished, and the first move that had it.
  pub readonly unfinished: Map<Outcome, Move>,
}

// The walk is built for a few sizes: tables of `2 + n` words, and sets of moves of `m`.
pub fn survey(rules: Rules, independence: Independence, max_states: MaxStates) -> Survey {
  move_count = menu.picks(rules).size
  if rules.layout.word_count <= 2 and move_count <= 64 {
    survey_in<0, 1>(rules, independence, max_states, ledger => Atlas.narrow(ledger))
  } else if rules.layout.word_count <= 2 and move_count <= 128 {
    survey_in<0, 2>(rules, independence, max_states, ledger => Atlas.narrow(ledger))
  } else if move_count <= 256 {
    survey_in<2, 4>(rules, independence, max_states, ledger => Atlas.wide(ledger))
  } else {
    survey_in<2, 16>(rules, independence, max_states, ledger => Atlas.wide(ledger))
  }
}

fn survey_in<n, m>(
  rules: Rules,
  independence: Independence,
  max_states: MaxStates,
  to_atlas: fn(take Ledger<n>) -> Atlas,
) -> Survey {
  moves = menu.picks(rules)
  var walk = Walk<n, m> {
    rules,
    max_states,
    moves,
    neighbors: moves.map(move => Neighbors<m>.of(move, moves, independence)),
    menu: Menu<m>.new(rules),
    memo: Memo<n>.new(rules),
    ledger: Ledger<n>.new(rules.can_win),
    pending: Pending<n>.new(),
    edges: List.filled(max_group_moves + 64 * m, Edge<n> {
      spot: Spot { key: Words {}, hash: 0, cell: 0 },
      pick: 0,
      node: 0,
    }),
  }

  walk.run()
  Walk { ledger, stops, effort, cycle_moves, unfinished, .. } = take walk
  atlas = to_atlas(ledger)
  start_id = atlas.find(rules.start) else panic("a survey visits its start")
  Survey { atlas, start_id, stops, effort, cycle_moves, unfinished }
}

// The moves that are independent of one, and those of them that are tried before it.
data Neighbors<m> { independent: MoveSet<m> = MoveSet {}, earlier: MoveSet<m> = MoveSet {} }

fn Neighbors.of<m>(move: Move, moves: [Move], independence: Independence) -> Neighbors<m> {
  var found = Neighbors<m> {}
  for pick, other in moves {
    if other == move { found.earlier = found.independent }
    found.independent.add_if(u16(pick), independence.has(move, other))
  }

  found
}

// A table that's on the current line, or is about to be. The line is its own change log: each table
// holds the words that the next move changed, so dropping the last one unmakes that move.
data Node<n, m> {
  now: Words<n>,
  asleep: MoveSet<m>,
  // The legal moves, less those that have turned out not to lead to a dead table.
  doomed: MoveSet<m>,
  // The moves that are still to be looked into.
  untried: MoveSet<m> = MoveSet {},
  // The move that led here.
  pick: Pick,
}

// How far the visit to a node has got. Its latest group of children ends the list of nodes.
data Frame {
  node: u32,
  first_child: u32,
  next_child: u32,
  // Its place among the pending tables, and the earliest of those that it's known to lead to.
  place: u32,
  earliest: u32,
  distance: Distance = dead,
}

// A node's move, whose table is being loaded.
data Edge<n> { spot: Spot<n>, pick: Pick, node: u32 }

type Walk<n, m> {
  rules: read Rules,
  max_states: MaxStates,
  moves: List<Move>,
  neighbors: List<Neighbors<m>>,
  menu: Menu<m>,
  memo: Memo<n>,
  ledger: Ledger<n>,
  pending: Pending<n>,
  edges: List<Edge<n>>,
  nodes: List<Node<n, m>> = [],
  frames: List<Frame> = [],
  stops: Stops = Stops {},
  effort: Effort = Effort {},
  cycle_moves: Map<Move, Table> = Map(),
  unfinished: Map<Outcome, Move> = Map(),
}

inline fn Walk.top<n, m>(self) -> edit Frame { @frames[@frames.size - 1] }
inline fn Walk.current<n, m>(self) -> edit Node<n, m> { @nodes[@frames[@frames.size - 1].node] }

fn Walk.run<n, m>(edit self) {
  start = Words<n>.of(@rules.start)
  legal = @menu.legal(start)
  @nodes.push(Node { now: start, asleep: MoveSet {}, doomed: legal, untried: legal, pick: 0 })
  @count(0)
  @enter(0, @ledger.spot(start))
  while not @frames.is_empty() {
    child = @top().next_child
    if child < @nodes.size {
      @top().next_child += 1
      @visit(child)
    } else if @current().untried.is_empty() {
      @leave()
    } else {
      @gather()
    }
  }
}

// Looks into the current table's next few moves, and makes a child of each new table. A lookup in a
// large ledger waits for memory far longer than a move takes, so all of the children's lookups are
// then started together.
fn Walk.gather<n, m>(edit self) {
  hint.no_inline()
  (parent, first) = (@top().node, @top().first_child)
  @nodes.truncate(first)
  @top().next_child = first
  var room = if @frames.size < max_group_depth { max_group_moves } else { 1 }
  while room > 0 and not @nodes[parent].untried.is_empty() {
    pick = @nodes[parent].untried.first()
    next = @memo.after(@nodes[parent].now, pick)
    spot = @ledger.spot(next)
    distance = if is_won(next) { 0 } else { @ledger.look_up(next, spot) }
    if is_won(next) or distance != unsettled {
      if distance != dead { @note_win(pick, distance + 1) }
    } else if @pending.find(next, spot) is some(place) {
      // Cycles are noted in the order of the walk, so this waits for the children before it.
      if @nodes.size > first { break }
      @note_return(pick, next, place)
    } else {
      (legal, asleep) = (@menu.legal(next), @asleep_after(parent, pick))
      @nodes.push(Node { now: next, asleep, doomed: legal, pick })
      room -= 1 + legal.without(asleep).size()
    }

    @nodes[parent].untried.remove(pick)
  }

  @sift(first)
}

// Returns what sleeps below a move, if the earlier moves that are still doomed stay so.
inline fn Walk.asleep_after<n, m>(self, parent: u32, pick: Pick) -> MoveSet<m> {
  inherited = @nodes[parent].asleep.both(@neighbors[pick].independent)
  inherited.either(@nodes[parent].doomed.both(@neighbors[pick].earlier))
}

// Most moves lead to a table that's known to be dead. This leaves only the others untried.
fn Walk.sift<n, m>(edit self, first: u32) {
  hint.no_inline()
  var count = 0
  for node in first..u32(@nodes.size) {
    now = @nodes[node].now
    @nodes[node].doomed.without(@nodes[node].asleep).each(pick => {
      spot = @ledger.spot(@memo.after(now, pick))
      @ledger.prefetch(spot)
      @edges[count] = Edge { spot, pick, node }
      count += 1
    })
  }

  for edge in @edges[..count] {
    @nodes[edge.node].untried.add_if(edge.pick, not @ledger.is_surely_dead(edge.spot))
  }
}

inline fn Walk.visit<n, m>(edit self, child: u32) {
  (now, pick) = (@nodes[child].now, @nodes[child].pick)
  spot = @ledger.spot(now)

  // An earlier child may have led here since this one was made, or have turned out to be alive.
  if child > @top().first_child {
    distance = @ledger.look_up(now, spot)
    if distance == dead { return }
    if distance != unsettled { return @note_win(pick, distance + 1) }
    if @pending.find(now, spot) is some(place) { return @note_cycle(pick, place, dead) }

    asleep = @asleep_after(@top().node, pick)
    edit node = @nodes[child]
    node.untried = node.untried.either(node.doomed.both(node.asleep).without(asleep))
    node.asleep = asleep
  }

  if @effort.states == @max_states {
    @stops.states = true
    return @current().doomed.remove(pick)
  }

  @count(child)
  if @nodes[child].untried.is_empty() {
    @ledger.settle(now, spot, dead)
  } else {
    @enter(child, spot)
  }
}

inline fn Walk.count<n, m>(edit self, node: u32) {
  @effort.states += 1
  @effort.made += @nodes[node].doomed.without(@nodes[node].asleep).size()
  @effort.skipped += @nodes[node].doomed.both(@nodes[node].asleep).size()
}

inline fn Walk.enter<n, m>(edit self, node: u32, spot: Spot<n>) {
  (place, end) = (u32(@pending.size()), u32(@nodes.size))
  @pending.push(@nodes[node].now, spot)
  @frames.push(Frame { node, first_child: end, next_child: end, place, earliest: place })
}

inline fn Walk.leave<n, m>(edit self) {
  frame = @frames.pop() else panic("the walk ends with its last frame")
  pick = @nodes[frame.node].pick
  @nodes.truncate(frame.first_child)
  if frame.earliest < frame.place { return @note_cycle(pick, frame.earliest, frame.distance) }
  while @pending.size() > frame.place {
    now = @pending.last()
    spot = @ledger.spot(now)
    @pending.pop(spot)
    @ledger.settle(now, spot, frame.distance)
  }

  if frame.distance != dead and not @frames.is_empty() { @note_win(pick, frame.distance + 1) }
}

inline fn Walk.note_win<n, m>(edit self, pick: Pick, distance: Distance) {
  @current().doomed.remove(pick)
  @top().distance = min(@top().distance, distance)
}

// The memo has said that a move leads to a pending table. If that's the current one, the move's
// triggers may not have finished.
fn Walk.note_return<n, m>(edit self, pick: Pick, next: Words<n>, place: u32) {
  outcome: Outcome = if next == @current().now { @outcome_of(@moves[pick]) } else { :done }
  match outcome {
    :done => @note_cycle(pick, place, dead)
    :won => @note_win(pick, 1)
    :endless(_) | :stopped => {
      @current().doomed.remove(pick)
      _ = @unfinished.get_or_insert(outcome, @moves[pick])
      if outcome == :stopped { @stops.triggers = true }
    }
  }
}

fn Walk.outcome_of<n, m>(self, move: Move) -> Outcome {
  var game = Game.new(@current().now.whole())
  game.make(@rules, move)
}

// A move leads to a table that leads back to this one, and `earliest` and `nearest_win` are what
// that table's own visit found.
fn Walk.note_cycle<n, m>(edit self, pick: Pick, earliest: u32, nearest_win: Distance) {
  _ = @cycle_moves.get_or_insert(@moves[pick], @current().now.whole())
  @top().earliest = min(@top().earliest, earliest)
  @note_win(pick, nearest_win)
}

// Visits every table that can be reached, depth first, and finds which of them can still be won.
//
// A table is dead if no win follows from it. Once a move is known to lead to a dead table, it's put
// to sleep, and it stays asleep below each later move that's independent of it: making it there
// would only reorder the two, and so reach something that follows from that dead table. A skipped
// move therefore leads to a table that has already been visited and found dead, and the survey
// comes out exactly as it would without skipping.
//
// Tables that lead back to each other are dead or alive together, so they're settled together, by
// Tarjan's algorithm. An id is also the order of a table's visit, which that algorithm needs.
import ./atlas { Atlas, TableId }
import ./footprint { Independence }
import ./game { Game, Outcome, legal_targets }
import ./packed { Pieces, each_piece }
import ./rules { Move, Rules, lanes }

pub type MaxStates = Int where 1 <= it <= 1_000_000_000

// These two take the place of a distance.
const dead: u32 = 0xffff_ffff
const unsettled: u32 = 0

// The limits that have stopped a branch.
pub data Stops { states: Bool = false, triggers: Bool = false }

pub fn Stops.any(self) -> Bool { @states or @triggers }

pub fn Stops.with_those_of(self, other: Stops) -> Stops {
  Stops { states: @states or other.states, triggers: @triggers or other.triggers }
}

pub data Effort { states: Int = 0, made: Int = 0, skipped: Int = 0 }

pub fn Effort.plus(self, other: Effort) -> Effort {
  Effort {
    states: @states + other.states,
    made: @made + other.made,
    skipped: @skipped + other.skipped,
  }
}

pub type Survey {
  pub readonly atlas: Atlas,
  distances: List<u32>,
  pub readonly stops: Stops,
  pub readonly effort: Effort,
  // Each move that's part of a cycle of tables, and the first table where it was seen to be.
  pub readonly cycle_moves: Map<Move, TableId> = Map(),
  // Each outcome that left a chain of triggers unfinished, and the first move that had it.
  pub readonly unfinished: Map<Outcome, Move> = Map(),
}

pub const start_id: TableId = 0

// Returns none if a table is dead, or else how many moves a win needs from there. That's exact,
// except that moves between tables which lead back to each other aren't counted.
pub fn Survey.distance(self, id: TableId) -> Int? {
  if @distances[id] == dead { none } else { Int(@distances[id]) }
}

// A table on the current line.
data Frame {
  id: TableId,
  // The earliest unsettled table that this one is known to lead to.
  earliest: TableId,
  distance: u32 = dead,
  // The move that's being tried, and the mark that takes it back.
  move: Move = 0,
  mark: Size,
  // Where this table's moves begin in `untried`.
  first_untried: Size,
}

type Walk {
  found: Survey,
  max_states: MaxStates,
  game: Game,
  frames: List<Frame> = [],
  untried: List<u16> = [],
  // A row of sleeping moves for each frame.
  asleep: List<u64>,
  row_size: Size,
  unsettled_ids: List<TableId> = [],
}

pub fn survey(rules: Rules, independence: Independence, max_states: MaxStates) -> Survey {
  var walk = Walk {
    found: Survey { atlas: Atlas.new(), distances: [], stops: Stops {}, effort: Effort {} },
    max_states,
    game: Game.new(rules.start),
    asleep: List.filled(independence.row_size, u64(0)),
    row_size: independence.row_size,
  }

  walk.enter(rules)
  while not walk.frames.is_empty() {
    if walk.untried.size > walk.top().first_untried and walk.untried.pop() is some(move) {
      walk.try_move(rules, independence, move)
    } else {
      walk.leave()
    }
  }

  walk.found
}

inline fn Walk.top(self) -> edit Frame { @frames[@frames.size - 1] }

inline fn Walk.try_move(edit self, rules: Rules, independence: Independence, move: Move) {
  @found.effort.made += 1
  @top().move = move
  outcome = @game.make(rules, move)
  match outcome {
    :done => if @found.atlas.find(@game.now()) is some(id) {
      @note_arrival(id, id, dead)
    } else if @found.atlas.size() < @max_states {
      @pass_down_sleep(independence.row(move))
      return @enter(rules)
    } else {
      @found.stops.states = true
    }
    :won => @top().distance = 1
    :endless(_) | :stopped => {
      _ = @found.unfinished.get_or_insert(outcome, move)
      if outcome == :stopped { @found.stops.triggers = true }
    }
  }

  @game.unmake(@top().mark)
}

inline fn Walk.pass_down_sleep(edit self, independent: [u64]) {
  row = @asleep.size - @row_size
  for i, word in independent { @asleep.push(@asleep[row + i] & word) }
}

inline fn Walk.enter(edit self, rules: Rules) {
  id = @found.atlas.add(@game.now())
  @found.distances.push(unsettled)
  @found.effort.states += 1
  @unsettled_ids.push(id)
  first_untried = @untried.size
  @frames.push(Frame { id, earliest: id, mark: @game.mark(), first_untried })
  for index, tactic in reverse rules.tactics {
    legal = legal_targets(rules, @game.now(), tactic)
    sleeping = @sleeping(index)
    @found.effort.skipped += (legal & sleeping).count_ones()
    each_piece(legal & ~sleeping, lane => @untried.push(u16(index * lanes + lane)))
  }

  @look_ahead(rules, first_untried)
}

// A lookup in a large atlas waits for memory far longer than a move takes. So it pays to make each
// move twice, the first time only to start all of this table's lookups together.
inline fn Walk.look_ahead(edit self, rules: Rules, first_untried: Size) {
  mark = @game.mark()
  for move in reverse @untried[first_untried..] {
    _ = @game.make(rules, move)
    @found.atlas.prefetch(@game.now())
    @game.unmake(mark)
  }
}

// Returns the targets of a tactic that are asleep at the current table.
inline fn Walk.sleeping(self, tactic: Size) -> Pieces {
  first_move = tactic * lanes
  u16.wrap(@asleep[@asleep.size - @row_size + first_move / 64] >> (first_move % 64))
}

inline fn Walk.leave(edit self) {
  frame = @frames.pop() else panic("the walk ends with its last frame")
  @asleep.truncate(@frames.size * @row_size)
  if frame.earliest == frame.id {
    while @unsettled_ids.last() is some(id) and id >= frame.id {
      @found.distances[id] = frame.distance
      _ = @unsettled_ids.pop()
    }
  }

  if @frames.is_empty() { return }
  @note_arrival(frame.id, frame.earliest, frame.distance)
  @game.unmake(@top().mark)
}

// Learns from the table that the current move leads to. If that's unsettled, it leads back to this
// one, and `earliest` and `nearest_win` are what its own visit found.
inline fn Walk.note_arrival(edit self, id: TableId, earliest: TableId, nearest_win: u32) {
  distance = @found.distances[id]
  row = @asleep.size - @row_size
  edit frame = @frames[@frames.size - 1]
  if distance == dead {
    @asleep[row + frame.move / 64] |= u64(1) << (frame.move % 64)
  } else if distance == unsettled {
    _ = @found.cycle_moves.get_or_insert(frame.move, frame.id)
    frame.earliest = min(frame.earliest, earliest)
    frame.distance = min(frame.distance, nearest_win)
  } else {
    frame.distance = min(frame.distance, distance + 1)
  }
}

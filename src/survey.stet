// Visits every table that can be reached, depth first, and finds which of them can still be won.
//
// A table is dead if no win follows from it. Once a move is known to lead to a dead table, it's put
// to sleep, and it stays asleep below each later move that's independent of it: making it there
// would only reorder the two, and so reach something that follows from that dead table. A skipped
// move therefore leads to a table that has already been visited and found dead, and the survey
// comes out exactly as it would without skipping.
//
// Tables that lead back to each other are dead or alive together, so they're settled together, by
// Tarjan's algorithm. An id is also the order of a table's visit, which that algorithm needs.
import ./atlas { Atlas, TableId }
import ./footprint { Independence }
import ./game { Game, legal_targets }
import ./packed { Pieces, only }
import ./rules { Move, Rules, lanes }

pub type MaxStates = Int where 1 <= it <= 1_000_000_000

// These two take the place of a distance.
const dead: u32 = 0xffff_ffff
const unsettled: u32 = 0

// The limits that have stopped a branch.
pub data Stops { states: Bool = false, triggers: Bool = false }

pub fn Stops.any(self) -> Bool { @states or @triggers }

pub data Effort { states: Int = 0, made: Int = 0, skipped: Int = 0 }

pub type Survey {
  pub readonly atlas: Atlas,
  distances: List<u32>,
  pub readonly stops: Stops,
  pub readonly effort: Effort,
}

pub const start_id: TableId = 0

// Returns none if a table is dead, or else how many moves a win needs from there. That's exact,
// except that moves between tables which lead back to each other aren't counted.
pub fn Survey.distance(self, id: TableId) -> Int? {
  if @distances[id] == dead { none } else { Int(@distances[id]) }
}

// A table on the current line.
data Frame {
  id: TableId,
  // The earliest unsettled table that this one is known to lead to.
  earliest: TableId,
  distance: u32 = dead,
  // The move that's being tried, and the mark that takes it back.
  move: Move = 0,
  mark: Size,
  next_tactic: Size = 0,
  targets_left: Pieces = 0,
}

type Walk {
  found: Survey,
  max_states: MaxStates,
  game: Game,
  frames: List<Frame> = [],
  // A row of sleeping moves for each frame.
  asleep: List<u64>,
  row_size: Size,
  unsettled_ids: List<TableId> = [],
}

pub fn survey(rules: Rules, independence: Independence, max_states: MaxStates) -> Survey {
  var walk = Walk {
    found: Survey { atlas: Atlas.new(), distances: [], stops: Stops {}, effort: Effort {} },
    max_states,
    game: Game.new(rules.start),
    asleep: List.filled(independence.row_size, u64(0)),
    row_size: independence.row_size,
  }

  walk.enter()
  while not walk.frames.is_empty() {
    if walk.next_move(rules) is some(move) {
      walk.try_move(rules, independence, move)
    } else {
      walk.leave()
    }
  }

  walk.found
}

inline fn Walk.top(self) -> edit Frame { @frames[@frames.size - 1] }

inline fn Walk.next_move(edit self, rules: Rules) -> Move? {
  row = (@frames.size - 1) * @row_size
  edit frame = @frames[@frames.size - 1]
  while frame.targets_left == 0 {
    index = frame.next_tactic
    if index == rules.tactics.size { return none }
    frame.next_tactic += 1
    legal = legal_targets(rules, @game.now(), rules.tactics[index])
    if legal == 0 { continue }
    sleeping = u16.wrap(@asleep[row + index * lanes / 64] >> (index * lanes % 64))
    @found.effort.skipped += (legal & sleeping).count_ones()
    frame.targets_left = legal & ~u32(sleeping)
  }

  lane = frame.targets_left.bit_width() - 1
  frame.targets_left ^= only(lane)
  frame.move = (frame.next_tactic - 1) * lanes + lane
  frame.move
}

inline fn Walk.try_move(edit self, rules: Rules, independence: Independence, move: Move) {
  @found.effort.made += 1
  match @game.make(rules, move) {
    :done => if @found.atlas.find(@game.now()) is some(id) {
      @note_arrival(id, id, dead)
    } else if @found.atlas.size() < @max_states {
      @pass_down_sleep(independence.row(move))
      return @enter()
    } else {
      @found.stops.states = true
    }
    :won => @top().distance = 1
    :endless(_) => {}
    :stopped => @found.stops.triggers = true
  }

  @game.unmake(@top().mark)
}

inline fn Walk.pass_down_sleep(edit self, independent: [u64]) {
  row = @asleep.size - @row_size
  for i, word in independent { @asleep.push(@asleep[row + i] & word) }
}

inline fn Walk.enter(edit self) {
  id = @found.atlas.add(@game.now())
  @found.distances.push(unsettled)
  @found.effort.states += 1
  @unsettled_ids.push(id)
  @frames.push(Frame { id, earliest: id, mark: @game.mark() })
}

inline fn Walk.leave(edit self) {
  frame = @frames.pop() else panic("the walk ends with its last frame")
  @asleep.truncate(@frames.size * @row_size)
  if frame.earliest == frame.id {
    while @unsettled_ids.last() is some(id) and id >= frame.id {
      @found.distances[id] = frame.distance
      _ = @unsettled_ids.pop()
    }
  }

  if @frames.is_empty() { return }
  @note_arrival(frame.id, frame.earliest, frame.distance)
  @game.unmake(@top().mark)
}

// Learns from the table that the current move leads to. If that's unsettled, it leads back to this
// one, and `earliest` and `nearest_win` are what its own visit found.
inline fn Walk.note_arrival(edit self, id: TableId, earliest: TableId, nearest_win: u32) {
  distance = @found.distances[id]
  row = @asleep.size - @row_size
  edit frame = @frames[@frames.size - 1]
  if distance == dead {
    @asleep[row + frame.move / 64] |= u64(1) << (frame.move % 64)
  } else if distance == unsettled {
    frame.earliest = min(frame.earliest, earliest)
    frame.distance = min(frame.distance, nearest_win)
  } else {
    frame.distance = min(frame.distance, distance + 1)
  }
}

// Counts what a line has done toward each of the known wins.
import ./puzzle { Action, Puzzle }
import ./rules { Move, Rules }

// How often a line has done each deed of the known wins. A count stops at the most that any of
// those wins needs, so there are only so many tallies, even for a line that goes around a loop.
type Tally = List<u32>
pub type TallyId = u32
pub const no_deeds: TallyId = 0

// In place of a tally: one that includes a known win, and one that hasn't been worked out.
const padded: TallyId = 0xffff_fffe
const unknown: TallyId = 0xffff_ffff

pub type Tallies {
  // For each move, where its deed is counted in a tally.
  places: List<Int?>,
  known_wins: List<Tally>,
  ids: Map<Tally, TallyId>,
  // For each tally and place, the tally after that deed.
  steps: List<TallyId>,
  place_count: Size,
}

pub fn Tallies.new(puzzle: Puzzle, rules: Rules, wins: [List<Move>]) -> Tallies {
  var deeds = List<Action>()
  for line in wins {
    for move in line { deeds.push_unique(puzzle.deed(rules.action(move))) }
  }

  places = places_among(puzzle, rules, deeds)
  known_wins = wins.map(line => {
    List.filled_by(deeds.size, place => u32(line.count(move => places[move] == place)))
  })

  Tallies {
    places,
    known_wins,
    ids: Map.of_pairs([(List.filled(deeds.size, u32(0)), no_deeds)]),
    steps: List.filled(deeds.size, unknown),
    place_count: deeds.size,
  }
}

// Returns, for each move, the place of its deed among these, or none if it isn't one of them.
pub fn places_among(puzzle: Puzzle, rules: Rules, deeds: [Action]) -> List<Int?> {
  var places: List<Int?> = List.filled(rules.move_count(), none)
  for move in rules.moves() { places[move] = deeds.find(puzzle.deed(rules.action(move))) }
  places
}

// Returns none if the move makes the line include a known win.
pub inline fn Tallies.after(edit self, id: TallyId, move: Move) -> TallyId? {
  place = @places[move] else return id
  at = Int(id) * @place_count + place
  if @steps[at] == unknown {
    next = @counted(id, place)
    @steps.grow_to(@ids.size * @place_count, unknown)
    @steps[at] = next
  }

  if @steps[at] == padded { none } else { @steps[at] }
}

// What a move makes of a tally. A line that's `padded` includes a known win.
pub type Recalled = tally(TallyId) | padded | unknown

// It's `unknown` until `after` has worked it out.
pub inline fn Tallies.recall(self, id: TallyId, move: Move) -> Recalled {
  place = @places[move] else return :tally(id)
  next = @steps[Int(id) * @place_count + place]
  if next == unknown { :unknown } else if next == padded { :padded } else { :tally(next) }
}

fn Tallies.counted(edit self, id: TallyId, place: Int) -> TallyId {
  var tally = copy @ids.key_at(id)
  if @known_wins.all(win => win[place] <= tally[place]) { return id }
  tally[place] += 1
  if @known_wins.any(win => includes(tally, win)) { return padded }
  @ids.get_or_insert(tally, u32(@ids.size))
}

pub fn Tallies.includes_a_win(edit self, line: [Move]) -> Bool {
  var tally = no_deeds
  for move in line { tally = @after(tally, move) else return true }
  false
}

fn includes(whole: [u32], part: [u32]) -> Bool {
  for place, count in part {
    if whole[place] < count { return false }
  }

  true
}

// Lists a puzzle's different wins, from the tables that a survey found alive.
//
// One line includes another if it does each of the other's deeds at least as often. Each round
// finds the shortest win that includes none of the earlier ones. That can't be padded, since the
// win inside it would be shorter. When a round finds nothing, the list is complete.
import ./atlas { TableId }
import ./game { Game, is_legal, legal_moves }
import ./overlap { overlap }
import ./puzzle { Action, Puzzle }
import ./rules { Move, Rules }
import ./stalls { Stalls }
import ./survey { MaxStates, Survey }
import ./trail { Node, Trail, root }

// The search of what several wins share gives up after this many moves, which take about a second.
const overlap_moves = 3_000_000

pub data Wins {
  // They're shortest first.
  lines: List<List<Move>> = [],
  // How many of them aren't one of the puzzle's solutions. Only those count toward `max_wins`.
  other_count: Int = 0,
  // A round reached the limit on states.
  is_stopped: Bool = false,
  // The lines may all be padded forms of one win, which a limit hid.
  may_be_one: Bool = false,
}

type Round = found(List<Move>) | exhausted | stopped

pub fn find_wins(
  puzzle: Puzzle,
  rules: Rules,
  surveyed: Survey,
  max_wins: Int,
  max_states: MaxStates,
) -> Wins {
  // A short list ends because a round found nothing more, or else says that it was stopped.
  claim result.is_stopped == next_win returned :stopped
  claim result.is_stopped or result.other_count >= max_wins or last next_win returned :exhausted
  claim if puzzle.solutions.is_empty() { result.other_count == result.lines.size }

  // The lines from a stopped survey count as several wins only if what they share has no win.
  claim if surveyed.stops.any() and result.lines.size > 1 and not result.may_be_one {
    any overlap(_, _, compared, _) returned :no_win { compared == result.lines }
  }

  claim if result.may_be_one { surveyed.stops.any() }

  intended = Set.of(puzzle.solutions.map(solution => sorted_deeds(puzzle, solution)))
  var wins = Wins {}
  loop {
    loop {
      wins.other_count = count_others(puzzle, rules, intended, wins.lines)
      if wins.other_count >= max_wins or wins.is_stopped { break }

      var tallies = Tallies.new(puzzle, rules, wins.lines)
      match next_win(rules, surveyed, edit tallies, max_states) {
        :found(line) if surveyed.stops.states => add_trimmed(puzzle, rules, edit wins.lines, line)
        :found(line) => wins.lines.push(line)
        :exhausted => break
        :stopped => wins.is_stopped = true
      }
    }

    if not surveyed.stops.any() or wins.lines.size < 2 { return wins }
    match overlap(puzzle, rules, wins.lines, overlap_moves) {
      :no_win => return wins
      :undecided => return Wins { ..wins, may_be_one: true }
      :win(line) => wins.lines = [line]
    }
  }
}

fn count_others(
  puzzle: Puzzle,
  rules: Rules,
  intended: Set<List<Action>>,
  wins: [List<Move>],
) -> Int {
  if intended.is_empty() { return wins.size }
  wins.count(win => not intended.has(sorted_deeds(puzzle, rules.actions(win))))
}

// Two lines take the same actions if these are equal.
fn sorted_deeds(puzzle: Puzzle, line: [Action]) -> List<Action> {
  line.map(action => puzzle.deed(action)).sorted_by(deed => {
    target = match deed.target {
      :nothing => -2
      :foe => -1
      :unit(piece) => piece
    }

    (Int(deed.verb), deed.source, target)
  })
}

// A survey that was stopped knows only the lines that it tried first, which are full of needless
// moves. A win that's been cut down may show that earlier ones were padded.
fn add_trimmed(puzzle: Puzzle, rules: Rules, edit wins: List<List<Move>>, line: [Move]) {
  var win = copy line
  while shorten(rules, edit win) {}

  var tallies = Tallies.new(puzzle, rules, [win])
  wins.retain(earlier => not tallies.includes_a_win(earlier))
  wins.push(win)
  wins.sort_by_int(each => each.size)
}

// Drops each move that a win can do without, and says whether there was one. It goes backward, so
// the moves that it replays for each try are only those that it has kept.
fn shorten(rules: Rules, edit win: List<Move>) -> Bool {
  size_before = win.size
  var game = Game.new(rules.start), marks = List<Size>()
  for move in win {
    marks.push(game.mark())
    _ = game.make(rules, move)
  }

  for at, mark in reverse marks {
    game.unmake(mark)
    if moves_to_win(rules, edit game, win[at + 1..]) is some(count) {
      win.truncate(at + 1 + count)
      _ = win.remove(at)
    }
  }

  win.size < size_before
}

fn moves_to_win(rules: Rules, edit game: Game, line: [Move]) -> Size? {
  for index, move in line {
    if not is_legal(rules, game.now(), move) { break }
    outcome = game.make(rules, move)
    if outcome == :won { return index + 1 }
    if outcome != :done { break }
  }

  none
}

// A node that's waiting its turn, and the least that a win through it could take.
data Lead { bound: u32, length: u32, node: Node, tally: TallyId }

// Going deeper first on a tie reaches a win without opening all the lines that are as good.
fn is_better(a: Lead, b: Lead) -> Bool { (a.bound, b.length, a.node) < (b.bound, a.length, b.node) }

// An A* search, whose states are a table and a tally.
fn next_win(rules: Rules, surveyed: Survey, edit tallies: Tallies, max_states: MaxStates) -> Round {
  // It's stopped exactly when it needs another node and has no room for one.
  claim (result == :stopped) == any Trail.size(_) returned size { size >= max_states }

  var game = Game.new(rules.start), trail = Trail.new(surveyed.start_id), leads = Heap<Lead>()
  var stalls = Stalls.new(rules), shortest = Map<(TableId, TallyId), u32>()
  shortest[(surveyed.start_id, no_deeds)] = 0
  leads.push(Lead { bound: 0, length: 0, node: root, tally: no_deeds }, is_better)
  while leads.pop(is_better) is some(lead) {
    from = trail.table_id(lead.node)
    if shortest[(from, lead.tally)] < lead.length { continue }
    for move in legal_moves(rules, surveyed.atlas.table_at(from)) {
      game.reset(surveyed.atlas.table_at(from))
      outcome = stalls.make(edit game, move)
      if outcome == :won and tallies.after(lead.tally, move) is not none {
        return :found(trail.line_to(lead.node) + [move])
      }

      if outcome != :done { continue }
      id = surveyed.atlas.find(game.now()) else continue  // The survey was stopped short of it.
      distance = surveyed.atlas.distance(id) else continue
      tally = tallies.after(lead.tally, move) else continue
      length = lead.length + 1
      if shortest.get((id, tally)) is some(best) and best <= length { continue }
      if trail.size() >= max_states { return :stopped }

      shortest[(id, tally)] = length
      node = trail.extend(lead.node, move, id)
      leads.push(Lead { bound: length + u32(distance), length, node, tally }, is_better)
    }
  }

  :exhausted
}

// How often a line has done each deed of the known wins. A count stops at the most that any of
// those wins needs, so there are only so many tallies, even for a line that goes around a loop.
type Tally = List<u32>
type TallyId = u32
const no_deeds: TallyId = 0

type Tallies {
  // For each move, where its deed is counted in a tally.
  places: List<Int?>,
  known_wins: List<Tally>,
  ids: Map<Tally, TallyId>,
}

fn Tallies.new(puzzle: Puzzle, rules: Rules, wins: [List<Move>]) -> Tallies {
  var deeds = List<Action>()
  for line in wins {
    for move in line { deeds.push_unique(puzzle.deed(rules.action(move))) }
  }

  var places: List<Int?> = List.filled(rules.move_count(), none)
  for move in rules.moves() { places[move] = deeds.find(puzzle.deed(rules.action(move))) }
  known_wins = wins.map(line => {
    List.filled_by(deeds.size, place => u32(line.count(move => places[move] == place)))
  })

  Tallies { places, known_wins, ids: Map.of_pairs([(List.filled(deeds.size, u32(0)), no_deeds)]) }
}

// Returns none if the move makes the line include a known win.
fn Tallies.after(edit self, id: TallyId, move: Move) -> TallyId? {
  place = @places[move] else return id
  var tally = copy @ids.key_at(id)
  if @known_wins.all(win => win[place] <= tally[place]) { return id }
  tally[place] += 1
  if @known_wins.any(win => includes(tally, win)) { return none }
  @ids.get_or_insert(tally, u32(@ids.size))
}

fn Tallies.includes_a_win(edit self, line: [Move]) -> Bool {
  var tally = no_deeds
  for move in line { tally = @after(tally, move) else return true }
  false
}

fn includes(whole: [u32], part: [u32]) -> Bool {
  for place, count in part {
    if whole[place] < count { return false }
  }

  true
}

// The survey, written plainly: it makes and unmakes every move in the game, and keeps whole tables
// in a map. The real one has to find the same things, and count the same effort.
import ./footprint { Independence }
import ./game { Game, Outcome, legal_moves }
import ./packed { Table }
import ./rules { Move, Rules }
import ./survey { Effort, Stops }

pub type Fate = unsettled | dead | alive(distance: Int)

pub data PlainSurvey {
  // The tables are in the order of their visits.
  fates: Map<Table, Fate> = Map(),
  stops: Stops = Stops {},
  effort: Effort = Effort {},
  cycle_moves: Map<Move, Table> = Map(),
  unfinished: Map<Outcome, Move> = Map(),
}

type Walk {
  rules: read Rules,
  independence: read Independence,
  max_states: Int,
  game: Game,
  found: PlainSurvey = PlainSurvey {},
  unsettled: List<Int> = [],
}

pub fn plain_survey(rules: Rules, independence: Independence, max_states: Int) -> PlainSurvey {
  var walk = Walk { rules, independence, max_states, game: Game.new(rules.start) }
  _ = walk.visit([])
  walk.found
}

// The earliest unsettled table that a visit led to, and how far its nearest win was.
data Visit { earliest: Int, distance: Int? = none }

fn Visit.note_win(edit self, distance: Int) { @distance = min(@distance else distance, distance) }

fn Walk.visit(edit self, take asleep: List<Move>) -> Visit {
  (now, id) = (@game.now(), @found.fates.size)
  @found.fates[now] = :unsettled
  @found.effort.states += 1
  @unsettled.push(id)

  var visit = Visit { earliest: id }
  for move in legal_moves(@rules, now) {
    if asleep.has(move) {
      @found.effort.skipped += 1
      continue
    }

    @found.effort.made += 1
    mark = @game.mark()
    outcome = @game.make(@rules, move)
    if outcome == :won { visit.note_win(1) }
    if outcome == :stopped { @found.stops.triggers = true }
    if outcome is :endless(_) | :stopped { _ = @found.unfinished.get_or_insert(outcome, move) }
    if outcome == :done and @arrive(asleep, move) is some(below) {
      match @found.fates[@game.now()] {
        :dead => asleep.push(move)
        :alive(distance) => visit.note_win(distance + 1)
        :unsettled => {
          _ = @found.cycle_moves.get_or_insert(move, now)
          visit.earliest = min(visit.earliest, below.earliest)
          if below.distance is some(distance) { visit.note_win(distance) }
        }
      }
    }

    @game.unmake(mark)
  }

  while visit.earliest == id and @unsettled.last() is some(other) and other >= id {
    @found.fates.value_at(other) = if visit.distance is some(n) { :alive(n) } else { :dead }
    _ = @unsettled.pop()
  }

  visit
}

// Visits the table that a move has led to, if it's new. Returns none if the limit forbids that.
fn Walk.arrive(edit self, asleep: [Move], move: Move) -> Visit? {
  if @found.fates.position(@game.now()) is some(id) { return Visit { earliest: id } }
  if @found.fates.size == @max_states {
    @found.stops.states = true
    return none
  }

  @visit(asleep.filter(other => @independence.has(move, other)))
}

// Runs the searches on a puzzle, and decides what can be said about it.
import ./audit { audit }
import ./compare { Comparison, compare, holds_no_solution, is_intended }
import ./different
import ./endless { Chain, Loop }
import ./footprint { Independence }
import ./forever
import ./gone_trial { without_needless_tracking }
import ./puzzle { Action, Puzzle }
import ./referee
import ./replay { Replay, replay, wins_as_written }
import ./rules { Rules, highest_trigger_limit }
import ./survey { Effort, MaxStates, Stops, Survey, survey }
import ./unused { with_first_copies }
import ./wins { Wins, find_wins }

pub type MaxTriggers = Int where 1 <= it <= highest_trigger_limit
pub type MaxWins = Int where 1 <= it <= 1000

// The audit gives up after this many moves, which take a few milliseconds.
const audited_moves = 20_000

pub data Limits { max_states: MaxStates, max_triggers: MaxTriggers, max_wins: MaxWins, skips: Bool }

pub data Findings {
  // Apart from those that are intended, there's one more than `max_wins` if the report can't list
  // them all.
  wins: List<List<Action>>,
  // They may all be padded forms of one win, which a limit hid.
  may_be_one: Bool = false,
  // There's one for each of the puzzle's solutions.
  replays: List<Replay> = [],
  // There's one for each win, if the puzzle has solutions.
  comparisons: List<Comparison> = [],
  loops: List<Loop> = [],
  chains: List<Chain> = [],
  stops: Stops,
  effort: Effort,
}

pub table Verdict | exit_code: u8 | words: Str {
  unique          | 0             | "unique"
  several         | 1             | "not unique"
  impossible      | 1             | "impossible"
  as_intended     | 0             | "as intended"
  not_as_intended | 1             | "not as intended"
  unknown         | 3             | "unknown"
}

pub fn Findings.verdict(self) -> Verdict {
  spec is_finished = not @stops.states and not @stops.triggers
  spec has_solutions = not @replays.is_empty()

  // A branch that was stopped may hold any number of wins.
  claim is_finished or (result != :unique and result != :impossible and result != :as_intended)
  claim (result == :unique) == (not has_solutions and @wins.size == 1 and is_finished)
  claim (result == :several) == (not has_solutions and @wins.size > 1 and not @may_be_one)
  claim (result == :impossible) == (not has_solutions and @wins.is_empty() and is_finished)
  claim (result == :as_intended) == (has_solutions and @is_all_intended() and is_finished)
  claim (result == :not_as_intended) == (has_solutions and @has_a_fault())

  if not @replays.is_empty() { return @verdict_on_solutions() }
  if @wins.size > 1 {
    return if @may_be_one { :unknown } else { :several }
  }

  if @stops.any() { return :unknown }
  if @wins.is_empty() { :impossible } else { :unique }
}

fn Findings.verdict_on_solutions(self) -> Verdict {
  if @replays.any(replayed => replayed.has_failed())
      or @comparisons.any(compared => compared.fit.is_stray()) {
    return :not_as_intended
  }

  // A solution's stop and a padded win are signs of a stopped search, but neither relies on that.
  is_stopped = @stops.any()
    or @replays.any(replayed => replayed is :stopped(_))
    or @comparisons.any(compared => compared.fit == :padded)

  if is_stopped { :unknown } else { :as_intended }
}

pub spec fn Findings.is_all_intended(self) -> Bool {
  (every replayed in @replays { replayed is :won(_) })
    and every compared in @comparisons { compared.fit == :intended }
}

pub spec fn Findings.has_a_fault(self) -> Bool {
  (any replayed in @replays { replayed is not :won(_) and replayed is not :stopped(_) })
    or any compared in @comparisons { compared.fit == :shortcut or compared.fit == :unintended }
}

// Counts the wins that aren't one of the puzzle's solutions.
fn Findings.other_count(self) -> Int {
  @wins.size - @comparisons.count(compared => compared.fit == :intended)
}

// The list ends just before the first win past the limit, which intended wins don't count toward.
pub fn Findings.listed(self, limits: Limits) -> [List<Action>] {
  var others = 0
  for index in 0..@wins.size {
    if @comparisons.get(index)?.fit != :intended { others += 1 }
    if others > limits.max_wins { return @wins[..index] }
  }

  @wins
}

fn Findings.is_complete(self, limits: Limits) -> Bool {
  not @stops.any() and @other_count() <= limits.max_wins
}

pub fn check(puzzle: Puzzle, limits: Limits) -> Findings {
  claim every win in result.wins { referee.is_win(puzzle, win, limits.max_triggers) }
  claim different.differ(puzzle, result.wins)
  claim every found in result.loops { forever.is_endless_loop(puzzle, found, limits.max_triggers) }
  claim every chain in result.chains {
    chain.units is none or forever.is_endless_chain(puzzle, chain, limits.max_triggers)
  }

  // No win that the search finds is left out, and nor is its doubt that they're several.
  claim any find_wins(_, _, _, _, wanted, _) returned found {
    wanted > limits.max_wins
      and result.wins.size == found.lines.size
      and result.other_count() == found.other_count
      and result.may_be_one == found.may_be_one
  }

  // Each solution is played, and "as intended" means that it wins and that each win is a solution.
  claim result.replays.size == puzzle.solutions.size
  claim if result.verdict() == :as_intended {
    (every solution in puzzle.solutions { wins_as_written(puzzle, solution, limits.max_triggers) })
      and (every win in result.wins { is_intended(puzzle, win) })
      and result.other_count() == 0
  }

  // Unless a solution fails, "not as intended" takes a win that can't be a solution with padding.
  claim if result.verdict() == :not_as_intended {
    (any i in 0..puzzle.solutions.size {
      replay(puzzle, puzzle.solutions[i], limits.max_triggers).has_failed()
    }) or any win in result.wins { holds_no_solution(puzzle, win) }
  }

  // A survey skips only by moves that can be swapped.
  claim before survey(surveyed, independence, _, _) { independence.is_right_for(surveyed) }

  // A list that's said to be complete has been through the audit.
  claim if result.is_complete(limits) {
    any audit(_, audited, wins, max_moves) returned opinion {
      audited.can_win and max_moves >= 20_000 and wins == result.wins and opinion != :refuted
    }
  }

  // Whichever search was stopped, the verdict hears of it.
  claim if survey returned Survey { stops: Stops { states: true, .. }, .. } { result.stops.states }
  claim if survey returned Survey { stops: Stops { triggers: true, .. }, .. } {
    result.stops.triggers
  }

  claim if find_wins returned Wins { is_stopped: true, .. } { result.stops.states }

  compiled = Rules.new(puzzle, limits.max_triggers)
  rules = without_needless_tracking(compiled)
  var findings = look_for_wins(puzzle, rules, limits)
  if not findings.wins.all(win => referee.is_win(puzzle, win, limits.max_triggers)) {
    panic("the referee refused a win that the search found")
  }

  if not different.are_different(puzzle, findings.wins) { panic("the search found a win twice") }

  if endless.may_be_endless(puzzle) {
    deathless = without_needless_tracking(Rules { ..compiled, can_win: false })
    surveyed = survey(deathless, independence_of(deathless, limits), limits.max_states)
    findings.loops = endless.find_loops(puzzle, deathless, surveyed)
    findings.chains = endless.find_chains(deathless, surveyed)
    confirm_endless(puzzle, findings, limits.max_triggers)
    findings.stops = findings.stops.with_those_of(surveyed.stops)
    findings.effort = findings.effort.plus(surveyed.effort)
  }

  if findings.is_complete(limits)
      and audit(puzzle, rules, findings.wins, audited_moves) == :refuted {
    panic("a plain search found a win or a stop that the survey missed")
  }

  findings
}

fn confirm_endless(puzzle: Puzzle, findings: Findings, max_triggers: Int) {
  if not findings.loops.all(found => forever.confirms_loop(puzzle, found, max_triggers)) {
    panic("the referee came to the end of a loop that the search found")
  }

  if not findings.chains.all(
    chain => chain.units is none or forever.confirms_chain(puzzle, chain, max_triggers)
  ) {
    panic("the referee came to the end of a chain that the search found")
  }
}

fn independence_of(rules: Rules, limits: Limits) -> Independence {
  if limits.skips { Independence.of(rules) } else { Independence.empty(rules) }
}

fn look_for_wins(puzzle: Puzzle, rules: Rules, limits: Limits) -> Findings {
  independence = independence_of(rules, limits)
  surveyed = survey(rules, independence, limits.max_states)
  (stops, effort) = (surveyed.stops, surveyed.effort)

  // Looking for one more than is listed tells whether the list is complete.
  found = find_wins(puzzle, rules, independence, surveyed, limits.max_wins + 1, limits.max_states)
  wins =
    found.lines.map(line => with_first_copies(puzzle, rules.actions(line), limits.max_triggers))
  replays = puzzle.solutions.map(solution => replay(puzzle, solution, limits.max_triggers))
  findings = Findings {
    wins,
    may_be_one: found.may_be_one,
    replays,
    comparisons: if replays.is_empty() {
      []
    } else {
      wins.map(win => compare(puzzle, replays, win))
    },
    stops: stops.with_those_of(Stops { states: found.is_stopped }),
    effort,
  }

  if findings.other_count() != found.other_count {
    panic("the search and the comparison disagree on which wins are intended")
  }

  findings
}

// Puts the findings into words.
import ./check { Findings, Limits }
import ./compare { Comparison }
import ./endless { Chain, Loop }
import ./packed { members }
import ./puzzle { Action, Puzzle }
import ./referee { Referee }
import ./replay { Replay }
import ./unused { unused_pieces }

pub fn report(puzzle: Puzzle, limits: Limits, findings: Findings) -> Text {
  var sections = List<Text>()
  listed = findings.listed(limits)
  for index, win in listed {
    var section = win_section(puzzle, limits, index + 1, win)
    if findings.comparisons.get(index) is some(compared) { section += "  {label(compared)}\n" }
    sections.push(section)
  }

  if findings.wins.size > listed.size {
    sections.push("There are more wins. To list them, raise --max-wins.\n")
  }

  if listed.size > 1 {
    sections.push("Unused by every win above: {unused_cards(puzzle, limits, listed)}\n")
  }

  for found in findings.loops { sections.push(loop_section(puzzle, limits, found)) }
  for chain in findings.chains { sections.push(chain_section(puzzle, chain)) }
  if not findings.replays.is_empty() { sections.push(solutions_section(findings.replays)) }
  sections.push(summary(limits, findings))
  sections.join("\n")
}

fn win_section(puzzle: Puzzle, limits: Limits, number: Int, win: [Action]) -> Text {
  steps = numbered(puzzle, win)
  width = steps.map(step => step.char_count()).max() else 0
  var text = "Win {number}, in {win.size.with_noun("action", "actions")}:\n"
  var referee = Referee.new(puzzle, limits.max_triggers)
  for index, action in win {
    play_out(edit referee, [action])
    gap = " ".repeat(width - steps[index].char_count())
    text += "{steps[index]}{gap}   mana {referee.mana}, life {max(referee.life, 0)}\n"
  }

  text + "  Unused: {unused_cards(puzzle, limits, [copy win])}\n"
}

pub fn label(compared: Comparison) -> Text {
  solution = "solution {compared.solution}"
  new_steps = "New steps: {step_numbers(compared.new_steps)}"
  left_out = "Steps left out: {step_numbers(compared.left_out)}"
  match compared.fit {
    :intended => "Intended: {solution}"
    :padded => "Padded form of {solution}"
    :shortcut => "Shortcut of {solution}. {left_out}"
    :unintended => "Unintended, nearest to {solution}. {new_steps}. {left_out}"
  }
}

fn step_numbers(steps: [Int]) -> Text {
  if steps.is_empty() { "none" } else { steps.map(step => "{step}").join(", ") }
}

fn unused_cards(puzzle: Puzzle, limits: Limits, wins: [List<Action>]) -> Text {
  pieces = unused_pieces(puzzle, wins, limits.max_triggers)
  if pieces.is_empty() { "none" } else { pieces.map(piece => puzzle.name_of(piece)).join(", ") }
}

fn loop_section(puzzle: Puzzle, limits: Limits, found: Loop) -> Text {
  text = "Endless combination:\n{numbered(puzzle, found.setup + found.round).join("\n")}\n"
  (first, last) = (found.setup.size + 1, found.setup.size + found.round.size)
  steps = if first == last { "Step {first}" } else { "Steps {first} to {last}" }
  text + "  {steps} can be repeated forever{first_round(puzzle, limits, found)}.\n"
}

fn first_round(puzzle: Puzzle, limits: Limits, found: Loop) -> Text {
  var referee = Referee.new(puzzle, limits.max_triggers, can_win: false)
  play_out(edit referee, found.setup)
  before = copy referee
  play_out(edit referee, found.round)

  var gains = List<Text>()
  if referee.life < before.life {
    gains.push("deals {before.life - referee.life} damage to the foe")
  }

  if referee.mana > before.mana { gains.push("gains {referee.mana - before.mana} mana") }
  for piece, now in referee.pieces {
    then = before.pieces[piece]
    if then.zone == :board and (now.attack > then.attack or now.health > then.health) {
      gains.push("makes {puzzle.name_of(piece)} {now.attack}/{now.health}")
    }
  }

  if gains.is_empty() { "" } else { ". The first round {gains.join(" and ")}" }
}

fn chain_section(puzzle: Puzzle, chain: Chain) -> Text {
  steps = numbered(puzzle, chain.line).join("\n")
  units = chain.units
    else return "Perhaps endless:\n{steps}\n  The triggers were still firing at the limit.\n"

  var names = List<Text>()
  for unit in members(units) { names.push(puzzle.name_of(unit)) }
  "Endless combination:\n{steps}\n  The triggers of {names.join(" and ")} then fire forever.\n"
}

fn play_out(edit referee: Referee, line: [Action]) {
  for action in line {
    referee.act(action) catch _ { panic("the referee refused a line that the search found") }
  }
}

fn solutions_section(replays: [Replay]) -> Text {
  var text = ""
  for index, replayed in replays { text += "Solution {index + 1} {ending(replayed)}.\n" }
  text
}

pub fn ending(replayed: Replay) -> Text {
  match replayed {
    :won(most_life) => "wins against up to {most_life} life"
    :short(life_left) => "fails: the foe is left with {life_left} life"
    :refused(step, reason) => "fails at step {step}: {reason}"
    :endless(step) => "fails at step {step}: it sets off endless triggers"
    :stopped(step) => "is stopped at step {step} by --max-triggers"
  }
}

fn summary(limits: Limits, findings: Findings) -> Text {
  effort = findings.effort
  var text = "Tables searched: {effort.states.with_commas()}. "
  text += "Actions made: {effort.made.with_commas()}. "
  text += "Reorderings skipped: {effort.skipped.with_commas()}.\n"
  if findings.stops.states {
    text += "The search was stopped by --max-states {limits.max_states}.\n"
  }

  if findings.stops.triggers {
    text += "A chain of triggers was stopped by --max-triggers {limits.max_triggers}.\n"
  }

  text + "Verdict: {findings.verdict().words}. {win_count(limits, findings)}\n"
}

fn win_count(limits: Limits, findings: Findings) -> Text {
  count = findings.wins.size
  if findings.may_be_one {
    return "The search didn't finish, and its {count} wins may be one win with padding."
  }

  match (count, findings.stops.any()) {
    (0, true) => "The search found no win, but didn't finish."
    (1, true) => "The search found one win, but didn't finish."
    (_, true) => "The search found {count} wins, but didn't finish."
    (0, false) => "There is no win."
    (1, false) => "There is exactly one win."
    (_, false) if count > findings.listed(limits).size => "There are at least {count} wins."
    (_, false) => "There are {count} wins."
  }
}

fn numbered(puzzle: Puzzle, line: [Action]) -> List<Text> {
  width = "{line.size}".size + 2
  List.filled_by(line.size, index => {
    "{"{index + 1}".pad_start(width)}. {describe(puzzle, line[index])}"
  })
}

pub fn describe(puzzle: Puzzle, action: Action) -> Text {
  source = puzzle.name_in_step(action.source)
  target: Text? = match action.target {
    :nothing => none
    :foe => "the foe"
    :unit(piece) => puzzle.name_of(piece)
  }

  aim = if target is some(words) { " at {words}" } else { "" }
  match action.verb {
    :play => "play {source}{aim}"
    :power => "use the power of {source}{aim}"
    :attack => "attack {target else panic("an attack has a target")} with {source}"
  }
}

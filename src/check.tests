import random { Rng }
import ./parse { parse }
import ./report { report }
import ./samples { max_triggers, orderly, random_line, roomy, sample, varied, varied_text }

// `check` stops with a panic if the referee or the audit refuses anything that it found.
test "whatever a limit cuts off is reported, and the rest is what a full search finds" (
  seed: u32,
  size: u8,
  states: u8,
  triggers: u8,
) {
  start = varied(seed, 3 + size % 4)
  tight = Limits { ..roomy, max_states: 1 + Int(states), max_triggers: 1 + triggers % 20 }
  (full, limited) = (check(start, roomy), check(start, tight))
  if full.stops.any() { expect limited.stops.any() }
  if not limited.stops.any() { expect limited == full }
}

test "skipping changes nothing but the counts" (seed: u32, size: u8) {
  start = varied(seed, 3 + size % 5)
  (quick, slow) = (check(start, roomy), check(start, Limits { ..roomy, skips: false }))
  expect Findings { ..quick, effort: slow.effort } == slow
}

test "a limit can make a verdict unknown, but can't change it to another" {
  set_time_limit(120s)
  var wrong = List<(Int, Limits)>(), verdicts = Map<(Verdict, Verdict), Int>()
  for seed in 0..150 {
    start = orderly(seed)
    full = check(start, roomy).verdict()
    tight = [2, 4, 6, 9, 13, 20, 30, 45].map(max_states => Limits { ..roomy, max_states })
      + [1, 2].map(limit => Limits { ..roomy, max_triggers: limit })

    for limits in tight {
      limited = check(start, limits)
      if limited.verdict() != full and limited.verdict() != :unknown { wrong.push((seed, limits)) }
      if limited.stops.any() { verdicts.increment((full, limited.verdict())) }
    }
  }

  expect wrong == []

  // A stopped search still has to be able to say "not unique".
  expect verdicts[(:unique, :unknown)] > 100 and verdicts[(:several, :several)] > 100
}

test "skipping doesn't hide a win that has to deal its damage before it pays for another card" {
  start = parse("""
    mana: 3
    life: 4
    hand: Dart, Nova
    spell Dart: cost 2
      play: damage foe 1
    spell Nova: cost 0
      play: damage foe mana
    """)

  expect check(start, roomy).wins.map(win => win.map(action => action.source)) == [[1, 0]]
}

// Mostly a puzzle's wins, with one sometimes left out or reordered, or another line added.
fn drawn_solutions(start: Puzzle, wins: [List<Action>], edit rng: Rng) -> List<List<Action>> {
  var solutions = copy wins
  rng.shuffle(edit solutions)
  if rng.chance(0.3) { _ = solutions.pop() }
  if rng.chance(0.2) and edit solutions.last() is some(line) { rng.shuffle(edit line) }
  if rng.chance(0.4) { solutions.push(random_line(start, edit rng)) }
  solutions.filter(line => not line.is_empty())
}

// It plays each spell from whichever copy the referee allows.
fn model_wins(start: Puzzle, solution: [Action]) -> Bool {
  var judge = referee.Referee.new(start, max_triggers)
  for step in solution {
    is_unit = start.card_of(step.source).is_unit
    sources: List<Int> = if is_unit { [step.source] } else { start.copies_of(step.source) }
    actions = sources.map(source => Action { ..step, source })
    allowed = actions.first_where(action => judge.foul(action) is none) else return false
    judge.act(allowed) catch _ { return false }
  }

  judge.has_won()
}

fn told(start: Puzzle, line: [Action]) -> List<Text> {
  line.map(action => "{start.deed(action)}").sorted()
}

fn model_verdict(start: Puzzle, wins: [List<Action>]) -> Verdict {
  intended = start.solutions.map(solution => told(start, solution))
  is_right = start.solutions.all(solution => model_wins(start, solution))
    and wins.all(win => intended.has(told(start, win)))

  if is_right { :as_intended } else { :not_as_intended }
}

test "the verdict on solutions is the model's, or unknown after a stop, whatever the limits" {
  set_time_limit(120s)
  all_wins = Limits { ..roomy, max_wins: 30 }
  tight = [2, 6, 13, 30].map(max_states => Limits { ..roomy, max_states, max_wins: 2 })
    + [1, 2, max_triggers].map(limit => Limits { ..roomy, max_triggers: limit, max_wins: 1 })

  var verdicts = Map<(Verdict, Bool), Int>(), fits = Set<Text>()
  for seed in 0..400 {
    var rng = random.new(seed)
    plain = if seed % 3 == 0 { orderly(seed) } else { sample(seed, 5) }
    full = check(plain, all_wins)
    start = Puzzle { ..plain, solutions: drawn_solutions(plain, full.wins, edit rng) }
    if not full.is_complete(all_wins) or start.solutions.is_empty() { continue }

    expected = model_verdict(start, full.wins)
    for limits in tight {
      found = check(start, limits)
      is_stopped = found.stops.any()
      if is_stopped {
        expect found.verdict() == :unknown
          or (found.verdict() == expected and expected == :not_as_intended)
      } else {
        expect found.verdict() == expected
        expect found.wins == full.wins[..found.wins.size]
        expect found.wins.size == full.wins.size or found.other_count() == limits.max_wins + 1
        expect found.comparisons.all(compared => compared.fit != :padded)
        expect found.replays.all(replayed => replayed is not :stopped(_))
      }

      verdicts.increment((found.verdict(), is_stopped))
      for compared in found.comparisons { fits.add(compared.fit.name) }
    }
  }

  expect verdicts.size == 4 and verdicts.all((_, count) => count > 100) and fits.size == 4
}

test "listed wins, pasted as solutions, win and leave the counts and the combinations alone" (
  seed: u32,
  size: u8,
  states: u8,
  triggers: u8,
) {
  text = varied_text(seed, 3 + size % 5)
  limits = Limits {
    ..roomy,
    max_states: 1 + 2 * Int(states),
    max_triggers: 1 + triggers % 40,
    max_wins: 3,
  }

  plain = check(parse(text), limits)
  var pasted = ""
  for section in report(parse(text), limits, plain).split_text("\n\n") {
    if not section.starts_with("Win ") { continue }
    lines = section.lines()
    pasted += "solution:\n{lines[1..lines.size - 1].join("\n")}\n"
  }

  start = parse(pasted + text)
  found = check(start, limits)
  expect found.replays.size == min(plain.wins.size, 3)
  expect found.replays.all(replayed => replayed is :won(most) and most >= start.life)
  expect (found.effort, found.loops, found.chains) == (plain.effort, plain.loops, plain.chains)
  expect start.solutions.all(steps => not replay(start, steps, 1).has_failed())
}

import ./game { Game, legal_moves }
import ./parse { parse }
import ./plain { Fate, PlainSurvey, plain_survey }
import ./samples { fullest, max_triggers, revolving, sample, stalling, varied, with_moves }

const siege: [u8] = embed "../puzzles/siege.txt"

fn survey_of(text: Str, max_states: MaxStates) -> Survey {
  compiled = Rules.new(parse(text), max_triggers)
  survey(compiled, Independence.of(compiled), max_states)
}

fn Survey.fate(self, now: Table) -> Fate? {
  if @atlas.distance(try @atlas.find(now)) is some(distance) { :alive(distance) } else { :dead }
}

// Checks all that a survey finds, apart from its effort.
fn expect_same_findings(found: Survey, expected: PlainSurvey) {
  expect found.effort.states == expected.fates.size and found.stops == expected.stops
  for now, fate in expected.fates { expect found.fate(now) == fate }
  expect found.cycle_moves.entry_list() == expected.cycle_moves.entry_list()
  expect found.unfinished.entry_list() == expected.unfinished.entry_list()
}

fn compare_with_plain(compiled: Rules, max_states: MaxStates, pace: Pace = Pace {}) -> Survey {
  independence = Independence.of(compiled)
  found = survey(compiled, independence, max_states, pace)
  expected = plain_survey(compiled, independence, max_states)
  expect_same_findings(found, expected)
  expect found.effort == expected.effort
  found
}

test "a survey agrees with the plain one" (seed: u32, size: u8, limit: u8, can_win: Bool) {
  compiled = Rules { ..Rules.new(sample(seed, 3 + size % 8), max_triggers), can_win }
  _ = compare_with_plain(compiled, 1 + 4 * Int(limit))
}

test "a survey agrees with the plain one where units are killed, returned and summoned" {
  for seed in 0..200 {
    _ = compare_with_plain(Rules.new(revolving(seed), max_triggers), 500)
  }
}

test "a survey agrees with the plain one where many moves' triggers don't finish" {
  for seed in 0..100 {
    _ = compare_with_plain(Rules.new(stalling(seed), max_triggers), 200)
  }
}

// At this pace even a small puzzle is swept in parts, and its steps are shared.
const hasty = Pace { least: 6, most: 24, shared: 4 }

test "a survey agrees with the plain one when its steps are shared" {
  for seed in 0..400 {
    compiled = Rules {
      ..Rules.new(sample(seed, 5 + seed % 4), max_triggers),
      can_win: seed % 3 == 0,
    }

    _ = compare_with_plain(compiled, 500, hasty)
  }
}

test "a survey agrees with the plain one when sweeps go on past wins, from the start or later" {
  for seed in 0..300 {
    compiled = Rules.new(sample(seed, 5 + seed % 4), max_triggers)
    shared = if seed % 5 == 0 { 4 } else { 1024 }
    _ = compare_with_plain(compiled, 500, Pace { ..hasty, shared, patience: seed % 3 * 20 })
  }

  for life in [6, 12, 20] {
    text = siege.utf8_lossy().replace("life: 41", "life: {life}")
    _ = compare_with_plain(Rules.new(parse(text), max_triggers), 10_000, Pace {
      shared: 64,
      patience: 0,
    })
  }
}

test "a survey agrees with the plain one at any pace and limit, with large numbers and many cards" (
  seed: u32,
  limit: u8,
  pacing: [u8; 4],
  can_win: Bool,
) {
  compiled = Rules { ..Rules.new(varied(seed, 4 + seed % 5), max_triggers), can_win }
  [least, extra, shared, patience] = pacing.map(number => Int(number) % 40) else return
  _ = compare_with_plain(compiled, 1 + 8 * Int(limit), Pace {
    least: 1 + least,
    most: 1 + least + 4 * extra,
    shared,
    patience,
  })
}

test "a survey agrees with the plain one at every width, and on a real puzzle" {
  _ = compare_with_plain(Rules.new(parse(fullest), max_triggers), 100)
  for (life, hand) in [(41, ""), (12, "hand: Fire Bolt"), (20, "hand: Knight, Archer, Archer")] {
    text = siege.utf8_lossy().replace("life: 41", "life: {life}\n{hand}")
    _ = compare_with_plain(Rules.new(parse(text), max_triggers), 10_000)
  }
}

test "a survey agrees with the plain one on both sides of each limit on the number of moves" {
  for count in [64, 65, 128, 129, 256, 257] {
    compiled = Rules.new(with_moves(count), max_triggers)
    expect menu.picks(compiled).size == count
    _ = compare_with_plain(compiled, 2000)
  }
}

test "skipping changes nothing that a survey finds, even one that's stopped" {
  var skipped = 0
  for seed in 0..600 {
    compiled = Rules.new(sample(seed, 4 + seed % 3), max_triggers)
    quick = compare_with_plain(compiled, 400)
    full = survey(compiled, Independence.empty(compiled), 400)
    expect_same_findings(full, plain_survey(compiled, Independence.of(compiled), 400))
    expect quick.effort.made + quick.effort.skipped == full.effort.made
    skipped += quick.effort.skipped
  }

  expect skipped > 10_000
}

// Returns the exact length of the shortest win from every table that can be reached.
fn plain_distances(compiled: Rules) -> Map<Table, Int?> {
  var distances = Map<Table, Int?>(), edges = List<(Table, Table)>()
  var waiting: List<Table> = [compiled.start]
  while waiting.pop() is some(now) {
    if distances.has(now) { continue }
    distances[now] = none
    for move in legal_moves(compiled, now) {
      var playing = Game.new(now)
      outcome = playing.make(compiled, move)
      if outcome == :won { distances[now] = 1 }
      if outcome == :done {
        edges.push((now, playing.now()))
        waiting.push(playing.now())
      }
    }
  }

  for length in 1..distances.size {
    nearer = edges.filter(((from, to)) => distances[to] == length and distances[from] is none)
    if nearer.is_empty() { break }
    for (from, _) in nearer { distances[from] = length + 1 }
  }

  distances
}

test "a survey finds the same tables as a plain search, and which are dead" {
  for seed in 0..500 {
    compiled = Rules.new(sample(seed), max_triggers)
    found = survey(compiled, Independence.of(compiled), 400)
    if found.stops.states { continue }
    expected = plain_distances(compiled)
    expect found.effort.states == expected.size
    for now, exact in expected {
      distance = found.atlas.distance(found.atlas.find(now) else panic("a table was missed"))
      expect (distance is none) == (exact is none)
      if distance is some(bound) and exact is some(length) { expect 1 <= bound <= length }
    }
  }
}

// The Ferry and the Imp make a cycle of two tables, and only the second one has a way to win.
test "a table is alive if another in its cycle is" {
  found = survey_of(
    """
      mana: 0
      life: 1
      hand: Imp, Ferry
      unit Imp: cost 0, 1/1, swift
      spell Ferry: cost 0
        play at ally: return target, return self
      """,
    99,
  )

  expect found.effort.states == 2 and found.cycle_moves.size == 2
  for _, now in found.cycle_moves { expect found.fate(now) == :alive(1) }
}

// Four attacks that can't win, and can be made in any order.
const skirmish = """
  mana: 0
  life: 99
  unit Imp: cost 0, 1/1
  board: Imp, Imp, Imp, Imp
  """

test "independent moves are made in only one order" {
  expect survey_of(skirmish, 99).effort == Effort { states: 16, made: 15, skipped: 17 }
}

test "the limit on states stops a survey only if there are more" {
  expect survey_of(skirmish, 16).stops == Stops {}
  expect survey_of(skirmish, 15).stops == Stops { states: true }
}

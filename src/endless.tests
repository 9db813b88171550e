import ./footprint { Independence }
import ./forever
import ./parse { parse }
import ./referee { Referee, Status }
import ./samples { loopy, max_triggers, sample }

fn deathless(start: Puzzle) -> (Rules, Survey) {
  compiled = Rules { ..Rules.new(start, max_triggers), can_win: false }
  (compiled, survey.survey(compiled, Independence.of(compiled), 300))
}

// The referee fails if an action is illegal, and otherwise plays until the table repeats.
fn play_until_it_repeats(start: Puzzle, found: Loop) {
  var plain = Referee.new(start, max_triggers, can_win: false), seen = Set<(Int, List<Status>)>()
  for action in found.setup { plain.act(action) }
  while seen.add((plain.mana, plain.pieces)) {
    for action in found.round { plain.act(action) }
  }
}

test "the referee can play every loop forever" {
  var count = 0
  for seed in 0..1500 {
    start = sample(seed, 4 + seed % 3)
    (compiled, surveyed) = deathless(start)
    for found in find_loops(start, compiled, surveyed) {
      expect may_be_endless(start) and not found.round.is_empty()
      play_until_it_repeats(start, found)
      expect forever.confirms_loop(start, found, max_triggers)
      count += 1
    }
  }

  expect count > 50
}

test "the referee never gets to the end of a chain" {
  var count = 0
  for seed in 0..2500 {
    start = sample(seed, 4 + seed % 3)
    (compiled, surveyed) = deathless(start)
    for chain in find_chains(compiled, surveyed) {
      if chain.units is none { continue }
      var plain = Referee.new(start, 10 * max_triggers, can_win: false)
      for action in chain.line[..chain.line.size - 1] { plain.act(action) }
      expect plain.act(chain.line[chain.line.size - 1]) fails :too_many_triggers
      expect may_be_endless(start) and forever.confirms_chain(start, chain, max_triggers)
      count += 1
    }
  }

  expect count > 20
}

fn successors(compiled: Rules, now: Table) -> List<(Move, Table)> {
  legal_moves(compiled, now).filter_map(move => {
    var playing = Game.new(now)
    if playing.make(compiled, move) == :done { (move, playing.now()) } else { none }
  })
}

fn reachable(compiled: Rules, from: Table) -> Set<Table> {
  var found = Set.of([from]), waiting: List<Table> = [from]
  while waiting.pop() is some(now) {
    for (_, next) in successors(compiled, now) {
      if found.add(next) { waiting.push(next) }
    }
  }

  found
}

test "the loops have every use of a card that can lead back to the same table" {
  for seed in 0..1000 {
    start = sample(seed)
    (compiled, surveyed) = deathless(start)
    if surveyed.effort.states > 80 { continue }

    var expected = Set<(Verb, Size)>()
    for now in reachable(compiled, compiled.start) {
      for (move, next) in successors(compiled, now) {
        if reachable(compiled, next).has(now) { expected.add(card_use(start, compiled, move)) }
      }
    }

    actions = find_loops(start, compiled, surveyed).flat_map(found => found.round)
    expect Set.of(actions.map(each => (each.verb, start.pieces[each.source].card))) == expected
  }
}

test "each use of a card that can go on forever at the foe is in a loop at the foe" {
  var count = 0
  for seed in 0..200 {
    start = loopy(seed)
    (compiled, surveyed) = deathless(start)
    expect not surveyed.stops.any()

    var expected = Set<Action>()
    for now in reachable(compiled, compiled.start) {
      for (move, next) in successors(compiled, now) {
        deed = start.deed(compiled.action(move))
        if deed.target == :foe and not expected.has(deed) and reachable(compiled, next).has(now) {
          expected.add(deed)
        }
      }
    }

    actions = find_loops(start, compiled, surveyed).flat_map(found => found.round)
    expect Set.of(actions.filter(each => each.target == :foe).map(each => start.deed(each)))
      == expected
    count += expected.size
  }

  expect count > 100
}

fn loop_sizes(effects: Str) -> List<(Int, Int)> {
  start = parse("mana: 5\nlife: 1\nhand: Echo\nspell Echo: cost 1\nplay: {effects}, return self")
  (compiled, surveyed) = deathless(start)
  find_loops(start, compiled, surveyed).map(found => (found.setup.size, found.round.size))
}

test "a loop has to pay for itself, and needs no setup to fill up on mana" {
  expect loop_sizes("damage foe 1").is_empty()
  expect loop_sizes("damage foe 1, mana 1") == [(0, 1)]
  expect loop_sizes("mana 2") == [(0, 1)]
}

test "an effect that happens only once can't be endless, but a unit that's reborn can" {
  once = "mana: 0\nlife: 1\nhand: Wind\nspell Wind: cost 0\nplay: ready all"
  drake = "{once}\nboard: Drake\nenemy board: Statue\nunit Drake: cost 0, 1/1, swift"
  statue = "unit Statue: cost 0, 1/9\nwhen spell played: boost self 0/1"
  expect not may_be_endless(parse(once))
  expect not may_be_endless(parse("{drake}\n{statue}\nwhen dies: ready all"))
  expect may_be_endless(parse("{once}, return self"))
  expect may_be_endless(parse("{drake}\nwhen dies: summon Drake\n{statue}"))
}

// No trigger here can set off another, so the loop is all that's endless.
test "a swift unit that a power summons makes a loop" {
  start = parse("""
    mana: 0
    life: 1
    board: Moth
    reserve: Moth
    unit Moth: cost 0, 0/1, swift
      power 0: damage self 1, summon Moth
    """)

  (compiled, surveyed) = deathless(start)
  expect may_be_endless(start) and find_loops(start, compiled, surveyed).size == 1
}

test "a chain that runs on allies entering is endless" {
  start = parse("""
    mana: 0
    life: 1
    board: Totem
    hand: Moth
    unit Moth: cost 0, 0/1
    unit Totem: cost 0, 0/2
      when ally enters: damage allies 1, boost self 0/1, summon Moth
    """)

  (compiled, surveyed) = deathless(start)
  expect may_be_endless(start)
  expect find_chains(compiled, surveyed).map(chain => chain.units) == [u32(0b10)]
}

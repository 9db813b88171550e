import ./atlas { TableId }
import ./game { Game, legal_moves }
import ./parse { parse }
import ./puzzle { Puzzle }
import ./samples {
  loopy, max_triggers, orderly, regrowth, sample, sample_text, stalling, troll_and_quake, varied,
  with_moves,
}
import ./survey { survey }
import ./tallies { TallyId }
import ./trail { Node }

data PlainLead { bound: Int, length: Int, node: Node, id: TableId, tally: TallyId }

fn is_sooner(a: PlainLead, b: PlainLead) -> Bool {
  (a.bound, b.length, a.node) < (b.bound, a.length, b.node)
}

// The search, written plainly: it opens one node at a time, and makes every move in the game.
// Returns how many nodes it needed, too.
fn plain_round(
  rules: Rules,
  surveyed: Survey,
  edit tallies: Tallies,
  max_states: Int,
) -> (Round, Size) {
  var trail = Trail.new(), leads = Heap<PlainLead>(), shortest = Map<(TableId, TallyId), Int>()
  shortest[(surveyed.start_id, no_deeds)] = 0
  leads.push(
    PlainLead { bound: 0, length: 0, node: root, id: surveyed.start_id, tally: no_deeds },
    is_sooner,
  )
  while leads.pop(is_sooner) is some(lead) {
    if shortest[(lead.id, lead.tally)] < lead.length { continue }
    now = surveyed.atlas.table_at(lead.id)
    for move in legal_moves(rules, now) {
      var game = Game.new(now)
      outcome = game.make(rules, move)
      tally = tallies.after(lead.tally, move) else continue
      if outcome == :won {
        return (:found(trail.line_to(lead.node) + [move]), trail.size())
      }

      if outcome != :done { continue }
      id = surveyed.atlas.find(game.now()) else continue
      distance = surveyed.atlas.distance(id) else continue
      length = lead.length + 1
      if shortest.get((id, tally)) is some(best) and best <= length { continue }
      if trail.size() >= max_states { return (:stopped, trail.size()) }

      shortest[(id, tally)] = length
      node = trail.extend(lead.node, move)
      leads.push(PlainLead { bound: length + distance, length, node, id, tally }, is_sooner)
    }
  }

  (:exhausted, trail.size())
}

// Each round has to find the same line, and to need exactly as many nodes. Returns their total.
fn compare_with_plain(start: Puzzle, max_states: MaxStates, stride: Stride) -> Int {
  compiled = Rules.new(start, max_triggers)
  independence = Independence.of(compiled)
  surveyed = survey(compiled, independence, max_states)
  var hunter = Hunter.new(compiled, independence, surveyed, stride)
  var wins = List<List<Move>>(), total = 0
  for _ in 0..4 {
    var tallies = Tallies.new(start, compiled, wins), own = copy tallies
    (expected, needed) = plain_round(compiled, surveyed, edit tallies, 3000)
    expect hunter.next_win(edit own, needed) == expected
    if needed > 1 { expect hunter.next_win(edit own, needed - 1) == :stopped }
    total += needed
    :found(line) = expected else break
    wins.push(line)
  }

  total
}

// At this stride even a small search has many bundles, and shares some.
const short = Stride { most: 7, shared: 6 }

test "a round finds what the plain one does, and is stopped by the same limits" {
  var total = 0
  for seed in 0..400 {
    start = match seed % 8 {
      0 => orderly(seed)
      1 => loopy(seed)
      2 => stalling(seed)
      3..=4 => varied(seed, 4 + seed % 5)
      else => sample(seed, 5 + seed % 3)
    }

    total += compare_with_plain(
      start,
      if seed % 5 == 0 { 30 } else { 1000 },
      if seed % 3 == 0 { short } else { Stride {} },
    )
  }

  expect total > 10_000
}

test "a round agrees with the plain one after a shortcut, of any cost and any number of cards" {
  var total = 0
  for seed in 0..300 {
    cards = ["Doom", "Doom", "Doom, Doom"][seed % 3]
    damage = [60, 57, 30][seed % 3]
    start = parse("""
      spell Doom: cost {seed / 3 % 3 / 2}
        play: damage foe {damage}
      hand: {cards}
      {sample_text(seed, 4 + seed % 4, life: 60)}
      """)

    total += compare_with_plain(start, 1000, if seed % 4 == 0 { short } else { Stride {} })
    _ = compare_with_plain(start, 5 + seed % 60, Stride {})
  }

  expect total > 30_000
}

test "a round agrees with the plain one on both sides of each limit on the number of moves" {
  for count in [64, 65, 128, 129, 256, 257] {
    expect compare_with_plain(with_moves(count), 200, Stride {}) > 1
  }
}

// The Quake's triggers reach the limit one short of a win, unless the Dart is played first.
test "a move that stalled doesn't sleep, since it may win once the foe is weaker" {
  start = parse("""
    {troll_and_quake(max_triggers + 1, "{regrowth}, damage foe 1", "enemy board: Troll")}
    hand: Dart, Doom
    spell Dart: cost 0
      play: damage foe 1
    spell Doom: cost 0
      play: damage foe 99
    """)

  _ = compare_with_plain(start, 1000, Stride {})
}

// Finds endless combinations. It needs a survey in which the foe can't be beaten, since otherwise a
// loop that deals damage would end, and would never come back to the same table.
import bitset { BitSet }
import ./atlas { TableId }
import ./game { Game, is_legal, legal_moves }
import ./packed { Pieces, Table }
import ./puzzle { Action, Card, Effect, Event, Puzzle, Verb }
import ./rules { Move, Rules }
import ./stalls { Stalls }
import ./survey { Survey }
import ./trail { Trail, root }

// Mana, attack and health stop growing within 30 rounds, so nearly every round that comes back to
// the same table does so in fewer than this. One that takes longer just gets a longer setup.
const max_rounds = 100

// After the setup, the round can be played again and again.
pub data Loop { setup: List<Action>, round: List<Action> }

// A line whose last action sets off triggers that don't finish. `units` are the ones that set each
// other off forever, or none if the chain was stopped by the limit before it was seen to repeat.
pub data Chain { line: List<Action>, units: Pieces? }

// Returns false if nothing in the puzzle can be endless, which saves a second survey.
pub fn may_be_endless(puzzle: Puzzle) -> Bool {
  effects = puzzle.pieces.flat_map(piece => puzzle.cards[piece.card].effects())
  is_any_returned = effects.any(effect => effect is :recall(_))
  puzzle.pieces.any(piece => {
    comes_back = is_any_returned or effects.has(:summon(piece.card))
    may_keep_going(puzzle, puzzle.cards[piece.card], comes_back)
  })
}

// A card that never comes back is played only once, and dies only once.
fn may_keep_going(puzzle: Puzzle, card: Card, comes_back: Bool) -> Bool {
  if comes_back and renews_an_action(puzzle, card.play.effects) { return true }
  if card.power is some(power) and renews_an_action(puzzle, power.effects) { return true }
  card.triggers.any((event, effects) => {
    if event == :dies and not comes_back { return false }
    renews_an_action(puzzle, effects) or (is_a_reaction(event) and effects.any(renews_health))
  })
}

// Every action uses up a card in the hand or a ready unit, so a loop has to give one back.
fn renews_an_action(puzzle: Puzzle, effects: [Effect]) -> Bool {
  effects.any(effect => match effect {
    :ready(_) | :recall(_) => true
    :summon(card) => puzzle.cards[card].is_swift
    :damage(_, _) | :boost(_, _, _) | :mana(_) => false
  })
}

// Only these events can be caused by another trigger.
table is_a_reaction(event: Event) -> Bool {
  :hurt or :dies or :ally_enters or :ally_dies => true
  :attacks or :spell                           => false
}

// Without these, a chain runs out of health to damage.
fn renews_health(effect: Effect) -> Bool {
  match effect {
    :summon(_) => true
    :boost(_, _, health) => health > 0
    :damage(_, _) | :ready(_) | :recall(_) | :mana(_) => false
  }
}

// Returns a chain for each set of units that can keep one going. There can be as many sets as
// tables, so a table is asked which chains it has, and not about each one.
pub fn find_chains(rules: Rules, surveyed: Survey) -> List<Chain> {
  sightings = surveyed.unfinished
  moves = Set.of(sightings.values()).keys()
  var stalls = Stalls.new(rules)
  setups = shortest_lines(rules, surveyed, surveyed.start_id, sightings.size, (now, _) => {
    var game = Game.new(now)
    Set.of(moves.filter_map(move => {
      if not is_legal(rules, now, move) { return none }
      game.reset(now)
      index = try sightings.position(stalls.make(edit game, move))
      if sightings.value_at(index) == move { index } else { none }
    }))
  })

  List.filled_by(sightings.size, index => Chain {
    line: rules.actions(setups[index] + [sightings.value_at(index)]),
    units: if sightings.key_at(index) is :endless(units) { units } else { none },
  })
}

// Every way of using a card that can go on forever is in one of the loops. If it can go on at the
// foe, it's shown at the foe, since that's the loop that a designer most needs to see.
pub fn find_loops(puzzle: Puzzle, rules: Rules, surveyed: Survey) -> List<Loop> {
  var rounds = List<List<Move>>()
  var shown = Set<(Verb, Size)>(), shown_at_foe = Set<(Verb, Size)>()
  for move in surveyed.cycle_moves.keys().sorted_by(move => (not is_at_foe(rules, move), move)) {
    covered = if is_at_foe(rules, move) { shown_at_foe } else { shown }
    if covered.has(card_use(puzzle, rules, move)) { continue }
    round = shortest_cycle(rules, surveyed, surveyed.cycle_moves[move], move)
    for each in round {
      shown.add(card_use(puzzle, rules, each))
      if is_at_foe(rules, each) { shown_at_foe.add(card_use(puzzle, rules, each)) }
    }

    rounds.push(round)
  }

  // A cycle is first seen deep in the survey, after moves that it doesn't need.
  setups = shortest_lines(rules, surveyed, surveyed.start_id, rounds.size, (now, open) => {
    open.filter(index => is_seen_to_repeat(rules, now, rounds[index]))
  })

  List.filled_by(rounds.size, index => {
    Loop { setup: rules.actions(setups[index]), round: rules.actions(rounds[index]) }
  })
}

fn is_at_foe(rules: Rules, move: Move) -> Bool { rules.action(move).target == :foe }

fn card_use(puzzle: Puzzle, rules: Rules, move: Move) -> (Verb, Size) {
  action = rules.action(move)
  (action.verb, puzzle.pieces[action.source].card)
}

fn shortest_cycle(rules: Rules, surveyed: Survey, home: Table, first: Move) -> List<Move> {
  var game = Game.new(home)
  _ = game.make(rules, first)
  next = surveyed.atlas.find(game.now()) else panic("the survey saw the whole cycle")
  [first]
    + shortest_lines(rules, surveyed, next, 1, (now, open) => open.filter(_ => now == home))[0]
}

// A round that gains mana or boosts a unit only comes back to the same table once those stop
// growing. It may take far longer than any survey, so this gives up after a while.
fn is_seen_to_repeat(rules: Rules, start: Table, round: [Move]) -> Bool {
  if not is_legal(rules, start, round[0]) { return false }
  var game = Game.new(start), seen = Set<Table>()
  for _ in 0..max_rounds {
    if not seen.add(game.now()) { return true }
    for move in round {
      if not is_legal(rules, game.now(), move) or game.make(rules, move) != :done { return false }
    }
  }

  false
}

// Returns the shortest line to each of several goals, which all have to be among the surveyed
// tables. `goals_at` says which of them a table meets, and is given those that are still open.
fn shortest_lines(
  rules: Rules,
  surveyed: Survey,
  from: TableId,
  goal_count: Size,
  goals_at: fn(Table, Set<Int>) -> Set<Int>,
) -> List<List<Move>> {
  var lines = List.filled(goal_count, List<Move>())
  var open = Set.of(List.filled_by(goal_count, goal => goal))
  var trail = Trail.new(), ids: List<TableId> = [from], seen = BitSet.new()
  var game = Game.new(rules.start), stalls = Stalls.new(rules), node = root
  seen.add(from)
  while not open.is_empty() {
    now = surveyed.atlas.table_at(ids[node])
    for goal in goals_at(now, open) {
      if open.swap_remove(goal) { lines[goal] = trail.line_to(node) }
    }

    for move in legal_moves(rules, now) {
      game.reset(now)
      if stalls.make(edit game, move) == :done and surveyed.atlas.find(game.now()) is some(id) {
        if seen.add(id) {
          _ = trail.extend(node, move)
          ids.push(id)
        }
      }
    }

    node += 1
  }

  lines
}

// Puzzles and games for the tests. The random puzzles are small and crowded, so that their cards
// get in each other's way.
import random { Rng }
import ./check { Limits }
import ./game { Game, Outcome, legal_moves }
import ./packed { Table }
import ./parse { parse }
import ./puzzle { Action, Event, Puzzle, Target, Verb }
import ./referee { Referee }
import ./rules { Move, Rules }

pub const max_triggers = 70

// Most of the random puzzles are searched to the end within these.
pub const roomy = Limits { max_states: 1000, max_triggers, max_wins: 4, skips: true }

const unit_names: List<Text> = ["Ant", "Bat", "Cat", "Dog"]
const spell_names: List<Text> = ["Xi", "Yo", "Zap"]

// It has as many units and cards as a puzzle can.
pub const fullest: Text = """
  mana: 30
  life: 999
  unit Imp: cost 1, 2/3
    power 1 at any: damage target 2
    when dies: summon Imp
  spell Gust: cost 1
    play at unit: return target, return self
  spell Zap: cost 1
    play at any: damage target 3, boost all 9/9
  {"board: Imp\n".repeat(10)}{"enemy board: Imp\n".repeat(5)}
  hand: Gust{", Zap".repeat(16)}
  """

// With these effects, a Troll that's been hurt goes on hurting itself forever.
pub const regrowth: Text = "boost self 0/1, damage self 1"

// A puzzle whose one spell, the Quake, hurts its Trolls, and so sets off these effects.
pub fn troll_and_quake(
  life: Int,
  effects: Str,
  board: Str = "board: Troll",
  health: Int = 2,
) -> Text {
  """
    mana: 0
    life: {life}
    hand: Quake
    {board}
    unit Troll: cost 0, 0/{health}
      when hurt: {effects}
    spell Quake: cost 0
      play: damage all 1
    """
}

// The player starts with `size` cards.
pub fn sample(seed: Int, size: Int = 4) -> Puzzle { parse(sample_text(seed, size)) }

// It has the given life, if there is one.
pub fn sample_text(seed: Int, size: Int, life: Int? = none) -> Text {
  var dealer = Dealer { rng: random.new(seed) }
  (mana, drawn_life) = (dealer.rng.below(6), 1 + dealer.rng.below(7))
  "mana: {mana}\nlife: {life else drawn_life}\n{dealer.reserves()}{dealer.cards(size)}"
}

// It draws the cards of `sample` and `varied`.
data Dealer {
  rng: Rng,
  // The unit that every summon names.
  summoned: Text = "Ant",
  // Some of its numbers are far larger than usual.
  is_varied: Bool = false,
}

fn Dealer.reserves(self) -> Text { "reserve: {@summoned}\nenemy reserve: {@summoned}\n" }

fn Dealer.cards(edit self, size: Int) -> Text {
  var text = ""
  for _ in 0..size {
    text += match @rng.below(3) {
      0 => "board: {pick(edit @rng, unit_names)}\n"
      1 => "hand: {pick(edit @rng, unit_names)}\n"
      else => "hand: {pick(edit @rng, spell_names)}\n"
    }
  }

  for _ in 0..@rng.below(3) { text += "enemy board: {pick(edit @rng, unit_names)}\n" }
  for name in spell_names {
    text += "spell {name}: cost {@rng.below(3)}\n{@ability("play", false)}"
  }

  for name in unit_names { text += @unit(name) }
  text
}

fn Dealer.unit(edit self, name: Str) -> Text {
  (cost, attack, health) = (@rng.below(3), @rng.below(3), 1 + @rng.below(3))
  var text = "unit {name}: cost {cost}, "
  text += "{if attack == 2 { @vary(2, 0, 30) } else { attack }}/"
  text += "{if health == 3 { @vary(3, 1, 30) } else { health }}"
  text += pick(edit @rng, ["\n", "\n", ", guard\n", ", swift\n"])
  if @rng.chance(0.3) { text += @ability("play", true) }
  if @rng.chance(0.3) {
    timing = "power {@rng.below(2)}"
    text += @ability(timing, true)
  }

  for event in Event.all {
    if @rng.chance(0.15) { text += "when {event.words}: {@effects("", true)}\n" }
  }

  text
}

fn Dealer.ability(edit self, timing: Str, is_unit: Bool) -> Text {
  aim = pick(edit @rng, ["", "", " at any", " at unit", " at ally", " at enemy"])
  "{timing}{aim}: {@effects(aim, is_unit)}\n"
}

fn Dealer.effects(edit self, aim: Str, is_unit: Bool) -> Text {
  var units: List<Text> = ["allies", "enemies", "all"]
  if is_unit { units += ["self", "self", "self"] }
  if aim != "" and aim != " at any" { units += List.filled(6, "target") }

  var chosen = List<Text>()
  if aim == " at any" { chosen.push("damage target {@amount(2)}") }
  for _ in chosen.size..1 + @rng.below(2) {
    who = pick(edit @rng, units)
    chosen.push(match @rng.below(13) {
      0..=2 => "damage {who} {@amount(2)}"
      3..=4 => {
        heavy = @vary(2, 1, 999)
        "damage foe {@amount(heavy)}"
      }
      5..=6 => "boost {who} {@rng.below(3)}/{@rng.below(2)}"
      7 => "boost {who} {@large_boost()}"
      8 => "ready {who}"
      9 => "return {if @rng.chance(0.3) { "self" } else { who }}"
      10 => "summon {@summoned}"
      else => "mana {if @rng.below(2) == 0 { 1 } else { @vary(2, 0, 30) }}"
    })
  }

  chosen.join(", ")
}

fn Dealer.amount(edit self, heavy: Int) -> Text {
  pick(edit @rng, ["1", "1", "{heavy}", "{heavy}", "mana"])
}

fn Dealer.large_boost(edit self) -> Text {
  if @is_varied and @rng.chance(0.8) { "{@rng.below(17)}/{@rng.below(17)}" } else { "29/29" }
}

// In a varied puzzle, it sometimes returns any number from `least` to `most`.
fn Dealer.vary(edit self, usual: Int, least: Int, most: Int) -> Int {
  if @is_varied and @rng.chance(0.2) { least + @rng.below(most - least + 1) } else { usual }
}

fn pick(edit rng: Rng, words: [Text]) -> Text { words[rng.below(words.size)] }

// Asks the referee about every action that could be named.
pub fn allowed_actions(puzzle: Puzzle, referee: Referee) -> List<Action> {
  var targets: List<Target> = [:nothing, :foe], actions = List<Action>()
  for unit in 0..puzzle.unit_count() { targets.push(:unit(unit)) }
  for source in 0..puzzle.pieces.size {
    for verb in Verb.all {
      for target in targets {
        action = Action { verb, source, target }
        if referee.foul(action) is none { actions.push(action) }
      }
    }
  }

  actions
}

// Plays at random until the foe is beaten, nothing is allowed or the line is long. Its last action
// may have reached the limit on triggers.
pub fn random_line(puzzle: Puzzle, edit rng: Rng) -> List<Action> {
  var referee = Referee.new(puzzle, max_triggers), line = List<Action>()
  while line.size < 12 and rng.choice(allowed_actions(puzzle, referee)) is some(action) {
    line.push(action)
    referee.act(action) catch _ { break }
  }

  line
}

// What the game did with one move.
pub data Made { before: Table, move: Move, outcome: Outcome, after: Table }

// Plays some random games of up to `length` moves, and visits every legal move on the way.
pub fn walk_games(rules: Rules, seed: Int, game_count: Int, length: Int, visit: fn(Made)) {
  var rng = random.new(seed)
  for _ in 0..game_count {
    var now = rules.start
    for _ in 0..length {
      var choices = List<Table>()
      for move in legal_moves(rules, now) {
        var game = Game.new(now)
        outcome = game.make(rules, move)
        visit(Made { before: now, move, outcome, after: game.now() })
        if outcome == :done { choices.push(game.now()) }
      }

      now = rng.choice(choices) else break
    }
  }
}

// A puzzle with all that `sample` leaves out: summons of any unit, boosts of every size, much mana
// and life, and idle cards that push the others to later pieces and later words.
pub fn varied(seed: Int, size: Int) -> Puzzle { parse(varied_text(seed, size)) }

pub fn varied_text(seed: Int, size: Int) -> Text {
  var rng = random.new(seed)
  (mana, life) = (few_or_many(edit rng, 6, 31), 1 + few_or_many(edit rng, 9, 999))
  var text = "mana: {mana}\nlife: {life}\n"

  // These are never summoned or afforded, unless the mana reaches its limit.
  text += "unit Ghost: cost 0, 30/30\nspell Wish: cost 30\n"
  if rng.chance(0.4) {
    text += "reserve: Ghost\n".repeat(rng.below(max(8 - size, 1)))
  }

  if rng.chance(0.4) { text += "hand: Wish\n".repeat(rng.below(12)) }

  summoned = pick(edit rng, unit_names)
  reserve_count = 1 + rng.below(2)
  var dealer = Dealer { rng, summoned, is_varied: true }
  text + dealer.reserves().repeat(reserve_count) + dealer.cards(size)
}

test "varied puzzles have each kind of large number, and summons of every unit" {
  var kinds = Set<Text>()
  for seed in 0..100 {
    start = varied(seed, 4)
    for card in start.cards.filter(card => card.name != "Ghost") {
      if card.attack > 16 { kinds.add("attack") }
      if card.health > 16 { kinds.add("health") }
      for effect in card.effects() {
        if effect is :boost(_, 3..=16, 3..=16) { kinds.add("boost") }
        if effect is :mana(16..=30) { kinds.add("mana") }
        if effect is :damage(:foe, :fixed(500..=999)) { kinds.add("damage") }
        if effect is :summon(unit) { kinds.add(start.cards[unit].name) }
      }
    }
  }

  expect kinds == Set.of(unit_names + ["attack", "health", "boost", "mana", "damage"])
}

fn few_or_many(edit rng: Rng, few: Int, many: Int) -> Int {
  rng.below(if rng.chance(0.8) { few } else { many })
}

// A puzzle in which the order matters. Its Bomb has a drawback, which the other cards may make up
// for, so a line in the wrong order can win too, with more actions.
pub fn orderly(seed: Int) -> Puzzle {
  var rng = random.new(seed)
  drawback = pick(edit rng, ["damage allies 1", "damage all 2", "return allies"])
  var text = """
    mana: {1 + rng.below(2)}
    life: {3 + rng.below(3)}
    board: Imp, Bat, Knight
    hand: Xi, Yo, Bomb
    spell Bomb: cost 0
    play: damage foe 1, {drawback}

    """

  for name in ["Xi", "Yo"] {
    help = pick(edit rng, ["boost allies 0/2", "boost allies 0/2", "boost allies 1/0", "mana 1"])
    text += "spell {name}: cost {rng.below(2)}\nplay: {help}\n"
  }

  for name in ["Imp", "Bat"] {
    text += "unit {name}: cost 9, 0/1\n"
    if rng.chance(0.5) { text += "power 0: return self\nwhen spell played: mana 1\n" }
  }

  text += "unit Knight: cost {rng.below(2)}, 3/1{pick(edit rng, ["", ", swift"])}\n"
  if rng.chance(0.5) { text += "when spell played: damage foe 1\n" }
  parse(text)
}

// A puzzle whose cards mostly come back, so that it has several loops which share them.
pub fn loopy(seed: Int) -> Puzzle {
  var rng = random.new(seed)
  var text = "mana: 0\nlife: 1\nhand: Ant, Xi, Yo\nboard: Bat\n"
  for name in ["Ant", "Bat"] {
    text += "unit {name}: cost 0, {rng.below(2)}/1{pick(edit rng, ["", ", swift"])}\n"
    text += pick(edit rng, ["", "when dies: return self\n", "power 0 at any: damage target 1\n"])
  }

  for name in ["Xi", "Yo"] {
    play = pick(edit rng, [" at any: damage target 1", " at ally: return target", ": ready allies"])
    text += "spell {name}: cost 0\nplay{play}{if rng.chance(0.7) { ", return self" } else { "" }}\n"
  }

  parse(text)
}

// A puzzle in which units on both sides are killed, returned and summoned, in any order.
pub fn revolving(seed: Int) -> Puzzle {
  var rng = random.new(seed)
  var text = "mana: 0\nlife: 3\nhand: Xi, Yo, Yo\nboard: Ant\nreserve: Bat\n"
  for name in ["Ant", "Bat", "Bat"] {
    text += "enemy {pick(edit rng, ["board", "reserve"])}: {name}\n"
  }

  for name in ["Ant", "Bat"] {
    text += "unit {name}: cost 0, 1/1{pick(edit rng, ["", ", guard"])}\n"
    for event in ["dies", "ally dies", "spell played"] {
      summon = "summon {pick(edit rng, ["Ant", "Bat"])}"
      chosen = pick(edit rng, [copy summon, copy summon, "return self", "return self, {summon}"])
      if rng.chance(0.35) { text += "when {event}: {chosen}\n" }
    }
  }

  removal = pick(edit rng, [
    " at enemy: return target",
    " at unit: return target, return self",
    " at ally: return target",
    ": return enemies",
  ])

  parse("{text}spell Xi: cost 0\nplay{removal}\nspell Yo: cost 0\nplay at any: damage target 1")
}

// A puzzle whose units have every trigger, and are listed in another order than they're described.
// The damage to the foe shows the order that they fired in.
pub fn listening(seed: Int) -> Puzzle {
  var rng = random.new(seed)
  var text = """
    mana: 0
    life: 999
    hand: Quake, Ant, Cat
    spell Quake: cost 0
      play: damage all 1

    """

  names: List<Text> = ["Ant", "Bat", "Cat"]
  for name in names {
    text += "unit {name}: cost 0, 1/{1 + rng.below(2)}\n"
    for event in Event.all {
      text += "when {event.words}: {pick(edit rng, ["mana 1", "damage foe mana"])}\n"
    }
  }

  for _ in 0..2 + rng.below(6) {
    text += "{if rng.chance(0.5) { "enemy " } else { "" }}board: {pick(edit rng, names)}\n"
  }

  parse(text)
}

// A puzzle whose Trolls set each other off. Whether their chain wins, repeats in time or reaches
// the limit depends on what was played before it.
pub fn stalling(seed: Int) -> Puzzle {
  var rng = random.new(seed)
  (helped, hit) =
    (pick(edit rng, ["self", "allies", "all"]), pick(edit rng, ["self", "allies", "all"]))
  extra = pick(edit rng, ["", "", ", damage foe 1", ", mana 1", ", ready self", ", summon Imp"])
  side = pick(edit rng, ["", "enemy "])
  parse("""
    mana: {rng.below(3)}
    life: {1 + few_or_many(edit rng, 6, 90)}
    board: Imp, Imp
    enemy board: Imp
    hand: Dart, Cheer
    {"{side}board: Troll\n".repeat(1 + rng.below(3))}
    unit Imp: cost 0, 1/2{pick(edit rng, ["", ", swift"])}
    unit Troll: cost 0, {rng.below(2)}/3
      when hurt: boost {helped} {rng.below(2)}/{1 + rng.below(2)}, damage {hit} 1{extra}
    spell Dart: cost 0
      play at any: damage target 1
    spell Cheer: cost {rng.below(2)}
      play at unit: boost target {rng.below(30)}/{rng.below(2)}
    """)
}

// A puzzle that has exactly this many moves. Each of 15 Imps can only attack the foe. Each Dart has
// 16 targets, and each Cheer needs none.
pub fn with_moves(count: Int) -> Puzzle {
  (darts, cheers) = ((count - 15) / 16, (count - 15) % 16)
  parse("""
    mana: 1
    life: 9
    unit Imp: cost 0, 1/1
    spell Dart: cost 1
      play at any: damage target 1
    spell Cheer: cost 1
    {"board: Imp\n".repeat(15)}{"hand: Dart\n".repeat(darts)}{"hand: Cheer\n".repeat(cheers)}
    """)
}

import random
import ./parse { parse }
import ./puzzle { Target, Verb }
import ./report { ending }
import ./samples { max_triggers, random_line, regrowth, sample, troll_and_quake }

const witch = "unit Witch: cost 0, 0/9\nwhen spell played: damage foe 1"

const cards = """
  unit Knight: cost 3, 3/4
  unit Imp: cost 0, 1/1
  unit Medic: cost 0, 0/1
    power 4 at ally: ready target
  unit Wall: cost 0, 0/3, guard
  {witch}
  spell Dart: cost 0
    play at any: damage target 2
  spell Yoyo: cost 1
    play: damage foe 1, return self
  spell Quake: cost 0
    play: damage all 1
  """

// Steps are divided by semicolons.
fn end_of(lines: Str, steps: Str, limit: Size = 1000) -> Text {
  start = parse("mana: 3\n{cards}\n{lines}\nsolution:\n{steps.replace(";", "\n")}")
  ending(replay(start, start.solutions[0], limit))
}

test "a solution wins against as much life as it takes, or leaves the foe with some" {
  steps = "play Dart at the foe; attack the foe with Knight; play Dart at the foe"
  table_with = "board: Knight\nhand: Dart, Dart\nlife:"
  expect end_of("{table_with} {each(6, 7)}", steps) == "wins against up to 7 life"
  expect end_of("{table_with} 9", steps) == "fails: the foe is left with 2 life"
  expect end_of("{table_with} 5", steps) == "fails at step 3: the foe is already beaten"
}

test "a spell is whichever copy is in the hand" {
  expect end_of("life: 3\nhand: Yoyo, Yoyo", "play Yoyo; play Yoyo #2; play Yoyo")
    == "wins against up to 3 life"
  expect end_of("life: 9\nhand: Quake, Quake", "play Quake #2; play Quake; play Quake")
    == "fails at step 3: Quake isn't in your hand"
}

fn reason(steps: Str) -> Text {
  lines = """
    life: 9
    board: Knight, Medic
    hand: Imp, Imp, Dart, Quake, Yoyo
    reserve: Witch
    enemy board: Wall, Imp
    """

  end_of(lines, steps).trim_prefix("fails at step ")
}

test "a card that can't act says why" {
  expect reason("play Yoyo; use the power of Medic at Knight")
    == "2: it costs 4 mana, and you have 2"
  expect reason("play Knight") == "1: Knight isn't in your hand"
  expect reason("play Imp #2")
    == "1: of the copies of Imp in your hand, the first is the one that's played"
  expect reason("attack the foe with enemy Imp") == "1: enemy Imp isn't yours"
  expect reason("attack the foe with Dart") == "1: Dart isn't a unit"
  expect reason("use the power of Knight") == "1: Knight has no power"
  expect reason("attack enemy Wall with Witch") == "1: Witch isn't on the board"
  expect reason("attack enemy Wall with Medic") == "1: Medic has no attack"
  expect reason("play Imp #1; attack enemy Wall with Imp #1") == "2: Imp #1 is tired"
}

test "a bad target says why" {
  expect reason("attack {each("the foe", "enemy Imp")} with Knight")
    == "1: enemy Wall is a guard, so the attack has to go to a guard"
  expect reason("attack Medic with Knight") == "1: Medic isn't an enemy"
  expect reason("play Quake; play Dart at enemy Imp") == "2: enemy Imp isn't on the board"
  expect reason("play Dart") == "1: it needs a unit or the foe as its target"
  expect reason("play Quake at {each("Witch", "Knight", "the foe")}") == "1: it takes no target"
}

// The solution is to play the Quake.
fn end_of_quake(text: Str, limit: Size = 1000) -> Text {
  start = parse("{text}\nsolution:\nplay Quake")
  ending(replay(start, start.solutions[0], limit))
}

test "triggers that never end are a failure, and ones that may yet win are a stop" {
  expect end_of_quake(troll_and_quake(5, regrowth))
    == "fails at step 1: it sets off endless triggers"

  stopped = "is stopped at step 1 by --max-triggers"
  expect end_of_quake(troll_and_quake(5, regrowth), 3) == stopped
  expect end_of_quake(troll_and_quake(5, "{regrowth}, {regrowth}")) == stopped
  expect end_of_quake(troll_and_quake(500, "{regrowth}, damage foe 1"), 499) == stopped
}

test "the most life counts the triggers that the win didn't wait for, whatever the limit" {
  witches = "life: 1\nhand: Dart\nboard: Witch, Witch, Witch"
  expect end_of(witches, "play Dart at the foe", each(1, 1000)) == "wins against up to 5 life"
  expect end_of_quake(troll_and_quake(5, "{regrowth}, damage foe 1"), 5)
    == "wins against up to 999 life"

  // These never end, and do no more damage.
  effects = regrowth + each("", ", {regrowth}")
  expect end_of_quake("board: Witch\n{witch}\n{troll_and_quake(1, effects)}")
    == "wins against up to 1 life"
}

test "a line ends as the referee says, and no limit turns it into a failure" {
  var kinds = Map<Text, Int>()
  for seed in 0..600 {
    var rng = random.new(seed)
    start = sample(seed, 6)
    line = random_line(start, edit rng)
    written = line.map(action => {
      if start.card_of(action.source).is_unit { return action }
      Action { ..action, source: start.copies_of(action.source)[0] }
    })

    full = replay(start, written, max_triggers)
    expect (full is :won(_)) == referee.is_win(start, line, max_triggers)
    if full is :won(most) {
      expect referee.is_win(Puzzle { ..start, life: most }, line, 100_000)
      expect most == 999 or not referee.is_win(Puzzle { ..start, life: most + 1 }, line, 5000)
    }

    limited = replay(start, written, 1 + seed % 3)
    expect limited == full or limited is :stopped(_)
    kinds.increment(ending(limited).first_bytes(6))
  }

  expect ["wins a", "fails:", "is sto"].all(kind => kinds[kind] > 20)
}

test "any action that the referee refuses is given a reason" (seed: u32) {
  var rng = random.new(seed)
  start = sample(seed, 5)
  line = random_line(start, edit rng)
  setup = line[..rng.below(max(line.size, 1))]
  targets = [Target.nothing, :foe] + List.filled_by(start.pieces.size, piece => Target.unit(piece))
  for source in 0..start.pieces.size {
    for verb in Verb.all {
      for target in targets {
        if verb == :attack and target == :nothing { continue }  // No step can say this.
        ended = replay(start, setup + [Action { verb, source, target }], max_triggers)
        if ended is :refused(step, _) { expect step == setup.size + 1 }
      }
    }
  }
}

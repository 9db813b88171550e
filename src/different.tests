import ./parse { parse }
import ./puzzle { Target }

// The pieces are two Imps of the player's, one of the enemy's, and then two Darts.
const setting = """
  mana: 0
  life: 9
  board: Imp, Imp
  enemy board: Imp
  hand: Dart, Dart
  unit Imp: cost 0, 1/1
    power 0 at any: damage target 1
  spell Dart: cost 0
    play at any: damage target 1
  """

fn dart(source: Size, target: Target) -> Action { Action { verb: :play, source, target } }
fn imp(verb: Verb, source: Size) -> Action { Action { verb, source, target: :foe } }
fn are_two(a: List<Action>, b: List<Action>) -> Bool { are_different(parse(setting), [a, b]) }

test "another order, another copy or padding makes no new win" {
  (throw, hit) = (dart(3, :foe), imp(:attack, 0))
  expect not are_two([throw, hit], [hit, throw])
  expect not are_two([hit, dart(3, :unit(0))], [imp(:attack, 1), dart(4, :unit(1))])
  expect not are_two([hit], [throw, hit]) and not are_two([throw, hit], [hit])
  expect not are_different(parse(setting), [[hit], [throw], [hit]])
}

test "another verb, target, side or count makes a new win" {
  (throw, hit) = (dart(3, :foe), imp(:attack, 0))
  expect are_two([hit], [imp(:power, 0)])
  expect are_two([throw], [dart(3, :unit(0))])
  expect are_two([dart(3, :unit(0))], [dart(3, :unit(2))])
  expect are_two([throw, throw, hit], [throw, hit, hit])
}

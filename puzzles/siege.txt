# A large puzzle: 16 million tables hide just two wins.
mana: 8
life: 41
hand: Fire Bolt, Rally, Second Wind, Blood Pact, Whirlwind, Ritual
board: Knight, Berserker, Egg, Acolyte, Archer
reserve: Drake
enemy board: Wall, Sentry, Bomb

unit Knight: cost 3, 3/4
unit Berserker: cost 3, 2/5
  when hurt: boost self +2/+0
unit Egg: cost 1, 0/1
  when dies: summon Drake
unit Drake: cost 5, 4/2, swift
unit Acolyte: cost 2, 1/2
  when spell played: boost self +1/+0
unit Archer: cost 2, 1/1
  power 1 at any: damage target 2

unit Wall: cost 3, 1/5, guard
unit Sentry: cost 2, 3/2, guard
unit Bomb: cost 2, 0/2
  when dies: damage allies 2

spell Fire Bolt: cost 2
  play at any: damage target 3
spell Rally: cost 3
  play: boost allies +1/+1
spell Second Wind: cost 2
  play at ally: ready target
spell Blood Pact: cost 1
  play at ally: damage target 1, boost target +3/+0
spell Whirlwind: cost 2
  play: damage all 1
spell Ritual: cost 0
  play at ally: damage target 2, mana 2

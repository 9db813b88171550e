# The player has to hatch the Egg, and get the Drake past the Wall.
mana: 4
life: 7
hand: Blood Pact, Fire Bolt, Rally
board: Knight, Egg
reserve: Drake
enemy board: Wall

unit Knight: cost 3, 3/4
unit Egg: cost 1, 0/2
  when dies: summon Drake
unit Drake: cost 5, 4/2, swift
unit Wall: cost 3, 1/6, guard

spell Blood Pact: cost 1
  play at ally: damage target 1, boost target +3/+0
spell Fire Bolt: cost 3
  play at any: damage target 3
spell Rally: cost 4
  play: boost allies +1/+1

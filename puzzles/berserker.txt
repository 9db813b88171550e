# The Berserker is meant to attack twice, but one attack is enough.
mana: 4
life: 8
hand: Blood Pact, Second Wind
board: Berserker

unit Berserker: cost 3, 3/5
  when hurt: boost self +2/+0
spell Blood Pact: cost 1
  play at ally: damage target 1, boost target +3/+0
spell Second Wind: cost 2
  play at ally: ready target

solution:
  attack the foe with Berserker
  play Second Wind at Berserker
  play Blood Pact at Berserker
  attack the foe with Berserker

# The Ferry was meant to give the Raider a second attack. With the Tollkeeper, it gives any number.
mana: 4
life: 9
hand: Tollkeeper, Raider, Ferry, Fire Bolt

unit Tollkeeper: cost 2, 1/1
  when ally enters: mana 2
unit Raider: cost 1, 2/1, swift

spell Ferry: cost 1
  play at ally: return target, return self
spell Fire Bolt: cost 1
  play at any: damage target 5

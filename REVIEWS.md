# Reviews

## 2027-01-09: three bugs

**What I tried.** I wrote a plain solver of my own and ran it beside the built program on 30,000
random puzzles, of up to 15 units and 400,000 tables. Where both finished, they agreed on the count
of tables, the wins and their lengths, the loops, and whether there's an endless chain. I also
pasted wins as solutions and changed the limits, and saw no panic and no changed verdict. My solver
took its fine points from the referee, so I then read those against README.md, and found bugs 1
and 2. Timing 200,000 small puzzles that return or ready cards found bug 3. Empty, cut, doubled and
CRLF files, odd names, and the report piped back in were all read or refused properly.

### Bug 1. `summon` brings back an enemy that `return` removed, so a win is missed

    mana: 0
    life: 3
    hand: Banish
    board: Knight
    enemy board: Wall, Mason
    unit Knight: cost 3, 3/4
    unit Wall: cost 3, 0/9, guard
    unit Mason: cost 2, 0/9
      when spell played: summon Wall
    spell Banish: cost 0
      play at enemy: return target

**Right answer:** unique, by `play Banish at enemy Wall`, `attack the foe with Knight`. README.md
says that `return` "removes the enemy's without a death", and that `summon` brings in "a copy from
its side's reserve, or one that has died, if there is one". No Wall is in reserve, and none has died.

**It says:** `Verdict: impossible. There is no win.` Given those steps as a solution, it says `fails
at step 2: enemy Wall is a guard`.

### Bug 2. The triggers of one death don't fire in the order that their cards are described

    mana: 0
    life: 3
    hand: Stab
    board: Priest, Bomb
    unit Priest: cost 1, 0/5
      when ally dies: mana 3
    unit Bomb: cost 1, 0/1
      when dies: damage foe mana
    spell Stab: cost 0
      play at ally: damage target 1

**Right answer:** unique, by `play Stab at Bomb`. README.md says that the triggers "of one event go
in the order that their cards are described". The Bomb's death sets off both, so the Priest gives 3
mana, and then the Bomb deals 3.

**It says:** `Verdict: impossible. There is no win.` The Bomb's trigger fires first. Swap the two
triggers' effects, and it says "unique" of a puzzle that has no win. If the owner wants a unit's own
`when dies` to come first, the fault is that neither README.md nor NOTES.md says so.

### Bug 3. A five-card puzzle of 1,573 tables takes two minutes and 1 GB, and doesn't finish

    mana: 2
    life: 30
    board: Raider, Porter
    hand: Porter, Coin, Tithe
    unit Raider: cost 2, 2/1, swift
    unit Porter: cost 2, 0/3
      play: return allies
    spell Coin: cost 2
      play: mana 3, return self
    spell Tithe: cost 1
      play at ally: mana 2, return self

**Right answer:** ten wins of 97 actions and "There are at least 11 wins", within seconds. Coin and
Tithe each gain one mana, so trading one for the other gives a new win. I made twelve that way, and
the program agrees that each of them wins. README.md warns of minutes only for a search of 20
million tables, or for 1,000 wins.

**It says,** after 119 s and 1,085 MB, with no options: `Tables searched: 1,573`, `The search was
stopped by --max-states 20000000` and `not unique. The search found 6 wins, but didn't finish.` With
`--max-wins 1` it takes 15 s. Six of the random puzzles, each under 18,000 tables and with at most
60 life, took from 35 to 158 s. Another, of 13,660 tables, ended "unknown".

### For the owner to decide

- **Should a limit on the search for endless combinations withhold "unique"?** Take a puzzle whose
  only action hurts a Troll that has `when hurt: boost self +0/+2, damage self 1, damage self 1,
  damage foe 1`. That wins at once. But against a foe that can't be beaten the triggers pile up and
  never repeat, so the verdict is "unknown" even at `--max-triggers 1000000`. NOTES.md allows this.
- **Should `summon` take a reserve copy before a dead one?** With Drake #1 dead and Drake #2 in
  reserve, it brings back #1, and no page says so. A solution that goes on with `attack the foe with
  Drake #2` fails, and the puzzle is "not as intended".
- **Should `board: Imp #1, Imp #2` be refused?** That's how the report names copies, but here `#`
  starts a comment. The rest of the line is dropped with no warning, and a puzzle that needs both
  Imps is called impossible.
- **Should a loop that can hurt the foe be shown doing so?** This is NOTES.md's open question. I saw
  it with `damage foe mana` and with a trigger, and both times the win that uses the loop was listed.

# Reviews

## 2027-01-09: three bugs

**What I tried.** I wrote a plain solver of my own and ran it beside the built program on 30,000
random puzzles, of up to 15 units and 400,000 tables. Where both finished, they agreed on the count
of tables, the wins and their lengths, the loops, and whether there's an endless chain. I also
pasted wins as solutions and changed the limits, and saw no panic and no changed verdict. My solver
took its fine points from the referee, so I then read those against README.md, and found bugs 1
and 2. Timing 200,000 small puzzles that return or ready cards found bug 3. Empty, cut, doubled and
CRLF files, odd names, and the report piped back in were all read or refused properly.

### Bug 1. `summon` brings back an enemy that `return` removed, so a win is missed

    mana: 0
    life: 3
    hand: Banish
    board: Knight
    enemy board: Wall, Mason
    unit Knight: cost 3, 3/4
    unit Wall: cost 3, 0/9, guard
    unit Mason: cost 2, 0/9
      when spell played: summon Wall
    spell Banish: cost 0
      play at enemy: return target

**Right answer:** unique, by `play Banish at enemy Wall`, `attack the foe with Knight`. README.md
says that `return` "removes the enemy's without a death", and that `summon` brings in "a copy from
its side's reserve, or one that has died, if there is one". No Wall is in reserve, and none has died.

**It says:** `Verdict: impossible. There is no win.` Given those steps as a solution, it says `fails
at step 2: enemy Wall is a guard`.

### Bug 2. The triggers of one death don't fire in the order that their cards are described

    mana: 0
    life: 3
    hand: Stab
    board: Priest, Bomb
    unit Priest: cost 1, 0/5
      when ally dies: mana 3
    unit Bomb: cost 1, 0/1
      when dies: damage foe mana
    spell Stab: cost 0
      play at ally: damage target 1

**Right answer:** unique, by `play Stab at Bomb`. README.md says that the triggers "of one event go
in the order that their cards are described". The Bomb's death sets off both, so the Priest gives 3
mana, and then the Bomb deals 3.

**It says:** `Verdict: impossible. There is no win.` The Bomb's trigger fires first. Swap the two
triggers' effects, and it says "unique" of a puzzle that has no win. If the owner wants a unit's own
`when dies` to come first, the fault is that neither README.md nor NOTES.md says so.

### Bug 3. A five-card puzzle of 1,573 tables takes two minutes and 1 GB, and doesn't finish

    mana: 2
    life: 30
    board: Raider, Porter
    hand: Porter, Coin, Tithe
    unit Raider: cost 2, 2/1, swift
    unit Porter: cost 2, 0/3
      play: return allies
    spell Coin: cost 2
      play: mana 3, return self
    spell Tithe: cost 1
      play at ally: mana 2, return self

**Right answer:** ten wins of 97 actions and "There are at least 11 wins", within seconds. Coin and
Tithe each gain one mana, so trading one for the other gives a new win. I made twelve that way, and
the program agrees that each of them wins. README.md warns of minutes only for a search of 20
million tables, or for 1,000 wins.

**It says,** after 119 s and 1,085 MB, with no options: `Tables searched: 1,573`, `The search was
stopped by --max-states 20000000` and `not unique. The search found 6 wins, but didn't finish.` With
`--max-wins 1` it takes 15 s. Six of the random puzzles, each under 18,000 tables and with at most
60 life, took from 35 to 158 s. Another, of 13,660 tables, ended "unknown".

### For the owner to decide

- **Should a limit on the search for endless combinations withhold "unique"?** Take a puzzle whose
  only action hurts a Troll that has `when hurt: boost self +0/+2, damage self 1, damage self 1,
  damage foe 1`. That wins at once. But against a foe that can't be beaten the triggers pile up and
  never repeat, so the verdict is "unknown" even at `--max-triggers 1000000`. NOTES.md allows this.
- **Should `summon` take a reserve copy before a dead one?** With Drake #1 dead and Drake #2 in
  reserve, it brings back #1, and no page says so. A solution that goes on with `attack the foe with
  Drake #2` fails, and the puzzle is "not as intended".
- **Should `board: Imp #1, Imp #2` be refused?** That's how the report names copies, but here `#`
  starts a comment. The rest of the line is dropped with no warning, and a puzzle that needs both
  Imps is called impossible.
- **Should a loop that can hurt the foe be shown doing so?** This is NOTES.md's open question. I saw
  it with `damage foe mana` and with a trigger, and both times the win that uses the loop was listed.

## 2027-01-09, a second review: two slow puzzles, and no new wrong answer

The code hasn't changed since the review above, so its bugs and questions stand.

**What I tried.** I looked where that review didn't. I wrote a referee of my own, which keeps
today's rules in bugs 1 and 2, and checked the report's details on 75,000 random puzzles, some with
names such as `Man at Arms`. It agreed on each step's mana and life, the unused cards, each loop's
first round, the labels, and where 140,000 solutions fail or how much life they beat. On 79 puzzles
of 270,000 to 5 million tables, too large for the audit, a plain solver agreed on the tables, the
shortest win, and whether any win was left unlisted. It couldn't count the second survey of two of
them. siege.txt gives the same report on 1, 3 and 4 cores, and stops just when `--max-states` is one
too few. Links, pipes, folders, closed streams and bad options were read or refused properly. Timing
large puzzles that have no loop of actions found bugs 4 and 5.

### Bug 4. One card that wins outright turns a search of a second into two minutes and 2.2 GB

    mana: 4
    life: 60
    hand: Doom, Spark, Spark, Spark, Spark
    board: Imp, Imp, Imp, Imp, Imp, Imp, Imp
    enemy board: Ox, Ox, Ox, Ox
    unit Imp: cost 1, 1/3
    unit Ox: cost 1, 1/3
    spell Spark: cost 1
      play at any: damage target 1
    spell Doom: cost 0
      play: damage foe 60

**Right answer:** unique, by `play Doom`, within seconds. Without Doom in the hand, as many tables
(17,480,554) take 0.8 s and 332 MB. README.md says that a late-game puzzle of 20 million tables
"takes 120 to 650 MB", and warns of minutes only for loops or 1,000 wins. A shortcut that needs none
of the other cards is just what the designer runs this to find.

**It says** "unique", but after 109 s and 2,199 MB, with no options. siege.txt with Doom and 60 life
takes 53 s and 1,224 MB, where it took 1.6 s and 214 MB. About one in ten of 149 large random
puzzles with no `ready` or `return` passed 650 MB too, and took up to 1.7 GB.

### Bug 5. Two units whose triggers set each other off make a million tables take four minutes

    mana: 3
    life: 9
    hand: Spark, Spark, Spark
    board: Imp, Imp, Imp, Imp, Imp, Imp
    enemy board: Ox, Ox, Ox, Troll, Troll
    unit Imp: cost 1, 1/3
    unit Ox: cost 1, 1/3
    unit Troll: cost 1, 1/3
      when hurt: boost allies +0/+1, damage allies 1
    spell Spark: cost 1
      play at any: damage target 1

**Right answer:** the one win and the Trolls' chain, within seconds. With one Troll, whose chain is
endless too, as many tables (1,175,731) take 1.7 s. That's a twentieth of the size at which
README.md warns of minutes, and finding such a chain is one of the program's jobs.

**It says** "Perhaps endless" and "unknown", which NOTES.md allows, but after 221 s, with no
options. With `--max-triggers 20` it gives the same counts and verdict in 5 s. With a seventh Imp
and 10 life, I stopped it after 280 s.

### For the owner to decide

- **In what order should an attack's triggers fire?** Today it's `when attacks`, then those of the
  defender's wound or death, then the attacker's, however the cards are described. No page says so.
  Describe a 1/5 Raider with `when hurt: mana 3`, and then an enemy 1/5 guard with `when hurt: damage
  foe mana`. With no mana and 3 life that's "impossible", but if the fight is one event, it's a win.
- **Is a unit that's summoned back still the target?** `play at ally: damage target 1, summon Egg,
  boost target +2/+0`, played at a swift 0/1 Egg, kills it and boosts the Egg that comes in. So with
  2 life the puzzle is "unique". If that Egg is a new unit, there's no win.
- **Should an unused card always be safe to take out?** With a Knight that has `when dies: summon
  Imp`, and an Imp on the board, the report can say `Unused: Imp`. Take it out, as README.md says you
  can, and the puzzle is refused until an Imp is put in the reserve.
- **Should `attack the foe with Knight #3 damage` be read as having a comment?** It's refused with
  "the puzzle has no Knight #3 damage", though there's one Knight, and README.md says that "any other
  `#` starts a comment".

import ./samples { varied_text }

const every_part = """
  # A comment
  mana: 3
  life: 12   # and another
  hand: Fire  Bolt, Witch
  board: Witch
  reserve: Toad
  enemy board: Toad
  enemy reserve:

  spell Fire Bolt: cost 1
    play at any: damage target 2, mana 1, return self
  unit Witch: cost 2, 1/3, swift
    power 1 at ally: boost target +2/+0, ready allies
    when ally dies: summon Toad, damage foe 1
  unit Toad: 0/1, guard, cost 0
  """

test "every part of the format is read" {
  read_back = parse(every_part)
  expect read_back.mana == 3 and read_back.life == 12
  expect read_back.cards[0] == Card {
    name: "Fire Bolt",
    is_unit: false,
    play: Ability {
      cost: 1,
      aim: :anything,
      effects: [:damage(:target, :fixed(2)), :mana(1), :recall(:itself)],
    },
  }

  witch = read_back.cards[1]
  expect (witch.attack, witch.health, witch.is_swift, witch.is_guard) == (1, 3, true, false)
  expect witch.power
    == Ability { cost: 1, aim: :ally, effects: [:boost(:target, 2, 0), :ready(:allies)] }

  expect witch.triggers[:ally_dies] == [:summon(2), :damage(:foe, :fixed(1))]
  expect read_back.cards[2].is_guard
}

test "units come first, in the order that their cards are described" {
  expect parse(every_part).pieces == [
    Placement { card: 1, side: :player, zone: :board },
    Placement { card: 1, side: :player, zone: :hand },
    Placement { card: 2, side: :player, zone: :away },
    Placement { card: 2, side: :enemy, zone: :board },
    Placement { card: 0, side: :player, zone: :hand },
  ]
}

fn complaint(text: Str) -> Text {
  _ = parse(text) catch e { return "{e.line else 0}: {e.message}" }
  "accepted"
}

// Its lines are numbered from 5.
fn after_start(lines: Str) -> Text {
  complaint("mana: 1\nlife: 1\nspell Zap: cost 1\nunit Imp: cost 1, 1/1\n{lines}")
}

test "a mistake in the table is refused" {
  expect complaint("") == "0: the puzzle needs a line such as 'mana: 5'"
  expect complaint("mana: 1") == "0: the puzzle needs a line such as 'life: 12'"
  expect complaint("\nmana 1") == "2: expected a colon, as in 'mana: 5'"
  expect complaint("mana: 31") == "1: expected a number from 0 to 30, not '31'"
  expect complaint("life: 0") == "1: expected a number from 1 to 999, not '0'"
  expect after_start("mana: 2") == "5: the mana is given twice"
  expect after_start("life: 2") == "5: the life is given twice"
  expect after_start("deck: Imp") == "5: 'deck' isn't a kind of line"
  expect after_start("hand: Ogre") == "5: no card is called Ogre"
  expect after_start("board: Zap") == "5: Zap is a spell, so it can only start in the hand"
}

test "a mistake in a card is refused" {
  expect after_start("spell Imp: cost 1") == "5: Imp is described twice"
  expect after_start("spell A, B: cost 1") == "5: a name can't have a comma or a control character"
  expect after_start("spell A:") == "5: A needs a cost, as in 'cost 2'"
  expect after_start("spell A: cost 1, guard") == "5: didn't expect 'guard' here"
  expect after_start("spell A: cost 1, cost 2") == "5: didn't expect 'cost 2' here"
  expect after_start("unit A: cost 1, 1/0").starts_with("5: A needs an attack, and a health")
}

test "a mistake in an ability is refused" {
  expect complaint("play: mana 1") == "1: an ability has to follow a card"
  expect after_start("play:") == "5: expected an effect after the colon"
  expect after_start("play: draw 1") == "5: 'draw 1' isn't an effect"
  expect after_start("play: mana 1\nplay: mana 1") == "6: Imp already has that kind of ability"
  expect after_start("power 1: mana 1\npower 2: mana 1")
    == "6: Imp already has that kind of ability"
  expect after_start("when hurt: mana 1\nwhen hurt: mana 2").starts_with("6: Imp already has")
  expect after_start("play at foe: mana 1") == "5: expected any, unit, ally or enemy after 'at'"
  expect after_start("play: ready Imp").starts_with("5: expected target, self, foe, allies")
  expect after_start("play: damage target 1") == "5: there's no target, as the line has no 'at'"
  expect after_start("play at any: ready target").starts_with("5: only damage can go to the foe")
  expect after_start("play: boost self 1") == "5: expected attack/health, as in 2/1, not '1'"
  expect after_start("when hurt at any: mana 1").starts_with("5: expected 'play', 'power COST'")
  expect after_start("play: summon Zap") == "5: no unit is called Zap"
  expect after_start("spell A: cost 1\nplay: ready self") == "6: a spell can only return itself"
  expect after_start("spell A: cost 1\nwhen hurt: mana 1")
    == "6: a spell can only have a 'play' line"
  expect after_start("spell A: cost 1\nplay: summon Imp\nhand: A\nenemy reserve: Imp")
    == "0: A summons Imp, so put one in its side's reserve"
}

test "damage to anyone can be equal to the mana, in any kind of ability" {
  who = each(Who.all)
  lines = ["play at unit", "power 1 at unit", "when hurt"]
    .filter(head => who != :target or head != "when hurt")
    .map(head => "{head}: damage {who.word} mana")

  imp = parse("mana: 1\nlife: 1\nunit Imp: cost 1, 1/1\n{lines.join("\n")}").cards[0]
  expect imp.effects() == List.filled(lines.size, Effect.damage(who, :mana))
}

test "only damage can be equal to the mana, and only for those that a number could hurt" {
  expect after_start("play at any: damage target mana") == "accepted"
  expect after_start("play: mana mana") == "5: expected a number from 0 to 30, not 'mana'"
  expect after_start("play: boost self +mana/+0")
    == "5: expected a number from 0 to 30, not '+mana'"
  expect after_start("power mana: mana 1") == "5: expected a number from 0 to 30, not 'mana'"
  expect after_start("play: damage foe 0") == "5: expected a number from 1 to 999, not '0'"
  expect after_start("play: damage foe +mana") == "5: expected a number from 1 to 999, not '+mana'"
  expect after_start("play: damage target mana") == "5: there's no target, as the line has no 'at'"
  expect after_start("spell A: cost 1\nplay: damage self mana")
    == "6: a spell can only return itself"
}

test "a puzzle has to fit in the packed table" {
  too_many = "0: a puzzle can have 32 cards, and only 15 of them can be units"
  expect after_start("board: Imp\n".repeat(15) + "hand: Zap\n".repeat(17)) == "accepted"
  expect after_start("board: Imp\n".repeat(16)) == too_many
  expect after_start("hand: Zap\n".repeat(33)) == too_many
}

test "a '#' and a digit never cut a list short, and any other comment changes nothing" {
  for seed in 0..12 {
    lines = "{varied_text(seed, 5)}\nenemy board:\nhand: Xi, Yo, Zap".lines()
    whole = parse(lines.join("\n"))
    for index, line in lines {
      is_list = not line.is_empty()
        and not ["mana:", "life:", "unit ", "spell "].any(start => line.starts_with(start))

      for comment in [" #{seed % 10}", "#12, Ant # two", " # 1", " #one #2", "##3", " #"] {
        (before, after) = (lines[..index].join("\n"), lines[index + 1..].join("\n"))
        text = "{before}{if index > 0 { "\n" } else { "" }}{line}{comment}\n{after}"
        if is_list and comment.trim().get(1) is some('0'..='9') {
          expect complaint(text).starts_with("{index + 1}: copies aren't numbered here")
        } else {
          expect parse(text) == whole
        }
      }
    }
  }
}

import ./parse { parse }

fn largest_with(cards: Str) -> (Int, Int) {
  largest_stats(parse("mana: 0\nlife: 1\nboard: Imp\nunit Imp: cost 0, 1/2\n{cards}"), 0)
}

test "a boost counts once for each copy, unless it can happen again" {
  cheer = "hand: Cheer, Cheer\nspell Cheer: cost 0"
  expect largest_with("{cheer}\nplay at ally: boost target 2/1") == (5, 4)
  expect largest_with("{cheer}\nplay at enemy: boost target 2/1") == (1, 2)
  expect largest_with("{cheer}\nplay: boost allies 2/0, return self") == (30, 2)
  expect largest_with("when hurt: boost self 0/1") == (1, 30)
  expect largest_with("play: boost self 1/1") == (1, 2)
  expect largest_with("play: boost self 1/1\n{cheer}\nplay: return all") == (30, 30)
}

test "the lengths are those that a plain map keeps" (steps: List<(u8, u8, u8)>) {
  var lengths = Lengths.new([2, 2]), model = Map<(Spot, TallyId), u32>()
  for (place, drawn_tally, drawn_length) in steps {
    spot = Spot { shard: place % 2, entry: place / 2 % 2 }

    // These are on both sides of what fits beside a spot.
    tally = u32([0, 1, 65_535, 65_536][drawn_tally % 4])
    length = u32([0, 1, 2, 65_534, 65_535, 65_536][drawn_length % 6])
    is_known = model.get((spot, tally)) is some(best) and best <= length
    expect lengths.is_under(spot, tally, length + 1) == is_known
    if not is_known {
      lengths.put(spot, tally, length)
      model[(spot, tally)] = length
    }
  }
}

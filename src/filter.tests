test "a filter turns most other hashes away, until it's too full and becomes one word" {
  var filter = Filter.new()
  expect not filter.may_have(7)
  expect filter.make_room(1)
  filter.add(7)
  expect filter.may_have(7) and not filter.may_have(8)
  expect not filter.make_room(most_filtered)
  expect filter.words.size == 1 and filter.may_have(7) and filter.may_have(8)
}

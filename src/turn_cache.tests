test "a value is kept until its own key's last turn has ended" {
  var cache = TurnCache<Int, Text>.new()
  for key in [1, 2, 1] { cache.add_turn(key) }
  cache.values[1] = "one"
  expect cache.later_turns(1) == 1
  cache.end_turn(1)
  cache.end_turn(2)
  expect cache.later_turns(1) == 0 and cache.values.keys() == [1]
  cache.end_turn(1)
  expect cache.values.is_empty()
}

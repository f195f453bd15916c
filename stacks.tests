test "a slot is used again, until its generations run out" {
  var pool = Stacks.new(0)
  pool.finish(pool.spawn())
  pool.slots[1] = Slot.new(1, u32.max_value() - 1)
  last = pool.spawn()
  expect last.index() == 1
  pool.finish(last)
  expect pool.spawn().index() == 2
}

type Index = u32 where it < 4
type Step = add(Index) | remove(Index)

test "a Queue agrees with a plain list" (steps: List<Step>) {
  var queue = Queue.new(), model = List<u32>()
  for _ in 0..4 { queue.add_slot() }
  for step in steps {
    match step {
      :add(index) => {
        queue.add(index)
        if not model.has(index) { model.push(index) }
      }
      :remove(index) => {
        queue.remove(index)
        model.retain(other => other != index)
      }
    }
  }

  for index in model {
    expect queue.first() == index
    queue.remove(index)
  }

  expect queue.first() is none
}

type Index = u32 where 1 <= it <= 4
type Step = add(Index) | remove(Index)

test "each Queue agrees with a plain list" (steps: List<(Queue, Step)>) {
  var slots = first_slots(), models = [List<u32>(), List<u32>()]
  for index in 1..=4 { slots.push(Slot.new(u32(index), 0)) }
  for (queue, step) in steps {
    edit model = models[Int(queue)]
    match step {
      :add(index) => {
        queue.add(edit slots, index)
        if not model.has(index) { model.push(index) }
      }
      :remove(index) => {
        queue.remove(edit slots, index)
        model.retain(other => other != index)
      }
    }
  }

  for queue in Queue.all {
    for index in models[Int(queue)] {
      expect queue.first(slots) == index
      queue.remove(edit slots, index)
    }

    expect queue.first(slots) is none
  }
}

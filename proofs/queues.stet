// The terms for the claims about the two queues, and about who may be packed. None is compiled.

part of stacks

spec fn queues_every_sleeper(slots: [Slot]) -> Bool {
  Queue.sleepers.is_ring(slots) and every index in 0..slots.size {
    Queue.sleepers.lists(slots, index) == (slots[index].state is :sleeping)
  }
}

// A task that isn't among the holders has no spare, and can't get one without being noticed.
spec fn queues_every_spare(slots: [Slot], window: Window) -> Bool {
  Queue.spare_holders.is_ring(slots) and every index in 0..slots.size {
    Queue.spare_holders.lists(slots, index)
      or if owns(window, index) {
        window.watches_for_spare()
      } else {
        slots[index].stack.spare == Span {}
      }
  }
}

spec fn runs_owner(slots: [Slot], window: Window) -> Bool {
  index = index_in(window.owner)
  window.owner == nobody
    or (0 < index < slots.size
      and slots[index].has_task
      and slots[index].state is :running
      and slots[index].generation == window.owner >> 32
      and window.limit == (slots[index].limit else no_limit)
      and window.is_on(slots[index].stack))
}

spec fn owns(window: Window, index: Int) -> Bool {
  window.owner != nobody and index_in(window.owner) == index
}

spec fn Stacks.room(self, task: Task) -> Int { @room_at(task.index()) }

// The unused bytes of a task's top segment.
spec fn Stacks.room_at(self, index: Int) -> Int {
  if not 0 <= index < @slots.size { return 0 }
  if owns(@window, index) { @window.room() } else { @slots[index].stack.room() }
}

// The used bytes of that segment.
spec fn Stacks.used_at(self, index: Int) -> Int {
  stack = @stack_at(index)
  if owns(@window, index) { @window.used(stack) } else { stack.current.used() }
}

spec fn Stacks.has_no_spares(self) -> Bool {
  every index in 0..@slots.size { not @spare_at(index).exists() }
}

spec fn Stacks.spare_at(self, index: Int) -> Span {
  if not 0 <= index < @slots.size { return Span {} }
  if owns(@window, index) { @window.nearest_spare() } else { @slots[index].stack.spare }
}

// Each task that was running still is, and has as much room in its top segment.
spec fn Stacks.keeps_who_runs_and_their_room(self, before: Stacks) -> Bool {
  @slots.size == before.slots.size and every index in 0..@slots.size {
    @slots[index].generation == before.slots[index].generation
      and @slots[index].has_task == before.slots[index].has_task
      and (@slots[index].state is :running) == (before.slots[index].state is :running)
      and if @slots[index].state is :running { @room_at(index) == before.room_at(index) }
  }
}

spec fn only_moved(before: [Slot], after: [Slot]) -> Bool {
  after.size == before.size and every index in 0..after.size {
    after[index].stack.room() == before[index].stack.room()
      and after[index].stack.depth() == before[index].stack.depth()
      and after[index].stack.spare == before[index].stack.spare
      and after[index].has_all_but_stack_of(before[index])
  }
}

spec fn Stacks.keeps_every_state(self, before: Stacks) -> Bool {
  @slots.size == before.slots.size
    and every index in 0..@slots.size { @slots[index].state == before.slots[index].state }
}

spec fn Stacks.keeps_every_state_and_spare(self, before: Stacks) -> Bool {
  @slots.size == before.slots.size and every index in 0..@slots.size {
    @slots[index].state == before.slots[index].state and @spare_at(index) == before.spare_at(index)
  }
}

// Every task is in the same state, and every other task has the same spare.
spec fn Stacks.keeps_every_state_and_spare_but(self, except: Int, before: Stacks) -> Bool {
  @keeps_every_state(before) and every index in 0..@slots.size {
    index == except or @spare_at(index) == before.spare_at(index)
  }
}

// If a task has been packed since then, it was asleep, and no task is left with a spare.
spec fn Stacks.has_packed_fairly(self, before: Stacks) -> Bool {
  every index in 0..@slots.size {
    if @slots[index].state is :packed {
      index < before.slots.size
        and (before.slots[index].state is :packed
          or (before.slots[index].state is :sleeping and @has_no_spares()))
    }
  }
}

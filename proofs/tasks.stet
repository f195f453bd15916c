// The terms for the claims about which tasks there are. None is compiled.

part of stacks

spec fn Stacks.has_task_at(self, index: u32) -> Bool {
  index < @slots.size and @slots[index].has_task
}

// Each of these slots is listed once, and is as a new task should find it.
spec fn are_ready_for_reuse(vacant: [u32], slots: [Slot]) -> Bool {
  every place, index in vacant {
    0 < index < slots.size
      and not slots[index].has_task
      and slots[index].state is :running
      and slots[index].stack.depth() == 0
      and every earlier in 0..place { vacant[earlier] != index }
  }
}

// The terms for the claims about which tasks there are, and their states. None is compiled.

part of stacks

spec fn Stacks.has_task_at(self, index: Int) -> Bool {
  0 <= index < @slots.size and @slots[index].has_task
}

spec fn Stacks.is_live(self, task: Task) -> Bool {
  @has_task_at(task.index()) and @slots[task.index()].generation == task.generation()
}

spec fn Stacks.is_running(self, task: Task) -> Bool {
  @is_live(task) and @slots[task.index()].state is :running
}

spec fn Stacks.is_sleeping(self, task: Task) -> Bool {
  @is_live(task) and @slots[task.index()].state is :sleeping
}

spec fn Stacks.is_packed(self, task: Task) -> Bool {
  @is_live(task) and @slots[task.index()].state is :packed
}

// The same tasks are alive, and the same ones are running.
spec fn Stacks.keeps_who_runs(self, before: Stacks) -> Bool { @keeps_who_runs_but(-1, before) }

spec fn Stacks.keeps_who_runs_but(self, except: Int, before: Stacks) -> Bool {
  @slots.size >= before.slots.size and every index in 0..@slots.size {
    index == except
      or (@has_task_at(index) == before.has_task_at(index)
        and if before.has_task_at(index) {
          @slots[index].generation == before.slots[index].generation
            and (@slots[index].state is :running) == (before.slots[index].state is :running)
        })
  }
}

// Each of these slots is listed once, and is as a new task should find it.
spec fn are_ready_for_reuse(vacant: [u32], slots: [Slot]) -> Bool {
  every place, index in vacant {
    0 < index < slots.size
      and not slots[index].has_task
      and slots[index].state is :running
      and slots[index].stack.depth() == 0
      and every earlier in 0..place { vacant[earlier] != index }
  }
}

// The terms that the public calls' claims use, and those that define them. None is compiled.
//
// A term that takes `before` compares the Stacks with an earlier one. An `index` is that of a
// task's slot. A term that ends in `_but` leaves out the task at the index `except`, or none if
// that's -1.

part of stacks

// What a task is and has.

spec fn Stacks.has_task_at(self, index: Int) -> Bool {
  0 <= index < @slots.size and @slots[index].has_task
}

// The task has been spawned, and hasn't finished.
spec fn Stacks.is_live(self, task: Task) -> Bool {
  @has_task_at(task.index()) and @slots[task.index()].generation == task.generation()
}

spec fn Stacks.is_running(self, task: Task) -> Bool {
  @is_live(task) and @slots[task.index()].state is :running
}

// It's asleep, and not packed.
spec fn Stacks.is_sleeping(self, task: Task) -> Bool {
  @is_live(task) and @slots[task.index()].state is :sleeping
}

spec fn Stacks.is_packed(self, task: Task) -> Bool {
  @is_live(task) and @slots[task.index()].state is :packed
}

spec fn Stacks.has_overflowed(self, task: Task) -> Bool {
  @is_live(task) and @slots[task.index()].has_overflowed
}

// The task at this index has the window, so its newest frames may not be in its Chain yet.
spec fn owns(window: Window, index: Int) -> Bool {
  window.owner != nobody and index_in(window.owner) == index
}

spec fn Stacks.stack_at(self, index: Int) -> Chain {
  if 0 <= index < @slots.size { @slots[index].stack } else { Chain.new() }
}

// Where each of the task's frames is in the region, from the bottom up.
spec fn Stacks.spots_at(self, index: Int) -> [Spot] {
  if owns(@window, index) {
    @window.frames(@stack_at(index).layout)
  } else {
    @stack_at(index).layout.frames
  }
}

// Each of the task's frames, with its offset and its bytes.
spec fn Stacks.frames_at(self, index: Int) -> [Content] {
  contents(@spots_at(index), @memory.bytes)
}

spec fn Stacks.has_on_top(self, task: Task, top: Frame) -> Bool {
  frames = @frames(task)
  frames.size > 0
    and frames[frames.size - 1].offset == top.offset
    and frames[frames.size - 1].bytes.size == top.size
}

// The depth that's recorded for a task. `look_at_depth` shows that its frames add up to that.
spec fn Stacks.depth_at(self, index: Int) -> Int {
  if owns(@window, index) { @window.depth() } else { @stack_at(index).depth() }
}

// Where the lowest few of these frames end.
spec fn end_of(frames: [Content], count: Int) -> Int {
  if not 0 < count <= frames.size { return 0 }
  frames[count - 1].offset + (frames[count - 1].bytes.size + 4 + 7) / 8 * 8
}

spec fn Stacks.limit_at(self, index: Int) -> Size? {
  if 0 <= index < @slots.size { @slots[index].limit } else { none }
}

spec fn Stacks.room(self, task: Task) -> Int { @room_at(task.index()) }

// The unused bytes of a task's top segment.
spec fn Stacks.room_at(self, index: Int) -> Int {
  if not 0 <= index < @slots.size { return 0 }
  if owns(@window, index) { @window.room() } else { @slots[index].stack.room() }
}

// The used bytes of that segment.
spec fn Stacks.used_at(self, index: Int) -> Int {
  stack = @stack_at(index)
  if owns(@window, index) { @window.used(stack) } else { stack.current.used() }
}

// The task's nearest spare, or an empty Span if it has none.
spec fn Stacks.spare_at(self, index: Int) -> Span {
  if not 0 <= index < @slots.size { return Span {} }
  if owns(@window, index) { @window.nearest_spare() } else { @slots[index].stack.spare }
}

// The largest footprint that the task can push without a new segment.
spec fn Stacks.reach_at(self, index: Int) -> Int {
  max(@room_at(index), @spare_at(index).end - @spare_at(index).start)
}

// The task has no segment and no spare.
spec fn Stacks.holds_nothing(self, index: Int) -> Bool { @stack_at(index).layout.runs.size == 0 }

// What every Stacks satisfies.

// Each task's chain is stored in the region, in blocks that no other task has, and a packed task's
// has no spare or unused room.
spec fn Stacks.is_sound(self) -> Bool { are_sound(@slots, @window, @memory) }

spec fn are_sound(slots: [Slot], window: Window, memory: Region) -> Bool {
  opaque

  claim if result { memory.is_valid() }

  memory.is_valid() and are_stored(slots, memory) and every index in 0..slots.size {
    (if slots[index].state is :packed { slots[index].stack.is_tight() })
      and if owns(window, index) { window.is_over(slots[index].stack.layout) }
  }
}

spec fn are_stored(slots: [Slot], memory: Region) -> Bool {
  (every index in 0..slots.size { is_stored(slots[index].stack, memory) })
    and every a in 0..slots.size {
      every b in 0..slots.size {
        a == b or are_separate(slots[a].stack.layout.runs, slots[b].stack.layout.runs)
      }
    }
}

spec fn is_stored(stack: Chain, memory: Region) -> Bool {
  opaque

  stack.is_stored(memory)
}

// The bytes that aren't free, and that no task holds.
spec fn Stacks.lost_bytes(self) -> Int { @memory.size - @memory.free_bytes - held_bytes(@slots) }

spec fn held_bytes(slots: [Slot]) -> Int { slots.sum(slot => total_size(slot.stack.layout.runs)) }

// Rule 8. No task is deeper than its limit.
spec fn Stacks.is_within_limits(self) -> Bool {
  every index in 0..@slots.size { fit_in(@frames_at(index), @slots[index].limit) }
}

spec fn fit_in(frames: [Content], limit: Size?) -> Bool {
  opaque

  if limit is some(most) { end_of(frames, frames.size) <= most }
}

// The queue of sleepers has just the tasks that are asleep and not packed.
spec fn queues_every_sleeper(slots: [Slot]) -> Bool {
  Queue.sleepers.is_ring(slots) and every index in 0..slots.size {
    Queue.sleepers.lists(slots, index) == (slots[index].state is :sleeping)
  }
}

// A task that isn't among the holders has no spare, and can't get one without being noticed.
spec fn queues_every_spare(slots: [Slot], window: Window) -> Bool {
  Queue.spare_holders.is_ring(slots) and every index in 0..slots.size {
    Queue.spare_holders.lists(slots, index)
      or if owns(window, index) {
        window.watches_for_spare()
      } else {
        slots[index].stack.spare == Span {}
      }
  }
}

// The window is closed, or else is a running task's and agrees with its slot.
spec fn runs_owner(slots: [Slot], window: Window) -> Bool {
  index = index_in(window.owner)
  window.owner == nobody
    or (0 < index < slots.size
      and slots[index].has_task
      and slots[index].state is :running
      and slots[index].generation == window.owner >> 32
      and window.limit == (slots[index].limit else no_limit)
      and window.is_on(slots[index].stack))
}

// Each of these slots is listed once, and is as a new task should find it.
spec fn are_ready_for_reuse(vacant: [u32], slots: [Slot]) -> Bool {
  every place, index in vacant {
    0 < index < slots.size
      and not slots[index].has_task
      and slots[index].state is :running
      and slots[index].stack.depth() == 0
      and every earlier in 0..place { vacant[earlier] != index }
  }
}

// What a call leaves alone.

// The same tasks are alive, and the same ones are running. A sleeper may have been packed.
spec fn Stacks.keeps_who_runs(self, before: Stacks) -> Bool { @keeps_who_runs_but(-1, before) }

spec fn Stacks.keeps_who_runs_but(self, except: Int, before: Stacks) -> Bool {
  @slots.size >= before.slots.size and every index in 0..@slots.size {
    index == except
      or (@has_task_at(index) == before.has_task_at(index)
        and if before.has_task_at(index) {
          @slots[index].generation == before.slots[index].generation
            and (@slots[index].state is :running) == (before.slots[index].state is :running)
        })
  }
}

// The same tasks are alive, the same ones are running, and each that's running has the same unused
// room in its top segment. A sleeper may have been packed.
spec fn Stacks.keeps_who_runs_and_their_room(self, before: Stacks) -> Bool {
  @slots.size == before.slots.size and every index in 0..@slots.size {
    @slots[index].generation == before.slots[index].generation
      and @slots[index].has_task == before.slots[index].has_task
      and (@slots[index].state is :running) == (before.slots[index].state is :running)
      and if @slots[index].state is :running { @room_at(index) == before.room_at(index) }
  }
}

// No task has fallen asleep, woken or been packed.
spec fn Stacks.keeps_every_state(self, before: Stacks) -> Bool {
  @slots.size == before.slots.size
    and every index in 0..@slots.size { @slots[index].state == before.slots[index].state }
}

// No task has fallen asleep, woken or been packed, and each has the same nearest spare.
spec fn Stacks.keeps_every_state_and_spare(self, before: Stacks) -> Bool {
  @slots.size == before.slots.size and every index in 0..@slots.size {
    @slots[index].state == before.slots[index].state and @spare_at(index) == before.spare_at(index)
  }
}

// No task has fallen asleep, woken or been packed, and each but one has the same nearest spare.
spec fn Stacks.keeps_every_state_and_spare_but(self, except: Int, before: Stacks) -> Bool {
  @keeps_every_state(before) and every index in 0..@slots.size {
    index == except or @spare_at(index) == before.spare_at(index)
  }
}

// It's sound, every other task has the same frames with the same bytes, and any that held nothing
// still does. Unless a spare has been reclaimed or a sleeper packed, each has the same reach.
spec fn Stacks.keeps_frames_and_reach_but(self, except: Int, before: Stacks) -> Bool {
  @is_sound()
    and @memory.size == before.memory.size
    and @slots.size >= before.slots.size
    and @pressure() >= before.pressure()
    and every index in 0..before.slots.size {
      index == except
        or (@frames_at(index) == before.frames_at(index)
          and (if before.holds_nothing(index) { @holds_nothing(index) })
          and (@pressure() > before.pressure() or @reach_at(index) == before.reach_at(index)))
    }
}

// This rises whenever a spare is reclaimed or a sleeper packed.
spec fn Stacks.pressure(self) -> Int { @counts.spares_reclaimed + @counts.sleepers_packed }

// If it was sound, it has kept every task's frames and reach, as `keeps_frames_and_reach_but` says,
// and has lost no memory.
spec fn Stacks.follows(self, before: Stacks) -> Bool { @follows_but(-1, before) }

spec fn Stacks.follows_but(self, except: Int, before: Stacks) -> Bool {
  if before.is_sound() {
    @keeps_frames_and_reach_but(except, before) and @lost_bytes() == before.lost_bytes()
  }
}

spec fn Stacks.keeps_depths(self, before: Stacks) -> Bool {
  every index in 0..@slots.size { @depth_at(index) == before.depth_at(index) }
}

// Every other task has the same limit, and no overflow of theirs has been forgotten.
spec fn Stacks.keeps_limits_but(self, except: Int, before: Stacks) -> Bool {
  @slots.size >= before.slots.size and every index in 0..before.slots.size {
    index == except
      or (@slots[index].limit == before.slots[index].limit
        and if before.slots[index].has_overflowed { @slots[index].has_overflowed })
  }
}

// The same number of bytes is free, and nothing has been allocated, reclaimed or packed.
spec fn Stacks.has_taken_nothing(self, before: Stacks) -> Bool {
  @counts == before.counts and @free_bytes() == before.free_bytes()
}

// What a call has done.

// The task has this frame on top of those that it had, and no other frame has changed.
spec fn Stacks.has_pushed(self, task: Task, frame: Frame, before: Stacks) -> Bool {
  @follows_but(task.index(), before)
    and if before.is_sound() { adds_frame(@frames(task), before.frames(task), frame) }
}

// The task has lost its top frame, which it has the reach to push again, and no other frame has
// changed.
spec fn Stacks.has_popped(self, task: Task, before: Stacks) -> Bool {
  @follows_but(task.index(), before)
    and if before.is_sound() {
      drops_frame(@frames(task), before.frames(task), @reach(task))
    }
}

// The task's top frame has this size, with its offset and first bytes, and no other frame has
// changed.
spec fn Stacks.has_resized(self, task: Task, size: Size, before: Stacks) -> Bool {
  @follows_but(task.index(), before)
    and if before.is_sound() { resizes_top(@frames(task), before.frames(task), size) }
}

// The task has just those of its frames that were below the depth, and they end there.
spec fn Stacks.has_unwound(self, task: Task, depth: Int, before: Stacks) -> Bool {
  (kept, was) = (@frames(task), before.frames(task))
  @has_lowest_frames(task, before)
    and if before.is_sound() {
      end_of(was, kept.size) == depth
        and every index in 0..was.size { (index < kept.size) == (was[index].offset < depth) }
    }
}

// The task may have lost frames from its top, and no other frame has changed.
spec fn Stacks.has_lowest_frames(self, task: Task, before: Stacks) -> Bool {
  @follows_but(task.index(), before)
    and if before.is_sound() { are_lowest_of(@frames(task), before.frames(task)) }
}

// `counts` shows one more segment if there's a new one, and otherwise no more.
spec fn Stacks.has_counted(self, is_new_segment: Bool, before: Stacks) -> Bool {
  @counts.segments_allocated == before.counts.segments_allocated + Int(is_new_segment)
}

// If a task has been packed since then, it was asleep, and no task is left with a spare.
spec fn Stacks.has_packed_fairly(self, before: Stacks) -> Bool {
  every index in 0..@slots.size {
    if @slots[index].state is :packed {
      index < before.slots.size
        and (before.slots[index].state is :packed
          or (before.slots[index].state is :sleeping and @has_no_spares()))
    }
  }
}

spec fn Stacks.has_no_spares(self) -> Bool {
  every index in 0..@slots.size { not @spare_at(index).exists() }
}

// When a call needs memory, and when it fails.

// The task's top frame could take this size where it is.
spec fn Stacks.fits_in_place(self, task: Task, top: Frame, size: Size) -> Bool {
  footprint(size) - footprint(top.size) <= @room(task)
}

// The top frame shares its segment, and could take this size in the nearest spare.
spec fn Stacks.can_use_spare(self, task: Task, top: Frame, size: Size) -> Bool {
  footprint(top.size) != @used_at(task.index())
    and footprint(size) <= @spare_at(task.index()).end - @spare_at(task.index()).start
}

// A refusal changes no frame, and is only given if the frame could never fit or the region is full.
spec fn Stacks.has_refused(self, task: Task, size: Size, before: Stacks) -> Bool {
  @follows_but(task.index(), before)
    and if before.is_sound() {
      @frames(task) == before.frames(task)
        and (16 + footprint(size) > @memory.size or @is_too_full_for(footprint(size)))
    }
}

// With every spare reclaimed and every sleeper packed, the frame would leave less than a 32nd free.
spec fn Stacks.is_too_full_for(self, needed: Int) -> Bool {
  @has_no_spares()
    and (every slot in @slots { slot.state is not :sleeping })
    and (@free_bytes() - 16 - needed) * 32 < @memory.size
}

// Pushing a frame of this size would take the task past its limit.
spec fn Stacks.would_overflow(self, task: Task, size: Size) -> Bool {
  @would_overflow_at(task, @depth_at(task.index()), size)
}

// A frame of this size at this offset would end past the task's limit.
spec fn Stacks.would_overflow_at(self, task: Task, offset: Int, size: Size) -> Bool {
  @limit_at(task.index()) is some(limit) and offset + footprint(size) > limit
}

// The failure has this size, and the task's depth and limit.
spec fn StackOverflow.describes(self, task: Task, size: Size, pool: Stacks) -> Bool {
  @describes_at(task, pool.depth_at(task.index()), size, pool)
}

// The failure has this size, this offset as its depth, and the task's limit.
spec fn StackOverflow.describes_at(
  self,
  task: Task,
  offset: Int,
  size: Size,
  pool: Stacks,
) -> Bool {
  @frame_size == size
    and @depth == offset
    and pool.limit_at(task.index()) is some(limit)
    and @limit == limit
}

// Rule 9. The task is known to have overflowed, and nothing else at all has changed.
spec fn Stacks.has_only_noted_overflow(self, task: Task, before: Stacks) -> Bool {
  @is_running(task)
    and identical(@memory, before.memory)
    and identical(@window, before.window)
    and identical(@sizes, before.sizes)
    and @counts == before.counts
    and @slots.size == before.slots.size
    and every index in 0..@slots.size {
      slot = before.slots[index]
      identical(@slots[index], if index == task.index() { slot.overflowed() } else { slot })
    }
}

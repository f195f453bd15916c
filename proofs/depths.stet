// The terms and lemmas for the claims about depths, limits and unwinding. None of this is compiled.

part of stacks

// The depth that's recorded for a task. `look_at_depth` shows that its frames add up to that.
spec fn Stacks.depth_at(self, index: Int) -> Int {
  if owns(@window, index) { @window.depth() } else { @stack_at(index).depth() }
}

spec fn Stacks.keeps_depths(self, before: Stacks) -> Bool {
  every index in 0..@slots.size { @depth_at(index) == before.depth_at(index) }
}

// Where the lowest few of these frames end.
spec fn end_of(frames: [Content], count: Int) -> Int {
  if not 0 < count <= frames.size { return 0 }
  frames[count - 1].offset + (frames[count - 1].bytes.size + 4 + 7) / 8 * 8
}

spec fn fit_in(frames: [Content], limit: Size?) -> Bool {
  opaque

  if limit is some(most) { end_of(frames, frames.size) <= most }
}

spec fn Stacks.limit_at(self, index: Int) -> Size? {
  if 0 <= index < @slots.size { @slots[index].limit } else { none }
}

// Rule 8.
spec fn Stacks.is_within_limits(self) -> Bool {
  every index in 0..@slots.size { fit_in(@frames_at(index), @slots[index].limit) }
}

spec fn Stacks.would_overflow(self, task: Task, size: Size) -> Bool {
  @would_overflow_at(task, @depth_at(task.index()), size)
}

spec fn Stacks.would_overflow_at(self, task: Task, offset: Int, size: Size) -> Bool {
  @limit_at(task.index()) is some(limit) and offset + footprint(size) > limit
}

spec fn StackOverflow.describes(self, task: Task, size: Size, pool: Stacks) -> Bool {
  @describes_at(task, pool.depth_at(task.index()), size, pool)
}

spec fn StackOverflow.describes_at(
  self,
  task: Task,
  offset: Int,
  size: Size,
  pool: Stacks,
) -> Bool {
  @frame_size == size
    and @depth == offset
    and pool.limit_at(task.index()) is some(limit)
    and @limit == limit
}

spec fn Stacks.has_overflowed(self, task: Task) -> Bool {
  @is_live(task) and @slots[task.index()].has_overflowed
}

// Every other task has the same limit, and no overflow of theirs has been forgotten.
spec fn Stacks.keeps_limits_but(self, except: Int, before: Stacks) -> Bool {
  @slots.size >= before.slots.size and every index in 0..before.slots.size {
    index == except
      or (@slots[index].limit == before.slots[index].limit
        and if before.slots[index].has_overflowed { @slots[index].has_overflowed })
  }
}

// Rule 9. The task is known to have overflowed, and nothing else at all has changed.
spec fn Stacks.has_only_noted_overflow(self, task: Task, before: Stacks) -> Bool {
  @is_running(task)
    and identical(@memory, before.memory)
    and identical(@window, before.window)
    and identical(@sizes, before.sizes)
    and @counts == before.counts
    and @slots.size == before.slots.size
    and every index in 0..@slots.size {
      slot = before.slots[index]
      identical(@slots[index], if index == task.index() { slot.overflowed() } else { slot })
    }
}

// The task has just those of its frames that were below the depth, and they end there.
spec fn Stacks.has_unwound(self, task: Task, depth: Int, before: Stacks) -> Bool {
  (kept, was) = (@frames(task), before.frames(task))
  @has_lowest_frames(task, before)
    and if before.is_sound() {
      end_of(was, kept.size) == depth
        and every index in 0..was.size { (index < kept.size) == (was[index].offset < depth) }
    }
}

// The task may have lost frames from its top, and no other frame has changed.
spec fn Stacks.has_lowest_frames(self, task: Task, before: Stacks) -> Bool {
  @follows_but(task.index(), before)
    and if before.is_sound() { are_lowest_of(@frames(task), before.frames(task)) }
}

// The lowest few of a task's frames end where the next starts, or else at the task's depth.
proof fn Stacks.look_at_depth(self, index: Int, count: Int) {
  frames = @frames_at(index)

  require @is_sound(), 0 <= index < @slots.size, 0 <= count <= frames.size

  claim end_of(frames, frames.size) == @depth_at(index) >= end_of(frames, count)
  claim if count < frames.size { frames[count].offset == end_of(frames, count) }
  claim every other in 0..frames.size {
    (other < count) == (frames[other].offset < end_of(frames, count))
  }

  @look_at(index)
  if owns(@window, index) { @window.stacks_frames(@stack_at(index), @memory) }
  if count > 0 { @look_at_spot(index, count - 1) }
  if frames.size > 0 { @look_at_spot(index, frames.size - 1) }
  prove are_stacked(@spots_at(index))
  prove end_of(frames, count) == depth_of(@spots_at(index), count)
}

// Losing frames can't take a task past its limit.
proof fn Stacks.shrinks_within_limits(self, task: Task, before: Stacks) {
  require before.is_valid(),
    task.index() < @slots.size,
    @has_lowest_frames(task, before),
    @keeps_limits_but(-1, before),
    @slots.size == before.slots.size
  claim @is_within_limits()

  before.look_at_depth(task.index(), @frames(task).size)
}

proof fn Stacks.grows_within_limits(self, task: Task, frame: Frame, before: Stacks) {
  require before.is_valid(),
    task.index() < @slots.size,
    @has_pushed(task, frame, before),
    @keeps_limits_but(-1, before),
    @slots.size == before.slots.size
  require not before.would_overflow(task, frame.size)
  claim @is_within_limits()

  before.look_at_depth(task.index(), 0)
  @look_at_depth(task.index(), before.frames(task).size)
}

proof fn Stacks.resizes_within_limits(self, task: Task, top: Frame, size: Size, before: Stacks) {
  require before.is_valid(),
    task.index() < @slots.size,
    before.has_on_top(task, top),
    @has_resized(task, size, before),
    @keeps_limits_but(-1, before),
    @slots.size == before.slots.size
  require not before.would_overflow_at(task, top.offset, size)
  claim @is_within_limits()
}

// The lemmas about depths, limits and unwinding. None of this is compiled.

part of stacks

// The lowest few of a task's frames end where the next starts, or else at the task's depth.
proof fn Stacks.look_at_depth(self, index: Int, count: Int) {
  frames = @frames_at(index)

  require @is_sound(), 0 <= index < @slots.size, 0 <= count <= frames.size

  claim end_of(frames, frames.size) == @depth_at(index) >= end_of(frames, count)
  claim if count < frames.size { frames[count].offset == end_of(frames, count) }
  claim every other in 0..frames.size {
    (other < count) == (frames[other].offset < end_of(frames, count))
  }

  @look_at(index)
  if owns(@window, index) { @window.stacks_frames(@stack_at(index), @memory) }
  if count > 0 { @look_at_spot(index, count - 1) }
  if frames.size > 0 { @look_at_spot(index, frames.size - 1) }
  prove are_stacked(@spots_at(index))
  prove end_of(frames, count) == depth_of(@spots_at(index), count)
}

// Losing frames can't take a task past its limit.
proof fn Stacks.shrinks_within_limits(self, task: Task, before: Stacks) {
  require before.is_valid(),
    task.index() < @slots.size,
    @has_lowest_frames(task, before),
    @keeps_limits_but(-1, before),
    @slots.size == before.slots.size
  claim @is_within_limits()

  before.look_at_depth(task.index(), @frames(task).size)
}

proof fn Stacks.grows_within_limits(self, task: Task, frame: Frame, before: Stacks) {
  require before.is_valid(),
    task.index() < @slots.size,
    @has_pushed(task, frame, before),
    @keeps_limits_but(-1, before),
    @slots.size == before.slots.size
  require not before.would_overflow(task, frame.size)
  claim @is_within_limits()

  before.look_at_depth(task.index(), 0)
  @look_at_depth(task.index(), before.frames(task).size)
}

proof fn Stacks.resizes_within_limits(self, task: Task, top: Frame, size: Size, before: Stacks) {
  require before.is_valid(),
    task.index() < @slots.size,
    before.has_on_top(task, top),
    @has_resized(task, size, before),
    @keeps_limits_but(-1, before),
    @slots.size == before.slots.size
  require not before.would_overflow_at(task, top.offset, size)
  claim @is_within_limits()
}

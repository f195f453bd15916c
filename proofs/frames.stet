// The lemmas about frames and memory, and the terms that only they and private functions use. None
// of this is compiled.

part of stacks

// The block has been allocated since then, and no task has it yet.
spec fn Stacks.has_allocated(self, block: Block, before: Stacks) -> Bool {
  if before.is_sound() {
    @keeps_frames_and_reach_but(-1, before)
      and is_loose(Run.of(block), @slots, @memory)
      and @lost_bytes() == before.lost_bytes() + block.size
  }
}

spec fn is_loose(run: Run, slots: [Slot], memory: Region) -> Bool {
  opaque

  run.is_in_use(memory.gaps)
    and every index in 0..slots.size { run.is_apart_from_all(slots[index].stack.layout.runs) }
}

// What's known of one task.
proof fn Stacks.look_at(self, index: Int) {
  claim if @is_sound() and 0 <= index < @slots.size {
    @slots[index].stack.is_valid(@memory)
      and (if owns(@window, index) { @window.is_valid(@slots[index].stack, @memory) })
      and if @slots[index].state is :packed { @slots[index].stack.is_tight() }
  }
}

// Only the task at this index has changed, and it has the window only as it should.
spec fn Stacks.changes_only(self, index: Int, before: Stacks) -> Bool {
  0 <= index < @slots.size == before.slots.size
    and @pressure() >= before.pressure()
    and (if @slots[index].state is :packed { @slots[index].stack.is_tight() })
    and (if owns(@window, index) { @window.is_over(@slots[index].stack.layout) })
    and every other in 0..@slots.size {
      other == index
        or (identical(@slots[other].stack, before.slots[other].stack)
          and @slots[other].state == before.slots[other].state
          and owns(@window, other) == owns(before.window, other)
          and if owns(@window, other) { identical(@window, before.window) })
    }
}

// A change that stays in one task's blocks leaves the other tasks as they were.
proof fn Stacks.stays_sound(self, index: Int, before: Stacks) {
  require before.is_sound(), @changes_only(index, before)
  require @slots[index].stack.follows(@memory, before.slots[index].stack, before.memory)
  claim @follows_but(index, before)

  @stays_sound_from(index, before, before.slots[index].stack.layout.runs)
}

// The same, if it started with these blocks.
proof fn Stacks.stays_sound_from(self, index: Int, before: Stacks, runs: [Run]) {
  start = Holding { runs, memory: before.memory }

  require before.is_sound(), @changes_only(index, before)
  require @slots[index].stack.is_valid(@memory), @slots[index].stack.holding(@memory).follows(start)
  require every other in 0..@slots.size {
    other == index or are_separate(before.slots[other].stack.layout.runs, runs)
  }

  claim @keeps_frames_and_reach_but(index, before)
  claim @lost_bytes()
    == before.lost_bytes() - total_size(runs) + total_size(before.slots[index].stack.layout.runs)

  own = @slots[index].stack
  prove every other in 0..@slots.size {
    stack = @slots[other].stack
    other == index
      or (is_stored(stack, @memory)
        and @frames_at(other) == before.frames_at(other)
        and are_separate(stack.layout.runs, own.layout.runs)
        and are_separate(own.layout.runs, stack.layout.runs))
  } by {
    before.look_at(other)
    own.holding(@memory).has_left_all(@slots[other].stack.layout.runs, start)
    before.task_survives(other, @memory)
  }

  prove are_stored(@slots, @memory)
}

// A task's frames survive a change that keeps its blocks.
proof fn Stacks.task_survives(self, index: Int, now: Region) {
  require @is_sound(), 0 <= index < @slots.size, now.is_valid(), now.size == @memory.size
  require @slots[index].stack.holding(@memory).keeps_all_but(-1, now)
  claim is_stored(@slots[index].stack, now)
    and contents(@spots_at(index), now.bytes) == @frames_at(index)

  @look_at(index)
  @slots[index].stack.survives(@memory, now)
  if owns(@window, index) {
    @window.keeps_contents(@slots[index].stack, @memory, now.bytes)
  }
}

// A change to one task's slot or to the window, which leaves the chains and the region alone.
proof fn Stacks.stays_sound_in_place(self, index: Int, before: Stacks) {
  require before.is_sound(), @changes_only(index, before)
  require identical(@memory, before.memory),
    identical(@slots[index].stack, before.slots[index].stack)
  claim @follows_but(index, before)

  @stays_sound(index, before)
}

proof fn Stacks.survives_allocating(self, block: Block, before: Stacks) {
  require before.is_sound(),
    identical(@slots, before.slots),
    identical(@window, before.window),
    @counts == before.counts
  require @memory.is_valid(),
    @memory.has_given(before.memory, block),
    block.size > header_size,
    block.size % word == 0
  claim @has_allocated(block, before)

  prove every index in 0..@slots.size {
    is_stored(@slots[index].stack, @memory)
      and @frames_at(index) == before.frames_at(index)
      and Run.of(block).is_apart_from_all(@slots[index].stack.layout.runs)
  } by {
    @slots[index].stack.holding(before.memory).allocate(block, @memory)
    before.task_survives(index, @memory)
  }
}

// A loose block can be given to a task.
proof fn Stacks.can_give(self, run: Run, index: Int, level: Int) {
  own = @slots[index].stack

  require @is_sound(), is_loose(run, @slots, @memory), 0 <= index < @slots.size

  claim own.holding(@memory).is_foreign(run)
  claim if 0 <= level <= own.layout.runs.size {
    every other in 0..@slots.size {
      other == index
        or are_separate(@slots[other].stack.layout.runs, with_run(own.layout.runs, level, run))
    }
  }

  prove every other in 0..@slots.size {
    other == index
      or not 0 <= level <= own.layout.runs.size
      or are_separate(@slots[other].stack.layout.runs, with_run(own.layout.runs, level, run))
  } by {
    prove are_separate(@slots[other].stack.layout.runs, own.layout.runs)
      and run.is_apart_from_all(@slots[other].stack.layout.runs)
  }
}

proof fn new_chain_is_stored(memory: Region) {
  claim is_stored(Chain.new(), memory)
    and Chain.new().layout.runs.size == 0
    and Chain.new().layout.frames.size == 0
  claim Chain.new().is_stored(memory)
}

// The slots differ only in where their segments are.
spec fn only_moved(before: [Slot], after: [Slot]) -> Bool {
  after.size == before.size and every index in 0..after.size {
    after[index].stack.room() == before[index].stack.room()
      and after[index].stack.depth() == before[index].stack.depth()
      and after[index].stack.spare == before[index].stack.spare
      and after[index].has_all_but_stack_of(before[index])
  }
}

// The chains below this index are waiting for the region to slide, and the rest are as they were.
spec fn are_repointed(
  count: Int,
  slots: [Slot],
  memory: Region,
  before: [Slot],
  earlier: Region,
) -> Bool {
  slots.size == before.size
    and memory.is_valid()
    and memory.has_tables_of(earlier)
    and every index in 0..slots.size {
      (stack, was) = (slots[index].stack, before[index].stack)
      was.contents(memory) == was.contents(earlier)
        and if index < count {
          is_repointed(stack, was, memory)
        } else {
          identical(stack, was) and is_stored(was, memory)
        }
    }
}

spec fn is_repointed(stack: Chain, before: Chain, memory: Region) -> Bool {
  opaque

  stack.is_repointed(before.layout, memory)
}

proof fn repoints_next(
  index: Int,
  slots: [Slot],
  memory: Region,
  last: [Slot],
  previous: Region,
  before: [Slot],
  earlier: Region,
) {
  require 0 <= index < slots.size == last.size,
    are_stored(before, earlier),
    are_repointed(index, last, previous, before, earlier)
  require every other in 0..slots.size {
    other == index or identical(slots[other].stack, last[other].stack)
  }

  require slots[index].stack.is_repointed(before[index].stack.layout, memory),
    memory.has_tables_of(previous)
  require before[index].stack.keeps_blocks(memory, previous)
  claim are_repointed(index + 1, slots, memory, before, earlier)

  own = before[index].stack
  prove every other in 0..slots.size {
    (stack, was) = (slots[other].stack, before[other].stack)
    other == index
      or (was.contents(memory) == was.contents(previous)
        and if other < index { is_repointed(stack, was, memory) } else { is_stored(was, memory) })
  } by {
    layout = before[other].stack.layout
    own.holding(memory).has_left_all(layout.runs, own.holding(previous))
    if other < index {
      slots[other].stack.stays_repointed(layout, previous, memory)
    } else {
      before[other].stack.survives(previous, memory)
    }
  }
}

proof fn Stacks.survives_compacting(self, before: Stacks, measured: Region, repointed: Region) {
  require before.is_sound(),
    @window.owner == nobody,
    before.window.owner == nobody,
    @counts == before.counts
  require only_moved(before.slots, @slots), measured.has_blocks_of(before.memory)
  require are_repointed(@slots.size, @slots, repointed, before.slots, measured)
  require @memory.is_valid(), @memory.is_compact(), @memory.has_slid(repointed)
  claim @follows(before)

  prove every index in 0..@slots.size {
    (stack, was) = (@slots[index].stack, before.slots[index].stack)
    is_stored(stack, @memory)
      and stack.contents(@memory) == was.contents(before.memory)
      and stack.layout == was.layout.slid(before.memory.gaps)
      and total_size(stack.layout.runs) == total_size(was.layout.runs)
      and if was.is_tight() { stack.is_tight() }
  } by {
    @slots[index].stack.survives_sliding(before.slots[index].stack.layout, repointed, @memory)
  }

  prove every a in 0..@slots.size {
    every b in 0..@slots.size {
      a == b or are_separate(@slots[a].stack.layout.runs, @slots[b].stack.layout.runs)
    }
  } by {
    before.slots[a].stack.layout.stays_separate(before.slots[b].stack.layout, before.memory.gaps)
  }

  prove @is_sound()
}

proof fn Stacks.can_repoint(self, measured: Region) {
  require @is_sound(), measured.has_blocks_of(@memory)
  claim are_stored(@slots, measured)

  prove every index in 0..@slots.size { is_stored(@slots[index].stack, measured) } by {
    @look_at(index)
  }
}

spec fn Stacks.has_searched(self, found: Block?, needed: Int, before: Stacks) -> Bool {
  @keeps_who_runs_and_their_room(before)
    and @gives_window_to_nobody_new(before)
    and @counts.segments_allocated == before.counts.segments_allocated
    and if found is some(block) {
      @has_allocated(block, before)
    } else {
      @follows(before) and if before.is_sound() { @is_too_full_for(needed) }
    }
}

spec fn Stacks.gives_window_to_nobody_new(self, before: Stacks) -> Bool {
  @window.owner == nobody or @window.owner == before.window.owner
}

spec fn Stacks.has_frame_at(self, task: Task, frame: Frame, at: Int) -> Bool {
  spots = @spots_at(task.index())
  @is_live(task)
    and any index in 0..spots.size { names(frame, spots[index]) and spots[index].at == at }
}

proof fn Stacks.has_popped_in_window(self, task: Task, before: Stacks) {
  require before.is_sound(),
    @has_window(task),
    before.has_window(task),
    @window.has_popped(before.window)
  require identical(@memory, before.memory),
    @counts == before.counts,
    @slots.size == before.slots.size
  require every index in 0..@slots.size {
    identical(@slots[index].stack, before.slots[index].stack)
      and @slots[index].state == before.slots[index].state
  }

  claim @has_popped(task, before)

  @window.pop_drops_frame(before.window, @slots[task.index()].stack, @memory)
  @stays_sound_in_place(task.index(), before)
}

proof fn hold_nothing(slots: [Slot], count: Int) {
  require 0 <= count <= slots.size, every slot in slots { slot.stack.layout.runs.size == 0 }
  decreases count
  claim held_bytes(slots[..count]) == 0

  if count > 0 { hold_nothing(slots, count - 1) }
}

// A frame is inside one of its task's blocks, and apart from the task's other frames and trailers.
proof fn Stacks.look_at_spot(self, index: Int, position: Int) {
  (spots, layout) = (@spots_at(index), @stack_at(index).layout)

  require @is_sound(), 0 <= position < spots.size

  claim 0 <= index < @slots.size and 0 <= spots[position].level < layout.runs.size
  claim spots[position].is_in(layout.run(spots[position].level))
    and layout.run(spots[position].level).is_in_use(@memory.gaps)
  claim every other in 0..spots.size {
    other == position
      or (spots[other].is_apart(spots[position]) and spots[other].offset != spots[position].offset)
  }

  stack = @stack_at(index)
  @look_at(index)
  if owns(@window, index) { @window.look_at_frame(stack, @memory, position) }

  prove every other in 0..spots.size {
    other == position
      or (spots[other].is_apart(spots[position]) and spots[other].offset != spots[position].offset)
  } by {
    (lower, upper) = (min(other, position), max(other, position))
    if owns(@window, index) {
      @window.compare_frames(stack, @memory, lower, upper)
    } else {
      stack.compare_frames(@memory, lower, upper)
    }
  }
}

spec fn Stacks.position_of(self, task: Task, frame: Frame, at: Int) -> Int {
  @spots_at(task.index()).find_where(spot => names(frame, spot) and spot.at == at) else -1
}

proof fn Stacks.lends(self, task: Task, frame: Frame, at: Int) {
  (position, spots) = (@position_of(task, frame, at), @spots_at(task.index()))

  require @is_sound(), @has_frame_at(task, frame, at)

  claim 0 <= position < spots.size and names(frame, spots[position]) and spots[position].at == at
  claim 0 <= at and at + frame.size <= @memory.bytes.size
  claim @frames(task)[position].offset == frame.offset
    and @frames(task)[position].bytes == @memory.bytes[at..at + frame.size]

  @look_at_spot(task.index(), position)
}

proof fn Stacks.survives_writing(self, index: Int, position: Int, written: [u8], before: Stacks) {
  (spots, was) = (before.spots_at(index), before.frames_at(index))

  require before.is_sound(), 0 <= position < spots.size, written.size == spots[position].size
  require identical(@slots, before.slots),
    identical(@window, before.window),
    @counts == before.counts
  require @memory.has_written(before.memory, spots[position].at, spots[position].at + written.size)
  require identical(@memory.marks, before.memory.marks)
  require 0 <= spots[position].at, spots[position].at + written.size <= @memory.bytes.size
  require @memory.bytes[spots[position].at..spots[position].at + written.size] == written

  claim @follows_but(index, before)
  claim every other in 0..was.size {
    @frames_at(index)[other]
      == if was[other].offset == spots[position].offset {
        Content { offset: was[other].offset, bytes: written }
      } else {
        was[other]
      }
  }

  (spot, stack) = (spots[position], @stack_at(index))
  before.look_at_spot(index, position)
  stack.survives_owner(spot, before.memory, @memory)
  @stays_sound(index, before)
  prove every other in 0..was.size {
    @frames_at(index)[other]
      == if other == position {
        Content { offset: spot.offset, bytes: written }
      } else {
        was[other]
      }
  } by {
    unfold spots[other].content(@memory.bytes)
    unfold spots[other].content(before.memory.bytes)
  }
}

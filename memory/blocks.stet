// Finds the block for a push's or a resize's new segment. Each calls `make_way`, and then searches
// for the room that core/sizing.stet asks for. If that isn't free, pressure.stet takes over.

part of stacks

// Comes before the search for a frame's new segment. If that replaces the nearest spare, the spare
// is freed, so the later spares stay at their boundaries.
inline fn Stacks.make_way(edit self, task: Task, size: Size, replaces_spare: Bool)
    fails OutOfMemory {
  proved require @is_running(task)
  claim if fails OutOfMemory(refusal) {
    refusal.frame_size == size and @has_refused(task, size, old self)
  }

  claim @window.owner == old @window.owner and @keeps_who_runs_and_their_room(old self)
  claim @keeps_every_state(old self) and @follows_but(task.index(), old self)
  claim if (old self).is_sound() { @frames(task) == (old self).frames(task) }

  // Nobody's spares are given up for a frame that could never fit.
  if header_size + footprint(size) > @memory.size { fail @refusal(size) }
  if replaces_spare { @free_nearest_spare(task) }
}

// Does nothing if the task has no spare.
inline fn Stacks.free_nearest_spare(edit self, task: Task) {
  proved require @is_running(task)
  claim @window.owner == old @window.owner and @keeps_who_runs_and_their_room(old self)
  claim @keeps_every_state(old self) and @follows_but(task.index(), old self)
  claim if (old self).is_sound() { @frames(task) == (old self).frames(task) }

  proof @look_at(task.index())
  has_window = @has_window(task)
  edit stack = @slots[task.index()].stack
  if has_window {
    @window.free_spare(edit stack, edit @memory)
  } else if stack.has_spare() {
    stack.free_nearest_spare(edit @memory)
  } else {
    return
  }

  proof if (old self).is_sound() { @stays_sound(task.index(), old self) }
}

// Finds a block for a pushed frame.
inline fn Stacks.find_block(edit self, request: Request) -> Block? {
  claim @has_searched(result, request.least, old self)

  @allocate(request.preferred) else @allocate_under_pressure(request)
}

// Finds a block for a frame that has outgrown its segment, with room to grow so that small steps
// don't each copy it. That's rule 14. Nobody asked for that room, so it comes only from bytes that
// are free, and the task's later resizes give it back before they put anyone under pressure.
fn Stacks.find_block_to_grow(edit self, task: Task, request: Request) -> Block? {
  proved require @is_running(task), not owns(@window, task.index())
  claim @gives_window_to_nobody_new(old self) and @has_counted(false, old self)
  claim if (old self).is_sound() {
    @keeps_frames_and_reach_but(task.index(), old self)
      and @frames(task) == (old self).frames(task)
      and if result is some(block) {
        is_loose(Run.of(block), @slots, @memory)
          and @lost_bytes() == (old self).lost_bytes() + block.size
      } else {
        @is_too_full_for(request.least) and @lost_bytes() == (old self).lost_bytes()
      }
  }

  block = @allocate_with_room_to_grow(request) else {
    if @slots[task.index()].has_had_extra_room { @give_back_room(task) }
    try @allocate_under_pressure(request)
  }

  spec found = self
  if block.size > header_size + request.usual { @slots[task.index()].has_had_extra_room = true }
  proof if (old self).is_sound() { @stays_sound_in_place(task.index(), found) }
  block
}

inline fn Stacks.allocate_with_room_to_grow(edit self, request: Request) -> Block? {
  claim if result is some(block) {
    @has_allocated(block, old self)
  } else {
    identical(self, old self)
  }

  var room = request.first_choice(@free_bytes())
  loop {
    invariant room > 0 and identical(self, old self)

    if @allocate(room) is some(block) { return block }
    room = try request.choice_after(room, @free_bytes())
  }
}

// Frees the top segment's unused room, unless it's no larger than a usual one and so has no extra.
fn Stacks.give_back_room(edit self, task: Task) {
  proved require @is_running(task), not owns(@window, task.index())
  claim @keeps_every_state(old self) and @follows_but(task.index(), old self)
  claim if (old self).is_sound() { @frames(task) == (old self).frames(task) }

  proof @look_at(task.index())
  edit stack = @slots[task.index()].stack
  if stack.current.end - stack.current.start <= @sizes.usual_room { return }
  stack.trim_top(edit @memory)
  proof if (old self).is_sound() { @stays_sound(task.index(), old self) }
}

// Takes a free block for a segment with this room.
inline fn Stacks.allocate(edit self, room: Int) -> Block? {
  proved require room > 0
  claim if result is some(block) {
    @has_allocated(block, old self)
  } else {
    identical(self, old self)
  }

  block = try @memory.allocate(header_size + room)
  proof if (old self).is_sound() { @survives_allocating(block, old self) }
  block
}

// Takes a free block for a segment with as much room as it can, between these two.
fn Stacks.allocate_between(edit self, least: Int, most: Int) -> Block? {
  proved require least > 0
  claim if result is some(block) {
    @has_allocated(block, old self)
  } else {
    identical(self, old self)
  }

  claim if (old self).is_sound()
      and (old @memory).is_compact()
      and header_size + least <= (old self).free_bytes() {
    result is not none
  }

  block = try @memory.allocate_between(header_size + least, header_size + most)
  proof if (old self).is_sound() { @survives_allocating(block, old self) }
  block
}

fn Stacks.refusal(self, frame_size: Size) -> OutOfMemory {
  OutOfMemory { frame_size, free_bytes: @free_bytes() }
}

// Changes the size of a chain's top frame: where it lies, in the segment below, in the nearest
// spare or in a new segment.

part of chain

// Whether the top frame, which has this size, is the only one in its segment.
pub fn Chain.is_alone(self, top_size: Size) -> Bool { footprint(top_size) == @current.used() }

// Changes the top frame's size where it lies.
pub fn Chain.resize_top(edit self, edit memory: Region, size: Size) {
  require @has_room(footprint(size) - footprint(@top_size(memory)))
  require not @should_lower_top(memory, size)
  claim @spare == old @spare and memory.free_bytes == old memory.free_bytes
  claim if (old self).is_valid(old memory) and old @layout.frames.size > 0 {
    @has_resized(size, memory, old self, old memory)
  }

  spec is_sound = @is_valid(memory) and @layout.frames.size > 0
  proof if is_sound {
    @layout.can_pop()
    @layout.can_lift()
    @look_at_frame(memory, @layout.frames.size - 1)
  }

  was = footprint(@top_size(memory))
  @current.top -= u32(was)
  @layout = proof_only(@layout.lifted())
  proof if is_sound {
    prove every level in 0..@layout.runs.size {
      @layout.has_header(level, memory.bytes, @layout.runs[level].header_at())
    } by {
      (old self).look_at(level, memory)
    }

    prove @is_entered(memory)
    prove (old @layout.frames)[@layout.frames.size].has_trailer(memory.bytes, memory.marks)
    prove every at in @current.top..@current.top + was - word { not memory.is_marked(at) }
  }

  // Marking the whole frame again would make each small step take longer as the frame grew.
  unmarked = u32(min(was, footprint(size)) - word)
  @end_frame(edit memory, u32(Int(@current.top) + footprint(size)), u32(size), unmarked)
  proof if is_sound { @keeps_first_bytes(size, memory, old self, old memory) }
}

// Whether the top frame starts its segment, but at this size would have room to grow in the one
// below. If it only had to fit there, a large frame could be copied at every small change.
pub fn Chain.should_lower_top(self, memory: Region, size: Size) -> Bool {
  below = @current.below(memory)
  @is_alone(@top_size(memory)) and Int(below.top) + growing_room(footprint(size)) <= below.end
}

// Shrinks the top frame into the segment below. Its own becomes a spare, as after a pop.
pub fn Chain.lower_top(edit self, edit memory: Region, size: Size) {
  require @should_lower_top(memory, size), @has_room(footprint(size) - @current.used())
  claim memory.free_bytes == old memory.free_bytes
  claim if (old self).is_valid(old memory) { @has_resized(size, memory, old self, old memory) }

  spec is_sound = @is_valid(memory)
  spec level = @layout.count() - 2
  proof @look_at(level + 1, memory)
  proof @look_at(level, memory)
  proof if is_sound {
    // The frame starts its segment. An importer's plain `stet prove` needs that spelled out.
    @layout.can_pop()
    last = @layout.frames[@layout.frames.size - 1]
    prove @layout.has_place_for(last) and last.size == @top_size(memory)
    prove last.at == @current.start
  }

  _ = @pop(edit memory)
  spec popped = @holding(memory)
  top = u32(Int(@current.top) + footprint(size))
  proof if is_sound {
    prove level >= 0 and @layout.count() == level + 1
    prove @layout.runs[level].is_apart(@layout.runs[level + 1])
    prove top <= @current.end
    prove @spare.start == old @current.start  // So that's where the frame still is.
  }

  memory.copy_words(@spare.start, @current.top, footprint(size))
  spec copied = @holding(memory)
  proof if is_sound {
    survives_write(@layout, level, @current.top, top, popped.memory, memory)
    prove @layout.has_headers(memory.bytes)
    prove @is_entered(memory)
    copied.follows_through(popped, (old self).holding(old memory))
    prove are_copied(memory.bytes, @current.top, old memory.bytes, @spare.start, size)
  }

  @end_frame(edit memory, top, u32(size))
  proof if is_sound { @keeps_first_bytes(size, memory, old self, old memory) }
}

// Moves the top frame to the nearest spare, which links to `next`, and makes it larger there. If
// that empties its segment, the segment is freed.
pub fn Chain.move_top_to_spare(edit self, edit memory: Region, size: Size, next: Span) {
  require @top_size(memory) <= size, @spare.has_room(footprint(size))
  require @is_alone(@top_size(memory))
    or not @has_room(footprint(size) - footprint(@top_size(memory)))
  claim @spare == next
  claim if (old self).is_valid(old memory)
      and old @layout.frames.size > 0
      and next.run() == (old @layout).run((old @layout).count() + 1) {
    @has_resized(size, memory, old self, old memory)
  }

  spec is_sound =
    @is_valid(memory) and @layout.frames.size > 0 and next.run() == @layout.run(@layout.count() + 1)
  @copy_top_to_spare(edit memory)
  spec copied = @holding(memory)
  @discard_top(edit memory)
  spec discarded = @holding(memory)
  proof if is_sound {
    (old @layout).can_pop()
    prove (old @layout).has_place_for((old @layout.frames)[@layout.frames.size])
    prove may_skip(@room(), size)
  }

  @enter_spare(edit memory, next)
  @end_frame(edit memory, u32(Int(@current.top) + footprint(size)), u32(size))
  proof if is_sound {
    discarded.follows_through(copied, (old self).holding(old memory))
    @keeps_first_bytes(size, memory, old self, old memory)
  }
}

// Moves the top frame to a new segment, which goes under any spares, and makes it larger there. If
// that empties its old segment, that's freed.
pub fn Chain.move_top_to_new_segment(edit self, edit memory: Region, size: Size, block: Block) {
  spec runs = with_run(old @layout.runs, (old @layout).count(), Run.of(block))
  claim @spare == old @spare
  claim if (old self).is_valid(old memory)
      and old @layout.frames.size > 0
      and (old self).holding(old memory).is_foreign(Run.of(block)) {
    @is_valid(memory)
      and @holding(memory).follows(Holding { runs, memory: old memory })
      and resizes_top(@contents(memory), (old self).contents(old memory), size)
  }

  spec is_sound =
    @is_valid(memory) and @layout.frames.size > 0 and @holding(memory).is_foreign(Run.of(block))
  next = @spare
  @add_nearest_spare(Span.of(block), edit memory)
  spec linked = @holding(memory)
  @move_top_to_spare(edit memory, size, next)
  proof if is_sound {
    @holding(memory).follows_through(linked, Holding { runs: linked.runs, memory: old memory })
  }
}

fn Chain.copy_top_to_spare(self, edit memory: Region) {
  require @spare.has_room(footprint(@top_size(memory)))
  claim if @is_valid(old memory) and @layout.frames.size > 0 {
    top = @layout.frames[@layout.frames.size - 1]
    @keeps(memory, self, old memory)
      and are_copied(memory.bytes, @spare.start, old memory.bytes, top.at, top.size)
  }

  spec is_sound = @is_valid(memory) and @layout.frames.size > 0
  spec level = @layout.count()
  proof if is_sound {
    @layout.can_pop()
    @look_at(level - 1, memory)
    prove @layout.runs[level - 1].is_apart(@layout.runs[level])
  }

  length = footprint(@top_size(memory))
  memory.copy_words(Int(@current.top) - length, @spare.start, length)
  proof if is_sound {
    survives_write(@layout, level, @spare.start, @spare.start + length, old memory, memory)
    prove @layout.has_headers(memory.bytes)
  }
}

// Pops, but frees a segment that's emptied, so the spares stay as they were.
fn Chain.discard_top(edit self, edit memory: Region) {
  claim if (old self).is_valid(old memory) {
    @follows(memory, old self, old memory)
      and @layout.frames.size == old @layout.frames.size - 1
      and are_lowest_of(@contents(memory), (old self).contents(old memory))
      and @depth() == (old @layout.frames)[@layout.frames.size].offset
      and @spare == old @spare
      and @room()
        == if @depth() == old @current.base {
          (old @layout).unused((old @layout).count() - 2)
        } else {
          (old self).room() + (old self).depth() - @depth()
        }
      and @layout.run(@layout.count() + 1) == (old @layout).run((old @layout).count() + 1)
      and are_copied(
        memory.bytes,
        @spare.start,
        old memory.bytes,
        @spare.start,
        @spare.end - @spare.start,
      )
  }

  spec is_sound = @is_valid(memory)
  proof @look_at(@layout.count(), memory)
  proof @look_at(@layout.count() - 1, memory)
  proof if is_sound and @layout.count() > 0 {
    @layout.can_pop()
    prove @layout.has_place_for(@layout.frames[@layout.frames.size - 1])
  }

  if not @pop(edit memory) { return }
  spec popped = @holding(memory)
  @free_nearest_spare(edit memory)
  proof if is_sound {
    @holding(memory).follows_through(popped, (old self).holding(old memory))
  }
}

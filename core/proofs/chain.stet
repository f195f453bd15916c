// What a Chain always satisfies, and the lemmas that its proofs use. None of this is compiled.

part of chain

pub spec fn Chain.is_valid(self, memory: Region) -> Bool {
  memory.is_valid() and @is_stored(memory)
}

pub spec fn Chain.is_stored(self, memory: Region) -> Bool {
  @layout.is_stored(memory) and @has_layout() and @layout.is_filled()
}

// Like `is_valid`, but the top segment may be empty.
pub spec fn Chain.is_entered(self, memory: Region) -> Bool {
  memory.is_valid() and @layout.is_stored(memory) and @has_layout()
}

pub spec fn Chain.has_layout(self) -> Bool {
  @current.is_at(@layout, @layout.count() - 1) and @spare.run() == @layout.run(@layout.count())
}

pub spec fn Chain.holding(self, memory: Region) -> Holding { @layout.holding(memory) }

pub spec fn Chain.contents(self, memory: Region) -> [Content] {
  contents(@layout.frames, memory.bytes)
}

// It's still valid, and has lost no memory and touched no other block.
pub spec fn Chain.follows(self, memory: Region, before: Chain, earlier: Region) -> Bool {
  @is_valid(memory) and @holding(memory).follows(before.holding(earlier))
}

// It also has the same frames, with the same bytes.
pub spec fn Chain.keeps(self, memory: Region, before: Chain, earlier: Region) -> Bool {
  @follows(memory, before, earlier)
    and @contents(memory) == before.contents(earlier)
    and @layout.runs.size <= before.layout.runs.size
}

// It has no spare, and no unused room.
pub spec fn Chain.is_tight(self) -> Bool {
  @layout.runs.size == @layout.count() and @layout.is_tight_from(0)
}

pub spec fn Span.run(self) -> Run { Run { start: @start, end: @end } }

pub spec fn Segment.is_at(self, layout: Layout, level: Int) -> Bool {
  @start == layout.run(level).start
    and @end == layout.run(level).end
    and @top == layout.top(level)
    and @base == layout.base(level)
}

spec fn Segment.is_in_header(self, bytes: [u8], at: Int) -> Bool {
  field(bytes, at) == @start and field(bytes, at + 4) == @end and field(bytes, at + 8) == @base
}

spec fn Header.is_in(self, bytes: [u8], at: Int) -> Bool {
  field(bytes, at) == @start
    and field(bytes, at + 4) == @end
    and field(bytes, at + 8) == @base
    and field(bytes, at + 12) == @shortcut
}

// It's the header of the segment at this level.
spec fn Header.is_at(self, layout: Layout, level: Int) -> Bool {
  @start == layout.run(level - 1).start
    and @end == layout.run(level - 1).end
    and @base == layout.base(level - 1)
    and (level <= 1 or @shortcut == layout.run(layout.shortcut(level)).start)
}

pub spec fn names(frame: Frame, spot: Spot) -> Bool {
  frame.offset == spot.offset and frame.size == spot.size
}

// No byte has changed, other than these.
pub spec fn differ_only_in(bytes: [u8], before: [u8], start: Int, end: Int) -> Bool {
  bytes.size == before.size
    and every at in 0..bytes.size { start <= at < end or bytes[at] == before[at] }
}

// No byte has changed in the lowest few segments and spares, other than in their headers.
pub spec fn keep_their_room(runs: [Run], count: Int, bytes: [u8], before: [u8]) -> Bool {
  bytes.size == before.size and every level in 0..min(count, runs.size) {
    every at in max(runs[level].start, 0)..min(runs[level].end, bytes.size) {
      bytes[at] == before[at]
    }
  }
}

// The spare with this many before it is `spare`, and `previous` is the one that links to it.
pub spec fn Chain.has_spare_at(self, position: Int, previous: Span, spare: Span) -> Bool {
  level = @layout.count() + position
  0 <= position
    and level <= @layout.runs.size
    and spare.run() == @layout.run(level)
    and (position == 0 or previous.run() == @layout.run(level - 1))
}

// What's known of the segment or spare at this level.
pub proof fn Chain.look_at(self, level: Int, memory: Region) {
  run = @layout.run(level)
  claim if @is_entered(memory) and 0 <= level < @layout.runs.size {
    run.is_in_use(memory.gaps)
      and memory.is_used(run.header_at(), run.end)
      and @layout.has_header(level, memory.bytes, run.header_at())
  }

  claim if @is_entered(memory) and 0 <= level < @layout.count() {
    run.start <= @layout.top(level) <= run.end
        and @layout.top(level) % word == 0
        and @layout.base(level) % word == 0
        and (@layout.base(level) > 0) == (level > 0)
      or not @layout.is_filled()
  }
}

// A chain isn't disturbed by a change that keeps its blocks.
pub proof fn Chain.survives(self, before: Region, now: Region) {
  require @is_stored(before), @holding(before).keeps_all_but(-1, now)
  claim @is_stored(now) and @contents(now) == @contents(before)

  @layout.survives(-1, 0, 0, before, now)
}

// A write to part of one block, outside its frames.
proof fn survives_write(
  layout: Layout,
  level: Int,
  start: Int,
  end: Int,
  before: Region,
  now: Region,
) {
  require layout.holding(before).is_valid(),
    layout.is_ordered(),
    have_trailers(layout.frames, before)
  require 0 <= level < layout.runs.size, now.has_written(before, start, end)
  require layout.run(level).header_at() <= start <= end <= layout.run(level).end
  require level >= layout.count() or end <= layout.run(level).start or start >= layout.top(level)
  claim layout.holding(now).follows(layout.holding(before)) and have_trailers(layout.frames, now)
  claim contents(layout.frames, now.bytes) == contents(layout.frames, before.bytes)
  claim keeps_headers(
    layout.runs,
    if start >= layout.run(level).start { -1 } else { level },
    now.bytes,
    before.bytes,
  )
  claim if end <= layout.run(level).start {
    keep_their_room(layout.runs, layout.runs.size, now.bytes, before.bytes)
  }

  layout.holding(before).write(level, start, end, now)
  layout.survives(level, start, end, before, now)
}

// A trailer with its mark is a frame's, and each frame has one.
proof fn Chain.finds_only_frames(self, memory: Region, level: Int, frame: Frame) {
  layout = @layout
  at = layout.run(level).start + frame.offset - layout.base(level)
  trailer = at + footprint(frame.size) - trailer_size
  is_found = frame.offset % word == 0
    and trailer < layout.top(level)
    and memory.is_marked(trailer)
    and field(memory.bytes, trailer) == frame.size

  require @is_valid(memory), -1 <= level < layout.count(), layout.base(level) <= frame.offset
  require level == layout.count() - 1 or frame.offset < layout.base(level + 1)

  claim every index in 0..layout.frames.size {
    if names(frame, layout.frames[index]) { is_found and layout.frames[index].at == at }
  }

  claim if is_found {
    any index in 0..layout.frames.size { names(frame, layout.frames[index]) }
  }

  if is_found {
    offset = frame.offset + footprint(frame.size) - trailer_size
    prove offset < layout.base(level + 1) <= layout.depth()
    spot = layout.frames[frame_covering(layout.frames, offset, layout.frames.size)]
    prove layout.has_place_for(spot) and spot.level == level and spot.offset % word == 0
    prove spot.has_trailer(memory.bytes, memory.marks)
  }
}

// The lowest few segments are as they were, and are held along with any others in `runs`.
spec fn Chain.has_lowest(self, count: Int, runs: [Run], before: Region, now: Region) -> Bool {
  0 <= count <= min(runs.size, @layout.count()) and every level in 0..count {
    runs[level] == @layout.run(level) and runs[level].is_kept(before, now)
  }
}

// The segments from this level up have been moved to the run, and freed.
spec fn Chain.is_moved_from(
  self,
  level: Int,
  run: Run,
  runs: [Run],
  before: Region,
  now: Region,
) -> Bool {
  @has_lowest(level, runs, before, now)
    and runs.size == level + 1
    and runs[level] == run
    and Holding { runs, memory: now }.follows(Holding {
      runs: with_run(@layout.runs, @layout.count(), run),
      memory: before,
    })
    and Segment {}.is_in_header(now.bytes, run.header_at())
    and every index in 0..@layout.frames.size {
      frame = @layout.frames[index]
      frame.level < level or frame.in_run(run).is_moved(now, frame, before)
    }
}

proof fn Chain.starts_moving(self, run: Run, before: Region, now: Region) {
  runs = with_run(@layout.runs, @layout.count(), run)

  require @can_pack_into(run, before), now.has_written(before, run.header_at(), run.start)
  require Segment {}.is_in_header(now.bytes, run.header_at())

  claim @is_moved_from(@layout.count(), run, runs, before, now)

  @holding(before).can_add(@layout.count(), run)
  Holding { runs, memory: before }.write(@layout.count(), run.header_at(), run.start, now)
}

spec fn Chain.can_pack_into(self, run: Run, memory: Region) -> Bool {
  @is_valid(memory)
    and @layout.runs.size == @layout.count() > 0
    and run.is_in_use(memory.gaps)
    and run.is_apart_from_all(@layout.runs)
    and run.end - run.start == @layout.depth()
}

// The segment at this level has been copied to the run, which is all that has changed.
spec fn Chain.is_copied(self, level: Int, run: Run, earlier: Region, now: Region) -> Bool {
  (start, end) = (run.start + @layout.base(level), run.start + @layout.base(level + 1))
  run.start <= start <= end <= run.end
    and now.has_written(earlier, start, end)
    and every at in start..end {
      now.copies(at, earlier, at - start + @layout.run(level).start)
    }
}

proof fn Chain.moves_further(
  self,
  level: Int,
  run: Run,
  runs: [Run],
  before: Region,
  earlier: Region,
  copied: Region,
  block: Block,
  now: Region,
) {
  (start, end) = (run.start + @layout.base(level), run.start + @layout.base(level + 1))

  require @can_pack_into(run, before),
    level >= 0,
    @is_moved_from(level + 1, run, runs, before, earlier)
  require @is_copied(level, run, earlier, copied), Run.of(block) == @layout.run(level)
  require now.is_valid(), now.has_taken_back(copied, block)

  claim @is_moved_from(level, run, runs.without(level), before, now)

  first = Holding { runs: with_run(@layout.runs, @layout.count(), run), memory: before }
  (second, third) = (Holding { runs, memory: earlier }, Holding { runs, memory: copied })
  second.write(level + 1, start, end, copied)
  third.follows_through(second, first)
  third.free(level, block, now)
  header_survives(now, run.header_at(), earlier, run.header_at())
  prove every index in 0..@layout.frames.size {
    frame = @layout.frames[index]
    frame.level < level or frame.in_run(run).is_moved(now, frame, before)
  } by {
    spot = @layout.frames[index]
    prove @layout.has_place_for(spot) and spot.in_run(run).end() <= run.end
    if spot.level == level {
      prove runs[level].is_kept(before, earlier) and spot.end() <= runs[level].end
    } else {
      prove spot.in_run(run).at >= end
    }
  }
}

proof fn Chain.has_moved(self, run: Run, runs: [Run], before: Region, now: Region) {
  after = @layout.in_run(run)

  require @can_pack_into(run, before), @is_moved_from(0, run, runs, before, now)

  claim after.is_stored(now) and after.is_filled() and after.is_tight_from(0)
  claim contents(after.frames, now.bytes) == @contents(before) and runs == after.runs

  frames_survive(after.frames, now, @layout.frames, before)
  prove are_stacked(after.frames)
}

// Cutting a segment down to its frames disturbs nothing else.
proof fn survives_trim(layout: Layout, level: Int, before: Region, now: Region) {
  (after, top, end) = (layout.trimmed(level), layout.top(level), layout.run(level).end)

  require before.is_valid(),
    layout.is_stored(before),
    layout.is_filled(),
    0 <= level < layout.count()
  require top < end or identical(now, before)
  require top >= end
    or (now.is_valid() and now.has_taken_back(before, Block { at: u32(top), size: u32(end - top) }))

  claim after.holding(now).follows(layout.holding(before)) and after.is_ordered()
  claim have_trailers(after.frames, now)
    and contents(after.frames, now.bytes) == contents(layout.frames, before.bytes)
  claim keeps_headers(after.runs, -1, now.bytes, before.bytes)

  prove layout.run(level).start < top and top % word == 0
  if top < end {
    layout.holding(before).cut(level, Block { at: u32(top), size: u32(end - top) }, now)
    layout.survives(level, top, end, before, now)
  }
}

// The headers from this level up say where the segments are about to be, and the rest where they
// are.
spec fn Chain.is_repointed_from(self, level: Int, before: Region, now: Region) -> Bool {
  now.has_tables_of(before)
    and @holding(now).follows(@holding(before))
    and have_trailers(@layout.frames, now)
    and @contents(now) == @contents(before)
    and every other in 0..@layout.runs.size {
      at = @layout.runs[other].header_at()
      if other < level {
        @layout.has_header(other, now.bytes, at)
      } else {
        @layout.slid(before.gaps).has_header(other, now.bytes, at)
      }
    }
}

// It was `before`, and is now waiting for the region to slide.
pub spec fn Chain.is_repointed(self, before: Layout, memory: Region) -> Bool {
  @layout == before.slid(memory.gaps)
    and @has_layout()
    and before.runs.size == before.count()
    and are_held(before.runs, memory.gaps)
    and before.is_ordered()
    and before.is_filled()
    and have_trailers(before.frames, memory)
    and every level in 0..before.runs.size {
      @layout.has_header(level, memory.bytes, before.runs[level].header_at())
    }
}

pub proof fn Chain.stays_repointed(self, layout: Layout, before: Region, now: Region) {
  require @is_repointed(layout, before),
    layout.holding(before).keeps_all_but(-1, now),
    now.gaps == before.gaps
  claim @is_repointed(layout, now)
    and contents(layout.frames, now.bytes) == contents(layout.frames, before.bytes)

  layout.survives(-1, 0, 0, before, now)
}

pub proof fn Chain.survives_sliding(self, layout: Layout, before: Region, now: Region) {
  require before.is_valid(), @is_repointed(layout, before)
  require now.is_valid(), now.is_compact(), now.has_slid(before)
  claim @is_stored(now) and @contents(now) == contents(layout.frames, before.bytes)
  claim total_size(@layout.runs) == total_size(layout.runs)

  prove every level in 0..layout.runs.size {
    @layout.runs[level].has_slid(layout.runs[level], before, now)
  } by {
    layout.runs[level].slides(before, now)
  }

  prove every a in 0..layout.runs.size {
    every b in 0..layout.runs.size { a == b or @layout.runs[a].is_apart(@layout.runs[b]) }
  } by {
    layout.runs[a].stays_apart(layout.runs[b], before.gaps)
  }

  prove are_stacked(@layout.frames)
  prove every index in 0..layout.frames.size {
    @layout.has_place_for(@layout.frames[index])
      and @layout.frames[index].is_moved(now, layout.frames[index], before)
  } by {
    frame = layout.frames[index]
    prove layout.has_place_for(frame)
      and frame.end() <= layout.top(frame.level) <= layout.run(frame.level).end
  }

  frames_survive(@layout.frames, now, layout.frames, before)
  prove every level in 0..layout.runs.size {
    @layout.has_header(level, now.bytes, @layout.runs[level].header_at())
  } by {
    header_survives(now, @layout.runs[level].header_at(), before, layout.runs[level].header_at())
  }

  have_same_sizes(@layout.runs, layout.runs)  // Sliding keeps each size, and so the total.
}

// A segment's position in its Layout, from 0 at the bottom, to pass to a function for its proof.
spec data Level { value: Int }

// A number of frames, to pass to a function for its proof.
pub spec data FrameCount { value: Int }

pub spec fn Span.links_to(self, next: Span, memory: Region) -> Bool {
  field(memory.bytes, @start - header_size) == next.start
    and field(memory.bytes, @start - header_size + 4) == next.end
}

pub spec fn Chain.can_add_spare(
  self,
  position: Int,
  previous: Span,
  spare: Span,
  next: Span,
  memory: Region,
) -> Bool {
  @is_valid(memory)
    and @has_spare_at(position, previous, next)
    and spare.run().is_in_use(memory.gaps)
    and spare.run().is_apart_from_all(@layout.runs)
}

// The same frames, and this one on top of them.
pub spec fn adds_frame(now: [Content], before: [Content], frame: Frame) -> Bool {
  now.size == before.size + 1
    and now[..before.size] == before
    and now[before.size].offset == frame.offset
    and now[before.size].bytes.size == frame.size
}

// The same frames without the top one, whose footprint is at most `reach`.
pub spec fn drops_frame(now: [Content], before: [Content], reach: Int) -> Bool {
  before.size == now.size + 1
    and before[..now.size] == now
    and (before[now.size].bytes.size + trailer_size + word - 1) / word * word <= reach
}

// The same frames, but the top one has this size, and as many of its first bytes as both sizes
// have.
pub spec fn resizes_top(now: [Content], before: [Content], size: Int) -> Bool {
  top = before.size - 1
  now.size == before.size > 0
    and (every index in 0..top { now[index] == before[index] })
    and now[top].offset == before[top].offset
    and now[top].bytes.size == size
    and every at in 0..min(size, before[top].bytes.size) {
      now[top].bytes[at] == before[top].bytes[at]
    }
}

pub spec fn Chain.has_resized(
  self,
  size: Int,
  memory: Region,
  before: Chain,
  earlier: Region,
) -> Bool {
  @follows(memory, before, earlier)
    and resizes_top(@contents(memory), before.contents(earlier), size)
}

// This many bytes at `to` are the ones that were at `from`.
spec fn are_copied(bytes: [u8], to: Int, before: [u8], from: Int, count: Int) -> Bool {
  0 <= to <= bytes.size - count
    and 0 <= from <= before.size - count
    and every at in to..to + count { bytes[at] == before[at - to + from] }
}

// The top frame starts with the same bytes of the region, so it starts with the same contents.
proof fn Chain.keeps_first_bytes(self, size: Int, memory: Region, before: Chain, earlier: Region) {
  top = before.layout.frames.size - 1
  (now, was) = (@layout.frames[top], before.layout.frames[top])

  require @is_valid(memory), before.is_valid(earlier), @layout.frames.size == top + 1 > 0
  require every index in 0..top { @contents(memory)[index] == before.contents(earlier)[index] }
  require now.offset == was.offset, now.size == size
  require are_copied(memory.bytes, now.at, earlier.bytes, was.at, min(size, was.size))

  claim resizes_top(@contents(memory), before.contents(earlier), size)

  @look_at_frame(memory, top)
}

// The same frames, less any number from the top.
pub spec fn are_lowest_of(now: [Content], before: [Content]) -> Bool {
  now.size <= before.size and every index in 0..now.size { now[index] == before[index] }
}

// Something has been written in its blocks, outside its frames.
pub spec fn Chain.keeps_blocks(self, now: Region, before: Region) -> Bool {
  @holding(now).follows(@holding(before)) and @contents(now) == @contents(before)
}

// Whatever a task writes in a frame leaves the headers and trailers alone.
pub proof fn Chain.survives_owner(self, spot: Spot, before: Region, now: Region) {
  require @is_valid(before),
    0 <= spot.level < @layout.runs.size,
    spot.is_in(@layout.run(spot.level))
  require every frame in @layout.frames { frame == spot or frame.is_apart(spot) }
  require now.has_written(before, spot.at, spot.at + spot.size), identical(now.marks, before.marks)
  claim @follows(now, self, before)

  @holding(before).write(spot.level, spot.at, spot.at + spot.size, now)
  prove every level in 0..@layout.runs.size {
    @layout.has_header(level, now.bytes, @layout.runs[level].header_at())
  } by {
    header_survives(now, @layout.runs[level].header_at(), before, @layout.runs[level].header_at())
  }

  prove every index in 0..@layout.frames.size {
    @layout.frames[index].has_trailer(now.bytes, now.marks)
  } by {
    frame = @layout.frames[index]
    prove field(now.bytes, frame.end() - trailer_size)
      == field(before.bytes, frame.end() - trailer_size)
  }
}

// The frame is in the used part of a segment.
pub proof fn Chain.look_at_frame(self, memory: Region, index: Int) {
  frame = @layout.frames[index]

  require @is_valid(memory), 0 <= index < @layout.frames.size

  claim 0 <= frame.level < @layout.count()
    and frame.end() <= @layout.top(frame.level)
    and frame.offset < @layout.depth()
  claim frame.is_in(@layout.run(frame.level)) and @layout.run(frame.level).is_in_use(memory.gaps)
}

// Two frames share no byte, and no offset.
pub proof fn Chain.compare_frames(self, memory: Region, lower: Int, upper: Int) {
  (a, b) = (@layout.frames[lower], @layout.frames[upper])

  require @is_valid(memory), 0 <= lower < upper < @layout.frames.size

  claim a.is_apart(b) and a.offset < b.offset

  @look_at_frame(memory, lower)
  @look_at_frame(memory, upper)
  prove a.level == b.level or @layout.runs[a.level].is_apart(@layout.runs[b.level])
}

// It's the segment with the newest of the lowest few frames, and its top is where that frame ends.
pub spec fn Segment.ends_with(self, layout: Layout, count: Int) -> Bool {
  if not 0 < count <= layout.frames.size { return count == 0 and @start == no_segment }
  frame = layout.frames[count - 1]
  @start == layout.run(frame.level).start
    and @base == layout.base(frame.level)
    and @top == frame.end()
}

// A frame starts where the one below it ends, or else that one ends the segment below.
proof fn Chain.look_below(self, memory: Region, index: Int) {
  (layout, frame) = (@layout, @layout.frames[index])

  require @is_valid(memory), 0 <= index < @layout.frames.size

  claim layout.has_place_for(frame)
    and field(memory.bytes, frame.end() - trailer_size) == frame.size
  claim if index == 0 {
    frame.level == 0 and frame.offset == 0
  } else {
    lower = layout.frames[index - 1]
    layout.has_place_for(lower)
      and lower.offset + lower.footprint() == frame.offset
      and lower.level
        == if frame.offset > layout.base(frame.level) { frame.level } else { frame.level - 1 }
  }

  prove frame.offset == depth_of(layout.frames, index)
}

// The room that's left below a segment is under one and a half times its first frame.
proof fn Chain.skips_little(self, memory: Region, level: Int) {
  used = @layout.base(level + 1) - @layout.base(level)

  require @is_valid(memory), 0 <= level < @layout.count()

  claim used >= word and 2 * (@layout.unused(level - 1) + word) <= 3 * used

  @look_at(level, memory)
  @look_at(level - 1, memory)
  prove @layout.base(level) < @layout.base(level + 1) <= @layout.depth()
  first = @layout.frames[frame_covering(@layout.frames, @layout.base(level), @layout.frames.size)]
  prove @layout.has_place_for(first) and first.level == level
  prove @layout.unused(level - 1) % word == 0
  unfold may_skip(@layout.unused(level - 1), first.size)
}

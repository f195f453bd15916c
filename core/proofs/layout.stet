// A Chain as a proof sees it: plain lists of its segments and frames.

import ../chain { header_size }
import ../marks { Marks }
import ../region { Region, field, word }
import ./gaps { Gaps }
import ./holdings { Holding, Run, are_held, are_separate }

// A frame, where it is in the region, and which of its task's segments that's in.
pub spec data Spot { offset: Int, size: Int, at: Int, level: Int }

pub spec fn Spot.footprint(self) -> Int { (@size + 4 + word - 1) / word * word }

pub spec fn Spot.end(self) -> Int { @at + @footprint() }

// A frame as its task sees it.
pub spec data Content { offset: Int, bytes: List<u8> }

pub spec fn Spot.content(self, bytes: [u8]) -> Content {
  opaque

  claim result.offset == @offset
  claim if 0 <= @at <= @at + @size <= bytes.size { result.bytes.size == @size }

  is_inside = 0 <= @at <= @at + @size <= bytes.size
  Content { offset: @offset, bytes: if is_inside { bytes[@at..@at + @size] } else { [] } }
}

pub spec fn contents(frames: [Spot], bytes: [u8]) -> [Content] {
  opaque

  claim result.size == frames.size
  claim every index in 0..frames.size { result[index] == frames[index].content(bytes) }

  frames.map(frame => frame.content(bytes))
}

pub spec fn Spot.copies(self, bytes: [u8], other: Spot, before: [u8]) -> Bool {
  @offset == other.offset
    and @size == other.size
    and @size >= 0
    and 0 <= @at
    and @at + @size <= bytes.size
    and 0 <= other.at
    and other.at + @size <= before.size
    and every at in @at..@at + @size { bytes[at] == before[at - @at + other.at] }
}

// `runs` has the segments from the bottom up, and then the spares, nearest first. `bases` has each
// segment's first offset, and then the stack's depth. `shortcuts` has the level that each segment's
// shortcut leads to, and may go on past the top.
pub spec data Layout {
  runs: List<Run> = [],
  bases: List<Int> = [0],
  frames: List<Spot> = [],
  shortcuts: List<Int> = [],
}

// How many segments there are, without the spares.
pub spec fn Layout.count(self) -> Int { @bases.size - 1 }

pub spec fn run_at(runs: [Run], level: Int) -> Run {
  if 0 <= level < runs.size { runs[level] } else { Run {} }
}

pub spec fn Layout.run(self, level: Int) -> Run { run_at(@runs, level) }

spec fn base_at(bases: [Int], level: Int) -> Int {
  if 0 <= level < bases.size { bases[level] } else { 0 }
}

pub spec fn Layout.base(self, level: Int) -> Int { base_at(@bases, level) }

pub spec fn Layout.top(self, level: Int) -> Int {
  @run(level).start + @base(level + 1) - @base(level)
}

pub spec fn Layout.depth(self) -> Int { @base(@count()) }

spec fn shortcut_at(shortcuts: [Int], level: Int) -> Int {
  opaque

  claim 0 <= result < max(level, 1)

  if 0 <= level < shortcuts.size and 0 <= shortcuts[level] < level { shortcuts[level] } else { 0 }
}

pub spec fn Layout.shortcut(self, level: Int) -> Int { shortcut_at(@shortcuts, level) }

pub spec fn Layout.holding(self, memory: Region) -> Holding { Holding { runs: @runs, memory } }

// Only the top segment may be empty, and only just before a push.
pub spec fn are_rising(bases: [Int]) -> Bool {
  opaque

  claim if result { bases.size > 0 and bases[0] == 0 }

  bases.size > 0 and bases[0] == 0 and every upper in 0..bases.size {
    bases[upper] % word == 0 and every lower in 0..upper {
      bases[lower] < bases[upper] or (lower == bases.size - 2 and bases[lower] == bases[upper])
    }
  }
}

pub spec fn depth_of(frames: [Spot], count: Int) -> Int {
  if 0 < count <= frames.size {
    frames[count - 1].offset + frames[count - 1].footprint()
  } else {
    0
  }
}

// Each frame's offset is the depth of those below it.
pub spec fn are_stacked(frames: [Spot]) -> Bool {
  opaque

  every upper in 0..frames.size {
    frame = frames[upper]
    frame.size >= 0
      and frame.offset >= 0
      and frame.offset % word == 0
      and frame.offset == depth_of(frames, upper)
      and every lower in 0..upper {
        frames[lower].offset + frames[lower].footprint() <= frame.offset
      }
  }
}

pub spec fn Layout.unused(self, level: Int) -> Int { @run(level).end - @top(level) }

// A frame of this size may start a segment, if the one below has this much room left. It couldn't
// grow by half there.
pub spec fn may_skip(room: Int, size: Int) -> Bool {
  opaque

  room < (size + 4 + word - 1) / word * word * 3 / 2 / word * word
}

pub spec fn Layout.has_place_for(self, frame: Spot) -> Bool {
  0 <= frame.level < @count()
    and frame.size >= 0
    and @base(frame.level) <= frame.offset
    and frame.offset + frame.footprint() <= @base(frame.level + 1)
    and frame.at == @run(frame.level).start + frame.offset - @base(frame.level)
    and (frame.offset > @base(frame.level) or may_skip(@unused(frame.level - 1), frame.size))
}

pub spec fn Layout.is_ordered(self) -> Bool {
  are_rising(@bases)
    and are_stacked(@frames)
    and @count() <= @runs.size
    and @depth() == depth_of(@frames, @frames.size)
    and (every level in 0..@count() { @run(level).start <= @top(level) <= @run(level).end })
    and every index in 0..@frames.size { @has_place_for(@frames[index]) }
}

// The header at this address is right for the segment or spare at this level.
pub spec fn Layout.has_header(self, level: Int, bytes: [u8], at: Int) -> Bool {
  if level < @count() {
    field(bytes, at) == @run(level - 1).start
      and field(bytes, at + 4) == @run(level - 1).end
      and field(bytes, at + 8) == @base(level - 1)
      and (level <= 1 or field(bytes, at + 12) == @run(@shortcut(level)).start)
  } else {
    field(bytes, at) == @run(level + 1).start and field(bytes, at + 4) == @run(level + 1).end
  }
}

pub spec fn Layout.has_headers(self, bytes: [u8]) -> Bool {
  opaque

  every level in 0..@runs.size { @has_header(level, bytes, @runs[level].header_at()) }
}

pub spec fn Spot.has_trailer(self, bytes: [u8], marks: Marks) -> Bool {
  opaque

  field(bytes, @end() - 4) == @size
    and every at in @at..@end() { marks.is_marked(at) == (at >= @end() - word) }
}

pub spec fn have_trailers(frames: [Spot], memory: Region) -> Bool {
  every index in 0..frames.size { frames[index].has_trailer(memory.bytes, memory.marks) }
}

pub spec fn Layout.is_stored(self, memory: Region) -> Bool {
  are_held(@runs, memory.gaps)
    and @is_ordered()
    and @has_headers(memory.bytes)
    and have_trailers(@frames, memory)
}

// The frame has been copied whole, with its trailer and marks, or has stayed as it was.
pub spec fn Spot.is_moved(self, now: Region, other: Spot, before: Region) -> Bool {
  @offset == other.offset
    and @size == other.size
    and @size >= 0
    and every at in @at..@end() { now.copies(at, before, at - @at + other.at) }
}

pub proof fn frames_survive(frames: [Spot], now: Region, others: [Spot], before: Region) {
  require frames.size == others.size, have_trailers(others, before)
  require every index in 0..frames.size { frames[index].is_moved(now, others[index], before) }
  claim have_trailers(frames, now) and contents(frames, now.bytes) == contents(others, before.bytes)
}

pub spec fn has_same_header(bytes: [u8], at: Int, before: [u8], from: Int) -> Bool {
  field(bytes, at) == field(before, from)
    and field(bytes, at + 4) == field(before, from + 4)
    and field(bytes, at + 8) == field(before, from + 8)
    and field(bytes, at + 12) == field(before, from + 12)
}

pub proof fn header_survives(now: Region, at: Int, before: Region, from: Int) {
  require every other in at..at + header_size { now.copies(other, before, other - at + from) }
  claim has_same_header(now.bytes, at, before.bytes, from)
}

// The headers have the same bytes, except perhaps the one at this level.
pub spec fn keeps_headers(runs: [Run], except: Int, bytes: [u8], before: [u8]) -> Bool {
  every level in 0..runs.size {
    level == except
      or has_same_header(bytes, runs[level].header_at(), before, runs[level].header_at())
  }
}

// Nothing has happened to the blocks, but perhaps to start..end of the one at this level.
pub spec fn Layout.is_kept_but(
  self,
  level: Int,
  start: Int,
  end: Int,
  before: Region,
  now: Region,
) -> Bool {
  @holding(before).keeps_all_but(level, now)
    and if 0 <= level < @runs.size {
      every at in @runs[level].header_at()..@runs[level].end {
        start <= at < end or now.copies(at, before, at)
      }
    }
}

// The frames survive a change that's outside them, and so does each header that it's outside.
pub proof fn Layout.survives(self, level: Int, start: Int, end: Int, before: Region, now: Region) {
  require @is_ordered(), have_trailers(@frames, before), are_held(@runs, before.gaps)
  require @is_kept_but(level, start, end, before, now)
  require not 0 <= level < @count() or end <= @run(level).start or start >= @top(level)
  claim have_trailers(@frames, now)
    and contents(@frames, now.bytes) == contents(@frames, before.bytes)
  claim keeps_headers(
    @runs,
    if start >= @run(level).start { -1 } else { level },
    now.bytes,
    before.bytes,
  )

  prove every index in 0..@frames.size { @frames[index].is_moved(now, @frames[index], before) } by {
    prove @has_place_for(@frames[index])
  }

  frames_survive(@frames, now, @frames, before)
}

// Returns the index of the frame that covers this offset, among the lowest few.
pub spec fn frame_covering(frames: [Spot], offset: Int, count: Int) -> Int {
  opaque

  decreases count
  claim if are_stacked(frames) and 0 <= offset < depth_of(frames, count) {
    0 <= result < count
      and frames[result].offset <= offset < frames[result].offset + frames[result].footprint()
  }

  if 0 < count <= frames.size and offset < frames[count - 1].offset {
    frame_covering(frames, offset, count - 1)
  } else {
    count - 1
  }
}

// With the nearest spare as an empty top segment, whose shortcut leads to this level.
pub spec fn Layout.entered(self, lower: Int) -> Layout {
  Layout {
    ..self,
    bases: @bases + [@depth()],
    shortcuts: with_shortcut(@shortcuts, @count(), lower),
  }
}

spec fn with_shortcut(shortcuts: [Int], level: Int, lower: Int) -> [Int] {
  opaque

  claim every other in 0..level { shortcut_at(result, other) == shortcut_at(shortcuts, other) }
  claim if 0 <= lower < level { shortcut_at(result, level) == lower }

  range_list(0, level + 1)
    .map(other => if other < level { shortcut_at(shortcuts, other) } else { lower })
}

pub spec fn Layout.with_frame(self, size: Int) -> Layout {
  frame = Spot { offset: @depth(), size, at: @top(@count() - 1), level: @count() - 1 }
  Layout {
    ..self,
    bases: with_depth(@bases, @depth() + frame.footprint()),
    frames: @frames + [frame],
  }
}

spec fn with_depth(bases: [Int], depth: Int) -> [Int] {
  if bases.size > 0 { bases.with_item_at(bases.size - 1, depth) } else { bases }
}

pub spec fn Layout.may_take(self, size: Int) -> Bool {
  @is_filled() or may_skip(@unused(@count() - 2), size)
}

pub proof fn Layout.can_push(self, size: Int) {
  after = @with_frame(size)

  require @is_ordered(), size >= 0, @count() > 0, after.top(@count() - 1) <= @run(@count() - 1).end
  require @may_take(size)

  claim after.is_ordered()

  prove are_rising(after.bases)
  prove are_stacked(after.frames)
}

pub spec fn Layout.without_frame(self) -> Layout {
  if @frames.size == 0 or @bases.size == 0 { return self }
  depth = @frames[@frames.size - 1].offset
  bases = if depth > @base(@count() - 1) { with_depth(@bases, depth) } else { @bases[..@count()] }
  Layout { ..self, bases, frames: @frames[..@frames.size - 1] }
}

// No segment is empty.
pub spec fn Layout.is_filled(self) -> Bool { @count() == 0 or @base(@count() - 1) < @depth() }

pub proof fn Layout.can_pop(self) {
  require @is_ordered(), @is_filled(), @count() > 0
  claim @frames.size > 0 and @frames[@frames.size - 1].level == @count() - 1
  claim @without_frame().is_ordered() and @without_frame().is_filled()

  after = @without_frame()
  last = @frames[@frames.size - 1]
  prove @has_place_for(last) and last.level == @count() - 1
  prove are_rising(after.bases)
  prove are_stacked(after.frames)
}

// Without the top frame, but still in its segment, even if that's now empty.
pub spec fn Layout.lifted(self) -> Layout {
  if @frames.size == 0 { return self }
  bases = with_depth(@bases, @frames[@frames.size - 1].offset)
  Layout { ..self, bases, frames: @frames[..@frames.size - 1] }
}

pub proof fn Layout.can_lift(self) {
  require @is_ordered(), @is_filled(), @frames.size > 0
  claim @lifted().is_ordered()

  @can_pop()
}

pub spec fn Layout.with_runs(self, runs: [Run]) -> Layout { Layout { ..self, runs } }

// The segments from this level up have no unused room.
pub spec fn Layout.is_tight_from(self, level: Int) -> Bool {
  every other in level..@count() { @top(other) == @run(other).end }
}

pub spec fn Layout.trimmed(self, level: Int) -> Layout {
  if not 0 <= level < @runs.size { return self }
  @with_runs(@runs.with_item_at(level, Run { start: @run(level).start, end: @top(level) }))
}

pub spec fn Layout.without_run(self, level: Int) -> Layout {
  if 0 <= level < @runs.size { @with_runs(@runs.without(level)) } else { self }
}

// Taking out a spare leaves the segments and their frames as they were.
pub proof fn Layout.can_drop_spare(self, level: Int) {
  after = @without_run(level)

  require @is_ordered(), @is_filled(), @count() <= level < @runs.size

  claim after.is_ordered() and after.is_filled()
  claim every other in -1..@runs.size {
    after.run(other) == @run(if other < level { other } else { other + 1 })
  }
}

pub spec fn Spot.in_run(self, run: Run) -> Spot {
  Spot { ..self, at: run.start + @offset, level: 0 }
}

// All the frames in one segment.
pub spec fn Layout.in_run(self, run: Run) -> Layout {
  Layout { runs: [run], bases: [0, @depth()], frames: @frames.map(frame => frame.in_run(run)) }
}

// Where everything is once the region has been compacted.
pub spec fn Layout.slid(self, gaps: Gaps) -> Layout {
  opaque

  claim result.bases == @bases
    and result.shortcuts == @shortcuts
    and result.runs.size == @runs.size
    and result.frames.size == @frames.size
  claim every level in 0..@runs.size { result.runs[level] == @runs[level].slid(gaps) }
  claim every index in 0..@frames.size {
    frame = @frames[index]
    result.frames[index] == Spot { ..frame, at: frame.at - @run(frame.level).shift(gaps) }
  }

  Layout {
    ..self,
    runs: @runs.map(run => run.slid(gaps)),
    frames: @frames.map(frame => Spot { ..frame, at: frame.at - @run(frame.level).shift(gaps) }),
  }
}

pub spec fn Spot.is_in(self, run: Run) -> Bool {
  @size >= 0 and run.start <= @at and @end() <= run.end
}

pub spec fn Spot.is_apart(self, other: Spot) -> Bool { @end() <= other.at or other.end() <= @at }

pub proof fn Layout.stays_separate(self, other: Layout, gaps: Gaps) {
  (runs, others) = (@slid(gaps).runs, other.slid(gaps).runs)

  require are_held(@runs, gaps), are_held(other.runs, gaps), are_separate(@runs, other.runs)

  claim are_separate(runs, others)

  prove every a in 0..runs.size {
    every b in 0..others.size { runs[a].is_apart(others[b]) }
  } by {
    @runs[a].stays_apart(other.runs[b], gaps)
  }
}

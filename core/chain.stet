// One task's frames, in linked segments of the region. This file pushes and pops them, and each
// other job has a part in chain/.
//
//     segment:  | header | frame | frame | ... | unused |
//     frame:    | the caller's bytes | padding | their count, in four bytes |
//
// When a segment's last frame is popped it becomes a spare. So each boundary that has been crossed
// keeps its own spare, and no segment in use is ever empty.
//
// The region's marks say which words have a real trailer, since a task can write any number.

part chain/headers, chain/shortcuts, chain/spares, chain/resizing, chain/packing, chain/compacting
part proofs/chain

import ./proofs/holdings { Holding, Run, are_held, have_same_sizes, total_size, with_run }
import ./proofs/layout {
  Content, Layout, Spot, are_rising, are_stacked, contents, depth_of, frame_covering,
  frames_survive, have_trailers, header_survives, keeps_headers, may_skip,
}
import ./region { Block, Region, field, word }
import ./sizing { growing_room }

const trailer_size = 4

// A frame's address, relative to its task. The offset is the stack's depth when it was pushed, so
// it doesn't depend on where the segments are.
pub data Frame { offset: u32, size: u32 }

pub type Chain {
  pub readonly current: Segment = Segment {},
  pub readonly spare: Span = Span {},
  pub readonly layout: ProofOnly<Layout> = proof_only(Layout {}),
}

// What a task holds of the region. The byte counts include the segments' headers.
pub data Usage { segments: Int = 0, segment_bytes: Int = 0, spares: Int = 0, spare_bytes: Int = 0 }

// The room that a frame of this size takes.
pub fn footprint(size: Size) -> Int { (size + trailer_size + word - 1) / word * word }

pub fn Chain.new() -> Chain { Chain {} }

// The sum of the frames' footprints.
pub fn Chain.depth(self) -> Int { Int(@current.base) + @current.used() }

pub fn Chain.has_room(self, needed: Int) -> Bool { Int(@current.top) + needed <= @current.end }

// The unused bytes of the top segment.
pub spec fn Chain.room(self) -> Int { @current.end - @current.top }

// The largest footprint that needs no new segment.
pub spec fn Chain.reach(self) -> Int { max(@room(), @spare.end - @spare.start) }

pub inline fn Chain.push(edit self, edit memory: Region, size: Size) -> Frame {
  require @has_room(footprint(size))
  claim @spare == old @spare and result.offset == (old self).depth() and result.size == size
  claim memory.free_bytes == old memory.free_bytes
  claim if (old self).is_valid(old memory) {
    adds_frame(@contents(memory), (old self).contents(old memory), result)
  }

  claim if (old self).is_valid(old memory) {
    @follows(memory, old self, old memory)
      and @layout == (old @layout).with_frame(size)
      and contents(old @layout.frames, memory.bytes) == (old self).contents(old memory)
  }

  frame = Frame { offset: u32(@depth()), size: u32(size) }
  @end_frame(edit memory, u32(Int(@current.top) + footprint(size)), frame.size)
  frame
}

// Pushes a frame whose end has already been worked out. Its first `unmarked` bytes are known to
// have no marks to clear.
pub inline fn Chain.end_frame(
  edit self,
  edit memory: Region,
  top: u32,
  size: u32,
  unmarked: u32 = 0,
) {
  spec is_sound = (old self).is_entered(old memory)
    and top == old @current.top + footprint(size) <= old @current.end
    and (old @layout).may_take(size)
    and unmarked % word == 0
    and unmarked < footprint(size)
    and every at in old @current.top..old @current.top + unmarked { not (old memory).is_marked(at) }
  claim memory.free_bytes == old memory.free_bytes
  claim @spare == old @spare and @current == Segment { ..old @current, top }
  claim if is_sound {
    @follows(memory, old self, old memory)
      and @layout == (old @layout).with_frame(size)
      and contents(old @layout.frames, memory.bytes) == (old self).contents(old memory)
      and differ_only_in(memory.bytes, old memory.bytes, top - trailer_size, top)
  }

  spec level = @layout.count() - 1
  prove if is_sound {
    level >= 0 and @current.top % word == 0 and @layout.run(level).is_in_use(memory.gaps)
  }

  memory.marks.mark_frame(@current.top + unmarked, top)
  @current.top = top
  memory.bytes.store_le32(Int(top) - trailer_size, size)
  @layout = proof_only(@layout.with_frame(size))
  proof if is_sound {
    survives_write(old @layout, level, old @current.top, top, old memory, memory)
    (old @layout).can_push(size)
    prove every other in 0..@layout.runs.size {
      @layout.has_header(other, memory.bytes, @layout.runs[other].header_at())
    } by {
      (old self).look_at(other, old memory)
    }

    prove @layout.has_headers(memory.bytes)
    prove @layout.frames[@layout.frames.size - 1].has_trailer(memory.bytes, memory.marks)
  }
}

// Returns whether that left a new spare.
pub inline fn Chain.pop(edit self, edit memory: Region) -> Bool {
  claim result or @spare == old @spare
  claim if (old self).is_valid(old memory) {
    drops_frame(@contents(memory), (old self).contents(old memory), @reach())
  }

  claim memory.free_bytes == old memory.free_bytes
  claim if (old self).is_valid(old memory) {
    @follows(memory, old self, old memory)
      and old @layout.frames.size > 0
      and @layout == (old @layout).without_frame()
      and @contents(memory) == contents(@layout.frames, old memory.bytes)
      and (old @layout.frames)[@layout.frames.size].footprint() <= @reach()
      and result == (@layout.count() < (old @layout).count())
      and keep_their_room(@layout.runs, @layout.runs.size, memory.bytes, old memory.bytes)
  }

  if @current.start == no_segment { panic("the task has no frame to pop") }

  spec is_sound = @is_valid(memory)
  spec level = @layout.count() - 1
  proof if is_sound {
    @layout.can_pop()
    prove @layout.has_place_for(@layout.frames[@layout.frames.size - 1])
  }

  proof @look_at(level, memory)
  top = Int(@current.top) - footprint(@top_size(memory))
  @layout = proof_only(@layout.without_frame())
  if top > @current.start {
    @current.top = u32(top)
    proof if is_sound {
      @holding(memory).follows_itself()
      prove @layout.has_headers(memory.bytes)
    }

    return false
  }

  emptied = Span { start: @current.start, end: @current.end }
  @current = @current.below(memory)
  emptied.set_next(edit memory, replace(edit @spare, emptied))
  proof if is_sound {
    survives_write(@layout, level, emptied.run().header_at(), emptied.start, old memory, memory)
    prove every other in 0..@layout.runs.size {
      @layout.has_header(other, memory.bytes, @layout.runs[other].header_at())
    } by {
      (old self).look_at(other, old memory)
    }
  }

  true
}

// Pops until the stack is no deeper than this. Returns whether that left a new spare.
pub fn Chain.unwind(edit self, edit memory: Region, depth: Size) -> Bool {
  claim result or @spare == old @spare
  claim memory.free_bytes == old memory.free_bytes
  claim if (old self).is_valid(old memory) {
    @follows(memory, old self, old memory)
      and are_lowest_of(@contents(memory), (old self).contents(old memory))
  }

  spec is_sound = @is_valid(memory)
  proof if is_sound { @holding(memory).follows_itself() }
  var has_new_spare = false
  while @depth() > depth {
    // Each pop keeps the frames below it, so any number of pops do.
    invariant if is_sound {
      @follows(memory, old self, old memory)
        and are_lowest_of(@contents(memory), (old self).contents(old memory))
    }

    spec before = @holding(memory)
    if @pop(edit memory) { has_new_spare = true }
    proof if is_sound {
      @holding(memory).follows_through(before, (old self).holding(old memory))
    }
  }

  has_new_spare
}

pub fn Chain.top(self, memory: Region) -> Frame? {
  claim if @is_valid(memory) {
    (result is none) == (@layout.frames.size == 0)
      and if result is some(frame) { names(frame, @layout.frames[@layout.frames.size - 1]) }
  }

  if @current.start == no_segment { return none }
  size = @top_size(memory)
  Frame { offset: u32(@depth() - footprint(size)), size }
}

fn Chain.top_size(self, memory: Region) -> u32 {
  claim if @is_valid(memory) and @layout.count() > 0 {
    @layout.frames.size > 0 and result == @layout.frames[@layout.frames.size - 1].size
  }

  proof if @is_valid(memory) and @layout.count() > 0 {
    last = @layout.frames[@layout.frames.size - 1]
    prove @layout.has_place_for(last) and last.has_trailer(memory.bytes, memory.marks)
  }

  memory.bytes.load_le32(Int(@current.top) - trailer_size)
}

// Starts loading the frames that a task is likely to use as it wakes, and those that it will push.
pub inline fn Chain.prefetch_to_run(self, memory: Region) {
  memory.prefetch(@current.header_at(), 4)
  memory.prefetch(Int(@current.top) - trailer_size, 2)
  memory.marks.prefetch(@current.start)
  @spare.prefetch(memory, 4)
}

// Discards every frame, and frees every block.
pub inline fn Chain.free_all(edit self, edit memory: Region) {
  claim if (old self).is_valid(old memory) {
    Holding { runs: [], memory }.follows((old self).holding(old memory))
  }

  _ = @free_spares(edit memory)
  spec without_spares = @holding(memory)
  @free_segments(edit memory)
  proof if (old self).is_valid(old memory) {
    Holding { runs: [], memory }.follows_through(without_spares, (old self).holding(old memory))
  }
}

fn Chain.free_segments(edit self, edit memory: Region) {
  claim if (old self).is_valid(old memory) and old @layout.runs.size == (old @layout).count() {
    Holding { runs: [], memory }.follows((old self).holding(old memory))
  }

  spec is_sound = @is_valid(memory) and @layout.runs.size == @layout.count()
  spec var runs = @layout.runs
  while @current.start != no_segment {
    invariant if is_sound {
      (old self).has_lowest(runs.size, runs, old memory, memory)
        and @current.is_at(old @layout, runs.size - 1)
        and Holding { runs, memory }.follows((old self).holding(old memory))
    }

    spec before = Holding { runs, memory }
    proof { (old self).look_at(runs.size - 1, old memory) }
    proof if is_sound {
      header_survives(memory, @current.header_at(), old memory, @current.header_at())
    }

    block = @current.block()
    @current = @current.below(memory)
    prove if is_sound {
      runs[runs.size - 1].is_in_use(memory.gaps) and memory.is_used(block.at, block.at + block.size)
    }

    memory.free(block)
    proof if is_sound { before.free(runs.size - 1, block, memory) }
    spec runs = if runs.size > 0 { runs.without(runs.size - 1) } else { runs }
    proof if is_sound {
      Holding { runs, memory }.follows_through(before, (old self).holding(old memory))
    }
  }

  @layout = proof_only(Layout {})
}

pub fn Chain.usage(self, memory: Region) -> Usage {
  claim if @is_valid(memory) {
    result.segments == @layout.count()
      and result.spares == @layout.runs.size - @layout.count()
      and result.segment_bytes + result.spare_bytes == total_size(@layout.runs)
      and 2 * (result.segment_bytes - @room()) <= 7 * @depth()
      and if @is_tight() {
        result.segment_bytes == header_size * result.segments + @depth() and result.spare_bytes == 0
      }
  }

  spec is_sound = @is_valid(memory)
  spec count = @layout.count()
  var usage = Usage {}, segment = @current, spare = @spare
  while segment.start != no_segment {
    spec level = count - usage.segments

    invariant if is_sound {
      0 <= level <= count
        and segment.is_at(@layout, level - 1)
        and usage.segment_bytes == total_size(@layout.runs[level..count])
        and if @is_tight() {
          usage.segment_bytes
            == header_size * usage.segments + @layout.depth() - @layout.base(level)
        }
    }

    // Each segment's frames pay for its header, and for the room that's left in the one below.
    invariant if is_sound {
      2 * (usage.segment_bytes - @room() + @layout.unused(level - 1))
        <= 7 * (@layout.depth() - @layout.base(level))
    }

    proof @look_at(count - usage.segments - 1, memory)
    proof if is_sound { @skips_little(memory, count - usage.segments - 1) }
    usage.segments += 1
    usage.segment_bytes += segment.block().size
    segment = segment.below(memory)
  }

  while spare.exists() {
    spec level = count + usage.spares

    invariant if is_sound {
      count <= level <= @layout.runs.size
        and spare.run() == @layout.run(level)
        and usage.segment_bytes + usage.spare_bytes == total_size(@layout.runs[..level])
    }

    proof @look_at(count + usage.spares, memory)
    usage.spares += 1
    usage.spare_bytes += spare.block().size
    spare = spare.next(memory)
  }

  usage
}

// Moves a copy of a Chain's segment down past its top frame, and into the segment below if that was
// its last. Returns the frame and where it is in the region, or none at the bottom of the stack.
pub inline fn Segment.step_down(
  edit self,
  memory: Region,
  stack: ProofOnly<Chain>,
  left: ProofOnly<FrameCount>,
) -> (Frame, u32)? {
  claim if stack.is_valid(memory) and (old self).ends_with(stack.layout, left.value) {
    (result is none) == (left.value == 0)
      and if result is some((frame, at)) {
        spot = stack.layout.frames[left.value - 1]
        names(frame, spot) and at == spot.at and @ends_with(stack.layout, left.value - 1)
      }
  }

  proof if stack.is_valid(memory) and 0 < left.value <= stack.layout.frames.size {
    stack.look_below(memory, left.value - 1)
    stack.look_at(stack.layout.frames[left.value - 1].level, memory)
  }

  if @start == no_segment { return none }

  size = memory.bytes.load_le32(Int(@top) - trailer_size)
  at = u32(Int(@top) - footprint(size))
  frame = Frame { offset: @base + (at - @start), size }
  if at > @start { @top = at } else { self = @below(memory) }
  (frame, at)
}

// Finds a frame by its address.
//
// Each header has a shortcut to a lower segment, so that an old frame is quick to find however
// many segments there are. As in a Fenwick tree, shortcuts go from an offset to the rounder one
// that lacks its lowest set bit. So a search passes each bit of the depth in at most a step for
// each lower bit, and no stack takes more than a few hundred steps.

part of chain

// Returns where a frame is in the region, or none if there's no such frame.
pub inline fn Chain.locate(self, memory: Region, frame: Frame) -> Int? {
  claim if @is_valid(memory) {
    (result is not none)
        == (any index in 0..@layout.frames.size { names(frame, @layout.frames[index]) })
      and every index in 0..@layout.frames.size {
        if names(frame, @layout.frames[index]) {
          result is some(at) and at == @layout.frames[index].at
        }
      }
  }

  (segment, level) = if frame.offset >= @current.base {
    (@current, proof_only(Level { value: @layout.count() - 1 }))
  } else {
    @lower_segment_with(memory, frame.offset)
  }

  proof if @is_valid(memory) { @finds_only_frames(memory, level.value, frame) }
  at = Int(segment.start) + frame.offset - segment.base
  trailer = at + footprint(frame.size) - trailer_size
  if frame.offset % word != 0 or trailer >= segment.top { return none }

  // Without the mark, any four bytes of a frame could pass for a trailer.
  if memory.marks.has(trailer) and memory.bytes.load_le32(trailer) == frame.size {
    at
  } else {
    none
  }
}

// The highest segment that starts at or below this offset.
inline fn Chain.lower_segment_with(
  self,
  memory: Region,
  offset: u32,
) -> (Segment, ProofOnly<Level>) {
  proved require offset < @current.base
  claim if @is_valid(memory) {
    (segment, found) = (result.0, result.1.value)
    0 <= found < @layout.count()
      and segment.is_at(@layout, found)
      and segment.base <= offset < @layout.base(found + 1)
  }

  spec var level = @layout.count() - 1
  proof @look_at(level, memory)
  var header = Header.load_before(@current.start, memory), base_above = @current.base
  while offset < header.base {
    // A shortcut never ends the search, so it needn't find `base_above`.
    invariant if @is_valid(memory) {
      0 < level < @layout.count()
        and header.is_at(@layout, level)
        and offset < @layout.base(level)
        and (offset < header.base or base_above == @layout.base(level))
    }

    proof @look_at(level - 1, memory)
    proof @look_at(@layout.shortcut(level), memory)
    far = Header.load_before(header.shortcut, memory)
    if offset < far.base {
      header = far
      spec level = @layout.shortcut(level)
    } else {
      base_above = header.base
      header = Header.load_before(header.start, memory)
      spec level -= 1
    }
  }

  (header.segment_up_to(base_above), proof_only(Level { value: level - 1 }))
}

// The shortcut for a segment that starts at the present depth.
inline fn Chain.next_shortcut(self, memory: Region) -> (u32, ProofOnly<Level>) {
  claim if @is_valid(memory) and @layout.count() > 1 {
    0 <= result.1.value < @layout.count() and result.0 == @layout.run(result.1.value).start
  }

  spec var level = @layout.count() - 1
  proof @look_at(level, memory)
  base = @current.base
  if base == 0 { return (no_segment, proof_only(Level { value: -1 })) }

  // It's the lowest segment that starts at or above this. No shortcut on the way goes past that.
  target = rounder_offset(base, u32(@depth()))
  var start = @current.start
  loop {
    // Each shortcut leads to a segment of this chain, so the new one does too.
    invariant if @is_valid(memory) {
      0 <= level < @layout.count() and start == @layout.run(level).start
    }

    proof @look_at(level, memory)
    header = Header.load_before(start, memory)
    if header.base < target { return (start, proof_only(Level { value: level })) }
    start = header.shortcut
    spec level = @layout.shortcut(level)
  }
}

// Keeps the high bits that a segment's base shares with the next one's. The very highest is kept
// anyway, so a power of two leads to the one before it.
fn rounder_offset(base: u32, depth: u32) -> u32 {
  require base > 0
  claim result > 0

  cleared = min((base ^ depth).bit_width(), base.bit_width() - 1)
  (base >> cleared) << cleared
}

// One task's frames, in linked segments of the region.
//
//     segment:  | header | frame | frame | ... | unused |
//     frame:    | the caller's bytes | padding | their count, in four bytes |
//
// A segment's header holds the Segment below it, as it was when the stack left it. When a segment's
// last frame is popped it becomes a spare, and its header then holds the next spare's Span. So
// each boundary that has been crossed keeps its own spare, and no segment in use is ever empty.

import ./region { Block, ByteCount, Region, word }

pub const header_size = 16
const trailer_size = 4

// A segment is known by where its frames start. That's after its header, so it's never 0.
const no_segment: u32 = 0

// A frame's address, relative to its task. The offset is the stack's depth when it was pushed, so
// it doesn't depend on where the segments are.
pub data Frame { offset: u32, size: u32 }

// The frames fill start..top of the region, and have room up to end. The first is at offset `base`.
pub data Segment { start: u32 = no_segment, top: u32 = 0, end: u32 = 0, base: u32 = 0 }

// A segment's room for frames. The default stands for no segment, and has no room.
pub data Span { start: u32 = no_segment, end: u32 = 0 }

pub type Chain { pub readonly current: Segment = Segment {}, pub spare: Span = Span {} }

// What a task holds of the region. The byte counts include the segments' headers.
pub data Usage { segments: Int = 0, segment_bytes: Int = 0, spares: Int = 0, spare_bytes: Int = 0 }

// The room that a frame of this size takes.
pub fn footprint(size: Size) -> Int { (size + trailer_size + word - 1) / word * word }

pub fn Chain.new() -> Chain { Chain {} }

// The sum of the frames' footprints.
pub fn Chain.depth(self) -> Int { Int(@current.base) + @current.used() }

pub fn Chain.has_room(self, needed: Int) -> Bool { Int(@current.top) + needed <= @current.end }

// The unused bytes of the top segment.
pub spec fn Chain.room(self) -> Int { @current.end - @current.top }

pub fn Chain.has_spare(self) -> Bool { @spare.exists() }

pub inline fn Chain.push(edit self, edit memory: Region, size: Size) -> Frame {
  require @has_room(footprint(size))

  frame = Frame { offset: u32(@depth()), size: u32(size) }
  @end_frame(edit memory, u32(Int(@current.top) + footprint(size)), frame.size)
  frame
}

// Pushes a frame whose end has already been worked out.
pub inline fn Chain.end_frame(edit self, edit memory: Region, top: u32, size: u32) {
  memory.marks.mark_frame(@current.top, top)
  @current.top = top
  memory.bytes.store_le32(Int(top) - trailer_size, size)
}

// Returns whether that left a new spare.
pub inline fn Chain.pop(edit self, edit memory: Region) -> Bool {
  if @current.start == no_segment { panic("the task has no frame to pop") }

  top = Int(@current.top) - footprint(@top_size(memory))
  if top > @current.start {
    @current.top = u32(top)
    return false
  }

  emptied = Span { start: @current.start, end: @current.end }
  @current = @current.below(memory)
  emptied.set_next(edit memory, replace(edit @spare, emptied))
  true
}

pub fn Chain.top(self, memory: Region) -> Frame? {
  if @current.start == no_segment { return none }
  size = @top_size(memory)
  Frame { offset: u32(@depth() - footprint(size)), size }
}

fn Chain.top_size(self, memory: Region) -> u32 {
  memory.bytes.load_le32(Int(@current.top) - trailer_size)
}

// Returns where a frame is in the region, or none if there's no such frame.
pub inline fn Chain.locate(self, memory: Region, frame: Frame) -> Int? {
  var segment = @current
  while frame.offset < segment.base { segment = segment.below(memory) }

  at = Int(segment.start) + frame.offset - segment.base
  trailer = at + footprint(frame.size) - trailer_size
  if frame.offset % word != 0 or trailer >= segment.top { return none }

  // Without the mark, any four bytes of a frame could pass for a trailer.
  if memory.marks.has(trailer) and memory.bytes.load_le32(trailer) == frame.size {
    at
  } else {
    none
  }
}

// Starts loading the frames that a task is likely to use as it wakes, and those that it will push.
pub inline fn Chain.prefetch_to_run(self, memory: Region) {
  memory.prefetch(@current.header(), 4)
  memory.prefetch(Int(@current.top) - trailer_size, 2)
  memory.marks.prefetch(@current.start)
  @spare.prefetch(memory, 4)
}

pub inline fn Chain.prefetch_to_pack(self, memory: Region) {
  memory.prefetch(@current.header(), 7)
  memory.marks.prefetch(@current.start)
  memory.prefetch_to_free(@current.header(), @current.end)
}

// Crosses into the nearest spare, which links to `next`. The caller has to push a frame next.
pub fn Chain.enter_spare(edit self, edit memory: Region, next: Span) {
  require @has_spare()

  spare = replace(edit @spare, next)
  @enter(edit memory, spare)
}

fn Chain.enter(edit self, edit memory: Region, span: Span) {
  @current.store(edit memory, Int(span.start) - header_size)
  @current = Segment { start: span.start, top: span.start, end: span.end, base: u32(@depth()) }
}

// Returns how many there were.
pub fn Chain.free_spares(edit self, edit memory: Region) -> Int {
  claim @spare == Span {} and @current == old @current

  var count = 0
  while @has_spare() {
    spare = replace(edit @spare, @spare.next(memory))
    @spare.prefetch_to_free(memory)
    memory.free(spare.block())
    count += 1
  }

  @spare = Span {}
  count
}

// Discards every frame.
pub fn Chain.free_segments(edit self, edit memory: Region) {
  while @current.start != no_segment {
    block = @current.block()
    @current = @current.below(memory)
    memory.free(block)
  }
}

// Gives up all unused room, and keeps every frame at its offset. The frames move to one exact-sized
// block if the region has one, and otherwise each segment is cut down where it lies, so packing
// works in a full region. Either way the result is an ordinary chain, with nothing to unpack.
pub fn Chain.pack(edit self, edit memory: Region) {
  require not @has_spare()

  // A stack that's empty, or is one exact block already, has nothing to gain.
  if @current.base == 0 and @current.top == @current.end { return }

  if memory.allocate(header_size + @depth()) is some(block) {
    @move_to(edit memory, block)
  } else {
    @trim(edit memory)
  }
}

fn Chain.move_to(edit self, edit memory: Region, block: Block) {
  var source = replace(edit @current, Segment {})
  @enter(edit memory, Span.of(block))
  @current.top = @current.end
  while source.start != no_segment {
    memory.copy_words(source.start, Int(@current.start) + source.base, source.used())
    emptied = source.block()
    source = source.below(memory)
    memory.free(emptied)
  }
}

fn Chain.trim(edit self, edit memory: Region) {
  @current.trim(edit memory)
  var above = @current
  while above.base > 0 {
    var segment = above.below(memory)
    segment.trim(edit memory)
    segment.store(edit memory, above.header())
    above = segment
  }
}

// Points the links at where `Region.compact` is about to put the segments.
pub fn Chain.repoint(edit self, edit memory: Region) {
  require not @has_spare()
  claim @room() == (old self).room() and @spare == old @spare

  if @current.start == no_segment { return }
  var above = @current
  @current = above.shifted(memory)
  while above.base > 0 {
    segment = above.below(memory)
    segment.shifted(memory).store(edit memory, above.header())
    above = segment
  }
}

pub fn Chain.usage(self, memory: Region) -> Usage {
  var usage = Usage {}, segment = @current, spare = @spare
  while segment.start != no_segment {
    usage.segments += 1
    usage.segment_bytes += segment.block().size
    segment = segment.below(memory)
  }

  while spare.exists() {
    usage.spares += 1
    usage.spare_bytes += spare.block().size
    spare = spare.next(memory)
  }

  usage
}

fn Segment.used(self) -> Int { Int(@top) - @start }

fn Segment.header(self) -> Int { Int(@start) - header_size }

fn Segment.block(self) -> Block { Span { start: @start, end: @end }.block() }

fn Segment.trim(edit self, edit memory: Region) {
  if @top < @end { memory.free(Block { at: @top, size: @end - @top }) }
  @end = @top
}

fn Segment.shifted(self, memory: Region) -> Segment {
  shift = u32(memory.shift_of(@header()))
  Segment { start: @start - shift, top: @top - shift, end: @end - shift, base: @base }
}

fn Segment.below(self, memory: Region) -> Segment {
  header = memory.bytes[@header()..@start]
  Segment {
    start: header.load_le32(0),
    top: header.load_le32(4),
    end: header.load_le32(8),
    base: header.load_le32(12),
  }
}

fn Segment.store(self, edit memory: Region, at: Size) {
  edit header = memory.bytes[at..at + header_size]
  header.store_le32(0, @start)
  header.store_le32(4, @top)
  header.store_le32(8, @end)
  header.store_le32(12, @base)
}

pub fn Span.of(block: Block) -> Span {
  Span { start: block.at + header_size, end: block.at + block.size }
}

pub fn Span.exists(self) -> Bool { @start != no_segment }

pub fn Span.block(self) -> Block {
  at = @start - header_size
  Block { at, size: @end - at }
}

pub inline fn Span.prefetch(self, memory: Region, lines: Size) {
  memory.prefetch(Int(@start) - header_size, lines)
}

pub inline fn Span.prefetch_to_free(self, memory: Region) {
  memory.prefetch_to_free(Int(@start) - header_size, @end)
}

// The spare after this one.
pub inline fn Span.next(self, memory: Region) -> Span {
  header = memory.bytes[Int(@start) - header_size..@start]
  Span { start: header.load_le32(0), end: header.load_le32(4) }
}

pub inline fn Span.set_next(self, edit memory: Region, next: Span) {
  claim @next(memory) == next

  edit header = memory.bytes[Int(@start) - header_size..@start]
  header.store_le32(0, next.start)
  header.store_le32(4, next.end)
}

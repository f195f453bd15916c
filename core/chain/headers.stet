// Segments and spares, and the format of their headers. A header is four fields of four bytes.
//
//     a segment's:  | start | end | base | shortcut |
//     a spare's:    | start | end |     unused      |
//
// A segment's header describes the one below it, as it was when the stack left it. A spare's header
// has the next spare's Span.

part of chain

pub const header_size = 16

// A segment is known by where its frames start. That's after its header, so it's never 0.
const no_segment: u32 = 0

// The frames fill start..top of the region, and have room up to end. The first is at offset `base`.
pub data Segment { start: u32 = no_segment, top: u32 = 0, end: u32 = 0, base: u32 = 0 }

// What a segment's header says of the one below it. That one's top follows from their two bases.
// The shortcut is a lower segment's start, unless `base` is 0.
data Header { start: u32, end: u32, base: u32, shortcut: u32 }

// A segment's room for frames. The default stands for no segment, and has no room.
pub data Span { start: u32 = no_segment, end: u32 = 0 }

pub fn Segment.used(self) -> Int { Int(@top) - @start }

fn Segment.header_at(self) -> Int { Int(@start) - header_size }

fn Segment.block(self) -> Block { Span { start: @start, end: @end }.block() }

fn Segment.below(self, memory: Region) -> Segment {
  claim result.is_in_header(memory.bytes, @start - header_size)
  claim result.used() == @base - result.base

  Header.load_before(@start, memory).segment_up_to(@base)
}

fn Header.of(below: Segment, shortcut: u32) -> Header {
  Header { start: below.start, end: below.end, base: below.base, shortcut }
}

// Reads the header of the segment that has this start.
fn Header.load_before(start: u32, memory: Region) -> Header {
  claim result.is_in(memory.bytes, start - header_size)

  header = memory.bytes[Int(start) - header_size..start]
  Header {
    start: header.load_le32(0),
    end: header.load_le32(4),
    base: header.load_le32(8),
    shortcut: header.load_le32(12),
  }
}

// Writes the header of the segment that has this start.
fn Header.store_before(self, start: u32, edit memory: Region) {
  claim @is_in(memory.bytes, start - header_size)
  claim memory.has_written(old memory, start - header_size, start)

  edit header = memory.bytes[Int(start) - header_size..start]
  header.store_le32(0, @start)
  header.store_le32(4, @end)
  header.store_le32(8, @base)
  header.store_le32(12, @shortcut)
}

// The segment that it describes, whose frames end at this offset.
fn Header.segment_up_to(self, offset: u32) -> Segment {
  Segment { start: @start, top: @start + (offset - @base), end: @end, base: @base }
}

pub fn Span.of(block: Block) -> Span {
  Span { start: block.at + header_size, end: block.at + block.size }
}

pub fn Span.exists(self) -> Bool { @start != no_segment }

pub fn Span.has_room(self, needed: Int) -> Bool { Int(@start) + needed <= @end }

pub fn Span.block(self) -> Block {
  at = @start - header_size
  Block { at, size: @end - at }
}

pub inline fn Span.prefetch(self, memory: Region, lines: Size) {
  memory.prefetch(Int(@start) - header_size, lines)
}

pub inline fn Span.prefetch_to_free(self, memory: Region) {
  memory.prefetch_to_free(Int(@start) - header_size, @end)
}

// The spare after this one.
pub inline fn Span.next(self, memory: Region) -> Span {
  claim @links_to(result, memory)

  header = memory.bytes[Int(@start) - header_size..@start]
  Span { start: header.load_le32(0), end: header.load_le32(4) }
}

pub inline fn Span.set_next(self, edit memory: Region, next: Span) {
  claim @links_to(next, memory) and memory.has_written(old memory, @start - header_size, @start)

  edit header = memory.bytes[Int(@start) - header_size..@start]
  header.store_le32(0, next.start)
  header.store_le32(4, next.end)
}

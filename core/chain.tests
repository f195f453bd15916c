test footprint {
  0  => 8
  4  => 8
  5  => 16
  60 => 64
  64 => 72
}

// A chain and its region. Each frame is filled with its own size.
type Rig { memory: Region, chain: Chain = Chain {}, frames: List<Frame> = [] }

// Every new segment has room for 64 bytes.
fn Rig.push(edit self, size: u8) {
  if not @chain.has_room(footprint(size)) {
    if not @chain.has_spare() {
      spare = Span.of(@memory.allocate(header_size + 64) else panic("no room"))
      @chain.add_nearest_spare(spare, edit @memory)
    }

    @chain.enter_spare(edit @memory, @chain.spare.next(@memory))
  }

  frame = @chain.push(edit @memory, size)
  at = @chain.locate(@memory, frame) else panic("a new frame is missing")
  @memory.bytes[at..at + size].fill(size)
  @frames.push(frame)
}

fn Rig.pop(edit self) -> Bool {
  expect @chain.top(@memory) == @frames.pop()
  @chain.pop(edit @memory)
}

fn Rig.is_intact(self) -> Bool {
  @frames.all(frame => {
    at = @chain.locate(@memory, frame) else return false
    @memory.bytes[at..at + frame.size].all(byte => byte == frame.size)
  })
}

fn rig_with(region_size: Int, sizes: [u8]) -> Rig {
  var rig = Rig { memory: Region.new(region_size) }
  for size in sizes { rig.push(size) }
  rig
}

test "offsets skip the room that's left at a segment's end" {
  rig = rig_with(1024, [20, 0, 44, 60])
  expect rig.frames.map(frame => frame.offset) == [0, 24, 32, 80]
  expect rig.chain.usage(rig.memory) == Usage { segments: 3, segment_bytes: 240 }
  expect rig.is_intact()
}

test "each segment that's left becomes a spare, and is used again" {
  var rig = rig_with(240, [20, 21, 59, 60])
  expect [rig.pop(), rig.pop(), rig.pop()] == [true, true, false]
  expect rig.chain.usage(rig.memory).spares == 2
  rig.push(50)
  rig.push(51)
  expect rig.is_intact() and not rig.chain.has_spare()
}

test "an address that isn't a frame's finds nothing" {
  var rig = rig_with(1024, [20, 60, 30])
  _ = rig.pop()
  (offset, size) = each((88, 30), (0, 19), (0, 84), (8, 20), (0xffff_ffff, 0xffff_ffff))
  expect rig.chain.locate(rig.memory, Frame { offset: u32(offset), size: u32(size) }) is none
}

test "freeing a chain returns all that it held" {
  var rig = rig_with(1024, [40, 41, 42, 43])
  for _ in 0..2 { _ = rig.pop() }
  expect rig.chain.free_spares(edit rig.memory) == 2
  expect rig.is_intact()
  rig.chain.free_segments(edit rig.memory)
  expect rig.memory.free_bytes == 1024 and rig.chain.top(rig.memory) is none
}

test "packing moves the frames to one exact block" {
  var rig = rig_with(1024, [20, 0, 44, 60])
  rig.chain.pack(edit rig.memory)
  expect rig.chain.usage(rig.memory) == Usage { segments: 1, segment_bytes: 16 + 144 }
  expect rig.is_intact() and rig.memory.free_bytes == 1024 - 160
}

test "packing in a full region cuts each segment down where it lies" {
  var rig = rig_with(240, [20, 0, 44, 60])
  rig.chain.pack(edit rig.memory)
  expect rig.chain.usage(rig.memory) == Usage { segments: 3, segment_bytes: 3 * 16 + 144 }
  expect rig.is_intact() and rig.memory.free_bytes == 48
}

test "a packed chain pops like any other" {
  size = each(240, 1024)
  var rig = rig_with(size, [20, 0, 44, 60])
  while not rig.frames.is_empty() {
    rig.chain.pack(edit rig.memory)
    _ = rig.pop()
    _ = rig.chain.free_spares(edit rig.memory)
    expect rig.is_intact()
  }

  rig.chain.pack(edit rig.memory)
  expect rig.memory.allocate(size) is not none
}

// Whether the top frame has this size, in place of the one that was pushed, and starts as that did.
fn Rig.has_resized(take self, size: u32) -> Bool {
  was = @frames.pop() else return false
  at = @chain.locate(@memory, Frame { offset: was.offset, size }) else return false
  @memory.bytes[at..at + min(size, was.size)].all(byte => byte == was.size)
    and @chain.locate(@memory, was) is none
    and @is_intact()
}

test "the top frame is resized where it lies" {
  var rig = rig_with(80, [12, 20])
  size = each(0, 5, 19, 21, 44)
  rig.chain.resize_top(edit rig.memory, size)
  expect rig.chain.depth() == 16 + footprint(size) and rig.has_resized(u32(size))
}

test "the top frame moves to a spare or a new segment, and leaves no empty one behind" {
  var rig = rig_with(1024, [20, each(0, 21, 50)])  // A frame of 50 is alone in its segment.
  if each(false, true) {
    rig.push(60)
    _ = rig.pop()
    rig.chain.move_top_to_spare(edit rig.memory, 60, Span {})
  } else {
    block = rig.memory.allocate(80) else panic("no room")
    rig.chain.move_top_to_new_segment(edit rig.memory, 60, block)
  }

  expect rig.chain.usage(rig.memory) == Usage { segments: 2, segment_bytes: 160 }
  expect rig.memory.free_bytes == 1024 - 160 and rig.has_resized(60)
}

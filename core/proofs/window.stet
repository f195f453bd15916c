// How a Window adds to its owner's Chain, and the lemmas about that. None of this is compiled.

part of window

// Its segments, and the nearest real spare, are those that the Chain takes for its first spares.
pub spec fn Window.is_over(self, layout: Layout) -> Bool {
  opaque

  every level in 1..@level() + 2 {
    @spans[level].run() == layout.run(layout.count() - 1 + level)
  }
}

pub spec fn Window.is_valid(self, stack: Chain, memory: Region) -> Bool {
  stack.is_valid(memory) and @is_on(stack) and @is_over(stack.layout)
}

spec fn Window.spot(self, number: Int, layout: Layout) -> Spot {
  require 0 <= number <= capacity

  Spot {
    offset: @offsets[number],
    size: @sizes[number],
    at: @places[number],
    level: layout.count() - 1 + @levels[number],
  }
}

// All the owner's frames: the Chain's, and then the window's.
pub spec fn Window.frames(self, layout: Layout) -> [Spot] {
  opaque

  claim result.size == layout.frames.size + @count
  claim every index in 0..result.size {
    result[index]
      == if index < layout.frames.size {
        layout.frames[index]
      } else {
        @spot(index - layout.frames.size + 1, layout)
      }
  }

  layout.frames + range_list(1, @count + 1).map(number => @spot(number, layout))
}

pub spec fn Window.contents(self, stack: Chain, memory: Region) -> [Content] {
  contents(@frames(stack.layout), memory.bytes)
}

// It has the other's frames and segments, and perhaps more.
pub spec fn Window.starts_with(self, other: Window) -> Bool {
  other.count <= @count
    and @has_base_of(other)
    and (every level in 0..other.level() + 2 { @spans[level] == other.spans[level] })
    and @has_frames_of(other)
}

spec fn Window.has_frames_of(self, other: Window) -> Bool {
  every number in 0..other.count + 1 {
    @offsets[number] == other.offsets[number]
      and @sizes[number] == other.sizes[number]
      and @places[number] == other.places[number]
      and @levels[number] == other.levels[number]
  }
}

pub spec fn Window.has_pushed(self, before: Window, frame: Frame, memory: Region) -> Bool {
  @starts_with(before)
    and @count == before.count + 1
    and frame == @frame(@count)
    and frame.offset == before.depth()
    and (@level() == before.level() or before.nearest_spare().links_to(@nearest_spare(), memory))
}

pub spec fn Window.has_popped(self, before: Window) -> Bool {
  before.starts_with(self)
    and @count == before.count - 1
    and footprint(before.sizes[before.count]) <= @reach()
}

pub spec fn Window.has_resized(self, before: Window, size: Int) -> Bool {
  @count == before.count > 0
    and @has_base_of(before)
    and @spans == before.spans
    and @places == before.places
    and @levels == before.levels
    and every number in 0..@count + 1 {
      @offsets[number] == before.offsets[number]
        and @sizes[number] == if number == @count { size } else { before.sizes[number] }
    }
}

// The frame is inside a segment that its task holds.
pub proof fn Window.look_at_frame(self, stack: Chain, memory: Region, index: Int) {
  (layout, frame) = (stack.layout, @frames(stack.layout)[index])

  require @is_valid(stack, memory), 0 <= index < @frames(stack.layout).size

  claim 0 <= frame.level < min(layout.count() + @level(), layout.runs.size)
  claim frame.is_in(layout.run(frame.level)) and layout.run(frame.level).is_in_use(memory.gaps)
  claim if index < layout.frames.size {
    frame.level < layout.count()
      and frame.end() <= layout.top(frame.level)
      and frame.offset < layout.depth()
  } else {
    frame.offset >= layout.depth()
      and (frame.level >= layout.count()
        or (frame.level == layout.count() - 1 and frame.at >= layout.top(frame.level)))
  }

  if index < layout.frames.size {
    stack.look_at_frame(memory, index)
  } else {
    number = index - layout.frames.size + 1
    prove @levels[number] == 0 or @spans[@levels[number]].run() == layout.run(frame.level)
  }
}

// Two frames of one task share no byte, and no offset.
pub proof fn Window.compare_frames(self, stack: Chain, memory: Region, lower: Int, upper: Int) {
  (layout, a, b) = (stack.layout, @frames(stack.layout)[lower], @frames(stack.layout)[upper])

  require @is_valid(stack, memory), 0 <= lower < upper < @frames(stack.layout).size

  claim a.is_apart(b) and a.offset < b.offset

  @look_at_frame(stack, memory, lower)
  @look_at_frame(stack, memory, upper)
  prove a.level == b.level or layout.runs[a.level].is_apart(layout.runs[b.level])
  if upper < layout.frames.size {
    stack.compare_frames(memory, lower, upper)
  } else if lower >= layout.frames.size {}
}

// The window's frames carry on from the Chain's, up to its depth.
pub proof fn Window.stacks_frames(self, stack: Chain, memory: Region) {
  frames = @frames(stack.layout)

  require @is_valid(stack, memory)

  claim are_stacked(frames) and depth_of(frames, frames.size) == @depth()

  prove @offsets[1] == depth_of(stack.layout.frames, stack.layout.frames.size)
    and @offsets[1] % word == 0
  prove every number in 1..@count + 1 { @offsets[number] % word == 0 }
}

// The frames have the same contents if no byte has changed in their segments.
pub proof fn Window.keeps_contents(self, stack: Chain, before: Region, bytes: [u8]) {
  frames = @frames(stack.layout)

  require @is_valid(stack, before),
    keep_their_room(stack.layout.runs, stack.layout.count() + @level(), bytes, before.bytes)

  claim contents(frames, bytes) == contents(frames, before.bytes)

  prove every index in 0..frames.size {
    frames[index].copies(bytes, frames[index], before.bytes)
  } by {
    @look_at_frame(stack, before, index)
  }
}

// Settling a frame writes only its trailer, and perhaps its segment's header.
proof fn Window.settles_beside(
  self,
  stack: Chain,
  memory: Region,
  index: Int,
  before: [u8],
  entered: [u8],
  bytes: [u8],
) {
  frames = @frames(stack.layout)
  run = stack.layout.run(frames[index].level)

  require @is_valid(stack, memory), 0 <= index < frames.size, before.size == memory.bytes.size
  require differ_only_in(entered, before, run.header_at(), run.start)
  require differ_only_in(bytes, entered, frames[index].end() - 4, frames[index].end())

  claim contents(frames, bytes) == contents(frames, before)

  prove every other in 0..frames.size { frames[other].copies(bytes, frames[other], before) } by {
    @look_at_frame(stack, memory, other)
    prove frames[other].level == frames[index].level
      or run.is_apart(stack.layout.runs[frames[other].level])
    if other != index {
      @compare_frames(stack, memory, min(index, other), max(index, other))
    }
  }
}

// The Chain, which was `before`, now has this many of the window's frames.
spec fn Window.has_settled(self, count: Int, layout: Layout, before: Layout) -> Bool {
  0 <= count <= @count
    and layout.runs == before.runs
    and layout.count() == before.count() + @levels[count]
    and layout.depth() == @offsets[count + 1]
    and layout.frames == @frames(before)[..before.frames.size + count]
}

pub proof fn Window.push_adds_frame(
  self,
  before: Window,
  frame: Frame,
  stack: Chain,
  memory: Region,
) {
  require before.is_valid(stack, memory), @has_pushed(before, frame, memory)
  claim @is_valid(stack, memory)
    and adds_frame(@contents(stack, memory), before.contents(stack, memory), frame)

  prove before.nearest_spare().run() == stack.layout.run(stack.layout.count() + before.level())

  stack.look_at(stack.layout.count() + before.level(), memory)
  @look_at_frame(stack, memory, @frames(stack.layout).size - 1)
  prove every index in 0..before.frames(stack.layout).size {
    @frames(stack.layout)[index] == before.frames(stack.layout)[index]
  }
}

pub proof fn Window.pop_drops_frame(self, before: Window, stack: Chain, memory: Region) {
  earlier = before.contents(stack, memory)

  require before.is_valid(stack, memory), @has_popped(before)

  claim @is_valid(stack, memory) and drops_frame(@contents(stack, memory), earlier, @reach())

  prove every index in 0..@frames(stack.layout).size {
    @frames(stack.layout)[index] == before.frames(stack.layout)[index]
  }
}

pub proof fn Window.resize_keeps_frames(
  self,
  before: Window,
  size: Int,
  stack: Chain,
  memory: Region,
) {
  require before.is_valid(stack, memory), @has_resized(before, size)
  claim @is_valid(stack, memory)
    and resizes_top(@contents(stack, memory), before.contents(stack, memory), size)

  top = @frames(stack.layout).size - 1
  @look_at_frame(stack, memory, top)
  before.look_at_frame(stack, memory, top)
  prove every index in 0..top {
    @frames(stack.layout)[index] == before.frames(stack.layout)[index]
  }

  prove @frames(stack.layout)[top] == Spot { ..before.frames(stack.layout)[top], size }
}

// An empty window adds nothing to its Chain.
pub proof fn Window.adds_nothing(self, stack: Chain) {
  require @is_empty(), @is_on(stack), stack.has_layout()
  claim @is_over(stack.layout) and @frames(stack.layout) == stack.layout.frames
}

// The window has this frame, at this address.
pub spec fn Window.has_frame_at(self, frame: Frame, at: Int) -> Bool {
  any number in 1..@count + 1 { @frame(number) == frame and @places[number] == at }
}

// Where the nearest real spare is, or would be, among the Chain's blocks.
pub spec fn Window.spare_level(self, layout: Layout) -> Int { layout.count() + @level() }

proof fn Window.finds_spare(self, stack: Chain, memory: Region) {
  require @is_valid(stack, memory)
  claim stack.has_spare_at(@level(), @spans[@level()], @nearest_spare())
}

// Changing the nearest spare disturbs no frame.
proof fn Window.survives_relinking(
  self,
  stack: Chain,
  memory: Region,
  before: Window,
  earlier: Chain,
  region: Region,
) {
  level = before.spare_level(earlier.layout)

  require before.is_valid(earlier, region), @count == before.count, @has_frames_of(before)
  require every other in 0..@level() + 1 { @spans[other] == before.spans[other] }
  require @nearest_spare().run() == stack.layout.run(level)
  require stack.layout.bases == earlier.layout.bases, stack.layout.frames == earlier.layout.frames
  require level <= min(stack.layout.runs.size, earlier.layout.runs.size)
  require every other in 0..level { stack.layout.runs[other] == earlier.layout.runs[other] }
  require keep_their_room(stack.layout.runs, level, memory.bytes, region.bytes)

  claim @is_over(stack.layout) and @contents(stack, memory) == before.contents(earlier, region)

  prove @frames(stack.layout) == before.frames(earlier.layout)
  before.keeps_contents(earlier, region, memory.bytes)
}

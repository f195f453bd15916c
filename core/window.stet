// The newest frames of the one task that's making calls.
//
// Most frames are popped before their task sleeps, so it's wasted work to record them in its Chain.
// The window puts each frame's bytes just where the Chain would, in the top segment or a spare, but
// keeps its size and place in a few small arrays. A pop then only lowers a count, even across a
// boundary. The frames that are left when the window closes are *settled*: pushed on the Chain,
// with no bytes moved. Until then the Chain takes the segments that they're in for spares.
//
// The three hot calls fail with Miss, rather than return none, because the compiler then keeps the
// caller's slow path out of its loops.

part proofs/window

import ./chain {
  Chain, Frame, Span, Usage, adds_frame, differ_only_in, drops_frame, footprint, keep_their_room,
  resizes_top,
}
import ./proofs/holdings { Run, with_run }
import ./proofs/layout { Content, Layout, Spot, are_stacked, contents, depth_of, may_skip }
import ./region { Block, Region, word }
import ./sizing { growing_room }

const capacity = 63

// The owner of a closed window. No task has this id, since none has the first slot.
pub const nobody: u64 = 0

// No depth and footprint add up to this much.
pub const no_limit = Int.max_value()

pub type Count = Int where 0 <= it <= capacity

// How many boundaries lie between a frame and the Chain's top segment.
type RelativeLevel = u8 where it <= capacity

// The window can't do this by itself. Nothing has changed.
pub data Miss {}

// The frames are numbered from 1, and 0 stands for the Chain beneath them.
pub type Window {
  pub readonly owner: u64 = nobody,
  pub readonly peak: u32 = 0,          // The owner's greatest depth.
  pub readonly limit: Int = no_limit,  // The owner's.
  count: Count = 0,
  floor: Count = 0,  // `pop` misses unless there are more frames than this.
  // There's one more offset than there are frames, which is the stack's depth.
  offsets: [u32; capacity + 2] = [0; capacity + 2],
  // Frame 0's size and place are past any region, so no caller can reach bytes by naming it.
  sizes: [u32; capacity + 1] = [u32.max_value(); capacity + 1],
  places: [u32; capacity + 1] = [u32.max_value(); capacity + 1],
  tops: [u32; capacity + 1] = [0; capacity + 1],
  levels: [RelativeLevel; capacity + 1] = [0; capacity + 1],
  // The segment at each level, up to the nearest real spare.
  spans: [Span; capacity + 3] = [Span {}; capacity + 3],
}
  claim @floor <= @count and @levels[0] == 0
  claim @owner != nobody or @count == 0
  claim @sizes[0] == u32.max_value() and @places[0] == u32.max_value()
  // Each frame follows the one below it, or else starts the next segment.
  claim every number in 1..=@count {
    level = @levels[number]
    needed = footprint(@sizes[number])
    (level == @levels[number - 1] and @places[number] == @tops[number - 1]
        or level == @levels[number - 1] + 1 and @places[number] == @spans[level].start)
      and @tops[number] == @places[number] + needed
      and @tops[number] <= @spans[level].end
      and @offsets[number + 1] == @offsets[number] + needed
  }
  // Rule 13.
  claim every number in 1..=@count {
    below = @levels[number - 1]
    @levels[number] == below or may_skip(@spans[below].end - @tops[number - 1], @sizes[number])
  }
  claim every upper in 0..=@count {
    every lower in 0..upper {
      @offsets[lower + 1] <= @offsets[upper]
        and (@levels[lower] < @levels[upper]
          or (@levels[lower] == @levels[upper] and @tops[lower] <= @places[upper]))
    }
  }
  claim every number in 1..=@count {
    @levels[number] == 0 or @spans[@levels[number]].start <= @places[number]
  }

pub fn Window.new() -> Window { Window {} }

pub fn Window.is_empty(self) -> Bool { @count == 0 }

pub fn Window.is_full(self) -> Bool { @count == capacity }

pub fn Window.depth(self) -> u32 { @offsets[@count + 1] }

pub fn Window.nearest_spare(self) -> Span { @spans[@level() + 1] }

fn Window.level(self) -> Int { @levels[@count] }

// The unused bytes of the segment that has the top frame.
pub spec fn Window.room(self) -> Int { @spans[@level()].end - @tops[@count] }

// The used bytes of that segment.
pub spec fn Window.used(self, stack: Chain) -> Int {
  @tops[@count] - @start_at(@levels[@count], stack)
}

spec fn Window.start_at(self, level: RelativeLevel, stack: Chain) -> Int {
  if level == 0 { stack.current.start } else { @spans[level].start }
}

// Frame 0 stands for this Chain.
pub spec fn Window.is_on(self, stack: Chain) -> Bool {
  @offsets[1] == stack.depth()
    and @tops[0] == stack.current.top
    and @spans[0].end == stack.current.end
    and @spans[1] == stack.spare
}

pub spec fn Window.has_base_of(self, other: Window) -> Bool {
  @offsets[1] == other.offsets[1]
    and @tops[0] == other.tops[0]
    and @spans[0] == other.spans[0]
    and @spans[1] == other.spans[1]
}

// The largest footprint that needs no new segment.
pub spec fn Window.reach(self) -> Int {
  max(@room(), @nearest_spare().end - @nearest_spare().start)
}

// There's no spare, and `pop` will miss before it leaves one.
pub spec fn Window.watches_for_spare(self) -> Bool {
  @nearest_spare() == Span {} and @levels[@floor] == @level()
}

pub inline fn Window.open(edit self, owner: u64, stack: Chain, peak: u32, limit: Size?) {
  require @owner == nobody

  (@owner, @peak) = (owner, peak)
  @set_limit(limit)
  @offsets[1] = u32(stack.depth())
  @tops[0] = stack.current.top
  @spans[0].end = stack.current.end
  @spans[1] = stack.spare
}

pub inline fn Window.set_limit(edit self, limit: Size?) {
  claim identical(self, Window { ..old self, limit: limit else no_limit })
  claim every layout: Layout {
    @is_over(layout) == (old self).is_over(layout) and @frames(layout) == (old self).frames(layout)
  }

  @limit = limit else no_limit
}

pub inline fn Window.close(edit self, edit stack: Chain, edit memory: Region) {
  proved require @is_on(stack)
  claim stack.spare == (old self).nearest_spare() and stack.room() == (old self).room()
  claim stack.depth() == (old self).depth() and stack.current.used() == (old self).used(old stack)
  claim @owner == nobody and memory.free_bytes == old memory.free_bytes
  claim if (old self).is_valid(old stack, old memory) {
    stack.follows(memory, old stack, old memory)
      and stack.layout.runs == old stack.layout.runs
      and stack.contents(memory) == (old self).contents(old stack, old memory)
  }

  proof if @is_valid(stack, memory) and @count == 0 { @adds_nothing(stack) }

  if @count > 0 { @settle(edit stack, edit memory) }
  @owner = nobody
}

fn Window.settle(edit self, edit stack: Chain, edit memory: Region) {
  proved require @is_on(stack)
  claim stack.spare == (old self).nearest_spare() and stack.room() == (old self).room()
  claim stack.depth() == (old self).depth() and stack.current.used() == (old self).used(old stack)
  claim @count == 0 and memory.free_bytes == old memory.free_bytes
  claim if (old self).is_valid(old stack, old memory) {
    stack.follows(memory, old stack, old memory)
      and stack.layout.runs == old stack.layout.runs
      and stack.contents(memory) == (old self).contents(old stack, old memory)
  }

  spec is_sound = @is_valid(stack, memory)
  spec frames = @frames(stack.layout)
  proof if is_sound { stack.holding(memory).follows_itself() }
  for number in 1..@count + 1 {
    invariant stack.spare == @spans[@levels[number - 1] + 1]
    invariant stack.depth() == @offsets[number]
    invariant stack.current.start == @start_at(@levels[number - 1], old stack)
    invariant stack.current.end == @spans[@levels[number - 1]].end
    invariant stack.current.top == @tops[number - 1] and memory.free_bytes == old memory.free_bytes
    invariant if is_sound {
      stack.follows(memory, old stack, old memory)
        and @has_settled(number - 1, stack.layout, old stack.layout)
        and contents(frames, memory.bytes) == contents(frames, old memory.bytes)
    }

    spec before = stack.holding(memory)
    level = @levels[number]
    prove if is_sound {
      @spans[level + 1].run() == stack.layout.run((old stack.layout).count() + level)
    }

    if level != @levels[number - 1] { stack.enter_spare(edit memory, @spans[level + 1]) }
    spec entered = stack.holding(memory)
    spec index = old stack.layout.frames.size + number - 1
    proof if is_sound {
      entered.follows_through(before, (old stack).holding(old memory))
      prove stack.is_entered(memory)
        and stack.current.top == @places[number]
        and stack.current.end == @spans[level].end
      prove stack.layout.count() == (old stack.layout).count() + level
        and stack.layout.depth() == @offsets[number]
      prove stack.layout.may_take(@sizes[number])
      prove stack.layout.with_frame(@sizes[number]).frames == frames[..index + 1]
    }

    stack.end_frame(edit memory, @tops[number], @sizes[number])
    proof if is_sound {
      @settles_beside(
        old stack,
        old memory,
        index,
        before.memory.bytes,
        entered.memory.bytes,
        memory.bytes,
      )
    }
  }

  (@count, @floor) = (0, 0)
}

// Misses if the window is another task's or is full, or if the frame would pass the limit or needs
// a new segment.
pub inline fn Window.push(edit self, owner: u64, size: Size, memory: Region) -> Frame fails Miss {
  proved require owner != nobody
  claim succeeds
    == (owner == old @owner
      and not (old self).is_full()
      and footprint(size) <= (old self).reach()
      and (old self).depth() + footprint(size) <= old @limit)
  claim if succeeds {
    @has_pushed(old self, result, memory) and result.size == size
  } else {
    identical(self, old self)
  }

  claim @owner == old @owner and @has_base_of(old self)
  claim if (old self).watches_for_spare() { @watches_for_spare() }
  claim if succeeds and (old self).room() < footprint(size) {
    (old self).nearest_spare().links_to(@nearest_spare(), memory)
  }

  below = @count
  if owner != @owner or below == capacity { fail Miss {} }

  needed = footprint(size)
  offset = @offsets[below + 1]
  depth = Int(offset) + needed
  if depth > @limit { fail Miss {} }

  var place = @tops[below], level: RelativeLevel = @levels[below]
  if Int(place) + needed > @spans[level].end {
    level += 1
    spare = @spans[level]
    if Int(spare.start) + needed > spare.end { fail Miss {} }
    place = spare.start
    next = spare.next(memory)
    next.prefetch(memory, 4)
    @spans[level + 1] = next
  }

  frame = Frame { offset, size: u32(size) }
  if depth > @peak { @peak = u32(depth) }
  @offsets[below + 2] = u32(depth)
  @sizes[below + 1] = frame.size
  @places[below + 1] = place
  @tops[below + 1] = u32(Int(place) + needed)
  @levels[below + 1] = level
  @count = below + 1
  frame
}

// Misses if the window is another task's or is empty, or if its top frame is watched.
pub inline fn Window.pop(edit self, owner: u64) fails Miss {
  claim succeeds == (owner == old @owner and old @count > old @floor)
  claim if succeeds { @has_popped(old self) } else { identical(self, old self) }
  claim @owner == old @owner and if (old self).watches_for_spare() { @watches_for_spare() }

  if owner != @owner or @count <= @floor { fail Miss {} }
  @count -= 1
}

// Whether the window has the top frame, and that would stay where it lies at this size.
pub fn Window.can_resize_top(self, size: Size) -> Bool {
  @count > 0
    and Int(@places[@count]) + footprint(size) <= @spans[@level()].end
    and not @should_lower_top(size)
}

// As for a Chain.
fn Window.should_lower_top(self, size: Size) -> Bool {
  level = @levels[@count - 1]
  level < @level() and Int(@tops[@count - 1]) + growing_room(footprint(size)) <= @spans[level].end
}

pub inline fn Window.resize_top(edit self, size: Size) {
  proved require @can_resize_top(size)
  claim @has_resized(old self, size) and @owner == old @owner
  claim if (old self).watches_for_spare() { @watches_for_spare() }

  depth = u32(Int(@offsets[@count]) + footprint(size))
  @peak = max(@peak, depth)
  @offsets[@count + 1] = depth
  @sizes[@count] = u32(size)
  @tops[@count] = u32(Int(@places[@count]) + footprint(size))
}

// Makes `pop` miss when it comes to the top frame, in place of any frame that was watched before.
pub fn Window.watch_top(edit self) {
  claim @owner == old @owner
    and @has_base_of(old self)
    and @nearest_spare() == (old self).nearest_spare()
  claim if @nearest_spare() == Span {} { @watches_for_spare() }
  claim every layout: Layout {
    @is_over(layout) == (old self).is_over(layout) and @frames(layout) == (old self).frames(layout)
  }

  @floor = @count
}

pub fn Window.pop_watched(edit self) {
  claim @has_popped(old self) and @owner == old @owner

  (@count, @floor) = (@count - 1, 0)
}

// Returns where a frame is in the region. It misses unless that's the window's top frame.
pub inline fn Window.locate_top(self, owner: u64, frame: Frame) -> u32 fails Miss {
  claim if succeeds {
    owner == @owner
      and (@has_frame_at(frame, result) or (result == u32.max_value() and frame.size == result))
  }

  if owner != @owner or @offsets[@count] != frame.offset or @sizes[@count] != frame.size {
    fail Miss {}
  }

  @places[@count]
}

// Returns none if the frame isn't in the window.
pub fn Window.locate(self, frame: Frame) -> u32? {
  claim if result is some(at) {
    @has_frame_at(frame, at)
  } else {
    every number in 1..@count + 1 { @frame(number) != frame }
  }

  if @count == 0 or frame.offset < @offsets[1] { return none }

  number = @offsets[1..@count + 1].partition_point(offset => offset <= frame.offset)
  if @frame(number) == frame { @places[number] } else { none }
}

pub fn Window.top(self) -> Frame? {
  if @count > 0 { @frame(@count) } else { none }
}

// How many of this task's frames the window has.
pub fn Window.count_for(self, owner: u64) -> Count {
  if owner == @owner { @count } else { 0 }
}

pub fn Window.frame_and_place(self, number: Count) -> (Frame, u32) {
  (@frame(number), @places[number])
}

fn Window.frame(self, number: Count) -> Frame {
  Frame { offset: @offsets[number], size: @sizes[number] }
}

// Frees the nearest spare, if there is one.
pub inline fn Window.free_spare(edit self, edit stack: Chain, edit memory: Region) {
  proved require @is_on(stack)
  claim @is_on(stack) and @room() == (old self).room() and @owner == old @owner
  claim if (old self).watches_for_spare() { @watches_for_spare() }
  claim if (old self).is_valid(old stack, old memory) {
    @is_over(stack.layout)
      and stack.follows(memory, old stack, old memory)
      and @contents(stack, memory) == (old self).contents(old stack, old memory)
  }

  spec is_sound = @is_valid(stack, memory)
  proof if is_sound { stack.holding(memory).follows_itself() }
  spare = @nearest_spare()
  if not spare.exists() { return }
  level = @level()
  proof if is_sound { @finds_spare(stack, memory) }
  @spans[level + 1] = stack.free_spare(level, @spans[level], spare, edit memory)
  proof if is_sound {
    @survives_relinking(stack, memory, old self, old stack, old memory)
  }
}

// Pushes a frame that doesn't fit the top segment on a new one, which goes under any spares.
pub inline fn Window.push_on(
  edit self,
  block: Block,
  size: Size,
  edit stack: Chain,
  edit memory: Region,
) -> Frame {
  proved require @owner != nobody, @is_on(stack), @room() < footprint(size)
  claim @is_on(stack) and @owner == old @owner and @nearest_spare() == (old self).nearest_spare()
  claim result.size == size and memory.free_bytes == old memory.free_bytes
  claim if (old self).is_valid(old stack, old memory)
      and (old stack).holding(old memory).is_foreign(Run.of(block)) {
    @is_valid(stack, memory)
      and stack.holding(memory).follows(stack.holding(old memory))
      and stack.layout.runs
        == with_run(old stack.layout.runs, (old self).spare_level(old stack.layout), Run.of(block))
      and 0 <= (old self).spare_level(old stack.layout) <= old stack.layout.runs.size
      and adds_frame(@contents(stack, memory), (old self).contents(old stack, old memory), result)
  }

  spec is_sound = @is_valid(stack, memory) and stack.holding(memory).is_foreign(Run.of(block))
  proof if is_sound { @finds_spare(stack, memory) }
  segment = Span.of(block)
  prove if is_sound {
    stack.can_add_spare(@level(), @spans[@level()], segment, @nearest_spare(), memory)
  }

  segment.prefetch(memory, 9)
  level = @level()
  stack.add_spare(level, @spans[level], segment, @nearest_spare(), edit memory)
  @spans[level + 1] = segment
  proof if is_sound {
    @survives_relinking(stack, memory, old self, old stack, old memory)
  }

  spec linked = self
  frame = @push(@owner, size, memory) catch Miss(_) { panic("a new segment is too small") }
  proof if is_sound { @push_adds_frame(linked, frame, stack, memory) }
  frame
}

// Corrects the Chain's account, for the segments that it takes for spares.
pub fn Window.usage(self, settled: Usage) -> Usage {
  entered = @spans[1..@level() + 1]
  bytes = entered.sum(span => Int(span.block().size))
  Usage {
    segments: settled.segments + entered.size,
    segment_bytes: settled.segment_bytes + bytes,
    spares: settled.spares - entered.size,
    spare_bytes: settled.spare_bytes - bytes,
  }
}

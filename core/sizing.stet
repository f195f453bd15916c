// Decides how much room a new segment gets, and learns a starting size for each kind of task.
//
// Every size here is room for frames, so none includes a segment's header.

import ./region { ByteCount, word }

// No other task can take a frame's room to grow, so that's at most one free byte in this many.
const growth_ratio = 8

// Any number that the runtime gives to tasks that behave alike, such as their entry function's.
pub type Kind = u32

// Each is a segment's room for frames, in bytes, and is rounded up to a multiple of 8. None limits
// a frame's size, since a frame that needs more gets a segment that fits it.
pub data Options {
  // For a first segment, until something has been learned about its kind.
  initial_room: ByteCount = 128,
  // The most that learning raises a first segment to.
  max_learned_room: ByteCount = 4096,
  // For each later segment. A deep stack gets a quarter of its depth, if that's more and is free.
  segment_room: ByteCount = 512,
}

pub type Sizing {
  options: Options,
  pub readonly usual_room: ByteCount,
  estimates: Map<Kind, ByteCount> = Map(),
}

// What a push or a resize asks of its new segment.
pub type Request {
  pub readonly least: Int,      // The frame's footprint.
  pub readonly usual: Int,      // What pressure makes room for. Other tasks don't pay for more.
  pub readonly preferred: Int,  // It gets this much if that's free already.
  growing: Int? = none,         // What would let a resized frame grow by half. A push has none.
}
  claim 0 < @least <= @usual <= @preferred

pub fn Sizing.new(options: Options) -> Sizing {
  Sizing { options, usual_room: options.segment_room.round_up(word) }
}

pub fn Sizing.starting_room(self, kind: Kind) -> Int { @estimate(kind).round_up(word) }

// Growing with the depth lets a deep recursion allocate few segments.
pub fn Sizing.later_room(self, depth: Size) -> Int { max(@usual_room, (depth / 4).round_up(word)) }

// For a frame with this footprint. The room is its kind's starting room, or else the later room.
pub inline fn Sizing.for_push(self, footprint: Int, room: Int) -> Request {
  proved require footprint > 0

  Request {
    least: footprint,
    usual: max(footprint, min(room, @usual_room)),
    preferred: max(footprint, room),
  }
}

// For the frame at this offset, whose footprint grows from `was`.
pub inline fn Sizing.for_resize(self, offset: Size, was: Int, footprint: Int) -> Request {
  proved require footprint > 0

  Request { ..@for_push(footprint, @later_room(offset)), growing: growing_room(was) }
}

// The room that lets a frame with this footprint grow by half, in whole words.
pub fn growing_room(footprint: Int) -> Int { footprint * 3 / 2 / word * word }

// The usual room, and as much room to grow as the free bytes allow.
pub inline fn Request.with_room_to_grow(self, free_bytes: Int) -> Int {
  claim result >= @usual

  growing = @growing else return @usual
  extra = min(growing - @usual, (free_bytes - @usual) / growth_ratio)
  @usual + max(extra, 0) / word * word
}

// The first room that a resize looks for among the free blocks.
pub inline fn Request.first_choice(self, free_bytes: Int) -> Int {
  claim result >= @usual

  max(@preferred, @with_room_to_grow(free_bytes))
}

// What to settle for if no free block has the room that was tried. Room to grow is halved each
// time, and after the usual room there's no choice but pressure.
pub inline fn Request.choice_after(self, tried: Int, free_bytes: Int) -> Int? {
  claim if result is some(room) { @usual <= room < tried }

  if tried <= @usual { return none }
  grown = @with_room_to_grow(free_bytes)
  if grown < tried { grown } else { @usual + (tried - @usual) / 2 / word * word }
}

// Learns from the greatest depth of a task that has finished.
pub fn Sizing.learn(edit self, kind: Kind, peak: ByteCount) {
  spec was = (old self).estimate(kind)

  // It never makes the size a worse fit for that task, and only the limit keeps it from a better.
  claim min(was, peak) <= @estimate(kind) <= max(was, peak)
  claim if @estimate(kind) > was { @estimate(kind) <= @options.max_learned_room }
  claim if @estimate(kind) == was { was == peak or @options.max_learned_room <= was < peak }
  claim every other: Kind {
    other == kind or @estimate(other) == (old self).estimate(other)
  }

  // The initial room may be over the limit, which only stops it from rising.
  estimate = @estimate(kind)
  ceiling = max(estimate, @options.max_learned_room)
  @estimates[kind] = moved_toward(estimate, min(peak, ceiling))
}

// A task that hasn't finished may yet go deeper, so it can only raise the estimate.
pub fn Sizing.learn_at_least(edit self, kind: Kind, peak: ByteCount) {
  if min(peak, @options.max_learned_room) > @estimate(kind) { @learn(kind, peak) }
}

fn Sizing.estimate(self, kind: Kind) -> ByteCount {
  @estimates.get(kind) else @options.initial_room
}

// It rises faster than it falls, since a guess that's a little low costs a whole extra segment.
fn moved_toward(estimate: ByteCount, sample: ByteCount) -> ByteCount {
  claim min(estimate, sample) <= result <= max(estimate, sample)
  claim if estimate != sample { result != estimate }

  if sample > estimate {
    estimate + (sample - estimate).ceil_div(4)
  } else {
    estimate - (estimate - sample).ceil_div(8)
  }
}

// Decides how much room a new segment gets, and learns a starting size for each kind of task.

import ./region { ByteCount, word }

// Any number that the runtime gives to tasks that behave alike, such as their entry function's.
pub type Kind = u32

// Each is a segment's room for frames, in bytes, and is rounded up to a multiple of 8. None limits
// a frame's size, since a frame that needs more gets a segment that fits it.
pub data Options {
  // For a first segment, until something has been learned about its kind.
  initial_room: ByteCount = 128,
  // The most that learning raises a first segment to.
  max_learned_room: ByteCount = 4096,
  // For each later segment. A deep stack gets a quarter of its depth, if that's more and is free.
  segment_room: ByteCount = 512,
}

pub type Sizing { options: Options, estimates: Map<Kind, ByteCount> = Map() }

pub fn Sizing.new(options: Options) -> Sizing { Sizing { options } }

pub fn Sizing.usual_room(self) -> Int { @options.segment_room.round_up(word) }

pub fn Sizing.starting_room(self, kind: Kind) -> Int { @estimate(kind).round_up(word) }

// Growing with the depth lets a deep recursion allocate few segments.
pub fn Sizing.later_room(self, depth: Size) -> Int {
  max(@usual_room(), (depth / 4).round_up(word))
}

// Learns from the greatest depth of a task that has finished.
pub fn Sizing.learn(edit self, kind: Kind, peak: ByteCount) {
  spec was = (old self).estimate(kind)

  // It never makes the size a worse fit for that task, and only the limit keeps it from a better.
  claim min(was, peak) <= @estimate(kind) <= max(was, peak)
  claim if @estimate(kind) > was { @estimate(kind) <= @options.max_learned_room }
  claim if @estimate(kind) == was { was == peak or @options.max_learned_room <= was < peak }
  claim every other: Kind {
    other == kind or @estimate(other) == (old self).estimate(other)
  }

  // The initial room may be over the limit, which only stops it from rising.
  estimate = @estimate(kind)
  ceiling = max(estimate, @options.max_learned_room)
  @estimates[kind] = moved_toward(estimate, min(peak, ceiling))
}

// A task that hasn't finished may yet go deeper, so it can only raise the estimate.
pub fn Sizing.learn_at_least(edit self, kind: Kind, peak: ByteCount) {
  if min(peak, @options.max_learned_room) > @estimate(kind) { @learn(kind, peak) }
}

fn Sizing.estimate(self, kind: Kind) -> ByteCount {
  @estimates.get(kind) else @options.initial_room
}

// It rises faster than it falls, since a guess that's a little low costs a whole extra segment.
fn moved_toward(estimate: ByteCount, sample: ByteCount) -> ByteCount {
  claim min(estimate, sample) <= result <= max(estimate, sample)
  claim if estimate != sample { result != estimate }

  if sample > estimate {
    estimate + (sample - estimate).ceil_div(4)
  } else {
    estimate - (estimate - sample).ceil_div(8)
  }
}

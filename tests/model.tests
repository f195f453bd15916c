// Runs random calls on a Stacks and on plain lists of frames, and checks rules 1 to 7 and 12 of
// NOTES.md after each. The regions are small, so that tasks compete for them.

import random
import stacks { Frame, Options, OutOfMemory, Stacks, Task, Usage }
import ./helpers { pattern }

data PlainFrame { address: Frame, contents: List<u8> }

// The step orders sleepers that fell asleep in the same tick.
data Sleep { step: Int, tick: Int }

data PlainTask { handle: Task, frames: List<PlainFrame> = [], sleep: Sleep? = none }

type World {
  pool: Stacks,
  region_size: Int,
  rng: random.Rng,
  tasks: List<PlainTask> = [],
  step: Int = 0,
  tick: Int = 0,
  refusals: Int = 0,
}

fn room_for(size: Int) -> Int { (size + 4).round_up(8) }

fn PlainTask.depth(self) -> Int { @frames.sum(frame => room_for(frame.contents.size)) }

fn World.push(edit self, index: Int) {
  size = @rng.below(if @rng.chance(0.9) { 100 } else { 1200 })
  handle = @tasks[index].handle
  address = @pool.push(handle, size) catch OutOfMemory(_) {
    @check_refusal(size)
    return
  }

  expect address.offset == @tasks[index].depth()
  contents = pattern(size, @step)
  @pool.bytes(handle, address).copy_from(contents)
  @tasks[index].frames.push(PlainFrame { address, contents })
}

// Rule 12.
fn World.resize(edit self, index: Int) {
  size = @rng.below(if @rng.chance(0.7) { 100 } else { 1200 })
  handle = @tasks[index].handle
  top = @tasks[index].frames.last() else return
  address = @pool.resize(handle, size) catch OutOfMemory(_) {
    @check_refusal(size)
    return
  }

  expect address == Frame { offset: top.address.offset, size: u32(size) }
  expect @pool.bytes(handle, address).starts_with(top.contents.first_items(size))
  contents = pattern(size, @step)
  @pool.bytes(handle, address).copy_from(contents)
  _ = @tasks[index].frames.pop()
  @tasks[index].frames.push(PlainFrame { address, contents })
}

// Rule 7. Free blocks lie between segments, which limits how much can be free without the frame
// fitting. core/region.tests checks the search itself.
fn World.check_refusal(edit self, size: Int) {
  if 16 + room_for(size) > @region_size { return }  // No amount of packing could make room.

  var gaps = 1
  for task in @tasks {
    usage = @pool.usage(task.handle)
    expect usage.spares == 0 and @pool.state(task.handle) is not :sleeping
    gaps += usage.segments
  }

  expect @pool.free_bytes() < gaps * (16 + room_for(size))
  expect (@pool.free_bytes() - 16 - room_for(size)) * 32 < @region_size
  @refusals += 1
}

// Rule 2: a call that has just returned can be made again, or a smaller one, with no allocation.
fn World.pop(edit self, index: Int) {
  frame = @tasks[index].frames.pop() else return
  handle = @tasks[index].handle
  @pool.pop(handle)
  before = @pool.counts
  for size in [@rng.below(frame.contents.size + 1), frame.contents.size] {
    _ = @pool.push(handle, size)
    @pool.pop(handle)
  }

  expect @pool.counts == before
}

fn World.overwrite(edit self, index: Int) {
  edit task = @tasks[index]
  if task.frames.is_empty() { return }
  edit frame = task.frames[@rng.below(task.frames.size)]
  frame.contents = pattern(frame.contents.size, @step)
  @pool.bytes(task.handle, frame.address).copy_from(frame.contents)
}

fn World.pack_by_age(edit self) {
  @tick += 1
  @pool.advance_clock(1)
  age = @rng.below(3)
  before = @tasks.map(task => @pool.state(task.handle))
  _ = @pool.pack_long_sleepers(age)
  for index, task in @tasks {
    is_due = task.sleep is some(sleep) and @tick - sleep.tick >= age
    expect @pool.state(task.handle) == if is_due { :packed } else { before[index] }
  }
}

fn World.act(edit self, index: Int) {
  handle = @tasks[index].handle
  is_asleep = @tasks[index].sleep is not none
  match @rng.below(115) {
    0..=2 => {
      @pool.finish(handle)
      @tasks[index] = PlainTask { handle: @pool.spawn(u32(@rng.below(3))) }
    }
    3..=5 => @pack_by_age()
    6..=15 => @overwrite(index)
    16..=35 if is_asleep => {
      @pool.wake(handle)
      @tasks[index].sleep = none
    }
    _ if is_asleep => {}
    16..=27 => {
      @pool.sleep(handle)
      @tasks[index].sleep = Sleep { step: @step, tick: @tick }
    }
    28..=49 => @pop(index)
    50..=99 => @push(index)
    else => @resize(index)
  }
}

// Rules 1 and 5, and that the longest sleeper is packed first.
fn World.check_task(self, task: PlainTask, usage: Usage) {
  expect @pool.top(task.handle) == task.frames.last()?.address
  for frame in task.frames {
    expect @pool.bytes(task.handle, frame.address) == frame.contents
  }

  state = @pool.state(task.handle)
  expect (state is :running) == (task.sleep is none)
  if state is :packed and task.sleep is some(sleep) {
    expect usage.spares == 0 and usage.segment_bytes == 16 * usage.segments + task.depth()
    for other in @tasks {
      if other.sleep is some(earlier) and earlier.step < sleep.step {
        expect @pool.state(other.handle) is :packed
      }
    }
  }
}

fn World.take_step(edit self) {
  before = @tasks.map(task => @pool.usage(task.handle))
  packed_before = @pool.counts.sleepers_packed
  actor = @rng.below(@tasks.size)
  @act(actor)
  @step += 1

  after = @tasks.map(task => @pool.usage(task.handle))
  for index, task in @tasks {
    @check_task(task, after[index])

    // Rule 3.
    if @pool.counts.sleepers_packed > packed_before { expect after[index].spares == 0 }

    // Rule 4.
    if task.sleep is none and index != actor {
      expect after[index].segments == before[index].segments
      expect after[index].segment_bytes == before[index].segment_bytes
    }
  }

  // Rule 6.
  held = after.sum(usage => usage.segment_bytes + usage.spare_bytes)
  expect held + @pool.free_bytes() == @region_size
}

fn play(seed: u32, region_size: Int, options: Options, steps: Int) -> World {
  var world = World { pool: Stacks.new(region_size, options), region_size, rng: random.new(seed) }
  for _ in 0..6 { world.tasks.push(PlainTask { handle: world.pool.spawn() }) }
  for _ in 0..steps { world.take_step() }

  // Rule 6: one frame can fill the whole region again.
  for task in world.tasks { world.pool.finish(task.handle) }
  expect world.pool.push(world.pool.spawn(), region_size - 20) succeeds
  world
}

test "the rules hold in any region" (seed: u32, size: u8) {
  _ = play(seed, 24 + 40 * Int(size), Options {}, 300)
}

test "the rules hold with any options" (seed: u32, options: Options) {
  _ = play(seed, 4096, options, 300)
}

test "the rules hold through a long run that meets every kind of pressure" {
  world = play(1, 8192, Options {}, 10_000)
  expect world.refusals > 20
  expect world.pool.counts.spares_reclaimed > 20 and world.pool.counts.sleepers_packed > 20
}

// A load of mostly idle tasks. It panics if it ever finds that a frame has changed.

import random
import stacks { OutOfMemory, Stacks, Task }

// For each kind of task, the most frames that one sleeps with.
const max_frames = [2, 4, 8, 16]

pub type Crowd {
  pub pool: Stacks,
  pub readonly refusals: Int = 0,
  tasks: List<Task> = [],
  rng: random.Rng = random.new(1),
}

pub fn Crowd.new(region_size: Int) -> Crowd { Crowd { pool: Stacks.new(region_size) } }

pub fn Crowd.add(edit self) {
  id = @tasks.size
  @tasks.push(@pool.spawn(kind_of(id)))
  @push_frames(id, @choose_frame_count(id))
  @pool.sleep(@tasks[id])
}

// Wakes a task at random. One in eight ends and is replaced. The others return from their top
// frame, make three nested calls, and fall asleep in the first of those.
pub fn Crowd.run_one(edit self) {
  id = @rng.below(@tasks.size)
  @pool.wake(@tasks[id])
  if @rng.below(8) == 0 {
    @finish(id)
    @tasks[id] = @pool.spawn(kind_of(id))
    @push_frames(id, @choose_frame_count(id))
  } else {
    _ = @pop_frame(id)
    @push_frames(id, 1)
    depth = @pool.depth(@tasks[id])
    @push_frames(id, 2)
    while @pool.depth(@tasks[id]) > depth { _ = @pop_frame(id) }
  }

  @pool.sleep(@tasks[id])
}

pub fn Crowd.mean_depth(self) -> Int { @tasks.sum(task => @pool.depth(task)) / @tasks.size }

pub fn Crowd.finish_all(edit self) {
  for id in 0..@tasks.size {
    @pool.wake(@tasks[id])
    @finish(id)
  }

  @tasks.clear()
}

fn Crowd.finish(edit self, id: Int) {
  while @pop_frame(id) {}
  @pool.finish(@tasks[id])
}

fn Crowd.choose_frame_count(edit self, id: Int) -> Int { 1 + @rng.below(max_frames[kind_of(id)]) }

fn Crowd.push_frames(edit self, id: Int, count: Int) {
  task = @tasks[id]
  for _ in 0..count {
    frame = @pool.push(task, 16 + @rng.below(128)) catch OutOfMemory(_) {
      @refusals += 1
      return
    }

    @pool.bytes(task, frame).fill(mark(id, frame.offset))
  }
}

// Returns false if the stack was empty.
fn Crowd.pop_frame(edit self, id: Int) -> Bool {
  task = @tasks[id]
  frame = @pool.top(task) else return false
  expected = mark(id, frame.offset)
  var changed_bits = u8(0)
  for byte in @pool.bytes(task, frame) { changed_bits |= byte ^ expected }
  if changed_bits != 0 { panic("a frame has changed") }
  @pool.pop(task)
  true
}

fn kind_of(id: Int) -> stacks.Kind { u32(id % max_frames.size) }

fn mark(id: Int, offset: Int) -> u8 { u8.wrap(id * 31 + offset / 8) }

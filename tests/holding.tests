// Draws a call that pushes, pops and resizes in any way, and checks the memory that its task holds.

import random
import stacks { Options, Stacks, Task }
import ./helpers { nap }

type Step = push(Int) | pop | resize(Int) | nap

// The steps start by pushing the call's own frame, and end with that frame on top.
fn draw_call(edit rng: random.Rng) -> List<Step> {
  var steps: List<Step> = [:push(draw_size(edit rng))], nested = 0
  for _ in 0..rng.below(10) {
    match rng.below(8) {
      0..=1 => {
        steps.push(:push(draw_size(edit rng)))
        nested += 1
      }
      2..=4 if nested > 0 => {
        steps.push(:pop)
        nested -= 1
      }
      5 => steps.push(:nap)
      else => steps.push(:resize(draw_size(edit rng)))
    }
  }

  steps.grow_by(nested, :pop)
  steps
}

fn draw_size(edit rng: random.Rng) -> Int { rng.below([12, 100, 600, 1200, 5000][rng.below(5)]) }

fn Step.run(self, edit pool: Stacks, task: Task) {
  match self {
    :push(size) => _ = pool.push(task, size)
    :pop => pool.pop(task)
    :resize(size) => _ = pool.resize(task, size)
    :nap => nap(edit pool, task)
  }
}

// Rule 13.
test "any recursion holds at most five times its greatest depth, and one segment more" (
  seed: u32,
  initial_room: u8,
  room: u8,
) {
  options = Options { initial_room, segment_room: 4 * Int(room) }
  allowance = max(options.initial_room, options.segment_room).round_up(8)
  var pool = Stacks.new(4 << 20, options), rng = random.new(seed), greatest = 0
  task = pool.spawn()
  steps = draw_call(edit rng)
  for _ in 0..200 {
    for step in steps {
      step.run(edit pool, task)
      greatest = max(greatest, pool.depth(task))
      expect pool.usage(task).segment_bytes <= 5 * greatest + allowance
    }
  }
}

fn blocks_held(pool: Stacks, task: Task) -> Int {
  usage = pool.usage(task)
  usage.segments + usage.spares
}

// Rule 2. A later round may swap a segment that's too small for a larger one, but it can't find one
// missing.
test "any repeated call keeps a segment for each boundary, and adds none after its first round" (
  seed: u32,
) {
  var pool = Stacks.new(1 << 20), rng = random.new(seed)
  task = pool.spawn()
  _ = pool.push(task, draw_size(edit rng))
  steps = draw_call(edit rng) + [:pop]
  for round in 0..5 {
    for step in steps {
      held = blocks_held(pool, task)
      step.run(edit pool, task)
      expect blocks_held(pool, task) >= held
      if round > 0 { expect blocks_held(pool, task) == held }
    }
  }
}

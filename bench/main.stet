// Times pushes and pops, and then a hundred thousand tasks in a roomy region and in tight ones.

import stacks { Stacks, Task }
import ./crowd { Crowd }

const task_count = 100_000
const call_count = 50_000_000
const deep_count = 1000

fn report(name: Str, start: MonotonicTime, count: Int) {
  nanoseconds = (Clock.monotonic() - start).float_seconds() * 1e9 / F64(count)
  Console.print("{name.pad_end(52)}{nanoseconds.to_fixed(1).pad_start(8)} ns")
}

// The first segment has room for 128 bytes, so the first frame's size decides whether calls cross.
fn time_calls(name: Str, first_frame: Size, limit: Size? = none) {
  var pool = Stacks.new(1 << 20, default_limit: limit)
  task = pool.spawn()
  _ = pool.push(task, first_frame)
  start = Clock.monotonic()
  for round in 0..call_count {
    _ = pool.push(task, 16 + round % 32)
    pool.pop(task)
  }

  report(name, start, call_count)
}

// The frame has room to grow to 108 bytes where it is.
fn time_resizes(name: Str, size: Size) {
  var pool = Stacks.new(1 << 20)
  task = pool.spawn()
  _ = pool.push(task, 8)
  start = Clock.monotonic()
  for round in 0..call_count {
    _ = pool.push(task, 16 + round % 32)
    _ = pool.resize(task, size)
    pool.pop(task)
  }

  report(name, start, call_count)
}

fn time_recursion(depth: Int) {
  var pool = Stacks.new(1 << 20)
  task = pool.spawn()
  start = Clock.monotonic()
  for round in 0..call_count / depth {
    for _ in 0..depth { _ = pool.push(task, 16 + round % 32) }
    for _ in 0..depth { pool.pop(task) }
  }

  report("push and pop, recursing {depth.with_commas()} deep", start, call_count)
}

// Only the way back down is timed.
fn time_return(name: Str, go_back: fn(edit Stacks, Task)) {
  var pool = Stacks.new(1 << 20), spent = 0s
  task = pool.spawn()
  for round in 0..call_count / deep_count {
    for _ in 0..deep_count { _ = pool.push(task, 16 + round % 32) }
    start = Clock.monotonic()
    go_back(edit pool, task)
    spent += Clock.monotonic() - start
  }

  report(name, Clock.monotonic() - spent, call_count)
}

// Both tasks are running, so each call is for another task than the last.
fn time_turns() {
  var pool = Stacks.new(1 << 20)
  pair = [pool.spawn(), pool.spawn()]
  for task in pair { _ = pool.push(task, 8) }
  start = Clock.monotonic()
  for round in 0..call_count / 2 {
    for task in pair { _ = pool.push(task, 16 + round % 32) }
    for task in pair { pool.pop(task) }
  }

  report("push and pop, for two tasks in turn", start, call_count)
}

// A task reads its bottom frame from 50 calls deep.
fn time_bottom_frame(name: Str, has_slept: Bool) {
  var pool = Stacks.new(1 << 20), sum = 0
  task = pool.spawn()
  bottom = pool.push(task, 8)
  if has_slept {
    pool.sleep(task)
    pool.wake(task)
  }

  for _ in 0..50 { _ = pool.push(task, 16) }
  start = Clock.monotonic()
  for round in 0..call_count {
    pool.bytes(task, bottom)[round % 8] = u8(round % 3)
    sum += pool.bytes(task, bottom)[0]
  }

  if sum > 0 { report(name, start, 2 * call_count) }
}

fn time_tiny_pools() {
  count = 500_000
  start = Clock.monotonic()
  for round in 0..count {
    var pool = Stacks.new(4096)
    task = pool.spawn()
    _ = pool.push(task, 16 + round % 32)
    pool.finish(task)
  }

  report("make a pool of 4 KiB, and run one task", start, count)
}

fn time_crowd(mebibytes: Int) {
  Console.print("\n{task_count.with_commas()} tasks in {mebibytes} MiB")
  var tasks = Crowd.new(mebibytes << 20), start = Clock.monotonic()
  for _ in 0..task_count { tasks.add() }
  report("  spawn, push and fill its frames, sleep", start, task_count)

  start = Clock.monotonic()
  for _ in 0..20 * task_count { tasks.run_one() }
  report("  wake at random, check and change frames, sleep", start, 20 * task_count)

  var slowest = 0s
  for _ in 0..20 * task_count {
    start = Clock.monotonic()
    tasks.run_one()
    slowest = max(slowest, Clock.monotonic() - start)
  }

  Console.print("  the slowest such turn took {slowest}, and {tasks.refusals} pushes were refused")
  Console.print("  {tasks.pool.counts}")

  start = Clock.monotonic()
  packed = tasks.pool.pack_long_sleepers(0)
  if packed >= 1000 { report("  pack a sleeper", start, packed) }
  held = (mebibytes << 20) - tasks.pool.free_bytes()
  Console.print(
    "  packed, a task holds {held / task_count} bytes for a depth of {tasks.mean_depth()}"
  )
  tasks.finish_all()
}

fn main() {
  time_calls("push and pop, inside a segment", 8)
  time_calls("push and pop, inside a segment, with a limit", 8, 4096)
  time_calls("push and pop, across a boundary", 124)
  time_resizes("push, resize in place and pop", 100)
  time_resizes("push, resize across a boundary and pop", 200)
  time_recursion(1000)
  time_return("pop, from 1,000 deep", (edit pool, task) => {
    for _ in 0..deep_count { pool.pop(task) }
  })

  time_return("unwind a frame, from 1,000 deep", (edit pool, task) => pool.unwind(task, 0))
  time_turns()
  time_bottom_frame("find a frame 50 down, from before a sleep", true)
  time_bottom_frame("find a frame 50 down, with no sleep since", false)
  time_tiny_pools()
  for mebibytes in [128, 44, 40] { time_crowd(mebibytes) }
}

import stacks { Kind, LimitBelowDepth, Options, OutOfMemory, StackOverflow, Stacks, Usage }
import ./helpers { call, nap }

// Runs a task to its end, and returns how many segments it allocated.
fn run(edit pool: Stacks, kind: Kind, sizes: [Int]) -> Int {
  before = pool.counts.segments_allocated
  task = pool.spawn(kind)
  call(edit pool, task, sizes)
  pool.finish(task)
  pool.counts.segments_allocated - before
}

test "each kind learns the size that its tasks need" {
  var pool = Stacks.new(1 << 16)
  expect run(edit pool, 1, [300, 300, 300]) == 3
  for _ in 0..30 {
    _ = run(edit pool, 1, [300, 300, 300])
    _ = run(edit pool, 2, [20])
  }

  expect [pool.starting_room(1), pool.starting_room(2), pool.starting_room(3)] == [912, 24, 128]
  expect run(edit pool, 1, [300, 300, 300]) == 1
}

test "one very deep task has a small effect, which wears off" {
  var pool = Stacks.new(1 << 20)
  _ = run(edit pool, 1, [1_000_000])
  expect pool.starting_room(1) == 1120
  for _ in 0..50 { _ = run(edit pool, 1, [124]) }
  expect pool.starting_room(1) == 128
}

test "a large initial size is kept for as long as its tasks fill it" {
  var pool = Stacks.new(1 << 20, Options { initial_room: 16_384 })
  for _ in 0..40 { expect run(edit pool, 1, List.filled(128, 124)) == 1 }
  expect pool.starting_room(1) == 16_384

  _ = run(edit pool, 1, [8188])
  expect pool.starting_room(1) == 16_384 - 8192 / 8
}

test "a task that only sleeps teaches once, and never lowers the size" {
  var pool = Stacks.new(1 << 16)
  for size in [524, 4] {
    task = pool.spawn(1)
    _ = pool.push(task, size)
    for _ in 0..10 { nap(edit pool, task) }

    expect pool.starting_room(1) == 232
  }
}

test "a task that never ran teaches nothing" {
  var pool = Stacks.new(0)
  _ = run(edit pool, 1, [])
  expect pool.starting_room(1) == 128
}

test "the options are rounded up to whole words" {
  var pool = Stacks.new(4096, Options { initial_room: 9, segment_room: 33 })
  task = pool.spawn()
  for _ in 0..7 { _ = pool.push(task, 4) }
  expect pool.usage(task) == Usage { segments: 2, segment_bytes: 16 + 16 + 16 + 40 }
}

test "a deep stack has few segments" {
  var pool = Stacks.new(2 << 20)
  task = pool.spawn()
  while pool.depth(task) < 1 << 20 { _ = pool.push(task, 60) }
  expect pool.usage(task).segments < 40
}

test "nobody is packed to give a task a large starting size" {
  var pool = Stacks.new(4096 + 16 + 528, Options { initial_room: 4096 })
  sleeper = pool.spawn()
  _ = pool.push(sleeper, 8)
  pool.sleep(sleeper)
  _ = pool.push(pool.spawn(), 8)
  expect pool.state(sleeper) is :sleeping
}

test "a task that has overflowed teaches nothing, but the next in its slot does" {
  var pool = Stacks.new(1 << 20, default_limit: 8192)
  runaway = pool.spawn(1)
  for _ in 0..128 { _ = pool.push(runaway, 60) }
  expect pool.push(runaway, 60) fails StackOverflow { .. }
  pool.unwind(runaway, 0)
  pool.sleep(runaway)
  pool.finish(runaway)
  expect pool.starting_room(1) == 128

  _ = run(edit pool, 1, List.filled(128, 60))
  expect pool.starting_room(1) == 1120
}

test "what a task taught before it overflowed stays, and removing its limit adds no more" {
  var pool = Stacks.new(1 << 20, default_limit: 256)
  task = pool.spawn(1)
  _ = pool.push(task, 252)
  nap(edit pool, task)
  expect pool.starting_room(1) == 160

  expect pool.push(task, 0) fails StackOverflow { .. }
  pool.set_limit(task, none)
  _ = pool.push(task, 2000)
  pool.sleep(task)
  pool.finish(task)
  expect pool.starting_room(1) == 160
}

test "a task that's refused memory or a limit still teaches" {
  var pool = Stacks.new(1024, default_limit: 8192)
  task = pool.spawn(1)
  _ = pool.push(task, 252)
  expect pool.push(task, 2000) fails OutOfMemory { .. }
  expect pool.set_limit(task, 0) fails LimitBelowDepth { .. }
  pool.finish(task)
  expect pool.starting_room(1) == 160
}

// In this pool, kind 1 has learned a starting room of nearly 4 KiB.
fn pool_with_large_kind() -> Stacks {
  var pool = Stacks.new(64 << 20)
  for _ in 0..20 {
    task = pool.spawn(1)
    for size in [60, 4096] { _ = pool.push(task, size) }
    pool.finish(task)
  }

  expect pool.starting_room(1) == 4088
  pool
}

test "small tasks that are left running keep their learned room, and fill the region" {
  var pool = pool_with_large_kind()
  for _ in 0..16_353 { _ = pool.push(pool.spawn(1), 60) }
  expect pool.push(pool.spawn(1), 60) fails OutOfMemory { .. }
}

test "small tasks that sleep give up their learned room, so 100,000 fit" {
  var pool = pool_with_large_kind()
  for _ in 0..100_000 {
    task = pool.spawn(1)
    expect pool.push(task, 60) succeeds
    pool.sleep(task)
  }
}

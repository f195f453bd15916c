import stacks { Frame, LimitBelowDepth, OutOfMemory, StackOverflow, Stacks, State, Usage }
import ./helpers { nap, put_in_state }

test "a push overflows exactly when it would pass the limit" {
  var pool = Stacks.new(1 << 20, default_limit: 128)
  task = pool.spawn()
  expect pool.push(task, 60) == Frame { offset: 0, size: 60 }
  expect pool.push(task, 60) == Frame { offset: 64, size: 60 }
  expect pool.push(task, 0) fails StackOverflow { frame_size: 0, depth: 128, limit: 128 }

  pool.set_limit(task, 135)
  expect pool.push(task, 0) fails StackOverflow { frame_size: 0, depth: 128, limit: 135 }
  pool.set_limit(task, 136)
  expect pool.push(task, 0) == Frame { offset: 128, size: 0 }

  expect pool.set_limit(task, 135) fails LimitBelowDepth { limit: 135, depth: 136 }
  expect pool.limit(task) == 136
  expect pool.push(task, 0) fails StackOverflow { frame_size: 0, depth: 136, limit: 136 }

  pool.set_limit(task, none)
  expect pool.push(task, 0) == Frame { offset: 136, size: 0 }
  pool.finish(task)
  expect pool.limit(pool.spawn()) == 128
}

test "the limit comes before memory, so an overflow puts no pressure on other tasks" {
  var pool = Stacks.new(1024)
  (sleeper, runaway) = (pool.spawn(), pool.spawn())
  for size in [124, 60] { _ = pool.push(sleeper, size) }
  pool.pop(sleeper)
  pool.sleep(sleeper)
  expect pool.free_bytes() == 352

  before = pool.counts
  pool.set_limit(runaway, 256)
  for size in [600, 2000] {
    expect pool.push(runaway, size) fails StackOverflow { depth: 0, limit: 256, .. }
  }

  expect pool.state(sleeper) is :sleeping and pool.usage(sleeper).spare_bytes == 528
  expect pool.state(runaway) is :running and pool.free_bytes() == 352 and pool.counts == before

  pool.set_limit(runaway, none)
  expect pool.push(runaway, 2000) fails OutOfMemory { .. }
  expect pool.push(runaway, 600) succeeds
  expect pool.usage(sleeper).spares == 0 and pool.counts.spares_reclaimed == 1
}

test "a limit of 0 allows no frame, and the next task doesn't inherit it" {
  var pool = Stacks.new(1024)
  task = pool.spawn()
  expect pool.limit(task) is none
  pool.set_limit(task, 0)
  nap(edit pool, task)
  expect pool.push(task, 0) fails StackOverflow { frame_size: 0, depth: 0, limit: 0 }
  expect pool.usage(task) == Usage {}

  pool.finish(task)
  next = pool.spawn()
  expect pool.limit(next) is none
  expect pool.push(next, 0) succeeds
}

test "a limit may be larger than any region" {
  var pool = Stacks.new(1024, default_limit: 1 << 56)
  task = pool.spawn()
  _ = pool.push(task, 4)
  expect pool.push(task, (1 << 56) - 12) fails OutOfMemory { .. }
  expect pool.push(task, (1 << 56) - 11) fails StackOverflow { .. }
}

test "a limit can be changed in any state, without waking its task" {
  var pool = Stacks.new(1024)
  (task, state) = (pool.spawn(), each(State.all))
  _ = pool.push(task, 60)
  put_in_state(edit pool, task, state)
  pool.set_limit(task, 64)
  expect pool.set_limit(task, 63) fails LimitBelowDepth { limit: 63, depth: 64 }
  expect pool.limit(task) == 64 and pool.state(task) == state

  if state is not :running { pool.wake(task) }
  expect pool.push(task, 0) fails StackOverflow { frame_size: 0, depth: 64, limit: 64 }
}

test "tasks that push in turn each keep to their own limit" {
  var pool = Stacks.new(1024, default_limit: 32)
  (short, tall) = (pool.spawn(), pool.spawn())
  pool.set_limit(tall, 48)
  for task in [short, tall, short, tall] { _ = pool.push(task, 12) }
  expect pool.push(short, 12) fails StackOverflow { depth: 32, limit: 32, .. }
  expect pool.push(tall, 12) succeeds
  expect pool.push(tall, 12) fails StackOverflow { depth: 48, limit: 48, .. }
}

expect "{StackOverflow { frame_size: 60, depth: 96, limit: 128 }}"
  == "a frame of 60 bytes at depth 96 would pass the stack's limit of 128"

expect "{LimitBelowDepth { limit: 63, depth: 64 }}"
  == "a limit of 63 is below the stack's depth of 64"

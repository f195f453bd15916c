import stacks { Frame, OutOfMemory, Stacks, Task, Usage }
import ./helpers { call, pattern, push_marked, put_in_state }

// Starts a task that has a frame of 400 bytes in one segment, and one of 200 in a second.
fn spawn_busy(edit pool: Stacks) -> Task {
  task = pool.spawn()
  call(edit pool, task, [508])
  for size in [400, 200] { _ = push_marked(edit pool, task, size, 1) }
  task
}

const busy_bytes = 2 * 528

fn unwind_busy(edit pool: Stacks, task: Task) {
  for size in [200, 400] {
    expect pool.top(task) is some(frame) and pool.bytes(task, frame) == pattern(size, 1)
    pool.pop(task)
  }
}

test "a long sleeper is packed into one exact block, and wakes with its frames" {
  var pool = Stacks.new(4096)
  task = spawn_busy(edit pool)
  pool.sleep(task)
  pool.advance_clock(9)
  expect pool.pack_long_sleepers(10) == 0
  pool.advance_clock(1)
  expect pool.pack_long_sleepers(10) == 1
  expect pool.usage(task) == Usage { segments: 1, segment_bytes: 16 + 408 + 208 }

  pool.wake(task)
  before = pool.counts.segments_allocated
  for _ in 0..100 { call(edit pool, task, [64]) }
  expect pool.counts.segments_allocated == before + 1
  unwind_busy(edit pool, task)
}

test "waking starts a task's sleep over" {
  var pool = Stacks.new(4096)
  (ann, bo) = (spawn_busy(edit pool), spawn_busy(edit pool))
  for task in [ann, bo] { pool.sleep(task) }
  pool.advance_clock(1 << 62)
  pool.wake(ann)
  pool.sleep(ann)
  expect pool.pack_long_sleepers(1) == 1
  expect pool.state(ann) is :sleeping and pool.state(bo) is :packed
}

test "a result can be written into a packed sleeper's frame" {
  var pool = Stacks.new(4096)
  task = pool.spawn()
  frame = pool.push(task, 4)
  pool.sleep(task)
  _ = pool.pack_long_sleepers(0)
  pool.bytes(task, frame).store_le32(0, 42)
  pool.wake(task)
  expect pool.bytes(task, frame).load_le32(0) == 42
}

test "pressure takes spares, then packs sleepers, and never packs a running task" {
  var pool = Stacks.new(3 * busy_bytes + 528 + 640)
  (running, recent, oldest) = (spawn_busy(edit pool), spawn_busy(edit pool), spawn_busy(edit pool))
  call(edit pool, running, [508])
  for task in [oldest, recent] { pool.sleep(task) }

  greedy = pool.spawn()
  _ = pool.push(greedy, 620)
  expect pool.usage(running).spares == 1
  _ = pool.push(greedy, 508)
  expect pool.usage(running).spares == 0 and pool.counts.sleepers_packed == 0
  expect pool.push(greedy, 2000) fails OutOfMemory { .. }
  expect pool.state(oldest) is :packed and pool.state(recent) is :packed
  expect pool.state(running) is :running and pool.usage(running).segment_bytes == busy_bytes

  // Even now, every sleeper can wake and return.
  for task in [oldest, recent] {
    pool.wake(task)
    unwind_busy(edit pool, task)
  }
}

test "pressure packs the longest sleepers, and no more than it needs" {
  var pool = Stacks.new(3 * 1024)
  sleepers = [pool.spawn(), pool.spawn(), pool.spawn()]
  for task in sleepers {
    call(edit pool, task, [1004])
    _ = pool.push(task, 8)
  }

  for index in [1, 2, 0] { pool.sleep(sleepers[index]) }
  _ = pool.push(pool.spawn(), 508)
  expect sleepers.map(task => pool.state(task)) == [:sleeping, :packed, :sleeping]
}

test "packing by age takes every spare first, but none if there's nobody to pack" {
  var pool = Stacks.new(4096)
  (running, sleeper) = (pool.spawn(), pool.spawn())
  for task in [running, sleeper] { call(edit pool, task, [508]) }
  pool.sleep(sleeper)
  expect pool.pack_long_sleepers(1) == 0 and pool.counts.spares_reclaimed == 0
  expect pool.pack_long_sleepers(0) == 1 and pool.free_bytes() == 4096
}

test "a frame gets free bytes that were scattered, unless it would leave under a 32nd free" {
  var pool = Stacks.new(8 * busy_bytes)
  all = List.filled_by(8, _ => spawn_busy(edit pool))
  for index in [0, 2, 4, 6] { pool.finish(all[index]) }

  greedy = pool.spawn()
  largest = 4 * busy_bytes - 8 * busy_bytes / 32 - 20
  expect pool.push(greedy, largest + 1) fails OutOfMemory { .. }
  _ = push_marked(edit pool, greedy, largest, 2)
  for index in [1, 3, 5, 7] {
    expect pool.usage(all[index]) == Usage { segments: 2, segment_bytes: busy_bytes }
    unwind_busy(edit pool, all[index])
  }
}

test "a small frame holds a huge former spare until its task is packed" {
  var pool = Stacks.new(1 << 20)
  task = pool.spawn()
  call(edit pool, task, [600_000])
  _ = pool.push(task, 8)
  expect pool.push(task, 600_000) fails OutOfMemory { frame_size: 600_000, free_bytes: 448_552 }

  put_in_state(edit pool, task, :packed)
  expect pool.usage(task) == Usage { segments: 1, segment_bytes: 32 }
  pool.wake(task)
  expect pool.push(task, 600_000) == Frame { offset: 16, size: 600_000 }
}

test "a task is packed after the longest sleep that the clock can count" {
  var pool = Stacks.new(1 << 20)
  task = pool.spawn()
  _ = pool.push(task, 60)
  pool.sleep(task)
  for ticks in [1 << 62, (1 << 62) - 1] { pool.advance_clock(ticks) }
  expect pool.pack_long_sleepers(Int.max_value()) == 1
  expect pool.usage(task) == Usage { segments: 1, segment_bytes: 80 }
}

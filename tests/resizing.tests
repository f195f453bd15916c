import stacks { Frame, OutOfMemory, StackOverflow, Stacks, Task, Usage }
import ./helpers { call, nap, pattern, push_marked, put_in_state }

// Whether the task's top frame starts with this many of the bytes that `push_marked` gave it.
fn top_keeps(pool: Stacks, task: Task, count: Int, salt: Int) -> Bool {
  pool.top(task) is some(top) and pool.bytes(task, top).starts_with(pattern(count, salt))
}

test "a frame that still fits is resized where it is" {
  var pool = Stacks.new(1 << 20)
  task = pool.spawn()
  bottom = push_marked(edit pool, task, 60, 1)
  _ = push_marked(edit pool, task, 20, 2)
  if each(false, true) { nap(edit pool, task) }

  expect pool.resize(task, 60) == Frame { offset: 64, size: 60 }
  expect top_keeps(pool, task, 20, 2) and pool.depth(task) == 128
  expect pool.resize(task, 5) == Frame { offset: 64, size: 5 }
  expect top_keeps(pool, task, 5, 2)
  expect pool.push(task, 8) == Frame { offset: 80, size: 8 }
  expect pool.counts.segments_allocated == 1 and pool.bytes(task, bottom) == pattern(60, 1)
}

test "a frame that outgrows its segment is walked, packed and popped like any other" {
  var pool = Stacks.new(1 << 20)
  task = pool.spawn()
  for salt in [1, 2] { _ = push_marked(edit pool, task, 60, salt) }
  (bottom, grown) = (Frame { offset: 0, size: 60 }, Frame { offset: 64, size: 1000 })
  expect pool.resize(task, 1000) == grown
  expect top_keeps(pool, task, 60, 2) and pool.depth(task) == 1072
  expect pool.walk(task).map(visit => visit.frame) == [grown, bottom]

  contents = copy pool.bytes(task, grown)
  put_in_state(edit pool, task, :packed)
  expect pool.usage(task) == Usage { segments: 1, segment_bytes: 1088 }
  expect pool.bytes(task, bottom) == pattern(60, 1) and pool.bytes(task, grown) == contents

  pool.wake(task)
  pool.pop(task)
  expect pool.top(task) == bottom
}

test "a frame that was packed can grow, and shrink to nothing" {
  var pool = Stacks.new(1 << 20)
  task = pool.spawn()
  _ = push_marked(edit pool, task, 60, 1)
  put_in_state(edit pool, task, :packed)
  expect pool.usage(task).segment_bytes == 80
  pool.wake(task)

  expect pool.resize(task, 200) == Frame { offset: 0, size: 200 }
  expect top_keeps(pool, task, 60, 1)
  expect pool.resize(task, 0) == Frame { offset: 0, size: 0 }
  expect pool.depth(task) == 8 and pool.usage(task) == Usage { segments: 1, segment_bytes: 528 }
  pool.finish(task)
  expect pool.free_bytes() == 1_048_576
}

test "the same size changes nothing, and the same footprint changes only the address" {
  var pool = Stacks.new(1 << 20)
  task = pool.spawn()
  _ = push_marked(edit pool, task, 60, 1)
  if each(false, true) { nap(edit pool, task) }

  expect pool.resize(task, 60) == Frame { offset: 0, size: 60 }
  expect top_keeps(pool, task, 60, 1)
  expect pool.resize(task, 58) == Frame { offset: 0, size: 58 }
  expect top_keeps(pool, task, 58, 1) and pool.depth(task) == 64
}

test "a resize finds memory as a push does, and a refusal leaves the frame as it was" {
  var pool = Stacks.new(1024)
  (ann, bo) = (pool.spawn(kind: 1), pool.spawn(kind: 2))
  for size in [124, 60] { _ = push_marked(edit pool, ann, size, size) }
  pool.pop(ann)
  pool.sleep(ann)
  _ = push_marked(edit pool, bo, 60, 1)
  expect pool.free_bytes() == 208

  for size in [2000, 1 << 32, 1 << 56] {
    expect pool.resize(bo, size) fails OutOfMemory(refusal)
      and refusal == OutOfMemory { frame_size: size, free_bytes: 208 }
  }

  expect pool.top(bo) == Frame { offset: 0, size: 60 } and top_keeps(pool, bo, 60, 1)
  expect pool.usage(ann).spares == 1

  expect pool.resize(bo, 400) == Frame { offset: 0, size: 400 }
  expect top_keeps(pool, bo, 60, 1)
  expect pool.usage(ann).spares == 0 and pool.state(ann) is :sleeping
}

test "a kind learns from a depth that a resize reached, and not from one that was refused" {
  var pool = Stacks.new(1 << 20)
  task = pool.spawn(kind: 1)
  _ = pool.push(task, 60)
  for size in [1020, 60] { _ = pool.resize(task, size) }
  if each(false, true) { expect pool.resize(task, 1_048_000) fails OutOfMemory { .. } }
  pool.finish(task)
  expect pool.starting_room(1) == 352
}

test "a resize overflows exactly when the frame's new size would pass the limit" {
  var pool = Stacks.new(1 << 20, default_limit: 112)
  task = pool.spawn(kind: 1)
  for size in [60, 20] { _ = push_marked(edit pool, task, size, size) }
  if each(false, true) { nap(edit pool, task) }

  expect pool.resize(task, 44) == Frame { offset: 64, size: 44 }
  (counts, free_bytes) = (pool.counts, pool.free_bytes())
  for size in [45, 1000, 1 << 56] {
    expect pool.resize(task, size) fails StackOverflow(overflow)
      and overflow == StackOverflow { frame_size: size, depth: 64, limit: 112 }
  }

  expect pool.top(task) == Frame { offset: 64, size: 44 } and top_keeps(pool, task, 20, 20)
  expect pool.counts == counts and pool.free_bytes() == free_bytes

  // Like any overflow, it stops the task from teaching its kind.
  expect pool.resize(task, 0) succeeds
  pool.set_limit(task, none)
  expect pool.resize(task, 2000) succeeds
  pool.finish(task)
  expect pool.starting_room(1) == 128
}

test "a repeated call that grows its frame across a boundary allocates only the first time" {
  var pool = Stacks.new(1 << 20)
  task = pool.spawn()
  _ = pool.push(task, each(60, 124))  // After 124, the next frame is alone in its segment.
  size = each(200, 1000)
  allocated = List.filled_by(10, salt => {
    _ = push_marked(edit pool, task, 20, salt)
    _ = pool.resize(task, size)
    expect top_keeps(pool, task, 20, salt)
    pool.pop(task)
    pool.counts.segments_allocated
  })

  expect allocated.all(count => count == allocated[0])
}

test "a repeated call that makes a call and then grows its frame allocates only the first time" {
  var pool = Stacks.new(1 << 20)
  task = pool.spawn()
  (bottom, size, grown) = each((500, 100, 600), (124, 60, 1000))
  _ = pool.push(task, bottom)
  allocated = List.filled_by(30, _ => {
    _ = pool.push(task, size)
    call(edit pool, task, [1000])
    _ = pool.resize(task, grown)
    pool.pop(task)
    pool.counts.segments_allocated
  })

  expect allocated.all(count => count == allocated[0])
}

test "a frame that outgrows a segment of its own keeps the spare for the calls above it" {
  var pool = Stacks.new(1 << 20)
  task = pool.spawn()
  _ = pool.push(task, 124)
  call(edit pool, task, [60])
  _ = pool.resize(task, 1020)
  call(edit pool, task, [60])
  expect pool.usage(task) == Usage { segments: 1, segment_bytes: 1040, spares: 1, spare_bytes: 528 }
  expect pool.counts.segments_allocated == 3
}

test "a frame keeps its bytes when its resize compacts the region, or is refused after pressure" {
  var pool = Stacks.new(2048)
  (gone, grower, sleeper) = (pool.spawn(), pool.spawn(), pool.spawn())
  _ = pool.push(gone, 800)
  _ = push_marked(edit pool, grower, 100, 1)
  _ = push_marked(edit pool, sleeper, 60, 2)
  pool.sleep(sleeper)
  pool.finish(gone)

  expect pool.resize(grower, 1741) fails OutOfMemory { frame_size: 1741, free_bytes: 1824 }
  expect pool.state(sleeper) is :packed and top_keeps(pool, grower, 100, 1)
  expect pool.resize(grower, 1740) == Frame { offset: 0, size: 1740 }
  expect top_keeps(pool, grower, 100, 1) and top_keeps(pool, sleeper, 60, 2)
}

// The call spreads a list of arguments, and is done with them before it recurses.
fn spread_and_shrink(edit pool: Stacks, task: Task, salt: Int) -> Frame {
  _ = push_marked(edit pool, task, 60, salt)
  _ = pool.resize(task, 4000)
  pool.resize(task, 60)
}

test "a recursion that grows and shrinks each frame doesn't run out of memory" {
  var pool = Stacks.new(1 << 20)
  task = pool.spawn()
  frames = List.filled_by(2000, salt => spread_and_shrink(edit pool, task, salt))
  expect pool.depth(task) == 128_000
  for salt, frame in frames { expect pool.bytes(task, frame) == pattern(60, salt) }
  pool.finish(task)
  expect pool.free_bytes() == 1_048_576
}

test "a recursion that grows and shrinks each frame overflows at its limit" {
  var pool = Stacks.new(1 << 20, default_limit: 32_768)
  task = pool.spawn()
  for salt in 0..450 { _ = spread_and_shrink(edit pool, task, salt) }
  expect spread_and_shrink(edit pool, task, 450) fails StackOverflow(overflow)
    and overflow == StackOverflow { frame_size: 4000, depth: 28_800, limit: 32_768 }
}

test "a frame that shrinks moves back once it could grow by half there, and leaves a spare" {
  var pool = Stacks.new(1 << 20)
  (task, sleeper) = (pool.spawn(), pool.spawn())
  bottom = push_marked(edit pool, task, 28, 1)
  _ = push_marked(edit pool, task, 1000, 2)
  if each(false, true) { nap(edit pool, task) }

  // The first segment has 96 bytes left.
  for size in [92, 61] { _ = pool.resize(task, size) }
  expect pool.usage(task) == Usage { segments: 2, segment_bytes: 144 + 1024 }
  expect pool.resize(task, 60) == Frame { offset: 32, size: 60 }
  expect pool.usage(task) == Usage { segments: 1, segment_bytes: 144, spares: 1, spare_bytes: 1024 }
  expect top_keeps(pool, task, 60, 2) and pool.bytes(task, bottom) == pattern(28, 1)

  put_in_state(edit pool, sleeper, :packed)
  expect pool.usage(task).spares == 0
}

test "nobody is packed to give a frame room to grow further" {
  var pool = Stacks.new(1 << 20)
  for _ in 0..100 {
    sleeper = pool.spawn()
    _ = pool.push(sleeper, 60)
    pool.sleep(sleeper)
  }

  task = pool.spawn(kind: 1)
  _ = pool.push(task, 480_000)
  expect pool.resize(task, 480_008) == Frame { offset: 0, size: 480_008 }
  expect pool.counts.sleepers_packed == 0
}

import stacks { Frame, Stacks, Usage }
import ./helpers { nap, pattern, push_marked }

test "unwinding keeps the frames below, and leaves a spare at each boundary" {
  var pool = Stacks.new(1 << 20)
  task = pool.spawn()
  for salt in 0..11 { _ = push_marked(edit pool, task, 60, salt) }
  expect pool.counts.segments_allocated == 3
  if each(false, true) { nap(edit pool, task) }

  pool.unwind(task, 704)
  expect pool.depth(task) == 704 and pool.usage(task) == Usage { segments: 3, segment_bytes: 1200 }

  pool.unwind(task, 64)
  bottom = Frame { offset: 0, size: 60 }
  expect pool.top(task) == bottom and pool.bytes(task, bottom) == pattern(60, 0)
  expect pool.usage(task) == Usage { segments: 1, segment_bytes: 144, spares: 2, spare_bytes: 1056 }
  for _ in 0..10 { _ = pool.push(task, 60) }
  expect pool.counts.segments_allocated == 3

  pool.unwind(task, 0)
  expect pool.top(task) is none and pool.usage(task) == Usage { spares: 3, spare_bytes: 1200 }
}

test "an empty stack can unwind to 0" {
  var pool = Stacks.new(0)
  task = pool.spawn()
  pool.unwind(task, 0)
  expect pool.depth(task) == 0
}

test "pressure finds the spares that unwinding left" {
  var pool = Stacks.new(1024)
  task = pool.spawn()
  for size in [60, 60, 60] { _ = pool.push(task, size) }
  if each(false, true) { nap(edit pool, task) }

  pool.unwind(task, 64)
  expect pool.push(pool.spawn(), 600) succeeds
  expect pool.counts.spares_reclaimed == 1
}

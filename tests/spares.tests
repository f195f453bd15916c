import stacks { Options, OutOfMemory, Stacks }
import ./helpers { call, nap }

test "repeated calls across one boundary allocate one segment, whatever their sizes" {
  var pool = Stacks.new(1 << 16)
  task = pool.spawn()
  _ = pool.push(task, 508)
  for size in 0..=508 { call(edit pool, task, [size]) }
  expect pool.counts.segments_allocated == 2
}

test "repeated calls across three boundaries allocate one segment for each" {
  var pool = Stacks.new(1 << 16)
  task = pool.spawn()
  for _ in 0..100 { call(edit pool, task, [500, 3000, 500]) }
  expect pool.counts.segments_allocated == 3 and pool.usage(task).spares == 3
}

test "a frame that's too large for the spare replaces it once" {
  var pool = Stacks.new(1 << 16)
  task = pool.spawn()
  _ = pool.push(task, 508)
  for _ in 0..100 {
    call(edit pool, task, [16])
    call(edit pool, task, [2000])
  }

  expect pool.counts.segments_allocated == 3 and pool.usage(task).spares == 1
}

test "pressure takes only the spares that it needs, oldest first" {
  var pool = Stacks.new(3 * 528)
  holders = [pool.spawn(), pool.spawn(), pool.spawn()]
  for task in holders { call(edit pool, task, [508]) }
  _ = pool.push(pool.spawn(), 508)
  expect holders.map(task => pool.usage(task).spares) == [0, 1, 1]
  expect pool.counts.spares_reclaimed == 1
}

test "a spare that's in use again isn't reclaimed until it's left again" {
  var pool = Stacks.new(528)
  (ann, bo) = (pool.spawn(), pool.spawn())
  call(edit pool, ann, [508])
  _ = pool.push(ann, 508)
  expect pool.push(bo, 508) fails OutOfMemory { .. }
  pool.pop(ann)
  expect pool.push(bo, 508) succeeds
}

test "a task that goes back into its spare keeps its place among the holders" {
  var pool = Stacks.new(2 * 528)
  (ann, bo) = (pool.spawn(), pool.spawn())
  call(edit pool, ann, [508])
  _ = pool.push(ann, 508)
  call(edit pool, bo, [508])
  pool.pop(ann)
  _ = pool.push(pool.spawn(), 508)
  expect pool.usage(ann).spares == 0 and pool.usage(bo).spares == 1
}

test "a frame larger than the region costs other tasks nothing" {
  var pool = Stacks.new(4096)
  holder = pool.spawn()
  call(edit pool, holder, [508])
  expect pool.push(pool.spawn(), 4096) fails OutOfMemory { .. }
  expect pool.counts.spares_reclaimed == 0
}

test "a frame larger than the region doesn't cost a task its own spare" {
  var pool = Stacks.new(4096)
  task = pool.spawn()
  call(edit pool, task, [508])
  expect pool.push(task, 4096) fails OutOfMemory { .. }
  expect pool.usage(task).spares == 1
}

test "any nest of calls allocates nothing when it's repeated, even after a sleep" (
  below: List<u8>,
  nest: List<(u8, Bool)>,
  segment_room: u8,
) {
  var pool = Stacks.new(1 << 22, Options { segment_room })
  task = pool.spawn()
  for size in below { _ = pool.push(task, size) }
  sizes = nest.map(((size, is_large)) => Int(size) * if is_large { 9 } else { 1 })
  call(edit pool, task, sizes)

  (counts, free_bytes) = (pool.counts, pool.free_bytes())
  for _ in 0..2 {
    call(edit pool, task, sizes)
    nap(edit pool, task)
  }

  expect pool.counts == counts and pool.free_bytes() == free_bytes
}

test "a nest deeper than the window leaves spares that pressure can find" {
  var pool = Stacks.new(1 << 14)
  (deep, sleeper) = (pool.spawn(), pool.spawn())
  _ = pool.push(sleeper, 8)
  pool.sleep(sleeper)

  depth = each(62, 63, 64, 127, 128)
  for _ in 0..depth { _ = pool.push(deep, 60) }
  for _ in 0..each(1, 9, 62) { pool.pop(deep) }
  expect pool.pack_long_sleepers(0) == 1 and pool.usage(deep).spares == 0
}

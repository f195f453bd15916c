import stacks { Stacks }
import ./helpers { call }

test "repeated calls across one boundary allocate one segment, whatever their sizes" {
  var pool = Stacks.new(1 << 16)
  task = pool.spawn()
  _ = pool.push(task, 508)
  for size in 0..=508 { call(edit pool, task, [size]) }
  expect pool.counts.segments_allocated == 2
}

test "repeated calls across three boundaries allocate one segment for each" {
  var pool = Stacks.new(1 << 16)
  task = pool.spawn()
  for _ in 0..100 { call(edit pool, task, [500, 3000, 500]) }
  expect pool.counts.segments_allocated == 3 and pool.usage(task).spares == 3
}

test "a frame that's too large for the spare replaces it once" {
  var pool = Stacks.new(1 << 16)
  task = pool.spawn()
  _ = pool.push(task, 508)
  for _ in 0..100 {
    call(edit pool, task, [16])
    call(edit pool, task, [2000])
  }

  expect pool.counts.segments_allocated == 3 and pool.usage(task).spares == 1
}

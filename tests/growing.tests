// Grows frames in small steps, as a runtime does when it spreads a list.

import stacks { Frame, Options, OutOfMemory, Stacks, Usage }
import ./helpers { call, pattern, push_marked }

// Rule 14. The tasks take turns, so neither can count on the bytes beside its frame staying free.
test "growing a frame in any small steps copies at most four times its final size" (
  below: u8,
  first_size: u16,
  steps: [u8; 4],
  segment_room: u8,
  makes_calls: Bool,
) {
  var pool = Stacks.new(4 << 20, Options { segment_room })
  growers = [pool.spawn(), pool.spawn()]
  for task in growers {
    for size in [Int(below), first_size] { _ = pool.push(task, size) }
  }

  var size = Int(first_size), copied = [0, 0]
  for round in 0..600 {
    grown = size + steps[round % 4]
    for index, task in growers {
      if makes_calls { call(edit pool, task, [60, 1000]) }
      before = pool.usage(task)
      _ = pool.resize(task, grown)
      if pool.usage(task) != before { copied[index] += size }
    }

    size = grown
  }

  for bytes in copied { expect bytes <= 4 * size }
}

// Apart from the frame, the free bytes are in at most two blocks, so one of them has half.
test "room that a frame didn't ask for never makes its next resize reclaim, pack or fail" (
  first_size: u16,
  steps: List<u8>,
) {
  region_size = 1 << 18
  var pool = Stacks.new(region_size)
  (sleeper, task) = (pool.spawn(), pool.spawn())
  _ = pool.push(sleeper, 60)
  call(edit pool, sleeper, [500])
  pool.sleep(sleeper)
  available = pool.free_bytes()

  var size = 512 + Int(first_size)
  _ = pool.push(task, size)
  for step in steps.first_items(50) {
    size += step
    _ = pool.resize(task, size)
  }

  // It's the same if the frame that's resized is a newer one, in that room.
  if each(false, true) and pool.usage(task).segment_bytes >= pool.depth(task) + 24 {
    _ = pool.push(task, 0)
  }

  left = available - 16 - pool.depth(task)
  if each(false, true) {
    expect pool.resize(task, left / 16 * 8 - 20) succeeds
    expect pool.counts.spares_reclaimed == 0 and pool.counts.sleepers_packed == 0
  } else {
    expect pool.resize(task, left - region_size / 32 - 20) succeeds
  }
}

test "a frame that needs the region compacted to move still gets room to grow" {
  var pool = Stacks.new(1 << 16)
  task = pool.spawn()
  _ = pool.push(task, 8)
  for size in 16..=31_000 by 8 { _ = pool.resize(task, size) }
  expect pool.counts.segments_allocated < 50
}

test "a frame that moves gets room to grow by half, and moves again only once that's used" {
  var pool = Stacks.new(1 << 20)
  task = pool.spawn()
  _ = pool.push(task, 1000)
  for size in [1008, 1508] {
    _ = pool.resize(task, size)
    expect pool.usage(task) == Usage { segments: 1, segment_bytes: 1528 }
    expect pool.counts.segments_allocated == 2
  }

  _ = pool.resize(task, 1509)
  expect pool.usage(task) == Usage { segments: 1, segment_bytes: 2280 }
  expect pool.counts.segments_allocated == 3
}

test "no other task can take a frame's room to grow, but its own refused resize gives it back" {
  var pool = Stacks.new(4096)
  (grower, other) = (pool.spawn(), pool.spawn())
  _ = push_marked(edit pool, grower, 1500, 1)
  frame = pool.resize(grower, 1508)
  expect pool.usage(grower) == Usage { segments: 1, segment_bytes: 1656 }
  expect pool.free_bytes() == 2440
  expect pool.push(other, 2300) fails OutOfMemory { .. }
  expect pool.usage(grower) == Usage { segments: 1, segment_bytes: 1656 }

  expect pool.resize(grower, 2500) fails OutOfMemory { .. }
  expect pool.usage(grower) == Usage { segments: 1, segment_bytes: 1528 }
  expect pool.free_bytes() == 2568
  expect pool.top(grower) == Frame { offset: 0, size: 1508 }
  expect pool.bytes(grower, frame).starts_with(pattern(1500, 1))
  expect pool.push(other, 2300) succeeds
}

import stacks { Frame, Options, OutOfMemory, Stacks, Task }
import ./helpers { pattern, push_marked, put_in_state }

test "tasks that push in turn keep their own frames, at the same addresses" {
  var pool = Stacks.new(1 << 16)
  (ann, bo) = (pool.spawn(), pool.spawn())
  sizes = [0, 1, 100, 508, 509, 5000, 3]
  for size in sizes {
    expect push_marked(edit pool, ann, size, 1) == push_marked(edit pool, bo, size, 2)
  }

  for size in reverse sizes {
    for (task, salt) in [(ann, 1), (bo, 2)] {
      frame = pool.top(task) else panic("a frame is missing")
      expect pool.bytes(task, frame) == pattern(size, salt)
      pool.pop(task)
    }
  }

  expect pool.top(ann) is none and pool.depth(ann) == 0
}

test "one frame can fill the region, and a refusal leaves it alone" {
  var pool = Stacks.new(120)
  task = pool.spawn()
  expect pool.push(task, 101) fails OutOfMemory { frame_size: 101, free_bytes: 120 }
  frame = push_marked(edit pool, task, 100, 1)
  expect pool.push(task, each(0, 1 << 32, 1 << 56)) fails OutOfMemory { free_bytes: 0, .. }
  expect pool.top(task) == frame and pool.bytes(task, frame) == pattern(100, 1)
}

test "an empty region refuses every frame" {
  var pool = Stacks.new(0)
  expect pool.push(pool.spawn(), 0) fails OutOfMemory { .. }
}

expect "{OutOfMemory { frame_size: 90, free_bytes: 16 }}"
  == "no room for a frame of 90 bytes (16 bytes are free in all)"

test "finishing frees a task's frames and spares" {
  var pool = Stacks.new(4096)
  task = pool.spawn()
  for _ in 0..4 { _ = pool.push(task, 400) }
  pool.pop(task)
  pool.finish(task)
  expect pool.free_bytes() == 4096
  expect pool.spawn() != task
}

test "tasks that are alive at once have their own stacks, however the slots are reused" (
  steps: List<u8?>,
) {
  var pool = Stacks.new(1 << 20), alive = List<Task>()
  for step in steps {
    if step is some(choice) and not alive.is_empty() {
      pool.finish(alive.remove(choice % alive.size))
    } else {
      task = pool.spawn()
      expect not alive.has(task) and pool.top(task) is none and pool.state(task) is :running
      _ = pool.push(task, 4)
      alive.push(task)
    }

    expect alive.all(task => pool.depth(task) == 8)
  }
}

test "every frame of a long chain is found after it's regrown, cut down and compacted" (
  sizes: [u8; 5],
) {
  var pool = Stacks.new(1 << 17, Options { initial_room: 0, max_learned_room: 0, segment_room: 0 })
  fillers = List.filled_by((1 << 17) / 288, _ => {
    filler = pool.spawn()
    _ = pool.push(filler, 268)
    filler
  })

  for index in 0..fillers.size by 2 { pool.finish(fillers[index]) }
  task = pool.spawn()
  var frames = List<Frame>()
  for depth in [10_000, 4000, 12_000] {
    while pool.depth(task) > depth and frames.pop() is not none { pool.pop(task) }
    while pool.depth(task) < depth {
      frames.push(push_marked(edit pool, task, sizes[(frames.size + depth / 7) % 5], frames.size))
    }
  }

  put_in_state(edit pool, task, :packed)
  _ = push_marked(edit pool, pool.spawn(), 20_000, 0)  // Only compacting makes room for this.
  expect pool.usage(task).segments > 40
  for salt, frame in frames { expect pool.bytes(task, frame) == pattern(frame.size, salt) }
}

test "a popped frame's address lends a later frame of the same size in its place" {
  var pool = Stacks.new(1 << 20)
  task = pool.spawn()
  kept = pool.push(task, 60)
  pool.pop(task)
  _ = push_marked(edit pool, task, 60, 1)
  expect pool.bytes(task, kept) == pattern(60, 1)
}

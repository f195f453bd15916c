import stacks { Stacks, State, Task, Usage }
import ./helpers { nap, pattern, push_marked, put_in_state }

fn addresses(pool: Stacks, task: Task) -> List<(u32, u32)> {
  pool.walk(task).map(visit => (visit.frame.offset, visit.frame.size))
}

test "a walk gives each frame and its bytes, newest first, in any state" {
  var pool = Stacks.new(1 << 20)
  (task, state) = (pool.spawn(), each(State.all))
  expect pool.walk(task).count() == 0

  for salt, size in [60, 0, 1000, 13] { _ = push_marked(edit pool, task, size, salt) }
  put_in_state(edit pool, task, state)
  expect addresses(pool, task) == [(1080, 13), (72, 1000), (64, 0), (0, 60)]
  for index, visit in pool.walk(task).list() {
    expect visit.bytes == pattern(visit.frame.size, 3 - index)
  }

  expect pool.state(task) == state
  if state is :packed {
    expect pool.usage(task) == Usage { segments: 1, segment_bytes: 1120 }
  }

  if state is not :running { pool.wake(task) }
  pool.unwind(task, 72)
  expect addresses(pool, task) == [(64, 0), (0, 60)]
}

test "a walk has frames from before and after a sleep, and none of another task's" {
  var pool = Stacks.new(1 << 20)
  (task, other) = (pool.spawn(), pool.spawn())
  _ = pool.push(other, 5)
  _ = pool.push(task, 60)
  nap(edit pool, task)
  _ = pool.push(task, 200)
  expect addresses(pool, task) == [(64, 200), (0, 60)]
  expect addresses(pool, other) == [(0, 5)]
}

test "a walk can stop early and go on, and stays at its end" {
  var pool = Stacks.new(1 << 20)
  task = pool.spawn()
  frames = List.filled_by(200, _ => pool.push(task, 60))
  var walk = pool.walk(task)
  for frame in reverse frames { expect walk.next()?.frame == frame }
  for _ in 0..2 { expect walk.next() is none }
}

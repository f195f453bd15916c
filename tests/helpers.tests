import stacks { Frame, Stacks, State, Task }

// Bytes that differ from place to place, so that a frame that has slipped doesn't match.
pub fn pattern(size: Int, salt: Int) -> List<u8> {
  List.filled_by(size, at => u8.wrap(salt * 31 + at * 7 + at / 256))
}

pub fn push_marked(edit pool: Stacks, task: Task, size: Int, salt: Int) -> Frame {
  frame = pool.push(task, size)
  pool.bytes(task, frame).copy_from(pattern(size, salt))
  frame
}

// Pushes frames of these sizes, one on another, and pops them all.
pub fn call(edit pool: Stacks, task: Task, sizes: [Int]) {
  for size in sizes { _ = pool.push(task, size) }
  for _ in sizes { pool.pop(task) }
}

// The task has to be running. To pack it, this packs every sleeper.
pub fn put_in_state(edit pool: Stacks, task: Task, state: State) {
  if state is not :running { pool.sleep(task) }
  if state is :packed { _ = pool.pack_long_sleepers(0) }
}

// Frames from before a sleep are recorded in another way than newer ones, so tests try both.
pub fn nap(edit pool: Stacks, task: Task) {
  pool.sleep(task)
  pool.wake(task)
}

import runtime
import sim
import stacks { Frame, LimitBelowDepth, OutOfMemory, StackOverflow, Stacks, Task }
import tasks
import ./helpers { nap }

// Gives `misuse` a task with one frame, and returns the message of the panic that follows.
fn panic_message(
  misuse: concurrent fn(
    edit Stacks,
    Task,
    Frame,
  ) fails StackOverflow | OutOfMemory | LimitBelowDepth,
) -> Text {
  sim.allow_panics(1)
  tasks.isolated(() => {
    var pool = Stacks.new(4096)
    task = pool.spawn()
    frame = pool.push(task, 8)
    misuse(edit pool, task, frame)
  }) catch tasks.StopReport(_) {
    return runtime.last_stop()?.message else "no details"
  }

  "no panic"
}

type Call = read | push | pop | resize | finish | limit | set_limit | walk | unwind | sleep | state

fn Call.make(self, edit pool: Stacks, task: Task, frame: Frame) {
  match self {
    :read => _ = pool.bytes(task, frame)
    :push => _ = pool.push(task, 8)
    :pop => pool.pop(task)
    :resize => _ = pool.resize(task, 8)
    :finish => pool.finish(task)
    :limit => _ = pool.limit(task)
    :set_limit => pool.set_limit(task, 0)
    :walk => _ = pool.walk(task)
    :unwind => pool.unwind(task, 0)
    :sleep => pool.sleep(task)
    :state => _ = pool.state(task)
  }
}

test "a finished task's handle can't reach the task that takes its slot" {
  call = each(Call.all)
  message = panic_message((edit pool, gone, frame) => {
    pool.finish(gone)
    _ = pool.push(pool.spawn(), 8)
    call.make(edit pool, gone, frame)
  })

  expect message.contains("the task has finished")
}

test "another pool's task can't reach a vacant slot" {
  call = each(Call.all)
  message = panic_message((edit pool, gone, frame) => {
    pool.finish(gone)

    // The other pool's second task has the handle that this pool's next one will get.
    var other = Stacks.new(0)
    other.finish(other.spawn())
    call.make(edit pool, other.spawn(), frame)
  })

  expect message.contains("the task has finished, or is from another Stacks")
}

test "a frame that was popped can't be read" {
  message = panic_message((edit pool, task, frame) => {
    pool.pop(task)
    _ = pool.bytes(task, frame)
  })

  expect message.contains("the task has no such frame")
}

test "an address that isn't a frame's can't be read, before or after a sleep" {
  (offset, size) = each((0, 7), (0, 24), (8, 8), (16, 8), (48, 0), (0xffff_ffff, 0xffff_ffff))
  has_slept = each(false, true)
  message = panic_message((edit pool, task, _) => {
    _ = pool.push(task, 24)
    if has_slept { nap(edit pool, task) }

    _ = pool.bytes(task, Frame { offset: u32(offset), size: u32(size) })
  })

  expect message.contains("the task has no such frame")
}

test "the largest frame size can't be read from a task that has just woken" {
  message = panic_message((edit pool, task, _) => {
    nap(edit pool, task)
    _ = pool.bytes(task, Frame { offset: 0, size: 0xffff_ffff })
  })

  expect message != "no panic"
}

test "an empty stack can't be popped" {
  message = panic_message((edit pool, task, _) => {
    for _ in 0..2 { pool.pop(task) }
  })

  expect message.contains("the task has no frame to pop")
}

test "a sleeper can't push, pop or sleep again" {
  (call, is_packed) = (each(Call.push, Call.pop, Call.sleep), each(true, false))
  message = panic_message((edit pool, task, frame) => {
    pool.sleep(task)
    if is_packed { _ = pool.pack_long_sleepers(0) }
    call.make(edit pool, task, frame)
  })

  expect message.contains("the task is asleep")
}

test "a running task can't be woken" {
  expect panic_message((edit pool, task, _) => pool.wake(task)).contains("the task isn't asleep")
}

test "a popped frame's address can't reach the frames that now lie across its place" {
  is_packed = each(false, true)
  message = panic_message((edit pool, _, _) => {
    task = pool.spawn()
    popped = pool.push(task, 24)
    nap(edit pool, task)
    pool.pop(task)
    for size in [8, 60] { _ = pool.push(task, size) }
    pool.sleep(task)
    if is_packed { _ = pool.pack_long_sleepers(0) }
    _ = pool.bytes(task, popped)
  })

  expect message.contains("the task has no such frame")
}

test "nothing that's written in a frame can pass for a frame" {
  offset = each(0..64)
  message = panic_message((edit pool, _, _) => {
    task = pool.spawn()
    frame = pool.push(task, 100)
    pool.bytes(task, frame).store_le32(offset + 28, 24)
    pool.sleep(task)
    _ = pool.bytes(task, Frame { offset: u32(offset), size: 24 })
  })

  expect message.contains("the task has no such frame")
}

test "an address that ends partway through a frame's last word can't pass for a frame" {
  message = panic_message((edit pool, _, _) => {
    task = pool.spawn()
    frames = [pool.push(task, 100), pool.push(task, 8)]
    pool.bytes(task, frames[0]).store_le32(96, 24)
    pool.sleep(task)
    _ = pool.bytes(task, Frame { offset: 68, size: 24 })
  })

  expect message.contains("the task has no such frame")
}

test "the clock can't go back" {
  expect panic_message((edit pool, _, _) => pool.advance_clock(-1)) != "no panic"
}

test "the clock can't reach 2^63" {
  last_ticks = each(0, 1)
  message = panic_message((edit pool, _, _) => {
    for ticks in [1 << 62, (1 << 62) - 1, last_ticks] { pool.advance_clock(ticks) }
  })

  expect (message == "no panic") == (last_ticks == 0)
}

test "a push on a sleeper panics, even if it would overflow" {
  message = panic_message((edit pool, task, _) => {
    pool.set_limit(task, 16)
    pool.sleep(task)
    _ = pool.push(task, 8)
  })

  expect message.contains("the task is asleep")
}

test "a task can't unwind to a depth that isn't a frame's, even if it once was" {
  (depth, has_slept) = (each(32, 4, 72, 1 << 32), each(false, true))
  message = panic_message((edit pool, task, _) => {
    pool.pop(task)
    for size in [28, 28] { _ = pool.push(task, size) }
    nap(edit pool, task)  // This writes their trailers, and the next frame lies over the first.
    for _ in 0..2 { pool.pop(task) }
    _ = pool.push(task, 60)
    if has_slept { nap(edit pool, task) }

    pool.unwind(task, depth)
  })

  expect message.contains("the task has no frame at that depth")
}

test "a task can't unwind to a negative depth" {
  message = panic_message((edit pool, task, _) => pool.unwind(task, -pool.depth(task)))
  expect message != "no panic"
}

test "a sleeper can't unwind, even to its own depth" {
  (depth, is_packed) = (each(0, 16), each(false, true))
  message = panic_message((edit pool, task, _) => {
    pool.sleep(task)
    if is_packed { _ = pool.pack_long_sleepers(0) }
    pool.unwind(task, depth)
  })

  expect message.contains("the task is asleep")
}

test "a resized frame's old address can't be read" {
  (size, has_slept) = (each(0, 58, 61, 100, 1000), each(false, true))
  message = panic_message((edit pool, _, _) => {
    task = pool.spawn()
    frame = pool.push(task, 60)
    if has_slept { nap(edit pool, task) }

    _ = pool.resize(task, size)
    _ = pool.bytes(task, frame)
  })

  expect message.contains("the task has no such frame")
}

test "an empty stack can't be resized" {
  has_pushed = each(false, true)
  message = panic_message((edit pool, task, _) => {
    pool.pop(task)
    _ = pool.resize(if has_pushed { task } else { pool.spawn() }, 0)
  })

  expect message.contains("the task has no frame to resize")
}

test "a sleeper can't resize, even to the same size or past its limit" {
  (size, is_packed) = (each(0, 60, 1000), each(false, true))
  message = panic_message((edit pool, _, _) => {
    task = pool.spawn()
    pool.set_limit(task, 64)
    _ = pool.push(task, 60)
    pool.sleep(task)
    if is_packed { _ = pool.pack_long_sleepers(0) }
    _ = pool.resize(task, size)
  })

  expect message.contains("the task is asleep")
}

test "a region of 4 GiB or more is refused" (excess: u32) {
  size = 4_294_967_296 + each(0, Int(excess))
  message = panic_message((edit pool, _, _) => { pool = Stacks.new(size) })
  expect message != "no panic"  // A guard has no message.
}

// Rules that take more than one call, or a write through `bytes`. Each function makes the real
// calls, and is only here for its claims.

part of stacks

// Rule 1. `bytes` lends nothing but a frame that its task has now.
fn read_frame(pool: Stacks, task: Task, frame: Frame) -> List<u8> {
  claim if pool.is_valid() {
    any own in pool.frames(task) { own.offset == frame.offset and own.bytes == result }
  }

  at = pool.locate(task, frame)
  lent = pool.bytes(task, frame)
  proof if pool.is_valid() { pool.lends(task, frame, at) }
  copy lent
}

// Rule 1. Whatever is written in a frame changes that frame alone, so no two frames overlap.
fn write_frame(edit pool: Stacks, task: Task, frame: Frame, written: [u8]) {
  spec was = (old pool).frames(task)
  claim if (old pool).is_valid() {
    pool.is_valid()
      and pool.follows_but(task.index(), old pool)
      and pool.reach(task) == (old pool).reach(task)
      and pool.frames(task).size == was.size
      and every index in 0..was.size {
        pool.frames(task)[index]
          == if was[index].offset == frame.offset {
            Content { offset: frame.offset, bytes: written }
          } else {
            was[index]
          }
      }
  }

  at = pool.locate(task, frame)
  pool.bytes(task, frame).copy_from(written)
  proof if (old pool).is_valid() {
    pool.survives_writing(task.index(), (old pool).position_of(task, frame, at), written, old pool)
    (old pool).lends(task, frame, at)
    (old pool).look_at_spot(task.index(), (old pool).position_of(task, frame, at))
    prove fit_in(pool.frames(task), pool.limit_at(task.index()))
  }
}

// Rule 2. The task may sleep between its calls.
fn call_again_and_again(edit pool: Stacks, task: Task, size: Size, naps: [Bool])
    fails StackOverflow | OutOfMemory {
  claim if (old pool).is_valid() {
    pool.counts.segments_allocated <= old pool.counts.segments_allocated + 1
  }

  for done, takes_nap in naps {
    invariant if (old pool).is_valid() {
      pool.is_valid()
        and pool.counts.segments_allocated <= old pool.counts.segments_allocated + min(done, 1)
        and (done == 0 or footprint(size) <= pool.reach(task))
    }

    _ = pool.push(task, size)
    pool.pop(task)
    if takes_nap {
      pool.sleep(task)
      pool.wake(task)
    }
  }
}

// Rule 5.
fn unused_room(pool: Stacks, task: Task) -> Int {
  claim if pool.is_valid() and pool.is_packed(task) { result == 0 }

  usage = pool.usage(task)
  usage.segment_bytes + usage.spare_bytes - 16 * usage.segments - pool.depth(task)
}

// Rule 6. Only its own push or resize gives a task memory, so a task that has finished goes on
// holding none.
fn finish_all(edit pool: Stacks, tasks: [Task]) {
  claim if (old pool).is_valid() and every index in 0..old pool.slots.size {
    (old pool).holds_nothing(index) or any task in tasks { task.index() == index }
  } {
    pool.free_bytes() == pool.memory.size and pool.memory.is_one_free_block()
  }

  for done, task in tasks {
    invariant if (old pool).is_valid() {
      pool.is_valid()
        and (every earlier in 0..done { pool.holds_nothing(tasks[earlier].index()) })
        and every index in 0..pool.slots.size {
          if (old pool).holds_nothing(index) { pool.holds_nothing(index) }
        }
    }

    pool.finish(task)
  }

  proof if pool.is_valid() and every index in 0..pool.slots.size { pool.holds_nothing(index) } {
    hold_nothing(pool.slots, pool.slots.size)
    pool.memory.is_whole_again()
  }
}

// Rule 10. After any number of steps, a walk gives the next frame down, or none if that was all.
fn walk_past(pool: Stacks, task: Task, steps: Size) -> Visit? {
  spec frames = pool.frames(task)
  claim if pool.is_valid() {
    (result is none) == (steps >= frames.size)
      and if result is some(visit) { visit.shows(frames[frames.size - 1 - steps]) }
  }

  proof pool.look_at(task.index())
  var rest = pool.walk(task)
  for done in 0..steps {
    invariant if pool.is_valid() {
      walk.is_on(rest, pool.stack_at(task.index()), pool.window, pool.memory)
        and rest.left() == max(frames.size - done, 0)
    }

    _ = rest.next()
  }

  rest.next()
}

// Rule 8, in the words of the calls that a runtime has.
fn is_too_deep(pool: Stacks, task: Task) -> Bool {
  claim if pool.is_valid() { not result }

  depth = pool.depth(task)
  proof if pool.is_valid() { pool.look_at_depth(task.index(), 0) }
  pool.limit(task) is some(limit) and depth > limit
}

// Rule 13. Whenever a task sleeps, which frees nothing, it holds little but spares and the room for
// its next frames.
fn held_below_top(edit pool: Stacks, task: Task) -> Int {
  claim if (old pool).is_valid() { 2 * result <= 7 * pool.depth_at(task.index()) }

  pool.sleep(task)
  top = pool.slots[task.index()].stack.current
  pool.usage(task).segment_bytes - (top.end - top.top)
}

// A frame can always shrink, however full the region is and whatever its task's limit.
fn shrink_top(edit pool: Stacks, task: Task, size: Size) fails StackOverflow | OutOfMemory {
  require pool.top(task) is some(top) and size <= top.size
  claim if (old pool).is_valid() { succeeds and pool.has_taken_nothing(old pool) }

  proof pool.look_at(task.index())
  _ = pool.resize(task, size)
}

// Runs a hundred thousand tasks under pressure, and uses the far end of the largest region.

import stacks { Stacks }
import ../bench/crowd { Crowd }

fn confirm(is_true: Bool, what: Str) {
  if not is_true { fail Unmet { what } }
}

data Unmet { what: Text }

// The tasks' frames take about 35 MiB, and their segments would take far more unpacked.
fn many_tasks() {
  region_size = 42 << 20
  var tasks = Crowd.new(region_size)
  for _ in 0..100_000 { tasks.add() }
  for _ in 0..500_000 { tasks.run_one() }
  confirm(tasks.refusals == 0, "no push is refused")
  confirm(tasks.pool.counts.sleepers_packed > 100_000, "there was pressure")

  // By now the free bytes are in small pieces.
  greedy = tasks.pool.spawn()
  _ = tasks.pool.push(greedy, 1 << 20)
  tasks.pool.finish(greedy)

  tasks.finish_all()
  _ = tasks.pool.push(tasks.pool.spawn(), region_size - 20)
}

fn largest_region() {
  region_size = (1 << 32) - 8
  var pool = Stacks.new(region_size)
  (giant, small) = (pool.spawn(), pool.spawn())
  _ = pool.push(giant, region_size - 1024)
  frames = [(giant, pool.push(giant, 8)), (small, pool.push(small, 8))]
  for (task, frame) in frames {
    pool.bytes(task, frame).store_le64(0, u64(frame.offset) + 1)
    pool.sleep(task)
  }

  confirm(pool.pack_long_sleepers(0) == 2, "both sleepers are packed")
  for (task, frame) in frames {
    pool.wake(task)
    confirm(pool.bytes(task, frame).load_le64(0) == u64(frame.offset) + 1, "a frame is kept")
    pool.finish(task)
  }

  _ = pool.push(pool.spawn(), region_size - 20)
}

fn main() {
  many_tasks()
  largest_region()
}

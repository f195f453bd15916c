// Runs a hundred thousand tasks under pressure, and uses the far end of the largest region.

import stacks { Counts, Stacks }
import ../bench/crowd { Crowd }
import ../bench/server { Server }

fn confirm(is_true: Bool, what: Str) {
  if not is_true { fail Unmet { what } }
}

data Unmet { what: Text }

// The tasks' frames take about 35 MiB, and their segments would take far more unpacked.
fn many_tasks() {
  region_size = 42 << 20
  var tasks = Crowd.new(region_size)
  for _ in 0..100_000 { tasks.add() }
  for _ in 0..500_000 { tasks.run_one() }
  confirm(tasks.refusals == 0, "no push is refused")
  confirm(tasks.pool.counts.sleepers_packed > 100_000, "there was pressure")

  // By now the free bytes are in small pieces.
  greedy = tasks.pool.spawn()
  _ = tasks.pool.push(greedy, 1 << 20)
  tasks.pool.finish(greedy)

  tasks.finish_all()
  _ = tasks.pool.push(tasks.pool.spawn(), region_size - 20)
}

// The plain version is too slow for this size, so the numbers are from before any tuning. Under
// pressure they depend on where every segment was put.
fn server_load(mebibytes: Int, free_bytes: Int, counts: Counts) {
  var server = Server.new(mebibytes << 20, 100_000)
  server.run(2_000_000)
  confirm(server.refusals == 0, "no push is refused")
  confirm(server.checksum == 1_344_484_185_187, "the frames hold what was written")
  confirm(server.pool.free_bytes() == free_bytes, "the same bytes are free")
  confirm(server.pool.counts == counts, "the same work was done")
}

fn largest_region() {
  region_size = (1 << 32) - 8
  var pool = Stacks.new(region_size)
  (giant, small) = (pool.spawn(), pool.spawn())
  _ = pool.push(giant, region_size - 1024)
  frames = [(giant, pool.push(giant, 8)), (small, pool.push(small, 8))]
  for (task, frame) in frames {
    pool.bytes(task, frame).store_le64(0, u64(frame.offset) + 1)
    pool.sleep(task)
  }

  confirm(pool.pack_long_sleepers(0) == 2, "both sleepers are packed")
  for (task, frame) in frames {
    pool.wake(task)
    confirm(pool.bytes(task, frame).load_le64(0) == u64(frame.offset) + 1, "a frame is kept")
    pool.finish(task)
  }

  _ = pool.push(pool.spawn(), region_size - 20)
}

fn main() {
  many_tasks()
  server_load(256, 214_885_968, Counts {
    segments_allocated: 1_465_516,
    spares_reclaimed: 1_148_850,
    sleepers_packed: 204_322,
  })

  server_load(44, 2_079_872, Counts {
    segments_allocated: 3_063_930,
    spares_reclaimed: 2_755_134,
    sleepers_packed: 283_165,
  })

  largest_region()
}

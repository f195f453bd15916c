// Runs a hundred thousand tasks under pressure and beside a runaway, times deep stacks and growing
// frames, and uses the far end of the largest region.

import random
import stacks { Counts, Frame, Kind, OutOfMemory, StackOverflow, Stacks, Task }
import ../bench/crowd { Crowd }
import ../bench/server { Server }

fn confirm(is_true: Bool, what: Str) {
  if not is_true { fail Unmet { what } }
}

data Unmet { what: Text }

// The tasks' frames take about 35 MiB, and their segments would take far more unpacked.
fn many_tasks() {
  region_size = 42 << 20
  var tasks = Crowd.new(region_size)
  for _ in 0..100_000 { tasks.add() }
  for _ in 0..500_000 { tasks.run_one() }
  confirm(tasks.refusals == 0, "no push is refused")
  confirm(tasks.pool.counts.sleepers_packed > 100_000, "there was pressure")

  // By now the free bytes are in small pieces.
  greedy = tasks.pool.spawn()
  _ = tasks.pool.push(greedy, 1 << 20)
  tasks.pool.finish(greedy)

  tasks.finish_all()
  _ = tasks.pool.push(tasks.pool.spawn(), region_size - 20)
}

// The plain version is too slow for this size, so the numbers are from before any tuning. Under
// pressure they depend on where every segment was put.
fn server_load(mebibytes: Int, free_bytes: Int, counts: Counts) {
  var server = Server.new(mebibytes << 20, 100_000)
  server.run(2_000_000)
  confirm(server.refusals == 0, "no push is refused")
  confirm(server.checksum == 1_344_484_185_187, "the frames hold what was written")
  confirm(server.pool.free_bytes() == free_bytes, "the same bytes are free")
  confirm(server.pool.counts == counts, "the same work was done")
}

// Each has one frame of this size, which is filled with its number.
fn add_sleepers(edit pool: Stacks, frame_size: Int) -> List<Task> {
  List.filled_by(100_000, number => {
    task = pool.spawn()
    frame = pool.push(task, frame_size)
    pool.bytes(task, frame).fill(u8.wrap(number))
    pool.sleep(task)
    task
  })
}

// Each frame's first byte is 1, and its footprint is 104.
fn run_away(edit pool: Stacks, task: Task) {
  loop {
    frame = pool.push(task, 100)
    pool.bytes(task, frame)[0] = 1
  }
}

fn run_away_resizing(edit pool: Stacks, task: Task) {
  loop {
    _ = pool.push(task, 60)
    for size in [48_000, 60] { _ = pool.resize(task, size) }
  }
}

// Gives `run` a task with a limit of 1 MiB among sleepers, and checks that it leaves them alone.
fn with_limited_task(kind: Kind, run: fn(edit Stacks, Task) fails OutOfMemory | Unmet) {
  var pool = Stacks.new(128 << 20)
  sleepers = add_sleepers(edit pool, 60)
  task = pool.spawn(kind)
  pool.set_limit(task, 1_048_576)
  run(edit pool, task)

  confirm(pool.counts.sleepers_packed == 0, "no sleeper is packed")
  for sleeper in sleepers[..1000] {
    pool.wake(sleeper)
    _ = pool.push(sleeper, 100)
  }
}

fn runaway_with_limit() {
  with_limited_task(kind: 0, (edit pool, task) => {
    run_away(edit pool, task) catch StackOverflow(overflow) {
      confirm(overflow.depth == 1_048_528, "it overflows at its limit")
    }

    confirm(pool.walk(task).count() == 10_082, "every push below the limit succeeds")
  })
}

fn runaway_that_resizes() {
  with_limited_task(kind: 1, (edit pool, task) => {
    run_away_resizing(edit pool, task) catch StackOverflow(overflow) {
      expected = StackOverflow { frame_size: 48_000, depth: 1_000_576, limit: 1_048_576 }
      confirm(overflow == expected and pool.depth(task) == 1_000_640, "it overflows at its limit")
    }

    Log.line("A runaway that resizes holds {pool.usage(task).segment_bytes} bytes")
  })
}

fn runaway_without_limit() {
  var pool = Stacks.new(128 << 20)
  _ = add_sleepers(edit pool, 60)
  task = pool.spawn()
  run_away(edit pool, task) catch OutOfMemory(_) {}
  (depth, usage) = (pool.depth(task), pool.usage(task))
  confirm(usage.segments > 10_000, "the stack is in many segments")

  start = Clock.monotonic()
  var sum = 0
  for visit in pool.walk(task) { sum += visit.bytes[0] }
  pool.unwind(task, 0)
  spent = Clock.monotonic() - start
  Log.line("Walked and unwound {sum} frames, in {usage.segments} segments, in {spent}")
  confirm(spent < 500ms, "walking and unwinding take well under a second")
  confirm(sum * 104 == depth, "the walk reads every frame")
  confirm(pool.usage(task).spare_bytes == usage.segment_bytes, "every segment is now a spare")
}

fn push_numbered(edit pool: Stacks, task: Task, size: Int, number: Int) -> Frame {
  frame = pool.push(task, size)
  pool.bytes(task, frame).store_le32(0, u32(number))
  frame
}

// A new task reads its bottom frame in each call, and then every frame, in a scattered order.
fn read_deep_stack(edit pool: Stacks, size: Int, calls: Int) {
  task = pool.spawn(kind: 99)
  var start = Clock.monotonic(), frames: List<Frame> = [push_numbered(edit pool, task, 60, 0)]
  for number in 1..=calls {
    frames.push(push_numbered(edit pool, task, size, number))
    confirm(pool.bytes(task, frames[0]).load_le32(0) == 0, "the bottom frame is kept")
    confirm(Clock.monotonic() - start < 2s, "the bottom frame is quick to read")
  }

  pushing = Clock.monotonic() - start
  start = Clock.monotonic()
  for turn in 0..frames.size {
    number = turn * 7919 % frames.size
    confirm(pool.bytes(task, frames[number]).load_le32(0) == number, "every frame is kept")
    confirm(Clock.monotonic() - start < 2s, "every frame is quick to read")
  }

  reading = Clock.monotonic() - start
  Log.line("Filled {pool.usage(task).segments} segments in {pushing}, and read them in {reading}")
}

fn deep_stack_among_sleepers() {
  var pool = Stacks.new(64 << 20)
  sleepers = add_sleepers(edit pool, 640)
  for number in 0..sleepers.size by 2 { pool.finish(sleepers[number]) }
  read_deep_stack(edit pool, 200, 100_000)
  confirm(pool.counts.sleepers_packed == 0, "no sleeper is packed")
  for number in 1..sleepers.size by 2 {
    kept = pool.bytes(sleepers[number], Frame { offset: 0, size: 640 })
    confirm(kept.all(byte => byte == u8.wrap(number)), "the sleepers keep their bytes")
  }
}

fn deep_stack_on_server() {
  var server = Server.new(96 << 20, 100_000)
  server.run(2_000_000)
  read_deep_stack(edit server.pool, 200, 100_000)
}

// Rule 15. The memory is in holes, spares and sleepers' unused room of any sizes, so some of these
// stacks grow only by pressure.
fn deep_stack_in_any_region(seed: u32) {
  var pool = Stacks.new(64 << 20), rng = random.new(seed), sleepers = List<Task>()
  (largest, finished_share) = (rng.between(600, 2000), F64(seed % 4) / 5.0)
  while pool.free_bytes() > 8192 {
    task = pool.spawn()
    _ = pool.push(task, rng.between(500, largest))
    pool.pop(task)
    if rng.chance(0.5) { _ = pool.push(task, rng.below(100)) }
    pool.sleep(task)
    sleepers.push(task)
  }

  for task in sleepers {
    if rng.chance(finished_share) { pool.finish(task) }
  }

  read_deep_stack(edit pool, rng.between(60, 250), 100_000)
}

// The frame grows by 8 bytes at a time, and each new word is given the frame's size.
fn spread_arguments(region_size: Int, final_size: Int, limit: Duration) {
  var pool = Stacks.new(region_size)
  task = pool.spawn()
  start = Clock.monotonic()
  var frame = pool.push(task, 8)
  for size in 8..=final_size by 8 {
    frame = pool.resize(task, size)
    pool.bytes(task, frame).store_le64(size - 8, u64(size))
    confirm(pool.counts.segments_allocated < 200, "a growing frame allocates few segments")
  }

  spent = Clock.monotonic() - start
  Log.line("Grew to {final_size} bytes, with {pool.counts.segments_allocated} segments, in {spent}")
  confirm(spent < limit, "growing takes time in proportion to the final size")
  for size in 8..=final_size by 8 {
    confirm(pool.bytes(task, frame).load_le64(size - 8) == u64(size), "every argument is kept")
  }
}

fn largest_region() {
  region_size = (1 << 32) - 8
  var pool = Stacks.new(region_size)
  (giant, small) = (pool.spawn(), pool.spawn())
  _ = pool.push(giant, region_size - 1024)
  frames = [(giant, pool.push(giant, 8)), (small, pool.push(small, 8))]
  for (task, frame) in frames {
    pool.bytes(task, frame).store_le64(0, u64(frame.offset) + 1)
    pool.sleep(task)
  }

  confirm(pool.pack_long_sleepers(0) == 2, "both sleepers are packed")
  for (task, frame) in frames {
    pool.wake(task)
    confirm(pool.bytes(task, frame).load_le64(0) == u64(frame.offset) + 1, "a frame is kept")
    pool.finish(task)
  }

  _ = pool.push(pool.spawn(), region_size - 20)
}

fn largest_sizes() {
  for size in [4_294_967_289, 4_294_967_295] {
    confirm(Stacks.new(size).free_bytes() == 4_294_967_288, "a size under 4 GiB is rounded down")
  }
}

// The frame grows until it ends where the largest region does.
fn largest_resize() {
  region_size = (1 << 32) - 8
  var pool = Stacks.new(region_size)
  task = pool.spawn()
  first = pool.push(task, 8)
  pool.bytes(task, first).store_le64(0, 42)
  largest = pool.free_bytes() - 20
  for size in [largest, 8, largest] {
    frame = pool.resize(task, size)
    confirm(frame.size == size and pool.bytes(task, frame).load_le64(0) == 42, "a frame is kept")
  }

  pool.pop(task)
  _ = pool.push(task, 8)
  confirm(pool.resize(task, largest).size == largest, "a new frame grows as far")
  pool.finish(task)
  confirm(pool.free_bytes() == region_size, "no memory is lost")
}

fn main() {
  many_tasks()
  server_load(256, 214_885_968, Counts {
    segments_allocated: 1_465_516,
    spares_reclaimed: 1_148_850,
    sleepers_packed: 204_322,
  })

  server_load(44, 2_079_872, Counts {
    segments_allocated: 3_063_930,
    spares_reclaimed: 2_755_134,
    sleepers_packed: 283_165,
  })

  runaway_with_limit()
  runaway_that_resizes()
  runaway_without_limit()
  deep_stack_among_sleepers()
  deep_stack_on_server()
  for seed in 0..8 { deep_stack_in_any_region(u32(seed)) }
  spread_arguments(64 << 20, 2 << 20, 1s)
  spread_arguments(256 << 20, 64 << 20, 10s)
  largest_region()
  largest_sizes()
  largest_resize()
}

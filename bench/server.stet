// The load of a busy server: a few of its tasks are busy, and the rest are mostly asleep.

import stacks { Frame, OutOfMemory, StackOverflow, Stacks, Task }

const kind_count = 8
const wakes_per_tick = 10_000
const long_sleep = 30
const max_nesting = 13
const deep_nesting = 2000

// For each kind of task, the most frames that one sleeps with.
const max_frames = [1, 2, 3, 4, 5, 6, 8, 9]

// A generator that's cheap enough to leave the package as what's timed.
type Dice { state: u64 = 1 }

fn Dice.below(edit self, limit: u32) -> Int {
  @state = @state *% 6_364_136_223_846_793_005 +% 1_442_695_040_888_963_407
  Int(((@state >> 32) * u64(limit)) >> 32)
}

fn Dice.small_frame(edit self) -> Int { 16 + @below(185) }

fn Dice.call_frame(edit self) -> Int {
  if @below(200) == 0 { 1024 + @below(7 * 1024 + 1) } else { @small_frame() }
}

data Connection { task: Task, bottom: Frame }

pub type Server {
  pub pool: Stacks,
  // The sum of all that the tasks have read back.
  pub readonly checksum: u64 = 0,
  pub readonly refusals: Int = 0,
  connections: List<Connection> = [],
  calls: List<Frame> = List.filled(deep_nesting, Frame { offset: 0, size: 0 }),
  dice: Dice = Dice {},
  wakes: Int = 0,
}

pub fn Server.new(region_size: Int, task_count: Int) -> Server fails StackOverflow | OutOfMemory {
  var server = Server { pool: Stacks.new(region_size) }
  for id in 0..task_count {
    connection = server.connect(id)
    server.connections.push(connection)
  }

  server
}

// One task in 50 is busy, and every 100 wakes one of those gives way to another.
pub fn Server.run(edit self, wakes: Int) fails StackOverflow | OutOfMemory {
  count = u32(@connections.size)
  for _ in 0..wakes {
    is_busy = @dice.below(10) < 9
    place = if is_busy {
      @wakes / 100 + @dice.below(max(count / 50, 1))
    } else {
      @dice.below(count)
    }

    // The prime scatters the busy tasks among the others.
    @serve(Int(u32.wrap(place * 7919) % count))
    @wakes += 1
    if @wakes % wakes_per_tick == 0 {
      @pool.advance_clock(1)
      _ = @pool.pack_long_sleepers(long_sleep)
    }
  }
}

// The sum of the sizes of the sleepers' frames, with their padding.
pub fn Server.frame_bytes(self) -> Int { @connections.sum(it => @pool.depth(it.task)) }

fn Server.connect(edit self, id: Int) -> Connection fails StackOverflow | OutOfMemory {
  kind = id % kind_count
  task = @pool.spawn(u32(kind))
  bottom = enter(edit @pool, task, @dice.small_frame(), u64(id))
  for _ in 0..@dice.below(u32(max_frames[kind])) {
    _ = enter(edit @pool, task, @dice.small_frame(), u64(id))
  }

  @pool.sleep(task)
  Connection { task, bottom }
}

fn Server.serve(edit self, id: Int) fails StackOverflow | OutOfMemory {
  Connection { task, bottom } = @connections[id]
  @pool.wake(task)

  // Two or three chains of 3 to 13 calls make 20 on average.
  for _ in 0..2 + @dice.below(2) { @call(task, 3 + @dice.below(max_nesting - 2)) }
  if id % 1000 == 7 and @dice.below(10) == 0 { @call(task, deep_nesting) }
  @checksum = @checksum +% words_of(@pool, task, bottom)

  match @dice.below(100) {
    0..=1 => {
      @pool.finish(task)
      @connections[id] = @connect(id)
      return
    }
    2..=26 => {
      @pool.pop(task)
      frame = enter(edit @pool, task, @dice.small_frame(), u64(@wakes))
      if frame.offset == 0 { @connections[id].bottom = frame }
    }
    else => {}
  }

  @pool.sleep(task)
}

// Makes nested calls, and returns from them all. A refused call ends the nesting early.
fn Server.call(edit self, task: Task, nesting: Int) {
  var depth = 0
  while depth < nesting {
    @calls[depth] = enter(edit @pool, task, @dice.call_frame(), u64(depth)) catch OutOfMemory(_) {
      @refusals += 1
      break
    }

    depth += 1
  }

  for level in reverse 0..depth {
    @checksum = @checksum +% words_of(@pool, task, @calls[level])
    @pool.pop(task)
  }
}

// Pushes a frame, and writes its first two words and its last.
inline fn enter(edit pool: Stacks, task: Task, size: Int, value: u64) -> Frame
    fails StackOverflow | OutOfMemory {
  frame = pool.push(task, size)
  edit locals = pool.bytes(task, frame)
  locals.store_le32(0, u32.wrap(value))
  locals.store_le64(4, value +% u64(frame.offset))
  locals.store_le32(size - 4, frame.size)
  frame
}

inline fn words_of(pool: Stacks, task: Task, frame: Frame) -> u64 {
  locals = pool.bytes(task, frame)
  u64(locals.load_le32(0)) +% locals.load_le64(4) +% u64(locals.load_le32(locals.size - 4))
}

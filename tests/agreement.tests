// Makes the same calls on a Stacks and on the plain version, and expects the same answers.

import random
import stacks { Frame, LimitBelowDepth, Options, OutOfMemory, StackOverflow, Stacks, Task }
import ./plain { PlainStacks }

const kind_count = 3

data Marked { frame: Frame, mark: u8 }
data Member { task: Task, id: Int, frames: List<Marked> = [] }

// How a call that can be refused has ended.
type Answer =
  | frame(Frame)
  | done
  | overflow(StackOverflow)
  | out_of_memory(OutOfMemory)
  | limit_below_depth(LimitBelowDepth)

fn answer_to(call: fn() -> Answer fails StackOverflow | OutOfMemory | LimitBelowDepth) -> Answer {
  call() catch refusal {
    match refusal {
      StackOverflow(overflow) => :overflow(overflow)
      OutOfMemory(shortage) => :out_of_memory(shortage)
      LimitBelowDepth(mistake) => :limit_below_depth(mistake)
    }
  }
}

type Pair { fast: Stacks, plain: PlainStacks, rng: random.Rng, members: List<Member> = [] }

fn Pair.new(
  seed: u32,
  region_size: Int,
  options: Options,
  task_count: Int,
  default_limit: Size? = none,
) -> Pair {
  var pair = Pair {
    fast: Stacks.new(region_size, options, default_limit),
    plain: PlainStacks.new(region_size, options, default_limit),
    rng: random.new(seed),
  }

  for _ in 0..task_count {
    member = pair.spawn()
    pair.members.push(member)
  }

  pair
}

fn Pair.spawn(edit self) -> Member {
  kind = u32(@rng.below(kind_count))
  Member { task: @fast.spawn(kind), id: @plain.spawn(kind) }
}

fn Pair.replace(edit self, who: Int) {
  @fast.finish(@members[who].task)
  @plain.finish(@members[who].id)
  @members[who] = @spawn()
}

fn Pair.push(edit self, who: Int, size: Int) {
  edit member = @members[who]
  answer = answer_to(() => :frame(@plain.push(member.id, size)))
  expect answer_to(() => :frame(@fast.push(member.task, size))) == answer
  :frame(frame) = answer else return

  mark = u8(@rng.below(256))
  @fast.bytes(member.task, frame).fill(mark)
  member.frames.push(Marked { frame, mark })
}

fn Pair.resize(edit self, who: Int, size: Int) {
  @ensure_awake(who)
  edit member = @members[who]
  Marked { frame: was, mark } = member.frames.last() else return
  answer = answer_to(() => :frame(@plain.resize(member.id, size)))
  expect answer_to(() => :frame(@fast.resize(member.task, size))) == answer
  :frame(frame) = answer else return

  expect @fast.bytes(member.task, frame).first_items(was.size).all(byte => byte == mark)
  new_mark = u8(@rng.below(256))
  @fast.bytes(member.task, frame).fill(new_mark)
  member.frames[member.frames.size - 1] = Marked { frame, mark: new_mark }
}

// Most limits are near the task's depth, on either side of it.
fn Pair.change_limit(edit self, who: Int) {
  Member { task, id, .. } = @members[who]
  near = max(@plain.depth(id) + @rng.between(-16, 200), 0)
  limit: Size? = if @rng.chance(0.2) { none } else { near }
  answer = answer_to(() => {
    @plain.set_limit(id, limit)
    :done
  })

  expect answer_to(() => {
    @fast.set_limit(task, limit)
    :done
  }) == answer
}

fn Pair.pop(edit self, who: Int) {
  edit member = @members[who]
  marked = member.frames.pop() else return
  expect is_intact(@fast, member.task, marked)
  @fast.pop(member.task)
  @plain.pop(member.id)
}

// The plain version just pops.
fn Pair.unwind(edit self, who: Int) {
  @ensure_awake(who)
  edit member = @members[who]
  for _ in 0..@rng.below(member.frames.size + 1) {
    _ = member.frames.pop()
    @plain.pop(member.id)
  }

  @fast.unwind(member.task, @plain.depth(member.id))
}

fn is_intact(pool: Stacks, task: Task, marked: Marked) -> Bool {
  pool.bytes(task, marked.frame) == List.filled(marked.frame.size, marked.mark)
}

fn Pair.sleep(edit self, who: Int) {
  @fast.sleep(@members[who].task)
  @plain.sleep(@members[who].id)
}

fn Pair.ensure_awake(edit self, who: Int) {
  if @plain.state(@members[who].id) is :running { return }
  @fast.wake(@members[who].task)
  @plain.wake(@members[who].id)
}

fn Pair.tick(edit self, ticks: Int, age: Int) {
  @fast.advance_clock(ticks)
  @plain.advance_clock(ticks)
  expect @fast.pack_long_sleepers(age) == @plain.pack_long_sleepers(age)
}

fn Pair.compare(self, who: Int) {
  Member { task, id, frames } = @members[who]
  expect @fast.state(task) == @plain.state(id) and @fast.usage(task) == @plain.usage(id)
  expect @fast.top(task) == @plain.top(id) and @fast.depth(task) == @plain.depth(id)
  expect @fast.limit(task) == @plain.limit(id)
  expect @fast.counts == @plain.counts and @fast.free_bytes() == @plain.free_bytes()
  if frames.first() is some(bottom) { expect is_intact(@fast, task, bottom) }
}

fn Pair.compare_all(self) {
  for who, member in @members {
    @compare(who)
    expect member.frames.all(marked => is_intact(@fast, member.task, marked))
    expect @fast.walk(member.task).map(visit => visit.frame)
      == member.frames.map(marked => marked.frame).reversed()
    expect @fast.walk(member.task)
      .all(visit => visit.bytes == @fast.bytes(member.task, visit.frame))
  }

  for kind in 0..kind_count {
    expect @fast.starting_room(u32(kind)) == @plain.starting_room(u32(kind))
  }
}

// One task makes a run of calls of any sort, and is often left running.
fn Pair.wander(edit self) {
  who = @rng.below(@members.size)
  largest = [12, 100, 100, 300][@rng.below(4)]
  for _ in 0..1 + @rng.below(12) {
    @ensure_awake(who)
    match @rng.below(100) {
      0..=1 => @replace(who)
      2..=3 => @replace(@rng.below(@members.size))
      4..=7 => @tick(@rng.below(3), @rng.below(5) - 1)
      8..=19 => @sleep(who)
      20..=24 => @push(who, @rng.below(2500))
      25 => {
        for _ in 0..@rng.below(100) { @push(who, @rng.below(20)) }
      }
      26..=27 => {
        for _ in 0..@rng.below(100) { @pop(who) }
      }
      28..=64 => @pop(who)
      else => @push(who, @rng.below(largest))
    }

    @compare(who)
  }

  @compare_all()
}

// A turn of a server like bench/server.stet's, in which the first few tasks are the busy ones.
fn Pair.serve(edit self) {
  who = @rng.below(if @rng.chance(0.9) { 5 } else { @members.size })
  @ensure_awake(who)
  depth = @members[who].frames.size
  for _ in 0..2 {
    for _ in 0..if @rng.chance(0.002) { 300 } else { @rng.between(3, 13) } {
      @push(who, if @rng.chance(0.005) { @rng.between(1024, 8192) } else { @rng.between(16, 200) })
    }

    @compare(who)
    while @members[who].frames.size > depth { @pop(who) }
  }

  if @rng.chance(0.02) { @replace(who) } else if @rng.chance(0.25) { @pop(who) }
  while @members[who].frames.size <= who % 5 and @fast.free_bytes() > 1000 {
    @push(who, @rng.between(16, 200))
  }

  @sleep(who)
  @compare(who)
}

test "any calls get the plain version's answers" (seed: u32, size: u8, extra_tasks: u8) {
  var pair = Pair.new(seed, 101 * Int(size), Options {}, 1 + extra_tasks % 8)
  for _ in 0..40 { pair.wander() }
}

test "calls get the plain version's answers with any options" (seed: u32, options: Options) {
  var pair = Pair.new(seed, 8192, options, 4)
  for _ in 0..40 { pair.wander() }
}

test "calls get the plain version's answers with tiny segments" (seed: u32, room: u8) {
  options = Options { initial_room: room % 32, max_learned_room: 64, segment_room: room / 4 }
  var pair = Pair.new(seed, 8192, options, 3)
  for _ in 0..40 { pair.wander() }
}

test "calls get the plain version's answers with limits" (seed: u32, default_limit: u8) {
  var pair = Pair.new(seed, 6000, Options {}, 4, 9 * Int(default_limit))
  for _ in 0..40 {
    pair.change_limit(pair.rng.below(4))
    pair.wander()
  }
}

test "calls get the plain version's answers with unwinding" (seed: u32, room: u8) {
  var pair = Pair.new(seed, 6000, Options { segment_room: 2 * Int(room) }, 3)
  for _ in 0..40 {
    pair.wander()
    pair.unwind(pair.rng.below(3))
    pair.compare_all()
  }
}

test "calls get the plain version's answers with resizing" (seed: u32, room: u8, has_limits: Bool) {
  var pair = Pair.new(seed, 6000, Options { segment_room: 2 * Int(room) }, 3)
  for _ in 0..40 {
    if has_limits { pair.change_limit(pair.rng.below(3)) }
    pair.wander()
    for _ in 0..pair.rng.below(6) {
      largest = [12, 100, 300, 2500][pair.rng.below(4)]
      pair.resize(pair.rng.below(3), pair.rng.below(largest))
      pair.compare_all()
    }
  }
}

test "calls get the plain version's answers through a long run" {
  var pair = Pair.new(1, each(6000, 20_000, 1 << 20), Options {}, 8)
  for _ in 0..600 { pair.wander() }
}

test "a small server gets the plain version's answers, in a tight region or a roomy one" {
  var pair = Pair.new(1, each(48_000, 1 << 20), Options {}, 80)
  for _ in 0..30 {
    for _ in 0..50 { pair.serve() }
    pair.tick(1, 6)
    pair.compare_all()
  }
}

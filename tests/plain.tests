// The plain version of Stacks, which the fast one has to agree with in every answer. It has no
// bytes, links or caches: a task is a list of segments, and the free blocks are one list that's
// searched from end to end.

import stacks { Counts, Frame, LimitBelowDepth, Options, OutOfMemory, StackOverflow, State, Usage }

const header = 16

data Block { at: Int, size: Int }
data Segment { block: Block, sizes: List<Int> = [] }

data PlainTask {
  kind: u32,
  limit: Size?,
  segments: List<Segment> = [],
  spares: List<Block> = [],  // The nearest is last.
  state: State = :running,
  peak: Int = 0,
  reported_peak: Int = 0,
  has_overflowed: Bool = false,
  has_had_extra_room: Bool = false,
  slept_at: Int = 0,
}

// A task is known by its place in `tasks`, which is never used again.
pub type PlainStacks {
  size: Int,
  options: Options,
  default_limit: Size?,
  free: List<Block>,  // The one that was last added or changed is last.
  tasks: List<PlainTask> = [],
  estimates: Map<u32, Int> = Map(),
  spare_holders: List<Int> = [],
  sleepers: List<Int> = [],
  now: Int = 0,
  pub readonly counts: Counts = Counts {},
}

fn room_for(size: Int) -> Int { (size + 4).round_up(8) }

fn half_again(room: Int) -> Int { room + room / 16 * 8 }

fn Segment.used(self) -> Int { header + @sizes.sum(size => room_for(size)) }

fn PlainTask.depth(self) -> Int { @segments.sum(segment => segment.used() - header) }

pub fn PlainStacks.new(region_size: Int, options: Options, default_limit: Size?) -> PlainStacks {
  size = region_size / 8 * 8
  PlainStacks {
    size,
    options,
    default_limit,
    free: if size > 0 { [Block { at: 0, size }] } else { [] },
  }
}

pub fn PlainStacks.spawn(edit self, kind: u32) -> Int {
  @tasks.push(PlainTask { kind, limit: @default_limit })
  @tasks.size - 1
}

pub fn PlainStacks.finish(edit self, id: Int) {
  if @tasks[id].peak > 0 { @learn(id) }
  _ = @free_spares(id)
  while @tasks[id].segments.pop() is some(segment) { @release(segment.block) }
  @spare_holders.retain(other => other != id)
  @sleepers.retain(other => other != id)
}

pub fn PlainStacks.set_limit(edit self, id: Int, limit: Size?) fails LimitBelowDepth {
  if limit is some(bytes) and @depth(id) > bytes {
    fail LimitBelowDepth { limit: bytes, depth: @depth(id) }
  }

  @tasks[id].limit = limit
}

pub fn PlainStacks.push(edit self, id: Int, size: Int) -> Frame fails StackOverflow | OutOfMemory {
  offset = @depth(id)
  @check_limit(id, offset, size)

  last = @tasks[id].segments.last()
  if not (last is some(top) and top.used() + room_for(size) <= top.block.size) {
    block = @next_segment(id, offset, header + room_for(size))
      else fail OutOfMemory { frame_size: size, free_bytes: @free_bytes() }

    @tasks[id].segments.push(Segment { block })
  }

  edit task = @tasks[id]
  task.segments[task.segments.size - 1].sizes.push(size)
  task.peak = max(task.peak, task.depth())
  Frame { offset: u32(offset), size: u32(size) }
}

pub fn PlainStacks.pop(edit self, id: Int) {
  edit task = @tasks[id]
  var segment = task.segments.pop() else panic("there's no frame")
  _ = segment.sizes.pop()
  if segment.sizes.is_empty() {
    task.spares.push(segment.block)
    @spare_holders.push_unique(id)
  } else {
    task.segments.push(segment)
  }
}

pub fn PlainStacks.resize(edit self, id: Int, size: Int) -> Frame
    fails StackOverflow | OutOfMemory {
  top = @top(id) else panic("there's no frame")
  @check_limit(id, top.offset, size)

  level = @tasks[id].segments.size - 1
  home = @tasks[id].segments[level]
  is_alone = home.sizes.size == 1
  if is_alone and @tasks[id].segments.get(level - 1) is some(below) {
    if below.used() + half_again(room_for(size)) <= below.block.size {
      @pop(id)
      return @push(id, size)
    }
  }

  if home.used() - room_for(top.size) + room_for(size) > home.block.size {
    block = @larger_segment(id, top, header + room_for(size), is_alone)
      else fail OutOfMemory { frame_size: size, free_bytes: @free_bytes() }

    @tasks[id].segments.push(Segment { block })
  }

  edit task = @tasks[id]
  _ = task.segments[level].sizes.pop()
  task.segments[task.segments.size - 1].sizes.push(size)
  task.peak = max(task.peak, task.depth())
  if task.segments[level].sizes.is_empty() { @release(task.segments.remove(level).block) }
  Frame { offset: top.offset, size: u32(size) }
}

pub fn PlainStacks.sleep(edit self, id: Int) {
  if @tasks[id].peak > max(@tasks[id].reported_peak, @estimate(@tasks[id].kind)) { @learn(id) }

  edit task = @tasks[id]
  (task.state, task.slept_at, task.reported_peak) = (:sleeping, @now, task.peak)
  @sleepers.push(id)
}

pub fn PlainStacks.wake(edit self, id: Int) {
  @tasks[id].state = :running
  @sleepers.retain(other => other != id)
}

pub fn PlainStacks.advance_clock(edit self, ticks: Int) { @now += ticks }

pub fn PlainStacks.pack_long_sleepers(edit self, ticks: Int) -> Int {
  due = @sleepers.count(id => @now - @tasks[id].slept_at >= ticks)
  for _ in 0..due {
    while not @spare_holders.is_empty() { @reclaim_next() }
    @pack_next()
  }

  due
}

pub fn PlainStacks.state(self, id: Int) -> State { @tasks[id].state }

pub fn PlainStacks.depth(self, id: Int) -> Int { @tasks[id].depth() }

pub fn PlainStacks.limit(self, id: Int) -> Size? { @tasks[id].limit }

pub fn PlainStacks.top(self, id: Int) -> Frame? {
  size = try (try @tasks[id].segments.last()).sizes.last()
  Frame { offset: u32(@depth(id) - room_for(size)), size: u32(size) }
}

pub fn PlainStacks.usage(self, id: Int) -> Usage {
  PlainTask { segments, spares, .. } = @tasks[id]
  Usage {
    segments: segments.size,
    segment_bytes: segments.sum(segment => segment.block.size),
    spares: spares.size,
    spare_bytes: spares.sum(block => block.size),
  }
}

pub fn PlainStacks.starting_room(self, kind: u32) -> Int { @estimate(kind).round_up(8) }

pub fn PlainStacks.free_bytes(self) -> Int { @free.sum(block => block.size) }

fn PlainStacks.estimate(self, kind: u32) -> Int { @estimates.get(kind) else @options.initial_room }

fn PlainStacks.learn(edit self, id: Int) {
  PlainTask { kind, peak, has_overflowed, .. } = @tasks[id]
  if has_overflowed { return }

  estimate = @estimate(kind)
  if peak < estimate {
    @estimates[kind] = estimate - (estimate - peak).ceil_div(8)
  } else if estimate < @options.max_learned_room {
    @estimates[kind] = estimate + (min(peak, @options.max_learned_room) - estimate).ceil_div(4)
  }
}

fn PlainStacks.check_limit(edit self, id: Int, offset: Int, size: Int) {
  if @limit(id) is some(limit) and room_for(size) > limit - offset {
    @tasks[id].has_overflowed = true
    fail StackOverflow { frame_size: size, depth: offset, limit }
  }
}

fn PlainStacks.next_segment(edit self, id: Int, offset: Int, least: Int) -> Block? {
  edit task = @tasks[id]
  if task.spares.last() is some(spare) and spare.size >= least { return task.spares.pop() }
  if least > @size { return none }

  usual_room = @options.segment_room.round_up(8)
  room = if task.segments.is_empty() and task.spares.is_empty() {
    @starting_room(task.kind)
  } else {
    max(usual_room, (offset / 4).round_up(8))
  }

  if @tasks[id].spares.pop() is some(small) { @release(small) }
  block =
    try @find_room(least, max(least, header + room), max(least, header + min(room, usual_room)))
  @counts.segments_allocated += 1
  block
}

// For a top frame that has outgrown its segment.
fn PlainStacks.larger_segment(
  edit self,
  id: Int,
  top: Frame,
  least: Int,
  is_alone: Bool,
) -> Block? {
  if least > @size { return none }
  if not is_alone and @tasks[id].spares.pop() is some(spare) {
    if spare.size >= least { return spare }
    @release(spare)
  }

  usual_size = header + @options.segment_room.round_up(8)
  usual = max(least, usual_size)
  liked = header + half_again(room_for(top.size))
  extra = @most_allowed(usual, liked) - usual
  var sizes = List.filled_by(32, halvings => usual + (extra >> halvings) / 8 * 8)
  deep = header + (Int(top.offset) / 4).round_up(8)
  if deep > sizes[0] { sizes.insert(0, deep) }

  var found: Block? = none
  for size in sizes { found = found else @allocate(size) }
  if found is none {
    level = @tasks[id].segments.size - 1
    home = @tasks[id].segments[level]
    if @tasks[id].has_had_extra_room and home.block.size > usual_size {
      block = @cut(home)
      @tasks[id].segments[level].block = block
    }

    found = try @find_room(least, usual, usual, liked)
  }

  if found is some(block) and block.size > usual { @tasks[id].has_had_extra_room = true }
  @counts.segments_allocated += 1
  found
}

fn PlainStacks.most_allowed(self, usual: Int, liked: Int) -> Int {
  left = @free_bytes() - (usual - header)
  max(usual, min(liked, usual + left / 64 * 8))
}

// The steps of the README's "When memory is short".
fn PlainStacks.find_room(edit self, least: Int, wanted: Int, usual: Int, liked: Int = 0) -> Block? {
  if @allocate(wanted) is some(block) { return block }
  loop {
    if @allocate(usual) is some(block) { return block }
    if not @spare_holders.is_empty() {
      @reclaim_next()
    } else if not @sleepers.is_empty() {
      @pack_next()
    } else {
      break
    }
  }

  if @allocate_between(least, usual) is some(block) { return block }
  if (@free_bytes() - least) * 32 < @size { return none }
  @compact()
  @allocate_between(least, @most_allowed(usual, liked))
}

fn PlainStacks.reclaim_next(edit self) {
  freed = @free_spares(@spare_holders.remove(0))
  @counts.spares_reclaimed += freed
}

fn PlainStacks.free_spares(edit self, id: Int) -> Int {
  spares = @tasks[id].spares.take()
  for block in reverse spares { @release(block) }
  spares.size
}

fn PlainStacks.pack_next(edit self) {
  id = @sleepers.remove(0)
  @tasks[id].state = :packed
  @counts.sleepers_packed += 1
  size = header + @depth(id)
  if @usage(id).segment_bytes <= size { return }

  var segments = @tasks[id].segments.take()
  if @allocate(size) is some(block) {
    for segment in reverse segments { @release(segment.block) }
    segments = [Segment { block, sizes: segments.flat_map(segment => segment.sizes) }]
  } else {
    for edit segment in reverse segments { segment.block = @cut(segment) }
  }

  @tasks[id].segments = segments
}

// Frees a segment's unused room, and returns what's left of its block.
fn PlainStacks.cut(edit self, segment: Segment) -> Block {
  Block { at, size } = segment.block
  if size > segment.used() {
    @release(Block { at: at + segment.used(), size: size - segment.used() })
  }

  Block { at, size: segment.used() }
}

fn PlainStacks.compact(edit self) {
  for edit task in @tasks {
    for edit segment in task.segments {
      at = segment.block.at
      segment.block.at -= @free.sum(gap => if gap.at < at { gap.size } else { 0 })
    }
  }

  @free = [Block { at: @size - @free_bytes(), size: @free_bytes() }]
}

// Sizes are in one class if they agree in their seven highest bits. This is the class's least.
fn class_of(size: Int) -> Int {
  var step = 1
  while size / step >= 128 { step *= 2 }
  size / step * step
}

fn PlainStacks.allocate(edit self, size: Int) -> Block? {
  own = @free.find_last_where(block => class_of(block.size) == class_of(size))
  if own is some(index) and @free[index].size >= size { return @carve(index, size) }

  next = try @free.map(block => class_of(block.size)).filter(class => class > class_of(size)).min()
  @carve(try @free.find_last_where(block => class_of(block.size) == next), size)
}

fn PlainStacks.allocate_between(edit self, least: Int, most: Int) -> Block? {
  largest = try @free.map(block => class_of(block.size)).max()
  index =
    try @free.find_last_where(block => class_of(block.size) == largest and block.size >= least)
  @carve(index, min(@free[index].size, most))
}

fn PlainStacks.carve(edit self, index: Int, size: Int) -> Block {
  whole = @free.remove(index)
  if whole.size > size {
    @free.push(Block { at: whole.at + size, size: whole.size - size })
  }

  Block { at: whole.at, size }
}

fn PlainStacks.release(edit self, block: Block) {
  var merged = block
  while @free.find_where(gap => gap.touches(merged)) is some(index) {
    gap = @free.remove(index)
    merged = Block { at: min(gap.at, merged.at), size: gap.size + merged.size }
  }

  @free.push(merged)
}

fn Block.touches(self, other: Block) -> Bool {
  @at + @size == other.at or other.at + other.size == @at
}

// Segmented stacks for a great many coroutines, all in one byte region.
//
// This file has the public calls, and proofs/terms.stet says what each term in their claims
// promises. memory/blocks.stet finds the block for a new segment, and memory/pressure.stet has
// what's done when there's none.
//
// Misuse panics: a task that has finished or is in the wrong state, a frame that isn't there, a pop
// or a resize on an empty stack, or unwinding to a depth where no frame starts or ends.

pub module

part memory/blocks, memory/pressure
part proofs/terms, proofs/frames, proofs/depths, proofs/laws

import ./core/chain {
  Chain, Span, adds_frame, are_lowest_of, drops_frame, header_size, names, resizes_top,
}
import ./core/proofs/holdings { Holding, Run, are_separate, total_size, with_run }
import ./core/proofs/layout { Spot, are_stacked, contents, depth_of }
import ./core/region { Block, Region, word }
import ./core/sizing { Request, Sizing }
import ./core/slots { Queue, Slot, first_slots, vacate }
import ./core/walk
import ./core/window { Miss, Window, no_limit, nobody }

pub type ByteCount = region.ByteCount
pub type Content = layout.Content
pub type Frame = chain.Frame
pub type Kind = sizing.Kind
pub type Options = sizing.Options
pub type RegionSize = region.RegionSize
pub type State = slots.State
pub type Usage = chain.Usage
pub type Visit = walk.Visit
pub type Walk = walk.Walk

// Refers to a task until it finishes. Use it only with the Stacks that it came from, since another
// may have a task with the same handle.
pub type Task { id: u64 } where (id & 0xffff_ffff) != 0

pub Task is Equal

// A slot's index and generation share one number, so that the hot calls compare them at once.
fn Task.new(index: u32, generation: u32) -> Task {
  Task { id: (u64(generation) << 32) | u64(index) }
}

fn Task.index(self) -> u32 { index_in(@id) }

fn index_in(id: u64) -> u32 { u32(id & 0xffff_ffff) }

fn Task.generation(self) -> u32 { u32(@id >> 32) }

// No free block could hold the frame, and it would have left less than a 32nd of the region free.
pub data OutOfMemory { frame_size: Int, free_bytes: Int }

OutOfMemory is Shown {
  fn text(self) -> Text {
    "no room for a frame of {@frame_size} bytes ({@free_bytes} bytes are free in all)"
  }
}

// The frame's footprint would have taken its task from this depth to past its limit. For a resize,
// that's the depth beneath the frame.
pub data StackOverflow { frame_size: Int, depth: Int, limit: Int }

StackOverflow is Shown {
  fn text(self) -> Text {
    "a frame of {@frame_size} bytes at depth {@depth} would pass the stack's limit of {@limit}"
  }
}

// The task is already deeper than the limit that was asked for.
pub data LimitBelowDepth { limit: Int, depth: Int }

LimitBelowDepth is Shown {
  fn text(self) -> Text { "a limit of {@limit} is below the stack's depth of {@depth}" }
}

// Totals since the Stacks was made.
pub data Counts { segments_allocated: Int = 0, spares_reclaimed: Int = 0, sleepers_packed: Int = 0 }

// It's unique so that the region is never copied by accident.
pub unique type Stacks {
  memory: Region,
  sizes: Sizing,
  default_limit: Size?,
  // Its owner is always running, and has a slot that's out of date until the window is closed.
  window: Window = Window.new(),
  slots: List<Slot> = first_slots(),
  vacant: List<u32> = [],
  now: Int = 0,
  pub readonly counts: Counts = Counts {},
}
  claim queues_every_sleeper(@slots)
  claim queues_every_spare(@slots, @window)
  claim runs_owner(@slots, @window)
  claim are_ready_for_reuse(@vacant, @slots)
  // Rules 3 and 4.
  claim every method except [bytes] { @has_packed_fairly(old self) }
  // A task is running for just as long as its runtime thinks that it is.
  claim every method except [bytes, spawn, finish, sleep, wake] { @keeps_who_runs(old self) }
  claim every method except [bytes, spawn, add_slot] { @slots.size == old @slots.size }
  claim every method except [bytes, spawn, finish, set_limit] { @keeps_limits_but(-1, old self) }
  claim every method except [bytes] { @default_limit == old @default_limit }
  // proofs/laws.stet has the same for whatever is written through `bytes`.
  claim every pub method except [bytes] {
    if (old self).is_valid() { @is_valid() }
  }

// Rules 3 and 4 are conditions of `pack`, so nothing else may pack a chain.
claim never uses Chain.pack except [Stacks.pack]

// No two blocks overlap, each packed task has no unused room, every byte is free or a task's, and
// no task is deeper than its limit. It's true of a new Stacks, and every call keeps it true.
pub spec fn Stacks.is_valid(self) -> Bool {
  @is_sound() and @lost_bytes() == 0 and @is_within_limits()
}

// A task's frames from the bottom up, each with its offset and its bytes.
pub spec fn Stacks.frames(self, task: Task) -> [Content] { @frames_at(task.index()) }

// The largest footprint that a task can push without allocating.
pub spec fn Stacks.reach(self, task: Task) -> Int { @reach_at(task.index()) }

// Each new task starts with `default_limit` as the limit on its depth.
pub fn Stacks.new(
  region_size: RegionSize,
  options: Options = Options {},
  default_limit: Size? = none,
) -> Stacks {
  claim result.is_valid() and result.free_bytes() == region_size / 8 * 8
  claim result.default_limit == default_limit

  Stacks { memory: Region.new(region_size), sizes: Sizing.new(options), default_limit }
}

// Starts a task with an empty stack. It takes nothing from the region until its first push.
pub fn Stacks.spawn(edit self, kind: Kind = 0) -> Task {
  claim @follows(old self) and @keeps_who_runs_but(result.index(), old self)
  claim not (old self).has_task_at(result.index()) and @is_running(result)
  claim if (old self).is_sound() { @frames(result).size == 0 }
  claim @limit_at(result.index()) == @default_limit and @keeps_limits_but(result.index(), old self)

  index = @vacant.pop() else { @add_slot() }
  spec before = self
  @slots[index].has_task = true
  @slots[index].kind = kind
  @slots[index].limit = @default_limit
  proof if before.is_sound() {
    before.look_at(index)
    @stays_sound_in_place(index, before)
  }

  Task.new(index, @slots[index].generation)
}

fn Stacks.add_slot(edit self) -> u32 {
  claim @follows(old self) and @holds_nothing(result)

  index = u32(@slots.size)
  @slots.push(Slot.new(index, 0))
  index
}

// Ends a task in any state, and frees all that it holds, including frames that weren't popped.
pub fn Stacks.finish(edit self, task: Task) {
  claim @follows_but(task.index(), old self) and @keeps_who_runs_but(task.index(), old self)
  claim (old self).is_live(task) and not @is_live(task)
  claim @holds_nothing(task.index()) and @slots.size == old @slots.size
  claim @keeps_limits_but(task.index(), old self)
  claim if (old self).has_overflowed(task) { identical(@sizes, old @sizes) }

  if @has_window(task) { @close_window() }
  spec before = self
  proof @look_at(task.index())
  edit slot = @slots[@index_of(task)]
  if slot.peak > 0 and not slot.has_overflowed { @sizes.learn(slot.kind, slot.peak) }
  slot.stack.free_all(edit @memory)
  generation = task.generation() + 1
  vacate(edit @slots, task.index(), generation)

  // A slot is retired at its last generation, since starting over would revive old handles.
  if generation < u32.max_value() { @vacant.push(task.index()) }
  proof if before.is_sound() {
    new_chain_is_stored(@memory)
    @stays_sound(task.index(), before)
  }
}

// Changes the limit on a task's depth, or removes it with none. The task may be in any state.
pub fn Stacks.set_limit(edit self, task: Task, limit: Size?) fails LimitBelowDepth {
  claim fails == (limit is some(most) and most < (old self).depth_at(task.index()))
  claim if succeeds { @limit_at(task.index()) == limit } else { identical(self, old self) }
  claim @keeps_limits_but(task.index(), old self)
    and @has_overflowed(task) == (old self).has_overflowed(task)
  claim @follows(old self)
    and @keeps_every_state_and_spare(old self)
    and @has_taken_nothing(old self)

  depth = @depth(task)
  if limit is some(most) and most < depth { fail LimitBelowDepth { limit: most, depth } }

  if @has_window(task) { @window.set_limit(limit) }
  @slots[task.index()].limit = limit
  proof if (old self).is_sound() {
    (old self).look_at_depth(task.index(), 0)
    @stays_sound_in_place(task.index(), old self)
  }
}

// Adds a frame of `size` contiguous bytes to a running task. As on a machine's stack, they aren't
// cleared, so they may hold what another task left there. The task's limit is checked before any
// memory is looked for.
pub inline fn Stacks.push(edit self, task: Task, size: Size) -> Frame
    fails StackOverflow | OutOfMemory {
  spec overflows = (old self).would_overflow(task, size)
  claim never allocates

  // Rules 8 and 9.
  claim (fails StackOverflow) == overflows
  claim if fails StackOverflow(overflow) { overflow.describes(task, size, old self) }
  claim if succeeds {
    @has_pushed(task, result, old self) and result.size == size
  } else if overflows {
    @has_only_noted_overflow(task, old self) and @follows(old self)
  } else {
    @has_refused(task, size, old self)
  }

  // Rule 2.
  claim @has_counted(succeeds and footprint(size) > (old self).reach(task), old self)
  claim if footprint(size) <= (old self).reach(task) and not overflows {
    succeeds and @has_taken_nothing(old self)
  }

  frame = @push_in_window(task, size) catch Miss(_) { @push_slowly(task, size) }
  proof if (old self).is_valid() { @grows_within_limits(task, frame, old self) }
  frame
}

inline fn Stacks.push_in_window(edit self, task: Task, size: Size) -> Frame fails Miss {
  claim succeeds
    == ((old self).is_ready(task)
      and footprint(size) <= (old self).reach(task)
      and not (old self).would_overflow(task, size))
  claim if succeeds {
    @has_pushed(task, result, old self) and result.size == size
  } else {
    identical(self, old self)
  }

  claim @has_taken_nothing(old self)

  proof @look_at(task.index())
  frame = @window.push(task.id, size, @memory)
  proof if (old self).is_sound() {
    @window.push_adds_frame(old @window, frame, @slots[task.index()].stack, @memory)
    @stays_sound_in_place(task.index(), old self)
  }

  frame
}

// Removes a running task's top frame.
pub inline fn Stacks.pop(edit self, task: Task) {
  claim never allocates
  claim @has_popped(task, old self) and @keeps_every_state(old self)

  // An emptied segment is kept.
  claim @free_bytes() == (old self).free_bytes() and @counts == old @counts

  @window.pop(task.id) catch Miss(_) {
    @pop_slowly(task)
    proof if (old self).is_valid() { @shrinks_within_limits(task, old self) }
    return
  }

  proof if (old self).is_sound() { @has_popped_in_window(task, old self) }
  proof if (old self).is_valid() { @shrinks_within_limits(task, old self) }
}

// Changes the size of a running task's top frame, and returns its new address. The frame keeps its
// offset, and as many of its first bytes as both sizes have. Added bytes aren't cleared. Growing
// can fail as a push can, and then the frame stays as it was.
pub fn Stacks.resize(edit self, task: Task, size: Size) -> Frame fails StackOverflow | OutOfMemory {
  spec was = (old self).top(task) else Frame { offset: 0, size: 0 }
  spec overflows = (old self).would_overflow_at(task, was.offset, size)
  spec fits = size == was.size or (old self).fits_in_place(task, was, size)
  claim never allocates
  claim (old self).is_running(task)
    and if (old self).is_sound() { (old self).has_on_top(task, was) }

  // Rules 7, 8, 9 and 12.
  claim if (old self).is_valid() { (fails StackOverflow) == overflows }
  claim if succeeds {
    @has_resized(task, size, old self) and result.offset == was.offset and result.size == size
  }

  claim if fails StackOverflow(overflow) {
    overflow.describes_at(task, was.offset, size, old self)
      and @has_only_noted_overflow(task, old self)
      and @follows(old self)
  }

  claim if fails OutOfMemory(refusal) {
    refusal.frame_size == size and @has_refused(task, size, old self)
  }

  // It takes memory only if it has to.
  claim if (old self).is_valid() and size == was.size { succeeds and identical(self, old self) }
  claim if fits and not (fails StackOverflow) {
    succeeds
      and @has_taken_nothing(old self)
      and @keeps_every_state_and_spare_but(task.index(), old self)
  }

  claim @has_counted(
    succeeds and not fits and not (old self).can_use_spare(task, was, size),
    old self,
  )

  top = @top(task) else panic("the task has no frame to resize")
  @check_limit(task, size, replaced: footprint(top.size))
  if size == top.size { return top }

  if @has_window(task) and @window.can_resize_top(size) {
    @window.resize_top(size)
    proof if (old self).is_sound() {
      (old self).look_at(task.index())
      @window.resize_keeps_frames(old @window, size, @slots[task.index()].stack, @memory)
      @stays_sound_in_place(task.index(), old self)
    }
  } else {
    @resize_slowly(task, top, size)
  }

  proof if (old self).is_valid() { @resizes_within_limits(task, top, size, old self) }
  Frame { offset: top.offset, size: u32(size) }
}

// Pops each of a running task's frames that's at or above this offset. It has to be the task's
// depth, or the offset of one of its frames.
pub fn Stacks.unwind(edit self, task: Task, depth: Size) {
  claim never allocates
  claim (old self).is_running(task) and @has_unwound(task, depth, old self)  // Rule 11.
  claim @has_taken_nothing(old self)

  while @has_window(task) and @window.depth() > depth {
    invariant @has_lowest_frames(task, old self) and @has_taken_nothing(old self)

    @pop(task)
  }

  if not @has_window(task) { @unwind_chain(task, depth) }
  if @depth(task) != depth { panic("the task has no frame at that depth") }
  proof if (old self).is_sound() {
    @look_at_depth(task.index(), 0)
    (old self).look_at_depth(task.index(), @frames(task).size)
  }

  proof if (old self).is_valid() { @shrinks_within_limits(task, old self) }
}

fn Stacks.unwind_chain(edit self, task: Task, depth: Size) {
  proved require not @has_window(task)
  claim @is_running(task) and @keeps_every_state(old self)
  claim @has_lowest_frames(task, old self) and @has_taken_nothing(old self)

  index = @index_of_running(task)
  proof @look_at(index)
  if @slots[index].stack.unwind(edit @memory, depth) { Queue.spare_holders.add(edit @slots, index) }
  proof if (old self).is_sound() { @stays_sound(index, old self) }
}

// Lends a frame's bytes, to read or to change, whatever its task's state. An old frame is found
// by shortcuts, in a few hundred steps at most, however many segments lie above it.
pub inline fn Stacks.bytes(self, task: Task, frame: Frame) -> edit [u8] {
  at = @locate(task, frame)
  @memory.bytes[at..Int(at) + frame.size]
}

// Goes through a task's frames and their bytes, newest first, whatever its state. Each step takes
// constant time.
pub fn Stacks.walk(self, task: Task) -> Walk {
  claim never allocates

  walk.start(task.id, @slots[@index_of(task)].stack, @window, @memory)
}

// Suspends a running task, which lets it be packed.
pub fn Stacks.sleep(edit self, task: Task) {
  claim @is_sleeping(task) and @keeps_who_runs_but(task.index(), old self)
  claim @follows(old self) and @has_taken_nothing(old self)
  claim if (old self).has_overflowed(task) { identical(@sizes, old @sizes) }

  if @has_window(task) { @close_window() }
  spec before = self
  edit slot = @slots[@index_of_running(task)]
  slot.state = :sleeping
  slot.slept_at = @now

  // Without this, a kind whose tasks never finish would never be learned.
  if slot.has_new_peak and not slot.has_overflowed {
    @sizes.learn_at_least(slot.kind, slot.peak)
    slot.has_new_peak = false
  }

  Queue.sleepers.add(edit @slots, task.index())
  proof if before.is_sound() { @stays_sound_in_place(task.index(), before) }
}

// Resumes a sleeper. A packed one runs on its packed frames, so waking never needs memory.
pub fn Stacks.wake(edit self, task: Task) {
  claim never allocates
  claim @is_running(task) and @keeps_who_runs_but(task.index(), old self)
  claim identical(@memory, old @memory) and @follows(old self)

  edit slot = @slots[@index_of(task)]
  if slot.state is :running { panic("the task isn't asleep") }
  slot.state = :running
  slot.stack.prefetch_to_run(@memory)
  if @window.owner == nobody { @window.open(task.id, slot.stack, slot.peak, slot.limit) }
  Queue.sleepers.remove(edit @slots, task.index())
  proof if (old self).is_sound() {
    (old self).look_at(task.index())
    @stays_sound_in_place(task.index(), old self)  // Only its slot and the window have changed.
  }
}

// Moves on the clock that `pack_long_sleepers` goes by. A tick is any unit that you choose.
pub fn Stacks.advance_clock(edit self, ticks: Int) {
  require ticks >= 0
  claim @follows(old self)

  @now += ticks
}

// Packs every task that has slept for at least this many ticks, and returns how many it packed.
// Calling it when the runtime is idle saves later pushes the work. It counts as pressure, so if
// there's anyone to pack, every spare is reclaimed first.
pub fn Stacks.pack_long_sleepers(edit self, ticks: Int) -> Int {
  claim never allocates
  claim @follows(old self)

  var count = 0
  while Queue.sleepers.first(@slots) is some(index) and @now - @slots[index].slept_at >= ticks {
    invariant @keeps_who_runs_and_their_room(old self) and @has_packed_fairly(old self)

    if @reclaim_next_spares() { continue }
    @pack(index)
    count += 1
  }

  count
}

pub fn Stacks.state(self, task: Task) -> State { @slots[@index_of(task)].state }

// Returns none if the stack is empty.
pub fn Stacks.top(self, task: Task) -> Frame? {
  spec frames = @frames(task)
  claim if @is_sound() {
    (result is none) == (frames.size == 0)
      and if result is some(frame) {
        frames[frames.size - 1].offset == frame.offset
          and frames[frames.size - 1].bytes.size == frame.size
      }
  }

  proof @look_at(task.index())
  proof if @is_sound() and @spots_at(task.index()).size > 0 {
    @look_at_spot(task.index(), @spots_at(task.index()).size - 1)
  }

  if @has_window(task) and @window.top() is some(frame) { return frame }
  @slots[@index_of(task)].stack.top(@memory)
}

// The sum of the footprints of the task's frames, which is the offset that its next one will have.
pub fn Stacks.depth(self, task: Task) -> Int {
  claim if @is_sound() {
    result == depth_of(@spots_at(task.index()), @frames(task).size)
  }

  claim @is_live(task) and result == @depth_at(task.index())

  proof @look_at(task.index())
  if @has_window(task) { @window.depth() } else { @slots[@index_of(task)].stack.depth() }
}

// The greatest depth that the task may have, or none if it has no limit.
pub fn Stacks.limit(self, task: Task) -> Size? {
  claim result == @limit_at(task.index())

  @slots[@index_of(task)].limit
}

pub fn Stacks.usage(self, task: Task) -> Usage {
  claim if @is_sound() {
    result.segment_bytes + result.spare_bytes == total_size(@stack_at(task.index()).layout.runs)
      and if @is_packed(task) {
        result.spare_bytes == 0
          and result.segment_bytes
            == header_size * result.segments + @stack_at(task.index()).depth()
      }
  }

  // Rule 13, but for the size of the top segment. No sleeper has the window.
  claim if @is_sound() and not @has_window(task) {
    2 * (result.segment_bytes - @room(task)) <= 7 * @depth_at(task.index())
  }

  proof @look_at(task.index())
  settled = @slots[@index_of(task)].stack.usage(@memory)
  if @has_window(task) { @window.usage(settled) } else { settled }
}

// The room that this kind's next first segment gets, unless memory is short or its frame needs
// more.
pub fn Stacks.starting_room(self, kind: Kind) -> Int { @sizes.starting_room(kind) }

// The bytes that no task holds, even as a spare.
pub fn Stacks.free_bytes(self) -> Int { @memory.free_bytes }

// The room that a frame takes in its segment: its size and 4 bytes, rounded up to a multiple of 8.
pub fn footprint(size: Size) -> Int { chain.footprint(size) }

fn Stacks.index_of(self, task: Task) -> u32 {
  slot = @slots[task.index()]
  if not slot.has_task or slot.generation != task.generation() {
    panic("the task has finished, or is from another Stacks")
  }

  task.index()
}

fn Stacks.index_of_running(self, task: Task) -> u32 {
  if @state(task) is not :running { panic("the task is asleep") }
  task.index()
}

fn Stacks.has_window(self, task: Task) -> Bool { task.id == @window.owner }

fn Stacks.owner_index(self) -> u32 { index_in(@window.owner) }

inline fn Stacks.close_window(edit self) {
  proved require @window.owner != nobody
  claim @window.owner == nobody
    and @keeps_who_runs_and_their_room(old self)
    and @keeps_depths(old self)
  claim @keeps_every_state_and_spare(old self)
    and @follows(old self)
    and @has_taken_nothing(old self)
  claim every index in 0..@slots.size { @used_at(index) == (old self).used_at(index) }

  proof @look_at(@owner_index())
  edit slot = @slots[@owner_index()]
  slot.record_depth(@window.peak)
  @window.close(edit slot.stack, edit @memory)
  proof if (old self).is_sound() { @stays_sound(index_in(old @window.owner), old self) }
}

// Gives a running task an empty window.
fn Stacks.open_window(edit self, task: Task) {
  proved require @is_running(task), @window.owner == nobody
  claim @has_window(task) and @window.is_empty() and @keeps_who_runs_and_their_room(old self)
  claim @keeps_depths(old self) and @keeps_every_state_and_spare(old self) and @follows(old self)

  slot = @slots[task.index()]
  @window.open(task.id, slot.stack, slot.peak, slot.limit)
  proof if (old self).is_sound() {
    (old self).look_at(task.index())
    @stays_sound_in_place(task.index(), old self)
  }
}

fn Stacks.push_slowly(edit self, task: Task, size: Size) -> Frame
    fails StackOverflow | OutOfMemory {
  proved require if @is_ready(task) {
    @reach(task) < footprint(size) or @would_overflow(task, size)
  }

  spec overflows = (old self).would_overflow(task, size)
  claim (fails StackOverflow) == overflows
  claim if fails StackOverflow(overflow) { overflow.describes(task, size, old self) }
  claim if succeeds {
    @has_pushed(task, result, old self) and result.size == size
  } else if overflows {
    @has_only_noted_overflow(task, old self) and @follows(old self)
  } else {
    @has_refused(task, size, old self)
  }

  claim @has_counted(succeeds and footprint(size) > (old self).reach(task), old self)
  claim if footprint(size) <= (old self).reach(task) and not overflows {
    succeeds and @has_taken_nothing(old self)
  }

  @check_limit(task, size)
  if not @is_ready(task) and @push_on_own_segments(task, size) is some(frame) { return frame }
  @push_on_new_segment(task, size)
}

// The frame would take the place of the stack's top `replaced` bytes. Panics for a sleeper.
inline fn Stacks.check_limit(edit self, task: Task, size: Size, replaced: Int = 0)
    fails StackOverflow {
  spec offset = (old self).depth_at(task.index()) - replaced
  claim @is_running(task) and fails == (old self).would_overflow_at(task, offset, size)
  claim if fails StackOverflow(overflow) {
    overflow.describes_at(task, offset, size, old self)
      and @has_only_noted_overflow(task, old self)
      and @follows(old self)
  } else {
    identical(self, old self)
  }

  limit = @slots[@index_of_running(task)].limit else return
  depth = @depth(task) - replaced
  if depth + footprint(size) <= limit { return }

  // A runaway's depth says nothing about its kind, so nothing more is learned from it.
  @slots[task.index()].has_overflowed = true
  proof if (old self).is_sound() { @stays_sound_in_place(task.index(), old self) }

  fail StackOverflow { frame_size: size, depth, limit }
}

fn Stacks.is_ready(self, task: Task) -> Bool { @has_window(task) and not @window.is_full() }

// Returns none if the frame needs a new segment, and then the task has an empty window.
fn Stacks.push_on_own_segments(edit self, task: Task, size: Size) -> Frame? {
  proved require not @would_overflow(task, size)
  claim (result is none) == ((old self).reach(task) < footprint(size))
    and @has_taken_nothing(old self)
  claim if result is some(frame) {
    @has_pushed(task, frame, old self) and frame.size == size
  } else {
    @has_window(task)
      and @room(task) < footprint(size)
      and @follows(old self)
      and @keeps_every_state_and_spare(old self)
  }

  // Tasks that push in turn would waste their time taking the window from each other.
  is_taken = not @has_window(task) and not @window.is_empty()
  proof @look_at(task.index())
  edit slot = @slots[@index_of_running(task)]
  if is_taken and slot.stack.has_room(footprint(size)) {
    frame = slot.stack.push(edit @memory, size)
    slot.record_depth(u32(slot.stack.depth()))
    proof if (old self).is_sound() { @stays_sound(task.index(), old self) }
    return frame
  }

  if @window.owner != nobody { @close_window() }
  @open_window(task)
  prove @follows(old self) and @reach(task) == (old self).reach(task)
  @push_in_window(task, size) catch Miss(_) { return none }
}

// The task has the window, which isn't full, and the frame fits neither its segment nor its spare.
inline fn Stacks.push_on_new_segment(edit self, task: Task, size: Size) -> Frame fails OutOfMemory {
  proved require @has_window(task), @room(task) < footprint(size)
  claim if succeeds {
    @has_pushed(task, result, old self) and result.size == size
  } else {
    @has_refused(task, size, old self)
  }

  claim @has_counted(succeeds, old self)

  is_first = @window.depth() == 0 and not @window.nearest_spare().exists()
  room = if is_first {
    @starting_room(@slots[task.index()].kind)
  } else {
    @sizes.later_room(@window.depth())
  }

  @make_way(task, size, replaces_spare: true)
  block = @find_block(@sizes.for_push(footprint(size), room)) else fail @refusal(size)
  @counts.segments_allocated += 1
  if @window.owner == nobody { @open_window(task) }  // Pressure has closed it.
  @push_on_block(task, block, size)
}

inline fn Stacks.push_on_block(edit self, task: Task, block: Block, size: Size) -> Frame {
  proved require @has_window(task), @room(task) < footprint(size)
  claim @keeps_every_state_and_spare(old self) and result.size == size
  claim if (old self).is_sound() and is_loose(Run.of(block), old @slots, old @memory) {
    @keeps_frames_and_reach_but(task.index(), old self)
      and @lost_bytes() == (old self).lost_bytes() - block.size
      and adds_frame(@frames(task), (old self).frames(task), result)
  }

  spec is_sound = @is_sound() and is_loose(Run.of(block), @slots, @memory)
  proof @look_at(task.index())
  proof if is_sound {
    @can_give(Run.of(block), task.index(), @window.spare_level(@slots[task.index()].stack.layout))
  }

  frame = @window.push_on(block, size, edit @slots[task.index()].stack, edit @memory)

  // Popping this frame will leave a spare, so the task will have to join the holders then.
  if not Queue.spare_holders.has(@slots, task.index()) { @window.watch_top() }
  proof if is_sound {
    @stays_sound_from(task.index(), old self, @slots[task.index()].stack.layout.runs)
  }

  frame
}

fn Stacks.pop_slowly(edit self, task: Task) {
  claim @has_popped(task, old self)
    and @has_taken_nothing(old self)
    and @keeps_every_state(old self)

  if @has_window(task) {
    if not @window.is_empty() {
      @window.pop_watched()
      Queue.spare_holders.add(edit @slots, task.index())
      proof if (old self).is_sound() { @has_popped_in_window(task, old self) }
      return
    }

    @close_window()
  }

  spec before = self
  index = @index_of_running(task)
  proof @look_at(index)
  if @slots[index].stack.pop(edit @memory) { Queue.spare_holders.add(edit @slots, index) }
  proof if before.is_sound() { @stays_sound(index, before) }
}

fn Stacks.resize_slowly(edit self, task: Task, top: Frame, size: Size) fails OutOfMemory {
  proved require @is_running(task), if @is_sound() { @frames(task).size > 0 }
  spec fits = (old self).fits_in_place(task, top, size)
  claim if fails OutOfMemory(refusal) {
    refusal.frame_size == size and @has_refused(task, size, old self)
  } else {
    @has_resized(task, size, old self)
  }

  claim if fits {
    succeeds
      and @has_taken_nothing(old self)
      and @keeps_every_state_and_spare_but(task.index(), old self)
  }

  claim @has_counted(
    succeeds and not fits and not (old self).can_use_spare(task, top, size),
    old self,
  )

  if @has_window(task) { @close_window() }
  if not @resize_on_own_segments(task, top, size) { @resize_on_new_segment(task, top, size) }
  spec resized = self
  edit slot = @slots[task.index()]
  slot.record_depth(u32(slot.stack.depth()))
  proof if resized.is_sound() { @stays_sound_in_place(task.index(), resized) }
}

// Returns false if the frame needs a new segment.
fn Stacks.resize_on_own_segments(edit self, task: Task, top: Frame, size: Size) -> Bool {
  proved require @is_running(task), not owns(@window, task.index())
  spec fits = (old self).fits_in_place(task, top, size)
  claim result == (fits or (old self).can_use_spare(task, top, size))
  claim if fits {
    @has_taken_nothing(old self) and @keeps_every_state_and_spare_but(task.index(), old self)
  }

  claim if not result {
    identical(self, old self)
  } else if (old self).frames(task).size > 0 {
    @has_resized(task, size, old self)
  }

  proof @look_at(task.index())
  edit stack = @slots[task.index()].stack
  proof stack.look_at(stack.layout.count(), @memory)
  if stack.has_room(footprint(size) - footprint(top.size)) {
    if stack.should_lower_top(@memory, size) {
      // Rule 13: otherwise each frame of a recursion could leave a large segment nearly empty.
      stack.lower_top(edit @memory, size)
      Queue.spare_holders.add(edit @slots, task.index())
    } else {
      stack.resize_top(edit @memory, size)
    }
  } else if stack.spare.has_room(footprint(size)) and not stack.is_alone(top.size) {
    // Rule 2: a frame that's alone has crossed its boundary, so the spare is for the next one.
    stack.move_top_to_spare(edit @memory, size, stack.spare.next(@memory))
  } else {
    return false
  }

  proof if (old self).is_sound() and (old self).frames(task).size > 0 {
    @stays_sound(task.index(), old self)
  }

  true
}

fn Stacks.resize_on_new_segment(edit self, task: Task, top: Frame, size: Size) fails OutOfMemory {
  proved require @is_running(task), not owns(@window, task.index())
  claim if fails OutOfMemory(refusal) {
    refusal.frame_size == size and @has_refused(task, size, old self)
  } else if (old self).frames(task).size > 0 {
    @has_resized(task, size, old self)
  }

  claim @has_counted(succeeds, old self) and not owns(@window, task.index())

  // The new segment replaces the frame's own if it's alone there, and otherwise the small spare.
  @make_way(task, size, replaces_spare: not @slots[task.index()].stack.is_alone(top.size))
  request = @sizes.for_resize(top.offset, footprint(top.size), footprint(size))
  block = @find_block_to_grow(task, request) else fail @refusal(size)
  @counts.segments_allocated += 1
  @resize_on_block(task, block, size)
}

fn Stacks.resize_on_block(edit self, task: Task, block: Block, size: Size) {
  proved require @is_running(task), not owns(@window, task.index())
  claim @keeps_every_state_and_spare(old self)
  claim if (old self).is_sound()
      and (old self).frames(task).size > 0
      and is_loose(Run.of(block), old @slots, old @memory) {
    @keeps_frames_and_reach_but(task.index(), old self)
      and @lost_bytes() == (old self).lost_bytes() - block.size
      and resizes_top(@frames(task), (old self).frames(task), size)
  }

  spec is_sound =
    @is_sound() and @frames(task).size > 0 and is_loose(Run.of(block), @slots, @memory)
  spec layout = @slots[task.index()].stack.layout
  proof @look_at(task.index())
  proof if is_sound { @can_give(Run.of(block), task.index(), layout.count()) }
  @slots[task.index()].stack.move_top_to_new_segment(edit @memory, size, block)
  proof if is_sound {
    @stays_sound_from(task.index(), old self, with_run(layout.runs, layout.count(), Run.of(block)))
  }
}

inline fn Stacks.locate(self, task: Task, frame: Frame) -> u32 {
  claim if @is_sound() and result + frame.size <= @memory.bytes.size {
    @has_frame_at(task, frame, result)
  }

  @window.locate_top(task.id, frame) catch Miss(_) { @locate_slowly(task, frame) }
}

fn Stacks.locate_slowly(self, task: Task, frame: Frame) -> u32 {
  claim if @is_sound() { @has_frame_at(task, frame, result) }

  @find(task, frame) else panic("the task has no such frame")
}

inline fn Stacks.find(self, task: Task, frame: Frame) -> u32? {
  claim if @is_sound() {
    if result is some(at) {
      @has_frame_at(task, frame, at)
    } else {
      every spot in @spots_at(task.index()) { not names(frame, spot) }
    }
  }

  if @has_window(task) and @window.locate(frame) is some(at) { return at }
  proof @look_at(task.index())
  u32(try @slots[@index_of(task)].stack.locate(@memory, frame))
}

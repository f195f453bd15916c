// What's known of each task, and the two queues that tasks wait in.
//
// A slot is small and holds its own links, so waking a task reads at most two lines of the cache.

import ./chain { Chain }
import ./sizing { Kind }

// A task counts as running from `spawn` or `wake` until `sleep`. A packed task is still asleep.
pub type State = running | sleeping | packed

// Each is first in, first out, and any slot can be removed from it in constant time.
pub type Queue =
  // Every task that has a spare. One that goes back into its spares stays listed, so that crossing
  // a boundary again doesn't have to change the queue.
  | spare_holders
  // The sleepers that aren't packed, in the order that they fell asleep.
  | sleepers

// A queue's links form a ring through this slot, which is no task's. A slot that isn't in the queue
// links to itself.
const ends: u32 = 0

type Link { previous: u32, next: u32, rank: ProofOnly<Rank> = proof_only(Rank { value: 0 }) }

// Ranks rise along a queue, which is how a proof knows that its links form just one ring.
spec data Rank { value: Int }

pub type Slot {
  pub stack: Chain = Chain.new(),
  pub readonly generation: u32,  // How many tasks have finished in this slot.
  pub has_task: Bool = false,
  pub state: State = :running,
  pub kind: Kind = 0,
  pub limit: Size? = none,         // On the task's depth.
  pub readonly peak: u32 = 0,      // The task's greatest depth.
  pub has_new_peak: Bool = false,  // Since it last slept, so that each peak is learned from once.
  pub has_overflowed: Bool = false,
  pub has_had_extra_room: Bool = false,  // See `Stacks.find_block_to_grow`.
  pub slept_at: Int = 0,
  links: [Link; 2],
}

// A slot that's in neither queue.
pub fn Slot.new(index: u32, generation: u32) -> Slot {
  Slot { generation, links: [alone(index); 2] }
}

// The list of slots, before there's any task.
pub fn first_slots() -> List<Slot> { [Slot.new(ends, 0)] }

// Takes a slot out of both queues, and starts it afresh.
pub inline fn vacate(edit slots: [Slot], index: u32, generation: u32) {
  proved require index != ends, Queue.spare_holders.is_ring(slots), Queue.sleepers.is_ring(slots)
  claim slots.size == old slots.size and identical(slots[index], Slot.new(index, generation))
  claim Queue.spare_holders.is_ring(slots) and Queue.sleepers.is_ring(slots)
  claim every other in 0..slots.size {
    other == index
      or (identical(slots[other], Slot { ..(old slots)[other], links: slots[other].links })
        and Queue.spare_holders.lists(slots, other) == Queue.spare_holders.lists(old slots, other)
        and Queue.sleepers.lists(slots, other) == Queue.sleepers.lists(old slots, other))
  }

  Queue.spare_holders.remove(edit slots, index)
  Queue.sleepers.remove(edit slots, index)
  slots[index] = Slot.new(index, generation)
}

// Raises the peak, if this is deeper.
pub fn Slot.record_depth(edit self, depth: u32) {
  if depth > @peak { (@peak, @has_new_peak) = (depth, true) }
}

pub inline fn Queue.first(self, slots: [Slot]) -> u32? {
  claim if @is_ring(slots) and result is some(index) { @lists(slots, index) }
  claim if @is_ring(slots) and result is none {
    every index in 0..slots.size { not @lists(slots, index) }
  }

  prove every index in 0..slots.size {
    if @is_ring(slots) and @lists(slots, index) { @link(slots, ends).next != ends }
  } by {
    @has_a_first(slots, index)
  }

  index = slots[ends].links[Int(self)].next
  if index == ends { none } else { index }
}

// Returns the first slot, or an unused one if there's none, and starts loading the second. A caller
// that's working through the queue can then load what the first refers to, ahead of need.
pub inline fn Queue.look_ahead(self, slots: [Slot]) -> read Slot {
  first = slots[slots[ends].links[Int(self)].next]
  slots.prefetch(first.links[Int(self)].next)
  first
}

pub inline fn Queue.has(self, slots: [Slot], index: u32) -> Bool {
  slots[index].links[Int(self)].next != index
}

// A slot that's in the queue already keeps its place.
pub inline fn Queue.add(self, edit slots: [Slot], index: u32) {
  claim @changed_only_links(old slots, slots)
  claim if @is_ring(old slots) and index != ends {
    @is_ring(slots) and every other in 0..slots.size {
      @lists(slots, other) == (other == index or @lists(old slots, other))
    }
  }

  if @has(slots, index) { return }

  last = replace(edit slots[ends].links[Int(self)].previous, index)
  slots[last].links[Int(self)].next = index
  slots[index].links[Int(self)] = Link {
    previous: last,
    next: ends,
    rank: proof_only(Rank { value: @link(slots, last).rank.value + 1 }),
  }
}

// Does nothing if the slot isn't in the queue.
pub inline fn Queue.remove(self, edit slots: [Slot], index: u32) {
  claim @changed_only_links(old slots, slots)
  claim if @is_ring(old slots) and index != ends {
    @is_ring(slots) and every other in 0..slots.size {
      @lists(slots, other) == (other != index and @lists(old slots, other))
    }
  }

  link = replace(edit slots[index].links[Int(self)], alone(index))
  slots[link.previous].links[Int(self)].next = link.next
  slots[link.next].links[Int(self)].previous = link.previous
}

fn alone(index: u32) -> Link { Link { previous: index, next: index } }

pub spec fn Queue.lists(self, slots: [Slot], index: Int) -> Bool {
  0 < index < slots.size and @link(slots, index).next != index
}

pub spec fn Queue.is_ring(self, slots: [Slot]) -> Bool {
  opaque

  claim if result { slots.size > 0 }

  slots.size > 0 and every index in 0..slots.size {
    link = @link(slots, index)
    link.next < slots.size
      and @link(slots, link.next).previous == index
      and link.previous < slots.size
      and @link(slots, link.previous).next == index
      and link.rank.value >= 0
      and if @lists(slots, index) { @link(slots, link.previous).rank.value < link.rank.value }
  }
}

spec fn Queue.link(self, slots: [Slot], index: Int) -> Link {
  require 0 <= index < slots.size

  slots[index].links[Int(self)]
}

// Nothing changed but this queue's links.
pub spec fn Queue.changed_only_links(self, before: [Slot], after: [Slot]) -> Bool {
  after.size == before.size and every index in 0..after.size {
    identical(after[index], Slot { ..before[index], links: after[index].links })
      and identical(after[index].links[1 - Int(self)], before[index].links[1 - Int(self)])
  }
}

// Slots can be added, and changed in other ways, without breaking a ring.
pub proof fn Queue.stays_a_ring(self, before: [Slot], after: [Slot]) {
  about @is_ring(before), @is_ring(after)
  claim if @is_ring(before) and after.size >= before.size and every index in 0..after.size {
    link = @link(after, index)
    if index < before.size and (index == ends or @lists(before, index)) {
      identical(link, @link(before, index))
    } else {
      link.next == index and link.previous == index and link.rank.value >= 0
    }
  } {
    @is_ring(after)
  }
}

// Going back from any slot in the queue leads to its ends.
proof fn Queue.has_a_first(self, slots: [Slot], index: Int) {
  require @is_ring(slots), @lists(slots, index)
  decreases @link(slots, index).rank.value
  claim @link(slots, ends).next != ends

  previous = @link(slots, index).previous
  if previous != ends { @has_a_first(slots, previous) }
}

pub spec fn Slot.has_all_but_stack_of(self, other: Slot) -> Bool {
  identical(self, Slot { ..other, stack: @stack })
}

pub spec fn Slot.overflowed(self) -> Slot { Slot { ..self, has_overflowed: true } }

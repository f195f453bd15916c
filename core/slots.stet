// What's known of each task, and the two queues that tasks wait in.
//
// A slot is 64 bytes and holds its own links, so waking a task reads one line of the cache.

import ./chain { Chain }
import ./sizing { Kind }

// A task counts as running from `spawn` or `wake` until `sleep`. A packed task is still asleep.
pub type State = running | sleeping | packed

// Each is first in, first out, and any slot can be removed from it in constant time.
pub type Queue =
  // Every task that has a spare. One that goes back into its spares stays listed, so that crossing
  // a boundary again doesn't have to change the queue.
  | spare_holders
  // The sleepers that aren't packed, in the order that they fell asleep.
  | sleepers

// A queue's links form a ring through this slot, which is no task's. A slot that isn't in the queue
// links to itself.
const ends: u32 = 0

type Link { previous: u32, next: u32 }

pub type Slot {
  pub stack: Chain = Chain.new(),
  pub readonly generation: u32,  // How many tasks have finished in this slot.
  pub state: State = :running,
  pub kind: Kind = 0,
  pub readonly peak: u32 = 0,      // The task's greatest depth.
  pub has_new_peak: Bool = false,  // Since it last slept, so that each peak is learned from once.
  pub slept_at: Int = 0,
  links: [Link; 2],
}

// A slot that's in neither queue.
pub fn Slot.new(index: u32, generation: u32) -> Slot {
  Slot { generation, links: [alone(index); 2] }
}

// The list of slots, before there's any task.
pub fn first_slots() -> List<Slot> { [Slot.new(ends, 0)] }

pub fn Slot.reach(edit self, depth: u32) {
  if depth > @peak { (@peak, @has_new_peak) = (depth, true) }
}

pub inline fn Queue.first(self, slots: [Slot]) -> u32? {
  index = slots[ends].links[Int(self)].next
  if index == ends { none } else { index }
}

// Returns the first slot, or an unused one if there's none, and starts loading the second. A caller
// that's working through the queue can then load what the first refers to, ahead of need.
pub inline fn Queue.look_ahead(self, slots: [Slot]) -> read Slot {
  first = slots[slots[ends].links[Int(self)].next]
  slots.prefetch(first.links[Int(self)].next)
  first
}

pub inline fn Queue.has(self, slots: [Slot], index: u32) -> Bool {
  slots[index].links[Int(self)].next != index
}

// A slot that's in the queue already keeps its place.
pub inline fn Queue.add(self, edit slots: [Slot], index: u32) {
  if @has(slots, index) { return }

  last = replace(edit slots[ends].links[Int(self)].previous, index)
  slots[last].links[Int(self)].next = index
  slots[index].links[Int(self)] = Link { previous: last, next: ends }
}

// Does nothing if the slot isn't in the queue.
pub inline fn Queue.remove(self, edit slots: [Slot], index: u32) {
  link = replace(edit slots[index].links[Int(self)], alone(index))
  slots[link.previous].links[Int(self)].next = link.next
  slots[link.next].links[Int(self)].previous = link.previous
}

fn alone(index: u32) -> Link { Link { previous: index, next: index } }

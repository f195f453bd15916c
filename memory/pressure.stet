// What's done when the region has no free block for a new segment.

part of stacks

// Compacting copies the whole region, so it's only done if it leaves one byte in this many free.
// Otherwise a region that's nearly full could be compacted at every push.
const compaction_ratio = 32

// Takes the four steps of README.md's "When memory is short", and stops as soon as there's a block.
fn Stacks.allocate_under_pressure(edit self, request: Request) -> Block? {
  claim @has_searched(result, request.least, old self)

  // Steps 1 and 2: reclaim spares, and then pack sleepers.
  loop {
    invariant @keeps_who_runs_and_their_room(old self) and @has_packed_fairly(old self)
    invariant @follows(old self) and @gives_window_to_nobody_new(old self)

    if @allocate(request.usual) is some(block) { return block }
    if @reclaim_next_spares() { continue }
    sleeper = Queue.sleepers.first(@slots) else break
    @pack(sleeper)
  }

  // Rule 7: nothing is refused until there's nothing left to reclaim or pack.
  prove @has_no_spares() and every slot in @slots { slot.state is not :sleeping }

  // Step 3: settle for a smaller segment.
  if @allocate_between(request.least, request.usual) is some(block) { return block }

  // Step 4: compact. A growing frame then gets room to grow, or its next step would compact again.
  left = @free_bytes() - header_size - request.least
  if left * compaction_ratio < @memory.size { return none }
  if @window.owner != nobody { @close_window() }
  @compact()
  @allocate_between(request.least, request.with_room_to_grow(@free_bytes()))
}

// Frees one task's spares. Returns false if no task has any.
fn Stacks.reclaim_next_spares(edit self) -> Bool {
  claim @keeps_who_runs_and_their_room(old self)
    and @follows(old self)
    and @gives_window_to_nobody_new(old self)
  claim if not result { @has_no_spares() and identical(self, old self) }
  claim if (old self).has_no_spares() { @has_no_spares() }

  index = Queue.spare_holders.first(@slots) else return false
  if index == @owner_index() { @close_window() }
  @reclaim_spares(index)
  true
}

inline fn Stacks.reclaim_spares(edit self, index: u32) {
  proved require 0 < index < @slots.size, not owns(@window, index)
  claim @keeps_who_runs_and_their_room(old self) and @follows(old self)
  claim every other in 0..@slots.size {
    @slots[other].state == (old @slots)[other].state
      and @spare_at(other) == if other == index { Span {} } else { (old self).spare_at(other) }
  }

  proof @look_at(index)
  proof {
    @slots[index].stack.look_at(@slots[index].stack.layout.count(), @memory)
  }

  Queue.spare_holders.remove(edit @slots, index)
  Queue.spare_holders.look_ahead(@slots).stack.spare.prefetch_to_free(@memory)
  @counts.spares_reclaimed += @slots[index].stack.free_spares(edit @memory)
  proof if (old self).is_sound() { @stays_sound(index, old self) }
}

fn Stacks.pack(edit self, index: u32) {
  proved require @has_no_spares()                                          // Rule 3.
  proved require index < @slots.size and @slots[index].state is :sleeping  // Rule 4.
  claim @keeps_who_runs_and_their_room(old self) and @has_no_spares() and @follows(old self)

  proof @look_at(index)
  Queue.sleepers.remove(edit @slots, index)
  Queue.sleepers.look_ahead(@slots).stack.prefetch_to_pack(@memory)
  edit slot = @slots[index]
  slot.stack.pack(edit @memory)
  slot.state = :packed
  @counts.sleepers_packed += 1
  proof if (old self).is_sound() { @stays_sound(index, old self) }
}

fn Stacks.compact(edit self) {
  proved require @window.owner == nobody
  claim @keeps_who_runs_and_their_room(old self)
    and @keeps_every_state_and_spare(old self)
    and @follows(old self)
  claim if (old self).is_sound() { @memory.is_compact() and @has_taken_nothing(old self) }

  spec var measured = @memory
  spec var repointed = @memory
  @memory.compact((edit memory) => {
    spec measured = memory
    proof if (old self).is_sound() { (old self).can_repoint(memory) }
    repoint_all(edit @slots, edit memory)
    spec repointed = memory
  })

  proof if (old self).is_sound() { @survives_compacting(old self, measured, repointed) }
}

fn repoint_all(edit slots: [Slot], edit memory: Region) {
  claim only_moved(old slots, slots)
  claim if (old memory).is_valid()
      and (old memory).is_measured()
      and are_stored(old slots, old memory) {
    are_repointed(slots.size, slots, memory, old slots, old memory)
  }

  spec is_sound = memory.is_valid() and memory.is_measured() and are_stored(slots, memory)
  for index in 0..slots.size {
    invariant if is_sound { are_repointed(index, slots, memory, old slots, old memory) }

    spec (last, previous) = (slots, memory)
    prove if is_sound {
      is_stored(slots[index].stack, memory)
        and slots[index].stack.is_valid(memory)
        and memory.is_measured()
    }

    slots[index].stack.repoint(edit memory)
    proof if is_sound {
      repoints_next(index, slots, memory, last, previous, old slots, old memory)
    }
  }
}

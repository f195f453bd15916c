# Notes

## Open questions about the spec
- **What if a call's frame is larger than the spare?** A frame has to be contiguous, so "at most one segment" can't hold for it. A segment that fits replaces the spare, and is kept in its turn. So calls whose frames keep growing allocate every time. Doubling the spare would make that rare, and take up to twice the memory.
- **Is there one spare for each task, or for each boundary?** For each boundary. With one for each task, a repeated call that crosses two boundaries would allocate every time.
- **How long is a long sleep?** Under pressure any sleeper may be packed, the longest asleep first, since the alternative is to refuse a push. The runtime can also name a length, and have everyone packed who has slept that long.
- **Is such a request "pressure"?** Yes, if it finds anyone to pack. Spares have to go before any sleeper is packed, so it takes every task's spares, even in a region that's nearly empty. The alternative is to take only the spares of the tasks that it packs, which would give up rule 3.
- **May a running task's segments move?** Yes, when the region is compacted to avoid refusing a push. That isn't packing: the task keeps its segments, their room and its frames' addresses.
- **May a running task's unused room be taken, to avoid refusing a push?** No, that counts as packing it. So one small frame can hold a huge former spare. In a region of 1 MiB, a task that pushes and pops 600,000 bytes, and then pushes 8, is refused another 600,000 until it pops those 8 or is packed in a sleep. The alternative is to cut such segments down as a last step, which would give up part of rule 4.
- **Does a stack that has barely changed have to be packed into one block again?** It is, if there's a block, so each packing copies the whole stack. The alternative is to cut a large stack's segments down where they lie, which leaves more segments and more scattered free bytes.
- **Should a task's handle be refused by every other `Stacks`?** It's refused only if that one has no task with the same handle. To catch the rest, the runtime would have to give each `Stacks` an id for its handles to carry.
- **May a new frame hold another task's old bytes?** Yes, since pushes have to be very quick. If tasks don't trust each other, the runtime has to clear each frame.

## Rules that must always hold
1. Each of my frames is one run of bytes, and only I change them, through any pushing, popping, packing and waking. An address lends bytes only while I have a frame of that size there.
2. Calling across the same boundary again and again allocates at most one segment, unless pressure takes the spare or a frame is too large for it.
3. No sleeper is packed while any task has a spare.
4. A running task is never packed.
5. A packed task holds no unused room.
6. No memory is lost: when every task has finished, the region is one free block again.
7. A push is refused only if the region is really full: with every spare reclaimed and every sleeper packed, its frame would leave less than a 32nd free. Unused room in a running task's segments isn't free. A refusal changes no frame.

## Other rules
- Spares are reclaimed a task at a time, starting with the task that first left one since it was last reclaimed.
- A frame that couldn't fit in the empty region is refused at once, and no task is disturbed.
- When there's nothing left to reclaim or pack, a push accepts a smaller segment than usual, if its frame fits. The region is compacted only if there isn't one.
- Pressure stops as soon as there's a block for the segment. A block over 1 KiB that's less than a 64th too large may be overlooked until there's nothing left to reclaim or pack.
- A task that sleeps keeps its spares until pressure takes them.
- A refused push doesn't undo the reclaiming and packing that it caused.
- Pressure makes room for a usual segment or for the frame, whichever is larger. A segment gets more than that only if it's free already.
- A kind's starting size moves a quarter of the way up to a task's greatest depth, or an eighth of the way down. On the way up, a depth over `max_learned_room` counts as that limit. The limit never lowers a size. It learns when a task finishes, and, upward only, when one sleeps after reaching a new depth. A task that never pushed teaches nothing.
- The clock's ticks have to add up to less than 2^63, or `advance_clock` panics.

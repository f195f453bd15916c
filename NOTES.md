# Notes

## Open questions about the spec
- **What if a call's frame is larger than the spare?** A frame has to be contiguous, so "at most one segment" can't hold for it. A segment that fits replaces the spare, and is kept in its turn.
- **Is there one spare for each task, or for each boundary?** For each boundary. With one for each task, a repeated call that crosses two boundaries would allocate every time.
- **How long is a long sleep?** Under pressure any sleeper may be packed, the longest asleep first, since the alternative is to refuse a push. The runtime can also name a length, and have everyone packed who has slept that long.
- **Is such a request "pressure"?** Yes, if it finds anyone to pack. Spares have to go before any sleeper is packed, so it takes every task's spares.
- **May a running task's segments move?** Yes, when the region is compacted to avoid refusing a push. That isn't packing: the task keeps its segments, their room and its frames' addresses.

## Rules that must always hold
1. Each of my frames is one run of bytes, and only I change them, through any pushing, popping, packing and waking. An address lends bytes only while I have a frame of that size there.
2. Calling across the same boundary again and again allocates at most one segment, unless pressure takes the spare or a frame is too large for it.
3. No sleeper is packed while any task has a spare.
4. A running task is never packed.
5. A packed task holds no unused room.
6. No memory is lost: when every task has finished, the region is one free block again.
7. A push is refused only if the region is really full: with every spare reclaimed and every sleeper packed, its frame would leave less than a 32nd free. A refusal changes no frame.

## Other rules
- Spares are reclaimed a task at a time, starting with the task that first left one since it was last reclaimed.
- A frame that couldn't fit in the empty region is refused at once, and no task is disturbed.
- When there's nothing left to reclaim or pack, a push accepts a smaller segment than usual, if its frame fits. The region is compacted only if there isn't one.
- Pressure stops as soon as there's a block for the segment. A block over 1 KiB that's less than a 64th too large may be overlooked until there's nothing left to reclaim or pack.
- A task that sleeps keeps its spares until pressure takes them.
- A refused push doesn't undo the reclaiming and packing that it caused.
- Pressure makes room for a usual segment or for the frame, whichever is larger. A segment gets more than that only if it's free already.
- A kind's starting size moves a quarter of the way up to a task's greatest depth, or an eighth of the way down. On the way up, a depth over `max_learned_room` counts as that limit. The limit never lowers a size. It learns when a task finishes, and, upward only, when one sleeps after reaching a new depth. A task that never pushed teaches nothing.

# Notes

## Open questions about the spec
- A frame's room to grow is given back only by its own task's resize from that segment, since a running task's unused room is never taken. So in a tight region, a push or another task's resize can meet pressure sooner, by up to an eighth of what was free when the frame moved. Should pressure be able to take that room?

## Rules that must always hold
1. Each of my frames is one run of bytes, and only I change them, through any pushing, popping, resizing, packing and waking. An address lends bytes only while I have a frame of that size there.
2. Calling across the same boundary again and again allocates at most one segment, unless pressure takes the spare or a frame is too large for it.
3. No sleeper is packed while any task has a spare.
4. A running task is never packed.
5. A packed task holds no unused room.
6. No memory is lost: when every task has finished, the region is one free block again.
7. A push or a resize is refused for lack of memory only if the region is really full: with every spare reclaimed and every sleeper packed, its frame would leave less than a 32nd free. Unused room in a running task's segments isn't free. A refusal changes no frame.
8. No task is ever deeper than its limit, and a push or a resize overflows exactly when it would pass that limit.
9. An overflow disturbs no frame and no other task.
10. A walk gives exactly the task's frames, each once and newest first.
11. Unwinding keeps every frame below the depth, with its bytes.
12. A resized frame keeps its offset and its first bytes, and no other frame changes.
13. However a task pushes, pops and resizes, it holds at most five times its greatest depth apart from spares, plus the room of its starting segment or of a usual one, whichever is more.
14. While memory is plentiful, growing a frame in small steps copies at most four times its final size.
15. Reading any frame of a deep stack stays quick, however scattered the free memory was when the stack grew.

## Other rules
- Spares are reclaimed a task at a time, starting with the task that first left one since it was last reclaimed.
- A frame that couldn't fit in the empty region is refused at once, and no task is disturbed.
- When there's nothing left to reclaim or pack, a push accepts a smaller segment than usual, if its frame fits. The region is compacted only if there isn't one.
- Pressure stops as soon as there's a block for the segment. A block over 1 KiB that's less than a 64th too large may be overlooked until there's nothing left to reclaim or pack.
- A task that sleeps keeps its spares until pressure takes them.
- A refused push or resize doesn't undo the reclaiming and packing that it caused.
- Pressure makes room for a usual segment or for the frame, whichever is larger. A segment gets more than that only if it's free already, or if it's for a growing frame and the region had to be compacted anyway.
- A kind's starting size moves a quarter of the way up to a task's greatest depth, or an eighth of the way down. On the way up, a depth over `max_learned_room` counts as that limit. The limit never lowers a size. It learns when a task finishes, and, upward only, when one sleeps after reaching a new depth. A task that never pushed teaches nothing.
- The clock's ticks have to add up to less than 2^63, or `advance_clock` panics.
- A limit is in bytes of depth. It may be 0 or larger than the region, and isn't rounded. It doesn't affect segments' sizes.
- A new task has the pool's default limit, or none, and never a finished task's.
- A limit can be read, changed or removed in any state, and that wakes nobody. One below the task's depth is refused, and the old one stays.
- The limit comes before memory, even if the frame fits the task's own room or could never fit the region. An overflow allocates, frees, reclaims, packs and moves nothing, and the task goes on running. A push or a resize on a sleeper panics, whatever its limit.
- From its first overflow on, a task teaches its kind nothing, even if its limit is then raised or removed. What it taught before stays. Running out of memory isn't an overflow, and nor is a refused limit.
- A walk works in any state, changes nothing and needs no memory. It takes time in proportion to the frames that it visits.
- A running task can unwind to 0, its depth or one of its frames' offsets. That leaves what so many pops would, spares included, takes no longer and needs no memory. Any other depth panics, and so does unwinding a sleeper, even to its own depth.
- A resized frame stays where it is if its segment has room, unless it's alone there and the segment below has room for one and a half times its new footprint. Then it moves back, and its segment becomes a spare. So shrinking never fails, and frees nothing.
- A frame that outgrows a segment that it shares moves as for a push: to the nearest spare if it fits there, and otherwise to a new segment that replaces that spare.
- A frame that outgrows a segment of its own gets a new one, and the old one is freed. The spares stay at their boundaries, even if the frame would fit one, unless pressure takes them.
- A resize's new segment is sized like any later segment at the frame's offset, or gets one and a half times the frame's old footprint if that's more. Such room to grow is at most an eighth of the free bytes that would be left, and is halved until there's a free block for it.
- Once a resize has given a task more room than its frame or a usual segment needs, the task's later resizes give back the unused room of their frame's segment before they reclaim or pack anything, if that segment is larger than a usual one. A refusal doesn't undo that.
- A resize counts only the frame's new size toward its task's limit and greatest depth. One that fails reaches no new depth.

### Decided by the owner
- A frame that's larger than the spare gets a segment that fits, which replaces the spare and is kept in its turn. So calls whose frames keep growing allocate every time.
- There's a spare for each boundary, and not just one for each task.
- Under pressure any sleeper may be packed, the longest asleep first. The runtime can also name a length of sleep, and have everyone packed who has slept that long.
- Such a request is pressure, if it finds anyone to pack. It then takes every task's spares, even in a region that's nearly empty.
- A running task's segments may move, when the region is compacted to avoid refusing a push. That isn't packing: the task keeps its segments, their room and its frames' addresses.
- A running task's unused room is never taken, so one small frame can hold a huge former spare. In a region of 1 MiB, a task that pushes and pops 600,000 bytes, and then pushes 8, is refused another 600,000 until it pops those 8 or is packed in a sleep.
- A stack is packed into one block whenever there is one, even if it has barely changed, so each packing copies the whole stack.
- Another `Stacks` refuses a task's handle only if it has no task with the same handle.
- A new frame may hold another task's old bytes. If tasks don't trust each other, the runtime has to clear each frame.
- The usual segment's room is 512 bytes.
- A resize past the limit overflows as a push of that frame would, with the frame's offset as its `depth`.
- A frame that moves may need its old place and its new one at once. So in a region of 1 MiB, a frame of 600,000 bytes can't grow to 600,008.

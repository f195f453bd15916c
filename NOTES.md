# Notes

## Rules that must always hold
1. Each of my frames is one run of bytes, and only I change them, through any pushing, popping, resizing, packing and waking. An address lends bytes only while I have a frame of that size there.
2. Calling across the same boundary again and again allocates at most one segment, unless pressure takes the spare or a frame is too large for it.
3. No sleeper is packed while any task has a spare.
4. A running task is never packed.
5. A packed task holds no unused room.
6. No memory is lost: when every task has finished, the region is one free block again.
7. A push or a resize is refused for lack of memory only if the region is really full: with every spare reclaimed and every sleeper packed, its frame would leave less than a 32nd free. Unused room in a running task's segments isn't free. A refusal changes no frame.
8. No task is ever deeper than its limit, and a push or a resize overflows exactly when it would pass that limit.
9. An overflow disturbs no frame and no other task.
10. A walk gives exactly the task's frames, each once and newest first.
11. Unwinding keeps every frame below the depth, with its bytes.
12. A resized frame keeps its offset and its first bytes, and no other frame changes.
13. However a task pushes, pops and resizes, it holds at most five times its greatest depth apart from spares, plus the room of its starting segment or of a usual one, whichever is more.
14. While memory is plentiful, growing a frame in small steps copies at most four times its final size.
15. Reading any frame of a deep stack stays quick, however scattered the free memory was when the stack grew.

## Other rules
These are the rules that neither SPEC.md nor README.md gives.

### Spares and pressure
- A frame that's too large for the nearest spare gets a new segment, which replaces that spare and is kept in its turn. So calls whose frames keep growing allocate every time.
- A frame that couldn't fit in the empty region is refused at once, and no task is disturbed. Any other refusal doesn't undo the reclaiming, packing or giving back of room that it caused.
- Pressure makes room for a usual segment or for the frame, whichever is larger. A segment gets more than that only if it's free already, or if it's for a growing frame and the region had to be compacted anyway.
- Spares are reclaimed a task at a time, starting with the task that first left one since it was last reclaimed.
- A block over 1 KiB that's less than a 64th too large may be overlooked until there's nothing left to reclaim or pack.
- Compacting may move a running task's segments. That isn't packing: the task keeps its segments, their room and its frames' addresses.
- `pack_long_sleepers` counts as pressure if it finds anyone to pack. It then takes every task's spares, even in a region that's nearly empty.
- The clock's ticks have to add up to less than 2^63, or `advance_clock` panics.

### Resizing
- A resized frame lies in the first of these places that applies.
  - If it's alone in its segment, and the one below has room for one and a half times its new footprint, it moves back there, and its own becomes a spare.
  - If its segment has room, it stays. So shrinking frees nothing.
  - If it shares its segment, it moves as for a push, to the nearest spare or to a new segment that replaces that spare.
  - Otherwise it gets a new segment, and its old one is freed. The spares stay at their boundaries, even if it would fit one.
- A resize's new segment is sized like any later segment at the frame's offset, or gets one and a half times the frame's old footprint if that's more. That room to grow is at most an eighth of the free bytes that would be left, and is halved until there's a free block for it.
- Once a resize has given a task more room than its frame or a usual segment needs, the task's later resizes give back the unused room of their frame's segment before they reclaim or pack anything, if that segment is larger than a usual one.
- A resize counts only the frame's new size toward its task's limit and greatest depth. One that fails reaches no new depth.

### Learning
- A kind's starting size moves a quarter of the way up to a task's greatest depth, or an eighth of the way down. On the way up, a depth over `max_learned_room` counts as that much, and that option never lowers a size.
- A kind learns when a task finishes, and, upward only, when one sleeps after reaching a new depth. A task that never pushed teaches nothing.
- A task that has overflowed teaches nothing more even if its limit is raised or removed, but what it taught before stays. Running out of memory isn't an overflow, and nor is a refused limit.

### Limits and unwinding
- A limit may be 0 or larger than the region, and isn't rounded. Reading or changing it wakes nobody, and a task that overflows goes on running.
- A sleeper's push, resize or unwind panics, even if it would overflow or would change nothing.
- Unwinding takes no longer than so many pops would.

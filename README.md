# stacks
Stacks for a hundred thousand coroutines, in small linked segments of one byte region. The package keeps a spare segment at each boundary that a task has crossed, learns a starting size for each kind of task, and packs long sleepers into exact-sized blocks. Your runtime does the scheduling.

Add it with `stet add DIR local/stacks`, where DIR is this folder.

```stet
import local/stacks { Stacks }

fn main() {
  var pool = Stacks.new(64 << 20)
  task = pool.spawn(kind: 1)
  locals = pool.push(task, 60)
  pool.bytes(task, locals).store_le32(0, 42)

  pool.sleep(task)
  pool.advance_clock(30)
  _ = pool.pack_long_sleepers(30)
  Console.print("{pool.usage(task).segment_bytes}")  // 80

  pool.wake(task)
  Console.print("{pool.bytes(task, locals).load_le32(0)}")  // 42
  pool.pop(task)
  pool.finish(task)
}
```

demo/main.stet does the same for a server's connections. Build it with `stet build demo/main.stet -o tmp/demo`, and run `tmp/demo`.

## Resizing the top frame
For a tail call, or to spread a list of arguments, a running task can make its top frame larger or smaller.

```stet
var locals = pool.push(task, 60)
pool.bytes(task, locals).store_le32(0, 42)
locals = pool.resize(task, 1000)
Console.print("{pool.bytes(task, locals).load_le32(0)}")  // 42
```

The frame keeps its offset, and as many of its first bytes as both sizes have. Added bytes aren't cleared. **Use the address that `resize` returns,** since the old one is like a popped frame's once the size has changed. A depth that's reached this way counts toward what the task's kind learns.

A frame that still fits where it is takes no memory, so shrinking never fails. If it has become small enough, it moves back to the segment below, and leaves its own as a spare. A frame that no longer fits moves to memory that's found as for a push, with room to grow by half if that's free, and holds its old place until then. Growing can fail as a push can, with `StackOverflow` or `OutOfMemory`, and the frame then stays as it was.

## Stopping a runaway task
Without a limit, one task that recurses without end takes the whole region. This is demo/runaway.stet, which sets a limit, catches the overflow, prints the backtrace, unwinds and carries on.

```stet
import local/stacks { StackOverflow, Stacks, Task }

// Here a frame holds just the name of its function.
fn enter(edit pool: Stacks, task: Task, name: Str) {
  frame = pool.push(task, name.size)
  pool.bytes(task, frame).copy_from(name)
}

fn recurse(edit pool: Stacks, task: Task) {
  loop {
    enter(edit pool, task, "parse")
    enter(edit pool, task, "expand")
  }
}

fn print_backtrace(pool: Stacks, task: Task, most: Int) {
  var shown = 0
  for visit in pool.walk(task) {
    if shown == most { break }
    Console.print("  in {visit.bytes.utf8_lossy()}, at {visit.frame.offset}")
    shown += 1
  }
}

fn main() {
  var pool = Stacks.new(1 << 20)
  task = pool.spawn()
  pool.set_limit(task, 4096)
  enter(edit pool, task, "handler")
  handler_depth = pool.depth(task)

  recurse(edit pool, task) catch StackOverflow(overflow) {
    Console.print("Stopped: {overflow}")
    print_backtrace(pool, task, 3)
    pool.unwind(task, handler_depth)
  }

  enter(edit pool, task, "apologize")
  Console.print("Carrying on:")
  print_backtrace(pool, task, 3)
  pool.finish(task)
}
```
```text
Stopped: a frame of 6 bytes at depth 4096 would pass the stack's limit of 4096
  in parse, at 4080
  in expand, at 4064
  in parse, at 4048
Carrying on:
  in apologize, at 16
  in handler, at 0
```

A limit is on `depth`, which counts each frame's size plus 4 bytes, rounded up to a multiple of 8. It's checked before any memory is looked for. From its first overflow on, a task has no effect on its kind's starting size.

That limits its memory too. However a task pushes, pops and resizes, **it holds at most five times its greatest depth,** plus the room of its starting segment or of a usual one, whichever is more. That counts headers, but not spares, which pressure takes before anyone is packed. Most deep stacks hold little more than their depth.

## Calls
| Call | What it does |
|-|-|
| `Stacks.new(size, options, default_limit)` | Makes a region of any size under 4 GiB, rounded down to a multiple of 8. The `Options` set the segments' sizes, and each new task gets the default limit. You can leave out either. |
| `spawn(kind)`, `finish(task)` | Start a task, and end one in any state. |
| `push(task, size)`, `pop(task)` | Add and remove a running task's top frame. Only `push` can fail, with `StackOverflow` or `OutOfMemory`. |
| `resize(task, size)` | Changes the size of a running task's top frame, and returns its new address. It can fail as `push` can, and panics if there's no frame. |
| `set_limit(task, limit)` | Changes a task's limit in any state, or removes it with `none`. It fails with `LimitBelowDepth` if the task is already deeper. |
| `walk(task)` | Iterates over a task's frames in any state, newest first. Each `Visit` has the `frame` and its `bytes` to read. |
| `unwind(task, depth)` | Pops a running task back to 0, its present depth or one of its frames' offsets. Any other depth panics. |
| `bytes(task, frame)` | Lends a frame as one slice, to read or change, even while its task sleeps. |
| `sleep(task)`, `wake(task)` | Suspend and resume a task. Waking needs no memory. |
| `advance_clock(ticks)`, `pack_long_sleepers(ticks)` | Pack sleepers ahead of need, in a unit of time that you choose. |
| `top`, `depth`, `limit`, `state`, `usage` | Describe a task. |
| `free_bytes()`, `starting_room(kind)`, `counts` | Describe the whole pool. |

A `Frame` is an offset in its task and a size, so it stays valid when the bytes move, and you can store its two numbers in another frame. Like a stack pointer, a popped frame's address finds any later frame of the same size in its place. Any other address panics, whatever the frames hold.

**A new frame isn't cleared,** and may hold another task's old bytes. Misuse panics, such as pushing on a sleeper or using a finished task.

One `Stacks` serves one thread. **A `Task` doesn't know its `Stacks`.** Given to another, it names the task there that has the same handle, and panics only if there's none.

## When memory is short
A push or a resize that finds no block for a segment takes these steps, and stops as soon as it has one.
1. It reclaims spares.
2. It packs sleepers, the longest asleep first. A sleeper's frames move to one exact block, or if there's none, each of its segments is cut to size.
3. It takes a smaller segment, if its frame fits.
4. It slides all the segments together, if its frame would then leave a 32nd of the region free. Otherwise it fails.

None of these steps is taken to give a frame room to grow. That room is at most an eighth of the free bytes, and a resize gives back what's left of it in its frame's segment before step 1. For any other call it's a running task's unused room, which is never taken.

Until step 1 takes the spare, repeated calls across a boundary allocate one segment. The exception is a frame that's too large for the spare, which gets a larger one. A usual segment takes any frame of up to 508 bytes.

## Costs
A frame takes its size plus 4 bytes, rounded up to a multiple of 8, and a segment takes 16 more. Outside the region there are 80 bytes for each task, tables of 3.9% of the region's size, and 2 to 14 KiB for the pool. A kind's learned size is kept for good, so don't give each task a kind of its own.

Calls are quickest for one task at a time, within 63 frames of where it woke, since core/window.stet keeps track of those frames. These times are from bench/main.stet, on a shared EPYC whose speed varies from run to run.

| Work | Time |
|-|-|
| A push and a pop, inside a segment, with a limit or without | 2 ns |
| A push and a pop, across a boundary | 3 ns |
| A push and a pop, for two running tasks in turn | 6 ns |
| A push and a pop, recursing 1,000 deep | 9 ns |
| A pop alone, from 1,000 deep | 3.5 ns |
| Unwinding a frame, from 1,000 deep | 2 ns |
| Waking one of 100,000 tasks at random, filling and checking about three frames, and sleeping | 0.8 to 1.2 µs |
| Packing a sleeper | 0.35 µs |

Those tasks have 35 MiB of frames, and run in a region of 40 MiB with no push refused. In one that tight, the rare push that reaches step 4 takes about 30 ms. A frame larger than any free block can cause such a pause in a roomier region too.

A resize between a push and a pop makes them take about 2.5 times as long, or 15 times if the frame moves. A move copies the frame. While memory is plentiful, growing in small steps copies at most four times the final size, and reaching 2 MiB in steps of 8 bytes takes 6 ms and 23 segments. Plentiful means that five times the frame's size is free, with a block of one and a half times. With less, the frame gets less room and moves more often.

Packing takes time in proportion to the whole stack, about 0.1 ms for each MiB, even if only one frame has changed. So a task that recurses through 40,000 frames of 60 bytes, and is packed at every level, spends 4 s on that.

`bytes` finds an old frame by shortcuts between segments, in a few hundred steps at most. In a region whose free bytes are scattered, a stack of 100,000 frames can have 50,000 segments, and reading its frames at random then takes about 1.5 µs each.

A walk takes the same time for each frame, however deep it lies. In test/full_size.stet, walking and unwinding 1.2 million frames in 20,000 segments takes about 50 ms.

bench/busy_server.stet times a busy server: 100,000 tasks with 30 MiB of frames, and two million wakes of about 20 calls each. That takes 1 to 1.4 s, in a region of 44 MiB or of 256, and the process peaks at about 62 or 196 MiB. A runtime can make it quicker in two ways.
- Set `segment_room` to hold a usual chain of calls. With 2048, it takes 19% less time in the tight region. In the roomy one it takes 11% less time, and 15% more memory.
- Call `cores.use_huge_pages()` in `main`. In the roomy region it then takes 9% less time, and 10% more memory.

## What's proved, and what's tested
The proofs are about calls that return or fail. Most of them start from `is_valid()`, which is proved of a new `Stacks`, after every call and after any write through `bytes`. So they cover any sequence of calls. The rules have their numbers from NOTES.md.

**Proved:**
1. **Frames keep their bytes.** A push adds one frame to its task, a pop removes the top one, `resize` changes just that one, `unwind` removes those from its depth up, and `finish` discards that task's. No call changes any other frame's offset, size or bytes, even if it reclaims, packs or compacts. A write through `bytes` changes only that frame, so no two frames overlap. `bytes` lends nothing but a frame that its task has now, and its search misses none.
2. **Pushing and popping the same frame again and again allocates at most one segment,** by `counts`, unless pressure takes the room. A push takes no memory if its frame fits the top segment or the nearest spare, and any other push that succeeds counts one segment. After a pop, a frame as large as the popped one fits. That room lasts through sleeping, waking and other tasks' calls, until a spare is reclaimed or a sleeper packed.
3. **No sleeper is packed while any task has a spare.**
4. **Only a sleeping task is packed.** A task is running from its `spawn` or `wake` until its own `sleep` or `finish`, whatever other calls are made. That pressure leaves a running task's segments their sizes is only tested.
5. **A packed task holds no spare and no unused room.**
6. **No memory is lost.** Every byte is free or in one task's blocks, and `usage` adds up to what a task holds. When every task that holds memory has finished, the region is one free block.
7. **A push or a resize runs out of memory only if the region is full,** or its frame could never fit there. Full means that no task has a spare, every sleeper is packed, and a new segment for the whole frame would leave less than a 32nd free. A frame that has to move needs that segment as well as its old one. A refusal changes no frame.
8. **No task is deeper than its limit.** A push or a resize overflows exactly when it would pass the limit, and the failure has the size that was asked for, the depth beneath that frame and the limit. A new task has the default limit, and only its own `set_limit` changes that. That call is refused exactly when the limit is below the depth, and then changes nothing.
9. **An overflow disturbs nothing.** It changes no byte of the region, no count and no other task. From then on, its own task's `sleep` and `finish` change no kind's size.
10. **A walk gives exactly the task's frames,** each once and newest first, with their bytes, and then ends.
11. **Unwinding keeps just the frames below the depth,** with their bytes, and leaves the same number of bytes free. It returns only for a running task, and a depth that's 0 or where one of its frames ends.
12. **A resized frame keeps its offset and its first bytes,** and no other frame changes. `resize` returns only for a running task that has a frame. The same size changes nothing, and a smaller one never fails. A frame that fits where it is takes no memory and frees none. Any other resize that succeeds counts one new segment, unless the frame shares its segment and fits the nearest spare.
13. **Whenever a task goes to sleep, its segments take at most 3.5 times its depth,** apart from spares and the top segment's unused room. The rest of the bound is only tested: the top segment's size, and the moments between sleeps.

It's also proved that `Stacks.new` takes just the sizes under 4 GiB and rounds them down, that `spawn` gives a task an empty stack that no other task has, that pushing, popping, resizing, packing, waking, walking and unwinding never use the heap, that a pop frees nothing, that waking changes nothing in the region, and that a step of learning moves one kind's size toward the depth that it's given and never past it, and never raises it above `max_learned_room`.

**Checked on every call:** each access stays inside the region and its tables, and each sum fits its type. No proof says that those checks pass, or that a call ends. So **that correct use never panics is only tested.**

**Only tested:**
- That misuse panics, apart from what's proved of `bytes`, `resize` and `unwind`.
- That a push or a resize takes just the one segment that it counts.
- That two other kinds of repeated call allocate only the first time: pushing several frames and then popping them all, and pushing one frame, growing it and popping it. A call that mixes pushes, pops or resizes in other ways allocates again only to replace a segment or a spare that's too small for its frame.
- Rules 14 and 15: how much a growing frame copies, and how quickly an old frame is found.
- That a resize doesn't reclaim, pack or fail for room to grow, in its new segment or its old one.
- That unwinding leaves the same spares as so many pops, that limits don't affect segments' sizes, and how long walking and unwinding take.
- The choices that the rules leave open: each segment's size and place, the order of reclaiming and packing, who's due in `pack_long_sleepers`, when a kind learns and from what depth, and the counts of spares reclaimed and sleepers packed. tests/agreement.tests compares every answer with the plain version in tests/plain.tests. That agreement isn't proved.

tests/model.tests checks rules 1 to 7 and 12 again after each of many random calls, against plain lists of frames. tests/holding.tests and tests/growing.tests draw calls for rules 2, 13 and 14. test/full_size.stet runs 100,000 tasks under pressure, the busy server, three runaways, deep stacks in scattered regions, growing frames, the largest region and the largest resize.

To read the claims, start with the `pub` functions of stacks.stet and with proofs/laws.stet. Their terms and lemmas are in proofs/ and core/proofs/. `stet doc core/chain.stet --code` prints a file without its proofs.

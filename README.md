# stacks
This package keeps the call stacks of a great many coroutines in one fixed region of bytes. It's for the author of a task runtime or an interpreter, who can't afford a large stack for each of a hundred thousand tasks that are mostly idle. Each stack starts small, grows as its task makes calls, and is shrunk to fit when the task has slept for long. Your runtime does the scheduling, and tells the package when a task calls, returns, sleeps and wakes.

## Getting started
Add the package with `stet add DIR local/stacks`, where DIR is this folder. This program takes one task through its whole life.

```stet
import local/stacks { Stacks }

fn main() {
  var pool = Stacks.new(64 << 20)  // Every stack will be in these 64 MiB.
  task = pool.spawn(kind: 1)

  // The task calls a function that has 60 bytes of local variables.
  locals = pool.push(task, 60)
  pool.bytes(task, locals).store_le32(0, 42)

  // It waits for a long time, and is packed.
  pool.sleep(task)
  pool.advance_clock(30)
  _ = pool.pack_long_sleepers(30)
  Console.print("Asleep, it holds {pool.usage(task).segment_bytes} bytes")

  // It wakes with the same variables, returns and ends.
  pool.wake(task)
  Console.print("Awake, it reads {pool.bytes(task, locals).load_le32(0)}")
  pool.pop(task)
  pool.finish(task)
}
```
```text
Asleep, it holds 80 bytes
Awake, it reads 42
```

Your project's first `stet prove` has to prove this package too, which takes about 45 seconds on four cores, or nearly three minutes of processor time. Later runs reuse that work. `stet run` and `stet test` don't wait for it.

demo/main.stet does the same for a server's 100,000 connections. To try it in this folder, run `stet run demo/main.stet`.

## How it works
- A **frame** is the bytes of one call. A task pushes one when it calls a function, and pops it when that returns. A frame's **footprint** is its size plus 4 bytes, rounded up to a multiple of 8, and a task's **depth** is the sum of its frames' footprints.
- A **segment** is a block of the region that holds some of one task's frames, after a header of 16 bytes. Its **room** is the bytes that it has for frames. A frame is never split, so one that doesn't fit in the top segment crosses a **boundary** into the next.
- A **spare** is a segment whose frames have all been popped. The task keeps one at each boundary that it has crossed, even while it sleeps, so a loop that calls across a boundary doesn't allocate each time.
- A **kind** is a number that you give to tasks that behave alike, such as those with the same entry function. The package learns how deep each kind goes, and gives a new task's first segment that much room.
- A task is **running** from `spawn` or `wake` until `sleep`, and is then a **sleeper**. A sleeper is **packed** when its spares and unused room have been freed, so that it holds just its frames and their headers. Its frames keep their bytes and addresses, and nothing has to be unpacked when it wakes.
- **Pressure** is what happens when the region has no free block for a new segment. Spares are taken back first, and then sleepers are packed.

## Calls
| Call | What it does |
|-|-|
| `Stacks.new(size, options, default_limit)` | It makes a pool with a region of any size under 4 GiB, rounded down to a multiple of 8. The `Options` set the segments' sizes, and each new task gets the default limit on its depth. You can leave out either. |
| `spawn(kind)`, `finish(task)` | They start a task, and end one in any state. |
| `push(task, size)`, `pop(task)` | They add and remove a running task's top frame. Only `push` can fail, with `StackOverflow` or `OutOfMemory`. |
| `bytes(task, frame)` | It lends a frame as one slice, to read or change, even while its task sleeps. |
| `sleep(task)`, `wake(task)` | They suspend and resume a task. Waking needs no memory. |
| `advance_clock(ticks)`, `pack_long_sleepers(ticks)` | They move a clock on, in a unit that you choose, and pack every task that has slept that long. Packing when you're idle saves later pushes the work. |
| `resize(task, size)` | It changes the size of a running task's top frame, and returns its new address. It can fail as `push` can, and panics if there's no frame. |
| `set_limit(task, limit)` | It changes a task's limit in any state, or removes it with `none`. It fails with `LimitBelowDepth` if the task is already deeper. |
| `walk(task)` | It iterates over a task's frames in any state, newest first, and changes nothing. Each `Visit` has the `frame` and its `bytes` to read. |
| `unwind(task, depth)` | It pops a running task back to 0, its present depth or one of its frames' offsets. Any other depth panics. |
| `top`, `depth`, `limit`, `state`, `usage` | They describe a task. |
| `free_bytes()`, `starting_room(kind)`, `counts` | They describe the whole pool. |

There are three `Options`. A first segment has an `initial_room` of 128 bytes until its kind has learned a better size, which learning raises no higher than the `max_learned_room` of 4,096. A later segment usually has the `segment_room` of 512. A frame that needs more gets a segment that fits it.

A `Frame` is an address: an offset in its task and a size. So it stays valid when the bytes move, and you can store its two numbers in another frame. Like a stack pointer, a popped frame's address finds any later frame of the same size in its place. Any other address panics, whatever the frames hold.

## What to watch for
**Put a waiting task to sleep.** A running task's unused room is never taken, and that includes the room that its kind has learned. In 64 MiB, say that 20 tasks of one kind have each pushed 60 and 4,096 bytes and finished, so the kind starts with 4,088. If new tasks of that kind each push 60 and are left running, only 16,353 fit. If each sleeps after its push, all of 100,000 do. In the same way, one small frame can hold a huge former spare. In 1 MiB, a task that pushes and pops 600,000 bytes, and then pushes 8, is refused another 600,000 until it pops those 8 or is packed in a sleep.

**Many free blocks that are just too small make pushes slow.** Blocks of over 1 KiB share a list with others of nearly the same size, and a push under pressure may have to search all of it. For example, fill 100 MiB with sleepers whose one frame has 1,000, 1,000, 1,008 and 1,008 bytes in turn, with a kind for each size, and finish every other one. Then 25,500 new tasks that each push 1,008 bytes and sleep take 6 to 7 seconds, against 5 ms if they push 1,000.

**A new frame isn't cleared,** and may hold another task's old bytes. If your tasks don't trust each other, clear each frame yourself.

**Misuse panics.** That includes pushing on a sleeper and using a finished task.

**A `Task` doesn't know its `Stacks`.** Given to another, it names the task there that has the same handle, and panics only if there's none. One `Stacks` serves one thread.

## Resizing the top frame
For a tail call, or to spread a list of arguments, a running task can make its top frame larger or smaller.

```stet
import local/stacks { Stacks }

fn main() {
  var pool = Stacks.new(1 << 20)
  task = pool.spawn()
  var locals = pool.push(task, 60)
  pool.bytes(task, locals).store_le32(0, 42)
  locals = pool.resize(task, 1000)
  Console.print("{locals.size} bytes, starting with {pool.bytes(task, locals).load_le32(0)}")
}
```
```text
1000 bytes, starting with 42
```

The frame keeps its offset, and as many of its first bytes as both sizes have. Added bytes aren't cleared. **Use the address that `resize` returns,** since the old one is like a popped frame's once the size has changed. A depth that's reached this way counts toward what the task's kind learns.

A frame that still fits where it is takes no memory, so shrinking never fails. If it has become small enough, it moves back to the segment below, and leaves its own as a spare. A frame that no longer fits moves to memory that's found as for a push, with room to grow by half if that's free, and holds its old place until then. So in a region of 1 MiB, a frame of 600,000 bytes can't grow to 600,008. Growing can fail as a push can, with `StackOverflow` or `OutOfMemory`, and the frame then stays as it was.

## Stopping a runaway task
Without a limit, one task that recurses without end takes the whole region. This is demo/runaway.stet, which sets a limit, catches the overflow, prints the backtrace, unwinds and carries on.

```stet
import local/stacks { StackOverflow, Stacks, Task }

// Here a frame holds just the name of its function.
fn enter(edit pool: Stacks, task: Task, name: Str) {
  frame = pool.push(task, name.size)
  pool.bytes(task, frame).copy_from(name)
}

fn recurse(edit pool: Stacks, task: Task) {
  loop {
    enter(edit pool, task, "parse")
    enter(edit pool, task, "expand")
  }
}

fn print_backtrace(pool: Stacks, task: Task, most: Int) {
  var shown = 0
  for visit in pool.walk(task) {
    if shown == most { break }
    Console.print("  in {visit.bytes.utf8_lossy()}, at {visit.frame.offset}")
    shown += 1
  }
}

fn main() {
  var pool = Stacks.new(1 << 20)
  task = pool.spawn()
  pool.set_limit(task, 4096)
  enter(edit pool, task, "handler")
  handler_depth = pool.depth(task)

  recurse(edit pool, task) catch StackOverflow(overflow) {
    Console.print("Stopped: {overflow}")
    print_backtrace(pool, task, 3)
    pool.unwind(task, handler_depth)
  }

  enter(edit pool, task, "apologize")
  Console.print("Carrying on:")
  print_backtrace(pool, task, 3)
  pool.finish(task)
}
```
```text
Stopped: a frame of 6 bytes at depth 4096 would pass the stack's limit of 4096
  in parse, at 4080
  in expand, at 4064
  in parse, at 4048
Carrying on:
  in apologize, at 16
  in handler, at 0
```

A limit is on the task's depth, and is checked before any memory is looked for. From its first overflow on, a task has no effect on its kind's starting size.

That limits its memory too. However a task pushes, pops and resizes, **it holds at most five times its greatest depth,** plus the room of its starting segment or of a usual one, whichever is more. That counts headers, but not spares, which pressure takes before anyone is packed. Most deep stacks hold little more than their depth.

## When memory is short
A push or a resize that finds no block for a segment takes these steps, and stops as soon as it has one.
1. It reclaims spares.
2. It packs sleepers, the longest asleep first. A sleeper's frames move to one exact block, or if there's none, each of its segments is cut to size.
3. It takes a smaller segment than usual, if its frame fits.
4. It compacts the region, by sliding all the segments together, if its frame would then leave a 32nd of the region free. Otherwise it fails with `OutOfMemory`.

None of these steps is taken to give a frame room to grow. A task's own resize gives back what's left of that room in its frame's segment before step 1. Pressure doesn't take a running task's room to grow, so any other call can meet pressure that much sooner.

Until step 1 takes the spare, repeated calls across a boundary allocate one segment. The exception is a frame that's too large for the spare, which gets a larger one. A usual segment takes any frame of up to 508 bytes.

## Costs
In the region, a task holds its segments and spares. Outside it there are 80 bytes for each task, tables of 3.9% of the region's size, and 2 to 14 KiB for the pool. A kind's learned size is kept for good, so don't give each task a kind of its own.

Calls are quickest for one task at a time, within 63 frames of where it woke, since core/window.stet keeps track of those frames. These times are from bench/main.stet, on a shared EPYC whose speed varies from run to run.

| Work | Time |
|-|-|
| A push and a pop, inside a segment, with a limit or without | 2 ns |
| A push and a pop, across a boundary | 3 ns |
| A push and a pop, for two running tasks in turn | 6 ns |
| A push and a pop, recursing 1,000 deep | 9 ns |
| A pop alone, from 1,000 deep | 3.5 ns |
| Unwinding a frame, from 1,000 deep | 2 ns |
| Waking one of 100,000 tasks at random, filling and checking about three frames, and sleeping | 0.8 to 1.2 µs |
| Packing a sleeper | 0.35 µs |

Those tasks have 35 MiB of frames, and run in a region of 40 MiB with no push refused. In one that tight, the rare push that reaches step 4 takes about 30 ms. A frame larger than any free block can cause such a pause in a roomier region too.

A resize between a push and a pop makes them take about 2.5 times as long, or 15 times if the frame moves. A move copies the frame. While memory is plentiful, growing in small steps copies at most four times the final size, and reaching 2 MiB in steps of 8 bytes takes 6 ms and 23 segments. Plentiful means that five times the frame's size is free, with a block of one and a half times. With less, the frame gets less room and moves more often.

Packing takes time in proportion to the whole stack, about 0.1 ms for each MiB, even if only one frame has changed. So a task that recurses through 40,000 frames of 60 bytes, and is packed at every level, spends 4 s on that.

`bytes` finds an old frame by shortcuts between segments, in a few hundred steps at most. In a region whose free bytes are scattered, a stack of 100,000 frames can have 50,000 segments, and reading its frames at random then takes about 1.5 µs each.

A walk takes the same time for each frame, however deep it lies. In test/full_size.stet, walking and unwinding 1.2 million frames in 20,000 segments takes about 50 ms.

bench/busy_server.stet times a busy server: 100,000 tasks with 30 MiB of frames, and two million wakes of about 20 calls each. That takes 1 to 1.4 s, in a region of 44 MiB or of 256, and the process peaks at about 62 or 196 MiB. A runtime can make it quicker in two ways.
- Set `segment_room` to hold a usual chain of calls. With 2048, it takes 19% less time in the tight region. In the roomy one it takes 11% less time, and 15% more memory.
- Call `cores.use_huge_pages()` in `main`. In the roomy region it then takes 9% less time, and 10% more memory.

## What's proved, and what's tested
The proofs are about calls that return or fail. Most of them start from `is_valid()`, which is proved of a new `Stacks`, after every call and after any write through `bytes`. So they cover any sequence of calls. The rules have their numbers from NOTES.md.

**Proved:**
1. **Frames keep their bytes.** A push adds one frame to its task, a pop removes the top one, `resize` changes just that one, `unwind` removes those from its depth up, and `finish` discards that task's. No call changes any other frame's offset, size or bytes, even if it reclaims, packs or compacts. A write through `bytes` changes only that frame, so no two frames overlap. `bytes` lends nothing but a frame that its task has now, and its search misses none.
2. **Pushing and popping the same frame again and again allocates at most one segment,** by `counts`, unless pressure takes the room. A push takes no memory if its frame fits the top segment or the nearest spare, and any other push that succeeds counts one segment. After a pop, a frame as large as the popped one fits. That room lasts through sleeping, waking and other tasks' calls, until a spare is reclaimed or a sleeper packed.
3. **No sleeper is packed while any task has a spare.**
4. **Only a sleeping task is packed.** A task is running from its `spawn` or `wake` until its own `sleep` or `finish`, whatever other calls are made. That pressure leaves a running task's segments their sizes is only tested.
5. **A packed task holds no spare and no unused room.**
6. **No memory is lost.** Every byte is free or in one task's blocks, and `usage` adds up to what a task holds. When every task that holds memory has finished, the region is one free block.
7. **A push or a resize runs out of memory only if the region is full,** or its frame could never fit there. Full means that no task has a spare, every sleeper is packed, and a new segment for the whole frame would leave less than a 32nd free. A frame that has to move needs that segment as well as its old one. A refusal changes no frame.
8. **No task is deeper than its limit.** A push or a resize overflows exactly when it would pass the limit, and the failure has the size that was asked for, the depth beneath that frame and the limit. A new task has the default limit, and only its own `set_limit` changes that. That call is refused exactly when the limit is below the depth, and then changes nothing.
9. **An overflow disturbs nothing.** It changes no byte of the region, no count and no other task. From then on, its own task's `sleep` and `finish` change no kind's size.
10. **A walk gives exactly the task's frames,** each once and newest first, with their bytes, and then ends.
11. **Unwinding keeps just the frames below the depth,** with their bytes, and leaves the same number of bytes free. It returns only for a running task, and a depth that's 0 or where one of its frames ends.
12. **A resized frame keeps its offset and its first bytes,** and no other frame changes. `resize` returns only for a running task that has a frame. The same size changes nothing, and a smaller one never fails. A frame that fits where it is takes no memory and frees none. Any other resize that succeeds counts one new segment, unless the frame shares its segment and fits the nearest spare.
13. **Whenever a task goes to sleep, its segments take at most 3.5 times its depth,** apart from spares and the top segment's unused room. The rest of the bound is only tested: the top segment's size, and the moments between sleeps.

It's also proved that `Stacks.new` takes just the sizes under 4 GiB and rounds them down, that `spawn` gives a task an empty stack that no other task has, that pushing, popping, resizing, packing, waking, walking and unwinding never use the heap, that a pop frees nothing, that waking changes nothing in the region, and that a step of learning moves one kind's size toward the depth that it's given and never past it, and never raises it above `max_learned_room`.

**Checked on every call:** each access stays inside the region and its tables, and each sum fits its type. No proof says that those checks pass, or that a call ends. So **that correct use never panics is only tested.**

**Only tested:**
- Misuse panics. That's proved only as far as the rules above say, of `bytes`, `resize` and `unwind`.
- A push or a resize takes just the one segment that it counts.
- Two other kinds of repeated call allocate only the first time: pushing several frames and then popping them all, and pushing one frame, growing it and popping it. A call that mixes pushes, pops or resizes in other ways allocates again only to replace a segment or a spare that's too small for its frame.
- A growing frame copies little, and an old frame is quick to find. Those are rules 14 and 15.
- A resize doesn't reclaim, pack or fail for room to grow, in its new segment or its old one.
- Unwinding leaves the same spares as so many pops, limits don't affect segments' sizes, and walking and unwinding are quick.
- Every answer agrees with the plain version in tests/plain.tests, by tests/agreement.tests. That covers the choices that the rules leave open: each segment's size and place, the order of reclaiming and packing, who's due in `pack_long_sleepers`, when a kind learns and from what depth, and the counts of spares reclaimed and sleepers packed.

tests/model.tests checks rules 1 to 7 and 12 again after each of many random calls, against plain lists of frames. tests/holding.tests and tests/growing.tests draw calls for rules 2, 13 and 14. test/full_size.stet runs 100,000 tasks under pressure, the busy server, three runaways, deep stacks in scattered regions, growing frames, the largest region and the largest resize.

## Finding your way in the code
- stacks.stet has the public calls and their claims, and proofs/terms.stet says what each term in those claims promises. proofs/laws.stet has the claims that take several calls. The other files in proofs/ and core/proofs/ hold up the proofs.
- core/sizing.stet decides a new segment's room, memory/blocks.stet finds its block, and memory/pressure.stet has the four steps above.
- core/chain.stet and its parts in core/chain/ keep one task's segments, and core/window.stet keeps the newest frames of the task that's making calls. core/region.stet hands out the region's blocks.

`stet doc core/chain.stet --code` prints a file without its proofs. NOTES.md has the rules that must always hold, and the finer ones that this page leaves out.

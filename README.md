# stacks
Stacks for a hundred thousand coroutines, in small linked segments of one byte region. The package keeps a spare segment at each boundary that a task has crossed, learns a starting size for each kind of task, and packs long sleepers into exact-sized blocks. Your runtime does the scheduling.

Add it with `stet add DIR local/stacks`, where DIR is this folder.

```stet
import local/stacks { Stacks }

fn main() {
  var pool = Stacks.new(64 << 20)
  task = pool.spawn(kind: 1)
  locals = pool.push(task, 60)
  pool.bytes(task, locals).store_le32(0, 42)

  pool.sleep(task)
  pool.advance_clock(30)
  _ = pool.pack_long_sleepers(30)
  Console.print("{pool.usage(task).segment_bytes}")  // 80

  pool.wake(task)
  Console.print("{pool.bytes(task, locals).load_le32(0)}")  // 42
  pool.pop(task)
  pool.finish(task)
}
```

demo/main.stet does the same for a server's connections. Build it with `stet build demo/main.stet -o tmp/demo`, and run `tmp/demo`.

## Calls
| Call | What it does |
|-|-|
| `Stacks.new(size, options)` | Makes a region of under 4 GiB. The `Options`, which you can leave out, set the segments' sizes. |
| `spawn(kind)`, `finish(task)` | Start a task, and end one in any state. |
| `push(task, size)`, `pop(task)` | Add and remove a running task's top frame. Only `push` can fail, with `OutOfMemory`. |
| `bytes(task, frame)` | Lends a frame as one slice, to read or change, even while its task sleeps. |
| `sleep(task)`, `wake(task)` | Suspend and resume a task. Waking needs no memory. |
| `advance_clock(ticks)`, `pack_long_sleepers(ticks)` | Pack sleepers ahead of need, in a unit of time that you choose. |
| `top`, `depth`, `state`, `usage` | Describe a task. |
| `free_bytes()`, `starting_room(kind)`, `counts` | Describe the whole pool. |

A `Frame` is an offset in its task and a size, so it stays valid when the bytes move, and you can store its two numbers in another frame. Like a stack pointer, a popped frame's address finds any later frame of the same size in its place. Any other address panics, whatever the frames hold.

**A new frame isn't cleared,** and may hold another task's old bytes. Misuse panics, such as pushing on a sleeper or using a finished task.

One `Stacks` serves one thread. **A `Task` doesn't know its `Stacks`.** Given to another, it names the task there that has the same handle, and panics only if there's none.

## When memory is short
A push that finds no block for a segment takes these steps, and stops as soon as it has one.
1. It reclaims spares.
2. It packs sleepers, the longest asleep first. A sleeper's frames move to one exact block, or if there's none, each of its segments is cut to size.
3. It takes a smaller segment, if its frame fits.
4. It slides all the segments together, if its frame would then leave a 32nd of the region free. Otherwise it fails.

Until step 1 takes the spare, repeated calls across a boundary allocate one segment. The exception is a frame that's too large for the spare, which gets a larger one. A usual segment takes any frame of up to 508 bytes.

## Costs
A frame takes its size plus 4 bytes, rounded up to a multiple of 8, and a segment takes 16 more. Outside the region there are 64 bytes for each task, tables of 3.9% of the region's size, and 2 to 14 KiB for the pool. A kind's learned size is kept for good, so don't give each task a kind of its own.

Calls are quickest for one task at a time, within 63 frames of where it woke, since core/window.stet keeps track of those frames. These times are from bench/main.stet, on a shared EPYC whose speed varies from run to run.

| Work | Time |
|-|-|
| A push and a pop, inside a segment | 1.8 ns |
| A push and a pop, across a boundary | 3 ns |
| A push and a pop, for two running tasks in turn | 5.5 ns |
| A push and a pop, recursing 1,000 deep | 9 ns |
| Waking one of 100,000 tasks at random, filling and checking about three frames, and sleeping | 0.8 to 1.2 µs |
| Packing a sleeper | 0.35 µs |

Those tasks have 35 MiB of frames, and run in a region of 40 MiB with no push refused. In one that tight, the rare push that reaches step 4 takes about 30 ms. A frame larger than any free block can cause such a pause in a roomier region too.

Packing takes time in proportion to the whole stack, about 0.1 ms for each MiB, even if only one frame has changed. So a task that recurses through 40,000 frames of 60 bytes, and is packed at every level, spends 4 s on that.

bench/ticket.stet times a busy server: 100,000 tasks with 30 MiB of frames, and two million wakes of about 20 calls each. That takes 1 to 1.4 s, in a region of 44 MiB or of 256, and the process peaks at about 60 or 190 MiB. A runtime can make it quicker in two ways.
- Set `segment_room` to hold a usual chain of calls. With 2048, it takes 19% less time in the tight region. In the roomy one it takes 11% less time, and 15% more memory.
- Call `cores.use_huge_pages()` in `main`. In the roomy region it then takes 9% less time, and 10% more memory.

## What's proved, and what's tested
The proofs are about calls that return or fail. Most of them start from `is_valid()`, which is proved of a new `Stacks`, after every call and after any write through `bytes`. So they cover any sequence of calls. The rules have their numbers from NOTES.md.

**Proved:**
1. **Frames keep their bytes.** A push adds one frame to its task, a pop removes the top one, and `finish` discards that task's. No call changes any other frame's offset, size or bytes, even if it reclaims, packs or compacts. A write through `bytes` changes only that frame, so no two frames overlap. `bytes` lends nothing but a frame that its task has now, and its search misses none.
2. **A boundary allocates once.** A push takes no memory if its frame fits the top segment or the nearest spare, and any other push that succeeds adds one segment to `counts`. After a pop, a frame as large as the popped one fits. That room lasts through sleeping, waking and other tasks' calls, until `counts` shows a spare reclaimed or a sleeper packed. So a repeated call allocates only the first time. That it then takes just the one segment that it counts is only tested, and so is repeating a whole nest of calls without allocating.
3. **No sleeper is packed while any task has a spare,** including the task that has the window.
4. **Only a sleeping task is packed.** A task is running from its `spawn` or `wake` until its own `sleep` or `finish`, whatever other calls are made. That pressure leaves a running task's segments their sizes is only tested.
5. **A packed task holds no spare and no unused room.**
6. **No memory is lost.** Every byte is free or in one task's blocks, and `usage` adds up to what a task holds. When every task that holds memory has finished, the region is one free block.
7. **A push is refused only if** its frame could never fit in the region, or if no task has a spare, every sleeper is packed, and the frame would leave less than a 32nd free. A refusal changes no frame.

It's also proved that `spawn` gives a task an empty stack that no other task has, that pushing, popping, packing and waking never use the heap, that a pop frees nothing, that waking changes nothing in the region, and that a step of learning moves one kind's size toward the depth that it's given and never past it, and never raises it above `max_learned_room`.

**Checked on every call:** each access stays inside the region and its tables, and each sum fits its type. No proof says that those checks pass, or that a call ends. So **that correct use never panics is only tested.**

**Only tested:**
- That misuse panics, apart from what's proved of `bytes`.
- The choices that the rules leave open: each segment's size and place, the order of reclaiming and packing, who's due in `pack_long_sleepers`, when a kind learns and from what depth, and the counts of spares reclaimed and sleepers packed. tests/agreement.tests compares every answer with the plain version in tests/plain.tests. That agreement isn't proved.

tests/model.tests checks the rules again after each of many random calls, against plain lists of frames. test/full_size.stet runs 100,000 tasks under pressure, the busy server, and the largest region.

To read the claims, start with the `pub` functions of stacks.stet and with proofs/laws.stet. Their terms and lemmas are in proofs/ and core/proofs/. `stet doc core/chain.stet --code` prints a file without its proofs.

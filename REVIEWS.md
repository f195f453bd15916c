# Reviews

## 2027-01-08, at cb75a34

### Bug: a runaway that resizes its frames takes the whole region, despite its limit
**Input.** This is case 7 of the ticket on runaways (d44904e), with a different recursion. In 128 MiB, with the default sizes, 100,000 tasks each push 60 and sleep. Another, with a limit of 1 MiB, spreads a long list of arguments in each call, and shrinks its frame again before it recurses:

```stet
loop {
  _ = pool.push(task, 60)
  _ = pool.resize(task, 48_000)
  _ = pool.resize(task, 60)
}
```

Once that has failed, 1,000 of the sleepers are woken, and each pushes 100.

**The right answer.** The task overflows at depth 1,000,576, no sleeper is packed, and all 1,000 pushes succeed. The owner asked for limits "to stop that task alone", and README.md offers them for that. It's also what happens if each resize is written as a pop and a push, and the task then holds 1.2 MB.

**What it did.** The task never reached its limit. It failed with `OutOfMemory` at depth 168,256, holding 126,207,072 bytes in 2,628 segments, which is 120 times its limit. All 100,000 sleepers were packed, and 980 of the 1,000 pushes were refused.

**A smaller case.** In 1 MiB, with a limit of 32,768 and 4,000 in place of 48,000, one task is out of memory at depth 17,280, holding 1,047,096 bytes. With pops and pushes it overflows, holding 35,360. With no limit it fails at the same 17,280, where pops and pushes reach 1,037,824. So an honest recursion of 300 calls fails too.

No numbered rule is broken, since rule 8 bounds only depth, and rule 7 doesn't count unused room as free. NOTES.md says that shrinking frees nothing, and the owner has accepted that one small frame can hold a huge former spare. But that was decided before there was a `resize`, and here the waste is repeated at every level.

### For the owner to decide
README.md or NOTES.md names each of these. Gaps that the owner has already decided are left out.
- **Should a frame that keeps growing get room to grow further?** Spreading a list one argument at a time copies the frame for each. In steps of 8 bytes, in a region of 64 MiB, reaching 1 MiB took 5 s and 4 MiB took 117 s.
- **Should a frame be able to grow into the free bytes beside it?** In 1 MiB with 100 small sleepers, resizing from 600,000 to 600,008 packed every sleeper, and was then refused with 440,552 bytes free.
- **May a repeated call that makes calls of its own allocate again?** Push 124, and then repeat: push 60, push 1,000, pop, resize to 1,000, pop. The rounds allocate 2, 1, 0 and 0 segments, with no pressure. Pushes and pops alone can do the same. It looks harmless: in the search below it never happened after the third round, or with frames of up to 500 bytes. README.md's rule 2 said that it doesn't happen.

### What else was tried, and found nothing
- 20,000 random runs against plain lists of frames, with 9 million pushes and 14 million resizes among limits, unwinding, walks, sleeping and packing. They had regions of up to 200,000 bytes, segments' rooms from 0 to the largest, and bursts of 60 to 69 like calls. There was no panic, wrong address, changed byte, wrong overflow or lost memory.
- Two million random sequences of calls, each repeated 14 times, in search of one that keeps allocating.
- A frame's old address after a resize, in 324 combinations of sizes and states, with the frame filled with its old size. It panicked whenever the size had changed.
- Resizing in the largest region, to the last size that fits, one byte more and 2^56.

## 2027-01-08, at 9a27119
The review above looked at resizing, mostly in small or new regions. This one looked at large regions that have been in use for a while, and at using the package from another project.

### Bug: on a server that has been running, a deep recursion takes minutes to read its bottom frame
**Input.** Run the owner's busy server from bench/server.stet, in 96 MiB. That leaves 47,113,808 bytes free. One task then recurses 200,000 deep, which is 41.6 MB, and reads its bottom frame in each call, as an interpreter might for its globals:

```stet
var server = Server.new(96 << 20, 100_000)
server.run(2_000_000)
edit pool = server.pool
task = pool.spawn(99)
globals = pool.push(task, 60)
pool.bytes(task, globals)[0] = 1
var sum = 0
for _ in 0..200_000 {
  _ = pool.push(task, 200)
  sum += pool.bytes(task, globals)[0]
}
```

**The right answer.** The loop takes seconds at most, since there are free bytes for the whole stack. It takes 32 ms in a region of 256 MiB, where the stack has 52 segments. In 96 MiB it takes 18 ms if each call reads its own frame.

**What it did.** The sum was right, but the loop took **398 s**, or 2 ms for each read. The stack had 99,334 segments. Calling `pack_long_sleepers(0)` first doesn't help: 65.8 MB are then free, and it took 401 s.

**Smaller cases.** In 64 MiB, 100,000 calls took 59 s. In the owner's 44 MiB, 40,000 took 3.7 s, against 5 ms in 256 MiB.

No numbered rule is broken, and README.md does say that `bytes` takes a step for each segment above the frame. But it doesn't say that a half-empty region can give a stack 2,000 times as many segments. The owner met this cost in a full region (d44904e), and got `walk`, which doesn't help to reach one old frame.

### Small bug: a region of just under 4 GiB panics
**Input.** `Stacks.new(4_294_967_295)`, which is the largest u32.

**The right answer.** A region of 4,294,967,288 bytes. README.md allows any size "under 4 GiB", and other sizes are rounded down to a multiple of 8.

**What it did.** It panicked, with "not a valid ByteCount".

### For the owner to decide
- **May a push take 1,000 times as long because the free blocks are 8 bytes too small?** In 100 MiB, tasks each push one frame and sleep, until one is refused. The sizes are 1,000, 1,000, 1,008 and 1,008 in turn, and each size is a kind. Every other one of those 102,001 tasks finishes, which frees half the region. Then 25,500 new tasks each push 1,008 and sleep. That took 8.3 s, where frames of 1,000 took 7 ms and frames of 1,016 took 31 ms. With the sizes in random order it took 9.6 s, and with 4,096 and 4,104 in 400 MiB, 10 to 12 s. NOTES.md says that such a block may be overlooked at first, but nothing gives the cost of finding it.
- **Should a learned size be able to get small tasks refused?** In 64 MiB, 100,000 new tasks each push 60 and wait for their first turn, without a `sleep`. All fit, with 52.7 MB free. But if one task of that kind has first pushed 60 and 4,096 and finished, only 59,076 fit. After 20 such tasks only 16,353 do, and the region is full with 1 MB of frames. It follows from the decision that a running task's unused room is never taken, but here no task has asked for that room. README.md doesn't tell a runtime to put waiting tasks to sleep.

### What else was tried, and found nothing
- README.md's three examples, in a new project after `stet add`. Each prints what it says.
- Keeping a frame's bytes or a walk across a pop. The compiler refuses both. It also refuses copying straight from one frame to another, so that needs a `copy`.
- 15,000 random calls in the largest region, and 1.3 million in regions of 3 MB and 16 MiB whose sizes aren't multiples of 8. They had 40 tasks, frames of up to a 12th of the region, and 77,000 refusals. Each frame kept its first and last 8 bytes, each walk was right, each refusal would have left under a 32nd free, and no memory was lost.
- More than 2^32 spawns, each finished before the next. The first task's handle never came back.
- The busy server in 40 or 44 MiB, with a call of 64 KiB to 4 MB after every 100 or 1,000 wakes. No push was refused, the checksum was the same, and it took at most 1.6 times as long.

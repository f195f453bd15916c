# Reviews

## 2027-01-08, at cb75a34

### Bug: a runaway that resizes its frames takes the whole region, despite its limit
**Input.** This is case 7 of the ticket on runaways (d44904e), with a different recursion. In 128 MiB, with the default sizes, 100,000 tasks each push 60 and sleep. Another, with a limit of 1 MiB, spreads a long list of arguments in each call, and shrinks its frame again before it recurses:

```stet
loop {
  _ = pool.push(task, 60)
  _ = pool.resize(task, 48_000)
  _ = pool.resize(task, 60)
}
```

Once that has failed, 1,000 of the sleepers are woken, and each pushes 100.

**The right answer.** The task overflows at depth 1,000,576, no sleeper is packed, and all 1,000 pushes succeed. The owner asked for limits "to stop that task alone", and README.md offers them for that. It's also what happens if each resize is written as a pop and a push, and the task then holds 1.2 MB.

**What it did.** The task never reached its limit. It failed with `OutOfMemory` at depth 168,256, holding 126,207,072 bytes in 2,628 segments, which is 120 times its limit. All 100,000 sleepers were packed, and 980 of the 1,000 pushes were refused.

**A smaller case.** In 1 MiB, with a limit of 32,768 and 4,000 in place of 48,000, one task is out of memory at depth 17,280, holding 1,047,096 bytes. With pops and pushes it overflows, holding 35,360. With no limit it fails at the same 17,280, where pops and pushes reach 1,037,824. So an honest recursion of 300 calls fails too.

No numbered rule is broken, since rule 8 bounds only depth, and rule 7 doesn't count unused room as free. NOTES.md says that shrinking frees nothing, and the owner has accepted that one small frame can hold a huge former spare. But that was decided before there was a `resize`, and here the waste is repeated at every level.

### For the owner to decide
README.md or NOTES.md names each of these. Gaps that the owner has already decided are left out.
- **Should a frame that keeps growing get room to grow further?** Spreading a list one argument at a time copies the frame for each. In steps of 8 bytes, in a region of 64 MiB, reaching 1 MiB took 5 s and 4 MiB took 117 s.
- **Should a frame be able to grow into the free bytes beside it?** In 1 MiB with 100 small sleepers, resizing from 600,000 to 600,008 packed every sleeper, and was then refused with 440,552 bytes free.
- **May a repeated call that makes calls of its own allocate again?** Push 124, and then repeat: push 60, push 1,000, pop, resize to 1,000, pop. The rounds allocate 2, 1, 0 and 0 segments, with no pressure. Pushes and pops alone can do the same. It looks harmless: in the search below it never happened after the third round, or with frames of up to 500 bytes. README.md's rule 2 said that it doesn't happen.

### What else was tried, and found nothing
- 20,000 random runs against plain lists of frames, with 9 million pushes and 14 million resizes among limits, unwinding, walks, sleeping and packing. They had regions of up to 200,000 bytes, segments' rooms from 0 to the largest, and bursts of 60 to 69 like calls. There was no panic, wrong address, changed byte, wrong overflow or lost memory.
- Two million random sequences of calls, each repeated 14 times, in search of one that keeps allocating.
- A frame's old address after a resize, in 324 combinations of sizes and states, with the frame filled with its old size. It panicked whenever the size had changed.
- Resizing in the largest region, to the last size that fits, one byte more and 2^56.

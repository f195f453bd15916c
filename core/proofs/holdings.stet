// The blocks that one task holds, and what it means to leave other tasks' blocks alone.

import ../chain { header_size }
import ../region { Block, Region, word }
import ./gaps { Gaps }

// A segment's room for frames. Its block also has the header, which comes before the start.
pub spec data Run { start: Int = 0, end: Int = 0 }

pub spec fn Run.of(block: Block) -> Run {
  Run { start: block.at + header_size, end: block.at + block.size }
}

pub spec fn Run.header_at(self) -> Int { @start - header_size }

pub spec fn Run.is_apart(self, other: Run) -> Bool {
  @end <= other.header_at() or other.end <= @header_at()
}

pub spec fn Run.is_apart_from_all(self, runs: [Run]) -> Bool {
  every index in 0..runs.size { @is_apart(runs[index]) }
}

pub spec fn Run.is_in_use(self, gaps: Gaps) -> Bool {
  opaque

  claim if result {
    header_size <= @start < @end <= gaps.items.size and @start % word == 0 and @end % word == 0
  }

  @start < @end and @start % word == 0 and @end % word == 0 and gaps.is_used(@header_at(), @end)
}

// It's still in use, with the same bytes and marks.
pub spec fn Run.is_kept(self, before: Region, now: Region) -> Bool {
  @is_in_use(now.gaps) and every at in @header_at()..@end { now.copies(at, before, at) }
}

pub spec fn are_held(runs: [Run], gaps: Gaps) -> Bool {
  (every index in 0..runs.size { runs[index].is_in_use(gaps) }) and are_apart(runs)
}

pub spec fn are_apart(runs: [Run]) -> Bool {
  opaque

  every a in 0..runs.size {
    every b in 0..runs.size { a == b or runs[a].is_apart(runs[b]) }
  }
}

pub spec fn total_size(runs: [Run]) -> Int { runs.sum(run => run.end - run.header_at()) }

// One task's blocks, and the region that they're in.
pub spec data Holding { runs: List<Run>, memory: Region }

pub spec fn Holding.is_valid(self) -> Bool { @memory.is_valid() and are_held(@runs, @memory.gaps) }

// Since then no memory has been lost, and no other block that's in use has been touched.
pub spec fn Holding.follows(self, before: Holding) -> Bool {
  @is_valid()
    and @memory.size == before.memory.size
    and @memory.free_bytes + total_size(@runs) == before.memory.free_bytes + total_size(before.runs)
    and @leaves_others(before)
}

pub spec fn Holding.leaves_others(self, before: Holding) -> Bool {
  opaque

  every other: Run {
    if before.is_foreign(other) { @leaves(other, before) }
  }
}

pub spec fn Holding.is_foreign(self, other: Run) -> Bool {
  opaque

  other.is_in_use(@memory.gaps) and other.is_apart_from_all(@runs)
}

spec fn Holding.leaves(self, other: Run, before: Holding) -> Bool {
  opaque

  other.is_kept(before.memory, @memory) and other.is_apart_from_all(@runs)
}

pub proof fn Holding.follows_itself(self) {
  require @is_valid()
  claim @follows(self)
}

pub proof fn Holding.follows_through(self, middle: Holding, first: Holding) {
  require @follows(middle), middle.follows(first)
  claim @follows(first)
}

// Each block but this one has the same bytes and marks.
pub spec fn Holding.keeps_all_but(self, index: Int, now: Region) -> Bool {
  every other in 0..@runs.size { other == index or @runs[other].is_kept(@memory, now) }
}

pub proof fn Holding.write(self, index: Int, start: Int, end: Int, now: Region) {
  require @is_valid(), 0 <= index < @runs.size, now.has_written(@memory, start, end)
  require @runs[index].header_at() <= start <= end <= @runs[index].end
  claim Holding { runs: @runs, memory: now }.follows(self) and @keeps_all_but(index, now)

  after = Holding { runs: @runs, memory: now }
  now.survives_writing(@memory, start, end)
  prove every other: Run {
    if @is_foreign(other) { after.leaves(other, self) }
  }
}

// Freeing some bytes disturbs no block that's apart from them.
proof fn Run.survives_freeing(self, block: Block, before: Region, now: Region) {
  require before.is_valid(),
    now.is_valid(),
    now.has_taken_back(before, block),
    @is_in_use(before.gaps)
  require @end <= block.at or block.at + block.size <= @header_at()
  claim @is_kept(before, now)
}

pub proof fn Holding.free(self, index: Int, block: Block, now: Region) {
  require @is_valid(), 0 <= index < @runs.size, Run.of(block) == @runs[index]
  require now.is_valid(), now.has_taken_back(@memory, block)
  claim Holding { runs: @runs.without(index), memory: now }.follows(self)
    and @keeps_all_but(index, now)

  prove every other in 0..@runs.size { other == index or @runs[other].is_kept(@memory, now) } by {
    @runs[other].survives_freeing(block, @memory, now)
  }
}

// Frees the end of a block.
pub proof fn Holding.cut(self, index: Int, block: Block, now: Region) {
  require @is_valid(), 0 <= index < @runs.size, block.at % word == 0
  require @runs[index].start < block.at, block.at + block.size == @runs[index].end
  require now.is_valid(), now.has_taken_back(@memory, block)

  short = Run { start: @runs[index].start, end: block.at }
  claim Holding { runs: @runs.with_item_at(index, short), memory: now }.follows(self)
  claim @keeps_all_but(index, now) and short.is_kept(@memory, now)

  prove @runs[index].is_in_use(@memory.gaps)
  prove short.is_in_use(@memory.gaps)
  short.survives_freeing(block, @memory, now)
  prove every other in 0..@runs.size { other == index or @runs[other].is_kept(@memory, now) } by {
    @runs[other].survives_freeing(block, @memory, now)
  }
}

// Allocating disturbs no block, and the new one overlaps none.
pub proof fn Run.survives_allocating(self, block: Block, before: Region, now: Region) {
  require before.is_valid(),
    now.is_valid(),
    now.has_given(before, block),
    @is_in_use(before.gaps),
    block.size > 0
  claim @is_kept(before, now) and @is_apart(Run.of(block))

  prove before.is_used(@header_at(), @end)
  prove not (block.has(max(@header_at(), block.at)) and max(@header_at(), block.at) < @end)
}

pub spec fn with_run(runs: [Run], index: Int, run: Run) -> [Run] {
  opaque

  claim if 0 <= index <= runs.size {
    result.size == runs.size + 1
      and total_size(result) == total_size(runs) + run.end - run.header_at()
      and every at in 0..result.size {
        result[at] == if at < index { runs[at] } else if at == index { run } else { runs[at - 1] }
      }
  }

  if 0 <= index <= runs.size { runs[..index] + [run] + runs[index..] } else { runs }
}

pub proof fn Holding.can_add(self, index: Int, run: Run) {
  require @is_valid(),
    0 <= index <= @runs.size,
    run.is_in_use(@memory.gaps),
    run.is_apart_from_all(@runs)
  claim are_held(with_run(@runs, index, run), @memory.gaps)
}

pub proof fn Holding.allocate(self, block: Block, now: Region) {
  require @is_valid(), now.is_valid(), now.has_given(@memory, block)
  require block.size > header_size, block.size % word == 0
  claim Holding { runs: with_run(@runs, @runs.size, Run.of(block)), memory: now }.follows(self)
  claim @keeps_all_but(-1, now) and Run.of(block).is_apart_from_all(@runs)

  prove every index in 0..@runs.size {
    @runs[index].is_kept(@memory, now) and @runs[index].is_apart(Run.of(block))
  } by {
    @runs[index].survives_allocating(block, @memory, now)
  }

  Holding { runs: @runs, memory: now }.can_add(@runs.size, Run.of(block))
}

// How far it moves when the region is compacted.
pub spec fn Run.shift(self, gaps: Gaps) -> Int { gaps.free_below(@header_at()) }

pub spec fn Run.slid(self, gaps: Gaps) -> Run {
  Run { start: @start - @shift(gaps), end: @end - @shift(gaps) }
}

pub spec fn Run.has_slid(self, other: Run, before: Region, now: Region) -> Bool {
  @is_in_use(now.gaps)
    and every at in @header_at()..@end { now.copies(at, before, at - @start + other.start) }
}

pub proof fn Run.slides(self, before: Region, now: Region) {
  (after, shift) = (@slid(before.gaps), @shift(before.gaps))

  require before.is_valid(),
    now.is_valid(),
    now.is_compact(),
    now.has_slid(before),
    @is_in_use(before.gaps)

  claim after.has_slid(self, before, now)

  before.gaps.counts_whole_words(@header_at())
  prove every at in after.header_at()..after.end {
    not now.is_free(at) and now.copies(at, before, at + shift)
  } by {
    before.gaps.count_between(at + shift, before.size)
    prove not before.is_free(at + shift) and before.gaps.slid(at + shift) == at
  }
}

pub proof fn Run.stays_apart(self, other: Run, gaps: Gaps) {
  require @is_in_use(gaps), other.is_in_use(gaps), @is_apart(other)
  claim @slid(gaps).is_apart(other.slid(gaps))

  gaps.count_between(@header_at(), @end)
  gaps.count_between(@end, other.header_at())
  gaps.count_between(other.end, @header_at())
}

pub proof fn have_same_sizes(runs: [Run], others: [Run]) {
  require runs.size == others.size
  require every level in 0..runs.size {
    runs[level].end - runs[level].start == others[level].end - others[level].start
  }

  claim total_size(runs) == total_size(others)
}

// No block of one task overlaps a block of the other.
pub spec fn are_separate(runs: [Run], others: [Run]) -> Bool {
  opaque

  every index in 0..runs.size { runs[index].is_apart_from_all(others) }
}

// Another task's blocks have been left alone.
pub proof fn Holding.has_left_all(self, runs: [Run], before: Holding) {
  require @leaves_others(before),
    are_held(runs, before.memory.gaps),
    are_separate(runs, before.runs)
  claim Holding { runs, memory: before.memory }.keeps_all_but(-1, @memory)
  claim are_separate(runs, @runs) and are_separate(@runs, runs)
}

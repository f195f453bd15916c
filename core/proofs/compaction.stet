// The terms and lemmas for compacting a Region. None of this is compiled.

part of region

// The free bytes are the region's last, so they're one block.
pub spec fn Region.is_compact(self) -> Bool {
  every at in 0..@size { @is_free(at) == (at >= @size - @free_bytes) }
}

pub spec fn Region.is_measured(self) -> Bool { counts_gaps(@free_before, @gaps) }

spec fn counts_gaps(free_before: [u32], gaps: Gaps) -> Bool {
  opaque

  every index in 0..free_before.size { free_before[index] == gaps.ended_before(index * stretch) }
}

// Each byte that was in use has moved down by the count of free bytes that were below it.
pub spec fn Region.has_slid(self, before: Region) -> Bool {
  @size == before.size and @free_bytes == before.free_bytes and @has_slid_below(before, @size)
}

pub spec fn Region.has_slid_below(self, before: Region, limit: Int) -> Bool {
  every at in 0..limit {
    before.is_free(at) or @copies(before.gaps.slid(at), before, at)
  }
}

// The byte at this address, and its mark, are those that another region has at `from`.
pub spec fn Region.copies(self, at: Int, other: Region, from: Int) -> Bool {
  0 <= at < @bytes.size
    and 0 <= from < other.bytes.size
    and @bytes[at] == other.bytes[from]
    and @is_marked(at) == other.is_marked(from)
}

// All that a search for edges needs, which still holds while the bytes are being moved.
spec fn Region.is_outlined(self) -> Bool {
  @has_shape() and @gaps.is_valid() and outlines(@edges, @gaps)
}

proof fn Region.is_even_between(self, start: Int, end: Int) {
  require @is_outlined(), 0 <= start <= end <= @size + word, start % word == 0, end % word == 0
  require every index in start / word..end / word { not has_edge(@edges, index) }
  decreases end - start
  claim every at in start..end { @is_free(at) == @is_free(start - 1) }

  if start < end {
    @is_even_between(start, end - word)
    @gaps.is_even_in_word(end - word)
  }
}

// gap..used is free, and used..next_gap is in use. Neither run could be longer.
spec fn Region.has_runs(self, gap: Int, used: Int, next_gap: Int) -> Bool {
  0 <= gap < used <= next_gap <= @size
    and used % word == 0
    and next_gap % word == 0
    and (every at in gap..used { @is_free(at) })
    and @is_used(used, next_gap)
    and not @is_free(used)
    and (next_gap == @size or @is_free(next_gap))
}

spec fn Region.has_slid_up_to(self, before: Region, gap: Int, end: Int) -> Bool {
  @has_tables_of(before)
    and 0 <= gap <= @size
    and gap % word == 0
    and end % word == 0
    and (gap == @size or before.is_free(gap))
    and end == before.gaps.slid(gap)
    and @has_slid_below(before, gap)
    and every at in gap..@size { @copies(at, before, at) }
}

proof fn Region.slides_further(
  self,
  before: Region,
  earlier: Region,
  gap: Int,
  used: Int,
  next_gap: Int,
  end: Int,
) {
  top = end + next_gap - used

  require before.is_valid(),
    earlier.has_slid_up_to(before, gap, end),
    before.has_runs(gap, used, next_gap)
  require @has_written(earlier, end, top),
    every at in end..top { @copies(at, earlier, at - end + used) }

  claim @has_slid_up_to(before, next_gap, top)

  before.gaps.count_between(gap, used)
  prove every at in 0..next_gap {
    before.is_free(at) or @copies(before.gaps.slid(at), before, at)
  } by {
    before.gaps.count_between(at, gap)
    before.gaps.count_between(used, at)
  }
}

proof fn Region.has_slid_all(self, before: Region, slid: Region) {
  require before.is_valid(), slid.has_slid_below(before, before.size), identical(@marks, slid.marks)
  require @bytes.size >= before.size, slid.bytes.size >= before.size
  require every at in 0..before.size - before.free_bytes { @bytes[at] == slid.bytes[at] }
  claim @has_slid_below(before, before.size)

  prove every at in 0..before.size {
    before.is_free(at) or @copies(before.gaps.slid(at), before, at)
  } by {
    before.gaps.count_between(at, before.size)
  }
}

// `total` is the size of the free blocks below `gap`, and each of those ends before the limit.
spec fn Region.is_counting(
  self,
  limit: Int,
  total: Int,
  gap: Int,
  used: Int,
  next_gap: Int,
) -> Bool {
  0 <= gap <= @size
    and total == @gaps.free_below(gap)
    and (gap == @size or @has_runs(gap, used, next_gap))
    and (gap == @size or not @is_free(gap - 1))
    and every at in max(limit - 1, 0)..gap { not @is_free(at) }
}

proof fn Region.count_further(self, limit: Int, gap: Int, used: Int, next_gap: Int) {
  require @has_runs(gap, used, next_gap), used < limit
  claim @gaps.free_below(next_gap) == @gaps.free_below(gap) + used - gap
  claim next_gap == @size or not @is_free(next_gap - 1)
}

proof fn Region.has_counted(self, limit: Int, total: Int, gap: Int, used: Int, next_gap: Int) {
  require @is_valid(), @is_counting(limit, total, gap, used, next_gap), 0 <= limit <= @size
  require gap == @size or used >= limit
  claim total == @gaps.ended_before(limit)
}

// A run of free bytes is one block.
proof fn Region.starts_at(self, start: Int, at: Int) {
  require @is_valid(),
    start <= at,
    not @is_free(start - 1),
    every other in start..at + 1 { @is_free(other) }
  claim @gaps.at(at).start == start
}

// The bits are the edges in first..limit, and the limit isn't inside a free block.
spec fn Region.has_edges_below(self, bits: u64, first: Int, limit: Int) -> Bool {
  0 <= first <= limit <= min(first + stretch, @size)
    and first % stretch == 0
    and limit % word == 0
    and (limit == first or not @is_free(limit - 1))
    and picks_edges(@edges, bits, first / word, limit / word)
}

spec fn picks_edges(edges: [u64], bits: u64, first: Int, limit: Int) -> Bool {
  opaque

  (every k in 0..64 {
    has_bit(bits, k) == (first + k < limit and has_edge(edges, first + k))
  }) and every index in first..limit { has_edge(edges, index) == has_bit(bits, index - first) }
}

proof fn Region.start_going_down(self, at: Size) {
  require @is_valid(), at < @size, at % word == 0, not @is_free(at)
  claim @has_edges_below(
    @edges[at / stretch] & ~bits_above(at / word % 64),
    at / stretch * stretch,
    at + word,
  )
  claim @gaps.ended_before(at + word) == @gaps.free_below(at)

  @gaps.is_even_in_word(at)
  keep_bits_to(@edges[at / stretch], at / word % 64)
}

// The highest edge is the end of a free block, and the next, if there is one, is its start.
proof fn Region.pass_gap(self, bits: u64, first: Int, limit: Int) {
  end = first + (bits.bit_width() - 1) * word
  start = @gaps.at(end - 1).start

  require @is_valid(), @has_edges_below(bits, first, limit), bits != 0

  claim field(@bytes, end - 4) == end - start
  claim @gaps.ended_before(limit) == @gaps.ended_before(max(first, start)) + end - start
  claim @has_edges_below(without_top(without_top(bits)), first, max(first, start))

  drop_top_edge(@edges, bits, first / word, limit / word)
  @is_even_between(end + word, limit)
  @gaps.is_even_in_word(end)
  prove @is_used(end, limit)
  prove @is_free(end - 1)
  @gaps.look_at(end - 1)
  prove @gaps.has(start, end) and not @is_free(start - 1)
  @gaps.count_between(start, end)
  @gaps.count_between(end, limit)
  prove every index in start / word + 1..end / word { not has_edge(@edges, index) }
  drop_top_edge(@edges, without_top(bits), first / word, end / word)
  if start >= first {
    prove without_top(bits) != 0 and first + (without_top(bits).bit_width() - 1) * word == start
  } else {
    prove @gaps.at(first - 1).start == start
  }
}

spec fn without_top(bits: u64) -> u64 {
  if bits == 0 { 0 } else { bits ^ bit(bits.bit_width() - 1) }
}

proof fn drop_top_edge(edges: [u64], bits: u64, first: Int, limit: Int) {
  top = if bits == 0 { first } else { first + bits.bit_width() - 1 }

  require picks_edges(edges, bits, first, limit), first <= limit <= first + 64

  claim if bits != 0 { first <= top < limit and has_edge(edges, top) }
  claim every index in first..limit {
    if has_edge(edges, index) { bits != 0 and index <= top }
  }

  claim picks_edges(edges, without_top(bits), first, top)

  has_end_bits(bits)
}

proof fn Region.reach_bottom(self, first: Int, limit: Int) {
  require @is_valid(), @has_edges_below(0, first, limit)
  claim @gaps.ended_before(limit) == @gaps.ended_before(first)

  @is_even_between(first, limit)
}

proof fn keep_bits_to(bits: u64, index: BitIndex) {
  claim every k in 0..64 {
    has_bit(bits & ~bits_above(index), k) == (k <= index and has_bit(bits, k))
  }
}

// A compact region's free block is the first in its class, and no other class has one.
proof fn Region.look_at_only_gap(self) {
  start = @size - @free_bytes

  require @is_valid(), @is_compact(), @free_bytes > word

  claim @gaps.has(start, @size) and start % word == 0 and @filled_groups != 0
  claim every class in 0..class_count {
    if is_filled(@rings, class) {
      class == class_for(@free_bytes)
        and @rings.link(@rings.first_head + class).next == start / word
    }
  }

  @starts_at(start, @size - 1)
  @rings.is_not_empty(start / word)
  prove every class in 0..class_count {
    if is_filled(@rings, class) {
      class == class_for(@free_bytes)
        and @rings.link(@rings.first_head + class).next == start / word
    }
  } by {
    @look_at_node(@rings.link(@rings.first_head + class).next)
  }
}

// It differs only in its scratch space.
pub spec fn Region.has_blocks_of(self, other: Region) -> Bool {
  identical(self, Region { ..other, free_before: @free_before })
    and @free_before.size == other.free_before.size
}

pub spec fn Region.is_one_free_block(self) -> Bool { @size == 0 or @gaps.has(0, @size) }

pub proof fn Region.is_whole_again(self) {
  require @is_valid(), @free_bytes == @size
  claim @is_one_free_block()

  @gaps.count_between(0, @size)
}

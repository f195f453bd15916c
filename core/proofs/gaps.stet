// The free blocks as a proof sees them: for each byte of the region, the block that it's in.

pub spec data Gap { start: Int = 0, end: Int = 0 }

pub spec fn Gap.size(self) -> Int { @end - @start }

pub spec fn Gap.has(self, at: Int) -> Bool { @start <= at < @end }

// A byte that's in use has the empty Gap.
pub spec data Gaps { items: List<Gap> }

pub spec fn Gaps.none_in(size: Int) -> Gaps {
  opaque

  claim if size >= 0 { result.items.size == size and result.is_valid() }
  claim every at in 0..size { result.at(at) == Gap {} }

  Gaps { items: range_list(0, size).map(_ => Gap {}) }
}

pub spec fn Gaps.at(self, at: Int) -> Gap {
  if 0 <= at < @items.size { @items[at] } else { Gap {} }
}

pub spec fn Gaps.is_free(self, at: Int) -> Bool { @at(at).has(at) }

pub spec fn Gaps.has(self, start: Int, end: Int) -> Bool {
  start < end and @at(start) == Gap { start, end }
}

pub spec fn Gaps.is_used(self, start: Int, end: Int) -> Bool {
  0 <= start <= end <= @items.size and every at in start..end { not @is_free(at) }
}

pub spec fn Gaps.is_valid(self) -> Bool {
  opaque

  every at in 0..@items.size {
    gap = @at(at)
    if @is_free(at) {
      0 <= gap.start
        and gap.end <= @items.size
        and gap.start % 8 == 0
        and gap.end % 8 == 0
        and every other in gap.start..gap.end { @at(other) == gap }
    }
  }
}

// What's known of a free byte's block.
pub proof fn Gaps.look_at(self, at: Int) {
  gap = @at(at)
  claim if @is_valid() and @is_free(at) {
    0 <= gap.start
      and gap.end <= @items.size
      and gap.start % 8 == 0
      and gap.end % 8 == 0
      and @at(gap.start) == gap
      and @at(gap.end - 1) == gap
      and every other in gap.start..gap.end { @at(other) == gap }
  }
}

spec fn Gaps.painted(self, start: Int, end: Int, gap: Gap) -> Gaps {
  opaque

  claim result.items.size == @items.size
  claim every at in 0..@items.size {
    result.at(at) == if start <= at < end { gap } else { @at(at) }
  }

  Gaps {
    items: range_list(0, @items.size).map(at => if start <= at < end { gap } else { @at(at) }),
  }
}

pub spec fn Gaps.with_gap(self, start: Int, end: Int) -> Gaps {
  opaque

  claim result.items.size == @items.size
  claim every at in 0..@items.size {
    result.at(at) == if start <= at < end { Gap { start, end } } else { @at(at) }
  }

  claim if @is_valid() and @is_used(start, end) and start % 8 == 0 and end % 8 == 0 {
    result.is_valid()
  }

  @painted(start, end, Gap { start, end })
}

pub spec fn Gaps.without(self, start: Int, end: Int) -> Gaps {
  opaque

  claim result.items.size == @items.size
  claim every at in 0..@items.size {
    result.at(at) == if start <= at < end { Gap {} } else { @at(at) }
  }

  claim if @is_valid() and @has(start, end) { result.is_valid() }

  @painted(start, end, Gap {})
}

// How many free bytes have a lower address.
pub spec fn Gaps.free_below(self, at: Int) -> Int {
  opaque

  decreases at
  claim 0 <= result <= max(at, 0)

  if at <= 0 {
    0
  } else {
    @free_below(at - 1) + if @is_free(at - 1) { 1 } else { 0 }
  }
}

pub proof fn Gaps.count_between(self, start: Int, end: Int) {
  decreases end - start

  count = @free_below(end) - @free_below(start)
  claim if 0 <= start <= end {
    0 <= count <= end - start
      and (count == 0) == (every at in start..end { not @is_free(at) })
      and (count == end - start) == (every at in start..end { @is_free(at) })
  }

  if 0 <= start < end { @count_between(start, end - 1) }
}

// The count after start..end has been freed, and nothing else has changed.
pub proof fn Gaps.count_freed(self, before: Gaps, start: Int, end: Int, limit: Int) {
  decreases limit
  claim if 0 <= start <= end and every at in 0..limit {
    if start <= at < end {
      @is_free(at) and not before.is_free(at)
    } else {
      @is_free(at) == before.is_free(at)
    }
  } {
    @free_below(limit) == before.free_below(limit) + max(0, min(limit, end) - start)
  }

  if limit > 0 { @count_freed(before, start, end, limit - 1) }
}

// A word's bytes are all free, or all in use.
pub proof fn Gaps.is_even_in_word(self, start: Int) {
  claim if @is_valid() and start % 8 == 0 {
    every at in start..start + 8 { @is_free(at) == @is_free(start) }
  }
}

// The total size of the free blocks that end before this address.
pub spec fn Gaps.ended_before(self, at: Int) -> Int {
  @free_below(if @is_free(at - 1) { @at(at - 1).start } else { at })
}

// Where the byte at this address is once the region has been compacted.
pub spec fn Gaps.slid(self, at: Int) -> Int { at - @free_below(at) }

pub proof fn Gaps.counts_whole_words(self, at: Int) {
  require @is_valid(), at >= 0, at % 8 == 0
  decreases at
  claim @free_below(at) % 8 == 0

  if at > 0 {
    @counts_whole_words(at - 8)
    @count_between(at - 8, at)
  }
}

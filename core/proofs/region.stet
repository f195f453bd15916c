// What a Region always satisfies, and the lemmas that its proofs use. None of this is compiled.

part of region

// The little-endian number at this address.
pub spec fn field(bytes: [u8], at: Int) -> Int {
  if 0 <= at and at + 4 <= bytes.size { bytes.load_le32(at) } else { 0 }
}

pub spec fn Region.is_valid(self) -> Bool {
  @is_listed()
    and outlines(@edges, @gaps)
    and are_merged(@gaps)
    and @free_bytes == @gaps.free_below(@size)
}

pub spec fn Region.is_free(self, at: Int) -> Bool { @gaps.is_free(at) }

pub spec fn Region.is_used(self, start: Int, end: Int) -> Bool { @gaps.is_used(start, end) }

// Each byte that was in use then and is now, has the same value and mark.
pub spec fn Region.keeps_used_bytes(self, before: Region) -> Bool {
  @size == before.size
    and identical(@marks, before.marks)
    and @bytes.size == before.bytes.size
    and every at in 0..min(@size, @bytes.size) {
      if not before.is_free(at) and not @is_free(at) { @bytes[at] == before.bytes[at] }
    }
}

pub spec fn Region.is_marked(self, at: Int) -> Bool { @marks.is_marked(at) }

// Nothing has changed but some bytes and marks of start..end.
pub spec fn Region.has_written(self, before: Region, start: Int, end: Int) -> Bool {
  @has_tables_of(before)
    and (every at in 0..@bytes.size { start <= at < end or @bytes[at] == before.bytes[at] })
    and every at in 0..@size { start <= at < end or @is_marked(at) == before.is_marked(at) }
}

pub spec fn Region.has_tables_of(self, other: Region) -> Bool {
  identical(self, Region { ..other, bytes: @bytes, marks: @marks })
    and @bytes.size == other.bytes.size
}

// The owner of some bytes may write anything there.
pub proof fn Region.survives_writing(self, before: Region, start: Int, end: Int) {
  require before.is_valid(), before.is_used(start, end), @has_written(before, start, end)
  claim @is_valid()

  before.keeps_records(@bytes)
}

proof fn Region.keeps_records(self, bytes: [u8]) {
  require @is_listed(), bytes.size == @bytes.size
  require every at in 0..bytes.size {
    if at >= @size or @is_free(at) { bytes[at] == @bytes[at] }
  }

  claim has_sizes(bytes, @gaps) and stores_links(bytes, @rings)

  prove every other in 0..@size {
    gap = @gaps.at(other)
    if @is_free(other) {
      field(bytes, gap.start) == field(@bytes, gap.start)
        and field(bytes, gap.end - 4) == field(@bytes, gap.end - 4)
    }
  }
}

// This block was free, and is now in use. Nothing else has changed hands.
pub spec fn Region.has_given(self, before: Region, block: Block) -> Bool {
  block.at % word == 0
    and block.at + block.size <= @size
    and @free_bytes == before.free_bytes - block.size
    and @keeps_used_bytes(before)
    and every at in 0..@size {
      if block.has(at) {
        before.is_free(at) and not @is_free(at)
      } else {
        @is_free(at) == before.is_free(at)
      }
    }
}

// This block is now free. Nothing else has changed hands.
pub spec fn Region.has_taken_back(self, before: Region, block: Block) -> Bool {
  @free_bytes == before.free_bytes + block.size
    and @keeps_used_bytes(before)
    and every at in 0..@size { @is_free(at) == (block.has(at) or before.is_free(at)) }
}

pub spec fn Block.has(self, at: Int) -> Bool { @at <= at < @at + @size }

// The part of `is_valid` that also holds between the steps of a call.
spec fn Region.is_listed(self) -> Bool {
  @has_shape()
    and is_laid_out(@bytes, @gaps, @rings)
    and stores_links(@bytes, @rings)
    and tracks_filled(@filled_classes, @filled_groups, @rings)
}

spec fn Region.has_tables(self) -> Bool {
  @size % word == 0
    and @bytes.size == @size + class_for(@size) * word + links_end
    and @edges.size == @size / stretch + 1
    and @free_before.size == @edges.size
}

spec fn Region.has_shape(self) -> Bool {
  @has_tables()
    and @gaps.items.size == @size
    and @rings.first_head * word == @size
    and @rings.links.size == @rings.first_head + class_for(@size) + 1
}

spec fn class_for(size: Int) -> Int {
  opaque

  claim 0 <= result < class_count

  if 0 <= size <= max_size { class_of(size) } else { 0 }
}

proof fn classes_rise(small: Int, large: Int) {
  claim if 0 <= small <= large <= max_size { class_for(small) <= class_for(large) }
  claim if 0 <= small < large <= exact_class_limit and small % word == 0 and large % word == 0 {
    class_for(small) < class_for(large)
  }
}

// Each free block has its size at both ends, and is in its class's list if it has room for links.
spec fn is_laid_out(bytes: [u8], gaps: Gaps, rings: Rings) -> Bool {
  gaps.is_valid() and rings.is_valid() and has_sizes(bytes, gaps) and lists_gaps(gaps, rings)
}

spec fn has_sizes(bytes: [u8], gaps: Gaps) -> Bool {
  opaque

  every at in 0..gaps.items.size {
    gap = gaps.at(at)
    if gaps.is_free(at) {
      field(bytes, gap.start) == gap.size() and field(bytes, gap.end - 4) == gap.size()
    }
  }
}

spec fn lists_gaps(gaps: Gaps, rings: Rings) -> Bool {
  opaque

  every node in 0..rings.first_head {
    gap = gaps.at(node * word)
    rings.link(node).class
      == if gap.start == node * word and gap.size() > word { class_for(gap.size()) } else { -1 }
  }
}

spec fn stores_links(bytes: [u8], rings: Rings) -> Bool {
  opaque

  every node in 0..rings.links.size {
    link = rings.link(node)
    if rings.has(node) {
      field(bytes, node * word + next_field) == link.next
        and if node < rings.first_head and link.previous < rings.first_head {
          field(bytes, node * word + previous_field) == link.previous
        }
    }
  }
}

spec fn tracks_filled(classes: [u64; group_count], groups: u64, rings: Rings) -> Bool {
  opaque

  (every class in 0..class_count {
    has_bit(classes[class / 64], class % 64) == is_filled(rings, class)
  })
    and every group in 0..64 {
      has_bit(groups, group) == (group < group_count and classes[group] != 0)
    }
}

spec fn is_filled(rings: Rings, class: Int) -> Bool {
  head = rings.first_head + class
  head < rings.links.size and rings.link(head).next != head
}

spec fn has_edge(edges: [u64], index: Int) -> Bool {
  opaque

  0 <= index < edges.size * 64 and has_bit(edges[index / 64], index % 64)
}

// There's an edge wherever a free word meets one that isn't.
spec fn outlines(edges: [u64], gaps: Gaps) -> Bool {
  opaque

  every index in 0..edges.size * 64 {
    has_edge(edges, index) == (gaps.is_free(index * word - 1) != gaps.is_free(index * word))
  }
}

// No two free blocks touch.
spec fn are_merged(gaps: Gaps) -> Bool {
  opaque

  every at in 0..gaps.items.size {
    if gaps.is_free(at) {
      not gaps.is_free(gaps.at(at).start - 1) and not gaps.is_free(gaps.at(at).end)
    }
  }
}

// What's known of a node that's in a list.
proof fn Region.look_at_node(self, node: Int) {
  (gap, link) = (@gaps.at(node * word), @rings.link(node))
  claim if @has_shape()
      and is_laid_out(@bytes, @gaps, @rings)
      and @rings.has(node)
      and node < @rings.first_head {
    gap.start == node * word
      and gap.size() > word
      and gap.end % word == 0
      and gap.end <= @size
      and link.class == class_for(gap.size())
      and field(@bytes, gap.start) == gap.size()
      and every at in gap.start..gap.end { @gaps.at(at) == gap }
  }
}

// Only the four bytes at this address differ.
spec fn differ_at(before: [u8], after: [u8], at: Int) -> Bool {
  after.size == before.size
    and every other in 0..after.size { at <= other < at + 4 or after[other] == before[other] }
}

// Writing one of a node's links changes no size, and no byte that's in use.
proof fn Region.link_is_apart(self, bytes: [u8], node: Int, at: Int) {
  require @has_shape(), is_laid_out(@bytes, @gaps, @rings), @rings.has(node)
  require at == node * word + next_field or at == node * word + previous_field
  require differ_at(@bytes, bytes, at)
  claim has_sizes(bytes, @gaps)
  claim every other in 0..@size { @is_free(other) or bytes[other] == @bytes[other] }

  @look_at_node(node)
  prove every other in 0..@size {
    gap = @gaps.at(other)
    if @is_free(other) {
      field(bytes, gap.start) == field(@bytes, gap.start)
        and field(bytes, gap.end - 4) == field(@bytes, gap.end - 4)
    }
  }
}

spec fn Region.can_link(self, node: Int) -> Bool {
  @has_shape() and is_laid_out(@bytes, @gaps, @rings) and @rings.has(node)
}

// Only one link has been written, at this address.
spec fn Region.has_linked(self, before: Region, at: Int, value: Int) -> Bool {
  has_sizes(@bytes, @gaps)
    and @keeps_used_bytes(before)
    and field(@bytes, at) == value
    and every other in 0..@bytes.size {
      other - 4 < at < other + 4 or field(@bytes, other) == field(before.bytes, other)
    }
}

// The free block at start..end has been taken out of the lists, and counts as in use.
spec fn Region.has_unlisted(self, before: Region, start: Int, end: Int) -> Bool {
  @is_listed()
    and identical(@gaps, before.gaps.without(start, end))
    and field(@bytes, start) == end - start
    and @size == before.size
    and every at in 0..@size { before.is_free(at) or @bytes[at] == before.bytes[at] }
}

// Forgetting a free block, and its node if it has one, leaves the others as they should be.
proof fn forget_gap(bytes: [u8], gaps: Gaps, rings: Rings, start: Int, end: Int) {
  require is_laid_out(bytes, gaps, rings),
    gaps.has(start, end),
    rings.first_head * word == gaps.items.size
  require rings.first_head <= rings.links.size
  claim is_laid_out(
    bytes,
    gaps.without(start, end),
    if end - start > word { rings.without(start / word) } else { rings },
  )

  prove rings.has(start / word) == (end - start > word)
}

// The edges after the free bytes have changed at start..end, and nowhere else.
proof fn flip_ends(before: Region, after: Region, start: Int, end: Int) {
  require outlines(before.edges, before.gaps), after.edges.size == before.edges.size
  require 0 <= start < end <= before.gaps.items.size, start % word == 0, end % word == 0
  require after.gaps.items.size == before.gaps.items.size
  require every at in 0..before.gaps.items.size {
    (after.is_free(at) != before.is_free(at)) == (start <= at < end)
  }

  require every index in 0..before.edges.size * 64 {
    (has_edge(after.edges, index) != has_edge(before.edges, index))
      == (index * word == start or index * word == end)
  }

  claim outlines(after.edges, after.gaps)
}

spec fn fills_others_alike(now: Rings, before: Rings, class: Int) -> Bool {
  every other in 0..class_count {
    other == class or is_filled(now, other) == is_filled(before, other)
  }
}

// The neighbors of a node have been linked to each other, and nothing else has changed.
spec fn Region.goes_around(self, before: Region, class: Int, node: Int, was_last: Bool) -> Bool {
  link = @rings.link(node)
  before.is_listed()
    and identical(self, Region { ..before, bytes: @bytes })
    and node < @rings.first_head
    and link.class == class
    and was_last == (link.next == link.previous)
    and has_sizes(@bytes, @gaps)
    and @keeps_used_bytes(before)
    and stores_links(@bytes, @rings.without(node))
}

spec fn Region.can_add(self, at: Int, size: Int) -> Bool {
  @is_listed() and size > 0 and at % word == 0 and size % word == 0 and @is_used(at, at + size)
}

// Writing a new free block's sizes disturbs no other.
proof fn Region.add_gap(self, bytes: [u8], at: Int, size: Int) {
  gaps = @gaps.with_gap(at, at + size)

  require @can_add(at, size), bytes.size == @bytes.size
  require field(bytes, at) == size, field(bytes, at + size - 4) == size
  require every other in 0..bytes.size { at <= other < at + size or bytes[other] == @bytes[other] }

  claim has_sizes(bytes, gaps) and stores_links(bytes, @rings) and not @rings.has(at / word)
  claim lists_gaps(
    gaps,
    if size > word { @rings.with_first(class_for(size), at / word) } else { @rings },
  )

  classes_rise(size, @size)
  @keeps_records(bytes)
  prove not @rings.has(at / word) by { @look_at_node(at / word) }
}

// The free block at this address has been unlisted, and has at least this size.
spec fn Region.can_carve(self, before: Region, at: Int, size: Int) -> Bool {
  end = before.gaps.at(at).end
  before.is_valid()
    and before.gaps.has(at, end)
    and 0 < size <= end - at
    and size % word == 0
    and @has_unlisted(before, at, end)
    and @edges == before.edges
    and @free_bytes == before.free_bytes
    and identical(@marks, before.marks)
}

spec fn flips_ends(before: [u64], after: [u64], block: Block) -> Bool {
  after.size == before.size and every index in 0..before.size * 64 {
    (has_edge(after, index) != has_edge(before, index))
      == (index * word == block.at or index * word == block.at + block.size)
  }
}

proof fn Region.is_valid_after_carve(self, before: Region, block: Block) {
  (rest, end) = (block.at + block.size, before.gaps.at(block.at).end)

  require before.is_valid(),
    before.gaps.has(block.at, end),
    block.at < rest <= end,
    block.size % word == 0
  require @is_listed(), @size == before.size, flips_ends(before.edges, @edges, block)
  require every at in 0..@size {
    @gaps.at(at)
      == if block.has(at) {
        Gap {}
      } else if rest <= at < end {
        Gap { start: rest, end }
      } else {
        before.gaps.at(at)
      }
  }

  claim outlines(@edges, @gaps) and are_merged(@gaps)
  claim @gaps.free_below(@size) == before.gaps.free_below(@size) - block.size

  flip_ends(before, self, block.at, rest)
  before.gaps.count_freed(@gaps, block.at, rest, @size)
}

// What's known of the words on each side of a block that's in use.
proof fn Region.look_beside(self, block: Block) {
  (start, end) = (Int(block.at), block.at + block.size)
  (below, above) = (@gaps.at(start - 1), @gaps.at(end))

  require @is_valid(), @is_used(start, end), start < end, start % word == 0, end % word == 0

  claim has_edge(@edges, start / word) == @is_free(start - 1)
    and has_edge(@edges, end / word) == @is_free(end)
  claim if @is_free(start - 1) {
    @gaps.has(below.start, start)
      and field(@bytes, start - 4) == start - below.start
      and below.start % word == 0
      and every at in below.start..start { @is_free(at) }
  }

  claim if @is_free(end) {
    @gaps.has(end, above.end)
      and above.end % word == 0
      and above.end <= @size
      and every at in end..above.end { @is_free(at) }
  }
}

// A block that's being freed, and the neighbors that it has joined so far, are start..end.
spec fn Region.has_gathered(self, before: Region, block: Block, start: Int, end: Int) -> Bool {
  @is_listed()
    and @size == before.size
    and start % word == 0
    and end % word == 0
    and 0 <= start <= block.at
    and block.at + block.size <= end <= @size
    and every at in 0..@size {
      (before.is_free(at) or @bytes[at] == before.bytes[at])
        and if start <= at < end {
          not @is_free(at) and (block.has(at) or before.is_free(at))
        } else {
          @gaps.at(at) == before.gaps.at(at)
        }
    }
}

proof fn Region.is_valid_after_free(self, before: Region, block: Block, start: Int, end: Int) {
  after = block.at + block.size

  require before.is_valid(),
    before.is_used(block.at, after),
    block.size > 0,
    block.at % word == 0,
    block.size % word == 0
  require start
    == if before.is_free(block.at - 1) { before.gaps.at(block.at - 1).start } else { block.at }
  require end == if before.is_free(after) { before.gaps.at(after).end } else { after }
  require @is_listed(), @size == before.size, flips_ends(before.edges, @edges, block)
  require every at in 0..@size {
    @gaps.at(at) == if start <= at < end { Gap { start, end } } else { before.gaps.at(at) }
  }

  claim outlines(@edges, @gaps) and are_merged(@gaps)
  claim @gaps.free_below(@size) == before.gaps.free_below(@size) + block.size

  flip_ends(before, self, block.at, after)
  @gaps.count_freed(before.gaps, block.at, after, @size)
}

// The highest bits are those of a class that has a block.
proof fn Region.look_at_top_class(self) {
  group = @filled_groups.bit_width() - 1
  claim if @is_listed() and @filled_groups != 0 {
    0 <= group < group_count
      and @filled_classes[group] != 0
      and is_filled(@rings, group * 64 + @filled_classes[group].bit_width() - 1)
  }

  has_end_bits(@filled_groups)
}

proof fn has_end_bits(bits: u64) {
  claim every k in 0..64 {
    if has_bit(bits, k) { bits.trailing_zeros() <= k < bits.bit_width() }
  }

  claim if bits != 0 {
    has_bit(bits, bits.bit_width() - 1) and has_bit(bits, bits.trailing_zeros())
  }
}

// Taking a node out of a list empties no other, and that one only if the node was its last.
proof fn Region.fills_without(self, node: Int) {
  (link, after) = (@rings.link(node), @rings.without(node))

  require @is_listed(), @rings.has(node), node < @rings.first_head

  claim is_filled(@rings, link.class)
    and is_filled(after, link.class) == (link.next != link.previous)
  claim fills_others_alike(after, @rings, link.class)

  @rings.is_not_empty(node)
}

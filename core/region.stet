// Hands out blocks of one byte region, at exactly the size that's asked for.
//
// This is a two-level segregated fit: free blocks are listed by size class, and two levels of
// bitmaps find the next class that has one. A block in use has no header, since its owner knows its
// size. A free block holds these four-byte fields:
//
//     | size | next | previous | ... | size |
//
// A free block of one word has room only for its sizes, so it's in no list until it's merged.
//
// Each class's list is a ring, newest first, through a head that lies just past the region. So no
// link is ever missing, which spares the branches that a processor couldn't predict. The first
// block's `previous` isn't kept up, since that would make each allocation wait for a second block.

part proofs/region, proofs/compaction

import ./marks { Marks }
import ./proofs/gaps { Gap, Gaps }
import ./proofs/rings { Rings }

// Every block's address and size is a multiple of this.
pub const word = 8

// Addresses are stored in 32 bits.
pub const max_size = (1 << 32) - word

pub type ByteCount = Int where 0 <= it <= max_size

// What a region may be asked for, before it's rounded down.
pub type RegionSize = Int where 0 <= it < max_size + word

claim every size: Int {
  (RegionSize.of(size) is not none) == (0 <= size < 4 * 1024 * 1024 * 1024)
}

// A link counts in words, so that it can reach the heads of the largest region.
type Node = u32

const next_field = 4
const previous_field = 8
const links_end = 12

// A group of 64 classes shares a bitmap, and 24 groups reach max_size.
const group_count = 24
const class_count = group_count * 64

type Class = Int where 0 <= it < class_count

// Each size below this has a class of its own. From there on, each doubling has 64.
const exact_class_limit = 1024

// The bytes whose edges share one u64.
const stretch = 64 * word

const cache_line = 64

pub data Block { at: u32, size: u32 }

pub type Region {
  pub bytes: List<u8>,  // The region, and then the heads.
  pub marks: Marks,     // They move with the bytes.
  pub readonly size: ByteCount,
  pub readonly free_bytes: Int = 0,
  // A bit for each word's address, set if a free block starts or ends there. Taking or freeing a
  // block flips the bits at its two ends, whatever its neighbors are. They're kept outside the
  // region, so that no frame's contents can pass for a free neighbor.
  edges: List<u64>,
  // Scratch space for `compact`: the total size of the free blocks that end before each stretch.
  free_before: List<u32>,
  filled_classes: [u64; group_count] = [0; group_count],
  filled_groups: u64 = 0,
  pub readonly gaps: ProofOnly<Gaps> = proof_only(Gaps.none_in(0)),
  rings: ProofOnly<Rings> = proof_only(Rings.empty(0, 0)),
}

// Bytes after the last whole word aren't used.
pub fn Region.new(limit: RegionSize) -> Region {
  claim result.is_valid()
    and result.size == limit / word * word
    and result.free_bytes == result.size

  size = limit / word * word
  var region = Region {
    bytes: List.filled(size + class_of(size) * word + links_end, u8(0)),
    marks: Marks.new(size),
    size,
    edges: List.filled(size / stretch + 1, u64(0)),
    free_before: List.filled(size / stretch + 1, u32(0)),
  }

  region.reset(size)
  region
}

// Takes constant time, by looking only at the first block of the size's own class. So above 1 KiB
// it can overlook a block that's less than a 64th larger than the size.
pub inline fn Region.allocate(edit self, size: Int) -> Block? {
  require size > word, size % word == 0
  claim if result is none { identical(self, old self) }
  claim if (old self).is_valid() and result is some(block) {
    @is_valid() and block.size == size and @has_given(old self, block)
  }

  if size > @size { return none }
  class = try @class_to_fit(size)
  @take_first(class, size)
}

// Settles for as little as `least` bytes, from one of the largest free blocks. It overlooks
// nothing.
pub fn Region.allocate_between(edit self, least: Int, most: Int) -> Block? {
  require word < least <= most, least % word == 0, most % word == 0
  claim if result is none { identical(self, old self) }
  claim if (old self).is_valid() and result is some(block) {
    @is_valid()
      and least <= block.size <= most
      and block.size % word == 0
      and @has_given(old self, block)
  }

  claim if (old self).is_valid() and (old self).is_compact() and least <= old @free_bytes {
    result is not none
  }

  proof @look_at_top_class()
  proof classes_rise(least, @free_bytes)
  proof if @is_valid() and @is_compact() and least <= @free_bytes { @look_at_only_gap() }
  if least > @free_bytes or @filled_groups == 0 { return none }
  group = @filled_groups.bit_width() - 1
  class = group * 64 + @filled_classes[group].bit_width() - 1
  if class < class_of(least) { return none }

  proof @rings.look_around(@rings.first_head + class)
  var node = @next(@head(class))
  while node != @head(class) {
    invariant if @is_valid() { @rings.link(node).class == class }
    invariant if @is_valid() and @is_compact() { node * word == @size - @free_bytes }

    proof @rings.look_around(node)
    proof @look_at_node(node)
    size = @size_at(address(node))
    if size >= least {
      @unlink(node * word, size)
      return @carve(node * word, min(size, most), proof_only(old self))
    }

    node = @next(node)
  }

  none
}

// Takes back a block, or any whole words of one, and merges it with its free neighbors.
pub fn Region.free(edit self, block: Block) {
  require block.size > 0, block.size % word == 0, block.at % word == 0
  claim if (old self).is_valid() and (old self).is_used(block.at, block.at + block.size) {
    @is_valid() and @has_taken_back(old self, block)
  }

  spec is_sound = @is_valid() and @is_used(block.at, block.at + block.size)
  proof if is_sound { @look_beside(block) }
  var start = block.at, end = block.at + block.size
  (joins_below, joins_above) = (@flip_edge(start), @flip_edge(end))
  if joins_below {
    size = @size_at(Int(start) - 4)
    start -= size
    @unlist(start, size)
  }

  prove if is_sound { @has_gathered(old self, block, start, end) }
  if joins_above {
    prove if is_sound { @gaps.at(end) == (old @gaps).at(end) and @is_free(end) }
    size = @size_at(end)
    prove if is_sound { @gaps.has(end, end + size) }
    @unlist(end, size)
    end += size
  }

  prove if is_sound { @has_gathered(old self, block, start, end) }
  @add_free(start, end - start)
  @free_bytes += block.size
  proof if is_sound { @is_valid_after_free(old self, block, start, end) }
}

// The two runs may overlap if the copy is the lower.
pub inline fn Region.copy_words(edit self, from: Size, to: Size, size: Size) {
  claim if from % word == 0
      and to % word == 0
      and size % word == 0
      and (to <= from or from + size <= to)
      and max(from, to) + size <= old @size {
    @has_written(old self, to, to + size) and every at in to..to + size {
      @bytes[at] == (old @bytes)[at - to + from]
        and @is_marked(at) == (old self).is_marked(at - to + from)
    }
  }

  @bytes.copy_items(from, to, size)
  @marks.copy_run(from, to, size)
}

// Starts loading some lines of the cache. It's only a hint, so any address will do.
pub inline fn Region.prefetch(self, at: Int, lines: Size) {
  for line in 0..lines { @bytes.prefetch(at + line * cache_line) }
}

// Starts loading what `free` will touch for the block at start..end.
pub inline fn Region.prefetch_to_free(self, start: Int, end: Int) {
  @bytes.prefetch(start)
  @bytes.prefetch(end - 4)
  @edges.prefetch(start / stretch)
}

// Slides the blocks in use to the front, which leaves one free block. Before anything moves,
// `repoint` has to lower each address that's stored anywhere by its `shift_of`.
pub fn Region.compact(edit self, repoint: fn(edit Region)) {
  @measure_shifts()
  repoint(edit self)
  @slide()
}

fn Region.slide(edit self) {
  claim if (old self).is_valid() { @is_valid() and @is_compact() and @has_slid(old self) }

  spec before = self
  var gap = @next_edge(0), end = gap
  while gap < @size {
    invariant if before.is_valid() { @has_slid_up_to(before, gap, end) }

    (used, next_gap) = @used_run_after(gap)
    spec earlier = self
    @copy_words(used, end, next_gap - used)
    proof if before.is_valid() { @slides_further(before, earlier, gap, used, next_gap, end) }
    (gap, end) = (next_gap, end + next_gap - used)
  }

  spec slid = self
  @edges.fill(0)
  @reset(@free_bytes)
  prove if before.is_valid() { @has_slid(before) } by { @has_slid_all(before, slid) }
}

// Returns where the free block at this address ends, and where the next one starts. Either may be
// the region's size.
inline fn Region.used_run_after(self, gap: Size) -> (Int, Int) {
  claim if @is_outlined() and @is_free(gap) and gap % word == 0 {
    @has_runs(gap, result.0, result.1)
  }

  proof @gaps.is_even_in_word(gap)
  used = @next_edge(gap + word)
  (used, @next_edge(used + word))
}

// How far the block in use at this address is about to move. It's only for use inside `compact`.
pub fn Region.shift_of(self, at: Size) -> Int {
  claim if @is_valid() and @is_measured() and at < @size and at % word == 0 and not @is_free(at) {
    result == @gaps.free_below(at)
  }

  spec is_sound =
    @is_valid() and @is_measured() and at < @size and at % word == 0 and not @is_free(at)
  spec first = at / stretch * stretch
  spec var limit = at + word
  var shift = Int(@free_before[at / stretch])
  var edges = @edges[at / stretch] & ~bits_above(at / word % 64)
  proof if is_sound { @start_going_down(at) }

  // Going down from a block in use, the edges are a free block's end, its start, and so on.
  while edges != 0 {
    invariant if is_sound { @has_edges_below(edges, first, limit) }
    invariant if is_sound {
      shift + @gaps.ended_before(limit) == @gaps.ended_before(first) + @gaps.free_below(at)
    }

    end = edges.bit_width() - 1
    proof if is_sound { @pass_gap(edges, first, limit) }
    shift += @size_at(at / stretch * stretch + end * word - 4)
    edges ^= bit(end)
    if edges != 0 { edges ^= bit(edges.bit_width() - 1) }
    spec limit = max(first, @gaps.at(first + end * word - 1).start)
  }

  proof if is_sound { @reach_bottom(first, limit) }
  shift
}

fn Region.measure_shifts(edit self) {
  claim @free_before.size == old @free_before.size
  claim if (old self).is_valid() { @is_measured() }

  spec is_sound = @is_valid()
  var total = 0, gap = @next_edge(0)
  var (used, next_gap) = @used_run_after(gap)
  proof @gaps.count_between(0, gap)
  for index in 0..@free_before.size {
    invariant if is_sound {
      (old self).is_counting(index * stretch, total, gap, used, next_gap)
    }

    invariant if is_sound {
      every done in 0..index { @free_before[done] == @gaps.ended_before(done * stretch) }
    }

    while gap < @size and used < index * stretch {
      invariant if is_sound {
        (old self).is_counting(index * stretch, total, gap, used, next_gap)
      }

      proof if is_sound {
        (old self).count_further(index * stretch, gap, used, next_gap)
      }

      total += used - gap
      gap = next_gap
      (used, next_gap) = @used_run_after(gap)
    }

    proof if is_sound {
      (old self).has_counted(index * stretch, total, gap, used, next_gap)
    }

    @free_before[index] = u32(total)
  }
}

// Returns the first edge at or after this address, or else the region's size.
fn Region.next_edge(self, from: Size) -> Int {
  claim if @is_outlined() and from % word == 0 {
    min(from, @size) <= result <= @size
      and result % word == 0
      and (result == @size or @is_free(result) != @is_free(from - 1))
      and every at in from..result { @is_free(at) == @is_free(from - 1) }
  }

  edge = @find_edge(from)
  proof if @is_outlined() and from % word == 0 and from <= edge { @is_even_between(from, edge) }
  edge
}

inline fn Region.find_edge(self, from: Size) -> Int {
  claim if @has_tables() and from % word == 0 {
    result % word == 0
      and (result == @size or (from <= result and has_edge(@edges, result / word)))
      and every index in from / word..result / word { not has_edge(@edges, index) }
  }

  if from >= @size { return @size }
  var index = from / stretch
  var edges = @edges[index] & bits_from(from / word % 64)
  while edges == 0 {
    invariant from / stretch <= index < @edges.size
    invariant every other in from / word..index * 64 { not has_edge(@edges, other) }
    invariant every k in 0..64 {
      has_bit(edges, k) == (index * 64 + k >= from / word and has_bit(@edges[index], k))
    }

    prove every other in from / word..index * 64 + 64 { not has_edge(@edges, other) }
    index += 1
    if index == @edges.size { return @size }
    edges = @edges[index]
  }

  index * stretch + edges.trailing_zeros() * word
}

// Starts over with one free block, of the region's last bytes. No edge may be set.
fn Region.reset(edit self, free_bytes: ByteCount) {
  claim if (old self).has_tables()
      and (every edges in old @edges { edges == 0 })
      and free_bytes % word == 0 {
    @is_valid() and @free_bytes == free_bytes and free_bytes <= @size and every at in 0..@size {
      @is_free(at) == (at >= @size - free_bytes)
        and (@is_free(at) or @bytes[at] == (old @bytes)[at])
    }
  }

  @empty_lists()
  if free_bytes > 0 {
    @free(Block { at: u32(@size - free_bytes), size: u32(free_bytes) })
  }
}

fn Region.empty_lists(edit self) {
  claim if (old self).has_tables() and (every edges in old @edges { edges == 0 }) {
    @is_valid()
      and @free_bytes == 0
      and every at in 0..@size { not @is_free(at) and @bytes[at] == (old @bytes)[at] }
  }

  for class in 0..class_of(@size) + 1 {
    invariant every head in @size / word..@size / word + class {
      field(@bytes, head * word + next_field) == head
    }

    @set_next(@head(class), @head(class))
  }

  @filled_classes.fill(0)
  (@filled_groups, @free_bytes) = (0, 0)
  @gaps = proof_only(Gaps.none_in(@size))
  @rings = proof_only(Rings.empty(@size / word, class_for(@size) + 1))
  proof @gaps.count_between(0, @size)
}

inline fn class_of(size: ByteCount) -> Class {
  words = size / word
  if size < exact_class_limit { return words }
  shift = u64(words).bit_width() - 7
  shift * 64 + (words >> shift)
}

// Returns the lowest class whose first block is large enough.
inline fn Region.class_to_fit(self, size: ByteCount) -> Class? {
  claim if @is_valid() and word < size <= @size and size % word == 0 and result is some(class) {
    is_filled(@rings, class)
      and @gaps.at(@rings.link(@rings.first_head + class).next * word).size() >= size
  }

  class = try @filled_class_to_fit(size)
  spec first = @rings.link(@rings.first_head + class).next
  proof @look_at_node(first)
  proof classes_rise(@gaps.at(first * word).size(), size)
  class
}

inline fn Region.filled_class_to_fit(self, size: ByteCount) -> Class? {
  claim if result is some(class) and @is_listed() {
    is_filled(@rings, class)
      and class >= class_for(size)
      and (class > class_for(size)
        or size <= exact_class_limit
        or field(@bytes, @rings.link(@rings.first_head + class).next * word) >= size)
  }

  class = class_of(size)
  var classes = @filled_classes[class / 64] & bits_from(class % 64)
  if size > exact_class_limit and (classes & bit(class % 64)) != 0 {
    if @size_at(address(@next(@head(class)))) < size { classes ^= bit(class % 64) }
  }

  if classes != 0 { return class / 64 * 64 + classes.trailing_zeros() }
  groups = @filled_groups & bits_above(class / 64)
  if groups == 0 { return none }
  group = groups.trailing_zeros()
  group * 64 + @filled_classes[group].trailing_zeros()
}

fn Region.take_first(edit self, class: Class, size: ByteCount) -> Block {
  spec first = (old @rings).link(old @rings.first_head + class).next
  claim if (old self).is_valid()
      and is_filled(old @rings, class)
      and 0 < size <= (old @gaps).at(first * word).size()
      and size % word == 0 {
    @is_valid() and result.size == size and @has_given(old self, result)
  }

  head = @head(class)
  proof @rings.look_around(head)
  node = @next(head)
  proof @rings.look_around(node)
  proof @look_at_node(node)
  next = @next(node)
  @set_next(head, next)
  @forget(class, node, next == head, proof_only(old self))

  // The next request is likely to be for the same size.
  @bytes.prefetch(address(next))
  @edges.prefetch(address(next) / stretch)
  @carve(node * word, size, proof_only(old self))
}

// Allocates the front of a free block that has been unlinked.
inline fn Region.carve(edit self, at: u32, size: ByteCount, before: ProofOnly<Region>) -> Block {
  claim if (old self).can_carve(before, at, size) {
    @is_valid() and result.size == size and @has_given(before, result)
  }

  spec is_sound = @can_carve(before, at, size)
  proof before.gaps.look_at(at)
  block = Block { at, size: u32(size) }
  rest = @size_at(at) - block.size
  _ = @flip_edge(block.at)
  _ = @flip_edge(block.at + block.size)
  if rest > 0 { @add_free(block.at + block.size, rest) }
  @free_bytes -= size
  proof if is_sound { @is_valid_after_carve(before, block) }
  block
}

inline fn Region.add_free(edit self, at: u32, size: u32) {
  claim if (old self).can_add(at, size) {
    @is_listed()
      and identical(@gaps, (old @gaps).with_gap(at, at + size))
      and @keeps_used_bytes(old self)
  }

  spec is_sound = @can_add(at, size)
  edit block = @bytes[at..Int(at) + size]
  block.store_le32(block.size - 4, size)
  block.store_le32(0, size)
  @gaps = proof_only(@gaps.with_gap(at, at + size))
  proof if is_sound { (old self).add_gap(@bytes, at, size) }
  if size <= word { return }

  class = class_of(size)
  (head, node) = (@head(class), at / word)
  proof classes_rise(size, @size)
  proof @rings.look_around(head)
  spec unlinked = self
  next = @next(head)
  prove if is_sound {
    next == @rings.link(head).next and not @rings.has(node) and class == class_for(size)
  }

  @rings = proof_only(@rings.with_first(class, node))
  @set_next(node, next)
  @set_previous(next, node)
  @set_next(head, node)
  prove if is_sound { stores_links(@bytes, @rings) }
  @mark(class, proof_only(unlinked.rings))
}

// Takes a free block out of its list, if it's large enough to be in one.
inline fn Region.unlist(edit self, at: u32, size: ByteCount) {
  claim if (old self).is_listed() and (old @gaps).has(at, at + size) {
    @has_unlisted(old self, at, at + size)
  }

  if size > word { @unlink(at, size) } else { @gaps = proof_only(@gaps.without(at, at + size)) }
}

inline fn Region.unlink(edit self, at: u32, size: ByteCount) {
  claim if (old self).is_listed() and (old @gaps).has(at, at + size) and size > word {
    @has_unlisted(old self, at, at + size)
  }

  spec is_sound = @is_listed() and @gaps.has(at, at + size) and size > word
  class = class_of(size)
  (head, node) = (@head(class), at / word)
  proof @gaps.look_at(at)
  prove if is_sound { @rings.link(node).class == class }
  proof @rings.look_around(node)
  (next, stored_previous) = (@next(node), @bytes.load_le32(Int(at) + previous_field))
  previous = if @next(head) == node { head } else { stored_previous }
  prove if is_sound {
    next == @rings.link(node).next and previous == @rings.link(node).previous
  }

  @set_next(previous, next)
  @set_previous(next, previous)
  @forget(class, node, next == previous, proof_only(old self))
}

// Finishes taking a node out of its list, once its neighbors' links go around it.
inline fn Region.forget(
  edit self,
  class: Class,
  node: Node,
  was_last: Bool,
  before: ProofOnly<Region>,
) {
  claim if (old self).goes_around(before, class, node, was_last) {
    @has_unlisted(before, node * word, before.gaps.at(node * word).end)
  }

  spec gap = @gaps.at(node * word)
  proof before.look_at_node(node)
  proof if @goes_around(before, class, node, was_last) {
    forget_gap(@bytes, @gaps, @rings, gap.start, gap.end)
  }

  @gaps = proof_only(@gaps.without(gap.start, gap.end))
  @rings = proof_only(@rings.without(node))
  prove if (old self).goes_around(before, class, node, was_last) {
    is_filled(before.rings, class)
      and is_filled(@rings, class) != was_last
      and fills_others_alike(@rings, before.rings, class)
  } by {
    before.fills_without(node)
  }

  @unmark_if(class, was_last, proof_only(before.rings))
}

// Sets the bits of a class that has been given a block.
inline fn Region.mark(edit self, class: Class, before: ProofOnly<Rings>) {
  claim if tracks_filled(old @filled_classes, old @filled_groups, before)
      and is_filled(@rings, class)
      and fills_others_alike(@rings, before, class) {
    tracks_filled(@filled_classes, @filled_groups, @rings)
  }

  @filled_classes[class / 64] |= bit(class % 64)
  @filled_groups |= bit(class / 64)
}

// Clears a filled class's bits if it has become empty, without a branch.
inline fn Region.unmark_if(edit self, class: Class, is_empty: Bool, before: ProofOnly<Rings>) {
  claim if tracks_filled(old @filled_classes, old @filled_groups, before)
      and is_filled(before, class)
      and is_filled(@rings, class) != is_empty
      and fills_others_alike(@rings, before, class) {
    tracks_filled(@filled_classes, @filled_groups, @rings)
  }

  edit classes = @filled_classes[class / 64]
  classes ^= u64(is_empty) << (class % 64)
  @filled_groups ^= u64(classes == 0) << (class / 64)
}

fn Region.head(self, class: Class) -> Node { u32(@size / word + class) }

fn address(node: Node) -> Int { Int(node) * word }

fn Region.next(self, node: Node) -> Node { @bytes.load_le32(address(node) + next_field) }

fn Region.set_next(edit self, node: Node, next: Node) {
  claim if (old self).can_link(node) { @has_linked(old self, node * word + next_field, next) }

  @bytes.store_le32(address(node) + next_field, next)
}

fn Region.set_previous(edit self, node: Node, previous: Node) {
  claim if (old self).can_link(node) {
    @has_linked(old self, node * word + previous_field, previous)
  }

  @bytes.store_le32(address(node) + previous_field, previous)
  proof if (old self).can_link(node) {
    (old self).link_is_apart(@bytes, node, node * word + previous_field)
  }
}

fn Region.size_at(self, at: Int) -> u32 { @bytes.load_le32(at) }

// Returns whether the edge was set.
inline fn Region.flip_edge(edit self, at: u32) -> Bool {
  claim result == has_edge(old @edges, at / word) and @edges.size == old @edges.size
  claim every index in 0..@edges.size * 64 {
    has_edge(@edges, index) == (has_edge(old @edges, index) != (index == at / word))
  }

  edit edges = @edges[at / stretch]
  mask = bit(at / word % 64)
  edges ^= mask
  (edges & mask) == 0
}

type BitIndex = Int where 0 <= it < 64

fn bit(index: BitIndex) -> u64 { u64(1) << index }

fn bits_from(index: BitIndex) -> u64 { ~u64(0) <<% index }

fn bits_above(index: BitIndex) -> u64 { ~u64(1) <<% index }

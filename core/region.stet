// Hands out blocks of one byte region, at exactly the size that's asked for.
//
// This is a two-level segregated fit: free blocks are listed by size class, and two levels of
// bitmaps find the next class that has one. A block in use has no header, since its owner knows its
// size. A free block holds these four-byte fields:
//
//     | size | next | previous | ... | size |
//
// A free block of one word has room only for its sizes, so it's in no list until it's merged.
//
// Each class's list is a ring, newest first, through a head that lies just past the region. So no
// link is ever missing, which spares the branches that a processor couldn't predict. The first
// block's `previous` isn't kept up, since that would make each allocation wait for a second block.

import ./marks { Marks }

// Every block's address and size is a multiple of this.
pub const word = 8

// Addresses are stored in 32 bits.
pub const max_size = (1 << 32) - word

pub type ByteCount = Int where 0 <= it <= max_size

// A link counts in words, so that it can reach the heads of the largest region.
type Node = u32

const next_field = 4
const previous_field = 8
const links_end = 12

// A group of 64 classes shares a bitmap, and 24 groups reach max_size.
const group_count = 24
const class_count = group_count * 64

type Class = Int where 0 <= it < class_count

// Each size below this has a class of its own. From there on, each doubling has 64.
const exact_class_limit = 1024

// The bytes whose edges share one u64.
const stretch = 64 * word

const cache_line = 64

pub data Block { at: u32, size: u32 }

pub type Region {
  pub bytes: List<u8>,  // The region, and then the heads.
  pub marks: Marks,     // They move with the bytes.
  pub readonly size: ByteCount,
  pub readonly free_bytes: Int = 0,
  // A bit for each word's address, set if a free block starts or ends there. Taking or freeing a
  // block flips the bits at its two ends, whatever its neighbors are. They're kept outside the
  // region, so that no frame's contents can pass for a free neighbor.
  edges: List<u64>,
  // Scratch space for `compact`: the total size of the free blocks that end before each stretch.
  free_before: List<u32>,
  filled_classes: [u64; group_count] = [0; group_count],
  filled_groups: u64 = 0,
}

// Bytes after the last whole word aren't used.
pub fn Region.new(limit: ByteCount) -> Region {
  size = limit / word * word
  var region = Region {
    bytes: List.filled(size + class_of(size) * word + links_end, u8(0)),
    marks: Marks.new(size),
    size,
    edges: List.filled(size / stretch + 1, u64(0)),
    free_before: List.filled(size / stretch + 1, u32(0)),
  }

  region.reset(size)
  region
}

// Takes constant time, by looking only at the first block of the size's own class. So above 1 KiB
// it can overlook a block that's less than a 64th larger than the size.
pub inline fn Region.allocate(edit self, size: Int) -> Block? {
  require size > word, size % word == 0

  if size > @size { return none }
  class = try @class_to_fit(size)
  @take_first(class, size)
}

// Settles for as little as `least` bytes, from one of the largest free blocks. It overlooks
// nothing.
pub fn Region.allocate_between(edit self, least: Int, most: Int) -> Block? {
  require word < least <= most, least % word == 0, most % word == 0

  if least > @free_bytes or @filled_groups == 0 { return none }
  group = @filled_groups.bit_width() - 1
  class = group * 64 + @filled_classes[group].bit_width() - 1
  if class < class_of(least) { return none }

  var node = @next(@head(class))
  while node != @head(class) {
    size = @size_at(address(node))
    if size >= least {
      @unlink(node * word, size)
      return @carve(node * word, min(size, most))
    }

    node = @next(node)
  }

  none
}

// Takes back a block, or any whole words of one, and merges it with its free neighbors.
pub fn Region.free(edit self, block: Block) {
  require block.size > 0, block.size % word == 0, block.at % word == 0

  var start = block.at, end = block.at + block.size
  (joins_below, joins_above) = (@flip_edge(start), @flip_edge(end))
  if joins_below {
    size = @size_at(Int(start) - 4)
    start -= size
    if size > word { @unlink(start, size) }
  }

  if joins_above {
    size = @size_at(end)
    if size > word { @unlink(end, size) }
    end += size
  }

  @add_free(start, end - start)
  @free_bytes += block.size
}

// The two runs may overlap if the copy is the lower.
pub inline fn Region.copy_words(edit self, from: Size, to: Size, size: Size) {
  @bytes.copy_items(from, to, size)
  @marks.copy_run(from, to, size)
}

// Starts loading some lines of the cache. It's only a hint, so any address will do.
pub inline fn Region.prefetch(self, at: Int, lines: Size) {
  for line in 0..lines { @bytes.prefetch(at + line * cache_line) }
}

// Starts loading what `free` will touch for the block at start..end.
pub inline fn Region.prefetch_to_free(self, start: Int, end: Int) {
  @bytes.prefetch(start)
  @bytes.prefetch(end - 4)
  @edges.prefetch(start / stretch)
}

// Slides the blocks in use to the front, which leaves one free block. Before anything moves,
// `repoint` has to lower each address that's stored anywhere by its `shift_of`.
pub fn Region.compact(edit self, repoint: fn(edit Region)) {
  @measure_shifts()
  repoint(edit self)

  var gap = @next_edge(0), end = gap
  while gap < @size {
    used = @next_edge(gap + word)
    gap = @next_edge(used + word)
    @copy_words(used, end, gap - used)
    end += gap - used
  }

  @edges.fill(0)
  @reset(@free_bytes)
}

// How far the block in use at this address is about to move. It's only for use inside `compact`.
pub fn Region.shift_of(self, at: Size) -> Int {
  var shift = Int(@free_before[at / stretch])
  var edges = @edges[at / stretch] & ~bits_above(at / word % 64)

  // Going down from a block in use, the edges are a free block's end, its start, and so on.
  while edges != 0 {
    end = edges.bit_width() - 1
    shift += @size_at(at / stretch * stretch + end * word - 4)
    edges ^= bit(end)
    if edges != 0 { edges ^= bit(edges.bit_width() - 1) }
  }

  shift
}

fn Region.measure_shifts(edit self) {
  var total = 0, start = @next_edge(0), end = @next_edge(start + word)
  for index in 0..@free_before.size {
    while start < @size and end < index * stretch {
      total += end - start
      start = @next_edge(end + word)
      end = @next_edge(start + word)
    }

    @free_before[index] = u32(total)
  }
}

// Returns the first edge at or after this address, or else the region's size.
fn Region.next_edge(self, from: Size) -> Int {
  if from >= @size { return @size }
  var index = from / stretch
  var edges = @edges[index] & bits_from(from / word % 64)
  while edges == 0 {
    index += 1
    if index == @edges.size { return @size }
    edges = @edges[index]
  }

  index * stretch + edges.trailing_zeros() * word
}

// Starts over with one free block, of the region's last bytes. No edge may be set.
fn Region.reset(edit self, free_bytes: ByteCount) {
  for class in 0..=class_of(@size) { @set_next(@head(class), @head(class)) }
  @filled_classes.fill(0)
  (@filled_groups, @free_bytes) = (0, 0)
  if free_bytes > 0 {
    @free(Block { at: u32(@size - free_bytes), size: u32(free_bytes) })
  }
}

inline fn class_of(size: ByteCount) -> Class {
  words = size / word
  if size < exact_class_limit { return words }
  shift = u64(words).bit_width() - 7
  shift * 64 + (words >> shift)
}

// Returns the lowest class whose first block is large enough.
inline fn Region.class_to_fit(self, size: ByteCount) -> Class? {
  class = class_of(size)
  var classes = @filled_classes[class / 64] & bits_from(class % 64)
  if size > exact_class_limit and (classes & bit(class % 64)) != 0 {
    if @size_at(address(@next(@head(class)))) < size { classes ^= bit(class % 64) }
  }

  if classes != 0 { return class / 64 * 64 + classes.trailing_zeros() }
  groups = @filled_groups & bits_above(class / 64)
  if groups == 0 { return none }
  group = groups.trailing_zeros()
  group * 64 + @filled_classes[group].trailing_zeros()
}

fn Region.take_first(edit self, class: Class, size: ByteCount) -> Block {
  head = @head(class)
  node = @next(head)
  next = @next(node)
  @set_next(head, next)
  @unmark_if(class, next == head)

  // The next request is likely to be for the same size.
  @bytes.prefetch(address(next))
  @edges.prefetch(address(next) / stretch)
  @carve(node * word, size)
}

// Allocates the front of a free block that has been unlinked.
inline fn Region.carve(edit self, at: u32, size: ByteCount) -> Block {
  block = Block { at, size: u32(size) }
  rest = @size_at(at) - block.size
  _ = @flip_edge(block.at)
  _ = @flip_edge(block.at + block.size)
  if rest > 0 { @add_free(block.at + block.size, rest) }
  @free_bytes -= size
  block
}

inline fn Region.add_free(edit self, at: u32, size: u32) {
  edit block = @bytes[at..Int(at) + size]
  block.store_le32(block.size - 4, size)
  block.store_le32(0, size)
  if size <= word { return }

  class = class_of(size)
  (head, node) = (@head(class), at / word)
  next = @next(head)
  @set_next(node, next)
  @set_previous(next, node)
  @set_next(head, node)
  @filled_classes[class / 64] |= bit(class % 64)
  @filled_groups |= bit(class / 64)
}

inline fn Region.unlink(edit self, at: u32, size: ByteCount) {
  class = class_of(size)
  (head, node) = (@head(class), at / word)
  (next, stored_previous) = (@next(node), @bytes.load_le32(Int(at) + previous_field))
  previous = if @next(head) == node { head } else { stored_previous }
  @set_next(previous, next)
  @set_previous(next, previous)
  @unmark_if(class, next == previous)
}

// Clears a filled class's bits if it has become empty, without a branch.
inline fn Region.unmark_if(edit self, class: Class, is_empty: Bool) {
  edit classes = @filled_classes[class / 64]
  classes ^= u64(is_empty) << (class % 64)
  @filled_groups ^= u64(classes == 0) << (class / 64)
}

fn Region.head(self, class: Class) -> Node { u32(@size / word + class) }

fn address(node: Node) -> Int { Int(node) * word }

fn Region.next(self, node: Node) -> Node { @bytes.load_le32(address(node) + next_field) }

fn Region.set_next(edit self, node: Node, next: Node) {
  @bytes.store_le32(address(node) + next_field, next)
}

fn Region.set_previous(edit self, node: Node, previous: Node) {
  @bytes.store_le32(address(node) + previous_field, previous)
}

fn Region.size_at(self, at: Int) -> u32 { @bytes.load_le32(at) }

// Returns whether the edge was set.
inline fn Region.flip_edge(edit self, at: u32) -> Bool {
  edit edges = @edges[at / stretch]
  mask = bit(at / word % 64)
  edges ^= mask
  (edges & mask) == 0
}

type BitIndex = Int where 0 <= it < 64

fn bit(index: BitIndex) -> u64 { u64(1) << index }

fn bits_from(index: BitIndex) -> u64 { ~u64(0) <<% index }

fn bits_above(index: BitIndex) -> u64 { ~u64(1) <<% index }

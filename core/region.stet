// Hands out blocks of one byte region, at exactly the size that's asked for.
//
// This is a two-level segregated fit: free blocks are listed by size class, and two levels of
// bitmaps find the next class that has one. A block in use has no header, since its owner knows its
// size. A free block holds these four-byte fields:
//
//     | size | next | previous | ... | size |
//
// A free block of one word has room only for its sizes, so it's in no list until it's merged.

// Every block's address and size is a multiple of this.
pub const word = 8

// Addresses are stored in 32 bits.
pub const max_size = (1 << 32) - word

pub type ByteCount = Int where 0 <= it <= max_size

const next_field = 4
const previous_field = 8
const no_block: u32 = 0xffff_ffff

// A group of 64 classes shares a bitmap, and 24 groups reach max_size.
const group_count = 24
const class_count = group_count * 64

// The bytes whose edges share one u64.
const stretch = 64 * word

const cache_line = 64

pub data Block { at: Int, size: Int }

pub type Region {
  pub bytes: List<u8>,
  pub readonly free_bytes: Int = 0,
  // A bit for each word, set if it's the first or last of a free block. It's kept outside the
  // region, so that no frame's contents can pass for a free neighbor.
  edges: List<u64>,
  // Scratch space for `compact`: the total size of the free blocks that end before each stretch.
  free_before: List<u32>,
  heads: List<u32>,
  filled_classes: [u64; group_count] = [0; group_count],
  filled_groups: u64 = 0,
}

// Bytes after the last whole word aren't used.
pub fn Region.new(size: ByteCount) -> Region {
  words = size / word
  var region = Region {
    bytes: List.filled(words * word, u8(0)),
    edges: List.filled(words / 64 + 1, u64(0)),
    free_before: List.filled(words / 64 + 1, u32(0)),
    heads: List.filled(class_count, no_block),
  }

  if words > 0 { region.free(Block { at: 0, size: words * word }) }
  region
}

// Takes constant time, by looking only at the first block of the size's own class. So above 1 KiB
// it can overlook a block that's less than a 64th larger than the size.
pub fn Region.allocate(edit self, size: Int) -> Block? {
  require size > word, size % word == 0

  if size > @free_bytes { return none }
  class = class_of(size)
  var at = @heads[class]
  if at == no_block or @size_at(at) < size { at = @heads[try @filled_class_above(class)] }
  @carve(at, size)
}

// Settles for as little as `least` bytes, from one of the largest free blocks. It overlooks
// nothing.
pub fn Region.allocate_between(edit self, least: Int, most: Int) -> Block? {
  require word < least <= most, least % word == 0, most % word == 0

  if least > @free_bytes or @filled_groups == 0 { return none }
  group = @filled_groups.bit_width() - 1
  class = group * 64 + @filled_classes[group].bit_width() - 1
  if class < class_of(least) { return none }

  var at = @heads[class]
  while at != no_block {
    if @size_at(at) >= least { return @carve(at, min(@size_at(at), most)) }
    at = @bytes.load_le32(Int(at) + next_field)
  }

  none
}

// Takes back a block, or any whole words of one, and merges it with its free neighbors.
pub fn Region.free(edit self, block: Block) {
  require block.size > 0, block.size % word == 0, block.at % word == 0

  var start = block.at, end = block.at + block.size
  if start > 0 and @is_edge(start - word) {
    start -= @size_at(start - 4)
    @remove_free(start, block.at - start)
  }

  if @is_edge(end) {
    size = @size_at(end)
    @remove_free(end, size)
    end += size
  }

  @add_free(start, end - start)
  @free_bytes += block.size
}

// Starts loading some lines of the cache. It's only a hint, so any address will do.
pub inline fn Region.prefetch(self, at: Int, lines: Size) {
  for line in 0..lines { @bytes.prefetch(at + line * cache_line) }
}

// Starts loading what `free` will touch for the block at start..end.
pub inline fn Region.prefetch_to_free(self, start: Int, end: Int) {
  @bytes.prefetch(start)
  @bytes.prefetch(end - 4)
  @edges.prefetch(start / stretch)
}

// Slides the blocks in use to the front, which leaves one free block. Before anything moves,
// `repoint` has to lower each address that's stored anywhere by its `shift_of`.
pub fn Region.compact(edit self, repoint: fn(edit Region)) {
  @measure_shifts()
  repoint(edit self)

  var gap = @next_free(0), end = gap
  while gap < @bytes.size {
    used = gap + @size_at(gap)
    gap = @next_free(used)
    @bytes.copy_items(used, end, gap - used)
    end += gap - used
  }

  @edges.fill(0)
  @heads.fill(no_block)
  @filled_classes.fill(0)
  @filled_groups = 0
  if @free_bytes > 0 { @add_free(end, @free_bytes) }
}

// How far the block in use at this address is about to move. It's only for use inside `compact`.
pub fn Region.shift_of(self, at: Size) -> Int {
  first = at / stretch * stretch
  var shift = Int(@free_before[at / stretch]), cursor = Int(at)
  while cursor > first {
    edges = @edges[at / stretch] & (bit((cursor - first) / word) - 1)
    if edges == 0 { break }
    end = first + edges.bit_width() * word
    shift += @size_at(end - 4)
    cursor = end - @size_at(end - 4)
  }

  shift
}

fn Region.measure_shifts(edit self) {
  var total = 0, gap = @next_free(0)
  for index in 0..@free_before.size {
    while gap < @bytes.size and gap + @size_at(gap) <= index * stretch {
      total += @size_at(gap)
      gap = @next_free(gap + @size_at(gap))
    }

    @free_before[index] = u32(total)
  }
}

// Returns the next free block's address, or the region's size. `from` mustn't be inside one.
fn Region.next_free(self, from: Size) -> Int {
  var index = from / stretch
  var edges = @edges[index] & ~(bit(from / word % 64) - 1)
  while edges == 0 {
    index += 1
    if index == @edges.size { return @bytes.size }
    edges = @edges[index]
  }

  index * stretch + edges.trailing_zeros() * word
}

// Each size below 1 KiB has a class of its own. From there on, each doubling has 64.
fn class_of(size: ByteCount) -> Int {
  words = size / word
  shift = max(u64(words).bit_width() - 7, 0)
  shift * 64 + (words >> shift)
}

fn Region.filled_class_above(self, class: Size) -> Int? {
  near = bits_above(@filled_classes[class / 64], class % 64)
  if near != 0 { return class / 64 * 64 + near.trailing_zeros() }

  groups = bits_above(@filled_groups, class / 64)
  if groups == 0 { return none }
  group = groups.trailing_zeros()
  group * 64 + @filled_classes[group].trailing_zeros()
}

// Allocates the front of a free block.
fn Region.carve(edit self, at: Size, size: Size) -> Block {
  whole = @size_at(at)
  @remove_free(at, whole)
  if whole > size { @add_free(at + size, whole - size) }
  @free_bytes -= size
  Block { at, size }
}

fn Region.add_free(edit self, at: Size, size: ByteCount) {
  @bytes.store_le32(at, u32(size))
  @bytes.store_le32(at + size - 4, u32(size))
  @set_edge(at, true)
  @set_edge(at + size - word, true)
  if size == word { return }

  class = class_of(size)
  next = replace(edit @heads[class], u32(at))
  @bytes.store_le32(at + next_field, next)
  @bytes.store_le32(at + previous_field, no_block)
  if next != no_block { @bytes.store_le32(Int(next) + previous_field, u32(at)) }
  @filled_classes[class / 64] |= bit(class % 64)
  @filled_groups |= bit(class / 64)
}

fn Region.remove_free(edit self, at: Size, size: ByteCount) {
  @set_edge(at, false)
  @set_edge(at + size - word, false)
  if size == word { return }

  next = @bytes.load_le32(at + next_field)
  previous = @bytes.load_le32(at + previous_field)
  if next != no_block { @bytes.store_le32(Int(next) + previous_field, previous) }
  if previous != no_block {
    @bytes.store_le32(Int(previous) + next_field, next)
    return
  }

  class = class_of(size)
  @heads[class] = next
  if next == no_block {
    @filled_classes[class / 64] &= ~bit(class % 64)
    if @filled_classes[class / 64] == 0 { @filled_groups &= ~bit(class / 64) }
  }
}

fn Region.size_at(self, at: Int) -> Int { @bytes.load_le32(at) }

fn Region.is_edge(self, at: Size) -> Bool { (@edges[at / stretch] & bit(at / word % 64)) != 0 }

fn Region.set_edge(edit self, at: Size, is_edge: Bool) {
  edit bits = @edges[at / stretch]
  mask = bit(at / word % 64)
  bits = if is_edge { bits | mask } else { bits & ~mask }
}

type BitIndex = Int where 0 <= it < 64

fn bit(index: BitIndex) -> u64 { u64(1) << index }

fn bits_above(bits: u64, index: BitIndex) -> u64 { bits & (~u64(1) <<% index) }

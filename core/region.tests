import random

test class_of {
  16   => 2
  1016 => 127
  1024 => 128
  1032 => 128
  1040 => 129
  2048 => 192
}

expect class_of(max_size) == class_count - 1

test "a larger size is never in a lower class" (a: ByteCount, b: ByteCount) {
  expect class_of(min(a, b)) <= class_of(max(a, b))
}

fn Region.must_allocate(edit self, size: Int) -> Block { @allocate(size) else panic("no room") }

test "a region with less than two words has nothing to give" {
  var region = Region.new(each(0, 7, 8, 15))
  expect region.allocate(16) is none
  expect region.allocate_between(16, 32) is none
}

test "neighbors merge, whichever is freed first" {
  var region = Region.new(96)
  blocks = [region.must_allocate(16), region.must_allocate(32), region.must_allocate(48)]
  expect region.free_bytes == 0
  for index in each([0, 1, 2], [2, 1, 0], [0, 2, 1]) { region.free(blocks[index]) }
  expect region.allocate(96) == Block { at: 0, size: 96 }
}

test "a single word that's left over isn't lost" {
  var region = Region.new(64)
  block = region.must_allocate(56)
  expect region.free_bytes == 8
  region.free(block)
  expect region.allocate(64) == Block { at: 0, size: 64 }
}

test "a hole is filled before a larger block is cut" {
  var region = Region.new(4096)
  hole = region.must_allocate(64)
  _ = region.must_allocate(16)
  region.free(hole)
  expect region.allocate(48) == Block { at: hole.at, size: 48 }
}

test "the full search finds a block behind a smaller one of its class" {
  var region = Region.new(4104 + 16 + 4096)
  larger = region.must_allocate(4104)
  _ = region.must_allocate(16)
  smaller = region.must_allocate(4096)
  region.free(larger)
  region.free(smaller)
  expect region.allocate_between(4112, 8000) is none
  expect region.allocate_between(4104, 8000) == larger
  expect region.allocate(4096) == smaller
}

// The plain version: the widest gap between the blocks in use, which mustn't overlap.
fn widest_gap(blocks: [Block], size: Int) -> Int {
  var widest = 0, end = 0
  for block in blocks.sorted_by(block => block.at) {
    expect block.at >= end
    widest = max(widest, block.at - end)
    end = block.at + block.size
  }

  expect end <= size
  max(widest, size - end)
}

test "blocks stay apart and untouched, and are refused only if no gap fits" (seed: u32) {
  size = 16_384
  var rng = random.new(seed), region = Region.new(size), blocks = List<Block>()
  for _ in 0..150 {
    if blocks.is_empty() or rng.chance(0.6) {
      wanted = word * (2 + rng.below(if rng.chance(0.5) { 8 } else { 400 }))
      gap = widest_gap(blocks, size)
      found = region.allocate(wanted) else region.allocate_between(wanted, wanted)
      expect (found is not none) == (gap >= wanted)
      block = found else continue
      expect block.size == wanted
      region.bytes[block.at..block.at + block.size].fill(0xee)
      blocks.push(block)
    } else {
      block = blocks.swap_remove(rng.below(blocks.size))
      expect region.bytes[block.at..block.at + block.size].all(byte => byte == 0xee)
      region.free(block)
    }

    expect region.free_bytes == size - blocks.sum(block => block.size)
  }

  for block in blocks { region.free(block) }
  expect region.allocate(size) == Block { at: 0, size: u32(size) }
}

test "compacting keeps each block's bytes, and leaves one free block" (plan: List<(u8, Bool)>) {
  sizes = plan.map(((words, _)) => word * (2 + Int(words)))
  var region = Region.new(sizes.sum()), kept = List<Block>()
  blocks = sizes.map(size => region.must_allocate(size))
  for at in 0..region.size { region.bytes[at] = u8(at % 251) }

  // A block that's kept may lose its last word, to make the smallest kind of gap.
  for index, block in blocks {
    size = if plan[index].1 { block.size - u32(index % 2 * word) } else { 0 }
    if size > 0 { kept.push(Block { at: block.at, size }) }
    if size < block.size {
      region.free(Block { at: block.at + size, size: block.size - size })
    }
  }

  contents = kept.map(block => region.bytes[block.at..block.at + block.size].list())
  region.compact((edit moving) => {
    for edit block in kept { block.at -= u32(moving.shift_of(block.at)) }
  })

  var end = 0
  for index, block in kept {
    expect block.at == end and region.bytes[end..end + block.size] == contents[index]
    end += block.size
  }

  rest = region.size - end
  if rest > word {
    expect region.allocate(rest) == Block { at: u32(end), size: u32(rest) }
  }
}

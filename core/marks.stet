// A bit for each word of the region, which says whether it's the last word of a frame.
//
// They're kept outside the region, so that no frame's contents can pass for the end of a frame.
// Marking a frame rewrites the bits of all its words, so nothing has to be cleared when one is
// popped or freed. The bits of a word that's in no frame mean nothing.

import ./region { word }

pub type Marks { groups: List<u64> }

pub fn Marks.new(region_size: Size) -> Marks {
  Marks { groups: List.filled(region_size / word / 64 + 1, u64(0)) }
}

// Whether the word with this byte in it is marked.
pub fn Marks.has(self, at: Size) -> Bool { (@groups[at / word / 64] >> (at / word % 64)) & 1 == 1 }

// Marks the last word of start..end, and none of its others.
pub inline fn Marks.mark_frame(edit self, start: u32, end: u32) {
  (first, last) = (start / word, (end - 1) / word)
  var kept = (u64(1) << (first % 64)) - 1
  for index in first / 64..last / 64 {
    @groups[index] &= kept
    kept = 0
  }

  edit group = @groups[last / 64]
  group = (group & (kept | (~u64(0) <<% (last % 64)))) | (u64(1) << (last % 64))
}

// Copies the marks of some whole words. The two runs may overlap if the copy is the lower.
pub fn Marks.copy_run(edit self, from: Size, to: Size, size: Size) {
  var done = 0
  while done < size / word {
    (source, target) = (from / word + done, to / word + done)
    count = min(size / word - done, 64 - max(source % 64, target % 64))
    @put(target, count, @groups[source / 64] >> (source % 64))
    done += count
  }
}

pub inline fn Marks.prefetch(self, at: Int) { @groups.prefetch(at / word / 64) }

// Sets the marks of some words of one group, to the lowest of these bits.
inline fn Marks.put(edit self, first: Size, count: Size, bits: u64) {
  mask = (~u64(0) >> (64 - count)) <<% (first % 64)
  edit group = @groups[first / 64]
  group = (group & ~mask) | ((bits <<% (first % 64)) & mask)
}

// A bit for each word of the region, which says whether it's the last word of a frame.
//
// They're kept outside the region, so that no frame's contents can pass for the end of a frame.
// Marking a frame rewrites the bits of all its words, so nothing has to be cleared when one is
// popped or freed. The bits of a word that's in no frame mean nothing.

import ./region { max_size, word }

pub type Marks { groups: List<u64> }

pub fn Marks.new(region_size: Size) -> Marks {
  Marks { groups: List.filled(region_size / word / 64 + 1, u64(0)) }
}

// Whether the word with this byte in it is marked.
pub fn Marks.has(self, at: Size) -> Bool {
  claim result == @is_marked(at)

  (@groups[at / word / 64] >> (at / word % 64)) & 1 == 1
}

pub spec fn Marks.is_marked(self, at: Int) -> Bool {
  opaque

  at >= 0 and has_word(@groups, at / word)
}

spec fn has_word(groups: [u64], index: Int) -> Bool {
  opaque

  0 <= index < groups.size * 64 and has_bit(groups[index / 64], index % 64)
}

// Marks the last word of start..end, and none of its others.
pub inline fn Marks.mark_frame(edit self, start: u32, end: u32) {
  claim if start < end and start % word == 0 and end % word == 0 {
    every at in 0..max_size {
      @is_marked(at) == if start <= at < end { at >= end - word } else { (old self).is_marked(at) }
    }
  }

  mark_last(edit @groups, start / word, (end - 1) / word)
}

inline fn mark_last(edit groups: [u64], first: u32, last: u32) {
  claim groups.size == old groups.size
  claim if first <= last {
    every index in 0..max_size {
      has_word(groups, index)
        == if first <= index <= last { index == last } else { has_word(old groups, index) }
    }
  }

  var kept = (u64(1) << (first % 64)) - 1
  for index in first / 64..last / 64 {
    invariant every k in 0..64 { has_bit(kept, k) == (index * 64 + k < first) }
    invariant every other in 0..max_size {
      has_word(groups, other) == (has_word(old groups, other) and not first <= other < index * 64)
    }

    groups[index] &= kept
    kept = 0
  }

  edit group = groups[last / 64]
  proof end_with_bit(group, kept, last % 64)
  group = (group & (kept | (~u64(0) <<% (last % 64)))) | (u64(1) << (last % 64))
}

// Copies the marks of some whole words. The two runs may overlap if the copy is the lower.
pub fn Marks.copy_run(edit self, from: Size, to: Size, size: Size) {
  spec is_sound = from % word == 0
    and to % word == 0
    and size % word == 0
    and (to <= from or from + size <= to)
    and max(from, to) + size <= max_size
  claim if is_sound {
    every at in 0..max_size {
      @is_marked(at) == (old self).is_marked(if to <= at < to + size { at - to + from } else { at })
    }
  }

  var done = 0
  while done < size / word {
    invariant 0 <= done <= size / word
    invariant if (to <= from or from + size <= to) and max(from, to) + size <= max_size {
      every index in 0..max_size {
        has_word(@groups, index) == has_word(
          old @groups,
          if to / word <= index < to / word + done {
            index - to / word + from / word
          } else {
            index
          },
        )
      }
    }

    (source, target) = (from / word + done, to / word + done)
    count = min(size / word - done, 64 - max(source % 64, target % 64))
    copy_in_group(edit @groups, source, target, count)
    done += count
  }
}

pub inline fn Marks.prefetch(self, at: Int) { @groups.prefetch(at / word / 64) }

// Neither run may reach into a second group.
inline fn copy_in_group(edit groups: [u64], source: Size, target: Size, count: Size) {
  proved require 0 < count <= 64 - max(source % 64, target % 64)
  claim every index in 0..max_size {
    has_word(groups, index) == has_word(
      old groups,
      if target <= index < target + count { index - target + source } else { index },
    )
  }

  bits = groups[source / 64]
  groups[target / 64] = spliced(groups[target / 64], target % 64, bits, source % 64, count)
}

inline fn spliced(group: u64, to: Size, bits: u64, from: Size, count: Size) -> u64 {
  proved require 0 < count <= 64 - max(from, to)
  claim every k in 0..64 {
    has_bit(result, k)
      == if to <= k < to + count { has_bit(bits, k - to + from) } else { has_bit(group, k) }
  } by bits

  mask = (~u64(0) >> (64 - count)) <<% to
  (group & ~mask) | (((bits >> from) <<% to) & mask)
}

proof fn end_with_bit(group: u64, kept: u64, last: Size) {
  require last < 64
  claim every k in 0..64 {
    has_bit((group & (kept | (~u64(0) <<% last))) | (u64(1) << last), k)
      == (k == last or (has_bit(group, k) and (k > last or has_bit(kept, k))))
  }
}

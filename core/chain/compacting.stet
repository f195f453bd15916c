// A chain's share in compacting the region. The Region moves the bytes, so that's just its links.

part of chain

// Points the links at where `Region.compact` is about to put the segments.
pub fn Chain.repoint(edit self, edit memory: Region) {
  require not @has_spare()
  claim @room() == (old self).room() and @depth() == (old self).depth() and @spare == old @spare
  claim if (old self).is_valid(old memory) and (old memory).is_measured() {
    @is_repointed(old @layout, memory) and (old self).is_repointed_from(0, old memory, memory)
  }

  spec is_sound = @is_valid(memory) and memory.is_measured()
  spec var level = @layout.count() - 1
  proof @look_at(level, memory)
  proof @look_at(level + 1, memory)
  proof if is_sound { @holding(memory).follows_itself() }
  @layout = proof_only(@layout.slid(memory.gaps))
  if @current.start == no_segment { return }

  var above = @current
  @current = above.shifted(memory)
  while above.base > 0 {
    invariant if is_sound {
      0 <= level < (old @layout).count()
        and above.is_at(old @layout, level)
        and (old self).is_repointed_from(level + 1, old memory, memory)
    }

    spec before = memory
    proof { (old self).look_at(level, old memory) }
    segment = above.below(memory)
    prove if is_sound { level > 0 and segment.is_at(old @layout, level - 1) }
    shifted = segment.shifted(memory)
    prove if is_sound { shifted.is_at(@layout, level - 1) }
    var shortcut = Header.load_before(above.start, memory).shortcut
    proof { (old self).look_at(level - 1, old memory) }
    proof {
      (old self).look_at((old @layout).shortcut(level), old memory)
    }

    if segment.base > 0 { shortcut -= u32(memory.shift_of(shortcut - header_size)) }
    prove if is_sound and level > 1 { shortcut == @layout.run(@layout.shortcut(level)).start }
    Header.of(shifted, shortcut).store_before(above.start, edit memory)
    proof if is_sound {
      survives_write(old @layout, level, above.start - header_size, above.start, before, memory)
      (old self).holding(memory)
        .follows_through((old self).holding(before), (old self).holding(old memory))
    }

    above = segment
    spec level -= 1
  }

  proof { (old self).look_at(level, old memory) }
}

fn Segment.shifted(self, memory: Region) -> Segment {
  spec run = Run { start: @start, end: @end }
  claim result.base == @base
    and result.top - result.start == @top - @start
    and result.end - result.start == @end - @start
  claim if memory.is_valid() and memory.is_measured() and run.is_in_use(memory.gaps) {
    result.start == run.slid(memory.gaps).start
  }

  shift = u32(memory.shift_of(@header_at()))
  Segment { start: @start - shift, top: @top - shift, end: @end - shift, base: @base }
}

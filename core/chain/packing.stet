// Frees a chain's unused room.

part of chain

// Gives up all unused room, and keeps every frame at its offset. The frames move to one exact-sized
// block if the region has one, and otherwise each segment is cut down where it lies, so packing
// works in a full region. Either way the result is an ordinary chain, with nothing to unpack.
pub fn Chain.pack(edit self, edit memory: Region) {
  require not @has_spare()
  claim @spare == old @spare
  claim if (old self).is_valid(old memory) { @keeps(memory, old self, old memory) and @is_tight() }

  spec is_sound = @is_valid(memory)
  proof @look_at(@layout.count(), memory)
  proof @look_at(@layout.count() - 1, memory)
  proof if is_sound { @holding(memory).follows_itself() }

  // A stack that's empty, or is one exact block already, has nothing to gain.
  if @current.base == 0 and @current.top == @current.end { return }

  if memory.allocate(header_size + @depth()) is some(block) {
    spec runs = with_run(@layout.runs, @layout.runs.size, Run.of(block))
    spec before = Holding { runs, memory }
    proof if is_sound {
      @holding(old memory).allocate(block, memory)
      @survives(old memory, memory)
    }

    @pack_into(edit memory, block)
    proof if is_sound {
      @holding(memory).follows_through(before, (old self).holding(old memory))
    }
  } else {
    @trim(edit memory)
  }
}

pub inline fn Chain.prefetch_to_pack(self, memory: Region) {
  memory.prefetch(@current.header_at(), 7)
  memory.marks.prefetch(@current.start)
  memory.prefetch_to_free(@current.header_at(), @current.end)
}

// Moves every frame to a block that they fill exactly, and frees their segments.
fn Chain.pack_into(edit self, edit memory: Region, block: Block) {
  claim if (old self).can_pack_into(Run.of(block), old memory) {
    @is_valid(memory)
      and @is_tight()
      and @layout.runs.size == 1
      and @contents(memory) == (old self).contents(old memory)
      and @holding(memory).follows(Holding {
        runs: with_run(old @layout.runs, old @layout.runs.size, Run.of(block)),
        memory: old memory,
      })
  }

  spec run = Run.of(block)
  spec is_sound = @can_pack_into(run, memory)
  spec var runs = with_run(@layout.runs, @layout.count(), run)
  var source = replace(edit @current, Segment {})
  @enter(edit memory, Span.of(block), no_segment)
  @current.top = @current.end
  proof if is_sound { (old self).starts_moving(run, old memory, memory) }
  while source.start != no_segment {
    invariant if is_sound {
      (old self).is_moved_from(runs.size - 1, run, runs, old memory, memory)
        and source.is_at(old @layout, runs.size - 2)
    }

    spec level = runs.size - 2
    spec earlier = memory
    proof { (old self).look_at(level, old memory) }
    prove if is_sound {
      level >= 0
        and runs[level].is_apart(runs[level + 1])
        and runs[level].is_kept(old memory, memory)
        and (old @layout).base(level + 1) <= (old @layout).depth()
    }

    memory.copy_words(source.start, Int(@current.start) + source.base, source.used())
    spec copied = memory
    proof if is_sound {
      prove (old self).is_copied(level, run, earlier, copied)
      Holding { runs, memory: earlier }.write(
        level + 1,
        run.start + source.base,
        run.start + source.base + source.used(),
        memory,
      )
      prove runs[level].is_kept(earlier, memory)
      header_survives(memory, runs[level].header_at(), old memory, runs[level].header_at())
    }

    emptied = source.block()
    source = source.below(memory)
    prove if is_sound { memory.is_used(emptied.at, emptied.at + emptied.size) }
    memory.free(emptied)
    proof if is_sound {
      (old self).moves_further(level, run, runs, old memory, earlier, copied, emptied, memory)
    }

    spec runs = if level >= 0 { runs.without(level) } else { runs }
  }

  proof { (old self).look_at(runs.size - 2, old memory) }
  proof if is_sound { (old self).has_moved(run, runs, old memory, memory) }
  @layout = proof_only(@layout.in_run(run))
}

// Cuts each segment down to its frames, where it lies.
fn Chain.trim(edit self, edit memory: Region) {
  claim if (old self).is_valid(old memory) and old @layout.runs.size == (old @layout).count() > 0 {
    @keeps(memory, old self, old memory) and @is_tight()
  }

  spec is_sound = @is_valid(memory) and @layout.runs.size == @layout.count() > 0
  spec var level = @layout.count() - 1
  @trim_top(edit memory)

  var above = @current
  while above.base > 0 {
    invariant if is_sound {
      @keeps(memory, old self, old memory)
        and 0 <= level < @layout.count()
        and @layout.runs.size == @layout.count()
        and above.is_at(@layout, level)
        and @layout.is_tight_from(level)
    }

    spec before = @holding(memory)
    proof @look_at(level, memory)
    above = @trim_below(above, proof_only(Level { value: level }), edit memory)
    proof if is_sound {
      @holding(memory).follows_through(before, (old self).holding(old memory))
    }

    spec level -= 1
  }

  proof @look_at(level, memory)
}

// Frees the top segment's unused room.
pub inline fn Chain.trim_top(edit self, edit memory: Region) {
  claim @spare == old @spare
  claim if (old self).is_valid(old memory) and (old @layout).count() > 0 {
    @keeps(memory, old self, old memory)
      and @layout == (old @layout).trimmed((old @layout).count() - 1)
  }

  spec is_sound = @is_valid(memory) and @layout.count() > 0
  spec level = @layout.count() - 1
  proof @look_at(level, memory)
  @current.trim(edit memory)
  proof if is_sound { survives_trim(@layout, level, old memory, memory) }
  @layout = proof_only(@layout.trimmed(level))
  prove if is_sound { @layout.has_headers(memory.bytes) }
}

// Trims the segment below this one, and returns it.
inline fn Chain.trim_below(
  edit self,
  above: Segment,
  level: ProofOnly<Level>,
  edit memory: Region,
) -> Segment {
  claim if (old self).is_valid(old memory)
      and 0 < level.value < (old @layout).count() == old @layout.runs.size
      and above.is_at(old @layout, level.value) {
    @keeps(memory, old self, old memory)
      and @layout == (old @layout).trimmed(level.value - 1)
      and result.is_at(@layout, level.value - 1)
  }

  spec is_sound = @is_valid(memory)
    and 0 < level.value < @layout.count() == @layout.runs.size
    and above.is_at(@layout, level.value)
  proof @look_at(level.value, memory)
  proof @look_at(level.value - 1, memory)
  header = Header.load_before(above.start, memory)
  var segment = header.segment_up_to(above.base)
  segment.trim(edit memory)
  proof if is_sound { survives_trim(@layout, level.value - 1, old memory, memory) }
  @layout = proof_only(@layout.trimmed(level.value - 1))
  spec trimmed = memory
  Header { ..header, end: segment.end }.store_before(above.start, edit memory)
  proof if is_sound {
    survives_write(@layout, level.value, above.start - header_size, above.start, trimmed, memory)
    @holding(memory).follows_through(@holding(trimmed), (old self).holding(old memory))
    prove every other in 0..@layout.runs.size {
      @layout.has_header(other, memory.bytes, @layout.runs[other].header_at())
    } by {
      (old self).look_at(other, old memory)
    }
  }

  segment
}

fn Segment.trim(edit self, edit memory: Region) {
  if @top < @end { memory.free(Block { at: @top, size: @end - @top }) }
  @end = @top
}

// Enters, adds and frees a chain's spares, which are in a list with the nearest first.

part of chain

pub fn Chain.has_spare(self) -> Bool { @spare.exists() }

// Crosses into the nearest spare, which links to `next`. The caller has to push a frame next.
pub fn Chain.enter_spare(edit self, edit memory: Region, next: Span) {
  require @has_spare()
  spec span = old @spare
  claim memory.free_bytes == old memory.free_bytes
  claim @spare == next and @current.start == @current.top == span.start and @current.end == span.end
  claim @depth() == (old self).depth()
  claim if (old self).is_valid(old memory)
      and next.run() == (old @layout).run((old @layout).count() + 1) {
    @is_entered(memory)
      and @holding(memory).follows((old self).holding(old memory))
      and @layout == Layout {
        ..old @layout,
        bases: old @layout.bases + [(old @layout).depth()],
        shortcuts: @layout.shortcuts,
      }
      and differ_only_in(memory.bytes, old memory.bytes, span.run().header_at(), span.start)
      and @contents(memory) == (old self).contents(old memory)
  }

  spec is_sound = @is_valid(memory) and next.run() == @layout.run(@layout.count() + 1)
  spec level = @layout.count()
  (shortcut, lower) = @next_shortcut(memory)
  spare = replace(edit @spare, next)
  @enter(edit memory, spare, shortcut)
  @layout = proof_only(@layout.entered(lower.value))
  proof if is_sound {
    survives_write(old @layout, level, spare.run().header_at(), spare.start, old memory, memory)
    prove are_rising(@layout.bases)
    prove @layout.is_ordered()
    prove every other in 0..@layout.runs.size {
      @layout.has_header(other, memory.bytes, @layout.runs[other].header_at())
    } by {
      (old self).look_at(other, old memory)
    }

    prove @layout.has_headers(memory.bytes)
  }
}

fn Chain.enter(edit self, edit memory: Region, span: Span, shortcut: u32) {
  Header.of(@current, shortcut).store_before(span.start, edit memory)
  @current = Segment { start: span.start, top: span.start, end: span.end, base: u32(@depth()) }
}

inline fn Chain.add_nearest_spare(edit self, spare: Span, edit memory: Region) {
  @add_spare(0, Span {}, spare, @spare, edit memory)
}

// The chain has to have a spare.
pub inline fn Chain.free_nearest_spare(edit self, edit memory: Region) {
  _ = @free_spare(0, Span {}, @spare, edit memory)
}

// Returns how many there were.
pub fn Chain.free_spares(edit self, edit memory: Region) -> Int {
  claim @spare == Span {} and @current == old @current
  claim result >= 0 and (result == 0) == not (old self).has_spare()
  claim if (old self).is_valid(old memory) {
    @keeps(memory, old self, old memory)
      and @layout.runs.size == @layout.count()
      and if (old self).is_tight() { @is_tight() }
  }

  spec is_sound = @is_valid(memory)
  proof if is_sound { @holding(memory).follows_itself() }
  var count = 0
  while @has_spare() {
    invariant if count == 0 { identical(self, old self) } else { (old self).has_spare() }
    invariant if is_sound { @keeps(memory, old self, old memory) }

    spec before = @holding(memory)
    @spare.next(memory).prefetch_to_free(memory)
    @free_nearest_spare(edit memory)
    proof if is_sound {
      @holding(memory).follows_through(before, (old self).holding(old memory))
    }

    count += 1
  }

  proof @look_at(@layout.count(), memory)
  @spare = Span {}
  count
}

// Links in a spare, after this many others. Unless there are none, the last of those is `previous`.
pub inline fn Chain.add_spare(
  edit self,
  position: Size,
  previous: Span,
  spare: Span,
  next: Span,
  edit memory: Region,
) {
  spec runs = with_run(old @layout.runs, (old @layout).count() + position, spare.run())
  claim @current == old @current and @spare == (if position == 0 { spare } else { old @spare })
  claim spare.links_to(next, memory) and memory.free_bytes == old memory.free_bytes
  claim if (old self).can_add_spare(position, previous, spare, next, old memory) {
    @is_valid(memory)
      and @layout == (old @layout).with_runs(runs)
      and @holding(memory).follows(@holding(old memory))
      and keep_their_room(runs, runs.size, memory.bytes, old memory.bytes)
      and @contents(memory) == (old self).contents(old memory)
  }

  spec is_sound = @can_add_spare(position, previous, spare, next, memory)
  spec level = @layout.count() + position
  proof if is_sound { @holding(memory).can_add(level, spare.run()) }
  @layout = proof_only(@layout.with_runs(with_run(@layout.runs, level, spare.run())))
  prove if is_sound { @layout.is_ordered() }
  @link(position, previous, spare, edit memory)
  spec linked = memory
  spare.set_next(edit memory, next)
  proof if is_sound {
    survives_write(@layout, level, spare.run().header_at(), spare.start, linked, memory)
    @holding(memory).follows_through(@holding(linked), @holding(old memory))
    prove every other in 0..@layout.runs.size {
      @layout.has_header(other, memory.bytes, @layout.runs[other].header_at())
    } by {
      (old self).look_at(if other < level { other } else { other - 1 }, old memory)
    }
  }
}

// Frees the spare that has this many before it, and returns the one after it.
pub inline fn Chain.free_spare(
  edit self,
  position: Size,
  previous: Span,
  spare: Span,
  edit memory: Region,
) -> Span {
  spec level = (old @layout).count() + position
  claim @current == old @current and @spare == (if position == 0 { result } else { old @spare })
  claim if (old self).is_valid(old memory)
      and (old self).has_spare_at(position, previous, spare)
      and spare.exists() {
    @keeps(memory, old self, old memory)
      and @layout == (old @layout).without_run(level)
      and result.run() == @layout.run(level)
      and keep_their_room(@layout.runs, @layout.runs.size, memory.bytes, old memory.bytes)
  }

  spec is_sound = @is_valid(memory) and @has_spare_at(position, previous, spare) and spare.exists()
  spec freed = @layout.count() + position
  proof @look_at(freed, memory)
  next = spare.next(memory)
  block = spare.block()
  memory.free(block)
  proof if is_sound {
    @holding(old memory).free(freed, block, memory)
    @layout.survives(freed, spare.run().header_at(), spare.end, old memory, memory)
    @layout.can_drop_spare(freed)
  }

  @layout = proof_only(@layout.without_run(freed))
  spec unlinked = memory
  prove if is_sound {
    @layout.is_ordered()
      and keep_their_room(@layout.runs, @layout.runs.size, memory.bytes, old memory.bytes)
  }

  @link(position, previous, next, edit memory)
  proof if is_sound {
    @holding(memory).follows_through(@holding(unlinked), (old self).holding(old memory))
    prove every other in 0..@layout.runs.size {
      @layout.has_header(other, memory.bytes, @layout.runs[other].header_at())
    } by {
      (old self).look_at(if other < freed { other } else { other + 1 }, old memory)
    }

    // Without these, the search is too long for an importer's plain `stet prove`.
    prove @layout.has_headers(memory.bytes)
    prove @layout.is_stored(memory)
    prove @has_layout()
  }

  next
}

inline fn Chain.link(edit self, position: Size, previous: Span, spare: Span, edit memory: Region) {
  spec level = if position == 0 { -1 } else { (old @layout).count() + position - 1 }
  claim @spare == (if position == 0 { spare } else { old @spare })
  claim if (old self).holding(old memory).is_valid()
      and (old @layout).is_ordered()
      and have_trailers(old @layout.frames, old memory)
      and (position == 0
        or (level < old @layout.runs.size and previous.run() == (old @layout).run(level))) {
    @holding(memory).follows(@holding(old memory))
      and have_trailers(@layout.frames, memory)
      and @contents(memory) == @contents(old memory)
      and keeps_headers(@layout.runs, level, memory.bytes, old memory.bytes)
      and keep_their_room(@layout.runs, @layout.runs.size, memory.bytes, old memory.bytes)
      and (position == 0 or previous.links_to(spare, memory))
  }

  spec is_sound =
    @holding(memory).is_valid() and @layout.is_ordered() and have_trailers(@layout.frames, memory)
  if position == 0 {
    @spare = spare
  } else {
    previous.set_next(edit memory, spare)
    spec linked = @layout.count() + position - 1
    proof if is_sound and linked < @layout.runs.size and previous.run() == @layout.run(linked) {
      survives_write(
        @layout,
        linked,
        previous.run().header_at(),
        previous.start,
        old memory,
        memory,
      )
    }
  }
}

// A walk down one task's frames: first those in the window, if it has that, and then its Chain's.

import ./chain { Chain, Frame, FrameCount, Segment, names }
import ./proofs/layout { Content, Spot }
import ./region { Region }
import ./window { Count, Window }

// A frame that a walk has come to.
pub data Visit { frame: Frame, bytes: [u8] }

pub type Walk {
  window: read Window,
  memory: read Region,
  in_window: Count,  // How many of the window's frames are left.
  segment: Segment,  // Its top is the end of the newest frame that's left in the Chain.
  stack: ProofOnly<Chain>,
  in_chain: ProofOnly<FrameCount>,
}

// How many frames are still to come.
pub spec fn Walk.left(self) -> Int { @in_chain.value + @in_window }

// The walk is partway down this Chain, or the frames that this window adds to it. As a method, this
// would make those types a part of the package's interface.
pub spec fn is_on(walk: Walk, stack: Chain, window: Window, memory: Region) -> Bool {
  identical(walk.stack, stack)
    and identical(walk.window, window)
    and identical(walk.memory, memory)
    and walk.is_valid()
}

spec fn Walk.is_valid(self) -> Bool {
  @stack.is_valid(@memory)
    and @segment.ends_with(@stack.layout, @in_chain.value)
    and (@in_window == 0 or @in_chain.value == @stack.layout.frames.size)
    and @left() <= @window.frames(@stack.layout).size
}

pub spec fn Visit.shows(self, content: Content) -> Bool {
  @frame.offset == content.offset and @frame.size == content.bytes.size and @bytes == content.bytes
}

pub fn start(owner: u64, stack: Chain, window: Window, memory: Region) -> Walk {
  claim if stack.is_valid(memory) { is_on(result, stack, window, memory) }
  claim result.left() == stack.layout.frames.size + window.count_for(owner)

  Walk {
    window,
    memory,
    in_window: window.count_for(owner),
    segment: stack.current,
    stack: proof_only(stack),
    in_chain: proof_only(FrameCount { value: stack.layout.frames.size }),
  }
}

pub Walk is Iterator {
  fn next(edit self) -> Visit? {
    claim never allocates
    claim if (old self).is_valid() {
      is_on(self, old @stack, old @window, old @memory)
        and (result is none) == ((old self).left() == 0)
        and @left() == max((old self).left() - 1, 0)
        and if result is some(visit) { visit.shows(@window.contents(@stack, @memory)[@left()]) }
    }

    (frame, at) = if @in_window > 0 {
      @in_window -= 1
      @window.frame_and_place(@in_window + 1)
    } else {
      found = try @segment.step_down(@memory, @stack, @in_chain)
      @in_chain = proof_only(FrameCount { value: @in_chain.value - 1 })
      found
    }

    proof if (old self).is_valid() {
      spot = @window.frames(@stack.layout)[@left()]
      unfold spot.content(@memory.bytes)
    }

    Visit { frame, bytes: @memory.bytes[at..Int(at) + frame.size] }
  }
}

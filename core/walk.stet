// A walk down one task's frames: first those in the window, if it has that, and then its Chain's.

import ./chain { Chain, Frame, Segment }
import ./region { Region }
import ./window { Count, Window }

// A frame that a walk has come to.
pub data Visit { frame: Frame, bytes: [u8] }

pub type Walk {
  window: read Window,
  memory: read Region,
  in_window: Count,  // How many of the window's frames are left.
  segment: Segment,  // Its top is the end of the newest frame that's left in the Chain.
}

pub fn start(owner: u64, stack: Chain, window: Window, memory: Region) -> Walk {
  Walk { window, memory, in_window: window.count_for(owner), segment: stack.current }
}

pub Walk is Iterator {
  fn next(edit self) -> Visit? {
    claim never allocates

    (frame, at) = if @in_window > 0 {
      @in_window -= 1
      @window.frame_and_place(@in_window + 1)
    } else {
      try @segment.step_down(@memory)
    }

    Visit { frame, bytes: @memory.bytes[at..Int(at) + frame.size] }
  }
}

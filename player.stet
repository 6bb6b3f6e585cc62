// Runs a graph on the caller's thread.

import ./patch { Patch }
import ./plan { Plan }
import ./signal { Sample }
import ./strip { Processor, Strip }

// Renders with no other threads, as for a mixdown.
pub unique type Player<P: Owned> { plan: Plan<P>, hand: Strip<P> }

pub fn Player.new<P: Processor>(edit patch: Patch<P>) -> Player<P> uses nothing {
  Player { plan: patch.compile(), hand: Strip {} }
}

// Renders one block. The sizes have to fit the patch's format.
pub fn Player.render<P: Processor>(edit self, frames: Size, input: [Sample], edit output: [Sample])
    uses nothing {
  require @plan.format.fits(frames, input, output)

  claim never allocates
  claim never frees

  @plan.begin_block(frames, input)
  while @plan.lend_strip(edit @hand) is some(strip) {
    @hand.run(frames)
    @plan.return_strip(strip, edit @hand)
  }

  @plan.read_output(edit output)
}

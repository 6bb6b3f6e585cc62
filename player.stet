// Runs a graph on the caller's thread.

import ./patch { Patch }
import ./plan { Plan, Retired }
import ./signal { Sample }
import ./processor { Processor }
import ./strip { Strip }

// Renders with no other threads, as for a mixdown.
pub unique type Player<P: Owned> { plan: Plan<P>, hand: Strip<P> }

// Commits a new patch as its first version.
pub fn Player.new<P: Processor>(edit patch: Patch<P>) -> Player<P> uses nothing {
  require patch.version == 0

  Player { plan: patch.compile(), hand: Strip {} }
}

// How many frames late the output is.
pub fn Player.latency(self) -> Size uses nothing { @plan.latency }

// Switches to the current state of the patch that this player was made from. Returns the processors
// that have been removed since the last commit.
pub fn Player.commit(edit self, edit patch: Patch<P>) -> List<Retired<P>> uses nothing {
  require patch.version == @plan.version

  var other = patch.compile()
  @plan.adopt(edit other)
  other.retire()
}

// Returns the processors that are still playing.
pub fn Player.finish(take self) -> List<Retired<P>> uses nothing { (take @plan).retire() }

// Renders one block. The sizes have to fit the patch's format.
pub fn Player.render<P: Processor>(edit self, frames: Size, input: [Sample], edit output: [Sample])
    uses nothing {
  require @plan.format.fits(frames, input, output)

  claim never allocates
  claim never frees

  @plan.begin_block(frames, input)
  while @plan.lend_strip(edit @hand) is some(strip) {
    @hand.run(frames)
    @plan.return_strip(strip, edit @hand)
  }

  @plan.read_output(edit output)
}

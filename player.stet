// Runs a graph on the caller's thread.

import ./knobs { Setting }
import ./patch { Likeness, Patch }
import ./plan { Berth, Plan, Retired }
import ./tile { Sample }
import ./processor { Processor }
import ./bank { Workbench }

// Renders with no other threads, as for a mixdown.
pub unique type Player<P: Owned> {
  plan: Plan<P>,
  own_patch: Likeness,
  hand: Berth<P> = none,
  bench: Box<Workbench>,
}
  claim @is_whole() and @own_patch.banks == @plan.layout.banks
  claim @plan.reports_its_layout()

internal spec fn Player.holds(self, number: Size, processor: P) -> Bool {
  @plan.holds(number, processor)
}

// Whether it has that processor if it was given it, changed only by the setting.
internal spec fn Player.has_as_set<P: Processor>(
  self,
  number: Size,
  processor: P,
  setting: Setting?,
  is_given: Bool,
) -> Bool {
  @plan.has_as_set(number, processor, setting, is_given)
}

// Whether it's playing that patch's last commit.
internal spec fn Player.follows(self, patch: Patch<P>) -> Bool {
  @plan.layout == patch.last_layout()
}

spec fn Player.is_whole(self) -> Bool { @plan.is_whole() and @plan.is_wired() and @hand is none }

// Commits a new patch as its first version.
pub fn Player.new<P: Processor>(edit patch: Patch<P>) -> Player<P> uses nothing {
  require patch.version == 0

  claim result.follows(patch)
  claim every number: Size {
    every processor: P {
      is_given = (old patch).holds(number, processor)
      result.has_as_set(number, processor, (old patch).setting_of(number), is_given)
    }
  }

  var first = patch.compile()
  first.make_settings()
  Player { plan: first, own_patch: patch.likeness(), bench: Box.of(Workbench {}) }
}

// How many frames late the slowest output is.
pub fn Player.latency(self) -> Size uses nothing { @plan.latency }

// How many frames late that output channel is, from the last commit on.
pub fn Player.output_latency(self, channel: Size) -> Size uses nothing {
  claim @plan.layout.output_latencies.get(channel) == result
  claim never allocates
  claim never frees

  @plan.output_latencies[channel]
}

// Switches to the current state of the patch that this player was made from. Returns the processors
// that have been removed since the last commit. It panics if it can tell that the patch isn't its
// own.
pub fn Player.commit<P: Processor>(edit self, edit patch: Patch<P>) -> List<Retired<P>>
    uses nothing {
  claim @follows(patch) and plan.are_different(result)
  claim @plan.has_delays_of(old @plan)
  claim every number: Size {
    every processor: P {
      was_playing = (old self).holds(number, processor)
      is_given = (was_playing and patch.has(number)) or (old patch).holds(number, processor)
      @has_as_set(number, processor, (old patch).setting_of(number), is_given)
        and plan.includes(result, number, processor) == (was_playing and not patch.has(number))
    }
  }

  if patch.likeness() != @own_patch {
    panic("a player can only commit the patch that it was made from")
  }

  var other = patch.compile()
  prove other.is_next_after(@plan.layout) and other.is_wired_after(@plan.layout)
  @plan.adopt(edit other)
  @plan.make_settings()
  @own_patch = patch.likeness()
  other.retire()
}

// Returns the processors that are still playing.
pub fn Player.finish(take self) -> List<Retired<P>> uses nothing {
  claim plan.are_different(result)
  claim every number: Size {
    every processor: P {
      plan.includes(result, number, processor) == @holds(number, processor)
    }
  }

  var last = take @plan
  last.retire()
}

// Renders one block. The sizes have to fit the patch's format.
pub fn Player.render<P: Processor>(edit self, frames: Size, input: [Sample], edit output: [Sample])
    uses nothing {
  require @plan.format.fits(frames, input, output)

  claim @plan.version == old @plan.version and @plan.layout == old @plan.layout
  claim never allocates
  claim never frees

  @plan.begin_block(frames, input)
  for turn in 0..@plan.unfinished {
    invariant @is_whole()

    number = if turn < @plan.front_banks {
      turn
    } else {
      @plan.take_light() else @plan.take_heavy() else panic("a graph has no loops")
    }

    @plan.exchange(number, edit @hand)
    plan.bank_in(edit @hand).run(frames, input, edit @bench.value)
    @plan.return_bank(number, edit @hand)
  }

  @plan.read_output(edit output)
}

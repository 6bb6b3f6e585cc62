// A processor for tests, whose output and state show any slip in what it was fed.

import ./tile { Sample }
import ./plain_effects { PlainEffect }
import ./processor { Processor }

// Its output is its input, `pipe.size` frames late, plus a hash of all that it has heard if it's
// noisy. One that stands in for a stock effect puts it through `effect` too. It adds `padding`
// to the latency that it reports, which is a cheap way to hold the other wires back.
pub data Probe {
  pipe: List<Sample>,
  is_noisy: Bool,
  hash: Sample = 1,
  blocks: Int = 0,
  effect: PlainEffect? = none,
  padding: Size = 0,
  says_it_is_heavy: Bool = false,
}

pub fn Probe.clean(latency: Size) -> Probe {
  Probe { pipe: List.filled(latency, 0), is_noisy: false }
}

pub fn Probe.noisy(latency: Size) -> Probe { Probe { ..Probe.clean(latency), is_noisy: true } }

pub Probe is Processor {
  fn latency(self) -> Size {
    @pipe.size + @padding + (@effect.map(effect => effect.latency()) else 0)
  }

  fn is_heavy(self) -> Bool { @says_it_is_heavy }

  fn process(edit self, edit samples: [Sample]) {
    @blocks += 1
    if edit @effect is some(effect) { effect.process(edit samples) }
    for edit sample in samples {
      @hash = (@hash *% 1_000_003) +% sample +% 7
      for edit held in @pipe { swap(edit held, edit sample) }
      if @is_noisy { sample = sample +% (@hash >> 2) }
    }
  }
}

// A few stock processors. To use them beside your own, make Effect a case of your own variant.

pub module

import ./signal { Sample, clip }
import ./strip { Processor }

// Levels are fixed-point numbers, in which this stands for 1.
pub const unity = 1 << 16

pub type Fraction = Int where 0 <= it <= unity

pub type Effect = gain(i32) | low_pass(LowPass) | echo(Echo) | limiter(Limiter)

// Multiplies by `level / unity`, and clips. A negative level inverts the signal.
pub fn gain(level: i32) -> Effect uses nothing { :gain(level) }

// A one-pole filter. At each frame, the output moves this fraction of the way to the input.
pub fn low_pass(speed: Fraction) -> Effect uses nothing { :low_pass(LowPass { speed }) }

// Adds the output from `frames` ago, times `feedback`. The direct sound isn't late, so an echo has
// no latency.
pub fn echo(frames: Size, feedback: Fraction) -> Effect uses nothing {
  require frames > 0

  :echo(Echo { feedback, past: Ring.new(frames) })
}

// Keeps every sample within `ceiling` of 0, by turning down before a peak. Its latency is
// `lookahead`.
pub fn limiter(ceiling: Sample, lookahead: Size) -> Effect uses nothing {
  require ceiling >= 0, lookahead > 0

  :limiter(Limiter { ceiling, waiting: Ring.new(lookahead) })
}

pub Effect is Processor {
  fn latency(self) -> Size uses nothing {
    match self {
      :gain(_) | :low_pass(_) | :echo(_) => 0
      :limiter(state) => state.waiting.samples.size
    }
  }

  fn process(edit self, edit samples: [Sample]) uses nothing {
    match edit self {
      :gain(level) => amplify(edit samples, level)
      :low_pass(state) => state.process(edit samples)
      :echo(state) => state.process(edit samples)
      :limiter(state) => state.process(edit samples)
    }
  }
}

// This rounds toward 0, so that echoes die away to silence.
inline fn scale(sample: Sample, level: Int) -> Int { Int(sample) * level / unity }

simd fn amplify(edit samples: [Sample], level: i32) {
  for edit sample in samples { sample = clip(scale(sample, level)) }
}

// `output` is scaled up by `unity`, so that a slow filter doesn't stall on rounding.
pub type LowPass { speed: Fraction, output: Int = 0 }

fn LowPass.process(edit self, edit samples: [Sample]) {
  var output = @output
  for edit sample in samples {
    output += (Int(sample) - (output >> 16)) * @speed
    sample = Sample(output >> 16)
  }

  @output = output
}

type Ring { samples: List<Sample>, at: Size = 0 } where at < samples.size

fn Ring.new(frames: Size) -> Ring { Ring { samples: signal.silence(frames) } }
inline fn Ring.oldest(self) -> Sample { @samples[@at] }

inline fn Ring.replace_oldest(edit self, sample: Sample) {
  @samples[@at] = sample
  @at = if @at + 1 == @samples.size { 0 } else { @at + 1 }
}

pub type Echo { feedback: Fraction, past: Ring }

fn Echo.process(edit self, edit samples: [Sample]) {
  for edit sample in samples {
    sample = clip(Int(sample) + scale(@past.oldest(), @feedback))
    @past.replace_oldest(sample)
  }
}

pub type Limiter {
  ceiling: Sample,
  waiting: Ring,
  level: Fraction = unity,
  // The highest levels that are safe for this lap of the ring and for the last. Between them, those
  // laps have every sample that's waiting.
  safe_this_lap: Fraction = unity,
  safe_last_lap: Fraction = unity,
}

// How much a limiter's level recovers in a frame. From half, it takes 85 ms at 48 kHz.
const release_step = 8

fn Limiter.process(edit self, edit samples: [Sample]) {
  // This reaches any level by the time that the sample which needs it comes out.
  attack_step = unity.ceil_div(@waiting.samples.size)

  for edit sample in samples {
    peak = Int(sample).abs()
    if peak * @safe_this_lap > Int(@ceiling) * unity {
      @safe_this_lap = Int(@ceiling) * unity / peak
    }

    target = min(@safe_this_lap, @safe_last_lap)
    @level = max(@level - attack_step, min(@level + release_step, target))

    delayed = @waiting.oldest()
    @waiting.replace_oldest(sample)
    sample = Sample(scale(delayed, @level))
    if @waiting.at == 0 { (@safe_last_lap, @safe_this_lap) = (@safe_this_lap, unity) }
  }
}

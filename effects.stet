// A few stock processors. To use them beside your own, make Effect a case of your own variant, and
// give that a `lend_stock_effect`.

pub module

part limiter, side_by_side, specs/limiter, specs/lanes, proofs/ceiling, proofs/lanes

import cpu/simd512
import ./lent_effects
import ./ring { Ring }
import ./scaling { Cut, Factor, scale, scaled, turn_down, turn_row_down }
import ./processor { Processor }
import ./knobs { Knob, Setting }
import ./tile {
  StripIndex, Count, Row, Sample, Tile, Tiles, clip, clipped, max_strips, put_row, row_at, row_size,
  tile_size,
}

// Levels are fixed-point numbers, in which this stands for 1.
pub const unity = scaling.unity

pub type Fraction = Int where 0 <= it <= unity

pub type Effect = gain(i32) | low_pass(LowPass) | echo(Echo) | limiter(Limiter)

// Multiplies by `level / unity`, and clips. A negative level inverts the signal.
pub fn gain(level: i32) -> Effect uses nothing { :gain(level) }

// A one-pole filter. At each frame, the output moves this fraction of the way to the input.
pub fn low_pass(speed: Fraction) -> Effect uses nothing { :low_pass(LowPass { speed: i32(speed) }) }

// Adds the output from `frames` ago, times `feedback`. The direct sound isn't late, so an echo has
// no latency.
pub fn echo(frames: Size, feedback: Fraction) -> Effect uses nothing {
  require frames > 0

  :echo(Echo { feedback: i32(feedback), past: tile.silence(frames + tile_size) })
}

// Keeps every sample within `ceiling` of 0, by turning down before a peak. Its latency is
// `lookahead`.
pub fn limiter(ceiling: Sample, lookahead: Size) -> Effect uses nothing {
  require ceiling >= 0, lookahead > 0

  claim result.keeps_within(ceiling)

  :limiter(Limiter.new(ceiling, lookahead))
}

// Whether it's a limiter that's in a state to keep to that ceiling.
pub spec fn Effect.keeps_within(self, ceiling: Sample) -> Bool {
  self is :limiter(state) and state.ceiling == ceiling and state.is_ready()
}

pub Effect is Processor {
  fn latency(self) -> Size uses nothing {
    match self {
      :gain(_) | :low_pass(_) | :echo(_) => 0
      :limiter(state) => state.lookahead
    }
  }

  fn process(edit self, edit samples: [Sample]) uses nothing {
    claim every ceiling: Sample {
      if (old self).keeps_within(ceiling) {
        @keeps_within(ceiling) and every sample in samples { Int(sample).abs() <= ceiling }
      }
    }

    @process_by_tiles(edit samples)
  }

  inline fn lend_stock_effect(edit self, borrow: fn(edit Effect)) uses nothing { borrow(edit self) }

  spec fn effect_for_proofs(self) -> Effect? { self }
}

internal fn Effect.knob(self) -> Knob? {
  match self {
    :gain(_) => :level
    :limiter(_) => :ceiling
    :low_pass(_) | :echo(_) => none
  }
}

internal fn Effect.set(edit self, setting: Setting) {
  claim @is_after(old self, setting) and @latency() == (old self).latency()
  claim if setting is :ceiling(ceiling) and any before: Sample { (old self).keeps_within(before) } {
    @keeps_within(ceiling)
  }

  match setting {
    :level(next) if edit self is :gain(level) => level = next
    :ceiling(ceiling) if edit self is :limiter(state) => state.set_ceiling(ceiling)
    else => panic("a processor always lends the same effect")
  }
}

internal spec fn Effect.is_after(self, before: Effect, setting: Setting) -> Bool {
  match setting {
    :level(level) => before is :gain(_) and self is :gain(now) and now == level
    :ceiling(ceiling) =>
      before is :limiter(earlier) and self is :limiter(now) and now.goes_on_from(earlier, ceiling)
  }
}

internal simd fn Effect.process_by_tiles(edit self, edit samples: [Sample]) {
  claim if old self is :limiter(before) and before.is_ready() {
    @keeps_within(before.ceiling)
      and every sample in samples { Int(sample).abs() <= before.ceiling }
  }

  simd512.enable()
  var work: Tile = [0; tile_size]
  for start in 0..samples.size by tile_size {
    count: Count = min(tile_size, samples.size - start)
    tile.load(edit work, samples[start..start + count])
    match edit self {
      :gain(level) => amplify(edit work, level)
      :low_pass(state) => state.process(edit work, count)
      :echo(state) => state.process(edit work, count)
      :limiter(state) => state.limit(edit work, count)
    }

    tile.store(work, edit samples[start..start + count])
  }
}

inline fn amplify(edit samples: Tile, level: i32) {
  claim every i in 0..tile_size { samples[i] == clipped(scaled((old samples)[i], level)) }

  // No sample that's within this of 0 can be scaled out of range.
  safe = u32(Sample.max_value()) >> (level.abs() >> 16).bit_width()
  if tile.exceeds(samples, safe) {
    for edit sample in samples { sample = clip(scale(sample, level)) }
    return
  }

  prove Int(safe) * Int(level).abs() < 1 << 47
  prove every sample in samples { scaled(sample, level).abs() < 1 << 31 }

  spec before = samples
  factor = Factor.new(level)
  for start in 0..tile_size by row_size {
    invariant every i in 0..tile_size {
      samples[i] == if i < start { scaled(before[i], level) } else { before[i] }
    }

    put_row(edit samples, start, factor.times(row_at(samples, start)))
  }
}

// `output` is scaled up by `unity`, so that a slow filter doesn't stall on rounding.
pub type LowPass { speed: Cut, output: Smoothed = 0 }

type Smoothed = Int where -(1 << 47) <= it < 1 << 47

inline fn smooth(output: Smoothed, sample: Sample, speed: Cut) -> Smoothed {
  claim result == output + (sample - (output >> 16)) * speed

  output + Int(sample) * Int(speed) - Int(Sample(output >> 16)) * Int(speed)
}

inline fn LowPass.process(edit self, edit samples: Tile, count: Count) {
  var output: Smoothed = @output
  for edit sample in samples[..count] {
    output = smooth(output, sample, @speed)
    sample = Sample(output >> 16)
  }

  @output = output
}

// `past` is a ring of the last `frames` of output, whose oldest sample is at `at`. It's followed by
// a spare tile, so that a tile which crosses the ring's end can be worked on in one piece.
pub type Echo { feedback: Cut, past: List<Sample>, at: Size = 0 } where at + tile_size < past.size

inline fn Echo.process(edit self, edit samples: Tile, count: Count) {
  frames = @past.size - tile_size
  if count < tile_size or frames < tile_size {
    @process_in_runs(edit samples[..count])
    return
  }

  end = @at + tile_size
  if end > frames { @past.copy_items(0, frames, tile_size) }

  factor = Factor.new(@feedback)
  edit past = @past[@at..end]
  for start in 0..tile_size by row_size {
    var row = factor.cut(row_at(past, start))
    for k in 0..row_size { row[k] = row[k].saturating_add(samples[start + k]) }
    put_row(edit samples, start, row)
    put_row(edit past, start, row)
  }

  if end > frames { @past.copy_items(frames, 0, end - frames) }
  @at = if end >= frames { end - frames } else { end }

  // A session's echoes don't all fit in a core's cache, and it won't guess where each is going.
  for ahead in row_size..=tile_size by row_size { @past.prefetch(@at + ahead - 1) }
}

// A run reaches no further than the end of the ring.
simd fn Echo.process_in_runs(edit self, edit samples: [Sample]) {
  simd512.enable()
  frames = @past.size - tile_size
  var done: Size = 0
  while done < samples.size {
    count = min(samples.size - done, frames - @at)
    add_echo(edit samples[done..done + count], edit @past[@at..@at + count], @feedback)
    @at = if @at + count == frames { 0 } else { @at + count }
    done += count
  }
}

inline fn add_echo(edit samples: [Sample], edit past: [Sample], feedback: Cut) {
  require samples.size == past.size

  for i in 0..samples.size {
    sum = samples[i].saturating_add(turn_down(past[i], feedback))
    (samples[i], past[i]) = (sum, sum)
  }
}

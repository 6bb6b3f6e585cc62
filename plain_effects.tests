// The stock effects, a sample at a time, to compare the fast ones with.

import random
import ./effects { Effect, Fraction, unity }
import ./tile { Sample }

// A kind of effect and its arguments, from which either version can be made.
pub type Recipe = gain(i32) | low_pass(Fraction) | echo(Size, Fraction) | limiter(Sample, Size)

pub fn Recipe.effect(self) -> Effect {
  match self {
    :gain(level) => effects.gain(level)
    :low_pass(speed) => effects.low_pass(speed)
    :echo(frames, feedback) => effects.echo(frames, feedback)
    :limiter(ceiling, lookahead) => effects.limiter(ceiling, lookahead)
  }
}

pub data PlainEffect {
  recipe: Recipe,
  ring: List<Sample>,
  at: Size = 0,
  output: Int = 0,
  level: Int = unity,
  peak_this_lap: Int = 0,
  peak_last_lap: Int = 0,
}

pub fn PlainEffect.new(recipe: Recipe) -> PlainEffect {
  size = match recipe {
    :gain(_) | :low_pass(_) => 1
    :echo(frames, _) | :limiter(_, frames) => frames
  }

  PlainEffect { recipe, ring: List.filled(size, 0) }
}

pub fn PlainEffect.latency(self) -> Size {
  if @recipe is :limiter(_, lookahead) { lookahead } else { 0 }
}

pub fn PlainEffect.process(edit self, edit samples: [Sample]) {
  for edit sample in samples { sample = @next(sample) }
}

fn PlainEffect.next(edit self, sample: Sample) -> Sample {
  match @recipe {
    :gain(level) => clip(Int(sample) * Int(level) / unity)
    :low_pass(speed) => {
      @output += (Int(sample) - (@output >> 16)) * speed
      Sample(@output >> 16)
    }
    :echo(_, feedback) => {
      sum = clip(Int(sample) + Int(@ring[@at]) * feedback / unity)
      @replace_oldest(sum)
      sum
    }
    :limiter(ceiling, lookahead) => {
      @peak_this_lap = max(@peak_this_lap, Int(sample).abs())
      peak = max(max(@peak_this_lap, @peak_last_lap), 1)
      target = min(Int(ceiling) * unity / peak, unity)
      @level = max(@level - unity.ceil_div(lookahead), min(@level + 8, target))

      delayed = @ring[@at]
      @replace_oldest(sample)
      if @at == 0 { (@peak_last_lap, @peak_this_lap) = (@peak_this_lap, 0) }
      Sample(Int(delayed) * @level / unity)
    }
  }
}

// Returns false if it isn't a gain.
pub fn PlainEffect.set_level(edit self, level: i32) -> Bool {
  if @recipe is not :gain(_) { return false }
  @recipe = :gain(level)
  true
}

// Returns false if it isn't a limiter, or the ceiling is negative.
pub fn PlainEffect.set_ceiling(edit self, ceiling: Sample) -> Bool {
  :limiter(before, lookahead) = @recipe else return false
  if ceiling < 0 { return false }
  @recipe = :limiter(ceiling, lookahead)
  if @peak_last_lap <= before {
    @peak_last_lap = @ring[@at..].map(sample => Int(sample).abs()).max() else 0
  }

  // It tries levels out, and keeps the highest that lets nothing past.
  var highest = 0
  for bit in reverse 0..=16 {
    level = highest + (1 << bit)
    if level > @level { continue }
    var trial = PlainEffect { ..self, level }, rest = List<Sample>.filled(lookahead, 0)
    trial.process(edit rest)
    if rest.all(sample => Int(sample).abs() <= ceiling) { highest = level }
  }

  @level = highest
  true
}

fn PlainEffect.replace_oldest(edit self, sample: Sample) {
  @ring[@at] = sample
  @at = (@at + 1) % @ring.size
}

fn clip(value: Int) -> Sample { Sample(max(-(1 << 31), min(value, (1 << 31) - 1))) }

// Half of these numbers are on an edge.
fn up_to(edit rng: random.Rng, most: Int) -> Int {
  edge = rng.choice([0, 1, most / 2, most / 2 + 1, most - 1, most]) else panic("there are some")
  if rng.below(2) == 0 { edge } else { rng.below(most + 1) }
}

pub fn made_up_recipe(edit rng: random.Rng, kind: Int) -> Recipe {
  frames = 1 + up_to(edit rng, 16 << rng.below(5))
  match kind {
    0 => :gain(made_up_level(edit rng))
    1 => :low_pass(up_to(edit rng, unity))
    2 => :echo(frames, up_to(edit rng, unity))
    else => :limiter(made_up_ceiling(edit rng), frames)
  }
}

pub fn made_up_level(edit rng: random.Rng) -> i32 {
  span = unity << rng.below(16)
  i32(min(up_to(edit rng, 2 * span) - span, (1 << 31) - 1))
}

pub fn made_up_ceiling(edit rng: random.Rng) -> Sample {
  Sample(up_to(edit rng, (1 << 31) - 1) >> rng.below(16))
}

// Noise of some loudness, which may be the greatest.
pub fn made_up_sound(edit rng: random.Rng, frames: Size) -> List<Sample> {
  span = 1 << min(rng.below(40), 31)
  List.filled_by(frames, _ => {
    offset = if rng.below(20) == 0 { up_to(edit rng, 2 * span - 1) } else { rng.below(2 * span) }
    Sample(offset - span)
  })
}

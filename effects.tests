import random
import ./plain_effects { PlainEffect, made_up_ceiling, made_up_recipe, made_up_sound }

fn through(take effect: Effect, blocks: [List<Sample>]) -> List<Sample> {
  var running = take effect, heard = List<Sample>()
  for block in blocks {
    var samples = copy block
    running.process(edit samples)
    heard.extend(samples)
  }

  heard
}

expect through(gain(unity / 2), [[100, -101, 0]]) == [50, -50, 0]
expect through(gain(-unity), [[7, Sample.min_value()]]) == [-7, Sample.max_value()]
expect through(low_pass(unity / 2), [[800, 800], [800, 0]]) == [400, 600, 700, 350]
expect through(echo(2, unity / 2), [[-4, 0, 0], [0, 0, 0, 0, 0]]) == [-4, 0, -2, 0, -1, 0, 0, 0]

test "a limiter passes a quiet signal unchanged, as late as it says" {
  expect limiter(100, 2).latency() == 2
  expect through(limiter(100, 2), [[100, -100, 3], [0, 0]]) == [0, 0, 100, -100, 3]
}

test "a limiter recovers after a peak" {
  heard = through(limiter(1024, 4), [[2048], List.filled(5000, 1000)])
  expect heard[4] == 1024 and heard[5] == 500 and heard.last() == 1000
}

test "nothing gets past a limiter" (blocks: [List<Sample>]) {
  ceiling: Sample = each(0, 1000, 1 << 30)
  heard = through(limiter(ceiling, each(1, 3, 8)), blocks + [List.filled(8, 0)])
  expect heard.all(sample => Int(sample).abs() <= ceiling)
}

test "no effect cares where its blocks end" (blocks: [List<Sample>], amount: Fraction) {
  for effect in [gain(i32(amount)), low_pass(amount), echo(3, amount), limiter(5000, 3)] {
    expect through(effect, blocks) == through(effect, [blocks.flatten()])
  }
}

test "a filter stays in range when it's thrown from one extreme to the other" (speed: Fraction) {
  (high, low) = (Sample.max_value(), Sample.min_value())
  heard = through(low_pass(speed), [List.filled(200, high), List.filled(200, low)])
  expect heard[..200].is_sorted() and heard[200..].reversed().is_sorted()
}

test "each effect gives its plain version's samples" (seed: u64) {
  var rng = random.new(seed)
  for kind in 0..4 {
    recipe = made_up_recipe(edit rng, kind)
    var effect = recipe.effect(), plain = PlainEffect.new(recipe)
    for _ in 0..8 {
      var heard = made_up_sound(edit rng, if rng.below(2) == 0 { 64 } else { rng.below(150) })
      var expected = copy heard
      effect.process(edit heard)
      plain.process(edit expected)
      expect heard == expected
    }
  }
}

// Returns what comes out of a limiter that's holding those samples when its ceiling is lowered.
fn after_lowering(ceiling: Sample, held: [Sample]) -> List<Sample> {
  var effect = limiter(Sample.max_value(), held.size), samples = copy held
  effect.process(edit samples)
  effect.set(:ceiling(ceiling))
  through(effect, [List.filled(held.size, 0)])
}

// The level can fall by a quarter in each frame, which is in time for these.
expect after_lowering(1000, [800, 800, 800, 8000]) == [600, 400, 200, 1000]
expect after_lowering(1000, [800, 2000, 800, 800]) == [600, 1000, 400, 400]
expect after_lowering(0, [1, 0, 0, 0]) == [0, 0, 0, 0]

// It isn't for these, so the first frame falls further.
expect after_lowering(1000, [-4000, 800, 800, 800]) == [-1000, 200, 200, 200]
expect after_lowering(1000, [800, 4000, 800, 800]) == [400, 1000, 200, 200]

test "a limiter gives its plain version's samples as its ceiling moves" (seed: u64) {
  var rng = random.new(seed)
  recipe = made_up_recipe(edit rng, 3)
  var effect = recipe.effect(), plain = PlainEffect.new(recipe)
  for _ in 0..12 {
    var heard = made_up_sound(edit rng, rng.below(4 << rng.below(7)))
    var expected = copy heard

    // A ceiling that's near the sound is the likeliest to matter.
    near = Sample(Int(rng.choice(heard) else 0).abs() / 2)
    next = if rng.below(2) == 0 { near } else { made_up_ceiling(edit rng) }
    effect.process(edit heard)
    plain.process(edit expected)
    expect heard == expected

    effect.set(:ceiling(next))
    expect plain.set_ceiling(next)
  }
}

test "nothing gets past a ceiling that has just been set" (steps: [(u32, List<Sample>)]) {
  lookahead = each(1, 3, 8, 70)
  var effect = limiter(Sample.max_value(), lookahead)
  for (doubled, block) in steps {
    var samples = copy block
    effect.set(:ceiling(Sample(doubled / 2)))
    effect.process(edit samples)
    expect samples.all(sample => Int(sample).abs() <= doubled / 2)
  }
}

test "the same ceiling changes no sample, and a lower one makes none louder" (seed: u64) {
  var rng = random.new(seed)
  ceiling = made_up_ceiling(edit rng)
  var effect = limiter(ceiling, 1 + rng.below(100)), before = made_up_sound(edit rng, 100)
  before.append(made_up_sound(edit rng, rng.below(200)))
  effect.process(edit before)

  var same = copy effect, lower = copy effect
  same.set(:ceiling(ceiling))
  lower.set(:ceiling(Sample(max(Int(ceiling) - (1 << rng.below(31)), 0))))
  after = [made_up_sound(edit rng, 300)]
  untouched = through(effect, after)
  expect through(same, after) == untouched
  for at, sample in through(lower, after) { expect sample.abs() <= untouched[at].abs() }
}

test "strips that run side by side give their plain versions' samples" (seed: u64) {
  var rng = random.new(seed), seats = List<Effect?>(), ends = List<Size>()
  var strips = List.filled_by(1 + rng.below(max_strips), _ => List<PlainEffect>())
  for edit strip in strips {
    for _ in 0..rng.below(5) {
      recipe = made_up_recipe(edit rng, rng.below(4))
      seats.push(recipe.effect())
      strip.push(PlainEffect.new(recipe))
    }

    ends.push(seats.size)
  }

  var tiles: Tiles = [[99; tile_size]; max_strips + 1], frames: Frames = [[99; row_size]; tile_size]
  for _ in 0..5 {
    count = min(1 + rng.below(100), tile_size)
    var expected = strips.map(_ => made_up_sound(edit rng, count))
    for at, edit samples in expected {
      tile.load(edit tiles[at], samples)
      for edit effect in strips[at] { effect.process(edit samples) }
    }

    run_strips(edit seats, ends, edit tiles, edit frames, count)
    for at, samples in expected { expect tiles[at][..count] == samples }
  }
}

test "a lane's division is exact, on either side of every step" (ceiling: u32, level: u16) {
  top = Sample(ceiling >> each(1, 8, 20))
  step = Int(top) * unity / (Int(level) + 1)
  for near in [step - 1, step, step + 1, 0, 1 << 31] {
    peak = u32(near.clamp(Int(lowest_peak(top)), 1 << 31))
    quotient = divide(dividend_of(top), low_bits_of(top), peak)
    expect Int(quotient) == Int(top) * unity / Int(peak)
  }
}

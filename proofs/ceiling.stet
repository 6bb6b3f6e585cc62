// Why a limiter lets nothing past its ceiling.

part of effects

// The level either reaches one that's safe for the sample, or falls by a whole step. A lap's worth
// of steps takes it to 0, so it's low enough by the time that the sample comes out.
proof fn one_frame_for_one_sample(before: Envelope, sample: Sample, size: Int, age: Int) {
  require before.is_valid(), before.attack_step * before.lap_size >= unity
  require 0 <= size, 0 <= age <= before.lap_size
  require if age == 0 { size == Int(sample).abs() } else { before.allows_for(size, age) }

  after = before.next(sample)

  claim if age < before.lap_size {
    after.allows_for(size, age + 1)
  } else {
    stays_under(before.ceiling, after.level, size)
  }
}

proof fn stays_ready(first: Envelope, waiting: [Sample], input: [Sample], frames: Int) {
  require waiting.size == first.lap_size, first.is_ready_for(waiting, 0), 0 <= frames <= input.size
  decreases frames

  line = waiting + input

  claim first.after(input, frames).is_ready_for(line, frames)
  claim every i in 0..frames {
    scaled(line[i], first.after(input, i + 1).level).abs() <= first.ceiling
  }

  if frames > 0 {
    stays_ready(first, waiting, input, frames - 1)
    before = first.after(input, frames - 1)
    after = before.next(input[frames - 1])
    prove every k in frames..frames + first.lap_size {
      after.allows_for(Int(line[k]).abs(), frames + first.lap_size - k)
    } by {
      one_frame_for_one_sample(
        before,
        input[frames - 1],
        Int(line[k]).abs(),
        frames - 1 + first.lap_size - k,
      )
    }
  }
}

proof fn laps_go_by(first: Envelope, input: [Sample], frames: Int) {
  require first.is_valid(), frames >= 0
  decreases frames

  claim first.after(input, frames).left == lapped(first.left - frames, first.lap_size)

  if frames > 0 {
    laps_go_by(first, input, frames - 1)
    one_frame_less(first.left - frames + 1, first.lap_size)
  }
}

proof fn one_frame_less(left: Int, lap_size: Int) {
  require left <= lap_size, lap_size >= 1
  decreases 1 - left

  now = lapped(left, lap_size)

  claim lapped(left - 1, lap_size) == if now > 1 { now - 1 } else { lap_size }

  if left <= 0 { one_frame_less(left + lap_size, lap_size) }
}

proof fn stays_at_rest(first: Envelope, input: [Sample], frames: Int) {
  require first.is_valid(), first.level == unity
  require max(first.this_lap, first.last_lap) <= first.ceiling
  require every sample in input { Int(sample).abs() <= first.ceiling }

  claim every i in 0..=frames {
    first.after(input, i) == Envelope { ..first, left: first.after(input, i).left }
  }

  if frames > 0 { stays_at_rest(first, input, frames - 1) }
}

proof fn nothing_gets_past(
  before: Limiter,
  after: Limiter,
  input: Tile,
  output: Tile,
  count: Count,
) {
  require before.is_ready(), after.follows(before, input, output, count)

  claim after.is_ready()
  claim every i in 0..count { Int(output[i]).abs() <= before.ceiling }

  stays_ready(before.envelope(), before.queue(), input, count)
}

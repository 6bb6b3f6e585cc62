// What a limiter does, a frame at a time, and why that lets nothing past its ceiling.

part of effects

spec data Envelope {
  ceiling: Int,
  lap_size: Int,
  attack_step: Int,
  level: Int,
  this_lap: Int,
  last_lap: Int,
  left: Int,
}

spec fn Envelope.next(self, sample: Int) -> Envelope {
  this_lap = max(@this_lap, sample.abs())
  target = highest_level(@ceiling, max(this_lap, @last_lap))
  level = max(@level - @attack_step, min(@level + release_step, target))
  if @left > 1 { return Envelope { ..self, level, this_lap, left: @left - 1 } }
  Envelope { ..self, level, this_lap: max(@ceiling, 1), last_lap: this_lap, left: @lap_size }
}

spec fn highest_level(ceiling: Int, peak: Int) -> Int { ceiling * unity / max(peak, 1) }

// The envelope once it has heard the first `frames` of the input.
spec fn Envelope.after(self, input: [Sample], frames: Int) -> Envelope {
  decreases frames

  claim result.ceiling == @ceiling and result.lap_size == @lap_size
  claim result.attack_step == @attack_step
  claim if @is_valid() { result.is_valid() }

  if frames <= 0 { return self }
  @after(input, frames - 1).next(input.get(frames - 1) else 0)
}

spec fn Envelope.is_valid(self) -> Bool {
  0 <= @ceiling
    and 1 <= @left <= @lap_size
    and 0 <= @level <= unity
    and 0 <= @attack_step
    and max(@ceiling, 1) <= @this_lap <= 1 << 31
    and max(@ceiling, 1) <= @last_lap <= 1 << 31
}

// Whether it has heard the lap's worth of samples from `at`, and can turn down for each in time.
spec fn Envelope.is_ready_for(self, line: [Sample], at: Int) -> Bool {
  @is_valid()
    and @attack_step * @lap_size >= unity
    and 0 <= at <= line.size - @lap_size
    and every k in at..at + @lap_size { @allows_for(Int(line[k]).abs(), at + @lap_size - k) }
}

// `age` is how many frames it has had to react to a sample of that size.
spec fn Envelope.allows_for(self, size: Int, age: Int) -> Bool {
  size <= (if age <= @lap_size - @left { @this_lap } else { max(@this_lap, @last_lap) })
    and stays_under(@ceiling, @level - (@lap_size - age + 1) * @attack_step, size)
}

// Whether a sample of that size comes out within the ceiling, once it's been rounded toward 0.
spec fn stays_under(ceiling: Int, level: Int, size: Int) -> Bool {
  level * size < (ceiling + 1) * unity
}

// Whether the usual attack, from that level, is in time for the first `count` samples in the queue.
spec fn Limiter.is_in_time(self, ceiling: Int, level: Int, count: Int) -> Bool {
  every k, sample in @queue() {
    k >= count or stays_under(ceiling, level - (k + 1) * @attack_step, Int(sample).abs())
  }
}

// Whether it's `before` with that ceiling, and has the same sound and speeds. Its level is the same
// too, unless a sample would then get past, and in that case it's as high as it can be.
spec fn Limiter.goes_on_from(self, before: Limiter, ceiling: Sample) -> Bool {
  @ceiling == ceiling
    and identical(@waiting, before.waiting)
    and @lookahead == before.lookahead
    and @attack_step == before.attack_step
    and @left_in_lap == before.left_in_lap
    and (not before.is_ready()
      or (@is_ready()
        and @level <= before.level
        and (@level == before.level or not before.is_in_time(ceiling, @level + 1, @lookahead))
        and (ceiling != before.ceiling or identical(self, before))))
}

// The level either reaches one that's safe for the sample, or falls by a whole step. A lap's worth
// of steps takes it to 0, so it's low enough by the time that the sample comes out.
proof fn one_frame_for_one_sample(before: Envelope, sample: Sample, size: Int, age: Int) {
  require before.is_valid(), before.attack_step * before.lap_size >= unity
  require 0 <= size, 0 <= age <= before.lap_size
  require if age == 0 { size == Int(sample).abs() } else { before.allows_for(size, age) }

  after = before.next(sample)

  claim if age < before.lap_size {
    after.allows_for(size, age + 1)
  } else {
    stays_under(before.ceiling, after.level, size)
  }
}

proof fn stays_ready(first: Envelope, waiting: [Sample], input: [Sample], frames: Int) {
  require waiting.size == first.lap_size, first.is_ready_for(waiting, 0), 0 <= frames <= input.size
  decreases frames

  line = waiting + input

  claim first.after(input, frames).is_ready_for(line, frames)
  claim every i in 0..frames {
    scaled(line[i], first.after(input, i + 1).level).abs() <= first.ceiling
  }

  if frames > 0 {
    stays_ready(first, waiting, input, frames - 1)
    before = first.after(input, frames - 1)
    after = before.next(input[frames - 1])
    prove every k in frames..frames + first.lap_size {
      after.allows_for(Int(line[k]).abs(), frames + first.lap_size - k)
    } by {
      one_frame_for_one_sample(
        before,
        input[frames - 1],
        Int(line[k]).abs(),
        frames - 1 + first.lap_size - k,
      )
    }
  }
}

// How many frames are left in a lap, if `left` were before it, and none had begun since.
spec fn lapped(left: Int, lap_size: Int) -> Int {
  decreases 1 - left

  if left > 0 or lap_size < 1 { left } else { lapped(left + lap_size, lap_size) }
}

proof fn laps_go_by(first: Envelope, input: [Sample], frames: Int) {
  require first.is_valid(), frames >= 0
  decreases frames

  claim first.after(input, frames).left == lapped(first.left - frames, first.lap_size)

  if frames > 0 {
    laps_go_by(first, input, frames - 1)
    one_frame_less(first.left - frames + 1, first.lap_size)
  }
}

proof fn one_frame_less(left: Int, lap_size: Int) {
  require left <= lap_size, lap_size >= 1
  decreases 1 - left

  now = lapped(left, lap_size)

  claim lapped(left - 1, lap_size) == if now > 1 { now - 1 } else { lap_size }

  if left <= 0 { one_frame_less(left + lap_size, lap_size) }
}

proof fn stays_at_rest(first: Envelope, input: [Sample], frames: Int) {
  require first.is_valid(), first.level == unity
  require max(first.this_lap, first.last_lap) <= first.ceiling
  require every sample in input { Int(sample).abs() <= first.ceiling }

  claim every i in 0..=frames {
    first.after(input, i) == Envelope { ..first, left: first.after(input, i).left }
  }

  if frames > 0 { stays_at_rest(first, input, frames - 1) }
}

proof fn nothing_gets_past(
  before: Limiter,
  after: Limiter,
  input: Tile,
  output: Tile,
  count: Count,
) {
  require before.is_ready(), after.follows(before, input, output, count)

  claim after.is_ready()
  claim every i in 0..count { Int(output[i]).abs() <= before.ceiling }

  stays_ready(before.envelope(), before.queue(), input, count)
}

// The words for claims about what a limiter does, a frame at a time.

part of effects

spec data Envelope {
  ceiling: Int,
  lap_size: Int,
  attack_step: Int,
  level: Int,
  this_lap: Int,
  last_lap: Int,
  left: Int,
}

spec fn Envelope.next(self, sample: Int) -> Envelope {
  this_lap = max(@this_lap, sample.abs())
  target = highest_level(@ceiling, max(this_lap, @last_lap))
  level = max(@level - @attack_step, min(@level + release_step, target))
  if @left > 1 { return Envelope { ..self, level, this_lap, left: @left - 1 } }
  Envelope { ..self, level, this_lap: max(@ceiling, 1), last_lap: this_lap, left: @lap_size }
}

spec fn highest_level(ceiling: Int, peak: Int) -> Int { ceiling * unity / max(peak, 1) }

// The envelope once it has heard the first `frames` of the input.
spec fn Envelope.after(self, input: [Sample], frames: Int) -> Envelope {
  decreases frames

  claim result.ceiling == @ceiling and result.lap_size == @lap_size
  claim result.attack_step == @attack_step
  claim if @is_valid() { result.is_valid() }

  if frames <= 0 { return self }
  @after(input, frames - 1).next(input.get(frames - 1) else 0)
}

spec fn Envelope.is_valid(self) -> Bool {
  0 <= @ceiling
    and 1 <= @left <= @lap_size
    and 0 <= @level <= unity
    and 0 <= @attack_step
    and max(@ceiling, 1) <= @this_lap <= 1 << 31
    and max(@ceiling, 1) <= @last_lap <= 1 << 31
}

// Whether it has heard the lap's worth of samples from `at`, and can turn down for each in time.
spec fn Envelope.is_ready_for(self, line: [Sample], at: Int) -> Bool {
  @is_valid()
    and @attack_step * @lap_size >= unity
    and 0 <= at <= line.size - @lap_size
    and every k in at..at + @lap_size { @allows_for(Int(line[k]).abs(), at + @lap_size - k) }
}

// `age` is how many frames it has had to react to a sample of that size.
spec fn Envelope.allows_for(self, size: Int, age: Int) -> Bool {
  size <= (if age <= @lap_size - @left { @this_lap } else { max(@this_lap, @last_lap) })
    and stays_under(@ceiling, @level - (@lap_size - age + 1) * @attack_step, size)
}

// Whether a sample of that size comes out within the ceiling, once it's been rounded toward 0.
spec fn stays_under(ceiling: Int, level: Int, size: Int) -> Bool {
  level * size < (ceiling + 1) * unity
}

spec fn Limiter.envelope(self) -> Envelope {
  Envelope {
    ceiling: @ceiling,
    lap_size: @lookahead,
    attack_step: @attack_step,
    level: @level,
    this_lap: @peak_this_lap,
    last_lap: @peak_last_lap,
    left: @left_in_lap,
  }
}

// The samples that have gone in and not yet come out, oldest first.
spec fn Limiter.queue(self) -> [Sample] { @waiting.held.last_items(@lookahead) }

// Whether it can turn down in time for all of those. This isn't a claim on the type, since a
// limiter that runs in a lane is updated in two steps.
spec fn Limiter.is_ready(self) -> Bool { @envelope().is_ready_for(@queue(), 0) }

// Whether this is `before` a tile later, and `output` is the input `lookahead` frames late, times
// the envelope's level.
spec fn Limiter.follows(self, before: Limiter, input: Tile, output: Tile, count: Count) -> Bool {
  line = before.queue() + input[..count]
  @envelope() == before.envelope().after(input, count)
    and @queue() == line[count..]
    and every i in 0..count {
      output[i] == scaled(line[i], before.envelope().after(input, i + 1).level)
    }
}

// Whether the usual attack, from that level, is in time for the first `count` samples in the queue.
spec fn Limiter.is_in_time(self, ceiling: Int, level: Int, count: Int) -> Bool {
  every k, sample in @queue() {
    k >= count or stays_under(ceiling, level - (k + 1) * @attack_step, Int(sample).abs())
  }
}

// Whether it's `before` with that ceiling, and has the same sound and speeds. Its level is the same
// too, unless a sample would then get past, and in that case it's as high as it can be.
spec fn Limiter.goes_on_from(self, before: Limiter, ceiling: Sample) -> Bool {
  @ceiling == ceiling
    and identical(@waiting, before.waiting)
    and @lookahead == before.lookahead
    and @attack_step == before.attack_step
    and @left_in_lap == before.left_in_lap
    and (not before.is_ready()
      or (@is_ready()
        and @level <= before.level
        and (@level == before.level or not before.is_in_time(ceiling, @level + 1, @lookahead))
        and (ceiling != before.ceiling or identical(self, before))))
}

// How many frames are left in a lap, if `left` were before it, and none had begun since.
spec fn lapped(left: Int, lap_size: Int) -> Int {
  decreases 1 - left

  if left > 0 or lap_size < 1 { left } else { lapped(left + lap_size, lap_size) }
}

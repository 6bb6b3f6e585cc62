// The lookahead limiter. Its level heads for the highest that's safe for every sample that's
// waiting.

part of effects

pub type Limiter {
  ceiling: Sample,
  lookahead: Size,
  waiting: Ring,
  level: Cut = unity,
  // How far the level can fall in a frame. That reaches any level by the time that the sample which
  // needs it comes out.
  attack_step: Cut,
  // Time is cut into laps of `lookahead` frames, so this lap and the last have every sample that's
  // waiting. Their peaks are never less than `lowest_peak`.
  left_in_lap: Size,
  peak_this_lap: u32,
  peak_last_lap: u32,
}
  claim @lookahead <= @waiting.longest_delay()

// How much a limiter's level recovers in a frame. From half, it takes 85 ms at 48 kHz.
const release_step = 8

fn Limiter.new(ceiling: Sample, lookahead: Size) -> Limiter {
  require ceiling >= 0, lookahead > 0

  claim result.is_ready() and result.ceiling == ceiling and result.lookahead == lookahead

  Limiter {
    ceiling,
    lookahead,
    waiting: Ring.new(ring.capacity_for(lookahead)),
    attack_step: i32(unity.ceil_div(lookahead)),
    left_in_lap: lookahead,
    peak_this_lap: lowest_peak(ceiling),
    peak_last_lap: lowest_peak(ceiling),
  }
}

// A peak below the ceiling makes no difference, and the ceiling is divided by the peak.
inline fn lowest_peak(ceiling: Sample) -> u32 { u32(max(ceiling, 1)) }

inline fn safe_level(ceiling: Sample, peak: u32) -> Cut { i32(Int(ceiling) * unity / Int(peak)) }

inline fn next_level(level: Cut, target: Cut, attack_step: Cut) -> Cut {
  max(level - attack_step, min(level + release_step, target))
}

inline fn Limiter.limit(edit self, edit samples: Tile, count: Count) {
  claim if (old self).is_ready() {
    @is_ready()
      and @ceiling == old @ceiling
      and every i in 0..count { Int(samples[i]).abs() <= @ceiling }
  }

  spec (before, input) = (self, samples)
  if not @pass_if_quiet(edit samples, count) { @process(edit samples, count) }
  proof if before.is_ready() { nothing_gets_past(before, self, input, samples, count) }
}

// Returns false, and does nothing, unless the limiter is at rest and these samples leave it so.
inline fn Limiter.pass_if_quiet(edit self, edit samples: Tile, count: Count) -> Bool {
  claim if not result { identical(self, old self) and samples == old samples }
  claim if result and (old self).is_ready() { @follows(old self, old samples, samples, count) }

  if @level < unity or Int(max(@peak_this_lap, @peak_last_lap)) > Int(@ceiling) { return false }
  if tile.exceeds(samples, u32(@ceiling)) { return false }

  proof if @is_ready() {
    stays_at_rest(@envelope(), samples, count)
    laps_go_by(@envelope(), samples, count)
  }

  @delay(edit samples, count)
  @count_off(count)
  true
}

inline fn Limiter.delay(edit self, edit samples: Tile, count: Count) {
  claim samples[..count] + @queue() == (old self).queue() + (old samples)[..count]
  claim @envelope() == (old self).envelope()

  @waiting.write(samples, count)
  tile.copy_tile(edit samples, @waiting.since(count + @lookahead))
}

inline fn Limiter.count_off(edit self, count: Count) {
  claim @queue() == (old self).queue()
  claim @envelope() == Envelope { ..(old self).envelope(), left: @left_in_lap }
  claim if @lookahead > 0 { @left_in_lap == lapped(old @left_in_lap - count, @lookahead) }

  // Whether a lap has ended is hard to predict, so the first one doesn't take a branch.
  var left = @left_in_lap - count
  left += Int(left <= 0) * @lookahead
  while left <= 0 {
    invariant @lookahead == 0
      or lapped(left, @lookahead) == lapped(@left_in_lap - count, @lookahead)

    left += @lookahead
  }

  @left_in_lap = left
}

simd fn Limiter.process(edit self, edit samples: Tile, count: Count) {
  claim if (old self).is_ready() { @follows(old self, old samples, samples, count) }

  simd512.enable()
  spec first = @envelope()
  var levels: [Cut; tile_size] = [0; tile_size]
  var level: Cut = @level, this_lap = @peak_this_lap, done: Size = 0
  while done < count {
    invariant done <= count
    invariant if first.is_valid() {
      first.after(samples, done) == Envelope { ..@envelope(), level, this_lap }
    }

    invariant if first.is_valid() {
      every k in 0..done { levels[k] == first.after(samples, k + 1).level }
    }

    end = min(count, done + @left_in_lap)
    var peak = max(this_lap, @peak_last_lap)
    var target: Cut = safe_level(@ceiling, peak)
    for i in done..end {
      invariant if first.is_valid() {
        peak == max(this_lap, @peak_last_lap) and target == highest_level(@ceiling, peak)
      }

      invariant if first.is_valid() {
        first.after(samples, i)
          == if i - done < @left_in_lap {
            Envelope { ..@envelope(), level, this_lap, left: @left_in_lap - (i - done) }
          } else {
            Envelope {
              ..@envelope(),
              level,
              this_lap: max(@ceiling, 1),
              last_lap: this_lap,
              left: @lookahead,
            }
          }
      }

      invariant if first.is_valid() {
        every k in 0..i { levels[k] == first.after(samples, k + 1).level }
      }

      this_lap = max(this_lap, samples[i].abs())
      if this_lap > peak { (peak, target) = (this_lap, safe_level(@ceiling, this_lap)) }
      level = next_level(level, target, @attack_step)
      levels[i] = level
    }

    @left_in_lap -= end - done
    done = end
    if @left_in_lap == 0 {
      (@left_in_lap, @peak_last_lap, this_lap) = (@lookahead, this_lap, lowest_peak(@ceiling))
    }
  }

  (@level, @peak_this_lap) = (level, this_lap)
  @delay(edit samples, count)
  for i in 0..tile_size { samples[i] = turn_down(samples[i], levels[i]) }
}

// Carries on from the level that it has, unless that would let a waiting sample past the new
// ceiling.
fn Limiter.set_ceiling(edit self, ceiling: Sample) {
  require ceiling >= 0

  claim @goes_on_from(old self, ceiling)

  floor = lowest_peak(ceiling)
  if ceiling < @ceiling {
    // A lap's peak wasn't recorded unless it was over the old ceiling.
    if Int(@peak_last_lap) <= @ceiling { @peak_last_lap = @peak_waiting(0, @left_in_lap) }
    if Int(@peak_this_lap) <= @ceiling { @peak_this_lap = @peak_waiting(@left_in_lap, @lookahead) }
    @level = @level_in_time_for(ceiling, max(@peak_this_lap, @peak_last_lap))
  }

  (@peak_this_lap, @peak_last_lap) = (max(@peak_this_lap, floor), max(@peak_last_lap, floor))
  @ceiling = ceiling
}

// The waiting samples from `start` up to `end`, counted from the oldest, as far as a tile goes.
inline fn Limiter.tile_waiting(self, start: Size, end: Size) -> [Sample] {
  require start < end <= @lookahead

  claim result == @queue()[start..min(start + tile_size, end)]

  @waiting.since(@lookahead - start)[..min(tile_size, end - start)]
}

simd fn Limiter.peak_waiting(self, first: Size, end: Size) -> u32 {
  require end <= @lookahead

  claim result <= 1 << 31 and every at in first..end { Int(@queue()[at]).abs() <= result }

  simd512.enable()
  var peak: u32 = 0
  for start in first..end by tile_size {
    invariant peak <= 1 << 31
      and every at in first..min(start, end) { Int(@queue()[at]).abs() <= peak }

    for k, sample in @tile_waiting(start, end) {
      invariant peak <= 1 << 31 and every at in first..start + k { Int(@queue()[at]).abs() <= peak }

      peak = max(peak, sample.abs())
    }
  }

  peak
}

// The highest level, up to the one that it has, from which its usual attack is in time for every
// waiting sample. None of those is over `peak`.
fn Limiter.level_in_time_for(self, ceiling: Sample, peak: u32) -> Cut {
  require ceiling >= 0

  claim result <= @level
  claim result == @level or not @is_in_time(ceiling, result + 1, @lookahead)
  claim if @queue().all(sample => Int(sample).abs() <= peak) {
    @is_in_time(ceiling, result, @lookahead)
  }

  // A product is rounded toward 0, so it may be a little over the ceiling.
  most = (Int(ceiling) + 1) * unity - 1
  var level = Int(@level)
  for start in 0..@lookahead by tile_size {
    if (level - (start + 1) * @attack_step) * Int(peak) <= most { break }
    for k, sample in @tile_waiting(start, @lookahead) {
      invariant 0 <= level <= @level and @is_in_time(ceiling, level, start + k)
      invariant level == @level or not @is_in_time(ceiling, level + 1, @lookahead)

      (size, fall) = (Int(sample).abs(), (start + k + 1) * @attack_step)
      if (level - fall) * size > most { level = most / size + fall }
    }
  }

  i32(level)
}

// The lookahead limiter. Its level heads for the highest that's safe for every sample that's
// waiting.

part of effects

pub type Limiter {
  ceiling: Sample,
  lookahead: Size,
  waiting: History,
  level: Cut = unity,
  // How far the level can fall in a frame. That reaches any level by the time that the sample which
  // needs it comes out.
  attack_step: Cut,
  // Time is cut into laps of `lookahead` frames, so this lap and the last have every sample that's
  // waiting. Their peaks are never less than `lowest_peak`.
  left_in_lap: Size,
  peak_this_lap: u32,
  peak_last_lap: u32,
}
  claim @lookahead <= @waiting.longest_delay()

// How much a limiter's level recovers in a frame. From half, it takes 85 ms at 48 kHz.
const release_step = 8

fn Limiter.new(ceiling: Sample, lookahead: Size) -> Limiter {
  Limiter {
    ceiling,
    lookahead,
    waiting: History.new(history.capacity_for(lookahead)),
    attack_step: i32(unity.ceil_div(lookahead)),
    left_in_lap: lookahead,
    peak_this_lap: lowest_peak(ceiling),
    peak_last_lap: lowest_peak(ceiling),
  }
}

// A peak below the ceiling makes no difference, and the ceiling is divided by the peak.
inline fn lowest_peak(ceiling: Sample) -> u32 { u32(max(ceiling, 1)) }

inline fn safe_level(ceiling: Sample, peak: u32) -> Cut { i32(Int(ceiling) * unity / Int(peak)) }

inline fn next_level(level: Cut, target: Cut, attack_step: Cut) -> Cut {
  max(level - attack_step, min(level + release_step, target))
}

// Returns false, and does nothing, unless the limiter is at rest and these samples leave it so.
inline fn Limiter.pass_if_quiet(edit self, edit samples: Tile, count: Count) -> Bool {
  if @level < unity or Int(max(@peak_this_lap, @peak_last_lap)) > Int(@ceiling) { return false }
  if tile.exceeds(samples, u32(@ceiling)) { return false }

  @delay(edit samples, count)
  @count_off(count)
  true
}

inline fn Limiter.delay(edit self, edit samples: Tile, count: Count) {
  @waiting.write(samples, count)
  tile.copy_tile(edit samples, @waiting.since(count + @lookahead))
}

inline fn Limiter.count_off(edit self, count: Count) {
  // Whether a lap has ended is hard to predict, so the first one doesn't take a branch.
  var left = @left_in_lap - count
  left += Int(left <= 0) * @lookahead
  while left <= 0 { left += @lookahead }
  @left_in_lap = left
}

simd fn Limiter.process(edit self, edit samples: Tile, count: Count) {
  simd512.enable()
  var levels: [Cut; tile_size] = [0; tile_size]
  var level: Cut = @level, this_lap = @peak_this_lap, done: Size = 0
  while done < count {
    end = min(count, done + @left_in_lap)
    var peak = max(this_lap, @peak_last_lap)
    var target: Cut = safe_level(@ceiling, peak)
    for i in done..end {
      this_lap = max(this_lap, samples[i].abs())
      if this_lap > peak { (peak, target) = (this_lap, safe_level(@ceiling, this_lap)) }
      level = next_level(level, target, @attack_step)
      levels[i] = level
    }

    @left_in_lap -= end - done
    done = end
    if @left_in_lap == 0 {
      (@left_in_lap, @peak_last_lap, this_lap) = (@lookahead, this_lap, lowest_peak(@ceiling))
    }
  }

  (@level, @peak_this_lap) = (level, this_lap)
  @delay(edit samples, count)
  for i in 0..tile_size { samples[i] = turn_down(samples[i], levels[i]) }
}

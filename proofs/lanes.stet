// Why a limiter does the same in a vector's lane as it does alone.

part of effects

proof fn estimate_is_close(ceiling: Sample, peak: u32) {
  require 0 <= ceiling <= peak, 1 <= peak <= 1 << 31

  estimate = estimate_level(dividend_of(ceiling), peak)

  claim estimate * peak <= ceiling * unity < (estimate + 2) * peak

  quotient = dividend_of(ceiling) / F32(peak)

  // The rounded quotient is never over the true one, and is less than a half under it.
  exact = F64(ceiling) * 65536.0
  prove F64(quotient) * F64(peak) <= exact <= (F64(quotient) + 0.5) * F64(peak)
  prove F64(estimate) <= F64(quotient) <= F64(estimate) + 1.0
}

proof fn division_is_exact(ceiling: Sample, peak: u32) {
  require 0 <= ceiling <= peak, 1 <= peak <= 1 << 31

  claim divide(dividend_of(ceiling), low_bits_of(ceiling), peak) == ceiling * unity / peak

  estimate_is_close(ceiling, peak)
  estimate = estimate_level(dividend_of(ceiling), peak)
  prove low_bits_of(ceiling) -% (u32(estimate) *% peak) == ceiling * unity - estimate * peak
}

spec fn LimiterLanes.lane(self, k: Size) -> Envelope {
  require k < row_size

  Envelope {
    ceiling: @ceiling[k],
    lap_size: @lap_size[k],
    attack_step: @attack_step[k],
    level: @level[k],
    this_lap: @peak_this_lap[k],
    last_lap: @peak_last_lap[k],
    left: @left_in_lap[k],
  }
}

spec fn column(frames: Frames, k: Size) -> [Sample] {
  require k < row_size

  frames.map(row => row[k])
}

// Whether no other lane works on its tile. Only the lanes that have no strip share one.
spec fn is_alone(lanes: Lanes, k: Size) -> Bool {
  require k < row_size

  every other in 0..row_size { other == k or lanes[other] != lanes[k] }
}

// Whether those are lane `k`'s values after that many frames.
spec fn LimiterLanes.has_heard(
  self,
  frames: Frames,
  k: Size,
  count: Int,
  level: Int,
  this_lap: Int,
  last_lap: Int,
  left: Int,
) -> Bool {
  require k < row_size

  first = @lane(k)
  not first.is_valid()
    or first.after(column(frames, k), count)
      == Envelope { ..first, level, this_lap, last_lap, left }
}

spec fn is_turned_down(
  output: Tile,
  waited: Tile,
  first: Envelope,
  input: [Sample],
  count: Int,
) -> Bool {
  every i in 0..min(count, tile_size) {
    output[i] == scaled(waited[i], first.after(input, i + 1).level)
  }
}

spec fn has_row_turned_down(after: Tile, before: Tile, start: Int, levels: Levels) -> Bool {
  every i in 0..tile_size {
    after[i]
      == if start <= i < start + row_size {
        scaled(before[i], levels[i - start])
      } else {
        before[i]
      }
  }
}

spec fn Envelope.shortened(self) -> Envelope {
  Envelope { ..self, lap_size: min(@lap_size, tile_size + 1), left: min(@left, tile_size + 1) }
}

spec fn Envelope.agrees_with(self, other: Envelope) -> Bool {
  @level == other.level and @this_lap == other.this_lap and @last_lap == other.last_lap
}

// Within a tile, it makes no difference when a lap ends if that's after the tile.
proof fn short_laps_agree(first: Envelope, input: [Sample], same_input: [Sample], frames: Int) {
  require first.is_valid(), 0 <= frames <= tile_size
  require every i in 0..frames { input.get(i) == same_input.get(i) }

  (long, short) = (first.after(input, frames), first.shortened().after(same_input, frames))

  claim short.left == long.left or min(short.left, long.left) > tile_size - frames
  claim every i in 0..=frames {
    first.shortened().after(same_input, i).agrees_with(first.after(input, i))
  }

  if frames > 0 { short_laps_agree(first, input, same_input, frames - 1) }
}

// Takes one limiter through the steps that `run_limiters` does, whatever is in the other lanes.
internal fn limit_in_lane(
  edit state: Limiter,
  k: Size,
  lanes: Lanes,
  edit all: LimiterLanes,
  edit tiles: Tiles,
  edit frames: Frames,
  count: Count,
) {
  require k < row_size
  proved require state.is_ready() and is_alone(lanes, k)

  claim state.follows(old state, (old tiles)[lanes[k]], tiles[lanes[k]], count)
  claim state.is_ready()
    and every i in 0..count { Int(tiles[lanes[k]][i]).abs() <= old state.ceiling }

  spec (before, input) = (state, tiles[lanes[k]])
  turn_into_frames(tiles, lanes, edit frames, count)
  state.enter_lane(edit all, k, edit tiles[lanes[k]], count)
  all.turn_down(frames, lanes, edit tiles, count)
  state.leave_lane(all, k, count)

  proof short_laps_agree(before.envelope(), input, column(frames, k), count)
  proof laps_go_by(before.envelope(), input, count)
  proof nothing_gets_past(before, state, input, tiles[lanes[k]], count)
}

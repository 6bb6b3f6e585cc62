// Why a limiter does the same in a vector's lane as it does alone.

part of effects

proof fn estimate_is_close(ceiling: Sample, peak: u32) {
  require 0 <= ceiling <= peak, 1 <= peak <= 1 << 31

  estimate = estimate_level(dividend_of(ceiling), peak)

  claim estimate * peak <= ceiling * unity < (estimate + 2) * peak

  quotient = dividend_of(ceiling) / F32(peak)

  // The rounded quotient is never over the true one, and is less than a half under it.
  exact = F64(ceiling) * 65536.0
  prove F64(quotient) * F64(peak) <= exact <= (F64(quotient) + 0.5) * F64(peak)
  prove F64(estimate) <= F64(quotient) <= F64(estimate) + 1.0
}

proof fn division_is_exact(ceiling: Sample, peak: u32) {
  require 0 <= ceiling <= peak, 1 <= peak <= 1 << 31

  claim divide(dividend_of(ceiling), low_bits_of(ceiling), peak) == ceiling * unity / peak

  estimate_is_close(ceiling, peak)
  estimate = estimate_level(dividend_of(ceiling), peak)
  prove low_bits_of(ceiling) -% (u32(estimate) *% peak) == ceiling * unity - estimate * peak
}

// Within a tile, it makes no difference when a lap ends if that's after the tile.
proof fn short_laps_agree(first: Envelope, input: [Sample], same_input: [Sample], frames: Int) {
  require first.is_valid(), 0 <= frames <= tile_size
  require every i in 0..frames { input.get(i) == same_input.get(i) }

  (long, short) = (first.after(input, frames), first.shortened().after(same_input, frames))

  claim short.left == long.left or min(short.left, long.left) > tile_size - frames
  claim every i in 0..=frames {
    first.shortened().after(same_input, i).agrees_with(first.after(input, i))
  }

  if frames > 0 { short_laps_agree(first, input, same_input, frames - 1) }
}

// Takes one limiter through the steps that `run_limiters` does, whatever is in the other lanes.
internal fn limit_in_lane(
  edit state: Limiter,
  k: Size,
  lanes: Lanes,
  edit all: LimiterLanes,
  edit tiles: Tiles,
  edit frames: Frames,
  count: Count,
) {
  require k < row_size
  proved require state.is_ready() and is_alone(lanes, k)

  claim state.follows(old state, (old tiles)[lanes[k]], tiles[lanes[k]], count)
  claim state.is_ready()
    and every i in 0..count { Int(tiles[lanes[k]][i]).abs() <= old state.ceiling }

  spec (before, input) = (state, tiles[lanes[k]])
  turn_into_frames(tiles, lanes, edit frames, count)
  state.enter_lane(edit all, k, edit tiles[lanes[k]], count)
  all.turn_down(frames, lanes, edit tiles, count)
  state.leave_lane(all, k, count)

  proof short_laps_agree(before.envelope(), input, column(frames, k), count)
  proof laps_go_by(before.envelope(), input, count)
  proof nothing_gets_past(before, state, input, tiles[lanes[k]], count)
}

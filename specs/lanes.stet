// The words for claims about limiters that run in a vector's lanes.

part of effects

spec fn LimiterLanes.lane(self, k: Size) -> Envelope {
  require k < row_size

  Envelope {
    ceiling: @ceiling[k],
    lap_size: @lap_size[k],
    attack_step: @attack_step[k],
    level: @level[k],
    this_lap: @peak_this_lap[k],
    last_lap: @peak_last_lap[k],
    left: @left_in_lap[k],
  }
}

spec fn column(frames: Frames, k: Size) -> [Sample] {
  require k < row_size

  frames.map(row => row[k])
}

// Whether no other lane works on its tile. Only the lanes that have no strip share one.
spec fn is_alone(lanes: Lanes, k: Size) -> Bool {
  require k < row_size

  every other in 0..row_size { other == k or lanes[other] != lanes[k] }
}

// Whether those are lane `k`'s values after that many frames.
spec fn LimiterLanes.has_heard(
  self,
  frames: Frames,
  k: Size,
  count: Int,
  level: Int,
  this_lap: Int,
  last_lap: Int,
  left: Int,
) -> Bool {
  require k < row_size

  first = @lane(k)
  not first.is_valid()
    or first.after(column(frames, k), count)
      == Envelope { ..first, level, this_lap, last_lap, left }
}

spec fn is_turned_down(
  output: Tile,
  waited: Tile,
  first: Envelope,
  input: [Sample],
  count: Int,
) -> Bool {
  every i in 0..min(count, tile_size) {
    output[i] == scaled(waited[i], first.after(input, i + 1).level)
  }
}

spec fn has_row_turned_down(after: Tile, before: Tile, start: Int, levels: Levels) -> Bool {
  every i in 0..tile_size {
    after[i]
      == if start <= i < start + row_size {
        scaled(before[i], levels[i - start])
      } else {
        before[i]
      }
  }
}

spec fn Envelope.shortened(self) -> Envelope {
  Envelope { ..self, lap_size: min(@lap_size, tile_size + 1), left: min(@left, tile_size + 1) }
}

spec fn Envelope.agrees_with(self, other: Envelope) -> Bool {
  @level == other.level and @this_lap == other.this_lap and @last_lap == other.last_lap
}

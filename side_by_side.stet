// Runs many strips of stock effects at once.
//
// A filter or a limiter needs each frame's result for the next, so it can't fill a vector with its
// own frames. Here sixteen of them each take one lane instead.

part of effects

// Sixteen tiles turned on their side, so that a row has one frame of each.
internal type Frames = [Row; tile_size]

// The tile that each lane works on.
type Lanes = [Lane; row_size]
type Lane = u8 where it <= max_strips

// With fewer of a kind than this, it's quicker to run them one at a time.
const min_filters = 3
const min_limiters = 5

// The strips whose next effect is of one kind.
type Queue { strips: [StripIndex; max_strips] = [0; max_strips], size: Size = 0 }

inline fn Queue.push(edit self, strip: StripIndex) {
  @strips[@size] = strip
  @size += 1
}

// Runs each strip on its own tile. `seats` has all of the first strip's effects, then all of the
// second's, and so on, and `ends` says where each strip's end.
internal simd fn run_strips<P: Processor>(
  edit seats: [P?],
  ends: [Size],
  edit tiles: Tiles,
  edit frames: Frames,
  count: Count,
) {
  require ends.size <= max_strips

  simd512.enable()
  var next = [Size(0); max_strips], filters = Queue {}, limiters = Queue {}, moving = Queue {}
  for strip in 0..ends.size {
    if strip > 0 { next[strip] = ends[strip - 1] }
    moving.push(StripIndex(strip))
  }

  loop {
    // Each strip goes as far as it can alone.
    for strip in moving.strips[..moving.size] {
      var at = next[strip], has_stopped = false
      edit samples = tiles[strip]
      while at < ends[strip] {
        lent_effects.borrow(edit seats[at], (edit effect) => match edit effect {
          :gain(level) => amplify(edit samples, level)
          :echo(state) => state.process(edit samples, count)
          :low_pass(_) => {
            filters.push(strip)
            has_stopped = true
          }
          :limiter(state) => if not state.pass_if_quiet(edit samples, count) {
            limiters.push(strip)
            has_stopped = true
          }
        })

        if has_stopped { break }
        at += 1
      }

      next[strip] = at
    }

    // Limiters cost the most, so they wait until they fill the lanes, or no more can join them.
    is_filters = filters.size > 0 and limiters.size < row_size
    edit waiting = if is_filters { filters } else { limiters }
    if waiting.size == 0 { return }
    moving.size = min(waiting.size, row_size)
    waiting.size -= moving.size

    var places = [Size(0); row_size], lanes: Lanes = [max_strips; row_size]
    for k in 0..moving.size {
      strip = waiting.strips[waiting.size + k]
      (moving.strips[k], lanes[k], places[k]) = (strip, strip, next[strip])
      next[strip] += 1
    }

    if is_filters {
      run_filters(edit seats, places[..moving.size], lanes, edit tiles, edit frames, count)
    } else {
      run_limiters(edit seats, places[..moving.size], lanes, edit tiles, edit frames, count)
    }
  }
}

inline fn borrow_filter<P: Processor>(edit seat: P?, borrow: fn(edit LowPass)) {
  lent_effects.borrow(edit seat, (edit effect) => {
    :low_pass(state) = edit effect else panic("a processor always lends the same effect")
    borrow(edit state)
  })
}

inline fn borrow_limiter<P: Processor>(edit seat: P?, borrow: fn(edit Limiter)) {
  lent_effects.borrow(edit seat, (edit effect) => {
    :limiter(state) = edit effect else panic("a processor always lends the same effect")
    borrow(edit state)
  })
}

simd fn run_filters<P: Processor>(
  edit seats: [P?],
  places: [Size],
  lanes: Lanes,
  edit tiles: Tiles,
  edit frames: Frames,
  count: Count,
) {
  require places.size <= row_size

  simd512.enable()
  if places.size < min_filters {
    for k, at in places {
      borrow_filter(edit seats[at], (edit state) => { state.process(edit tiles[lanes[k]], count) })
    }

    return
  }

  var speeds: [Cut; row_size] = [0; row_size], outputs: [Smoothed; row_size] = [0; row_size]
  for k, at in places {
    borrow_filter(edit seats[at], (edit state) => {
      (speeds[k], outputs[k]) = (state.speed, state.output)
    })
  }

  turn_into_frames(tiles, lanes, edit frames, count)
  outputs = filter_frames(edit frames[..count], speeds, outputs)
  turn_into_tiles(frames, lanes, edit tiles, count)

  for k, at in places {
    borrow_filter(edit seats[at], (edit state) => { state.output = outputs[k] })
  }
}

inline fn filter_frames(
  edit frames: [Row],
  speeds: [Cut; row_size],
  first_outputs: [Smoothed; row_size],
) -> [Smoothed; row_size] {
  var outputs: [Smoothed; row_size] = [0; row_size]
  for k in 0..row_size { outputs[k] = first_outputs[k] }
  for edit frame in frames {
    var row = frame
    for k in 0..row_size {
      outputs[k] = smooth(outputs[k], row[k], speeds[k])
      row[k] = Sample(outputs[k] >> 16)
    }

    frame = row
  }

  outputs
}

// Sixteen limiters' fields. A lap that ends after this tile is counted as ending just after it.
type LimiterLanes {
  ceiling: Row = [0; row_size],
  lap_size: [u32; row_size] = [0; row_size],
  left_in_lap: [u32; row_size] = [0; row_size],
  level: Levels = [0; row_size],
  attack_step: Levels = [0; row_size],
  peak_this_lap: [u32; row_size] = [1; row_size],
  peak_last_lap: [u32; row_size] = [1; row_size],
}

type Levels = [Cut; row_size]

simd fn run_limiters<P: Processor>(
  edit seats: [P?],
  places: [Size],
  lanes: Lanes,
  edit tiles: Tiles,
  edit frames: Frames,
  count: Count,
) {
  require places.size <= row_size

  simd512.enable()
  if places.size < min_limiters {
    for k, at in places {
      borrow_limiter(edit seats[at], (edit state) => { state.process(edit tiles[lanes[k]], count) })
    }

    return
  }

  turn_into_frames(tiles, lanes, edit frames, count)
  var all = LimiterLanes {}
  for k, at in places {
    borrow_limiter(edit seats[at], (edit state) => {
      state.enter_lane(edit all, k, edit tiles[lanes[k]], count)
    })
  }

  all.turn_down(frames, lanes, edit tiles, count)

  for k, at in places {
    borrow_limiter(edit seats[at], (edit state) => { state.leave_lane(all, k, count) })
  }
}

inline fn Limiter.enter_lane(
  edit self,
  edit all: LimiterLanes,
  k: Size,
  edit samples: Tile,
  count: Count,
) {
  require k < row_size

  claim all.lane(k) == (old self).envelope().shortened()
  claim every other in 0..row_size { other == k or all.lane(other) == (old all).lane(other) }
  claim samples[..count] + @queue() == (old self).queue() + (old samples)[..count]
  claim @envelope() == (old self).envelope()

  all.ceiling[k] = @ceiling
  all.lap_size[k] = u32(min(@lookahead, tile_size + 1))
  all.left_in_lap[k] = u32(min(@left_in_lap, tile_size + 1))
  all.level[k] = @level
  all.attack_step[k] = @attack_step
  all.peak_this_lap[k] = @peak_this_lap
  all.peak_last_lap[k] = @peak_last_lap
  @delay(edit samples, count)
}

inline fn Limiter.leave_lane(edit self, all: LimiterLanes, k: Size, count: Count) {
  @level = all.level[k]
  @peak_this_lap = all.peak_this_lap[k]
  @peak_last_lap = all.peak_last_lap[k]
  @count_off(count)
}

// `frames` has what's going in, and `tiles` has what has finished waiting.
inline fn LimiterLanes.turn_down(
  edit self,
  frames: Frames,
  lanes: Lanes,
  edit tiles: Tiles,
  count: Count,
) {
  claim every k in 0..row_size {
    first = (old self).lane(k)
    if first.is_valid() { @lane(k).agrees_with(first.after(column(frames, k), count)) }
  }

  claim every k in 0..row_size {
    if (old self).lane(k).is_valid() and is_alone(lanes, k) {
      is_turned_down(
        tiles[lanes[k]],
        (old tiles)[lanes[k]],
        (old self).lane(k),
        column(frames, k),
        count,
      )
    }
  }

  var level = @level, left = copy @left_in_lap, this_lap = @peak_this_lap, last_lap = @peak_last_lap
  var lowest = [u32(0); row_size], dividend = [F32(0); row_size], low_bits = [u32(0); row_size]
  for k in 0..row_size {
    lowest[k] = lowest_peak(@ceiling[k])
    dividend[k] = dividend_of(@ceiling[k])
    low_bits[k] = low_bits_of(@ceiling[k])
  }

  spec waited = tiles
  var levels: [Levels; row_size] = [[0; row_size]; row_size]
  for square in 0..count.ceil_div(row_size) {
    invariant every j in 0..row_size {
      if @lane(j).is_valid() and is_alone(lanes, j) {
        is_turned_down(
          tiles[lanes[j]],
          waited[lanes[j]],
          @lane(j),
          column(frames, j),
          min(square * row_size, count),
        ) and every i in square * row_size..tile_size { tiles[lanes[j]][i] == waited[lanes[j]][i] }
      }
    }

    start = square * row_size
    for i in 0..min(row_size, count - start) {
      invariant every j in 0..row_size {
        every done in 0..i {
          if @lane(j).is_valid() {
            levels[done][j] == @lane(j).after(column(frames, j), start + done + 1).level
          }
        }
      }

      row = frames[start + i]
      for k in 0..row_size {
        invariant every j in 0..row_size {
          @has_heard(frames, j, start + i + Int(j < k), level[j], this_lap[j], last_lap[j], left[j])
        }

        this_lap[k] = max(this_lap[k], row[k].abs())
        proof if @lane(k).is_valid() {
          division_is_exact(@ceiling[k], max(this_lap[k], last_lap[k]))
        }

        target = divide(dividend[k], low_bits[k], max(this_lap[k], last_lap[k]))
        level[k] = next_level(level[k], target, @attack_step[k])

        has_ended = left[k] <= 1
        last_lap[k] = if has_ended { this_lap[k] } else { last_lap[k] }
        this_lap[k] = if has_ended { lowest[k] } else { this_lap[k] }
        left[k] = if has_ended { @lap_size[k] } else { left[k] - 1 }
      }

      levels[i] = level
    }

    turn_square_down(edit tiles, lanes, start, transposed(levels))
  }

  (@level, @peak_this_lap, @peak_last_lap) = (level, this_lap, last_lap)
}

// Turns down one row of each lane's tile.
inline fn turn_square_down(
  edit tiles: Tiles,
  lanes: Lanes,
  start: Size,
  levels: [Levels; row_size],
) {
  claim every k in 0..row_size {
    if is_alone(lanes, k) {
      has_row_turned_down(tiles[lanes[k]], (old tiles)[lanes[k]], start, levels[k])
    }
  }

  spec before = tiles
  for lane in 0..row_size {
    invariant every k in 0..row_size {
      if is_alone(lanes, k) {
        if k < lane {
          has_row_turned_down(tiles[lanes[k]], before[lanes[k]], start, levels[k])
        } else {
          tiles[lanes[k]] == before[lanes[k]]
        }
      }
    }

    edit samples = tiles[lanes[lane]]
    put_row(edit samples, start, turn_row_down(row_at(samples, start), levels[lane]))
  }
}

// This is 2^-21 under, and the four roundings on the way to a quotient add at most 2^-22.
const a_little_under_unity: F32 = 65535.96875

// Gives `safe_level`, from the ceiling times `a_little_under_unity`, and the low bits of the
// ceiling times `unity`. The estimate is right or 1 too low. So the remainder is less than twice
// the peak, and its low 32 bits are all of it.
inline fn divide(dividend: F32, low_bits: u32, peak: u32) -> Cut {
  estimate = estimate_level(dividend, peak)
  remainder = low_bits -% (u32(estimate) *% peak)
  if remainder >= peak { estimate + 1 } else { estimate }
}

inline fn dividend_of(ceiling: Sample) -> F32 { F32(ceiling) * a_little_under_unity }
inline fn low_bits_of(ceiling: Sample) -> u32 { u32.wrap(ceiling) <<% 16 }

inline fn estimate_level(dividend: F32, peak: u32) -> i32 {
  i32((dividend / F32(peak)).to_int_clamped(0, unity - 1))
}

inline fn turn_into_frames(tiles: Tiles, lanes: Lanes, edit frames: Frames, count: Count) {
  claim every i in 0..count {
    every k in 0..row_size { frames[i][k] == tiles[lanes[k]][i] }
  }

  for square in 0..count.ceil_div(row_size) {
    start = square * row_size
    var rows = [[Sample(0); row_size]; row_size]
    for lane in 0..row_size { rows[lane] = row_at(tiles[lanes[lane]], start) }
    turned = transposed(rows)
    for i in 0..row_size { frames[start + i] = turned[i] }
  }
}

inline fn turn_into_tiles(frames: Frames, lanes: Lanes, edit tiles: Tiles, count: Count) {
  for square in 0..count.ceil_div(row_size) {
    start = square * row_size
    var rows = [[Sample(0); row_size]; row_size]
    for i in 0..row_size { rows[i] = frames[start + i] }
    turned = transposed(rows)
    for lane in 0..row_size { put_row(edit tiles[lanes[lane]], start, turned[lane]) }
  }
}

inline fn transposed<T: Plain>(rows: [[T; row_size]; row_size]) -> [[T; row_size]; row_size] {
  claim every i in 0..row_size {
    every k in 0..row_size { identical(result[i][k], rows[k][i]) }
  }

  var turned = rows
  for i in 0..row_size {
    for k in 0..row_size { turned[i][k] = rows[k][i] }
  }

  turned
}

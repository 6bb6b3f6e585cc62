// The wires that leave a group of strips. Each strip's output is kept once, in a history, and each
// of its wires is a tap that reads from there at its own delay.

part specs/outlet, proofs/outlet

import cpu/simd512
import ./history { History }
import ./parcel { Parcel, wrapping_sum }
import ./tile {
  StripIndex, Count, Rows, Sample, Tiles, max_strips, put_rows, row_size, rows_in_tile, tile_size,
}

// A tap is silent until its outlet has played `silence` frames. What the history has from before
// then was never sent along this wire.
pub data Tap { strip: StripIndex, delay: Size, silence: Size } where silence <= delay

// Returns a wire that has carried nothing yet.
pub fn Tap.new(strip: StripIndex, delay: Size) -> Tap {
  claim result.strip == strip and result.delay == delay and result.silence == delay
  claim every history: History { result.waiting(history, 0).all(sample => sample == 0) }

  Tap { strip, delay, silence: delay }
}

// The taps that fill one parcel. `ends` says where each part's end, and no part has more than
// `most_taps`.
pub type Send {
  pub taps: List<Tap>,
  pub readonly ends: List<Size>,
  most_taps: Size,
  pub parcel: Parcel,
}
  claim @most_taps <= max_strips
  claim every part, end in @ends { 0 <= end - first_of(@ends, part) <= @most_taps }

// A part has one tap at most from each strip.
pub fn Send.new(take taps: List<Tap>, take ends: List<Size>, take parcel: Parcel) -> Send {
  claim result.taps == taps and result.ends == ends and identical(result.parcel, parcel)

  var most_taps: Size = 0, first: Size = 0
  for end in ends {
    if not (first <= end <= first + max_strips) {
      panic("a part has more taps than there are strips")
    }

    (most_taps, first) = (max(most_taps, end - first), end)
  }

  Send { taps, ends, most_taps, parcel }
}

pub data Outlet { histories: List<History> = [], sends: List<Send> = [], frames_played: Size = 0 }

// Carries on a wire from the last version, whose outlet had played that many frames. A delay that
// has grown plays silence first, and one that has shrunk skips the oldest.
pub fn Tap.continue_from(edit self, earlier: Tap, played: Size) {
  claim @strip == old @strip and @delay == old @delay and @carries_on(earlier, played)

  in_flight = earlier.delay - max(earlier.silence - played, 0)
  @silence = max(@delay - in_flight, 0)
}

// Sends one tile of each strip's output. `start` is where that comes in its block.
pub simd fn Outlet.send(edit self, tiles: Tiles, start: Size, count: Count) {
  // The oldest `count` samples come out of each wire, and the others go on waiting in order.
  claim @has_shape_of(old self)
  claim every tap: Tap {
    if reaches(old @histories, tap) {
      reaches(@histories, tap)
        and tap.waiting(@histories[tap.strip], @frames_played)
          == (old self).passing(tap, tiles, count)[count..]
    }
  }

  // Each part of each parcel gets the exact sum of what came out of its wires.
  claim @sends.size == old @sends.size
  claim every number, send in @sends {
    send.is_filled_from((old @sends)[number], start, count) and every part in 0..send.ends.size {
      every i in 0..count {
        send.parcel.sum_at(part, start, i) == (old self).coming_out(
          send.taps,
          first_of(send.ends, part),
          send.ends[part],
          tiles,
          count,
          i,
        )
      }
    }
  }

  claim never allocates
  claim never frees

  simd512.enable()
  spec earlier = self
  for strip, edit history in @histories { history.write(tiles[strip], count) }

  for edit send in @sends {
    send.fill(@histories, @frames_played, start, count)
    prove every part in 0..send.ends.size {
      every i in 0..count {
        send.parcel.sum_at(part, start, i) == earlier.coming_out(
          send.taps,
          first_of(send.ends, part),
          send.ends[part],
          tiles,
          count,
          i,
        )
      }
    } by {
      reads_what_was_waiting(
        earlier,
        @histories,
        send.taps,
        first_of(send.ends, part),
        send.ends[part],
        tiles,
        count,
        i,
      )
    }
  }

  @frames_played += count
}

inline fn Send.fill(edit self, histories: [History], played: Size, start: Size, count: Count) {
  require @ends.size == @parcel.targets.size
  proved require are_fresh(histories, count)

  claim @is_filled_from(old self, start, count)
  claim every end in @ends {
    every t in 0..end { t < @taps.size and reaches(histories, @taps[t]) }
  }

  claim every part in 0..@ends.size {
    every i in 0..count {
      @parcel.sum_at(part, start, i) == (old self).exact(histories, played, count, part, i)
    }
  }

  spec before = self
  var peaks = [u32(0); row_size], first: Size = 0
  edit sums = @parcel.sums[@parcel.position(0, start)..]
  for part, end in @ends {
    invariant first == first_of(@ends, part)
    invariant part * tile_size <= sums.size
    invariant every done in 0..part {
      every i in 0..count {
        sums[done * tile_size + i] == wrapped(before.exact(histories, played, count, done, i))
      }
    }

    var total = [[Sample(0); row_size]; rows_in_tile]
    for at, tap in @taps[first..end] {
      invariant every t in 0..first + at { t < @taps.size and reaches(histories, @taps[t]) }
      invariant are_under(peaks, @taps, histories, played, count, first + at)
      invariant every i in 0..count {
        total[i / row_size][i % row_size]
          == wrapped(heard_together(@taps, histories, played, count, first, first + at, i))
      }

      add_rows(edit total, edit peaks, tap.read(histories, played, count))
    }

    put_rows(edit sums.chunk(part, tile_size), total)
    first = end
  }

  var peak: u32 = 0
  for k in 0..row_size {
    invariant every done in 0..k { peaks[done] <= peak }

    peak = max(peak, peaks[k])
  }

  prove every part in 0..@ends.size {
    every i in 0..count {
      before.exact(histories, played, count, part, i).abs() <= Int(peak) * @most_taps
    }
  } by {
    sum_is_bounded(@taps, histories, played, count, first_of(@ends, part), @ends[part], i, peak)
  }

  if start == 0 { @parcel.bound = 0 }
  was_loud = @parcel.is_loud()
  @parcel.bound = max(@parcel.bound, Int(peak) * @most_taps)
  if not @parcel.is_loud() { return }

  if not was_loud { @parcel.carries[..@parcel.position(0, start)].fill(0) }
  @find_carries(histories, played, start, count)
}

inline fn add_rows(edit total: Rows, edit peaks: [u32; row_size], rows: Rows) {
  claim every k in 0..row_size { peaks[k] >= (old peaks)[k] }
  claim every r in 0..rows_in_tile {
    every k in 0..row_size {
      total[r][k] == (old total)[r][k] +% rows[r][k] and Int(rows[r][k]).abs() <= peaks[k]
    }
  }

  for r in 0..rows_in_tile {
    total[r] = wrapping_sum(total[r], rows[r])
    for k in 0..row_size { peaks[k] = max(peaks[k], rows[r][k].abs()) }
  }
}

simd fn Send.find_carries(
  edit self,
  histories: [History],
  played: Size,
  start: Size,
  count: Count,
) {
  proved require are_fresh(histories, count)

  spec offset = start * old @parcel.targets.size

  claim @taps == old @taps and @ends == old @ends and @parcel.targets == old @parcel.targets
  claim @parcel.sums == old @parcel.sums and @parcel.bound == old @parcel.bound
  claim every at in 0..offset { @parcel.carries.get(at) == (old @parcel.carries).get(at) }
  claim every part in 0..@ends.size {
    every i in 0..count {
      @parcel.carries.get(offset + part * tile_size + i) is some(carry)
        and carry == carry_of((old self).exact(histories, played, count, part, i))
    }
  }

  simd512.enable()
  var first: Size = 0
  for part, end in @ends {
    invariant first == first_of(@ends, part)

    var total = [[0; row_size]; rows_in_tile]
    for at, tap in @taps[first..end] {
      invariant every i in 0..count {
        total[i / row_size][i % row_size]
          == heard_together(@taps, histories, played, count, first, first + at, i)
      }

      add_widened(edit total, tap.read(histories, played, count))
    }

    put_carries(edit @parcel.carries[@parcel.position(part, start)..][..tile_size], total)
    first = end
  }
}

type WideRows = [[Int; row_size]; rows_in_tile]

inline fn add_widened(edit total: WideRows, rows: Rows) {
  claim every r in 0..rows_in_tile {
    every k in 0..row_size { total[r][k] == (old total)[r][k] +% Int(rows[r][k]) }
  }

  for r in 0..rows_in_tile {
    for k in 0..row_size { total[r][k] = total[r][k] +% Int(rows[r][k]) }
  }
}

inline fn put_carries(edit carries: [i8], total: WideRows) {
  require carries.size == tile_size

  claim every i in 0..tile_size {
    carries[i] == (total[i / row_size][i % row_size] +% (1 << 31)) >> 32
  }

  for r in 0..rows_in_tile {
    for k in 0..row_size {
      carries[r * row_size + k] = i8((total[r][k] +% (1 << 31)) >> 32)
    }
  }
}

inline fn Tap.read(self, histories: [History], played: Size, count: Count) -> Rows {
  require @strip < histories.size, @delay <= histories[@strip].longest_delay()
  proved require are_fresh(histories, count)

  claim every r in 0..rows_in_tile {
    every k in 0..row_size {
      at = r * row_size + k
      if at < count {
        result[r][k] == @sample(histories[@strip], played, @delay + count, at)
      }
    }
  }

  // A delay that has just grown would be read from pages that aren't in any cache.
  if @silence - played >= count { return [[0; row_size]; rows_in_tile] }

  var rows = histories[@strip].since(count + @delay)
  if @silence > played {
    silent = i32(min(@silence - played, tile_size))
    for r in 0..rows_in_tile {
      for k in 0..row_size {
        rows[r][k] = if i32(r * row_size + k) < silent { 0 } else { rows[r][k] }
      }
    }
  }

  rows
}

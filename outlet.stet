// The wires that leave a group of strips. Each strip's output is kept once, in a history, and each
// of its wires is a tap that reads from there at its own delay.

import cpu/simd512
import ./history { History }
import ./parcel { Parcel, wrapping_sum }
import ./tile { Chain, Count, Row, Sample, Tiles, put_row, row_at, row_size, tile_size }

// A tap is silent until its outlet has played `silence` frames. What the history has from before
// then was never sent along this wire.
pub data Tap { strip: Chain, delay: Size, silence: Size }

// The taps that fill one parcel. `ends` says where each part's end, and no part has more than
// `most_taps`.
pub data Send { taps: List<Tap>, ends: List<Size>, most_taps: Size, parcel: Parcel }

pub fn Send.new(take taps: List<Tap>, take ends: List<Size>, take parcel: Parcel) -> Send {
  var most_taps: Size = 0, first: Size = 0
  for end in ends { (most_taps, first) = (max(most_taps, end - first), end) }
  Send { taps, ends, most_taps, parcel }
}

pub data Outlet { histories: List<History> = [], sends: List<Send> = [], frames_played: Size = 0 }

// How many samples are on their way along a wire, not counting its silence.
pub fn Outlet.in_flight(self, tap: Tap) -> Size { tap.delay - max(tap.silence - @frames_played, 0) }

// Carries on a wire from the last version. A delay that has grown plays silence first, and one that
// has shrunk skips the oldest.
pub fn Tap.continue_with(edit self, in_flight: Size) { @silence = max(@delay - in_flight, 0) }

// Sends one tile of each strip's output. `start` is where that comes in its block.
pub simd fn Outlet.send(edit self, tiles: Tiles, start: Size, count: Count) {
  claim never allocates
  claim never frees

  simd512.enable()
  for strip, edit history in @histories { history.write(tiles[strip], count) }
  for edit send in @sends { send.fill(@histories, @frames_played, start, count) }
  @frames_played += count
}

const rows_in_tile = tile_size / row_size

inline fn Send.fill(edit self, histories: [History], played: Size, start: Size, count: Count) {
  var peaks = [u32(0); row_size], first: Size = 0
  edit sums = @parcel.sums[@parcel.position(0, start)..]
  for part, end in @ends {
    var total = [[Sample(0); row_size]; rows_in_tile]
    for tap in @taps[first..end] {
      rows = tap.read(histories, played, count)
      for r in 0..rows_in_tile {
        total[r] = wrapping_sum(total[r], rows[r])
        for k in 0..row_size { peaks[k] = max(peaks[k], rows[r][k].abs()) }
      }
    }

    edit sum = sums.chunk(part, tile_size)
    for r in 0..rows_in_tile { put_row(edit sum, r * row_size, total[r]) }
    first = end
  }

  var peak: u32 = 0
  for k in 0..row_size { peak = max(peak, peaks[k]) }
  if start == 0 { @parcel.bound = 0 }
  was_loud = @parcel.is_loud()
  @parcel.bound = max(@parcel.bound, Int(peak) * @most_taps)
  if not @parcel.is_loud() { return }

  if not was_loud { @parcel.carries[..@parcel.position(0, start)].fill(0) }
  @find_carries(histories, played, start, count)
}

simd fn Send.find_carries(
  edit self,
  histories: [History],
  played: Size,
  start: Size,
  count: Count,
) {
  simd512.enable()
  var first: Size = 0
  for part, end in @ends {
    // A part has one tap at most from each strip, so these sums can't wrap.
    var total = [[0; row_size]; rows_in_tile]
    for tap in @taps[first..end] {
      rows = tap.read(histories, played, count)
      for r in 0..rows_in_tile {
        for k in 0..row_size { total[r][k] = total[r][k] +% Int(rows[r][k]) }
      }
    }

    edit carries = @parcel.carries[@parcel.position(part, start)..][..tile_size]
    for r in 0..rows_in_tile {
      for k in 0..row_size {
        carries[r * row_size + k] = i8((total[r][k] +% (1 << 31)) >> 32)
      }
    }

    first = end
  }
}

inline fn Tap.read(self, histories: [History], played: Size, count: Count) -> [Row; rows_in_tile] {
  samples = histories[@strip].since(count + @delay)
  var rows = [[Sample(0); row_size]; rows_in_tile]
  for r in 0..rows_in_tile { rows[r] = row_at(samples, r * row_size) }
  if @silence > played {
    silent = i32(min(@silence - played, tile_size))
    for r in 0..rows_in_tile {
      for k in 0..row_size {
        rows[r][k] = if i32(r * row_size + k) < silent { 0 } else { rows[r][k] }
      }
    }
  }

  rows
}

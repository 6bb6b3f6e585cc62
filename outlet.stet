// The wires that leave a group of strips. Each strip's output is kept once, in a history, and each
// of its wires is a tap that reads from there at its own delay.

import cpu/simd512
import ./history { History }
import ./parcel { Parcel, wrapping_sum }
import ./tile { Chain, Count, Row, Sample, Tiles, put_row, row_at, row_size, tile_size }

// A tap is silent until its outlet has played `silence` frames. What the history has from before
// then was never sent along this wire.
pub data Tap { strip: Chain, delay: Size, silence: Size } where silence <= delay

// Returns a wire that has carried nothing yet.
pub fn Tap.new(strip: Chain, delay: Size) -> Tap {
  claim result.strip == strip and result.delay == delay
  claim every history: History { result.waiting(history, 0).all(sample => sample == 0) }

  Tap { strip, delay, silence: delay }
}

// The samples that have gone into a wire and not yet come out, oldest first.
pub spec fn Tap.waiting(self, history: History, played: Int) -> [Sample] {
  range_list(0, @delay).map(k => @sample(history, played, @delay, k))
}

// Sample `k` of the last `size` to go into a wire.
spec fn Tap.sample(self, history: History, played: Int, size: Int, k: Int) -> Sample {
  if k < @silence - played { 0 } else { history.held.get(history.held.size - size + k) else 0 }
}

// The taps that fill one parcel. `ends` says where each part's end, and no part has more than
// `most_taps`.
pub data Send { taps: List<Tap>, ends: List<Size>, most_taps: Size, parcel: Parcel }

pub fn Send.new(take taps: List<Tap>, take ends: List<Size>, take parcel: Parcel) -> Send {
  var most_taps: Size = 0, first: Size = 0
  for end in ends { (most_taps, first) = (max(most_taps, end - first), end) }
  Send { taps, ends, most_taps, parcel }
}

pub data Outlet { histories: List<History> = [], sends: List<Send> = [], frames_played: Size = 0 }

// Carries on a wire from the last version, whose outlet had played that many frames. A delay that
// has grown plays silence first, and one that has shrunk skips the oldest.
pub fn Tap.continue_from(edit self, earlier: Tap, played: Size) {
  claim @strip == old @strip and @delay == old @delay
  claim every before: History {
    every after: History {
      if @delay <= after.longest_delay()
          and earlier.delay <= before.longest_delay()
          and after.carries_on(before) {
        @waiting(after, 0) == resized(earlier.waiting(before, played), @delay)
      }
    }
  }

  in_flight = earlier.delay - max(earlier.silence - played, 0)
  @silence = max(@delay - in_flight, 0)
}

// The newest samples that fit in that size, after enough silence to fill it.
pub spec fn resized(samples: [Sample], size: Size) -> [Sample] {
  range_list(samples.size - size, samples.size).map(at => samples.get(at) else 0)
}

// Whether the tap's history is here, and is long enough for it.
pub spec fn reaches(histories: [History], tap: Tap) -> Bool {
  tap.strip < histories.size and tap.delay <= histories[tap.strip].longest_delay()
}

// What's waiting on a wire, followed by a tile that's about to go in.
pub spec fn Outlet.passing(self, tap: Tap, tiles: Tiles, count: Count) -> [Sample] {
  history = @histories.get(tap.strip) else return []
  tap.waiting(history, @frames_played) + tiles[tap.strip][..count]
}

// Sends one tile of each strip's output. `start` is where that comes in its block.
pub simd fn Outlet.send(edit self, tiles: Tiles, start: Size, count: Count) {
  // The oldest `count` samples come out of each wire, and the others go on waiting in order.
  claim @histories.size == old @histories.size
  claim every tap: Tap {
    if reaches(old @histories, tap) {
      reaches(@histories, tap)
        and tap.waiting(@histories[tap.strip], @frames_played)
          == (old self).passing(tap, tiles, count)[count..]
    }
  }

  claim never allocates
  claim never frees

  simd512.enable()
  spec before = @histories
  for strip, edit history in @histories {
    invariant every done in 0..strip {
      follows(@histories[done], before[done], tiles[done][..count])
    }

    invariant every left in strip..before.size { identical(@histories[left], before[left]) }

    history.write(tiles[strip], count)
  }

  for edit send in @sends { send.fill(@histories, @frames_played, start, count) }
  @frames_played += count
}

spec fn follows(after: History, before: History, samples: [Sample]) -> Bool {
  after.longest_delay() == before.longest_delay()
    and before.longest_delay() >= 0
    and after.held == before.held.last_items(before.longest_delay()) + samples
}

// Whether each history has just been given that many frames.
spec fn are_fresh(histories: [History], count: Count) -> Bool {
  every history in histories { history.held.size == history.longest_delay() + count }
}

const rows_in_tile = tile_size / row_size

inline fn Send.fill(edit self, histories: [History], played: Size, start: Size, count: Count) {
  proved require are_fresh(histories, count)

  var peaks = [u32(0); row_size], first: Size = 0
  edit sums = @parcel.sums[@parcel.position(0, start)..]
  for part, end in @ends {
    var total = [[Sample(0); row_size]; rows_in_tile]
    for tap in @taps[first..end] {
      rows = tap.read(histories, played, count)
      for r in 0..rows_in_tile {
        total[r] = wrapping_sum(total[r], rows[r])
        for k in 0..row_size { peaks[k] = max(peaks[k], rows[r][k].abs()) }
      }
    }

    edit sum = sums.chunk(part, tile_size)
    for r in 0..rows_in_tile { put_row(edit sum, r * row_size, total[r]) }
    first = end
  }

  var peak: u32 = 0
  for k in 0..row_size { peak = max(peak, peaks[k]) }
  if start == 0 { @parcel.bound = 0 }
  was_loud = @parcel.is_loud()
  @parcel.bound = max(@parcel.bound, Int(peak) * @most_taps)
  if not @parcel.is_loud() { return }

  if not was_loud { @parcel.carries[..@parcel.position(0, start)].fill(0) }
  @find_carries(histories, played, start, count)
}

simd fn Send.find_carries(
  edit self,
  histories: [History],
  played: Size,
  start: Size,
  count: Count,
) {
  proved require are_fresh(histories, count)

  simd512.enable()
  var first: Size = 0
  for part, end in @ends {
    // A part has one tap at most from each strip, so these sums can't wrap.
    var total = [[0; row_size]; rows_in_tile]
    for tap in @taps[first..end] {
      rows = tap.read(histories, played, count)
      for r in 0..rows_in_tile {
        for k in 0..row_size { total[r][k] = total[r][k] +% Int(rows[r][k]) }
      }
    }

    edit carries = @parcel.carries[@parcel.position(part, start)..][..tile_size]
    for r in 0..rows_in_tile {
      for k in 0..row_size {
        carries[r * row_size + k] = i8((total[r][k] +% (1 << 31)) >> 32)
      }
    }

    first = end
  }
}

inline fn Tap.read(self, histories: [History], played: Size, count: Count) -> [Row; rows_in_tile] {
  require @strip < histories.size, @delay <= histories[@strip].longest_delay()
  proved require are_fresh(histories, count)

  claim every r in 0..rows_in_tile {
    every k in 0..row_size {
      at = r * row_size + k
      if at < count {
        result[r][k] == @sample(histories[@strip], played, @delay + count, at)
      }
    }
  }

  samples = histories[@strip].since(count + @delay)
  var rows = [[Sample(0); row_size]; rows_in_tile]
  for r in 0..rows_in_tile { rows[r] = row_at(samples, r * row_size) }
  if @silence > played {
    silent = i32(min(@silence - played, tile_size))
    for r in 0..rows_in_tile {
      for k in 0..row_size {
        rows[r][k] = if i32(r * row_size + k) < silent { 0 } else { rows[r][k] }
      }
    }
  }

  rows
}

// The steps from the histories, through the taps, to the sums in a parcel.

part of outlet

spec fn follows(after: History, before: History, samples: [Sample]) -> Bool {
  after.longest_delay() == before.longest_delay()
    and before.longest_delay() >= 0
    and after.held == before.held.last_items(before.longest_delay()) + samples
}

// Whether each history has just been given that many frames.
spec fn are_fresh(histories: [History], count: Count) -> Bool {
  every history in histories { history.held.size == history.longest_delay() + count }
}

// Sample `i` of the tile that comes out of tap `t`, once that many frames have been written.
spec fn heard(taps: [Tap], histories: [History], played: Int, count: Int, t: Int, i: Int) -> Int {
  claim -(1 << 31) <= result < 1 << 31

  tap = taps.get(t) else return 0
  history = histories.get(tap.strip) else return 0
  Int(tap.sample(history, played, tap.delay + count, i))
}

// The exact sum of those, for the taps from `first` up to `end`.
spec fn heard_together(
  taps: [Tap],
  histories: [History],
  played: Int,
  count: Int,
  first: Int,
  end: Int,
  i: Int,
) -> Int {
  decreases end - first
  claim if first <= end {
    -(end - first) * (1 << 31) <= result <= (end - first) * (1 << 31)
  }

  if end <= first { return 0 }
  heard_together(taps, histories, played, count, first, end - 1, i)
    + heard(taps, histories, played, count, end - 1, i)
}

spec fn Send.exact(self, histories: [History], played: Int, count: Int, part: Int, i: Int) -> Int {
  heard_together(@taps, histories, played, count, first_of(@ends, part), @ends.get(part) else 0, i)
}

// What's left of a sum in 32 bits, and how many times 2^32 that leaves out.
spec fn wrapped(sum: Int) -> Int { sum - carry_of(sum) * (1 << 32) }

spec fn carry_of(sum: Int) -> Int { (sum + (1 << 31)) >> 32 }

// Whether no tap before `end` has a sample that's further from 0 than the peak in its lane.
spec fn are_under(
  peaks: [u32; row_size],
  taps: [Tap],
  histories: [History],
  played: Int,
  count: Count,
  end: Int,
) -> Bool {
  every t in 0..end {
    every i in 0..count {
      heard(taps, histories, played, count, t, i).abs() <= peaks[i % row_size]
    }
  }
}

proof fn sum_is_bounded(
  taps: [Tap],
  histories: [History],
  played: Int,
  count: Int,
  first: Int,
  end: Int,
  i: Int,
  peak: Int,
) {
  require first <= end
  require every t in first..end { heard(taps, histories, played, count, t, i).abs() <= peak }
  decreases end - first

  claim heard_together(taps, histories, played, count, first, end, i).abs() <= (end - first) * peak

  if first < end {
    sum_is_bounded(taps, histories, played, count, first, end - 1, i, peak)
  }
}

proof fn reads_what_was_waiting(
  outlet: Outlet,
  histories: [History],
  taps: [Tap],
  first: Size,
  end: Size,
  tiles: Tiles,
  count: Count,
  i: Size,
) {
  require i < count, histories.size == outlet.histories.size
  require every t in 0..end { t < taps.size and reaches(histories, taps[t]) }
  require every strip in 0..histories.size {
    strip <= max_strips
      and follows(histories[strip], outlet.histories[strip], tiles[strip][..count])
  }

  decreases end

  claim heard_together(taps, histories, outlet.frames_played, count, first, end, i)
    == outlet.coming_out(taps, first, end, tiles, count, i)

  if first < end {
    reads_what_was_waiting(outlet, histories, taps, first, end - 1, tiles, count, i)
  }
}

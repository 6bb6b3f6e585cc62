// The words for claims about what an outlet's taps hold, and what they add up to.

part of outlet

// The samples that have gone into a wire and not yet come out, oldest first.
pub spec fn Tap.waiting(self, history: History, played: Int) -> [Sample] {
  range_list(0, @delay).map(k => @sample(history, played, @delay, k))
}

// Sample `k` of the last `size` to go into a wire.
spec fn Tap.sample(self, history: History, played: Int, size: Int, k: Int) -> Sample {
  if k < @silence - played { 0 } else { history.held.get(history.held.size - size + k) else 0 }
}

// Where a part begins, given where each ends.
pub spec fn first_of(ends: [Size], part: Int) -> Int { ends.get(part - 1) else 0 }

// Whether it has what was waiting on `earlier`, resized, provided that its history carries on too.
pub spec fn Tap.carries_on(self, earlier: Tap, played: Int) -> Bool {
  every before: History {
    every after: History {
      if @delay <= after.longest_delay()
          and earlier.delay <= before.longest_delay()
          and after.carries_on(before) {
        @waiting(after, 0) == resized(earlier.waiting(before, played), @delay)
      }
    }
  }
}

// Whether it has the same taps in the same parts, apart from their silences.
pub spec fn Outlet.has_wires_of(self, other: Outlet) -> Bool {
  @sends.size == other.sends.size and every number, send in @sends {
    twin = other.sends[number]
    send.ends == twin.ends and send.taps.size == twin.taps.size and every at, tap in send.taps {
      tap.strip == twin.taps[at].strip and tap.delay == twin.taps[at].delay
    }
  }
}

// Whether its histories are the same sizes too.
pub spec fn Outlet.has_shape_of(self, other: Outlet) -> Bool {
  @has_wires_of(other)
    and @histories.size == other.histories.size
    and every strip, history in @histories {
      history.longest_delay() == other.histories[strip].longest_delay()
    }
}

// The newest samples that fit in that size, after enough silence to fill it.
pub spec fn resized(samples: [Sample], size: Size) -> [Sample] {
  range_list(samples.size - size, samples.size).map(at => samples.get(at) else 0)
}

// Whether the tap's history is here, and is long enough for it.
pub spec fn reaches(histories: [History], tap: Tap) -> Bool {
  tap.strip < histories.size and tap.delay <= histories[tap.strip].longest_delay()
}

// What's waiting on a wire, followed by a tile that's about to go in.
pub spec fn Outlet.passing(self, tap: Tap, tiles: Tiles, count: Count) -> [Sample] {
  history = @histories.get(tap.strip) else return []
  tap.waiting(history, @frames_played) + tiles[tap.strip][..count]
}

// The sum of sample `i` out of each tap from `first` up to `end`.
spec fn Outlet.coming_out(
  self,
  taps: [Tap],
  first: Int,
  end: Int,
  tiles: Tiles,
  count: Count,
  i: Int,
) -> Int {
  decreases end - first

  if end <= first { return 0 }
  tap = taps.get(end - 1) else return 0
  @coming_out(taps, first, end - 1, tiles, count, i)
    + Int(@passing(tap, tiles, count).get(i) else 0)
}

// Whether it has the same wires as before, and one more tile in its parcel that a mix can rely on.
spec fn Send.is_filled_from(self, before: Send, start: Int, count: Int) -> Bool {
  @taps == before.taps
    and @ends == before.ends
    and @parcel.targets == before.parcel.targets
    and @parcel.keeps_earlier_tiles(before.parcel, start)
    and every i in 0..count { @parcel.keeps_bound(start, i) }
}

spec fn follows(after: History, before: History, samples: [Sample]) -> Bool {
  after.longest_delay() == before.longest_delay()
    and before.longest_delay() >= 0
    and after.held == before.held.last_items(before.longest_delay()) + samples
}

// Whether each history has just been given that many frames.
spec fn are_fresh(histories: [History], count: Count) -> Bool {
  every history in histories { history.held.size == history.longest_delay() + count }
}

// Sample `i` of the tile that comes out of tap `t`, once that many frames have been written.
spec fn heard(taps: [Tap], histories: [History], played: Int, count: Int, t: Int, i: Int) -> Int {
  claim -(1 << 31) <= result < 1 << 31

  tap = taps.get(t) else return 0
  history = histories.get(tap.strip) else return 0
  Int(tap.sample(history, played, tap.delay + count, i))
}

// The exact sum of those, for the taps from `first` up to `end`.
spec fn heard_together(
  taps: [Tap],
  histories: [History],
  played: Int,
  count: Int,
  first: Int,
  end: Int,
  i: Int,
) -> Int {
  decreases end - first
  claim if first <= end {
    -(end - first) * (1 << 31) <= result <= (end - first) * (1 << 31)
  }

  if end <= first { return 0 }
  heard_together(taps, histories, played, count, first, end - 1, i)
    + heard(taps, histories, played, count, end - 1, i)
}

spec fn Send.exact(self, histories: [History], played: Int, count: Int, part: Int, i: Int) -> Int {
  heard_together(@taps, histories, played, count, first_of(@ends, part), @ends.get(part) else 0, i)
}

// What's left of a sum in 32 bits, and how many times 2^32 that leaves out.
spec fn wrapped(sum: Int) -> Int { sum - carry_of(sum) * (1 << 32) }

spec fn carry_of(sum: Int) -> Int { (sum + (1 << 31)) >> 32 }

// Whether no tap before `end` has a sample that's further from 0 than the peak in its lane.
spec fn are_under(
  peaks: [u32; row_size],
  taps: [Tap],
  histories: [History],
  played: Int,
  count: Count,
  end: Int,
) -> Bool {
  every t in 0..end {
    every i in 0..count {
      heard(taps, histories, played, count, t, i).abs() <= peaks[i % row_size]
    }
  }
}

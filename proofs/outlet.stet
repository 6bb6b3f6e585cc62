// The steps from the histories, through the taps, to the sums in a parcel.

part of outlet

proof fn sum_is_bounded(
  taps: [Tap],
  histories: [History],
  played: Int,
  count: Int,
  first: Int,
  end: Int,
  i: Int,
  peak: Int,
) {
  require first <= end
  require every t in first..end { heard(taps, histories, played, count, t, i).abs() <= peak }
  decreases end - first

  claim heard_together(taps, histories, played, count, first, end, i).abs() <= (end - first) * peak

  if first < end {
    sum_is_bounded(taps, histories, played, count, first, end - 1, i, peak)
  }
}

proof fn reads_what_was_waiting(
  outlet: Outlet,
  histories: [History],
  taps: [Tap],
  first: Size,
  end: Size,
  tiles: Tiles,
  count: Count,
  i: Size,
) {
  require i < count, histories.size == outlet.histories.size
  require every t in 0..end { t < taps.size and reaches(histories, taps[t]) }
  require every strip in 0..histories.size {
    strip <= max_strips
      and follows(histories[strip], outlet.histories[strip], tiles[strip][..count])
  }

  decreases end

  claim heard_together(taps, histories, outlet.frames_played, count, first, end, i)
    == outlet.coming_out(taps, first, end, tiles, count, i)

  if first < end {
    reads_what_was_waiting(outlet, histories, taps, first, end - 1, tiles, count, i)
  }
}

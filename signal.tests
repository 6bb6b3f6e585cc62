fn mixed(sources: [List<Sample>], frames: Size) -> List<Sample> {
  var out = List<Sample>.filled(frames, 99)
  mix(sources, edit out)
  out
}

expect silence(3) == [0, 0, 0]

test "a mix of nothing is silence" { expect mixed([], 3) == [0, 0, 0] }

test "a mix clips its total, and not the sums on the way to it" {
  (high, low) = (Sample.max_value(), Sample.min_value())
  expect mixed([[high, low, high], [high, low, 1], [low, -1, 0]], 3) == [high - 1, low, high]
}

test "a mix is the clipped sum, on either side of a tile's edge" (seeds: [Sample]) {
  frames = each(0, 1, tile_size - 1, tile_size, 2 * tile_size + 3)
  sources = seeds.first_items(5).map(seed => List.filled_by(frames, i => seed *% Sample(i + 1)))
  for i, sample in mixed(sources, frames) {
    total = sources.sum(source => Int(source[i]))
    expect Int(sample) == max(-(1 << 31), min(total, (1 << 31) - 1))
  }
}

test "a delay plays silence and then its input, however that's cut up" (blocks: [List<Sample>]) {
  frames = each(0, 1, 3, 40)
  var delay = Delay.new(frames), heard = List<Sample>()
  for block in blocks {
    var samples = copy block
    delay.process(edit samples)
    heard.extend(samples)
  }

  input = blocks.flatten()
  expect heard == (List<Sample>.filled(frames, 0) + input)[..input.size]
}

test "a delay that changes size keeps its newest samples" {
  (before, after, played) = (each(0..5), each(0..5), each(0..7))
  var earlier = Delay.new(before), samples = List.filled_by(played, i => Sample(i + 1))
  earlier.process(edit samples)

  var delay = Delay.new(after), heard = List<Sample>.filled(after, 99)
  delay.continue_from(edit earlier)
  delay.process(edit heard)

  kept = min(played, min(before, after))
  expect heard[..after - kept].all(sample => sample == 0)
  expect heard[after - kept..] == List.filled_by(kept, i => Sample(played - kept + i + 1))
}

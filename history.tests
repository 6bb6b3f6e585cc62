// Writes the samples, and returns them that many frames late. The rest of each tile is rubbish.
fn delayed(edit history: History, samples: [Sample], delay: Size) -> List<Sample> {
  var heard = List<Sample>()
  for part in samples.chunks(tile_size) {
    var work: Tile = [99; tile_size]
    tile.load(edit work, part)
    history.write(work, part.size)
    put_rows(edit work, history.since(part.size + delay))
    heard.extend(work[..part.size])
  }

  heard
}

test "a history plays silence and then its input, however that's cut up" (sizes: [u8]) {
  delay = each(0, 1, 3, 40, 64, 65, 128, 200, 448, 449)
  var history = History.new(ring.capacity_for(delay)), heard = List<Sample>()
  for size in sizes.first_items(20) {
    samples = List.filled_by(size, i => Sample(heard.size + i + 1))
    heard.extend(delayed(edit history, samples, delay))
  }

  expect heard == List.filled_by(heard.size, i => Sample(max(i + 1 - delay, 0)))
}

test "a history that changes size keeps its newest samples" {
  (before, after) = (each(0, 3, 64, 128, 130, 448, 960, 1500), each(0, 2, 64, 128, 200, 449, 2000))
  played = each(0, 5, 70, 300, 511, 512, 2500)
  var earlier = History.new(ring.capacity_for(before))
  var history = History.new(ring.capacity_for(after))
  _ = delayed(edit earlier, List.filled_by(played, i => Sample(i + 1)), before)
  history.continue_from(edit earlier)

  kept = min(before, after)
  heard = delayed(edit history, List.filled(kept, 0), kept)
  expect heard == List.filled_by(kept, i => Sample(max(played - kept + i + 1, 0)))
}

// Writes the samples, and returns them that many frames late. The rest of each tile is rubbish.
fn delayed(edit history: History, samples: [Sample], delay: Size) -> List<Sample> {
  var heard = List<Sample>()
  for part in samples.chunks(tile_size) {
    var work: Tile = [99; tile_size]
    tile.load(edit work, part)
    history.write(work, part.size)
    heard.extend(history.since(part.size + delay)[..part.size])
  }

  heard
}

test "a history plays silence and then its input, however that's cut up" (sizes: [u8]) {
  delay = each(0, 1, 3, 40, 64, 65, 200)
  var history = History.new(capacity_for(delay)), heard = List<Sample>()
  for size in sizes.first_items(8) {
    samples = List.filled_by(size, i => Sample(heard.size + i + 1))
    heard.extend(delayed(edit history, samples, delay))
  }

  expect heard == List.filled_by(heard.size, i => Sample(max(i + 1 - delay, 0)))
}

// The recent past of a signal, from which it can be read at any delay.

import ./tile { Count, Sample, Tile, copy_tile, tile_size }

// The ring is followed by a copy of its first tile, so a tile that's read is always in one piece.
pub type History { ring: List<Sample>, next: Size = 0 }

// How many frames a history has to hold for that delay. The spare tile is where it's written.
pub fn capacity_for(delay: Size) -> Size { delay.round_up(tile_size) + tile_size }

// Returns a history of silence.
pub fn History.new(capacity: Size) -> History {
  require capacity >= tile_size

  History { ring: tile.silence(capacity + tile_size) }
}

// Returns one that's only there to be swapped for another.
pub fn History.placeholder() -> History { History { ring: [] } }

pub inline fn History.write(edit self, samples: Tile, count: Count) {
  capacity = @ring.size - tile_size
  at = @next
  copy_tile(edit @ring[at..at + tile_size], samples)
  if at + tile_size > capacity {
    @ring.copy_items(capacity, 0, at + tile_size - capacity)
  } else if at == 0 {
    copy_tile(edit @ring[capacity..], samples)
  } else if at < tile_size {
    @ring.copy_items(0, capacity, tile_size)
  }

  @next = if at + count >= capacity { at + count - capacity } else { at + count }
}

// Returns a tile's worth of samples, from the one that was written that many frames ago. To delay
// what was just written, that's its count plus the delay.
pub inline fn History.since(self, frames: Int) -> [Sample] {
  at = @next - frames + (((@next - frames) >> 63) & (@ring.size - tile_size))
  @ring[at..at + tile_size]
}

// Takes over the newest samples of a history of another size.
pub fn History.continue_from(edit self, earlier: History) {
  require @next == 0

  capacity = @ring.size - tile_size
  newer = earlier.ring[..earlier.next].last_items(capacity)
  newer_at = capacity - newer.size
  older = earlier.ring[earlier.next..earlier.ring.size - tile_size].last_items(newer_at)
  @ring[newer_at - older.size..newer_at].copy_from(older)
  @ring[newer_at..capacity].copy_from(newer)
  @ring.copy_items(0, capacity, tile_size)
}

// The recent past of a signal, in one buffer whose size never changes.

import ./tile { Count, Sample, Tile, copy_tile, prefetch_tile, tile_size }

// The ring is followed by a copy of its first tile, so a tile that's read is always in one piece.
pub type Ring {
  ring: List<Sample>,
  next: Size = 0,
  // The samples that can be read, oldest first: the last tile, and `longest_delay` before it.
  pub readonly held: ProofOnly<List<Sample>> = proof_only([]),
}
  claim if @ring.size == 0 {
    @held.size == 0
  } else {
    is_capacity(@ring.size - tile_size)
      and @next < @ring.size - tile_size
      and @ring.size - 2 * tile_size <= @held.size <= @ring.size - tile_size
  }
  // They end at `next`, and may begin before the ring's end.
  claim every k in 0..@held.size {
    at = @next - @held.size + k
    @held[k] == @ring[if at < 0 { at + @ring.size - tile_size } else { at }]
  }
  // A ring of one tile only keeps up the part of the copy that a read can reach.
  claim if @ring.size > 2 * tile_size or @held.size > @next {
    every at in 0..if @ring.size > 2 * tile_size { tile_size } else { @next } {
      @ring[@ring.size - tile_size + at] == @ring[at]
    }
  }

spec fn is_capacity(frames: Int) -> Bool { frames == tile_size or frames >= 2 * tile_size }

// How many frames have to be kept for that delay. The spare tile is where the next are written.
pub fn capacity_for(delay: Size) -> Size {
  claim result >= delay + tile_size and is_capacity(result)

  delay.round_up(tile_size) + tile_size
}

// This is negative for a placeholder.
pub inline fn Ring.longest_delay(self) -> Int { @ring.size - 2 * tile_size }

// Returns a ring of silence.
pub fn Ring.new(capacity: Size) -> Ring {
  require capacity == tile_size or capacity >= 2 * tile_size

  claim result.longest_delay() == capacity - tile_size and result.next == 0
  claim result.held.size == capacity - tile_size and result.held.all(sample => sample == 0)

  ring = tile.silence(capacity + tile_size)
  Ring { held: proof_only(ring[tile_size..capacity]), ring }
}

// Returns one that's only there to be swapped for another.
pub fn Ring.placeholder() -> Ring { Ring { ring: [] } }

pub inline fn Ring.write(edit self, samples: Tile, count: Count) {
  claim @longest_delay() == (old self).longest_delay() and @longest_delay() >= 0
  claim @held == (old @held).last_items(@longest_delay()) + samples[..count]

  capacity = @ring.size - tile_size
  at = @next
  prefetch_tile(@ring, at)
  copy_tile(edit @ring[at..at + tile_size], samples)
  if at + tile_size > capacity {
    @ring.copy_items(capacity, 0, at + tile_size - capacity)
  } else if at == 0 {
    copy_tile(edit @ring[capacity..], samples)
  } else if at < tile_size {
    @ring.copy_items(0, capacity, tile_size)
  }

  @next = if at + count >= capacity { at + count - capacity } else { at + count }
  @held = proof_only(@held.last_items(capacity - tile_size) + samples[..count])
}

// Returns a tile's worth of samples, from the one that was written that many frames ago. To delay
// what was just written, that's its count plus the delay.
pub inline fn Ring.since(self, frames: Int) -> [Sample] {
  proved require 1 <= frames <= @held.size

  claim result.size == tile_size
  claim every k in 0..min(frames, tile_size) { result[k] == @held[@held.size - frames + k] }

  // A start that's negative has to wrap round. The shift gives all ones just then, so this adds the
  // ring's capacity with no branch, which would be hard to predict since each tap wraps at its own
  // time.
  at = @next - frames + (((@next - frames) >> 63) & (@ring.size - tile_size))
  @ring[at..at + tile_size]
}

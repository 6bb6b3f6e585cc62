// The recent past of a strip's output, from which it can be read at any delay.

import cpu/simd512
import ./pages { Pages }
import ./ring { Ring }
import ./tile { Count, Rows, Sample, Tile, begin_with_last, put_rows, rows_at, tile_size }

// A ring takes less of the cache, but has to be copied when its delay changes. So this is the
// longest delay that's kept in one.
const longest_ring = 128

type Store = short(Ring) | long(Pages)

pub type History {
  store: Store,
  // The samples that can be read, oldest first: the last tile, and `longest_delay` before it.
  pub readonly held: ProofOnly<List<Sample>>,
}
  claim match @store {
    :short(ring) => @held == ring.held and ring.longest_delay() <= longest_ring
    :long(pages) => if pages.longest_delay < 0 {
      @held.is_empty()
    } else {
      pages.longest_delay <= @held.size <= pages.longest_delay + tile_size
        and @held == pages.past.last_items(@held.size)
    }
  }

// This is negative for a placeholder, or for one that has handed its pages over.
pub inline fn History.longest_delay(self) -> Int {
  match @store {
    :short(ring) => ring.longest_delay()
    :long(pages) => pages.longest_delay
  }
}

// Returns a history of silence.
pub fn History.new(capacity: Size) -> History {
  require capacity == tile_size or capacity >= 2 * tile_size

  claim result.longest_delay() == capacity - tile_size
  claim result.held.size == capacity - tile_size and result.held.all(sample => sample == 0)

  delay = capacity - tile_size
  store: Store = if delay <= longest_ring {
    :short(Ring.new(capacity))
  } else {
    :long(Pages.new(delay))
  }

  History { held: proof_only(range_list(0, delay).map(_ => Sample(0))), store }
}

// Returns one that's only there to be swapped for another.
pub fn History.placeholder() -> History {
  History { store: :short(Ring.placeholder()), held: proof_only([]) }
}

pub inline fn History.write(edit self, samples: Tile, count: Count) {
  claim @longest_delay() == (old self).longest_delay() and @longest_delay() >= 0
  claim @held == (old @held).last_items(@longest_delay()) + samples[..count]

  spec delay = @longest_delay()
  match edit @store {
    :short(ring) => ring.write(samples, count)
    :long(pages) => pages.write(samples, count)
  }

  @held = proof_only(@held.last_items(delay) + samples[..count])
}

// Returns a tile's worth of samples, from the one that was written that many frames ago. To delay
// what was just written, that's its count plus the delay.
pub inline fn History.since(self, frames: Int) -> Rows {
  proved require 1 <= frames <= @held.size

  claim begin_with_last(result, @held, frames)

  match @store {
    :short(ring) => rows_at(ring.since(frames), 0)
    :long(pages) => pages.since(frames)
  }
}

// Whether it has the same newest samples as `earlier`, as far back as both can be read.
pub spec fn History.carries_on(self, earlier: History) -> Bool {
  every ago in 1..=min(@longest_delay(), earlier.longest_delay()) {
    @held[@held.size - ago] == earlier.held[earlier.held.size - ago]
  }
}

// Takes over the newest samples of a history of another size, which is then only fit to be dropped.
// An audio thread may do this for every track in one block, so it mustn't copy much.
pub fn History.continue_from(edit self, edit earlier: History) {
  claim @longest_delay() == (old self).longest_delay() and @carries_on(old earlier)

  if edit @store is :long(pages) and edit earlier.store is :long(earlier_pages) {
    pages.take_over(edit earlier_pages)
    @held = proof_only(pages.past.last_items(pages.longest_delay))
    earlier.held = proof_only([])
  } else {
    @copy_from(earlier, min(@longest_delay(), earlier.longest_delay()))
  }
}

// Writes the newest few frames of another history.
simd fn History.copy_from(edit self, earlier: History, frames: Size) {
  proved require frames <= min(@longest_delay(), earlier.longest_delay())

  claim @longest_delay() == (old self).longest_delay()
  claim every ago in 1..=frames {
    @held[@held.size - ago] == earlier.held[earlier.held.size - ago]
  }

  simd512.enable()
  var samples: Tile = [0; tile_size]
  for done in 0..frames by tile_size {
    invariant every ago in 1..=done {
      @held[@held.size - ago] == earlier.held[earlier.held.size - (frames - done) - ago]
    }

    put_rows(edit samples, earlier.since(frames - done))
    @write(samples, min(frames - done, tile_size))
  }
}

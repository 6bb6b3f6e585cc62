// The past of a signal, in pages, so that a delay of another length can take it over without
// copying it.

import ./tile {
  Count, Rows, Sample, Tile, begin_with_last, copy_tile, prefetch_tile, rows_at, tile_size,
}

// Larger pages would be quicker to hand over, but would waste more of the cache on shorter delays.
const page_size = 512

type Samples = [Sample; page_size]

// This is never none, but swapping a plain Box out of a list may allocate.
type Page = Box<Samples>?

inline fn samples_in(page: Page) -> edit Samples { (page else panic("no page is missing")).value }

pub type Pages {
  // They get older from `newest` on, and go round to the start of the list.
  slots: List<Page>,
  newest: Size = 0,
  // How much of the newest has been written.
  next: Size = 0,
  // This is negative once its pages have been taken over.
  pub readonly longest_delay: Int,
  // All that has been written, oldest first.
  pub readonly past: ProofOnly<List<Sample>>,
}
  claim @next < page_size and @newest < @slots.size
  claim @longest_delay + tile_size <= (@slots.size - 1) * page_size <= @past.size - @next
  claim if @longest_delay >= 0 {
    (@slots.size - 2) * page_size < @longest_delay + tile_size and every slot, page in @slots {
      agrees(page, @next + age_of(slot, @newest, @slots.size) * page_size, @past)
    }
  }

// Whether a page that began that many frames ago has its share of the past.
spec fn agrees(page: Page, began: Int, past: [Sample]) -> Bool {
  samples = page else return false
  began <= past.size
    and every at in 0..min(began, page_size) { samples[at] == past[past.size - began + at] }
}

// How many pages are newer than the one in that slot.
spec fn age_of(slot: Int, newest: Int, slots: Int) -> Int {
  if slot >= newest { slot - newest } else { slot - newest + slots }
}

inline fn slot_of(age: Size, newest: Size, slots: Size) -> Int {
  if newest + age < slots { newest + age } else { newest + age - slots }
}

// Returns pages of silence.
pub fn Pages.new(longest_delay: Size) -> Pages {
  claim result.longest_delay == longest_delay and result.past.all(sample => sample == 0)

  full = (longest_delay + tile_size).ceil_div(page_size)
  Pages {
    slots: List.filled_by(full + 1, _ => some(Box.of([Sample(0); page_size]))),
    longest_delay,
    past: proof_only(range_list(0, full * page_size).map(_ => Sample(0))),
  }
}

pub inline fn Pages.write(edit self, samples: Tile, count: Count) {
  require @longest_delay >= 0

  claim @longest_delay == old @longest_delay and @past == old @past + samples[..count]

  room = page_size - @next
  edit page = samples_in(edit @slots[@newest])
  prefetch_tile(page, @next)
  if room >= tile_size {
    copy_tile(edit page[@next..@next + tile_size], samples)
  } else {
    page[@next..].copy_from(samples[..room])
  }

  @past = proof_only(@past + samples[..count])
  if count < room {
    @next += count
  } else {
    (@newest, @next) = (slot_of(@slots.size - 1, @newest, @slots.size), count - room)
    if count > room {
      samples_in(edit @slots[@newest])[..@next].copy_from(samples[room..count])
    }
  }
}

// Returns a tile's worth of samples, from the one that was written that many frames ago.
pub inline fn Pages.since(self, frames: Int) -> Rows {
  proved require @longest_delay >= 0 and 1 <= frames <= @longest_delay + tile_size

  claim begin_with_last(result, @past, frames)

  age = Size(frames - @next + page_size - 1) / page_size
  samples = samples_in(@slots[slot_of(age, @newest, @slots.size)])
  at = @next + age * page_size - frames

  // A desk of long delays doesn't fit in a core's cache, so this fetches the next block's samples.
  prefetch_tile(samples, at + tile_size)
  if at + tile_size <= page_size { return rows_at(samples, at) }

  // The tile goes on in the next page. If there's none yet, the rest of it is stale anyway.
  following = samples_in(@slots[slot_of(max(age - 1, 0), @newest, @slots.size)])
  var joined = [Sample(0); 2 * tile_size]
  copy_tile(edit joined[..tile_size], samples[page_size - tile_size..])
  copy_tile(edit joined[tile_size..], following[..tile_size])
  rows_at(joined, at + tile_size - page_size)
}

// Exchanges its newest pages for those of `earlier`, which can't be used after that.
pub fn Pages.take_over(edit self, edit earlier: Pages) {
  require @longest_delay >= 0, earlier.longest_delay >= 0

  spec inherited = old earlier.past

  claim @longest_delay == old @longest_delay and earlier.longest_delay < 0
  claim every ago in 1..=min(@longest_delay, old earlier.longest_delay) {
    @past[@past.size - ago] == inherited[inherited.size - ago]
  }

  spec (mine, theirs) = (@slots, earlier.slots)
  kept = min(@slots.size, earlier.slots.size)

  // Neither list is likely to be in the cache, where a line holds eight slots.
  for age in 0..kept by 8 {
    @slots.prefetch(slot_of(age, @newest, @slots.size))
    earlier.slots.prefetch(slot_of(age, earlier.newest, earlier.slots.size))
  }

  for age in 0..kept {
    invariant every slot, page in @slots {
      own_age = age_of(slot, @newest, @slots.size)
      if own_age < age {
        identical(page, theirs[slot_of(own_age, earlier.newest, theirs.size)])
      } else {
        identical(page, mine[slot])
      }
    }

    invariant every slot, page in earlier.slots {
      age_of(slot, earlier.newest, theirs.size) < age or identical(page, theirs[slot])
    }

    swap(
      edit @slots[slot_of(age, @newest, @slots.size)],
      edit earlier.slots[slot_of(age, earlier.newest, earlier.slots.size)],
    )
  }

  spec full = (kept - 1) * page_size
  @past = proof_only(@past[..@past.size - @next - full] + inherited.last_items(full + earlier.next))
  @next = earlier.next
  earlier.longest_delay = -1
}

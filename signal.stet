// What happens to samples between processors: mixing and delay.

import ./tile { clip, silence }

pub type Sample = tile.Sample

// How many frames are summed at a time, so that their totals fit on the stack.
const tile_size = 128

// Fills `out` with the sum of the sources. Only the total is clipped, so their order doesn't
// matter.
pub simd fn mix(sources: [List<Sample>], edit out: [Sample]) {
  require sources.all(source => source.size >= out.size)

  claim never allocates
  claim never frees

  for start in 0..out.size by tile_size {
    count = min(tile_size, out.size - start)
    var totals = [0; tile_size]
    for source in sources {
      tile = source[start..start + count]

      // This would take 2^32 sources to wrap, and a guard would keep it from being vectorized.
      for i in 0..count { totals[i] = totals[i] +% Int(tile[i]) }
    }

    edit mixed = out[start..start + count]
    for i in 0..count { mixed[i] = clip(totals[i]) }
  }
}

// Holds a signal back by a fixed number of frames.
pub type Delay { ring: List<Sample>, oldest: Size } where oldest < ring.size or oldest == 0

// The samples that have gone in and not yet come out, oldest first.
pub spec fn Delay.held(self) -> [Sample] { @ring[@oldest..] + @ring[..@oldest] }

// Returns a delay that starts out holding silence.
pub fn Delay.new(frames: Size) -> Delay {
  claim result.held().size == frames and result.held().all(sample => sample == 0)

  Delay { ring: silence(frames), oldest: 0 }
}

pub fn Delay.process(edit self, edit samples: [Sample]) {
  claim samples + @held() == (old self).held() + old samples
  claim never allocates
  claim never frees

  if @ring.is_empty() { return }

  var done: Size = 0
  while done < samples.size {
    invariant samples[..done] + @held() == (old self).held() + (old samples)[..done]
    invariant samples[done..] == (old samples)[done..]

    count = min(samples.size - done, @ring.size - @oldest)
    @process_run(edit samples[done..done + count])
    done += count
  }
}

// Takes over what the same wire held in the last version, and leaves `earlier` fit only to be
// dropped. A delay that has grown plays silence first, and one that has shrunk skips the oldest.
pub fn Delay.continue_from(edit self, edit earlier: Delay) {
  require @oldest == 0

  spec carried = (old earlier).held().last_items(old @ring.size)

  claim @held() == (old self).held()[..old @ring.size - carried.size] + carried
  claim never allocates
  claim never frees

  if earlier.ring.size == @ring.size {
    swap(edit self, edit earlier)
    return
  }

  newer = earlier.ring[..earlier.oldest].last_items(@ring.size)
  newer_at = @ring.size - newer.size
  older = earlier.ring[earlier.oldest..].last_items(newer_at)
  @ring[newer_at - older.size..newer_at].copy_from(older)
  @ring[newer_at..].copy_from(newer)
}

// Processes samples that reach no further than the end of the ring.
fn Delay.process_run(edit self, edit samples: [Sample]) {
  require @oldest + samples.size <= @ring.size

  claim samples == (old self).held()[..samples.size]
  claim @held() == (old self).held()[samples.size..] + old samples

  end = @oldest + samples.size
  exchange(edit samples, edit @ring[@oldest..end])
  @oldest = if end == @ring.size { 0 } else { end }
}

simd fn exchange(edit a: [Sample], edit b: [Sample]) {
  require a.size == b.size

  claim a == old b and b == old a

  for i in 0..a.size { (a[i], b[i]) = (b[i], a[i]) }
}

// What one group of strips sends to another: its share of each mix there, already added up.

import cpu/simd512
import ./tile { Row, Sample, Tile, Tiles, clip, max_chains, put_row, row_at, row_size, tile_size }

// The sums are kept modulo 2^32, which is exact for any sound that leaves some headroom.
pub data Parcel {
  // The strip or the device's channel that each part is for.
  targets: List<Size> = [],
  // The first tile of every part, then the second of every part, and so on.
  sums: List<Sample> = [],
  // No true sum in this block is further than this from 0.
  bound: Size = 0,
  // How many times 2^32 to add to each sum. It's only filled in while the parcel is loud.
  carries: List<i8> = [],
}

pub fn Parcel.new(take targets: List<Size>, max_frames: Size) -> Parcel {
  size = targets.size * max_frames.round_up(tile_size)
  var carries = List<i8>.filled(size, 1)
  carries.fill(0)
  Parcel { targets, sums: tile.silence(size), carries }
}

pub inline fn Parcel.is_loud(self) -> Bool { @bound > Sample.max_value() }

// Where one tile of a part begins. `start` is that tile's first frame.
pub inline fn Parcel.position(self, part: Size, start: Size) -> Size {
  start * @targets.size + part * tile_size
}

// Fills the first few tiles with the sums of their parts. Only the total is clipped, so the order
// of the wires doesn't matter.
pub simd fn mix(parcels: [Parcel], start: Size, edit tiles: Tiles, strip_count: Size) {
  require strip_count <= max_chains

  claim never allocates
  claim never frees

  simd512.enable()
  if parcels.sum(parcel => parcel.bound) > Sample.max_value() {
    for first in 0..strip_count by loud_group {
      mix_loud(parcels, start, first, edit tiles[first..min(first + loud_group, strip_count)])
    }

    return
  }

  for edit total in tiles[..strip_count] {
    for at in 0..tile_size by row_size { put_row(edit total, at, [0; row_size]) }
  }

  for parcel in parcels {
    sums = parcel.sums[parcel.position(0, start)..]
    for part, strip in parcel.targets {
      edit total = tiles[strip]
      sum = sums.chunk(part, tile_size)
      for at in 0..tile_size by row_size {
        // The bounds were just added up, so this can't wrap.
        put_row(edit total, at, wrapping_sum(row_at(total, at), row_at(sum, at)))
      }
    }
  }
}

pub inline fn wrapping_sum(a: Row, b: Row) -> Row {
  var sum = [Sample(0); row_size]
  for k in 0..row_size { sum[k] = a[k] +% b[k] }
  sum
}

// How many strips' 64-bit totals are on the stack at a time.
const loud_group = 16

// `tiles` is for the strips from `first` on.
simd fn mix_loud(parcels: [Parcel], start: Size, first: Size, edit tiles: [Tile]) {
  require tiles.size <= loud_group

  simd512.enable()
  var totals = [[0; tile_size]; loud_group]
  for parcel in parcels {
    for part, strip in parcel.targets {
      if not (first <= strip < first + tiles.size) { continue }
      at = parcel.position(part, start)
      edit total = totals[strip - first]

      // These would take 2^32 wires to wrap, and a guard would keep them from being vectorized.
      for i, sum in parcel.sums[at..at + tile_size] { total[i] = total[i] +% Int(sum) }
      if not parcel.is_loud() { continue }
      for i, carry in parcel.carries[at..at + tile_size] {
        total[i] = total[i] +% (Int(carry) * (1 << 32))
      }
    }
  }

  for strip, edit mixed in tiles {
    for i in 0..tile_size { mixed[i] = clip(totals[strip][i]) }
  }
}

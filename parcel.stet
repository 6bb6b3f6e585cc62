// What one group of strips sends to another: its share of each mix there, already added up.

part specs/parcel

import cpu/simd512
import ./tile {
  Row, Sample, Tile, Tiles, clip, clipped, max_strips, put_row, row_at, row_size, tile_size,
}

// The sums are kept modulo 2^32, which is exact for any sound that leaves some headroom.
pub type Parcel {
  // The strip or the device's channel that each part is for.
  pub readonly targets: List<Size> = [],
  // The first tile of every part, then the second of every part, and so on.
  pub sums: List<Sample> = [],
  // No true sum in this block is further than this from 0.
  pub bound: Size = 0,
  // How many times 2^32 to add to each sum. It's only filled in while the parcel is loud.
  pub carries: List<i8> = [],
}
  // A mix only counts a parcel's bound once, so it mustn't get two parts.
  claim every later in 0..@targets.size {
    every part in 0..later { @targets[part] < @targets[later] }
  }

// Returns one that's only there to be swapped for another.
pub fn Parcel.placeholder() -> Parcel { Parcel {} }

pub fn Parcel.new(take targets: List<Size>, max_frames: Size) -> Parcel {
  require every part in 1..targets.size { targets[part - 1] < targets[part] }

  size = targets.size * max_frames.round_up(tile_size)

  // A list that's made of zeros only gets its pages when they're first written, which would be on
  // an audio thread. So this writes to all of them now, as `tile.silence` does.
  var carries = List<i8>.filled(size, 1)
  carries.fill(0)
  Parcel { targets, sums: tile.silence(size), carries }
}

pub inline fn Parcel.is_loud(self) -> Bool { @bound > Sample.max_value() }

// Where one tile of a part begins. `start` is that tile's first frame.
pub inline fn Parcel.position(self, part: Size, start: Size) -> Size {
  start * @targets.size + part * tile_size
}

// Fills the first few tiles with the sums of their parts. Only the total is clipped, so the order
// of the wires doesn't matter.
pub simd fn mix(parcels: [Parcel], start: Size, edit tiles: Tiles, strip_count: Size) {
  require strip_count <= max_strips

  claim every strip in 0..strip_count { is_mixed(tiles[strip], parcels, strip, start) }
  claim never allocates
  claim never frees

  simd512.enable()
  if parcels.sum(parcel => parcel.bound) > Sample.max_value() {
    for first in 0..strip_count by loud_group {
      mix_loud(parcels, start, first, edit tiles[first..min(first + loud_group, strip_count)])
    }
  } else {
    mix_quiet(parcels, start, edit tiles, strip_count)
  }
}

inline fn mix_quiet(parcels: [Parcel], start: Size, edit tiles: Tiles, strip_count: Size) {
  require strip_count <= max_strips
  proved require bound_of(parcels) <= Sample.max_value()

  claim every strip in 0..strip_count { is_mixed(tiles[strip], parcels, strip, start) }

  for edit total in tiles[..strip_count] {
    for at in 0..tile_size by row_size { put_row(edit total, at, [0; row_size]) }
  }

  for done, parcel in parcels {
    sums = parcel.sums[parcel.position(0, start)..]
    for part, target in parcel.targets {
      invariant every strip in 0..strip_count {
        every i in 0..tile_size {
          if keep_bounds(parcels, start, i) {
            tiles[strip][i] == so_far(parcels, done, part, strip, start, i)
          }
        }
      }

      add_wrapping(edit tiles[target], sums.chunk(part, tile_size))
    }

    proof one_more_parcel(parcels, done, start)
  }
}

inline fn add_wrapping(edit total: Tile, sum: [Sample]) {
  require sum.size == tile_size

  claim every i in 0..tile_size { total[i] == (old total)[i] +% sum[i] }

  for at in 0..tile_size by row_size {
    put_row(edit total, at, wrapping_sum(row_at(total, at), row_at(sum, at)))
  }
}

pub inline fn wrapping_sum(a: Row, b: Row) -> Row {
  claim every k in 0..row_size { result[k] == a[k] +% b[k] }

  var sum = [Sample(0); row_size]
  for k in 0..row_size { sum[k] = a[k] +% b[k] }
  sum
}

// How many strips' 64-bit totals are on the stack at a time.
const loud_group = 16

// `tiles` is for the strips from `first` on.
simd fn mix_loud(parcels: [Parcel], start: Size, first: Size, edit tiles: [Tile]) {
  require tiles.size <= loud_group
  proved require bound_of(parcels) <= Int.max_value()

  claim every at, tile in tiles { is_mixed(tile, parcels, first + at, start) }

  simd512.enable()
  var totals = [[0; tile_size]; loud_group]
  for done, parcel in parcels {
    for part, strip in parcel.targets {
      invariant every at in 0..tiles.size {
        every i in 0..tile_size {
          if keep_bounds(parcels, start, i) {
            totals[at][i] == so_far(parcels, done, part, first + at, start, i)
          }
        }
      }

      if first <= strip < first + tiles.size {
        parcel.add_part(part, start, edit totals[strip - first])
      }
    }
  }

  for strip, edit mixed in tiles {
    for i in 0..tile_size { mixed[i] = clip(totals[strip][i]) }
  }
}

// These sums never wrap, and a guard would keep them from being vectorized.
inline fn Parcel.add_part(self, part: Size, start: Size, edit total: [Int; tile_size]) {
  claim every i in 0..tile_size {
    exact = (old total)[i] + @sum_at(part, start, i)
    if Int.min_value() <= exact <= Int.max_value() { total[i] == exact }
  }

  at = @position(part, start)
  for i, sum in @sums[at..at + tile_size] { total[i] = total[i] +% Int(sum) }
  if not @is_loud() { return }
  for i, carry in @carries[at..at + tile_size] { total[i] = total[i] +% (Int(carry) * (1 << 32)) }
}

proof fn one_more_parcel(parcels: [Parcel], done: Size, start: Size) {
  require done < parcels.size

  claim every strip: Size {
    every i in 0..tile_size {
      so_far(parcels, done + 1, 0, strip, start, i)
        == so_far(parcels, done, parcels[done].targets.size, strip, start, i)
    }
  }
}

// Sound is worked on a tile at a time, in rows that each fill a vector register.

pub type Sample = i32

pub const row_size = 16
pub const tile_size = 64

pub type Row = [Sample; row_size]

// A tile that's only partly used has stale samples after those. Most loops work on them too, since
// that's quicker than stopping, but they never reach an effect's state or an output.
pub type Tile = [Sample; tile_size]

pub const rows_in_tile = tile_size / row_size

// A tile that can stay in registers.
pub type Rows = [Row; rows_in_tile]

// How many of a tile's samples are used.
pub type Count = Int where 1 <= it <= tile_size

// The most strips that a bank can have.
pub const max_strips = 64

// Which of a bank's strips.
pub type StripIndex = u8 where it < max_strips

// A tile for each strip, and a spare one for the vector lanes that have no strip.
pub type Tiles = [Tile; max_strips + 1]

// The nearest value that a Sample can hold.
pub spec fn clipped(value: Int) -> Int { max(-(1 << 31), min(value, (1 << 31) - 1)) }

pub inline fn clip(value: Int) -> Sample {
  claim result == clipped(value)

  Sample(value.clamp(Int(Sample.min_value()), Int(Sample.max_value())))
}

// Returns a buffer of zeros for an audio thread. A large list of zeros only gets its pages from the
// system when they're first written, which took over a millisecond for ten seconds of sound. So
// this writes to all of them now.
pub fn silence(frames: Size) -> List<Sample> {
  claim result.size == frames and result.all(sample => sample == 0)

  var samples = List<Sample>.filled(frames, 1)
  samples.fill(0)
  samples
}

// Copies up to a tile of samples into one.
pub inline fn load(edit tile: Tile, samples: [Sample]) {
  require samples.size <= tile_size

  if samples.size == tile_size {
    copy_tile(edit tile, samples)
  } else {
    tile[..samples.size].copy_from(samples)
  }
}

// Fills `samples` from the start of a tile.
pub inline fn store(tile: Tile, edit samples: [Sample]) {
  require samples.size <= tile_size

  if samples.size == tile_size {
    copy_tile(edit samples, tile)
  } else {
    samples.copy_from(tile[..samples.size])
  }
}

pub inline fn copy_tile(edit to: [Sample], from: [Sample]) {
  require to.size == tile_size, from.size == tile_size

  claim to == from

  for start in 0..tile_size by row_size { put_row(edit to, start, row_at(from, start)) }
}

// This even pays just before the tile is written, since stores that miss the cache wait in turn.
pub inline fn prefetch_tile(samples: [Sample], start: Size) {
  for end in row_size..=tile_size by row_size { samples.prefetch(start + end - 1) }
}

pub inline fn row_at(samples: [Sample], start: Size) -> Row {
  require start + row_size <= samples.size

  claim every k in 0..row_size { result[k] == samples[start + k] }

  var row = [Sample(0); row_size]
  for k in 0..row_size { row[k] = samples[start + k] }
  row
}

pub inline fn rows_at(samples: [Sample], start: Size) -> Rows {
  require start + tile_size <= samples.size

  claim every r in 0..rows_in_tile {
    every k in 0..row_size { result[r][k] == samples[start + r * row_size + k] }
  }

  var rows = [[Sample(0); row_size]; rows_in_tile]
  for r in 0..rows_in_tile { rows[r] = row_at(samples, start + r * row_size) }
  rows
}

// Whether they begin with the last few of those samples, as far as a tile goes.
pub spec fn begin_with_last(rows: Rows, samples: [Sample], frames: Int) -> Bool {
  frames <= samples.size and every r in 0..rows_in_tile {
    every k in 0..row_size {
      at = r * row_size + k
      if at < frames { rows[r][k] == samples[samples.size - frames + at] }
    }
  }
}

pub inline fn put_row(edit samples: [Sample], start: Size, row: Row) {
  require start + row_size <= samples.size

  claim every at in 0..samples.size {
    samples[at] == if start <= at < start + row_size { row[at - start] } else { (old samples)[at] }
  }

  for k in 0..row_size { samples[start + k] = row[k] }
}

pub inline fn put_rows(edit samples: [Sample], rows: Rows) {
  require samples.size == tile_size

  claim every i in 0..tile_size { samples[i] == rows[i / row_size][i % row_size] }

  for r in 0..rows_in_tile { put_row(edit samples, r * row_size, rows[r]) }
}

// Whether any sample is further than `limit` from 0.
pub inline fn exceeds(tile: Tile, limit: u32) -> Bool {
  claim result or every sample in tile { Int(sample).abs() <= limit }

  var peaks = [u32(0); row_size]
  for start in 0..tile_size by row_size {
    invariant every i in 0..start { Int(tile[i]).abs() <= peaks[i % row_size] }

    for k in 0..row_size { peaks[k] = max(peaks[k], tile[start + k].abs()) }
  }

  var over: u16 = 0
  for k in 0..row_size {
    invariant over != 0 or every done in 0..k { peaks[done] <= limit }

    over |= if peaks[k] > limit { u16(1) << k } else { 0 }
  }

  over != 0
}

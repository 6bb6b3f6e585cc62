// Multiplies rows of samples by levels, exactly, without widening them to 64 bits.

import ./tile { Row, Sample, row_size }

// Levels are fixed-point numbers, in which this stands for 1.
pub const unity = 1 << 16

// A level that can only turn a signal down.
pub type Cut = i32 where 0 <= it <= unity

// This rounds toward 0, so that echoes die away to silence. The others here give the same answers.
pub inline fn scale(sample: Sample, level: Int) -> Int { Int(sample) * level / unity }

// Multiplies each half of the sample by itself.
pub inline fn turn_down(sample: Sample, level: Cut) -> Sample {
  low = u32(sample & 0xffff) * u32(level) + u32((sample >> 31) & 0xffff)
  (sample >> 16) * level + i32(low >> 16)
}

pub inline fn turn_row_down(row: Row, levels: [Cut; row_size]) -> Row {
  var scaled = [Sample(0); row_size]
  for k in 0..row_size { scaled[k] = turn_down(row[k], levels[k]) }
  scaled
}

// A level that's split into `whole * unity + part`, where `part` fits in 16 bits. One instruction
// can multiply each half of a sample by such a number, and add up the products.
pub type Factor {
  whole: i32,
  // These have `part` in one half, and 0 in the other.
  for_low_half: Row,
  for_high_half: Row,
  // What to add to the low half's product, for a sample that's negative or that isn't.
  below_zero: i32,
  from_zero: i32,
}

pub inline fn Factor.new(level: i32) -> Factor {
  part = i32(i16.wrap(level))

  // The low half is multiplied as a signed number, 0x8000 less than it really is.
  round_down = part * 0x8000
  round_up = round_down + (unity - 1)
  Factor {
    whole: i32((Int(level) - Int(part)) >> 16),
    for_low_half: [part & 0xffff; row_size],
    for_high_half: [part * 0x10000; row_size],
    below_zero: if level < 0 { round_down } else { round_up },
    from_zero: if level < 0 { round_up } else { round_down },
  }
}

// Returns the low 32 bits of each scaled sample. The sum is worked out modulo 2^32, since its terms
// may not fit even when it does.
pub inline fn Factor.times(self, row: Row) -> Row {
  var wholes = [Sample(0); row_size]
  for k in 0..row_size { wholes[k] = row[k] *% @whole }
  @add_parts(row, wholes)
}

// Does the same for a factor that was made from a Cut, whose `whole` is 0 or 1.
pub inline fn Factor.cut(self, row: Row) -> Row {
  var wholes = [Sample(0); row_size]
  for k in 0..row_size { wholes[k] = row[k] & (0 - @whole) }
  @add_parts(row, wholes)
}

inline fn Factor.add_parts(self, row: Row, wholes: Row) -> Row {
  var scaled = [Sample(0); row_size]
  for k in 0..row_size {
    rounding = if row[k] < 0 { @below_zero } else { @from_zero }
    low = dot(row[k] ^ sign_bits, @for_low_half[k]) +% rounding
    scaled[k] = dot(row[k], @for_high_half[k]) +% (wholes[k] +% (low >> 16))
  }

  scaled
}

// Only the low half's matters, but flipping both takes one instruction.
const sign_bits = i32.wrap(0x8000_8000)

inline fn dot(a: i32, b: i32) -> i32 {
  (i32(i16.wrap(a)) * i32(i16.wrap(b))) +% ((a >> 16) * (b >> 16))
}

// Multiplies rows of samples by levels, exactly, without widening them to 64 bits.

import ./tile { Row, Sample, row_size }

// Levels are fixed-point numbers, in which this stands for 1.
pub const unity = 1 << 16

// A level that can only turn a signal down.
pub type Cut = i32 where 0 <= it <= unity

// This rounds toward 0, so that echoes die away to silence.
pub spec fn scaled(sample: Int, level: Int) -> Int { sample * level / unity }

pub inline fn scale(sample: Sample, level: Int) -> Int {
  claim result == scaled(sample, level)

  Int(sample) * level / unity
}

// Multiplies each half of the sample by itself.
pub inline fn turn_down(sample: Sample, level: Cut) -> Sample {
  claim result == scaled(sample, level)

  low = u32(sample & 0xffff) * u32(level) + u32((sample >> 31) & 0xffff)
  (sample >> 16) * level + i32(low >> 16)
}

pub inline fn turn_row_down(row: Row, levels: [Cut; row_size]) -> Row {
  claim every k in 0..row_size { result[k] == scaled(row[k], levels[k]) }

  var turned = [Sample(0); row_size]
  for k in 0..row_size { turned[k] = turn_down(row[k], levels[k]) }
  turned
}

// A level that's split into `whole * unity + part`, where `part` fits in 16 bits. One instruction
// can multiply each half of a sample by such a number, and add up the products.
pub type Factor {
  whole: i32,
  // These have `part` in one half, and 0 in the other.
  for_low_half: Row,
  for_high_half: Row,
  // What to add to the low half's product, for a sample that's negative or that isn't.
  below_zero: i32,
  from_zero: i32,
  pub readonly level: ProofOnly<i32>,
  part: ProofOnly<i16>,
}
  claim @level == @whole * unity + @part
  claim every k in 0..row_size {
    @for_low_half[k] == Int(@part).floor_mod(0x10000) and @for_high_half[k] == @part * 0x10000
  }
  claim @below_zero == @part * 0x8000 + (if @level < 0 { 0 } else { unity - 1 })
  claim @from_zero == @part * 0x8000 + (if @level < 0 { unity - 1 } else { 0 })

pub inline fn Factor.new(level: i32) -> Factor {
  claim result.level == level

  part = i32(i16.wrap(level))

  // The low half is multiplied as a signed number, 0x8000 less than it really is.
  round_down = part * 0x8000
  round_up = round_down + (unity - 1)
  Factor {
    whole: i32((Int(level) - Int(part)) >> 16),
    for_low_half: [part & 0xffff; row_size],
    for_high_half: [part * 0x10000; row_size],
    below_zero: if level < 0 { round_down } else { round_up },
    from_zero: if level < 0 { round_up } else { round_down },
    level: proof_only(level),
    part: proof_only(i16.wrap(level)),
  }
}

// Scales each sample that stays in range. The sum is worked out modulo 2^32, since its terms may
// not fit even when it does.
pub inline fn Factor.times(self, row: Row) -> Row {
  claim every k in 0..row_size { is_exact(result[k], row[k], @level) }

  var wholes = [Sample(0); row_size]
  for k in 0..row_size { wholes[k] = row[k] *% @whole }
  @add_parts(row, wholes)
}

// Does the same for a factor that was made from a Cut, whose `whole` is 0 or 1.
pub inline fn Factor.cut(self, row: Row) -> Row {
  proved require 0 <= @level <= unity

  claim every k in 0..row_size { result[k] == scaled(row[k], @level) }

  var wholes = [Sample(0); row_size]
  for k in 0..row_size { wholes[k] = row[k] & (0 - @whole) }

  @add_parts(row, wholes)
}

pub spec fn is_exact(answer: Sample, sample: Sample, level: Int) -> Bool {
  answer == scaled(sample, level) or not (-(1 << 31) <= scaled(sample, level) < 1 << 31)
}

inline fn Factor.add_parts(self, row: Row, wholes: Row) -> Row {
  proved require every k in 0..row_size { wholes[k] == row[k] *% @whole }

  claim every k in 0..row_size { is_exact(result[k], row[k], @level) }

  var sums = [Sample(0); row_size]
  for k in 0..row_size { sums[k] = @add_part(k, row[k], wholes[k]) }
  sums
}

inline fn Factor.add_part(self, k: Size, sample: Sample, whole: Sample) -> Sample {
  require k < row_size
  proved require whole == sample *% @whole

  claim is_exact(result, sample, @level)

  spec high_half = Int(sample) >> 16
  spec low_half = Int(sample) - high_half * 0x10000
  prove i16.wrap(sample ^ sign_bits) == low_half - 0x8000
  prove i16.wrap(@for_low_half[k]) == @part and @for_low_half[k] >> 16 == 0

  rounding = if sample < 0 { @below_zero } else { @from_zero }
  low = dot(sample ^ sign_bits, @for_low_half[k]) +% rounding
  prove dot(sample ^ sign_bits, @for_low_half[k]) == (low_half - 0x8000) * @part

  // Rounding toward 0 is rounding up or down, by the product's sign, and only the low half has any.
  spec up = if (sample < 0) == (@level < 0) { 0 } else { unity - 1 }
  prove low == low_half * @part + up
  prove scaled(sample, @level) == sample * @whole + high_half * @part + (low >> 16)

  dot(sample, @for_high_half[k]) +% (whole +% (low >> 16))
}

// Only the low half's matters, but flipping both takes one instruction.
const sign_bits = i32.wrap(0x8000_8000)

inline fn dot(a: i32, b: i32) -> i32 {
  (i32(i16.wrap(a)) * i32(i16.wrap(b))) +% ((a >> 16) * (b >> 16))
}

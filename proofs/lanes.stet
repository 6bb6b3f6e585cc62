// Why a limiter does the same in a vector's lane as it does alone.

part of effects

proof fn estimate_is_close(ceiling: Sample, peak: u32) {
  require 0 <= ceiling <= peak, 1 <= peak <= 1 << 31

  estimate = estimate_level(dividend_of(ceiling), peak)

  claim estimate * peak <= ceiling * unity < (estimate + 2) * peak

  quotient = dividend_of(ceiling) / F32(peak)
  exact = F64(ceiling) * 65536.0
  prove 0.0 <= F64(quotient) <= 65536.0
  prove F64(quotient) * F64(peak) <= exact
  prove (F64(quotient) + 0.5) * F64(peak) >= exact
  prove F64(estimate) <= F64(quotient) <= F64(estimate) + 1.0
  prove F64(estimate) * F64(peak) <= exact + 0.5
  prove (F64(estimate) + 1.75) * F64(peak) >= exact
}

proof fn division_is_exact(ceiling: Sample, peak: u32) {
  require 0 <= ceiling <= peak, 1 <= peak <= 1 << 31

  claim divide(dividend_of(ceiling), low_bits_of(ceiling), peak) == ceiling * unity / peak

  estimate_is_close(ceiling, peak)
  estimate = estimate_level(dividend_of(ceiling), peak)
  prove low_bits_of(ceiling) -% (u32(estimate) *% peak) == ceiling * unity - estimate * peak
}

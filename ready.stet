// Some of the banks that could be run now. They come out newest first, so that a thread goes
// straight on to a bank that it has just fed. It has room for all of a plan's, so it never
// allocates.
pub type ReadyBanks { numbers: List<Size>, pub readonly count: Size = 0 }

pub fn ReadyBanks.new(capacity: Size) -> ReadyBanks {
  ReadyBanks { numbers: List.filled(capacity, 0) }
}

// Returns one for a plan with no banks, without allocating.
pub fn ReadyBanks.placeholder() -> ReadyBanks { ReadyBanks { numbers: [] } }

pub fn ReadyBanks.push(edit self, bank: Size) {
  @numbers[@count] = bank
  @count += 1
}

pub fn ReadyBanks.pop(edit self) -> Size? {
  if @count == 0 { return none }
  @count -= 1
  @numbers[@count]
}

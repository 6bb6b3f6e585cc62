// Shares a block's banks among the audio threads, and decides whom to wake. It only makes the
// decisions: the engine supplies the lock and does the waking.

import cpu/simd512
import ./bank { Workbench }
import ./plan { Berth, Plan, bank_in }
import ./processor { Processor }
import ./tile { Sample }

// The most threads that a Stet program can run.
pub const max_workers = 256

// The worker that begins and ends each block. The others are helpers.
pub const lead = 0

// A worker that's `called` has been told to wake, and hasn't taken its turn yet.
type State = absent | awake | asleep | called

pub type Crew { states: List<State>, pub readonly size: Size = 1 }

// A light bank runs in less time than it takes to pass the lock between cores. So when there's
// plenty ready, a worker takes up to this many in a turn.
const max_loans = 8

data Loan<P: Owned> { number: Size = 0, bank: Berth<P> = none }

// The banks that a worker has to itself, which are the first `count`.
pub type Hand<P: Owned> {
  pub readonly worker: Size,
  loans: [Loan<P>; max_loans],
  pub readonly count: Size = 0,
} where count <= max_loans

pub fn Hand.new<P: Owned>(worker: Size) -> Hand<P> {
  claim never allocates

  // These are written out because a Loan can't be copied.
  Hand { worker, loans: [Loan {}, Loan {}, Loan {}, Loan {}, Loan {}, Loan {}, Loan {}, Loan {}] }
}

pub simd fn Hand.run<P: Processor>(edit self, frames: Size, input: [Sample]) {
  claim never allocates
  claim never frees

  simd512.enable()
  var bench = Workbench {}
  for edit loan in @loans[..@count] { bank_in(edit loan.bank).run(frames, input, edit bench) }
}

// What a worker does next: run its banks for that many frames, wait to be woken, or leave its
// loop.
pub type Step = run(Size) | sleep | finish

// A turn wakes at most two workers, and each of those can wake two more. So many of them get going
// quickly, and none spends long on system calls before it starts its own banks.
pub data Turn { step: Step, wake: [Size?; 2] = [none, none] }

pub fn Crew.new() -> Crew {
  var states = List<State>.filled(max_workers, :absent)
  states[lead] = :awake
  Crew { states }
}

// Returns a new helper's number.
pub fn Crew.join(edit self) -> Size {
  helper = @states.find(:absent) else panic("there are more helpers than there can be threads")
  @states[helper] = :awake
  @size = max(@size, helper + 1)
  helper
}

// The helper may have been called, so this returns whom to wake in its place.
pub fn Crew.leave(edit self, helper: Size, ready_count: Size) -> Size? {
  @states[helper] = :absent
  @call_for(ready_count)
}

// Takes back the banks that a worker has run, and gives it the next ones.
pub fn Crew.take_turn<P: Owned>(edit self, edit plan: Plan<P>, edit hand: Hand<P>) -> Turn {
  claim never allocates
  claim never frees

  @states[hand.worker] = :awake
  for edit loan in hand.loans[..hand.count] { plan.return_bank(loan.number, edit loan.bank) }

  // The worker serves itself first, so others are only woken for what's left over. It takes half of
  // an even share, so that the turns get shorter toward the end, and the workers finish together.
  hand.count = min(plan.ready_count.ceil_div(2 * @size), max_loans)
  for edit loan in hand.loans[..hand.count] {
    loan.number = plan.lend_bank(edit loan.bank) else panic("that many are ready")
  }

  if hand.count > 0 {
    wake = [@call_for(plan.ready_count), @call_for(plan.ready_count)]
    return Turn { step: :run(plan.frames), wake }
  }

  if plan.unfinished == 0 and hand.worker == lead { return Turn { step: :finish } }

  @states[hand.worker] = :asleep
  if plan.unfinished == 0 and @states[lead] is :asleep {
    @states[lead] = :called
    return Turn { step: :sleep, wake: [lead, none] }
  }

  Turn { step: :sleep }
}

// Picks a sleeper, if there are more banks ready than workers on their way.
fn Crew.call_for(edit self, ready_count: Size) -> Size? {
  if ready_count == 0 { return none }
  sleeper = try @states[..@size].find(:asleep)
  if @states[..@size].count(state => state is :called) >= ready_count { return none }
  @states[sleeper] = :called
  sleeper
}

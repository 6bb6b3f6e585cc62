// Shares a block's strips among the audio threads, and decides whom to wake. It only makes the
// decisions: the engine supplies the lock and does the waking.

import ./plan { Plan }
import ./strip { Strip }

// The most threads that a Stet program can run.
pub const max_workers = 256

// The worker that begins and ends each block. The others are helpers.
pub const lead = 0

// A worker that's `called` has been told to wake, and hasn't taken its turn yet.
type State = absent | awake | asleep | called

pub type Crew { states: List<State>, pub readonly size: Size = 1 }

// What a worker has to itself. `strip` is empty unless `holds` has its number.
pub data Hand<P: Owned> { worker: Size, strip: Strip<P>, holds: Size? = none }

pub fn Hand.new<P: Owned>(worker: Size) -> Hand<P> { Hand { worker, strip: Strip {} } }

// What a worker does next: run its strip for that many frames, wait to be woken, or leave its loop.
pub type Step = run(Size) | sleep | finish

// A turn wakes at most two workers, and each of those can wake two more. So many of them get going
// quickly, and none spends long on system calls before it starts its own strip.
pub data Turn { step: Step, wake: [Size?; 2] = [none, none] }

pub fn Crew.new() -> Crew {
  var states = List<State>.filled(max_workers, :absent)
  states[lead] = :awake
  Crew { states }
}

// Returns a new helper's number.
pub fn Crew.join(edit self) -> Size {
  helper = @states.find(:absent) else panic("there are more helpers than there can be threads")
  @states[helper] = :awake
  @size = max(@size, helper + 1)
  helper
}

// The helper may have been called, so this returns whom to wake in its place.
pub fn Crew.leave(edit self, helper: Size, ready_count: Size) -> Size? {
  @states[helper] = :absent
  @call_for(ready_count)
}

// Takes back the strip that a worker has run, if any, and gives it the next.
pub fn Crew.take_turn<P: Owned>(edit self, edit plan: Plan<P>, edit hand: Hand<P>) -> Turn {
  claim never allocates
  claim never frees

  @states[hand.worker] = :awake
  if hand.holds is some(strip) { plan.return_strip(strip, edit hand.strip) }

  // The worker serves itself first, so others are only woken for what's left over.
  hand.holds = plan.lend_strip(edit hand.strip)
  if hand.holds is not none {
    wake = [@call_for(plan.ready_count), @call_for(plan.ready_count)]
    return Turn { step: :run(plan.frames), wake }
  }

  if plan.unfinished == 0 and hand.worker == lead { return Turn { step: :finish } }

  @states[hand.worker] = :asleep
  if plan.unfinished == 0 and @states[lead] is :asleep {
    @states[lead] = :called
    return Turn { step: :sleep, wake: [lead, none] }
  }

  Turn { step: :sleep }
}

// Picks a sleeper, if there are more strips ready than workers on their way.
fn Crew.call_for(edit self, ready_count: Size) -> Size? {
  if ready_count == 0 { return none }
  sleeper = try @states[..@size].find(:asleep)
  if @states[..@size].count(state => state is :called) >= ready_count { return none }
  @states[sleeper] = :called
  sleeper
}

// Shares a block's banks among the audio threads, and decides whom to wake. It only makes the
// decisions: the engine supplies the lock and does the waking.

import ./bank { Workbench }
import ./plan { Berth, Plan, bank_in }
import ./processor { Processor }
import ./tile { Sample }

// The most threads that a Stet program can run.
pub const max_workers = 256

// The worker that begins and ends each block. The others are helpers.
pub const lead = 0

// A worker that's `called` has been told to wake, and hasn't taken its turn yet.
type State = absent | awake | asleep | called

// The plan's front banks are dealt out in turn, starting with the lead, so that each stays in the
// cache of one core. `next_front` is the first of this worker's that hasn't been assigned yet.
data Worker { state: State = :absent, next_front: Size = 0 }

pub type Crew {
  workers: List<Worker>,
  pub readonly size: Size = 1,
  // The crew's size when this block began.
  dealt_to: Size = 1,
  // Only the lead can see the device's input, so it copies the helpers' shares for them. It has
  // done so for the front banks before `next_to_copy`, and `copies_waiting` of those haven't been
  // assigned.
  next_to_copy: Size = 0,
  copies_waiting: Size = 0,
}

// A light bank can run in less time than it takes to pass the lock between cores. So when there's
// plenty ready, a worker takes up to this many in a turn.
const max_jobs = 8

// A bank that has been assigned to a worker, and its number in the plan.
data Job<P: Owned> { number: Size = 0, bank: Berth<P> = none }

// The banks that a worker has to itself, which are the first `count`.
pub type Hand<P: Owned> {
  pub readonly worker: Size,
  jobs: [Job<P>; max_jobs],
  pub readonly count: Size = 0,
  // Whether they're only here to be given their input.
  is_copying: Bool = false,
} where count <= max_jobs

pub fn Hand.new<P: Owned>(worker: Size) -> Hand<P> {
  claim never allocates

  // These are written out because a Job can't be copied.
  Hand { worker, jobs: [Job {}, Job {}, Job {}, Job {}, Job {}, Job {}, Job {}, Job {}] }
}

// Only the lead needs `input`.
pub fn Hand.run<P: Processor>(edit self, frames: Size, input: [Sample], edit bench: Workbench) {
  claim never allocates
  claim never frees

  for edit job in @jobs[..@count] {
    edit bank = bank_in(edit job.bank)
    if @is_copying { bank.copy_input(frames, input) } else { bank.run(frames, input, edit bench) }
  }
}

fn Hand.pick_up(edit self, edit plan: Plan<P>, number: Size) {
  @jobs[@count].number = number
  plan.exchange(number, edit @jobs[@count].bank)
  @count += 1
}

// What a worker does next: run its banks for that many frames, wait to be woken, or leave its
// loop.
pub type Step = run(Size) | sleep | finish

// A turn wakes at most two workers, and each of those can wake two more. So many of them get going
// quickly, and none spends long on system calls before it starts its own banks.
pub data Turn { step: Step, wake: [Size?; 2] = [none, none] }

pub fn Crew.new() -> Crew {
  var workers = List.filled(max_workers, Worker {})
  workers[lead].state = :awake
  Crew { workers }
}

// Returns a new helper's number.
pub fn Crew.join(edit self) -> Size {
  helper = @workers.find_where(worker => worker.state is :absent)
    else panic("there are more helpers than there can be threads")
  @workers[helper].state = :awake
  @size = max(@size, helper + 1)
  helper
}

// The helper may have been called, so this returns whom to wake in its place.
pub fn Crew.leave(edit self, helper: Size, ready_count: Size) -> Size? {
  @workers[helper].state = :absent
  while @workers[@size - 1].state is :absent { @size -= 1 }
  @call_for(ready_count)
}

pub fn Crew.begin_block(edit self) {
  (@dealt_to, @next_to_copy) = (@size, 0)
  for number, edit worker in @workers[..@size] { worker.next_front = number }
}

// Takes back the banks that a worker has run, and gives it the next ones.
pub fn Crew.take_turn<P: Owned>(edit self, edit plan: Plan<P>, edit hand: Hand<P>) -> Turn {
  claim plan.version == old plan.version
  claim never allocates
  claim never frees

  @workers[hand.worker].state = :awake
  @take_back(edit plan, edit hand)

  // The worker serves itself first, so others are only woken for what's left over.
  if plan.unfinished > 0 { @assign(edit plan, edit hand) }
  if hand.count > 0 {
    wake = [@call_for(plan.ready_count()), @call_for(plan.ready_count())]
    return Turn { step: :run(plan.frames), wake }
  }

  if plan.unfinished == 0 and hand.worker == lead { return Turn { step: :finish } }

  @workers[hand.worker].state = :asleep
  if plan.unfinished == 0 and @workers[lead].state is :asleep {
    @workers[lead].state = :called
    return Turn { step: :sleep, wake: [lead, none] }
  }

  Turn { step: :sleep }
}

fn Crew.take_back<P: Owned>(edit self, edit plan: Plan<P>, edit hand: Hand<P>) {
  for edit job in hand.jobs[..hand.count] {
    if hand.is_copying {
      plan.exchange(job.number, edit job.bank)
      @next_to_copy = job.number + 1
      @copies_waiting += 1
    } else {
      plan.return_bank(job.number, edit job.bank)
    }
  }

  (hand.count, hand.is_copying) = (0, false)
}

// Gives a worker the first of these kinds of work that there is for it.
fn Crew.assign<P: Owned>(edit self, edit plan: Plan<P>, edit hand: Hand<P>) {
  @assign_copying(edit plan, edit hand)
  if hand.count == 0 { @assign_light_banks(edit plan, edit hand) }
  if hand.count == 0 { @assign_own_front_banks(edit plan, edit hand) }
  if hand.count == 0 { @assign_spare_front_bank(edit plan, edit hand) }
  if hand.count == 0 { assign_heavy_bank(edit plan, edit hand) }
}

// This comes first, since the helpers can't start their front banks until the lead has done it.
fn Crew.assign_copying<P: Owned>(edit self, edit plan: Plan<P>, edit hand: Hand<P>) {
  if hand.worker != lead or @dealt_to == 1 { return }

  // The first turn only copies one for each helper, so that they can get going.
  end = min(plan.front_banks, if @next_to_copy == 0 { @dealt_to } else { plan.front_banks })
  for number in @next_to_copy..end {
    if hand.count == max_jobs { break }
    if number % @dealt_to != lead { hand.pick_up(edit plan, number) }
  }

  hand.is_copying = hand.count > 0
}

// A worker takes half of an even share, so that the turns get shorter toward the end, and the
// workers finish together.
fn Crew.assign_light_banks<P: Owned>(self, edit plan: Plan<P>, edit hand: Hand<P>) {
  for _ in 0..min(plan.light_ready.count.ceil_div(2 * @size), max_jobs) {
    number = plan.take_light() else panic("that many are ready")
    hand.pick_up(edit plan, number)
  }
}

// A helper that has joined since the block began wasn't dealt any.
fn Crew.assign_own_front_banks<P: Owned>(edit self, edit plan: Plan<P>, edit hand: Hand<P>) {
  if hand.worker < @dealt_to {
    @assign_front_banks(edit plan, edit hand, hand.worker, max_jobs)
  }
}

// A helper may be slow to wake, or may have left, so a worker with nothing to do takes one of its.
fn Crew.assign_spare_front_bank<P: Owned>(edit self, edit plan: Plan<P>, edit hand: Hand<P>) {
  for owner in 1..@dealt_to {
    if hand.count > 0 or @copies_waiting == 0 { break }
    @assign_front_banks(edit plan, edit hand, owner, 1)
  }
}

// A worker only takes one. These come last, so that no light bank waits behind one while other
// workers could be running the heavy banks which that feeds.
fn assign_heavy_bank<P: Owned>(edit plan: Plan<P>, edit hand: Hand<P>) {
  if plan.take_heavy() is some(number) { hand.pick_up(edit plan, number) }
}

fn Crew.assign_front_banks<P: Owned>(
  edit self,
  edit plan: Plan<P>,
  edit hand: Hand<P>,
  owner: Size,
  most: Size,
) {
  end = if owner == lead { plan.front_banks } else { @next_to_copy }
  while hand.count < most and @workers[owner].next_front < end {
    hand.pick_up(edit plan, @workers[owner].next_front)
    @workers[owner].next_front += @dealt_to
    if owner != lead { @copies_waiting -= 1 }
  }
}

// Picks a sleeper, if there are more banks to be had than workers on their way.
fn Crew.call_for(edit self, ready_count: Size) -> Size? {
  spare = ready_count + @copies_waiting
  if spare == 0 { return none }
  sleeper = try @workers[..@size].find_where(worker => worker.state is :asleep)
  if @workers[..@size].count(worker => worker.state is :called) >= spare { return none }
  @workers[sleeper].state = :called
  sleeper
}

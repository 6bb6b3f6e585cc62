// The state that the threads share.
//
// It has one lock, which each method holds from start to finish. No processor runs under it, and
// nothing is compiled or freed there: strips and plans are swapped in and out by pointer.

part of rewire

// Make a `locked port` from this, provide it around `cores.each`, and pass it to each thread's
// call.
pub port type Engine<P: Owned> {
  plan: Plan<P>,
  crew: Crew,
  // What each worker sleeps on. They don't share one, since a wake reaches every core that waits.
  worker_bells: List<Notify>,
  phase: Phase = :not_started,
}

type Phase = not_started | playing | stopped

// Which version of the graph rendered a block, and how many frames late its output is.
pub data Block { version: Size, latency: Size }

// Commits a new patch as version 1.
pub fn Engine.new<P: Processor>(take patch: Patch<P>) -> Engine<P> uses tasks {
  require patch.version == 0

  var first = take patch
  Engine {
    plan: first.compile(),
    crew: Crew.new(),
    worker_bells: List.filled_by(crew.max_workers, _ => Notify.new()),
  }
}

// Returns the lead's bell.
internal fn Engine.start(edit self) -> (Format, Notify) {
  if @phase is not :not_started { panic("an engine's audio can only be run once") }
  @phase = :playing
  (@plan.format, @worker_bells[crew.lead])
}

internal fn Engine.stop(edit self) uses tasks {
  @phase = :stopped
  for bell in @worker_bells[..@crew.size] { bell.wake_all() }
}

internal fn Engine.join(edit self) -> (Size, Notify) {
  helper = @crew.join()
  (helper, @worker_bells[helper])
}

internal fn Engine.leave(edit self, helper: Size) -> Notify? {
  @bell_of(@crew.leave(helper, @plan.ready_count))
}

internal fn Engine.begin_block(edit self, frames: Size, input: [Sample]) -> Block {
  claim never allocates
  claim never frees

  @plan.begin_block(frames, input)
  Block { version: @plan.version, latency: @plan.latency }
}

// Returns the bells to ring as well. A wake may be a system call, so it waits till the lock is
// free.
internal fn Engine.take_turn(edit self, edit hand: Hand<P>) -> (Step, [Notify?; 2]) {
  claim never allocates
  claim never frees

  // The lead stops between blocks, so no worker is holding a strip.
  if @phase is :stopped { return (:finish, [none, none]) }

  turn = @crew.take_turn(edit @plan, edit hand)
  (turn.step, [@bell_of(turn.wake[0]), @bell_of(turn.wake[1])])
}

internal fn Engine.read_output(self, edit output: [Sample]) {
  claim never allocates
  claim never frees

  @plan.read_output(edit output)
}

fn Engine.bell_of(self, worker: Size?) -> Notify? { @worker_bells[try worker] }

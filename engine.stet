// The state that the threads share.
//
// It has one lock, which each method holds from start to finish. No processor runs under it, and
// nothing is compiled or freed there: banks and plans are swapped in and out by pointer.

part of rewire

// Make a `locked port` from this, provide it around `cores.each`, and pass it to each thread's
// call.
pub port type Engine<P: Owned> {
  plan: Plan<P>,
  // A copy of the plan's, which can still be read once the cleanup thread has taken the last plan.
  output_latencies: List<Size>,
  crew: Crew,
  // What each worker sleeps on. They don't share one, since a wake reaches every core that waits.
  worker_bells: List<Notify>,
  bells: Bells,
  phase: Phase = :not_started,
  // Each editor's patch is made from these, so nothing that an editor leaves undone can reach the
  // next. The checkpoint is frozen so that it can be copied outside the lock.
  last_commit: Frozen<Checkpoint>,
  next_number: Size,
  editor: EditorId? = none,
  // A commit is `pending` until the next block begins. The plan that it replaces then waits for the
  // cleanup thread to retire its processors. The editor waits for both of these to be empty, so
  // that the lead always has somewhere to put an old plan, and never has to wait or free one.
  pending: Plan<P>? = none,
  plan_to_retire: Plan<P>? = none,
  // After that, it goes back to the editor, to be freed on the thread that made it. Otherwise the
  // cleanup thread's heap hoards megabytes that it can't use.
  plan_to_free: Plan<P>? = none,
  // A list from each cleanup that ran out of time. They aren't joined, since that would move their
  // processors under the lock.
  unsaved_processors: List<List<Retired<P>>> = [],
}
  // The version never changes while a block is being rendered.
  claim every method {
    (old @plan).is_between_blocks() or @plan.version == old @plan.version
  }
  claim every method except [begin_block, take_chore] { @plan.version == old @plan.version }
  claim @phase is :stopped or @output_latencies == @plan.output_latencies
  // The cleanup thread only ever gets a plan whose last block has finished.
  claim @phase is not :stopped or @plan.is_between_blocks()
  claim if @plan_to_retire is some(left) { left.is_between_blocks() and @pending is none }
  // No plan is overwritten, or leaves by another way.
  claim every method except [take_chore] {
    old @plan_to_retire is none or identical(@plan_to_retire, old @plan_to_retire)
  }
  claim every method except [begin_block, take_chore] {
    old @pending is none or identical(@pending, old @pending)
  }
  claim every method except [take_chore, put_back] {
    identical(@unsaved_processors, old @unsaved_processors)
  }
  // An editor starts from the newest version that was posted, whether or not that's playing yet.
  claim @phase is :stopped or @last_commit.version == (@pending?.version else @plan.version)
  claim every method except [post] { identical(@last_commit, old @last_commit) }
  claim every method { @next_number >= old @next_number }

data Bells { editor: Notify, cleanup: Notify, stop: Notify }

// What the cleanup thread has to do next.
type Chore<P: Owned> =
  | wait
  | retire(Plan<P>)
  // An earlier cleanup had no time for these.
  | save(List<Retired<P>>)
  // The audio has stopped. This has the plan that it ended with, and any that never played.
  | retire_and_finish(Plan<P>, Plan<P>?)

type Phase = not_started | playing | stopped

// Which version of the graph rendered a block, and how many frames late its slowest output is.
pub data Block { version: Size, latency: Size }

// Commits a new patch as version 1.
pub fn Engine.new<P: Processor>(take patch: Patch<P>) -> Engine<P> uses tasks {
  require patch.version == 0

  claim every number: Size {
    every processor: P {
      is_given = patch.holds(number, processor)
      result.plan.has_as_set(number, processor, patch.setting_of(number), is_given)
    }
  }

  bells = Bells { editor: Notify.new(), cleanup: Notify.new(), stop: Notify.new() }
  var first = take patch
  var plan = first.compile()
  plan.make_settings()
  Engine {
    output_latencies: plan.output_latencies,
    plan,
    last_commit: Frozen.of(first.checkpoint()),
    next_number: first.next_number(),
    bells,
    crew: Crew.new(),
    worker_bells: List.filled_by(crew.max_workers, _ => Notify.new()),
  }
}

internal fn Engine.shared_bells(self) -> Bells { @bells }
internal fn Engine.is_stopped(self) -> Bool { @phase is :stopped }

// Returns the lead's bell.
internal fn Engine.start(edit self) -> (Format, Notify) {
  if @phase is not :not_started { panic("an engine's audio can only be run once") }
  @phase = :playing
  (@plan.format, @worker_bells[crew.lead])
}

internal fn Engine.stop(edit self) uses tasks {
  require @plan.is_between_blocks()

  @phase = :stopped
  for bell in @worker_bells[..@crew.size] { bell.wake_all() }
  for bell in [@bells.editor, @bells.cleanup, @bells.stop] { bell.wake_all() }
}

internal fn Engine.join(edit self) -> (Size, Notify) {
  helper = @crew.join()
  (helper, @worker_bells[helper])
}

internal fn Engine.leave(edit self, helper: Size) -> Notify? {
  @bell_of(@crew.leave(helper, @plan.ready_count()))
}

// This is the only place where the version changes. It also returns whether it did.
internal fn Engine.begin_block<P: Processor>(
  edit self,
  frames: Size,
  input: [Sample],
) -> (Block, Bool) {
  require @phase is :playing

  spec playing = old @plan

  claim result.0.version == @plan.version and result.0.latency == @plan.latency
  claim @pending is none and result.1 == (old @pending is not none)
  claim if old @pending is some(next) {
    @plan.version == next.version
      and next.version == playing.version + 1
      and @plan_to_retire is some(left)
      and left.version == playing.version
      and (not (playing.is_whole() and next.is_next_after(playing.layout))
        or @plan.has_switched(playing, next, left))
  } else {
    @plan.version == playing.version
  }

  claim if old @pending is some(next)
      and playing.is_wired()
      and next.is_wired_after(playing.layout) {
    @plan.is_wired() and @plan.has_delays_of(playing)
  }

  claim never allocates
  claim never frees

  is_switch = @pending is not none
  if edit @pending is some(next) { @plan.adopt(edit next) }
  if is_switch {
    @plan.make_settings()
    swap(edit @pending, edit @plan_to_retire)
    @output_latencies.copy_from(@plan.output_latencies)
  }

  spec switched = @plan
  prove if old @pending is some(next)
      and playing.is_whole()
      and next.is_next_after(playing.layout) {
    @plan_to_retire is some(left) and switched.has_switched(playing, next, left)
  }

  @plan.begin_block(frames, input)
  prove every number: Size {
    every processor: P {
      @plan.holds(number, processor) == switched.holds(number, processor)
    }
  }

  @crew.begin_block()
  (Block { version: @plan.version, latency: @plan.latency }, is_switch)
}

// Returns the bells to ring as well. A wake may be a system call, so it waits till the lock is
// free.
internal fn Engine.take_turn(edit self, edit hand: Hand<P>) -> (Step, [Notify?; 2]) {
  claim never allocates
  claim never frees

  // The lead stops between blocks, so no worker is holding a bank.
  if @phase is :stopped { return (:finish, [none, none]) }

  turn = @crew.take_turn(edit @plan, edit hand)
  (turn.step, [@bell_of(turn.wake[0]), @bell_of(turn.wake[1])])
}

internal fn Engine.read_output(self, edit output: [Sample]) {
  claim never allocates
  claim never frees

  @plan.read_output(edit output)
}

internal fn Engine.output_latency(self, channel: Size) -> Size {
  claim @output_latencies.get(channel) == result
  claim never allocates
  claim never frees

  @output_latencies[channel]
}

// Returns the last commit and the first number that no processor has had, unless there's already an
// editor.
internal fn Engine.begin_editing(edit self, editor: EditorId) -> (Frozen<Checkpoint>, Size)? {
  claim if old @editor is none {
    result is some(start) and identical(start.0, @last_commit) and start.1 == @next_number
  } else {
    result is none and identical(self, old self)
  }

  if @editor is not none { return none }
  @editor = editor
  (@last_commit, @next_number)
}

internal fn Engine.end_editing(edit self, numbers_used: Size) {
  claim @editor is none

  @editor = none
  @next_number += numbers_used
}

internal fn Engine.is_edited_by(self, editor: EditorId?) -> Bool {
  @editor is not none and @editor == editor
}

// Whether a call of `post` would be answered now, one way or the other.
internal fn Engine.can_post(self) -> Bool {
  @phase is :stopped or (@pending is none and @plan_to_retire is none)
}

// Takes the plan, and exchanges its checkpoint for the last one, unless the engine has stopped.
internal fn Engine.post(
  edit self,
  editor: EditorId?,
  edit plan: Plan<P>?,
  edit checkpoint: Frozen<Checkpoint>,
) {
  require @can_post(), @is_edited_by(editor)
  require plan is some(next) and next.version == checkpoint.version

  claim if @phase is :stopped {
    identical(plan, old plan) and identical(@last_commit, old @last_commit)
  } else {
    plan is none and identical(@pending, old plan) and identical(@last_commit, old checkpoint)
  }

  claim never allocates
  claim never frees

  if @phase is :stopped { return }
  swap(edit @pending, edit plan)
  swap(edit @last_commit, edit checkpoint)
}

internal fn Engine.swap_plan_to_free(edit self, edit plan: Plan<P>?) {
  claim never allocates
  claim never frees

  swap(edit @plan_to_free, edit plan)
}

internal fn Engine.take_chore(edit self) -> Chore<P> {
  // Each plan is handed out once, and the one that's playing only after the audio has stopped.
  claim @plan_to_retire is none
  claim match result {
    :wait => identical(self, old self) and old @plan_to_retire is none and @phase is not :stopped
    :retire(left) => identical(some(left), old @plan_to_retire) and identical(@plan, old @plan)
    :save(_) => old @plan_to_retire is none
      and identical(@plan, old @plan)
      and identical(@pending, old @pending)
    :retire_and_finish(final, unplayed) => @phase is :stopped
      and final.is_between_blocks()
      and old @plan_to_retire is none
      and identical(final, old @plan)
      and identical(unplayed, old @pending)
      and @pending is none
      and @plan.version == 0
  }

  // So is whatever was put back, and none of that is still here when a cleanup is told to finish.
  claim if result is :save(retired) {
    identical(old @unsaved_processors, @unsaved_processors + [retired])
  } else {
    identical(@unsaved_processors, old @unsaved_processors)
      and (result is :retire(_) or @unsaved_processors.is_empty())
  }

  claim never allocates

  if @plan_to_retire.take() is some(plan) { return :retire(plan) }
  if @unsaved_processors.pop() is some(retired) { return :save(retired) }
  if @phase is not :stopped { return :wait }
  :retire_and_finish(replace(edit @plan, Plan.empty(@plan.format)), @pending.take())
}

internal fn Engine.put_back(edit self, take retired: List<Retired<P>>) {
  claim identical(@unsaved_processors, old @unsaved_processors + [retired])

  @unsaved_processors.push(retired)
}

fn Engine.bell_of(self, worker: Size?) -> Notify? { @worker_bells[try worker] }

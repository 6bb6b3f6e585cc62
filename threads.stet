// What each thread runs. A package can't start threads, so the program gives each of these its own.
//
// Call them straight from `cores.each`. Inside `tasks.isolated` or a pool's task, the runtime
// copies whatever passes through a locked port, which here is whole banks and plans.

part of rewire

// Runs the lead audio thread, of which an engine has one. `play` is given a function to call for
// each block, as `render(frames, input, edit output)`, with sizes that fit the patch's format. This
// thread works on the block too. The engine stops for good when `play` returns or fails.
pub fn run_audio<P: Processor, R: Owned, E>(
  engine: port Engine<P>,
  play: fn(fn(Size, [Sample], edit [Sample]) -> Block) -> R fails E,
) -> R fails E uses tasks {
  claim never uses Patch.compile except [play]
  claim never uses Plan.retire except [play]

  (format, bell) = engine.start()
  var lead = Lead { hand: Hand<P>.new(crew.lead), format, bell, bells: engine.shared_bells() }
  result = play(
    (frames, input, edit output) => lead.render(engine, frames, input, edit output)
  ) catch e {
    engine.stop()
    fail e
  }

  engine.stop()
  result
}

// How many frames late that output channel was in the last block, or will be in the first. Ask on
// the audio thread, between two calls of `render`, since any block may begin a new version.
pub fn output_latency<P: Processor>(engine: port Engine<P>, channel: Size) -> Size uses nothing {
  engine.output_latency(channel)
}

type Lead<P: Owned> {
  hand: Hand<P>,
  format: Format,
  bell: Notify,
  bells: Bells,
  bench: Workbench = Workbench {},
}

fn Lead.render<P: Processor>(
  edit self,
  engine: port Engine<P>,
  frames: Size,
  input: [Sample],
  edit output: [Sample],
) -> Block {
  require @format.fits(frames, input, output)

  (block, is_switch) = engine.begin_block(frames, input)
  if is_switch { @bells.cleanup.wake_all() }

  // A block that has begun is always finished, even after a cancel, since helpers hold parts of it.
  // The second wait is timed because the wake may have come between the two.
  while work_then_wait(engine, edit @hand, input, edit @bench, @bell) is some(end) {
    if end is not :woke { _ = as_cleanup(() => @bell.wait(1ms)) }
  }

  engine.read_output(edit output)
  block
}

// Runs one more audio thread, which shares each block's work, until the engine stops or this task
// is canceled. An engine can have up to 255 of them, or none.
pub fn run_helper<P: Processor>(engine: port Engine<P>) uses tasks {
  claim never uses Patch.compile
  claim never uses Plan.retire

  (helper, bell) = engine.join()
  var hand = Hand<P>.new(helper), bench = Workbench {}
  while work_then_wait(engine, edit hand, [], edit bench, bell) is some(:woke) {}
  if engine.leave(helper) is some(substitute) { substitute.wake_all() }
}

// Waking a thread that has gone to sleep can take longer than a block does. So a worker first looks
// for its bell this many times, which takes about 50 us.
const polls_before_sleep = 256

// Returns how the wait ended, or none if this worker has finished.
fn work_then_wait<P: Processor>(
  engine: port Engine<P>,
  edit hand: Hand<P>,
  input: [Sample],
  edit bench: Workbench,
  bell: Notify,
) -> WaitEnd? {
  bell.watch(watch => {
    if work(engine, edit hand, input, edit bench) is :finish { return none }
    for _ in 0..polls_before_sleep {
      end = watch.wait(0s)
      if end is not :timed_out { return end }
    }

    watch.wait()
  })
}

// Runs banks until there's none for this worker, and returns the step that says so.
fn work<P: Processor>(
  engine: port Engine<P>,
  edit hand: Hand<P>,
  input: [Sample],
  edit bench: Workbench,
) -> Step {
  loop {
    (step, bells) = engine.take_turn(edit hand)
    for bell in bells {
      if bell is some(sleeper) { sleeper.wake_all() }
    }

    :run(frames) = step else return step
    hand.run(frames, input, edit bench)
  }
}

// Runs the editing thread, of which an engine has one at a time. `edit_patch` is lent the patch as
// it was at the last successful commit, to change and `commit` as often as it likes. Its waits are
// canceled when the engine stops.
//
// When it returns or fails, the edits that it hasn't committed are discarded, and this can be
// called again from any thread.
pub fn run_editor<P: Processor, R: Owned, E>(
  engine: port Engine<P>,
  edit_patch: fn(edit Patch<P>) -> R fails E,
) -> R fails E uses tasks {
  editor = Notify.new()
  (last_commit, first_number) =
    engine.begin_editing(editor) else panic("an engine can only have one editor at a time")
  var patch = last_commit.resume<P>(editor, first_number)
  stop = engine.shared_bells().stop
  result = tasks.cancel_when(
    () => edit_patch(edit patch),
    () => { _ = stop.wait_until(() => engine.is_stopped()) },
  ) catch e {
    engine.end_editing(numbers_used(patch, editor, first_number))
    fail e
  }

  engine.end_editing(numbers_used(patch, editor, first_number))
  result
}

// How many processors an editor added, given the patch that it ended with. If it has put another in
// place of its own, the count is lost, so this returns far more than a session could use.
fn numbers_used<P: Owned>(patch: Patch<P>, editor: EditorId, first_number: Size) -> Size {
  if patch.editor == editor { patch.next_number() - first_number } else { 1 << 32 }
}

// Compiles `run_editor`'s patch on this thread, and returns the new version's number. The next
// block to begin will use it. It first waits until the last commit has been adopted, and the
// cleanup thread has collected what that replaced.
//
// Returns none if the engine has stopped. It also does if a cancel or a deadline ends that wait,
// and then the edits stay in the patch for the next commit. It panics if it's given any other
// patch.
pub fn commit<P: Processor>(engine: port Engine<P>, edit patch: Patch<P>) -> Size? uses tasks {
  if not engine.is_edited_by(patch.editor) {
    panic("an engine can only commit the patch that `run_editor` lends")
  }

  if not engine.shared_bells().editor.wait_until(() => engine.can_post()) { return none }

  replace_spent(engine, none)
  var plan: Plan<P>? = patch.compile(), checkpoint = Frozen.of(patch.checkpoint())
  engine.post(patch.editor, edit plan, edit checkpoint)
  if plan is none { patch.version } else { none }
}

// Runs the cleanup thread, which collects old versions and passes their removed processors to
// `retire`. Once the engine stops, it retires all the others and returns.
//
// If `retire` fails, this carries on, and fails with the first failure when it ends.
//
// Call it inside `tasks.uncanceled(forever, …)`, or it only carries on for 5 s after a cancel. Once
// those have run out, it hands over no more, and the engine keeps the rest for a later call. It
// then returns false, unless a save had already failed before that time.
pub fn run_cleanup<P: Processor, E>(
  engine: port Engine<P>,
  retire: fn(take Retired<P>) fails E,
) -> ignorable Bool fails E uses tasks {
  var first_failure: E? = none
  has_finished = as_cleanup(() => do_chores(engine, (take gone) => retire(gone) catch e {
    // If time ran out during the save, failing would hide that there's more to do.
    if first_failure is none and has_time_left() { first_failure = e }
  }))

  if take first_failure is some(e) { fail e }
  has_finished
}

// `retire` can't fail, so nothing but running out of time ends this before the engine stops.
fn do_chores<P: Processor>(engine: port Engine<P>, retire: fn(take Retired<P>)) -> Bool uses tasks {
  bells = engine.shared_bells()
  while has_time_left() {
    match engine.take_chore() {
      :nothing_yet => if bells.cleanup.wait() is not :woke { break }
      :left_over(retired) => hand_over(engine, retired, retire)
      :superseded(plan) => {
        bells.editor.wake_all()
        var spent = take plan
        hand_over(engine, spent.retire(), retire)
        replace_spent(engine, spent)
      }
      :last(plan, unplayed) => {
        var last = take plan, next = take unplayed, retired = last.retire()
        if edit next is some(waiting) { retired.append(waiting.retire()) }
        hand_over(engine, retired, retire)
        replace_spent(engine, none)

        return has_time_left()
      }
    }
  }

  false
}

// Gives the engine back any that there's no time for.
fn hand_over<P: Processor>(
  engine: port Engine<P>,
  take retired: List<Retired<P>>,
  retire: fn(take Retired<P>),
) uses tasks {
  var rest = List<Retired<P>>()
  for gone in take retired {
    if rest.is_empty() and has_time_left() { retire(gone) } else { rest.push(gone) }
  }

  if not rest.is_empty() { engine.put_back(rest) }
}

// Inside `as_cleanup`, a task only counts as canceled once its 5 s have run out. The yield lets a
// cancel arrive even if no save waits, and the time may run out while other tasks have their turn.
fn has_time_left() -> Bool uses tasks { tasks.yield_now() and not tasks.is_canceled() }

// Frees the one that was there, outside the lock.
fn replace_spent<P: Processor>(engine: port Engine<P>, take plan: Plan<P>?) {
  var swapped = take plan
  engine.swap_spent(edit swapped)
}

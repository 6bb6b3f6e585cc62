// The threads that render blocks: the lead, and its helpers.

part of rewire

// Runs the lead audio thread, of which an engine has one. `play` is given a function to call for
// each block, as `render(frames, input, edit output)`, with sizes that fit the patch's format. This
// thread works on the block too. The engine stops for good when `play` returns or fails.
pub fn run_audio<P: Processor, R: Owned, E>(
  engine: port Engine<P>,
  play: fn(fn(Size, [Sample], edit [Sample]) -> Block) -> R fails E,
) -> R fails E uses tasks {
  claim never uses Patch.compile except [play]
  claim never uses Plan.retire except [play]

  (format, bell) = engine.start()
  var lead = Lead { hand: Hand<P>.new(crew.lead), format, bell, bells: engine.shared_bells() }
  result = play(
    (frames, input, edit output) => lead.render(engine, frames, input, edit output)
  ) catch e {
    engine.stop()
    fail e
  }

  engine.stop()
  result
}

// How many frames late that output channel was in the last block, or will be in the first. Ask on
// the audio thread, between two calls of `render`, since any block may begin a new version.
pub fn output_latency<P: Processor>(engine: port Engine<P>, channel: Size) -> Size uses nothing {
  engine.output_latency(channel)
}

type Lead<P: Owned> {
  hand: Hand<P>,
  format: Format,
  bell: Notify,
  bells: Bells,
  bench: Workbench = Workbench {},
}

fn Lead.render<P: Processor>(
  edit self,
  engine: port Engine<P>,
  frames: Size,
  input: [Sample],
  edit output: [Sample],
) -> Block {
  require @format.fits(frames, input, output)

  (block, is_switch) = engine.begin_block(frames, input)
  if is_switch { @bells.cleanup.wake_all() }

  // A block that has begun is always finished, even after a cancel, since helpers hold parts of it.
  // The second wait is timed because the wake may have come between the two.
  while work_then_wait(engine, edit @hand, input, edit @bench, @bell) is some(end) {
    if end is not :woke { _ = as_cleanup(() => @bell.wait(1ms)) }
  }

  engine.read_output(edit output)
  block
}

// Runs one more audio thread, which shares each block's work, until the engine stops or this task
// is canceled. An engine can have up to 255 of them, or none.
pub fn run_helper<P: Processor>(engine: port Engine<P>) uses tasks {
  claim never uses Patch.compile
  claim never uses Plan.retire

  (helper, bell) = engine.join()
  var hand = Hand<P>.new(helper), bench = Workbench {}
  while work_then_wait(engine, edit hand, [], edit bench, bell) is some(:woke) {}
  if engine.leave(helper) is some(substitute) { substitute.wake_all() }
}

// Waking a thread that has gone to sleep can take longer than a block does. So a worker first looks
// for its bell this many times, which takes about 50 us.
const polls_before_sleep = 256

// Returns how the wait ended, or none if this worker has finished.
fn work_then_wait<P: Processor>(
  engine: port Engine<P>,
  edit hand: Hand<P>,
  input: [Sample],
  edit bench: Workbench,
  bell: Notify,
) -> WaitEnd? {
  bell.watch(watch => {
    if work(engine, edit hand, input, edit bench) is :finish { return none }
    for _ in 0..polls_before_sleep {
      end = watch.wait(0s)
      if end is not :timed_out { return end }
    }

    watch.wait()
  })
}

// Runs banks until there's none for this worker, and returns the step that says so.
fn work<P: Processor>(
  engine: port Engine<P>,
  edit hand: Hand<P>,
  input: [Sample],
  edit bench: Workbench,
) -> Step {
  loop {
    (step, bells) = engine.take_turn(edit hand)
    for bell in bells {
      if bell is some(sleeper) { sleeper.wake_all() }
    }

    :run(frames) = step else return step
    hand.run(frames, input, edit bench)
  }
}

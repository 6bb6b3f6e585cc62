// What each thread runs. A package can't start threads, so the program gives each of these its own.

part of rewire

// Runs the lead audio thread, of which an engine has one. `play` is given a function to call for
// each block, as `render(frames, input, edit output)`, with sizes that fit the patch's format. This
// thread works on the block too. The engine stops for good when `play` returns or fails.
pub fn run_audio<P: Processor, R: Owned, E>(
  engine: port Engine<P>,
  play: fn(fn(Size, [Sample], edit [Sample]) -> Block) -> R fails E,
) -> R fails E uses tasks {
  (format, bell) = engine.start()
  var hand = Hand<P>.new(crew.lead)
  result = play((frames, input, edit output) => {
    render(engine, edit hand, format, bell, frames, input, edit output)
  }) catch e {
    engine.stop()
    fail e
  }

  engine.stop()
  result
}

fn render<P: Processor>(
  engine: port Engine<P>,
  edit hand: Hand<P>,
  format: Format,
  bell: Notify,
  frames: Size,
  input: [Sample],
  edit output: [Sample],
) -> Block {
  require format.fits(frames, input, output)

  block = engine.begin_block(frames, input)

  // A block that has begun is always finished, even after a cancel, since helpers hold parts of it.
  // The second wait is timed because the wake may have come between the two.
  while work(engine, edit hand) is :sleep {
    if bell.wait() is not :woke { _ = as_cleanup(() => bell.wait(1ms)) }
  }

  engine.read_output(edit output)
  block
}

// Runs one more audio thread, which shares each block's work, until the engine stops or this task
// is canceled. An engine can have any number of them, or none.
pub fn run_helper<P: Processor>(engine: port Engine<P>) uses tasks {
  (helper, bell) = engine.join()
  var hand = Hand<P>.new(helper)
  while work(engine, edit hand) is :sleep and bell.wait() is :woke {}
  if engine.leave(helper) is some(substitute) { substitute.wake_all() }
}

// Runs strips until there's none for this worker, and returns the step that says so.
fn work<P: Processor>(engine: port Engine<P>, edit hand: Hand<P>) -> Step {
  loop {
    (step, bells) = engine.take_turn(edit hand)
    for bell in bells {
      if bell is some(sleeper) { sleeper.wake_all() }
    }

    :run(frames) = step else return step
    hand.strip.run(frames)
  }
}

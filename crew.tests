import random
import ./model { Model }
import ./patch { Patch }
import ./plan { Format }
import ./probe { Probe }
import ./sessions { studio }
import ./tile { Sample }

// Workers that take turns when a test says so.
type Rehearsal { plan: Plan<Probe>, crew: Crew, hands: List<Hand<Probe>>, sleepers: Set<Size> }

// The helpers begin asleep.
fn Rehearsal.new(edit patch: Patch<Probe>, helpers: Size) -> Rehearsal {
  var rehearsal = Rehearsal {
    plan: patch.compile(),
    crew: Crew.new(),
    hands: [Hand.new(lead)],
    sleepers: Set(),
  }

  for _ in 0..helpers {
    helper = rehearsal.crew.join()
    rehearsal.hands.push(Hand.new(helper))
    _ = rehearsal.turn(helper)
  }

  rehearsal
}

fn Rehearsal.turn(edit self, worker: Size) -> Turn {
  turn = @crew.take_turn(edit @plan, edit @hands[worker])
  @sleepers.swap_remove(worker)
  if turn.step is :run(frames) { @hands[worker].run(frames, []) }
  if turn.step is :sleep { @sleepers.add(worker) }
  for woken in turn.wake {
    if woken is some(sleeper) { expect @sleepers.swap_remove(sleeper) }
  }

  turn
}

// One input feeds that many effects, which are mixed into one output.
fn fan(width: Size, helpers: Size) -> Rehearsal {
  var patch = Patch<Probe>.new(Format { inputs: 1, outputs: 1, max_frames: 1 })
  for _ in 0..width {
    effect = patch.add(Probe.clean(0))
    patch.connect(:input(0), effect)
    patch.connect(effect, :output(0))
  }

  var rehearsal = Rehearsal.new(edit patch, helpers)
  rehearsal.plan.begin_block(1)
  rehearsal.plan.copy_input([7])
  rehearsal
}

test "a chain wakes nobody" {
  var rehearsal = fan(1, helpers: 3)
  expect rehearsal.turn(lead) == Turn { step: :run(1) }
  expect rehearsal.turn(lead) == Turn { step: :finish }
}

test "a worker goes straight on from a split and into a mix, and wakes one helper for the rest" {
  var rehearsal = fan(2, helpers: 3)
  expect rehearsal.turn(lead) == Turn { step: :run(1) }
  expect rehearsal.turn(lead) == Turn { step: :run(1), wake: [1, none] }
  expect rehearsal.turn(1) == Turn { step: :run(1) }
  expect rehearsal.turn(lead) == Turn { step: :sleep }

  // The helper finishes the second branch, so it runs the mix, and the lead sleeps till the end.
  expect rehearsal.turn(1) == Turn { step: :run(1) }
  expect rehearsal.turn(1) == Turn { step: :sleep, wake: [lead, none] }
  expect rehearsal.turn(lead) == Turn { step: :finish }
}

test "a wide split spreads its wakes, and stops when each bank has a worker coming" {
  var rehearsal = fan(4, helpers: 6)
  _ = rehearsal.turn(lead)
  expect rehearsal.turn(lead).wake == [1, 2]
  expect rehearsal.turn(1).wake == [3, none]
  expect rehearsal.turn(2).wake == [none, none]
}

test "a worker takes several banks when there are plenty, and one at a time near the end" {
  var rehearsal = fan(40, helpers: 1), counts = List<Size>()
  while rehearsal.turn(lead).step is :run(_) { counts.push(rehearsal.hands[lead].count) }
  expect counts == [1, 8, 8, 6, 5, 4, 3, 2, 1, 1, 1, 1, 1]
}

test "a helper that leaves when it's been called passes the call on" {
  var rehearsal = fan(2, helpers: 2)
  _ = rehearsal.turn(lead)
  expect rehearsal.turn(lead).wake == [1, none]
  expect rehearsal.crew.leave(1, rehearsal.plan.ready_count) == 2
  expect rehearsal.crew.join() == 1
}

test "in any order of turns, no wake is lost and the samples are the model's" (seed: u64) {
  var patch = Patch<Probe>.new(studio), model = Model { format: studio }, rng = random.new(seed)
  for change in sessions.made_up_edits(seed, 2).flatten() {
    expect sessions.apply(edit patch, change) == model.apply(change)
  }

  _ = model.commit()
  var rehearsal = Rehearsal.new(edit patch, helpers: rng.below(5))
  for block in 0..5 {
    (frames, input) = (sessions.frames_in(block), sessions.tracks(block))
    rehearsal.plan.begin_block(frames)
    rehearsal.plan.copy_input(input)
    loop {
      awake = rehearsal.hands.map(hand => hand.worker).filter(n => not rehearsal.sleepers.has(n))
      expect not awake.is_empty()

      // Now and then, a worker wakes without being called.
      pick = rng.below(8 * awake.size + 1)
      worker = awake.get(pick / 8) else rng.below(rehearsal.hands.size)
      if rehearsal.turn(worker).step is :finish { break }
    }

    var output = List<Sample>.filled(studio.outputs * frames, 99)
    rehearsal.plan.read_output(edit output)
    expect output == model.render(frames, input)
  }
}

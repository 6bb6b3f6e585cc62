import random
import sim
import tasks
import ./model { Model }
import ./patch { Patch }
import ./plan { Format }
import ./probe { Probe }
import ./sessions { studio }
import ./tile { Sample }
import ./wiring { Node }

// Workers that take turns when a test says so.
type Rehearsal {
  plan: Plan<Probe>,
  crew: Crew,
  hands: List<Hand<Probe>>,
  sleepers: Set<Size>,
  gone: Set<Size> = Set(),
  input: List<Sample> = [],
}

// The helpers begin asleep.
fn Rehearsal.new(edit patch: Patch<Probe>, helpers: Size) -> Rehearsal {
  var rehearsal = Rehearsal {
    plan: patch.compile(),
    crew: Crew.new(),
    hands: [Hand.new(lead)],
    sleepers: Set(),
  }

  for _ in 0..helpers {
    helper = rehearsal.crew.join()
    rehearsal.hands.push(Hand.new(helper))
    _ = rehearsal.turn(helper)
  }

  rehearsal
}

fn Rehearsal.begin_block(edit self, frames: Size, input: [Sample]) {
  @input = input
  @plan.begin_block(frames, input)
  @crew.begin_block()
}

fn Rehearsal.turn(edit self, worker: Size) -> Turn {
  turn = @crew.take_turn(edit @plan, edit @hands[worker])
  @sleepers.swap_remove(worker)
  if turn.step is :run(frames) {
    var bench = Workbench {}
    @hands[worker].run(frames, if worker == lead { @input[..] } else { @input[..0] }, edit bench)
  }

  if turn.step is :sleep { @sleepers.add(worker) }
  for woken in turn.wake {
    if woken is some(sleeper) { expect @sleepers.swap_remove(sleeper) }
  }

  turn
}

// One input feeds that many effects, which are mixed into one output.
fn fan(width: Size, helpers: Size) -> Rehearsal {
  var patch = Patch<Probe>.new(Format { inputs: 1, outputs: 1, max_frames: 1 })
  for _ in 0..width {
    effect = patch.add(Probe.clean(0))
    patch.connect(:input(0), effect)
    patch.connect(effect, :output(0))
  }

  var rehearsal = Rehearsal.new(edit patch, helpers)
  rehearsal.begin_block(1, [7])
  rehearsal
}

test "a chain wakes nobody" {
  var rehearsal = fan(1, helpers: 3)
  expect rehearsal.turn(lead) == Turn { step: :run(1) }
  expect rehearsal.turn(lead) == Turn { step: :finish }
}

test "a worker goes straight on from a split and into a mix, and wakes one helper for the rest" {
  var rehearsal = fan(2, helpers: 3)
  expect rehearsal.turn(lead) == Turn { step: :run(1) }
  expect rehearsal.turn(lead) == Turn { step: :run(1), wake: [1, none] }
  expect rehearsal.turn(1) == Turn { step: :run(1) }
  expect rehearsal.turn(lead) == Turn { step: :sleep }

  // The helper finishes the second branch, so it runs the mix, and the lead sleeps till the end.
  expect rehearsal.turn(1) == Turn { step: :run(1) }
  expect rehearsal.turn(1) == Turn { step: :sleep, wake: [lead, none] }
  expect rehearsal.turn(lead) == Turn { step: :finish }
}

test "a wide split spreads its wakes, and stops when each bank has a worker coming" {
  var rehearsal = fan(4, helpers: 6)
  _ = rehearsal.turn(lead)
  expect rehearsal.turn(lead).wake == [1, 2]
  expect rehearsal.turn(1).wake == [3, none]
  expect rehearsal.turn(2).wake == [none, none]
}

test "a worker takes several banks when there are plenty, and one at a time near the end" {
  var rehearsal = fan(40, helpers: 1), counts = List<Size>()
  while rehearsal.turn(lead).step is :run(_) { counts.push(rehearsal.hands[lead].count) }
  expect counts == [1, 8, 8, 6, 5, 4, 3, 2, 1, 1, 1, 1, 1]
}

test "a helper that leaves when it's been called passes the call on" {
  var rehearsal = fan(2, helpers: 2)
  _ = rehearsal.turn(lead)
  expect rehearsal.turn(lead).wake == [1, none]
  expect rehearsal.crew.leave(1, rehearsal.plan.ready_count()) == 2
  expect rehearsal.crew.join() == 1
}

test "in any order of turns, no wake is lost and the samples are the model's" (seed: u64) {
  var patch = Patch<Probe>.new(studio), model = Model { format: studio }, rng = random.new(seed)
  for change in sessions.made_up_edits(seed, 2).flatten() {
    expect sessions.apply(edit patch, change) == model.apply(change)
  }

  _ = model.commit()
  var rehearsal = Rehearsal.new(edit patch, helpers: rng.below(5))
  for block in 0..5 {
    (frames, input) = (sessions.frames_in(block), sessions.tracks(block))
    expect rehearsal.play_in_any_order(frames, input, edit rng) == model.render(frames, input)
  }
}

fn Rehearsal.play_in_any_order(
  edit self,
  frames: Size,
  input: [Sample],
  edit rng: random.Rng,
) -> List<Sample> {
  @begin_block(frames, input)
  loop {
    present = @hands.map(hand => hand.worker).filter(n => not @gone.has(n))
    awake = present.filter(n => not @sleepers.has(n))
    expect not awake.is_empty()

    // Now and then, a worker wakes without being called.
    pick = rng.below(8 * awake.size + 1)
    worker = awake.get(pick / 8) else present[rng.below(present.size)]
    if @turn(worker).step is :finish { break }
  }

  var output = List<Sample>.filled(@plan.format.outputs * frames, 99)
  @plan.read_output(edit output)
  output
}

// That many front banks, whose inputs are all mixed into one output.
fn wide_mix(banks: Size, helpers: Size) -> Rehearsal {
  var patch =
    Patch<Probe>.new(Format { inputs: banks * tile.max_strips, outputs: 1, max_frames: 1 })
  for channel in 0..patch.format.inputs { patch.connect(:input(channel), :output(0)) }
  Rehearsal.new(edit patch, helpers)
}

fn Rehearsal.banks_for(edit self, worker: Size) -> List<Size> {
  _ = @turn(worker)
  @hands[worker].jobs[..@hands[worker].count].map(job => job.number)
}

test "the lead copies the helpers' input first, and each worker then runs its own banks" {
  var rehearsal = wide_mix(7, helpers: 2)
  rehearsal.begin_block(1, List.filled(7 * tile.max_strips, 1))
  expect rehearsal.banks_for(lead) == [1, 2] and rehearsal.sleepers.size == 2
  expect rehearsal.banks_for(lead) == [4, 5] and rehearsal.sleepers.is_empty()
  expect rehearsal.banks_for(2) == [2]
  expect rehearsal.banks_for(lead) == [0, 3, 6]
  expect rehearsal.banks_for(2) == [5]

  // The first helper is slow to wake, so the others take its banks.
  expect rehearsal.banks_for(2) == [1]
  expect rehearsal.banks_for(lead) == [4]
}

test "in any order of turns, as helpers come and go, each input is heard once" (seed: u64) {
  var rng = random.new(seed), rehearsal = wide_mix(1 + rng.below(20), helpers: rng.below(4))
  for _ in 0..3 {
    input = List.filled_by(rehearsal.plan.format.inputs, _ => Sample(rng.below(1 << 20)))
    expect rehearsal.play_in_any_order(1, input, edit rng) == [Sample(input.sum(x => Int(x)))]

    helper = rng.below(rehearsal.hands.size)
    if helper == lead {
      joined = rehearsal.crew.join()
      if joined == rehearsal.hands.size { rehearsal.hands.push(Hand.new(joined)) }
      rehearsal.gone.swap_remove(joined)
      rehearsal.sleepers.swap_remove(joined)
    } else if rehearsal.gone.add(helper) {
      expect rehearsal.crew.leave(helper, 0) is none
    }
  }
}

// Each track has one processor. Some also have a dry wire, which puts their input in a front bank,
// or a light processor that feeds the other from another bank.
fn desk_with(is_heavy: [Bool], helpers: Size, edit rng: random.Rng) -> Rehearsal {
  var patch = Patch<Probe>.new(Format { inputs: is_heavy.size, outputs: 1, max_frames: 1 })
  shapes = 1 + rng.below(3)
  for track, says_it_is_heavy in is_heavy {
    shape = rng.below(shapes)
    source = if shape == 2 { patch.add(Probe.clean(0)) } else { Node.input(track) }
    if shape == 2 { patch.connect(:input(track), source) }
    if shape > 0 { patch.connect(source, :output(0)) }

    effect = patch.add(Probe { ..Probe.clean(0), says_it_is_heavy })
    patch.connect(source, effect)
    patch.connect(effect, :output(0))
  }

  Rehearsal.new(edit patch, helpers)
}

fn Hand.heavy_count<P: Processor>(self) -> Size {
  @jobs[..@count].sum(job => {
    bank_in(job.bank).rack.seats.count(seat => seat is some(processor) and processor.is_heavy())
  })
}

// How long a block takes, if each heavy processor takes 1 and nothing else takes any time.
fn Rehearsal.time_a_block(edit self, edit rng: random.Rng) -> Size {
  @begin_block(1, List.filled(@plan.format.inputs, 1))
  var busy_until = List.filled(@hands.size, 0), now = 0
  loop {
    free =
      @hands.map(hand => hand.worker).filter(n => busy_until[n] <= now and not @sleepers.has(n))
    if rng.choice(free) is some(worker) {
      if @turn(worker).step is :finish { return now }
      busy_until[worker] = now + @hands[worker].heavy_count()
    } else {
      expect busy_until.any(time => time > now)
      now += 1
    }
  }
}

test "heavy processors are shared evenly, whichever tracks they're on" (seed: u64) {
  var rng = random.new(seed), is_heavy = List.filled(1 + rng.below(300), false)
  (first, spacing) = (rng.below(is_heavy.size), 1 + rng.below([1, 4, 40][rng.below(3)]))
  for n in 0..rng.below(20) { is_heavy[(first + n * spacing) % is_heavy.size] = true }

  helpers = rng.below(6)
  var rehearsal = desk_with(is_heavy, helpers, edit rng)
  expect rehearsal.time_a_block(edit rng) == is_heavy.count(each => each).ceil_div(1 + helpers)
}

test "a plan can't be retired while a worker has one of its banks" {
  sim.allow_panics(1)
  expect tasks.isolated(() => {
    var rehearsal = fan(2, helpers: 0), berth: Berth<Probe> = none
    while rehearsal.turn(lead).step is :run(_) {}
    rehearsal.plan.exchange(1, edit berth)
    _ = rehearsal.plan.retire()
  }) fails tasks.StopReport { .. }
}

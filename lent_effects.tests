import cores
import ./effects { unity }
import ./panics { panic_of }
import ./probe { Probe }
import ./rewire { Engine, Node, Patch, Player, Retired, WiringError }
import ./tracks { commit_and_mix, mix_down, steady, track }

const lender = Node.processor(0)

// Runs its effects one after another, and lends the first `lent` of them. If it has a
// `lent_later`, it lends that many from the second time on. It says that it's `padding` later than
// its effects are.
type Stack { effects: List<Effect>, lent: Size, lent_later: Size? = none, padding: Size = 0 }

Stack is Processor {
  fn latency(self) -> Size { @padding + @effects.sum(effect => effect.latency()) }

  fn process(edit self, edit samples: [Sample]) {
    for edit effect in @effects { effect.process(edit samples) }
  }

  fn lend_stock_effect(edit self, borrow: fn(edit Effect)) {
    for edit effect in @effects[..@lent] { borrow(edit effect) }
    @lent = @lent_later else @lent
  }
}

fn played_through(take stack: Stack, input: [Sample]) -> List<Sample> {
  var patch = track(stack), player = Player.new(edit patch)
  mix_down(edit player, input)
}

test "a processor that lends two filters is run by its own process" {
  filters = [effects.low_pass(unity / 2), effects.low_pass(unity / 2)]
  expect played_through(Stack { effects: filters, lent: 2 }, [800, 800, 800]) == [200, 400, 550]
}

test "a processor that lends an effect of another latency is run by its own process" {
  limiters = [effects.limiter(100, lookahead: 1), effects.limiter(100, lookahead: 2)]
  expect played_through(Stack { effects: limiters, lent: 1 }, [7, 8, 0, 0, 0]) == [0, 0, 0, 7, 8]
}

test "a processor that lends one effect has that run in its place" {
  gains = [effects.gain(2 * unity), effects.gain(5 * unity)]
  expect played_through(Stack { effects: gains, lent: 1 }, [7]) == [14]
}

test "a processor that changes how many effects it lends is stopped, and not played wrongly" {
  gains = [effects.gain(2 * unity), effects.gain(5 * unity)]
  (lent_later, complaint) = each((0, "has now lent none"), (2, "has now lent two"))
  stack = Stack { effects: gains, lent: 1, lent_later }
  message = try panic_of(() => { _ = played_through(stack, [7]) })
  expect message.contains(complaint)
}

test "a processor that lends a gain can be set, even before its first commit" {
  var patch = track(Stack { effects: [effects.gain(unity)], lent: 1 })
  patch.set_level(lender, unity / 2)
  var player = Player.new(edit patch)
  expect mix_down(edit player, steady(100)) == steady(50)

  patch.set_level(lender, 0)
  expect commit_and_mix(edit player, edit patch, steady(100)) == steady(0)
}

test "a processor can't be set unless the gain that it lends could be run in its place" {
  (lent, padding) = each((0, 0), (2, 0), (1, 3))
  var patch = track(Stack { effects: List.filled(2, effects.gain(unity)), lent, padding })
  expect patch.set_level(lender, 0) fails :not_a_gain(:processor(0))

  var player = Player.new(edit patch)
  expect mix_down(edit player, steady(100)) == steady(100)
}

// These lenders' own `process` knows nothing of the settings on the effects that they lend. A
// recorder keeps the first `count` samples of its tape.
type Unit = fader(i32, Effect) | delay(Probe, Effect) | recorder(List<Sample>, Size)

Unit is Processor {
  fn latency(self) -> Size {
    if self is :delay(line, _) { line.latency() } else { 0 }
  }

  fn process(edit self, edit samples: [Sample]) {
    match edit self {
      :fader(level, _) => for edit s in samples { s = Sample(Int(s) * Int(level) / unity) }
      :delay(line, _) => line.process(edit samples)
      :recorder(tape, count) => {
        tape[count..][..samples.size].copy_from(samples)
        count += samples.size
      }
    }
  }

  fn lend_stock_effect(edit self, borrow: fn(edit Effect)) {
    if edit self is :fader(_, effect) | :delay(_, effect) { borrow(edit effect) }
  }
}

const recorder = Node.processor(1)

type Side = before | after

fn insert_recorder(edit patch: Patch<Unit>, side: Side) fails WiringError {
  (from, to) = if side is :before { (Node.input(0), lender) } else { (lender, Node.output(0)) }
  patch.disconnect(from, to)
  patch.connect(from, patch.add(:recorder(List.filled(24, 99), 0)))
  patch.connect(recorder, to)
}

// `play` commits, and returns the next block, whose input is all 100s.
fn mute_and_rewire(edit patch: Patch<Unit>, side: Side, play: fn(edit Patch<Unit>) -> List<Sample>)
    fails WiringError {
  expect play(edit patch) == steady(100)
  patch.set_level(lender, 0)
  expect play(edit patch) == steady(0)
  insert_recorder(edit patch, side)
  expect play(edit patch) == steady(0)
  patch.set_level(lender, unity / 2)
  expect play(edit patch) == steady(50)
  patch.pin(recorder, 0)
  expect play(edit patch) == steady(50)
}

fn expect_recording(retired: [Retired<Unit>], side: Side) {
  heard = if side is :before { [Sample(100), 100, 100] } else { [Sample(0), 50, 50] }
  expect retired.first_where(gone => gone.node == recorder)?.processor is some(:recorder(tape, _))
    and tape == heard.flat_map(steady)
}

test "in a mixdown, a lent gain keeps its level whatever it's wired to" {
  side = each(Side.all)
  var patch = track(Unit.fader(unity, effects.gain(unity))), player = Player.new(edit patch)
  mute_and_rewire(
    edit patch,
    side,
    (edit edited) => commit_and_mix(edit player, edit edited, steady(100)),
  )

  expect_recording(player.finish(), side)
}

locked port Desk = Engine<Unit>

fn play_live(side: Side) fails WiringError {
  rewire.run_audio(Desk, render => rewire.run_editor(Desk, (edit patch) => {
    mute_and_rewire(edit patch, side, (edit edited) => {
      var output = steady(99)
      expect rewire.commit(Desk, edit edited) is not none
      _ = render(8, steady(100), edit output)
      output
    })
  }))
}

test "in a live engine, a lent gain keeps its level whatever it's wired to" {
  side = each(Side.all)
  with Desk = Engine.new(track(Unit.fader(unity, effects.gain(unity)))) {
    cores.each(2, core => if core == 0 {
      play_live(side)
    } else {
      var retired = List<Retired<Unit>>()
      expect rewire.run_cleanup(Desk, (take gone) => retired.push(gone))
      expect_recording(retired, side)
    })
  }
}

test "a lent limiter keeps to its new ceiling in front of a recorder" {
  var patch = track(Unit.delay(Probe.clean(4), effects.limiter(1_000_000, 4)))
  insert_recorder(edit patch, :after)
  patch.set_ceiling(lender, 1000)
  var player = Player.new(edit patch)
  expect mix_down(edit player, steady(2000)) == [0, 0, 0, 0, 1000, 1000, 1000, 1000]
}

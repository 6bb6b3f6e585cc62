// Processors whose own `process` knows nothing of the settings on the effects that they lend.

import cores
import ./effects { Effect, unity }
import ./probe { Probe }
import ./rewire { Engine, Node, Patch, Player, Processor, Retired, Sample, WiringError }
import ./tracks { commit_and_mix, mix_down, steady, track }

// A recorder keeps the first `count` samples of its tape.
type Unit = fader(i32, Effect) | delay(Probe, Effect) | recorder(List<Sample>, Size)

Unit is Processor {
  fn latency(self) -> Size {
    if self is :delay(line, _) { line.latency() } else { 0 }
  }

  fn process(edit self, edit samples: [Sample]) {
    match edit self {
      :fader(level, _) => for edit s in samples { s = Sample(Int(s) * Int(level) / unity) }
      :delay(line, _) => line.process(edit samples)
      :recorder(tape, count) => {
        tape[count..][..samples.size].copy_from(samples)
        count += samples.size
      }
    }
  }

  fn lend_stock_effect(edit self, borrow: fn(edit Effect)) {
    if edit self is :fader(_, effect) | :delay(_, effect) { borrow(edit effect) }
  }
}

const lender = Node.processor(0)
const recorder = Node.processor(1)

type Side = before | after

fn insert_recorder(edit patch: Patch<Unit>, side: Side) fails WiringError {
  (from, to) = if side is :before { (Node.input(0), lender) } else { (lender, Node.output(0)) }
  patch.disconnect(from, to)
  patch.connect(from, patch.add(:recorder(List.filled(24, 99), 0)))
  patch.connect(recorder, to)
}

// `play` commits, and returns the next block, whose input is all 100s.
fn mute_and_rewire(edit patch: Patch<Unit>, side: Side, play: fn(edit Patch<Unit>) -> List<Sample>)
    fails WiringError {
  expect play(edit patch) == steady(100)
  patch.set_level(lender, 0)
  expect play(edit patch) == steady(0)
  insert_recorder(edit patch, side)
  expect play(edit patch) == steady(0)
  patch.set_level(lender, unity / 2)
  expect play(edit patch) == steady(50)
  patch.pin(recorder, 0)
  expect play(edit patch) == steady(50)
}

fn expect_recording(retired: [Retired<Unit>], side: Side) {
  heard = if side is :before { [Sample(100), 100, 100] } else { [Sample(0), 50, 50] }
  expect retired.first_where(gone => gone.node == recorder)?.processor is some(:recorder(tape, _))
    and tape == heard.flat_map(steady)
}

test "in a mixdown, a lent gain keeps its level whatever it's wired to" {
  side = each(Side.all)
  var patch = track(Unit.fader(unity, effects.gain(unity))), player = Player.new(edit patch)
  mute_and_rewire(
    edit patch,
    side,
    (edit edited) => commit_and_mix(edit player, edit edited, steady(100)),
  )

  expect_recording(player.finish(), side)
}

locked port Desk = Engine<Unit>

fn play_live(side: Side) fails WiringError {
  rewire.run_audio(Desk, render => rewire.run_editor(Desk, (edit patch) => {
    mute_and_rewire(edit patch, side, (edit edited) => {
      var output = steady(99)
      expect rewire.commit(Desk, edit edited) is not none
      _ = render(8, steady(100), edit output)
      output
    })
  }))
}

test "in a live engine, a lent gain keeps its level whatever it's wired to" {
  side = each(Side.all)
  with Desk = Engine.new(track(Unit.fader(unity, effects.gain(unity)))) {
    cores.each(2, core => if core == 0 {
      play_live(side)
    } else {
      var retired = List<Retired<Unit>>()
      expect rewire.run_cleanup(Desk, (take gone) => retired.push(gone))
      expect_recording(retired, side)
    })
  }
}

test "a lent limiter keeps to its new ceiling in front of a recorder" {
  var patch = track(Unit.delay(Probe.clean(4), effects.limiter(1_000_000, 4)))
  insert_recorder(edit patch, :after)
  patch.set_ceiling(lender, 1000)
  var player = Player.new(edit patch)
  expect mix_down(edit player, steady(2000)) == [0, 0, 0, 0, 1000, 1000, 1000, 1000]
}

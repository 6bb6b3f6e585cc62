// A test, which test/switch_times.sh runs.
//
// Times a switch on a desk of 256 tracks of four stock effects, with one reverb that keeps a second
// of sound as README.md advises. It fails if the median block that adopts a gain would be late.

import rewire { Block, Format, Node, Patch, Processor, Sample, WiringError }
import tasks
import rewire/effects { Effect, unity }
import ./harness { Take, Timing, median_micros, time_block }

const format = Format { inputs: 256, outputs: 1, max_frames: 64 }
const commits = 40
const block_time = 1333us

type Reverb { past: List<Sample>, at: Size = 0 }
type Unit = stock(Effect) | reverb(Reverb)

Unit is Processor {
  fn latency(self) -> Size {
    if self is :stock(effect) { effect.latency() } else { 0 }
  }

  fn process(edit self, edit samples: [Sample]) {
    match edit self {
      :stock(effect) => effect.process(edit samples)
      :reverb(reverb) => for edit sample in samples {
        sample = sample / 2 + reverb.past[reverb.at] / 2
        reverb.past[reverb.at] = sample
        reverb.at = (reverb.at + 1) % reverb.past.size
      }
    }
  }

  fn lend_stock_effect(edit self, borrow: fn(edit Effect)) {
    if edit self is :stock(effect) { borrow(edit effect) }
  }
}

locked port Studio = rewire.Engine<Unit>

data Late { median: Duration }

fn main() {
  var patch = Patch<Unit>.new(format)
  reverb = patch.add(:reverb(Reverb { past: List.filled(48_000, 0) }))
  patch.connect(reverb, :output(0))
  heads = List.filled_by(format.inputs, track => add_track(edit patch, track, reverb))

  session = with Studio = rewire.Engine.new(patch) {
    harness.play_edited(
      Studio,
      0,
      () => rewire.run_audio(Studio, render => time_switches(render)),
      (edit live) => keep_switching(edit live, :input(0), heads[0]),
    )
  }

  median = 1us * median_micros(session.played.timings)
  Console.print("the median block that adopts took {median.micros()} us")
  if median >= block_time { fail Late { median } }
}

// Returns its first effect.
fn add_track(edit patch: Patch<Unit>, track: Size, reverb: Node) -> Node fails WiringError {
  stock = [
    effects.low_pass(unity / 2),
    effects.limiter(1 << 21, lookahead: 64),
    effects.echo(480, feedback: unity / 4),
    effects.gain(unity / 2),
  ]
  chain = [Node.input(track)] + stock.map(effect => patch.add(:stock(effect))) + [reverb]
  for at in 1..chain.size { patch.connect(chain[at - 1], chain[at]) }
  chain[1]
}

// Puts a gain between those two, and takes it out again.
fn keep_switching(edit patch: Patch<Unit>, input: Node, filter: Node) fails WiringError {
  for _ in 0..commits / 2 {
    gain = patch.add(:stock(effects.gain(unity)))
    patch.disconnect(input, filter)
    patch.connect(input, gain)
    patch.connect(gain, filter)
    _ = rewire.commit(Studio, edit patch)

    patch.remove(gain)
    patch.connect(input, filter)
    _ = rewire.commit(Studio, edit patch)
  }
}

// Only keeps the timings of the blocks that adopt a version.
fn time_switches(render: fn(Size, [Sample], edit [Sample]) -> Block) -> Take {
  input = harness.sawtooth(format.inputs * format.max_frames)
  var output = List<Sample>.filled(format.max_frames, 0), timings = List.filled(commits, Timing {})
  var version = 1
  while version <= commits and tasks.sleep(1ms) is :woke {
    timing = time_block(() => render(format.max_frames, input, edit output).version)
    if timing.version > version {
      timings[version - 1] = timing
      version += 1
    }
  }

  Take { timings }
}

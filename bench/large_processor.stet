// Times a switch on a desk of 256 tracks of four stock effects, with one reverb that keeps a second
// of sound as README.md advises. It fails if the median block that adopts a gain would be late.

import cores
import rewire { Block, Format, Node, Patch, Processor, Sample, WiringError }
import tasks
import rewire/effects { Effect, unity }

const format = Format { inputs: 256, outputs: 1, max_frames: 64 }
const commits = 40
const block_time = 1333us

type Reverb { past: List<Sample>, at: Size = 0 }
type Unit = stock(Effect) | reverb(Reverb)

Unit is Processor {
  fn latency(self) -> Size {
    if self is :stock(effect) { effect.latency() } else { 0 }
  }

  fn process(edit self, edit samples: [Sample]) {
    match edit self {
      :stock(effect) => effect.process(edit samples)
      :reverb(reverb) => for edit sample in samples {
        sample = sample / 2 + reverb.past[reverb.at] / 2
        reverb.past[reverb.at] = sample
        reverb.at = (reverb.at + 1) % reverb.past.size
      }
    }
  }

  fn lend_stock_effect(edit self, borrow: fn(edit Effect)) {
    if edit self is :stock(effect) { borrow(edit effect) }
  }
}

locked port Studio = rewire.Engine<Unit>

data Late { median: Duration }

fn main() {
  var patch = Patch<Unit>.new(format)
  reverb = patch.add(:reverb(Reverb { past: List.filled(48_000, 0) }))
  patch.connect(reverb, :output(0))
  for track in 0..format.inputs { patch.connect(add_track(edit patch, track), reverb) }

  with Studio = rewire.Engine.new(patch) {
    cores.each(3, core => match core {
      0 => {
        median = rewire.run_audio(Studio, render => time_switches(render)).sorted()[commits / 2]
        Console.print("the median block that adopts took {median.micros()} us")
        if median >= block_time { fail Late { median } }
      }
      1 => rewire.run_editor(Studio, keep_switching) catch e { panic("{e}") }
      else => rewire.run_cleanup(Studio, (take _) => {})
    })
  }
}

// Returns its last effect.
fn add_track(edit patch: Patch<Unit>, track: Size) -> Node fails WiringError {
  var last = Node.input(track)
  chain = [
    effects.low_pass(unity / 2),
    effects.limiter(1 << 21, lookahead: 64),
    effects.echo(480, feedback: unity / 4),
    effects.gain(unity / 2),
  ]
  for effect in chain {
    next = patch.add(:stock(effect))
    patch.connect(last, next)
    last = next
  }

  last
}

// Puts a gain at the head of track 0, and takes it out again.
fn keep_switching(edit patch: Patch<Unit>) fails WiringError {
  (input, filter) = (Node.input(0), Node.processor(1))
  for _ in 0..commits / 2 {
    gain = patch.add(:stock(effects.gain(unity)))
    patch.disconnect(input, filter)
    patch.connect(input, gain)
    patch.connect(gain, filter)
    _ = rewire.commit(Studio, edit patch)

    patch.remove(gain)
    patch.connect(input, filter)
    _ = rewire.commit(Studio, edit patch)
  }
}

fn time_switches(render: fn(Size, [Sample], edit [Sample]) -> Block) -> List<Duration> {
  input = List.filled_by(format.inputs * format.max_frames, at => Sample(at * 7919 % 65_536))
  var output = List<Sample>.filled(format.max_frames, 0), times = List.filled(commits, 0s)
  var version = 1
  while version <= commits and tasks.sleep(1ms) is :woke {
    start = Clock.monotonic()
    if render(format.max_frames, input, edit output).version > version {
      times[version - 1] = Clock.monotonic() - start
      version += 1
    }
  }

  times
}

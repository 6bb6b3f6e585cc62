// Records a take on real threads, while limiters come and go on the other tracks of a pinned bus.
// The actor's track counts, so a lost or added frame would show.

import cores
import random
import rewire { Format, Node, Patch, Processor, Sample, WiringError }
import tasks
import rewire/effects { Effect, unity }

// A recorder doesn't keep its sound, but counts the frames that aren't the delayed count.
data Recorder { frames: Size = 0, faults: Size = 0 }

type Unit = stock(Effect) | recorder(Recorder)

Unit is Processor {
  fn latency(self) -> Size {
    if self is :stock(effect) { effect.latency() } else { 0 }
  }

  fn process(edit self, edit samples: [Sample]) {
    match edit self {
      :stock(effect) => effect.process(edit samples)
      :recorder(recorder) => recorder.hear(samples, set_aside)
    }
  }

  fn lend_stock_effect(edit self, borrow: fn(edit Effect)) {
    if edit self is :stock(effect) { borrow(edit effect) }
  }
}

fn Recorder.hear(edit self, samples: [Sample], latency: Size) {
  for sample in samples {
    @frames += 1
    if sample != max(@frames - latency, 0) { @faults += 1 }
  }
}

locked port Studio = rewire.Engine<Unit>

type Takes { heard: List<Recorder> = [] }

fn Takes.keep(edit self, recorder: Recorder) { @heard.push(recorder) }
fn Takes.all(self) -> List<Recorder> { @heard }

locked port Tape = Takes { keep, all }

const format = Format { inputs: 256, outputs: 2, max_frames: 64 }
const set_aside = 512
const commits = 100

fn main() -> u8 {
  var patch = Patch<Unit>.new(format)
  (bus, recorder) = (patch.add(:stock(effects.gain(unity))), patch.add(:recorder(Recorder {})))
  patch.pin(bus, set_aside)
  for target in [recorder, :output(0)] { patch.connect(bus, target) }
  patch.move_to_group(:output(1), 1)
  patch.connect(:input(0), :output(1))
  faders = List.filled_by(format.inputs, _ => patch.add(:stock(effects.gain(unity))))
  for track, fader in faders {
    patch.connect(:input(track), fader)
    patch.connect(fader, bus)
  }

  takes = with Studio = rewire.Engine.new(patch), Tape = Takes {} {
    cores.each(5, core => match core {
      0 => play()
      1 => rewire.run_editor(Studio, (edit live) => try_limiters(edit live, faders, bus))
      2 => rewire.run_cleanup(Studio, (take gone) => {
        if gone.processor is :recorder(recorded) { Tape.keep(recorded) }
      })
      else => rewire.run_helper(Studio)
    })

    Tape.all()
  }

  if takes == List.filled(3, Recorder { frames: takes[0].frames, faults: 0 }) { return 0 }
  Log.line("the outputs and the recorder heard {takes}")
  1
}

fn try_limiters(edit patch: Patch<Unit>, faders: [Node], bus: Node) fails WiringError {
  too_slow = patch.add(:stock(effects.limiter(1_000_000, set_aside + 1)))
  var refusal: WiringError? = none
  patch.connect(too_slow, bus) catch e { refusal = e }
  if refusal != :too_late(bus, set_aside, set_aside + 1) { panic("that limiter doesn't fit") }
  patch.remove(too_slow)

  var rng = random.new(1)
  for lookahead in [1, set_aside] + List.filled_by(commits / 2 - 2, _ => 1 + rng.below(set_aside)) {
    fader = faders[1 + rng.below(faders.size - 1)]
    limiter = patch.add(:stock(effects.limiter(1_000_000, lookahead)))
    patch.disconnect(fader, bus)
    patch.connect(fader, limiter)
    patch.connect(limiter, bus)
    _ = rewire.commit(Studio, edit patch)

    patch.remove(limiter)
    patch.connect(fader, bus)
    _ = rewire.commit(Studio, edit patch)
  }
}

// Listens to both outputs. It goes on until the last switch has had time to be heard.
fn play() {
  frames = format.max_frames
  var input = List<Sample>.filled(format.inputs * frames, 0)
  var output = List<Sample>.filled(format.outputs * frames, 0)
  var speaker = Recorder {}, headphones = Recorder {}, blocks_left = 2 * set_aside / frames
  rewire.run_audio(Studio, render => {
    while blocks_left > 0 and not tasks.is_canceled() {
      for at in 0..frames { input[at] = Sample(speaker.frames + at + 1) }
      if render(frames, input, edit output).version > commits { blocks_left -= 1 }
      speaker.hear(output[..frames], set_aside)
      headphones.hear(output[frames..], 0)
    }
  })

  for heard in [speaker, headphones] { Tape.keep(heard) }
}

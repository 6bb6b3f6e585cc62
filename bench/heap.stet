// A short session for test/no_heap.py, which counts what its audio threads ask of the heap. With
// the argument `careless`, the audio thread allocates for each block, to show that this is counted.

import cores
import rewire { Format, Node, Patch, Processor, Sample, WiringError }
import tasks
import rewire/effects { Effect, unity }

// A `plain` effect isn't lent, so it's run as a user's own processor would be.
type Unit = stock(Effect) | plain(Effect)

// That makes it slow enough that the helpers get a share, and the lead often waits for them.
const plain_passes = 40

Unit is Processor {
  fn latency(self) -> Size {
    match self {
      :stock(effect) | :plain(effect) => effect.latency()
    }
  }

  fn process(edit self, edit samples: [Sample]) {
    match edit self {
      :stock(effect) => effect.process(edit samples)
      :plain(effect) => for _ in 0..plain_passes { effect.process(edit samples) }
    }
  }

  fn lend_stock_effect(edit self, borrow: fn(edit Effect)) {
    if edit self is :stock(effect) { borrow(edit effect) }
  }
}

locked port Studio = rewire.Engine<Unit>

// It has enough inputs for the helpers to be dealt some.
const format = Format { inputs: 200, outputs: 1, max_frames: 80 }

fn main() {
  is_careless = not Env.args().is_empty()
  var patch = Patch<Unit>.new(format)
  for track in 0..format.inputs {
    limiter = effects.limiter(1 << 30, lookahead: 1 + track)
    _ = add_track(
      edit patch,
      track,
      if track % 16 == 0 { :plain(limiter) } else { :stock(limiter) },
    )
  }

  with Studio = rewire.Engine.new(patch) {
    cores.each(5, core => match core {
      0 => play(is_careless)
      1 => rewire.run_editor(Studio, keep_rewiring)
      2 => rewire.run_cleanup(Studio, (take _) => {})
      else => rewire.run_helper(Studio)
    })
  }
}

fn add_track(edit patch: Patch<Unit>, track: Size, take unit: Unit) -> Node fails WiringError {
  node = patch.add(unit)
  patch.connect(:input(track), node)
  patch.connect(node, :output(0))
  node
}

// The latency goes up and down, so the other wires' histories are resized as well as handed over. A
// level and a ceiling do too.
fn keep_rewiring(edit patch: Patch<Unit>) fails WiringError {
  fader = add_track(edit patch, 0, :stock(effects.gain(unity)))
  loop {
    var nodes = List<Node>()
    for lookahead in [500, 2000] {
      nodes.push(add_track(edit patch, 1, :stock(effects.limiter(unity, lookahead))))
      patch.set_level(fader, i32(lookahead))
      patch.set_ceiling(nodes[0], Sample(unity / lookahead))
      if rewire.commit(Studio, edit patch) is none { return }
    }

    for node in nodes { patch.remove(node) }
    if rewire.commit(Studio, edit patch) is none { return }
  }
}

fn play(is_careless: Bool) {
  input = List.filled_by(format.inputs * format.max_frames, at => Sample.wrap(at * at * 7919))
  var output = List<Sample>.filled(format.max_frames, 0), tape = List<Sample>()
  rewire.run_audio(Studio, render => {
    var blocks = 0, version = 0
    while blocks < 300 or version < 30 {
      version = render(format.max_frames, input, edit output).version
      if rewire.output_latency(Studio, 0) == 0 { panic("every track has a limiter") }
      if is_careless { tape = copy output[..1 + blocks % 2] + tape.last_items(1) }
      blocks += 1

      // The helpers stop polling and go to sleep, as they would between a sound card's blocks.
      if blocks % 10 == 0 { _ = tasks.sleep(20ms) }
    }
  })

  Console.print("{tape.size} samples were taped")
}

// Two seconds in a dubbing studio. An actor speaks over the music while the engineer adds effects
// to the dialogue, and then takes them off again.

import cores
import rewire { Block, Format, Node, Patch, Sample, WiringError }
import tasks
import rewire/effects { Effect, unity }

locked port Studio = rewire.Engine<Effect>

const frames = 480  // That's 10 ms at 48 kHz.
const block_count = 200

const microphone = Node.input(0)
const music = Node.input(1)
const speaker = Node.output(0)

fn main() {
  var patch = Patch<Effect>.new(Format { inputs: 2, outputs: 1, max_frames: frames })
  fader = patch.add(effects.gain(unity / 4))
  patch.connect(music, fader)
  patch.connect(fader, speaker)
  patch.connect(microphone, speaker)

  with Studio = rewire.Engine.new(patch) {
    cores.each(5, core => match core {
      0 => print_meters(play())
      1 => rewire.run_editor(Studio, (edit live) => {
        // A failure that left this core would cancel the others, and so end the recording.
        engineer(edit live) catch e { Console.print("engineer: {e}") }
      })
      // Without `uncanceled`, a cancel would leave only 5 s to save every take.
      2 => tasks.uncanceled(forever, () => {
        _ = rewire.run_cleanup(Studio, (take gone) => Console.print("cleanup: retired {gone.node}"))
      })
      else => rewire.run_helper(Studio)
    })
  }
}

fn engineer(edit patch: Patch<Effect>) fails WiringError {
  // The limiter looks 240 frames ahead, so the engine holds the music back to match.
  _ = tasks.sleep(500ms)
  limiter = patch.add(effects.limiter(ceiling: 8000, lookahead: 240))
  patch.disconnect(microphone, speaker)
  patch.connect(microphone, limiter)
  patch.connect(limiter, speaker)
  publish(edit patch, "limits the dialogue")

  _ = tasks.sleep(500ms)
  echo = patch.add(effects.echo(4800, feedback: unity / 2))
  patch.disconnect(limiter, speaker)
  patch.connect(limiter, echo)
  patch.connect(echo, speaker)
  publish(edit patch, "puts it in a cave")

  _ = tasks.sleep(500ms)
  patch.remove(limiter)
  patch.remove(echo)
  patch.connect(microphone, speaker)
  publish(edit patch, "goes back to the dry take")
}

fn publish(edit patch: Patch<Effect>, change: Str) {
  if rewire.commit(Studio, edit patch) is some(version) {
    Console.print("engineer: version {version} {change}")
  }
}

data Meter { block: Block, peak: Int }

// The buffers are all made before the first block, and nothing is printed until after the last.
fn play() -> List<Meter> {
  var input = [Sample(0); 2 * frames], output = [Sample(0); frames]
  var meters = List.filled(block_count, Meter { block: Block { version: 0, latency: 0 }, peak: 0 })
  rewire.run_audio(Studio, render => {
    for number, edit meter in meters {
      capture(number, edit input)
      meter.block = render(frames, input, edit output)
      for sample in output { meter.peak = max(meter.peak, Int(sample).abs()) }

      // A real program would wait for its sound card here.
      _ = tasks.sleep(10ms)
    }
  })

  meters
}

// The actor says a word every 400 ms, and the music is a steady buzz.
fn capture(block: Int, edit input: [Sample]) {
  loudness = if block % 40 < 20 { 200 } else { 0 }
  for i in 0..frames {
    time = block * frames + i
    input[i] = Sample((time % 200 - 100) * loudness)
    input[frames + i] = Sample((time % 160 - 80) * 50)
  }
}

fn print_meters(meters: [Meter]) {
  Console.print("\n   time  version  latency  peak")
  for number in 5..meters.size by 10 {
    Meter { block, peak } = meters[number]
    columns =
      ["{number * 10} ms", "{block.version}", "{block.latency}"].map(cell => cell.pad_start(7))
    Console.print("{columns.join("  ")}  {"#".repeat(peak / 1000)}")
  }
}

// Makes the mistake that its argument names, for test/misuses.sh. Run as a script, with no
// argument, it makes none, and has to succeed.

import rewire { Format, Patch, Sample }
import rewire/effects { Effect, unity }

locked port Studio = rewire.Engine<Effect>

fn main() {
  mistake = Env.args().first().map(arg => arg.utf8_lossy()) else ""
  ceiling: Sample = if mistake == "negative_ceiling" { -1 } else { 0 }
  _ = effects.limiter(ceiling, lookahead: if mistake == "no_lookahead" { 0 } else { 1 })
  _ = effects.echo(if mistake == "empty_echo" { 0 } else { 1 }, unity / 2)

  var patch = Patch<Effect>.new(Format { inputs: 1, outputs: 1, max_frames: 8 })
  fader = patch.add(effects.gain(unity))
  patch.connect(:input(0), fader)
  patch.connect(fader, :output(0))

  frames = if mistake == "long_block" { 9 } else { 8 }
  var output = List<Sample>.filled(frames, 0)
  with Studio = rewire.Engine.new(patch) {
    rewire.run_audio(Studio, render => {
      _ = render(frames, List.filled(frames, 100), edit output)
      _ = rewire.output_latency(Studio, if mistake == "missing_output" { 1 } else { 0 })
    })

    if mistake == "second_run" {
      rewire.run_audio(Studio, _ => {})
    }
  }
}

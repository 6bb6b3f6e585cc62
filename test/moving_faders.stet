// Moves 256 faders in each commit, on real threads. A block in which only some of them had moved
// would have the wrong total.

import cores
import rewire { Format, Node, Patch, Sample, WiringError }
import tasks
import rewire/effects { Effect, unity }

locked port Studio = rewire.Engine<Effect>

type Tally { is_over: Bool = false, retired: Size = 0 }

fn Tally.end_take(edit self) { @is_over = true }
fn Tally.retired_so_far(self) -> Size { @retired }

fn Tally.count_retired(edit self) {
  if not @is_over { panic("a fader was retired during the take") }
  @retired += 1
}

locked port Notes = Tally { end_take, retired_so_far, count_retired }

const format = Format { inputs: 256, outputs: 1, max_frames: 64 }
const last_version = 101

fn main() -> u8 {
  var patch = Patch<Effect>.new(format)
  faders = List.filled_by(format.inputs, _ => patch.add(effects.gain(unity)))
  for track, fader in faders {
    patch.connect(:input(track), fader)
    patch.connect(fader, :output(0))
  }

  retired = with Studio = rewire.Engine.new(patch), Notes = Tally {} {
    cores.each(5, core => match core {
      0 => play()
      1 => rewire.run_editor(Studio, (edit live) => keep_raising(edit live, faders))
      2 => rewire.run_cleanup(Studio, (take _) => Notes.count_retired())
      else => rewire.run_helper(Studio)
    })

    Notes.retired_so_far()
  }

  if retired == faders.size { return 0 }
  Log.line("{retired} faders were retired")
  1
}

fn keep_raising(edit patch: Patch<Effect>, faders: [Node]) fails WiringError {
  for version in 2..=last_version {
    for fader in faders { patch.set_level(fader, i32(version * unity)) }
    if rewire.commit(Studio, edit patch) != version { panic("version {version} wasn't committed") }
  }
}

fn play() {
  input = List<Sample>.filled(format.inputs * format.max_frames, 1)
  var output = List<Sample>.filled(format.max_frames, 0), version: Size = 0
  rewire.run_audio(Studio, render => {
    while version < last_version and not tasks.is_canceled() {
      version = render(format.max_frames, input, edit output).version
      if output.any(sample => sample != 256 * version) {
        panic("a block of version {version} was {output}")
      }
    }

    Notes.end_take()
  })
}

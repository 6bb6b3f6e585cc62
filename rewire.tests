import cores
import ./model { Model }
import ./probe { Probe }
import ./sessions { studio }

locked port Studio = Engine<Probe>

// What the audio thread played.
data Take { block: Block, output: List<Sample> }

type Journal { takes: List<Take> = [] }

fn Journal.record(edit self, take played: Take) { @takes.push(played) }
fn Journal.everything(self) -> Journal { self }

locked port Notes = Journal { record, everything }

fn play_blocks(count: Size) {
  run_audio(Studio, render => {
    for number in 0..count {
      frames = sessions.frames_in(number)
      var output = List<Sample>.filled(studio.outputs * frames, 99)
      block = render(frames, sessions.tracks(number), edit output)
      Notes.record(Take { block, output })
    }
  })
}

test "any number of threads plays the model's samples" (seed: u64) {
  var patch = Patch<Probe>.new(studio), model = Model { format: studio }
  for change in sessions.made_up_edits(seed, 2).flatten() {
    expect sessions.apply(edit patch, change) == model.apply(change)
  }

  journal = with Studio = Engine.new(patch), Notes = Journal {} {
    simulate(only: [], () => cores.each(1 + Int(seed % 4), core => {
      if core == 0 { play_blocks(4) } else { run_helper(Studio) }
    }))

    Notes.everything()
  }

  _ = model.commit()
  expect journal.takes.size == 4
  for number, played in journal.takes {
    expect played.block == Block { version: 1, latency: model.latency() }
    expect played.output == model.render(sessions.frames_in(number), sessions.tracks(number))
  }
}

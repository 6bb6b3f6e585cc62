// Runs a live engine's threads through a made-up session, and keeps a journal of what they did to
// compare with the model.

import tasks
import ./model { Edit, Model }
import ./probe { Probe }
import ./rewire {
  Block, Engine, Node, Patch, Retired, Sample, commit, output_latency, run_audio, run_cleanup,
  run_editor,
}
import ./sessions { studio }

pub locked port Studio = Engine<Probe>

// What the audio thread played.
pub data Take { block: Block, output: List<Sample>, latencies: List<Size> }

pub data Journal {
  takes: List<Take> = [],
  retired: Map<Node, Probe> = Map(),
  // The last version whose commit succeeded.
  committed: Size = 1,
}

pub fn Journal.record(edit self, take played: Take) { @takes.push(played) }
pub fn Journal.note_commit(edit self, version: Size) { @committed = version }
pub fn Journal.everything(self) -> Journal { self }

pub fn Journal.retire(edit self, take gone: Retired<Probe>) {
  expect not @retired.has(gone.node)
  @retired[gone.node] = gone.processor
}

pub locked port Notes = Journal { record, note_commit, retire, everything }

pub fn play_block(number: Int, render: fn(Size, [Sample], edit [Sample]) -> Block) {
  frames = sessions.frames_in(number)
  var output = List<Sample>.filled(studio.outputs * frames, 99)
  committed = Notes.everything().committed
  block = render(frames, sessions.tracks(number), edit output)
  expect block.version >= committed
  latencies = List.filled_by(studio.outputs, channel => output_latency(Studio, channel))
  Notes.record(Take { block, output, latencies })
}

pub fn play_blocks(count: Size, gap: Duration? = none) {
  run_audio(Studio, render => {
    for number in 0..count {
      play_block(number, render)
      if gap is some(time) { _ = tasks.sleep(time) }
    }
  })
}

pub fn patch_from(changes: [Edit]) -> Patch<Probe> {
  var patch = Patch<Probe>.new(studio)
  for change in changes { _ = sessions.apply(edit patch, change) }
  patch
}

pub fn commit_each(versions: [List<Edit>]) {
  run_editor(Studio, (edit patch) => {
    for changes in versions {
      for change in changes { _ = sessions.apply(edit patch, change) }
      version = commit(Studio, edit patch) else return
      Notes.note_commit(version)
    }
  })
}

pub fn clean_up() {
  expect run_cleanup(Studio, (take gone) => Notes.retire(gone))
}

// Plays the model with the journal's switch points. A probe's state shows exactly what it heard, so
// equal probes mean that each was retired with all of its blocks finished, and ran no others.
pub fn expect_as_model(journal: Journal, versions: [List<Edit>]) {
  var model = Model { format: studio }, version = 0, retired = Map<Node, Probe>()
  for number, played in journal.takes {
    expect played.block.version >= version
    while version < played.block.version {
      for node, probe in switch(edit model, versions[version]) { retired[node] = probe }
      version += 1
    }

    expect played.block.latency == model.latency()
    expect played.latencies == model.output_latencies()
    expect played.output == model.render(sessions.frames_in(number), sessions.tracks(number))
  }

  for changes in versions[version..journal.committed] {
    for node, probe in switch(edit model, changes) { retired[node] = probe }
  }

  for node, probe in model.probes { retired[node] = probe }
  expect journal.retired == retired
}

pub fn switch(edit model: Model, changes: [Edit]) -> Map<Node, Probe> {
  for change in changes { _ = model.apply(change) }
  model.commit()
}

// Two effects in parallel, and then each of them removed in turn.
pub fn shrinking_session() -> List<List<Edit>> {
  var first: List<Edit> = [:add(Probe.noisy(1)), :add(Probe.noisy(3))]
  for n in 0..2 {
    first.push(:connect(:input(0), :processor(n)))
    first.push(:connect(:processor(n), :output(0)))
  }

  [first, [:remove(:processor(0))], [:remove(:processor(1)), :add(Probe.noisy(0))], []]
}

import cores
import ./model { Edit, Model }
import ./probe { Probe }
import ./sessions { studio }

locked port Studio = Engine<Probe>

// What the audio thread played.
data Take { block: Block, output: List<Sample> }

type Journal {
  takes: List<Take> = [],
  retired: Map<Node, Probe> = Map(),
  // The last version whose commit succeeded.
  committed: Size = 1,
}

fn Journal.record(edit self, take played: Take) { @takes.push(played) }
fn Journal.note_commit(edit self, version: Size) { @committed = version }
fn Journal.everything(self) -> Journal { self }

fn Journal.retire(edit self, take gone: Retired<Probe>) {
  expect not @retired.has(gone.node)
  @retired[gone.node] = gone.processor
}

locked port Notes = Journal { record, note_commit, retire, everything }

fn play_blocks(count: Size) {
  run_audio(Studio, render => {
    for number in 0..count {
      frames = sessions.frames_in(number)
      var output = List<Sample>.filled(studio.outputs * frames, 99)
      committed = Notes.everything().committed
      block = render(frames, sessions.tracks(number), edit output)
      expect block.version >= committed
      Notes.record(Take { block, output })
    }
  })
}

fn patch_from(changes: [Edit]) -> Patch<Probe> {
  var patch = Patch<Probe>.new(studio)
  for change in changes { _ = sessions.apply(edit patch, change) }
  patch
}

fn commit_each(versions: [List<Edit>]) {
  run_editor(Studio, (edit patch) => {
    for changes in versions {
      for change in changes { _ = sessions.apply(edit patch, change) }
      version = commit(Studio, edit patch) else return
      Notes.note_commit(version)
    }
  })
}

// Plays the model with the journal's switch points. A probe's state shows exactly what it heard, so
// equal probes mean that each was retired with all of its blocks finished, and ran no others.
fn expect_as_model(journal: Journal, versions: [List<Edit>]) {
  var model = Model { format: studio }, version = 0, retired = Map<Node, Probe>()
  for number, played in journal.takes {
    expect played.block.version >= version
    while version < played.block.version {
      for node, probe in switch(edit model, versions[version]) { retired[node] = probe }
      version += 1
    }

    expect played.block.latency == model.latency()
    expect played.output == model.render(sessions.frames_in(number), sessions.tracks(number))
  }

  for changes in versions[version..journal.committed] {
    for node, probe in switch(edit model, changes) { retired[node] = probe }
  }

  for node, probe in model.probes { retired[node] = probe }
  expect journal.retired == retired
}

fn switch(edit model: Model, changes: [Edit]) -> Map<Node, Probe> {
  for change in changes { _ = model.apply(change) }
  model.commit()
}

test "any number of threads plays the model's samples, whenever the edits land" (seed: u64) {
  versions = sessions.made_up_edits(seed, 5)
  journal = with Studio = Engine.new(patch_from(versions[0])), Notes = Journal {} {
    simulate(only: [], () => cores.each(3 + Int(seed % 4), core => match core {
      0 => play_blocks(6)
      1 => commit_each(versions[1..])
      2 => {
        expect run_cleanup(Studio, (take gone) => Notes.retire(gone))
      }
      else => run_helper(Studio)
    }))

    Notes.everything()
  }

  expect journal.takes.size == 6
  expect_as_model(journal, versions)
}

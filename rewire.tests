import cores
import ./failures { CannotSave, GaveUp, Unplugged }
import ./model { Edit, Model }
import ./panics { panic_of }
import ./probe { Probe }
import ./sessions { studio }

locked port Studio = Engine<Probe>

// What the audio thread played.
data Take { block: Block, output: List<Sample>, latencies: List<Size> }

type Journal {
  takes: List<Take> = [],
  retired: Map<Node, Probe> = Map(),
  // The last version whose commit succeeded.
  committed: Size = 1,
}

fn Journal.record(edit self, take played: Take) { @takes.push(played) }
fn Journal.note_commit(edit self, version: Size) { @committed = version }
fn Journal.everything(self) -> Journal { self }

fn Journal.retire(edit self, take gone: Retired<Probe>) {
  expect not @retired.has(gone.node)
  @retired[gone.node] = gone.processor
}

locked port Notes = Journal { record, note_commit, retire, everything }

fn play_block(number: Int, render: fn(Size, [Sample], edit [Sample]) -> Block) {
  frames = sessions.frames_in(number)
  var output = List<Sample>.filled(studio.outputs * frames, 99)
  committed = Notes.everything().committed
  block = render(frames, sessions.tracks(number), edit output)
  expect block.version >= committed
  latencies = List.filled_by(studio.outputs, channel => output_latency(Studio, channel))
  Notes.record(Take { block, output, latencies })
}

fn play_blocks(count: Size, gap: Duration? = none) {
  run_audio(Studio, render => {
    for number in 0..count {
      play_block(number, render)
      if gap is some(time) { _ = tasks.sleep(time) }
    }
  })
}

fn patch_from(changes: [Edit]) -> Patch<Probe> {
  var patch = Patch<Probe>.new(studio)
  for change in changes { _ = sessions.apply(edit patch, change) }
  patch
}

fn commit_each(versions: [List<Edit>]) {
  run_editor(Studio, (edit patch) => {
    for changes in versions {
      for change in changes { _ = sessions.apply(edit patch, change) }
      version = commit(Studio, edit patch) else return
      Notes.note_commit(version)
    }
  })
}

// Plays the model with the journal's switch points. A probe's state shows exactly what it heard, so
// equal probes mean that each was retired with all of its blocks finished, and ran no others.
fn expect_as_model(journal: Journal, versions: [List<Edit>]) {
  var model = Model { format: studio }, version = 0, retired = Map<Node, Probe>()
  for number, played in journal.takes {
    expect played.block.version >= version
    while version < played.block.version {
      for node, probe in switch(edit model, versions[version]) { retired[node] = probe }
      version += 1
    }

    expect played.block.latency == model.latency()
    expect played.latencies == model.output_latencies()
    expect played.output == model.render(sessions.frames_in(number), sessions.tracks(number))
  }

  for changes in versions[version..journal.committed] {
    for node, probe in switch(edit model, changes) { retired[node] = probe }
  }

  for node, probe in model.probes { retired[node] = probe }
  expect journal.retired == retired
}

fn switch(edit model: Model, changes: [Edit]) -> Map<Node, Probe> {
  for change in changes { _ = model.apply(change) }
  model.commit()
}

test "any number of threads plays the model's samples, whenever the edits land" (seed: u64) {
  versions = sessions.made_up_edits(seed, 5)
  journal = with Studio = Engine.new(patch_from(versions[0])), Notes = Journal {} {
    simulate(only: [], () => cores.each(3 + Int(seed % 4), core => match core {
      0 => play_blocks(6)
      1 => commit_each(versions[1..])
      2 => {
        expect run_cleanup(Studio, (take gone) => Notes.retire(gone))
      }
      else => run_helper(Studio)
    }))

    Notes.everything()
  }

  expect journal.takes.size == 6
  expect_as_model(journal, versions)
}

// Two effects in parallel, and then each of them removed in turn.
fn shrinking_session() -> List<List<Edit>> {
  var first: List<Edit> = [:add(Probe.noisy(1)), :add(Probe.noisy(3))]
  for n in 0..2 {
    first.push(:connect(:input(0), :processor(n)))
    first.push(:connect(:processor(n), :output(0)))
  }

  [first, [:remove(:processor(0))], [:remove(:processor(1)), :add(Probe.noisy(0))], []]
}

fn clean_up() {
  expect run_cleanup(Studio, (take gone) => Notes.retire(gone))
}

test "the audio plays on while the cleanup thread is held up, and the editor waits" {
  versions = shrinking_session()
  journal = with Studio = Engine.new(patch_from(versions[0])), Notes = Journal {} {
    cores.each(3, core => match core {
      0 => play_blocks(6, gap: 1s)
      1 => {
        _ = tasks.sleep(500ms)
        commit_each(versions[1..])
      }
      else => {
        _ = tasks.sleep(3500ms)
        clean_up()
      }
    })

    Notes.everything()
  }

  expect journal.takes.map(played => played.block.version) == [1, 2, 2, 2, 3, 4]
  expect_as_model(journal, versions)
}

test "the audio plays on while the editor is busy, and its end cancels the editor" {
  versions = shrinking_session()
  journal = with Studio = Engine.new(patch_from(versions[0])), Notes = Journal {} {
    cores.each(3, core => match core {
      0 => play_blocks(3, gap: 1s)
      1 => run_editor(Studio, (edit patch) => {
        expect patch.remove(:processor(0)) succeeds
        expect tasks.sleep(1h) is :canceled
        expect commit(Studio, edit patch) is none
      })
      else => clean_up()
    })

    Notes.everything()
  }

  expect journal.takes.map(played => played.block.version) == [1, 1, 1]
  expect_as_model(journal, versions)
}

test "a commit that times out loses no edits" {
  versions = shrinking_session()
  journal = with Studio = Engine.new(patch_from(versions[0])), Notes = Journal {} {
    cores.each(3, core => match core {
      0 => {
        _ = tasks.sleep(2s)
        play_blocks(2, gap: 1s)
      }
      1 => run_editor(Studio, (edit patch) => {
        for change in versions[1] { expect sessions.apply(edit patch, change) }
        expect commit(Studio, edit patch) == 2
        for change in versions[2] { expect sessions.apply(edit patch, change) }
        expect tasks.limit_waits(1s, () => commit(Studio, edit patch)) is none
        expect commit(Studio, edit patch) == 3
        Notes.note_commit(3)
      })
      else => clean_up()
    })

    Notes.everything()
  }

  expect journal.takes.map(played => played.block.version) == [2, 3]
  expect_as_model(journal, versions)
}

test "a version that's committed and never played still has its processors retired" {
  versions: List<List<Edit>> = [[], [:add(Probe.noisy(2))]]
  journal = with Studio = Engine.new(patch_from(versions[0])), Notes = Journal {} {
    commit_each(versions[1..])
    play_blocks(0)
    clean_up()
    Notes.everything()
  }

  expect journal.retired.values() == [Probe.noisy(2)]
}

test "when the device fails, every processor is still retired" {
  versions = shrinking_session()
  journal = with Studio = Engine.new(patch_from(versions[0])), Notes = Journal {} {
    expect simulate(only: [], () => cores.each(4, core => match core {
      0 => run_audio(Studio, render => {
        for number in 0..3 { play_block(number, render) }
        fail Unplugged {}
      })
      1 => commit_each(versions[1..])
      2 => clean_up()
      else => run_helper(Studio)
    })) fails Unplugged {}

    Notes.everything()
  }

  expect journal.takes.size == 3
  expect_as_model(journal, versions)
}

test "when another thread fails and cancels the rest, each block is still finished" {
  versions = shrinking_session()
  journal = with Studio = Engine.new(patch_from(versions[0])), Notes = Journal {} {
    expect simulate(only: [], () => cores.each(5, core => match core {
      0 => play_blocks(4)
      1 => {
        commit_each(versions[1..2])
        fail Unplugged {}
      }
      2 => clean_up()
      else => run_helper(Studio)
    })) fails Unplugged {}

    Notes.everything()
  }

  expect journal.takes.size == 4
  expect_as_model(journal, versions)
}

test "a canceled cleanup thread says so if the audio never stops" {
  with Studio = Engine.new(patch_from([])) {
    expect not tasks.limit_waits(1s, () => run_cleanup(Studio, (take _) => {}))
  }
}

// The substitute counts as called, so nobody else would wake it. If it were the lead, the audio
// would hang.
test "a helper that leaves when it's been called wakes its substitute" {
  with Studio = Engine.new(patch_from(shrinking_session()[0])) {
    cores.each(2, core => if core == 0 {
      expect_to_stand_in()
    } else {
      tasks.limit_waits(2s, () => run_helper(Studio))
    })
  }
}

// Plays both the lead and a second helper. The first is called for one of the two effects, and its
// bell isn't rung, so it's still asleep at its deadline.
fn expect_to_stand_in() {
  _ = tasks.sleep(1s)
  _ = Studio.start()
  (number, bell) = Studio.join()
  var lead = Hand<Probe>.new(crew.lead), second = Hand<Probe>.new(number)
  expect Studio.take_turn(edit second).0 is :sleep

  _ = Studio.begin_block(0, [])
  loop {
    (step, bells) = Studio.take_turn(edit lead)
    expect step is :run(_)
    if bells[0] is not none { break }
  }

  expect bell.wait(1h) is :woke
}

test "a commit frees the buffers that the last one replaced" {
  with Studio = Engine.new(patch_from([])) {
    replace_spent(Studio, Plan<Probe>.empty(studio))
    expect run_editor(Studio, (edit patch) => commit(Studio, edit patch)) == 2

    var spent: Plan<Probe>? = none
    Studio.swap_spent(edit spent)
    expect spent is none
  }
}

test "when one recorder can't be saved, the others are still handed over" {
  var given = List<Node>()
  with Studio = Engine.new(patch_from(shrinking_session()[0])), Notes = Journal {} {
    play_blocks(1)
    expect run_cleanup(Studio, (take gone) => {
      given.push(gone.node)
      if given.size == 1 { fail CannotSave { node: gone.node } }
    }) fails CannotSave { .. }
  }

  expect given == [:processor(0), :processor(1)]
}

test "each processor is handed over once, whichever cleanups fail" (seed: u64, unsaved: u64) {
  versions = sessions.made_up_edits(seed, 5)
  journal = with Studio = Engine.new(patch_from(versions[0])), Notes = Journal {} {
    simulate(only: [], () => cores.each(3, core => match core {
      0 => play_blocks(4)
      1 => commit_each(versions[1..])
      else => clean_up_despite_failures(unsaved)
    }))

    Notes.everything()
  }

  expect_as_model(journal, versions)
}

// Fails for the processors whose bits are set in `unsaved`. One call has to get through them all.
fn clean_up_despite_failures(unsaved: u64) {
  var failed = List<Node>(), reported: Node? = none
  has_finished = run_cleanup(Studio, (take gone) => {
    node = gone.node
    Notes.retire(gone)
    if node is :processor(number) and ((unsaved >> (number % 64)) & 1) == 1 {
      failed.push(node)
      fail CannotSave { node }
    }
  }) catch e {
    reported = e.node
    false
  }

  expect reported == failed.first() and has_finished == failed.is_empty()
  expect Studio.is_stopped()
  expect run_cleanup(Studio, (take gone) => panic("{gone.node} was left behind"))
}

test "only committed edits are heard, wherever and however the editors end" (seed: u64) {
  versions = sessions.made_up_edits(seed, 6, has_restarts: true)
  journal = with Studio = Engine.new(patch_from(versions[0])), Notes = Journal {} {
    simulate(only: [], () => cores.each(3 + Int(seed % 2), core => match core {
      0 => play_blocks(6, gap: 1s)
      1 => run_each_editor(versions)
      2 => clean_up()
      else => run_helper(Studio)
    }))

    Notes.everything()
  }

  expect_as_model(journal, versions)
}

// Makes the versions after the first. At each restart the editor either fails or returns.
fn run_each_editor(versions: [List<Edit>]) {
  var model = Model { format: studio }
  _ = switch(edit model, versions[0])

  // A step that has no edit is a commit.
  var steps = Deque<Edit?>()
  for changes in versions[1..] {
    for change in changes { steps.push_back(change) }
    steps.push_back(none)
  }

  while not steps.is_empty() {
    run_editor(Studio, (edit patch) => {
      expect patch.version == Notes.everything().committed
      while steps.pop_front() is some(step) {
        match step {
          some(:restart) => if steps.size % 2 == 0 { fail GaveUp {} } else { return }
          some(change) => {
            expect sessions.apply(edit patch, change) == model.apply(change)
          }
          none => if commit(Studio, edit patch) is some(version) {
            Notes.note_commit(version)
            _ = model.commit()
          }
        }
      }
    }) catch GaveUp(_) {}

    _ = model.apply(:restart)
  }
}

const not_its_patch = "an engine can only commit the patch that `run_editor` lends"

test "an editor that starts afresh with a new patch isn't told that it was committed" {
  with Studio = Engine.new(patch_from(shrinking_session()[0])) {
    complaint = panic_of(() => run_editor(Studio, (edit patch) => {
      patch = Patch.new(studio)
      _ = commit(Studio, edit patch)
    }))

    expect complaint == not_its_patch
  }
}

locked port NextDoor = Engine<Probe>

test "an engine and its patch can't be mixed up with any other, even a twin" (seed: u64) {
  changes = sessions.made_up_edits(seed, 1)[0]
  with Studio = Engine.new(patch_from(changes)), NextDoor = Engine.new(patch_from(changes)) {
    expect not_its_patch == panic_of(() => {
      var twin = patch_from(changes)
      _ = Player.new(edit twin)
      _ = commit(Studio, edit twin)
    })

    expect not_its_patch == panic_of(() => {
      _ = run_editor(NextDoor, (edit twin) => commit(Studio, edit twin))
    })

    expect panic_of(() => {
      var twin = patch_from(changes), mixdown = Player.new(edit twin)
      _ = run_editor(Studio, (edit patch) => mixdown.commit(edit patch))
    }) == "a player can only commit the patch that it was made from"
  }
}

// The editing thread: its commits, and one editor after another.

import cores
import tasks
import ./effects { Effect }
import ./failures { GaveUp }
import ./journal {
  Journal, Notes, Studio, clean_up, expect_as_model, patch_from, play_blocks, shrinking_session,
  switch,
}
import ./model { Edit, Model }
import ./panics { panic_of }
import ./plan { Plan }
import ./probe { Probe }
import ./rewire {
  Engine, Format, Node, Patch, Player, Processor, Sample, WiringError, commit, run_editor,
  run_helper,
}
import ./sessions { studio }
import ./tracks { listen, steady, track }

test "the audio plays on while the editor is busy, and its end cancels the editor" {
  versions = shrinking_session()
  journal = with Studio = Engine.new(patch_from(versions[0])), Notes = Journal {} {
    cores.each(3, core => match core {
      0 => play_blocks(3, gap: 1s)
      1 => run_editor(Studio, (edit patch) => {
        expect patch.remove(:processor(0)) succeeds
        expect tasks.sleep(1h) is :canceled
        expect commit(Studio, edit patch) is none
      })
      else => clean_up()
    })

    Notes.everything()
  }

  expect journal.takes.map(played => played.block.version) == [1, 1, 1]
  expect_as_model(journal, versions)
}

test "a commit that times out loses no edits" {
  versions = shrinking_session()
  journal = with Studio = Engine.new(patch_from(versions[0])), Notes = Journal {} {
    cores.each(3, core => match core {
      0 => {
        _ = tasks.sleep(2s)
        play_blocks(2, gap: 1s)
      }
      1 => run_editor(Studio, (edit patch) => {
        for change in versions[1] { expect sessions.apply(edit patch, change) }
        expect commit(Studio, edit patch) == 2
        for change in versions[2] { expect sessions.apply(edit patch, change) }
        expect tasks.limit_waits(1s, () => commit(Studio, edit patch)) is none
        expect commit(Studio, edit patch) == 3
        Notes.note_commit(3)
      })
      else => clean_up()
    })

    Notes.everything()
  }

  expect journal.takes.map(played => played.block.version) == [2, 3]
  expect_as_model(journal, versions)
}

test "a commit frees the buffers that the last one replaced" {
  with Studio = Engine.new(patch_from([])) {
    var old_plan: Plan<Probe>? = Plan.empty(studio)
    Studio.swap_plan_to_free(edit old_plan)
    expect old_plan is none
    expect run_editor(Studio, (edit patch) => commit(Studio, edit patch)) == 2

    Studio.swap_plan_to_free(edit old_plan)
    expect old_plan is none
  }
}

test "only committed edits are heard, wherever and however the editors end" (seed: u64) {
  versions = sessions.made_up_edits(seed, 6, has_restarts: true)
  journal = with Studio = Engine.new(patch_from(versions[0])), Notes = Journal {} {
    simulate(only: [], () => cores.each(3 + Int(seed % 2), core => match core {
      0 => play_blocks(6, gap: 1s)
      1 => run_each_editor(versions)
      2 => clean_up()
      else => run_helper(Studio)
    }))

    Notes.everything()
  }

  expect_as_model(journal, versions)
}

// Makes the versions after the first. At each restart the editor either fails or returns.
fn run_each_editor(versions: [List<Edit>]) {
  var model = Model { format: studio }
  _ = switch(edit model, versions[0])

  // A step that has no edit is a commit.
  var steps = Deque<Edit?>()
  for changes in versions[1..] {
    for change in changes { steps.push_back(change) }
    steps.push_back(none)
  }

  while not steps.is_empty() {
    run_editor(Studio, (edit patch) => {
      expect patch.version == Notes.everything().committed
      while steps.pop_front() is some(step) {
        match step {
          some(:restart) => if steps.size % 2 == 0 { fail GaveUp {} } else { return }
          some(change) => {
            expect sessions.apply(edit patch, change) == model.apply(change)
          }
          none => if commit(Studio, edit patch) is some(version) {
            Notes.note_commit(version)
            _ = model.commit()
          }
        }
      }
    }) catch GaveUp(_) {}

    _ = model.apply(:restart)
  }
}

const not_its_patch = "an engine can only commit the patch that `run_editor` lends"

test "an editor that starts afresh with a new patch isn't told that it was committed" {
  with Studio = Engine.new(patch_from(shrinking_session()[0])) {
    complaint = panic_of(() => run_editor(Studio, (edit patch) => {
      patch = Patch.new(studio)
      _ = commit(Studio, edit patch)
    }))

    expect complaint == not_its_patch
  }
}

locked port NextDoor = Engine<Probe>

test "an engine and its patch can't be mixed up with any other, even a twin" (seed: u64) {
  changes = sessions.made_up_edits(seed, 1)[0]
  with Studio = Engine.new(patch_from(changes)), NextDoor = Engine.new(patch_from(changes)) {
    expect not_its_patch == panic_of(() => {
      var twin = patch_from(changes)
      _ = Player.new(edit twin)
      _ = commit(Studio, edit twin)
    })

    expect not_its_patch == panic_of(() => {
      _ = run_editor(NextDoor, (edit twin) => commit(Studio, edit twin))
    })

    expect panic_of(() => {
      var twin = patch_from(changes), mixdown = Player.new(edit twin)
      _ = run_editor(Studio, (edit patch) => mixdown.commit(edit patch))
    }) == "a player can only commit the patch that it was made from"
  }
}

// The rest of these tests listen to a desk whose input is always 1000.
locked port Desk = Engine<Effect>
locked port Booth = Engine<Probe>

const block: List<Sample> = [1000, 1000, 1000]

fn dry_patch<P: Processor>() -> Patch<P> {
  var patch = Patch<P>.new(Format { inputs: 1, outputs: 1, max_frames: block.size })
  expect patch.connect(:input(0), :output(0)) succeeds
  patch
}

fn replace_dry_wire(edit patch: Patch<Effect>, effect: Node) fails WiringError {
  patch.disconnect(:input(0), :output(0))
  patch.connect(:input(0), effect)
  patch.connect(effect, :output(0))
}

fn retired_from_desk() -> List<Node> {
  var nodes = List<Node>()
  expect rewire.run_cleanup(Desk, (take gone) => nodes.push(gone.node))
  nodes
}

fn fail_halfway() {
  expect run_editor(Desk, (edit patch) => {
    gain = patch.add(effects.gain(32768))
    patch.disconnect(:input(0), :output(0))
    patch.connect(gain, gain)
  }) fails :feedback(:processor(0), :processor(0))
}

test "an editor can start again after a failure, and the failed edits aren't heard" {
  with Desk = Engine.new(dry_patch<Effect>()) {
    rewire.run_audio(Desk, render => {
      fail_halfway()
      expect listen(render, block) == (1, 1000)
      expect run_editor(Desk, (edit patch) => commit(Desk, edit patch)) == 2
      expect listen(render, block) == (2, 1000)
    })

    expect retired_from_desk() == []
  }
}

test "a discarded processor's number isn't given out again" {
  with Desk = Engine.new(dry_patch<Effect>()) {
    rewire.run_audio(Desk, render => {
      fail_halfway()
      expect listen(render, block) == (1, 1000)
      run_editor(Desk, (edit patch) => {
        expect patch.add(effects.gain(16384)) == :processor(1)
        expect patch.connect(:input(0), :processor(0)) fails :no_such_node(:processor(0))
        replace_dry_wire(edit patch, :processor(1))
        expect commit(Desk, edit patch) == 2
      })

      expect listen(render, block) == (2, 250)
    })

    expect retired_from_desk() == [:processor(1)]
  }
}

test "a recorder that a failed editor removed goes on recording" {
  var first = dry_patch<Probe>(), undisturbed = Probe.clean(0), retired = List<(Node, Probe)>()
  recorder = first.add(Probe.clean(0))
  first.connect(:input(0), recorder)
  with Booth = Engine.new(first) {
    rewire.run_audio(Booth, render => {
      expect listen(render, block) == (1, 1000)
      expect run_editor(Booth, (edit patch) => {
        patch.remove(recorder)
        patch.connect(:input(0), recorder)
      }) fails :no_such_node(_)

      expect listen(render, block) == (1, 1000)
      expect run_editor(Booth, (edit patch) => commit(Booth, edit patch)) == 2
      expect listen(render, block) == (2, 1000)
    })

    expect rewire.run_cleanup(Booth, (take gone) => retired.push((gone.node, gone.processor)))
  }

  for _ in 0..3 {
    var samples = copy block
    undisturbed.process(edit samples)
  }

  expect retired == [(recorder, undisturbed)]
}

test "an editor on another thread carries on from a version that's still waiting" {
  with Desk = Engine.new(dry_patch<Effect>()) {
    cores.each(4, core => match core {
      0 => rewire.run_audio(Desk, render => {
        for expected in [(1, 1000), (2, 500), (3, 500)] {
          expect listen(render, block) == expected
          _ = tasks.sleep(3s)
        }
      })
      1 => run_editor(Desk, (edit patch) => {
        _ = tasks.sleep(1s)
        gain = patch.add(effects.gain(32768))
        replace_dry_wire(edit patch, gain)
        expect commit(Desk, edit patch) == 2
        patch.disconnect(gain, :output(0))
      })
      2 => {
        _ = tasks.sleep(2s)
        run_editor(Desk, (edit patch) => {
          expect patch.version == 2
          expect commit(Desk, edit patch) == 3
        })
      }
      else => { expect retired_from_desk() == [:processor(0)] }
    })
  }
}

test "after the audio has stopped, an editor still runs, and its commit returns none" {
  with Desk = Engine.new(dry_patch<Effect>()) {
    run_editor(Desk, (edit _) => {})
    rewire.run_audio(Desk, _ => {})
    for _ in 0..2 {
      expect run_editor(Desk, (edit patch) => (patch.version, commit(Desk, edit patch)))
        == (1, none)
    }
  }
}

test "the edits of a commit that timed out are discarded with the rest" {
  with Desk = Engine.new(dry_patch<Effect>()) {
    run_editor(Desk, (edit patch) => {
      expect commit(Desk, edit patch) == 2
      replace_dry_wire(edit patch, patch.add(effects.gain(32768)))
      expect tasks.limit_waits(1s, () => commit(Desk, edit patch)) is none
    })

    run_editor(Desk, (edit patch) => {
      expect patch.version == 2
      expect patch.remove(:processor(0)) fails :no_such_node(_)
      expect patch.disconnect(:input(0), :output(0)) succeeds
    })
  }
}

test "an editor that throws its patch away doesn't cost the next one the graph" {
  with Desk = Engine.new(dry_patch<Effect>()) {
    left_over = run_editor(Desk, (edit patch) => {
      gain = patch.add(effects.gain(32768))
      patch = Patch.new(patch.format)
      gain
    })

    run_editor(Desk, (edit patch) => {
      replace_dry_wire(edit patch, patch.add(effects.gain(16384)))
      expect patch.remove(left_over) fails :no_such_node(_)
      expect commit(Desk, edit patch) == 2
    })

    expect rewire.run_audio(Desk, render => listen(render, block)) == (2, 250)
  }
}

test "a patch that was kept from an earlier editor can't be committed" {
  is_editing = each(false, true)
  with Desk = Engine.new(dry_patch<Effect>()) {
    expect panic_of(() => {
      var kept = dry_patch<Effect>()
      run_editor(Desk, (edit patch) => swap(edit patch, edit kept))
      _ = if is_editing {
        run_editor(Desk, (edit _) => commit(Desk, edit kept))
      } else {
        commit(Desk, edit kept)
      }
    }) == not_its_patch
  }
}

test "a second editor can't start while the first is running" {
  with Desk = Engine.new(dry_patch<Effect>()) {
    expect panic_of(() => run_editor(Desk, (edit _) => run_editor(Desk, (edit _) => {})))
      == "an engine can only have one editor at a time"
  }
}

test "an output's latency is the last block's, while a commit waits and after the cleanup" {
  with Desk = Engine.new(dry_patch<Effect>()) {
    rewire.run_audio(Desk, render => {
      expect listen(render, block) == (1, 1000)
      run_editor(Desk, (edit patch) => {
        replace_dry_wire(edit patch, patch.add(effects.limiter(1000, 5)))
        expect commit(Desk, edit patch) == 2
      })

      expect rewire.output_latency(Desk, 0) == 0
      expect listen(render, block) == (2, 0)
      expect rewire.output_latency(Desk, 0) == 5
    })

    expect retired_from_desk() == [:processor(0)]
    expect rewire.output_latency(Desk, 0) == 5
  }
}

test "an output's latency is version 1's until the first block, even if that plays version 2" {
  with Desk = Engine.new(track(effects.limiter(1000, 4))) {
    run_editor(Desk, (edit patch) => {
      patch.pin(:output(0), 6)
      expect commit(Desk, edit patch) == 2
    })

    rewire.run_audio(Desk, render => {
      var output = steady(99)
      expect rewire.output_latency(Desk, 0) == 4
      expect render(8, steady(100), edit output).version == 2
      expect output == [0, 0, 0, 0, 0, 0, 100, 100]
      expect rewire.output_latency(Desk, 0) == 6
    })
  }
}

test "the next editor gets the pins and groups that were committed, and no others" {
  var first = Patch<Effect>.new(Format { inputs: 1, outputs: 2, max_frames: 1 })
  for channel in 0..2 { first.connect(:input(0), :output(channel)) }

  with Desk = Engine.new(first) {
    cores.each(3, core => match core {
      0 => rewire.run_audio(Desk, render => {
        var output = [Sample(0); 2]
        for (version, latency) in [(1, 0), (1, 0), (2, 6), (2, 6), (3, 6), (3, 6)] {
          expect render(1, [1000], edit output) == rewire.Block { version, latency }
          expect rewire.output_latency(Desk, 0) == latency and rewire.output_latency(Desk, 1) == 0
          _ = tasks.sleep(2s)
        }
      })
      1 => {
        _ = tasks.sleep(3s)
        expect run_editor(Desk, (edit patch) => {
          patch.move_to_group(:output(1), 1)
          patch.pin(:output(0), 6)
          expect commit(Desk, edit patch) == 2
          patch.unpin(:output(0))
          patch.pin(:output(1), 9)
          patch.remove(:input(0))
        }) fails :not_a_processor(_)

        _ = tasks.sleep(4s)
        run_editor(Desk, (edit patch) => {
          expect patch.latency_at(:output(0)) == 6 and patch.latency_at(:output(1)) == 0
          expect commit(Desk, edit patch) == 3
        })
      }
      else => { expect retired_from_desk() == [] }
    })
  }
}

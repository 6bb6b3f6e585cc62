// The cleanup thread, and how a session's takes are saved.

import cores
import random
import tasks
import ./effects { Effect, unity }
import ./failures { CannotSave, Unplugged }
import ./journal {
  Journal, Notes, Studio, clean_up, commit_each, expect_as_model, patch_from, play_block,
  play_blocks, shrinking_session,
}
import ./model { Edit }
import ./probe { Probe }
import ./rewire { Engine, Format, Node, Patch, Retired, Sample, run_audio, run_cleanup, run_helper }
import ./sessions
import ./tracks { listen, steady, track }

test "the audio plays on while the cleanup thread is held up, and the editor waits" {
  versions = shrinking_session()
  journal = with Studio = Engine.new(patch_from(versions[0])), Notes = Journal {} {
    cores.each(3, core => match core {
      0 => play_blocks(6, gap: 1s)
      1 => {
        _ = tasks.sleep(500ms)
        commit_each(versions[1..])
      }
      else => {
        _ = tasks.sleep(3500ms)
        clean_up()
      }
    })

    Notes.everything()
  }

  expect journal.takes.map(played => played.block.version) == [1, 2, 2, 2, 3, 4]
  expect_as_model(journal, versions)
}

test "a version that's committed and never played still has its processors retired" {
  versions: List<List<Edit>> = [[], [:add(Probe.noisy(2))]]
  journal = with Studio = Engine.new(patch_from(versions[0])), Notes = Journal {} {
    commit_each(versions[1..])
    play_blocks(0)
    clean_up()
    Notes.everything()
  }

  expect journal.retired.values() == [Probe.noisy(2)]
}

test "when the device fails, every processor is still retired" {
  versions = shrinking_session()
  journal = with Studio = Engine.new(patch_from(versions[0])), Notes = Journal {} {
    expect simulate(only: [], () => cores.each(4, core => match core {
      0 => run_audio(Studio, render => {
        for number in 0..3 { play_block(number, render) }
        fail Unplugged {}
      })
      1 => commit_each(versions[1..])
      2 => clean_up()
      else => run_helper(Studio)
    })) fails Unplugged {}

    Notes.everything()
  }

  expect journal.takes.size == 3
  expect_as_model(journal, versions)
}

test "a canceled cleanup thread says so if the audio never stops" {
  with Studio = Engine.new(patch_from([])) {
    expect not tasks.limit_waits(1s, () => run_cleanup(Studio, (take _) => {}))
  }
}

test "when one recorder can't be saved, the others are still handed over" {
  var given = List<Node>()
  with Studio = Engine.new(patch_from(shrinking_session()[0])), Notes = Journal {} {
    play_blocks(1)
    expect run_cleanup(Studio, (take gone) => {
      given.push(gone.node)
      if given.size == 1 { fail CannotSave { node: gone.node } }
    }) fails CannotSave { .. }
  }

  expect given == [:processor(0), :processor(1)]
}

test "each processor is handed over once, whichever cleanups fail" (seed: u64, unsaved: u64) {
  versions = sessions.made_up_edits(seed, 5)
  journal = with Studio = Engine.new(patch_from(versions[0])), Notes = Journal {} {
    simulate(only: [], () => cores.each(3, core => match core {
      0 => play_blocks(4)
      1 => commit_each(versions[1..])
      else => clean_up_despite_failures(unsaved)
    }))

    Notes.everything()
  }

  expect_as_model(journal, versions)
}

// Fails for the processors whose bits are set in `unsaved`. One call has to get through them all.
fn clean_up_despite_failures(unsaved: u64) {
  var failed = List<Node>(), reported: Node? = none
  has_finished = run_cleanup(Studio, (take gone) => {
    node = gone.node
    Notes.retire(gone)
    if node is :processor(number) and ((unsaved >> (number % 64)) & 1) == 1 {
      failed.push(node)
      fail CannotSave { node }
    }
  }) catch e {
    reported = e.node
    false
  }

  expect reported == failed.first() and has_finished == failed.is_empty()
  expect Studio.is_stopped()
  expect run_cleanup(Studio, (take gone) => panic("{gone.node} was left behind"))
}

// These three are on one track, whose processor is a gain.
locked port Booth = Engine<Effect>

const fader = Node.processor(0)

test "a version that's still waiting when the audio stops makes none of its settings" {
  var levels = Map<Node, i32>()
  with Booth = Engine.new(track(effects.gain(unity))) {
    run_audio(Booth, render => {
      expect listen(render, steady(100)) == (1, 100)
      rewire.run_editor(Booth, (edit patch) => {
        patch.set_level(fader, 0)
        _ = patch.add(effects.gain(unity / 2))
        expect rewire.commit(Booth, edit patch) == 2
      })
    })

    expect run_cleanup(Booth, (take gone) => {
      expect not levels.has(gone.node)
      if gone.processor is :gain(level) { levels[gone.node] = level }
    })
  }

  expect levels == Map.of_pairs([(fader, i32(unity)), (:processor(1), unity / 2)])
}

test "a cleanup whose last save is cut short hasn't finished, and leaves nothing for the next" {
  with Booth = Engine.new(track(effects.gain(unity))) {
    expect cores.each(3, core => match core {
      0 => run_audio(Booth, _ => { expect tasks.sleep(1h) is :canceled })
      1 => fail Unplugged {}
      else => {
        var cut_short = List<Node>()
        expect not run_cleanup(Booth, (take gone) => if tasks.sleep(6s) is not :woke {
          cut_short.push(gone.node)
          fail CannotSave { node: gone.node }
        })

        expect cut_short == [fader]
      }
    }) fails Unplugged {}

    expect tasks.uncanceled(forever, () => {
      run_cleanup(Booth, (take gone) => panic("{gone.node} was handed over twice"))
    })
  }
}

// The first commit is adopted at 100 ms, and its save runs from then until 3,100 ms.
test "a slow save lets one more commit through, and holds up the next but not the audio" {
  var first = track(effects.gain(unity))
  spare = first.add(effects.gain(unity))
  start = Clock.monotonic()
  with Booth = Engine.new(first) {
    cores.each(3, core => match core {
      0 => {
        heard = run_audio(Booth, render => List.filled_by(40, _ => {
          (_, level) = listen(render, steady(100))
          _ = tasks.sleep(100ms)
          level
        }))

        expect heard == List<Sample>.filled(2, 100) + List.filled(30, 50) + List.filled(8, 0)
      }
      1 => rewire.run_editor(Booth, (edit patch) => {
        _ = tasks.sleep(50ms)
        patch.remove(spare)
        expect rewire.commit(Booth, edit patch) == 2
        patch.set_level(fader, unity / 2)
        expect rewire.commit(Booth, edit patch) == 3
        patch.set_level(fader, 0)
        expect rewire.commit(Booth, edit patch) == 4
        expect Clock.monotonic() - start == 3100ms
      })
      else => {
        expect run_cleanup(Booth, (take gone) => if gone.node == spare { _ = tasks.sleep(3s) })
      }
    })
  }
}

// The rest of these tests are on a desk whose 16 inputs each feed their own recorder.
locked port Desk = Engine<Probe>

const track_count = 16

fn recorder(number: Size) -> Node { :processor(number) }
fn all_recorders() -> Set<Node> { Set.of(List.filled_by(track_count, recorder)) }

fn recording_desk() -> Engine<Probe> {
  var patch = Patch<Probe>.new(Format { inputs: track_count, outputs: 0, max_frames: 1 })
  for number in 0..track_count {
    expect patch.connect(:input(number), patch.add(Probe.clean(0))) succeeds
  }

  Engine.new(patch)
}

type Takes { handed_over: Set<Node> = Set(), saved: Set<Node> = Set() }

fn Takes.receive(edit self, node: Node) { expect @handed_over.add(node) }
fn Takes.keep(edit self, node: Node) { @saved.add(node) }
fn Takes.all(self) -> Takes { self }

locked port Shelf = Takes { receive, keep, all }

// As a file's save would, this fails if it's cut short.
fn save(gone: Retired<Probe>, time: Duration) fails CannotSave {
  Shelf.receive(gone.node)
  if tasks.sleep(time) is not :woke { fail CannotSave { node: gone.node } }
  Shelf.keep(gone.node)
}

fn protected_cleanup(save_time: Duration) -> Bool fails CannotSave {
  tasks.uncanceled(forever, () => run_cleanup(Desk, (take gone) => save(gone, save_time)))
}

// Plays a block every 100 ms until it's canceled, and then for `overrun` more.
fn play_until_canceled(overrun: Duration) {
  run_audio(Desk, render => {
    var output = List<Sample>()
    input = List<Sample>.filled(track_count, 1)
    while tasks.sleep(100ms) is :woke { _ = render(1, input, edit output) }
    tasks.uncanceled(overrun, () => {
      while tasks.sleep(100ms) is :woke { _ = render(1, input, edit output) }
    })
  })
}

// Runs a session in which one core fails after a second.
fn fail_during_a_take(overrun: Duration, cleanup_core: concurrent fn()) {
  expect cores.each(3, core => match core {
    0 => play_until_canceled(overrun)
    1 => {
      _ = tasks.sleep(1s)
      fail Unplugged {}
    }
    else => cleanup_core()
  }) fails Unplugged {}
}

test "after a cancel, a protected cleanup saves every take, however slow the saves or the audio" {
  (save_time, overrun) = each((400ms, 0s), (0s, 6s), (1m, 1h))
  with Desk = recording_desk(), Shelf = Takes {} {
    fail_during_a_take(overrun, () => { expect protected_cleanup(save_time) })

    expect Shelf.all().saved == all_recorders()
  }
}

test "a cleanup that runs out of time says so, and leaves the rest for a protected one" {
  is_failure_caught = each(true, false)
  with Desk = recording_desk(), Shelf = Takes {} {
    fail_during_a_take(0s, () => {
      expect not run_cleanup(Desk, (take gone) => save(gone, 400ms) catch e {
        if not is_failure_caught { fail e }
      })
    })

    first = Shelf.all()
    expect first.saved.size == 12 and first.handed_over.size == 13
    expect protected_cleanup(400ms)
    expect Shelf.all().handed_over == all_recorders() and Shelf.all().saved.size == track_count - 1
  }
}

// Removes the recorders a few at a time, for as long as its commits go through.
fn keep_removing(seed: u64) {
  var rng = random.new(seed), next = 0
  rewire.run_editor(
    Desk,
    (edit patch) => while next < track_count {
      for _ in 0..min(rng.below(7), track_count - next) {
        expect patch.remove(recorder(next)) succeeds
        next += 1
      }

      if rewire.commit(Desk, edit patch) is none { return }
    },
  )
}

// Its saves take up to 3 s each. It's given nothing that it has no time for, and its answer is
// true.
fn clean_up_until_out_of_time(seed: u64) {
  var rng = random.new(seed), lost = 0
  has_finished = run_cleanup(Desk, (take gone) => {
    expect not tasks.is_canceled()
    save(gone, 10ms * rng.below(300)) catch _ { lost += 1 }
  })

  expect lost <= 1
  if has_finished {
    expect lost == 0 and Shelf.all().handed_over == all_recorders()
  }
}

test "whenever time runs out, only the save that's under way is lost" (seed: u64) {
  var rng = random.new(seed)
  (overrun, deadlines) = (1s * rng.below(8), List.filled_by(rng.below(3), _ => 1s * rng.below(3)))
  with Desk = recording_desk(), Shelf = Takes {} {
    simulate(only: [], () => fail_during_a_take(overrun, () => {
      _ = tasks.all(() => clean_up_until_out_of_time(seed), () => keep_removing(seed))
    }))

    for deadline in deadlines {
      tasks.limit_waits(deadline, () => clean_up_until_out_of_time(seed))
    }

    expect protected_cleanup(1m)
    expect Shelf.all().handed_over == all_recorders()
    expect Shelf.all().saved.size >= track_count - 1 - deadlines.size
  }
}

fn remove_and_commit(number: Size) -> Size? {
  rewire.run_editor(Desk, (edit patch) => {
    expect patch.remove(recorder(number)) succeeds
    rewire.commit(Desk, edit patch)
  })
}

fn save_unless(gone: Retired<Probe>, is_doomed: Bool, time: Duration) fails CannotSave {
  if is_doomed {
    Shelf.receive(gone.node)
    fail CannotSave { node: gone.node }
  }

  save(gone, time)
}

// Returns the version of each of four blocks, two seconds apart, unless it's canceled first.
fn play_four_blocks() -> List<Size> {
  var versions = List<Size>(), output = List<Sample>()
  run_audio(
    Desk,
    render => while versions.size < 4 and tasks.sleep(2s) is :woke {
      versions.push(render(1, List<Sample>.filled(track_count, 1), edit output).version)
    },
  )

  versions
}

test "a failed save stops neither the audio, the commits nor the other saves" {
  doomed = [recorder(0), recorder(5)]
  with Desk = recording_desk(), Shelf = Takes {} {
    expect cores.each(3, core => match core {
      0 => { expect play_four_blocks() == [2, 3, 4, 4] }
      1 => {
        expect remove_and_commit(0) == 2 and remove_and_commit(1) == 3
        expect rewire.run_editor(Desk, (edit patch) => rewire.commit(Desk, edit patch)) == 4
      }
      else => run_cleanup(Desk, (take gone) => save_unless(gone, doomed.has(gone.node), 0s))
    }) fails CannotSave { node: :processor(0) }

    expect Shelf.all().handed_over == all_recorders()
    expect Shelf.all().saved == all_recorders().difference(Set.of(doomed))
  }
}

test "a save that failed in good time is still reported by a cleanup that then runs out of it" {
  with Desk = recording_desk(), Shelf = Takes {} {
    fail_during_a_take(0s, () => {
      expect run_cleanup(
        Desk,
        (take gone) => save_unless(gone, gone.node == recorder(3), 400ms),
      ) fails CannotSave { node: :processor(3) }
    })

    expect Shelf.all().saved.size == 12
    expect protected_cleanup(400ms) and Shelf.all().saved.size == track_count - 2
  }
}

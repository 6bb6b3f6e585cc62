// The audio threads of a live engine. Its other threads' tests are in editors.tests and
// cleanup.tests.

import cores
import ./failures { Unplugged }
import ./journal {
  Journal, Notes, Studio, clean_up, commit_each, expect_as_model, patch_from, play_blocks,
  shrinking_session,
}
import ./probe { Probe }
import ./sessions

test "any number of threads plays the model's samples, whenever the edits land" (seed: u64) {
  versions = sessions.made_up_edits(seed, 5)
  journal = with Studio = Engine.new(patch_from(versions[0])), Notes = Journal {} {
    simulate(only: [], () => cores.each(3 + Int(seed % 4), core => match core {
      0 => play_blocks(6)
      1 => commit_each(versions[1..])
      2 => clean_up()
      else => run_helper(Studio)
    }))

    Notes.everything()
  }

  expect journal.takes.size == 6
  expect_as_model(journal, versions)
}

test "when another thread fails and cancels the rest, each block is still finished" {
  versions = shrinking_session()
  journal = with Studio = Engine.new(patch_from(versions[0])), Notes = Journal {} {
    expect simulate(only: [], () => cores.each(5, core => match core {
      0 => play_blocks(4)
      1 => {
        commit_each(versions[1..2])
        fail Unplugged {}
      }
      2 => clean_up()
      else => run_helper(Studio)
    })) fails Unplugged {}

    Notes.everything()
  }

  expect journal.takes.size == 4
  expect_as_model(journal, versions)
}

// The substitute counts as called, so nobody else would wake it. If it were the lead, the audio
// would hang.
test "a helper that leaves when it's been called wakes its substitute" {
  with Studio = Engine.new(patch_from(shrinking_session()[0])) {
    cores.each(2, core => if core == 0 {
      expect_to_stand_in()
    } else {
      tasks.limit_waits(2s, () => run_helper(Studio))
    })
  }
}

// Plays both the lead and a second helper. The first is called for one of the two effects, and its
// bell isn't rung, so it's still asleep at its deadline.
fn expect_to_stand_in() {
  _ = tasks.sleep(1s)
  _ = Studio.start()
  (number, bell) = Studio.join()
  var lead = Hand<Probe>.new(crew.lead), second = Hand<Probe>.new(number)
  expect Studio.take_turn(edit second).0 is :sleep

  _ = Studio.begin_block(0, [])
  loop {
    (step, bells) = Studio.take_turn(edit lead)
    expect step is :run(_)
    if bells[0] is not none { break }
  }

  expect bell.wait(1h) is :woke
}

// Settings, on a track that goes from input 0 through one processor to output 0, in blocks of 8.

import cores
import tasks
import ./effects { Effect, unity }
import ./failures { GaveUp }
import ./rewire { Engine, Node, Patch, Player, Sample, WiringError, commit, run_editor }
import ./tracks { commit_and_mix, counting_from, listen, mix_down, steady, track }

// The track's processor is one or the other.
const fader = Node.processor(0)
const limiter = Node.processor(0)

test "the last level that's set is heard from the next commit on" {
  var patch = track(effects.gain(unity)), player = Player.new(edit patch)
  expect commit_and_mix(edit player, edit patch, steady(100)) == steady(100)

  patch.set_level(fader, unity / 2)
  expect mix_down(edit player, steady(100)) == steady(100)
  expect commit_and_mix(edit player, edit patch, steady(100)) == steady(50)

  patch.set_level(fader, 2 * unity)
  patch.set_level(fader, -unity)
  for _ in 0..2 {
    expect commit_and_mix(edit player, edit patch, steady(100)) == steady(-100)
  }
}

test "a new level leaves the sound that's waiting for a pinned output as it was" {
  var patch = track(effects.gain(unity))
  patch.pin(:output(0), 6)
  var player = Player.new(edit patch)
  expect commit_and_mix(edit player, edit patch, counting_from(1)) == [0, 0, 0, 0, 0, 0, 1, 2]
  expect player.latency() == 6

  patch.set_level(fader, 2 * unity)
  expect commit_and_mix(edit player, edit patch, counting_from(9)) == [3, 4, 5, 6, 7, 8, 18, 20]
  expect player.latency() == 6
  expect commit_and_mix(edit player, edit patch, counting_from(17))
    == [22, 24, 26, 28, 30, 32, 34, 36]
  expect player.latency() == 6
}

test "a level lasts through a version that never plays" {
  var patch = track(effects.gain(unity)), player = Player.new(edit patch)
  patch.set_level(fader, unity / 2)
  _ = player.commit(edit patch)
  expect commit_and_mix(edit player, edit patch, steady(100)) == steady(50)
}

test "a gain that's set and then removed is retired as it last played" {
  var patch = track(effects.gain(unity)), player = Player.new(edit patch)
  patch.set_level(fader, 0)
  patch.remove(fader)
  retired = player.commit(edit patch)
  expect retired.size == 1 and retired[0].processor is :gain(level) and level == unity
}

test "a limiter keeps its sound, and moves to a new ceiling at its usual speeds" {
  var patch = track(effects.limiter(1_000_000, 4)), player = Player.new(edit patch)
  expect commit_and_mix(edit player, edit patch, counting_from(1)) == [0, 0, 0, 0, 1, 2, 3, 4]

  patch.set_ceiling(limiter, 1000)
  expect commit_and_mix(edit player, edit patch, counting_from(9)) == counting_from(5)
  expect commit_and_mix(edit player, edit patch, steady(2000))
    == [9, 7, 7, 8, 1000, 1000, 1000, 1000]

  patch.set_ceiling(limiter, 1000)
  expect commit_and_mix(edit player, edit patch, steady(2000)) == steady(1000)

  patch.set_ceiling(limiter, 4000)
  heard = List.filled_by(600, _ => commit_and_mix(edit player, edit patch, steady(2000))).flatten()
  expect heard[0] == 1000 and heard[4199..].all(sample => sample == 2000)
  for at in 1..heard.size { expect 0 <= heard[at] - heard[at - 1] <= 1 }
}

// The ceiling wins, even at the cost of a click.
test "a lowered ceiling holds from its first frame, even if the usual attack is too slow" {
  var patch = track(effects.limiter(1_000_000, 4)), player = Player.new(edit patch)
  _ = commit_and_mix(edit player, edit patch, steady(2000))
  patch.set_ceiling(limiter, 1000)
  expect commit_and_mix(edit player, edit patch, steady(2000)) == steady(1000)
}

test "a ceiling that's lowered and put back before a commit isn't heard" {
  // It's holding sound when it's added, as one that's been retired may be.
  var used = effects.limiter(4000, 4), earlier = steady(2000)
  used.process(edit earlier)
  var patch = track(used)
  for ceiling in [Sample(0), 4000] { patch.set_ceiling(limiter, ceiling) }
  var player = Player.new(edit patch)
  expect mix_down(edit player, steady(2000)) == steady(2000)

  for ceiling in [Sample(0), 4000] { patch.set_ceiling(limiter, ceiling) }
  expect commit_and_mix(edit player, edit patch, steady(2000)) == steady(2000)
}

test "a ceiling of 0 turns a limiter down even in silence, and it recovers at its usual speed" {
  var patch = track(effects.limiter(1_000_000, 4)), player = Player.new(edit patch)
  patch.set_ceiling(limiter, 0)
  expect commit_and_mix(edit player, edit patch, steady(0)) == steady(0)

  patch.set_ceiling(limiter, 1_000_000)
  expect commit_and_mix(edit player, edit patch, steady(65_536)) == [0, 0, 0, 0, 40, 48, 56, 64]
  expect mix_down(edit player, steady(65_536)) == [72, 80, 88, 96, 104, 112, 120, 128]
}

fn refusals(edit patch: Patch<Effect>, node: Node) -> List<WiringError> {
  var reasons = List<WiringError>()
  patch.set_level(node, 0) catch e { reasons.push(e) }
  patch.set_ceiling(node, 0) catch e { reasons.push(e) }
  reasons
}

test "a setting that's refused says why, and isn't heard" {
  var patch = track(effects.gain(unity))
  (side_limiter, removed) = (patch.add(effects.limiter(1000, 4)), patch.add(effects.gain(unity)))
  (filter, echo) = (patch.add(effects.low_pass(unity)), patch.add(effects.echo(3, 0)))
  for node in [side_limiter, filter, echo] {
    patch.connect(:input(0), node)
    patch.connect(node, :output(0))
  }

  var player = Player.new(edit patch)
  patch.remove(removed)
  expect player.commit(edit patch).size == 1
  _ = mix_down(edit player, steady(100))

  patch.set_level(fader, 2 * unity)
  expect patch.set_level(side_limiter, 0) fails :not_a_gain(:processor(1))
  expect patch.set_ceiling(fader, 0) fails :not_a_limiter(:processor(0))
  expect patch.set_ceiling(side_limiter, -1) fails :negative_ceiling(-1)
  expect refusals(edit patch, removed) == List.filled(2, WiringError.no_such_node(removed))
  for node in [filter, echo, :input(0), :output(0)] {
    expect refusals(edit patch, node) == [:not_a_gain(node), :not_a_limiter(node)]
  }

  expect commit_and_mix(edit player, edit patch, steady(100))
    == [400, 400, 400, 400, 500, 500, 500, 500]
}

test "a ceiling is only refused as negative if the node is a limiter" {
  var patch = track(effects.gain(unity))
  side_limiter = patch.add(effects.limiter(1000, 4))
  expect patch.set_ceiling(fader, -1) fails :not_a_limiter(:processor(0))
  expect patch.set_ceiling(:input(0), -1) fails :not_a_limiter(:input(0))
  expect patch.set_ceiling(:processor(9), -1) fails :no_such_node(:processor(9))
  expect patch.set_ceiling(side_limiter, -1) fails :negative_ceiling(-1)
}

expect "{WiringError.not_a_gain(:input(0))}".ends_with("so it has no level to set")
expect "{WiringError.not_a_limiter(:input(0))}".ends_with("so it has no ceiling to set")
expect "{WiringError.negative_ceiling(-1)}" == "a ceiling of -1 is below 0"

locked port Desk = Engine<Effect>

// Returns what `listen` hears of each. They're two seconds apart.
fn play_six_blocks() -> List<(Size, Sample)> {
  rewire.run_audio(Desk, render => List.filled_by(6, _ => {
    heard = listen(render, steady(100))
    _ = tasks.sleep(2s)
    heard
  }))
}

test "a live engine keeps a level that was committed, and discards one that wasn't" {
  with Desk = Engine.new(track(effects.gain(unity))) {
    cores.each(3, core => match core {
      0 => {
        expect play_six_blocks() == [(1, 100), (1, 100), (2, 50), (2, 50), (3, 50), (3, 50)]
      }
      1 => {
        _ = tasks.sleep(3s)
        expect run_editor(Desk, (edit patch) => {
          patch.set_level(fader, unity / 2)
          expect commit(Desk, edit patch) == 2
          patch.set_level(fader, 0)
          fail GaveUp {}
        }) fails GaveUp {}

        _ = tasks.sleep(4s)
        expect run_editor(Desk, (edit patch) => commit(Desk, edit patch)) == 3
      }
      else => {
        expect rewire.run_cleanup(Desk, (take _) => {})
      }
    })
  }
}

test "a live engine's first version has the levels that were set before it" {
  var patch = track(effects.gain(unity))
  patch.set_level(fader, unity / 4)
  with Desk = Engine.new(patch) { expect play_six_blocks() == List.filled(6, (1, 25)) }
}

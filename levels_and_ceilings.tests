// Settings, on a track that goes from input 0 through one processor to output 0, in blocks of 8.

import cores
import tasks
import ./effects { Effect, unity }
import ./rewire {
  Engine, Format, Node, Patch, Player, Processor, Sample, WiringError, commit, run_editor,
}

const fader = Node.processor(0)

fn track<P: Processor>(take processor: P) -> Patch<P> {
  var patch = Patch<P>.new(Format { inputs: 1, outputs: 1, max_frames: 8 })
  node = patch.add(processor)
  expect patch.connect(:input(0), node) succeeds
  expect patch.connect(node, :output(0)) succeeds
  patch
}

fn steady(sample: Sample) -> List<Sample> { List.filled(8, sample) }
fn counting_from(first: Int) -> List<Sample> { List.filled_by(8, at => Sample(first + at)) }

fn render<P: Processor>(edit player: Player<P>, input: [Sample]) -> List<Sample> {
  var output = steady(99)
  player.render(8, input, edit output)
  output
}

// Commits first, which mustn't retire anything.
fn play<P: Processor>(
  edit player: Player<P>,
  edit patch: Patch<P>,
  input: [Sample],
) -> List<Sample> {
  expect player.commit(edit patch).is_empty()
  render(edit player, input)
}

test "the last level that's set is heard from the next commit on" {
  var patch = track(effects.gain(unity)), player = Player.new(edit patch)
  expect play(edit player, edit patch, steady(100)) == steady(100)

  patch.set_level(fader, unity / 2)
  expect render(edit player, steady(100)) == steady(100)
  expect play(edit player, edit patch, steady(100)) == steady(50)

  patch.set_level(fader, 2 * unity)
  patch.set_level(fader, -unity)
  for _ in 0..2 {
    expect play(edit player, edit patch, steady(100)) == steady(-100)
  }
}

test "a new level leaves the sound that's waiting for a pinned output as it was" {
  var patch = track(effects.gain(unity))
  patch.pin(:output(0), 6)
  var player = Player.new(edit patch)
  expect play(edit player, edit patch, counting_from(1)) == [0, 0, 0, 0, 0, 0, 1, 2]
  expect player.latency() == 6

  patch.set_level(fader, 2 * unity)
  expect play(edit player, edit patch, counting_from(9)) == [3, 4, 5, 6, 7, 8, 18, 20]
  expect player.latency() == 6
  expect play(edit player, edit patch, counting_from(17)) == [22, 24, 26, 28, 30, 32, 34, 36]
  expect player.latency() == 6
}

test "a level lasts through a version that never plays" {
  var patch = track(effects.gain(unity)), player = Player.new(edit patch)
  patch.set_level(fader, unity / 2)
  _ = player.commit(edit patch)
  expect play(edit player, edit patch, steady(100)) == steady(50)
}

test "a gain that's set and then removed is retired as it last played" {
  var patch = track(effects.gain(unity)), player = Player.new(edit patch)
  patch.set_level(fader, 0)
  patch.remove(fader)
  retired = player.commit(edit patch)
  expect retired.size == 1 and retired[0].processor is :gain(level) and level == unity
}

test "a limiter keeps its sound, and moves to a new ceiling at its usual speeds" {
  var patch = track(effects.limiter(1_000_000, 4)), player = Player.new(edit patch)
  expect play(edit player, edit patch, counting_from(1)) == [0, 0, 0, 0, 1, 2, 3, 4]

  patch.set_ceiling(fader, 1000)
  expect play(edit player, edit patch, counting_from(9)) == counting_from(5)
  expect play(edit player, edit patch, steady(2000)) == [9, 7, 7, 8, 1000, 1000, 1000, 1000]

  patch.set_ceiling(fader, 1000)
  expect play(edit player, edit patch, steady(2000)) == steady(1000)

  patch.set_ceiling(fader, 4000)
  heard = List.filled_by(600, _ => play(edit player, edit patch, steady(2000))).flatten()
  expect heard[0] == 1000 and heard[4199..].all(sample => sample == 2000)
  for at in 1..heard.size { expect 0 <= heard[at] - heard[at - 1] <= 1 }
}

// The ceiling wins, even at the cost of a click.
test "a lowered ceiling holds from its first frame, even if the usual attack is too slow" {
  var patch = track(effects.limiter(1_000_000, 4)), player = Player.new(edit patch)
  _ = play(edit player, edit patch, steady(2000))
  patch.set_ceiling(fader, 1000)
  expect play(edit player, edit patch, steady(2000)) == steady(1000)
}

test "a ceiling that's lowered and put back before a commit isn't heard" {
  // It's holding sound when it's added, as one that's been retired may be.
  var limiter = effects.limiter(4000, 4), earlier = steady(2000)
  limiter.process(edit earlier)
  var patch = track(limiter)
  for ceiling in [Sample(0), 4000] { patch.set_ceiling(fader, ceiling) }
  var player = Player.new(edit patch)
  expect render(edit player, steady(2000)) == steady(2000)

  for ceiling in [Sample(0), 4000] { patch.set_ceiling(fader, ceiling) }
  expect play(edit player, edit patch, steady(2000)) == steady(2000)
}

fn refusals(edit patch: Patch<Effect>, node: Node) -> List<WiringError> {
  var reasons = List<WiringError>()
  patch.set_level(node, 0) catch e { reasons.push(e) }
  patch.set_ceiling(node, 0) catch e { reasons.push(e) }
  reasons
}

test "a setting that's refused says why, and isn't heard" {
  var patch = track(effects.gain(unity))
  (limiter, removed) = (patch.add(effects.limiter(1000, 4)), patch.add(effects.gain(unity)))
  (filter, echo) = (patch.add(effects.low_pass(unity)), patch.add(effects.echo(3, 0)))
  for node in [limiter, filter, echo] {
    patch.connect(:input(0), node)
    patch.connect(node, :output(0))
  }

  var player = Player.new(edit patch)
  patch.remove(removed)
  expect player.commit(edit patch).size == 1
  _ = render(edit player, steady(100))

  patch.set_level(fader, 2 * unity)
  expect patch.set_level(limiter, 0) fails :not_a_gain(:processor(1))
  expect patch.set_ceiling(fader, 0) fails :not_a_limiter(:processor(0))
  expect patch.set_ceiling(limiter, -1) fails :negative_ceiling(-1)
  expect refusals(edit patch, removed) == List.filled(2, WiringError.no_such_node(removed))
  for node in [filter, echo, :input(0), :output(0)] {
    expect refusals(edit patch, node) == [:not_a_gain(node), :not_a_limiter(node)]
  }

  expect play(edit player, edit patch, steady(100)) == [400, 400, 400, 400, 500, 500, 500, 500]
}

expect "{WiringError.not_a_gain(:input(0))}".ends_with("so it has no level to set")
expect "{WiringError.not_a_limiter(:input(0))}".ends_with("so it has no ceiling to set")
expect "{WiringError.negative_ceiling(-1)}" == "a ceiling of -1 is below 0"

// Runs all of its effects, and lends the first `lent` of them. It says that it's `padding` later
// than they are.
type Own { effects: List<Effect>, lent: Size, padding: Size = 0 }

Own is Processor {
  fn latency(self) -> Size { @padding + @effects.sum(effect => effect.latency()) }

  fn process(edit self, edit samples: [Sample]) {
    for edit effect in @effects { effect.process(edit samples) }
  }

  fn lend_stock_effect(edit self, borrow: fn(edit Effect)) {
    for edit effect in @effects[..@lent] { borrow(edit effect) }
  }
}

test "a processor that lends a gain can be set, even before its first commit" {
  var patch = track(Own { effects: [effects.gain(unity)], lent: 1 })
  patch.set_level(fader, unity / 2)
  var player = Player.new(edit patch)
  expect render(edit player, steady(100)) == steady(50)

  patch.set_level(fader, 0)
  expect play(edit player, edit patch, steady(100)) == steady(0)
}

test "a processor can't be set unless the gain that it lends could be run in its place" {
  (lent, padding) = each((0, 0), (2, 0), (1, 3))
  var patch = track(Own { effects: List.filled(2, effects.gain(unity)), lent, padding })
  expect patch.set_level(fader, 0) fails :not_a_gain(:processor(0))

  var player = Player.new(edit patch)
  expect render(edit player, steady(100)) == steady(100)
}

locked port Desk = Engine<Effect>

type GaveUp {}

// Returns the version of each of six blocks, two seconds apart, and the level of all its samples.
fn listen() -> List<(Size, Sample)> {
  rewire.run_audio(Desk, render_block => List.filled_by(6, _ => {
    var output = steady(99)
    version = render_block(8, steady(100), edit output).version
    expect output == steady(output[0])
    _ = tasks.sleep(2s)
    (version, output[0])
  }))
}

test "a live engine keeps a level that was committed, and discards one that wasn't" {
  with Desk = Engine.new(track(effects.gain(unity))) {
    cores.each(3, core => match core {
      0 => {
        expect listen() == [(1, 100), (1, 100), (2, 50), (2, 50), (3, 50), (3, 50)]
      }
      1 => {
        _ = tasks.sleep(3s)
        expect run_editor(Desk, (edit patch) => {
          patch.set_level(fader, unity / 2)
          expect commit(Desk, edit patch) == 2
          patch.set_level(fader, 0)
          fail GaveUp {}
        }) fails GaveUp {}

        _ = tasks.sleep(4s)
        expect run_editor(Desk, (edit patch) => commit(Desk, edit patch)) == 3
      }
      else => {
        expect rewire.run_cleanup(Desk, (take _) => {})
      }
    })
  }
}

test "a live engine's first version has the levels that were set before it" {
  var patch = track(effects.gain(unity))
  patch.set_level(fader, unity / 4)
  with Desk = Engine.new(patch) { expect listen() == List.filled(6, (1, 25)) }
}

// Settings, on a track that goes from input 0 through one processor to output 0, in blocks of 8.

import cores
import tasks
import ./effects { Effect, unity }
import ./rewire { Engine, Format, Node, Patch, Player, Processor, Sample, commit, run_editor }

const fader = Node.processor(0)

fn track<P: Processor>(take processor: P) -> Patch<P> {
  var patch = Patch<P>.new(Format { inputs: 1, outputs: 1, max_frames: 8 })
  node = patch.add(processor)
  expect patch.connect(:input(0), node) succeeds
  expect patch.connect(node, :output(0)) succeeds
  patch
}

fn steady(sample: Sample) -> List<Sample> { List.filled(8, sample) }
fn counting_from(first: Int) -> List<Sample> { List.filled_by(8, at => Sample(first + at)) }

fn render<P: Processor>(edit player: Player<P>, input: [Sample]) -> List<Sample> {
  var output = steady(99)
  player.render(8, input, edit output)
  output
}

// Commits first, which mustn't retire anything.
fn play<P: Processor>(
  edit player: Player<P>,
  edit patch: Patch<P>,
  input: [Sample],
) -> List<Sample> {
  expect player.commit(edit patch).is_empty()
  render(edit player, input)
}

test "the last level that's set is heard from the next commit on" {
  var patch = track(effects.gain(unity)), player = Player.new(edit patch)
  expect play(edit player, edit patch, steady(100)) == steady(100)

  patch.set_level(fader, unity / 2)
  expect render(edit player, steady(100)) == steady(100)
  expect play(edit player, edit patch, steady(100)) == steady(50)

  patch.set_level(fader, 2 * unity)
  patch.set_level(fader, -unity)
  for _ in 0..2 {
    expect play(edit player, edit patch, steady(100)) == steady(-100)
  }
}

test "a new level leaves the sound that's waiting for a pinned output as it was" {
  var patch = track(effects.gain(unity))
  patch.pin(:output(0), 6)
  var player = Player.new(edit patch)
  expect play(edit player, edit patch, counting_from(1)) == [0, 0, 0, 0, 0, 0, 1, 2]
  expect player.latency() == 6

  patch.set_level(fader, 2 * unity)
  expect play(edit player, edit patch, counting_from(9)) == [3, 4, 5, 6, 7, 8, 18, 20]
  expect player.latency() == 6
  expect play(edit player, edit patch, counting_from(17)) == [22, 24, 26, 28, 30, 32, 34, 36]
  expect player.latency() == 6
}

test "a level lasts through a version that never plays" {
  var patch = track(effects.gain(unity)), player = Player.new(edit patch)
  patch.set_level(fader, unity / 2)
  _ = player.commit(edit patch)
  expect play(edit player, edit patch, steady(100)) == steady(50)
}

test "a gain that's set and then removed is retired as it last played" {
  var patch = track(effects.gain(unity)), player = Player.new(edit patch)
  patch.set_level(fader, 0)
  patch.remove(fader)
  retired = player.commit(edit patch)
  expect retired.size == 1 and retired[0].processor is :gain(level) and level == unity
}

// Runs all of its effects, and lends the first `lent` of them. It says that it's `padding` later
// than they are.
type Own { effects: List<Effect>, lent: Size, padding: Size = 0 }

Own is Processor {
  fn latency(self) -> Size { @padding + @effects.sum(effect => effect.latency()) }

  fn process(edit self, edit samples: [Sample]) {
    for edit effect in @effects { effect.process(edit samples) }
  }

  fn lend_stock_effect(edit self, borrow: fn(edit Effect)) {
    for edit effect in @effects[..@lent] { borrow(edit effect) }
  }
}

test "a processor that lends a gain can be set, even before its first commit" {
  var patch = track(Own { effects: [effects.gain(unity)], lent: 1 })
  patch.set_level(fader, unity / 2)
  var player = Player.new(edit patch)
  expect render(edit player, steady(100)) == steady(50)

  patch.set_level(fader, 0)
  expect play(edit player, edit patch, steady(100)) == steady(0)
}

test "a processor can't be set unless the gain that it lends could be run in its place" {
  (lent, padding) = each((0, 0), (2, 0), (1, 3))
  var patch = track(Own { effects: List.filled(2, effects.gain(unity)), lent, padding })
  expect patch.set_level(fader, 0) fails :not_a_gain(:processor(0))

  var player = Player.new(edit patch)
  expect render(edit player, steady(100)) == steady(100)
}

locked port Desk = Engine<Effect>

type GaveUp {}

// Returns the version of each of six blocks, two seconds apart, and the level of all its samples.
fn listen() -> List<(Size, Sample)> {
  rewire.run_audio(Desk, render_block => List.filled_by(6, _ => {
    var output = steady(99)
    version = render_block(8, steady(100), edit output).version
    expect output == steady(output[0])
    _ = tasks.sleep(2s)
    (version, output[0])
  }))
}

test "a live engine keeps a level that was committed, and discards one that wasn't" {
  with Desk = Engine.new(track(effects.gain(unity))) {
    cores.each(3, core => match core {
      0 => {
        expect listen() == [(1, 100), (1, 100), (2, 50), (2, 50), (3, 50), (3, 50)]
      }
      1 => {
        _ = tasks.sleep(3s)
        expect run_editor(Desk, (edit patch) => {
          patch.set_level(fader, unity / 2)
          expect commit(Desk, edit patch) == 2
          patch.set_level(fader, 0)
          fail GaveUp {}
        }) fails GaveUp {}

        _ = tasks.sleep(4s)
        expect run_editor(Desk, (edit patch) => commit(Desk, edit patch)) == 3
      }
      else => {
        expect rewire.run_cleanup(Desk, (take _) => {})
      }
    })
  }
}

test "a live engine's first version has the levels that were set before it" {
  var patch = track(effects.gain(unity))
  patch.set_level(fader, unity / 4)
  with Desk = Engine.new(patch) { expect listen() == List.filled(6, (1, 25)) }
}

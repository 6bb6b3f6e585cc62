import random
import ./effects { Effect }
import ./model { Edit, Model }
import ./panics { panic_of }
import ./plan { Format }
import ./probe { Probe }
import ./sessions { studio }
import ./tracks { counting_from }
import ./wiring { Node }

fn play(edit player: Player<Probe>, input: [Sample]) -> List<Sample> {
  format = player.plan.format
  frames = input.size / format.inputs
  var output = List<Sample>.filled(frames * format.outputs, 99)
  player.render(frames, input, edit output)
  output
}

test "a click that takes three paths arrives as one click" {
  var patch = Patch<Probe>.new(Format { inputs: 1, outputs: 1, max_frames: 4 })
  for latency in [2, 5] {
    effect = patch.add(Probe.clean(latency))
    patch.connect(:input(0), effect)
    patch.connect(effect, :output(0))
  }

  patch.connect(:input(0), :output(0))
  var player = Player.new(edit patch)
  expect play(edit player, [100, 0, 0, 0]) == [0, 0, 0, 0]
  expect play(edit player, [0, 0, 0]) == [0, 300, 0]
}

test "channels can be crossed, and an output with no wire is silent" {
  var patch = Patch<Probe>.new(Format { inputs: 2, outputs: 3, max_frames: 4 })
  patch.connect(:input(0), :output(2))
  patch.connect(:input(1), :output(0))
  var player = Player.new(edit patch)
  expect play(edit player, [1, 2, 3, 4]) == [3, 4, 0, 0, 1, 2]
  expect play(edit player, []) == []
}

test "a processor that survives an edit keeps what's inside it" {
  var patch = Patch<Probe>.new(Format { inputs: 1, outputs: 1, max_frames: 4 })
  (slow, extra) = (patch.add(Probe.clean(2)), patch.add(Probe.clean(0)))
  patch.connect(:input(0), slow)
  patch.connect(slow, extra)
  patch.connect(extra, :output(0))
  var player = Player.new(edit patch)
  expect play(edit player, [1, 2, 3]) == [0, 0, 1]

  patch.remove(extra)
  patch.connect(slow, :output(0))
  expect player.commit(edit patch).map(gone => (gone.node, gone.processor.blocks)) == [(extra, 1)]
  expect play(edit player, [4, 5, 6]) == [2, 3, 4]
  expect player.finish().map(gone => (gone.node, gone.processor.blocks)) == [(slow, 2)]
}

test "a wire's delay follows its neighbor's latency, and keeps what it can" {
  var patch = Patch<Probe>.new(Format { inputs: 1, outputs: 1, max_frames: 4 })
  (first, second) = (patch.add(Probe.clean(2)), patch.add(Probe.clean(1)))
  patch.connect(first, :output(0))
  patch.connect(:input(0), :output(0))
  var player = Player.new(edit patch)
  expect play(edit player, [1, 2, 3]) == [0, 0, 1]

  _ = player.commit(edit patch)
  expect play(edit player, [4]) == [2]

  patch.connect(second, first)
  _ = player.commit(edit patch)
  expect player.latency() == 3 and play(edit player, [5, 6, 7, 8]) == [0, 3, 4, 5]

  patch.remove(first)
  patch.connect(second, :output(0))
  _ = player.commit(edit patch)
  expect player.latency() == 1 and play(edit player, [9, 10]) == [8, 9]
}

fn by_node(retired: [Retired<Probe>]) -> Map<Node, Probe> {
  probes = Map.of(retired, gone => (gone.node, gone.processor))
  expect probes.size == retired.size
  probes
}

test "through any edits, a player agrees with the plain model" (seed: u64) {
  var patch = Patch<Probe>.new(studio), model = Model { format: studio }, block = 0
  var player = Player.new(edit patch)
  for version, changes in sessions.made_up_edits(seed, 8) {
    for change in changes {
      expect sessions.apply(edit patch, change) == model.apply(change)
    }

    expect by_node(player.commit(edit patch)) == model.commit()
    expect player.latency() == model.latency()
    expect List.filled_by(studio.outputs, at => player.output_latency(at))
      == model.output_latencies()

    // Some versions are replaced before they've played at all.
    for _ in 0..(version * 3 + 6) % 7 {
      input = sessions.tracks(block)
      expect play(edit player, input) == model.render(sessions.frames_in(block), input)
      block += 1
    }
  }

  expect by_node(player.finish()) == model.probes
}

// The inputs have dry wires, and a probe with no input sets how long those are held back.
test "long delays keep the model's samples, however much and however often they change" (
  seed: u64,
) {
  format = Format { inputs: 2, outputs: 2, max_frames: 2000 }
  var patch = Patch<Probe>.new(format), model = Model { format }, rng = random.new(seed)
  var player = Player.new(edit patch), played = 0
  for number in 0..12 {
    padding = rng.below(rng.choice([1, 600, 1200, 5000, 5000]) else panic("there are some"))
    changes: List<Edit> = [
      :remove(:processor(max(number - 2, 0))),
      :add(Probe { ..Probe.clean(0), padding }),
      :connect(:processor(number), :output(number % 2)),
      :disconnect(:input(rng.below(2)), :output(rng.below(4))),
      :connect(:input(rng.below(2)), :output(rng.below(2))),
    ]
    for change in changes {
      expect sessions.apply(edit patch, change) == model.apply(change)
    }

    expect by_node(player.commit(edit patch)) == model.commit()

    for _ in 0..rng.below(4) {
      frames = rng.choice([1, 64, 1920, rng.below(2000)]) else panic("there are some")
      input = List.filled_by(2 * frames, at => Sample(played + at + 1))
      expect play(edit player, input) == model.render(frames, input)
      played += input.size
    }
  }
}

// Plays a block in which input 0 is silent, and input 1 goes on counting.
fn play_count(edit player: Player<Effect>, edit blocks: Int) -> List<Sample> {
  var output = List<Sample>.filled(64, 99)
  player.render(64, List<Sample>.filled(64, 0) + counting_from(64 * blocks + 1, 64), edit output)
  blocks += 1
  output
}

fn insert_limiter(edit patch: Patch<Effect>, after: Node, lookahead: Size) -> Node {
  limiter = patch.add(effects.limiter(100, lookahead))
  patch.disconnect(after, :output(0))
  patch.connect(after, limiter)
  patch.connect(limiter, :output(0))
  limiter
}

test "a delay of a second keeps its samples as it grows and shrinks" {
  var patch = Patch<Effect>.new(Format { inputs: 2, outputs: 1, max_frames: 64 })
  for channel in 0..2 { patch.connect(:input(channel), :output(0)) }
  first = insert_limiter(edit patch, :input(0), 48_000)
  var player = Player.new(edit patch), blocks = 0
  for _ in 0..999 { _ = play_count(edit player, edit blocks) }
  expect play_count(edit player, edit blocks) == counting_from(15_937, 64)

  silence = List<Sample>.filled(64, 0)
  second = insert_limiter(edit patch, first, 128)
  _ = player.commit(edit patch)
  expect play_count(edit player, edit blocks) == silence

  patch.remove(second)
  patch.connect(first, :output(0))
  _ = player.commit(edit patch)
  expect play_count(edit player, edit blocks) == counting_from(16_065, 64)

  _ = insert_limiter(edit patch, first, 48_000)
  _ = player.commit(edit patch)
  for _ in 0..750 { expect play_count(edit player, edit blocks) == silence }
  expect play_count(edit player, edit blocks) == counting_from(16_129, 64)
}

fn paths_to(node: Node, wires: [(Node, Node)]) -> Int {
  if node is :input(_) { return 1 }
  wires.filter(wire => wire.1 == node).sum(wire => paths_to(wire.0, wires))
}

// This listens for flams, and knows nothing of how delays are worked out.
test "a click arrives by every path at once, at the reported latency" (seed: u64) {
  var patch = Patch<Probe>.new(studio), model = Model { format: studio }
  for change in sessions.made_up_edits(seed, 3, is_noisy: false).flatten() {
    expect sessions.apply(edit patch, change) == model.apply(change)
  }

  var player = Player.new(edit patch)
  expect_one_click(edit player, model.wires)
}

fn expect_one_click(edit player: Player<Probe>, wires: [(Node, Node)]) {
  clicks = List.filled_by(2, channel => Sample(paths_to(:output(channel), wires)))
  for frame in 0..100 {
    heard = play(edit player, if frame == 0 { [1, 1] } else { [0, 0] })
    for channel, click in clicks {
      expect heard[channel] == if frame == player.output_latency(channel) { click } else { 0 }
    }
  }
}

test "a click that enters after a switch arrives by every path at once" (seed: u64) {
  var patch = Patch<Probe>.new(studio), model = Model { format: studio }
  var player = Player.new(edit patch)
  for changes in sessions.made_up_edits(seed, 4, is_noisy: false) {
    for change in changes {
      expect sessions.apply(edit patch, change) == model.apply(change)
    }

    _ = player.commit(edit patch)
    expect_one_click(edit player, model.wires)
  }
}

// Alignment is only about one version, as README.md says.
test "a click that's on its way when a latency changes may arrive twice" {
  var patch = Patch<Probe>.new(Format { inputs: 1, outputs: 1, max_frames: 6 })
  slow = patch.add(Probe.clean(3))
  patch.connect(:input(0), slow)
  patch.connect(slow, :output(0))
  patch.connect(:input(0), :output(0))
  var player = Player.new(edit patch)
  expect play(edit player, [100]) == [0]

  inserted = patch.add(Probe.clean(2))
  patch.disconnect(:input(0), slow)
  patch.connect(:input(0), inserted)
  patch.connect(inserted, slow)
  _ = player.commit(edit patch)
  expect play(edit player, [7, 0, 0, 0, 0, 0]) == [0, 0, 100, 0, 100, 14]
}

const not_its_patch = "a player can only commit the patch that it was made from"

fn chain_of(latencies: [Size]) -> Patch<Probe> {
  var patch = Patch<Probe>.new(studio), last = Node.input(0)
  for latency in latencies {
    next = patch.add(Probe.clean(latency))
    expect patch.connect(last, next) succeeds
    last = next
  }

  expect patch.connect(last, :output(0)) succeeds
  patch
}

test "a player that's given another reel's patch doesn't carry on as if it had switched" {
  complaint = panic_of(() => {
    var first = chain_of([2, 3]), second = chain_of([1])
    var player = Player.new(edit first)
    _ = Player.new(edit second)
    _ = player.commit(edit second)
  })

  expect complaint == not_its_patch
}

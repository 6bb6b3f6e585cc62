// Mixdowns in blocks of 8 frames. Input 0 counts from 1, and the effects only delay.

import ./effects { Effect }
import ./rewire { Format, Node, Patch, Player, Sample, WiringError }
import ./tracks { counting_from }

type Mixdown { player: Player<Effect>, blocks: Size = 0 }

fn Mixdown.new(edit patch: Patch<Effect>) -> Mixdown { Mixdown { player: Player.new(edit patch) } }

// Commits, and returns each output's next block. Input 1 stays at `level`.
fn Mixdown.play(edit self, edit patch: Patch<Effect>, level: Sample = 0) -> List<List<Sample>> {
  expect @player.commit(edit patch).is_empty()

  var output = List<Sample>.filled(8 * patch.format.outputs, 99)
  @player.render(8, counting_from(8 * @blocks + 1) + List.filled(8, level), edit output)
  @blocks += 1
  List.filled_by(patch.format.outputs, channel => copy output.chunk(channel, 8))
}

fn Mixdown.has_latencies(self, expected: [Size]) -> Bool {
  List.filled_by(expected.size, channel => @player.output_latency(channel)) == expected
    and @player.latency() == expected.max()
}

fn new_patch(outputs: Size) -> Patch<Effect> {
  Patch.new(Format { inputs: 2, outputs, max_frames: 8 })
}

fn gain() -> Effect { effects.gain(effects.unity) }
fn limiter(lookahead: Size) -> Effect { effects.limiter(1_000_000, lookahead) }

fn chain(edit patch: Patch<Effect>, nodes: [Node]) fails WiringError {
  for at in 1..nodes.size { patch.connect(nodes[at - 1], nodes[at]) }
}

test "an output only waits for its own group, and can be moved while it plays" {
  var patch = new_patch(3), mixdown = Mixdown.new(edit patch)
  first = patch.add(limiter(4))
  for channel in [0, 2] { patch.connect(:input(0), :output(channel)) }
  chain(edit patch, [:input(1), first, :output(1)])
  patch.move_to_group(:output(2), 1)
  var heard = mixdown.play(edit patch)
  expect heard[0] == [0, 0, 0, 0, 1, 2, 3, 4] and heard[2] == counting_from(1)
  expect mixdown.has_latencies([4, 4, 0])

  second = patch.add(limiter(3))
  patch.disconnect(first, :output(1))
  chain(edit patch, [first, second, :output(1)])
  heard = mixdown.play(edit patch)
  expect heard[0] == [0, 0, 0, 5, 6, 7, 8, 9] and heard[2] == counting_from(9)
  expect mixdown.has_latencies([7, 7, 0])

  patch.move_to_group(:output(0), 1)
  heard = mixdown.play(edit patch)
  expect heard[0] == counting_from(17) and heard[2] == counting_from(17)
  expect mixdown.has_latencies([0, 7, 0])

  patch.move_to_group(:output(0), 0)
  heard = mixdown.play(edit patch)
  expect heard[0] == [0, 0, 0, 0, 0, 0, 0, 25] and heard[2] == counting_from(25)

  expect patch.move_to_group(first, 1) fails :not_an_output(:processor(0))
  expect patch.move_to_group(:output(3), 1) fails :no_such_node(:output(3))
}

test "a limiter on one track of a pinned bus leaves the other unbroken" {
  var patch = new_patch(1), mixdown = Mixdown.new(edit patch)
  bus = patch.add(gain())
  chain(edit patch, [:input(0), bus, :output(0)])
  patch.connect(:input(1), bus)
  patch.pin(bus, 6)
  expect mixdown.play(edit patch, 100)[0] == [0, 0, 0, 0, 0, 0, 101, 102]
  expect mixdown.has_latencies([6])

  inserted = patch.add(limiter(4))
  patch.disconnect(:input(1), bus)
  chain(edit patch, [:input(1), inserted, bus])
  expect mixdown.play(edit patch, 100)[0] == [3, 4, 5, 6, 7, 8, 109, 110]
  expect mixdown.has_latencies([6])
  expect mixdown.play(edit patch, 100)[0] == counting_from(111)
  expect mixdown.has_latencies([6])
}

test "an edit is refused if it would make the bus later than its pin, and not if it just fits" {
  var patch = new_patch(1)
  (bus, first) = (patch.add(gain()), patch.add(limiter(4)))
  chain(edit patch, [:input(1), first, bus, :output(0)])
  patch.connect(:input(0), bus)
  patch.pin(bus, 6)
  var mixdown = Mixdown.new(edit patch)

  second = patch.add(limiter(3))
  patch.connect(first, second)
  expect patch.connect(second, bus) fails :too_late(:processor(0), 6, 7)
  expect patch.pin(first, 3) fails :too_late(:processor(0), 6, 7)
  expect patch.pin(bus, 3) fails :too_late(:processor(0), 3, 4)
  patch.pin(first, 2)
  nodes: List<Node> = [:input(1), first, second, bus, :output(0)]
  expect nodes.map(node => patch.latency_at(node)) == [0, 2, 6, 6, 6]

  expect patch.pin(:input(0), 0) fails :not_pinnable(:input(0))
  expect patch.pin(second, 48_001) fails :pin_too_long(48_001)
  patch.pin(second, 48_000)
  _ = mixdown.play(edit patch)
  expect mixdown.has_latencies([6])
}

test "a pin in the middle of a chain can be set, replaced and removed" {
  var patch = new_patch(1), mixdown = Mixdown.new(edit patch)
  (first, second) = (patch.add(gain()), patch.add(gain()))
  chain(edit patch, [:input(0), first, second, :output(0)])
  expect mixdown.play(edit patch)[0] == counting_from(1)

  patch.pin(second, 5)
  expect mixdown.play(edit patch)[0] == [0, 0, 0, 0, 0, 9, 10, 11]
  patch.pin(second, 2)
  expect mixdown.play(edit patch)[0] == counting_from(15)
  patch.unpin(second)
  expect mixdown.play(edit patch)[0] == counting_from(25)
  expect patch.unpin(second) succeeds
}

test "a pinned output holds its whole group to its pin" {
  var patch = new_patch(2)
  slow = patch.add(limiter(4))
  for target in [slow, :output(0)] { patch.connect(:input(0), target) }
  patch.pin(:output(0), 0)
  expect patch.connect(slow, :output(1)) fails :too_late(:output(0), 0, 4)

  patch.move_to_group(:output(1), 7)
  patch.connect(slow, :output(1))
  expect patch.move_to_group(:output(1), 0) fails :too_late(:output(0), 0, 4)

  patch.pin(:output(0), 6)
  patch.move_to_group(:output(1), 0)
  expect patch.pin(:output(1), 5) fails :too_late(:output(1), 5, 6)

  var mixdown = Mixdown.new(edit patch)
  expect mixdown.play(edit patch) == [[0, 0, 0, 0, 0, 0, 1, 2], [0, 0, 0, 0, 0, 0, 1, 2]]
}

test "a pin counts with no wire, and goes with its processor" {
  var patch = new_patch(1), mixdown = Mixdown.new(edit patch)
  idle = patch.add(gain())
  for source in [idle, :input(0)] { patch.connect(source, :output(0)) }
  patch.pin(idle, 3)
  expect mixdown.play(edit patch)[0] == [0, 0, 0, 1, 2, 3, 4, 5]

  patch.remove(idle)
  expect patch.pin(idle, 3) fails :no_such_node(_)
  expect patch.unpin(idle) fails :no_such_node(_)
  next = patch.add(gain())
  expect patch.latency_at(next) == 0 and patch.latency_at(:output(0)) == 0
}

// The delay moves from after the output's mix to before it, as NOTES.md says.
test "pinning an output that's waiting for its group is heard as a gap" {
  var patch = new_patch(2), mixdown = Mixdown.new(edit patch)
  patch.connect(:input(0), :output(0))
  patch.pin(:output(1), 2)
  expect mixdown.play(edit patch)[0] == [0, 0, 1, 2, 3, 4, 5, 6]

  patch.pin(:output(0), 2)
  expect mixdown.play(edit patch)[0] == [0, 0, 9, 10, 11, 12, 13, 14]
}

// Mixdowns in blocks of 8 frames. Input 0 counts from 1, and the effects only delay.

import ./effects { Effect }
import ./rewire { Format, Node, Patch, Player, Sample, WiringError }

type Mixdown { player: Player<Effect>, blocks: Size = 0 }

fn Mixdown.new(edit patch: Patch<Effect>) -> Mixdown { Mixdown { player: Player.new(edit patch) } }

// Commits, and returns each output's next block. Input 1 stays at `level`.
fn Mixdown.play(edit self, edit patch: Patch<Effect>, level: Sample = 0) -> List<List<Sample>> {
  expect @player.commit(edit patch).is_empty()

  var output = List<Sample>.filled(8 * patch.format.outputs, 99)
  @player.render(8, counting_from(8 * @blocks + 1) + List.filled(8, level), edit output)
  @blocks += 1
  List.filled_by(patch.format.outputs, channel => copy output.chunk(channel, 8))
}

fn Mixdown.has_latencies(self, expected: [Size]) -> Bool {
  List.filled_by(expected.size, channel => @player.output_latency(channel)) == expected
    and @player.latency() == expected.max()
}

fn counting_from(first: Int) -> List<Sample> { List.filled_by(8, at => Sample(first + at)) }

fn new_patch(outputs: Size) -> Patch<Effect> {
  Patch.new(Format { inputs: 2, outputs, max_frames: 8 })
}

fn limiter(lookahead: Size) -> Effect { effects.limiter(1_000_000, lookahead) }

fn chain(edit patch: Patch<Effect>, nodes: [Node]) fails WiringError {
  for at in 1..nodes.size { patch.connect(nodes[at - 1], nodes[at]) }
}

test "an output only waits for its own group, and can be moved while it plays" {
  var patch = new_patch(3), mixdown = Mixdown.new(edit patch)
  first = patch.add(limiter(4))
  for channel in [0, 2] { patch.connect(:input(0), :output(channel)) }
  chain(edit patch, [:input(1), first, :output(1)])
  patch.move_to_group(:output(2), 1)
  var heard = mixdown.play(edit patch)
  expect heard[0] == [0, 0, 0, 0, 1, 2, 3, 4] and heard[2] == counting_from(1)
  expect mixdown.has_latencies([4, 4, 0])

  second = patch.add(limiter(3))
  patch.disconnect(first, :output(1))
  chain(edit patch, [first, second, :output(1)])
  heard = mixdown.play(edit patch)
  expect heard[0] == [0, 0, 0, 5, 6, 7, 8, 9] and heard[2] == counting_from(9)
  expect mixdown.has_latencies([7, 7, 0])

  patch.move_to_group(:output(0), 1)
  heard = mixdown.play(edit patch)
  expect heard[0] == counting_from(17) and heard[2] == counting_from(17)
  expect mixdown.has_latencies([0, 7, 0])

  patch.move_to_group(:output(0), 0)
  heard = mixdown.play(edit patch)
  expect heard[0] == [0, 0, 0, 0, 0, 0, 0, 25] and heard[2] == counting_from(25)

  expect patch.move_to_group(first, 1) fails :not_an_output(:processor(0))
  expect patch.move_to_group(:output(3), 1) fails :no_such_node(:output(3))
}

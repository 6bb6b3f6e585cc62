import ./plan { Format }
import ./probe { Probe }

fn play(edit player: Player<Probe>, input: [Sample]) -> List<Sample> {
  format = player.plan.format
  frames = input.size / format.inputs
  var output = List<Sample>.filled(frames * format.outputs, 99)
  player.render(frames, input, edit output)
  output
}

test "a click that takes three paths arrives as one click" {
  var patch = Patch<Probe>.new(Format { inputs: 1, outputs: 1, max_frames: 4 })
  for latency in [2, 5] {
    effect = patch.add(Probe.clean(latency))
    patch.connect(:input(0), effect)
    patch.connect(effect, :output(0))
  }

  patch.connect(:input(0), :output(0))
  var player = Player.new(edit patch)
  expect play(edit player, [100, 0, 0, 0]) == [0, 0, 0, 0]
  expect play(edit player, [0, 0, 0]) == [0, 300, 0]
}

test "channels can be crossed, and an output with no wire is silent" {
  var patch = Patch<Probe>.new(Format { inputs: 2, outputs: 3, max_frames: 4 })
  patch.connect(:input(0), :output(2))
  patch.connect(:input(1), :output(0))
  var player = Player.new(edit patch)
  expect play(edit player, [1, 2, 3, 4]) == [3, 4, 0, 0, 1, 2]
  expect play(edit player, []) == []
}

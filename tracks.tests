// Helpers for tests that listen to a track or two. Their blocks have 8 frames unless they say not.

import ./rewire { Block, Format, Patch, Player, Processor, Sample }

// Input 0 goes through the processor, which is number 0, to output 0.
pub fn track<P: Processor>(take processor: P) -> Patch<P> {
  var patch = Patch<P>.new(Format { inputs: 1, outputs: 1, max_frames: 8 })
  node = patch.add(processor)
  expect patch.connect(:input(0), node) succeeds
  expect patch.connect(node, :output(0)) succeeds
  patch
}

pub fn steady(sample: Sample) -> List<Sample> { List.filled(8, sample) }

pub fn counting_from(first: Int, frames: Size = 8) -> List<Sample> {
  List.filled_by(frames, at => Sample(first + at))
}

// Returns a mixdown's next block.
pub fn mix_down<P: Processor>(edit player: Player<P>, input: [Sample]) -> List<Sample> {
  var output = List<Sample>.filled(input.size, 99)
  player.render(input.size, input, edit output)
  output
}

// Commits first, which mustn't retire anything.
pub fn commit_and_mix<P: Processor>(
  edit player: Player<P>,
  edit patch: Patch<P>,
  input: [Sample],
) -> List<Sample> {
  expect player.commit(edit patch).is_empty()
  mix_down(edit player, input)
}

// Plays a live engine's next block. Returns its version, and the level of all its samples.
pub fn listen(
  render: fn(Size, [Sample], edit [Sample]) -> Block,
  input: [Sample],
) -> (Size, Sample) {
  var output = List<Sample>.filled(input.size, 99)
  version = render(input.size, input, edit output).version
  expect output.all(sample => sample == output[0])
  (version, output[0])
}

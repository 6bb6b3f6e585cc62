// A very long chain and a very wide mix, which would show up any recursion or quadratic step.

import rewire { Format, Node, Patch, Player, Sample, WiringError }
import rewire/effects { Effect }

const size = 50_000

fn main() -> u8 {
  var chain = new_patch(), after = Node.output(0)
  for _ in 0..size {
    effect = chain.add(effects.gain(effects.unity))
    chain.connect(effect, after)
    after = effect
  }

  chain.connect(:input(0), after)

  var fan = new_patch()
  for n in 0..size {
    effect = fan.add(effects.limiter(100, lookahead: 1 + n % 3))
    fan.connect(:input(0), effect)
    fan.connect(effect, :output(0))
  }

  if click(edit chain) == [1, 0, 0, 0] and click(edit fan) == [0, 0, 0, size] { return 0 }
  Log.line("a click came out wrong")
  1
}

fn new_patch() -> Patch<Effect> { Patch.new(Format { inputs: 1, outputs: 1, max_frames: 2 }) }

// Plays two blocks, with a switch between them.
fn click(edit patch: Patch<Effect>) -> [Sample; 4] {
  var player = Player.new(edit patch), heard = [Sample(9); 4]
  player.render(2, [1, 0], edit heard[..2])
  _ = player.commit(edit patch)
  player.render(2, [0, 0], edit heard[2..])
  heard
}

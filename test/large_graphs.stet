// A very long chain and a very wide mix, which would show up any recursion or quadratic step.

import rewire { Format, Node, Patch, Player, Sample, WiringError }
import rewire/effects { Effect }

const size = 50_000

fn main() -> u8 {
  if are_clicks_right(none) and are_clicks_right(3) { return 0 }
  Log.line("a click came out wrong")
  1
}

// With a pin on the output, every wire has to be checked against it.
fn are_clicks_right(pin: Size?) -> Bool fails WiringError {
  var chain = new_patch(pin), after = Node.output(0)
  for _ in 0..size {
    effect = chain.add(effects.gain(0))
    chain.set_level(effect, effects.unity)
    chain.connect(effect, after)
    after = effect
  }

  chain.connect(:input(0), after)

  var fan = new_patch(pin)
  for n in 0..size {
    effect = fan.add(effects.limiter(100, lookahead: 1 + n % 3))
    fan.set_ceiling(effect, 50)
    fan.connect(:input(0), effect)
    fan.connect(effect, :output(0))
  }

  var through_chain = [Sample(0); 4]
  through_chain[pin else 0] = 1
  chain.latency_at(:output(0)) == (pin else 0)
    and fan.latency_at(:output(0)) == 3
    and click(edit chain) == through_chain
    and click(edit fan) == [0, 0, 0, size]
}

fn new_patch(pin: Size?) -> Patch<Effect> fails WiringError {
  var patch = Patch<Effect>.new(Format { inputs: 1, outputs: 1, max_frames: 2 })
  if pin is some(frames) { patch.pin(:output(0), frames) }
  patch
}

// Plays two blocks, with a switch between them.
fn click(edit patch: Patch<Effect>) -> [Sample; 4] {
  var player = Player.new(edit patch), heard = [Sample(9); 4]
  player.render(2, [1, 0], edit heard[..2])
  _ = player.commit(edit patch)
  player.render(2, [0, 0], edit heard[2..])
  heard
}

// A dubbing session of 256 tracks on 16 buses, and the changes that its engineer makes.

import random
import rewire { Format, Node, Patch, Sample, WiringError }
import rewire/effects { Effect, unity }

pub const format = Format { inputs: 256, outputs: 8, max_frames: 64 }

const bus_count = 16

// `chain` begins with the track's input and ends with its fader, which feeds both of its buses.
data Track { chain: List<Node>, buses: [Size; 2] }

pub type Desk { tracks: List<Track>, buses: List<Node>, rng: random.Rng }

pub fn set_up() -> (Patch<Effect>, Desk) fails WiringError {
  var patch = Patch<Effect>.new(format), rng = random.new(1), tracks = List<Track>()
  buses = List.filled_by(bus_count, bus => patch.add(effects.limiter(1 << 22, 32 + 4 * bus)))
  for number, bus in buses { patch.connect(bus, :output(number % format.outputs)) }

  for number in 0..format.inputs {
    var chain: List<Node> = [:input(number)]
    for kind in 0..4 {
      chain.push(patch.add(made_up_effect(kind, edit rng)))
      patch.connect(chain[kind], chain[kind + 1])
    }

    first = number % bus_count
    track = Track { chain, buses: [first, (first + 1 + rng.below(bus_count - 1)) % bus_count] }
    for bus in track.buses { patch.connect(chain[4], buses[bus]) }
    tracks.push(track)
  }

  (patch, Desk { tracks, buses, rng })
}

// The limiters' ceilings are low enough that they're always at work.
fn made_up_effect(kind: Int, edit rng: random.Rng) -> Effect {
  match kind {
    0 => effects.low_pass(unity / 8 + rng.below(unity / 2))
    1 => effects.limiter(1 << 21, lookahead: 16 + rng.below(225))
    2 => effects.echo(480 + rng.below(4321), feedback: unity / 8 + rng.below(unity / 4))
    else => effects.gain(i32(unity / 4 + rng.below(unity)))
  }
}

// Inserts an effect, removes one, or moves a track to another bus.
pub fn Desk.make_a_change(edit self, edit patch: Patch<Effect>) fails WiringError {
  edit track = @tracks[@rng.below(@tracks.size)]
  fader_at = track.chain.size - 1
  match @rng.below(3) {
    0 => {
      side = @rng.below(2)
      var bus = @rng.below(bus_count)
      while track.buses.has(bus) { bus = (bus + 1) % bus_count }
      patch.disconnect(track.chain[fader_at], @buses[track.buses[side]])
      patch.connect(track.chain[fader_at], @buses[bus])
      track.buses[side] = bus
    }
    1 if fader_at > 1 => {
      at = 1 + @rng.below(fader_at - 1)
      patch.remove(track.chain.remove(at))
      patch.connect(track.chain[at - 1], track.chain[at])
    }
    else => {
      at = 1 + @rng.below(fader_at)
      effect = patch.add(made_up_effect(@rng.below(4), edit @rng))
      patch.disconnect(track.chain[at - 1], track.chain[at])
      patch.connect(track.chain[at - 1], effect)
      patch.connect(effect, track.chain[at])
      track.chain.insert(at, effect)
    }
  }
}

const block_size = format.inputs * format.max_frames

// Each block is cut from the same noise, at one of this many places.
const cuts = 251

// Returns 24-bit noise, for `block_of`.
pub fn made_up_sound() -> List<Sample> {
  var rng = random.new(2)
  List.filled_by(block_size + cuts * format.max_frames, _ => Sample(rng.below(1 << 24) - (1 << 23)))
}

pub fn block_of(sound: [Sample], number: Int) -> [Sample] {
  sound[number % cuts * format.max_frames..][..block_size]
}

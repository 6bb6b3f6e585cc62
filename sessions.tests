// Made-up tracks and editing sessions.

import random
import ./model { Edit, Model }
import ./patch { Patch }
import ./plan { Format }
import ./probe { Probe }
import ./tile { Sample }
import ./wiring { Node, WiringError }

pub const studio = Format { inputs: 2, outputs: 2, max_frames: 6 }

// Blocks come in every size, and some are empty.
pub fn frames_in(block: Int) -> Size { (block * 5 + 6) % (studio.max_frames + 1) }

// Loud enough that some mixes clip.
pub fn tracks(block: Int) -> List<Sample> {
  var rng = random.new(u64(block))
  List.filled_by(studio.inputs * frames_in(block), _ => Sample(rng.below(1 << 31) - (1 << 30)))
}

// Returns the edits that lead to each version. Some of them will be refused.
pub fn made_up_edits(
  seed: u64,
  versions: Size,
  is_noisy: Bool = true,
  has_restarts: Bool = false,
) -> List<List<Edit>> {
  var rng = random.new(seed), model = Model { format: studio }
  List.filled_by(versions, version => {
    var changes = List<Edit>()
    for _ in 0..if version == 0 { 30 } else { rng.below(12) } {
      is_restart = has_restarts and version > 0 and rng.below(4) == 0
      var next: List<Edit> = [
        if is_restart { Edit.restart } else { made_up_edit(edit rng, model, is_noisy) },
      ]

      // A third of the sessions leave the timing alone.
      if seed % 3 != 0 and rng.below(3) == 0 { next.push(made_up_timing(edit rng, model)) }
      for change in next { _ = model.apply(change) }
      changes.append(next)
    }

    changes
  })
}

pub fn made_up_timing(edit rng: random.Rng, model: Model) -> Edit {
  node = any_node(edit rng, model)
  match rng.below(10) {
    0 => :move(node, rng.below(3))
    1..=2 => :move(:output(rng.below(model.format.outputs + 1)), rng.below(3))
    3 => :unpin(node)
    4 if rng.choice(model.pins.keys()) is some(pinned) => :unpin(pinned)
    5..=7 => :pin(node, max(model.latency_at(node) + rng.below(4) - 1, 0))
    else => :pin(node, rng.below(16))
  }
}

pub fn made_up_edit(edit rng: random.Rng, model: Model, is_noisy: Bool) -> Edit {
  match rng.below(12) {
    0..=2 if model.probes.size < 7 => {
      latency = rng.choice([0, 0, 1, 2, 5, 13]) else panic("there are some")
      :add(Probe { ..Probe.clean(latency), is_noisy, says_it_is_heavy: model.added % 3 == 2 })
    }
    3 => :remove(any_node(edit rng, model))
    4 if rng.choice(model.wires) is some((from, to)) => :disconnect(from, to)
    5 => :disconnect(any_node(edit rng, model), any_node(edit rng, model))
    else => :connect(any_node(edit rng, model), any_node(edit rng, model))
  }
}

fn any_node(edit rng: random.Rng, model: Model) -> Node {
  match rng.below(16) {
    0..=2 => :input(rng.below(model.format.inputs))
    3..=5 => :output(rng.below(model.format.outputs))
    6..=14 if rng.choice(model.probes.keys()) is some(node) => node
    else => :processor(rng.below(model.added + 1))
  }
}

// Returns false if the patch refuses the edit.
pub fn apply(edit patch: Patch<Probe>, change: Edit) -> Bool {
  make(edit patch, change) catch _ { return false }
  true
}

pub fn make(edit patch: Patch<Probe>, change: Edit) fails WiringError {
  match change {
    :add(probe) => { _ = patch.add(probe) }
    :remove(node) => patch.remove(node)
    :connect(from, to) => patch.connect(from, to)
    :disconnect(from, to) => patch.disconnect(from, to)
    :move(output, group) => patch.move_to_group(output, group)
    :pin(node, frames) => patch.pin(node, frames)
    :unpin(node) => patch.unpin(node)
    :set_level(node, level) => patch.set_level(node, level)
    :set_ceiling(node, ceiling) => patch.set_ceiling(node, ceiling)
    :restart => panic("that takes an engine")
  }
}

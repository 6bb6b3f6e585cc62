import random
import ./model { Edit, Model }
import ./probe { Probe }
import ./sessions

// A refusal only names a pin if there's no other reason, and then gives the model's figures.
fn is_accepted(edit patch: Patch<Probe>, change: Edit, model: Model) -> Bool {
  sessions.make(edit patch, change) catch e {
    var forced = copy model
    expect forced.apply_despite_pins(change) == (e is :too_late(_, _, _))
    if e is :too_late(node, pin, frames) { expect forced.broken_pins().has((node, pin, frames)) }
    return false
  }

  true
}

test "after each edit, a patch says that every node is as late as the plain model does" (
  seed: u64,
) {
  format = Format { inputs: 2, outputs: 4, max_frames: 1 }
  var patch = Patch<Probe>.new(format), model = Model { format }, rng = random.new(seed)
  for _ in 0..100 {
    change = if rng.below(4) == 0 {
      sessions.made_up_timing(edit rng, model)
    } else {
      sessions.made_up_edit(edit rng, model, false)
    }

    expect is_accepted(edit patch, change, model) == model.apply(change)
    for node in model.nodes() { expect patch.latency_at(node) == model.latency_at(node) }
  }

  for node in [Node.input(2), :output(4), :processor(model.added)] {
    expect patch.latency_at(node) fails :no_such_node(_)
  }
}

// How late sound is in a wiring that's being edited. Nothing is kept from one question to the next,
// and each only looks at the nodes that its answer depends on.

part of wiring

// How late an output reaches the device, or sound enters any other node.
pub fn Wiring.latency_at(self, node: Node) -> Size fails WiringError {
  slot = @slot_of(node)
  @latest_arrival([slot] + @companions(slot))
}

// The other outputs of its group, if it's an output.
fn Wiring.companions(self, slot: Slot) -> List<Slot> {
  :output(channel) = @socket(slot).node else return []
  @outputs_in(@groups[channel]).filter(other => other != slot)
}

fn Wiring.outputs_in(self, group: Size) -> List<Slot> {
  var outputs = List<Slot>()
  for channel, own_group in @groups {
    if own_group == group { outputs.push(@slots[label_of(:output(channel))]) }
  }

  outputs
}

// How late sound enters the slowest of those nodes.
fn Wiring.latest_arrival(self, slots: [Slot]) -> Size {
  arrivals = @arrivals_up_to(slots)
  slots.map(slot => arrivals[slot]).max() else 0
}

fn Wiring.arrivals_up_to(self, slots: [Slot]) -> Map<Slot, Size> {
  var arrivals = Map<Slot, Size>()
  for slot in @explore(slots) { arrivals[slot] = @slowest_wire(slot, arrivals) }
  arrivals
}

fn Wiring.slowest_wire(self, slot: Slot, arrivals: Map<Slot, Size>) -> Size {
  var slowest: Size = 0
  for source in @socket(slot).sources {
    slowest = max(slowest, arrivals[source] + @socket(source).latency)
  }

  slowest
}

// Returns those slots and all that's upstream of them. Each comes after its sources.
fn Wiring.explore(self, starts: [Slot]) -> Set<Slot> {
  var done = Set<Slot>(), to_visit = copy starts
  while to_visit.last() is some(slot) {
    size = to_visit.size
    if not done.has(slot) {
      for next in @socket(slot).sources {
        if not done.has(next) { to_visit.push(next) }
      }
    }

    if to_visit.size == size {
      done.add(slot)
      _ = to_visit.pop()
    }
  }

  done
}

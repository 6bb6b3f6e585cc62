// How late sound is in a wiring that's being edited, and whether an edit would break a pin. Nothing
// is kept from one question to the next, and each only looks at the nodes that its answer depends
// on.

part of wiring

// How late an output reaches the device, or sound enters any other node.
pub fn Wiring.latency_at(self, node: Node) -> Size fails WiringError {
  slot = @slot_of(node)
  @latest_arrival([slot] + @companions(slot))
}

// Each of these three fails if its edit would make a pinned node later than its pin.
fn Wiring.check_wire(self, source: Slot, target: Slot) fails WiringError {
  if @pins.is_empty() { return }

  // Without this, building a long chain from its far end would search all of it for each wire.
  from = @socket(source)
  if from.sources.is_empty() and from.latency == 0 and not @pins.has(source) { return }

  deadline = @tightest_deadline([target]) else return
  deadline.check(@latest_arrival([source]) + from.latency)
}

fn Wiring.check_pin(self, slot: Slot, frames: Size) fails WiringError {
  socket = @socket(slot)
  companions = @companions(slot)
  unpinned = @slowest_wire(slot, @arrivals_up_to(socket.sources))
  Deadline.of_pin(socket.node, frames).check(max(unpinned, @latest_arrival(companions)))
  @check_group(companions, frames)
  if @tightest_deadline(socket.targets) is some(deadline) {
    deadline.check(frames + socket.latency)
  }
}

fn Wiring.check_move(self, slot: Slot, group: Size) fails WiringError {
  if @pins.is_empty() { return }

  outputs = [slot] + @outputs_in(group)
  @check_group(outputs, @latest_arrival(outputs))
}

// Fails if one of those outputs is pinned, and can't wait that long.
fn Wiring.check_group(self, outputs: [Slot], frames: Size) fails WiringError {
  for slot in outputs {
    if @pin_as_deadline(slot) is some(deadline) { deadline.check(frames) }
  }
}

// The other outputs of its group, if it's an output.
fn Wiring.companions(self, slot: Slot) -> List<Slot> {
  :output(channel) = @socket(slot).node else return []
  @outputs_in(@groups[channel]).filter(other => other != slot)
}

fn Wiring.outputs_in(self, group: Size) -> List<Slot> {
  var outputs = List<Slot>()
  for channel, own_group in @groups {
    if own_group == group { outputs.push(@slots[label_of(:output(channel))]) }
  }

  outputs
}

// How late sound enters the slowest of those nodes.
fn Wiring.latest_arrival(self, slots: [Slot]) -> Size {
  arrivals = @arrivals_up_to(slots)
  slots.map(slot => arrivals[slot]).max() else 0
}

fn Wiring.arrivals_up_to(self, slots: [Slot]) -> Map<Slot, Size> {
  var arrivals = Map<Slot, Size>()
  for slot in @explore(slots, :upstream) {
    arrivals[slot] = @pins.get(slot) else @slowest_wire(slot, arrivals)
  }

  arrivals
}

fn Wiring.slowest_wire(self, slot: Slot, arrivals: Map<Slot, Size>) -> Size {
  var slowest: Size = 0
  for source in @socket(slot).sources {
    slowest = max(slowest, arrivals[source] + @socket(source).latency)
  }

  slowest
}

// The latest that sound may arrive somewhere, and the pinned node that it would otherwise hold up.
data Deadline { frames: Int, node: Node, pin: Size }

fn Deadline.of_pin(node: Node, pin: Size) -> Deadline { Deadline { frames: pin, node, pin } }

fn Deadline.check(self, arrival: Size) fails WiringError {
  if arrival > @frames { fail :too_late(@node, @pin, @pin + arrival - @frames) }
}

fn Wiring.pin_as_deadline(self, slot: Slot) -> Deadline? {
  Deadline.of_pin(@socket(slot).node, try @pins.get(slot))
}

// Returns none if sound could enter all of those nodes at any time.
fn Wiring.tightest_deadline(self, slots: [Slot]) -> Deadline? {
  of_groups = @group_deadlines()
  var deadlines = Map<Slot, Deadline?>()
  for slot in @explore(slots, :downstream) {
    deadlines[slot] = @deadline_of(slot, deadlines, of_groups)
  }

  tightest(slots, deadlines)
}

fn Wiring.deadline_of(
  self,
  slot: Slot,
  known: Map<Slot, Deadline?>,
  of_groups: Map<Size, Deadline>,
) -> Deadline? {
  if @pin_as_deadline(slot) is some(own) { return own }

  socket = @socket(slot)
  if socket.node is :output(channel) { return of_groups.get(@groups[channel]) }

  next = try tightest(socket.targets, known)
  Deadline { ..next, frames: next.frames - socket.latency }
}

fn tightest(slots: [Slot], deadlines: Map<Slot, Deadline?>) -> Deadline? {
  slots.filter_map(slot => deadlines[slot]).min_by(deadline => deadline.frames)
}

// All the pins in a group are the same, so any one stands for them.
fn Wiring.group_deadlines(self) -> Map<Size, Deadline> {
  var deadlines = Map<Size, Deadline>()
  for channel, group in @groups {
    if @pin_as_deadline(@slots[label_of(:output(channel))]) is some(own) { deadlines[group] = own }
  }

  deadlines
}

type Direction = upstream | downstream

// Returns those slots and all that's beyond them, as far as the first pin on each path. Each comes
// after the ones that are beyond it.
fn Wiring.explore(self, starts: [Slot], direction: Direction) -> Set<Slot> {
  var done = Set<Slot>(), to_visit = copy starts
  while to_visit.last() is some(slot) {
    size = to_visit.size
    if not done.has(slot) and not @pins.has(slot) {
      socket = @socket(slot)
      beyond: [Slot] = if direction is :upstream { socket.sources } else { socket.targets }
      for next in beyond {
        if not done.has(next) { to_visit.push(next) }
      }
    }

    if to_visit.size == size {
      done.add(slot)
      _ = to_visit.pop()
    }
  }

  done
}

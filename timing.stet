// How late sound is in a wiring that's being edited, and whether an edit would break a pin. Nothing
// is kept from one question to the next, and each only looks at the nodes that its answer depends
// on.

part of wiring

// How late an output reaches the device, or sound enters any other node.
pub fn Wiring.latency_at(self, node: Node) -> Size fails WiringError {
  claim succeeds == @has(node)
  claim if succeeds { @is_late_by(node, result) }

  slot = @slot_of(node)
  @latest_arrival([slot] + @companions(slot))
}

// Each of these three fails if its edit would make a pinned node later than its pin.
fn Wiring.check_wire(self, source: Slot, target: Slot) fails WiringError {
  proved require target < @sockets.size

  claim succeeds == @can_wait([target], @departure(source))

  proof {
    arrival_is_slowest_wire(self, source)
    free_to_wait(self, [target], @departure(source))
  }

  if @pins.is_empty() { return }

  // Without this, building a long chain from its far end would search all of it for each wire.
  from = @socket(source)
  if from.sources.is_empty() and from.latency == 0 and not @pins.has(source) { return }

  deadline = @tightest_deadline([target]) else return
  deadline.check(@latest_arrival([source]) + from.latency)
}

fn Wiring.check_pin(self, slot: Slot, frames: Size) fails WiringError {
  claim succeeds == @has_time_for_pin(slot, frames)

  socket = @socket(slot)
  companions = @companions(slot)
  proof pin_fits_if_neighbors_allow(self, slot, frames)
  unpinned = @slowest_wire(slot, @arrivals_up_to(socket.sources))
  Deadline.of_pin(socket.node, frames).check(max(unpinned, @latest_arrival(companions)))
  @check_group(companions, frames)
  if @tightest_deadline(socket.targets) is some(deadline) {
    deadline.check(frames + socket.latency)
  }
}

fn Wiring.check_move(self, slot: Slot, group: Size) fails WiringError {
  proved require node_in(@sockets, slot) is some(:output(_))

  claim if group_in(@sockets, @groups, slot) is not none {
    succeeds == @has_time_for_move(slot, group)
  }

  proof move_fits_if_group_allows(self, slot, group)
  if @pins.is_empty() { return }

  outputs = [slot] + @outputs_in(group)
  @check_group(outputs, @latest_arrival(outputs))
}

// Fails if one of those outputs is pinned, and can't wait that long.
fn Wiring.check_group(self, outputs: [Slot], frames: Size) fails WiringError {
  claim succeeds == every slot in outputs {
    if @pins.get(slot) is some(pin) { frames <= pin }
  }

  for slot in outputs {
    if @pin_as_deadline(slot) is some(deadline) { deadline.check(frames) }
  }
}

// The other outputs of its group, if it's an output.
fn Wiring.companions(self, slot: Slot) -> List<Slot> {
  claim every other: Slot {
    result.has(other) == (other != slot and @waits_for(slot, other))
  }

  :output(channel) = @socket(slot).node else return []
  @outputs_in(@groups[channel]).filter(other => other != slot)
}

fn Wiring.outputs_in(self, group: Size) -> List<Slot> {
  claim every slot: Slot {
    result.has(slot) == (group_in(@sockets, @groups, slot) == group)
  }

  var outputs = List<Slot>()
  for channel, own_group in @groups {
    invariant every slot: Slot {
      outputs.has(slot)
        == (node_in(@sockets, slot) is some(:output(done))
          and done < channel
          and @groups[done] == group)
    }

    if own_group == group { outputs.push(@slots[label_of(:output(channel))]) }
  }

  outputs
}

// How late sound enters the slowest of those nodes.
fn Wiring.latest_arrival(self, slots: [Slot]) -> Size {
  claim every slot in slots { @arrival(slot) <= result }
  claim if slots.is_empty() {
    result == 0
  } else {
    any slot in slots { @arrival(slot) == result }
  }

  arrivals = @arrivals_up_to(slots)
  slots.map(slot => arrivals[slot]).max() else 0
}

fn Wiring.arrivals_up_to(self, slots: [Slot]) -> Map<Slot, Size> {
  claim every slot, arrival in result { arrival == @arrival(slot) }

  var arrivals = Map<Slot, Size>()
  for slot in @explore(slots, :upstream) {
    invariant every done, arrival in arrivals { arrival == @arrival(done) }

    proof arrival_is_slowest_wire(self, slot)
    arrivals[slot] = @pins.get(slot) else @slowest_wire(slot, arrivals)
  }

  arrivals
}

fn Wiring.slowest_wire(self, slot: Slot, arrivals: Map<Slot, Size>) -> Size {
  proved require every known, arrival in arrivals { arrival == @arrival(known) }

  claim @is_slowest_of(sources_of(@sockets, slot), result)

  var slowest: Size = 0
  for source in @socket(slot).sources {
    slowest = max(slowest, arrivals[source] + @socket(source).latency)
  }

  slowest
}

// The latest that sound may arrive somewhere, and the pinned node that it would otherwise hold up.
data Deadline { frames: Int, node: Node, pin: Size }

fn Deadline.of_pin(node: Node, pin: Size) -> Deadline { Deadline { frames: pin, node, pin } }

fn Deadline.check(self, arrival: Size) fails WiringError {
  if arrival > @frames { fail :too_late(@node, @pin, @pin + arrival - @frames) }
}

fn Wiring.pin_as_deadline(self, slot: Slot) -> Deadline? {
  Deadline.of_pin(@socket(slot).node, try @pins.get(slot))
}

// Returns none if sound could enter all of those nodes at any time.
fn Wiring.tightest_deadline(self, slots: [Slot]) -> Deadline? {
  claim every wait: Wait { @can_wait(slots, wait.frames) == allows(result, wait.frames) }

  of_groups = @group_deadlines()
  var deadlines = Map<Slot, Deadline?>()
  downstream = @explore(slots, :downstream)
  for slot in downstream {
    invariant every done, _ in deadlines { not _rest.has(done) }
    invariant @are_right(deadlines)

    deadlines[slot] = @deadline_of(slot, deadlines, of_groups)
  }

  proof deadlines_can_be_reached(self, deadlines, slots)
  tightest(slots, deadlines)
}

fn Wiring.deadline_of(
  self,
  slot: Slot,
  known: Map<Slot, Deadline?>,
  of_groups: Map<Size, Deadline>,
) -> Deadline? {
  proved require @are_right(known) and @are_group_deadlines(of_groups, @groups.size)

  claim @is_binding(slot, result) and @is_early_enough(slot, result, known)

  if @pin_as_deadline(slot) is some(own) { return own }

  socket = @socket(slot)
  if socket.node is :output(channel) { return of_groups.get(@groups[channel]) }

  next = try tightest(socket.targets, known)
  Deadline { ..next, frames: next.frames - socket.latency }
}

fn tightest(slots: [Slot], deadlines: Map<Slot, Deadline?>) -> Deadline? {
  claim every slot in slots {
    deadlines.get(slot) is some(other) and is_ahead_of(result, other, 0)
  }

  claim result is none or any slot in slots { deadlines.get(slot) == some(result) }

  slots.filter_map(slot => deadlines[slot]).min_by(deadline => deadline.frames)
}

// All the pins in a group are the same, so any one stands for them.
fn Wiring.group_deadlines(self) -> Map<Size, Deadline> {
  claim @are_group_deadlines(result, @groups.size)

  proof pins_of_a_group_agree(self)
  var deadlines = Map<Size, Deadline>()
  for channel, group in @groups {
    invariant @are_group_deadlines(deadlines, channel)

    if @pin_as_deadline(@slots[label_of(:output(channel))]) is some(own) { deadlines[group] = own }
  }

  deadlines
}

type Direction = upstream | downstream

// Returns those slots and all that's beyond them, as far as the first pin on each path. Each comes
// after the ones that are beyond it.
fn Wiring.explore(self, starts: [Slot], direction: Direction) -> Set<Slot> {
  var done = Set<Slot>(), to_visit = copy starts
  while to_visit.last() is some(slot) {
    size = to_visit.size
    if not done.has(slot) and not @pins.has(slot) {
      socket = @socket(slot)
      beyond: [Slot] = if direction is :upstream { socket.sources } else { socket.targets }
      for next in beyond {
        if not done.has(next) { to_visit.push(next) }
      }
    }

    if to_visit.size == size {
      done.add(slot)
      _ = to_visit.pop()
    }
  }

  done
}

// Which nodes there are, and which feed which. Every edit keeps it free of loops and within its
// pins, so any wiring can be compiled.

part timing, specs/wiring, specs/timetables, proofs/timing

import ./knobs { Knob }
import ./modes { Profile }
import ./tile { Sample }

// One end of a wire. Inputs and outputs are the device's channels, counted from 0. A processor gets
// its number when it's added, and the number is never used again.
pub type Node = input(Size) | output(Size) | processor(Size)

// The latest that a node can be pinned, in frames.
pub const max_pin = 48_000

// Why an edit was refused. A refused edit changes nothing.
pub type WiringError =
  | no_such_node(Node)
  | not_a_processor(Node)
  | backward(Node, Node)
  | feedback(Node, Node)
  | already_connected(Node, Node)
  | not_connected(Node, Node)
  | not_an_output(Node)
  | not_pinnable(Node)
  | pin_too_long(Size)
  // A pinned node, its pin, and how late the edit would have made it.
  | too_late(Node, Size, Size)
  | not_a_gain(Node)
  | not_a_limiter(Node)
  | negative_ceiling(Sample)

pub WiringError is Shown {
  fn text(self) -> Text {
    match self {
      :no_such_node(node) => "{node} isn't in the patch"
      :not_a_processor(node) => "{node} is a channel of the device, so it can't be removed"
      :backward(from, to) => "a wire from {from} to {to} would leave an output or enter an input"
      :feedback(from, to) => "a wire from {from} to {to} would close a loop"
      :already_connected(from, to) => "{from} already feeds {to}"
      :not_connected(from, to) => "{from} doesn't feed {to}"
      :not_an_output(node) => "{node} isn't an output, so it can't be in a group"
      :not_pinnable(node) => "{node} is an input, so it can't have a pin"
      :pin_too_long(frames) => "a pin of {frames} frames is over the limit of {max_pin}"
      :too_late(node, pin, frames) => "{node} is pinned at {pin}, and would be {frames} late"
      :not_a_gain(node) => "{node} isn't a stock gain, so it has no level to set"
      :not_a_limiter(node) => "{node} isn't a stock limiter, so it has no ceiling to set"
      :negative_ceiling(ceiling) => "a ceiling of {ceiling} is below 0"
    }
  }
}

// A node as one number, which is quicker to compare and to hash.
pub type Label = distinct Int

pub fn label_of(node: Node) -> Label {
  Label(match node {
    :input(channel) => 3 * channel
    :output(channel) => 3 * channel + 1
    :processor(number) => 3 * number + 2
  })
}

// Where a node is among the sockets. It stays there until it's removed.
pub type Slot = Size

pub data Socket {
  node: Node,
  latency: Size = 0,
  // This only matters for a processor.
  profile: Profile = Profile {},
  sources: List<Slot> = [],
  targets: List<Slot> = [],
}

// Where a wire is listed by the sockets at its ends, so that it can be cut with no search.
data Listing { among_targets: Size, among_sources: Size }

pub type Wiring {
  // The inputs come first, in order.
  pub readonly sockets: List<Socket?> = [],
  free_slots: List<Slot> = [],
  slots: Map<Label, Slot> = Map(),
  wires: Map<(Slot, Slot), Listing> = Map(),
  pub readonly processors_added: Size = 0,
  // How late sound has to enter each pinned node.
  pub readonly pins: Map<Slot, Size> = Map(),
  // The group of each output channel.
  pub readonly groups: List<Size>,
  pub readonly heights: ProofOnly<List<Height>> = proof_only([]),
}
  // A wire is listed once at each of its ends, just where `wires` says.
  claim every wire, listing in @wires {
    targets_of(@sockets, wire.0).get(listing.among_targets) == wire.1
      and sources_of(@sockets, wire.1).get(listing.among_sources) == wire.0
  }
  claim every slot in 0..@sockets.size {
    every at, target in targets_of(@sockets, slot) {
      @wires.get((slot, target)) is some(listing) and listing.among_targets == at
    }
  }
  claim every slot in 0..@sockets.size {
    every at, source in sources_of(@sockets, slot) {
      @wires.get((source, slot)) is some(listing) and listing.among_sources == at
    }
  }
  // Every wire leads uphill, so there are no loops.
  claim @heights.size == @sockets.size and every height in @heights { height.value >= 0 }
  claim every wire, _ in @wires {
    height_of(@heights, wire.0) < height_of(@heights, wire.1)
      and node_in(@sockets, wire.0) is not some(:output(_))
      and node_in(@sockets, wire.1) is not some(:input(_))
  }
  // Each node has one slot.
  claim every label, slot in @slots {
    node_in(@sockets, slot) is some(node) and label_of(node) == label
  }
  claim every slot in 0..@sockets.size {
    if node_in(@sockets, slot) is some(node) {
      @slots.get(label_of(node)) == slot and not (node is :processor(n) and n >= @processors_added)
    }
  }
  claim every at, slot in @free_slots {
    slot < @sockets.size
      and @sockets[slot] is none
      and every earlier in 0..at { @free_slots[earlier] != slot }
  }
  claim every slot in 0..@sockets.size {
    if node_in(@sockets, slot) is some(:output(_)) { latency_in(@sockets, slot) == 0 }
  }
  claim every slot, _ in @pins { node_in(@sockets, slot) is not none }
  // There's a way to delay the wires that keeps every pin.
  claim can_keep_pins(@sockets, @wires, @pins, @groups)
  claim every pub method except [pin, unpin, remove] { identical(@pins, old @pins) }
  claim every pub method except [move_to_group] { @groups == old @groups }

pub fn Wiring.new(inputs: Size, outputs: Size) -> Wiring {
  claim every number: Size { not result.has(:processor(number)) }

  var wiring = Wiring { groups: List.filled(outputs, 0) }
  for channel in 0..inputs {
    invariant every node: Node {
      if wiring.has(node) { node is :input(n) and n < channel }
    }

    wiring.plug_in(:input(channel))
  }

  for channel in 0..outputs {
    invariant every node: Node {
      if wiring.has(node) { node is :input(_) or (node is :output(n) and n < channel) }
    }

    wiring.plug_in(:output(channel))
  }

  wiring
}

pub fn Wiring.add(edit self, latency: Size, profile: Profile = Profile {}) -> Node {
  claim result == :processor(old @processors_added)
    and @processors_added == old @processors_added + 1
  claim every node: Node { @has(node) == (node == result or (old self).has(node)) }
  claim @latency_of(result) == latency and @has_wires_without(old self, result)
  claim @knob_of(result) == profile.knob

  node = Node.processor(@processors_added)
  @processors_added += 1
  @plug_in(node, latency, profile)
  node
}

// Makes sure that no new processor gets a number below that one.
pub fn Wiring.skip_to(edit self, number: Size) {
  claim identical(self, Wiring { ..old self, processors_added: max(old @processors_added, number) })

  @processors_added = max(@processors_added, number)
}

// Removes a processor, its pin, and the wires to and from it.
pub fn Wiring.remove(edit self, node: Node) fails WiringError {
  claim if fails { identical(self, old self) }
  claim @processors_added == old @processors_added
  claim succeeds == (node is :processor(_) and (old self).has(node))
  claim if succeeds { @has_wires_without(old self, node) }
  claim if succeeds { @has_pins_of(old self, node, none) }
  claim if succeeds {
    every other: Node { @has(other) == (other != node and (old self).has(other)) }
  }

  slot = @slot_of(node)
  if node is not :processor(_) { fail :not_a_processor(node) }

  spec before = self
  sources = copy @socket(slot).sources
  for at, source in sources {
    invariant @has_nodes_of(before)
    invariant every other: Slot {
      if @wires.has((other, slot)) {
        any k in at..sources.size { sources[k] == other }
      }
    }

    invariant identical(@slots, before.slots) and every wire: (Slot, Slot) {
      wire.0 == slot or wire.1 == slot or @wires.has(wire) == before.wires.has(wire)
    }

    @cut(source, slot)
  }

  targets = copy @socket(slot).targets
  for at, target in targets {
    invariant @has_nodes_of(before) and every other: Slot { not @wires.has((other, slot)) }
    invariant every other: Slot {
      if @wires.has((slot, other)) {
        any k in at..targets.size { targets[k] == other }
      }
    }

    invariant identical(@slots, before.slots) and every wire: (Slot, Slot) {
      wire.0 == slot or wire.1 == slot or @wires.has(wire) == before.wires.has(wire)
    }

    @cut(slot, target)
  }

  @sockets[slot] = none
  @pins.swap_remove(slot)
  @slots.swap_remove(label_of(node))
  @free_slots.push(slot)
}

pub fn Wiring.connect(edit self, from: Node, to: Node) fails WiringError {
  claim if fails { identical(self, old self) }
  claim @has_nodes_of(old self)
  claim succeeds == (old self).can_join(from, to)
  claim if succeeds { @differs_by_one_wire(old self, from, to) }

  (source, target) = (@slot_of(from), @slot_of(to))
  if @wires.has((source, target)) { fail :already_connected(from, to) }
  if from is :output(_) or to is :input(_) { fail :backward(from, to) }
  beyond = @all_beyond(target, source) else fail :feedback(from, to)
  proof wire_fits_if_target_can_wait(self, source, target, beyond)
  @check_wire(source, target)

  // Without this step, the search for the claim about success is slow and unsteady.
  prove not @leads(target, source) and @can_join(from, to)

  @wires[(source, target)] = Listing {
    among_targets: @socket(source).targets.size,
    among_sources: @socket(target).sources.size,
  }

  socket_in(edit @sockets, source).targets.push(target)
  socket_in(edit @sockets, target).sources.push(source)
  @heights = proof_only(raised(@heights, beyond, height_of(@heights, source) + 1))
}

pub fn Wiring.disconnect(edit self, from: Node, to: Node) fails WiringError {
  claim if fails { identical(self, old self) }
  claim @has_nodes_of(old self)
  claim succeeds == (old self).joins(from, to)
  claim if succeeds { (old self).differs_by_one_wire(self, from, to) }

  (source, target) = (@slot_of(from), @slot_of(to))
  if not @wires.has((source, target)) { fail :not_connected(from, to) }

  @cut(source, target)
}

pub fn Wiring.move_to_group(edit self, output: Node, group: Size) fails WiringError {
  claim if fails { identical(self, old self) }
  claim succeeds == (old self).can_move(output, group)
  claim if succeeds { @is_after_move(old self, output, group) }

  slot = @slot_of(output)
  :output(channel) = output else fail :not_an_output(output)
  @check_move(slot, group)

  @groups[channel] = group
}

pub fn Wiring.pin(edit self, node: Node, frames: Size) fails WiringError {
  claim if fails { identical(self, old self) }
  claim succeeds == (old self).can_pin(node, frames)
  claim @has_graph_of(old self)
  claim if succeeds { @has_pins_of(old self, node, frames) }

  slot = @slot_of(node)
  if node is :input(_) { fail :not_pinnable(node) }
  if frames > max_pin { fail :pin_too_long(frames) }
  @check_pin(slot, frames)

  @pins[slot] = frames
}

pub fn Wiring.unpin(edit self, node: Node) fails WiringError {
  claim if fails { identical(self, old self) }
  claim succeeds == ((old self).has(node) and node is not :input(_))
  claim @has_graph_of(old self)
  claim if succeeds { @has_pins_of(old self, node, none) }

  slot = @slot_of(node)
  if node is :input(_) { fail :not_pinnable(node) }

  @pins.swap_remove(slot)
}

pub fn Wiring.knob_at(self, node: Node) -> Knob? fails WiringError {
  @socket(@slot_of(node)).profile.knob
}

pub fn Wiring.profile_of(self, processor: Size) -> Profile {
  @socket(@slots[label_of(:processor(processor))]).profile
}

pub inline fn Wiring.socket(self, slot: Slot) -> read Socket { socket_in(@sockets, slot) }

inline fn socket_in(sockets: [Socket?], slot: Slot) -> edit Socket {
  sockets[slot] else panic("a wire's ends are in the wiring")
}

fn Wiring.slot_of(self, node: Node) -> Slot fails WiringError {
  claim if succeeds { node_in(@sockets, result) == node }

  @slots.get(label_of(node)) else fail :no_such_node(node)
}

fn Wiring.plug_in(edit self, node: Node, latency: Size = 0, profile: Profile = Profile {}) {
  proved require not @has(node) and not (node is :processor(n) and n >= @processors_added)
  proved require node is :processor(_) or (latency == 0 and @pins.is_empty())

  claim @processors_added == old @processors_added
  claim every other: Node { @has(other) == (other == node or (old self).has(other)) }

  socket = Socket { node, latency, profile }
  slot = @free_slots.pop() else @sockets.size
  @slots[label_of(node)] = slot
  if slot == @sockets.size {
    @sockets.push(socket)
    @heights = proof_only(@heights + [Height { value: 0 }])
  } else {
    @sockets[slot] = socket
  }

  prove node_in(@sockets, slot) == node
}

fn Wiring.cut(edit self, source: Slot, target: Slot) {
  claim @has_nodes_of(old self) and identical(@slots, old @slots)
  claim every wire: (Slot, Slot) {
    @wires.has(wire) == (wire != (source, target) and (old @wires).has(wire))
  }

  Listing { among_targets, among_sources } =
    @wires.swap_remove((source, target)) else panic("the wire is there")

  edit targets = socket_in(edit @sockets, source).targets
  _ = targets.swap_remove(among_targets)
  if targets.get(among_targets) is some(moved) {
    @wires[(source, moved)].among_targets = among_targets
  }

  edit sources = socket_in(edit @sockets, target).sources
  _ = sources.swap_remove(among_sources)
  if sources.get(among_sources) is some(moved) {
    @wires[(moved, target)].among_sources = among_sources
  }
}

// Returns none if `start` leads to `goal`. Otherwise it returns the evidence that it doesn't, which
// marks some slots that no wire leads out of.
fn Wiring.all_beyond(self, start: Slot, goal: Slot) -> ProofOnly<List<Bool>>? {
  require start < @sockets.size

  claim if result is some(beyond) {
    @are_parted_by(beyond, start, goal)
  } else {
    @leads(start, goal)
  }

  // Without this, building a long chain from its far end would search all of it for each wire.
  if @socket(goal).sources.is_empty() and start != goal {
    return proof_only(range_list(0, @sockets.size).map(slot => slot != goal))
  }

  var seen = Set.of([start]), to_visit: List<Slot> = [start]
  while to_visit.pop() is some(slot) {
    invariant seen.has(start) and every next in to_visit { @leads(start, next) }
    invariant every done in seen {
      to_visit.has(done)
        or (done != goal and every next in targets_of(@sockets, done) { seen.has(next) })
    }

    if slot == goal { return none }
    for at, target in @socket(slot).targets {
      invariant every next in to_visit { @leads(start, next) }
      invariant seen.has(start) and every k in 0..at { seen.has(targets_of(@sockets, slot)[k]) }
      invariant every done in seen {
        done == slot
          or to_visit.has(done)
          or (done != goal and every next in targets_of(@sockets, done) { seen.has(next) })
      }

      if seen.add(target) { to_visit.push(target) }
    }
  }

  proof_only(range_list(0, @sockets.size).map(slot => seen.has(slot)))
}

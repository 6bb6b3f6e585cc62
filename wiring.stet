// Which nodes there are, and which feed which. Every edit keeps it free of loops, so any wiring can
// be compiled.

// One end of a wire. Inputs and outputs are the device's channels, counted from 0. A processor gets
// its number when it's added, and the number is never used again.
pub type Node = input(Size) | output(Size) | processor(Size)

// Why an edit was refused. A refused edit changes nothing.
pub type WiringError =
  | no_such_node(Node)
  | not_a_processor(Node)
  | backward(Node, Node)
  | feedback(Node, Node)
  | already_connected(Node, Node)
  | not_connected(Node, Node)

pub WiringError is Shown {
  fn text(self) -> Text {
    match self {
      :no_such_node(node) => "{node} isn't in the patch"
      :not_a_processor(node) => "{node} is a channel of the device, so it can't be removed"
      :backward(from, to) => "a wire from {from} to {to} would leave an output or enter an input"
      :feedback(from, to) => "a wire from {from} to {to} would close a loop"
      :already_connected(from, to) => "{from} already feeds {to}"
      :not_connected(from, to) => "{from} doesn't feed {to}"
    }
  }
}

// A node as one number, which is quicker to compare and to hash.
pub type Label = distinct Int

pub fn label_of(node: Node) -> Label {
  Label(match node {
    :input(channel) => 3 * channel
    :output(channel) => 3 * channel + 1
    :processor(number) => 3 * number + 2
  })
}

// Where a node is among the sockets. It stays there until it's removed.
pub type Slot = Size

pub data Socket {
  node: Node,
  latency: Size = 0,
  is_stock: Bool = true,
  sources: List<Slot> = [],
  targets: List<Slot> = [],
}

// Where a wire is listed by the sockets at its ends, so that it can be cut with no search.
data Listing { among_targets: Size, among_sources: Size }

pub type Wiring {
  // The inputs come first, in order.
  pub readonly sockets: List<Socket?> = [],
  free_slots: List<Slot> = [],
  slots: Map<Label, Slot> = Map(),
  wires: Map<(Slot, Slot), Listing> = Map(),
  processors_added: Size = 0,
}

pub fn Wiring.new(inputs: Size, outputs: Size) -> Wiring {
  var wiring = Wiring {}
  for channel in 0..inputs { wiring.plug_in(Socket { node: :input(channel) }) }
  for channel in 0..outputs { wiring.plug_in(Socket { node: :output(channel) }) }
  wiring
}

pub fn Wiring.add(edit self, latency: Size, is_stock: Bool = false) -> Node {
  node = Node.processor(@processors_added)
  @processors_added += 1
  @plug_in(Socket { node, latency, is_stock })
  node
}

// Removes a processor, and the wires to and from it.
pub fn Wiring.remove(edit self, node: Node) fails WiringError {
  claim if fails { identical(self, old self) }

  slot = @slot_of(node)
  if node is not :processor(_) { fail :not_a_processor(node) }

  for source in copy @socket(slot).sources { @cut(source, slot) }
  for target in copy @socket(slot).targets { @cut(slot, target) }
  @sockets[slot] = none
  @slots.swap_remove(label_of(node))
  @free_slots.push(slot)
}

pub fn Wiring.connect(edit self, from: Node, to: Node) fails WiringError {
  claim if fails { identical(self, old self) }

  (source, target) = (@slot_of(from), @slot_of(to))
  if @wires.has((source, target)) { fail :already_connected(from, to) }
  if from is :output(_) or to is :input(_) { fail :backward(from, to) }
  if @leads_to(target, source) { fail :feedback(from, to) }

  @wires[(source, target)] = Listing {
    among_targets: @socket(source).targets.size,
    among_sources: @socket(target).sources.size,
  }

  @socket(source).targets.push(target)
  @socket(target).sources.push(source)
}

pub fn Wiring.disconnect(edit self, from: Node, to: Node) fails WiringError {
  claim if fails { identical(self, old self) }

  (source, target) = (@slot_of(from), @slot_of(to))
  if not @wires.has((source, target)) { fail :not_connected(from, to) }

  @cut(source, target)
}

pub inline fn Wiring.socket(self, slot: Slot) -> edit Socket {
  @sockets[slot] else panic("a wire's ends are in the wiring")
}

fn Wiring.slot_of(self, node: Node) -> Slot fails WiringError {
  @slots.get(label_of(node)) else fail :no_such_node(node)
}

fn Wiring.plug_in(edit self, take socket: Socket) {
  slot = @free_slots.pop() else @sockets.size
  @slots[label_of(socket.node)] = slot
  if slot == @sockets.size { @sockets.push(socket) } else { @sockets[slot] = socket }
}

fn Wiring.cut(edit self, source: Slot, target: Slot) {
  Listing { among_targets, among_sources } =
    @wires.swap_remove((source, target)) else panic("the wire is there")

  _ = @socket(source).targets.swap_remove(among_targets)
  if @socket(source).targets.get(among_targets) is some(moved) {
    @wires[(source, moved)].among_targets = among_targets
  }

  _ = @socket(target).sources.swap_remove(among_sources)
  if @socket(target).sources.get(among_sources) is some(moved) {
    @wires[(moved, target)].among_sources = among_sources
  }
}

fn Wiring.leads_to(self, start: Slot, goal: Slot) -> Bool {
  // Without this, building a long chain from its far end would search all of it for each wire.
  if @socket(goal).sources.is_empty() { return start == goal }

  var seen = Set.of([start]), to_visit: List<Slot> = [start]
  while to_visit.pop() is some(slot) {
    if slot == goal { return true }
    for target in @socket(slot).targets {
      if seen.add(target) { to_visit.push(target) }
    }
  }

  false
}

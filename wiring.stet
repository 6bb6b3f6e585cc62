// Which nodes there are, and which feed which. Every edit keeps it free of loops, so any wiring can
// be compiled.

// One end of a wire. Inputs and outputs are the device's channels, counted from 0. A processor gets
// its number when it's added, and the number is never used again.
pub type Node = input(Size) | output(Size) | processor(Size)

// Why an edit was refused. A refused edit changes nothing.
pub type WiringError =
  | no_such_node(Node)
  | not_a_processor(Node)
  | backward(Node, Node)
  | feedback(Node, Node)
  | already_connected(Node, Node)
  | not_connected(Node, Node)

pub WiringError is Shown {
  fn text(self) -> Text {
    match self {
      :no_such_node(node) => "{node} isn't in the patch"
      :not_a_processor(node) => "{node} is a channel of the device, so it can't be removed"
      :backward(from, to) => "a wire from {from} to {to} would leave an output or enter an input"
      :feedback(from, to) => "a wire from {from} to {to} would close a loop"
      :already_connected(from, to) => "{from} already feeds {to}"
      :not_connected(from, to) => "{from} doesn't feed {to}"
    }
  }
}

pub data Socket {
  node: Node,
  latency: Size = 0,
  is_stock: Bool = true,
  sources: Set<Node> = Set(),
  targets: Set<Node> = Set(),
}

pub type Wiring { pub readonly sockets: Map<Node, Socket>, processors_added: Size = 0 }

pub fn Wiring.new(inputs: Size, outputs: Size) -> Wiring {
  var sockets = Map<Node, Socket>()
  for channel in 0..inputs { sockets[:input(channel)] = Socket { node: :input(channel) } }
  for channel in 0..outputs {
    sockets[:output(channel)] = Socket { node: :output(channel) }
  }

  Wiring { sockets }
}

pub fn Wiring.add(edit self, latency: Size, is_stock: Bool = false) -> Node {
  node = Node.processor(@processors_added)
  @processors_added += 1
  @sockets[node] = Socket { node, latency, is_stock }
  node
}

// Removes a processor, and the wires to and from it.
pub fn Wiring.remove(edit self, node: Node) fails WiringError {
  claim if fails { identical(self, old self) }

  if not @sockets.has(node) { fail :no_such_node(node) }
  if node is not :processor(_) { fail :not_a_processor(node) }

  removed = @sockets.swap_remove(node) else panic("it was just found")
  for source in removed.sources { @socket(source).targets.swap_remove(node) }
  for target in removed.targets { @socket(target).sources.swap_remove(node) }
}

pub fn Wiring.connect(edit self, from: Node, to: Node) fails WiringError {
  claim if fails { identical(self, old self) }

  if @has_wire(from, to) { fail :already_connected(from, to) }
  if from is :output(_) or to is :input(_) { fail :backward(from, to) }
  if @leads_to(to, from) { fail :feedback(from, to) }

  @socket(from).targets.add(to)
  @socket(to).sources.add(from)
}

pub fn Wiring.disconnect(edit self, from: Node, to: Node) fails WiringError {
  claim if fails { identical(self, old self) }

  if not @has_wire(from, to) { fail :not_connected(from, to) }

  @socket(from).targets.swap_remove(to)
  @socket(to).sources.swap_remove(from)
}

pub fn Wiring.socket(self, node: Node) -> edit Socket {
  @sockets.get(node) else panic("a wire's ends are in the wiring")
}

pub fn Wiring.place_of(self, node: Node) -> Size {
  @sockets.position(node) else panic("a wire's ends are in the wiring")
}

pub fn Wiring.at(self, place: Size) -> read Socket { @sockets.value_at(place) }

fn Wiring.has_wire(self, from: Node, to: Node) -> Bool fails WiringError {
  source = @sockets.get(from) else fail :no_such_node(from)
  if not @sockets.has(to) { fail :no_such_node(to) }
  source.targets.has(to)
}

fn Wiring.leads_to(self, start: Node, goal: Node) -> Bool {
  // Without this, building a long chain from its far end would search all of it for each wire.
  if @socket(goal).sources.is_empty() { return start == goal }

  var seen = Set.of([start]), to_visit: List<Node> = [start]
  while to_visit.pop() is some(node) {
    if node == goal { return true }
    for target in @socket(node).targets {
      if seen.add(target) { to_visit.push(target) }
    }
  }

  false
}

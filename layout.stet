// Turns a wiring into strips, and the routes between them.
//
// A *strip* is a mix followed by a run of nodes that only feed each other. It's the unit of work:
// one thread runs all of it in one buffer, with no scheduling between its processors.

import graph
import ./alignment { Link }
import ./wiring { Node, Wiring }

// Identifies a route from one version to the next. An output's wire to the device has no `to`.
pub data Wire { from: Node, to: Node? }

// Where a route ends: at a strip and one of the inlets of its mix, or at a channel of the device.
pub type Destination = inlet(Size, Size) | device(Size)

pub data Route { wire: Wire, destination: Destination, delay: Size }
pub data StripLayout { nodes: List<Node> = [], inlet_count: Size = 0, routes: List<Route> = [] }

pub fn StripLayout.processors(self) -> List<Node> { @nodes.filter(node => node is :processor(_)) }

pub data Layout {
  strips: List<StripLayout> = [],
  // How many frames late the signal reaches the device, on every channel.
  latency: Size = 0,
}

pub fn lay_out(wiring: Wiring) -> Layout {
  order = signal_order(wiring)
  numbers = Map.of_pairs(List.filled_by(order.size, number => (order[number], Size(number))))

  // The device counts as one last mix, which all outputs feed. That keeps them in step.
  device = order.size
  var latencies = List<Size>(), links = List<Link>()
  for from, node in order {
    latencies.push(wiring.socket(node).latency)
    if node is :output(_) { links.push(Link { from, to: device }) }
    for target in wiring.socket(node).targets {
      links.push(Link { from, to: numbers.get(target) else panic("every node has a number") })
    }
  }

  latencies.push(0)
  timing = alignment.align(latencies, links)

  var strips = List<StripLayout>(), strip_of = List<Size>()
  for node in order {
    if only_partner(wiring, node) is some(source) {
      strip_of.push(strip_of[numbers.get(source) else panic("every node has a number")])
    } else {
      strip_of.push(strips.size)
      strips.push(StripLayout {})
    }

    strips[strip_of[strip_of.size - 1]].nodes.push(node)
  }

  for at, link in links {
    wire = Wire { from: order[link.from], to: order.get(link.to) }
    destination: Destination = if wire.from is :output(channel) {
      :device(channel)
    } else {
      // A link inside a strip is its target's only one. So it's the slowest, and has no delay.
      strip = strip_of[link.to]
      if strip == strip_of[link.from] { continue }
      strips[strip].inlet_count += 1
      :inlet(strip, strips[strip].inlet_count - 1)
    }

    strips[strip_of[link.from]].routes.push(Route { wire, destination, delay: timing.delays[at] })
  }

  Layout { strips, latency: timing.arrivals[device] }
}

// Returns all the nodes, each after those that feed it.
fn signal_order(wiring: Wiring) -> List<Node> {
  var needs = List<(Node, Node)>()
  for node, socket in wiring.sockets {
    for source in socket.sources { needs.push((node, source)) }
  }

  :sorted(order) =
    graph.dependency_order(wiring.sockets.keys(), needs) else panic("a wiring has no loops")
  order
}

// Returns the node's source, if it has just one, and that feeds nothing else.
fn only_partner(wiring: Wiring, node: Node) -> Node? {
  [source] = wiring.socket(node).sources.keys() else return none
  if wiring.socket(source).targets.size == 1 { source } else { none }
}

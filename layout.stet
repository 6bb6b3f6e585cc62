// Groups a wiring's strips into banks, and works out the wires between those.
//
// A *bank* is some strips of one rank. It's the unit of work: one thread runs all of it, with no
// scheduling between its processors. A bank's layout is in parts, so that a part which an edit
// leaves alone can be kept as it is.

import ./alignment { Link }
import ./history
import ./strips { Strip, Strips }
import ./tile { Chain, max_chains }
import ./wiring { Label, Wiring, label_of }

// An index in one of a bank's lists.
pub data Place { bank: Size, index: Size }

// The numbers of the first strip's processors, then the second's, and so on.
pub data RackLayout { is_stock: Bool, processors: List<Size> = [], ends: List<Size> = [] }

// An output's wire to the device counts as leading to that output.
pub data TapLayout { strip: Chain, to: Label, delay: Size }

// The taps are in order of the strips or channels that they lead to, which are the `targets`.
pub data SendLayout { taps: List<TapLayout> = [], targets: List<Size> = [], ends: List<Size> = [] }

// A strip's last node, and how much of its output has to be kept.
pub data Tail { node: Label, capacity: Size }

pub data OutletLayout { tails: List<Tail> = [], sends: List<SendLayout> = [] }

pub data Routes {
  // The input channel that each strip begins with, if these are inputs. They're in order.
  channels: List<Size> = [],
  // For each inlet, the send that fills it.
  sources: List<Place> = [],
  // For each send, the inlet that it fills, or none for the device.
  destinations: List<Place?> = [],
}

pub data BankLayout {
  rack: RackLayout,
  outlet: OutletLayout = OutletLayout {},
  routes: Routes = Routes {},
}

pub data Layout {
  banks: List<BankLayout> = [],
  // How many frames late the signal reaches the device, on every channel.
  latency: Size = 0,
}

pub fn lay_out(wiring: Wiring) -> Layout {
  all = strips.cut(wiring)
  links = links_between(wiring, all)
  var latencies = all.strips.map(strip => strip.latency)
  latencies.push(0)
  timing = alignment.align(latencies, links)

  var layout = Layout { latency: timing.arrivals[all.strips.size] }
  places = layout.add_banks(wiring, all)

  // The links are in order of where they're from, so each bank's are together.
  var wires = List<Wire>()
  for at, link in links {
    from = places[link.from]
    wires.push(wire(wiring, all, places, link, timing.delays[at]))
    if at + 1 == links.size or places[links[at + 1].from].bank != from.bank {
      layout.add_sends(from.bank, edit wires)
      wires.clear()
    }
  }

  layout
}

// The device counts as one last mix, which all outputs feed. That keeps them in step.
fn links_between(wiring: Wiring, all: Strips) -> List<Link> {
  var links = List<Link>()
  for from, strip in all.strips {
    tail = wiring.socket(strip.tail)
    if tail.node is :output(_) { links.push(Link { from, to: all.strips.size }) }
    for target in tail.targets { links.push(Link { from, to: all.strip_at[target] }) }
  }

  links
}

// Stock effects are light, and run best side by side. Other processors may be heavy, so they only
// share a bank when that leaves plenty for the threads to share.
fn bank_size(is_stock: Bool, strips_in_rank: Size) -> Size {
  if is_stock { max_chains } else { (strips_in_rank / 32).clamp(1, 8) }
}

// Returns where each strip went.
fn Layout.add_banks(edit self, wiring: Wiring, all: Strips) -> List<Place> {
  var places = List<Place>()
  for rank in all.strips.chunks_by(strip => strip.rank()) {
    for group in rank.chunks(bank_size(rank[0].is_stock, rank.size)) {
      var bank = BankLayout { rack: RackLayout { is_stock: rank[0].is_stock } }
      for index, strip in group {
        places.push(Place { bank: @banks.size, index })
        bank.rack.processors.extend(all.processors[strip.first..strip.end])
        bank.rack.ends.push(bank.rack.processors.size)
        if wiring.socket(strip.head).node is :input(channel) { bank.routes.channels.push(channel) }
        bank.outlet.tails.push(Tail {
          node: label_of(wiring.socket(strip.tail).node),
          capacity: history.capacity_for(0),
        })
      }

      @banks.push(bank)
    }
  }

  places
}

// `target` is a strip of `to_bank`, or with no bank, a channel of the device. `order` sorts by
// both.
data Wire { order: Size, to_bank: Size?, target: Size, tap: TapLayout }

fn wire(wiring: Wiring, all: Strips, places: [Place], link: Link, delay: Size) -> Wire {
  strip = Chain(places[link.from].index)
  from = wiring.socket(all.strips[link.from].tail).node
  if from is :output(channel) {
    tap = TapLayout { strip, to: label_of(from), delay }
    return Wire { order: link.to + channel, to_bank: none, target: channel, tap }
  }

  to = places[link.to]
  tap = TapLayout { strip, to: label_of(wiring.socket(all.strips[link.to].head).node), delay }
  Wire { order: link.to, to_bank: to.bank, target: to.index, tap }
}

// Gives a bank one send for each bank that its wires lead to.
fn Layout.add_sends(edit self, from: Size, edit wires: [Wire]) {
  wires.sort_by_int(each => each.order)
  for bundle in wires.chunks_by(each => each.to_bank) {
    var send = SendLayout { taps: bundle.map(each => each.tap) }
    for at, Wire { target, tap, .. } in bundle {
      edit tail = @banks[from].outlet.tails[tap.strip]
      tail.capacity = max(tail.capacity, history.capacity_for(tap.delay))
      if at + 1 == bundle.size or bundle[at + 1].target != target {
        send.targets.push(target)
        send.ends.push(at + 1)
      }
    }

    var destination: Place? = none
    if bundle[0].to_bank is some(to) {
      destination = Place { bank: to, index: @banks[to].routes.sources.size }
      @banks[to].routes.sources.push(Place { bank: from, index: @banks[from].outlet.sends.size })
    }

    @banks[from].routes.destinations.push(destination)
    @banks[from].outlet.sends.push(send)
  }
}

// How many strips need a buffer for a whole block. Stock effects only need a tile at a time, but
// the device's input may have to be copied for another thread.
pub fn BankLayout.buffered_strips(self) -> Size {
  if @rack.is_stock { @routes.channels.size } else { @rack.ends.size }
}

// Groups a wiring's strips into banks, and works out the wires between those.
//
// A *bank* is some strips of one rank. It's the unit of work: one thread runs all of it, with no
// scheduling between its processors. A bank's layout is in parts, so that a part which an edit
// leaves alone can be kept as it is.

part specs/layout, proofs/layout

import ./alignment { Link }
import ./modes { Mode }
import ./outlet { first_of }
import ./ring
import ./strips { Strip, Strips, has_no_repeats }
import ./tile { StripIndex, max_strips, tile_size }
import ./wiring {
  Label, Slot, Wiring, arrival_is_slowest_wire, arrivals_keep_pins, height_of, label_of, node_in,
  sources_of, targets_of,
}

// An index in one of a bank's lists.
pub data Place { bank: Size, index: Size }

pub data RackLayout {
  mode: Mode,
  // The numbers of the first strip's processors, then the second's, and so on.
  processors: List<Size> = [],
  // For each of those, whether a stock effect that it lends is run in its place.
  are_lent: List<Bool> = [],
  ends: List<Size> = [],
}

// An output's wire to the device counts as leading to that output.
pub data TapLayout { strip: StripIndex, to: Label, delay: Size }

// The taps are in order of the strips or channels that they lead to, which are the `targets`.
pub data SendLayout { taps: List<TapLayout> = [], targets: List<Size> = [], ends: List<Size> = [] }

// A strip's last node, and how much of its output has to be kept.
pub data Tail { node: Label, capacity: Size }

pub data OutletLayout { tails: List<Tail> = [], sends: List<SendLayout> = [] }

pub data Routes {
  // The input channel that each strip begins with, if these are inputs. They're in order.
  channels: List<Size> = [],
  // For each inlet, the send that fills it.
  sources: List<Place> = [],
  // For each send, the inlet that it fills, or none for the device.
  destinations: List<Place?> = [],
}

pub data BankLayout {
  rack: RackLayout,
  outlet: OutletLayout = OutletLayout {},
  routes: Routes = Routes {},
}

pub data Layout {
  banks: List<BankLayout> = [],
  // How many frames late the signal reaches the device on each channel, and the greatest of those.
  output_latencies: List<Size> = [],
  latency: Size = 0,
  // The strips that it was made from, where each of them went, and how late the signal enters each.
  // The groups' arrivals come after the strips'.
  strips: ProofOnly<Strips> = proof_only(Strips { strips: [], processors: [], strip_at: [] }),
  places: ProofOnly<List<Place>> = proof_only([]),
  arrivals: ProofOnly<List<Size>> = proof_only([]),
}

pub fn lay_out(wiring: Wiring) -> Layout {
  claim result.has_strips_of(wiring)

  // Each of the wiring's processors has one seat.
  claim result.seats_each_once()
  claim every number: Size { result.has(number) == wiring.has(:processor(number)) }

  // The taps are just the wires between the strips, and all that meet at a mix are in step.
  claim result.has_wires_of(wiring) and result.adds_no_latency(wiring)
  claim result.waits_for_pins(wiring) and result.reports_arrivals(wiring)
  claim result.has_sound_tails() and are_joined(result.banks)

  all = strips.cut(wiring)
  links = links_between(wiring, all)
  var latencies = all.strips.map(strip => strip.latency)
  latencies.grow_by(wiring.groups.size, 0)
  var floors: List<Size> = all.strips.map(strip => wiring.pins.get(strip.head) else 0)
  floors.grow_by(wiring.groups.size, 0)
  timing = alignment.align(latencies, floors, links)

  var banks = List<BankLayout>()
  places = add_banks(edit banks, wiring, all)
  spec unwired = banks
  spec var made = List<Wire>()

  // The links are in order of where they're from, so each bank's are together.
  var wires = List<Wire>()
  for at, link in links {
    spec sent = at - wires.size

    invariant have_same_strips(banks, unwired) and have_room(banks) and are_joined(banks)
    invariant made.size == at and sent >= 0 and wires == made[sent..]
    invariant every k in 0..at {
      made[k].tap.delay == timing.delays[k]
        and made[k].joins(wiring, all, places, links[k].from, links[k].to)
    }

    invariant every k in sent..at {
      at < links.size and places[links[k].from].bank == places[links[at].from].bank
    }

    invariant every number, bank in banks {
      every each: Wire {
        bank.has_wire(each) == any k in 0..sent {
          places[links[k].from].bank == number and made[k].matches(each)
        }
      }
    }

    from = places[link.from]
    wires.push(wire(wiring, all, places, link, timing.delays[at]))
    spec made = made + [wires[wires.size - 1]]
    if at + 1 == links.size or places[links[at + 1].from].bank != from.bank {
      add_sends(edit banks, from.bank, edit wires)
      wires.clear()
    }
  }

  prove every k in 0..links.size { banks[places[links[k].from].bank].has_wire(made[k]) }
  proof same_strips_have_same_tails(banks, unwired)
  output_latencies = wiring.groups.map(group => timing.arrivals[mix_of(wiring, all, group)])
  Layout {
    banks,
    latency: output_latencies.max() else 0,
    output_latencies,
    strips: proof_only(all),
    places: proof_only(places),
    arrivals: proof_only(timing.arrivals),
  }
}

// A version's timing is worked out by strips, and a patch's by nodes. They always agree.
pub proof fn plays_as_late_as_the_patch_says(layout: Layout, wiring: Wiring) {
  require layout.stands_for(wiring)

  claim every slot in 0..wiring.sockets.size {
    if node_in(wiring.sockets, slot) is not none {
      layout.arrival_at(wiring, slot) == wiring.arrival(slot)
    }
  } by {
    node_arrives_on_time(layout, wiring, slot)
  }

  claim every slot in 0..wiring.sockets.size {
    if node_in(wiring.sockets, slot) is some(:output(channel))
        and layout.output_latencies.get(channel) is some(latency) {
      wiring.is_slot_late_by(slot, latency) and latency == (wiring.pins.get(slot) else latency)
    }
  } by {
    output_arrives_on_time(layout, wiring, slot)
  }

  // A pinned node is exactly as late as its pin.
  claim every slot, pin in wiring.pins { layout.arrival_at(wiring, slot) == pin }

  arrivals_keep_pins(wiring)
}

// Each group counts as one last mix, which its outputs feed. That keeps them in step. These mixes
// are numbered after the strips, by their lowest channels.
fn mix_of(wiring: Wiring, all: Strips, group: Size) -> Size {
  all.strips.size + (wiring.groups.find(group) else panic("the group has an output"))
}

fn links_between(wiring: Wiring, all: Strips) -> List<Link> {
  proved require all.are_runs_of(wiring) and all.has_every_head(wiring)

  claim every link in result { feeds(wiring, all, link.from, link.to) }
  claim every from in 0..all.strips.size {
    every to in 0..all.strips.size + wiring.groups.size {
      if feeds(wiring, all, from, to) {
        any link in result { link.from == from and link.to == to }
      }
    }
  }

  var links = List<Link>()
  for from, strip in all.strips {
    invariant every link in links { feeds(wiring, all, link.from, link.to) }
    invariant every done in 0..from {
      every to in 0..all.strips.size + wiring.groups.size {
        if feeds(wiring, all, done, to) {
          any link in links { link.from == done and link.to == to }
        }
      }
    }

    tail = wiring.socket(strip.tail)
    if tail.node is :output(channel) {
      links.push(Link { from, to: mix_of(wiring, all, wiring.groups[channel]) })
    }

    spec before = links
    for at, target in tail.targets {
      invariant every link in links { feeds(wiring, all, link.from, link.to) }
      invariant before.is_prefix_of(links) and links.size == before.size + at
      invariant every k in 0..at {
        links[before.size + k].from == from
          and links[before.size + k].to == all.strip_at[tail.targets[k]]
      }

      links.push(Link { from, to: all.strip_at[target] })
    }
  }

  links
}

// Batched strips only share a bank when that leaves plenty for the threads to share.
fn bank_size(mode: Mode, strips_in_rank: Size) -> Size {
  match mode {
    :side_by_side => max_strips
    :batched => (strips_in_rank / 32).clamp(1, 8)
    :alone => 1
  }
}

// Returns where each strip went.
fn add_banks(edit banks: List<BankLayout>, wiring: Wiring, all: Strips) -> List<Place> {
  proved require banks.is_empty() and all.are_runs_of(wiring) and all.share_no_processors()

  claim result.size == all.strips.size and are_placed(banks, wiring, all, result)
  claim every bank in banks { bank.is_unwired() }
  claim seat_each_once(banks) and have_different_tails(banks)
  claim every number: Size { have(banks, number) == all.has(number, all.strips.size) }

  var places = List<Place>(), rank_end: Size = 0, size: Size = 0
  while places.size < all.strips.size {
    invariant seat_each_once(banks) and have_no_other_strips(banks, places)
    invariant every number: Size { have(banks, number) == all.has(number, places.size) }

    first = places.size
    if first == rank_end {
      rest = all.strips[first..]
      rank = rest[0].rank()
      in_rank = rest.find_where(strip => strip.rank() != rank) else rest.size
      (rank_end, size) = (first + in_rank, bank_size(rest[0].mode, in_rank))
    }

    end = min(first + size, rank_end)
    places.append(List.filled_by(end - first, index => Place { bank: banks.size, index }))
    prove every index in 0..end - first {
      places[first + index].bank == banks.size and places[first + index].index == index
    }

    banks.push(bank_of(wiring, all, first, end))
  }

  proof tails_differ(banks, wiring, all, places)
  places
}

// Returns a bank of the strips from `first` up to `end`, with no wires yet.
fn bank_of(wiring: Wiring, all: Strips, first: Size, end: Size) -> BankLayout {
  require first <= end <= all.strips.size
  proved require all.are_runs_of(wiring) and all.share_no_processors()

  claim result.is_unwired()
    and result.rack.ends.size == end - first
    and result.outlet.tails.size == end - first
  claim every index in 0..end - first { result.has_strip(index, wiring, all, first + index) }
  claim has_no_repeats(result.rack.processors)
  claim every number: Size {
    result.rack.processors.has(number) == any at in first..end { all.processors_of(at).has(number) }
  }

  var bank = BankLayout { rack: RackLayout { mode: all.strips[first].mode } }
  bank.rack.ends.reserve(end - first)
  bank.outlet.tails.reserve(end - first)
  for index, strip in all.strips[first..end] {
    invariant bank.is_unwired() and bank.rack.ends.size == index and bank.outlet.tails.size == index
    invariant bank.rack.processors.size == first_of(bank.rack.ends, index)
    invariant every done in 0..index { bank.has_strip(done, wiring, all, first + done) }
    invariant has_no_repeats(bank.rack.processors)
    invariant every number: Size {
      bank.rack.processors.has(number)
        == any at in first..first + index { all.processors_of(at).has(number) }
    }

    prove all.processors_of(first + index) == all.processors[strip.first..strip.end]
    bank.rack.processors.extend(all.processors[strip.first..strip.end])
    bank.rack.ends.push(bank.rack.processors.size)
    if wiring.socket(strip.head).node is :input(channel) { bank.routes.channels.push(channel) }
    bank.outlet.tails.push(Tail {
      node: label_of(wiring.socket(strip.tail).node),
      capacity: ring.capacity_for(0),
    })
  }

  bank.rack.are_lent = which_are_lent(wiring, bank.rack)
  bank
}

// Most racks are side by side, and looking up each of their processors would slow a commit down.
fn which_are_lent(wiring: Wiring, rack: RackLayout) -> List<Bool> {
  if rack.mode is :side_by_side { return List.filled(rack.processors.size, true) }
  rack.processors.map(number => wiring.profile_of(number).is_lent)
}

// `target` is a strip of `to_bank`, or with no bank, a channel of the device. `order` sorts by
// both.
data Wire { order: Size, to_bank: Size?, target: Size, tap: TapLayout }

fn wire(wiring: Wiring, all: Strips, places: [Place], link: Link, delay: Size) -> Wire {
  proved require feeds(wiring, all, link.from, link.to)

  claim result.tap.delay == delay and result.joins(wiring, all, places, link.from, link.to)

  strip = StripIndex(places[link.from].index)
  from = wiring.socket(all.strips[link.from].tail).node
  if from is :output(channel) {
    tap = TapLayout { strip, to: label_of(from), delay }
    return Wire { order: all.strips.size + channel, to_bank: none, target: channel, tap }
  }

  to = places[link.to]
  tap = TapLayout { strip, to: label_of(wiring.socket(all.strips[link.to].head).node), delay }
  Wire { order: link.to, to_bank: to.bank, target: to.index, tap }
}

// Gives a bank one send for each bank that its wires lead to.
fn add_sends(edit banks: [BankLayout], from: Size, edit wires: [Wire]) {
  proved require have_room(banks) and are_joined(banks)

  claim have_same_strips(banks, old banks) and have_room(banks) and are_joined(banks)
  claim every number, bank in banks {
    every wire: Wire {
      bank.has_wire(wire)
        == ((old banks)[number].has_wire(wire)
          or (number == from and any each in old wires { each.matches(wire) }))
    }
  }

  spec before = banks
  wires.sort_by_int(each => each.order)
  var first: Size = 0
  while first < wires.size {
    invariant every number, bank in banks {
      every wire: Wire {
        bank.has_wire(wire)
          == (before[number].has_wire(wire)
            or (number == from and any k in 0..first { wires[k].matches(wire) }))
      }
    }

    rest = wires[first..]
    count = rest.find_where(each => each.to_bank != rest[0].to_bank) else rest.size
    add_send(edit banks, from, rest[..count])
    first += count
  }
}

fn add_send(edit banks: [BankLayout], from: Size, bundle: [Wire]) {
  proved require have_room(banks) and are_joined(banks)
  proved require every each in bundle { each.to_bank == bundle[0].to_bank }

  claim have_same_strips(banks, old banks) and have_room(banks) and are_joined(banks)
  claim every number, bank in banks {
    every wire: Wire {
      bank.has_wire(wire)
        == ((old banks)[number].has_wire(wire)
          or (number == from and any each in bundle { each.matches(wire) }))
    }
  }

  make_room(edit banks[from].outlet.tails, bundle)
  var destination: Place? = none
  if bundle[0].to_bank is some(to) {
    destination = Place { bank: to, index: banks[to].routes.sources.size }
    banks[to].routes.sources.push(Place { bank: from, index: banks[from].outlet.sends.size })
  }

  banks[from].routes.destinations.push(destination)
  banks[from].outlet.sends.push(send_of(bundle))
}

fn make_room(edit tails: [Tail], wires: [Wire]) {
  claim every at, tail in tails {
    tail.node == (old tails)[at].node and tail.capacity >= (old tails)[at].capacity
  }

  claim every each in wires { has_room(tails, each.tap) }

  for Wire { tap, .. } in wires {
    edit tail = tails[tap.strip]
    tail.capacity = max(tail.capacity, ring.capacity_for(tap.delay))
  }
}

// The wires that lead to one strip or channel are next to each other, and become one part.
fn send_of(bundle: [Wire]) -> SendLayout {
  claim result.taps == bundle.map(each => each.tap)
  claim every each in bundle { result.has(each.target, each.tap) }
  claim every target: Size {
    every tap: TapLayout {
      if result.has(target, tap) {
        any each in bundle { each.target == target and each.tap == tap }
      }
    }
  }

  var send = SendLayout { taps: bundle.map(each => each.tap) }
  for at, Wire { target, .. } in bundle {
    spec done = first_of(send.ends, send.ends.size)

    invariant send.targets.size == send.ends.size and done <= at
    invariant every k in done..at { at < bundle.size and bundle[k].target == bundle[at].target }
    invariant every part, end in send.ends {
      end <= done
        and every k in first_of(send.ends, part)..end { bundle[k].target == send.targets[part] }
    }

    invariant every k in 0..done {
      any part in 0..send.ends.size { first_of(send.ends, part) <= k < send.ends[part] }
    }

    if at + 1 == bundle.size or bundle[at + 1].target != target {
      send.targets.push(target)
      send.ends.push(at + 1)
    }
  }

  send
}

// How many strips need a buffer for a whole block. Stock effects only need a tile at a time, but
// the device's input may have to be copied for another thread.
pub fn BankLayout.buffered_strips(self) -> Size {
  if @rack.mode is :side_by_side { @routes.channels.size } else { @rack.ends.size }
}

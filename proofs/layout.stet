// Why no two strips of a layout have the same last node, and why each is as late as its wiring
// says.

part of layout

proof fn tails_differ(banks: [BankLayout], wiring: Wiring, all: Strips, places: [Place]) {
  require all.are_runs_of(wiring), places.size == all.strips.size
  require are_placed(banks, wiring, all, places), have_no_other_strips(banks, places)

  claim have_different_tails(banks)

  prove every place: Place {
    if tail_in(banks, place) is some(tail) {
      any number in 0..places.size {
        places[number] == place
          and node_in(wiring.sockets, all.strips[number].tail) is some(node)
          and tail.node == label_of(node)
      }
    }
  }
}

proof fn same_strips_have_same_tails(banks: [BankLayout], others: [BankLayout]) {
  require have_same_strips(banks, others), have_different_tails(others)

  claim have_different_tails(banks)
}

spec fn Layout.is_on_time(self, wiring: Wiring, number: Int) -> Bool {
  @strips.strips.get(number) is some(strip)
    and @arrivals.get(number) is some(arrival)
    and arrival == wiring.arrival(strip.head)
    and @departure(number) == wiring.departure(strip.tail)
}

proof fn strip_arrives_on_time(layout: Layout, wiring: Wiring, number: Int) {
  require layout.stands_for(wiring), 0 <= number < layout.strips.strips.size
  decreases height_of(wiring.heights, layout.strips.strips[number].head)

  claim layout.is_on_time(wiring, number)

  all = layout.strips
  head = all.strips[number].head
  prove every from in 0..all.strips.size {
    if feeds(wiring, all, from, number) {
      layout.is_on_time(wiring, from)
        and layout.departure(from) <= min(layout.arrivals[number], wiring.arrival(head))
    }
  } by {
    prove strips.run_to(wiring, all.strips[from].tail).has(all.strips[from].head)
    strip_arrives_on_time(layout, wiring, from)
    arrivals_keep_pins(wiring)
  }

  prove every source in sources_of(wiring.sockets, head) {
    wiring.departure(source) <= layout.arrivals[number]
  } by {
    strips.head_is_fed_by_tails(wiring, head, source)
    strips.tail_ends_its_strip(wiring, all, source)
  }

  arrival_is_slowest_wire(wiring, head)

  // Both wait for the pin and for each wire, and for nothing else.
  prove layout.arrivals[number] >= wiring.arrival(head)
  prove layout.arrivals[number] <= wiring.arrival(head)
  strips.latencies_add_up(wiring, all.strips[number].tail)
}

proof fn node_arrives_on_time(layout: Layout, wiring: Wiring, slot: Slot) {
  require layout.stands_for(wiring), node_in(wiring.sockets, slot) is not none

  claim layout.arrival_at(wiring, slot) == wiring.arrival(slot)

  strip_arrives_on_time(layout, wiring, layout.strips.strip_at[strips.head_of(wiring, slot)])
  arrival_is_slowest_wire(wiring, slot)
  if strips.previous(wiring, slot) is some(source) { strips.latencies_add_up(wiring, source) }
}

proof fn output_arrives_on_time(layout: Layout, wiring: Wiring, slot: Slot) {
  require layout.stands_for(wiring)

  claim every mix, arrival in layout.arrivals {
    if node_in(wiring.sockets, slot) is some(:output(channel))
        and is_mix_of(wiring, layout.strips, channel, mix) {
      wiring.is_slot_late_by(slot, arrival)
    }
  } by {
    group_arrives_on_time(layout, wiring, slot, mix)
  }
}

proof fn group_arrives_on_time(layout: Layout, wiring: Wiring, slot: Slot, mix: Int) {
  require layout.stands_for(wiring), 0 <= mix < layout.arrivals.size
  require node_in(wiring.sockets, slot) is some(:output(channel))
    and is_mix_of(wiring, layout.strips, channel, mix)

  claim wiring.is_slot_late_by(slot, layout.arrivals[mix])

  all = layout.strips
  prove every from, strip in all.strips {
    feeds(wiring, all, from, mix) == wiring.waits_for(slot, strip.tail)
  }

  prove every from, strip in all.strips {
    if feeds(wiring, all, from, mix) {
      wiring.arrival(strip.tail) == layout.departure(from)
        and layout.departure(from) <= layout.arrivals[mix]
    }
  } by {
    strip_arrives_on_time(layout, wiring, from)
  }

  prove every other: Slot {
    if wiring.waits_for(slot, other) { wiring.arrival(other) <= layout.arrivals[mix] }
  } by {
    strips.tail_ends_its_strip(wiring, all, other)
  }
}

// The words for claims about how a wiring is laid out in banks.

part of layout

// Whether it has just that wiring's strips and wires, with every mix in step.
pub spec fn Layout.stands_for(self, wiring: Wiring) -> Bool {
  @has_strips_of(wiring)
    and @has_wires_of(wiring)
    and @adds_no_latency(wiring)
    and @waits_for_pins(wiring)
    and @reports_arrivals(wiring)
}

pub spec fn Layout.has(self, processor: Size) -> Bool { have(@banks, processor) }

pub spec fn Layout.seats_each_once(self) -> Bool { seat_each_once(@banks) }

pub spec fn Layout.processor_at(self, place: Place) -> Size? {
  bank = @banks.get(place.bank) else return none
  bank.rack.processors.get(place.index)
}

pub spec fn Layout.tail_at(self, place: Place) -> Tail? { tail_in(@banks, place) }

spec fn have(banks: [BankLayout], processor: Size) -> Bool {
  any bank in banks { bank.rack.processors.has(processor) }
}

spec fn seat_each_once(banks: [BankLayout]) -> Bool {
  every at, bank in banks {
    has_no_repeats(bank.rack.processors) and every earlier in 0..at {
      every processor in bank.rack.processors { not banks[earlier].rack.processors.has(processor) }
    }
  }
}

// Whether every run of the wiring is a strip, and has its own place in a bank.
spec fn Layout.has_strips_of(self, wiring: Wiring) -> Bool {
  @strips.are_runs_of(wiring)
    and @strips.has_every_head(wiring)
    and @places.size == @strips.strips.size
    and are_placed(@banks, wiring, @strips, @places)
}

spec fn are_placed(banks: [BankLayout], wiring: Wiring, all: Strips, places: [Place]) -> Bool {
  every number, place in places {
    banks.get(place.bank) is some(bank)
      and bank.has_strip(place.index, wiring, all, number)
      and every earlier in 0..number { places[earlier].is_before(place) }
  }
}

pub spec fn Place.is_before(self, other: Place) -> Bool {
  @bank < other.bank or (@bank == other.bank and @index < other.index)
}

// Whether its strip at `index` runs just that strip's processors, in order, and has its name.
spec fn BankLayout.has_strip(self, index: Int, wiring: Wiring, all: Strips, number: Int) -> Bool {
  strip = all.strips.get(number) else return false
  (first, end) = (first_of(@rack.ends, index), @rack.ends.get(index) else -1)
  tail = @outlet.tails.get(index) else return false
  first <= end <= @rack.processors.size
    and @rack.processors[first..end] == all.processors_of(number)
    and node_in(wiring.sockets, strip.tail) is some(node)
    and tail.node == label_of(node)
}

spec fn BankLayout.is_unwired(self) -> Bool {
  @outlet.sends.is_empty() and @routes.destinations.is_empty()
}

spec fn have_same_strips(banks: [BankLayout], others: [BankLayout]) -> Bool {
  banks.size == others.size and every at, bank in banks {
    bank.rack == others[at].rack
      and bank.outlet.tails.size == others[at].outlet.tails.size
      and every index, tail in bank.outlet.tails {
        tail.node == others[at].outlet.tails[index].node
      }
  }
}

// Whether a wire leads from one strip to the other. After the last strip come the groups.
spec fn feeds(wiring: Wiring, all: Strips, from: Int, to: Int) -> Bool {
  source = all.strips.get(from) else return false
  if to >= all.strips.size {
    return node_in(wiring.sockets, source.tail) is some(:output(channel))
      and is_mix_of(wiring, all, channel, to)
  }

  all.strips.get(to) is some(target) and targets_of(wiring.sockets, source.tail).has(target.head)
}

// Whether that's the number of the mix for that channel's group.
spec fn is_mix_of(wiring: Wiring, all: Strips, channel: Int, mix: Int) -> Bool {
  wiring.groups.get(channel) is some(group)
    and wiring.groups.find(group) is some(lowest)
    and mix == all.strips.size + lowest
}

// Whether it taps the one strip, and is added to the other's mix under that strip's name.
spec fn Wire.joins(self, wiring: Wiring, all: Strips, places: [Place], from: Int, to: Int) -> Bool {
  source = all.strips.get(from) else return false
  start = places.get(from) else return false
  if @tap.strip != start.index { return false }
  if to >= all.strips.size {
    return node_in(wiring.sockets, source.tail) == :output(@target)
      and @to_bank is none
      and @tap.to == label_of(:output(@target))
  }

  target = all.strips.get(to) else return false
  end = places.get(to) else return false
  @to_bank == end.bank
    and @target == end.index
    and node_in(wiring.sockets, target.head) is some(node)
    and @tap.to == label_of(node)
}

spec fn Wire.matches(self, other: Wire) -> Bool {
  @to_bank == other.to_bank and @target == other.target and @tap == other.tap
}

// Whether that tap is in the part that's for `target`.
spec fn SendLayout.has(self, target: Size, tap: TapLayout) -> Bool {
  any part, end in @ends {
    @targets.get(part) == target and any at in first_of(@ends, part)..end { @taps.get(at) == tap }
  }
}

spec fn BankLayout.has_wire(self, wire: Wire) -> Bool {
  any at, send in @outlet.sends {
    @routes.destinations.get(at) is some(to)
      and to?.bank == wire.to_bank
      and send.has(wire.target, wire.tap)
  }
}

// How late the signal is where it enters a node, which may be partway along its strip.
spec fn Layout.arrival_at(self, wiring: Wiring, slot: Slot) -> Int {
  number = @strips.strip_at.get(strips.head_of(wiring, slot)) else return -1
  start = @arrivals.get(number) else return -1
  if strips.previous(wiring, slot) is some(source) {
    start + strips.latency_to(wiring, source)
  } else {
    start
  }
}

// How late the signal is where it leaves a strip.
spec fn Layout.departure(self, number: Int) -> Int {
  (@arrivals.get(number) else 0) + (@strips.strips.get(number)?.latency else 0)
}

// Whether it stands for the wire between those strips, and delivers just when that mix expects.
spec fn Layout.is_in_step(self, wiring: Wiring, bank: Int, wire: Wire, from: Int, to: Int) -> Bool {
  @places.get(from) is some(place)
    and place.bank == bank
    and feeds(wiring, @strips, from, to)
    and wire.joins(wiring, @strips, @places, from, to)
    and @arrivals.get(to) is some(arrival)
    and @departure(from) + wire.tap.delay == arrival
}

spec fn Layout.has_wires_of(self, wiring: Wiring) -> Bool {
  size = @strips.strips.size
  has_no_others = every number, bank in @banks {
    every wire: Wire {
      if bank.has_wire(wire) {
        any from in 0..size {
          any to in 0..size + wiring.groups.size { @is_in_step(wiring, number, wire, from, to) }
        }
      }
    }
  }

  has_no_others and every from, place in @places {
    every to in 0..size + wiring.groups.size {
      if feeds(wiring, @strips, from, to) {
        @banks.get(place.bank) is some(bank) and any wire: Wire {
          bank.has_wire(wire) and @is_in_step(wiring, place.bank, wire, from, to)
        }
      }
    }
  }
}

spec fn Layout.waits_for_pins(self, wiring: Wiring) -> Bool {
  @arrivals.size == @strips.strips.size + wiring.groups.size
    and every number, strip in @strips.strips {
      @arrivals[number] >= (wiring.pins.get(strip.head) else 0)
    }
}

// Whether it gives each output its group's arrival, and has the greatest as its latency.
spec fn Layout.reports_arrivals(self, wiring: Wiring) -> Bool {
  @output_latencies.size == wiring.groups.size
    and (@latency == 0 or @output_latencies.has(@latency))
    and every channel, latency in @output_latencies {
      latency <= @latency and any mix, arrival in @arrivals {
        is_mix_of(wiring, @strips, channel, mix) and arrival == latency
      }
    }
}

// Whether each mix, and each group, is only as late as its pin or its slowest wire.
spec fn Layout.adds_no_latency(self, wiring: Wiring) -> Bool {
  every to, arrival in @arrivals {
    pin = if @strips.strips.get(to) is some(strip) { wiring.pins.get(strip.head) else 0 } else { 0 }
    arrival == pin or any from in 0..to {
      feeds(wiring, @strips, from, to) and @departure(from) == arrival
    }
  }
}

// Whether every tap's history is long enough for it.
spec fn have_room(banks: [BankLayout]) -> Bool {
  every bank in banks {
    every send in bank.outlet.sends {
      every tap in send.taps { has_room(bank.outlet.tails, tap) }
    }
  }
}

// Whether each strip has one history, which is long enough for all of its taps.
pub spec fn Layout.has_sound_tails(self) -> Bool {
  have_room(@banks) and have_different_tails(@banks)
}

spec fn have_different_tails(banks: [BankLayout]) -> Bool {
  every place: Place {
    every other: Place {
      if tail_in(banks, place) is some(tail) and tail_in(banks, other)?.node == tail.node {
        place == other
      }
    }
  }
}

spec fn tail_in(banks: [BankLayout], place: Place) -> Tail? {
  bank = banks.get(place.bank) else return none
  bank.outlet.tails.get(place.index)
}

spec fn has_room(tails: [Tail], tap: TapLayout) -> Bool {
  tails.get(tap.strip) is some(tail) and tail.capacity >= tap.delay + tile_size
}

// Whether each send has an inlet of its own.
spec fn are_joined(banks: [BankLayout]) -> Bool {
  every number, bank in banks {
    bank.routes.destinations.size == bank.outlet.sends.size
      and every send, destination in bank.routes.destinations {
        if destination is some(to) {
          banks.get(to.bank) is some(target)
            and target.routes.sources.get(to.index) is some(source)
            and source.bank == number
            and source.index == send
        }
      }
  }
}

// Whether every strip of every bank is at one of those places.
spec fn have_no_other_strips(banks: [BankLayout], places: [Place]) -> Bool {
  every number, bank in banks {
    every index in 0..bank.outlet.tails.size {
      any place in places { place.bank == number and place.index == index }
    }
  }
}

// The words for claims about what one version takes over from the last.

part of handover

// Whether it keeps only what's unchanged, and moves just the other survivors, each to its own seat.
pub spec fn Handover.is_between(self, before: Layout, after: Layout) -> Bool {
  @kept.size == after.banks.size
    and are_in_order(@processors)
    and (every bank, kept in @kept { kept.is_true_of(before.banks.get(bank), after.banks[bank]) })
    and every from: Place {
      every to: Place {
        carry(@processors, from, to)
          == (is_survivor(before, after, from, to) and not @keeps_rack(to.bank))
      }
    }
}

spec fn Kept.is_true_of(self, before: BankLayout?, after: BankLayout) -> Bool {
  earlier = before else return self == Kept {}
  (not @rack or earlier.rack == after.rack)
    and (not @outlet or earlier.outlet == after.outlet)
    and (not @routes or earlier.routes == after.routes)
}

pub spec fn Handover.keeps_rack(self, bank: Int) -> Bool {
  @kept.get(bank) is some(kept) and kept.rack
}

// Whether one processor has those two places.
pub spec fn is_survivor(before: Layout, after: Layout, from: Place, to: Place) -> Bool {
  before.processor_at(from) is some(number) and after.processor_at(to) == number
}

pub spec fn carry(moves: [ProcessorMove], from: Place, to: Place) -> Bool {
  any move in moves { move.carries(from, to) }
}

pub spec fn ProcessorMove.carries(self, from: Place, to: Place) -> Bool {
  from.bank == @from.bank
    and to.bank == @to.bank
    and from.index - @from.index == to.index - @to.index
    and 0 <= to.index - @to.index < @count
}

// Whether they go by the seats that they fill, so that no seat is filled twice.
pub spec fn are_in_order(moves: [ProcessorMove]) -> Bool {
  every later, move in moves {
    every at in 0..later { moves[at].ends_by(move.to.bank, move.to.index) }
  }
}

spec fn ProcessorMove.ends_by(self, bank: Int, index: Int) -> Bool {
  @to.bank < bank or (@to.bank == bank and @to.index + @count <= index)
}

// Whether it moves the history of each strip that survives, and carries on each wire that does,
// unless their outlets are kept.
pub spec fn Handover.has_delays_between(self, before: Layout, after: Layout) -> Bool {
  outlets = @kept.map(parts => parts.outlet)
  (every at, move in @histories {
    move.is_between(before, after, outlets)
      and every earlier in 0..at { @histories[earlier].to.is_before(move.to) }
  })
    and (every from: Place {
      every to: Place {
        if is_same_tail(before, after, from, to) and not @keeps_outlet(to.bank) {
          any move in @histories { move.from == from and move.to == to }
        }
      }
    })
    and (every move in @taps { move.is_between(before, after, outlets) })
    and every from: TapPlace {
      every to: TapPlace {
        if is_same_wire(before, after, from, to) and not @keeps_outlet(to.bank) {
          any move in @taps { move.to == to }
        }
      }
    }
}

pub spec fn Handover.keeps_outlet(self, bank: Int) -> Bool {
  @kept.get(bank) is some(kept) and kept.outlet
}

spec fn HistoryMove.is_between(self, before: Layout, after: Layout, is_kept: [Bool]) -> Bool {
  is_same_tail(before, after, @from, @to)
    and is_kept.get(@from.bank) != true
    and is_kept.get(@to.bank) != true
    and @is_same_size == (before.tail_at(@from) == after.tail_at(@to))
}

spec fn TapMove.is_between(self, before: Layout, after: Layout, is_kept: [Bool]) -> Bool {
  is_same_wire(before, after, @from, @to)
    and is_kept.get(@from.bank) != true
    and is_kept.get(@to.bank) != true
}

pub spec fn is_same_tail(before: Layout, after: Layout, from: Place, to: Place) -> Bool {
  before.tail_at(from) is some(tail) and after.tail_at(to)?.node == tail.node
}

pub spec fn is_same_wire(before: Layout, after: Layout, from: TapPlace, to: TapPlace) -> Bool {
  wire_at(before, from) is some(wire) and wire_at(after, to) == wire
}

pub spec fn tap_at(layout: Layout, place: TapPlace) -> TapLayout? {
  bank = layout.banks.get(place.bank) else return none
  send = bank.outlet.sends.get(place.send) else return none
  send.taps.get(place.tap)
}

// The ends of the wire that's there, if it has a delay.
spec fn wire_at(layout: Layout, place: TapPlace) -> Ends? {
  tap = tap_at(layout, place) else return none
  tail = layout.tail_at(Place { bank: place.bank, index: tap.strip }) else return none
  if tap.delay > 0 { (tail.node, tap.to) } else { none }
}

// Whether it has the delayed wires that come before that tap, and only real ones.
spec fn lists_wires(
  wires: [(Ends, TapPlace)],
  layout: Layout,
  is_kept: [Bool],
  bank: Int,
  send: Int,
  tap: Int,
) -> Bool {
  (every each in wires {
    wire_at(layout, each.1) == each.0 and is_kept.get(each.1.bank) != true
  })
    and every place: TapPlace {
      is_earlier = place.bank < bank
        or (place.bank == bank and (place.send < send or (place.send == send and place.tap < tap)))
      if is_earlier and wire_at(layout, place) is not none and is_kept.get(place.bank) != true {
        any each in wires { each.1 == place }
      }
    }
}

// Works out what one version of the graph takes over from the one before it, so that an audio
// thread only has to follow a list. The list's length goes with the size of the edit.

import ./layout { BankLayout, Layout, Place, SendLayout, TapLayout }
import ./wiring { Label }

// Which parts of a bank are just as they were in the last version's bank of that number.
pub data Kept {
  rack: Bool = false,
  outlet: Bool = false,
  routes: Bool = false,
  buffer: Bool = false,
}

pub fn Kept.is_whole(self) -> Bool { @rack and @outlet and @routes }

// That many processors, which are next to each other before and after.
pub data ProcessorMove { from: Place, to: Place, count: Size }

// A history that's the same size as before changes hands whole. One that's resized takes the old
// one's pages if both are long, and otherwise copies the few samples that the shorter can hold.
pub data HistoryMove { from: Place, to: Place, is_same_size: Bool }

pub data TapPlace { bank: Size, send: Size, tap: Size }
pub data TapMove { from: TapPlace, to: TapPlace }

// The moves are only for the parts that aren't kept.
pub data Handover {
  kept: List<Kept> = [],
  processors: List<ProcessorMove> = [],
  histories: List<HistoryMove> = [],
  taps: List<TapMove> = [],
}

pub fn between(before: Layout, after: Layout) -> Handover {
  proved require before.seats_each_once() and after.seats_each_once()
  proved require before.has_sound_tails() and after.has_sound_tails()

  claim result.is_between(before, after) and result.has_delays_between(before, after)

  kept = List.filled_by(after.banks.size, bank => {
    if before.banks.get(bank) is some(earlier) {
      compare(earlier, after.banks[bank])
    } else {
      Kept {}
    }
  })

  racks = kept.map(parts => parts.rack)
  outlets = kept.map(parts => parts.outlet)

  Handover {
    kept,
    processors: processor_moves(before, after, racks),
    histories: history_moves(before, after, outlets),
    taps: tap_moves(before, after, outlets),
  }
}

fn compare(before: BankLayout, after: BankLayout) -> Kept {
  Kept {
    rack: before.rack == after.rack,
    outlet: before.outlet == after.outlet,
    routes: before.routes == after.routes,
    buffer: before.buffered_strips() == after.buffered_strips(),
  }
}

fn processor_moves(before: Layout, after: Layout, is_kept: [Bool]) -> List<ProcessorMove> {
  proved require before.seats_each_once()

  claim are_in_order(result)
  claim every from: Place {
    every to: Place {
      carry(result, from, to)
        == (is_survivor(before, after, from, to)
          and is_kept.get(from.bank) != true
          and is_kept.get(to.bank) != true)
    }
  }

  places = changed_seats(before, is_kept)
  var moves = List<ProcessorMove>()
  for bank, outline in after.banks {
    if is_kept.get(bank) == true { continue }
    for index, processor in outline.rack.processors {
      invariant every from: Place {
        every to: Place {
          carry(moves, from, to)
            == ((to.bank < bank or (to.bank == bank and to.index < index))
              and is_kept.get(to.bank) != true
              and after.processor_at(to) is some(number)
              and places.get(number) == from)
        }
      }

      if places.get(processor) is some(from) { add_move(edit moves, from, Place { bank, index }) }
    }
  }

  moves
}

// Returns where each processor is, unless its rack is kept.
fn changed_seats(layout: Layout, is_kept: [Bool]) -> Map<Size, Place> {
  proved require layout.seats_each_once()

  claim every number: Size {
    every place: Place {
      (result.get(number) == place)
        == (layout.processor_at(place) == number and is_kept.get(place.bank) != true)
    }
  }

  var places = Map<Size, Place>()
  for bank, outline in layout.banks {
    if is_kept.get(bank) == true { continue }
    for index, processor in outline.rack.processors {
      invariant every number: Size {
        every place: Place {
          (places.get(number) == place)
            == (place.is_before(Place { bank, index })
              and layout.processor_at(place) == number
              and is_kept.get(place.bank) != true)
        }
      }

      places[processor] = Place { bank, index }
    }
  }

  places
}

fn add_move(edit moves: List<ProcessorMove>, from: Place, to: Place) {
  proved require are_in_order(moves) and every move in moves { move.ends_by(to.bank, to.index) }

  claim are_in_order(moves) and every move in moves { move.ends_by(to.bank, to.index + 1) }
  claim every start: Place {
    every end: Place {
      carry(moves, start, end) == (carry(old moves, start, end) or (start == from and end == to))
    }
  }

  if edit moves.last() is some(run) and run.goes_on_to(from, to) {
    run.count += 1
  } else {
    moves.push(ProcessorMove { from, to, count: 1 })
  }
}

fn ProcessorMove.goes_on_to(self, from: Place, to: Place) -> Bool {
  from == Place { ..@from, index: @from.index + @count }
    and to == Place { ..@to, index: @to.index + @count }
}

fn history_moves(before: Layout, after: Layout, is_kept: [Bool]) -> List<HistoryMove> {
  claim every at, move in result {
    move.is_between(before, after, is_kept)
      and every earlier in 0..at { result[earlier].to.is_before(move.to) }
  }

  claim every from: Place {
    every to: Place {
      if is_same_tail(before, after, from, to)
          and is_kept.get(from.bank) != true
          and is_kept.get(to.bank) != true {
        any move in result { move.to == to }
      }
    }
  }

  places = changed_tails(before, is_kept)
  var moves = List<HistoryMove>()
  for bank, outline in after.banks {
    if is_kept.get(bank) == true { continue }
    for index, tail in outline.outlet.tails {
      invariant every at, move in moves {
        move.to.is_before(Place { bank, index })
          and move.is_between(before, after, is_kept)
          and every earlier in 0..at { moves[earlier].to.is_before(move.to) }
      }

      invariant every to: Place {
        if to.is_before(Place { bank, index })
            and is_kept.get(to.bank) != true
            and after.tail_at(to) is some(other)
            and places.has(other.node) {
          any move in moves { move.to == to }
        }
      }

      from = places.get(tail.node) else continue
      is_same_size = before.banks[from.bank].outlet.tails[from.index].capacity == tail.capacity
      moves.push(HistoryMove { from, to: Place { bank, index }, is_same_size })
    }
  }

  moves
}

// Returns where each strip's history is, unless its outlet is kept.
fn changed_tails(layout: Layout, is_kept: [Bool]) -> Map<Label, Place> {
  claim every node, place in result {
    layout.tail_at(place)?.node == node and is_kept.get(place.bank) != true
  }

  claim every place: Place {
    if layout.tail_at(place) is some(tail) and is_kept.get(place.bank) != true {
      result.has(tail.node)
    }
  }

  var places = Map<Label, Place>()
  for bank, outline in layout.banks {
    if is_kept.get(bank) == true { continue }
    for index, tail in outline.outlet.tails {
      invariant every place: Place {
        if place.is_before(Place { bank, index })
            and layout.tail_at(place) is some(other)
            and is_kept.get(place.bank) != true {
          places.has(other.node)
        }
      }

      places[tail.node] = Place { bank, index }
    }
  }

  places
}

fn tap_moves(before: Layout, after: Layout, is_kept: [Bool]) -> List<TapMove> {
  claim every move in result { move.is_between(before, after, is_kept) }
  claim every from: TapPlace {
    every to: TapPlace {
      if is_same_wire(before, after, from, to)
          and is_kept.get(from.bank) != true
          and is_kept.get(to.bank) != true {
        any move in result { move.to == to }
      }
    }
  }

  places = changed_wires(before, is_kept)
  var moves = List<TapMove>()
  wires = delayed_wires(after, is_kept)
  for at, (wire, to) in wires {
    invariant every done in 0..at {
      if places.has(wires[done].0) {
        any move in moves { move.to == wires[done].1 }
      }
    }

    if places.get(wire) is some(from) { moves.push(TapMove { from, to }) }
  }

  moves
}

// A wire's two ends.
type Ends = (Label, Label)

fn changed_wires(layout: Layout, is_kept: [Bool]) -> Map<Ends, TapPlace> {
  claim every wire, place in result {
    wire_at(layout, place) == wire and is_kept.get(place.bank) != true
  }

  claim every place: TapPlace {
    if wire_at(layout, place) is some(wire) and is_kept.get(place.bank) != true { result.has(wire) }
  }

  Map.of_pairs(delayed_wires(layout, is_kept))
}

// Leaves out those whose outlets are kept.
fn delayed_wires(layout: Layout, is_kept: [Bool]) -> List<(Ends, TapPlace)> {
  claim lists_wires(result, layout, is_kept, layout.banks.size, 0, 0)

  var wires = List<(Ends, TapPlace)>()
  for bank, outline in layout.banks {
    if is_kept.get(bank) == true { continue }
    for send, SendLayout { taps, .. } in outline.outlet.sends {
      for tap, wire in taps {
        invariant lists_wires(wires, layout, is_kept, bank, send, tap)

        from = outline.outlet.tails[wire.strip].node
        if wire.delay > 0 { wires.push(((from, wire.to), TapPlace { bank, send, tap })) }
      }
    }
  }

  wires
}

// The rest of this file defines the words that the claims use.

// Whether it keeps only what's unchanged, and moves just the other survivors, each to its own seat.
pub spec fn Handover.is_between(self, before: Layout, after: Layout) -> Bool {
  @kept.size == after.banks.size
    and are_in_order(@processors)
    and (every bank, kept in @kept { kept.is_true_of(before.banks.get(bank), after.banks[bank]) })
    and every from: Place {
      every to: Place {
        carry(@processors, from, to)
          == (is_survivor(before, after, from, to) and not @keeps_rack(to.bank))
      }
    }
}

spec fn Kept.is_true_of(self, before: BankLayout?, after: BankLayout) -> Bool {
  earlier = before else return self == Kept {}
  (not @rack or earlier.rack == after.rack)
    and (not @outlet or earlier.outlet == after.outlet)
    and (not @routes or earlier.routes == after.routes)
}

pub spec fn Handover.keeps_rack(self, bank: Int) -> Bool {
  @kept.get(bank) is some(kept) and kept.rack
}

// Whether one processor has those two places.
pub spec fn is_survivor(before: Layout, after: Layout, from: Place, to: Place) -> Bool {
  before.processor_at(from) is some(number) and after.processor_at(to) == number
}

pub spec fn carry(moves: [ProcessorMove], from: Place, to: Place) -> Bool {
  any move in moves { move.carries(from, to) }
}

pub spec fn ProcessorMove.carries(self, from: Place, to: Place) -> Bool {
  from.bank == @from.bank
    and to.bank == @to.bank
    and from.index - @from.index == to.index - @to.index
    and 0 <= to.index - @to.index < @count
}

// Whether they go by the seats that they fill, so that no seat is filled twice.
pub spec fn are_in_order(moves: [ProcessorMove]) -> Bool {
  every later, move in moves {
    every at in 0..later { moves[at].ends_by(move.to.bank, move.to.index) }
  }
}

spec fn ProcessorMove.ends_by(self, bank: Int, index: Int) -> Bool {
  @to.bank < bank or (@to.bank == bank and @to.index + @count <= index)
}

// Whether it moves the history of each strip that survives, and carries on each wire that does,
// unless their outlets are kept.
pub spec fn Handover.has_delays_between(self, before: Layout, after: Layout) -> Bool {
  outlets = @kept.map(parts => parts.outlet)
  (every at, move in @histories {
    move.is_between(before, after, outlets)
      and every earlier in 0..at { @histories[earlier].to.is_before(move.to) }
  })
    and (every from: Place {
      every to: Place {
        if is_same_tail(before, after, from, to) and not @keeps_outlet(to.bank) {
          any move in @histories { move.from == from and move.to == to }
        }
      }
    })
    and (every move in @taps { move.is_between(before, after, outlets) })
    and every from: TapPlace {
      every to: TapPlace {
        if is_same_wire(before, after, from, to) and not @keeps_outlet(to.bank) {
          any move in @taps { move.to == to }
        }
      }
    }
}

pub spec fn Handover.keeps_outlet(self, bank: Int) -> Bool {
  @kept.get(bank) is some(kept) and kept.outlet
}

spec fn HistoryMove.is_between(self, before: Layout, after: Layout, is_kept: [Bool]) -> Bool {
  is_same_tail(before, after, @from, @to)
    and is_kept.get(@from.bank) != true
    and is_kept.get(@to.bank) != true
    and @is_same_size == (before.tail_at(@from) == after.tail_at(@to))
}

spec fn TapMove.is_between(self, before: Layout, after: Layout, is_kept: [Bool]) -> Bool {
  is_same_wire(before, after, @from, @to)
    and is_kept.get(@from.bank) != true
    and is_kept.get(@to.bank) != true
}

pub spec fn is_same_tail(before: Layout, after: Layout, from: Place, to: Place) -> Bool {
  before.tail_at(from) is some(tail) and after.tail_at(to)?.node == tail.node
}

pub spec fn is_same_wire(before: Layout, after: Layout, from: TapPlace, to: TapPlace) -> Bool {
  wire_at(before, from) is some(wire) and wire_at(after, to) == wire
}

pub spec fn tap_at(layout: Layout, place: TapPlace) -> TapLayout? {
  bank = layout.banks.get(place.bank) else return none
  send = bank.outlet.sends.get(place.send) else return none
  send.taps.get(place.tap)
}

// The ends of the wire that's there, if it has a delay.
spec fn wire_at(layout: Layout, place: TapPlace) -> Ends? {
  tap = tap_at(layout, place) else return none
  tail = layout.tail_at(Place { bank: place.bank, index: tap.strip }) else return none
  if tap.delay > 0 { (tail.node, tap.to) } else { none }
}

// Whether it has the delayed wires that come before that tap, and only real ones.
spec fn lists_wires(
  wires: [(Ends, TapPlace)],
  layout: Layout,
  is_kept: [Bool],
  bank: Int,
  send: Int,
  tap: Int,
) -> Bool {
  (every each in wires {
    wire_at(layout, each.1) == each.0 and is_kept.get(each.1.bank) != true
  })
    and every place: TapPlace {
      is_earlier = place.bank < bank
        or (place.bank == bank and (place.send < send or (place.send == send and place.tap < tap)))
      if is_earlier and wire_at(layout, place) is not none and is_kept.get(place.bank) != true {
        any each in wires { each.1 == place }
      }
    }
}

// Works out what one version of the graph takes over from the one before it, so that an audio
// thread only has to follow a list. The list's length goes with the size of the edit.

part specs/handover

import ./layout { BankLayout, Layout, Place, SendLayout, TapLayout }
import ./wiring { Label }

// Which parts of a bank are just as they were in the last version's bank of that number.
pub data Kept {
  rack: Bool = false,
  outlet: Bool = false,
  routes: Bool = false,
  buffer: Bool = false,
}

pub fn Kept.is_whole(self) -> Bool { @rack and @outlet and @routes }

// That many processors, which are next to each other before and after.
pub data ProcessorMove { from: Place, to: Place, count: Size }

// A history that's the same size as before changes hands whole. One that's resized takes the old
// one's pages if both are long, and otherwise copies the few samples that the shorter can hold.
pub data HistoryMove { from: Place, to: Place, is_same_size: Bool }

pub data TapPlace { bank: Size, send: Size, tap: Size }
pub data TapMove { from: TapPlace, to: TapPlace }

// The moves are only for the parts that aren't kept.
pub data Handover {
  kept: List<Kept> = [],
  processors: List<ProcessorMove> = [],
  histories: List<HistoryMove> = [],
  taps: List<TapMove> = [],
}

pub fn between(before: Layout, after: Layout) -> Handover {
  proved require before.seats_each_once() and after.seats_each_once()
  proved require before.has_sound_tails() and after.has_sound_tails()

  claim result.is_between(before, after) and result.has_delays_between(before, after)

  kept = List.filled_by(after.banks.size, bank => {
    if before.banks.get(bank) is some(earlier) {
      compare(earlier, after.banks[bank])
    } else {
      Kept {}
    }
  })

  racks = kept.map(parts => parts.rack)
  outlets = kept.map(parts => parts.outlet)

  Handover {
    kept,
    processors: processor_moves(before, after, racks),
    histories: history_moves(before, after, outlets),
    taps: tap_moves(before, after, outlets),
  }
}

fn compare(before: BankLayout, after: BankLayout) -> Kept {
  Kept {
    rack: before.rack == after.rack,
    outlet: before.outlet == after.outlet,
    routes: before.routes == after.routes,
    buffer: before.buffered_strips() == after.buffered_strips(),
  }
}

fn processor_moves(before: Layout, after: Layout, is_kept: [Bool]) -> List<ProcessorMove> {
  proved require before.seats_each_once()

  claim are_in_order(result)
  claim every from: Place {
    every to: Place {
      carry(result, from, to)
        == (is_survivor(before, after, from, to)
          and is_kept.get(from.bank) != true
          and is_kept.get(to.bank) != true)
    }
  }

  places = changed_seats(before, is_kept)
  var moves = List<ProcessorMove>()
  for bank, outline in after.banks {
    if is_kept.get(bank) == true { continue }
    for index, processor in outline.rack.processors {
      invariant every from: Place {
        every to: Place {
          carry(moves, from, to)
            == ((to.bank < bank or (to.bank == bank and to.index < index))
              and is_kept.get(to.bank) != true
              and after.processor_at(to) is some(number)
              and places.get(number) == from)
        }
      }

      if places.get(processor) is some(from) { add_move(edit moves, from, Place { bank, index }) }
    }
  }

  moves
}

// Returns where each processor is, unless its rack is kept.
fn changed_seats(layout: Layout, is_kept: [Bool]) -> Map<Size, Place> {
  proved require layout.seats_each_once()

  claim every number: Size {
    every place: Place {
      (result.get(number) == place)
        == (layout.processor_at(place) == number and is_kept.get(place.bank) != true)
    }
  }

  var places = Map<Size, Place>()
  for bank, outline in layout.banks {
    if is_kept.get(bank) == true { continue }
    for index, processor in outline.rack.processors {
      invariant every number: Size {
        every place: Place {
          (places.get(number) == place)
            == (place.is_before(Place { bank, index })
              and layout.processor_at(place) == number
              and is_kept.get(place.bank) != true)
        }
      }

      places[processor] = Place { bank, index }
    }
  }

  places
}

fn add_move(edit moves: List<ProcessorMove>, from: Place, to: Place) {
  proved require are_in_order(moves) and every move in moves { move.ends_by(to.bank, to.index) }

  claim are_in_order(moves) and every move in moves { move.ends_by(to.bank, to.index + 1) }
  claim every start: Place {
    every end: Place {
      carry(moves, start, end) == (carry(old moves, start, end) or (start == from and end == to))
    }
  }

  if edit moves.last() is some(run) and run.goes_on_to(from, to) {
    run.count += 1
  } else {
    moves.push(ProcessorMove { from, to, count: 1 })
  }
}

fn ProcessorMove.goes_on_to(self, from: Place, to: Place) -> Bool {
  from == Place { ..@from, index: @from.index + @count }
    and to == Place { ..@to, index: @to.index + @count }
}

fn history_moves(before: Layout, after: Layout, is_kept: [Bool]) -> List<HistoryMove> {
  claim every at, move in result {
    move.is_between(before, after, is_kept)
      and every earlier in 0..at { result[earlier].to.is_before(move.to) }
  }

  claim every from: Place {
    every to: Place {
      if is_same_tail(before, after, from, to)
          and is_kept.get(from.bank) != true
          and is_kept.get(to.bank) != true {
        any move in result { move.to == to }
      }
    }
  }

  places = changed_tails(before, is_kept)
  var moves = List<HistoryMove>()
  for bank, outline in after.banks {
    if is_kept.get(bank) == true { continue }
    for index, tail in outline.outlet.tails {
      invariant every at, move in moves {
        move.to.is_before(Place { bank, index })
          and move.is_between(before, after, is_kept)
          and every earlier in 0..at { moves[earlier].to.is_before(move.to) }
      }

      invariant every to: Place {
        if to.is_before(Place { bank, index })
            and is_kept.get(to.bank) != true
            and after.tail_at(to) is some(other)
            and places.has(other.node) {
          any move in moves { move.to == to }
        }
      }

      from = places.get(tail.node) else continue
      is_same_size = before.banks[from.bank].outlet.tails[from.index].capacity == tail.capacity
      moves.push(HistoryMove { from, to: Place { bank, index }, is_same_size })
    }
  }

  moves
}

// Returns where each strip's history is, unless its outlet is kept.
fn changed_tails(layout: Layout, is_kept: [Bool]) -> Map<Label, Place> {
  claim every node, place in result {
    layout.tail_at(place)?.node == node and is_kept.get(place.bank) != true
  }

  claim every place: Place {
    if layout.tail_at(place) is some(tail) and is_kept.get(place.bank) != true {
      result.has(tail.node)
    }
  }

  var places = Map<Label, Place>()
  for bank, outline in layout.banks {
    if is_kept.get(bank) == true { continue }
    for index, tail in outline.outlet.tails {
      invariant every place: Place {
        if place.is_before(Place { bank, index })
            and layout.tail_at(place) is some(other)
            and is_kept.get(place.bank) != true {
          places.has(other.node)
        }
      }

      places[tail.node] = Place { bank, index }
    }
  }

  places
}

fn tap_moves(before: Layout, after: Layout, is_kept: [Bool]) -> List<TapMove> {
  claim every move in result { move.is_between(before, after, is_kept) }
  claim every from: TapPlace {
    every to: TapPlace {
      if is_same_wire(before, after, from, to)
          and is_kept.get(from.bank) != true
          and is_kept.get(to.bank) != true {
        any move in result { move.to == to }
      }
    }
  }

  places = changed_wires(before, is_kept)
  var moves = List<TapMove>()
  wires = delayed_wires(after, is_kept)
  for at, (wire, to) in wires {
    invariant every done in 0..at {
      if places.has(wires[done].0) {
        any move in moves { move.to == wires[done].1 }
      }
    }

    if places.get(wire) is some(from) { moves.push(TapMove { from, to }) }
  }

  moves
}

// A wire's two ends.
type Ends = (Label, Label)

fn changed_wires(layout: Layout, is_kept: [Bool]) -> Map<Ends, TapPlace> {
  claim every wire, place in result {
    wire_at(layout, place) == wire and is_kept.get(place.bank) != true
  }

  claim every place: TapPlace {
    if wire_at(layout, place) is some(wire) and is_kept.get(place.bank) != true { result.has(wire) }
  }

  Map.of_pairs(delayed_wires(layout, is_kept))
}

// Leaves out those whose outlets are kept.
fn delayed_wires(layout: Layout, is_kept: [Bool]) -> List<(Ends, TapPlace)> {
  claim lists_wires(result, layout, is_kept, layout.banks.size, 0, 0)

  var wires = List<(Ends, TapPlace)>()
  for bank, outline in layout.banks {
    if is_kept.get(bank) == true { continue }
    for send, SendLayout { taps, .. } in outline.outlet.sends {
      for tap, wire in taps {
        invariant lists_wires(wires, layout, is_kept, bank, send, tap)

        from = outline.outlet.tails[wire.strip].node
        if wire.delay > 0 { wires.push(((from, wire.to), TapPlace { bank, send, tap })) }
      }
    }
  }

  wires
}

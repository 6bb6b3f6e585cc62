// Works out what one version of the graph takes over from the one before it, so that an audio
// thread only has to follow a list. The list's length goes with the size of the edit.

import ./layout { BankLayout, Layout, Place, SendLayout }
import ./wiring { Label }

// Which parts of a bank are just as they were in the last version's bank of that number.
pub data Kept {
  rack: Bool = false,
  outlet: Bool = false,
  routes: Bool = false,
  buffer: Bool = false,
}

pub fn Kept.is_whole(self) -> Bool { @rack and @outlet and @routes }

// That many processors, which are next to each other before and after.
pub data ProcessorMove { from: Place, to: Place, count: Size }

// A history that's the same size as before is handed over, and any other is copied.
pub data HistoryMove { from: Place, to: Place, is_same_size: Bool }

pub data TapPlace { bank: Size, send: Size, tap: Size }
pub data TapMove { from: TapPlace, to: TapPlace }

// The moves are only for the parts that aren't kept.
pub data Handover {
  kept: List<Kept> = [],
  processors: List<ProcessorMove> = [],
  histories: List<HistoryMove> = [],
  taps: List<TapMove> = [],
}

pub fn between(before: Layout, after: Layout) -> Handover {
  kept = List.filled_by(after.banks.size, bank => {
    if before.banks.get(bank) is some(earlier) {
      compare(earlier, after.banks[bank])
    } else {
      Kept {}
    }
  })

  racks = kept.map(parts => parts.rack)
  outlets = kept.map(parts => parts.outlet)
  Handover {
    kept,
    processors: processor_moves(before, after, racks),
    histories: history_moves(before, after, outlets),
    taps: tap_moves(before, after, outlets),
  }
}

fn compare(before: BankLayout, after: BankLayout) -> Kept {
  Kept {
    rack: before.rack == after.rack,
    outlet: before.outlet == after.outlet,
    routes: before.routes == after.routes,
    buffer: before.buffered_strips() == after.buffered_strips(),
  }
}

inline fn each_changed(layout: Layout, is_kept: [Bool], visit: fn(Size, BankLayout)) {
  for number, bank in layout.banks {
    if is_kept.get(number) != true { visit(number, bank) }
  }
}

fn processor_moves(before: Layout, after: Layout, is_kept: [Bool]) -> List<ProcessorMove> {
  var places = Map<Size, Place>(), moves = List<ProcessorMove>()
  each_changed(before, is_kept, (bank, outline) => {
    for index, processor in outline.rack.processors { places[processor] = Place { bank, index } }
  })

  each_changed(after, is_kept, (bank, outline) => {
    for index, processor in outline.rack.processors {
      from = places.get(processor) else continue
      to = Place { bank, index }
      if edit moves.last() is some(run) and run.goes_on_to(from, to) {
        run.count += 1
      } else {
        moves.push(ProcessorMove { from, to, count: 1 })
      }
    }
  })

  moves
}

fn ProcessorMove.goes_on_to(self, from: Place, to: Place) -> Bool {
  from == Place { ..@from, index: @from.index + @count }
    and to == Place { ..@to, index: @to.index + @count }
}

fn history_moves(before: Layout, after: Layout, is_kept: [Bool]) -> List<HistoryMove> {
  var places = Map<Label, Place>(), moves = List<HistoryMove>()
  each_changed(before, is_kept, (bank, outline) => {
    for index, tail in outline.outlet.tails { places[tail.node] = Place { bank, index } }
  })

  each_changed(after, is_kept, (bank, outline) => {
    for index, tail in outline.outlet.tails {
      from = places.get(tail.node) else continue
      is_same_size = before.banks[from.bank].outlet.tails[from.index].capacity == tail.capacity
      moves.push(HistoryMove { from, to: Place { bank, index }, is_same_size })
    }
  })

  moves
}

fn tap_moves(before: Layout, after: Layout, is_kept: [Bool]) -> List<TapMove> {
  var places = Map<(Label, Label), TapPlace>(), moves = List<TapMove>()
  each_delayed_wire(before, is_kept, (wire, place) => { places[wire] = place })
  each_delayed_wire(after, is_kept, (wire, to) => {
    if places.get(wire) is some(from) { moves.push(TapMove { from, to }) }
  })

  moves
}

inline fn each_delayed_wire(layout: Layout, is_kept: [Bool], visit: fn((Label, Label), TapPlace)) {
  each_changed(layout, is_kept, (bank, outline) => {
    for send, SendLayout { taps, .. } in outline.outlet.sends {
      for tap, wire in taps {
        from = outline.outlet.tails[wire.strip].node
        if wire.delay > 0 { visit((from, wire.to), TapPlace { bank, send, tap }) }
      }
    }
  })
}

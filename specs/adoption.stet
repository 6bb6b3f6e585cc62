// The words for claims about what each step of adopting or retiring a version does.

part of plan

// Whether no two moves begin at one seat, or end at one.
spec fn are_one_to_one(moves: [ProcessorMove]) -> Bool {
  are_in_order(moves) and every from: Place {
    every to: Place {
      every other: Place {
        if carry(moves, from, to) and carry(moves, from, other) { to == other }
      }
    }
  }
}

// Whether the seats at the two ends of each move have been exchanged, and no others have changed.
spec fn are_exchanged<P: Owned>(
  leaving: [Berth<P>],
  arriving: [Berth<P>],
  left: [Berth<P>],
  arrived: [Berth<P>],
  moves: [ProcessorMove],
) -> Bool {
  (every from: Place {
    every to: Place {
      if carry(moves, from, to) {
        identical(seat_in(arrived, to), seat_in(leaving, from))
          and identical(seat_in(left, from), seat_in(arriving, to))
      }
    }
  })
    and (every from: Place {
      identical(seat_in(left, from), seat_in(leaving, from))
        or any to: Place { carry(moves, from, to) }
    })
    and every to: Place {
      identical(seat_in(arrived, to), seat_in(arriving, to))
        or any from: Place { carry(moves, from, to) }
    }
}

// Whether the racks that are kept have been exchanged, among the first `end`.
spec fn are_kept<P: Owned>(
  leaving: [Berth<P>],
  arriving: [Berth<P>],
  left: [Berth<P>],
  arrived: [Berth<P>],
  kept: [Kept],
  end: Int,
) -> Bool {
  left.size == leaving.size
    and arrived.size == arriving.size
    and (every bank in 0..left.size {
      if bank < end and kept.get(bank)?.rack == true {
        bank < arrived.size
          and has_same_rack(left[bank], arriving[bank])
          and has_same_rack(arrived[bank], leaving[bank])
      } else {
        has_same_rack(left[bank], leaving[bank])
      }
    })
    and every bank in 0..arrived.size {
      (bank < min(end, left.size) and kept.get(bank)?.rack == true)
        or has_same_rack(arrived[bank], arriving[bank])
    }
}

// Whether the processors of the seats before `end`, and no others, have gone into `retired`.
spec fn is_retired_to<P: Owned>(
  end: Place,
  before: [Berth<P>],
  now: [Berth<P>],
  retired: [Retired<P>],
) -> Bool {
  (every place: Place {
    if place.is_before(end) {
      seat_in(now, place) is none
        and (seat_in(before, place) is none or any gone in retired { is_from(gone, before, place) })
    } else {
      identical(seat_in(now, place), seat_in(before, place))
    }
  })
    and every gone in retired {
      any place: Place { place.is_before(end) and is_from(gone, before, place) }
    }
}

spec fn is_from<P: Owned>(gone: Retired<P>, banks: [Berth<P>], place: Place) -> Bool {
  gone.node is :processor(number)
    and number_in(banks, place) == number
    and sits_at(banks, place, gone.processor)
}

spec fn have_same_outlets<P: Owned>(banks: [Berth<P>], others: [Berth<P>]) -> Bool {
  banks.size == others.size and every number in 0..banks.size {
    identical(outlet_in(banks, number), outlet_in(others, number))
  }
}

// Whether they only differ in what their histories hold.
spec fn have_same_sends<P: Owned>(banks: [Berth<P>], others: [Berth<P>]) -> Bool {
  banks.size == others.size and every number in 0..banks.size {
    if outlet_in(others, number) is some(other) {
      outlet_in(banks, number) is some(outlet)
        and outlet.histories.size == other.histories.size
        and identical(outlet, Outlet { ..other, histories: outlet.histories })
    }
  }
}

// Whether they only differ in their taps' silences and in their parcels.
spec fn have_same_histories<P: Owned>(banks: [Berth<P>], others: [Berth<P>]) -> Bool {
  banks.size == others.size and every number in 0..banks.size {
    has_same_histories(outlet_in(banks, number), outlet_in(others, number))
  }
}

spec fn has_same_histories(now: Outlet?, before: Outlet?) -> Bool {
  other = before else return now is none
  now is some(outlet)
    and identical(outlet.histories, other.histories)
    and outlet.frames_played == other.frames_played
    and outlet.has_wires_of(other)
}

spec fn are_apart(moves: [HistoryMove]) -> Bool {
  every at, move in moves {
    every earlier in 0..at {
      moves[earlier].from != move.from and moves[earlier].to != move.to
    }
  }
}

spec fn is_handed_over(
  source: History?,
  blank: History?,
  target: History?,
  is_same_size: Bool,
) -> Bool {
  source is some(earlier)
    and blank is some(empty)
    and target is some(later)
    and if is_same_size {
      identical(later, earlier)
    } else {
      later.longest_delay() == empty.longest_delay() and later.carries_on(earlier)
    }
}

// Whether the first `count` moves have been made, and nothing else has changed.
spec fn are_histories_moved<P: Owned>(
  leaving: [Berth<P>],
  arriving: [Berth<P>],
  left: [Berth<P>],
  arrived: [Berth<P>],
  moves: [HistoryMove],
  count: Int,
) -> Bool {
  require count <= moves.size

  (every at in 0..count {
    move = moves[at]
    is_handed_over(
      history_in(leaving, move.from),
      history_in(arriving, move.to),
      history_in(arrived, move.to),
      move.is_same_size,
    )
  })
    and every place: Place {
      (identical(history_in(left, place), history_in(leaving, place))
          or any at in 0..count { moves[at].from == place })
        and (identical(history_in(arrived, place), history_in(arriving, place))
          or any at in 0..count { moves[at].to == place })
    }
}

// Whether the first `count` moves have been made, and no other tap has changed.
spec fn are_taps_moved<P: Owned>(
  earlier: [Berth<P>],
  arriving: [Berth<P>],
  arrived: [Berth<P>],
  moves: [TapMove],
  count: Int,
) -> Bool {
  require count <= moves.size

  every to: TapPlace {
    if any at in 0..count { moves[at].to == to } {
      any at in 0..count {
        moves[at].to == to and is_continued(earlier, arrived, moves[at])
      }
    } else {
      tap_in(arrived, to) == tap_in(arriving, to)
    }
  }
}

spec fn is_continued<P: Owned>(earlier: [Berth<P>], later: [Berth<P>], move: TapMove) -> Bool {
  tap_in(earlier, move.from) is some(source)
    and tap_in(later, move.to) is some(tap)
    and tap.carries_on(source, played_in(earlier, move.from.bank))
}

spec fn are_outlets_kept<P: Owned>(
  leaving: [Berth<P>],
  arriving: [Berth<P>],
  arrived: [Berth<P>],
  kept: [Kept],
  end: Int,
) -> Bool {
  arrived.size == arriving.size and every bank in 0..arrived.size {
    is_kept = bank < min(end, leaving.size) and kept.get(bank)?.outlet == true
    identical(outlet_in(arrived, bank), outlet_in(if is_kept { leaving } else { arriving }, bank))
  }
}

spec fn has_same_delays(now: Outlet?, before: Outlet?) -> Bool {
  has_same_histories(now, before)
    and if now is some(outlet) and before is some(other) {
      every number, send in outlet.sends { send.taps == other.sends[number].taps }
    } else {
      true
    }
}

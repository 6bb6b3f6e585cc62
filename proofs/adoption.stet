// What each step of adopting or retiring a version does to the seats.

part of plan

proof fn places_of(layout: Layout) {
  claim every number: Size {
    layout.has(number) == any place: Place { layout.processor_at(place) == number }
  }

  prove every bank, outline in layout.banks {
    every index, number in outline.rack.processors {
      if bank <= 1 << 48 and index <= 1 << 48 {
        layout.processor_at(Place { bank, index }) == number
      }
    }
  }
}

// Whether no two moves begin at one seat, or end at one.
spec fn are_one_to_one(moves: [ProcessorMove]) -> Bool {
  are_in_order(moves) and every from: Place {
    every to: Place {
      every other: Place {
        if carry(moves, from, to) and carry(moves, from, other) { to == other }
      }
    }
  }
}

// Whether the seats at the two ends of each move have been exchanged, and no others have changed.
spec fn are_exchanged<P: Owned>(
  leaving: [Berth<P>],
  arriving: [Berth<P>],
  left: [Berth<P>],
  arrived: [Berth<P>],
  moves: [ProcessorMove],
) -> Bool {
  (every from: Place {
    every to: Place {
      if carry(moves, from, to) {
        identical(seat_in(arrived, to), seat_in(leaving, from))
          and identical(seat_in(left, from), seat_in(arriving, to))
      }
    }
  })
    and (every from: Place {
      identical(seat_in(left, from), seat_in(leaving, from))
        or any to: Place { carry(moves, from, to) }
    })
    and every to: Place {
      identical(seat_in(arrived, to), seat_in(arriving, to))
        or any from: Place { carry(moves, from, to) }
    }
}

// Whether the racks that are kept have been exchanged, among the first `end`.
spec fn are_kept<P: Owned>(
  leaving: [Berth<P>],
  arriving: [Berth<P>],
  left: [Berth<P>],
  arrived: [Berth<P>],
  kept: [Kept],
  end: Int,
) -> Bool {
  left.size == leaving.size
    and arrived.size == arriving.size
    and (every bank in 0..left.size {
      if bank < end and kept.get(bank)?.rack == true {
        bank < arrived.size
          and has_same_rack(left[bank], arriving[bank])
          and has_same_rack(arrived[bank], leaving[bank])
      } else {
        has_same_rack(left[bank], leaving[bank])
      }
    })
    and every bank in 0..arrived.size {
      (bank < min(end, left.size) and kept.get(bank)?.rack == true)
        or has_same_rack(arrived[bank], arriving[bank])
    }
}

// Whether the processors of the seats before `end`, and no others, have gone into `retired`.
spec fn is_retired_to<P: Owned>(
  end: Place,
  before: [Berth<P>],
  now: [Berth<P>],
  retired: [Retired<P>],
) -> Bool {
  (every place: Place {
    if place.is_before(end) {
      seat_in(now, place) is none
        and (seat_in(before, place) is none or any gone in retired { is_from(gone, before, place) })
    } else {
      identical(seat_in(now, place), seat_in(before, place))
    }
  })
    and every gone in retired {
      any place: Place { place.is_before(end) and is_from(gone, before, place) }
    }
}

spec fn is_from<P: Owned>(gone: Retired<P>, banks: [Berth<P>], place: Place) -> Bool {
  gone.node is :processor(number)
    and number_in(banks, place) == number
    and sits_at(banks, place, gone.processor)
}

// `unseated` and `seated` are the two plans' banks once the processors have been moved, and `left`
// and `arrived` are the plans at the end.
proof fn processors_arrive<P: Owned>(
  playing: Plan<P>,
  waiting: Plan<P>,
  unseated: [Berth<P>],
  seated: [Berth<P>],
  stages: Stages<P>,
  left: Plan<P>,
  arrived: Plan<P>,
) {
  require playing.is_whole(),
    waiting.is_next_after(playing.layout),
    left.layout == playing.layout,
    arrived.layout == waiting.layout
  require have_same_seats(unseated, playing.banks), have_same_seats(seated, waiting.banks)
  require are_exchanged(playing.banks, waiting.banks, unseated, seated, waiting.handover.processors)
  require have_same_racks(stages.left, unseated), have_same_racks(stages.with_taps, seated)
  require are_kept(
    stages.left, stages.with_taps, left.banks, arrived.banks, waiting.handover.kept,
    waiting.handover.kept.size,
  )

  claim arrived.has_taken_over(playing, waiting, left)

  (before, after) = (playing.layout, waiting.layout)
  places_of(before)
  places_of(after)
  prove arrived.is_whole()
  prove every from: Place {
    every to: Place {
      if is_survivor(before, after, from, to) {
        identical(seat_in(arrived.banks, to), seat_in(playing.banks, from))
          and seat_in(left.banks, from) is none
      }
    }
  }

  prove every to: Place {
    if after.processor_at(to) is some(number) and not before.has(number) {
      identical(seat_in(arrived.banks, to), seat_in(waiting.banks, to))
        and number_in(waiting.banks, to) == number
    }
  }

  prove every from: Place {
    if before.processor_at(from) is some(number) and not after.has(number) {
      identical(seat_in(left.banks, from), seat_in(playing.banks, from))
        and number_in(left.banks, from) == number
    }
  }

  prove every place: Place {
    number_in(arrived.banks, place) == after.processor_at(place)
      and number_in(playing.banks, place) == before.processor_at(place)
  }

  prove left.is_labeled()
}

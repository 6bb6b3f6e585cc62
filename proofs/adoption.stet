// Why the steps of adopting a version bring each processor to its seat.

part of plan

proof fn places_of(layout: Layout) {
  claim every number: Size {
    layout.has(number) == any place: Place { layout.processor_at(place) == number }
  }

  prove every bank, outline in layout.banks {
    every index, number in outline.rack.processors {
      if bank <= 1 << 48 and index <= 1 << 48 {
        layout.processor_at(Place { bank, index }) == number
      }
    }
  }
}

// `unseated` and `seated` are the two plans' banks once the processors have been moved, and `left`
// and `arrived` are the plans at the end.
proof fn processors_arrive<P: Owned>(
  playing: Plan<P>,
  waiting: Plan<P>,
  unseated: [Berth<P>],
  seated: [Berth<P>],
  stages: Stages<P>,
  left: Plan<P>,
  arrived: Plan<P>,
) {
  require playing.is_whole(),
    waiting.is_next_after(playing.layout),
    left.layout == playing.layout,
    arrived.layout == waiting.layout
  require have_same_seats(unseated, playing.banks), have_same_seats(seated, waiting.banks)
  require are_exchanged(playing.banks, waiting.banks, unseated, seated, waiting.handover.processors)
  require have_same_racks(stages.left, unseated), have_same_racks(stages.with_taps, seated)
  require are_kept(
    stages.left, stages.with_taps, left.banks, arrived.banks, waiting.handover.kept,
    waiting.handover.kept.size,
  )

  claim arrived.has_taken_over(playing, waiting, left)

  (before, after) = (playing.layout, waiting.layout)
  places_of(before)
  places_of(after)
  prove arrived.is_whole()
  prove every from: Place {
    every to: Place {
      if is_survivor(before, after, from, to) {
        identical(seat_in(arrived.banks, to), seat_in(playing.banks, from))
          and seat_in(left.banks, from) is none
      }
    }
  }

  prove every to: Place {
    if after.processor_at(to) is some(number) and not before.has(number) {
      identical(seat_in(arrived.banks, to), seat_in(waiting.banks, to))
        and number_in(waiting.banks, to) == number
    }
  }

  prove every from: Place {
    if before.processor_at(from) is some(number) and not after.has(number) {
      identical(seat_in(left.banks, from), seat_in(playing.banks, from))
        and number_in(left.banks, from) == number
    }
  }

  prove every place: Place {
    number_in(arrived.banks, place) == after.processor_at(place)
      and number_in(playing.banks, place) == before.processor_at(place)
  }

  prove left.is_labeled()
}

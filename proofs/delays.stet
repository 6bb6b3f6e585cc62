// Why the steps of adopting a version keep each surviving wire's samples.

part of plan

// The banks of the two plans as `adopt` goes: once the histories have been moved, once the taps
// have, and at its end.
spec data Stages<P: Owned> {
  left: List<Berth<P>>,
  with_histories: List<Berth<P>>,
  with_taps: List<Berth<P>>,
  arrived: List<Berth<P>>,
}

spec fn Stages.lead_from(self, playing: Plan<P>, waiting: Plan<P>) -> Bool {
  moves = waiting.handover
  playing.is_wired()
    and waiting.is_wired_after(playing.layout)
    and have_same_sends(@left, playing.banks)
    and have_same_sends(@with_histories, waiting.banks)
    and are_histories_moved(
      playing.banks, waiting.banks, @left, @with_histories, moves.histories, moves.histories.size,
    )
    and have_same_histories(@with_taps, @with_histories)
    and are_taps_moved(@left, @with_histories, @with_taps, moves.taps, moves.taps.size)
    and are_outlets_kept(@left, @with_taps, @arrived, moves.kept, moves.kept.size)
}

proof fn history_arrives<P: Owned>(
  playing: Plan<P>,
  waiting: Plan<P>,
  stages: Stages<P>,
  to: Place,
) {
  require stages.lead_from(playing, waiting), waiting.layout.tail_at(to) is not none

  claim history_in(stages.arrived, to) is some(history)
    and waiting.layout.tail_at(to) is some(tail)
    and history.longest_delay() == tail.capacity - tile_size
  claim every from: Place {
    if is_same_tail(playing.layout, waiting.layout, from, to) {
      history_in(stages.arrived, to) is some(later)
        and history_in(playing.banks, from) is some(earlier)
        and later.carries_on(earlier)
    }
  }

  // A kept outlet brings its own histories, which needs no step. Any other's were settled when the
  // histories were moved, and the later stages leave them alone.
  if not waiting.handover.keeps_outlet(to.bank) {
    prove identical(history_in(stages.arrived, to), history_in(stages.with_histories, to))
  }
}

proof fn taps_arrive<P: Owned>(playing: Plan<P>, waiting: Plan<P>, stages: Stages<P>, bank: Size) {
  require stages.lead_from(playing, waiting), bank < waiting.layout.banks.size

  claim outlet_in(stages.arrived, bank) is some(outlet)
    and has_taps(outlet, waiting.layout.banks[bank].outlet)
}

proof fn tap_is_in_reach<P: Owned>(layout: Layout, banks: [Berth<P>], place: TapPlace) {
  require layout.has_sound_tails(), tap_at(layout, place) is not none
  require outlet_in(banks, place.bank) is some(outlet)
    and has_taps(outlet, layout.banks[place.bank].outlet)

  claim tap_at(layout, place) is some(outline)
    and tap_in(banks, place) is some(tap)
    and tap.strip == outline.strip
    and tap.delay == outline.delay
    and layout.tail_at(Place { bank: place.bank, index: tap.strip }) is some(tail)
    and tail.capacity >= tap.delay + tile_size
}

proof fn moved_wire_arrives<P: Owned>(
  playing: Plan<P>,
  waiting: Plan<P>,
  stages: Stages<P>,
  move: TapMove,
) {
  require stages.lead_from(playing, waiting), not waiting.handover.keeps_outlet(move.to.bank)
  require is_same_wire(playing.layout, waiting.layout, move.from, move.to)
  require is_continued(stages.left, stages.with_taps, move)

  claim tap_at(waiting.layout, move.to) is some(tap)
    and waiting_in(stages.arrived, move.to)
      == resized(waiting_in(playing.banks, move.from), tap.delay)

  taps_arrive(playing, waiting, stages, move.to.bank)
  tap_is_in_reach(playing.layout, playing.banks, move.from)
  tap_is_in_reach(waiting.layout, stages.arrived, move.to)
  prove tap_in(stages.left, move.from) == tap_in(playing.banks, move.from)
  prove played_in(stages.left, move.from.bank) == played_in(playing.banks, move.from.bank)
  prove tap_in(stages.arrived, move.to) == tap_in(stages.with_taps, move.to)
  prove played_in(stages.arrived, move.to.bank) == 0
  if tap_in(playing.banks, move.from) is some(source)
      and tap_in(stages.arrived, move.to) is some(tap) {
    from = Place { bank: move.from.bank, index: source.strip }
    to = Place { bank: move.to.bank, index: tap.strip }
    prove is_same_tail(playing.layout, waiting.layout, from, to)
    history_arrives(playing, waiting, stages, to)
    prove history_in(playing.banks, from) is some(history)
      and source.delay <= history.longest_delay()
  }
}

proof fn wire_arrives<P: Owned>(
  playing: Plan<P>,
  waiting: Plan<P>,
  stages: Stages<P>,
  to: TapPlace,
) {
  require stages.lead_from(playing, waiting), tap_at(waiting.layout, to) is not none

  claim has_delay_of(waiting.layout, stages.arrived, to, playing)

  taps_arrive(playing, waiting, stages, to.bank)
  tap_is_in_reach(waiting.layout, stages.arrived, to)
  if tap_in(stages.arrived, to) is some(tap) {
    strip = Place { bank: to.bank, index: tap.strip }
    if waiting.handover.keeps_outlet(to.bank) {
      prove tap_at(playing.layout, to) == tap_at(waiting.layout, to)
      prove identical(history_in(stages.left, strip), history_in(playing.banks, strip))
    } else if waiting.handover.taps.first_where(
      move => move.to == to and is_continued(stages.left, stages.with_taps, move)
    ) is some(move) {
      moved_wire_arrives(playing, waiting, stages, move)
    } else {
      prove waiting_in(stages.arrived, to) == resized([], tap.delay)
    }
  }
}

proof fn delays_arrive<P: Owned>(playing: Plan<P>, waiting: Plan<P>, stages: Stages<P>) {
  require stages.lead_from(playing, waiting)

  claim are_wired(waiting.layout, stages.arrived)
  claim every to: TapPlace { has_delay_of(waiting.layout, stages.arrived, to, playing) } by {
    if tap_at(waiting.layout, to) is not none { wire_arrives(playing, waiting, stages, to) }
  }

  prove every bank, outline in waiting.layout.banks {
    every index in 0..outline.outlet.tails.size {
      outlet_in(stages.arrived, bank) is some(outlet) and fits(outlet, outline.outlet, index)
    }
  } by {
    history_arrives(playing, waiting, stages, Place { bank, index })
  }
}

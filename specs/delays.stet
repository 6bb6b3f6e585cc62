// The words for claims about what's on its way along a plan's wires.

part of plan

// Whether it has the taps and the histories that its layout gives it, so that each tap's history is
// long enough.
pub spec fn Plan.is_wired(self) -> Bool { are_wired(@layout, @banks) }

spec fn are_wired<P: Owned>(layout: Layout, banks: [Berth<P>]) -> Bool {
  layout.has_sound_tails()
    and banks.size == layout.banks.size
    and every number, bank in layout.banks { is_wired_as(outlet_in(banks, number), bank.outlet) }
}

spec fn is_wired_as(found: Outlet?, layout: OutletLayout) -> Bool {
  found is some(outlet)
    and has_taps(outlet, layout)
    and every strip in 0..outlet.histories.size { fits(outlet, layout, strip) }
}

// Whether it was made to take over the delays of a plan with that layout, and hasn't yet.
pub spec fn Plan.is_wired_after(self, before: Layout) -> Bool {
  @layout.has_sound_tails()
    and @handover.is_between(before, @layout)
    and @handover.has_delays_between(before, @layout)
    and @banks.size == @layout.banks.size
    and every number, bank in @layout.banks {
      @handover.keeps_outlet(number)
        or awaits_delays(@banks, number, bank.outlet, @handover.histories)
    }
}

// Whether each wire that `playing` had too has kept the newest samples that fit, after silence if
// its delay has grown, and each new wire is silent.
pub spec fn Plan.has_delays_of(self, playing: Plan<P>) -> Bool {
  every to: TapPlace { has_delay_of(@layout, @banks, to, playing) }
}

spec fn has_delay_of<P: Owned>(
  layout: Layout,
  banks: [Berth<P>],
  to: TapPlace,
  playing: Plan<P>,
) -> Bool {
  tap = tap_at(layout, to) else return true
  if any from: TapPlace { is_same_wire(playing.layout, layout, from, to) } {
    any from: TapPlace {
      is_same_wire(playing.layout, layout, from, to)
        and waiting_in(banks, to) == resized(waiting_in(playing.banks, from), tap.delay)
    }
  } else {
    waiting_in(banks, to) == resized([], tap.delay)
  }
}

spec fn awaits_delays<P: Owned>(
  banks: [Berth<P>],
  bank: Int,
  layout: OutletLayout,
  moves: [HistoryMove],
) -> Bool {
  outlet_in(banks, bank) is some(outlet)
    and has_taps(outlet, layout)
    and is_unplayed(outlet)
    and every strip in 0..outlet.histories.size {
      fits(outlet, layout, strip) or is_inherited(moves, bank, strip)
    }
}

spec fn is_inherited(moves: [HistoryMove], bank: Int, strip: Int) -> Bool {
  any move in moves {
    move.is_same_size and move.to.bank == bank and move.to.index == strip
  }
}

spec fn outlet_in<P: Owned>(banks: [Berth<P>], number: Int) -> Outlet? {
  if banks.get(number) is some(some(bank)) { bank.value.outlet } else { none }
}

spec fn history_in<P: Owned>(banks: [Berth<P>], place: Place) -> History? {
  outlet = outlet_in(banks, place.bank) else return none
  outlet.histories.get(place.index)
}

spec fn tap_in<P: Owned>(banks: [Berth<P>], place: TapPlace) -> Tap? {
  outlet = outlet_in(banks, place.bank) else return none
  send = outlet.sends.get(place.send) else return none
  send.taps.get(place.tap)
}

spec fn played_in<P: Owned>(banks: [Berth<P>], number: Int) -> Int {
  outlet_in(banks, number)?.frames_played else 0
}

spec fn waiting_in<P: Owned>(banks: [Berth<P>], place: TapPlace) -> [Sample] {
  tap = tap_in(banks, place) else return []
  history = history_in(banks, Place { bank: place.bank, index: tap.strip }) else return []
  tap.waiting(history, played_in(banks, place.bank))
}

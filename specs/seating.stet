// The words for claims about which processors a plan has.

part of plan

// Whether it has that processor, under that number.
pub spec fn Plan.holds(self, number: Size, processor: P) -> Bool {
  any place: Place {
    number_in(@banks, place) == number and sits_at(@banks, place, processor)
  }
}

// Whether all of its banks are here, with the racks that its layout gives them.
pub spec fn Plan.is_whole(self) -> Bool {
  @layout.seats_each_once()
    and @banks.size == @layout.banks.size
    and every number, bank in @layout.banks { has_rack(@banks[number], bank.rack) }
}

// Whether it was made to take over from a plan with that layout, and hasn't yet.
pub spec fn Plan.is_next_after(self, before: Layout) -> Bool {
  @layout.seats_each_once()
    and @handover.is_between(before, @layout)
    and @banks.size == @layout.banks.size
    and (every number, bank in @layout.banks {
      awaits(@banks[number], bank.rack, @handover.kept[number])
    })
    and every place: Place {
      if @layout.processor_at(place) is some(number) and before.has(number) {
        seat_in(@banks, place) is none
      }
    }
}

// Whether it's what `waiting` became when it replaced `playing`, which became `left`. A survivor
// carries on just as it was, a newcomer arrives, and the others are left to be retired.
pub spec fn Plan.has_taken_over(self, playing: Plan<P>, waiting: Plan<P>, left: Plan<P>) -> Bool {
  @is_whole() and left.is_labeled() and every number: Size {
    every processor: P {
      was_playing = playing.holds(number, processor)
      survives = waiting.layout.has(number)
      @holds(number, processor) == ((was_playing and survives) or waiting.holds(number, processor))
        and left.holds(number, processor) == (was_playing and not survives)
    }
  }
}

// Whether it has done that, and then made its settings.
pub spec fn Plan.has_switched<P: Processor>(
  self,
  playing: Plan<P>,
  waiting: Plan<P>,
  left: Plan<P>,
) -> Bool {
  @is_whole() and left.is_labeled() and every number: Size {
    every processor: P {
      was_playing = playing.holds(number, processor)
      survives = waiting.layout.has(number)
      is_given = (was_playing and survives) or waiting.holds(number, processor)
      @has_as_set(number, processor, waiting.setting_of(number), is_given)
        and left.holds(number, processor) == (was_playing and not survives)
    }
  }
}

// Whether each of its processors is where its layout says, so that no two have the same number.
pub spec fn Plan.is_labeled(self) -> Bool {
  @layout.seats_each_once() and every place: Place {
    if seat_in(@banks, place) is not none {
      number_in(@banks, place) is some(number) and @layout.processor_at(place) == number
    }
  }
}

pub spec fn includes<P: Owned>(retired: [Retired<P>], number: Size, processor: P) -> Bool {
  any gone in retired {
    gone.node == :processor(number) and identical(gone.processor, processor)
  }
}

pub spec fn are_different<P: Owned>(retired: [Retired<P>]) -> Bool {
  every later, gone in retired {
    every at in 0..later { retired[at].node != gone.node }
  }
}

spec fn has_rack<P: Owned>(berth: Berth<P>, layout: RackLayout) -> Bool {
  berth is some(bank)
    and bank.value.rack.layout == layout
    and bank.value.rack.seats.size == layout.processors.size
}

spec fn awaits<P: Owned>(berth: Berth<P>, layout: RackLayout, kept: Kept) -> Bool {
  if kept.is_whole() { return berth is none }
  if kept.rack {
    berth is some(bank) and bank.value.rack.seats.is_empty()
  } else {
    has_rack(berth, layout)
  }
}

spec fn seat_in<P: Owned>(banks: [Berth<P>], place: Place) -> P? {
  if banks.get(place.bank) is some(some(bank)) and place.index < bank.value.rack.seats.size {
    bank.value.rack.seats[place.index]
  } else {
    none
  }
}

spec fn sits_at<P: Owned>(banks: [Berth<P>], place: Place, processor: P) -> Bool {
  seat_in(banks, place) is some(seated) and identical(seated, processor)
}

spec fn number_in<P: Owned>(banks: [Berth<P>], place: Place) -> Size? {
  if banks.get(place.bank) is some(some(bank)) {
    bank.value.rack.layout.processors.get(place.index)
  } else {
    none
  }
}

// Whether they have the same banks and seats, whoever is in those.
spec fn have_same_seats<P: Owned>(banks: [Berth<P>], others: [Berth<P>]) -> Bool {
  banks.size == others.size
    and every number in 0..banks.size { has_same_seats(banks[number], others[number]) }
}

pub spec fn has_same_seats<P: Owned>(berth: Berth<P>, other: Berth<P>) -> Bool {
  bank = berth else return other is none
  other is some(twin)
    and bank.value.rack.layout == twin.value.rack.layout
    and bank.value.rack.seats.size == twin.value.rack.seats.size
}

spec fn have_same_racks<P: Owned>(banks: [Berth<P>], others: [Berth<P>]) -> Bool {
  banks.size == others.size
    and every number in 0..banks.size { has_same_rack(banks[number], others[number]) }
}

spec fn has_same_rack<P: Owned>(berth: Berth<P>, other: Berth<P>) -> Bool {
  bank = berth else return other is none
  other is some(twin) and identical(bank.value.rack, twin.value.rack)
}

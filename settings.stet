// How a commit's settings reach its processors, which the editor no longer has.

part of plan

data SeatSetting { place: Place, setting: Setting }

// Looks up the processors' seats, so that an audio thread doesn't have to.
fn with_seats(settings: Map<Node, Setting>, layout: Layout) -> Map<Size, SeatSetting> {
  claim are_seated(result, layout)
  claim every number: Size {
    result.get(number)?.setting
      == if layout.has(number) { settings.get(:processor(number)) } else { none }
  }

  var seated = Map<Size, SeatSetting>()
  if settings.is_empty() { return seated }

  for bank, outline in layout.banks {
    for index, number in outline.rack.processors {
      invariant every other, each in seated {
        layout.processor_at(each.place) == other and settings.get(:processor(other)) == each.setting
      }

      invariant every place: Place {
        if place.is_before(Place { bank, index }) and layout.processor_at(place) is some(other) {
          seated.has(other) == settings.has(:processor(other))
        }
      }

      setting = settings.get(:processor(number)) else continue
      seated[number] = SeatSetting { place: Place { bank, index }, setting }
    }
  }

  proof places_of(layout)
  seated
}

// A version does this once it has all of its processors, and before its first block.
pub fn Plan.make_settings<P: Processor>(edit self) {
  claim have_same_seats(@banks, old @banks) and have_same_outlets(@banks, old @banks)
  claim if (old self).is_whole() {
    every number: Size {
      every processor: P {
        @has_as_set(number, processor, @setting_of(number), (old self).holds(number, processor))
      }
    }
  }

  spec before = @banks
  for _, SeatSetting { place, setting } in @settings {
    invariant every other: Place {
      if @layout.processor_at(other) is some(number)
          and @settings.get(number) is some(each)
          and each.place == other
          and not _rest.has(number) {
        is_seat_after(seat_in(@banks, other), seat_in(before, other), each.setting)
      } else {
        identical(seat_in(@banks, other), seat_in(before, other))
      }
    }

    lent_effects.set(edit bank_in(edit @banks[place.bank]).rack.seats[place.index], setting)
  }
}

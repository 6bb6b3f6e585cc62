// How a commit's settings reach its processors, which the editor no longer has.

part of plan

data SeatSetting { place: Place, setting: Setting }

// Looks up the processors' seats, so that an audio thread only has to follow a list.
fn by_seat(settings: Map<Node, Setting>, layout: Layout) -> List<SeatSetting> {
  var seated = List<SeatSetting>()
  if settings.is_empty() { return seated }

  for bank, outline in layout.banks {
    for index, number in outline.rack.processors {
      setting = settings.get(:processor(number)) else continue
      seated.push(SeatSetting { place: Place { bank, index }, setting })
    }
  }

  seated
}

// A version does this once it has all of its processors, and before its first block.
pub fn Plan.make_settings<P: Processor>(edit self) {
  for SeatSetting { place, setting } in @settings {
    effects.set_lent_effect(edit bank_in(edit @banks[place.bank]).rack.seats[place.index], setting)
  }
}

// The words for claims about a plan's settings.

part of plan

pub spec fn Plan.setting_of(self, number: Size) -> Setting? { @settings.get(number)?.setting }

spec fn are_seated(settings: Map<Size, SeatSetting>, layout: Layout) -> Bool {
  every number, each in settings { layout.processor_at(each.place) == number }
}

// Whether it has that processor under that number if it was given it, changed only by the setting.
pub spec fn Plan.has_as_set<P: Processor>(
  self,
  number: Size,
  processor: P,
  setting: Setting?,
  is_given: Bool,
) -> Bool {
  made = setting else return @holds(number, processor) == is_given
  not is_given or any now: P {
    @holds(number, now) and lent_effects.is_lender_after(now, processor, made)
  }
}

spec fn is_seat_after<P: Processor>(seat: P?, before: P?, setting: Setting) -> Bool {
  seat is some(now)
    and before is some(earlier)
    and lent_effects.is_lender_after(now, earlier, setting)
}

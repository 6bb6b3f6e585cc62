// A processor may lend a stock effect, which is then run in its place. The effect stays inside the
// processor, and is borrowed afresh for each use. This is the only code that asks for it:
//
// - `inspect` decides whether a processor counts as lent, when it's added to a patch.
// - `set` changes the effect, when a version with a new level or ceiling begins.
// - `run` plays it by itself, in a strip that has other processors too.
// - side_by_side.stet plays strips that are all lent, and gets at their effects by `borrow`.

import ./effects { Effect }
import ./knobs { Knob, Setting }
import ./modes { Profile }
import ./processor { Processor }
import ./tile { Sample }

// It's lent if what it lends could stand in for its `process`, and then has that effect's knob.
pub fn inspect<P: Processor>(edit processor: P, latency: Size) -> Profile {
  var loans = 0, is_as_late = false, knob: Knob? = none
  processor.lend_stock_effect((edit effect) => {
    loans += 1
    is_as_late = effect.latency() == latency
    knob = effect.knob()
  })

  if loans == 1 and is_as_late { return Profile { is_lent: true, knob } }
  Profile { is_heavy: processor.is_heavy() }
}

// Sets the effect that's lent by the processor in that seat.
pub fn set<P: Processor>(edit seat: P?, setting: Setting) {
  claim seat is some(now) and old seat is some(before) and is_lender_after(now, before, setting)

  borrow(edit seat, (edit effect) => effect.set(setting))
}

// This says nothing of a processor that doesn't tell proofs what it lends.
pub spec fn is_lender_after<P: Processor>(now: P, before: P, setting: Setting) -> Bool {
  earlier = before.effect_for_proofs() else return true
  now.effect_for_proofs() is some(effect) and effect.is_after(earlier, setting)
}

// Runs the effect that's lent by the processor in that seat, by itself.
pub fn run<P: Processor>(edit seat: P?, edit samples: [Sample]) {
  borrow(edit seat, (edit effect) => effect.process_by_tiles(edit samples))
}

// Calls `use_effect` once, with the effect that's lent by the processor in that seat.
pub inline fn borrow<P: Processor>(edit seat: P?, use_effect: fn(edit Effect)) {
  edit processor = seat else panic("a running strip has all of its processors")
  var is_lent = false
  processor.lend_stock_effect((edit effect) => {
    if is_lent {
      panic("a processor that lent one effect when it was added has now lent two")
    }

    is_lent = true
    use_effect(edit effect)
  })

  if not is_lent {
    panic("a processor that lent an effect when it was added has now lent none")
  }
}

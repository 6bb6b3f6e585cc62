// How a strip is run. That follows from what its processors said when they were added.

import ./knobs { Knob }

// What a processor said of itself.
pub data Profile {
  // Whether a stock effect that it lends is run in place of its own `process`.
  is_lent: Bool = false,
  // Whether its own `process` is run, and is slow.
  is_heavy: Bool = false,
  knob: Knob? = none,
}

// A strip that's all lent effects runs `side_by_side` with others, a tile at a time. Any other runs
// a whole block through each processor in turn. It's `batched` with others of its kind, or if it
// has a heavy processor, it's run `alone`.
//
// `order` sorts strips that are otherwise alike. A plan's front banks have to come first, and
// they're side by side.
pub table Mode | order: Size {
  side_by_side | 0
  batched      | 1
  alone        | 2
}

pub table mode_for(are_all_lent: Bool, is_any_heavy: Bool) -> Mode {
  true  | _     => :side_by_side
  false | false => :batched
  false | true  => :alone
}

// What a graph asks of the things that it runs.

import ./effects { Effect }
import ./tile { Sample }

// An effect, a generator or a recorder, with one channel in and one out. A switch moves processors,
// so keep the type under about 1 KB, with any long run of samples in a List and not an array.
pub trait Processor: Owned {
  // How many frames late its output is. This is asked once, when it's added to a patch.
  latency(self) -> Size uses nothing

  // Replaces one block of its input with its output. The input is the mix of the wires that lead
  // to it, or silence if there are none.
  process(edit self, edit samples: [Sample]) uses nothing
    claim never allocates
    claim never frees

  // Whether a block takes it long enough, about 10 us or more, to be worth a thread to itself. The
  // helpers share such processors one by one, and any others in batches. This is asked once, when
  // it's added to a patch. It changes no sample, and is ignored if a lent effect is run instead.
  is_heavy(self) -> Bool uses nothing { false }

  // If this processor is just a stock effect, as one case of your own variant may be, call `borrow`
  // once with that effect. The engine then always runs it in place of `process`, and side by side
  // with others where it can, which is several times faster. Lend the same effect for as long as
  // the processor lives, and not a copy of it, since that's where a patch puts a new level or
  // ceiling.
  //
  // If it lends several when it's added, or one whose latency isn't its own, `process` is run. One
  // that lends just one then, and later lends none or several, panics in that block.
  lend_stock_effect(edit self, _borrow: fn(edit Effect)) uses nothing {
    claim never allocates
    claim never frees
  }

  // The effect that it lends, for the claims about settings. It's never run, and can be left out.
  spec effect_for_proofs(self) -> Effect? { none }
}

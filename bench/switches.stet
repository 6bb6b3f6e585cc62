// A benchmark, and also a test, which test/switch_times.sh runs.
//
// Times a change of latency, and fails if a block that adopts it, or one that follows, takes over
// ten times as long as a block that adopts a gain.

import ./held_back { Means, Trial }

fn main() -> u8 {
  args = Env.args()
  means = match args {
    [_, _, _] => Means.limiter
    [_, _, _, name] => Means.from_name(name.utf8_lossy()) else return usage()
    else => return usage()
  }

  [delay, change, gap] = args[..3].map(arg => arg.to_int() else -1) else return usage()
  if delay < 0 or change < 1 or gap < 0 { return usage() }

  trial = Trial { held_back: delay, change, gap, means }
  (gain, times) = (Trial { ..trial, change: 0 }.measure().growing, trial.measure())
  Console.print("{trial}, in us: gain {gain}, {times}")
  if times.slowest() <= 10 * gain { return 0 }
  Log.line("that's over ten times as long as with a gain")
  1
}

fn usage() -> u8 {
  Log.line("usage: switches DELAY CHANGE GAP [limiter | output_pin | track_pins | moves]")
  Log.line("GAP is in blocks, and the other numbers are in frames")
  2
}

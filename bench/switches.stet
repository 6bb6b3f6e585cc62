// Times a change of latency, and fails if a block that adopts it, or one that follows, takes over
// ten times as long as a block that adopts a gain.

import ./held_back { Trial }

fn main() -> u8 {
  [delay, change, gap] = Env.args().map(arg => arg.to_int() else -1) else return usage()
  if delay < 0 or change < 1 or gap < 0 { return usage() }

  trial = Trial { held_back: delay, change, gap }
  (gain, times) = (Trial { ..trial, change: 0 }.measure().growing, trial.measure())
  Console.print("{trial}, in us: gain {gain}, {times}")
  if times.slowest() <= 10 * gain { return 0 }
  Log.line("that's over ten times as long as with a gain")
  1
}

fn usage() -> u8 {
  Log.line("usage: switches DELAY CHANGE GAP, where GAP is in blocks and the others in frames")
  2
}

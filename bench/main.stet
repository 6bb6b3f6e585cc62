// Times a made-up session, and checks its samples against a single-threaded run.

import ./stage { Stage }

fn main() -> u8 {
  numbers = Env.args().map(arg => arg.to_int() else -1)
  [tracks, frames, blocks, helpers, edited] = numbers else return usage()
  if tracks < 1 or frames < 1 or blocks < 1 { return usage() }
  if not (0 <= helpers <= 253 and 0 <= edited <= 1) { return usage() }

  session = Stage { tracks, frames, blocks }
  heard = session.play_live(helpers, is_edited: edited == 1)
  micros = heard.timings.map(block => block.micros()).sorted()
  Console.print(
    "{heard.timings[blocks - 1].version} versions; us a block: median {micros[blocks / 2]}, "
      + "99% {micros[blocks * 99 / 100]}, worst {micros[blocks - 1]}"
  )

  if session.matches_one_thread(heard) { return 0 }
  Log.line("the samples differ from a single-threaded run")
  1
}

fn usage() -> u8 {
  Log.line("usage: bench TRACKS FRAMES BLOCKS HELPERS EDITED, where EDITED is 0 or 1")
  2
}

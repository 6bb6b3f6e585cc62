// The other tests simulate their threads. This one races real ones, including more of them than
// most machines have cores.

import ../bench/stage { Stage }

fn main() -> u8 {
  // The second has enough tracks for the helpers to be dealt some.
  sessions = [
    Stage { tracks: 24, frames: 32, blocks: 3000 },
    Stage { tracks: 330, frames: 80, blocks: 300 },
  ]
  for session in sessions {
    for helpers in [0, 2, 12] {
      heard = session.play_live(helpers, is_edited: true)
      if not heard.timings.any(block => block.version > 1) {
        Log.line("with {helpers} helpers, no edit was ever heard")
        return 1
      }

      if not session.matches_one_thread(heard) {
        Log.line("with {helpers} helpers, the samples differ from a single-threaded run")
        return 1
      }
    }
  }

  0
}

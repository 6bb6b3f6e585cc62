// What the timed programs share: a session on real threads, and one way to time its blocks.

import clock { FineClock }
import cores
import rewire { Engine, Patch, Processor, Sample, WiringError }
import tasks { Notify }

// Which version played a block, and how long that took.
pub data Timing { version: Size = 0, nanos: Int = 0 }

pub fn Timing.micros(self) -> Int { @nanos / 1000 }

// `render` plays one block, and returns its version.
pub inline fn time_block(render: fn() -> Size) -> Timing {
  start = FineClock.nanos()
  version = render()
  Timing { version, nanos: FineClock.nanos() - start }
}

pub fn median_micros(timings: [Timing]) -> Int {
  timings.map(timing => timing.micros()).sorted()[timings.size / 2]
}

// An input for sessions whose sound doesn't matter.
pub fn sawtooth(size: Size) -> List<Sample> {
  List.filled_by(size, at => Sample(at * 7919 % 65_536))
}

// What an audio thread timed. If it's to be compared with a mixdown, `sound` has its samples, or a
// checksum of each block's.
pub data Take { timings: List<Timing> = [], sound: List<Sample> = [] }

// `retired` is the number of processors that cleanup was given.
pub data Session { played: Take = Take {}, retired: Size = 0 }

fn Session.keep(edit self, take played: Take) { @played = played }
fn Session.count_retired(edit self) { @retired += 1 }
fn Session.hand_in(edit self) -> Session { replace(edit self, Session {}) }

// A core can't return a value, so it leaves it here.
locked port Tape = Session { keep, count_retired, hand_in }

// Runs an audio thread, an editor, a cleanup thread and that many helpers. `play` has to call
// `run_audio`.
pub fn play_edited<P: Processor>(
  engine: port Engine<P>,
  helpers: Size,
  play: concurrent fn() -> Take,
  edit_patch: concurrent fn(edit Patch<P>) fails WiringError,
) -> Session fails WiringError {
  with Tape = Session {} {
    cores.each(3 + helpers, core => match core {
      0 => Tape.keep(play())
      1 => rewire.run_editor(engine, (edit patch) => edit_patch(edit patch))
      2 => rewire.run_cleanup(engine, (take _) => Tape.count_retired())
      else => rewire.run_helper(engine)
    })

    Tape.hand_in()
  }
}

// Runs just an audio thread and that many helpers.
pub fn play_unedited<P: Processor>(
  engine: port Engine<P>,
  helpers: Size,
  play: concurrent fn() -> Take,
) -> Take {
  with Tape = Session {} {
    cores.each(1 + helpers, core => if core == 0 {
      Tape.keep(play())
    } else {
      rewire.run_helper(engine)
    })

    Tape.hand_in().played
  }
}

// A count by which the audio thread and the editor keep pace with each other.
pub type CueCount { given: Size = 0, bell: Notify }

pub fn CueCount.new() -> CueCount { CueCount { bell: Notify.new() } }

pub fn CueCount.give(edit self) uses tasks {
  @given += 1
  @bell.wake_all()
}

pub fn CueCount.count(self) -> Size { @given }
pub fn CueCount.shared_bell(self) -> Notify { @bell }

pub locked port Cues = CueCount { give, count, shared_bell }

// Waits until that many cues have been given. Returns false if it's canceled first.
pub fn wait_for_cue(number: Size) -> Bool {
  Cues.shared_bell().wait_until(() => Cues.count() >= number)
}

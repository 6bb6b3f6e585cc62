// Times desks of 256 tracks that have eight heavy processors, with three helpers. It fails if one
// takes over one and a half times as long as a desk of just those eight, or differs from a mixdown.

import cores
import rewire { Format, Patch, Player, Processor, Sample, WiringError }
import tasks

const frames = 64
const blocks = 101
const helpers = 3
const heavy_count = 8

// This many rounds for each sample take about 0.4 ms a block.
const heavy_rounds = 3000

type Churn { rounds: Size, state: u32 }

Churn is Processor {
  fn latency(self) -> Size { 0 }

  fn is_heavy(self) -> Bool { @rounds > 0 }

  fn process(edit self, edit samples: [Sample]) {
    var state = @state
    for edit sample in samples {
      state = state +% u32.wrap(sample)
      for _ in 0..@rounds { state = (state ^ (state >> 7)) *% 2_654_435_761 }
      sample = Sample(state >> 12)
    }

    @state = state
  }
}

// The heavy processors are `spacing` tracks apart, from track 0.
data Desk { tracks: Size, spacing: Size }

fn Desk.patch(self) -> Patch<Churn> fails WiringError {
  var patch = Patch<Churn>.new(Format { inputs: @tracks, outputs: 1, max_frames: frames })
  for track in 0..@tracks {
    is_heavy = track % @spacing == 0 and track / @spacing < heavy_count
    node = patch.add(Churn { rounds: if is_heavy { heavy_rounds } else { 0 }, state: u32(track) })
    patch.connect(:input(track), node)
    patch.connect(node, :output(0))
  }

  patch
}

data Heard { samples: List<Sample> = [], micros: List<Int> = [] }

fn Desk.play(self, render: fn([Sample], edit [Sample])) -> Heard {
  input = List.filled_by(@tracks * frames, at => Sample(at * 7919 % 65_536))
  var samples = List<Sample>.filled(blocks * frames, 0)
  micros = List.filled_by(blocks, block => {
    // The helpers go to sleep, as they would between a sound card's blocks.
    _ = tasks.sleep(300us)
    start = Clock.monotonic()
    render(input, edit samples.chunk(block, frames))
    (Clock.monotonic() - start).micros()
  })

  Heard { samples, micros }
}

fn Heard.keep(edit self, take heard: Heard) { self = heard }
fn Heard.all(self) -> Heard { self }

locked port Tape = Heard { keep, all }
locked port Studio = rewire.Engine<Churn>

fn Desk.play_live(self) -> Heard fails WiringError {
  with Studio = rewire.Engine.new(@patch()), Tape = Heard {} {
    cores.each(1 + helpers, core => if core == 0 {
      Tape.keep(rewire.run_audio(Studio, render => {
        @play((input, edit output) => { _ = render(frames, input, edit output) })
      }))
    } else {
      rewire.run_helper(Studio)
    })

    Tape.all()
  }
}

fn Desk.mix_down(self) -> List<Sample> fails WiringError {
  var patch = @patch(), player = Player.new(edit patch)
  @play((input, edit output) => player.render(frames, input, edit output)).samples
}

fn Heard.median(self) -> Int { @micros.sorted()[blocks / 2] }

// Other programs may have the cores for a while, so a desk that's too slow is timed again.
const tries = 20

fn Desk.is_shared_well(self) -> Bool fails WiringError {
  mixdown = @mix_down()
  for _ in 0..tries {
    alone = Desk { tracks: heavy_count, spacing: 1 }.play_live().median()
    heard = @play_live()
    if heard.samples != mixdown { panic("the samples differ from a mixdown") }

    Console.print("{self}: {heard.median()} us, and {alone} us for the heavy tracks alone")
    if 2 * heard.median() <= 3 * alone { return true }
    _ = tasks.sleep(500ms)
  }

  false
}

fn main() -> u8 {
  if [1, 4, 32].all(spacing => Desk { tracks: 256, spacing }.is_shared_well()) { return 0 }
  Log.line("that's over one and a half times as long")
  1
}

// A test, which test/heavy_tracks.sh runs.
//
// Times desks of 256 tracks that have eight heavy processors, with three helpers. It fails if one
// takes over one and a half times as long as a desk of just those eight, or differs from a mixdown.

import rewire { Format, Patch, Player, Processor, Sample, WiringError }
import tasks
import ./harness { Take, median_micros, time_block }

const frames = 64
const blocks = 101
const helpers = 3
const heavy_count = 8

// This many rounds for each sample take about 0.4 ms a block.
const heavy_rounds = 3000

type Churn { rounds: Size, state: u32 }

Churn is Processor {
  fn latency(self) -> Size { 0 }

  fn is_heavy(self) -> Bool { @rounds > 0 }

  fn process(edit self, edit samples: [Sample]) {
    var state = @state
    for edit sample in samples {
      state = state +% u32.wrap(sample)
      for _ in 0..@rounds { state = (state ^ (state >> 7)) *% 2_654_435_761 }
      sample = Sample(state >> 12)
    }

    @state = state
  }
}

// The heavy processors are `spacing` tracks apart, from track 0.
data Desk { tracks: Size, spacing: Size }

fn Desk.patch(self) -> Patch<Churn> fails WiringError {
  var patch = Patch<Churn>.new(Format { inputs: @tracks, outputs: 1, max_frames: frames })
  for track in 0..@tracks {
    is_heavy = track % @spacing == 0 and track / @spacing < heavy_count
    node = patch.add(Churn { rounds: if is_heavy { heavy_rounds } else { 0 }, state: u32(track) })
    patch.connect(:input(track), node)
    patch.connect(node, :output(0))
  }

  patch
}

// `render` returns the version that it used.
fn Desk.play(self, render: fn([Sample], edit [Sample]) -> Size) -> Take {
  input = harness.sawtooth(@tracks * frames)
  var sound = List<Sample>.filled(blocks * frames, 0)
  timings = List.filled_by(blocks, block => {
    // The helpers go to sleep, as they would between a sound card's blocks.
    _ = tasks.sleep(300us)
    time_block(() => render(input, edit sound.chunk(block, frames)))
  })

  Take { timings, sound }
}

locked port Studio = rewire.Engine<Churn>

fn Desk.play_live(self) -> Take fails WiringError {
  with Studio = rewire.Engine.new(@patch()) {
    harness.play_unedited(Studio, helpers, () => rewire.run_audio(Studio, render => {
      @play((input, edit output) => render(frames, input, edit output).version)
    }))
  }
}

fn Desk.mix_down(self) -> List<Sample> fails WiringError {
  var patch = @patch(), player = Player.new(edit patch)
  @play((input, edit output) => {
    player.render(frames, input, edit output)
    patch.version
  }).sound
}

// Other programs may have the cores for a while, so a desk that's too slow is timed again.
const tries = 20

fn Desk.is_shared_well(self) -> Bool fails WiringError {
  mixdown = @mix_down()
  for _ in 0..tries {
    alone = median_micros(Desk { tracks: heavy_count, spacing: 1 }.play_live().timings)
    heard = @play_live()
    if heard.sound != mixdown { panic("the samples differ from a mixdown") }

    among_others = median_micros(heard.timings)
    Console.print("{self}: {among_others} us, and {alone} us for the heavy tracks alone")
    if 2 * among_others <= 3 * alone { return true }
    _ = tasks.sleep(500ms)
  }

  false
}

fn main() -> u8 {
  if [1, 4, 32].all(spacing => Desk { tracks: 256, spacing }.is_shared_well()) { return 0 }
  Log.line("that's over one and a half times as long")
  1
}

// Times a minute of a large dubbing session, played flat out while an engineer keeps rewiring it.

import clock { FineClock }
import cores
import rewire { Player, Sample }
import tasks { Notify }
import rewire/effects { Effect }
import ./desk { Desk }

locked port Studio = rewire.Engine<Effect>

const block_count = 45_000
const blocks_per_change = 50

// The audio thread cues each change, so that they keep pace with it.
type Cues { given: Size = 0 }

fn Cues.give(edit self) { @given += 1 }
fn Cues.count(self) -> Size { @given }

locked port Booth = Cues { give, count }

data Timing { nanos: u32 = 0, version: u16 = 0 }

fn main() -> u8 {
  match Env.args().map(arg => arg.to_int() else -1) {
    [] => mix_down()
    [helpers] if 0 <= helpers <= 253 => play_live(helpers)
    else => {
      Log.line("usage: dubbing [HELPERS]")
      return 2
    }
  }

  0
}

fn play_live(helpers: Size) {
  (patch, first_desk) = desk.set_up()
  cue = Notify.new()
  with Studio = rewire.Engine.new(patch), Booth = Cues {} {
    cores.each(3 + helpers, core => match core {
      0 => rewire.run_audio(Studio, render => {
        play((number, input, edit output) => {
          if number % blocks_per_change == blocks_per_change - 1 {
            Booth.give()
            cue.wake_all()
          }

          start = FineClock.nanos()
          version = render(desk.format.max_frames, input, edit output).version
          (version, FineClock.nanos() - start)
        })
      })
      1 => rewire.run_editor(Studio, (edit live) => {
        var console = copy first_desk
        while cue.wait_until(() => Booth.count() >= live.version) {
          console.make_a_change(edit live)
          if rewire.commit(Studio, edit live) is none { break }
        }
      })
      2 => rewire.run_cleanup(Studio, (take _) => {})
      else => rewire.run_helper(Studio)
    })
  }
}

// Switches at fixed blocks, so its checksum is the same in every run. A switch's time includes
// compiling it.
fn mix_down() {
  (first_patch, first_desk) = desk.set_up()
  var patch = take first_patch, console: Desk = take first_desk
  var player = Player.new(edit patch)
  play((number, input, edit output) => {
    start = FineClock.nanos()
    if number % blocks_per_change == blocks_per_change - 1 {
      console.make_a_change(edit patch) catch e { panic("a change was refused: {e}") }
      _ = player.commit(edit patch)
    }

    player.render(desk.format.max_frames, input, edit output)
    (patch.version, FineClock.nanos() - start)
  })
}

// `render` returns the version that it used, and how many nanoseconds it took.
fn play(render: fn(Int, [Sample], edit [Sample]) -> (Size, Int)) {
  sound = desk.made_up_sound()
  var output = List<Sample>.filled(desk.format.outputs * desk.format.max_frames, 0)
  var timings = List.filled(block_count, Timing {}), checksum: u32 = 0
  start = Clock.monotonic()
  for number, edit timing in timings {
    (version, nanos) = render(number, desk.block_of(sound, number), edit output)
    timing = Timing { nanos: u32(nanos), version: u16(version) }
    checksum = (checksum *% 31) +% digest(output)
  }

  whole = Clock.monotonic() - start
  Console.print("whole run  {whole.ms()} ms, checksum {Int(checksum).hex(8)}")
  report("all blocks", timings.map(timing => timing.nanos))

  var switches = List<u32>()
  for at in 1..timings.size {
    if timings[at].version != timings[at - 1].version { switches.push(timings[at].nanos) }
  }

  if not switches.is_empty() { report("switches  ", switches) }
}

simd fn digest(samples: [Sample]) -> u32 {
  var sum: u32 = 0
  for at, sample in samples { sum = sum +% (u32.wrap(sample) *% u32.wrap(2 * at + 1)) }
  sum
}

fn report(label: Str, take nanos: List<u32>) {
  var ranked = take nanos
  ranked.sort()
  micros = [500, 990, 999, 1000].map(rank => {
    (F64(ranked[(ranked.size - 1) * rank / 1000]) / 1000.0).to_fixed(1)
  })

  Console.print(
    "{label} {ranked.size}, in us: median {micros[0]}, 99% {micros[1]}, 99.9% {micros[2]}, "
      + "worst {micros[3]}"
  )
}

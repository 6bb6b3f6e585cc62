// Times a minute of a large dubbing session, played flat out while an engineer keeps rewiring it.

import rewire { Player, Sample }
import rewire/effects { Effect }
import ./desk { Desk }
import ./harness { CueCount, Cues, Take, Timing, time_block }

locked port Studio = rewire.Engine<Effect>

const block_count = 45_000
const blocks_per_change = 50

fn is_time_for_a_change(block: Int) -> Bool { block % blocks_per_change == blocks_per_change - 1 }

fn main() -> u8 {
  played = match Env.args().map(arg => arg.to_int() else -1) {
    [] => mix_down()
    [helpers] if 0 <= helpers <= 253 => play_live(helpers)
    else => {
      Log.line("usage: dubbing [HELPERS]")
      return 2
    }
  }

  report("all blocks", played.timings)
  adopting = switches(played.timings)
  if not adopting.is_empty() { report("switches  ", adopting) }
  0
}

// The audio thread cues each change, so that they keep pace with it.
fn play_live(helpers: Size) -> Take {
  (patch, first_desk) = desk.set_up()
  with Studio = rewire.Engine.new(patch), Cues = CueCount.new() {
    harness.play_edited(
      Studio,
      helpers,
      () => rewire.run_audio(Studio, render => play((number, input, edit output) => {
        if is_time_for_a_change(number) { Cues.give() }
        time_block(() => render(desk.format.max_frames, input, edit output).version)
      })),
      (edit live) => {
        var console = copy first_desk
        while harness.wait_for_cue(live.version) {
          console.make_a_change(edit live)
          if rewire.commit(Studio, edit live) is none { break }
        }
      },
    ).played
  }
}

// Switches at fixed blocks, so its checksum is the same in every run. A switch's time includes
// compiling it.
fn mix_down() -> Take {
  (first_patch, first_desk) = desk.set_up()
  var patch = take first_patch, console: Desk = take first_desk
  var player = Player.new(edit patch)
  play((number, input, edit output) => time_block(() => {
    if is_time_for_a_change(number) {
      console.make_a_change(edit patch) catch e { panic("a change was refused: {e}") }
      _ = player.commit(edit patch)
    }

    player.render(desk.format.max_frames, input, edit output)
    patch.version
  }))
}

// Calls `render` for each block, with its number, and prints how long they all took.
fn play(render: fn(Int, [Sample], edit [Sample]) -> Timing) -> Take {
  sound = desk.made_up_sound()
  var output = List<Sample>.filled(desk.format.outputs * desk.format.max_frames, 0)
  var timings = List.filled(block_count, Timing {}), checksum: u32 = 0
  start = Clock.monotonic()
  for number, edit timing in timings {
    timing = render(number, desk.block_of(sound, number), edit output)
    checksum = (checksum *% 31) +% digest(output)
  }

  whole = Clock.monotonic() - start
  Console.print("whole run  {whole.ms()} ms, checksum {Int(checksum).hex(8)}")
  Take { timings }
}

// The blocks that adopted a version.
fn switches(timings: [Timing]) -> List<Timing> {
  var adopting = List<Timing>()
  for at in 1..timings.size {
    if timings[at].version != timings[at - 1].version { adopting.push(timings[at]) }
  }

  adopting
}

simd fn digest(samples: [Sample]) -> u32 {
  var sum: u32 = 0
  for at, sample in samples { sum = sum +% (u32.wrap(sample) *% u32.wrap(2 * at + 1)) }
  sum
}

fn report(label: Str, timings: [Timing]) {
  ranked = timings.map(timing => timing.nanos).sorted()
  micros = [500, 990, 999, 1000].map(rank => {
    (F64(ranked[(ranked.size - 1) * rank / 1000]) / 1000.0).to_fixed(1)
  })

  Console.print(
    "{label} {ranked.size}, in us: median {micros[0]}, 99% {micros[1]}, 99.9% {micros[2]}, "
      + "worst {micros[3]}"
  )
}

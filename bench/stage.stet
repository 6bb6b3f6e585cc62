// A large made-up session, played flat out on real threads while an editor keeps rewiring it.

import random
import rewire { Format, Node, Patch, Player, Sample, WiringError }
import rewire/effects { Effect, unity }
import ./harness { CueCount, Cues, Take, Timing, time_block }

locked port Studio = rewire.Engine<Effect>

// Each track has four effects and feeds two of the buses, which each feed one of two outputs.
pub data Stage { tracks: Size, frames: Size, blocks: Size }

const bus_count = 8

// Where a track's inserted limiter sits. Each edit replaces one, and sets the ceilings of a few.
data Insert { before: Node, effect: Node, after: Node }

fn Stage.format(self) -> Format { Format { inputs: @tracks, outputs: 2, max_frames: @frames } }

fn Stage.build(self) -> (Patch<Effect>, List<Insert>) fails WiringError {
  var patch = Patch<Effect>.new(@format()), inserts = List<Insert>()
  buses = List.filled_by(bus_count, bus => patch.add(effects.limiter(1 << 23, 16 + 8 * bus)))
  for number, bus in buses { patch.connect(bus, :output(number % 2)) }

  for track in 0..@tracks {
    filter = patch.add(effects.low_pass(unity / 2))
    insert = patch.add(effects.limiter(1 << 20, 1 + track % 64))
    echo = patch.add(effects.echo(300 + track % 100, unity / 4))
    fader = patch.add(effects.gain(unity / 2))
    chain: List<Node> = [:input(track), filter, insert, echo, fader, buses[track % bus_count]]
    for at in 1..chain.size { patch.connect(chain[at - 1], chain[at]) }
    patch.connect(fader, buses[(track + 3) % bus_count])
    inserts.push(Insert { before: filter, effect: insert, after: echo })
  }

  (patch, inserts)
}

// The edit depends only on the version, so a later run can make it again.
fn replace_an_insert(edit patch: Patch<Effect>, edit inserts: [Insert]) fails WiringError {
  var rng = random.new(u64(patch.version))
  edit insert = inserts[rng.below(inserts.size)]
  patch.remove(insert.effect)
  insert.effect = patch.add(effects.limiter(1 << 20, 1 + rng.below(200)))
  patch.connect(insert.before, insert.effect)
  patch.connect(insert.effect, insert.after)
  for _ in 0..4 {
    patch.set_ceiling(inserts[rng.below(inserts.size)].effect, Sample(rng.below(1 << 22)))
  }
}

// Calls `render` for each block, with its number. That returns the version that it used.
fn Stage.play(self, render: fn(Int, [Sample], edit [Sample]) -> Size) -> Take {
  var rng = random.new(1), output = List<Sample>.filled(2 * @frames, 0)
  var timings = List.filled(@blocks, Timing {}), checksums = List<Sample>.filled(@blocks, 0)
  size = @tracks * @frames
  noise = List.filled_by(size + 997, _ => Sample(rng.below(1 << 23) - (1 << 22)))
  for number, edit checksum in checksums {
    timings[number] = time_block(() => render(number, noise[number % 997..][..size], edit output))
    for sample in output { checksum = (checksum *% 31) +% sample }
  }

  Take { timings, sound: checksums }
}

// The editor gives a cue for each commit.
pub fn Stage.play_live(self, helpers: Size, is_edited: Bool) -> Take {
  (patch, first_inserts) = @build()
  with Studio = rewire.Engine.new(patch), Cues = CueCount.new() {
    session = harness.play_edited(
      Studio,
      helpers,
      () => {
        // On a busy machine, a short session could be over before the editor had started.
        if is_edited { _ = harness.wait_for_cue(1) }
        rewire.run_audio(Studio, render => {
          @play((_, input, edit output) => render(@frames, input, edit output).version)
        })
      },
      (edit live) => {
        var inserts = copy first_inserts
        while is_edited {
          replace_an_insert(edit live, edit inserts)
          if rewire.commit(Studio, edit live) is none { break }
          Cues.give()
        }
      },
    )

    // Each commit adds one processor.
    if session.retired != bus_count + 4 * @tracks + Cues.count() {
      panic("a processor was lost, or retired twice")
    }

    session.played
  }
}

// Whether one thread, switching at the same blocks, plays the same samples.
pub fn Stage.matches_one_thread(self, live: Take) -> Bool {
  (first_patch, first_inserts) = @build()
  var patch = take first_patch, inserts = take first_inserts
  var player = Player.new(edit patch)
  mixdown = @play((number, input, edit output) => {
    while patch.version < live.timings[number].version {
      replace_an_insert(edit patch, edit inserts) catch _ { panic("the live run made this edit") }
      _ = player.commit(edit patch)
    }

    player.render(@frames, input, edit output)
    patch.version
  })

  mixdown.sound == live.sound
    and mixdown.timings.map(block => block.version) == live.timings.map(block => block.version)
}

// A large made-up session, played flat out on real threads while an editor keeps rewiring it.

import cores
import random
import rewire { Format, Node, Patch, Player, Sample, WiringError }
import tasks
import rewire/effects { Effect, unity }

locked port Studio = rewire.Engine<Effect>

// Each track has four effects and feeds two of the buses, which each feed one of two outputs.
pub data Stage { tracks: Size, frames: Size, blocks: Size }

const bus_count = 8

// What was heard in a block, and how long it took to render.
pub data Heard { version: Size = 0, checksum: u32 = 0, time: Duration = 0s }

// Where a track's inserted limiter sits. Each edit replaces one, and sets the ceilings of a few.
data Insert { before: Node, effect: Node, after: Node }

fn Stage.format(self) -> Format { Format { inputs: @tracks, outputs: 2, max_frames: @frames } }

fn Stage.build(self) -> (Patch<Effect>, List<Insert>) fails WiringError {
  var patch = Patch<Effect>.new(@format()), inserts = List<Insert>()
  buses = List.filled_by(bus_count, bus => patch.add(effects.limiter(1 << 23, 16 + 8 * bus)))
  for number, bus in buses { patch.connect(bus, :output(number % 2)) }

  for track in 0..@tracks {
    filter = patch.add(effects.low_pass(unity / 2))
    insert = patch.add(effects.limiter(1 << 20, 1 + track % 64))
    echo = patch.add(effects.echo(300 + track % 100, unity / 4))
    fader = patch.add(effects.gain(unity / 2))
    chain: List<Node> = [:input(track), filter, insert, echo, fader, buses[track % bus_count]]
    for at in 1..chain.size { patch.connect(chain[at - 1], chain[at]) }
    patch.connect(fader, buses[(track + 3) % bus_count])
    inserts.push(Insert { before: filter, effect: insert, after: echo })
  }

  (patch, inserts)
}

// The edit depends only on the version, so a later run can make it again.
fn replace_an_insert(edit patch: Patch<Effect>, edit inserts: [Insert]) fails WiringError {
  var rng = random.new(u64(patch.version))
  edit insert = inserts[rng.below(inserts.size)]
  patch.remove(insert.effect)
  insert.effect = patch.add(effects.limiter(1 << 20, 1 + rng.below(200)))
  patch.connect(insert.before, insert.effect)
  patch.connect(insert.effect, insert.after)
  for _ in 0..4 {
    patch.set_ceiling(inserts[rng.below(inserts.size)].effect, Sample(rng.below(1 << 22)))
  }
}

// Calls `render` for each block, with its number. That returns the version that it used.
fn Stage.play(self, edit heard: [Heard], render: fn(Int, [Sample], edit [Sample]) -> Size) {
  var rng = random.new(1), output = List<Sample>.filled(2 * @frames, 0)
  size = @tracks * @frames
  noise = List.filled_by(size + 997, _ => Sample(rng.below(1 << 23) - (1 << 22)))
  for number, edit block in heard {
    start = Clock.monotonic()
    block.version = render(number, noise[number % 997..][..size], edit output)
    block.time = Clock.monotonic() - start
    for sample in output { block.checksum = (block.checksum *% 31) +% u32.wrap(sample) }
  }
}

type Results { heard: List<Heard> = [], retired: Size = 0, commits: Size = 0 }

fn Results.keep(edit self, take heard: List<Heard>) { @heard = heard }
fn Results.count_retired(edit self) { @retired += 1 }
fn Results.count_commit(edit self) { @commits += 1 }
fn Results.all(self) -> Results { self }

locked port Tape = Results { keep, count_retired, count_commit, all }

pub fn Stage.play_live(self, helpers: Size, is_edited: Bool) -> List<Heard> {
  (patch, first_inserts) = @build()
  results = with Studio = rewire.Engine.new(patch), Tape = Results {} {
    cores.each(3 + helpers, core => match core {
      0 => {
        // On a busy machine, a short session could be over before the editor had started.
        while is_edited and Tape.all().commits == 0 and tasks.sleep(1ms) is :woke {}

        var heard = List.filled(@blocks, Heard {})
        rewire.run_audio(Studio, render => {
          @play(edit heard, (_, input, edit output) => render(@frames, input, edit output).version)
        })

        Tape.keep(heard)
      }
      1 => rewire.run_editor(Studio, (edit live) => {
        var inserts = copy first_inserts
        while is_edited {
          replace_an_insert(edit live, edit inserts)
          if rewire.commit(Studio, edit live) is none { break }
          Tape.count_commit()
        }
      })
      2 => rewire.run_cleanup(Studio, (take _) => Tape.count_retired())
      else => rewire.run_helper(Studio)
    })

    Tape.all()
  }

  // Each commit adds one processor.
  if results.retired != bus_count + 4 * @tracks + results.commits {
    panic("a processor was lost, or retired twice")
  }

  results.heard
}

// Whether one thread, switching at the same blocks, plays the same samples.
pub fn Stage.matches_one_thread(self, live: [Heard]) -> Bool {
  (first_patch, first_inserts) = @build()
  var patch = take first_patch, inserts = take first_inserts
  var player = Player.new(edit patch), heard = List.filled(@blocks, Heard {})
  @play(edit heard, (number, input, edit output) => {
    while patch.version < live[number].version {
      replace_an_insert(edit patch, edit inserts) catch _ { panic("the live run made this edit") }
      _ = player.commit(edit patch)
    }

    player.render(@frames, input, edit output)
    patch.version
  })

  heard.map(block => (block.version, block.checksum))
    == live.map(block => (block.version, block.checksum))
}

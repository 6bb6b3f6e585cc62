// Times switches on a desk of 256 filtered tracks, where a limiter on the first holds the others
// back. One more effect is put in after that limiter and taken out again, over and over.

import clock { FineClock }
import cores
import rewire { Block, Format, Node, Patch, Sample, WiringError }
import tasks { Notify }
import rewire/effects { Effect, unity }

locked port Studio = rewire.Engine<Effect>

const format = Format { inputs: 256, outputs: 1, max_frames: 64 }

// The extra effect is a limiter with a lookahead of `change`, or a gain if that's 0. `gap` is the
// number of blocks between two that adopt a version.
pub data Trial { held_back: Size, change: Size, gap: Size }

// Median times of a block, in microseconds. `first` is for the first switch of an engine, and
// `following` is for whichever block in the gap after a switch is slowest.
pub data Times { ordinary: Int, first: Int, growing: Int, shrinking: Int, following: Int }

pub fn Times.slowest(self) -> Int { max(max(@first, @following), max(@growing, @shrinking)) }

const engines = 5
const switches = 4

// The blocks of one engine: those before any switch, and those of each later version.
data Session { before: List<Int> = [], versions: List<List<Int>> = [] }

pub fn Trial.measure(self) -> Times fails WiringError {
  sessions = List.filled_by(engines, _ => @play_live())
  var grown = List<List<Int>>(), shrunk = List<List<Int>>()
  for session in sessions {
    for at, blocks in session.versions {
      if at % 2 == 0 { grown.push(blocks) } else { shrunk.push(blocks) }
    }
  }

  following = List.filled_by(@gap, at => max(median_at(grown, at + 1), median_at(shrunk, at + 1)))
  Times {
    ordinary: median(sessions.flat_map(session => session.before)),
    first: median(sessions.map(session => session.versions[0][0])),
    growing: median_at(grown, 0),
    shrinking: median_at(shrunk, 0),
    following: following.max() else 0,
  }
}

fn median(times: [Int]) -> Int { times.sorted()[times.size / 2] }
fn median_at(versions: [List<Int>], at: Size) -> Int { median(versions.map(blocks => blocks[at])) }

// The audio thread and the editor take turns, so that each switch comes at a known block.
type Turns { taken: Size = 0, bell: Notify }

fn Turns.pass(edit self) uses tasks {
  @taken += 1
  @bell.wake_all()
}

fn Turns.state(self) -> Turns { self }

locked port Baton = Turns { pass, state }

fn wait_for_turn(turn: Size) -> Bool {
  Baton.state().bell.wait_until(() => Baton.state().taken == turn)
}

fn Trial.play_live(self) -> Session fails WiringError {
  (patch, last) = @set_up()
  with Studio = rewire.Engine.new(patch), Baton = Turns { bell: Notify.new() }, Tape = Session {} {
    cores.each(3, core => match core {
      0 => Tape.keep(rewire.run_audio(Studio, render => @play(render)))
      1 => rewire.run_editor(Studio, (edit live) => @keep_switching(edit live, last))
      else => rewire.run_cleanup(Studio, (take _) => {})
    })

    Tape.all()
  }
}

fn Session.keep(edit self, take session: Session) { self = session }
fn Session.all(self) -> Session { self }

locked port Tape = Session { keep, all }

// Also returns the first track's last node.
fn Trial.set_up(self) -> (Patch<Effect>, Node) fails WiringError {
  var patch = Patch<Effect>.new(format)
  filters = List.filled_by(format.inputs, _ => patch.add(effects.low_pass(unity / 2)))
  for track, filter in filters {
    patch.connect(:input(track), filter)
    patch.connect(filter, :output(0))
  }

  last = append(edit patch, filters[0], effect_with(@held_back))
  (patch, last)
}

fn effect_with(latency: Size) -> Effect {
  if latency == 0 { effects.gain(unity / 2) } else { effects.limiter(1 << 22, latency) }
}

fn append(edit patch: Patch<Effect>, last: Node, take effect: Effect) -> Node fails WiringError {
  node = patch.add(effect)
  patch.disconnect(last, :output(0))
  patch.connect(last, node)
  patch.connect(node, :output(0))
  node
}

fn Trial.keep_switching(self, edit patch: Patch<Effect>, last: Node) fails WiringError {
  var extra: Node? = none
  for switch in 0..switches {
    if not wait_for_turn(2 * switch + 1) { return }
    if extra.take() is some(node) {
      patch.remove(node)
      patch.connect(last, :output(0))
    } else {
      extra = append(edit patch, last, effect_with(@change))
    }

    _ = rewire.commit(Studio, edit patch)
    Baton.pass()
  }
}

fn Trial.play(self, render: fn(Size, [Sample], edit [Sample]) -> Block) -> Session {
  input = List.filled_by(format.inputs * format.max_frames, at => Sample(at * 7919 % 65_536))
  before = time_blocks(200, 1, input, render)
  versions = List.filled_by(switches, switch => {
    Baton.pass()
    _ = wait_for_turn(2 * switch + 2)
    time_blocks(1 + @gap, switch + 2, input, render)
  })

  Session { before, versions }
}

fn time_blocks(
  count: Size,
  version: Size,
  input: [Sample],
  render: fn(Size, [Sample], edit [Sample]) -> Block,
) -> List<Int> {
  var output = List<Sample>.filled(format.max_frames, 0)
  List.filled_by(count, _ => {
    start = FineClock.nanos()
    block = render(format.max_frames, input, edit output)
    if block.version != version { panic("a switch came at the wrong block") }
    (FineClock.nanos() - start) / 1000
  })
}

// Times switches on a desk of 256 filtered tracks, where a limiter on the first holds the others
// back. A change of latency is made and undone, over and over.

import rewire { Block, Format, Node, Patch, Sample, WiringError }
import rewire/effects { Effect, unity }
import ./harness { CueCount, Cues, Take, Timing, median_micros, time_block, wait_for_cue }

locked port Studio = rewire.Engine<Effect>

const tracks = 256
const frames = 64

// How the latency is changed: by one more limiter after the first, by a pin on the output or on
// every filter, or by moving outputs to a later group. For that, each track has an output too.
pub type Means = limiter | output_pin | track_pins | moves

// If `change` is 0, a gain is put in after the limiter, whatever the means. `gap` is the number of
// blocks between two that adopt a version.
pub data Trial { held_back: Size, change: Size, gap: Size, means: Means }

fn Trial.format(self) -> Format {
  Format {
    inputs: tracks,
    outputs: if @means is :moves { 2 + tracks } else { 1 },
    max_frames: frames,
  }
}

fn own_output(track: Size) -> Node { :output(2 + track) }

// Median times of a block, in microseconds. `first` is for the first switch of an engine, and
// `following` is for whichever block in the gap after a switch is slowest.
pub data Times { ordinary: Int, first: Int, growing: Int, shrinking: Int, following: Int }

pub fn Times.slowest(self) -> Int { max(max(@first, @following), max(@growing, @shrinking)) }

const engines = 5
const switches = 4
const blocks_before_switches = 200

pub fn Trial.measure(self) -> Times fails WiringError {
  takes = List.filled_by(engines, _ => @play_live())
  var before = List<Timing>(), firsts = List<Timing>()
  var grown = List<List<Timing>>(), shrunk = List<List<Timing>>()
  for Take { timings, .. } in takes {
    before.extend(timings[..blocks_before_switches])
    firsts.push(timings[blocks_before_switches])
    for switch in 0..switches {
      blocks = copy timings[blocks_before_switches..].chunk(switch, 1 + @gap)
      if switch % 2 == 0 { grown.push(blocks) } else { shrunk.push(blocks) }
    }
  }

  following = List.filled_by(@gap, at => max(median_at(grown, at + 1), median_at(shrunk, at + 1)))
  Times {
    ordinary: median_micros(before),
    first: median_micros(firsts),
    growing: median_at(grown, 0),
    shrinking: median_at(shrunk, 0),
    following: following.max() else 0,
  }
}

fn median_at(versions: [List<Timing>], at: Size) -> Int {
  median_micros(versions.map(blocks => blocks[at]))
}

// The audio thread and the editor cue each other in turn, so that each switch comes at a known
// block.
fn Trial.play_live(self) -> Take fails WiringError {
  (patch, filters, last) = @set_up()
  with Studio = rewire.Engine.new(patch), Cues = CueCount.new() {
    harness.play_edited(
      Studio,
      0,
      () => rewire.run_audio(Studio, render => @play(render)),
      (edit live) => @keep_switching(edit live, filters, last),
    ).played
  }
}

// Also returns the filters, and the first track's last node.
fn Trial.set_up(self) -> (Patch<Effect>, List<Node>, Node) fails WiringError {
  var patch = Patch<Effect>.new(@format())
  filters = List.filled_by(tracks, _ => patch.add(effects.low_pass(unity / 2)))
  for track, filter in filters {
    patch.connect(:input(track), filter)
    patch.connect(filter, :output(0))
  }

  if @means is :moves {
    for track, filter in filters { patch.connect(filter, own_output(track)) }
    patch.move_to_group(:output(1), 1)
    patch.pin(:output(1), @held_back + @change)
  }

  last = append(edit patch, filters[0], effect_with(@held_back))
  (patch, filters, last)
}

fn effect_with(latency: Size) -> Effect {
  if latency == 0 { effects.gain(unity / 2) } else { effects.limiter(1 << 22, latency) }
}

fn append(edit patch: Patch<Effect>, last: Node, take effect: Effect) -> Node fails WiringError {
  node = patch.add(effect)
  patch.disconnect(last, :output(0))
  patch.connect(last, node)
  patch.connect(node, :output(0))
  node
}

fn Trial.keep_switching(self, edit patch: Patch<Effect>, filters: [Node], last: Node)
    fails WiringError {
  var extra: Node? = none
  for switch in 0..switches {
    if not wait_for_cue(2 * switch + 1) { return }

    is_growing = switch % 2 == 0
    match if @change == 0 { Means.limiter } else { @means } {
      :limiter => if extra.take() is some(node) {
        patch.remove(node)
        patch.connect(last, :output(0))
      } else {
        extra = append(edit patch, last, effect_with(@change))
      }
      :output_pin if is_growing => patch.pin(:output(0), @held_back + @change)
      :output_pin => patch.unpin(:output(0))
      :track_pins if is_growing => for filter in filters { patch.pin(filter, @change) }
      :track_pins => for filter in filters { patch.unpin(filter) }
      :moves => for track in 0..tracks { patch.move_to_group(own_output(track), Int(is_growing)) }
    }

    _ = rewire.commit(Studio, edit patch)
    Cues.give()
  }
}

fn Trial.play(self, render: fn(Size, [Sample], edit [Sample]) -> Block) -> Take {
  input = harness.sawtooth(tracks * frames)
  var timings = @time_blocks(blocks_before_switches, 1, input, render)
  for switch in 0..switches {
    Cues.give()
    _ = wait_for_cue(2 * switch + 2)
    timings.append(@time_blocks(1 + @gap, switch + 2, input, render))
  }

  Take { timings }
}

fn Trial.time_blocks(
  self,
  count: Size,
  version: Size,
  input: [Sample],
  render: fn(Size, [Sample], edit [Sample]) -> Block,
) -> List<Timing> {
  var output = List<Sample>.filled(@format().outputs * frames, 0)
  List.filled_by(count, _ => {
    timing = time_block(() => render(frames, input, edit output).version)
    if timing.version != version { panic("a switch came at the wrong block") }
    timing
  })
}

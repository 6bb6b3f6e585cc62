// One version of the graph, ready to run. Whatever it will need is allocated when it's made.

import ./layout { Layout }
import ./signal { Sample }
import ./strip { Strip }
import ./wiring { Node }

// The device's channel counts, and the most frames that it asks for at a time.
pub data Format { inputs: Size, outputs: Size, max_frames: Size }

// Whether `input` and `output` are the right sizes for a block of that many frames. Each has all of
// channel 0's samples, then all of channel 1's, and so on.
pub fn Format.fits(self, frames: Size, input: [Sample], output: [Sample]) -> Bool uses nothing {
  frames <= @max_frames and input.size == @inputs * frames and output.size == @outputs * frames
}

pub type Plan<P: Owned> {
  pub readonly format: Format,
  pub readonly latency: Size,
  strips: List<Strip<P>>,
  // The strip that each input channel begins.
  input_strips: List<Size>,
  // What each output channel plays, once the block is finished.
  outputs: List<List<Sample>>,
  // For each strip, how many sends lead to it.
  feed_counts: List<Size>,
  // The rest is the progress of the current block.
  pub readonly frames: Size = 0,
  feeds_missing: List<Size>,
  // A stack, so that a thread goes straight on to a strip that it has just fed.
  ready: List<Size>,
  pub readonly ready_count: Size = 0,
  pub readonly unfinished: Size = 0,
}

// Seats the processors in `added`.
pub fn Plan.new<P: Owned>(format: Format, layout: Layout, take added: Map<Node, P>) -> Plan<P> {
  var strips = List<Strip<P>>(), input_strips = List<Size>.filled(format.inputs, 0)
  for index, outline in layout.strips {
    if outline.nodes[0] is :input(channel) { input_strips[channel] = index }
    var strip = Strip<P>.new(outline, format.max_frames)
    for edit seat in strip.seats { seat.processor = added.swap_remove(seat.node) }
    strips.push(strip)
  }

  Plan {
    format,
    latency: layout.latency,
    strips,
    input_strips,
    outputs: List.filled(format.outputs, List<Sample>.filled(format.max_frames, 0)),
    feed_counts: layout.strips.map(strip => strip.inlet_count),
    feeds_missing: List.filled(layout.strips.size, 0),
    ready: List.filled(layout.strips.size, 0),
  }
}

pub fn Plan.begin_block(edit self, frames: Size, input: [Sample]) {
  require @unfinished == 0

  for channel, strip in @input_strips {
    @strips[strip].inlets[0][..frames].copy_from(input.chunk(channel, frames))
  }

  @frames = frames
  @unfinished = @strips.size
  @feeds_missing.copy_from(@feed_counts)
  for strip in reverse 0..@strips.size {
    if @feed_counts[strip] == 0 { @mark_ready(strip) }
  }
}

// Swaps a ready strip, if there is one, for the empty one in `hand`, and returns its number.
pub fn Plan.lend_strip(edit self, edit hand: Strip<P>) -> Size? {
  if @ready_count == 0 { return none }
  @ready_count -= 1
  strip = @ready[@ready_count]
  swap(edit @strips[strip], edit hand)
  strip
}

// Takes back a strip that has been run, and delivers its sends.
pub fn Plan.return_strip(edit self, strip: Size, edit hand: Strip<P>) {
  for edit send in hand.sends {
    match send.destination {
      :device(channel) => swap(edit send.buffer, edit @outputs[channel])
      :inlet(target, inlet) => {
        // The target can't have been lent, since it was still missing this.
        swap(edit send.buffer, edit @strips[target].inlets[inlet])
        @feeds_missing[target] -= 1
        if @feeds_missing[target] == 0 { @mark_ready(target) }
      }
    }
  }

  swap(edit @strips[strip], edit hand)
  @unfinished -= 1
}

pub fn Plan.read_output(self, edit output: [Sample]) {
  require @unfinished == 0

  for channel, samples in @outputs { output.chunk(channel, @frames).copy_from(samples[..@frames]) }
}

fn Plan.mark_ready(edit self, strip: Size) {
  @ready[@ready_count] = strip
  @ready_count += 1
}

// One version of the graph, ready to run. Whatever it will need is allocated when it's made.

import ./handover { Handover, Move }
import ./layout { Layout }
import ./signal { Sample }
import ./strip { Strip }
import ./tile
import ./wiring { Node }

// The device's channel counts, and the most frames that it asks for at a time.
pub data Format { inputs: Size, outputs: Size, max_frames: Size }

// Whether `input` and `output` are the right sizes for a block of that many frames. Each has all of
// channel 0's samples, then all of channel 1's, and so on.
pub fn Format.fits(self, frames: Size, input: [Sample], output: [Sample]) -> Bool uses nothing {
  frames <= @max_frames and input.size == @inputs * frames and output.size == @outputs * frames
}

// A processor that has run its last block, and the node that it was.
pub data Retired<P: Owned> { node: Node, processor: P }

pub type Plan<P: Owned> {
  pub readonly version: Size,
  pub readonly format: Format,
  pub readonly latency: Size,
  handover: Handover,
  strips: List<Strip<P>>,
  // The strip that each input channel begins.
  input_strips: List<Size>,
  // What each output channel plays, once the block is finished.
  outputs: List<List<Sample>>,
  // For each strip, how many sends lead to it.
  feed_counts: List<Size>,
  // The rest is the progress of the current block.
  pub readonly frames: Size = 0,
  feeds_missing: List<Size>,
  // A stack, so that a thread goes straight on to a strip that it has just fed.
  ready: List<Size>,
  pub readonly ready_count: Size = 0,
  pub readonly unfinished: Size = 0,
}

// Seats the processors in `added`. The other seats stay empty until the plan is adopted.
pub fn Plan.new<P: Owned>(
  version: Size,
  format: Format,
  layout: Layout,
  take handover: Handover,
  take added: Map<Node, P>,
) -> Plan<P> {
  var strips = List<Strip<P>>(), input_strips = List<Size>.filled(format.inputs, 0)
  for index, outline in layout.strips {
    if outline.nodes[0] is :input(channel) { input_strips[channel] = index }
    var strip = Strip<P>.new(outline, format.max_frames)
    for edit seat in strip.seats { seat.processor = added.swap_remove(seat.node) }
    strips.push(strip)
  }

  Plan {
    version,
    format,
    latency: layout.latency,
    handover,
    strips,
    input_strips,
    outputs: List.filled(format.outputs, tile.silence(format.max_frames)),
    feed_counts: layout.strips.map(strip => strip.inlet_count),
    feeds_missing: List.filled(layout.strips.size, 0),
    ready: List.filled(layout.strips.size, 0),
  }
}

// Returns a plan with no strips, to leave in place of one that has been taken away.
pub fn Plan.empty<P: Owned>(format: Format) -> Plan<P> {
  Plan {
    version: 0,
    format,
    latency: 0,
    handover: Handover { processors: [], delays: [] },
    strips: [],
    input_strips: [],
    outputs: [],
    feed_counts: [],
    feeds_missing: [],
    ready: [],
  }
}

// Becomes the next version, keeping the processors and delays that survive. `next` is left holding
// this version, whose remaining processors are the ones to retire.
pub fn Plan.adopt(edit self, edit next: Plan<P>) {
  require @unfinished == 0, next.version == @version + 1

  for Move { from, to } in next.handover.processors {
    swap(
      edit @strips[from.strip].seats[from.index].processor,
      edit next.strips[to.strip].seats[to.index].processor,
    )
  }

  for Move { from, to } in next.handover.delays {
    edit earlier = @strips[from.strip].sends[from.index].delay
    next.strips[to.strip].sends[to.index].delay.continue_from(edit earlier)
  }

  swap(edit self, edit next)
}

// Frees the plan, and returns the processors that were still in it.
pub fn Plan.retire(take self) -> List<Retired<P>> {
  require @unfinished == 0

  var retired = List<Retired<P>>()
  for strip in take @strips {
    for seat in take strip.seats {
      if take seat.processor is some(processor) {
        retired.push(Retired { node: seat.node, processor })
      }
    }
  }

  retired
}

pub fn Plan.begin_block(edit self, frames: Size, input: [Sample]) {
  require @unfinished == 0

  for channel, strip in @input_strips {
    @strips[strip].inlets[0][..frames].copy_from(input.chunk(channel, frames))
  }

  @frames = frames
  @unfinished = @strips.size
  @feeds_missing.copy_from(@feed_counts)
  for strip in reverse 0..@strips.size {
    if @feed_counts[strip] == 0 { @mark_ready(strip) }
  }
}

// Swaps a ready strip, if there is one, for the empty one in `hand`, and returns its number.
pub fn Plan.lend_strip(edit self, edit hand: Strip<P>) -> Size? {
  if @ready_count == 0 { return none }
  @ready_count -= 1
  strip = @ready[@ready_count]
  swap(edit @strips[strip], edit hand)
  strip
}

// Takes back a strip that has been run, and delivers its sends.
pub fn Plan.return_strip(edit self, strip: Size, edit hand: Strip<P>) {
  for edit send in hand.sends {
    match send.destination {
      :device(channel) => swap(edit send.buffer, edit @outputs[channel])
      :inlet(target, inlet) => {
        // The target can't have been lent, since it was still missing this.
        swap(edit send.buffer, edit @strips[target].inlets[inlet])
        @feeds_missing[target] -= 1
        if @feeds_missing[target] == 0 { @mark_ready(target) }
      }
    }
  }

  swap(edit @strips[strip], edit hand)
  @unfinished -= 1
}

pub fn Plan.read_output(self, edit output: [Sample]) {
  require @unfinished == 0

  for channel, samples in @outputs { output.chunk(channel, @frames).copy_from(samples[..@frames]) }
}

fn Plan.mark_ready(edit self, strip: Size) {
  @ready[@ready_count] = strip
  @ready_count += 1
}

// A strip's processors and buffers. A strip owns all that it touches, so the thread that holds it
// can run it without a lock.

import ./layout { Destination, StripLayout }
import ./processor { Processor }
import ./signal { Delay, Sample }
import ./tile
import ./wiring { Node }

// A processor's place in a strip. It's empty unless its version of the graph has the processor.
pub data Seat<P: Owned> { node: Node, processor: P? = none }

// After a run, `buffer` has the strip's output, delayed for this destination.
pub data Send { destination: Destination, delay: Delay, buffer: List<Sample> }

// All the buffers in a graph are the same size, so they can be swapped in place of being copied.
pub data Strip<P: Owned> {
  inlets: List<List<Sample>> = [],
  work: List<Sample> = [],
  seats: List<Seat<P>> = [],
  sends: List<Send> = [],
}

// Returns a strip whose seats are empty.
pub fn Strip.new<P: Owned>(layout: StripLayout, max_frames: Size) -> Strip<P> {
  buffer = tile.silence(max_frames)

  // An input channel has no wire leading in, but gets an inlet for the device's samples.
  inlet_count = if layout.nodes[0] is :input(_) { 1 } else { layout.inlet_count }
  Strip {
    inlets: List.filled(inlet_count, buffer),
    work: buffer,
    seats: layout.processors().map(node => Seat<P> { node }),
    sends: layout.routes.map(route => Send {
      destination: route.destination,
      delay: Delay.new(route.delay),
      buffer,
    }),
  }
}

// Mixes the inlets, runs the processors, and fills the sends.
pub fn Strip.run<P: Processor>(edit self, frames: Size) {
  claim never allocates
  claim never frees

  if @inlets.size == 1 {
    swap(edit @inlets[0], edit @work)
  } else {
    signal.mix(@inlets, edit @work[..frames])
  }

  for edit seat in @seats {
    edit processor = seat.processor else panic("a running strip has all of its processors")
    processor.process(edit @work[..frames])
  }

  last = @sends.size - 1
  for at, edit send in @sends {
    if at == last {
      swap(edit send.buffer, edit @work)
    } else {
      send.buffer[..frames].copy_from(@work[..frames])
    }

    send.delay.process(edit send.buffer[..frames])
  }
}

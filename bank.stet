// A bank's processors and buffers. A bank owns all that it touches, so the thread that holds it can
// run it without a lock.

import cpu/simd512
import ./effects { Frames }
import ./handover { Kept }
import ./history { History }
import ./layout { BankLayout, OutletLayout, RackLayout, Routes }
import ./lent_effects
import ./outlet { Outlet, Send, Tap }
import ./parcel { Parcel }
import ./processor { Processor }
import ./strips { has_no_repeats }
import ./tile { Count, Sample, Tiles, max_strips, row_size, tile_size }

// A seat is empty unless its version of the graph has the processor.
pub data Rack<P: Owned> { layout: RackLayout, seats: List<P?> }

pub data Bank<P: Owned> {
  rack: Rack<P>,
  outlet: Outlet,
  routes: Routes,
  // These have their senders' parcels from when those have run until this bank has.
  inlets: List<Parcel>,
  // A block of each strip in turn, for the strips that need one.
  buffer: List<Sample>,
  // Whether `buffer` has this block's input. Otherwise, it's read from the device's own buffer.
  has_input: Bool = false,
}

// Returns a bank that has the processors in `added`. The parts that will be handed over to it are
// left empty, and so are the histories of the strips in `inherited`.
pub fn Bank.new<P: Owned>(
  layout: BankLayout,
  max_frames: Size,
  kept: Kept,
  inherited: [Bool; max_strips],
  edit added: Map<Size, P>,
) -> Bank<P> {
  claim kept.outlet or is_made_from(result.outlet, layout.outlet, inherited)
  claim if kept.rack {
    result.rack.seats.is_empty() and identical(added, old added)
  } else {
    result.rack.is_filled_from(layout.rack, old added, added)
  }

  Bank {
    rack: if kept.rack {
      Rack { layout: RackLayout { mode: :side_by_side }, seats: [] }
    } else {
      new_rack(layout.rack, edit added)
    },
    outlet: if kept.outlet { Outlet {} } else { new_outlet(layout.outlet, max_frames, inherited) },
    routes: layout.routes,
    inlets: List.filled(layout.routes.sources.size, Parcel.placeholder()),
    buffer: tile.silence(if kept.buffer { 0 } else { layout.buffered_strips() * max_frames }),
  }
}

fn new_rack<P: Owned>(layout: RackLayout, edit added: Map<Size, P>) -> Rack<P> {
  claim result.is_filled_from(layout, old added, added)

  spec before = added
  var seats = List<P?>()
  seats.reserve(layout.processors.size)
  for at, number in layout.processors {
    invariant if has_no_repeats(layout.processors) {
      every done in 0..at { identical(seats[done], before.get(layout.processors[done])) }
    }

    invariant every other: Size {
      layout.processors[..at].has(other) or identical(added.get(other), before.get(other))
    }

    seats.push(added.swap_remove(number))
  }

  Rack { layout, seats }
}

// Whether it has taken its own processors out of `before`, and left the others in `after`.
pub spec fn Rack.is_filled_from(
  self,
  layout: RackLayout,
  before: Map<Size, P>,
  after: Map<Size, P>,
) -> Bool {
  @layout == layout
    and @seats.size == layout.processors.size
    and (not has_no_repeats(layout.processors)
      or every at, number in layout.processors { identical(@seats[at], before.get(number)) })
    and every other: Size {
      layout.processors.has(other) or identical(after.get(other), before.get(other))
    }
}

fn new_outlet(layout: OutletLayout, max_frames: Size, inherited: [Bool; max_strips]) -> Outlet {
  claim is_made_from(result, layout, inherited)

  Outlet {
    histories: List.filled_by(layout.tails.size, strip => {
      if inherited[strip] {
        History.placeholder()
      } else {
        History.new(layout.tails[strip].capacity)
      }
    }),
    sends: layout.sends.map(
      send => Send.new(
        send.taps.map(tap => Tap.new(tap.strip, tap.delay)),
        send.ends,
        Parcel.new(send.targets, max_frames),
      )
    ),
  }
}

pub spec fn is_made_from(outlet: Outlet, layout: OutletLayout, inherited: [Bool]) -> Bool {
  has_taps(outlet, layout)
    and is_unplayed(outlet)
    and (every at, send in outlet.sends { send.parcel.targets == layout.sends[at].targets })
    and every strip in 0..outlet.histories.size {
      inherited.get(strip) == true or fits(outlet, layout, strip)
    }
}

// Whether it has the layout's taps, in the layout's parts, and a history for each strip.
pub spec fn has_taps(outlet: Outlet, layout: OutletLayout) -> Bool {
  outlet.histories.size == layout.tails.size
    and outlet.sends.size == layout.sends.size
    and every number, send in outlet.sends {
      outline = layout.sends[number]
      send.ends == outline.ends
        and send.taps.size == outline.taps.size
        and every at, tap in send.taps {
          tap.strip == outline.taps[at].strip and tap.delay == outline.taps[at].delay
        }
    }
}

// Whether that strip's history is the size that the layout says.
pub spec fn fits(outlet: Outlet, layout: OutletLayout, strip: Int) -> Bool {
  outlet.histories.get(strip) is some(history)
    and layout.tails.get(strip) is some(tail)
    and history.longest_delay() == tail.capacity - tile_size
}

pub spec fn is_unplayed(outlet: Outlet) -> Bool {
  outlet.frames_played == 0 and every send in outlet.sends {
    every tap in send.taps { tap.silence == tap.delay }
  }
}

pub fn Bank.take_over(edit self, edit earlier: Bank<P>, kept: Kept) {
  if kept.rack { swap(edit @rack, edit earlier.rack) }
  if kept.outlet { swap(edit @outlet, edit earlier.outlet) }
  if kept.buffer { swap(edit @buffer, edit earlier.buffer) }
}

// Copies this bank's channels, if it has any, so that it can run without the device's input.
pub fn Bank.copy_input(edit self, frames: Size, input: [Sample]) {
  channels = @routes.channels
  if channels.first() is some(first) and channels.last() == first + channels.size - 1 {
    @buffer[..channels.size * frames].copy_from(input[first * frames..][..channels.size * frames])
  } else {
    for strip, channel in channels {
      @buffer.chunk(strip, frames).copy_from(input.chunk(channel, frames))
    }
  }

  @has_input = true
}

// Where a thread does its work. Each has its own, so it stays in that core's nearest cache.
pub data Workbench {
  tiles: Tiles = [[0; tile_size]; max_strips + 1],
  frames: Frames = [[0; row_size]; tile_size],
}

// Mixes the inlets, runs the processors, and fills the sends.
pub simd fn Bank.run<P: Processor>(
  edit self,
  frames: Size,
  input: [Sample],
  edit bench: Workbench,
) {
  claim @rack.layout == old @rack.layout and @rack.seats.size == old @rack.seats.size
  claim @outlet.has_shape_of(old @outlet)
  claim never allocates
  claim never frees

  simd512.enable()
  if @rack.layout.mode is not :side_by_side { @process_whole_block(frames, edit bench.tiles) }
  for start in 0..frames by tile_size {
    count: Count = min(tile_size, frames - start)
    if @rack.layout.mode is :side_by_side {
      @gather(frames, input, start, count, edit bench.tiles)
      effects.run_strips(
        edit @rack.seats,
        @rack.layout.ends,
        edit bench.tiles,
        edit bench.frames,
        count,
      )
    } else {
      @load_buffer(frames, start, count, edit bench.tiles)
    }

    @outlet.send(bench.tiles, start, count)
  }

  @has_input = false
}

// A processor that isn't a stock effect hears each block in one piece. This leaves them in
// `buffer`. A lent effect stands in for its processor here too, since only the effect has been set.
inline fn Bank.process_whole_block<P: Processor>(edit self, frames: Size, edit tiles: Tiles) {
  if @routes.channels.is_empty() {
    for start in 0..frames by tile_size {
      count = min(tile_size, frames - start)
      parcel.mix(@inlets, start, edit tiles, @rack.layout.ends.size)
      for strip in 0..@rack.layout.ends.size {
        tile.store(tiles[strip], edit @buffer[strip * frames + start..][..count])
      }
    }
  }

  var first: Size = 0
  for strip, end in @rack.layout.ends {
    edit samples = @buffer.chunk(strip, frames)
    for at in first..end {
      if @rack.layout.are_lent[at] {
        lent_effects.run(edit @rack.seats[at], edit samples)
      } else {
        edit processor = @rack.seats[at] else panic("a running bank has all of its processors")
        processor.process(edit samples)
      }
    }

    first = end
  }
}

inline fn Bank.gather(
  self,
  frames: Size,
  input: [Sample],
  start: Size,
  count: Count,
  edit tiles: Tiles,
) {
  if @routes.channels.is_empty() {
    parcel.mix(@inlets, start, edit tiles, @rack.layout.ends.size)
  } else if @has_input {
    @load_buffer(frames, start, count, edit tiles)
  } else {
    for strip, channel in @routes.channels {
      tile.load(edit tiles[strip], input[channel * frames + start..][..count])
    }
  }
}

inline fn Bank.load_buffer(self, frames: Size, start: Size, count: Count, edit tiles: Tiles) {
  for strip in 0..@rack.layout.ends.size {
    tile.load(edit tiles[strip], @buffer[strip * frames + start..][..count])
  }
}

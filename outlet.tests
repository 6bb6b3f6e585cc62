import random
import sim
import tasks
import ./plain_effects { made_up_sound }
import ./ring
import ./tile { max_strips }

// Each source has one wire, with that delay, and they all lead to one mix.
fn outlet_to_one_mix(delays: [Size], max_frames: Size) -> Outlet {
  taps = List.filled_by(delays.size, at => Tap.new(StripIndex(at), delays[at]))

  Outlet {
    histories: delays.map(delay => History.new(ring.capacity_for(delay))),
    sends: [Send.new(taps, [delays.size], Parcel.new([0], max_frames))],
  }
}

fn send_block(edit outlet: Outlet, sources: [List<Sample>], frames: Size) -> Parcel {
  var tiles: Tiles = [[99; tile_size]; max_strips + 1]
  for start in 0..frames by tile_size {
    count = min(tile_size, frames - start)
    for at, source in sources { tile.load(edit tiles[at], source[start..start + count]) }
    outlet.send(tiles, start, count)
  }

  outlet.sends[0].parcel
}

fn receive(parcels: [Parcel], frames: Size) -> List<Sample> {
  var tiles: Tiles = [[99; tile_size]; max_strips + 1], heard = List<Sample>()
  for start in 0..frames by tile_size {
    parcel.mix(parcels, start, edit tiles, 1)
    heard.extend(tiles[0][..min(tile_size, frames - start)])
  }

  heard
}

// Sends the sources in parcels of that many.
fn mixed(sources: [List<Sample>], frames: Size, group_size: Size) -> List<Sample> {
  parcels = sources.chunks(group_size).map(group => {
    var outlet = outlet_to_one_mix(List.filled(group.size, 0), frames)
    send_block(edit outlet, group, frames)
  })

  receive(parcels, frames)
}

test "a mix of nothing is silence" { expect mixed([], 3, 1) == [0, 0, 0] }

test "a mix clips its total, and not the sums on the way to it" {
  (high, low) = (Sample.max_value(), Sample.min_value())
  heard = mixed([[high, low, high], [high, low, 1], [low, -1, 0]], 3, each(1, 2, 3))
  expect heard == [high - 1, low, high]
}

test "a full parcel of the loudest sound can be canceled by another" {
  sources = List.filled(max_strips, [Sample.min_value()].list())
    + List.filled(max_strips, [Sample.max_value()].list())
  expect mixed(sources, 1, max_strips) == [-max_strips]
}

test "a mix is the clipped sum, on either side of a tile's edge" (seeds: [Sample]) {
  frames = each(0, 1, tile_size - 1, tile_size, 2 * tile_size + 3)
  sources = seeds.first_items(5).map(seed => List.filled_by(frames, i => seed *% Sample(i + 1)))
  for i, sample in mixed(sources, frames, 3) {
    total = sources.sum(source => Int(source[i]))
    expect Int(sample) == max(-(1 << 31), min(total, (1 << 31) - 1))
  }
}

test "delayed wires add up exactly, as they turn from quiet to loud and back" (seed: u64) {
  var rng = random.new(seed), delays = List.filled_by(3, _ => Size(rng.below(100)))
  var outlet = outlet_to_one_mix(delays, 150), heard = List<Sample>()
  var late = delays.map(delay => List<Sample>.filled(delay, 0))
  for _ in 0..5 {
    (first, second) = (rng.below(75), rng.below(75))
    sources = delays.map(_ => made_up_sound(edit rng, first) + made_up_sound(edit rng, second))
    for at, source in sources { late[at].extend(source) }
    heard.extend(receive([send_block(edit outlet, sources, first + second)], first + second))
  }

  for i, sample in heard {
    expect Int(sample) == max(-(1 << 31), min(late.sum(wire => Int(wire[i])), (1 << 31) - 1))
  }
}

test "a delay that changes size keeps its newest samples" {
  (before, after, played) = (each(0..5), each(0..5), each(0..7))
  var earlier = outlet_to_one_mix([before], 8), outlet = outlet_to_one_mix([after], 8)
  _ = send_block(edit earlier, [List.filled_by(played, i => Sample(i + 1))], played)

  outlet.histories[0].continue_from(edit earlier.histories[0])
  outlet.sends[0].taps[0].continue_from(earlier.sends[0].taps[0], earlier.frames_played)
  heard = receive([send_block(edit outlet, [List.filled(after, 99)], after)], after)

  kept = min(played, min(before, after))
  expect heard[..after - kept].all(sample => sample == 0)
  expect heard[after - kept..] == List.filled_by(kept, i => Sample(played - kept + i + 1))
}

test "a tap that reaches past its history is stopped, and doesn't play stale samples" {
  sim.allow_panics(1)
  expect tasks.isolated(() => {
    var outlet = outlet_to_one_mix([tile_size], 1)
    outlet.sends[0].taps[0] = Tap.new(0, tile_size + 1)
    _ = send_block(edit outlet, [[7]], 1)
  }) fails tasks.StopReport { .. }
}

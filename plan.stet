// One version of the graph, ready to run. Whatever it will need is allocated when it's made.

part adoption, settings, specs/adoption, specs/delays, specs/seating, specs/settings
part proofs/adoption, proofs/delays

import ./bank { Bank, fits, has_taps, is_unplayed }
import ./handover {
  Handover, HistoryMove, Kept, ProcessorMove, TapMove, TapPlace, is_same_tail, is_same_wire, tap_at,
  are_in_order, carry, is_survivor,
}
import ./history { History }
import ./layout { Layout, OutletLayout, Place, RackLayout }
import ./lent_effects
import ./outlet { Outlet, Tap, resized }
import ./processor { Processor }
import ./ready { ReadyBanks }
import ./knobs { Setting }
import ./tile { Sample, max_strips, tile_size }
import ./wiring { Node }

// The device's channel counts, and the most frames that it asks for at a time.
pub data Format { inputs: Size, outputs: Size, max_frames: Size }

// Whether `input` and `output` are the right sizes for a block of that many frames. Each has all of
// channel 0's samples, then all of channel 1's, and so on.
pub fn Format.fits(self, frames: Size, input: [Sample], output: [Sample]) -> Bool uses nothing {
  frames <= @max_frames and input.size == @inputs * frames and output.size == @outputs * frames
}

// A processor that has run its last block, and the node that it was.
pub data Retired<P: Owned> { node: Node, processor: P }

// A bank changes hands by its pointer.
pub type Berth<P: Owned> = Box<Bank<P>>?

pub type Plan<P: Owned> {
  pub readonly version: Size,
  pub readonly format: Format,
  pub readonly output_latencies: List<Size> = [],
  pub readonly latency: Size = 0,
  pub readonly layout: ProofOnly<Layout> = proof_only(Layout {}),
  handover: Handover = Handover {},
  // The settings that come into force with this version, by their processors' numbers.
  settings: Map<Size, SeatSetting> = Map(),
  // A bank is missing while a worker has it, or if it's in the version before or after this one.
  banks: List<Berth<P>> = [],
  // The first few banks run stock effects on the device's input, which they can read where it is.
  // They can be assigned as soon as a block begins, and aren't counted as ready.
  pub readonly front_banks: Size = 0,
  // The sends that lead to the device.
  outputs: List<Place> = [],
  // For each bank, how many sends lead to it.
  feed_counts: List<Size> = [],
  // The rest is the progress of the current block.
  pub readonly frames: Size = 0,
  feeds_missing: List<Size> = [],
  // The banks that have all of their feeds. A heavy one is a strip that's run alone.
  pub readonly light_ready: ReadyBanks = ReadyBanks.placeholder(),
  heavy_ready: ReadyBanks = ReadyBanks.placeholder(),
  pub readonly unfinished: Size = 0,
  // How many banks the workers have.
  assigned: Int = 0,
}
  claim are_seated(@settings, @layout)
  claim every method except [adopt] {
    @version == old @version
      and @layout == old @layout
      and @latency == old @latency
      and @output_latencies == old @output_latencies
      and identical(@settings, old @settings)
  }

// Only then can it be replaced or retired, or its output be read.
pub inline fn Plan.is_between_blocks(self) -> Bool { @unfinished == 0 and @assigned == 0 }

// Whether it reports the latencies that it was laid out with.
pub spec fn Plan.reports_its_layout(self) -> Bool {
  @latency == @layout.latency and @output_latencies == @layout.output_latencies
}

// Seats the processors in `added`. The other seats stay empty until the plan is adopted, in place
// of one whose layout is `before`.
pub fn Plan.new<P: Owned>(
  version: Size,
  format: Format,
  layout: Layout,
  take handover: Handover,
  take added: Map<Size, P>,
  settings: Map<Node, Setting>,
  before: ProofOnly<Layout>,
) -> Plan<P> {
  proved require layout.seats_each_once() and handover.is_between(before, layout)
  proved require layout.has_sound_tails() and handover.has_delays_between(before, layout)
  proved require every number: Size {
    added.has(number) == (layout.has(number) and not before.has(number))
  }

  claim result.version == version and result.layout == layout and result.is_between_blocks()
  claim result.format == format and result.reports_its_layout()
  claim result.is_next_after(before) and result.is_wired_after(before) and result.is_labeled()
  claim if before.banks.is_empty() { result.is_whole() and result.is_wired() }
  claim every number: Size {
    every processor: P {
      result.holds(number, processor) == identical(added.get(number), some(processor))
    }
  }

  claim every number: Size {
    result.setting_of(number)
      == if layout.has(number) { settings.get(:processor(number)) } else { none }
  }

  spec newcomers = added
  var inherited = List.filled(layout.banks.size, [false; max_strips])
  for move in handover.histories {
    invariant every bank, strips in inherited {
      every strip in 0..max_strips {
        if strips[strip] { is_inherited(handover.histories, bank, strip) }
      }
    }

    inherited[move.to.bank][move.to.index] = move.is_same_size
  }

  var banks = List<Berth<P>>(), outputs = List<Place>()
  for bank, outline in layout.banks {
    invariant banks.size == bank
    invariant every done in 0..bank {
      handover.keeps_outlet(done)
        or awaits_delays(banks, done, layout.banks[done].outlet, handover.histories)
    }

    invariant every done in 0..bank {
      awaits(banks[done], layout.banks[done].rack, handover.kept[done])
    }

    invariant every place: Place {
      if place.bank < bank and layout.processor_at(place) is some(number) {
        identical(seat_in(banks, place), newcomers.get(number))
      }
    }

    invariant every place: Place {
      if place.bank >= bank and layout.processor_at(place) is some(number) {
        identical(added.get(number), newcomers.get(number))
      }
    }

    kept = handover.kept[bank]
    prove if kept.rack {
      every number in outline.rack.processors { before.has(number) }
    }

    if kept.is_whole() {
      banks.push(none)
    } else {
      banks.push(Box.of(Bank<P>.new(outline, format.max_frames, kept, inherited[bank], edit added)))
    }

    for index, destination in outline.routes.destinations {
      if destination is none { outputs.push(Place { bank, index }) }
    }
  }

  proof {
    places_of(layout)
    places_of(before)
  }

  prove every place: Place {
    if seat_in(banks, place) is not none {
      number_in(banks, place) is some(number) and layout.processor_at(place) == number
    }
  }

  // A first version inherits nothing. The search is much slower if it has to find that for itself.
  prove if before.banks.is_empty() {
    every number, bank in layout.banks { has_rack(banks[number], bank.rack) }
  }

  Plan {
    version,
    format,
    output_latencies: layout.output_latencies,
    latency: layout.latency,
    layout: proof_only(layout),
    handover,
    settings: with_seats(settings, layout),
    banks,
    front_banks: layout.banks.count(
      outline => outline.rack.mode is :side_by_side and not outline.routes.channels.is_empty()
    ),
    outputs,
    feed_counts: layout.banks.map(outline => outline.routes.sources.size),
    feeds_missing: List.filled(layout.banks.size, 0),
    light_ready: ReadyBanks.new(layout.banks.size),
    heavy_ready: ReadyBanks.new(layout.banks.size),
  }
}

// Returns a plan with no banks, to leave in place of one that has been taken away.
pub fn Plan.empty<P: Owned>(format: Format) -> Plan<P> { Plan { version: 0, format } }

pub inline fn bank_in<P: Owned>(berth: Berth<P>) -> edit Bank<P> {
  (berth else panic("the bank is here")).value
}

// Takes out the processors that are still in the plan, which leaves it fit only to be dropped.
pub fn Plan.retire(edit self) -> List<Retired<P>> {
  require @is_between_blocks()

  claim every number: Size {
    every processor: P {
      includes(result, number, processor) == (old self).holds(number, processor)
    }
  }

  claim if (old self).is_labeled() { are_different(result) }
  claim every number: Size {
    every processor: P { not @holds(number, processor) }
  }

  spec before = @banks
  spec is_labeled = @is_labeled()
  var retired = List<Retired<P>>()
  for number, edit berth in @banks {
    edit bank = berth else continue
    for at, edit seat in bank.rack.seats {
      invariant have_same_seats(@banks, before)
        and is_retired_to(Place { bank: number, index: at }, before, @banks, retired)
      invariant if is_labeled { are_different(retired) }

      processor = seat.take() else continue
      prove number_in(before, Place { bank: number, index: at })
        == bank.rack.layout.processors.get(at)
      retired.push(Retired { node: :processor(bank.rack.layout.processors[at]), processor })
    }
  }

  retired
}

pub fn Plan.begin_block(edit self, frames: Size, input: [Sample]) {
  require @is_between_blocks()

  claim have_same_racks(@banks, old @banks) and have_same_outlets(@banks, old @banks)

  @frames = frames
  @unfinished = @banks.size
  @feeds_missing.copy_from(@feed_counts)
  for bank in reverse @front_banks..@banks.size {
    if @feed_counts[bank] > 0 { continue }
    bank_in(edit @banks[bank]).copy_input(frames, input)
    @mark_ready(bank)
  }
}

pub fn Plan.ready_count(self) -> Size { @light_ready.count + @heavy_ready.count }

// Each of these returns a bank that's ready, if there is one, which has to be assigned next.
pub fn Plan.take_light(edit self) -> Size? { @light_ready.pop() }
pub fn Plan.take_heavy(edit self) -> Size? { @heavy_ready.pop() }

// Gives a bank to an empty hand, or takes back one that hasn't been run.
pub fn Plan.exchange(edit self, bank: Size, edit hand: Berth<P>) {
  @assigned += Int(@banks[bank] is not none) - Int(hand is not none)
  swap(edit @banks[bank], edit hand)
}

// Takes back a bank that has been run, returns the parcels that it was sent, and delivers its own.
pub fn Plan.return_bank(edit self, number: Size, edit hand: Berth<P>) {
  claim has_same_rack(@banks[number], old hand) and has_same_rack(hand, (old @banks)[number])
  claim @banks.size == old @banks.size and every other in 0..@banks.size {
    other == number or has_same_rack(@banks[other], (old @banks)[other])
  }

  claim every other in 0..@banks.size {
    has_same_delays(
      outlet_in(@banks, other),
      if other == number { outlet_in([old hand], 0) } else { outlet_in(old @banks, other) },
    )
  }

  edit bank = bank_in(edit hand)
  spec outlet = bank.outlet
  for inlet, from in bank.routes.sources {
    invariant has_same_delays(bank.outlet, outlet)

    swap(
      edit bank.inlets[inlet],
      edit bank_in(edit @banks[from.bank]).outlet.sends[from.index].parcel,
    )
  }

  for send, destination in bank.routes.destinations {
    // The target can't have been assigned, since it was still missing this.
    to = destination else continue
    swap(edit bank.outlet.sends[send].parcel, edit bank_in(edit @banks[to.bank]).inlets[to.index])
    @feeds_missing[to.bank] -= 1
    if @feeds_missing[to.bank] == 0 { @mark_ready(to.bank) }
  }

  @exchange(number, edit hand)
  @unfinished -= 1
}

pub fn Plan.read_output(self, edit output: [Sample]) {
  require @is_between_blocks()

  // Each channel has one wire to the device, so its sum has no carries.
  for from in @outputs {
    parcel = bank_in(@banks[from.bank]).outlet.sends[from.index].parcel
    for start in 0..@frames by tile_size {
      count = min(tile_size, @frames - start)
      for part, channel in parcel.targets {
        sum = parcel.sums[parcel.position(part, start)..][..count]
        output[channel * @frames + start..][..count].copy_from(sum)
      }
    }
  }
}

fn Plan.mark_ready(edit self, bank: Size) {
  match bank_in(@banks[bank]).rack.layout.mode {
    :side_by_side | :batched => @light_ready.push(bank)
    :alone => @heavy_ready.push(bank)
  }
}

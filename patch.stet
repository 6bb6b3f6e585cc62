// The graph as its editor sees it.

import tasks { Notify }
import ./handover
import ./layout { BankLayout, Layout }
import ./lent_effects
import ./plan { Format, Plan }
import ./processor { Processor }
import ./knobs { Setting }
import ./tile { Sample }
import ./wiring { Node, Wiring, WiringError }

// A graph that's being edited. No edit is heard until the patch is committed.
pub unique type Patch<P: Owned> {
  pub readonly format: Format,
  // The number of the last version that was compiled. The first is 1. A commit that finds its
  // engine stopped still uses up a number, until its editor ends.
  pub readonly version: Size = 0,
  committed: Layout = Layout {},
  // The call of `run_editor` that it was lent to, if any.
  internal editor: EditorId? = none,
  wiring: Wiring,
  // The processors that haven't been committed yet. The others belong to the audio threads.
  added: Map<Size, P> = Map(),
  // The last setting of each processor that has had one since the last commit.
  settings: Map<Node, Setting> = Map(),
}
  claim @committed.seats_each_once() and @committed.has_sound_tails()
  claim @version > 0 or @committed.banks.is_empty()
  claim every number: Size {
    @added.has(number) == (@wiring.has(:processor(number)) and not @committed.has(number))
      and (number < @wiring.processors_added or not @committed.has(number))
  }
  claim every pub method except [compile] {
    @committed == old @committed and @version == old @version
  }
  claim every pub method except [pin, unpin, remove] { identical(@wiring.pins, old @wiring.pins) }
  claim every pub method except [move_to_group] { @wiring.groups == old @wiring.groups }
  claim every pub method except [set_level, set_ceiling, remove, compile] {
    identical(@settings, old @settings)
  }
  claim every number: Size {
    @wiring.has(:processor(number)) or not @settings.has(:processor(number))
  }
  claim every method { @wiring.processors_added >= old @wiring.processors_added }

// Nothing waits on this. It's just a key that's like no other, even on another engine.
internal type EditorId = Notify

internal spec fn Patch.has(self, number: Size) -> Bool { @wiring.has(:processor(number)) }

// Whether it has that processor, under that number, and hasn't committed it yet.
internal spec fn Patch.holds(self, number: Size, processor: P) -> Bool {
  identical(@added.get(number), some(processor))
}

// What the next commit will set that processor to.
internal spec fn Patch.setting_of(self, number: Size) -> Setting? {
  @settings.get(:processor(number))
}

// Whether that node has that setting, and the rest have the same ones as in `other`.
spec fn Patch.has_settings_of(self, other: Patch<P>, node: Node, setting: Setting?) -> Bool {
  every each: Node {
    @settings.get(each) == if each == node { setting } else { other.settings.get(each) }
  }
}

internal spec fn Patch.last_layout(self) -> Layout { @committed }

// What a player knows its patch by. A player uses no ports, so it can't give the patch an identity.
internal data Likeness { editor: EditorId?, format: Format, version: Size, banks: List<BankLayout> }

internal fn Patch.likeness(self) -> Likeness {
  Likeness { editor: @editor, format: @format, version: @version, banks: @committed.banks }
}

// Returns a patch that has the format's inputs and outputs, and no wires.
pub fn Patch.new<P: Processor>(format: Format) -> Patch<P> uses nothing {
  Patch { format, wiring: Wiring.new(format.inputs, format.outputs) }
}

// The number that the next processor will get.
internal fn Patch.next_number(self) -> Size { @wiring.processors_added }

pub fn Patch.add<P: Processor>(edit self, take processor: P) -> Node uses nothing {
  claim result is :processor(number) and @added.has(number) and not (old self).has(number)
  claim result == :processor((old self).next_number())
    and @next_number() == (old self).next_number() + 1
  claim @wiring.latency_of(result) == processor.latency() and @wiring.pin_of(result) is none
  claim @wiring.has_wires_without(old @wiring, result)
  claim every number: Size {
    @has(number) == ((old self).has(number) or result == :processor(number))
  }

  var newcomer = take processor
  latency = newcomer.latency()
  node = @wiring.add(latency, lent_effects.inspect(edit newcomer, latency))
  if node is :processor(number) { @added[number] = newcomer }
  node
}

// Removes a processor, its pin and its wires. It's retired once the next version has been adopted.
// If it was never committed, it's just dropped.
pub fn Patch.remove(edit self, node: Node) fails WiringError uses nothing {
  claim if fails { identical(self, old self) }
  claim succeeds == (node is :processor(number) and (old self).has(number))
  claim if succeeds { @wiring.has_wires_without(old @wiring, node) }
  claim if succeeds { @wiring.has_pins_of(old @wiring, node, none) }
  claim if succeeds { @has_settings_of(old self, node, none) }
  claim if succeeds {
    every number: Size {
      @has(number) == ((old self).has(number) and node != :processor(number))
    }
  }

  @wiring.remove(node)
  @settings.swap_remove(node)
  if node is :processor(number) { _ = @added.swap_remove(number) }
}

// Adds a wire. A node may feed any number of others, and hears the sum of all that feed it.
pub fn Patch.connect(edit self, from: Node, to: Node) fails WiringError uses nothing {
  claim if fails { identical(self, old self) }
  claim succeeds == (old @wiring).can_join(from, to)
  claim if succeeds { @wiring.differs_by_one_wire(old @wiring, from, to) }

  @wiring.connect(from, to)
}

pub fn Patch.disconnect(edit self, from: Node, to: Node) fails WiringError uses nothing {
  claim if fails { identical(self, old self) }
  claim succeeds == (old @wiring).joins(from, to)
  claim if succeeds { (old @wiring).differs_by_one_wire(@wiring, from, to) }

  @wiring.disconnect(from, to)
}

// The outputs of a group reach the device together, and don't wait for any others. They all begin
// in group 0.
pub fn Patch.move_to_group(edit self, output: Node, group: Size) fails WiringError uses nothing {
  claim if fails { identical(self, old self) }
  claim succeeds == (old @wiring).can_move(output, group)
  claim if succeeds { @wiring.is_after_move(old @wiring, output, group) }

  @wiring.move_to_group(output, group)
}

// Has sound enter a processor or an output exactly that many frames late, up to 48,000. A pinned
// output reaches the device that late too, and so does its group. This replaces any earlier pin.
//
// From then on, a wire, a pin or a move that would make the node any later is refused.
pub fn Patch.pin(edit self, node: Node, frames: Size) fails WiringError uses nothing {
  claim if fails { identical(self, old self) }
  claim succeeds == (old @wiring).can_pin(node, frames)
  claim @wiring.has_graph_of(old @wiring)
  claim if succeeds { @wiring.has_pins_of(old @wiring, node, frames) }

  @wiring.pin(node, frames)
}

// Removes a processor's or an output's pin, if it has one.
pub fn Patch.unpin(edit self, node: Node) fails WiringError uses nothing {
  claim if fails { identical(self, old self) }
  claim succeeds == ((old @wiring).has(node) and node is not :input(_))
  claim @wiring.has_graph_of(old @wiring)
  claim if succeeds { @wiring.has_pins_of(old @wiring, node, none) }

  @wiring.unpin(node)
}

// Changes a stock gain's level, with no fade, from the first frame of the next version. It also
// works on a processor that lends a gain to be run in its place.
pub fn Patch.set_level(edit self, node: Node, level: i32) fails WiringError uses nothing {
  claim if fails { identical(self, old self) }
  claim succeeds == (@wiring.knob_of(node) == :level)
  claim identical(@wiring, old @wiring) and identical(@added, old @added)
  claim if succeeds { @has_settings_of(old self, node, :level(level)) }

  if @wiring.knob_at(node) != :level { fail :not_a_gain(node) }

  @settings[node] = :level(level)
}

// Changes a stock limiter's ceiling, or a lent one's, from the first frame of the next version. It
// goes on at its usual speeds, unless a sample that it's holding would then get past the new
// ceiling. In that case it turns down at once, by just enough.
pub fn Patch.set_ceiling(edit self, node: Node, ceiling: Sample) fails WiringError uses nothing {
  claim if fails { identical(self, old self) }
  claim succeeds == (@wiring.knob_of(node) == :ceiling and ceiling >= 0)
  claim identical(@wiring, old @wiring) and identical(@added, old @added)
  claim if succeeds { @has_settings_of(old self, node, :ceiling(ceiling)) }

  if @wiring.knob_at(node) != :ceiling { fail :not_a_limiter(node) }
  if ceiling < 0 { fail :negative_ceiling(ceiling) }

  @settings[node] = :ceiling(ceiling)
}

// How many frames late sound enters a processor, or an output reaches the device. An input gives 0.
// This counts the edits that haven't been committed.
pub fn Patch.latency_at(self, node: Node) -> Size fails WiringError uses nothing {
  claim succeeds == @wiring.has(node)
  claim if succeeds { @wiring.is_late_by(node, result) }

  @wiring.latency_at(node)
}

// Returns the next version, which can only be adopted straight after the last.
internal fn Patch.compile(edit self) -> Plan<P> {
  claim @version == old @version + 1 and result.version == @version and result.is_between_blocks()
  claim result.layout == @committed and result.is_next_after(old @committed) and result.is_labeled()
  claim result.is_wired_after(old @committed)
  claim result.layout.stands_for(@wiring) and identical(@wiring, old @wiring)
  claim result.format == @format and result.reports_its_layout()
  claim if old @version == 0 { result.is_whole() and result.is_wired() }
  claim every number: Size {
    @has(number) == (old self).has(number) and result.layout.has(number) == @has(number)
  }

  claim every number: Size {
    every processor: P {
      result.holds(number, processor) == (old self).holds(number, processor)
    }
  }

  claim every number: Size { result.setting_of(number) == (old self).setting_of(number) }
  claim @settings.is_empty()

  spec before = @committed
  next = layout.lay_out(@wiring)
  moves = handover.between(@committed, next)
  @committed = next
  @version += 1
  (added, settings) = (replace(edit @added, Map()), replace(edit @settings, Map()))
  Plan.new(@version, @format, @committed, moves, added, settings, proof_only(before))
}

// A patch as it was at a commit. It needs no processors, since those had all been handed over.
internal type Checkpoint {
  format: Format,
  internal readonly version: Size,
  layout: Layout,
  wiring: Wiring,
}
  claim @version > 0 and @layout.seats_each_once() and @layout.has_sound_tails()
  claim is_laid_out(@wiring, @layout)

// Whether its last version is just the graph that it has now.
internal spec fn Patch.is_committed(self) -> Bool {
  @version > 0 and is_laid_out(@wiring, @committed)
}

spec fn is_laid_out(wiring: Wiring, layout: Layout) -> Bool {
  layout.stands_for(wiring)
    and every number: Size { layout.has(number) == wiring.has(:processor(number)) }
}

internal fn Patch.checkpoint(self) -> Checkpoint {
  proved require @is_committed()

  claim result.version == @version and result.layout == @committed
  claim identical(result.wiring, @wiring)

  Checkpoint { format: @format, version: @version, layout: @committed, wiring: @wiring }
}

// Returns the patch as it was, except that it gives out no number below `next_number`.
internal fn Checkpoint.resume<P: Owned>(self, editor: EditorId, next_number: Size) -> Patch<P> {
  claim result.version == @version and result.committed == @layout and result.added.is_empty()
  claim result.settings.is_empty()
  claim result.wiring.sockets == @wiring.sockets and result.next_number() >= next_number
  claim identical(result.wiring.pins, @wiring.pins) and result.wiring.groups == @wiring.groups

  var wiring = copy @wiring
  wiring.skip_to(next_number)
  Patch { format: @format, version: @version, committed: @layout, editor, wiring }
}

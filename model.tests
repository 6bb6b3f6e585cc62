// A slow, plain audio graph to compare with. It has no banks, plans or rings, and calls none of
// the package's code.

import ./plan { Format }
import ./probe { Probe }
import ./tile { Sample }
import ./wiring { Node }

// At a `restart`, one editor ends and another begins.
pub type Edit =
  | add(Probe)
  | remove(Node)
  | connect(Node, Node)
  | disconnect(Node, Node)
  | move(Node, Size)
  | pin(Node, Size)
  | unpin(Node)
  | set_level(Node, i32)
  | set_ceiling(Node, Sample)
  | restart

pub data Model {
  format: Format,
  probes: Map<Node, Probe> = Map(),
  added: Size = 0,
  wires: List<(Node, Node)> = [],
  // An output that's never been moved isn't here.
  groups: Map<Node, Size> = Map(),
  pins: Map<Node, Size> = Map(),
  // The samples on their way along each wire, or from an output to the device.
  in_flight: Map<(Node, Node?), List<Sample>> = Map(),
  committed: Set<Node> = Set(),
  committed_wires: List<(Node, Node)> = [],
  committed_groups: Map<Node, Size> = Map(),
  committed_pins: Map<Node, Size> = Map(),
  removed: Map<Node, Probe> = Map(),
  // The last level or ceiling that each processor has been given since the last commit.
  settings: Map<Node, Edit> = Map(),
}

// Returns false if the edit should be refused.
pub fn Model.apply(edit self, change: Edit) -> Bool {
  before = (@wires, @groups, @pins)
  if not @apply_despite_pins(change) { return false }
  if @broken_pins().is_empty() { return true }

  (@wires, @groups, @pins) = before
  false
}

// Each node that's later than its pin, with that pin and how late it is.
pub fn Model.broken_pins(self) -> List<(Node, Size, Int)> {
  @pins
    .map((node, pin) => (node, pin, @latency_at(node)))
    .filter(((_, pin, frames)) => frames > pin)
}

pub fn Model.apply_despite_pins(edit self, change: Edit) -> Bool {
  match change {
    :add(probe) => {
      @probes[:processor(@added)] = probe
      @added += 1
    }
    :remove(node) => {
      probe = @probes.swap_remove(node) else return false
      if @committed.has(node) { @removed[node] = probe }
      @pins.swap_remove(node)
      @wires.retain(((from, to)) => from != node and to != node)
    }
    :connect(from, to) => {
      if not (@inputs().has(from) or @probes.has(from)) { return false }
      if not (@outputs().has(to) or @probes.has(to)) { return false }
      if @wires.has((from, to)) or @reaches(to, from) { return false }
      @wires.push((from, to))
    }
    :disconnect(from, to) => {
      if not @wires.has((from, to)) { return false }
      @wires.retain(wire => wire != (from, to))
    }
    :move(output, group) => {
      if not @outputs().has(output) { return false }
      @groups[output] = group
    }
    :pin(node, frames) => {
      if not (@outputs().has(node) or @probes.has(node)) or frames > 48_000 { return false }
      @pins[node] = frames
    }
    :unpin(node) => {
      if not (@outputs().has(node) or @probes.has(node)) { return false }
      @pins.swap_remove(node)
    }
    :set_level(node, _) | :set_ceiling(node, _) => {
      var trial = copy @probes.get(node) else return false
      if not set(edit trial, change) { return false }
      @settings[node] = change
    }
    :restart => {
      @settings.clear()
      @probes.retain((node, _) => @committed.has(node))
      for node, probe in replace(edit @removed, Map()) { @probes[node] = probe }
      (@wires, @groups, @pins) = (@committed_wires, @committed_groups, @committed_pins)
    }
  }

  true
}

// Returns false if that isn't a setting which the probe's effect can have.
fn set(edit probe: Probe, change: Edit) -> Bool {
  edit effect = probe.effect else return false
  match change {
    :set_level(_, level) => effect.set_level(level)
    :set_ceiling(_, ceiling) => effect.set_ceiling(ceiling)
    else => false
  }
}

// Puts the edits into effect, and returns the processors to retire.
pub fn Model.commit(edit self) -> Map<Node, Probe> {
  before = replace(edit @in_flight, Map())
  var delays = Map<(Node, Node?), Int>()
  for (from, to) in @wires { delays[(from, to)] = @enters(to) - @leaves(from) }
  for output in @outputs() {
    delays[(output, none)] = @latency_at(output) - @leaves(output)
  }

  for wire, delay in delays {
    var samples = List<Sample>.filled(delay, 0)
    if before.get(wire) is some(held) { samples.extend(held) }
    @in_flight[wire] = copy samples.last_items(delay)
  }

  for node, change in replace(edit @settings, Map()) {
    if edit @probes.get(node) is some(probe) { _ = set(edit probe, change) }
  }

  @committed = Set.of(@probes.keys())
  (@committed_wires, @committed_groups, @committed_pins) = (@wires, @groups, @pins)
  replace(edit @removed, Map())
}

pub fn Model.latency(self) -> Int { @outputs().map(output => @leaves(output)).max() else 0 }

pub fn Model.output_latencies(self) -> List<Size> {
  @outputs().map(output => Size(@latency_at(output)))
}

// How late an output reaches the device, or sound enters any other node.
pub fn Model.latency_at(self, node: Node) -> Int {
  if node is not :output(_) { return @enters(node) }
  together = @outputs().filter(other => (@groups.get(other) else 0) == (@groups.get(node) else 0))
  together.map(output => @leaves(output)).max() else panic("it's in its own group")
}

pub fn Model.render(edit self, frames: Size, input: [Sample]) -> List<Sample> {
  var signals = Map<Node, List<Sample>>()
  for channel, node in @inputs() { signals[node] = copy input.chunk(channel, frames) }
  for node in @probes.keys() { _ = @signal(node, frames, edit signals) }

  var output = List<Sample>()
  for node in @outputs() {
    samples = @signal(node, frames, edit signals)
    output.append(@pass_along((node, none), samples))
  }

  output
}

fn Model.signal(
  edit self,
  node: Node,
  frames: Size,
  edit signals: Map<Node, List<Sample>>,
) -> List<Sample> {
  if signals.get(node) is some(known) { return known }

  var totals = List.filled(frames, 0)
  for source in @sources(node) {
    sent = @signal(source, frames, edit signals)
    for i, sample in @pass_along((source, node), sent) { totals[i] += Int(sample) }
  }

  var samples = totals.map(total => Sample(max(-(1 << 31), min(total, (1 << 31) - 1))))
  if edit @probes.get(node) is some(probe) { probe.process(edit samples) }
  signals[node] = samples
  samples
}

fn Model.pass_along(edit self, wire: (Node, Node?), samples: [Sample]) -> List<Sample> {
  edit queue = @in_flight.get(wire) else panic("render follows a commit")
  queue.extend(samples)
  rest = queue.split_off(samples.size)
  replace(edit queue, rest)
}

pub fn Model.nodes(self) -> List<Node> { @inputs() + @outputs() + @probes.keys() }

fn Model.inputs(self) -> List<Node> { List.filled_by(@format.inputs, n => Node.input(n)) }
fn Model.outputs(self) -> List<Node> { List.filled_by(@format.outputs, n => Node.output(n)) }

fn Model.sources(self, node: Node) -> List<Node> {
  @wires.filter(wire => wire.1 == node).map(wire => wire.0)
}

fn Model.reaches(self, start: Node, goal: Node) -> Bool {
  start == goal or @sources(goal).any(source => @reaches(start, source))
}

// How late the signal is where it enters a node, and where it leaves.
fn Model.enters(self, node: Node) -> Int {
  max(@pins.get(node) else 0, @sources(node).map(from => @leaves(from)).max() else 0)
}

fn Model.leaves(self, node: Node) -> Int {
  @enters(node) + (@probes.get(node).map(probe => probe.latency()) else 0)
}

// The words for claims about nodes, wires and pins, and the edits that change them.

part of wiring

pub spec data Height { value: Int }

pub spec fn height_of(heights: [Height], slot: Int) -> Int {
  if heights.get(slot) is some(height) { height.value } else { 0 }
}

pub spec fn node_in(sockets: [Socket?], slot: Int) -> Node? {
  if sockets.get(slot) is some(some(socket)) { socket.node } else { none }
}

pub spec fn latency_in(sockets: [Socket?], slot: Int) -> Int {
  if sockets.get(slot) is some(some(socket)) { socket.latency } else { 0 }
}

pub spec fn sources_of(sockets: [Socket?], slot: Int) -> [Slot] {
  if sockets.get(slot) is some(some(socket)) { socket.sources } else { [] }
}

pub spec fn targets_of(sockets: [Socket?], slot: Int) -> [Slot] {
  if sockets.get(slot) is some(some(socket)) { socket.targets } else { [] }
}

pub spec fn Wiring.has(self, node: Node) -> Bool {
  any slot in 0..@sockets.size { node_in(@sockets, slot) == node }
}

// Whether there's a wire from the one to the other.
pub spec fn Wiring.joins(self, from: Node, to: Node) -> Bool {
  @slots.get(label_of(from)) is some(source)
    and @slots.get(label_of(to)) is some(target)
    and @wires.has((source, target))
}

// Whether it has that wire, which `other` lacks, and otherwise the same ones.
pub spec fn Wiring.differs_by_one_wire(self, other: Wiring, from: Node, to: Node) -> Bool {
  @joins(from, to) and not other.joins(from, to) and every start: Node {
    every end: Node {
      (start == from and end == to) or @joins(start, end) == other.joins(start, end)
    }
  }
}

// Whether it has just the wires of `other` that don't touch that node.
pub spec fn Wiring.has_wires_without(self, other: Wiring, node: Node) -> Bool {
  every start: Node {
    every end: Node {
      @joins(start, end) == (other.joins(start, end) and start != node and end != node)
    }
  }
}

// Whether they're the same slot, or wires lead from the one to the other.
spec fn Wiring.leads(self, start: Slot, goal: Slot) -> Bool {
  every marks: List<Bool> { not @are_parted_by(marks, start, goal) }
}

// Whether `start` is marked and `goal` isn't, and no wire leads out of the marked slots.
spec fn Wiring.are_parted_by(self, marks: [Bool], start: Slot, goal: Slot) -> Bool {
  marks.get(start) == true and marks.get(goal) != true and every wire, _ in @wires {
    if marks.get(wire.0) == true { marks.get(wire.1) == true }
  }
}

// Whether there's no reason to refuse that wire.
pub spec fn Wiring.can_join(self, from: Node, to: Node) -> Bool {
  @slots.get(label_of(from)) is some(source)
    and @slots.get(label_of(to)) is some(target)
    and from is not :output(_)
    and to is not :input(_)
    and not @joins(from, to)
    and not @leads(target, source)
    and @has_time_for_wire(source, target)
}

pub spec fn Wiring.latency_of(self, node: Node) -> Size? {
  slot = @slots.get(label_of(node)) else return none
  if @sockets.get(slot) is some(some(socket)) { socket.latency } else { none }
}

pub spec fn Wiring.knob_of(self, node: Node) -> Knob? {
  slot = @slots.get(label_of(node)) else return none
  if @sockets.get(slot) is some(some(socket)) { socket.profile.knob } else { none }
}

pub spec fn Wiring.has_nodes_of(self, other: Wiring) -> Bool {
  @sockets.size == other.sockets.size
    and @processors_added == other.processors_added
    and every slot in 0..@sockets.size { node_in(@sockets, slot) == node_in(other.sockets, slot) }
}

// Whether they only differ in their pins and groups.
pub spec fn Wiring.has_graph_of(self, other: Wiring) -> Bool {
  identical(@sockets, other.sockets)
    and identical(@slots, other.slots)
    and identical(@wires, other.wires)
    and @processors_added == other.processors_added
}

pub spec fn Wiring.pin_of(self, node: Node) -> Size? {
  slot = @slots.get(label_of(node)) else return none
  @pins.get(slot)
}

// Whether that node has that pin, and the rest have the same ones as in `other`.
pub spec fn Wiring.has_pins_of(self, other: Wiring, node: Node, pin: Size?) -> Bool {
  every each: Node {
    @pin_of(each) == if each == node { pin } else { other.pin_of(each) }
  }
}

pub spec fn Wiring.is_after_move(self, before: Wiring, output: Node, group: Size) -> Bool {
  output is :output(channel)
    and channel < before.groups.size
    and @groups == before.groups.with_item_at(channel, group)
    and @has_graph_of(before)
}

// Whether there's no reason to refuse that pin.
pub spec fn Wiring.can_pin(self, node: Node, frames: Size) -> Bool {
  @slots.get(label_of(node)) is some(slot)
    and node is not :input(_)
    and frames <= 48_000
    and @has_time_for_pin(slot, frames)
}

// Whether there's no reason to refuse that move.
pub spec fn Wiring.can_move(self, output: Node, group: Size) -> Bool {
  @slots.get(label_of(output)) is some(slot) and @has_time_for_move(slot, group)
}

spec fn raised(heights: [Height], slots: [Bool], step: Int) -> [Height] {
  range_list(0, heights.size).map(slot => Height {
    value: height_of(heights, slot) + if slots.get(slot) == true { step } else { 0 },
  })
}

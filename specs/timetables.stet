// The words for claims about how late sound is.

part of wiring

// How late sound enters a node: at its pin if it has one, and otherwise with its slowest wire.
pub spec fn Wiring.arrival(self, slot: Slot) -> Int {
  @arrival_by(slot, sources_of(@sockets, slot).size)
}

pub spec fn Wiring.departure(self, slot: Slot) -> Int {
  @arrival(slot) + latency_in(@sockets, slot)
}

// This only counts the node's first few wires.
spec fn Wiring.arrival_by(self, slot: Slot, wires: Int) -> Int {
  opaque

  decreases (height_of(@heights, slot), wires)

  claim result >= 0

  if @pins.get(slot) is some(pin) { return pin }
  source = sources_of(@sockets, slot).get(wires - 1) else return 0
  max(
    @arrival_by(slot, wires - 1),
    @arrival_by(source, sources_of(@sockets, source).size) + latency_in(@sockets, source),
  )
}

// Whether that's the arrival of the node, or for an output, of the slowest in its group.
pub spec fn Wiring.is_late_by(self, node: Node, frames: Int) -> Bool {
  @slots.get(label_of(node)) is some(slot) and @is_slot_late_by(slot, frames)
}

pub spec fn Wiring.is_slot_late_by(self, slot: Slot, frames: Int) -> Bool {
  (every other: Slot {
    if @waits_for(slot, other) { @arrival(other) <= frames }
  }) and any other: Slot { @waits_for(slot, other) and @arrival(other) == frames }
}

pub spec fn Wiring.waits_for(self, slot: Slot, other: Slot) -> Bool {
  slot == other or share_group(@sockets, @groups, slot, other)
}

spec fn group_in(sockets: [Socket?], groups: [Size], slot: Slot) -> Size? {
  if node_in(sockets, slot) is some(:output(channel)) { groups.get(channel) } else { none }
}

spec fn share_group(sockets: [Socket?], groups: [Size], slot: Slot, other: Slot) -> Bool {
  group_in(sockets, groups, slot) is some(group) and group_in(sockets, groups, other) == group
}

// A time for sound to enter each slot. Any choice of delays that keeps the mixes in step has one.
spec data Timetable { times: List<Int> }

spec fn Timetable.at(self, slot: Slot) -> Int { max(@times.get(slot) else 0, 0) }

// Whether no wire would need a negative delay.
spec fn Timetable.follows(self, sockets: [Socket?], wires: Map<(Slot, Slot), Listing>) -> Bool {
  every wire, _ in wires { @at(wire.0) + latency_in(sockets, wire.0) <= @at(wire.1) }
}

spec fn Timetable.keeps(self, sockets: [Socket?], groups: [Size], slot: Slot, pin: Size) -> Bool {
  @at(slot) == pin and every other: Slot {
    if share_group(sockets, groups, slot, other) { @at(other) <= pin }
  }
}

spec fn Timetable.suits(
  self,
  sockets: [Socket?],
  wires: Map<(Slot, Slot), Listing>,
  pins: Map<Slot, Size>,
  groups: [Size],
) -> Bool {
  @follows(sockets, wires) and every slot, pin in pins { @keeps(sockets, groups, slot, pin) }
}

spec fn can_keep_pins(
  sockets: [Socket?],
  wires: Map<(Slot, Slot), Listing>,
  pins: Map<Slot, Size>,
  groups: [Size],
) -> Bool {
  opaque

  any times: Timetable { times.suits(sockets, wires, pins, groups) }
}

spec fn Wiring.admits(self, times: Timetable) -> Bool {
  times.suits(@sockets, @wires, @pins, @groups)
}

// Each of these three says whether every pin could still be kept after its edit.
spec fn Wiring.has_time_for_wire(self, source: Slot, target: Slot) -> Bool {
  any times: Timetable {
    @admits(times) and times.at(source) + latency_in(@sockets, source) <= times.at(target)
  }
}

spec fn Wiring.has_time_for_pin(self, slot: Slot, frames: Size) -> Bool {
  any times: Timetable { @admits_with_pin(times, slot, frames) }
}

spec fn Wiring.has_time_for_move(self, slot: Slot, group: Size) -> Bool {
  node_in(@sockets, slot) is some(:output(channel))
    and channel < @groups.size
    and can_keep_pins(@sockets, @wires, @pins, @groups.with_item_at(channel, group))
}

spec fn Wiring.admits_with_pin(self, times: Timetable, slot: Slot, frames: Size) -> Bool {
  times.follows(@sockets, @wires)
    and times.keeps(@sockets, @groups, slot, frames)
    and every other, pin in @pins { other == slot or times.keeps(@sockets, @groups, other, pin) }
}

// Whether sound could enter all of those nodes that late, and break no pin.
spec fn Wiring.can_wait(self, slots: [Slot], frames: Int) -> Bool {
  any times: Timetable {
    @admits(times) and every slot in slots { times.at(slot) >= frames }
  }
}

pub spec fn Wiring.is_slowest_of(self, sources: [Slot], frames: Int) -> Bool {
  (every source in sources { @departure(source) <= frames })
    and (frames == 0 or any source in sources { @departure(source) == frames })
}

// Unlike a Size, this has no limit.
spec data Wait { frames: Int }

spec fn allows(deadline: Deadline?, frames: Int) -> Bool {
  if deadline is some(limit) { frames <= limit.frames } else { true }
}

spec fn is_ahead_of(deadline: Deadline?, other: Deadline?, frames: Int) -> Bool {
  if other is some(later) {
    deadline is some(own) and own.frames + frames <= later.frames
  } else {
    true
  }
}

// Whether no timetable has the slot any later.
spec fn Wiring.is_binding(self, slot: Slot, deadline: Deadline?) -> Bool {
  every times: Timetable {
    if @admits(times) { allows(deadline, times.at(slot)) }
  }
}

// Whether meeting it keeps the slot's own pin, or else its group's pins and its targets' deadlines.
spec fn Wiring.is_early_enough(
  self,
  slot: Slot,
  deadline: Deadline?,
  known: Map<Slot, Deadline?>,
) -> Bool {
  if slot >= @sockets.size { return false }
  if @pins.get(slot) is some(pin) { return not allows(deadline, pin + 1) }
  (every other, pin in @pins {
    if @waits_for(other, slot) { not allows(deadline, pin + 1) }
  })
    and every target in targets_of(@sockets, slot) {
      known.get(target) is some(next) and is_ahead_of(deadline, next, latency_in(@sockets, slot))
    }
}

spec fn Wiring.are_right(self, deadlines: Map<Slot, Deadline?>) -> Bool {
  every slot, deadline in deadlines {
    @is_binding(slot, deadline) and @is_early_enough(slot, deadline, deadlines)
  }
}

// Whether they're just the pins of the first few channels, by group.
spec fn Wiring.are_group_deadlines(self, deadlines: Map<Size, Deadline>, channels: Int) -> Bool {
  (every group, deadline in deadlines {
    any slot, pin in @pins {
      group_in(@sockets, @groups, slot) == group and pin == deadline.frames
    }
  })
    and every slot, pin in @pins {
      if node_in(@sockets, slot) is some(:output(channel))
          and channel < channels
          and @groups.get(channel) is some(group) {
        deadlines.get(group) is some(deadline) and deadline.frames == pin
      }
    }
}

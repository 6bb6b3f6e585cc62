// Why an edit is refused just when no timetable could keep every pin.

part of wiring

pub proof fn arrival_is_slowest_wire(wiring: Wiring, slot: Slot) {
  claim if wiring.pins.get(slot) is some(pin) {
    wiring.arrival(slot) == pin
  } else {
    wiring.is_slowest_of(sources_of(wiring.sockets, slot), wiring.arrival(slot))
  }

  if not wiring.pins.has(slot) {
    slowest_so_far(wiring, slot, sources_of(wiring.sockets, slot).size)
  }
}

proof fn slowest_so_far(wiring: Wiring, slot: Slot, wires: Int) {
  require not wiring.pins.has(slot), 0 <= wires <= sources_of(wiring.sockets, slot).size
  decreases wires

  claim wiring.is_slowest_of(
    sources_of(wiring.sockets, slot)[..wires],
    wiring.arrival_by(slot, wires),
  )

  if wires > 0 { slowest_so_far(wiring, slot, wires - 1) }
}

// A timetable that ignores the pin of `loose` still bounds the nodes that `loose` can't lead to.
proof fn arrival_is_earliest(wiring: Wiring, times: Timetable, loose: Int, slot: Slot) {
  require times.follows(wiring.sockets, wiring.wires)
  require every other, pin in wiring.pins { other == loose or times.at(other) == pin }
  require is_out_of_reach(wiring, loose, slot)
  decreases height_of(wiring.heights, slot)

  claim wiring.arrival(slot) <= times.at(slot)

  arrival_is_slowest_wire(wiring, slot)
  prove every source in sources_of(wiring.sockets, slot) {
    wiring.departure(source) <= times.at(slot)
  } by {
    arrival_is_earliest(wiring, times, loose, source)
  }
}

spec fn is_out_of_reach(wiring: Wiring, from: Int, slot: Slot) -> Bool {
  slot != from
    and (targets_of(wiring.sockets, from).is_empty()
      or height_of(wiring.heights, slot) < height_of(wiring.heights, from))
}

proof fn arrivals_are_earliest(wiring: Wiring, times: Timetable) {
  require times.follows(wiring.sockets, wiring.wires)
  require every slot, pin in wiring.pins { times.at(slot) == pin }

  claim every slot: Slot { wiring.arrival(slot) <= times.at(slot) } by {
    arrival_is_earliest(wiring, times, -1, slot)
  }
}

// Every wire leaves in time for the node that it leads to, and a pinned node is just as late as its
// pin.
pub proof fn arrivals_keep_pins(wiring: Wiring) {
  claim every wire, _ in wiring.wires { wiring.departure(wire.0) <= wiring.arrival(wire.1) }
  claim every slot, pin in wiring.pins {
    wiring.arrival(slot) == pin and wiring.is_slot_late_by(slot, pin)
  }

  prove every slot, pin in wiring.pins { wiring.arrival(slot) == pin } by {
    arrival_is_slowest_wire(wiring, slot)
  }

  prove every wire, _ in wiring.wires {
    wiring.pins.has(wire.1) or wiring.departure(wire.0) <= wiring.arrival(wire.1)
  }

  prove every times: Timetable {
    if wiring.admits(times) {
      every slot: Slot { wiring.arrival(slot) <= times.at(slot) }
    }
  } by {
    arrivals_are_earliest(wiring, times)
  }

  prove any times: Timetable { wiring.admits(times) }
}

proof fn pins_of_a_group_agree(wiring: Wiring) {
  claim every slot, pin in wiring.pins {
    every other, other_pin in wiring.pins {
      if wiring.waits_for(slot, other) { pin == other_pin }
    }
  }
}

// The marked slots are no earlier than in `later`, and the others are as early as they can be.
spec fn Wiring.spliced(self, later: Timetable, marks: [Bool]) -> Timetable {
  opaque

  claim every slot: Slot {
    if slot < @sockets.size {
      result.at(slot)
        == if marks.get(slot) == true {
          max(later.at(slot), @arrival(slot))
        } else {
          @arrival(slot)
        }
    }
  }

  Timetable {
    times: range_list(0, @sockets.size).map(slot => if marks.get(slot) == true {
      max(later.at(slot), @arrival(slot))
    } else {
      @arrival(slot)
    }),
  }
}

spec fn Wiring.earliest(self) -> Timetable { @spliced(Timetable { times: [] }, []) }

proof fn wire_fits_if_target_can_wait(wiring: Wiring, source: Slot, target: Slot, beyond: [Bool]) {
  require wiring.are_parted_by(beyond, target, source)
  require source < wiring.sockets.size, target < wiring.sockets.size

  claim wiring.has_time_for_wire(source, target)
    == wiring.can_wait([target], wiring.departure(source))

  prove every times: Timetable {
    if wiring.admits(times) { wiring.arrival(source) <= times.at(source) }
  } by {
    arrivals_are_earliest(wiring, times)
  }

  prove every times: Timetable {
    if wiring.admits(times) and times.at(target) >= wiring.departure(source) {
      wiring.has_time_for_wire(source, target)
    }
  } by {
    arrivals_keep_pins(wiring)
    prove wiring.admits(wiring.spliced(times, beyond))
  }
}

spec fn Wiring.shifted(self, times: Timetable, frames: Int) -> Timetable {
  opaque

  claim every slot: Slot {
    if slot < @sockets.size { result.at(slot) == times.at(slot) + max(frames, 0) }
  }

  Timetable { times: range_list(0, @sockets.size).map(slot => times.at(slot) + max(frames, 0)) }
}

proof fn free_to_wait(wiring: Wiring, slots: [Slot], frames: Int) {
  require every slot in slots { slot < wiring.sockets.size }

  claim if wiring.pins.is_empty() or slots.is_empty() or frames == 0 {
    wiring.can_wait(slots, frames)
  }

  arrivals_keep_pins(wiring)
  if wiring.pins.is_empty() {
    prove wiring.admits(wiring.shifted(wiring.earliest(), frames))
  }
}

// Whether its wires and the rest of its group are early enough for that pin, and the group's other
// pins are late enough.
spec fn Wiring.is_ready_by(self, slot: Slot, frames: Size) -> Bool {
  (every source in sources_of(@sockets, slot) { @departure(source) <= frames })
    and every other: Slot {
      if other != slot and @waits_for(slot, other) {
        @arrival(other) <= frames and frames <= (@pins.get(other) else frames)
      }
    }
}

// Marks all that the slot may lead to.
spec fn Wiring.above(self, slot: Slot) -> [Bool] {
  opaque

  claim every other: Slot {
    if other < @sockets.size {
      (result.get(other) == true) == (other != slot and not is_out_of_reach(self, slot, other))
    }
  }

  range_list(0, @sockets.size)
    .map(other => other != slot and not is_out_of_reach(self, slot, other))
}

spec fn Wiring.retimed(self, times: Timetable, slot: Slot, frames: Size) -> Timetable {
  opaque

  claim every other: Slot {
    if other < @sockets.size {
      result.at(other) == if other == slot { frames } else { times.at(other) }
    }
  }

  Timetable {
    times: range_list(0, @sockets.size)
      .map(other => if other == slot { frames } else { times.at(other) }),
  }
}

proof fn pin_fits_if_neighbors_allow(wiring: Wiring, slot: Slot, frames: Size) {
  require slot < wiring.sockets.size

  spec targets = targets_of(wiring.sockets, slot)
  spec departure = frames + latency_in(wiring.sockets, slot)

  claim wiring.has_time_for_pin(slot, frames)
    == (wiring.is_ready_by(slot, frames) and wiring.can_wait(targets, departure))

  prove every times: Timetable {
    if wiring.admits_with_pin(times, slot, frames) {
      wiring.is_ready_by(slot, frames) and wiring.can_wait(targets, departure)
    }
  } by {
    neighbors_allow_pin(wiring, times, slot, frames)
  }

  prove every times: Timetable {
    if wiring.admits(times)
        and wiring.is_ready_by(slot, frames)
        and (every target in targets { times.at(target) >= departure }) {
      wiring.has_time_for_pin(slot, frames)
    }
  } by {
    pin_fits(wiring, times, slot, frames)
  }
}

proof fn outputs_feed_nothing(wiring: Wiring, slot: Slot) {
  claim if node_in(wiring.sockets, slot) is some(:output(_)) {
    targets_of(wiring.sockets, slot).is_empty()
  }
}

proof fn neighbors_allow_pin(wiring: Wiring, times: Timetable, slot: Slot, frames: Size) {
  require slot < wiring.sockets.size, wiring.admits_with_pin(times, slot, frames)

  claim wiring.is_ready_by(slot, frames) by {
    outputs_feed_nothing(wiring, slot)
    prove every other: Slot {
      if is_out_of_reach(wiring, slot, other) { wiring.arrival(other) <= times.at(other) }
    } by {
      arrival_is_earliest(wiring, times, slot, other)
    }
  }

  claim wiring.can_wait(
    targets_of(wiring.sockets, slot),
    frames + latency_in(wiring.sockets, slot),
  ) by {
    arrivals_keep_pins(wiring)
    outputs_feed_nothing(wiring, slot)
    prove wiring.admits(wiring.spliced(times, wiring.above(slot)))
  }
}

proof fn pin_fits(wiring: Wiring, times: Timetable, slot: Slot, frames: Size) {
  require slot < wiring.sockets.size, wiring.admits(times), wiring.is_ready_by(slot, frames)
  require every target in targets_of(wiring.sockets, slot) {
    times.at(target) >= frames + latency_in(wiring.sockets, slot)
  }

  claim wiring.has_time_for_pin(slot, frames)

  arrivals_keep_pins(wiring)
  pinned = wiring.retimed(wiring.spliced(times, wiring.above(slot)), slot, frames)
  prove wiring.admits_with_pin(pinned, slot, frames)
}

spec fn Wiring.would_be_in(self, slot: Slot, group: Size, mover: Slot) -> Bool {
  slot == mover or group_in(@sockets, @groups, slot) == group
}

spec fn Wiring.has_room_in(self, group: Size, mover: Slot) -> Bool {
  every slot, pin in @pins {
    every other: Slot {
      if @would_be_in(slot, group, mover) and @would_be_in(other, group, mover) {
        @arrival(other) <= pin
      }
    }
  }
}

proof fn move_fits_if_group_allows(wiring: Wiring, slot: Slot, group: Size) {
  claim if group_in(wiring.sockets, wiring.groups, slot) is not none {
    wiring.has_time_for_move(slot, group) == wiring.has_room_in(group, slot)
  }

  if node_in(wiring.sockets, slot) is some(:output(channel)) and channel < wiring.groups.size {
    groups = wiring.groups.with_item_at(channel, group)
    prove every other: Slot {
      group_in(wiring.sockets, groups, other)
        == if other == slot { some(group) } else { group_in(wiring.sockets, wiring.groups, other) }
    }

    prove every times: Timetable {
      if times.suits(wiring.sockets, wiring.wires, wiring.pins, groups) {
        wiring.has_room_in(group, slot)
      }
    } by {
      arrivals_are_earliest(wiring, times)
    }

    if wiring.has_room_in(group, slot) {
      arrivals_keep_pins(wiring)
      prove wiring.earliest().suits(wiring.sockets, wiring.wires, wiring.pins, groups)
    }
  }
}

// The rest is about deadlines.

// Each slot that was explored is put off by that many frames, or as far as its deadline.
spec fn Wiring.put_off(self, deadlines: Map<Slot, Deadline?>, frames: Int) -> Timetable {
  opaque

  claim every slot: Slot {
    if slot < @sockets.size {
      result.at(slot) == max(@put_off_to(slot, deadlines, frames), 0)
    }
  }

  Timetable {
    times: range_list(0, @sockets.size).map(slot => @put_off_to(slot, deadlines, frames)),
  }
}

spec fn Wiring.put_off_to(self, slot: Slot, deadlines: Map<Slot, Deadline?>, frames: Int) -> Int {
  match deadlines.get(slot) {
    none => @arrival(slot)
    some(none) => @arrival(slot) + max(frames, 0)
    some(some(deadline)) => min(@arrival(slot) + max(frames, 0), deadline.frames)
  }
}

proof fn deadlines_can_be_reached(wiring: Wiring, deadlines: Map<Slot, Deadline?>, slots: [Slot]) {
  require wiring.are_right(deadlines)

  claim every wait: Wait {
    if every slot in slots {
      deadlines.get(slot) is some(deadline) and allows(deadline, wait.frames)
    } {
      wiring.can_wait(slots, wait.frames)
    }
  } by {
    putting_off_keeps_pins(wiring, deadlines, wait.frames)
  }
}

proof fn putting_off_keeps_pins(wiring: Wiring, deadlines: Map<Slot, Deadline?>, frames: Int) {
  require wiring.are_right(deadlines)

  claim wiring.admits(wiring.put_off(deadlines, frames))

  arrivals_keep_pins(wiring)
  prove wiring.admits(wiring.earliest())
  prove every slot, deadline in deadlines { allows(deadline, wiring.arrival(slot)) }
}

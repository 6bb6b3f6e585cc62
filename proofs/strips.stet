// Why each node is in just one strip, and nothing inside a strip has to wait.

part of strips

// A run can't branch, so it reaches every node that has the same head.
proof fn run_has_all_of_its_nodes(wiring: Wiring, tail: Slot, slot: Slot) {
  require is_tail(wiring, tail), head_of(wiring, slot) == head_of(wiring, tail)
  decreases height_of(wiring.heights, slot)

  claim run_to(wiring, tail).has(slot)

  if previous(wiring, slot) is some(source) {
    run_has_all_of_its_nodes(wiring, tail, source)
    run_goes_on(wiring, tail, slot)
  }
}

proof fn run_goes_on(wiring: Wiring, end: Slot, slot: Slot) {
  require previous(wiring, slot) is some(source)
    and source != end
    and run_to(wiring, end).has(source)
  decreases height_of(wiring.heights, end)

  claim run_to(wiring, end).has(slot)

  if previous(wiring, end) is some(earlier) and previous(wiring, slot) != earlier {
    run_goes_on(wiring, earlier, slot)
  }
}

proof fn processors_are_the_runs(wiring: Wiring, end: Slot) {
  decreases height_of(wiring.heights, end)

  claim has_no_repeats(processors_to(wiring, end))
  claim every number: Size {
    processors_to(wiring, end).has(number)
      == any slot in run_to(wiring, end) { node_in(wiring.sockets, slot) == :processor(number) }
  }

  if previous(wiring, end) is some(source) { processors_are_the_runs(wiring, source) }
}

proof fn each_processor_is_in_one_strip(wiring: Wiring, all: Strips) {
  require all.are_runs_of(wiring), all.has_every_head(wiring)

  claim all.share_no_processors()
  claim every number: Size {
    all.has(number, all.strips.size) == wiring.has(:processor(number))
  }

  prove every at, strip in all.strips {
    has_no_repeats(all.processors_of(at)) and every number: Size {
      all.processors_of(at).has(number) == any slot in run_to(wiring, strip.tail) {
        node_in(wiring.sockets, slot) == :processor(number)
      }
    }
  } by {
    processors_are_the_runs(wiring, strip.tail)
  }

  prove every slot in 0..wiring.sockets.size {
    if node_in(wiring.sockets, slot) is some(:processor(number)) {
      all.has(number, all.strips.size)
    }
  } by {
    at = all.strip_at[head_of(wiring, slot)]
    run_has_all_of_its_nodes(wiring, all.strips[at].tail, slot)
  }
}

pub proof fn tail_ends_its_strip(wiring: Wiring, all: Strips, tail: Slot) {
  require all.are_runs_of(wiring), all.has_every_head(wiring), is_tail(wiring, tail)

  claim any strip in all.strips { strip.tail == tail }

  strip = all.strips[all.strip_at[head_of(wiring, tail)]]
  run_has_all_of_its_nodes(wiring, strip.tail, tail)
  run_has_all_of_its_nodes(wiring, tail, strip.tail)
}

pub proof fn head_is_fed_by_tails(wiring: Wiring, head: Slot, source: Slot) {
  require previous(wiring, head) is none, sources_of(wiring.sockets, head).has(source)

  claim is_tail(wiring, source) and targets_of(wiring.sockets, source).has(head)
}

pub proof fn latencies_add_up(wiring: Wiring, slot: Slot) {
  decreases height_of(wiring.heights, slot)

  claim wiring.departure(slot) == wiring.arrival(head_of(wiring, slot)) + latency_to(wiring, slot)

  arrival_is_slowest_wire(wiring, slot)
  if previous(wiring, slot) is some(source) { latencies_add_up(wiring, source) }
}

// The words for claims about how a wiring is cut into strips.

part of strips

// The node before this one in its strip: its only source, if that feeds nothing else and there's no
// pin between them.
pub spec fn previous(wiring: Wiring, slot: Slot) -> Slot? {
  claim if result is some(source) {
    0 <= height_of(wiring.heights, source) < height_of(wiring.heights, slot)
      and targets_of(wiring.sockets, source) == [slot]
  }

  if wiring.pins.has(slot) { return none }
  [source] = sources_of(wiring.sockets, slot) else return none
  if targets_of(wiring.sockets, source).size == 1 { source } else { none }
}

pub spec fn is_tail(wiring: Wiring, slot: Int) -> Bool {
  node_in(wiring.sockets, slot) is not none
    and every target in targets_of(wiring.sockets, slot) { previous(wiring, target) is none }
}

pub spec fn head_of(wiring: Wiring, slot: Slot) -> Slot {
  decreases height_of(wiring.heights, slot)

  claim previous(wiring, result) is none
  claim (node_in(wiring.sockets, result) is none) == (node_in(wiring.sockets, slot) is none)

  if previous(wiring, slot) is some(source) { head_of(wiring, source) } else { slot }
}

// The nodes of a strip, from its head up to this one.
pub spec fn run_to(wiring: Wiring, slot: Slot) -> [Slot] {
  decreases height_of(wiring.heights, slot)

  claim result.has(slot) and result.has(head_of(wiring, slot))
  claim every other in result {
    head_of(wiring, other) == head_of(wiring, slot)
      and height_of(wiring.heights, other) <= height_of(wiring.heights, slot)
  }

  if previous(wiring, slot) is some(source) { run_to(wiring, source) + [slot] } else { [slot] }
}

// The numbers of the processors among those.
pub spec fn processors_to(wiring: Wiring, slot: Slot) -> [Size] {
  decreases height_of(wiring.heights, slot)

  own: [Size] = if node_in(wiring.sockets, slot) is some(:processor(number)) {
    [number]
  } else {
    []
  }

  if previous(wiring, slot) is some(source) { processors_to(wiring, source) + own } else { own }
}

pub spec fn latency_to(wiring: Wiring, slot: Slot) -> Int {
  run_to(wiring, slot).sum(each => latency_in(wiring.sockets, each))
}

// Whether it's a whole run of the wiring, with that run's processors and the sum of their
// latencies.
pub spec fn Strip.is_run_of(self, wiring: Wiring, processors: [Size]) -> Bool {
  is_tail(wiring, @tail)
    and head_of(wiring, @tail) == @head
    and @latency == latency_to(wiring, @tail)
    and @first <= @end <= processors.size
    and processors[@first..@end] == processors_to(wiring, @tail)
}

pub spec fn Strips.are_runs_of(self, wiring: Wiring) -> Bool {
  every number, strip in @strips {
    strip.is_run_of(wiring, @processors) and @strip_at.get(strip.head) == number
  }
}

pub spec fn Strips.has_every_head(self, wiring: Wiring) -> Bool {
  @strip_at.size == wiring.sockets.size and every slot in 0..wiring.sockets.size {
    if node_in(wiring.sockets, slot) is not none and previous(wiring, slot) is none {
      @strips.get(@strip_at[slot]) is some(strip) and strip.head == slot
    }
  }
}

pub spec fn Strips.processors_of(self, number: Int) -> [Size] {
  strip = @strips.get(number) else return []
  if strip.first <= strip.end <= @processors.size {
    @processors[strip.first..strip.end]
  } else {
    []
  }
}

// Whether one of the strips before `end` has that processor.
pub spec fn Strips.has(self, processor: Size, end: Int) -> Bool {
  any number in 0..end { @processors_of(number).has(processor) }
}

pub spec fn Strips.share_no_processors(self) -> Bool {
  every number in 0..@strips.size {
    has_no_repeats(@processors_of(number))
      and every processor in @processors_of(number) { not @has(processor, number) }
  }
}

pub spec fn has_no_repeats(numbers: [Size]) -> Bool {
  every later in 0..numbers.size {
    every at in 0..later { numbers[at] != numbers[later] }
  }
}

spec fn have_different_heads(strips: [Strip]) -> Bool {
  every later in 0..strips.size {
    every at in 0..later { strips[at].head != strips[later].head }
  }
}

// Cuts a wiring into strips. A *strip* is a mix followed by a run of nodes that only feed each
// other. Only the wires into a mix can be delayed, so a pinned node always begins a strip.

part specs/strips, proofs/strips

import ./modes { Mode, mode_for }
import ./wiring {
  Slot, Wiring, arrival_is_slowest_wire, height_of, latency_in, node_in, sources_of, targets_of,
}

pub data Strip {
  // Its first and last nodes.
  head: Slot,
  tail: Slot,
  // Which of `Strips.processors` are its own.
  first: Size,
  end: Size,
  latency: Size,
  is_input: Bool,
  mode: Mode,
  // The most strips that a signal passes through on its way here.
  depth: Size = 0,
}

// Strips of the same rank are alike, and don't feed each other. Ranks go by depth, so every wire
// leads to a higher one. At each depth the inputs come before the rest, and each of those two tiers
// has a rank for every mode.
pub fn Strip.rank(self) -> Size {
  tier = 2 * @depth + Int(not @is_input)
  tier * Mode.all.size + @mode.order
}

pub data Strips {
  // These are in order of rank. An edit seldom changes the order of the others.
  strips: List<Strip>,
  // The numbers of each strip's processors, in the order that they run.
  processors: List<Size>,
  // For each slot that has a head, which strip it begins.
  strip_at: List<Size>,
}

pub fn cut(wiring: Wiring) -> Strips {
  claim result.are_runs_of(wiring) and result.has_every_head(wiring)

  // Each processor is in just one.
  claim result.share_no_processors()
  claim every number: Size {
    result.has(number, result.strips.size) == wiring.has(:processor(number))
  }

  slots = wiring.sockets.size
  var all = Strips { strips: [], processors: [], strip_at: List.filled(slots, 0) }
  all.processors.reserve(slots)
  for slot, plugged in wiring.sockets {
    invariant every strip in all.strips {
      strip.is_run_of(wiring, all.processors) and strip.head < slot
    }

    invariant every head in 0..slot {
      if node_in(wiring.sockets, head) is not none and previous(wiring, head) is none {
        any strip in all.strips { strip.head == head }
      }
    }

    if plugged is not none and is_head(wiring, slot) {
      all.strips.push(follow(wiring, slot, edit all.processors))
    }
  }

  all.number_heads()
  all.find_depths(wiring)
  all.strips.sort_by_int(strip => strip.rank())
  prove have_different_heads(all.strips)
  prove every strip in all.strips { strip.is_run_of(wiring, all.processors) }
  all.number_heads()
  proof each_processor_is_in_one_strip(wiring, all)
  all
}

fn is_head(wiring: Wiring, slot: Slot) -> Bool {
  [source] = wiring.socket(slot).sources else return true
  wiring.socket(source).targets.size != 1 or wiring.pins.has(slot)
}

fn follow(wiring: Wiring, head: Slot, edit processors: List<Size>) -> Strip {
  proved require previous(wiring, head) is none

  claim result.head == head and result.is_run_of(wiring, processors)
  claim (old processors).is_prefix_of(processors)

  spec before = processors
  first = processors.size
  var tail = head, latency: Size = 0, are_all_lent = true, is_any_heavy = false
  loop {
    invariant head_of(wiring, tail) == head
    invariant if previous(wiring, tail) is some(source) {
      latency == latency_to(wiring, source) and processors == before + processors_to(wiring, source)
    } else {
      latency == 0 and processors == before
    }

    socket = wiring.socket(tail)
    if socket.node is :processor(number) {
      processors.push(number)
      are_all_lent = are_all_lent and socket.profile.is_lent
      is_any_heavy = is_any_heavy or socket.profile.is_heavy
    }

    latency += socket.latency

    [next] = socket.targets else break
    if wiring.socket(next).sources.size != 1 or wiring.pins.has(next) { break }
    tail = next
  }

  is_input = wiring.socket(head).node is :input(_)
  mode = mode_for(are_all_lent, is_any_heavy)
  Strip { head, tail, first, end: processors.size, latency, is_input, mode }
}

fn Strips.number_heads(edit self) {
  proved require have_different_heads(@strips)

  claim every number, strip in @strips { @strip_at.get(strip.head) == number }
  claim @strip_at.size == old @strip_at.size
    and @strips == old @strips
    and @processors == old @processors

  for number, strip in @strips { @strip_at[strip.head] = number }
}

fn Strips.find_depths(edit self, wiring: Wiring) {
  claim @strips.size == old @strips.size
    and @processors == old @processors
    and @strip_at == old @strip_at
  claim every at, strip in @strips { strip == Strip { ..(old @strips)[at], depth: strip.depth } }

  var missing = @strips.map(strip => wiring.socket(strip.head).sources.size), known = List<Size>()
  for number, count in missing {
    if count == 0 { known.push(number) }
  }

  while known.pop() is some(from) {
    for target in wiring.socket(@strips[from].tail).targets {
      to = @strip_at[target]
      @strips[to].depth = max(@strips[to].depth, @strips[from].depth + 1)
      missing[to] -= 1
      if missing[to] == 0 { known.push(to) }
    }
  }
}

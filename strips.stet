// Cuts a wiring into strips. A *strip* is a mix followed by a run of nodes that only feed each
// other.

import ./wiring { Slot, Socket, Wiring }

pub data Strip {
  // Its first and last nodes.
  head: Slot,
  tail: Slot,
  // Which of `Strips.processors` are its own.
  first: Size,
  end: Size,
  latency: Size,
  is_input: Bool,
  // Whether all of its processors are stock effects.
  is_stock: Bool,
  // The most strips that a signal passes through on its way here.
  depth: Size = 0,
}

// Strips of the same rank are alike, and don't feed each other. Every wire leads to a higher rank.
pub fn Strip.rank(self) -> Size { 4 * @depth + 2 * Int(not @is_input) + Int(not @is_stock) }

pub data Strips {
  // These are in order of rank. An edit seldom changes the order of the others.
  strips: List<Strip>,
  // The numbers of each strip's processors, in the order that they run.
  processors: List<Size>,
  // For each slot that has a head, which strip it begins.
  strip_at: List<Size>,
}

pub fn cut(wiring: Wiring) -> Strips {
  slots = wiring.sockets.size
  var all = Strips { strips: [], processors: [], strip_at: List.filled(slots, 0) }
  all.processors.reserve(slots)
  for slot, plugged in wiring.sockets {
    if plugged is some(socket) and is_head(wiring, socket) {
      all.strips.push(follow(wiring, slot, edit all.processors))
    }
  }

  all.number_heads()
  all.find_depths(wiring)
  all.strips.sort_by_int(strip => strip.rank())
  all.number_heads()
  all
}

fn is_head(wiring: Wiring, socket: Socket) -> Bool {
  [source] = socket.sources else return true
  wiring.socket(source).targets.size != 1
}

fn follow(wiring: Wiring, head: Slot, edit processors: List<Size>) -> Strip {
  first = processors.size
  var tail = head, latency: Size = 0, is_stock = true
  loop {
    socket = wiring.socket(tail)
    if socket.node is :processor(number) { processors.push(number) }
    latency += socket.latency
    is_stock = is_stock and socket.is_stock

    [next] = socket.targets else break
    if wiring.socket(next).sources.size != 1 { break }
    tail = next
  }

  is_input = wiring.socket(head).node is :input(_)
  Strip { head, tail, first, end: processors.size, latency, is_input, is_stock }
}

fn Strips.number_heads(edit self) {
  for number, strip in @strips { @strip_at[strip.head] = number }
}

fn Strips.find_depths(edit self, wiring: Wiring) {
  var missing = @strips.map(strip => wiring.socket(strip.head).sources.size), known = List<Size>()
  for number, count in missing {
    if count == 0 { known.push(number) }
  }

  while known.pop() is some(from) {
    for target in wiring.socket(@strips[from].tail).targets {
      to = @strip_at[target]
      @strips[to].depth = max(@strips[to].depth, @strips[from].depth + 1)
      missing[to] -= 1
      if missing[to] == 0 { known.push(to) }
    }
  }
}

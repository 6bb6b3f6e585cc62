// Works out the delays that make paths of different latency meet in step.

// A wire between two nodes, which are numbered so that every wire leads forward.
pub data Link { from: Size, to: Size } where from < to

// All times are in frames.
pub data Alignment {
  // For each node, how late the signal is where it enters that node.
  arrivals: List<Size>,
  // For each link, the delay to insert in it.
  delays: List<Size>,
}

// `latencies` has each node's own latency, and `floors` has the earliest that the signal may enter
// it.
pub fn align(latencies: [Size], floors: [Size], links: [Link]) -> Alignment {
  require floors.size == latencies.size
  require links.all(link => link.to < latencies.size)
  require every k in 1..links.size { links[k - 1].from <= links[k].from }

  claim is_aligned(latencies, links, result)
  claim every node, floor in floors { result.arrivals[node] >= floor }

  // Nothing is held up for longer than it has to be: unless a node is at its floor, its slowest
  // link gets no delay.
  claim every node in 0..latencies.size {
    result.arrivals[node] == floors[node]
      or any k in 0..links.size { links[k].to == node and result.delays[k] == 0 }
  }

  var arrivals = copy floors
  for at, link in links {
    invariant every node in 0..latencies.size {
      arrivals[node] == floors[node] or any k in 0..at {
        links[k].to == node and arrivals[links[k].from] + latencies[links[k].from] == arrivals[node]
      }
    }

    // The links are in order, so this one can't change the source of any that's already done.
    prove every k in 0..at { links[k].from <= link.from }
    arrivals[link.to] = max(arrivals[link.to], arrivals[link.from] + latencies[link.from])
  }

  var delays = List<Size>()
  for link in links {
    delays.push(arrivals[link.to] - arrivals[link.from] - latencies[link.from])
  }

  Alignment { arrivals, delays }
}

// Every link into a node delivers at that node's arrival time.
pub spec fn is_aligned(latencies: [Size], links: [Link], alignment: Alignment) -> Bool {
  alignment.arrivals.size == latencies.size
    and alignment.delays.size == links.size
    and every k in 0..links.size {
      links[k].to < latencies.size
        and alignment.arrivals[links[k].from] + latencies[links[k].from] + alignment.delays[k]
          == alignment.arrivals[links[k].to]
    }
}

// Whether the links at the positions in `path` lead to `end`, from a node that nothing feeds.
pub spec fn is_path_to(links: [Link], path: [Size], end: Int) -> Bool {
  last = path.last() else return links.all(link => link.to != end)
  link = links.get(last) else return false
  link.to == end and is_path_to(links, path[..path.size - 1], link.from)
}

// The latencies and the inserted delays that a signal meets along `path`, on top of the floor of
// the node where that begins.
pub spec fn total_delay(
  latencies: [Size],
  floors: [Size],
  links: [Link],
  delays: [Size],
  path: [Size],
  end: Int,
) -> Int {
  last = path.last() else return floors.get(end) else 0
  link = links.get(last) else return 0
  total_delay(latencies, floors, links, delays, path[..path.size - 1], link.from)
    + (latencies.get(link.from) else 0)
    + (delays.get(last) else 0)
}

pub proof fn paths_meet_in_step(
  latencies: [Size],
  floors: [Size],
  links: [Link],
  a: [Size],
  b: [Size],
  mix: Size,
) {
  require floors.size == latencies.size
  require links.all(link => link.to < latencies.size)
  require every k in 1..links.size { links[k - 1].from <= links[k].from }
  require mix < latencies.size, is_path_to(links, a, mix), is_path_to(links, b, mix)

  claim if align(latencies, floors, links) returns alignment {
    total_delay(latencies, floors, links, alignment.delays, a, mix)
      == total_delay(latencies, floors, links, alignment.delays, b, mix)
  }

  if align(latencies, floors, links) returns alignment {
    // Each path takes the mix's arrival time, so the two agree.
    path_takes_arrival_time(latencies, floors, links, alignment, a, mix)
    path_takes_arrival_time(latencies, floors, links, alignment, b, mix)
  }
}

proof fn path_takes_arrival_time(
  latencies: [Size],
  floors: [Size],
  links: [Link],
  alignment: Alignment,
  path: [Size],
  end: Size,
) {
  require floors.size == latencies.size, is_aligned(latencies, links, alignment)
  require every node in 0..latencies.size {
    alignment.arrivals[node] == floors[node] or any k in 0..links.size { links[k].to == node }
  }

  require end < latencies.size, is_path_to(links, path, end)

  claim total_delay(latencies, floors, links, alignment.delays, path, end)
    == alignment.arrivals[end]

  if path.last() is some(last) {
    path_takes_arrival_time(
      latencies,
      floors,
      links,
      alignment,
      path[..path.size - 1],
      links[last].from,
    )
  }
}

// Works out the delays that make paths of different latency meet in step.

// A wire between two nodes, which are numbered so that every wire leads forward.
pub data Link { from: Size, to: Size } where from < to

// All times are in frames.
pub data Alignment {
  // For each node, how late the signal is where it enters that node.
  arrivals: List<Size>,
  // For each link, the delay to insert in it.
  delays: List<Size>,
}

// `latencies` has each node's own latency.
pub fn align(latencies: [Size], links: [Link]) -> Alignment {
  require links.all(link => link.to < latencies.size)
  require every k in 1..links.size { links[k - 1].from <= links[k].from }

  claim is_aligned(latencies, links, result)

  // Nothing is held up for longer than it has to be: a node's slowest link gets no delay.
  claim every node in 0..latencies.size {
    result.arrivals[node] == 0
      or any k in 0..links.size { links[k].to == node and result.delays[k] == 0 }
  }

  var arrivals = List<Size>.filled(latencies.size, 0)
  for at, link in links {
    invariant every node in 0..latencies.size {
      arrivals[node] == 0 or any k in 0..at {
        links[k].to == node and arrivals[links[k].from] + latencies[links[k].from] == arrivals[node]
      }
    }

    // The links are in order, so this one can't change the source of any that's already done.
    prove every k in 0..at { links[k].from <= link.from }
    arrivals[link.to] = max(arrivals[link.to], arrivals[link.from] + latencies[link.from])
  }

  var delays = List<Size>()
  for link in links {
    delays.push(arrivals[link.to] - arrivals[link.from] - latencies[link.from])
  }

  Alignment { arrivals, delays }
}

// Every link into a node delivers at that node's arrival time.
pub spec fn is_aligned(latencies: [Size], links: [Link], alignment: Alignment) -> Bool {
  alignment.arrivals.size == latencies.size
    and alignment.delays.size == links.size
    and every k in 0..links.size {
      links[k].to < latencies.size
        and alignment.arrivals[links[k].from] + latencies[links[k].from] + alignment.delays[k]
          == alignment.arrivals[links[k].to]
    }
}

// Whether the links at the positions in `path` lead to `end`, from a node that nothing feeds.
pub spec fn is_path_to(links: [Link], path: [Size], end: Int) -> Bool {
  last = path.last() else return links.all(link => link.to != end)
  link = links.get(last) else return false
  link.to == end and is_path_to(links, path[..path.size - 1], link.from)
}

// The latencies and the inserted delays that a signal meets along `path`.
pub spec fn total_delay(latencies: [Size], links: [Link], delays: [Size], path: [Size]) -> Int {
  last = path.last() else return 0
  link = links.get(last) else return 0
  total_delay(latencies, links, delays, path[..path.size - 1])
    + (latencies.get(link.from) else 0)
    + (delays.get(last) else 0)
}

pub proof fn paths_meet_in_step(latencies: [Size], links: [Link], a: [Size], b: [Size], mix: Size) {
  require links.all(link => link.to < latencies.size)
  require every k in 1..links.size { links[k - 1].from <= links[k].from }
  require mix < latencies.size, is_path_to(links, a, mix), is_path_to(links, b, mix)

  claim if align(latencies, links) returns alignment {
    total_delay(latencies, links, alignment.delays, a)
      == total_delay(latencies, links, alignment.delays, b)
  }

  if align(latencies, links) returns alignment {
    // Each path takes the mix's arrival time, so the two agree.
    path_takes_arrival_time(latencies, links, alignment, a, mix)
    path_takes_arrival_time(latencies, links, alignment, b, mix)
  }
}

proof fn path_takes_arrival_time(
  latencies: [Size],
  links: [Link],
  alignment: Alignment,
  path: [Size],
  end: Size,
) {
  require is_aligned(latencies, links, alignment)
  require every node in 0..latencies.size {
    alignment.arrivals[node] == 0 or any k in 0..links.size { links[k].to == node }
  }

  require end < latencies.size, is_path_to(links, path, end)

  claim total_delay(latencies, links, alignment.delays, path) == alignment.arrivals[end]

  if path.last() is some(last) {
    path_takes_arrival_time(latencies, links, alignment, path[..path.size - 1], links[last].from)
  }
}

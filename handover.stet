// Works out what one version of the graph takes over from the one before it, so that an audio
// thread only has to follow a list.

import ./layout { Layout, Wire }
import ./wiring { Node }

// A seat or a send of some strip.
pub data Place { strip: Size, index: Size }
pub data Move { from: Place, to: Place }
pub data Handover { processors: List<Move>, delays: List<Move> }

pub fn between(before: Layout, after: Layout) -> Handover {
  Handover {
    processors: moves(processor_places(before), processor_places(after)),
    delays: moves(delay_places(before), delay_places(after)),
  }
}

fn moves<K: Key + Copy + Owned>(before: Map<K, Place>, after: Map<K, Place>) -> List<Move> {
  after.filter_map((key, to) => Move { from: try before.get(key), to })
}

fn processor_places(layout: Layout) -> Map<Node, Place> {
  var places = Map<Node, Place>()
  for strip, outline in layout.strips {
    for index, node in outline.processors() { places[node] = Place { strip, index } }
  }

  places
}

fn delay_places(layout: Layout) -> Map<Wire, Place> {
  var places = Map<Wire, Place>()
  for strip, outline in layout.strips {
    for index, route in outline.routes {
      if route.delay > 0 { places[route.wire] = Place { strip, index } }
    }
  }

  places
}

// Why no two strips of a layout have the same last node.

part of layout

// Whether every strip of every bank is at one of those places.
spec fn have_no_other_strips(banks: [BankLayout], places: [Place]) -> Bool {
  every number, bank in banks {
    every index in 0..bank.outlet.tails.size {
      any place in places { place.bank == number and place.index == index }
    }
  }
}

proof fn tails_differ(banks: [BankLayout], wiring: Wiring, all: Strips, places: [Place]) {
  require all.are_runs_of(wiring), places.size == all.strips.size
  require are_placed(banks, wiring, all, places), have_no_other_strips(banks, places)

  claim have_different_tails(banks)

  prove every place: Place {
    if tail_in(banks, place) is some(tail) {
      any number in 0..places.size {
        places[number] == place
          and node_in(wiring.sockets, all.strips[number].tail) is some(node)
          and tail.node == label_of(node)
      }
    }
  }
}

proof fn same_strips_have_same_tails(banks: [BankLayout], others: [BankLayout]) {
  require have_same_strips(banks, others), have_different_tails(others)

  claim have_different_tails(banks)
}

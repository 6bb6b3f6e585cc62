import ./wiring { Node }

fn delay_of(layout: Layout, from: Node, to: Node?) -> Size? {
  for bank in layout.banks {
    for tap in bank.outlet.sends.flat_map(send => copy send.taps) {
      if bank.outlet.tails[tap.strip].node == label_of(from) and tap.to == label_of(to else from) {
        return tap.delay
      }
    }
  }

  none
}

test "a plain chain is one strip" {
  var wiring = Wiring.new(1, 1)
  (second, first) = (wiring.add(5), wiring.add(7))
  wiring.connect(:input(0), first)
  wiring.connect(first, second)
  wiring.connect(second, :output(0))

  layout = lay_out(wiring)
  expect layout.latency == 12
  expect layout.banks.map(bank => bank.rack)
    == [RackLayout { mode: :batched, processors: [1, 0], ends: [2], are_lent: [false, false] }]
  expect layout.banks[0].routes == Routes { channels: [0], destinations: [none] }
}

test "a split and a mix each begin a strip, and the dry wire gets the delay" {
  var wiring = Wiring.new(1, 1)
  reverb = wiring.add(64)
  wiring.connect(:input(0), reverb)
  wiring.connect(:input(0), :output(0))
  wiring.connect(reverb, :output(0))

  layout = lay_out(wiring)
  expect layout.banks.map(bank => bank.routes.sources.size) == [0, 1, 2]
  expect delay_of(layout, :input(0), :output(0)) == 64
  expect delay_of(layout, reverb, :output(0)) == 0
}

test "outputs stay in step with each other, and don't wait for a dead end" {
  var wiring = Wiring.new(1, 2)
  (limiter, meter) = (wiring.add(10), wiring.add(1000))
  wiring.connect(:input(0), limiter)
  wiring.connect(:input(0), meter)
  wiring.connect(limiter, :output(0))
  wiring.connect(:input(0), :output(1))

  layout = lay_out(wiring)
  expect layout.latency == 10
  expect delay_of(layout, :output(0), none) == 0 and delay_of(layout, :output(1), none) == 10
}

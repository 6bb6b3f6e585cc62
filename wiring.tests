test "a wire that would close a loop is refused, until the loop is cut elsewhere" {
  var wiring = Wiring.new(1, 1)
  (a, b, c) = (wiring.add(0), wiring.add(0), wiring.add(0))
  expect wiring.connect(a, a) fails :feedback(_, _)

  wiring.connect(a, b)
  wiring.connect(b, c)
  wiring.connect(a, c)
  expect wiring.connect(b, b) fails :feedback(_, _)
  expect wiring.connect(c, a) fails :feedback(_, _)

  wiring.disconnect(a, c)
  expect wiring.connect(c, a) fails :feedback(_, _)
  wiring.disconnect(a, b)
  expect wiring.connect(c, a) succeeds
}

test "removing a processor takes its wires, and its number isn't used again" {
  var wiring = Wiring.new(1, 1)
  effect = wiring.add(0)
  wiring.connect(:input(0), effect)
  wiring.connect(effect, :output(0))
  wiring.remove(effect)

  expect wiring.sockets == Wiring.new(1, 1).sockets + [none] and wiring.wires.is_empty()
  expect wiring.add(0) != effect
  expect wiring.remove(effect) fails :no_such_node(_)
}

fn refusal(change: fn(edit Wiring) fails WiringError) -> Text {
  var wiring = Wiring.new(1, 2)
  wiring.connect(:input(0), :output(0)) catch _ { panic("that's a sound wire") }
  change(edit wiring) catch e { return "{e}" }
  "accepted"
}

test "each refusal says what's wrong" {
  expect refusal(w => w.connect(:input(1), :output(0))) == "input(1) isn't in the patch"
  expect refusal(w => w.disconnect(:input(0), :output(2))) == "output(2) isn't in the patch"
  expect refusal(w => w.connect(:input(0), :output(0))) == "input(0) already feeds output(0)"
  expect refusal(w => w.disconnect(:input(0), :output(1))) == "input(0) doesn't feed output(1)"
  expect refusal(w => w.connect(w.add(0), :processor(0))).ends_with("would close a loop")
  expect refusal(w => w.remove(:input(0))).ends_with("so it can't be removed")
  expect refusal(w => w.move_to_group(:input(0), 1)).ends_with("so it can't be in a group")
  expect refusal(w => w.unpin(:input(0))) == "input(0) is an input, so it can't have a pin"
  expect refusal(w => w.pin(:output(0), 48_001)).ends_with("over the limit of 48000")
  expect refusal(w => {
    w.pin(:output(0), 6)
    w.pin(:output(1), 7)
  }) == "output(0) is pinned at 6, and would be 7 late"

  expect refusal(w => w.connect(:output(0), :output(1))).ends_with("or enter an input")
  expect refusal(w => w.connect(w.add(0), :input(0))).ends_with("or enter an input")
}

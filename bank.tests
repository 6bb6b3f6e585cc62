// Sessions that are wide enough to fill several banks, with stock effects and other processors.

import random
import ./effects { Effect }
import ./model { Model }
import ./patch { Patch }
import ./plain_effects {
  PlainEffect, made_up_ceiling, made_up_level, made_up_recipe, made_up_sound,
}
import ./plan { Format, Retired }
import ./player { Player }
import ./probe { Probe }
import ./wiring { Node }

type Mixed = stock(Effect) | own(Probe)

Mixed is Processor {
  fn latency(self) -> Size {
    match self {
      :stock(effect) => effect.latency()
      :own(probe) => probe.latency()
    }
  }

  fn is_heavy(self) -> Bool {
    match self {
      :stock(effect) => effect is :echo(_)
      :own(probe) => probe.is_heavy()
    }
  }

  // The model plays each lent effect, so any wiring that fell back on this would be heard.
  fn process(edit self, edit samples: [Sample]) {
    match edit self {
      :stock(_) => samples.fill(99)
      :own(probe) => probe.process(edit samples)
    }
  }

  fn lend_stock_effect(edit self, borrow: fn(edit Effect)) {
    if edit self is :stock(effect) { borrow(edit effect) }
  }
}

// Makes each edit to both a patch and the model. `own_share` in 4 of its processors aren't stock.
type Twins { patch: Patch<Mixed>, model: Model, rng: random.Rng, own_share: Int }

fn Twins.add(edit self) -> Node {
  if @rng.below(4) < @own_share {
    probe = Probe { ..Probe.clean(@rng.below(3)), says_it_is_heavy: @model.added % 7 == 0 }
    expect @model.apply(:add(probe))
    return @patch.add(:own(probe))
  }

  kind = @rng.below(4)
  recipe = made_up_recipe(edit @rng, kind)
  expect @model.apply(:add(Probe { ..Probe.clean(0), effect: PlainEffect.new(recipe) }))
  @patch.add(:stock(recipe.effect()))
}

fn Twins.connect(edit self, from: Node, to: Node) {
  if @model.apply(:connect(from, to)) { expect @patch.connect(from, to) succeeds }
}

fn Twins.cut_a_wire(edit self) -> (Node, Node) {
  (from, to) = @rng.choice(@model.wires) else panic("there are plenty")
  expect @model.apply(:disconnect(from, to))
  expect @patch.disconnect(from, to) succeeds
  (from, to)
}

fn Twins.change(edit self) {
  node = @rng.choice(@model.probes.keys()) else panic("there are plenty")
  match @rng.below(4) {
    0 => {
      (from, to) = @cut_a_wire()
      inserted = @add()
      @connect(from, inserted)
      @connect(inserted, to)
    }
    1 => {
      expect @model.apply(:remove(node))
      expect @patch.remove(node) succeeds
    }
    2 => @connect(@cut_a_wire().0, node)
    else => @connect(node, :output(@rng.below(@model.format.outputs)))
  }
}

// A pin may cut a strip in two, and so move its processors to another bank.
fn Twins.change_timing(edit self) {
  node = @rng.choice(@model.nodes()[@model.format.inputs..]) else panic("there are plenty")
  match @rng.below(4) {
    0 => {
      (output, group) = (Node.output(@rng.below(@model.format.outputs)), @rng.below(2))
      if @model.apply(:move(output, group)) { expect @patch.move_to_group(output, group) succeeds }
    }
    1 if @rng.choice(@model.pins.keys()) is some(pinned) => {
      expect @model.apply(:unpin(pinned))
      expect @patch.unpin(pinned) succeeds
    }
    else => {
      frames = @model.latency_at(node) + @rng.below(150)
      if @model.apply(:pin(node, frames)) { expect @patch.pin(node, frames) succeeds }
    }
  }
}

// Tries both settings on one node, which may have neither.
fn Twins.turn_a_knob(edit self) {
  node = @rng.choice(@model.nodes()) else panic("there are plenty")
  (level, ceiling) = (made_up_level(edit @rng), made_up_ceiling(edit @rng))
  if @model.apply(:set_level(node, level)) {
    expect @patch.set_level(node, level) succeeds
  } else {
    expect @patch.set_level(node, level) fails :not_a_gain(_)
  }

  if @model.apply(:set_ceiling(node, ceiling)) {
    expect @patch.set_ceiling(node, ceiling) succeeds
  } else {
    expect @patch.set_ceiling(node, ceiling) fails :not_a_limiter(_)
  }
}

// Half of the sessions set nothing.
fn Twins.turn_knobs(edit self, seed: u64) {
  for _ in 0..Int(seed % 2) * @rng.below(@model.probes.size) { @turn_a_knob() }
}

fn expect_retired(retired: [Retired<Mixed>], expected: Map<Node, Probe>) {
  expect retired.size == expected.size
  expect Set.of(retired.map(gone => gone.node)) == Set.of(expected.keys())
  for gone in retired {
    if gone.processor is :own(probe) { expect probe == expected[gone.node] }
  }
}

test "through edits to a wide session, a player agrees with the plain model" (seed: u64) {
  set_time_limit(120s)
  var rng = random.new(seed)
  inputs = rng.choice([20, 20, 70, 140]) else panic("there are some")
  expect_as_model(seed, edit rng, Format { inputs, outputs: 3, max_frames: 70 }, [
    0, 5, 33, 64, 64, 70,
  ])
}

test "in blocks of many tiles, a player agrees with the plain model" (seed: u64) {
  set_time_limit(120s)
  var rng = random.new(seed)
  expect_as_model(seed, edit rng, Format { inputs: 6, outputs: 3, max_frames: 480 }, [
    1, 129, 256, 333, 480,
  ])
}

fn expect_as_model(seed: u64, edit rng: random.Rng, format: Format, block_sizes: [Size]) {
  var twins = Twins {
    patch: Patch.new(format),
    model: Model { format },
    rng: random.new(seed +% 1),
    own_share: rng.choice([0, 0, 1, 4]) else panic("there are some"),
  }

  buses = List.filled_by(rng.choice([4, 4, 20]) else panic("there are some"), _ => twins.add())
  for at, bus in buses { twins.connect(bus, :output(at % format.outputs)) }
  for track in 0..format.inputs {
    effect = twins.add()
    twins.connect(:input(track), effect)
    for _ in 0..2 { twins.connect(effect, buses[rng.below(buses.size)]) }
  }

  twins.turn_knobs(seed)
  var player = Player.new(edit twins.patch)
  _ = twins.model.commit()
  for _ in 0..6 {
    frames = rng.choice(block_sizes) else panic("there are some")
    input = made_up_sound(edit rng, format.inputs * frames)
    var output = List<Sample>.filled(format.outputs * frames, 99)
    player.render(frames, input, edit output)
    expect output == twins.model.render(frames, input)

    twins.turn_knobs(seed)
    for _ in 0..rng.below(4) { twins.change() }
    for _ in 0..Int(seed % 3) { twins.change_timing() }
    twins.turn_knobs(seed)
    expect_retired(player.commit(edit twins.patch), twins.model.commit())
    expect player.latency() == twins.model.latency()
  }

  expect_retired(player.finish(), twins.model.probes)
}

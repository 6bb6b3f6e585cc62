import random
import ./effects { Effect, unity }
import ./model { Edit, Model }
import ./panics { panic_of }
import ./player { Player }
import ./probe { Probe }
import ./sessions
import ./tile { Sample }

// Runs its effects one after another, and lends the first `lent` of them. If it has a
// `lent_later`, it lends that many from the second time on.
type Stack { effects: List<Effect>, lent: Size, lent_later: Size? = none }

Stack is Processor {
  fn latency(self) -> Size { @effects.sum(effect => effect.latency()) }

  fn process(edit self, edit samples: [Sample]) {
    for edit effect in @effects { effect.process(edit samples) }
  }

  fn lend_stock_effect(edit self, borrow: fn(edit Effect)) {
    for edit effect in @effects[..@lent] { borrow(edit effect) }
    @lent = @lent_later else @lent
  }
}

fn played_through(take stack: Stack, input: [Sample]) -> List<Sample> {
  var patch = Patch<Stack>.new(Format { inputs: 1, outputs: 1, max_frames: input.size })
  node = patch.add(stack)
  patch.connect(:input(0), node)
  patch.connect(node, :output(0))

  var player = Player.new(edit patch), output = List<Sample>.filled(input.size, 99)
  player.render(input.size, input, edit output)
  output
}

test "a processor that lends two filters is run by its own process" {
  filters = [effects.low_pass(unity / 2), effects.low_pass(unity / 2)]
  expect played_through(Stack { effects: filters, lent: 2 }, [800, 800, 800]) == [200, 400, 550]
}

test "a processor that lends an effect of another latency is run by its own process" {
  limiters = [effects.limiter(100, lookahead: 1), effects.limiter(100, lookahead: 2)]
  expect played_through(Stack { effects: limiters, lent: 1 }, [7, 8, 0, 0, 0]) == [0, 0, 0, 7, 8]
}

test "a processor that lends one effect has that run in its place" {
  gains = [effects.gain(2 * unity), effects.gain(5 * unity)]
  expect played_through(Stack { effects: gains, lent: 1 }, [7]) == [14]
}

test "a processor that changes how many effects it lends is stopped, and not played wrongly" {
  gains = [effects.gain(2 * unity), effects.gain(5 * unity)]
  (lent_later, complaint) = each((0, "has now lent none"), (2, "has now lent two"))
  stack = Stack { effects: gains, lent: 1, lent_later }
  message = try panic_of(() => { _ = played_through(stack, [7]) })
  expect message.contains(complaint)
}

// A refusal only names a pin if there's no other reason, and then gives the model's figures.
fn is_accepted(edit patch: Patch<Probe>, change: Edit, model: Model) -> Bool {
  sessions.make(edit patch, change) catch e {
    var forced = copy model
    expect forced.apply_despite_pins(change) == (e is :too_late(_, _, _))
    if e is :too_late(node, pin, frames) { expect forced.broken_pins().has((node, pin, frames)) }
    return false
  }

  true
}

test "after each edit, a patch says that every node is as late as the plain model does" (
  seed: u64,
) {
  format = Format { inputs: 2, outputs: 4, max_frames: 1 }
  var patch = Patch<Probe>.new(format), model = Model { format }, rng = random.new(seed)
  for _ in 0..100 {
    change = if rng.below(4) == 0 {
      sessions.made_up_timing(edit rng, model)
    } else {
      sessions.made_up_edit(edit rng, model, false)
    }

    expect is_accepted(edit patch, change, model) == model.apply(change)
    for node in model.nodes() { expect patch.latency_at(node) == model.latency_at(node) }
  }

  for node in [Node.input(2), :output(4), :processor(model.added)] {
    expect patch.latency_at(node) fails :no_such_node(_)
  }
}

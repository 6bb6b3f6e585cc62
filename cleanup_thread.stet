// The thread that retires old versions, and passes on the processors that are left in them.

part of rewire

// Runs the cleanup thread, which collects old versions and passes their removed processors to
// `retire`. Once the engine stops, it retires all the others and returns.
//
// If `retire` fails, this carries on, and fails with the first failure when it ends.
//
// Call it inside `tasks.uncanceled(forever, …)`, or it only carries on for 5 s after a cancel. Once
// those have run out, it hands over no more, and the engine keeps the rest for a later call. It
// then returns false, unless a save had already failed before that time.
pub fn run_cleanup<P: Processor, E>(
  engine: port Engine<P>,
  retire: fn(take Retired<P>) fails E,
) -> ignorable Bool fails E uses tasks {
  var first_failure: E? = none
  has_finished = as_cleanup(() => do_chores(engine, (take gone) => retire(gone) catch e {
    // If time ran out during the save, failing would hide that there's more to do.
    if first_failure is none and has_time_left() { first_failure = e }
  }))

  if take first_failure is some(e) { fail e }
  has_finished
}

// `retire` can't fail, so nothing but running out of time ends this before the engine stops.
fn do_chores<P: Processor>(engine: port Engine<P>, retire: fn(take Retired<P>)) -> Bool uses tasks {
  bells = engine.shared_bells()
  while has_time_left() {
    match engine.take_chore() {
      :wait => if bells.cleanup.wait() is not :woke { break }
      :save(retired) => hand_over(engine, retired, retire)
      :retire(plan) => {
        bells.editor.wake_all()
        var old_plan = take plan
        hand_over(engine, old_plan.retire(), retire)
        replace_plan_to_free(engine, old_plan)
      }
      :retire_and_finish(plan, unplayed) => {
        var last = take plan, next = take unplayed, retired = last.retire()
        if edit next is some(waiting) { retired.append(waiting.retire()) }
        hand_over(engine, retired, retire)
        replace_plan_to_free(engine, none)

        return has_time_left()
      }
    }
  }

  false
}

// Gives the engine back any that there's no time for.
fn hand_over<P: Processor>(
  engine: port Engine<P>,
  take retired: List<Retired<P>>,
  retire: fn(take Retired<P>),
) uses tasks {
  var rest = List<Retired<P>>()
  for gone in take retired {
    if rest.is_empty() and has_time_left() { retire(gone) } else { rest.push(gone) }
  }

  if not rest.is_empty() { engine.put_back(rest) }
}

// Inside `as_cleanup`, a task only counts as canceled once its 5 s have run out. The yield lets a
// cancel arrive even if no save waits, and the time may run out while other tasks have their turn.
fn has_time_left() -> Bool uses tasks { tasks.yield_now() and not tasks.is_canceled() }

// Frees the one that was there, outside the lock.
fn replace_plan_to_free<P: Processor>(engine: port Engine<P>, take plan: Plan<P>?) {
  var swapped = take plan
  engine.swap_plan_to_free(edit swapped)
}

// The thread that retires old versions, and passes on the processors that are left in them.

part of rewire

// Runs the cleanup thread, which collects old versions and passes their removed processors to
// `retire`. Once the engine stops, it retires all the others and returns.
//
// If `retire` fails, this carries on, and fails with the first failure when it ends.
//
// Call it inside `tasks.uncanceled(forever, …)`, or it only carries on for 5 s after a cancel. Once
// those have run out, it hands over no more, and the engine keeps the rest for a later call. It
// then returns false, unless a save had already failed before that time.
pub fn run_cleanup<P: Processor, E>(
  engine: port Engine<P>,
  retire: fn(take Retired<P>) fails E,
) -> ignorable Bool fails E uses tasks {
  var backlog = Backlog<P> {}, first_failure: E? = none, latest_failure: E? = none
  has_finished = as_cleanup(() => {
    while has_time_left() {
      // A failure only counts if there's still time after it. Otherwise the save was cut short, and
      // failing would hide that there's more to do.
      if first_failure is none { first_failure = latest_failure.take() }

      if backlog.processors.pop() is some(gone) {
        retire(gone) catch e { latest_failure = e }
      } else if backlog.is_final {
        return true
      } else if not backlog.refill(engine) {
        break
      }
    }

    false
  })

  backlog.put_back(engine)
  if take first_failure is some(e) { fail e }
  has_finished
}

// Inside `as_cleanup`, a task only counts as canceled once its 5 s have run out. The yield lets a
// cancel arrive even if no save waits, and the time may run out while other tasks have their turn.
fn has_time_left() -> Bool uses tasks { tasks.yield_now() and not tasks.is_canceled() }

// The processors that a cleanup has taken from the engine, and has yet to pass on.
type Backlog<P: Owned> {
  // The next is at the end.
  processors: List<Retired<P>> = [],
  // Whether the engine has stopped, and has no others.
  is_final: Bool = false,
}

// Does the engine's next chore, which may be to wait for one. Returns false if a cancel or a
// deadline ends that wait.
fn Backlog.refill<P: Processor>(edit self, engine: port Engine<P>) -> Bool uses tasks {
  require @processors.is_empty()

  bells = engine.shared_bells()
  match engine.take_chore() {
    :wait => return bells.cleanup.wait() is :woke
    :save(unsaved) => @processors = unsaved
    :retire(plan) => {
      bells.editor.wake_all()
      var old_plan = take plan
      @processors = old_plan.retire()
      replace_plan_to_free(engine, old_plan)
    }
    :retire_and_finish(played, unplayed) => {
      var final_plan = take played, next_plan = take unplayed
      @processors = final_plan.retire()
      if edit next_plan is some(plan) { @processors.append(plan.retire()) }
      @is_final = true
      replace_plan_to_free(engine, none)
    }
  }

  @processors.reverse()
  true
}

// Leaves any that are still here for a later cleanup.
fn Backlog.put_back<P: Processor>(take self, engine: port Engine<P>) {
  var unsaved = take @processors
  unsaved.reverse()
  if not unsaved.is_empty() { engine.put_back(unsaved) }
}

// Frees the one that was there, outside the lock.
fn replace_plan_to_free<P: Processor>(engine: port Engine<P>, take plan: Plan<P>?) {
  var swapped = take plan
  engine.swap_plan_to_free(edit swapped)
}

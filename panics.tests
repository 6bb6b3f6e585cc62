// For tests of a misuse that ends the program.

import runtime
import sim
import tasks

// Returns the message of the panic that ends `attempt`, or none if it returns.
pub fn panic_of(attempt: concurrent fn()) -> Text? {
  sim.allow_panics(1)
  tasks.isolated(() => attempt()) catch _ {
    return (runtime.last_stop() else panic("it was stopped")).message
  }

  none
}

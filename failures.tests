// What the tests' threads fail with.

import ./wiring { Node }

// An editor has stopped partway.
pub data GaveUp {}

// The device, or anything else that a core needs, has gone.
pub data Unplugged {}

// That processor's take couldn't be saved.
pub data CannotSave { node: Node }

// What can be changed about a stock effect while it plays.

import ./tile { Sample }

pub type Knob = level | ceiling

// A knob's new value.
pub type Setting = level(i32) | ceiling(Sample)

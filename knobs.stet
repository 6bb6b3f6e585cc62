// What can be changed about a stock effect while it plays.

pub type Knob = level

// A knob's new value.
pub type Setting = level(i32)

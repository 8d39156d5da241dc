// The ids of the elements that other files send the focus to, or scroll to.

// The whole Observe screen. While it has the focus, the keys are the pad's.
pub const pad = "observe"

// The pad's Serial field.
pub const serial = "serial"

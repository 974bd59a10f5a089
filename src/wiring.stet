// The two ends of a cable.

pub type End = sender | machine

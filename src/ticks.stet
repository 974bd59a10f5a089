// A cable's time. A tick is about 0.6 ns, chosen so that a microsecond and half a bit at each
// standard speed are whole numbers of ticks. Rounding then never decides which bit a sample reads.

pub type Ticks = Int

pub const second: Ticks = 1_584_000_000
const microsecond: Ticks = second / 1_000_000

// The time of an event that won't happen.
pub const far_future: Ticks = Int.max_value()

pub fn from_duration(duration: Duration) -> Ticks { duration.micros() * microsecond }

// Rounds up, so that a wait for this long doesn't end early.
pub fn to_duration(ticks: Ticks) -> Duration { ticks.ceil_div(microsecond) * 1us }

// A cable's time. A tick is about 0.1 ns, chosen so that a microsecond and half a bit at each exact
// speed are whole numbers of ticks. Rounding then never decides which bit a sample reads. An Int
// holds 30 years of them, which is how long one cable can stay in use.

pub type Ticks = Int

pub const second: Ticks = 9_504_000_000
const microsecond: Ticks = second / 1_000_000

// The time of an event that won't happen.
pub const far_future: Ticks = Int.max_value()

pub fn from_duration(duration: Duration) -> Ticks { duration.micros() * microsecond }

// Rounds up, so that a wait for this long doesn't end early.
pub fn to_duration(ticks: Ticks) -> Duration { ticks.ceil_div(microsecond) * 1us }

// The cables that are in use, which all connections share, and how they keep up with real time. A
// cable exists while someone is plugged into it.
import shared_state { SharedState, Table, Visitor }
import ./cable { Cable }
import ./device { Setup }
import ./outbox { Notice }
import ./ticks { Ticks }
import ./wiring { End }

// A relay that falls further behind than this lets the cable's clock slip. So overload slows a
// cable down, and doesn't change what arrives.
const max_catch_up: Ticks = ticks.second / 10

pub shared port SharedBench = SharedState<Bench>

pub type Bench { cables: Table<Text, PacedCable> = Table() }

// One end of one cable.
pub data Seat { cable: Text, end: End }

// `cable` has been run up to the real time `caught_up_at`.
type PacedCable { cable: Cable, caught_up_at: MonotonicTime }

fn Bench.visit_tables(edit self, edit visitor: Visitor) { @cables.visit(edit visitor) }

pub fn new() -> SharedState<Bench> { shared_state.new(Bench {}, Bench.visit_tables) }

fn PacedCable.catch_up(edit self, now: MonotonicTime) {
  elapsed = ticks.from_duration(now - @caught_up_at)
  quiet = @cable.next_event() - @cable.now
  @cable.run_for(if elapsed - max_catch_up > quiet { quiet + max_catch_up } else { elapsed })
  @caught_up_at = now
}

// Runs a seated caller's cable up to `now`, and then calls `action` with it.
pub fn Bench.with_cable<R: Owned, E>(
  edit self,
  seat: Seat,
  now: MonotonicTime,
  action: fn(edit Cable) -> R fails E,
) -> R fails E {
  edit paced = @cables.at_to_edit(seat.cable)
  paced.catch_up(now)
  action(edit paced.cable)
}

// A seated caller's cable, as it was last left.
pub fn Bench.cable(self, seat: Seat) -> read Cable { @cables.at(seat.cable).cable }

// Returns false if the seat is taken.
pub fn Bench.plug(edit self, seat: Seat, setup: Setup, now: MonotonicTime) -> Bool {
  if not @cables.has(seat.cable) {
    @cables.put(seat.cable, PacedCable { cable: Cable(), caught_up_at: now })
  }

  @with_cable(seat, now, cable => cable.plug(seat.end, setup))
}

// Returns the caller's last notices.
pub fn Bench.unplug(edit self, seat: Seat, now: MonotonicTime) -> List<Notice> {
  notices = @with_cable(seat, now, cable => cable.unplug(seat.end))
  if @cable(seat).is_unused() { @cables.remove(seat.cable) }
  notices
}

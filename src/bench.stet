// The cables that are in use, which all connections share, and how they keep up with real time. A
// cable exists while someone is plugged into it.
import shared_state { SharedState, Table, Visitor }
import ./cable { Cable }
import ./device { Setup }
import ./outbox { Notice }
import ./ticks { Ticks }
import ./wiring { End }

// How often a busy cable is run. A character is passed on at most about this late.
const run_interval = 10ms

// A `send` waits while its caller has this many characters queued.
const max_unsent = 256 << 10

// A relay that falls further behind than this lets the cable's clock slip. So overload slows a
// cable down, and doesn't change what arrives.
const max_catch_up: Ticks = ticks.second / 10

pub shared port SharedBench = SharedState<Bench>

pub type Bench { cables: Table<Text, PacedCable> = Table() }

// Whether every cable but the seat's own is as it was.
spec fn Bench.keeps_others(self, before: Bench, seat: Seat) -> Bool {
  every name: Text {
    name == seat.cable or identical(@cables.get(name), before.cables.get(name))
  }
}

// The setup of whoever has this seat.
spec fn Bench.setup_at(self, seat: Seat) -> Setup? {
  (try @cables.get(seat.cable)).cable.setup_at(seat.end)
}

// One end of one cable.
pub data Seat { cable: Text, end: End }

spec fn Seat.opposite(self) -> Seat { Seat { ..self, end: @end.other() } }

// `cable` has been run up to the real time `caught_up_at`.
type PacedCable { cable: Cable, caught_up_at: MonotonicTime }

fn Bench.visit_tables(edit self, edit visitor: Visitor) { @cables.visit(edit visitor) }

pub fn new() -> SharedState<Bench> { shared_state.new(Bench {}, Bench.visit_tables) }

fn PacedCable.catch_up(edit self, now: MonotonicTime) {
  // A cable's clock never gains on the real one.
  claim @caught_up_at == now
  claim (@cable.now() - (old @cable).now()) * 1_000_000
    <= (now - old @caught_up_at).micros() * ticks.second
  claim every end: End { @cable.setup_at(end) == (old @cable).setup_at(end) }

  elapsed = ticks.from_duration(now - @caught_up_at)
  quiet = @cable.next_event() - @cable.now()
  @cable.run_for(if elapsed - max_catch_up > quiet { quiet + max_catch_up } else { elapsed })
  @caught_up_at = now
}

// Runs a seated caller's cable up to `now`, and then calls `action` with it.
pub fn Bench.with_cable<R: Owned, E>(
  edit self,
  seat: Seat,
  now: MonotonicTime,
  action: fn(edit Cable) -> R fails E,
) -> R fails E {
  claim @keeps_others(old self, seat)

  edit paced = @cables.at_to_edit(seat.cable)
  paced.catch_up(now)
  action(edit paced.cable)
}

// A seated caller's cable, as it was last left.
fn Bench.cable(self, seat: Seat) -> read Cable { @cables.at(seat.cable).cable }

// What a caller has to be told, and what its task should wait for next.
pub data News {
  notices: List<Notice>,
  next_event: Ticks,
  next_run: MonotonicTime,
  unsent_count: Size,
}

pub fn News.has_room(self) -> Bool { @unsent_count < max_unsent }

// This leaves a cable that has just been run where it is. Otherwise each end's task would make news
// for the other, and the two would wake each other without a pause.
pub fn Bench.collect_news(edit self, seat: Seat, now: MonotonicTime, takes_notices: Bool) -> News {
  claim @keeps_others(old self, seat)
  claim if takes_notices {
    Cable.take_notices(end: seat.end) returned result.notices
  } else {
    result.notices.is_empty()
  }

  claim Cable.take_notices.calls.size == if takes_notices { 1 } else { 0 }

  edit paced = @cables.at_to_edit(seat.cable)
  if now >= paced.caught_up_at + run_interval { paced.catch_up(now) }

  notices = if takes_notices { paced.cable.take_notices(seat.end) } else { [] }
  next_event = paced.cable.next_event()
  quiet_time = ticks.to_duration(next_event - paced.cable.now())
  News {
    notices,
    next_event,
    next_run: paced.caught_up_at + max(quiet_time, run_interval),
    unsent_count: paced.cable.plugged(seat.end).unsent_count(),
  }
}

// Whether a task that collected this news should stop waiting, and collect again.
pub fn Bench.has_moved_on(self, seat: Seat, news: News) -> Bool {
  cable = @cable(seat)
  device = cable.plugged(seat.end)
  has_made_room = not news.has_room() and device.unsent_count() < max_unsent
  cable.next_event() < news.next_event or not device.outbox.is_empty() or has_made_room
}

// Returns false if the seat is taken.
pub fn Bench.plug(edit self, seat: Seat, setup: Setup, now: MonotonicTime) -> Bool {
  claim @keeps_others(old self, seat)
  claim result == ((old self).setup_at(seat) is none)
  claim @setup_at(seat) == ((old self).setup_at(seat) else setup)
  claim @setup_at(seat.opposite()) == (old self).setup_at(seat.opposite())

  if not @cables.has(seat.cable) {
    @cables.put(seat.cable, PacedCable { cable: Cable(), caught_up_at: now })
  }

  @with_cable(seat, now, cable => cable.plug(seat.end, setup))
}

// Returns the caller's last notices.
pub fn Bench.unplug(edit self, seat: Seat, now: MonotonicTime) -> List<Notice> {
  claim @keeps_others(old self, seat)
  claim @setup_at(seat) is none
  claim @setup_at(seat.opposite()) == (old self).setup_at(seat.opposite())
  claim Cable.unplug(end: seat.end) returned result

  notices = @with_cable(seat, now, cable => cable.unplug(seat.end))
  if @cable(seat).is_unused() { @cables.remove(seat.cable) }
  notices
}

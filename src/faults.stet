// Counts the characters that go wrong. A bad cable can spoil thousands a second, so the first is
// reported at once, and those after it are summed up once a second.
import ./ticks { Ticks }
import ./wiring { End }

const report_interval: Ticks = ticks.second

// An `unheard` character was sent when no receiver was wired to get it.
pub type FaultKind = framing | parity | overrun | unheard

// `count` characters went wrong at this end, and `explanation` is about the first of them.
pub data Fault { kind: FaultKind, end: End, count: Int = 1, explanation: Text }

pub fn Fault.is_like(self, other: Fault) -> Bool { @kind == other.kind and @end == other.end }

// The faults of one kind at one end. None of them is reported before `quiet_until`.
type Tally { unreported: Fault? = none, quiet_until: Ticks = 0 }

pub type FaultLog { tallies: Map<(FaultKind, End), Tally> = Map() }

pub fn FaultLog.new() -> FaultLog { FaultLog {} }

// Counts a fault in the next report of its kind. If there's no such report yet, this returns false,
// and the fault has to be explained and passed to `begin_report`.
pub fn FaultLog.add_to_report(edit self, kind: FaultKind, end: End) -> Bool {
  edit tally = @tallies.get((kind, end)) else return false
  edit fault = tally.unreported else return false
  fault.count += 1
  true
}

pub fn FaultLog.begin_report(edit self, take fault: Fault) {
  @tallies.get_or_insert((fault.kind, fault.end), Tally {}).unreported = fault
}

pub fn FaultLog.next_report(self) -> Ticks {
  var earliest = ticks.far_future
  for _, tally in @tallies {
    if tally.unreported is not none { earliest = min(earliest, tally.quiet_until) }
  }

  earliest
}

pub fn FaultLog.take_due(edit self, now: Ticks) -> List<Fault> {
  var due = List<Fault>()
  for _, edit tally in @tallies {
    if tally.quiet_until <= now and tally.unreported.take() is some(fault) {
      due.push(fault)
      tally.quiet_until = now + report_interval
    }
  }

  due
}

// Takes the reports that aren't due yet too, and starts afresh.
pub fn FaultLog.take_all(edit self) -> List<Fault> {
  replace(edit @tallies, Map()).filter_map((_, tally) => tally.unreported)
}

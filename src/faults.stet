// Counts the characters that go wrong. A bad cable can spoil thousands a second, so the first is
// reported at once, and those after it are summed up once a second.
import ./ticks { Ticks }
import ./wiring { End }

const report_interval: Ticks = ticks.second

// An `unheard` character was sent when no receiver was wired to get it.
pub type FaultKind = framing | parity | overrun | unheard

// `count` characters went wrong at this end, and `explanation` is about the first of them.
pub data Fault { kind: FaultKind, end: End, count: Int = 1, explanation: Text }

pub fn Fault.is_like(self, other: Fault) -> Bool { @kind == other.kind and @end == other.end }

// The faults of one kind at one end. None of them is reported before `quiet_until`.
type Tally { unreported: Fault? = none, quiet_until: Ticks = 0 }

pub type FaultLog { tallies: Map<(FaultKind, End), Tally> = Map() }
  claim every key, tally in @tallies {
    if tally.unreported is some(fault) { key == (fault.kind, fault.end) and fault.count > 0 }
  }

// How many characters a report says went wrong in this way, at this end.
pub spec fn Fault.count_of(self, kind: FaultKind, end: End) -> Int {
  if @kind == kind and @end == end { @count } else { 0 }
}

pub spec fn total(faults: [Fault], kind: FaultKind, end: End) -> Int {
  faults.sum(fault => fault.count_of(kind, end))
}

spec fn FaultLog.tally(self, kind: FaultKind, end: End) -> Tally {
  @tallies.get((kind, end)) else Tally {}
}

// How many of these faults have yet to be reported.
pub spec fn FaultLog.unreported(self, kind: FaultKind, end: End) -> Int {
  if @tally(kind, end).unreported is some(fault) { fault.count } else { 0 }
}

// When they may be.
pub spec fn FaultLog.due(self, kind: FaultKind, end: End) -> Int { @tally(kind, end).quiet_until }

// Whether each fault that's still unreported is due in the coming second.
pub spec fn FaultLog.is_up_to_date(self, now: Ticks) -> Bool {
  every kind: FaultKind {
    every end: End {
      @due(kind, end) <= now + ticks.second
        and (@unreported(kind, end) == 0 or now < @due(kind, end))
    }
  }
}

pub spec fn FaultLog.has_same_times(self, before: FaultLog) -> Bool {
  every kind: FaultKind {
    every end: End { @due(kind, end) == before.due(kind, end) }
  }
}

// Whether no fault that's still unreported has been put off.
pub spec fn FaultLog.is_on_schedule(self, before: FaultLog) -> Bool {
  every kind: FaultKind {
    every end: End {
      @unreported(kind, end) == 0 or @due(kind, end) == before.due(kind, end)
    }
  }
}

// Whether the log is as it was, but for one more of these faults.
pub spec fn FaultLog.has_one_more(self, before: FaultLog, kind: FaultKind, end: End) -> Bool {
  every any_kind: FaultKind {
    every any_end: End {
      added = if any_kind == kind and any_end == end { 1 } else { 0 }
      @unreported(any_kind, any_end) == before.unreported(any_kind, any_end) + added
        and @due(any_kind, any_end) == before.due(any_kind, any_end)
    }
  }
}

pub fn FaultLog.new() -> FaultLog { FaultLog {} }

// Counts a fault in the next report of its kind. If there's no such report yet, this returns false,
// and the fault has to be explained and passed to `begin_report`.
pub fn FaultLog.add_to_report(edit self, kind: FaultKind, end: End) -> Bool {
  claim if result {
    @has_one_more(old self, kind, end)
  } else {
    identical(self, old self) and @unreported(kind, end) == 0
  }

  edit tally = @tallies.get((kind, end)) else return false
  edit fault = tally.unreported else return false
  fault.count += 1
  true
}

pub fn FaultLog.begin_report(edit self, take fault: Fault) {
  proved require fault.count == 1 and @unreported(fault.kind, fault.end) == 0
  claim @has_one_more(old self, fault.kind, fault.end)

  @tallies.get_or_insert((fault.kind, fault.end), Tally {}).unreported = fault
}

pub fn FaultLog.next_report(self) -> Ticks {
  claim every kind: FaultKind {
    every end: End { @unreported(kind, end) == 0 or result <= @due(kind, end) }
  }

  claim every now: Ticks {
    if @is_up_to_date(now) { now < result or result == ticks.far_future }
  }

  var earliest = ticks.far_future
  for _, tally in @tallies {
    invariant every now: Ticks {
      if @is_up_to_date(now) { now < earliest or earliest == ticks.far_future }
    }

    invariant every key, seen in @tallies {
      _rest.has(key) or seen.unreported is none or earliest <= seen.quiet_until
    }

    if tally.unreported is not none { earliest = min(earliest, tally.quiet_until) }
  }

  earliest
}

pub fn FaultLog.take_due(edit self, now: Ticks) -> List<Fault> {
  // No fault is dropped or counted twice, and none is kept past its time.
  claim every kind: FaultKind {
    every end: End {
      total(result, kind, end) + @unreported(kind, end) == (old self).unreported(kind, end)
        and if (old self).due(kind, end) <= now {
          @unreported(kind, end) == 0 and @due(kind, end) <= now + ticks.second
        } else {
          @unreported(kind, end) == (old self).unreported(kind, end)
            and @due(kind, end) == (old self).due(kind, end)
        }
    }
  }

  var due = List<Fault>()
  for _, edit tally in @tallies {
    invariant every kind: FaultKind {
      every end: End {
        before = (old self).tally(kind, end)
        after = @tallies.get((kind, end)) else Tally {}
        if _rest.has((kind, end)) or before.quiet_until > now or before.unreported is none {
          after == before and total(due, kind, end) == 0
        } else {
          after.unreported is none
            and after.quiet_until == now + ticks.second
            and total(due, kind, end) == (old self).unreported(kind, end)
        }
      }
    }

    if tally.quiet_until <= now and tally.unreported.take() is some(fault) {
      due.push(fault)
      tally.quiet_until = now + report_interval
    }
  }

  due
}

// Takes the reports that aren't due yet too, and starts afresh.
pub fn FaultLog.take_all(edit self) -> List<Fault> {
  claim every kind: FaultKind {
    every end: End {
      total(result, kind, end) == (old self).unreported(kind, end)
        and @unreported(kind, end) == 0
        and @due(kind, end) == 0
    }
  }

  replace(edit @tallies, Map()).filter_map((_, tally) => tally.unreported)
}

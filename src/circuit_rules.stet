// What a circuit does, in the terms that its claims use. None of this runs.
part of circuit

pub spec fn Circuit.has_one_port_at_each_end(self) -> Bool {
  @devices.size <= 2 and if @devices.size == 2 { @devices[0].end != @devices[1].end }
}

// ---- Signals

// Whether a port has an output on that's wired to this input.
pub spec fn Circuit.is_driven(self, input: Pin) -> Bool {
  any driver in @devices {
    any output: Signal {
      driver.drives(output, @now) and @wiring.feeds(driver.pin(output), input)
    }
  }
}

pub spec fn Circuit.are_signals_carried(self) -> Bool {
  every device in @devices {
    every input: Signal { device.is_on(input) == @is_driven(device.pin(input)) }
  }
}

// ---- Time

// Whether each port has done all that was due by now, and has seen its line as it is.
pub spec fn Circuit.is_up_to_date(self) -> Bool {
  @now >= 0 and @faults.is_up_to_date(@now) and every device in @devices {
    device.is_up_to_date(@now)
      and device.receiver.last_level == not device.is_on(:rxd)
      and device.is_waiting() == (device.next_stall_report is not none)
  }
}

// Whether no port has anything to do before this time.
pub spec fn Circuit.can_wait(self, until: Int) -> Bool {
  @now >= 0
    and @faults.is_up_to_date(@now)
    and every device in @devices { device.is_up_to_date(@now) and device.can_wait(@now, until) }
}

// Whether each port has taken one step from how it was before.
pub spec fn Circuit.has_stepped(self, before: Circuit) -> Bool {
  @has_ports_of(before) and every at, device in @devices {
    device.has_transmitted(before.devices[at], @now)
      and device.has_received(before.devices[at], @now)
      and device.has_timed_stall(before.devices[at], @now)
  }
}

spec fn Circuit.has_ports_of(self, before: Circuit) -> Bool {
  @devices.size == before.devices.size
    and every at, device in @devices { device.is_set_like(before.devices[at]) }
}

// Whether the ports are as they were, apart from what their callers are told.
pub spec fn Circuit.works_like(self, before: Circuit) -> Bool {
  @devices.size == before.devices.size
    and every at, device in @devices { device.works_like(before.devices[at]) }
}

// ---- Reports

// How many of these faults a caller has waiting, or will be told of when they're due.
pub spec fn Circuit.reported(self, told: Device, kind: FaultKind, end: End) -> Int {
  told.outbox.fault_count(kind, end) + @faults.unreported(kind, end)
}

// Whether each framing error, parity error and overrun since then, at either port, has been counted
// just once for each caller.
pub spec fn Circuit.has_reported_since(self, before: Circuit) -> Bool {
  @devices.size == before.devices.size and every told in 0..@devices.size {
    every at in 0..@devices.size {
      every kind: FaultKind {
        kind is :unheard or @untold(told, kind, at) == before.untold(told, kind, at)
      }
    }
  }
}

// How many of one port's faults a caller doesn't have coming, as it has collected them already or
// wasn't there. `told` and `at` are positions in `devices`.
pub spec fn Circuit.untold(self, told: Int, kind: FaultKind, at: Int) -> Int {
  device = @devices.get(at) else return 0
  caller = @devices.get(told) else return 0
  device.error_count(kind) - @reported(caller, kind, device.end)
}

// Whether each caller has been told of each stall that has come due.
spec fn Circuit.has_reported_stalls(self, before: Circuit) -> Bool {
  @devices.size == before.devices.size and every at, device in @devices {
    if device.is_waiting() and before.devices[at].is_stall_due(@now) {
      every told in @devices { told.outbox.has_stall(device.end) }
    }
  }
}

// Whether each caller has been told of just these faults since then.
spec fn Circuit.has_told(self, before: Circuit, added: [Fault]) -> Bool {
  @devices.size == before.devices.size
    and every at, device in @devices { device.outbox.has_gained(before.devices[at].outbox, added) }
}

proof fn same_outputs_drive_the_same_inputs(one: Circuit, other: Circuit) {
  require other.has_ports_of(one) and one.now == other.now and one.wiring == other.wiring
  require every at, device in other.devices {
    device.transmission == one.devices[at].transmission
      and device.buffer.wants_stop == one.devices[at].buffer.wants_stop
  }

  claim every input: Pin { one.is_driven(input) == other.is_driven(input) }
}

proof fn data_comes_from_data(one: Circuit, other: Circuit) {
  require other.has_ports_of(one) and one.now == other.now and one.wiring == other.wiring
  require every at, device in other.devices { device.transmission == one.devices[at].transmission }

  claim every end: End {
    one.is_driven(Pin { end, signal: :rxd }) == other.is_driven(Pin { end, signal: :rxd })
  }
}

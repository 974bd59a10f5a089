// What a cable is made of, and what happens in it at one instant.
import ./device { Arrival, Device }
import ./explain
import ./faults { Fault, FaultKind, FaultLog }
import ./outbox { Notice }
import ./ticks { Ticks }
import ./wiring { End, Pins, Wiring }

pub data Circuit {
  now: Ticks = 0,
  wiring: Wiring,
  devices: List<Device> = [],
  faults: FaultLog = FaultLog(),
}

pub fn Circuit.device(self, end: End) -> read Device? {
  @devices.first_where(device => device.end == end)
}

pub fn Circuit.plugged(self, end: End) -> edit Device {
  @devices.first_where(device => device.end == end) else panic("nobody is plugged in there")
}

pub fn Circuit.tell_all(edit self, notice: Notice) {
  for edit device in @devices { device.outbox.add(notice) }
}

fn Circuit.report(edit self, take faults: List<Fault>) {
  for fault in take faults { @tell_all(:fault(fault)) }
}

// Reports the faults that aren't due yet too.
pub fn Circuit.report_all(edit self) { @report(@faults.take_all()) }

// When something next happens by itself, or `ticks.far_future`.
pub fn Circuit.next_event(self) -> Ticks {
  var earliest = @faults.next_report()
  for device in @devices { earliest = min(earliest, device.next_event(@now)) }
  earliest
}

// A caller's change takes effect at the next tick, since this one's samples have been taken.
pub fn Circuit.react(edit self) { @step(@now + 1) }

// Bits change before they're sampled.
pub fn Circuit.step(edit self, now: Ticks) {
  @now = now
  @transmit()
  @carry_signals()
  if @receive() { @carry_signals() }
  @report(@faults.take_due(now))
  @check_for_stalls()
}

fn Circuit.transmit(edit self) {
  for at in 0..@devices.size {
    if @devices[at].transmit(@now) { @check_is_heard(@devices[at].end) }
  }
}

// Returns whether a port has asked for a stop, or for more.
fn Circuit.receive(edit self) -> Bool {
  var has_handshake_changed = false
  for at in 0..@devices.size {
    wanted_stop = @devices[at].buffer.wants_stop
    arrival = @devices[at].listen(@now)
    @devices[at].deliver(@now)
    if @devices[at].buffer.wants_stop != wanted_stop { has_handshake_changed = true }
    if arrival is some(arrived) { @check_arrival(@devices[at].end, arrived) }
  }

  has_handshake_changed
}

fn Circuit.check_for_stalls(edit self) {
  for at in 0..@devices.size {
    if @devices[at].check_for_stall(@now) { @report_stall(@devices[at].end) }
  }
}

fn Circuit.report_stall(edit self, end: End) {
  device = @plugged(end)
  notice = Notice.stall(end, device.unsent_count(), explain.stall(self, device))
  @tell_all(notice)
}

fn Circuit.check_is_heard(edit self, end: End) {
  output = @plugged(end).pin(:txd)
  if not @devices.any(device => @wiring.joins(output, device.pin(:rxd))) {
    @record(:unheard, end, explain.unheard)
  }
}

fn Circuit.check_arrival(edit self, end: End, arrival: Arrival) {
  if arrival.character.has_framing_error {
    @record(:framing, end, (circuit, device) => explain.framing_error(circuit, device, arrival))
  }

  if arrival.character.has_parity_error {
    @record(:parity, end, (circuit, device) => explain.parity_error(circuit, device, arrival))
  }

  if arrival.is_lost { @record(:overrun, end, explain.overrun) }
}

fn Circuit.record(edit self, kind: FaultKind, end: End, describe: fn(Circuit, Device) -> Text) {
  if @faults.add_to_report(kind, end) { return }
  explanation = describe(self, @plugged(end))
  @faults.begin_report(Fault { kind, end, explanation })
}

// This is the only way in which one port affects the other.
fn Circuit.carry_signals(edit self) {
  var driven = Pins()
  for device in @devices { device.drive(@now, edit driven) }
  pins_on = @wiring.carry(driven)
  for edit device in @devices { device.sense(pins_on) }
}

// One cable and the ports at its ends. It goes from one event to the next in its own exact time, so
// what arrives doesn't depend on when the relay gets around to running it.
import ./device { Arrival, Control, Device, Setup, Unsendable }
import ./explain
import ./faults { Fault, FaultKind, FaultLog }
import ./outbox { Notice }
import ./ticks { Ticks }
import ./wiring { End, Pins, Wiring }

pub type Cable {
  pub readonly now: Ticks = 0,
  pub readonly wiring: Wiring,
  devices: List<Device> = [],
  faults: FaultLog = FaultLog(),
}

pub fn Cable.new() -> Cable { Cable { wiring: Wiring.null_modem() } }

pub fn Cable.device(self, end: End) -> read Device? {
  @devices.first_where(device => device.end == end)
}

pub fn Cable.plugged(self, end: End) -> edit Device {
  @devices.first_where(device => device.end == end) else panic("nobody is plugged in there")
}

pub fn Cable.is_unused(self) -> Bool { @devices.is_empty() }

// Returns false if the end is taken.
pub fn Cable.plug(edit self, end: End, setup: Setup) -> Bool {
  if @device(end) is not none { return false }
  @report(@faults.take_all())
  var device = Device(end, setup)
  device.outbox.add(:wiring(@wiring.diagram))
  if @device(end.other()) is some(peer) { device.outbox.add(:peer(peer.setup)) }
  @tell_all(:peer(setup))
  @devices.push(device)
  @react()
  true
}

// Whatever the port hadn't sent is lost, along with the rest of a character that it was sending.
// Returns the caller's last notices.
pub fn Cable.unplug(edit self, end: End) -> List<Notice> {
  @report(@faults.take_all())
  notices = @take_notices(end)
  @devices.retain(device => device.end != end)
  @tell_all(:peer(none))
  @react()
  notices
}

pub fn Cable.send(edit self, end: End, bytes: [u8]) fails Unsendable {
  @plugged(end).queue(bytes)
  @react()
}

pub fn Cable.set_control(edit self, end: End, control: Control, is_raised: Bool) {
  @plugged(end).set_control(control, is_raised)
  @react()
}

pub fn Cable.set_paused(edit self, end: End, is_paused: Bool) {
  @plugged(end).is_paused = is_paused
  @react()
}

pub fn Cable.rewire(edit self, take wiring: Wiring) {
  @report(@faults.take_all())
  @tell_all(:wiring(wiring.diagram))
  @wiring = wiring
  @react()
}

fn Cable.tell_all(edit self, notice: Notice) {
  for edit device in @devices { device.outbox.add(notice) }
}

fn Cable.report(edit self, take faults: List<Fault>) {
  for fault in take faults { @tell_all(:fault(fault)) }
}

pub fn Cable.take_notices(edit self, end: End) -> List<Notice> { @plugged(end).outbox.take_all() }

// When something next happens by itself, or `ticks.far_future`.
pub fn Cable.next_event(self) -> Ticks {
  var earliest = @faults.next_report()
  for device in @devices { earliest = min(earliest, device.next_event(@now)) }
  earliest
}

pub fn Cable.run_for(edit self, time: Ticks) {
  require time >= 0

  until = @now + time
  loop {
    next = @next_event()
    if next > until { break }
    @step(next)
  }

  @now = until
}

// A caller's change takes effect at the next tick, since this one's samples have been taken.
fn Cable.react(edit self) { @step(@now + 1) }

// Bits change before they're sampled.
fn Cable.step(edit self, now: Ticks) {
  @now = now
  for at in 0..@devices.size {
    if @devices[at].transmit(now) { @check_is_heard(@devices[at].end) }
  }

  @carry_signals()
  var has_handshake_changed = false
  for at in 0..@devices.size {
    wanted_stop = @devices[at].buffer.wants_stop
    arrival = @devices[at].listen(now)
    @devices[at].deliver(now)
    if @devices[at].buffer.wants_stop != wanted_stop { has_handshake_changed = true }
    if arrival is some(arrived) { @check_arrival(@devices[at].end, arrived) }
  }

  if has_handshake_changed { @carry_signals() }
  @report(@faults.take_due(now))
  for at in 0..@devices.size {
    if @devices[at].check_for_stall(now) { @report_stall(@devices[at].end) }
  }
}

fn Cable.report_stall(edit self, end: End) {
  device = @plugged(end)
  notice = Notice.stall(end, device.unsent_count(), explain.stall(self, device))
  @tell_all(notice)
}

fn Cable.check_is_heard(edit self, end: End) {
  output = @plugged(end).pin(:txd)
  if not @devices.any(device => @wiring.joins(output, device.pin(:rxd))) {
    @record(:unheard, end, explain.unheard)
  }
}

fn Cable.check_arrival(edit self, end: End, arrival: Arrival) {
  if arrival.character.has_framing_error {
    @record(:framing, end, (cable, device) => explain.framing_error(cable, device, arrival))
  }

  if arrival.character.has_parity_error {
    @record(:parity, end, (cable, device) => explain.parity_error(cable, device, arrival))
  }

  if arrival.is_lost { @record(:overrun, end, explain.overrun) }
}

fn Cable.record(edit self, kind: FaultKind, end: End, describe: fn(Cable, Device) -> Text) {
  if @faults.add_to_report(kind, end) { return }
  explanation = describe(self, @plugged(end))
  @faults.begin_report(Fault { kind, end, explanation })
}

// This is the only way in which one port affects the other.
fn Cable.carry_signals(edit self) {
  var driven = Pins()
  for device in @devices { device.drive(@now, edit driven) }
  pins_on = @wiring.carry(driven)
  for edit device in @devices { device.sense(pins_on) }
}

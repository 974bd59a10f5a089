// One cable and the ports at its ends. It goes from one event to the next in its own exact time, so
// what arrives doesn't depend on when the relay gets around to running it.
import ./circuit { Circuit }
import ./device { Control, Device, Setup, Unsendable }
import ./faults { FaultKind }
import ./outbox { Notice }
import ./ticks { Ticks }
import ./transfer { Report }
import ./wiring { End, Wiring }

pub type Cable { circuit: Circuit }
  claim @circuit.has_one_port_at_each_end()
  // At every tick, an input is on just when an output that's wired to it is.
  claim @circuit.are_signals_carried()
  claim every method except [rewire] { @circuit.wiring == old @circuit.wiring }
  // No edge, sample or report is overdue.
  claim @circuit.is_up_to_date()
  // Both callers are told of every framing error, parity error and overrun.
  claim every method except [plug, unplug, take_notices] {
    @circuit.has_reported_since(old @circuit)
  }
  // On a working link, no character is lost, changed, repeated or overtaken. It stays a working
  // link until it's unplugged or rewired. `send` and `take_notices` say what they add and remove.
  claim every method except [plug, unplug, rewire, send, take_notices] {
    @circuit.keeps_links(old @circuit)
  }
  // So a link that's set up before anything is sent is a working one, by the next lemma.
  claim every method except [send] {
    if (old @circuit).is_empty() { @circuit.is_empty() }
  }

// Matching settings and a working handshake make a working link, if both ports are quiet.
pub proof fn a_quiet_cable_links(cable: Cable, from: End) {
  require cable.circuit.is_fit(from)
  require every port in cable.circuit.devices { port.is_quiet() }

  claim cable.circuit.is_linked(from)

  circuit.fit_ports_are_connected(cable.circuit, from)
  if cable.device(from) is some(talker) and cable.device(from.other()) is some(listener) {
    device.quiet_ports_are_in_step(talker, listener, cable.now())
  }
}

// The wiring of a new cable works both ways, for each handshake that both ends choose.
pub proof fn a_null_modem_is_fit(cable: Cable, from: End) {
  require cable.circuit.wiring.is_crossed()
  require cable.device(:sender) is some(sender)
    and cable.device(:machine) is some(machine)
    and sender.setup.line == machine.setup.line
    and sender.setup.handshake == machine.setup.handshake
    and sender.setup.handshake is not :off

  claim cable.circuit.is_fit(from)
}

// While its listener is accepting, a working link has something to do until all has been passed on.
pub proof fn a_link_never_jams(cable: Cable, from: End) {
  require cable.circuit.is_linked(from)

  claim cable.device(from) is some(talker)
    and cable.device(from.other()) is some(listener)
    and if listener.is_accepting() and not talker.is_busy() and not listener.is_busy() {
      cable.circuit.en_route(from) == listener.outbox.data()
    }

  circuit.fit_ports_are_connected(cable.circuit, from)
  if cable.device(from) is some(talker)
      and cable.device(from.other()) is some(listener)
      and listener.is_accepting() {
    device.link_never_jams(talker, listener, cable.now())
  }
}

// A working link loses no XON, so whenever a port is waiting for one, the other's stop explains it.
pub proof fn a_link_loses_no_xon(cable: Cable, from: End) {
  require cable.circuit.is_linked(from)

  claim cable.device(from) is some(talker)
    and cable.device(from.other()) is some(listener)
    and if talker.setup.handshake is :xon_xoff and talker.is_held() { listener.has_xoff_in_force() }
}

pub fn Cable.new() -> Cable {
  claim result.circuit.is_empty() and result.circuit.wiring.is_crossed()

  Cable { circuit: Circuit { wiring: Wiring.null_modem() } }
}

pub fn Cable.now(self) -> Ticks { @circuit.now }

pub fn Cable.device(self, end: End) -> read Device? { @circuit.device(end) }

pub fn Cable.plugged(self, end: End) -> read Device { @circuit.plugged(end) }

// The setup of whoever is plugged in at this end.
pub spec fn Cable.setup_at(self, end: End) -> Setup? { @device(end)?.setup }

// The notices that the caller at this end has yet to collect.
spec fn Cable.waiting_for(self, end: End) -> [Notice] {
  if @device(end) is some(port) { port.outbox.notices } else { [] }
}

pub fn Cable.is_unused(self) -> Bool { @circuit.devices.is_empty() }

// Returns false if the end is taken.
pub fn Cable.plug(edit self, end: End, setup: Setup) -> Bool {
  claim result == ((old self).device(end) is none)
  claim if result { @setup_at(end) == setup } else { identical(self, old self) }
  claim @setup_at(end.other()) == (old self).setup_at(end.other())

  if @device(end) is not none { return false }
  edit circuit = @circuit
  circuit.report_all()
  var device = Device(end, setup)
  device.tell(:wiring(circuit.wiring.diagram))
  if circuit.device(end.other()) is some(peer) { device.tell(:peer(peer.setup)) }
  circuit.tell_all(:peer(setup))
  circuit.begin_transfer(device.caller())
  circuit.devices.push(device)
  circuit.react()
  true
}

// Whatever the port hadn't sent is lost, along with the rest of a character that it was sending.
// Returns the caller's last notices.
pub fn Cable.unplug(edit self, end: End) -> List<Notice> {
  claim @device(end) is none
  claim @setup_at(end.other()) == (old self).setup_at(end.other())

  // They include the faults that weren't due yet.
  claim if (old self).device(end) is some(leaver) {
    every kind: FaultKind {
      every at: End {
        outbox.count_in(result, kind, at) == (old @circuit).reported(leaver, kind, at)
      }
    }
  }

  @circuit.report_all()
  @circuit.note_leaving(end)
  notices = @circuit.plugged(end).take_notices()
  spec before = @circuit.devices
  prove every at, device in before { device.is_set_like(old @circuit.devices[at]) }
  @circuit.devices.retain(device => device.end != end)
  prove @circuit.devices
    == if before.size == 1 { [] } else if before[0].end == end { [before[1]] } else { [before[0]] }
  @circuit.was_unplugged_or_rewired = true
  @circuit.tell_all(:peer(none))
  @circuit.react()
  notices
}

pub fn Cable.send(edit self, end: End, bytes: [u8]) fails Unsendable {
  claim if (old self).device(end) is some(port) {
    succeeds == every byte in bytes { port.setup.can_send(byte) }
  }

  claim if fails { identical(self, old self) }

  claim if (old @circuit).is_linked(end) {
    @circuit.is_linked(end)
      and @circuit.en_route(end) == (old @circuit).en_route(end) + if succeeds { bytes } else { [] }
  }

  claim @circuit.keeps_link(old @circuit, end.other())

  @circuit.plugged(end).queue(bytes)
  @circuit.transfer(end).note_queued(bytes.size)
  proof circuit.command_keeps_links(old @circuit, @circuit, end, bytes)
  @circuit.react()
}

pub fn Cable.set_control(edit self, end: End, control: Control, is_raised: Bool) {
  @circuit.plugged(end).set_control(control, is_raised)
  proof circuit.command_keeps_links(old @circuit, @circuit, end, [])
  @circuit.react()
}

pub fn Cable.set_paused(edit self, end: End, is_paused: Bool) {
  @circuit.plugged(end).is_paused = is_paused
  proof circuit.command_keeps_links(old @circuit, @circuit, end, [])
  @circuit.react()
}

pub fn Cable.rewire(edit self, take wiring: Wiring) {
  claim @circuit.wiring == old wiring

  @circuit.report_all()
  @circuit.tell_all(:wiring(wiring.diagram))
  @circuit.wiring = wiring
  @circuit.was_unplugged_or_rewired = true
  @circuit.react()
}

// Starts a new transfer from this end. Returns false if it has characters unsent.
pub fn Cable.begin(edit self, end: End) -> Bool {
  // It touches no port, no wire and no fault, and doesn't move the clock. Nor can `check`.
  claim identical(@circuit, Circuit { ..old @circuit, transfers: @circuit.transfers })
  claim if result { @check(end) == Report {} } else { identical(self, old self) }
  claim @check(end.other()) == (old self).check(end.other())

  port = @plugged(end)
  if port.unsent_count() > 0 or port.is_sending_data { return false }
  caller = port.caller()
  @circuit.begin_transfer(caller)
  true
}

pub fn Cable.check(self, end: End) -> Report {
  if @circuit.transfers[Int(end)] is some(transfer) { transfer.report() } else { Report {} }
}

pub fn Cable.take_notices(edit self, end: End) -> List<Notice> {
  // A caller gets all of its own notices, once, and the other end's are left waiting.
  claim result == (old self).waiting_for(end) and @waiting_for(end).is_empty()
  claim @waiting_for(end.other()) == (old self).waiting_for(end.other())

  claim if (old @circuit).is_linked(end.other()) {
    @circuit.is_linked(end.other())
      and (old @circuit).en_route(end.other())
        == outbox.data_in(result) + @circuit.en_route(end.other())
  }

  claim @circuit.keeps_link(old @circuit, end)

  @circuit.plugged(end).take_notices()
}

// When something next happens by itself, or `ticks.far_future`.
pub fn Cable.next_event(self) -> Ticks { @circuit.next_event() }

pub fn Cable.run_for(edit self, time: Ticks) {
  require time >= 0 and @now() + time < ticks.far_future
  claim @now() == (old self).now() + time
  claim every end: End { @setup_at(end) == (old self).setup_at(end) }

  until = @circuit.now + time
  loop {
    // What one step keeps, any number of them do.
    invariant @circuit.has_reported_since(old @circuit) and @circuit.keeps_links(old @circuit)

    next = @circuit.next_event()
    if next > until { break }
    @circuit.step(next)
  }

  @circuit.skip_to(until)
}

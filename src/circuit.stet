// What a cable is made of, and what happens in it at one instant.
part circuit_transfers, circuit_rules, circuit_link

import ./device { Arrival, Caller, Device }
import ./explain
import ./faults { Fault, FaultKind, FaultLog }
import ./outbox { Notice }
import ./ticks { Ticks }
import ./transfer { Damage, Source, Transfer }
import ./wiring { End, Pin, Pins, Signal, Wiring }

pub data Circuit {
  now: Ticks = 0,
  wiring: Wiring,
  devices: List<Device> = [],
  faults: FaultLog = FaultLog(),
  // For each end, who made its line fall for its latest character. They may have left by the time
  // that it's complete, and a fault in it has to be explained.
  talkers: [Caller?; 2] = [none, none],
  // For each end, once someone has plugged in there. It outlasts its caller.
  transfers: [Transfer?; 2] = [none, none],
  // While this is false, there's no earlier caller or cut wire to put a stall down to.
  was_unplugged_or_rewired: Bool = false,
}

pub fn Circuit.device(self, end: End) -> read Device? {
  @devices.first_where(device => device.end == end)
}

pub fn Circuit.plugged(self, end: End) -> edit Device {
  @devices.first_where(device => device.end == end) else panic("nobody is plugged in there")
}

// Who sent the character that this end has just received.
pub fn Circuit.talker(self, end: End) -> Caller {
  @talkers[Int(end)] else panic("nothing has been received there")
}

pub fn Circuit.tell_all(edit self, notice: Notice) {
  proved require notice is not :received(_) | :sent(_)
  claim @works_like(old self) and @has_told(old self, notice.faults())
  claim if notice is not :fault(_) { @has_reported_since(old self) }
  claim if notice is :stall(end, _, _) {
    every device in @devices { device.outbox.has_stall(end) }
  }

  for edit device in @devices { device.tell(notice) }
}

fn Circuit.report(edit self, take faults: List<Fault>) {
  claim @works_like(old self) and @has_told(old self, old faults)

  for at, fault in take faults {
    invariant @works_like(old self) and @has_told(old self, (old faults)[..at])

    @tell_all(:fault(fault))
  }
}

// Reports the faults that aren't due yet too.
pub fn Circuit.report_all(edit self) {
  claim @works_like(old self) and @has_reported_since(old self)
  claim every at, told in @devices {
    every kind: FaultKind {
      every end: End {
        told.outbox.fault_count(kind, end) == (old self).reported(old @devices[at], kind, end)
          and @faults.unreported(kind, end) == 0
          and @faults.due(kind, end) == 0
      }
    }
  }

  @report(@faults.take_all())
}

// When something next happens by itself, or `ticks.far_future`.
pub fn Circuit.next_event(self) -> Ticks {
  claim if @is_up_to_date() {
    @can_wait(result) and (@now < result or result == ticks.far_future)
  }

  claim result <= @faults.next_report()

  var earliest = @faults.next_report()
  for device in @devices { earliest = min(earliest, device.next_event(@now)) }
  earliest
}

// Moves on to a time that's before the next event.
pub fn Circuit.skip_to(edit self, now: Ticks) {
  proved require @now <= now < @faults.next_report() and @can_wait(now + 1)
  proved require @is_up_to_date() and @are_signals_carried()
  claim @now == now and @is_up_to_date() and @are_signals_carried()
  claim @keeps_links(old self)

  proof waiting_keeps_link(self, now, :sender)
  proof waiting_keeps_link(self, now, :machine)
  @now = now
}

// A caller's change takes effect at the next tick, since this one's samples have been taken.
pub fn Circuit.react(edit self) {
  proved require @has_one_port_at_each_end() and @can_wait(@now + 1)
  claim @now == old @now + 1 and @has_stepped(old self)
  claim @are_signals_carried() and @is_up_to_date() and @has_reported_since(old self)
  claim @keeps_links(old self) and if (old self).is_empty() { @is_empty() }

  @step(@now + 1)
}

pub fn Circuit.step(edit self, now: Ticks) {
  // No caller may skip an edge or a sample.
  proved require @now < now and @can_wait(now) and @has_one_port_at_each_end()
  claim @now == now and @has_stepped(old self)
  claim @are_signals_carried() and @is_up_to_date()
  claim @has_reported_since(old self) and @faults.is_on_schedule(old @faults)
  claim @has_reported_stalls(old self)
  claim @keeps_links(old self) by {
    step_keeps_link(old self, self, :sender)
    step_keeps_link(old self, self, :machine)
  }

  claim if (old self).is_empty() { @is_empty() } by { step_keeps_it_empty(old self, self) }

  @now = now
  @exchange()
  spec exchanged = self
  @report_due()
  proof same_outputs_drive_the_same_inputs(exchanged, self)
  prove @has_ports_of(old self)
  prove every at, device in @devices { device.has_transmitted(old @devices[at], now) }
  prove every at, device in @devices { device.has_received(old @devices[at], now) }
  prove every at, device in @devices { device.has_timed_stall(old @devices[at], now) }
  prove every device in @devices { device.is_up_to_date(now) }
}

// Bits change before they're sampled.
fn Circuit.exchange(edit self) {
  proved require @has_one_port_at_each_end()
  claim @has_ports_of(old self) and @are_signals_carried()
  claim @has_reported_since(old self) and @faults.has_same_times(old @faults)
  claim every at, device in @devices {
    was = old @devices[at]
    device.has_transmitted(was, @now)
      and device.has_received(was, @now)
      and device.receiver.last_level == not device.is_on(:rxd)
      and device.next_stall_report == was.next_stall_report
  }

  @transmit()
  @carry_signals()
  spec sensed = self
  has_handshake_changed = @receive()
  proof if not has_handshake_changed { same_outputs_drive_the_same_inputs(sensed, self) }
  if has_handshake_changed { @carry_signals() }
  prove @are_signals_carried()
  proof data_comes_from_data(sensed, self)
  prove every device in @devices { device.receiver.last_level == not device.is_on(:rxd) }
  prove every at, device in @devices { device.has_transmitted(old @devices[at], @now) }
  prove every at, device in @devices { device.has_received(old @devices[at], @now) }
}

fn Circuit.report_due(edit self) {
  claim @has_ports_of(old self) and @has_reported_since(old self) and @has_reported_stalls(old self)
  claim @faults.is_on_schedule(old @faults)
  claim if every kind: FaultKind {
    every end: End { (old @faults).due(kind, end) <= @now + ticks.second }
  } {
    @faults.is_up_to_date(@now)
  }

  claim every at, device in @devices {
    was = old @devices[at]
    device.has_timed_stall(was, @now) and device.has_changed_only(:stall_timer, was)
  }

  @report(@faults.take_due(@now))
  @check_transfers()
  @check_for_stalls()
}

fn Circuit.transmit(edit self) {
  claim @has_ports_of(old self)
    and @has_reported_since(old self)
    and @faults.has_same_times(old @faults)
  claim every at, device in @devices {
    was = old @devices[at]
    device.has_transmitted(was, @now) and device.has_changed_only(:sending, was)
  }

  for at in 0..@devices.size {
    byte = @devices[at].transmit(@now) else continue
    @transfer(@devices[at].end).note_started(byte)
    @check_is_heard(@devices[at].end)
  }
}

// Returns whether a port has asked for a stop, or for more.
fn Circuit.receive(edit self) -> Bool {
  proved require @has_one_port_at_each_end()
  claim @has_ports_of(old self)
    and @has_reported_since(old self)
    and @faults.has_same_times(old @faults)
  claim every at, device in @devices {
    was = old @devices[at]
    device.has_only_received(was, @now)
      and (result or device.buffer.wants_stop == was.buffer.wants_stop)
  }

  var has_handshake_changed = false
  for at in 0..@devices.size {
    invariant every i, device in @devices {
      was = old @devices[i]
      if i < at {
        device.has_only_received(was, @now)
          and (has_handshake_changed or device.buffer.wants_stop == was.buffer.wants_stop)
      } else {
        identical(device, was)
      }
    }

    if @receive_at(at) { has_handshake_changed = true }
  }

  has_handshake_changed
}

// `receive` for the port at this position in `devices`. This and the next two are inline because
// they run at every step, and as calls they made a busy cable 8% more work.
inline fn Circuit.receive_at(edit self, at: Size) -> Bool {
  proved require @has_one_port_at_each_end() and at < @devices.size
  claim @has_ports_of(old self)
    and @has_reported_since(old self)
    and @faults.has_same_times(old @faults)
  claim every i, device in @devices { i == at or identical(device, old @devices[i]) }
  claim @devices[at].has_only_received(old @devices[at], @now)
  claim result == (@devices[at].buffer.wants_stop != old @devices[at].buffer.wants_stop)

  (end, wanted_stop) = (@devices[at].end, @devices[at].buffer.wants_stop)
  arrival = @sample(at)
  @deliver(at)
  if arrival is some(arrived) { @check_arrival(end, arrived) }
  @devices[at].buffer.wants_stop != wanted_stop
}

// Has a port look at its line, and notes a character that it begins or stops receiving.
inline fn Circuit.sample(edit self, at: Size) -> Arrival? {
  edit listener = @devices[at]
  (end, was_receiving) = (listener.end, listener.is_receiving())
  arrival = listener.listen(@now)
  is_receiving = listener.is_receiving()
  if is_receiving and not was_receiving { @note_talker(end) }
  if was_receiving and not is_receiving { @note_arrival(end.other(), arrival) }
  arrival
}

// Has a port pass characters on to its caller, and counts them toward the other end's transfer.
inline fn Circuit.deliver(edit self, at: Size) {
  count = @devices[at].deliver(@now)
  if count > 0 { @note_taken(@devices[at].end.other(), count) }
}

fn Circuit.note_talker(edit self, end: End) {
  input = Pin { end, signal: :rxd }
  talker = @devices.first_where(device => @wiring.joins(device.pin(:txd), input))
    else panic("a line fell that nothing drives")
  @talkers[Int(end)] = talker.caller()
  @note_fall(end.other())
}

fn Circuit.check_for_stalls(edit self) {
  claim @has_ports_of(old self) and @has_told(old self, []) and @has_reported_stalls(old self)
  claim every at, device in @devices {
    was = old @devices[at]
    device.has_timed_stall(was, @now) and device.has_changed_only(:stall_timer, was)
  }

  for at in 0..@devices.size {
    invariant @has_ports_of(old self) and @has_told(old self, [])
    invariant every i in 0..at {
      if @devices[i].is_waiting() and (old @devices[i]).is_stall_due(@now) {
        every told in @devices { told.outbox.has_stall(@devices[i].end) }
      }
    }

    invariant every i, device in @devices {
      was = old @devices[i]
      device.has_changed_only(:stall_timer, was)
        and if i < at {
          device.has_timed_stall(was, @now)
        } else {
          device.next_stall_report == was.next_stall_report
        }
    }

    if @devices[at].check_for_stall(@now) { @report_stall(@devices[at].end) }
  }
}

fn Circuit.report_stall(edit self, end: End) {
  claim @works_like(old self) and @has_told(old self, [])
  claim every told in @devices { told.outbox.has_stall(end) }

  device = @plugged(end)
  notice = Notice.stall(end, device.unsent_count(), explain.stall(self, device))
  @tell_all(notice)
}

fn Circuit.check_is_heard(edit self, end: End) {
  claim identical(@faults, old @faults) or @faults.has_one_more(old @faults, :unheard, end)

  output = @plugged(end).pin(:txd)
  if not @devices.any(device => @wiring.joins(output, device.pin(:rxd))) {
    @record(:unheard, end, explain.unheard)
  }
}

fn Circuit.check_arrival(edit self, end: End, arrival: Arrival) {
  claim @faults.has_same_times(old @faults)
  claim every kind: FaultKind {
    every at: End {
      @faults.unreported(kind, at)
        == (old @faults).unreported(kind, at)
          + if at == end and arrival.has_fault(kind) { 1 } else { 0 }
    }
  }

  if arrival.character.has_framing_error {
    @record(:framing, end, (circuit, device) => explain.framing_error(circuit, device, arrival))
  }

  if arrival.character.has_parity_error {
    @record(:parity, end, (circuit, device) => explain.parity_error(circuit, device, arrival))
  }

  if arrival.is_lost { @record(:overrun, end, explain.overrun) }
}

fn Circuit.record(edit self, kind: FaultKind, end: End, describe: fn(Circuit, Device) -> Text) {
  claim @faults.has_one_more(old @faults, kind, end)

  if @faults.add_to_report(kind, end) { return }
  explanation = describe(self, @plugged(end))
  @faults.begin_report(Fault { kind, end, explanation })
}

// This is the only way in which one port affects the other.
fn Circuit.carry_signals(edit self) {
  claim @are_signals_carried() and @has_ports_of(old self) and @has_reported_since(old self)
  claim every at, device in @devices { device.has_changed_only(:inputs, old @devices[at]) }

  var driven = Pins()
  for at, device in @devices {
    invariant every pin: Pin {
      driven.has(pin) == any driver in @devices[..at] {
        pin.end == driver.end and driver.drives(pin.signal, @now)
      }
    }

    device.drive(@now, edit driven)
  }

  pins_on = @wiring.carry(driven)
  prove driven.are_outputs()
  prove every input: Pin {
    (pins_on.has(input) and not input.signal.is_output) == @is_driven(input)
  }

  for at, edit device in @devices {
    invariant @has_ports_of(old self) and @has_told(old self, [])
    invariant every i, each_device in @devices {
      each_device.has_changed_only(:inputs, old @devices[i])
        and if i < at {
          every signal: Signal {
            each_device.is_on(signal)
              == (not signal.is_output and pins_on.has(each_device.pin(signal)))
          }
        }
    }

    device.sense(pins_on)
  }

  proof same_outputs_drive_the_same_inputs(old self, self)
}

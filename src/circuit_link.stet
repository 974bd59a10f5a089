// Applies link.stet to the two ports of a circuit. In each function, `from` is the talker's end.
// None of this runs.
part of circuit

// Whether the settings match and the handshake works: it's wired for, and so is the data.
pub spec fn Circuit.is_fit(self, from: End) -> Bool {
  talker = @device(from) else return false
  listener = @device(from.other()) else return false
  stop = listener.pin(listener.setup.handshake.output else :txd)
  device.are_matched(talker, listener)
    and @wiring.feeds(talker.pin(:txd), listener.pin(:rxd))
    and @wiring.feeds(stop, talker.pin(talker.setup.handshake.input else :rxd))
}

// Whether it's fit, and nothing is left over from a time when it wasn't.
pub spec fn Circuit.is_linked(self, from: End) -> Bool {
  talker = @device(from) else return false
  listener = @device(from.other()) else return false
  @is_fit(from) and device.are_in_step(talker, listener, @now)
}

// What one caller has queued and the other has yet to collect, oldest first.
pub spec fn Circuit.en_route(self, from: End) -> [u8] {
  talker = @device(from) else return []
  listener = @device(from.other()) else return []
  device.en_route(talker, listener, @now)
}

// Whether a link that there was still holds, with the same characters in the same order.
pub spec fn Circuit.keeps_link(self, before: Circuit, from: End) -> Bool {
  if before.is_linked(from) {
    @is_linked(from) and @en_route(from) == before.en_route(from)
  }
}

pub spec fn Circuit.keeps_links(self, before: Circuit) -> Bool {
  @keeps_link(before, :sender) and @keeps_link(before, :machine)
}

pub spec fn Circuit.is_empty(self) -> Bool {
  every device in @devices { device.is_empty() }
}

pub proof fn fit_ports_are_connected(circuit: Circuit, from: End) {
  require circuit.has_one_port_at_each_end() and circuit.are_signals_carried()
  require circuit.is_up_to_date() and circuit.is_fit(from)

  claim circuit.device(from) is some(talker)
    and circuit.device(from.other()) is some(listener)
    and device.are_connected(talker, listener, circuit.now)

  if circuit.device(from) is some(talker) and circuit.device(from.other()) is some(listener) {
    // The data goes one way, and the stop comes back the other.
    input_follows_output(circuit, talker, :txd, listener, :rxd)
    input_follows_output(
      circuit,
      listener,
      listener.setup.handshake.output else :txd,
      talker,
      talker.setup.handshake.input else :rxd,
    )
  }
}

proof fn input_follows_output(
  circuit: Circuit,
  driver: Device,
  output: Signal,
  device: Device,
  input: Signal,
) {
  require circuit.has_one_port_at_each_end() and circuit.are_signals_carried()
  require circuit.devices.has(driver) and circuit.devices.has(device)
  require circuit.wiring.feeds(driver.pin(output), device.pin(input))

  claim device.is_on(input) == driver.drives(output, circuit.now)

  wiring.an_input_has_one_output(circuit.wiring, device.pin(input))
}

proof fn step_keeps_link(before: Circuit, after: Circuit, from: End) {
  require before.has_one_port_at_each_end()
    and before.now < after.now
    and before.can_wait(after.now)
  require after.has_stepped(before) and after.wiring == before.wiring
  require after.are_signals_carried() and after.is_up_to_date()

  claim after.keeps_link(before, from)

  if before.is_linked(from) {
    at = if before.devices[0].end == from { 0 } else { 1 }
    prove before.devices.size == 2
    prove before.device(from) == before.devices[at]
      and before.device(from.other()) == before.devices[1 - at]
    prove after.device(from) == after.devices[at]
      and after.device(from.other()) == after.devices[1 - at]
    fit_ports_are_connected(after, from)
    device.step_keeps_link(
      before.devices[at],
      before.devices[1 - at],
      before.now,
      after.devices[at],
      after.devices[1 - at],
      after.now,
    )
  }
}

proof fn waiting_keeps_link(before: Circuit, now: Ticks, from: End) {
  require before.now <= now and before.can_wait(now + 1)

  claim Circuit { ..before, now }.keeps_link(before, from)

  if before.is_linked(from)
      and before.device(from) is some(talker)
      and before.device(from.other()) is some(listener) {
    device.waiting_keeps_link(talker, listener, before.now, now)
  }
}

// A caller can only add to the back of its own queue. `bytes` may be empty.
pub proof fn command_keeps_links(before: Circuit, after: Circuit, end: End, bytes: [u8]) {
  require before.has_one_port_at_each_end() and after.devices.size == before.devices.size
  require after.now == before.now and after.wiring == before.wiring
  require every at, device in after.devices {
    device.has_queued(before.devices[at], if device.end == end { bytes } else { [] })
  }

  claim if before.is_linked(end) {
    after.is_linked(end) and after.en_route(end) == before.en_route(end) + bytes
  }

  claim after.keeps_link(before, end.other())

  if before.devices.size == 2 {
    at = if before.devices[0].end == end { 0 } else { 1 }
    prove before.device(end) == before.devices[at]
      and before.device(end.other()) == before.devices[1 - at]
    prove after.device(end) == after.devices[at]
      and after.device(end.other()) == after.devices[1 - at]
  }
}

proof fn step_keeps_it_empty(before: Circuit, after: Circuit) {
  require after.has_stepped(before) and after.are_signals_carried() and after.is_up_to_date()

  claim if before.is_empty() { after.is_empty() }
}

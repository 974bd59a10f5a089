// Why one port's characters all reach another, if their settings match and their handshake works.
// None of this runs.
part of device

// The characters that the talker's caller has queued and the listener's has yet to collect, oldest
// first.
pub spec fn en_route(talker: Device, listener: Device, now: Ticks) -> [u8] {
  listener.received() + talker.data_on_wire(now) + talker.unsent.items()
}

spec fn Device.data_on_wire(self, now: Ticks) -> [u8] {
  if @is_sending_data and @transmission is some(sent) and now < sent.arrival() {
    [sent.byte]
  } else {
    []
  }
}

// Whether the settings match, and each port has a handshake that the other can obey.
pub spec fn are_matched(talker: Device, listener: Device) -> Bool {
  talker.setup.line == listener.setup.line and match talker.setup.handshake {
    :off => false
    :rts_cts | :dtr_dsr => listener.setup.handshake is :rts_cts | :dtr_dsr
    :xon_xoff => listener.setup.handshake is :xon_xoff
  }
}

// Whether the listener's RXD follows the talker's TXD, and the listener's stop reaches the talker.
pub spec fn are_connected(talker: Device, listener: Device, now: Ticks) -> Bool {
  listener.hears(talker, now)
    and if talker.setup.handshake is :xon_xoff {
      talker.hears(listener, now)
    } else {
      talker.is_held() == not listener.drives(listener.setup.handshake.output else :txd, now)
    }
}

spec fn Device.hears(self, talker: Device, now: Ticks) -> Bool {
  @receiver.last_level == not talker.drives(:txd, now)
}

// Whether the listener is following the talker's bits, and will have room for all that it sends.
pub spec fn are_in_step(talker: Device, listener: Device, now: Ticks) -> Bool {
  listener.receiver.is_following(talker.transmission, now)
    and room(talker, listener, now) >= 0
    and if talker.setup.handshake is :xon_xoff {
      talker.receiver.is_following(listener.transmission, now)
        and (listener.is_signaling(now) or talker.has_heard_xoff == listener.has_sent_xoff)
        and is_xoff_in_time(talker, listener, now)
    } else {
      talker.is_held() or not listener.buffer.wants_stop
    }
}

// How many more characters the talker could start.
spec fn room(talker: Device, listener: Device, now: Ticks) -> Int {
  listener.buffer.capacity - listener.buffer.bytes.size() - talker.data_on_wire(now).size
}

// Whether an XON or an XOFF is on its way.
spec fn Device.is_signaling(self, now: Ticks) -> Bool {
  not @is_sending_data and @transmission is some(sent) and now < sent.arrival()
}

// The soonest that this port can start another character.
spec fn Device.next_start(self, now: Ticks) -> Int {
  if @transmission is some(sent) { sent.end } else { now + 1 }
}

// An XOFF may have to wait for one character, and then takes the time of another. So the talker
// starts two more at most, and this says that there's room for those that it hasn't started yet.
// These ports have the same stop bits. `xoff_room` in levels.stet allows for a third character,
// which can come if they don't.
spec fn is_xoff_in_time(talker: Device, listener: Device, now: Ticks) -> Bool {
  if not listener.buffer.wants_stop { return true }
  if listener.has_sent_xoff and not listener.is_signaling(now) { return true }

  length = talker.setup.line.character_time()
  heard_before = listener.next_start(now) + if listener.has_sent_xoff { 0 } else { length }
  match room(talker, listener, now) {
    0 => talker.next_start(now) >= heard_before
    1 => talker.next_start(now) + length >= heard_before
    else => true
  }
}

// Whether this port is between characters both ways, with no stop asked for or heard.
pub spec fn Device.is_quiet(self) -> Bool {
  @transmission is none
    and @receiver.next_sample is none
    and not (@buffer.wants_stop or @has_sent_xoff or @has_heard_xoff)
}

// Whether it's quiet, and has no characters waiting either.
pub spec fn Device.is_empty(self) -> Bool {
  @is_quiet() and @unsent.is_empty() and @buffer.bytes.is_empty()
}

// Whether this port has a character to send, to finish or to pass on.
pub spec fn Device.is_busy(self) -> Bool {
  @transmission is not none or @has_something_to_start() or @can_deliver()
}

// Whether this port's caller is taking characters, and isn't holding its handshake off by hand.
pub spec fn Device.is_accepting(self) -> Bool {
  @is_rts_raised and @is_dtr_raised and not @is_paused and not @outbox.is_backed_up()
}

pub spec fn Device.is_stepped_from(self, before: Device, then: Ticks, now: Ticks) -> Bool {
  before.is_up_to_date(then)
    and before.can_wait(then, now)
    and @setup == before.setup
    and @has_transmitted(before, now)
    and @has_received(before, now)
}

// One direction of one step: a character lands at its time, and is the one that was sent.
proof fn step_carries(
  talker: Device,
  listener: Device,
  then: Ticks,
  talked: Device,
  listened: Device,
  now: Ticks,
) {
  require then < now and talker.setup.line == listener.setup.line
  require talked.is_stepped_from(talker, then, now)
    and listened.is_stepped_from(listener, then, now)
  require listener.receiver.is_following(talker.transmission, then) and listened.hears(talked, now)

  claim listened.receiver.is_following(talked.transmission, now)
  claim if talker.transmission is some(sent) and then < sent.arrival() { now <= sent.arrival() }
  claim if talker.transmission is some(sent) and now == sent.arrival() {
    listener.receiver.completed(now, listened.receiver.last_level) is some(samples)
      and listener.setup.line.format.decode(samples) == Character { byte: sent.byte }
  } else {
    listener.receiver.completed(now, listened.receiver.last_level) is none
  }

  uart.matching_settings_carry(
    listener.receiver, talker.transmission, then, listened.receiver, talked.transmission, now,
  )
}

pub proof fn step_keeps_link(
  talker: Device,
  listener: Device,
  then: Ticks,
  talked: Device,
  listened: Device,
  now: Ticks,
) {
  require then < now and are_matched(talker, listener) and are_in_step(talker, listener, then)
  require talked.is_stepped_from(talker, then, now)
    and listened.is_stepped_from(listener, then, now)
  require are_connected(talked, listened, now)

  claim are_in_step(talked, listened, now)
  claim en_route(talked, listened, now) == en_route(talker, listener, then)
  claim every kind: FaultKind { listened.error_count(kind) == listener.error_count(kind) }

  step_carries(talker, listener, then, talked, listened, now)
  if talker.setup.handshake is :xon_xoff {
    step_carries(listener, talker, then, listened, talked, now)
    prove listened.is_signaling(now) or talked.has_heard_xoff == listened.has_sent_xoff
    prove room(talked, listened, now) >= 0
    prove is_xoff_in_time(talked, listened, now)
  }
}

pub proof fn waiting_keeps_link(talker: Device, listener: Device, then: Ticks, now: Ticks) {
  require then <= now and are_matched(talker, listener) and are_in_step(talker, listener, then)
  require talker.can_wait(then, now + 1) and listener.can_wait(then, now + 1)

  claim are_in_step(talker, listener, now)
  claim en_route(talker, listener, now) == en_route(talker, listener, then)
}

// Whether all that its caller has changed is what it has queued, paused or holds by hand.
pub spec fn Device.has_queued(self, before: Device, bytes: [u8]) -> Bool {
  @end == before.end
    and @setup == before.setup
    and @pins_on == before.pins_on
    and @receives_like(before)
    and @transmission == before.transmission
    and @is_sending_data == before.is_sending_data
    and @has_sent_xoff == before.has_sent_xoff
    and @unsent.items() == before.unsent.items() + bytes
}

pub proof fn quiet_ports_are_in_step(talker: Device, listener: Device, now: Ticks) {
  require are_matched(talker, listener)
  require talker.is_quiet() and listener.is_quiet() and are_connected(talker, listener, now)

  claim are_in_step(talker, listener, now)
}

pub proof fn link_never_jams(talker: Device, listener: Device, now: Ticks) {
  require are_matched(talker, listener) and are_connected(talker, listener, now)
  require are_in_step(talker, listener, now) and listener.is_accepting()

  claim talker.is_busy()
    or listener.is_busy()
    or en_route(talker, listener, now) == listener.outbox.data()
}

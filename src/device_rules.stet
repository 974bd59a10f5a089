// What a port does, in the terms that its claims use. None of this runs.
part of device

// ---- Pins

// Whether this port has one of its pins on.
pub spec fn Device.drives(self, signal: Signal, now: Ticks) -> Bool {
  match signal {
    :txd => @transmission is some(sending) and not sending.level(now)
    :rts => @is_rts_raised and not (@setup.handshake is :rts_cts and @buffer.wants_stop)
    :dtr => @is_dtr_raised and not (@setup.handshake is :dtr_dsr and @buffer.wants_stop)
    :rxd | :cts | :dsr | :dcd => false
  }
}

// ---- Sending

// The line is kept until a character ends. Then it goes to an XON or an XOFF that's owed, or else
// to the first byte of the queue, unless the port is held.
pub spec fn Device.has_transmitted(self, before: Device, now: Ticks) -> Bool {
  if before.transmission is some(sending) and now < sending.end { return @sends_like(before) }

  starts_now = @transmission is some(sending) and sending.start == now
  is_queue_kept = @unsent.items() == before.unsent.items()
  if before.setup.handshake is :xon_xoff and before.has_sent_xoff != before.buffer.wants_stop {
    starts_now and not @is_sending_data and is_queue_kept and @has_sent_xoff != before.has_sent_xoff
  } else if before.unsent.is_empty() or before.is_held() {
    @transmission is none and is_queue_kept and @has_sent_xoff == before.has_sent_xoff
  } else {
    starts_now
      and @is_sending_data
      and @transmission is some(sending)
      and before.unsent.items() == [sending.byte] + @unsent.items()
      and @has_sent_xoff == before.has_sent_xoff
  }
}

// ---- Receiving

// The characters that this port has received, and its caller has yet to collect.
pub spec fn Device.received(self) -> [u8] { @outbox.data() + @buffer.bytes.items() }

// How many of the characters that reached a port have gone wrong in each way.
spec data Errors { framing: Int = 0, parity: Int = 0, overrun: Int = 0 }

spec fn Errors.after(self, character: Character, is_lost: Bool) -> Errors {
  Errors {
    framing: @framing + if character.has_framing_error { 1 } else { 0 },
    parity: @parity + if character.has_parity_error { 1 } else { 0 },
    overrun: @overrun + if is_lost { 1 } else { 0 },
  }
}

pub spec fn Arrival.has_fault(self, kind: FaultKind) -> Bool {
  match kind {
    :framing => @character.has_framing_error
    :parity => @character.has_parity_error
    :overrun => @is_lost
    :unheard => false
  }
}

pub spec fn Device.error_count(self, kind: FaultKind) -> Int {
  match kind {
    :framing => @errors.framing
    :parity => @errors.parity
    :overrun => @errors.overrun
    :unheard => 0
  }
}

// The port has looked at its line. If that completed a character, it was either a sound XON or
// XOFF, or was kept behind the earlier ones, or was lost to a full buffer.
pub spec fn Device.has_received(self, before: Device, now: Ticks) -> Bool {
  level = @receiver.last_level
  if not @receiver.has_observed(before.receiver, now, level) { return false }

  samples = before.receiver.completed(now, level)
    else return @has_kept(before, [])
      and @has_heard_xoff == before.has_heard_xoff
      and @errors == before.errors

  character = @setup.line.format.decode(samples)
  if @setup.handshake is :xon_xoff and character.byte is 0x11 | 0x13 and character.is_sound() {
    return @has_kept(before, [])
      and @has_heard_xoff == (character.byte == 0x13)
      and @errors == before.errors
  }

  is_lost = before.buffer.bytes.size() == before.buffer.capacity
  @has_kept(before, if is_lost { [] } else { [character.byte] })
    and @has_heard_xoff == before.has_heard_xoff
    and @errors == before.errors.after(character, is_lost)
}

// It has done that with the level that its RXD had, and has done nothing else.
pub spec fn Device.has_only_received(self, before: Device, now: Ticks) -> Bool {
  @has_received(before, now)
    and @receiver.last_level == not before.is_on(:rxd)
    and @has_changed_only(:receiving, before)
}

// It has just these bytes more, and has asked for a stop or for more only at its levels.
spec fn Device.has_kept(self, before: Device, bytes: [u8]) -> Bool {
  fullest = before.buffer.bytes.size() + bytes.size
  has_asked = before.buffer.wants_stop or fullest >= before.buffer.stop_level
  @received() == before.received() + bytes
    and @buffer.bytes.size() <= fullest
    and @buffer.wants_stop == (has_asked and @buffer.bytes.size() > before.buffer.go_level)
}

// ---- Stalls

pub spec fn Device.is_waiting(self) -> Bool { not @unsent.is_empty() and @is_held() }

pub spec fn Device.is_stall_due(self, now: Ticks) -> Bool {
  @next_stall_report is some(due) and now >= due
}

// A stall is due two seconds after a port starts to wait, and then every ten until it stops.
pub spec fn Device.has_timed_stall(self, before: Device, now: Ticks) -> Bool {
  due = @next_stall_report else return not @is_waiting()
  @is_waiting()
    and due == match before.next_stall_report {
      none => now + 2 * ticks.second
      some(earlier) => if now < earlier { earlier } else { now + 10 * ticks.second }
    }
}

// ---- Time

// Whether this port has nothing to do after `now` and before `until`: its line keeps one level, and
// no character, sample, delivery or stall is due.
pub spec fn Device.can_wait(self, now: Ticks, until: Int) -> Bool {
  if @receiver.next_sample is some(due) and due < until { return false }
  if @next_stall_report is some(due) and due < until { return false }
  if @can_deliver() and max(@next_delivery, now + 1) < until { return false }
  sending = @transmission else return until <= now + 1 or not @has_something_to_start()
  until <= sending.end and every time in now..until { sending.level(time) == sending.level(now) }
}

spec fn Device.has_something_to_start(self) -> Bool { @owes_xon_or_xoff() or @has_data_to_start() }

// Whether all that was due by `now` has been done.
pub spec fn Device.is_up_to_date(self, now: Ticks) -> Bool {
  @is_sending_at(now) and not @is_stall_due(now) and (@receiver.next_sample else now + 1) > now
}

// Whether any character that this port is sending has started, and hasn't ended.
pub spec fn Device.is_sending_at(self, now: Ticks) -> Bool {
  if @transmission is some(sending) { sending.start <= now < sending.end } else { true }
}

// ---- What a change leaves alone

pub spec fn Device.is_set_like(self, other: Device) -> Bool {
  @end == other.end
    and @setup == other.setup
    and @is_paused == other.is_paused
    and @is_rts_raised == other.is_rts_raised
    and @is_dtr_raised == other.is_dtr_raised
}

pub spec fn Device.sends_like(self, other: Device) -> Bool {
  @unsent.items() == other.unsent.items()
    and @transmission == other.transmission
    and @is_sending_data == other.is_sending_data
    and @has_sent_xoff == other.has_sent_xoff
}

pub spec fn Device.receives_like(self, other: Device) -> Bool {
  @receiver == other.receiver
    and @buffer == other.buffer
    and @has_heard_xoff == other.has_heard_xoff
    and @errors == other.errors
    and @outbox.data() == other.outbox.data()
}

// The parts of a port that the stages of a step work on.
pub spec type Part = sending | receiving | inputs | stall_timer

// Whether each of the other parts is as it was.
pub spec fn Device.has_changed_only(self, changed: Part, before: Device) -> Bool {
  (changed is :sending or @sends_like(before))
    and (changed is :receiving or @receives_like(before))
    and (changed is :inputs or @pins_on == before.pins_on)
    and (changed is :stall_timer or @next_stall_report == before.next_stall_report)
}

// Whether the two differ only in the notices that their callers have waiting.
pub spec fn Device.works_like(self, other: Device) -> Bool {
  @is_set_like(other)
    and @sends_like(other)
    and @receives_like(other)
    and @pins_on == other.pins_on
    and @next_stall_report == other.next_stall_report
}

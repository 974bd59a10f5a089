// Tells each end's transfer what becomes of its characters. This only watches the ports, and
// changes nothing in them but what their callers are told. `from` is the transfer's own end.
part of circuit

pub fn Circuit.transfer(self, from: End) -> edit Transfer {
  @transfers[Int(from)] else panic("nobody has plugged in there")
}

pub fn Circuit.begin_transfer(edit self, caller: Caller) {
  @transfers[Int(caller.end)] = Transfer(caller)
}

// The other end has begun to receive a character.
fn Circuit.note_fall(edit self, from: End) {
  @check_for_miss(from)
  source = @source_of_fall(from)
  if edit @transfers[Int(from)] is some(transfer) { transfer.source = source }
}

fn Circuit.source_of_fall(self, from: End) -> Source {
  if @talker(from.other()).end != from { return :echo }
  if @plugged(from).signal_on_wire() is some(byte) { :signal(byte) } else { :text }
}

// The other end has stopped receiving. `arrival` is none after a false start.
fn Circuit.note_arrival(edit self, from: End, arrival: Arrival?) {
  buffer_count = @plugged(from.other()).buffer.bytes.size()
  edit transfer = @transfers[Int(from)] else return
  if arrival is some(arrived) { transfer.note_arrival(arrived, buffer_count) }
  transfer.source = none
}

fn Circuit.note_taken(edit self, from: End, count: Size) {
  if edit @transfers[Int(from)] is some(transfer) { transfer.note_taken(count) }
}

// A character is missed once it has ended, or is going nowhere, unless the other end is partway
// through one that could be it.
fn Circuit.check_for_miss(edit self, from: End) {
  transfer = @transfers[Int(from)] else return
  if not transfer.may_be_missing() { return }
  is_on_wire = transfer.awaited().size == 1 and @device(from)?.is_sending_data == true
  if not is_on_wire or not @reaches_other_end(from) { @transfer(from).note_missed() }
}

pub fn Circuit.reaches_other_end(self, from: End) -> Bool {
  listener = @device(from.other()) else return false
  @wiring.joins(Pin { end: from, signal: :txd }, listener.pin(:rxd))
}

// This runs at every step, and there's nothing to do at almost all of them.
fn Circuit.check_transfers(edit self) {
  claim @works_like(old self) and @has_told(old self, []) and @has_reported_since(old self)

  if @transfers.any(slot => slot is some(transfer) and transfer.needs_checking()) {
    for from in End.all { @report_damage(from) }
  }
}

fn Circuit.report_damage(edit self, from: End) {
  claim @works_like(old self) and @has_told(old self, [])

  @check_for_miss(from)
  harm = @transfers[Int(from)]?.harm else return
  explanation = explain.damage(self, @transfer(from).caller, harm)
  damage = @transfer(from).explain(explanation)
  @tell_all(:damage(damage))
}

// Call this just before a port is unplugged. Its caller won't be there when the damage shows, so a
// copy of the circuit is run without it, to see what it has to be told.
pub fn Circuit.note_leaving(edit self, end: End) {
  proved require @has_one_port_at_each_end() and @can_wait(@now + 1)
  claim @works_like(old self) and @has_told(old self, [])

  if edit @transfers[Int(end.other())] is some(transfer) { transfer.lose_listener() }
  @report_damage(end.other())

  var future = copy self
  future.devices.retain(device => device.end != end)
  future.react()

  // The other port may start a character in the tick that it takes to sense the change.
  if future.transfers[Int(end.other())]?.damage is some(damage) { @foresee(damage) }

  while future.device(end.other())?.receiver.next_sample is some(due) {
    future.step(min(due, future.next_event()))
  }

  if damage_by_leaving(@plugged(end), future.transfer(end)) is some(damage) { @foresee(damage) }
}

// `outcome` is the leaver's transfer, once the other end has stopped receiving.
fn damage_by_leaving(leaver: Device, outcome: Transfer) -> Damage? {
  if outcome.damage is some(damage) {
    return Damage { ..damage, explanation: explain.cut_short(leaver, damage.explanation) }
  }

  explanation = explain.dropped(leaver, try leaver.first_unsent())
  Damage { end: leaver.end, place: outcome.next_place(), explanation }
}

fn Circuit.foresee(edit self, damage: Damage) {
  claim @works_like(old self) and @has_told(old self, [])

  if @transfer(damage.end).damage is not none { return }
  @transfer(damage.end).foresee(damage)
  @tell_all(:damage(damage))
}

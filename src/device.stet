// The serial port that the relay simulates for one caller. It sees only its own pins.
//
// What the documents and comments call a port is a `Device`, since Stet has ports of its own.
part device_rules, link

import ./byte_queue { ByteQueue }
import ./faults { FaultKind }
import ./framing { Bits, Character }
import ./handshake { Handshake, xoff, xon }
import ./levels { Levels }
import ./outbox { Notice, Outbox }
import ./receive_buffer { Capacity, ReceiveBuffer }
import ./ticks { Ticks }
import ./uart { LineSettings, Receiver, Transmission }
import ./wiring { End, Pin, Pins, Signal }

pub const handshake_inputs: [Signal] = [:cts, :dsr, :dcd]

// A port that has been held this long with characters to send has stalled. It's reported again at
// intervals, since the cause can change.
const stall_time: Ticks = 2 * ticks.second
const stall_reminder_interval: Ticks = 10 * ticks.second

// What a caller chooses as it plugs in.
pub data Setup {
  line: LineSettings,
  handshake: Handshake = :off,
  buffer_size: Capacity = 256,
  // How fast the caller takes characters from its buffer, or none for as soon as they arrive.
  pace: Pace? = none,
  levels: Levels = Levels {},
} where levels.can_work(handshake, buffer_size)

pub fn Setup.stop_level(self) -> Int { @levels.stop_for(@buffer_size) }

pub fn Setup.go_level(self) -> Int { @levels.go_for(@buffer_size) }

pub fn Setup.can_send(self, byte: u8) -> Bool {
  claim result
    == (byte < (1 << @line.format.data_bits)
      and not (@handshake is :xon_xoff and byte is 0x11 | 0x13))

  @line.format.can_hold(byte) and not @handshake.reserves(byte)
}

// Who is at a port, or was.
pub data Caller { end: End, setup: Setup }

pub const min_pace = 1
pub const max_pace = Int.max_value()

// Characters a second.
pub type Pace = Int where min_pace <= it <= max_pace

// The outputs that a caller can raise and drop by hand.
pub type Control = rts | dtr

// The byte at this position of a text can't be sent as it is.
pub data Unsendable { position: Int, byte: u8 }

// A character that a port has received. It's lost if the buffer was full, and is a signal if it was
// taken for XON or XOFF.
pub data Arrival { samples: Bits, character: Character, is_lost: Bool, is_signal: Bool = false }

pub fn Arrival.is_kept(self) -> Bool { not @is_lost and not @is_signal }

pub type Device {
  pub readonly end: End,
  pub readonly setup: Setup,
  pub readonly outbox: Outbox = Outbox(),

  unsent: ByteQueue = ByteQueue(),
  pub readonly transmission: Transmission? = none,
  // Whether `transmission` is the caller's own character, and not an XON or an XOFF.
  pub readonly is_sending_data: Bool = false,
  pub readonly sent_count: Int = 0,

  pub readonly receiver: Receiver,
  pub readonly received_count: Int = 0,
  pub readonly buffer: ReceiveBuffer,
  pub is_paused: Bool = false,
  next_delivery: Ticks = 0,
  errors: ProofOnly<Errors> = proof_only(Errors {}),

  is_rts_raised: Bool = true,
  is_dtr_raised: Bool = true,
  has_sent_xoff: Bool = false,
  has_heard_xoff: Bool = false,
  pub readonly next_stall_report: Ticks? = none,
  // The inputs that were on when this port last sensed them.
  pub readonly pins_on: Pins = Pins(),
}
  // It knows of no pins but its own inputs.
  claim every pin: Pin {
    if @pins_on.has(pin) { pin.end == @end and not pin.signal.is_output }
  }
  claim @receiver.line == @setup.line and @buffer.capacity == @setup.buffer_size
  claim @buffer.stop_level == @setup.stop_level() and @buffer.go_level == @setup.go_level()
  // Unless its caller chose when, it asks for a stop by the time it has room for only four more.
  claim if @setup.levels.stop is none {
    @buffer.wants_stop or @buffer.capacity - @buffer.bytes.size() > 4
  }
  claim every byte in @unsent.items() { @setup.can_send(byte) }
  // However late its caller collects a `sent`, nothing is queued or on the wire by then.
  claim if @outbox.has_sent() { @unsent.is_empty() and not @is_sending_data }
  claim @setup.handshake is :xon_xoff or not (@has_sent_xoff or @has_heard_xoff)
  // All that it sends is its caller's data, or its latest XON or XOFF.
  claim if @transmission is some(sending) {
    sending.line == @setup.line
      and if @is_sending_data {
        @setup.can_send(sending.byte)
      } else {
        @setup.handshake is :xon_xoff and sending.byte == if @has_sent_xoff { xoff } else { xon }
      }
  } else {
    not @is_sending_data
  }

pub fn Device.new(end: End, setup: Setup) -> Device {
  buffer = ReceiveBuffer(setup.buffer_size, setup.stop_level(), setup.go_level())
  Device { end, setup, receiver: Receiver(setup.line), buffer }
}

pub fn Device.caller(self) -> Caller { Caller { end: @end, setup: @setup } }

pub fn Device.tell(edit self, take notice: Notice) {
  // Only the port knows when that's true.
  proved require notice is not :sent(_)

  @outbox.add(notice)
}

pub fn Device.take_notices(edit self) -> List<Notice> { @outbox.take_all() }

pub fn Device.unsent_count(self) -> Size { @unsent.size() }

pub fn Device.first_unsent(self) -> u8? { @unsent.items().first() }

// Queues all of the bytes, or none of them.
pub fn Device.queue(edit self, bytes: [u8]) fails Unsendable {
  claim succeeds == every byte in bytes { @setup.can_send(byte) }
  claim @unsent.items() == (old @unsent).items() + if succeeds { bytes } else { [] }
  claim @outbox.data() == (old @outbox).data() and @outbox.keeps_reports(old @outbox)

  if bytes.find_where(byte => not @setup.can_send(byte)) is some(position) {
    fail Unsendable { position, byte: bytes[position] }
  }

  if not bytes.is_empty() { @outbox.withdraw_sent() }
  @unsent.extend(bytes)
}

pub fn Device.set_control(edit self, control: Control, is_raised: Bool) {
  match control {
    :rts => @is_rts_raised = is_raised
    :dtr => @is_dtr_raised = is_raised
  }
}

pub fn Device.is_raised(self, output: Signal) -> Bool {
  (output is :rts and @is_rts_raised) or (output is :dtr and @is_dtr_raised)
}

pub fn Device.pin(self, signal: Signal) -> Pin { Pin { end: @end, signal } }

pub fn Device.is_on(self, signal: Signal) -> Bool { @pins_on.has(@pin(signal)) }

// Adds the outputs that this port has on.
pub fn Device.drive(self, now: Ticks, edit driven: Pins) {
  // It touches no pins but its own outputs.
  claim every pin: Pin {
    driven.has(pin) == ((old driven).has(pin) or (pin.end == @end and @drives(pin.signal, now)))
  }

  if @transmission is some(sending) and not sending.level_at(now) { driven.add(@pin(:txd)) }
  if @is_rts_raised and not @signals_stop_on(:rts) { driven.add(@pin(:rts)) }
  if @is_dtr_raised and not @signals_stop_on(:dtr) { driven.add(@pin(:dtr)) }
}

fn Device.signals_stop_on(self, output: Signal) -> Bool {
  @buffer.wants_stop and @setup.handshake.output == output
}

// Takes in the cable's pins, and tells the caller of each handshake input that has changed.
pub fn Device.sense(edit self, cable_pins: Pins) {
  claim every signal: Signal {
    @is_on(signal) == (not signal.is_output and cable_pins.has(@pin(signal)))
  }

  claim @outbox.data() == (old @outbox).data() and @outbox.keeps_reports(old @outbox)

  pins_on = cable_pins.inputs_at(@end)
  if pins_on == @pins_on { return }
  for signal in handshake_inputs {
    is_on = pins_on.has(@pin(signal))
    if is_on != @is_on(signal) { @outbox.add(:pin(signal, is_on)) }
  }

  @pins_on = pins_on
}

// Whether the handshake says not to send.
pub fn Device.is_held(self) -> Bool {
  claim result == match @setup.handshake {
    :off => false
    :rts_cts => not @is_on(:cts)
    :dtr_dsr => not @is_on(:dsr)
    :xon_xoff => @has_heard_xoff
  }

  if @setup.handshake.input is some(input) { not @is_on(input) } else { @has_heard_xoff }
}

fn Device.owes_xon_or_xoff(self) -> Bool {
  @setup.handshake is :xon_xoff and @has_sent_xoff != @buffer.wants_stop
}

fn Device.has_data_to_start(self) -> Bool { not @unsent.is_empty() and not @is_held() }

// Ends the character on the wire if its time is up, and starts the next. An XON or an XOFF goes
// ahead of the data, and goes even while this port is held, or two full ports would wait forever.
// Returns the character that it started, if that's one of the caller's.
pub fn Device.transmit(edit self, now: Ticks) -> u8? {
  claim @has_transmitted(old self, now)
  claim @outbox.data() == (old @outbox).data() and @outbox.keeps_reports(old @outbox)

  // A port that has been told to stop starts none of its data.
  claim if (old self).is_held() { result is none and @unsent == old @unsent }

  if @transmission is some(sending) {
    if now < sending.end { return none }
    @finish_character()
  }

  if @owes_xon_or_xoff() {
    @has_sent_xoff = @buffer.wants_stop
    @transmission = Transmission(@setup.line, if @has_sent_xoff { xoff } else { xon }, now)
  } else if @has_data_to_start() and @unsent.pop() is some(byte) {
    @is_sending_data = true
    @transmission = Transmission(@setup.line, byte, now)
    return byte
  }

  none
}

// The XON or XOFF that this port is sending.
pub fn Device.signal_on_wire(self) -> u8? {
  if @transmission is none or @is_sending_data { return none }
  if @has_sent_xoff { xoff } else { xon }
}

// Whether this port's own stop is reason enough for the other to be waiting for an XON. The stop
// outlasts the wish for it, as the XON has to wait for the line and then to cross it.
pub fn Device.has_xoff_in_force(self) -> Bool {
  // Once its XON has gone, a port that wants more holds nobody.
  claim if result and not @buffer.wants_stop {
    @owes_xon_or_xoff() or (@transmission is some(sending) and sending.byte == 0x11)
  }

  @setup.handshake is :xon_xoff
    and (@buffer.wants_stop or @has_sent_xoff or @signal_on_wire() == xon)
}

fn Device.finish_character(edit self) {
  @transmission = none
  if not @is_sending_data { return }
  @is_sending_data = false
  @sent_count += 1
  if @unsent.is_empty() { @outbox.add(:sent(@sent_count)) }
}

// Whether this port is partway through sampling a character.
pub fn Device.is_receiving(self) -> Bool { @receiver.next_sample is not none }

pub fn Device.listen(edit self, now: Ticks) -> Arrival? {
  claim @has_received(old self, now) and @receiver.last_level == not @is_on(:rxd)
  claim @errors
    == if result is some(arrival) {
      (old @errors).after(arrival.character, arrival.is_lost)
    } else {
      old @errors
    }

  samples = try @receiver.observe(now, not @is_on(:rxd))
  character = @setup.line.format.decode(samples)
  if @setup.handshake.reserves(character.byte) and character.is_sound() {
    @has_heard_xoff = character.byte == xoff
    return Arrival { samples, character, is_lost: false, is_signal: true }
  }

  @received_count += 1
  is_lost = not @buffer.put(character.byte)
  @errors = proof_only(@errors.after(character, is_lost))
  Arrival { samples, character, is_lost }
}

// A caller that isn't reading its connection is treated like one that has paused.
fn Device.can_deliver(self) -> Bool {
  not @buffer.bytes.is_empty() and not @is_paused and not @outbox.is_backed_up()
}

// Passes buffered characters on to the caller, at its pace. Returns how many.
pub fn Device.deliver(edit self, now: Ticks) -> Size {
  claim @has_kept(old self, []) and @outbox.keeps_reports(old @outbox)
  claim not @can_deliver() or now < @next_delivery

  var count = 0
  while @can_deliver() and now >= @next_delivery and @buffer.take_first() is some(byte) {
    @outbox.add_byte(byte)
    if @setup.pace is some(pace) { @next_delivery = now + ticks.second.ceil_div(pace) }
    count += 1
  }

  count
}

// Times how long this port has been held. Returns true when it's time to report a stall.
pub fn Device.check_for_stall(edit self, now: Ticks) -> Bool {
  claim @has_timed_stall(old self, now)
  claim result == (@is_waiting() and (old self).is_stall_due(now))

  if @unsent.is_empty() or not @is_held() {
    @next_stall_report = none
    return false
  }

  due = @next_stall_report else (now + stall_time)
  @next_stall_report = if now >= due { now + stall_reminder_interval } else { due }
  now >= due
}

// When this port next does something by itself.
pub fn Device.next_event(self, now: Ticks) -> Ticks {
  claim if @is_up_to_date(now) {
    @can_wait(now, result) and (now < result or result == ticks.far_future)
  }

  var next = @receiver.next_sample else ticks.far_future
  if @next_stall_report is some(due) { next = min(next, due) }
  if @transmission is some(sending) {
    next = min(next, sending.next_edge(now))
  } else if @owes_xon_or_xoff() or @has_data_to_start() {
    return now + 1
  }

  if @can_deliver() { next = min(next, max(@next_delivery, now + 1)) }
  next
}

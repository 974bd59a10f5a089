// The serial port that the relay simulates for one caller. It sees only its own pins.
import ./byte_queue { ByteQueue }
import ./outbox { Outbox }
import ./receive_buffer { Capacity, ReceiveBuffer }
import ./ticks { Ticks }
import ./uart { LineSettings, Receiver, Transmission }
import ./wiring { End, Pin, Pins, Signal }

pub const handshake_inputs: [Signal] = [:cts, :dsr, :dcd]

// What a caller chooses as it plugs in.
pub data Setup {
  line: LineSettings,
  buffer_size: Capacity = 256,
  // How fast the caller takes characters from its buffer, or none for as soon as they arrive.
  pace: Pace? = none,
}

// Characters a second.
pub type Pace = Int where it > 0

// The outputs that a caller can raise and drop by hand.
pub type Control = rts | dtr

// The byte at this position of a text can't be sent as it is.
pub data Unsendable { position: Int, byte: u8 }

pub type Device {
  pub readonly end: End,
  pub readonly setup: Setup,
  pub outbox: Outbox = Outbox(),

  unsent: ByteQueue = ByteQueue(),
  transmission: Transmission? = none,
  pub readonly sent_count: Int = 0,

  receiver: Receiver,
  pub readonly buffer: ReceiveBuffer,
  pub is_paused: Bool = false,
  next_delivery: Ticks = 0,

  is_rts_raised: Bool = true,
  is_dtr_raised: Bool = true,
  // The cable's pins, as this port last sensed them.
  pins_on: Pins = Pins(),
}

pub fn Device.new(end: End, setup: Setup) -> Device {
  Device { end, setup, receiver: Receiver(setup.line), buffer: ReceiveBuffer(setup.buffer_size) }
}

pub fn Device.unsent_count(self) -> Size { @unsent.size() }

// Queues all of the bytes, or none of them.
pub fn Device.queue(edit self, bytes: [u8]) fails Unsendable {
  if bytes.find_where(byte => not @setup.line.format.can_hold(byte)) is some(position) {
    fail Unsendable { position, byte: bytes[position] }
  }

  @unsent.extend(bytes)
}

pub fn Device.set_control(edit self, control: Control, is_raised: Bool) {
  match control {
    :rts => @is_rts_raised = is_raised
    :dtr => @is_dtr_raised = is_raised
  }
}

fn Device.pin(self, signal: Signal) -> Pin { Pin { end: @end, signal } }

pub fn Device.is_on(self, signal: Signal) -> Bool { @pins_on.has(@pin(signal)) }

// Adds the outputs that this port has on.
pub fn Device.drive(self, now: Ticks, edit driven: Pins) {
  if @transmission is some(sending) and not sending.level_at(now) { driven.add(@pin(:txd)) }
  if @is_rts_raised { driven.add(@pin(:rts)) }
  if @is_dtr_raised { driven.add(@pin(:dtr)) }
}

// Takes in the cable's pins, and tells the caller of each handshake input that has changed.
pub fn Device.sense(edit self, pins_on: Pins) {
  for signal in handshake_inputs {
    is_on = pins_on.has(@pin(signal))
    if is_on != @is_on(signal) { @outbox.add(:pin(signal, is_on)) }
  }

  @pins_on = pins_on
}

// Ends the character on the wire if its time is up, and starts the next.
pub fn Device.transmit(edit self, now: Ticks) {
  if @transmission is some(sending) {
    if now < sending.end { return }
    @transmission = none
    @sent_count += 1
    if @unsent.is_empty() { @outbox.add(:sent(@sent_count)) }
  }

  if @unsent.pop() is some(byte) { @transmission = Transmission(@setup.line, byte, now) }
}

pub fn Device.listen(edit self, now: Ticks) {
  samples = @receiver.observe(now, not @is_on(:rxd)) else return
  _ = @buffer.put(@setup.line.format.decode(samples).byte)
}

// A caller that isn't reading its connection is treated like one that has paused.
fn Device.can_deliver(self) -> Bool {
  not @buffer.bytes.is_empty() and not @is_paused and not @outbox.is_backed_up()
}

// Passes buffered characters on to the caller, at its pace.
pub fn Device.deliver(edit self, now: Ticks) {
  while @can_deliver() and now >= @next_delivery and @buffer.take_first() is some(byte) {
    @outbox.add_byte(byte)
    if @setup.pace is some(pace) { @next_delivery = now + ticks.second.ceil_div(pace) }
  }
}

// When this port next does something by itself.
pub fn Device.next_event(self, now: Ticks) -> Ticks {
  var next = @receiver.next_sample else ticks.far_future
  if @transmission is some(sending) { next = min(next, sending.next_edge(now)) }
  if @can_deliver() { next = min(next, max(@next_delivery, now + 1)) }
  next
}

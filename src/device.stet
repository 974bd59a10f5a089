// The serial port that the relay simulates for one caller. It sees only its own pins.
import ./byte_queue { ByteQueue }
import ./outbox { Outbox }
import ./ticks { Ticks }
import ./uart { LineSettings, Receiver, Transmission }
import ./wiring { End, Pin, Pins }

// What a caller chooses as it plugs in.
pub data Setup { line: LineSettings }

// The byte at this position of a text can't be sent as it is.
pub data Unsendable { position: Int, byte: u8 }

pub type Device {
  pub readonly end: End,
  pub readonly setup: Setup,
  pub outbox: Outbox = Outbox(),

  unsent: ByteQueue = ByteQueue(),
  transmission: Transmission? = none,
  pub readonly sent_count: Int = 0,

  receiver: Receiver,
}

pub fn Device.new(end: End, setup: Setup) -> Device {
  Device { end, setup, receiver: Receiver(setup.line) }
}

pub fn Device.unsent_count(self) -> Size { @unsent.size() }

// Queues all of the bytes, or none of them.
pub fn Device.queue(edit self, bytes: [u8]) fails Unsendable {
  if bytes.find_where(byte => not @setup.line.format.can_hold(byte)) is some(position) {
    fail Unsendable { position, byte: bytes[position] }
  }

  @unsent.extend(bytes)
}

// Adds the outputs that this port has on.
pub fn Device.drive(self, now: Ticks, edit driven: Pins) {
  if @transmission is some(sending) and not sending.level_at(now) {
    driven.add(Pin { end: @end, signal: :txd })
  }
}

// Ends the character on the wire if its time is up, and starts the next.
pub fn Device.transmit(edit self, now: Ticks) {
  if @transmission is some(sending) {
    if now < sending.end { return }
    @transmission = none
    @sent_count += 1
    if @unsent.is_empty() { @outbox.add(:sent(@sent_count)) }
  }

  if @unsent.pop() is some(byte) { @transmission = Transmission(@setup.line, byte, now) }
}

pub fn Device.listen(edit self, now: Ticks, on: Pins) {
  level = not on.has(Pin { end: @end, signal: :rxd })
  samples = @receiver.observe(now, level) else return
  @outbox.add_byte(@setup.line.format.decode(samples).byte)
}

// When this port next does something by itself.
pub fn Device.next_event(self, now: Ticks) -> Ticks {
  next_edge = @transmission.map(sending => sending.next_edge(now)) else ticks.far_future
  min(next_edge, @receiver.next_sample else ticks.far_future)
}

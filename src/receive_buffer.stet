// Holds the characters that a port has received and its caller hasn't yet taken. It asks for a stop
// once it holds `stop_level` of them, and for more once it's down to `go_level`.
import ./byte_queue { ByteQueue }

pub const min_capacity = 16
pub const max_capacity = 65_536

pub type Capacity = Int where min_capacity <= it <= max_capacity

pub type ReceiveBuffer {
  pub readonly capacity: Capacity,
  pub readonly stop_level: Int,
  pub readonly go_level: Int,
  pub readonly bytes: ByteQueue = ByteQueue(),
  pub readonly wants_stop: Bool = false,
}
  claim @bytes.size() <= @capacity
  claim 0 <= @go_level < @stop_level <= @capacity
  // It asks in time.
  claim @wants_stop or @bytes.size() < @stop_level
  // Having asked for a stop, it asks for more when it's down to its go level, and no sooner. So an
  // empty buffer never leaves both ends waiting for each other.
  claim if @wants_stop { @bytes.size() > @go_level }
  claim every method {
    if old @wants_stop and not @wants_stop { @bytes.size() == @go_level }
  }
  // Nor does it ask for a stop too soon.
  claim every method {
    if @wants_stop and not old @wants_stop { @bytes.size() == @stop_level }
  }

pub fn ReceiveBuffer.new(capacity: Capacity, stop_level: Int, go_level: Int) -> ReceiveBuffer {
  proved require 0 <= go_level < stop_level <= capacity

  ReceiveBuffer { capacity, stop_level, go_level }
}

// Returns false for an overrun, which loses the new character and keeps the older ones.
pub fn ReceiveBuffer.put(edit self, byte: u8) -> Bool {
  claim result == ((old @bytes).size() < @capacity)
  claim @bytes.items() == if result { (old @bytes).items() + [byte] } else { (old @bytes).items() }

  if @bytes.size() == @capacity { return false }
  @bytes.extend([byte])
  if @bytes.size() >= @stop_level { @wants_stop = true }
  true
}

pub fn ReceiveBuffer.take_first(edit self) -> u8? {
  claim if result is some(byte) {
    (old @bytes).items() == [byte] + @bytes.items()
  } else {
    (old @bytes).is_empty() and @bytes.is_empty()
  }

  byte = try @bytes.pop()
  if @bytes.size() <= @go_level { @wants_stop = false }
  byte
}

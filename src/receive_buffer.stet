// Holds the characters that a port has received and its caller hasn't yet taken. It asks for a stop
// at three quarters full, and for more at a quarter.
import ./byte_queue { ByteQueue }

pub type Capacity = Int where 16 <= it <= 65_536

pub type ReceiveBuffer {
  pub readonly capacity: Capacity,
  pub readonly bytes: ByteQueue = ByteQueue(),
  pub readonly wants_stop: Bool = false,
}
  claim @bytes.size() <= @capacity
  // It asks in time. Two more characters can arrive before an XOFF gets through.
  claim @wants_stop or @capacity - @bytes.size() > 4
  // It never leaves both ends waiting for each other.
  claim not (@wants_stop and @bytes.is_empty())

pub fn ReceiveBuffer.new(capacity: Capacity) -> ReceiveBuffer { ReceiveBuffer { capacity } }

// Returns false for an overrun, which loses the new character and keeps the older ones.
pub fn ReceiveBuffer.put(edit self, byte: u8) -> Bool {
  claim result == ((old @bytes).size() < @capacity)
  claim @bytes.items() == if result { (old @bytes).items() + [byte] } else { (old @bytes).items() }

  if @bytes.size() == @capacity { return false }
  @bytes.extend([byte])
  if @bytes.size() >= @capacity - @capacity / 4 { @wants_stop = true }
  true
}

pub fn ReceiveBuffer.take_first(edit self) -> u8? {
  claim if result is some(byte) {
    (old @bytes).items() == [byte] + @bytes.items()
  } else {
    (old @bytes).is_empty() and @bytes.is_empty()
  }

  byte = try @bytes.pop()
  if @bytes.size() <= @capacity / 4 { @wants_stop = false }
  byte
}

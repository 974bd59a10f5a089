// A queue of bytes. Every change to a cable copies its queues, and this one is copied as one block,
// which a Deque isn't.

pub type ByteQueue { bytes: List<u8> = [], start: Size = 0 } where start <= bytes.size

pub fn ByteQueue.new() -> ByteQueue { ByteQueue {} }

pub fn ByteQueue.items(self) -> [u8] { @bytes[@start..] }

pub fn ByteQueue.size(self) -> Size { @items().size }

pub fn ByteQueue.is_empty(self) -> Bool { @items().is_empty() }

pub fn ByteQueue.extend(edit self, more: [u8]) {
  claim @items() == (old self).items() + more

  @bytes.extend(more)
}

pub fn ByteQueue.pop(edit self) -> u8? {
  claim if result is some(byte) {
    (old self).items() == [byte] + @items()
  } else {
    (old self).is_empty() and @is_empty()
  }

  byte = try @bytes.get(@start)
  @start += 1
  if @start > @size() { self = ByteQueue { bytes: copy @items() } }
  byte
}

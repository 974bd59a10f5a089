// A queue of bytes. Every change to a cable works on a copy of it, so copies of a queue share their
// bytes until one of them is added to.

// This many removed bytes may stay, so that a queue that's often empty doesn't allocate for each.
const max_spare = 256

pub type ByteQueue { bytes: Frozen<List<u8>> = Frozen.of(List<u8>()), start: Size = 0 }
  where start <= bytes.size

pub fn ByteQueue.new() -> ByteQueue { ByteQueue {} }

pub fn ByteQueue.items(self) -> [u8] { @bytes[@start..] }

pub fn ByteQueue.size(self) -> Size { @items().size }

pub fn ByteQueue.is_empty(self) -> Bool { @items().is_empty() }

pub fn ByteQueue.extend(edit self, more: [u8]) {
  claim @items() == (old self).items() + more

  @bytes.edit_value(bytes => bytes.extend(more))
}

// Keeps the first `size` bytes.
pub fn ByteQueue.truncate(edit self, size: Size) {
  require size <= @size()
  claim @items() == (old self).items()[..size]

  if size < @size() { self = ByteQueue { bytes: Frozen.of(copy @items()[..size]) } }
}

pub fn ByteQueue.pop(edit self) -> u8? {
  claim if result is some(byte) {
    (old self).items() == [byte] + @items()
  } else {
    (old self).is_empty() and @is_empty()
  }

  byte = try @bytes.get(@start)
  @start += 1
  if @start > max(@size(), max_spare) { self = ByteQueue { bytes: Frozen.of(copy @items()) } }
  byte
}

// What a caller has yet to be told, in the order that it happened.

pub type Notice =
  | received(List<u8>)
  // All that the caller has queued is out, and this many characters in all.
  | sent(Int)

pub type Outbox { notices: List<Notice> = [] }

pub fn Outbox.new() -> Outbox { Outbox {} }

pub fn Outbox.is_empty(self) -> Bool { @notices.is_empty() }

pub fn Outbox.add_byte(edit self, byte: u8) {
  if edit @notices.last() is some(:received(bytes)) {
    bytes.push(byte)
  } else {
    @notices.push(:received([byte]))
  }
}

pub fn Outbox.add(edit self, take notice: Notice) { @notices.push(notice) }

pub fn Outbox.take_all(edit self) -> List<Notice> { replace(edit @notices, []) }

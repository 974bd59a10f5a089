// What has yet to be written to a plugged-in caller. It may write a whole program before it reads
// anything, so waiting for it to read could leave each side waiting for the other.
import server/listener

const max_size = 64 << 10

// `ok_count` more `ok` lines follow the bytes, so any number of them take no more memory. It's 0
// unless the backlog is full, which is why nothing can overtake them.
pub type Backlog { bytes: List<u8> = [], ok_count: Int = 0 }

pub fn Backlog.new() -> Backlog { Backlog {} }

pub fn Backlog.is_empty(self) -> Bool { @bytes.is_empty() }

pub fn Backlog.is_full(self) -> Bool { @bytes.size >= max_size }

pub fn Backlog.add(edit self, lines: Str) {
  require not @is_full()

  @bytes.extend(lines)
}

// If the backlog is full, any reply but `ok` waits for the caller to read.
pub fn Backlog.add_reply(edit self, edit connection: listener.Connection, reply: Str) {
  if reply == "ok" {
    @ok_count += 1
    @top_up()
  } else {
    if @is_full() { @write_all(edit connection) }
    @add("{reply}\n")
  }
}

fn Backlog.top_up(edit self) {
  while @ok_count > 0 and not @is_full() {
    @add("ok\n")
    @ok_count -= 1
  }
}

fn Backlog.remove(edit self, count: Size) {
  @bytes.remove_range(0, count)
  @top_up()
}

// Writes as much as the connection takes without waiting.
pub fn Backlog.write_some(edit self, connection: listener.Connection) fails listener.EndReason {
  while not @is_empty() {
    :sent(count) = Net.write_some(connection.socket, @bytes) else fail :aborted
    if count == 0 { return }
    @remove(count)
  }
}

pub fn Backlog.write_all(edit self, edit connection: listener.Connection) {
  while not @is_empty() {
    connection.send(@bytes)
    connection.flush()
    connection.mark_idle()
    @remove(@bytes.size)
  }
}

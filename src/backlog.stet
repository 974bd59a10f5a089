// What has yet to be written to a caller. It may write a whole program before it reads anything, so
// waiting for it to read could leave each side waiting for the other.
import server/listener
import ./protocol { Reply }

const max_size = 64 << 10

// How much more is kept of the answers to `check`. The program behind them has to go on, so after
// that the oldest are cut down to their `ok`.
const max_answers_size = 1 << 20

// How much more is kept of what a caller is told as it unplugs. None of that may be cut, so after
// that an `unplug` waits for the caller to read.
const max_last_notices_size = 1 << 20

// `count` replies in a row, each of which is these lines and an `ok`.
type Replies { answer: Text, count: Int }

// These lines go just before the `ok` of an `unplug`, which was deferred after `position` others.
type LastNotices { lines: Text, position: Int }

// `ok_count` more `ok` lines follow the bytes, and then `later` does, so replies that repeat take
// no more memory. There are none unless the backlog is full, which is why nothing can overtake
// them.
pub type Backlog {
  bytes: List<u8> = [],
  ok_count: Int = 0,
  later: Deque<Replies> = Deque(),
  answers_size: Size = 0,

  // How many replies have ever been deferred in that way, and how many have since joined the bytes.
  deferred_count: Int = 0,
  released_count: Int = 0,
  last_notices: Deque<LastNotices> = Deque(),
  last_notices_size: Size = 0,
}

pub fn Backlog.new() -> Backlog { Backlog {} }

pub fn Backlog.is_empty(self) -> Bool { @bytes.is_empty() }

pub fn Backlog.is_full(self) -> Bool { @bytes.size >= max_size }

pub fn Backlog.add(edit self, lines: Str) {
  require not @is_full()

  @bytes.extend(lines)
}

// This waits for the caller to read, if there's no room for the reply.
pub fn Backlog.add_reply(edit self, edit connection: listener.Connection, reply: Reply) {
  if not @has_room_for(reply) { @write_all(edit connection) }
  match reply {
    :ok => @add_ok("")
    :answer(lines) => @add_ok(lines)
    :last_notices(lines) => @add_last_notices(lines)
    :error(_) => reply.write_to(edit @bytes)
  }
}

fn Backlog.has_room_for(self, reply: Reply) -> Bool {
  match reply {
    :ok | :answer(_) => true
    :last_notices(_) => @last_notices_size <= max_last_notices_size
    :error(_) => not @is_full()
  }
}

fn Backlog.add_last_notices(edit self, lines: Str) {
  if not @is_full() { return @add_ok(lines) }
  @last_notices.push_back(LastNotices { lines, position: @deferred_count })
  @last_notices_size += lines.size
  @add_ok("")
}

fn Backlog.add_ok(edit self, answer: Str) {
  if not @is_full() { return @add("{answer}ok\n") }
  @deferred_count += 1
  if edit @later.last() is some(last) and last.answer == answer {
    last.count += 1
    return
  }

  @later.push_back(Replies { answer, count: 1 })
  @answers_size += answer.size
  while @answers_size > max_answers_size { @ok_count += @take_oldest().count }
}

fn Backlog.take_oldest(edit self) -> Replies {
  oldest = @later.pop_front() else panic("no reply is waiting")
  @answers_size -= oldest.answer.size
  oldest
}

fn Backlog.release_reply(edit self) {
  if @last_notices.first()?.position == @released_count and @last_notices.pop_front() is some(due) {
    @bytes.extend(due.lines)
    @last_notices_size -= due.lines.size
  }

  if @ok_count > 0 {
    @ok_count -= 1
  } else {
    edit oldest = @later.first() else panic("no reply is waiting")
    @bytes.extend(oldest.answer)
    oldest.count -= 1
    if oldest.count == 0 { _ = @take_oldest() }
  }

  @bytes.extend("ok\n")
  @released_count += 1
}

fn Backlog.remove(edit self, count: Size) {
  @bytes.remove_range(0, count)
  while not @is_full() and @released_count < @deferred_count { @release_reply() }
}

// Writes as much as the connection takes without waiting.
pub fn Backlog.write_some(edit self, connection: listener.Connection) fails listener.EndReason {
  while not @is_empty() {
    :sent(count) = Net.write_some(connection.socket, @bytes) else fail :aborted
    if count == 0 { return }
    @remove(count)
  }
}

pub fn Backlog.write_all(edit self, edit connection: listener.Connection) {
  while not @is_empty() {
    connection.send(@bytes)
    connection.flush()
    connection.mark_idle()
    @remove(@bytes.size)
  }
}

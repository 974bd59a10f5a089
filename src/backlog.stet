// What has yet to be written to a caller. It may write a whole program before it reads anything, so
// waiting for it to read could leave each side waiting for the other.
import server/listener
import ./protocol { Reply }

const max_size = 64 << 10

// How much more is kept of the answers to `check`. The program behind them has to go on, so after
// that the oldest are cut down to their `ok`.
const max_answers_size = 1 << 20

// How much more is kept of what a caller is told as it unplugs. None of that may be cut, so after
// that an `unplug` waits for the caller to read.
const max_last_notices_size = 1 << 20

// `count` of this reply in a row, and then `ok_count` that are just an `ok`. So replies that repeat
// take no more memory.
type Run { reply: Reply, count: Int = 1, ok_count: Int = 0 }

// `bytes` is written first, then `older`, and then `newer`. Replies are held in those two only
// while the backlog is full, which is why nothing can overtake them.
pub type Backlog {
  bytes: List<u8> = [],
  // The answers that were among these have been cut.
  older: Deque<Run> = Deque(),
  newer: Deque<Run> = Deque(),

  // How much text of each kind the runs hold.
  answers_size: Size = 0,
  last_notices_size: Size = 0,
}

pub fn Backlog.new() -> Backlog { Backlog {} }

pub fn Backlog.is_empty(self) -> Bool { @bytes.is_empty() }

pub fn Backlog.is_full(self) -> Bool { @bytes.size >= max_size }

pub fn Backlog.add(edit self, lines: Str) {
  require not @is_full()

  @bytes.extend(lines)
}

// This waits for the caller to read, if there's no room for the reply.
pub fn Backlog.add_reply(edit self, edit connection: listener.Connection, take reply: Reply) {
  if not @has_room_for(reply) { @write_all(edit connection) }
  @push(reply)
}

fn Backlog.has_room_for(self, reply: Reply) -> Bool {
  match reply {
    :ok | :answer(_) => true
    :last_notices(_) => @last_notices_size <= max_last_notices_size
    :error(_) => not @is_full()
  }
}

fn Backlog.push(edit self, take reply: Reply) {
  require @has_room_for(reply)

  if not @is_full() { return reply.write_to(edit @bytes) }
  if edit @newer.last() is some(last) and last.absorb(reply) { return }

  @count_text(reply, 1)
  @newer.push_back(Run { reply })
  while @answers_size > max_answers_size { @cut_next_run() }
}

// Returns false if the reply needs a run of its own.
fn Run.absorb(edit self, reply: Reply) -> Bool {
  match reply {
    :ok => @ok_count += 1
    :answer(_) if @ok_count == 0 and reply == @reply => @count += 1
    else => return false
  }

  true
}

// `sign` is 1 when a run begins to hold this reply, and -1 when it stops.
fn Backlog.count_text(edit self, reply: Reply, sign: Int) {
  if reply is :answer(lines) { @answers_size += sign * lines.size }
  if reply is :last_notices(lines) { @last_notices_size += sign * lines.size }
}

// Moves the first run of `newer` to `older`, without its answer.
fn Backlog.cut_next_run(edit self) {
  run = @newer.pop_front() else panic("no answer is held")
  if run.reply is :last_notices(_) { return @older.push_back(run) }

  @count_text(run.reply, -1)
  count = run.count + run.ok_count
  if edit @older.last() is some(last) {
    last.ok_count += count
  } else {
    @older.push_back(Run { reply: :ok, count })
  }
}

// Moves the first reply that's held to the end of `bytes`.
fn Backlog.release_reply(edit self) {
  edit runs = if @older.is_empty() { @newer } else { @older }
  edit first = runs[0]
  first.reply.write_to(edit @bytes)
  first.count -= 1
  if first.count > 0 { return }

  finished = runs.pop_front() else panic("no reply is held")
  if finished.ok_count > 0 {
    runs.push_front(Run { reply: :ok, count: finished.ok_count })
  }

  @count_text(finished.reply, -1)
}

fn Backlog.remove(edit self, count: Size) {
  @bytes.remove_range(0, count)
  while not @is_full() and not (@older.is_empty() and @newer.is_empty()) { @release_reply() }
}

// Writes as much as the connection takes without waiting.
pub fn Backlog.write_some(edit self, connection: listener.Connection) fails listener.EndReason {
  while not @is_empty() {
    :sent(count) = Net.write_some(connection.socket, @bytes) else fail :aborted
    if count == 0 { return }
    @remove(count)
  }
}

pub fn Backlog.write_all(edit self, edit connection: listener.Connection) {
  while not @is_empty() {
    connection.send(@bytes)
    connection.flush()
    connection.mark_idle()
    @remove(@bytes.size)
  }
}

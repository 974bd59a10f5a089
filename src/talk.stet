// Handles one caller's connection. Each plugged-in caller's task also keeps its cable running, so a
// cable goes on while either end is blocked on a write, and an idle one costs nothing.
import net
import shared_state
import tasks
import server/listener
import ./backlog { Backlog }
import ./bench { Bench, News, Seat, SharedBench }
import ./cable { Cable }
import ./device { Setup }
import ./outbox { Notice }
import ./protocol { BadLine, Command, Operation, Reply, max_line_size }

const cable_changed = tasks.Notify.new()

// How often a caller is told that its `send` is waiting. This is also how a hang-up is noticed when
// it's behind unread input: the first write after it draws a reset, and the second fails.
const full_reminder_interval = 1s

// How soon a write is tried again, when a caller's connection has no room for it.
const write_retry_interval = 100ms

pub const options: listener.Options = listener.Options {
  // A machine may read as slowly as it likes. Its outbox is bounded, and its handshake holds the
  // sender.
  write_timeout: forever,
  shutdown_timeout: 4s,
  files_per_connection: 0,
  memory_per_connection: 1 << 20,
  limits: tasks.Limits { cpu: :per_slice(10s), memory: 20 << 20 },
}

// However a connection ends, its Plug is dropped, which frees the seat.
unique type Plug { seat: Seat } cleanup hang_up(seat)

fn hang_up(seat: Seat) { _ = unplug(seat) }

fn changes_of(seat: Seat) -> tasks.Notify { cable_changed.derive_from_text(seat.cable) }

// Makes a change at the present time, and lets the other end's task look at what came of it.
fn change<R: Owned>(seat: Seat, action: pure fn(edit Bench, MonotonicTime) -> R) -> R {
  shared_state.change(SharedBench, (bench, tx) => {
    tx.wake_all(changes_of(seat))
    action(edit bench, Clock.monotonic())
  })
}

fn plug_in(seat: Seat, setup: Setup) -> Plug? {
  if change(seat, (bench, now) => bench.plug(seat, setup, now)) { Plug { seat } } else { none }
}

fn unplug(seat: Seat) -> List<Notice> { change(seat, (bench, now) => bench.unplug(seat, now)) }

pub fn handle_connection(edit connection: listener.Connection) fails listener.EndReason {
  var backlog = Backlog()
  serve(edit connection, edit backlog) catch reason {
    backlog.write_all(edit connection)
    fail reason
  }
}

fn serve(edit connection: listener.Connection, edit backlog: Backlog) fails listener.EndReason {
  loop {
    connection.mark_idle()
    write_until_line(edit connection, edit backlog)
    command = read_command(edit connection) catch BadLine(problem) {
      backlog.add_reply(edit connection, problem.reply())

      // The caller may be speaking some other protocol.
      if problem is :unknown { fail listener.EndReason.closed }
      continue
    }

    if command is none { continue }
    some(:plug(seat, setup)) = command else {
      backlog.add_reply(edit connection, protocol.not_plugged_in)
      continue
    }

    plug = plug_in(seat, setup) else {
      backlog.add_reply(edit connection, protocol.end_is_taken)
      continue
    }

    backlog.add_reply(edit connection, :ok)
    last_notices = serve_until_unplugged(edit connection, edit backlog, plug)
    backlog.add_reply(edit connection, protocol.unplug_reply(last_notices))
  }
}

// Returns once a line can be read without waiting, or there's nothing left to write.
fn write_until_line(edit connection: listener.Connection, edit backlog: Backlog) {
  while not has_line(connection) {
    backlog.write_some(connection)
    if backlog.is_empty() { return }

    timeout = prepare_to_wait(edit connection, backlog, Clock.monotonic() + write_retry_interval)
    _ = connection.wait_for_more_input_or(cable_changed, timeout, () => false)
  }
}

// Returns the caller's last notices. Its seat is free by the time that this returns or fails.
fn serve_until_unplugged(
  edit connection: listener.Connection,
  edit backlog: Backlog,
  take plug: Plug,
) -> List<Notice> fails listener.EndReason {
  seat = copy plug.seat
  loop {
    news = pass_on_news(edit backlog, seat)
    if not wait_for_line(edit connection, edit backlog, seat, news) { continue }

    command = read_command(edit connection) catch BadLine(problem) {
      backlog.add_reply(edit connection, problem.reply())
      continue
    }

    match command else continue {
      :plug(_, _) => backlog.add_reply(edit connection, protocol.already_plugged_in)
      :unplug => break
      :operate(operation) => {
        if operation is :send(_) and not news.has_room() {
          wait_for_room(edit connection, edit backlog, seat)
        }

        reply = change(seat, (bench, now) => {
          bench.with_cable(seat, now, cable => operate(edit cable, seat, operation))
        })

        // Otherwise what had happened by then would seem to come after it.
        if operation is :begin | :check(_) { _ = pass_on_news(edit backlog, seat) }
        backlog.add_reply(edit connection, reply)
      }
    }
  }

  plug.cancel_cleanup()
  unplug(seat)
}

// While the backlog is full, notices stay in the caller's outbox, which limits them.
fn pass_on_news(edit backlog: Backlog, seat: Seat) -> News {
  takes_notices = not backlog.is_full()
  news = change(seat, (bench, now) => bench.collect_news(seat, now, takes_notices))
  if takes_notices { backlog.add(protocol.notice_lines(news.notices)) }
  news
}

fn is_stale(news: News, backlog: Backlog, seat: Seat) -> Bool {
  not backlog.is_full() and shared_state.read(SharedBench, bench => bench.has_moved_on(seat, news))
}

// Returns true if a line can be read without waiting, or false if the cable needs attention first.
fn wait_for_line(
  edit connection: listener.Connection,
  edit backlog: Backlog,
  seat: Seat,
  news: News,
) -> Bool {
  // The replies to lines that arrived together are written together.
  if backlog.is_full() or not has_line(connection) { backlog.write_some(connection) }

  timeout = prepare_to_wait(edit connection, backlog, news.next_run)
  _ = connection.wait_for_more_input_or(
    changes_of(seat),
    timeout,
    () => is_stale(news, backlog, seat),
  )
  has_line(connection)
}

fn has_line(connection: listener.Connection) -> Bool {
  connection.buffered().has('\n') or connection.buffered_size() > max_line_size + "\r".size
}

// No more lines are read meanwhile, so TCP holds back a caller that's far ahead.
fn wait_for_room(edit connection: listener.Connection, edit backlog: Backlog, seat: Seat) {
  var next_reminder = Clock.monotonic() + full_reminder_interval
  loop {
    news = pass_on_news(edit backlog, seat)
    if news.has_room() { return }
    if Clock.monotonic() >= next_reminder {
      if not backlog.is_full() { backlog.add(protocol.full_line(news.unsent_count)) }
      next_reminder = Clock.monotonic() + full_reminder_interval
    }

    backlog.write_some(connection)
    timeout = prepare_to_wait(edit connection, backlog, min(news.next_run, next_reminder))
    event = connection.wait_for(changes_of(seat), timeout, () => is_stale(news, backlog, seat))
    if event is :peer_closed { fail listener.EndReason.closed }
  }
}

// Returns how long the wait may last.
fn prepare_to_wait(
  edit connection: listener.Connection,
  backlog: Backlog,
  until: MonotonicTime,
) -> Duration {
  connection.mark_idle()
  if listener.is_draining() { fail listener.EndReason.draining }

  timeout = max(until - Clock.monotonic(), 1ms)
  if backlog.is_empty() { timeout } else { min(timeout, write_retry_interval) }
}

fn operate(edit cable: Cable, seat: Seat, operation: Operation) -> Reply {
  // A command that's answered by an error changes nothing.
  claim result is :ok or identical(cable, old cable)

  match operation {
    :send(bytes) => cable.send(seat.end, bytes) catch e {
      return protocol.unsendable_reply(cable.plugged(seat.end).setup, e)
    }
    :wire(wiring) => cable.rewire(wiring)
    :set_control(control, is_raised) => cable.set_control(seat.end, control, is_raised)
    :set_paused(is_paused) => cable.set_paused(seat.end, is_paused)
    :begin => if not cable.begin(seat.end) { return protocol.still_sending }
    :check(end) => return protocol.check_reply(end, cable.check(end))
  }

  :ok
}

// Returns none if only blank lines have arrived. They're skipped together, since no reply to them
// would show that their caller has gone.
fn read_command(edit connection: listener.Connection) -> Command? {
  loop {
    line = connection.read_line(max_line_size)
    if not line.trim().is_empty() { return protocol.parse_command(line) }
    if not has_line(connection) { return none }
  }
}

pub fn send_goodbye(socket: net.Conn, reason: listener.EndReason) {
  if protocol.goodbye_line(reason) is some(line) { _ = Net.write(socket, line) }
}

// Handles one caller's connection. Each plugged-in caller's task also keeps its cable running, so a
// cable goes on while either end is blocked on a write, and an idle one costs nothing.
import net
import shared_state
import tasks
import server/listener
import ./bench { Seat, SharedBench }
import ./cable { Cable }
import ./device { Setup }
import ./outbox { Notice }
import ./protocol { Command, Operation, max_line_size }
import ./ticks { Ticks }

// How often a busy cable is run. A character is passed on at most about this late.
const run_interval = 10ms

// A caller's commands aren't read while it has this many bytes waiting to be sent.
const max_unsent = 256 << 10

const cable_changed = tasks.Notify.new()

pub const options: listener.Options = listener.Options {
  shutdown_timeout: 4s,
  files_per_connection: 0,
  memory_per_connection: 1 << 20,
  limits: tasks.Limits { cpu: :per_slice(10s), memory: 16 << 20 },
}

// However a connection ends, its Plug is dropped, which frees the seat.
unique type Plug { seat: Seat } cleanup hang_up(seat)

fn hang_up(seat: Seat) { _ = unplug(seat) }

fn changes_of(seat: Seat) -> tasks.Notify { cable_changed.derive_from_text(seat.cable) }

fn plug_in(seat: Seat, setup: Setup) -> Plug? {
  is_seated = shared_state.change(SharedBench, (bench, tx) => {
    tx.wake_all(changes_of(seat))
    bench.plug(seat, setup, Clock.monotonic())
  })

  if is_seated { Plug { seat } } else { none }
}

fn unplug(seat: Seat) -> List<Notice> {
  shared_state.change(SharedBench, (bench, tx) => {
    tx.wake_all(changes_of(seat))
    bench.unplug(seat, Clock.monotonic())
  })
}

fn change_cable<R: Owned>(seat: Seat, action: pure fn(edit Cable) -> R) -> R {
  shared_state.change(SharedBench, (bench, tx) => {
    tx.wake_all(changes_of(seat))
    bench.with_cable(seat, Clock.monotonic(), action)
  })
}

pub fn handle_connection(edit connection: listener.Connection) fails listener.EndReason {
  loop {
    connection.mark_idle()
    command = read_command(edit connection) else continue
    :plug(seat, setup) = command else {
      connection.send("error plug in first\n")
      continue
    }

    plug = plug_in(seat, setup) else {
      connection.send("error that end is taken\n")
      continue
    }

    connection.send("ok\n")
    serve_until_unplugged(edit connection, seat)
    plug.cancel_cleanup()
    connection.send("{protocol.notice_lines(unplug(seat))}ok\n")
  }
}

fn serve_until_unplugged(edit connection: listener.Connection, seat: Seat) {
  loop {
    news = change_cable(seat, cable => News.collect(edit cable, seat))
    connection.send(protocol.notice_lines(news.notices))
    if not wait_for_line(edit connection, seat, news) { continue }

    match read_command(edit connection) else continue {
      :plug(_, _) => connection.send("error unplug first\n")
      :unplug => return
      :operate(operation) => {
        reply = change_cable(seat, cable => operate(edit cable, seat, operation))
        connection.send("{reply}\n")
      }
    }
  }
}

// What a caller has to be told, and what its task should wait for next.
data News { notices: List<Notice>, next_event: Ticks, quiet_time: Duration, can_queue: Bool }

fn News.collect(edit cable: Cable, seat: Seat) -> News {
  notices = cable.take_notices(seat.end)
  next_event = cable.next_event()
  News {
    notices,
    next_event,
    quiet_time: ticks.to_duration(next_event - cable.now),
    can_queue: cable.plugged(seat.end).unsent_count() < max_unsent,
  }
}

fn News.is_stale(self, seat: Seat) -> Bool {
  shared_state.read(SharedBench, bench => {
    cable = bench.cable(seat)
    cable.next_event() < @next_event or not cable.plugged(seat.end).outbox.is_empty()
  })
}

// Returns true if a line can be read without waiting, or false if the cable needs attention first.
fn wait_for_line(edit connection: listener.Connection, seat: Seat, news: News) -> Bool {
  connection.mark_idle()
  if listener.is_draining() { fail listener.EndReason.draining }

  timeout = max(news.quiet_time, run_interval)
  if not news.can_queue {
    // A shutdown doesn't end this wait, so it's kept short.
    connection.flush()
    event = connection.wait_for(changes_of(seat), min(timeout, 1s), () => news.is_stale(seat))
    if event is :peer_closed { fail listener.EndReason.closed }
    return false
  }

  _ = connection.wait_for_more_input_or(changes_of(seat), timeout, () => news.is_stale(seat))
  connection.buffered().has('\n') or connection.buffered_size() > max_line_size + "\r".size
}

// Returns the reply.
fn operate(edit cable: Cable, seat: Seat, operation: Operation) -> Text {
  match operation {
    :send(bytes) => cable.send(seat.end, bytes) catch e {
      return "error {protocol.refusal_text(cable.plugged(seat.end).setup, e)}"
    }
    :wire(wiring) => cable.rewire(wiring)
    :set_control(control, is_raised) => cable.set_control(seat.end, control, is_raised)
    :set_paused(is_paused) => cable.set_paused(seat.end, is_paused)
  }

  "ok"
}

// Returns none after it has answered a command whose arguments are wrong. A line that isn't a
// command closes the connection, since the caller may be speaking some other protocol.
fn read_command(edit connection: listener.Connection) -> Command? fails listener.EndReason {
  line = connection.read_line(max_line_size)
  if line.trim().is_empty() { return none }
  protocol.parse_command(line) catch problem {
    match problem {
      :invalid(reason) => connection.send("error {reason}\n")
      :unknown => {
        connection.send("error unknown command\n")
        connection.flush()
        connection.mark_idle()
        fail :closed
      }
    }

    none
  }
}

pub fn send_goodbye(socket: net.Conn, reason: listener.EndReason) {
  match reason {
    :full => _ = Net.write(socket, "bye the relay is full\n")
    :draining => _ = Net.write(socket, "bye the relay is shutting down\n")
    :idle => _ = Net.write(socket, "bye you were silent for too long\n")
    :too_long => _ = Net.write(socket, "bye a line may have {max_line_size} bytes at most\n")
    :stopped(_) | :closed | :aborted => {}
  }
}

// Handles one caller's connection.
import net
import shared_state
import tasks
import server/listener
import ./bench { Seat, SharedBench }
import ./protocol { Command, max_line_size }

pub const options: listener.Options = listener.Options {
  shutdown_timeout: 4s,
  files_per_connection: 0,
  limits: tasks.Limits { cpu: :per_slice(10s), memory: 16 << 20 },
}

// However a connection ends, its Plug is dropped, which frees the seat.
unique type Plug { seat: Seat } cleanup pull_plug(seat)

fn pull_plug(seat: Seat) {
  shared_state.change(SharedBench, (bench, _) => bench.unplug(seat))
}

pub fn handle_connection(edit connection: listener.Connection) fails listener.EndReason {
  loop {
    connection.mark_idle()
    command = read_command(edit connection) else continue
    :plug(seat) = command else {
      connection.send("error plug in first\n")
      continue
    }

    if not shared_state.change(SharedBench, (bench, _) => bench.plug(seat)) {
      connection.send("error that end is taken\n")
      continue
    }

    plug = Plug { seat }
    connection.send("ok\n")
    serve_until_unplugged(edit connection, plug)
    connection.send("ok\n")
  }
}

fn serve_until_unplugged(edit connection: listener.Connection, take _plug: Plug) {
  loop {
    connection.mark_idle()
    match read_command(edit connection) else continue {
      :plug(_) => connection.send("error unplug first\n")
      :unplug => return
    }
  }
}

// Returns none after it has answered a command whose arguments are wrong. A line that isn't a
// command closes the connection, since the caller may be speaking some other protocol.
fn read_command(edit connection: listener.Connection) -> Command? fails listener.EndReason {
  line = connection.read_line(max_line_size)
  if line.trim().is_empty() { return none }
  protocol.parse_command(line) catch problem {
    match problem {
      :invalid(reason) => connection.send("error {reason}\n")
      :unknown => {
        connection.send("error unknown command\n")
        connection.flush()
        connection.mark_idle()
        fail :closed
      }
    }

    none
  }
}

pub fn send_goodbye(socket: net.Conn, reason: listener.EndReason) {
  match reason {
    :full => _ = Net.write(socket, "bye the relay is full\n")
    :draining => _ = Net.write(socket, "bye the relay is shutting down\n")
    :idle => _ = Net.write(socket, "bye you were silent for too long\n")
    :too_long => _ = Net.write(socket, "bye a line may have {max_line_size} bytes at most\n")
    :stopped(_) | :closed | :aborted => {}
  }
}

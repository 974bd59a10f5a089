// Checks the built relay for what a simulation can't show: real sockets, time and load.
import exec
import net
import settings
import tasks
import unix

const characters_per_second = 11_520  // at 115200 8N1

fn main() {
  program = Env.get("PROGRAM") else panic("PROGRAM isn't set")
  port = settings.port("PORT") else panic("PORT isn't set")
  command = exec.any_program(program, ["--listen", "127.0.0.1:{port}"])
  :started(server) = exec.start(command, exec.Start { output: :pipe, error: :inherit })
    else panic("the relay didn't start")
  if Exec.stream(server, :output)?.next() is none { panic("the relay didn't start") }

  // Their sends wait for room for anything from milliseconds to a quarter of an hour.
  _ = tasks.map([50, 300, 9600, 115_200], baud => {
    _ = tasks.map([40, 1000, 4091], size => hang_up(port, baud, size))
  })

  hang_up_after_blank_lines(port)
  _ = tasks.all(() => go_on_without_reading(port), () => replug_past_the_limit(port))

  // This is more than the relay queues, in the longest lines and at the highest speed.
  size = 280_000
  ideal = size * 1s / characters_per_second
  (took, _) = tasks.all(
    () => transfer(port, "long", "flow=rts-cts buffer=65536", size),
    // This one fills the largest buffer to its highest stop, and then keeps stopping and going.
    () => transfer(
      port,
      "high",
      "flow=xon-xoff buffer=65536 stop=65533 go=65532 pace=5000",
      125_000,
    ),
  )
  if not (ideal - 1ms <= took <= ideal * 3 / 2) { panic("{size} characters took {took}") }

  // This is more than one core can keep up with, which may slow the cables but not change a byte.
  _ = tasks.map_index(
    100,
    n => transfer(port, "busy-{n}", "flow=xon-xoff buffer=16 pace=9000", 10_000),
  )

  // On Windows, :term is a kill.
  stopped = exec.stop(server, :term, 10s)
  if stopped is not :exited(0) and Process.system() is not :windows {
    panic("the relay didn't stop cleanly")
  }
}

// Sends a text over a new cable, checks that it arrives whole, and returns how long that took.
fn transfer(port: net.Port, cable: Str, options: Str, size: Size) -> Duration {
  machine = plug(port, "{cable} machine 115200 8N1 {options}")
  sender = plug(port, "{cable} sender 115200 8N1 {options}")
  text = List.filled_by(size, n => u8('A' + (n + n / 100) % 26))

  start = Clock.monotonic()
  for chunk in text.chunks(4096 - "send ".size) { sender.add(concat(["send ", chunk, "\n"])) }
  if receive(machine, size) != text { panic("the text changed on cable {cable}") }
  took = Clock.monotonic() - start

  machine.add("check sender\n")
  if not listen(
    machine,
    30s,
    heard => heard.contains("transfer sender intact {size} {size}\nok\n"),
  ) {
    panic("the transfer on cable {cable} wasn't called intact")
  }

  took
}

// Writes a million characters, or as many as TCP takes, reads for two seconds and hangs up. TCP
// holds the close back behind what the relay hasn't read, which a simulated connection doesn't.
fn hang_up(port: net.Port, baud: Int, line_size: Size) {
  cable = "left-{baud}-{line_size}"
  machine = plug(port, "{cable} machine {baud} 8N1")
  sender = plug(port, "{cable} sender {baud} 8N1")
  for _ in 0..1_000_000 / line_size {
    sender.add("send {"X".repeat(line_size)}\n")
    if is_held_back(sender) { break }
  }

  _ = listen(sender, 2s, _ => false)
  leave(sender, machine, cable)
  _ = plug(port, "{cable} sender {baud} 8N1")
}

// These get no reply, so the close is only seen once they've all been read. The time to write them
// counts, since another caller's system may hold this many and let it close at once.
fn hang_up_after_blank_lines(port: net.Port) {
  machine = plug(port, "blank machine 300 8N1")
  sender = plug(port, "blank sender 300 8N1")
  _ = listen(sender, 200ms, _ => false)

  start = Clock.monotonic()
  sender.add("\n".repeat(4_000_000))
  leave(sender, machine, "blank")
  if Clock.monotonic() - start > 3s { panic("blank lines hid a hang-up") }
}

// The answers to this many checks are more than a real connection holds.
const check_count = 200_000

fn go_on_without_reading(port: net.Port) {
  machine = plug(port, "behind machine 9600 8N1")
  sender = plug(port, "behind sender 9600 8N1")
  sender.add("check sender\n".repeat(check_count))
  sender.add("unplug\nplug behind sender 9600 8N1\nsend AB\n")
  if not listen(machine, 30s, heard => heard.ends_with("B\n")) { panic("an unplug held up a send") }

  _ = tasks.sleep(100ms)
  sender.add("send {"X".repeat(2000)}\n")
  _ = receive(machine, 1)
  var rest = read_oks(sender, check_count + 4)
  while not rest.contains("sent 2002\n") {
    rest.extend(sender.next() else panic("the relay hung up"))
  }

  if rest.contains("sent 2\n") { panic("an old sent came after the last ok") }
}

// This keeps as much as it can in the relay: answers that all differ, and the shortest last
// notices.
fn replug_past_the_limit(port: net.Port) {
  caller = plug(port, "replug sender 9600 8N1")
  lines = "check sender\nresume\n".repeat(check_count)
    + "check sender\nunplug\nplug replug sender 9600 8N1\n".repeat(70_000)
  _ = tasks.all(
    () => Net.write(caller, lines),
    () => {
      _ = tasks.sleep(5s)
      _ = read_oks(caller, lines.count("\n"))
    },
  )
}

// Reads this many `ok` lines and no error, and returns what had arrived behind the last of them.
fn read_oks(caller: net.Conn, count: Int) -> List<u8> {
  var input = List<u8>(), left = count
  while left > 0 {
    input.extend(caller.next() else panic("the relay hung up"))
    var start = 0
    while left > 0 and input[start..].find('\n') is some(size) {
      line = input[start..start + size]
      if line.starts_with("error ") { panic("{line.utf8_lossy()}") }
      if line == "ok" { left -= 1 }
      start += size + 1
    }

    input.remove_range(0, start)
  }

  input
}

fn leave(sender: net.Conn, machine: net.Conn, cable: Str) {
  Net.close(sender)
  if not listen(machine, 3s, heard => heard.contains("peer gone\n")) {
    panic("the sender on cable {cable} kept its end after it had left")
  }
}

// A write that blocked would have to be cut short, and a close after that is a reset.
fn is_held_back(caller: net.Conn) -> Bool {
  if Net.unacked_bytes(caller) < 32 << 10 { return false }
  _ = tasks.sleep(300ms)
  Net.unacked_bytes(caller) >= 32 << 10
}

// Reads until `is_done` accepts what has arrived. Returns false if the time runs out first.
fn listen(caller: net.Conn, time: Duration, is_done: fn([u8]) -> Bool) -> Bool {
  var heard = List<u8>()
  tasks.limit_waits(time, () => {
    while Net.read(caller, edit heard, 64 << 10) is :ok(_) {
      if is_done(heard) { return true }
    }

    false
  })
}

fn plug(port: net.Port, arguments: Str) -> net.Conn {
  caller = net.connect("127.0.0.1", port)
  caller.add("plug {arguments}\n".bytes)
  if not (caller.next() else []).starts_with("ok\n") { panic("couldn't plug in {arguments}") }
  caller
}

fn receive(caller: net.Conn, size: Size) -> List<u8> {
  var received = List<u8>(), input = List<u8>()
  while received.size < size {
    input.extend(caller.next() else panic("the relay hung up"))
    while input.find('\n') is some(end) {
      line = input[..end]
      if line.starts_with("fault ") or line.starts_with("damage ") { panic("{line.utf8_lossy()}") }
      if line.strip_prefix("data ") is some(bytes) { received.extend(bytes) }
      input.remove_range(0, end + 1)
    }
  }

  received
}

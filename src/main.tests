// A scene runs the real main on a simulated network and clock. Each subject has a file of them in
// scenes/, and these are the helpers that those files share.
import net
import tasks
import server/scenarios { write_bytes, write_bytes_until }
import ./escapes
import ./wiring { End }

pub fn with_server(scenario: fn()) {
  scenarios.run(main, settings: ["--listen", "127.0.0.1:8090"], scenario)
}

// ---- Callers that read all that they're told

// Sends text on the named connection, which stays open, and returns what arrives before a pause.
pub fn send(connection: Str, text: Str) -> Text {
  write_bytes(connection, text, 200ms).bytes().utf8_lossy()
}

// Returns all that arrives on the named connection in this time.
pub fn listen(connection: Str, time: Duration) -> Text {
  write_bytes_until(connection, [], time, _ => false).bytes().utf8_lossy()
}

// Plugs two callers into a cable. Their connections are named for their ends.
pub fn plug_both(sender: Str, machine: Str) {
  expect send("machine", "plug lathe machine {machine}\n").starts_with("ok\n")
  expect send("sender", "plug lathe sender {sender}\n").starts_with("ok\n")
  _ = send("machine", "")
}

// The other end pauses, and this one sends so many X's.
pub fn send_to_paused(from: End, count: Size) {
  _ = send(from.other().name, "pause\n")
  _ = send(from.name, "send {"X".repeat(count)}\n")
}

// ---- Callers that read only when a test says so

// Plugs in a machine, and a sender whose connection is read only when a test says so.
pub fn plug_unread_sender(settings: Str) -> net.Conn {
  expect send("machine", "plug lathe machine {settings}\n").starts_with("ok\n")
  sender = net.connect("127.0.0.1", 8090)
  sender.add("plug lathe sender {settings}\n")
  expect send("machine", "").starts_with("peer ")
  sender
}

// Reads as far as the next line that starts this way, and returns it. This adds no time of its own.
pub fn next_line(caller: net.Conn, start: Str) -> Text {
  tasks.limit_waits(5s, () => {
    loop {
      var line = List<u8>()
      while not line.ends_with("\n") { expect Net.read(caller, edit line, 1) is :ok(_) }
      if line.starts_with(start) { return line.trim().utf8_lossy() }
    }
  })
}

pub fn read_for(caller: net.Conn, time: Duration) -> Text {
  var heard = List<u8>()
  tasks.limit_waits(time, () => {
    while Net.read(caller, edit heard, 64 << 10) is :ok(_) {}
  })

  heard.utf8_lossy()
}

// The answers to this many checks are more than a scene's connection and the backlog hold.
pub const behind_count = 6000

pub fn fall_behind(sender: net.Conn) {
  sender.add("check sender\n".repeat(behind_count))
  _ = tasks.sleep(100ms)  // The relay takes a little while to answer them.
}

// ---- What callers write

// The handshakes that work on a new cable, as a caller writes them.
pub table Flow | label: Str {
  rts_cts      | "rts-cts"
  dtr_dsr      | "dtr-dsr"
  xon_xoff     | "xon-xoff"
}

pub const long_line: Text = "send {"X".repeat(1000)}\n"

pub type LineSize = Int where 1 <= it <= 4091

// ---- What callers are told

pub const plugged_alone: Text = "ok\nwiring null-modem\n"

// Leaves out the lines whose first word is one of these.
pub fn lines_without(lines: Str, kinds: [Str]) -> List<Text> {
  lines.lines()
    .filter(line => not kinds.any(kind => line.starts_with("{kind} ")))
    .map(line => copy line)
}

pub fn data_in(lines: Str) -> List<u8> {
  texts = lines.lines().filter_map(line => line.strip_prefix("data "))
  escapes.unescape(texts.join("")) else panic("a bad escape")
}

pub fn replies_in(lines: Str) -> List<Text> {
  lines.lines().filter_map(line => {
    if line == "ok" {
      some("ok")
    } else if line.starts_with("error ") {
      some("error")
    } else {
      none
    }
  })
}

pub fn damage_lines(lines: Str) -> List<Text> {
  lines.lines().filter(line => line.starts_with("damage ")).map(line => "{line}\n")
}

pub fn the_damage_line(lines: Str) -> Text {
  [line] = damage_lines(lines) else panic("not one damage line")
  line
}

// `heard` is what this end has just been told. Returns the one `damage` line that both ends got.
pub fn told_to_both(end: End, heard: Str, place: Str) -> Text {
  line = the_damage_line(heard)
  expect line.starts_with("damage {place} ")
  expect damage_lines(send(end.other().name, "")) == [line]
  line
}

// Both ends get the same answer, and neither hears of the other's.
pub fn expect_check(end: Str, verdict: Str, damage: Str = "") {
  for asker in End.all {
    expect send(asker.name, "check {end}\n") == "transfer {end} {verdict}\n{damage}ok\n"
  }
}

// Returns the `stall` lines that both ends get in this time. They may be told nothing else, apart
// from the held end's pins and the kinds of line that are listed.
pub fn stalls_within(held: End, time: Duration, apart_from: [Str] = []) -> List<Text> {
  stalls = lines_without(listen(held.name, time), apart_from + ["pin"])
  expect stalls.all(line => line.starts_with("stall "))
  expect lines_without(send(held.other().name, ""), apart_from) == stalls
  stalls
}

// Waits for the first report of a hold that has just begun.
pub fn the_stall_line(held: End, apart_from: [Str] = []) -> Text {
  [line] = stalls_within(held, 3s, apart_from) else panic("not one stall")
  line
}

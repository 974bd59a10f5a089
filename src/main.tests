// A scene runs the real main on a simulated network and clock. Each subject has a file of them in
// scenes/, and these are the helpers that those files share.
import net
import tasks
import server/scenarios { checkpoint, close, send_sigterm, wait, write_bytes, write_bytes_until }
import ./escapes
import ./wiring { End }

with scenarios

pub fn with_server(scenario: fn()) {
  scenarios.run(main, settings: ["--listen", "127.0.0.1:8090"], scenario)
}

// ---- Callers that read all that they're told

// Sends text on the named connection, which stays open, and returns what arrives before a pause.
pub fn send(connection: Str, text: Str) -> Text {
  write_bytes(connection, text, 200ms).bytes().utf8_lossy()
}

// Returns all that arrives on the named connection in this time.
pub fn listen(connection: Str, time: Duration) -> Text {
  write_bytes_until(connection, [], time, _ => false).bytes().utf8_lossy()
}

// Plugs two callers into a cable. Their connections are named for their ends.
pub fn plug_both(sender: Str, machine: Str) {
  expect send("machine", "plug lathe machine {machine}\n").starts_with("ok\n")
  expect send("sender", "plug lathe sender {sender}\n").starts_with("ok\n")
  _ = send("machine", "")
}

// Leaves the sender with a queue that a three-wire cable holds up.
pub fn plug_both_stalled() {
  plug_both("115200 8N1 flow=rts-cts", "115200 8N1 flow=rts-cts")
  _ = send("sender", "wire three-wire\n")
  _ = send("machine", "")
}

// The other end pauses, and this one sends so many X's.
pub fn send_to_paused(from: End, count: Size) {
  _ = send(from.other().name, "pause\n")
  _ = send(from.name, "send {"X".repeat(count)}\n")
}

// ---- Callers that read only when a test says so

// Plugs in a machine, and a sender whose connection is read only when a test says so.
pub fn plug_unread_sender(settings: Str) -> net.Conn {
  expect send("machine", "plug lathe machine {settings}\n").starts_with("ok\n")
  sender = net.connect("127.0.0.1", 8090)
  sender.add("plug lathe sender {settings}\n")
  expect send("machine", "").starts_with("peer ")
  sender
}

// Reads as far as the next line that starts this way, and returns it. This adds no time of its own.
pub fn next_line(caller: net.Conn, start: Str) -> Text {
  tasks.limit_waits(5s, () => {
    loop {
      var line = List<u8>()
      while not line.ends_with("\n") { expect Net.read(caller, edit line, 1) is :ok(_) }
      if line.starts_with(start) { return line.trim().utf8_lossy() }
    }
  })
}

pub fn read_for(caller: net.Conn, time: Duration) -> Text {
  var heard = List<u8>()
  tasks.limit_waits(time, () => {
    while Net.read(caller, edit heard, 64 << 10) is :ok(_) {}
  })

  heard.utf8_lossy()
}

// The answers to this many checks are more than a scene's connection and the backlog hold.
pub const behind_count = 6000

pub fn fall_behind(sender: net.Conn) {
  sender.add("check sender\n".repeat(behind_count))
  _ = tasks.sleep(100ms)  // The relay takes a little while to answer them.
}

// ---- What callers write

// The handshakes that work on a new cable, as a caller writes them.
pub table Flow | label: Str {
  rts_cts      | "rts-cts"
  dtr_dsr      | "dtr-dsr"
  xon_xoff     | "xon-xoff"
}

pub const long_line: Text = "send {"X".repeat(1000)}\n"

pub type LineSize = Int where 1 <= it <= 4091

// ---- What callers are told

pub const plugged_alone: Text = "ok\nwiring null-modem\n"

// Leaves out the lines whose first word is one of these.
pub fn lines_without(lines: Str, kinds: [Str]) -> List<Text> {
  lines.lines()
    .filter(line => not kinds.any(kind => line.starts_with("{kind} ")))
    .map(line => copy line)
}

pub fn data_in(lines: Str) -> List<u8> {
  texts = lines.lines().filter_map(line => line.strip_prefix("data "))
  escapes.unescape(texts.join("")) else panic("a bad escape")
}

pub fn replies_in(lines: Str) -> List<Text> {
  lines.lines().filter_map(line => {
    if line == "ok" {
      some("ok")
    } else if line.starts_with("error ") {
      some("error")
    } else {
      none
    }
  })
}

pub fn damage_lines(lines: Str) -> List<Text> {
  lines.lines().filter(line => line.starts_with("damage ")).map(line => "{line}\n")
}

pub fn the_damage_line(lines: Str) -> Text {
  [line] = damage_lines(lines) else panic("not one damage line")
  line
}

// `heard` is what this end has just been told. Returns the one `damage` line that both ends got.
pub fn told_to_both(end: End, heard: Str, place: Str) -> Text {
  line = the_damage_line(heard)
  expect line.starts_with("damage {place} ")
  expect damage_lines(send(end.other().name, "")) == [line]
  line
}

// Both ends get the same answer, and neither hears of the other's.
pub fn expect_check(end: Str, verdict: Str, damage: Str = "") {
  for asker in End.all {
    expect send(asker.name, "check {end}\n") == "transfer {end} {verdict}\n{damage}ok\n"
  }
}

// Returns the `stall` lines that both ends get in this time. They may be told nothing else, apart
// from the held end's pins and the kinds of line that are listed.
pub fn stalls_within(held: End, time: Duration, apart_from: [Str] = []) -> List<Text> {
  stalls = lines_without(listen(held.name, time), apart_from + ["pin"])
  expect stalls.all(line => line.starts_with("stall "))
  expect lines_without(send(held.other().name, ""), apart_from) == stalls
  stalls
}

// Waits for the first report of a hold that has just begun.
pub fn the_stall_line(held: End, apart_from: [Str] = []) -> Text {
  [line] = stalls_within(held, 3s, apart_from) else panic("not one stall")
  line
}

// ---- Scenes

test "an end has one caller, until that caller unplugs or hangs up" {
  with_server(() => {
    expect send("ann", "plug lathe sender 9600 8N1\n") == plugged_alone
    expect send("bob", "plug lathe sender 9600 8N1\n") == "error that end is taken\n"
    expect send("ann", "plug mill sender 9600 8N1\nunplug\n") == "error unplug first\nok\n"
    expect send("bob", "plug lathe sender 9600 8N1\n") == plugged_alone
    close("bob")
    wait(10ms)
    expect send("ann", "plug lathe sender 9600 8N1\n") == plugged_alone
  })
}

test "of callers who ask for an end at once, one gets it" {
  with_server(() => {
    replies = simulate(
      only: [],
      () => tasks.map_index(3, i => send("caller-{i}", "plug lathe machine 9600 8N1\n")),
    )
    expect replies.sorted()
      == ["error that end is taken\n", "error that end is taken\n", plugged_alone]
  })
}

test "before plugging in, a mistake is answered, and a line that's no command closes the connection" {
  with_server(() => {
    expect send("ann", "\nunplug\n") == "error plug in first\n"
    expect send("ann", "plug lathe middle 9600 8N1\n") == "error an end is sender or machine\n"

    reply = write_bytes("ann", "G0 X1\nunplug\n", 1s)
    expect reply.bytes() == "error unknown command\n"
    expect reply.is_closed()
    expect send("bob", "x".repeat(5000)) == "bye a line may have 4096 bytes at most\n"
  })
}

test "a shutdown doesn't wait for callers" {
  with_server(() => {
    _ = send("ann", "plug lathe sender 9600 8N1\n")
    since = checkpoint()
    send_sigterm()
    expect since.exit_codes() == [0]
    expect checkpoint().at - since.at < 1000
    expect send("ann", "") == "bye the relay is shutting down\n"
  })
}

test "characters arrive at the pace of their bits, even while a command is half typed" {
  with_server(() => {
    plug_both("110 7E2", "110 7E2")  // This is ten characters a second.
    expect send("machine", "unpl") == ""

    since = checkpoint()
    expect send("sender", `send N10 G1 X5 F200 \r\n` + "\n") == "ok\n"
    var received = List<u8>()
    while received.size < 17 {
      arrived = data_in(write_bytes_until("machine", [], 1s, _ => true).bytes().utf8_lossy())
      expect not arrived.is_empty()
      received.extend(arrived)
      elapsed_ms = checkpoint().at - since.at

      // A character is sampled 14 ms before it ends, and the scene is slow to report it.
      expect 100 * received.size - 15 <= elapsed_ms <= 100 * received.size + 200
    }

    expect received == "N10 G1 X5 F200 \r\n"
    expect send("sender", "") == "sent 17\n"
  })
}

test "both ends can send at once, and another cable hears nothing" {
  with_server(() => {
    plug_both("9600 8N1", "9600 8N1")
    _ = send("other", "plug mill machine 9600 8N1\n")
    replies = simulate(
      only: [],
      () => tasks.map(["sender", "machine"], end => send(end, "send from\nsend  {end}\n")),
    )
    expect data_in(replies[0]) == "from machine"
    expect data_in(replies[1]) == "from sender"
    expect send("other", "") == ""
  })
}

test "a send that can't be carried as it is, is refused" {
  with_server(() => {
    plug_both("9600 7E1", "9600 7E1 flow=xon-xoff")
    expect send("sender", "send (Ø5)\n")
      == `error nothing was sent: \xc3 at byte 2 doesn't fit in 7 bits` + "\n"
    expect send("machine", `send \x13` + "\n")
      == `error nothing was sent: \x13 at byte 1 would be taken for XON or XOFF` + "\n"
    expect send("sender", `send C:\temp` + "\n").starts_with("error the escapes are")
    expect send("machine", "") == ""
    expect send("sender", "x".repeat(5000)) == "bye a line may have 4096 bytes at most\n"
  })
}

test "a caller may stay silent for as long as it's plugged in" {
  with_server(() => {
    plug_both("9600 8N1", "9600 8N1")
    wait(24h)
    _ = send("sender", "send %\n")
    expect send("machine", "") == "data %\n"
  })
}

test "each caller is told of the other, and of the pins that it drives" {
  with_server(() => {
    expect send("machine", "plug lathe machine 4800 7E2 pace=30 buffer=64\n") == plugged_alone
    all_on = "pin cts on\npin dsr on\npin dcd on\n"
    expect send("sender", "plug lathe sender 9600 8N1\n")
      == "{plugged_alone}peer 4800 7E2 flow=none buffer=64 pace=30\n{all_on}"
    expect send("machine", "drop rts\nraise rts\ndrop dtr\n")
      == "peer 9600 8N1 flow=none buffer=256\n{all_on}ok\nok\nok\n"
    expect send("sender", "") == "pin cts off\npin cts on\npin dsr off\npin dcd off\n"
    close("machine")
    expect send("sender", "") == "peer gone\npin cts off\n"
  })
}

test "either caller can rewire the cable" {
  with_server(() => {
    plug_both("9600 8N1", "9600 8N1")
    diagram = "machine.dtr-sender.cts sender.txd-sender.rxd"
    expect send("machine", "wire {diagram}\n")
      == "ok\nwiring {diagram}\npin cts off\npin dsr off\npin dcd off\n"
    expect send("sender", "") == "wiring {diagram}\npin dsr off\npin dcd off\n"
    expect send("machine", "drop rts\ndrop dtr\n") == "ok\nok\n"
    expect send("sender", "") == "pin cts off\n"
    expect data_in(send("sender", "send echo\n")) == "echo"
    expect send("machine", "").lines() == [
      `damage sender 1 1 The sender sent "e", but it never reached the machine: sender.txd isn't wired to machine.rxd.`,
      `damage machine 1 1 The sender received "e", which isn't in what the machine sent. It came from sender.txd, which was wired to sender.rxd.`,
    ]

    expect send("sender", "wire sender.txd\n") == "error sender.txd has only one pin\n"
    expect send("sender", "raise cts\n") == "error you can raise or drop rts or dtr\n"
  })
}

test "a paused machine keeps what fits in its buffer, and gets it on resuming" {
  with_server(() => {
    plug_both("9600 8N1", "9600 8N1 buffer=16")
    expect send("machine", "pause\n") == "ok\n"
    _ = send("sender", "send abcdefghijklmnopqrstuvwxyz\n")
    expect data_in(send("machine", "")) == ""
    expect data_in(send("machine", "resume\n")) == "abcdefghijklmnop"
  })
}

test "mismatched settings give garbage, and both ends are told why" {
  with_server(() => {
    plug_both("4800 8N1", "9600 8N1")
    fault =
      "fault framing machine 1 The machine sampled 0 01100000 0 as character 1 (\\x06), but a "
        + "stop bit has to be 1. That's because the sender sends at 4800 8N1 and the machine listens "
        + "at 9600 8N1, which differ in speed.\n"
    damage = `damage sender 1 1 The sender sent "A", but the machine received "\x06" with a framing error. `
      + "That's because the sender sends at 4800 8N1 and the machine listens at 9600 8N1, which "
      + "differ in speed.\n"
    expect send("sender", "send A\n") == "ok\n{fault}{damage}sent 1\n"
    expect send("machine", "") == "data \\x06\n{fault}{damage}data \\xfe\n"
  })
}

test "every byte gets from a send to a data line, in both directions at once" {
  with_server(() => {
    plug_both("115200 8O2 flow=dtr-dsr", "115200 8O2 flow=rts-cts")
    wires =
      "sender.txd-machine.rxd machine.txd-sender.rxd machine.rts-sender.dsr sender.dtr-machine.cts"
    expect send("sender", "wire {wires}\n").starts_with("ok\n")
    texts = [1, 255].map(step => List.filled_by(3000, n => u8.wrap(n * step)))
    replies = simulate(only: [], () => tasks.map_index(2, at => {
      lines = texts[at].chunks(1000).map(chunk => "send {escapes.escape(chunk)}\n")
      name = ["sender", "machine"][at]
      send(name, lines.join("")) + listen(name, 1s)
    }))

    expect data_in(replies[0]) == texts[1] and data_in(replies[1]) == texts[0]
  })
}

test "a full buffer of bytes that need escapes comes in lines that aren't too long" {
  with_server(() => {
    plug_both("115200 8N1", "115200 8N1 buffer=4096")
    _ = send("machine", "pause\n")
    for _ in 0..3 { _ = send("sender", "send {`\xff`.repeat(1000)}\n") }
    lines = send("machine", "resume\n")
    expect data_in(lines) == List.filled(3000, u8(0xFF))
    expect lines.lines().all(line => line.size <= 4096)
  })
}

test "both ends get the same account of an overrun, even if one leaves before it's due" {
  with_server(() => {
    plug_both("9600 8N1", "9600 8N1 buffer=16")
    _ = send("machine", "pause\n")
    cause = "its buffer of 16 was full, as it has paused. It uses no handshake, so it couldn't ask for a stop.\n"
    first = "fault overrun machine 1 The machine lost character 17: {cause}"
    rest = "fault overrun machine 9 The machine lost character 18: {cause}"
    damage = `damage sender 1 17 The sender sent "q", but the machine lost it: ` + cause
    expect send("sender", "send abcdefghijklmnopqrstuvwxyz\n") == "ok\n{first}{damage}sent 26\n"
    expect send("machine", "unplug\n") == "{first}{damage}{rest}ok\n"
    expect send("sender", "").starts_with("{rest}peer gone\n")
  })
}

test "a minute of silence ends a caller that has no cable or is partway through a line" {
  with_server(() => {
    _ = send("ann", "plug lathe sender 9600 8N1\nsend G")
    _ = send("bob", "plug lathe sender 9600 8N1\n")
    expect listen("bob", 2m) == "bye you were silent for too long\n"
    expect send("ann", "") == "bye you were silent for too long\n"
    expect send("cy", "plug lathe sender 9600 8N1\n") == plugged_alone
  })
}

// In Latin-1, these are Fräse and Fröse.
test "two names that aren't UTF-8 are two cables" {
  with_server(() => {
    plug = concat(["plug Fr", [0xE4], "se sender 9600 8N1\n"])
    expect write_bytes("ann", plug, 200ms).bytes() == plugged_alone
    other_plug = concat(["plug Fr", [0xF6], "se machine 9600 8N1\n"])
    expect write_bytes("bob", other_plug, 200ms).bytes() == plugged_alone
    _ = send("ann", "send G0 X1\n")
    expect send("bob", "") == ""
  })
}

test "a typing slip is answered, and the program goes on" {
  with_server(() => {
    plug_both("9600 8N1", "9600 8N1")
    expect send("sender", long_line) == "ok\n"
    expect send("sender", "resume now\nunplug lathe\nsned N10\n")
      == "error usage: resume\nerror usage: unplug\nerror unknown command\n"

    heard = send("machine", "pause 5\n") + listen("machine", 2s)
    expect lines_without(heard, ["data"]) == ["error usage: pause"]
    expect data_in(heard) == "X".repeat(1000)
    expect send("sender", "") == "sent 1000\n"
  })
}

test "a caller that isn't plugged in may slip in a command, but not speak another protocol" {
  name = each("pause", "resume", "unplug")
  with_server(() => {
    slip = write_bytes("ann", "{name} 5\n", 1s)
    expect slip.bytes() == "error usage: {name}\n" and not slip.is_closed()
    request = write_bytes("ann", "GET / HTTP/1.1\r\n", 1s)
    expect request.bytes() == "error unknown command\n" and request.is_closed()
  })
}

type Word = Int where 0 <= it < 19

const words: [Str] = [
  "plug",
  "unplug",
  "send",
  "wire",
  "pause",
  "resume",
  "drop",
  "raise",
  "begin",
  "check",
  "sender",
  "sned",
  "PAUSE",
  "lathe",
  "5",
  "rts",
  "three-wire",
  `\`,
  "GET / HTTP/1.1",
]

// Whether README.md gives this line to a caller that's plugged in at 8N1, or it's blank.
fn is_correct(line: [u8]) -> Bool {
  if line.strip_prefix("send ") is some(text) { return escapes.unescape(text) is not none }
  correct = [
    "", "unplug", "pause", "resume", "drop rts", "raise rts", "wire three-wire", "begin",
    "check sender",
  ]
  correct.has(line.words().map(word => word.utf8_lossy()).join(" "))
}

test "any wrong line from a plugged-in caller gets one error, and changes nothing" (
  end: End,
  typed: List<(Word, Word?, Word?)>,
  noise: List<u8>,
) {
  spelled = typed.map(line => {
    chosen = [some(line.0), line.1, line.2].filter_map(word => word.map(at => words[at]))
    chosen.join(" ").into_bytes()
  })

  // A longer line closes the connection.
  noisy = copy noise.filter(byte => byte != '\n').first_items(4096)
  lines = (spelled + [noisy]).filter(line => not is_correct(line))
  with_server(() => {
    plug_both("9600 8N1 flow=rts-cts", "9600 8N1 flow=rts-cts")
    var heard = End.all.map(each_end => send(each_end.name, long_line))
    heard[Int(end)].add(
      write_bytes(end.name, lines.flat_map(line => line + ['\n']), 200ms).bytes().utf8_lossy()
    )

    for at, told in End.all {
      all_lines = heard[at] + listen(told.name, 2s)
      expect data_in(all_lines) == "X".repeat(1000)
      others = lines_without(all_lines, ["data"])
      expect others.filter(line => not line.starts_with("error ")) == ["ok", "sent 1000"]
      expect others.size == 2 + if told == end { lines.size } else { 0 }
    }
  })
}

test "the replies to earlier lines come before the goodbye for a line that's too long" {
  with_server(() => {
    plug_both("9600 8N1", "9600 8N1")
    expect send("sender", "pause\n{"x".repeat(4096)}\n{"x".repeat(4097)}\n")
      == "ok\nerror unknown command\nbye a line may have 4096 bytes at most\n"
  })
}

test "a wrong check or begin is answered, whether or not its caller is plugged in" {
  slips = "check\ncheck lathe\ncheck sender now\nbegin now\n"
  errors = "error usage: check END\n".repeat(3) + "error usage: begin\n"
  with_server(() => {
    expect send("ann", slips) == errors
    expect send("ann", "check sender\nbegin\n") == "error plug in first\n".repeat(2)
    expect send("ann", "plug lathe sender 9600 8N1\n") == plugged_alone
    expect send("ann", "{slips}check machine\n") == "{errors}transfer machine empty 0 0\nok\n"
  })
}

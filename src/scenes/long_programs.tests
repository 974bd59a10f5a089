// A sender that's so far ahead of its cable that a `send` has to wait for room.
import tasks
import server/scenarios { checkpoint, close, send_sigterm, wait, write_bytes, write_bytes_until }
import /src/main {
  LineSize, data_in, lines_without, listen, long_line, plug_both, replies_in, send, with_server,
}
import /src/wiring { End }

with scenarios

test "a sender that's far ahead of its cable is made to wait, and can still hang up" {
  with_server(() => {
    plug_both("50 8N1", "50 8N1")
    line = "send {"x".repeat(4000)}\n"
    for _ in 0..66 { expect send("sender", line) == "ok\n" }
    expect send("sender", line) == ""

    // At five characters a second, the queue takes six minutes to shrink from 264,000.
    heard = listen("sender", 400s)
    lines = heard.lines()
    expect lines.last() == "ok"
    counts = lines[..lines.size - 1].filter_map(told => told.strip_prefix("full ")?.to_int())
    expect counts.size == lines.size - 1
    expect 263_900 < counts[0] and 262_144 <= counts[counts.size - 1] <= 262_148
    for at in 1..counts.size { expect 5 <= counts[at - 1] - counts[at] <= 6 }

    close("sender")
    wait(10ms)
    expect send("next", "plug lathe sender 50 8N1\n").starts_with("ok\n")
  })
}

// Leaves the sender with a queue that a three-wire cable holds up.
fn plug_both_stalled(format: Str = "8N1") {
  plug_both("115200 {format} flow=rts-cts", "115200 {format} flow=rts-cts")
  _ = send("sender", "wire three-wire\n")
  _ = send("machine", "")
}

test "a sender with a full queue can still rewire" {
  with_server(() => {
    plug_both_stalled()
    expect send("sender", long_line.repeat(263)) == "ok\n".repeat(263)
    expect send("sender", "wire null-modem\n")
      == "ok\nwiring null-modem\npin cts on\npin dsr on\npin dcd on\n"
    heard = listen("machine", 2s)
    expect data_in(heard).starts_with("XXX") and not heard.contains("full")
    expect listen("sender", 2s) == ""
  })
}

test "a send that waits is explained each second, to its caller alone, and goes through later" {
  with_server(() => {
    plug_both_stalled()
    expect send("sender", "{long_line.repeat(264)}pause\n") == "ok\n".repeat(263)
    expect listen("sender", 600ms) == ""
    expect listen("sender", 500ms) == "full 263000\n"

    stall =
      "stall sender 263000 The sender is waiting for sender.cts, which no output is wired to.\n"
    expect listen("sender", 2s).lines().sorted() == ["full 263000", "full 263000", stall.trim()]
    expect send("machine", "") == stall

    heard = send("machine", "wire null-modem\n") + listen("machine", 25s)
    expect data_in(heard) == "X".repeat(264_000) and not heard.contains("full")
    expect lines_without(send("sender", ""), ["pin"])
      == ["wiring null-modem", "ok", "ok", "sent 264000"]
  })
}

test "a bad escape is refused at once, but a byte that doesn't fit first waits for room" {
  with_server(() => {
    plug_both_stalled("7E1")
    expect send("sender", long_line.repeat(263)) == "ok\n".repeat(263)
    expect send("sender", `send \q` + "\n") == `error the escapes are \r, \n, \\ and \xHH` + "\n"
    expect send("sender", `send \xff` + "\n") + listen("sender", 1s) == "full 263000\n"

    _ = send("machine", "wire null-modem\n")
    [refusal, report, "ok"] = lines_without(send("sender", "check sender\n"), [
      "stall", "wiring", "pin",
    ]) else panic("not two replies")
    expect refusal == `error nothing was sent: \xff at byte 1 doesn't fit in 7 bits`
    expect report.starts_with("transfer sender running ") and report.ends_with(" 263000")
  })
}

type NearTheLimit = Int where -2 <= it <= 2

// Queues this many characters, without waiting for replies.
fn queue(count: Size) {
  lines = List.filled(count, u8('X')).chunks(4000).map(chunk => concat(["send ", chunk, "\n"]))
  expect write_bytes("sender", lines.join([]), 200ms).bytes() == "ok\n".repeat(lines.size)
}

table Typed | line: Str                    | reply: Str {
  send      | "send G1"                    | "ok"
  pause     | "pause"                      | "ok"
  resume    | "resume"                     | "ok"
  drop      | "drop dtr"                   | "ok"
  raise     | "raise dtr"                  | "ok"
  wire      | "wire three-wire"            | "ok"
  bad_wire  | "wire sender.txd"            | "error"
  check     | "check sender"               | "ok"
  plug      | "plug lathe sender 9600 8N1" | "error"
}

test "only a send waits for room, with the lines behind it, and all are answered in order" (
  excess: NearTheLimit,
  typed: List<Typed>,
) {
  with_server(() => {
    plug_both_stalled()
    var queued = 262_144 + excess, answered = 0
    queue(queued)
    for command in typed {
      if command is :send and queued >= 262_144 { break }
      if command is :send { queued += "G1".size }
      answered += 1
    }

    replies = typed.map(command => copy command.reply) + ["ok"]
    lines = typed.map(command => "{command.line}\n").join("") + "unplug\n"
    if answered == typed.size {
      expect replies_in(send("sender", lines)) == replies
    } else {
      heard = send("sender", lines) + listen("sender", 1s)
      expect replies_in(heard) == replies[..answered]
      expect heard.lines().filter(line => line.starts_with("full")) == ["full {queued}"]

      // The sender's own `wire` can stall the cable again.
      var later = List<Text>()
      while later.size < replies.size - answered {
        _ = send("machine", "wire null-modem\n")
        more = replies_in(send("sender", ""))
        expect not more.is_empty()
        later.append(more)
      }

      expect later == replies[answered..]
    }
  })
}

type Speed = Int where 50 <= it <= 9600

// Only a write can show that a caller has gone, if its close is behind input that isn't being read.
test "a caller with a send unanswered is written to every second, at any speed" (
  baud: Speed,
  size: LineSize,
) {
  with_server(() => {
    plug_both("{baud} 8N1", "{baud} 8N1")
    queue(262_000)
    var unanswered = 8
    var heard = send("sender", "send {"X".repeat(size)}\n".repeat(unanswered))
    for _ in 0..5 {
      unanswered -= replies_in(heard).size
      if unanswered == 0 { break }
      heard = write_bytes_until("sender", [], 1s, _ => true).bytes().utf8_lossy()
      expect not heard.is_empty()
    }
  })
}

test "a send may wait out a long feed hold, with half of the next line behind it" {
  with_server(() => {
    plug_both("115200 8N1 flow=rts-cts", "115200 8N1 flow=rts-cts")
    _ = send("machine", "pause\n")
    expect replies_in(send("sender", "{long_line.repeat(264)}send G")).size == 263
    expect replies_in(listen("sender", 3m)).is_empty()

    before = send("machine", "resume\n")
    expect replies_in(send("sender", "") + send("sender", "1\n")) == ["ok", "ok"]
    expect data_in(before + listen("machine", 25s)) == "X".repeat(264_000) + "G1"
  })
}

test "both callers can have a send waiting at once, and a shutdown doesn't wait for them" {
  with_server(() => {
    plug_both_stalled()
    heard =
      tasks.map(End.all, end => { send(end.name, long_line.repeat(264)) + listen(end.name, 1s) })

    for lines in heard { expect lines == "{"ok\n".repeat(263)}full 263000\n" }
    since = checkpoint()
    send_sigterm()
    expect since.exit_codes() == [0]
    expect checkpoint().at - since.at <= 1100
    for end in End.all {
      expect send(end.name, "").ends_with("bye the relay is shutting down\n")
    }
  })
}

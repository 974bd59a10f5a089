// Callers that read their connections late, or never.
import tasks
import server/scenarios { checkpoint, close, send_sigterm, wait }
import /src/escapes
import /src/main {
  Flow, LineSize, behind_count, data_in, fall_behind, listen, long_line, next_line, plug_both,
  plug_unread_sender, read_for, replies_in, send, with_server,
}
import /src/wiring { End }

with scenarios

// ---- A machine that isn't reading

test "a machine that leaves its connection unread for an hour still gets the whole program" {
  with_server(() => {
    plug_both("115200 8N1 flow=rts-cts", "115200 8N1 flow=rts-cts")
    block = List.filled_by(1000, n => u8(0x80 + n % 128))
    for _ in 0..30 { _ = send("sender", "send {escapes.escape(block)}\n") }
    wait(1h)
    expect not listen("sender", 1s).contains("peer gone")
    expect data_in(listen("machine", 10s)) == List.filled(30, block).join([])
  })
}

type Minutes = Int where 0 <= it <= 10
type Blocks = Int where 0 <= it <= 24

// A block takes 4 KB to write, so 17 of them are more than a scene's connection holds.
test "however long a caller goes without reading, a handshake loses nothing" (
  reader: End,
  flow: Flow,
  rounds: [(Blocks, Minutes); 2],
) {
  with_server(() => {
    settings = "115200 8N1 flow={flow.label}"
    plug_both(settings, settings)
    for (count, minutes) in rounds {
      blocks = List.filled_by(count, at => List.filled_by(1000, n => u8(0x80 + (at + n) % 128)))
      for block in blocks {
        _ = send(reader.other().name, "send {escapes.escape(block)}\n")
      }

      wait(minutes * 1m)
      expect data_in(listen(reader.name, 3s)) == blocks.join([])
    }
  })
}

// Sends the machine more than its connection holds, so that the relay's write to it is blocked.
fn block_the_machine() {
  plug_both("115200 8N1", "115200 8N1")
  for _ in 0..20 { _ = send("sender", "send {`\xff`.repeat(1000)}\n") }
  wait(5m)
}

test "a caller that isn't reading frees its end by hanging up" {
  with_server(() => {
    block_the_machine()
    expect send("next", "plug lathe machine 9600 8N1\n") == "error that end is taken\n"
    close("machine")
    wait(10ms)
    expect send("next", "plug lathe machine 9600 8N1\n").starts_with("ok\n")
  })
}

test "a caller that isn't reading doesn't hold up a shutdown for long" {
  with_server(() => {
    block_the_machine()
    since = checkpoint()
    send_sigterm()
    expect since.exit_codes() == [0]
    expect checkpoint().at - since.at <= 4000
  })
}

// ---- A sender that isn't reading

test "a program goes through whole from a sender that reads none of its replies" {
  with_server(() => {
    sender = plug_unread_sender("115200 8N1 flow=rts-cts")
    (_, heard) =
      tasks.all(() => Net.write(sender, "send X\n".repeat(80_000)), () => listen("machine", 10s))

    expect data_in(heard).size == 80_000
  })
}

test "so it does after hours of being told that a send is waiting" {
  with_server(() => {
    sender = plug_unread_sender("115200 8N1 flow=rts-cts")
    _ = send("machine", "wire three-wire\n")
    sender.add(long_line.repeat(270))
    for _ in 0..12 { _ = listen("machine", 10m) }
    heard = send("machine", "wire null-modem\n") + listen("machine", 25s)
    expect data_in(heard) == "X".repeat(270_000)
  })
}

// What fills the sender's connection before its program begins.
type Chatter = replies | pins | data

test "whatever a sender leaves unread, its program arrives, and its replies keep their order" (
  chatter: Chatter,
  flow: Flow,
  blocks: [(LineSize, u8); 3],
  ends_with_slip: Bool,
) {
  with_server(() => {
    sender = plug_unread_sender("115200 8N1 flow={flow.label}")
    var replies: List<Text> = ["ok"], echo = List<u8>()
    match chatter {
      :replies => {
        sender.add("resume\n".repeat(50_000))
        replies.append(List.filled(50_000, "ok"))
      }
      :pins => _ = send("machine", "drop dtr\nraise dtr\n".repeat(4000))
      :data => {
        echo = List.filled(40_000, u8(0xFF))
        _ = send("machine", "send {`\xff`.repeat(1000)}\n".repeat(40)) + listen("machine", 4s)
      }
    }

    texts = blocks.map(((size, letter)) => "{Char('A' + letter % 26)}".repeat(size))
    for text in texts {
      sender.add("send {text}\n")
      replies.push("ok")
    }

    if ends_with_slip {
      sender.add("sned\n")
      replies.push("error")
    }

    expect data_in(listen("machine", 2s)) == texts.join("")

    sender.add("unplug\n")
    replies.push("ok")
    heard = read_for(sender, 2s)
    expect replies_in(heard) == replies
    expect data_in(heard) == echo
  })
}

test "checks don't hold up the program of a sender that isn't reading, and are all answered" {
  with_server(() => {
    sender = plug_unread_sender("115200 8N1 flow=rts-cts")
    lines = "send X\ncheck sender\n".repeat(8000) + "check machine\n".repeat(40_000) + "send Y\n"
    (_, received) = tasks.all(() => Net.write(sender, lines), () => listen("machine", 2s))
    expect data_in(received) == "X".repeat(8000) + "Y"

    told = read_for(sender, 5s)
    totals =
      told.lines().filter_map(line => line.strip_prefix("transfer ")?.cut_last(' ').1?.to_int())
    expect totals == List.filled_by(8000, n => n + 1) + List.filled(40_000, 0)
    expect replies_in(told).size == 1 + 2 * 8000 + 40_000 + 1
  })
}

test "a caller that isn't reading frees its end by closing just its sending side" {
  with_server(() => {
    sender = plug_unread_sender("9600 8N1")
    sender.add("resume\n".repeat(50_000))
    Net.shutdown(sender)
    expect listen("machine", 1s).starts_with("peer gone\n")

    var heard = List<u8>()
    while sender.next() is some(bytes) { heard.extend(bytes) }
    expect replies_in(heard.utf8_lossy()).size == 1 + 50_000
  })
}

// ---- Unplugging while far behind

const replug: Text = "unplug\nplug lathe sender 9600 8N1\n"

test "an unplug doesn't hold up the lines behind it" {
  with_server(() => {
    sender = plug_unread_sender("9600 8N1")
    _ = next_line(sender, "ok")
    fall_behind(sender)
    sender.add("{replug}send M30\n")
    heard = listen("machine", 1s)
    expect heard.lines().filter(line => line.starts_with("peer "))
      == ["peer gone", "peer 9600 8N1 flow=none buffer=256"]
    expect data_in(heard) == "M30"
    expect replies_in(read_for(sender, 2s)) == List.filled(behind_count + 3, "ok")
  })
}

// Each command that can get an `ok`, and what the machine is told of it.
table Deed | line: Str                           | told: Str {
  send     | "send G"                            | "data G"
  wire     | "wire null-modem"                   | "wiring null-modem"
  blink    | "drop rts\nraise rts"               | "pin cts on"
  hold     | "pause\nresume"                     | ""
  begin    | "begin\ncheck machine"              | ""
  replug   | "unplug\nplug lathe sender 600 8N1" | "peer 600 8N1 flow=none buffer=256"
}

test "every line that gets an ok takes effect without its caller reading" (deeds: [Deed; 12]) {
  with_server(() => {
    sender = plug_unread_sender("600 8N1")
    _ = next_line(sender, "ok")
    fall_behind(sender)
    for deed in deeds {
      sender.add("{deed.line}\n")
      expect listen("machine", 100ms).contains(deed.told)
    }

    count = behind_count + deeds.sum(deed => deed.line.lines().size)
    expect replies_in(read_for(sender, 2s)) == List.filled(count, "ok")
  })
}

test "a caller that has unplugged may read much later, and has all that it was told in order" {
  with_server(() => {
    sender = plug_unread_sender("9600 8N1")
    fall_behind(sender)
    _ = send("machine", "send A\n")
    sender.add("{replug}send B\n")
    _ = send("machine", "")
    sender.add("unplug\n")
    wait(1h)
    expect read_for(sender, 2s).ends_with(
      "transfer sender empty 0 0\nok\ndata A\nok\nok\nok\nwiring null-modem\n"
        + "peer 9600 8N1 flow=none buffer=256\npin cts on\npin dsr on\npin dcd on\nsent 1\nok\n"
    )
    expect read_for(sender, 2m) == "bye you were silent for too long\n"
  })
}

// Each unplug leaves 240 KB of data lines, so the sixth finds more than 1 MB waiting.
test "past the limit, an unplug frees its end but holds up the lines behind it" {
  settings = "115200 8N1"
  with_server(() => {
    sender = plug_unread_sender(settings)
    _ = next_line(sender, "ok")
    fall_behind(sender)
    for round in 1..=6 {
      _ = send("machine", "send {`\xff`.repeat(1000)}\n".repeat(60)) + listen("machine", 6s)
      sender.add("unplug\nplug lathe sender {settings}\n")
      heard = listen("machine", 1s)
      expect heard.starts_with("peer gone\n") and heard.contains("peer {settings}") == (round < 6)
    }

    told = read_for(sender, 5s)
    expect data_in(told) == List.filled(6 * 60_000, u8(0xFF))
    expect replies_in(told) == List.filled(behind_count + 2 * 6, "ok")
    expect send("machine", "").starts_with("peer {settings}")
  })
}

test "a caller that has unplugged without reading doesn't hold up a shutdown for long" {
  with_server(() => {
    sender = plug_unread_sender("9600 8N1")
    fall_behind(sender)
    sender.add("unplug\n")
    expect send("machine", "").starts_with("peer gone\n")
    since = checkpoint()
    send_sigterm()
    expect since.exit_codes() == [0]
    expect checkpoint().at - since.at <= 4000
    Net.close(sender)
  })
}

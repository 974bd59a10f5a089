// How characters get from a `send` to a `data` line, and the faults that they meet.
import tasks
import server/scenarios { checkpoint, write_bytes_until }
import /src/escapes
import /src/main { data_in, listen, plug_both, send, with_server }

with scenarios

test "characters arrive at the pace of their bits, even while a command is half typed" {
  with_server(() => {
    plug_both("110 7E2", "110 7E2")  // This is ten characters a second.
    expect send("machine", "unpl") == ""

    since = checkpoint()
    expect send("sender", `send N10 G1 X5 F200 \r\n` + "\n") == "ok\n"
    var received = List<u8>()
    while received.size < 17 {
      arrived = data_in(write_bytes_until("machine", [], 1s, _ => true).bytes().utf8_lossy())
      expect not arrived.is_empty()
      received.extend(arrived)
      elapsed_ms = checkpoint().at - since.at

      // A character is sampled 14 ms before it ends, and the scene is slow to report it.
      expect 100 * received.size - 15 <= elapsed_ms <= 100 * received.size + 200
    }

    expect received == "N10 G1 X5 F200 \r\n"
    expect send("sender", "") == "sent 17\n"
  })
}

test "both ends can send at once, and another cable hears nothing" {
  with_server(() => {
    plug_both("9600 8N1", "9600 8N1")
    _ = send("other", "plug mill machine 9600 8N1\n")
    replies = simulate(
      only: [],
      () => tasks.map(["sender", "machine"], end => send(end, "send from\nsend  {end}\n")),
    )
    expect data_in(replies[0]) == "from machine"
    expect data_in(replies[1]) == "from sender"
    expect send("other", "") == ""
  })
}

test "every byte gets from a send to a data line, in both directions at once" {
  with_server(() => {
    plug_both("115200 8O2 flow=dtr-dsr", "115200 8O2 flow=rts-cts")
    wires =
      "sender.txd-machine.rxd machine.txd-sender.rxd machine.rts-sender.dsr sender.dtr-machine.cts"
    expect send("sender", "wire {wires}\n").starts_with("ok\n")
    texts = [1, 255].map(step => List.filled_by(3000, n => u8.wrap(n * step)))
    replies = simulate(only: [], () => tasks.map_index(2, at => {
      lines = texts[at].chunks(1000).map(chunk => "send {escapes.escape(chunk)}\n")
      name = ["sender", "machine"][at]
      send(name, lines.join("")) + listen(name, 1s)
    }))

    expect data_in(replies[0]) == texts[1] and data_in(replies[1]) == texts[0]
  })
}

test "a full buffer of bytes that need escapes comes in lines that aren't too long" {
  with_server(() => {
    plug_both("115200 8N1", "115200 8N1 buffer=4096")
    _ = send("machine", "pause\n")
    for _ in 0..3 { _ = send("sender", "send {`\xff`.repeat(1000)}\n") }
    lines = send("machine", "resume\n")
    expect data_in(lines) == List.filled(3000, u8(0xFF))
    expect lines.lines().all(line => line.size <= 4096)
  })
}

test "a paused machine keeps what fits in its buffer, and gets it on resuming" {
  with_server(() => {
    plug_both("9600 8N1", "9600 8N1 buffer=16")
    expect send("machine", "pause\n") == "ok\n"
    _ = send("sender", "send abcdefghijklmnopqrstuvwxyz\n")
    expect data_in(send("machine", "")) == ""
    expect data_in(send("machine", "resume\n")) == "abcdefghijklmnop"
  })
}

test "mismatched settings give garbage, and both ends are told why" {
  with_server(() => {
    plug_both("4800 8N1", "9600 8N1")
    fault =
      "fault framing machine 1 The machine sampled 0 01100000 0 as character 1 (\\x06), but a "
        + "stop bit has to be 1. That's because the sender sends at 4800 8N1 and the machine listens "
        + "at 9600 8N1, which differ in speed.\n"
    damage = `damage sender 1 1 The sender sent "A", but the machine received "\x06" with a framing error. `
      + "That's because the sender sends at 4800 8N1 and the machine listens at 9600 8N1, which "
      + "differ in speed.\n"
    expect send("sender", "send A\n") == "ok\n{fault}{damage}sent 1\n"
    expect send("machine", "") == "data \\x06\n{fault}{damage}data \\xfe\n"
  })
}

test "both ends get the same account of an overrun, even if one leaves before it's due" {
  with_server(() => {
    plug_both("9600 8N1", "9600 8N1 buffer=16")
    _ = send("machine", "pause\n")
    cause = "its buffer of 16 was full, as it has paused. It uses no handshake, so it couldn't ask for a stop.\n"
    first = "fault overrun machine 1 The machine lost character 17: {cause}"
    rest = "fault overrun machine 9 The machine lost character 18: {cause}"
    damage = `damage sender 1 17 The sender sent "q", but the machine lost it: ` + cause
    expect send("sender", "send abcdefghijklmnopqrstuvwxyz\n") == "ok\n{first}{damage}sent 26\n"
    expect send("machine", "unplug\n") == "{first}{damage}{rest}ok\n"
    expect send("sender", "").starts_with("{rest}peer gone\n")
  })
}

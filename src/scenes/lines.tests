// How a caller's lines are read, and what a wrong one gets. bad_settings.tests has those of `plug`.
import server/scenarios { write_bytes }
import /src/escapes
import /src/main {
  data_in, lines_without, listen, long_line, plug_both, plugged_alone, replies_in, send,
  with_server,
}
import /src/wiring { End }

with scenarios

test "a line may end in CR LF, and spaces count only in a send" {
  with_server(() => {
    _ = send("machine", "plug lathe machine 9600 7E2\n")
    lines = "plug lathe sender 9600 7e2\r\nsend  G1 X5 \r\n  pause  \r\nresume\r\n"
    expect replies_in(send("sender", lines)) == List.filled(4, "ok")
    heard = send("machine", "")
    expect heard.starts_with("peer 9600 7E2 flow=none buffer=256\n")
    expect data_in(heard) == " G1 X5 "
    expect send("sender", "send\r\n send G1\r\n") == "error usage: send TEXT\n".repeat(2)
  })
}

test "before plugging in, a mistake is answered, and a line that's no command closes the connection" {
  with_server(() => {
    expect send("ann", "\nunplug\n") == "error plug in first\n"
    expect send("ann", "plug lathe middle 9600 8N1\n") == "error an end is sender or machine\n"

    reply = write_bytes("ann", "G0 X1\nunplug\n", 1s)
    expect reply.bytes() == "error unknown command\n"
    expect reply.is_closed()
    expect send("bob", "x".repeat(5000)) == "bye a line may have 4096 bytes at most\n"
  })
}

test "a caller that isn't plugged in may slip in a command, but not speak another protocol" {
  name = each("pause", "resume", "unplug")
  with_server(() => {
    slip = write_bytes("ann", "{name} 5\n", 1s)
    expect slip.bytes() == "error usage: {name}\n" and not slip.is_closed()
    request = write_bytes("ann", "GET / HTTP/1.1\r\n", 1s)
    expect request.bytes() == "error unknown command\n" and request.is_closed()
  })
}

test "a typing slip is answered, and the program goes on" {
  with_server(() => {
    plug_both("9600 8N1", "9600 8N1")
    expect send("sender", long_line) == "ok\n"
    expect send("sender", "resume now\nunplug lathe\nsned N10\n")
      == "error usage: resume\nerror usage: unplug\nerror unknown command\n"

    heard = send("machine", "pause 5\n") + listen("machine", 2s)
    expect lines_without(heard, ["data"]) == ["error usage: pause"]
    expect data_in(heard) == "X".repeat(1000)
    expect send("sender", "") == "sent 1000\n"
  })
}

test "a wrong check or begin is answered, whether or not its caller is plugged in" {
  slips = "check\ncheck lathe\ncheck sender now\nbegin now\n"
  errors = "error usage: check END\n".repeat(3) + "error usage: begin\n"
  with_server(() => {
    expect send("ann", slips) == errors
    expect send("ann", "check sender\nbegin\n") == "error plug in first\n".repeat(2)
    expect send("ann", "plug lathe sender 9600 8N1\n") == plugged_alone
    expect send("ann", "{slips}check machine\n") == "{errors}transfer machine empty 0 0\nok\n"
  })
}

test "a send that can't be carried as it is, is refused" {
  with_server(() => {
    plug_both("9600 7E1", "9600 7E1 flow=xon-xoff")
    expect send("sender", "send (Ø5)\n")
      == `error nothing was sent: \xc3 at byte 2 doesn't fit in 7 bits` + "\n"
    expect send("machine", `send \x13` + "\n")
      == `error nothing was sent: \x13 at byte 1 would be taken for XON or XOFF` + "\n"
    expect send("sender", `send C:\temp` + "\n").starts_with("error the escapes are")
    expect send("machine", "") == ""
    expect send("sender", "x".repeat(5000)) == "bye a line may have 4096 bytes at most\n"
  })
}

test "the replies to earlier lines come before the goodbye for a line that's too long" {
  with_server(() => {
    plug_both("9600 8N1", "9600 8N1")
    expect send("sender", "pause\n{"x".repeat(4096)}\n{"x".repeat(4097)}\n")
      == "ok\nerror unknown command\nbye a line may have 4096 bytes at most\n"
  })
}

type Word = Int where 0 <= it < 19

const words: [Str] = [
  "plug",
  "unplug",
  "send",
  "wire",
  "pause",
  "resume",
  "drop",
  "raise",
  "begin",
  "check",
  "sender",
  "sned",
  "PAUSE",
  "lathe",
  "5",
  "rts",
  "three-wire",
  `\`,
  "GET / HTTP/1.1",
]

// Whether README.md gives this line to a caller that's plugged in at 8N1, or it's blank.
fn is_correct(line: [u8]) -> Bool {
  if line.strip_prefix("send ") is some(text) { return escapes.unescape(text) is not none }
  correct = [
    "", "unplug", "pause", "resume", "drop rts", "raise rts", "wire three-wire", "begin",
    "check sender",
  ]
  correct.has(line.words().map(word => word.utf8_lossy()).join(" "))
}

test "any wrong line from a plugged-in caller gets one error, and changes nothing" (
  end: End,
  typed: List<(Word, Word?, Word?)>,
  noise: List<u8>,
) {
  spelled = typed.map(line => {
    chosen = [some(line.0), line.1, line.2].filter_map(word => word.map(at => words[at]))
    chosen.join(" ").into_bytes()
  })

  // A longer line closes the connection.
  noisy = copy noise.filter(byte => byte != '\n').first_items(4096)
  lines = (spelled + [noisy]).filter(line => not is_correct(line))
  with_server(() => {
    plug_both("9600 8N1 flow=rts-cts", "9600 8N1 flow=rts-cts")
    var heard = End.all.map(each_end => send(each_end.name, long_line))
    heard[Int(end)].add(
      write_bytes(end.name, lines.flat_map(line => line + ['\n']), 200ms).bytes().utf8_lossy()
    )

    for at, told in End.all {
      all_lines = heard[at] + listen(told.name, 2s)
      expect data_in(all_lines) == "X".repeat(1000)
      others = lines_without(all_lines, ["data"])
      expect others.filter(line => not line.starts_with("error ")) == ["ok", "sent 1000"]
      expect others.size == 2 + if told == end { lines.size } else { 0 }
    }
  })
}

// What `check`, `begin` and the `damage` lines say about a program.
import tasks
import server/scenarios { close, write_bytes_until }
import /src/escapes
import /src/main {
  damage_lines, data_in, expect_check, lines_without, listen, plug_both, send, the_damage_line,
  told_to_both, with_server,
}
import /src/wiring { End }

with scenarios

const program: Text = "%\r\nN10 G0 X0\r\nN20 G1 X5\r\nM30\r\n"
const send_program: Text = "send {escapes.escape(program)}\n"

test "a transfer that arrives is intact, and grows until the next begin" {
  with_server(() => {
    plug_both("9600 7E2 flow=rts-cts", "9600 7E2 flow=rts-cts")
    for (sent, verdict) in [(30, "intact 30 30"), (60, "intact 60 60"), (90, "intact 30 30")] {
      if sent == 90 {
        expect send("sender", "begin\n") == "ok\n"
        expect_check("sender", "empty 0 0")
      }

      expect send("sender", send_program) == "ok\nsent {sent}\n"
      heard = send("machine", "")
      expect data_in(heard) == program and damage_lines(heard).is_empty()
      expect_check("sender", verdict)
      expect_check("machine", "empty 0 0")
    }
  })
}

test "a byte that changes without a fault is found" {
  with_server(() => {
    plug_both("9600 7E1", "9600 8N1")
    heard = send("sender", `send N30G0\nN50X5\n` + "\n")
    damage = the_damage_line(heard)
    expect heard == "ok\n{damage}sent 12\n" and damage.starts_with("damage sender 2 4 ")
    expect ["X", `\xd8`, "7E1", "8N1"].all(word => damage.contains(word))

    received = send("machine", "")
    expect data_in(received) == concat(["N30G0\nN50", [0xD8], "5\n"])
    expect lines_without(received, ["data"]) == [damage.trim()]
    expect_check("sender", "damaged 9 12", damage)
  })
}

test "what's before an overrun is good once it's taken, and a begin starts afresh" {
  with_server(() => {
    plug_both("9600 8N1", "9600 8N1 buffer=16")
    _ = send("machine", "pause\n")
    heard = send("sender", send_program) + listen("sender", 1s)
    expect heard.contains("fault overrun machine 1 ")
      and heard.contains("fault overrun machine 13 ")
    damage = told_to_both(:sender, heard, "sender 3 3")
    expect damage.contains("buffer of 16 was full")
    expect_check("sender", "damaged 0 30", damage)
    _ = send("machine", "resume\n")
    expect_check("sender", "damaged 16 30", damage)

    expect send("sender", "begin\n{send_program}") == "ok\nok\nsent 60\n"
    expect damage_lines(send("machine", "")).is_empty()
    expect_check("sender", "intact 30 30")
  })
}

test "a transfer that's held is running, and XON and XOFF are no part of one" {
  with_server(() => {
    plug_both("9600 8N1 flow=xon-xoff buffer=16", "9600 8N1 flow=xon-xoff buffer=16")
    _ = send("machine", "pause\n")
    _ = send("sender", send_program)
    expect send("sender", "begin\n") == "error wait for sent\n"
    expect_check("sender", "running 0 30")
    expect data_in(send("machine", "resume\n")) == program
    expect send("sender", "") == "sent 30\n"
    expect_check("sender", "intact 30 30")
    expect_check("machine", "empty 0 0")
  })
}

test "a begin waits for the last character's stop bit" {
  with_server(() => {
    plug_both("50 8N2", "50 8N2")
    expect write_bytes_until("sender", "send %\nbegin\n", 100ms, _ => false).bytes()
      == "ok\nerror wait for sent\n"
    expect listen("sender", 1s) == "sent 1\n"
    expect send("sender", "begin\n") == "ok\n"
  })
}

// Twelve characters reach the machine's buffer.
fn hold_program() {
  plug_both("9600 8N1 flow=rts-cts buffer=16", "9600 8N1 flow=rts-cts buffer=16")
  _ = send("machine", "pause\n")
  _ = send("sender", send_program)
}

test "a transfer outlasts its sender, and what's left of it doesn't count for the next" {
  with_server(() => {
    hold_program()
    heard = send("sender", "unplug\n")
    damage = told_to_both(:sender, heard, "sender 2 10")
    expect heard == "{damage}ok\n" and damage.contains("the sender left")
    expect send("machine", "check sender\n") == "transfer sender damaged 0 30\n{damage}ok\n"

    _ = send("sender", "plug lathe sender 9600 8N1 flow=rts-cts buffer=16\n")
    _ = send("machine", "")
    expect_check("sender", "empty 0 0")
    _ = send("sender", send_program)
    expect data_in(send("machine", "resume\n")) == program[..12] + program
    expect damage_lines(send("sender", "")).is_empty()
    expect_check("sender", "intact 30 30")
  })
}

test "a machine that unplugs or hangs up damages what it hadn't taken" {
  hangs_up = each(false, true)
  with_server(() => {
    hold_program()
    told = if hangs_up {
      close("machine")
      ""
    } else {
      send("machine", "unplug\n")
    }

    damage = the_damage_line(send("sender", ""))
    expect damage.starts_with("damage sender 1 1 ") and damage.contains("the machine left")
    expect hangs_up or told == "{damage}ok\n"
    expect send("sender", "check sender\n") == "transfer sender damaged 0 30\n{damage}ok\n"
  })
}

test "a machine that plugs in after the damage isn't told of it, but can check" {
  with_server(() => {
    _ = send("sender", "plug lathe sender 9600 8N1\n")
    expect send("sender", "send M30\n").ends_with("sent 3\n")
    heard = send("machine", "plug lathe machine 9600 8N1\n") + listen("machine", 2s)
    expect lines_without(heard, ["wiring", "peer", "pin"]) == ["ok"]
    expect send("machine", "check sender\n").lines() == [
      "transfer sender damaged 0 3",
      `damage sender 1 1 The sender sent "M", but it never reached the machine: nobody is plugged in as the machine.`,
      "ok",
    ]
  })
}

test "two machines in turn share a transfer, unless the sender begins another" {
  (begin, verdict): (Str, Str) = each(("", "intact 60 60"), ("begin\n", "intact 30 30"))
  with_server(() => {
    plug_both("9600 8N1", "9600 8N1")
    _ = send("sender", send_program)
    expect data_in(send("machine", "unplug\nplug lathe machine 9600 8N1\n")) == program
    _ = send("sender", "{begin}{send_program}")
    expect data_in(send("machine", "")) == program
    expect_check("sender", verdict)
  })
}

test "a character that's taken for XON is damage" {
  with_server(() => {
    plug_both("9600 8N1", "9600 8N1 flow=xon-xoff")
    damage = the_damage_line(send("sender", `send N1\x11X` + "\n"))
    expect damage.starts_with("damage sender 1 3 ") and damage.contains("xon-xoff")
    heard = send("machine", "")
    expect data_in(heard) == "N1X" and damage_lines(heard) == [damage]
    expect_check("sender", "damaged 2 4", damage)
  })
}

test "so is an XOFF that's taken for a character" {
  with_server(() => {
    plug_both("9600 8N1", "9600 8N1 flow=xon-xoff buffer=16")
    _ = send("machine", "pause\n")
    heard = send("sender", "send {"X".repeat(12)}\n")
    expect data_in(heard) == "\x13"
    expect_check("machine", "damaged 0 0", told_to_both(:sender, heard, "machine 1 1"))
    expect_check("sender", "running 0 12")
  })
}

test "a parity error, a straight cable and a speed that hears nothing each damage the first character" {
  (sender, machine, typed, total, cause): (Str, Str, Text, Int, Str) = each(
    ("9600 7O1", "9600 7E1", send_program, 30, "differ in parity"),
    ("9600 8N1", "9600 8N1", "wire straight\n{send_program}", 30, "isn't wired to machine.rxd"),
    ("115200 8N1", "300 8N1", "send %\n", 1, "at 115200 8N1 and the machine listens at 300 8N1"),
  )

  with_server(() => {
    plug_both(sender, machine)
    damage = told_to_both(:sender, send("sender", typed) + listen("sender", 2s), "sender 1 1")
    expect damage.contains(cause)
    expect_check("sender", "damaged 0 {total}", damage)
  })
}

test "both ends can send and check at once, and a machine has all that it's told is good" {
  with_server(() => {
    plug_both("1200 8N1 flow=xon-xoff", "1200 8N1 flow=xon-xoff buffer=16 pace=50")
    heard = simulate(only: [], () => tasks.map(End.all, end => {
      var lines = write_bytes_until(end.name, send_program, 1ms, _ => false).bytes().utf8_lossy()
      for _ in 0..150 {
        answer = write_bytes_until(end.name, "check {end.other().name}\n", 7ms, _ => false)
        lines.add(answer.bytes().utf8_lossy())
      }

      lines + listen(end.name, 1s)
    }))

    for lines in heard {
      var received = ""
      for line in lines.lines() {
        if line.starts_with("data ") { received.add("{line}\n") }
        if line.starts_with("transfer ") {
          expect line.words().get(3)?.to_int() == data_in(received).size
        }
      }

      expect data_in(lines) == program and damage_lines(lines).is_empty()
      expect lines.ends_with(" intact 30 30\nok\n")
    }
  })
}

// When a stall is reported, and what it's put down to.
import server/scenarios { wait }
import /src/main {
  data_in, expect_check, listen, long_line, plug_both, send, send_to_paused, stalls_within,
  the_stall_line, with_server,
}

with scenarios

test "a stall is reported to both ends after two seconds and then every ten, until it's mended" {
  with_server(() => {
    plug_both("9600 7E2 flow=rts-cts", "9600 7E2 flow=rts-cts")
    _ = send("sender", "wire three-wire\nsend G0 X1\n")
    expect listen("sender", 1500ms) == ""

    stall = "stall sender 5 The sender is waiting for sender.cts, which no output is wired to.\n"
    expect listen("sender", 1s) == stall
    expect listen("sender", 10s) == stall
    expect send("machine", "").ends_with(stall + stall)
    expect data_in(send("machine", "wire null-modem\n")) == "G0 X1"
    expect not listen("sender", 1m).contains("stall")
  })
}

// The second stall comes due while the XON is on the wire.
test "each stall by a slow machine is put down to its stop" {
  with_server(() => {
    plug_both("4800 7E2 flow=xon-xoff", "4800 7E2 flow=xon-xoff pace=64")
    _ = send("sender", "send {"X".repeat(400)}\n")
    [first, second] =
      stalls_within(:sender, 10s, apart_from: ["data", "sent"]) else panic("not two stalls")
    expect first.starts_with("stall sender 174 ") and second.starts_with("stall sender 24 ")
    for stall in [first, second] {
      expect stall.contains("a stop at 192, its stop level, and asks for more at 64, its go level.")
      expect stall.ends_with("in its buffer of 256, as it takes only 64 characters a second.")
      expect not stall.contains("lost") and not stall.contains("earlier caller")
    }

    expect_check("sender", "intact 400 400")
  })
}

test "a stall gives the levels that the machine was set to, apart from what it now holds" {
  with_server(() => {
    plug_both("9600 8N1 flow=rts-cts", "9600 8N1 flow=rts-cts buffer=64 stop=40 go=0 pace=10")
    _ = send("sender", "send {"X".repeat(100)}\n")
    expect stalls_within(:sender, 3s, apart_from: ["data"]) == [
      "stall sender 59 The sender is waiting for sender.cts, which is wired to machine.rts. The "
        + "machine has asked for a stop at 40, its stop level, and asks for more at 0, its go level. "
        + "It now holds 20 characters in its buffer of 64, as it takes only 10 characters a second.",
    ]
  })
}

test "a stall that outlasts the machine may be put down to an earlier caller" {
  with_server(() => {
    plug_both("9600 8N1 flow=xon-xoff", "9600 8N1 flow=xon-xoff buffer=16")
    send_to_paused(:sender, 40)
    wait(200ms)
    _ = send("machine", "unplug\nplug lathe machine 9600 8N1 flow=xon-xoff buffer=16\n")
    stall = the_stall_line(:sender, apart_from: ["damage", "peer"])
    expect stall.starts_with("stall sender 27 ")
    expect stall.ends_with("or the XOFF came from an earlier caller.")
  })
}

test "a stall counts thousands without a comma, and damage counts them with one" {
  with_server(() => {
    plug_both("115200 8N1 flow=rts-cts", "115200 8N1 flow=rts-cts buffer=4096 stop=2000 go=1000")
    _ = send("machine", "pause\n")
    _ = send("sender", long_line.repeat(5))
    stall = the_stall_line(:sender)
    expect stall.starts_with("stall sender 3000 ")
    expect stall.ends_with("It now holds 2000 characters in its buffer of 4096, as it has paused.")
    expect send("sender", "unplug\n")
      == `damage sender 1 2001 The sender queued "X", but it was dropped, as the sender left with `
        + "3,000 characters unsent.\nok\n"
  })
}

test "a machine is stalled by a pin that the sender has dropped, until it's raised" {
  with_server(() => {
    plug_both("9600 8N1 flow=dtr-dsr", "9600 8N1 flow=dtr-dsr")
    _ = send("sender", "drop dtr\n")
    _ = send("machine", `send OK\r\n` + "\n")
    expect the_stall_line(:machine)
      == "stall machine 4 The machine is waiting for machine.dsr, which is wired to sender.dtr. "
        + "The sender has dropped that pin by hand."
    expect data_in(send("sender", "raise dtr\n")) == "OK\r\n"
    _ = send("machine", "")
    expect_check("machine", "intact 4 4")
  })
}

// The pins that callers are told of, and rewiring.
import server/scenarios { close }
import /src/main { data_in, plug_both, plugged_alone, send, with_server }

with scenarios

test "each caller is told of the other, and of the pins that it drives" {
  with_server(() => {
    expect send("machine", "plug lathe machine 4800 7E2 pace=30 buffer=64\n") == plugged_alone
    all_on = "pin cts on\npin dsr on\npin dcd on\n"
    expect send("sender", "plug lathe sender 9600 8N1\n")
      == "{plugged_alone}peer 4800 7E2 flow=none buffer=64 pace=30\n{all_on}"
    expect send("machine", "drop rts\nraise rts\ndrop dtr\n")
      == "peer 9600 8N1 flow=none buffer=256\n{all_on}ok\nok\nok\n"
    expect send("sender", "") == "pin cts off\npin cts on\npin dsr off\npin dcd off\n"
    close("machine")
    expect send("sender", "") == "peer gone\npin cts off\n"
  })
}

test "either caller can rewire the cable" {
  with_server(() => {
    plug_both("9600 8N1", "9600 8N1")
    diagram = "machine.dtr-sender.cts sender.txd-sender.rxd"
    expect send("machine", "wire {diagram}\n")
      == "ok\nwiring {diagram}\npin cts off\npin dsr off\npin dcd off\n"
    expect send("sender", "") == "wiring {diagram}\npin dsr off\npin dcd off\n"
    expect send("machine", "drop rts\ndrop dtr\n") == "ok\nok\n"
    expect send("sender", "") == "pin cts off\n"
    expect data_in(send("sender", "send echo\n")) == "echo"
    expect send("machine", "").lines() == [
      `damage sender 1 1 The sender sent "e", but it never reached the machine: sender.txd isn't wired to machine.rxd.`,
      `damage machine 1 1 The sender received "e", which isn't in what the machine sent. It came from sender.txd, which was wired to sender.rxd.`,
    ]

    expect send("sender", "wire sender.txd\n") == "error sender.txd has only one pin\n"
    expect send("sender", "raise cts\n") == "error you can raise or drop rts or dtr\n"
  })
}

test "a cable keeps its wiring until its last caller leaves" {
  replug = "unplug\nplug lathe sender 9600 8N1\n"
  with_server(() => {
    plug_both("9600 8N1", "9600 8N1")
    _ = send("sender", "wire three-wire\n")
    expect send("sender", replug).starts_with("ok\nok\nwiring three-wire\n")
    _ = send("machine", "unplug\n")
    expect send("sender", replug) == "peer gone\nok\nok\nwiring null-modem\n"
  })
}

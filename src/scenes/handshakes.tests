// Holding a sender for a slow machine, at the machine's own stop and go levels.
import net
import server/scenarios
import /src/escapes
import /src/main {
  Flow, data_in, expect_check, lines_without, listen, next_line, plug_both, send, send_to_paused,
  the_stall_line, told_to_both, with_server,
}

with scenarios

test "a program reaches a slow machine whole, with each handshake" {
  flow = each(Flow.all).label
  with_server(() => {
    plug_both("9600 7E2 flow={flow}", "9600 7E2 flow={flow} buffer=16 pace=100")
    blocks = List.filled_by(20, n => "N{n} G1 X{n}.5\r\n")
    _ = send("sender", blocks.map(block => "send {escapes.escape(block)}\n").join(""))
    expect data_in(listen("machine", 4s)) == blocks.join("")
  })
}

test "a machine holds the sender at its own stop level, and then gets everything" {
  with_server(() => {
    _ = send("machine", "plug lathe machine 9600 8N1 flow=rts-cts buffer=64 stop=40 go=8\n")
    expect send("sender", "plug lathe sender 9600 8N1 flow=rts-cts\n")
      .contains("\npeer 9600 8N1 flow=rts-cts buffer=64 stop=40 go=8\n")
    send_to_paused(:sender, 100)
    stall = the_stall_line(:sender)
    expect stall.starts_with("stall sender 60 ")
    expect stall.contains("40 characters in its buffer of 64")
    expect data_in(send("machine", "resume\n")) == "X".repeat(100)
    _ = send("sender", "")
    expect_check("sender", "intact 100 100")
  })
}

test "a slow machine asks for more at its own go level" {
  with_server(() => {
    _ = send("machine", "plug lathe machine 9600 8N1 flow=dtr-dsr go=5 pace=10 stop=20 buffer=64\n")
    sender = net.connect("127.0.0.1", 8090)
    sender.add("plug lathe sender 9600 8N1 flow=dtr-dsr\n")
    _ = next_line(sender, "peer 9600 8N1 flow=dtr-dsr buffer=64 pace=10 stop=20 go=5\n")

    start = Clock.monotonic()
    sender.add("send {"X".repeat(30)}\n")
    _ = next_line(sender, "pin dsr off\n")
    expect 21ms < Clock.monotonic() - start < 40ms
    _ = next_line(sender, "pin dsr on\n")
    expect 1500ms < Clock.monotonic() - start < 1520ms
    expect data_in(listen("machine", 2s)) == "X".repeat(30)
  })
}

test "a sender has levels too, and go may be 0" {
  with_server(() => {
    plug_both("9600 8N1 flow=xon-xoff stop=100 go=0", "9600 8N1 flow=xon-xoff")
    send_to_paused(:machine, 200)
    expect the_stall_line(:machine).starts_with("stall machine 99 ")
    expect data_in(send("sender", "resume\n")) == "X".repeat(200)
  })
}

test "a level that's left out keeps its default, and isn't in the peer line" {
  (options, told, count, unsent): (Str, Str, Size, Int) = each(
    ("buffer=64 go=40", "buffer=64 go=40", 100, 52),
    ("stop=300 buffer=1000", "buffer=1000 stop=300", 400, 100),
  )

  with_server(() => {
    _ = send("sender", "plug lathe sender 9600 8N1 flow=rts-cts\n")
    _ = send("machine", "plug lathe machine 9600 8N1 flow=rts-cts {options}\n")
    expect send("sender", "").starts_with("peer 9600 8N1 flow=rts-cts {told}\n")
    send_to_paused(:sender, count)
    expect the_stall_line(:sender).starts_with("stall sender {unsent} ")
  })
}

test "with no handshake, a port has levels but never asks for anything" {
  with_server(() => {
    plug_both("9600 8N1", "9600 8N1 buffer=16 stop=8 go=2")
    _ = send("machine", "pause\n")
    heard = send("sender", "send {"X".repeat(30)}\n") + listen("sender", 3s)
    expect lines_without(heard, ["fault", "damage"]) == ["ok", "sent 30"]
    overruns = heard.lines().filter_map(line => line.strip_prefix("fault overrun machine "))
    expect overruns.filter_map(rest => rest.cut(' ').0.to_int()).sum() == 14
    _ = told_to_both(:sender, heard, "sender 1 17")
  })
}

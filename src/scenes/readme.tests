// The example under "Try it" in README.md. Change the two together.
import server/scenarios
import /src/main { data_in, lines_without, listen, send, with_server }

with scenarios

test "README.md's example runs as it's shown" {
  peer = "peer 9600 7E2 flow=rts-cts buffer=256\npin cts on\npin dsr on\npin dcd on\n"
  rewired = "wiring three-wire\npin cts off\npin dsr off\npin dcd off\n"
  stall = "stall sender 10 The sender is waiting for sender.cts, which no output is wired to.\n"
  send_program = `send G1 X5\nM30\n` + "\n"
  with_server(() => {
    expect send("machine", "plug lathe machine 9600 7E2 flow=rts-cts\n")
      == "ok\nwiring null-modem\n"
    expect send("sender", "plug lathe sender 9600 7E2 flow=rts-cts\n")
      == "ok\nwiring null-modem\n{peer}"
    expect send("sender", send_program) == "ok\nsent 10\n"
    expect send("sender", "check sender\n") == "transfer sender intact 10 10\nok\n"
    heard = send("machine", "")
    expect lines_without(heard, ["data"]).join("\n") == peer.trim()
      and data_in(heard) == "G1 X5\nM30\n"

    expect send("sender", "wire three-wire\n") == "ok\n{rewired}"
    expect send("sender", send_program) + listen("sender", 2s) == "ok\n{stall}"
    expect send("machine", "") == rewired + stall
    expect data_in(send("machine", "wire null-modem\n")) == "G1 X5\nM30\n"
  })
}

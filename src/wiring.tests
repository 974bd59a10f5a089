fn pin(name: Str) -> Pin { parse_pin(name) else panic("not a pin") }

// The inputs that are on while only this output is.
fn reached(diagram: Str, output: Str) -> Text {
  var driven = Pins()
  driven.add(pin(output))
  on = Wiring.parse(diagram).carry(driven).list()
  on.filter(each_pin => not each_pin.signal.is_output).map(input => "{input}").join(" ")
}

fn refusal(diagram: Str) -> Text {
  _ = Wiring.parse(diagram) catch problem { return problem.reason }
  "accepted"
}

test "the named diagrams carry each signal where they should" {
  near = each(End.all)
  (here, there) = (near.name, near.other().name)
  expect reached(each("null-modem", "three-wire", "looped"), "{here}.txd") == "{there}.rxd"
  expect reached("null-modem", "{here}.rts") == "{there}.cts"
  expect reached("null-modem", "{here}.dtr") == "{there}.dsr {there}.dcd"
  expect reached("looped", "{here}.rts") == "{here}.cts"
  expect reached("looped", "{here}.dtr") == "{here}.dsr {here}.dcd"
  for signal in ["rts", "dtr"] { expect reached("three-wire", "{here}.{signal}") == "" }
  for signal in ["txd", "rts", "dtr"] { expect reached("straight", "{here}.{signal}") == "" }
}

test "a caller's own diagram is followed" {
  diagram = "machine.dtr-sender.cts-sender.dcd  sender.txd-sender.rxd"
  wiring = Wiring.parse(diagram)
  expect reached(diagram, "machine.dtr") == "sender.cts sender.dcd"
  expect reached(diagram, "machine.rts") == ""
  expect wiring.driver(pin("sender.cts")) == pin("machine.dtr")
  expect wiring.driver(pin("machine.rxd")) is none
}

test "a diagram with no clear meaning is refused" {
  expect refusal("") == "name a diagram, or list its wires"
  expect refusal(each("crossover", "sender.txd-", "sender.gnd-machine.gnd"))
    .starts_with("a diagram")
  expect refusal("sender.txd") == "sender.txd has only one pin"
  expect refusal("sender.dtr-machine.dsr machine.dsr-machine.dcd") == "machine.dsr is named twice"
  expect refusal("sender.rts-machine.rts-sender.cts").contains("two outputs")
  expect refusal("sender.txd-machine.cts").contains("joins a data pin to a handshake pin")
}

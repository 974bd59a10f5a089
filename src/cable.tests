import ./framing { Format }
import ./sampling_model { PortModel }
import ./uart { Baud, LineSettings }

const millisecond: Ticks = ticks.second / 1000

fn setup(baud: Baud, format: Str) -> Setup {
  Setup { line: LineSettings { baud, format: Format.parse(format) else panic("not a format") } }
}

fn connected(sender: Setup, machine: Setup) -> Cable {
  var cable = Cable()
  expect cable.plug(:sender, sender) and cable.plug(:machine, machine)
  cable
}

fn bytes_in(notices: [Notice]) -> List<u8> {
  var bytes = List<u8>()
  for notice in notices {
    if notice is :received(some_bytes) { bytes.extend(some_bytes) }
  }

  bytes
}

fn Cable.take_bytes(edit self, end: End) -> List<u8> { bytes_in(@take_notices(end)) }

fn fitted(bytes: [u8], format: Format) -> List<u8> {
  bytes.map(byte => u8(Int(byte) % (1 << format.data_bits)))
}

test "a character arrives in the middle of its stop bit, and is sent at the end of it" {
  var cable = connected(setup(1000, "8N1"), setup(1000, "8N1"))
  cable.send(:sender, "AB")
  cable.run_for(19 * millisecond / 2 - 1)
  expect cable.take_bytes(:machine) == ""
  cable.run_for(1)
  expect cable.take_bytes(:machine) == "A"

  cable.run_for(21 * millisecond / 2 - 1)
  expect cable.take_bytes(:machine) == "B"
  expect not cable.take_notices(:sender).has(:sent(2))
  cable.run_for(1)
  expect cable.take_notices(:sender) == [:sent(2)]
  expect cable.next_event() == ticks.far_future
}

test "a text with a byte that doesn't fit is refused whole" {
  var cable = connected(setup(9600, "7E1"), setup(9600, "7E1"))
  expect cable.send(:sender, "(Ø5)") fails Unsendable { position: 1, byte: 0xC3 }
  cable.run_for(ticks.second)
  expect cable.take_bytes(:machine) == ""
}

test "pulling the plug cuts a character short" {
  var cable = connected(setup(1000, "8N1"), setup(1000, "8N1"))
  cable.send(:sender, [0, 0])
  cable.run_for(5 * millisecond)
  _ = cable.unplug(:sender)
  cable.run_for(ticks.second)
  expect cable.take_bytes(:machine) == [0xF0]
}

// The standard speeds, and some near 9600 whose bit times are exact too.
const speeds: [Baud] = [50, 110, 300, 2400, 4800, 8800, 9000, 9600, 9900, 10_000, 19_200, 115_200]
type SpeedIndex = Int where 0 <= it < 12

fn model_of(line: LineSettings) -> PortModel {
  Format { data_bits, parity, stop_bits } = line.format
  PortModel { baud: line.baud, data_bits, parity: parity.letter, stop_bits }
}

test "each end receives what sampling the other's bits gives, however time is sliced" (
  ports: [(SpeedIndex, Format, List<u8>); 2],
  slices: List<u32>,
) {
  lines = ports.map(port => LineSettings { baud: speeds[port.0], format: port.1 })
  texts = ports.map(port => fitted(port.2, port.1))
  var cable = connected(Setup { line: lines[0] }, Setup { line: lines[1] })
  for at, end in End.all { cable.send(end, texts[at]) }
  for slice in slices { cable.run_for(slice) }
  cable.run_for(3600 * ticks.second)

  for at, end in End.all {
    expected = sampling_model.sample(model_of(lines[at]), texts[at], model_of(lines[1 - at]))
    expect cable.take_bytes(end.other()) == expected.map(character => character.byte)
  }
}

type WireIndex = Int where 0 <= it < 4

test "a handshake input follows the output on its wire, and no other" (
  input_wires: [WireIndex?; 6],
  changes: List<(End, Control, Bool)>,
) {
  outputs: List<Text> = ["sender.rts", "sender.dtr", "machine.rts", "machine.dtr"]
  inputs = End.all.flat_map(end => ["cts", "dsr", "dcd"].map(name => (end, copy name)))
  var wires = copy outputs
  for at, (end, name) in inputs {
    if input_wires[at] is some(wire) { wires[wire].add("-{end.name}.{name}") }
  }

  var cable = connected(setup(9600, "8N1"), setup(9600, "8N1"))
  cable.rewire(
    Wiring.parse(wires.filter(wire => wire.has('-')).join(" ") + " sender.txd-machine.rxd")
  )

  var is_raised = Map.of(outputs, output => (output, true)), told = Set<(End, Text)>()
  for (end, control, level) in changes {
    cable.set_control(end, control, level)
    is_raised["{end.name}.{control.name}"] = level
    for listener in End.all {
      for notice in cable.take_notices(listener) {
        :pin(signal, is_on) = notice else continue
        input = (listener, copy signal.name)
        expect if is_on { told.add(input) } else { told.swap_remove(input) }
      }
    }

    for at, input in inputs {
      expect told.has(input)
        == (input_wires[at] is some(wire) and is_raised.get(outputs[wire]) == true)
    }
  }
}

test "a caller that doesn't read is left a bounded account that ends with the truth" {
  var cable = connected(setup(9600, "8N1"), setup(9600, "8N1"))
  for count in 0..20_001 { cable.set_control(:machine, :rts, count % 2 == 1) }
  notices = cable.take_notices(:sender)
  expect notices.size == 4096
  expect notices.last() == :pin(:cts, false)
}

test "a slow machine takes characters at its own pace" {
  var cable = connected(setup(9600, "8N1"), Setup { ..setup(9600, "8N1"), pace: 10 })
  cable.send(:sender, "abcdef")
  cable.run_for(250 * millisecond)
  expect cable.take_bytes(:machine) == "abc"
  cable.run_for(ticks.second)
  expect cable.take_bytes(:machine) == "def"
}

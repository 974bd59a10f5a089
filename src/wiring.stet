// A cable's wiring diagram, and how it carries signals from pin to pin.
//
// A pin is *on* when it has a positive voltage. That's a raised handshake signal, or a 0 bit on a
// data pin. A pin that nothing drives is off, so it reads as "stop" or as an idle line.

pub type End = sender | machine

pub fn End.other(self) -> End {
  if self is :sender { :machine } else { :sender }
}

pub table Signal | is_output: Bool | is_data: Bool {
  txd            | true            | true
  rxd            | false           | true
  rts            | true            | false
  cts            | false           | false
  dtr            | true            | false
  dsr            | false           | false
  dcd            | false           | false
}

pub data Pin { end: End, signal: Signal }

pub Pin is Shown {
  fn text(self) -> Text { "{@end.name}.{@signal.name}" }
}

// A set of pins, with a bit for each.
pub type Pins { mask: u16 = 0 }
  claim (@mask & 0x8080) == 0

fn Pin.bit(self) -> u16 { u16(1) << (8 * Int(@end) + Int(@signal)) }

pub Pins is Equal

pub fn Pins.new() -> Pins { Pins {} }

pub fn Pins.has(self, pin: Pin) -> Bool { (@mask & pin.bit()) != 0 }

pub fn Pins.add(edit self, pin: Pin) {
  claim every other: Pin { @has(other) == (other == pin or (old self).has(other)) }

  @mask |= pin.bit()
}

fn Pins.overlaps(self, other: Pins) -> Bool {
  claim result == any pin: Pin { @has(pin) and other.has(pin) }

  spec common = first_pin(@mask & other.mask)
  prove if (@mask & other.mask) != 0 { @has(common) and other.has(common) }
  (@mask & other.mask) != 0
}

spec fn first_pin(mask: u16) -> Pin {
  signal: Signal = match mask.trailing_zeros() % 8 {
    0 => :txd
    1 => :rxd
    2 => :rts
    3 => :cts
    4 => :dtr
    5 => :dsr
    else => :dcd
  }

  Pin { end: if (mask & 0xFF) != 0 { :sender } else { :machine }, signal }
}

fn Pins.list(self) -> List<Pin> {
  End.all.flat_map(end => Signal.all.map(signal => Pin { end, signal })).filter(pin => @has(pin))
}

// Each wire is the set of pins that it joins. `diagram` is how the caller wrote them.
pub type Wiring { wires: List<Pins>, pub readonly diagram: Text }

// Returns the pins that are on, when the callers drive these ones.
pub fn Wiring.carry(self, driven: Pins) -> Pins {
  // A signal reaches every pin that it's wired to, and no other.
  claim every pin: Pin {
    result.has(pin) == any wire in @wires { wire.has(pin) and wire.overlaps(driven) }
  }

  var reached = Pins {}
  for at, wire in @wires {
    invariant every pin: Pin {
      reached.has(pin) == any done in @wires[..at] { done.has(pin) and done.overlaps(driven) }
    }

    if wire.overlaps(driven) { reached.mask |= wire.mask }
  }

  reached
}

pub fn Wiring.joins(self, one: Pin, other: Pin) -> Bool {
  @wires.any(wire => wire.has(one) and wire.has(other))
}

// The output that's wired to this input.
pub fn Wiring.driver(self, input: Pin) -> Pin? {
  wire = try @wires.first_where(wire => wire.has(input))
  wire.list().first_where(pin => pin.signal.is_output)
}

pub data BadWiring { reason: Text }

const crossed_data: Text = "sender.txd-machine.rxd machine.txd-sender.rxd"

fn named_diagram(name: Str) -> Text? {
  match name {
    "null-modem" => crossed_data
      + " sender.rts-machine.cts machine.rts-sender.cts"
      + " sender.dtr-machine.dsr-machine.dcd machine.dtr-sender.dsr-sender.dcd"
    "three-wire" => crossed_data
    // Each end answers its own handshake, so it's never told to stop.
    "looped" => crossed_data
      + " sender.rts-sender.cts machine.rts-machine.cts"
      + " sender.dtr-sender.dsr-sender.dcd machine.dtr-machine.dsr-machine.dcd"
    "straight" => Signal.all.map(signal => "sender.{signal.name}-machine.{signal.name}").join(" ")
    else => none
  }
}

pub fn Wiring.null_modem() -> Wiring {
  Wiring.parse("null-modem") catch _ { panic("the null-modem diagram is invalid") }
}

// Reads a diagram's name, or wires such as `sender.txd-machine.rxd` with spaces between them.
pub fn Wiring.parse(text: Str) -> Wiring fails BadWiring {
  diagram: Text = named_diagram(text) else text
  var used = Pins {}, wires = List<Pins>()
  for word in diagram.words() { wires.push(parse_wire(word, edit used)) }
  if wires.is_empty() {
    fail BadWiring { reason: "name a diagram, or list its wires" }
  }

  Wiring { wires, diagram: text }
}

fn parse_wire(text: Str, edit used: Pins) -> Pins fails BadWiring {
  var wire = Pins {}
  for name in text.split('-') {
    pin = parse_pin(name) else fail BadWiring {
      reason: "a diagram is null-modem, three-wire, looped, straight or wires like {crossed_data}",
    }

    if used.has(pin) { fail BadWiring { reason: "{pin} is named twice" } }
    used.add(pin)
    wire.add(pin)
  }

  if wire_problem(wire.list()) is some(problem) { fail BadWiring { reason: "{text} {problem}" } }
  wire
}

fn wire_problem(pins: [Pin]) -> Str? {
  outputs = pins.count(pin => pin.signal.is_output)
  data_pins = pins.count(pin => pin.signal.is_data)
  if pins.size < 2 { return "has only one pin" }
  if 1 < outputs < pins.size { return "has two outputs that would fight over an input" }
  if 0 < data_pins < pins.size { return "joins a data pin to a handshake pin" }
  none
}

fn parse_pin(text: Str) -> Pin? {
  (end, signal) = text.cut('.')
  Pin { end: try End.from_name(end), signal: try Signal.from_name(try signal) }
}

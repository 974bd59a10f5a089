// A cable's wiring diagram, and how it carries signals from pin to pin.
//
// A pin is *on* when it has a positive voltage. That's a raised handshake signal, or a 0 bit on a
// data pin. A pin that nothing drives is off, so it reads as "stop" or as an idle line.

pub type End = sender | machine

pub fn End.other(self) -> End {
  if self is :sender { :machine } else { :sender }
}

pub table Signal | is_output: Bool | is_data: Bool {
  txd            | true            | true
  rxd            | false           | true
  rts            | true            | false
  cts            | false           | false
  dtr            | true            | false
  dsr            | false           | false
  dcd            | false           | false
}

pub data Pin { end: End, signal: Signal }

pub Pin is Shown {
  fn text(self) -> Text { "{@end.name}.{@signal.name}" }
}

// A set of pins, with a bit for each.
pub type Pins { mask: u16 = 0 }
  claim (@mask & 0x8080) == 0

fn Pin.bit(self) -> u16 { u16(1) << (8 * Int(@end) + Int(@signal)) }

// RXD, CTS, DSR and DCD.
const input_bits: u16 = 0b0110_1010

pub Pins is Equal

pub fn Pins.new() -> Pins { Pins {} }

pub fn Pins.has(self, pin: Pin) -> Bool { (@mask & pin.bit()) != 0 }

pub fn Pins.add(edit self, pin: Pin) {
  claim every other: Pin { @has(other) == (other == pin or (old self).has(other)) }

  @mask |= pin.bit()
}

pub fn Pins.inputs_at(self, end: End) -> Pins {
  claim every pin: Pin {
    result.has(pin) == (@has(pin) and pin.end == end and not pin.signal.is_output)
  }

  Pins { mask: @mask & (input_bits << (8 * Int(end))) }
}

fn Pins.overlaps(self, other: Pins) -> Bool {
  claim result == any pin: Pin { @has(pin) and other.has(pin) }

  spec common = first_pin(@mask & other.mask)
  prove if (@mask & other.mask) != 0 { @has(common) and other.has(common) }
  (@mask & other.mask) != 0
}

spec fn first_pin(mask: u16) -> Pin {
  signal: Signal = match mask.trailing_zeros() % 8 {
    0 => :txd
    1 => :rxd
    2 => :rts
    3 => :cts
    4 => :dtr
    5 => :dsr
    else => :dcd
  }

  Pin { end: if (mask & 0xFF) != 0 { :sender } else { :machine }, signal }
}

fn Pins.list(self) -> List<Pin> {
  claim every pin: Pin { result.has(pin) == @has(pin) }

  End.all.flat_map(end => Signal.all.map(signal => Pin { end, signal })).filter(pin => @has(pin))
}

// Each wire is the set of pins that it joins. `diagram` is how the caller wrote them.
pub type Wiring { wires: List<Pins>, pub readonly diagram: Text }
  // No pin is on two wires, so a signal can't get from one to another.
  claim are_apart(@wires)
  claim every wire in @wires { is_sound(wire) }

spec fn are_apart(wires: [Pins]) -> Bool {
  every later in 0..wires.size {
    every earlier in 0..later { (wires[earlier].mask & wires[later].mask) == 0 }
  }
}

// No input has two outputs, and data never meets a handshake.
spec fn is_sound(wire: Pins) -> Bool {
  every one: Pin {
    every other: Pin {
      if wire.has(one) and wire.has(other) {
        one.signal.is_data == other.signal.is_data
          and (one == other
            or not one.signal.is_output
            or not other.signal.is_output
            or every pin: Pin {
              if wire.has(pin) { pin.signal.is_output }
            })
      }
    }
  }
}

// Returns the pins that are on, when the callers drive these ones.
pub fn Wiring.carry(self, driven: Pins) -> Pins {
  // A signal reaches every pin that it's wired to, and no other.
  claim every pin: Pin {
    result.has(pin) == any wire in @wires { wire.has(pin) and wire.overlaps(driven) }
  }

  // So an input follows the output on its wire, whatever the other outputs do.
  claim if driven.are_outputs() { @connects(driven, result) }

  var reached = Pins {}
  for at, wire in @wires {
    invariant every pin: Pin {
      reached.has(pin) == any done in @wires[..at] { done.has(pin) and done.overlaps(driven) }
    }

    if wire.overlaps(driven) { reached.mask |= wire.mask }
  }

  reached
}

pub spec fn Pins.are_outputs(self) -> Bool {
  every pin: Pin {
    if @has(pin) { pin.signal.is_output }
  }
}

// Whether this output is the one that drives this input.
pub spec fn Wiring.feeds(self, output: Pin, input: Pin) -> Bool {
  claim if result { output.signal.is_data == input.signal.is_data }

  output.signal.is_output and not input.signal.is_output and @joins(output, input)
}

pub proof fn an_input_has_one_output(wiring: Wiring, input: Pin) {
  claim every one: Pin {
    every other: Pin {
      if wiring.feeds(one, input) and wiring.feeds(other, input) { one == other }
    }
  }
}

// Whether each input is as its output is, or is off if it has none.
pub spec fn Wiring.connects(self, driven: Pins, reached: Pins) -> Bool {
  every input: Pin {
    (every output: Pin {
      if @feeds(output, input) { reached.has(input) == driven.has(output) }
    })
      and if reached.has(input) and not input.signal.is_output {
        any output: Pin { @feeds(output, input) }
      }
  }
}

pub fn Wiring.joins(self, one: Pin, other: Pin) -> Bool {
  claim result == any wire in @wires { wire.has(one) and wire.has(other) }

  @wires.any(wire => wire.has(one) and wire.has(other))
}

// The output that's wired to this input.
pub fn Wiring.driver(self, input: Pin) -> Pin? {
  wire = try @wires.first_where(wire => wire.has(input))
  wire.list().first_where(pin => pin.signal.is_output)
}

pub data BadWiring { reason: Text }

const crossed_data: Text = "sender.txd-machine.rxd machine.txd-sender.rxd"

fn named_diagram(name: Str) -> Text? {
  match name {
    "null-modem" => crossed_data
      + " sender.rts-machine.cts machine.rts-sender.cts"
      + " sender.dtr-machine.dsr-machine.dcd machine.dtr-sender.dsr-sender.dcd"
    "three-wire" => crossed_data
    // Each end answers its own handshake, so it's never told to stop.
    "looped" => crossed_data
      + " sender.rts-sender.cts machine.rts-machine.cts"
      + " sender.dtr-sender.dsr-sender.dcd machine.dtr-machine.dsr-machine.dcd"
    "straight" => Signal.all.map(signal => "sender.{signal.name}-machine.{signal.name}").join(" ")
    else => none
  }
}

const null_modem: Wiring = Wiring.parse("null-modem") catch _ {
  panic("the null-modem diagram is invalid")
}

pub fn Wiring.null_modem() -> Wiring {
  claim result.is_crossed()

  null_modem
}

// Whether each end's data and both of its handshakes reach the other end.
pub spec fn Wiring.is_crossed(self) -> Bool {
  every end: End {
    @feeds(Pin { end, signal: :txd }, Pin { end: end.other(), signal: :rxd })
      and @feeds(Pin { end, signal: :rts }, Pin { end: end.other(), signal: :cts })
      and @feeds(Pin { end, signal: :dtr }, Pin { end: end.other(), signal: :dsr })
  }
}

// Reads a diagram's name, or wires such as `sender.txd-machine.rxd` with spaces between them.
pub fn Wiring.parse(text: Str) -> Wiring fails BadWiring {
  // Each word is one wire, which has just the pins that the word lists.
  claim if succeeds {
    are_listed(result.wires, (named_diagram(text) else text).word_list())
  }

  diagram: Text = named_diagram(text) else text
  var used = Pins {}, wires = List<Pins>()
  spec words = diagram.word_list()
  for word in diagram.words() {
    invariant wires.size <= words.size and _rest.remaining() == words[wires.size..]
    invariant are_listed(wires, words[..wires.size]) and are_apart(wires)
    invariant every wire in wires { is_sound(wire) and (wire.mask & used.mask) == wire.mask }

    wires.push(parse_wire(word, edit used))
  }

  if wires.is_empty() {
    fail BadWiring { reason: "name a diagram, or list its wires" }
  }

  Wiring { wires, diagram: text }
}

spec fn are_listed(wires: [Pins], words: [[u8]]) -> Bool {
  wires.size == words.size
    and every at in 0..words.size { is_listed(wires[at], words[at].parts('-')) }
}

spec fn is_listed(wire: Pins, names: [[u8]]) -> Bool {
  every pin: Pin { wire.has(pin) == names.has(name_of(pin)) }
}

spec fn name_of(pin: Pin) -> [u8] { pin.end.name.bytes + ['.'] + pin.signal.name.bytes }

fn parse_wire(text: Str, edit used: Pins) -> Pins fails BadWiring {
  claim if succeeds { is_listed(result, text.parts('-')) and is_sound(result) }
  claim if succeeds {
    (result.mask & old used.mask) == 0 and used.mask == (old used.mask | result.mask)
  }

  var wire = Pins {}
  spec names = text.parts('-')
  for name in text.split('-') {
    invariant is_listed(wire, names[..names.size - _rest.remaining().size])
    invariant (wire.mask & old used.mask) == 0 and used.mask == (old used.mask | wire.mask)

    pin = parse_pin(name) else fail BadWiring {
      reason: "a diagram is null-modem, three-wire, looped, straight or wires like {crossed_data}",
    }

    if used.has(pin) { fail BadWiring { reason: "{pin} is named twice" } }
    used.add(pin)
    wire.add(pin)
  }

  if wire_problem(wire.list()) is some(problem) { fail BadWiring { reason: "{text} {problem}" } }
  wire
}

fn wire_problem(pins: [Pin]) -> Str? {
  claim if result is none {
    every one in pins {
      every other in pins {
        one.signal.is_data == other.signal.is_data
          and (one == other
            or not one.signal.is_output
            or not other.signal.is_output
            or every pin in pins { pin.signal.is_output })
      }
    }
  }

  outputs = pins.count(pin => pin.signal.is_output)
  data_pins = pins.count(pin => pin.signal.is_data)
  if pins.size < 2 { return "has only one pin" }
  if 1 < outputs < pins.size { return "has two outputs that would fight over an input" }
  if 0 < data_pins < pins.size { return "joins a data pin to a handshake pin" }
  none
}

fn parse_pin(text: Str) -> Pin? {
  claim every pin: Pin { (result == pin) == (text == name_of(pin)) }

  (end, signal) = text.cut('.')
  Pin { end: try End.from_name(end), signal: try Signal.from_name(try signal) }
}

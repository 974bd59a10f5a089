// Works out why something went wrong on a cable, and says so in a technician's words.
import ./circuit { Circuit }
import ./device { Arrival, Caller, Device }
import ./escapes
import ./framing { Bits, Format, is_set }
import ./wiring { Pin }

pub fn framing_error(circuit: Circuit, listener: Device, arrival: Arrival) -> Text {
  "{sampled(listener, arrival)}, but a stop bit has to be 1. {why_garbled(circuit, listener)}."
}

pub fn parity_error(circuit: Circuit, listener: Device, arrival: Arrival) -> Text {
  parity = listener.setup.line.format.parity.name
  "{sampled(listener, arrival)}, which isn't {parity} parity. {why_garbled(circuit, listener)}."
}

pub fn overrun(circuit: Circuit, listener: Device) -> Text {
  "The {listener.end.name} lost character {listener.received_count}: its buffer of "
    + "{listener.buffer.capacity} was full, as {why_slow(listener)}. {why_no_stop(circuit, listener)}."
}

pub fn unheard(circuit: Circuit, talker: Device) -> Text {
  (output, far_end) = (talker.pin(:txd), talker.end.other())
  reason = if circuit.wiring.joins(output, Pin { end: far_end, signal: :rxd }) {
    "nobody is plugged in as the {far_end.name}"
  } else {
    "{output} isn't wired to {far_end.name}.rxd"
  }

  "The {talker.end.name} is sending to nobody: {reason}."
}

pub fn stall(circuit: Circuit, talker: Device) -> Text {
  input = talker.pin(talker.setup.handshake.input else :rxd)
  awaited = if input.signal is :rxd { "an XON on {input}" } else { "{input}" }
  "The {talker.end.name} is waiting for {awaited}, {wired_to(circuit, input)}.{why_no_go(circuit, input)}"
}

// Returns a sentence with a space before it, or nothing if the wiring is explanation enough.
fn why_no_go(circuit: Circuit, input: Pin) -> Text {
  output = circuit.wiring.driver(input) else return ""
  name = output.end.name
  holder = circuit.device(output.end) else return " Nobody is plugged in as the {name}."
  is_xon_awaited = input.signal is :rxd
  if not is_xon_awaited and not holder.is_raised(output.signal) {
    return " The {name} has dropped that pin by hand."
  }

  if not is_xon_awaited or (holder.setup.handshake is :xon_xoff and holder.buffer.wants_stop) {
    return " The {name} has asked for a stop with {holder.buffer.bytes.size()} characters in its "
      + "buffer of {holder.buffer.capacity}, as {why_slow(holder)}."
  }

  if mismatch(holder.caller(), circuit.plugged(input.end).caller()) is some(text) {
    " The XOFF may have been garbage, or the XON garbled, because {text}."
  } else if holder.setup.handshake is :xon_xoff {
    " The {name} wants more, so its XON was lost, or the XOFF came from an earlier caller."
  } else {
    " The {name} doesn't use xon-xoff, so it has to send the XON as data."
  }
}

fn sampled(listener: Device, arrival: Arrival) -> Text {
  bits = bit_groups(listener.setup.line.format, arrival.samples)
  "The {listener.end.name} sampled {bits} as character {listener.received_count} "
    + "({escapes.escape([arrival.character.byte])})"
}

// The bits in the order that they came, with the start, data, parity and stop bits set apart.
fn bit_groups(format: Format, bits: Bits) -> Text {
  var text = ""
  for at in 0..=format.stop_position() {
    if at == 1 or at > format.data_bits { text.add(" ") }
    text.add(if is_set(bits, at) { "1" } else { "0" })
  }

  text
}

// Stop bits are left out, since a receiver only samples the first.
fn mismatch(talker: Caller, listener: Caller) -> Text? {
  (sent, heard) = (talker.setup.line, listener.setup.line)
  var differences = List<Str>()
  if sent.baud != heard.baud { differences.push("speed") }
  if sent.format.data_bits != heard.format.data_bits { differences.push("character size") }
  if sent.format.parity != heard.format.parity { differences.push("parity") }
  last = try differences.pop()
  list = if differences.is_empty() { "{last}" } else { "{differences.join(", ")} and {last}" }
  "the {talker.end.name} sends at {sent} and the {listener.end.name} listens at {heard}, "
    + "which differ in {list}"
}

fn why_garbled(circuit: Circuit, listener: Device) -> Text {
  if mismatch(circuit.talker(listener.end), listener.caller()) is some(text) {
    "That's because {text}"
  } else {
    "The cable was plugged in, unplugged or rewired in the middle of a character"
  }
}

fn why_slow(listener: Device) -> Text {
  if listener.is_paused { return "it has paused" }
  if listener.outbox.is_backed_up() { return "it isn't reading its connection" }
  pace = listener.setup.pace else return "it has only just resumed"
  "it takes only {pace.with_noun("character", "characters")} a second"
}

fn why_no_stop(circuit: Circuit, listener: Device) -> Text {
  handshake = listener.setup.handshake
  if handshake is :off { return "It uses no handshake, so it couldn't ask for a stop" }

  stop_pin = listener.pin(handshake.output else :txd)
  request = if handshake is :xon_xoff {
    "It sent XOFF on {stop_pin}"
  } else {
    "It dropped {stop_pin}"
  }

  "{request}, but {why_stop_is_ignored(circuit, stop_pin, listener.caller())}"
}

fn why_stop_is_ignored(circuit: Circuit, stop_pin: Pin, listener: Caller) -> Text {
  talker = circuit.talker(listener.end)
  handshake = talker.setup.handshake
  if handshake is :off { return "the {talker.end.name} uses no handshake" }

  watched = Pin { end: talker.end, signal: handshake.input else :rxd }
  if not circuit.wiring.joins(stop_pin, watched) {
    return "the {talker.end.name} uses {handshake.label} and watches {watched}, {wired_to(circuit, watched)}"
  }

  // An XOFF is garbled on its way back. A pin gets through, but garbage can outnumber what was
  // sent.
  garbled = if handshake is :xon_xoff {
    mismatch(listener, talker)
  } else {
    mismatch(talker, listener)
  }

  garbled else "the {talker.end.name} missed it, as the cable was plugged in or rewired since"
}

fn wired_to(circuit: Circuit, input: Pin) -> Text {
  output = circuit.wiring.driver(input) else return "which no output is wired to"
  "which is wired to {output}"
}

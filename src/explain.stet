// Works out why something went wrong on a cable, and says so in a technician's words. The public
// functions return whole sentences. Their helpers leave the spaces and the last full stop to them.
import ./circuit { Circuit }
import ./device { Arrival, Caller, Device }
import ./escapes
import ./framing { Bits, Character, Format, is_set }
import ./handshake { xoff }
import ./transfer { Harm, Source }
import ./wiring { End, Pin }

pub fn framing_error(circuit: Circuit, listener: Device, arrival: Arrival) -> Text {
  cause = why_garbled(circuit.talker(listener.end), listener)
  "{sampled(listener, arrival)}, but a stop bit has to be 1. {cause}."
}

pub fn parity_error(circuit: Circuit, listener: Device, arrival: Arrival) -> Text {
  parity = listener.setup.line.format.parity.name
  cause = why_garbled(circuit.talker(listener.end), listener)
  "{sampled(listener, arrival)}, which isn't {parity} parity. {cause}."
}

pub fn overrun(circuit: Circuit, listener: Device) -> Text {
  "The {listener.end.name} lost character {listener.received_count}: {why_lost(circuit, listener)}."
}

fn why_lost(circuit: Circuit, listener: Device) -> Text {
  "its buffer of {listener.buffer.capacity} was full, as {why_slow(listener)}. "
    + why_no_stop(circuit, listener)
}

pub fn unheard(circuit: Circuit, talker: Device) -> Text {
  "The {talker.end.name} is sending to nobody: {why_unheard(circuit, talker.end)}."
}

fn why_unheard(circuit: Circuit, from: End) -> Text {
  (output, far_end) = (Pin { end: from, signal: :txd }, from.other())
  if circuit.wiring.joins(output, Pin { end: far_end, signal: :rxd }) {
    "nobody is plugged in as the {far_end.name}"
  } else {
    "{output} isn't wired to {far_end.name}.rxd"
  }
}

// `talker` is the caller whose transfer it is, and may have left.
pub fn damage(circuit: Circuit, talker: Caller, harm: Harm) -> Text {
  name = talker.end.name
  match harm {
    :spoiled(sent, arrival) =>
      "The {name} sent {quoted(sent)}, but {spoiled(circuit, talker, sent, arrival)}."
    :missed(sent) => "The {name} sent {quoted(sent)}, but {missed(circuit, talker)}."
    :extra(arrival, source) =>
      "The {talker.end.other().name} received {received(arrival)}, which isn't in what the {name} "
        + "sent. {why_extra(circuit, talker, arrival, source)}."
    :abandoned(sent) => {
      next = sent else circuit.plugged(talker.end).first_unsent() else panic("nothing was left")
      "The {name} sent {quoted(next)}, but the {talker.end.other().name} left without taking it."
    }
  }
}

// `byte` is the first that's still queued.
pub fn dropped(leaver: Device, byte: u8) -> Text {
  (name, unsent) = (leaver.end.name, leaver.unsent_count().with_noun("character", "characters"))
  "The {name} queued {quoted(byte)}, but it was dropped, as the {name} left with {unsent} unsent."
}

// Adds to the explanation of a leaver's damage, unless it had finished sending.
pub fn cut_short(leaver: Device, explanation: Str) -> Text {
  if leaver.transmission is none { return explanation }
  queued = leaver.unsent_count().with_noun("more character", "more characters")
  "{explanation} The {leaver.end.name} left partway through a character, with {queued} queued."
}

fn spoiled(circuit: Circuit, talker: Caller, sent: u8, arrival: Arrival) -> Text {
  listener = circuit.plugged(talker.end.other())
  (name, byte) = (listener.end.name, arrival.character.byte)
  if arrival.is_lost { return "the {name} lost it: {why_lost(circuit, listener)}" }

  garbled = why_garbled(talker, listener)
  if not arrival.is_signal { return "the {name} received {received(arrival)}. {garbled}" }
  if byte != sent {
    return "the {name}, which uses xon-xoff, took it for {signal_name(byte)}. {garbled}"
  }

  "the {name} took it for {signal_name(byte)}. That's because {handshakes(talker, listener)}"
}

fn missed(circuit: Circuit, talker: Caller) -> Text {
  far_end = talker.end.other()
  if not circuit.reaches_other_end(talker.end) {
    return "it never reached the {far_end.name}: {why_unheard(circuit, talker.end)}"
  }

  "the {far_end.name}'s sampling missed it. {why_garbled(talker, circuit.plugged(far_end))}"
}

fn why_extra(circuit: Circuit, talker: Caller, arrival: Arrival, source: Source) -> Text {
  listener = circuit.plugged(talker.end.other())
  match source {
    :text => why_garbled(talker, listener)
    :echo => "It came from {listener.pin(:txd)}, which was wired to {listener.pin(:rxd)}"
    :signal(byte) => {
      origin = "It came from the {talker.end.name}'s {signal_name(byte)}"
      if arrival.character == (Character { byte }) {
        "{origin}, as {handshakes(talker, listener)}"
      } else {
        "{origin}, under xon-xoff. {why_garbled(talker, listener)}"
      }
    }
  }
}

fn quoted(byte: u8) -> Text { "\"{escapes.escape([byte])}\"" }

fn received(arrival: Arrival) -> Text {
  Character { byte, has_framing_error, has_parity_error } = arrival.character
  errors: Str = match (has_framing_error, has_parity_error) {
    (true, true) => " with framing and parity errors"
    (true, false) => " with a framing error"
    (false, true) => " with a parity error"
    (false, false) => ""
  }

  "{quoted(byte)}{errors}"
}

fn signal_name(byte: u8) -> Str {
  if byte == xoff { "XOFF" } else { "XON" }
}

fn handshakes(talker: Caller, listener: Device) -> Text {
  "the {talker.end.name}'s handshake is {talker.setup.handshake.label} and the "
    + "{listener.end.name}'s is {listener.setup.handshake.label}"
}

pub fn stall(circuit: Circuit, talker: Device) -> Text {
  input = talker.pin(talker.setup.handshake.input else :rxd)
  awaited = if input.signal is :rxd { "an XON on {input}" } else { "{input}" }
  waiting = "The {talker.end.name} is waiting for {awaited}, {wired_to(circuit, input)}."
  if why_no_go(circuit, input) is some(cause) { "{waiting} {cause}." } else { waiting }
}

// Returns none if the wiring is explanation enough.
fn why_no_go(circuit: Circuit, input: Pin) -> Text? {
  output = circuit.wiring.driver(input) else return none
  name = output.end.name
  holder = circuit.device(output.end) else return "Nobody is plugged in as the {name}"
  is_xon_awaited = input.signal is :rxd
  if not is_xon_awaited and not holder.is_raised(output.signal) {
    return "The {name} has dropped that pin by hand"
  }

  if not is_xon_awaited or holder.has_xoff_in_force() { return why_stopped(holder) }
  if mismatch(holder.caller(), circuit.plugged(input.end).caller()) is some(text) {
    "The XOFF may have been garbage, or the XON garbled, because {text}"
  } else if holder.setup.handshake is not :xon_xoff {
    "The {name} doesn't use xon-xoff, so it has to send the XON as data"
  } else if circuit.was_unplugged_or_rewired {
    "The {name} wants more, so its XON was lost, or the XOFF came from an earlier caller"
  } else {
    "The {name} wants more. The XOFF was garbage, as the {input.end.name} plugged in partway "
      + "through a character"
  }
}

fn why_stopped(holder: Device) -> Text {
  buffer = holder.buffer
  count = buffer.bytes.size()

  // `with_noun` would write 2,000, where the levels and the size beside it have no comma.
  noun = if count == 1 { "character" } else { "characters" }
  "The {holder.end.name} has asked for a stop at {buffer.stop_level}, its stop level, and asks for "
    + "more at {buffer.go_level}, its go level. It now holds {count} {noun} in its buffer of "
    + "{buffer.capacity}, as {why_slow(holder)}"
}

fn sampled(listener: Device, arrival: Arrival) -> Text {
  bits = bit_groups(listener.setup.line.format, arrival.samples)
  "The {listener.end.name} sampled {bits} as character {listener.received_count} "
    + "({escapes.escape([arrival.character.byte])})"
}

// The bits in the order that they came, with the start, data, parity and stop bits set apart.
fn bit_groups(format: Format, bits: Bits) -> Text {
  var text = ""
  for at in 0..=format.stop_position() {
    if at == 1 or at > format.data_bits { text.add(" ") }
    text.add(if is_set(bits, at) { "1" } else { "0" })
  }

  text
}

// Stop bits are left out, since a receiver only samples the first.
fn mismatch(talker: Caller, listener: Caller) -> Text? {
  (sent, heard) = (talker.setup.line, listener.setup.line)
  var differences = List<Str>()
  if sent.baud != heard.baud { differences.push("speed") }
  if sent.format.data_bits != heard.format.data_bits { differences.push("character size") }
  if sent.format.parity != heard.format.parity { differences.push("parity") }
  last = try differences.pop()
  list = if differences.is_empty() { "{last}" } else { "{differences.join(", ")} and {last}" }
  "the {talker.end.name} sends at {sent} and the {listener.end.name} listens at {heard}, "
    + "which differ in {list}"
}

fn why_garbled(talker: Caller, listener: Device) -> Text {
  if mismatch(talker, listener.caller()) is some(text) {
    "That's because {text}"
  } else {
    "The cable was plugged in, unplugged or rewired in the middle of a character"
  }
}

fn why_slow(listener: Device) -> Text {
  if listener.is_paused { return "it has paused" }
  if listener.outbox.is_backed_up() { return "it isn't reading its connection" }
  pace = listener.setup.pace else return "it has only just resumed"
  "it takes only {pace.with_noun("character", "characters")} a second"
}

fn why_no_stop(circuit: Circuit, listener: Device) -> Text {
  handshake = listener.setup.handshake
  if handshake is :off { return "It uses no handshake, so it couldn't ask for a stop" }

  stop_pin = listener.pin(handshake.output else :txd)
  request = if handshake is :xon_xoff {
    "It sent XOFF on {stop_pin}"
  } else {
    "It dropped {stop_pin}"
  }

  "{request}, but {why_stop_is_ignored(circuit, stop_pin, listener.caller())}"
}

fn why_stop_is_ignored(circuit: Circuit, stop_pin: Pin, listener: Caller) -> Text {
  talker = circuit.talker(listener.end)
  handshake = talker.setup.handshake
  if handshake is :off { return "the {talker.end.name} uses no handshake" }

  watched = Pin { end: talker.end, signal: handshake.input else :rxd }
  if not circuit.wiring.joins(stop_pin, watched) {
    return "the {talker.end.name} uses {handshake.label} and watches {watched}, {wired_to(circuit, watched)}"
  }

  // An XOFF is garbled on its way back. A pin gets through, but garbage can outnumber what was
  // sent.
  garbled = if handshake is :xon_xoff {
    mismatch(listener, talker)
  } else {
    mismatch(talker, listener)
  }

  garbled else "the {talker.end.name} missed it, as the cable was plugged in or rewired since"
}

fn wired_to(circuit: Circuit, input: Pin) -> Text {
  output = circuit.wiring.driver(input) else return "which no output is wired to"
  "which is wired to {output}"
}

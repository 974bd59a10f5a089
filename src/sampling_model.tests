// A slow, plain account of what a receiver gets, which shares no code with the relay. Bits are
// written out as text, and time is counted in whatever unit the caller chooses.

// `parity` is one of N, E, O, M and S.
pub data PortModel { baud: Int, data_bits: Int, parity: Text, stop_bits: Int }
pub data Sent { start: Int, byte: u8 }
pub data Sampled { fell_at: Int, time: Int, byte: u8, is_parity_wrong: Bool, is_stop_wrong: Bool }

fn parity_text(port: PortModel, data_text: Str) -> Str {
  has_odd_ones = data_text.count("1") % 2 == 1
  match port.parity {
    "N" => ""
    "E" => if has_odd_ones { "1" } else { "0" }
    "O" => if has_odd_ones { "0" } else { "1" }
    "M" => "1"
    else => "0"
  }
}

fn character_text(port: PortModel, byte: u8) -> Text {
  data_text = List.filled_by(port.data_bits, at => "{(Int(byte) >> at) % 2}").join("")
  "0{data_text}{parity_text(port, data_text)}{"1".repeat(port.stop_bits)}"
}

// In ticks, by the rule in README.md.
fn half_bit(port: PortModel) -> Int { (4_752_000_000 + port.baud - 1) / port.baud }

// In ticks.
pub fn character_time(port: PortModel) -> Int { 2 * half_bit(port) * character_text(port, 0).size }

// What `listener` gets when `talker` sends these bytes without a gap. Nothing is rounded, as the
// unit of time is 1 / (2 * talker.baud * listener.baud) seconds.
pub fn sample(talker: PortModel, bytes: [u8], listener: PortModel) -> List<Sampled> {
  sent_bit = 2 * listener.baud
  length = sent_bit * character_text(talker, 0).size
  sent = List.filled_by(bytes.size, at => Sent { start: at * length, byte: bytes[at] })
  sample_wire(wire_of(talker, sent, sent_bit), listener, talker.baud)
}

// How many of those bytes come before the first that doesn't arrive soundly, or before an extra
// one. A character has to be sampled while it's on the line, so another that's like it can't stand
// in.
pub fn first_damage(talker: PortModel, bytes: [u8], listener: PortModel) -> Int? {
  length = 2 * listener.baud * character_text(talker, 0).size
  sampled = sample(talker, bytes, listener)
  for at, one in sampled {
    is_sound = not one.is_parity_wrong and not one.is_stop_wrong
    if bytes.get(at) != one.byte or not is_sound or one.fell_at >= (at + 1) * length { return at }
    if one.time < at * length { return at }
  }

  if sampled.size < bytes.size { sampled.size } else { none }
}

// What `listener` gets when `talker` starts each character at the given tick.
pub fn sample_in_ticks(talker: PortModel, sent: [Sent], listener: PortModel) -> List<Sampled> {
  sample_wire(wire_of(talker, sent, 2 * half_bit(talker)), listener, half_bit(listener))
}

// The line stays at `level` until the next bit starts, so a stop bit lasts through any gap.
data Bit { start: Int, level: u8 }

fn wire_of(talker: PortModel, sent: [Sent], bit_time: Int) -> List<Bit> {
  sent.flat_map(character => {
    text = character_text(talker, character.byte)
    List.filled_by(text.size, at => Bit { start: character.start + at * bit_time, level: text[at] })
  })
}

fn level_at(wire: [Bit], time: Int) -> u8 {
  wire.get(wire.partition_point(bit => bit.start <= time) - 1)?.level else '1'
}

fn sample_wire(wire: [Bit], listener: PortModel, half_read_bit: Int) -> List<Sampled> {
  sample_count = 2 + listener.data_bits + if listener.parity == "N" { 0 } else { 1 }

  var characters = List<Sampled>(), busy_until = -1
  for bit in wire {
    is_falling = bit.level == '0' and level_at(wire, bit.start - 1) == '1'
    if not is_falling or bit.start <= busy_until { continue }

    times = List.filled_by(sample_count, n => bit.start + (2 * n + 1) * half_read_bit)
    seen = times.map(time => "{Char(level_at(wire, time))}").join("")
    if seen.starts_with("1") {
      busy_until = times[0]
      continue
    }

    busy_until = times[sample_count - 1]
    data_text = seen[1..1 + listener.data_bits]
    characters.push(Sampled {
      fell_at: bit.start,
      time: busy_until,
      byte: u8(data_text.bytes.reversed().parse_digits(2) else panic("not binary")),
      is_parity_wrong: seen[1 + listener.data_bits..seen.size - 1]
        != parity_text(listener, data_text),
      is_stop_wrong: seen.ends_with("0"),
    })
  }

  characters
}

// The characters that find room in a buffer, which gives one up every `gap` ticks at most.
pub fn buffered(arrived: [Sampled], capacity: Int, gap: Int) -> List<u8> {
  var kept = List<u8>(), taken_at = List<Int>()
  for character in arrived {
    is_full = taken_at.get(taken_at.size - capacity) is some(time) and time >= character.time
    if is_full { continue }
    kept.push(character.byte)
    taken_at.push(max(character.time, taken_at.last().map(time => time + gap) else 0))
  }

  kept
}

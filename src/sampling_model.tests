// A slow, plain account of what a receiver gets, which shares no code with the relay. Bits are
// written out as text, and time is counted in exact fractions.

// `parity` is one of N, E, O, M and S.
pub data PortModel { baud: Int, data_bits: Int, parity: Text, stop_bits: Int }
pub data Sampled { byte: u8, is_parity_wrong: Bool, is_stop_wrong: Bool }

fn parity_text(port: PortModel, data_text: Str) -> Str {
  has_odd_ones = data_text.count("1") % 2 == 1
  match port.parity {
    "N" => ""
    "E" => if has_odd_ones { "1" } else { "0" }
    "O" => if has_odd_ones { "0" } else { "1" }
    "M" => "1"
    else => "0"
  }
}

fn wire_text(port: PortModel, bytes: [u8]) -> Text {
  var wire = ""
  for byte in bytes {
    data_text = List.filled_by(port.data_bits, at => "{(Int(byte) >> at) % 2}").join("")
    wire.add("0{data_text}{parity_text(port, data_text)}{"1".repeat(port.stop_bits)}")
  }

  wire
}

// What `listener` gets when `talker` sends these bytes without a gap. The unit of time is
// 1 / (2 * talker.baud * listener.baud) seconds.
pub fn sample(talker: PortModel, bytes: [u8], listener: PortModel) -> List<Sampled> {
  wire = wire_text(talker, bytes)
  (sent_bit, half_read_bit) = (2 * listener.baud, talker.baud)
  sample_count = 2 + listener.data_bits + if listener.parity == "N" { 0 } else { 1 }

  var characters = List<Sampled>(), busy_until = -1
  for at in 0..wire.size {
    edge = at * sent_bit
    is_falling = wire[at] == '0' and (at == 0 or wire[at - 1] == '1')
    if not is_falling or edge <= busy_until { continue }

    times = List.filled_by(sample_count, n => edge + (2 * n + 1) * half_read_bit)
    seen = times.map(time => "{Char(wire.get(time / sent_bit) else '1')}").join("")
    if seen.starts_with("1") {
      busy_until = times[0]
      continue
    }

    busy_until = times[sample_count - 1]
    data_text = seen[1..1 + listener.data_bits]
    characters.push(Sampled {
      byte: u8(data_text.bytes.reversed().parse_digits(2) else panic("not binary")),
      is_parity_wrong: seen[1 + listener.data_bits..seen.size - 1]
        != parity_text(listener, data_text),
      is_stop_wrong: seen.ends_with("0"),
    })
  }

  characters
}

fn format(text: Str) -> Format { Format.parse(text) else panic("not a format") }

// The bits of a character, in the order that they're sent.
fn on_wire(text: Str, byte: u8) -> Text {
  bits = format(text).encode(byte)
  List.filled_by(format(text).bit_count(), at => if is_set(bits, at) { "1" } else { "0" }).join("")
}

test "a character is a start bit, its data from the lowest bit, parity and stop bits" {
  expect on_wire("8N1", 'G') == "0111000101"
  expect on_wire("7E2", 'G') == "01110001011"
  expect on_wire("7E2", 'X') == "00001101111"
  expect on_wire("7O1", 'G') == "0111000111"
  expect on_wire("8M1", 0) == "00000000011"
  expect on_wire("5S1", 31) == "01111101"
}

test "a format reads back as it's written" (chosen: Format) {
  expect Format.parse("{chosen}") == chosen
}

test "a format that no port has is refused" {
  expect Format.parse(each("", "8N", "9N1", "4N1", "8X1", "8N3", "8N0", "8N11", "é1")) is none
}

expect format("7e2") == format("7E2")
expect format("7E1").can_hold(127) and not format("7E1").can_hold(128)

test "one flipped bit is a parity error, and a low stop bit is a framing error" {
  chosen = format(each("7E1", "7O2"))
  bits = chosen.encode(u8(each(0..128)))
  for at in 1..=8 {
    expect chosen.decode(bits ^ (Bits(1) << at)).has_parity_error
  }

  expect chosen.decode(bits ^ (1 << 9))
    == Character { ..chosen.decode(bits), has_framing_error: true }
}

// Writes any bytes as one line of printable ASCII, with the escapes \r, \n, \\ and \xHH.

pub fn escape(bytes: [u8]) -> Text {
  var text = ""
  for byte in bytes {
    match byte {
      '\r' => text.add(`\r`)
      '\n' => text.add(`\n`)
      '\\' => text.add(`\\`)
      ' '..='~' => text.push(byte)
      else => text.add(`\x` + byte.hex(2))
    }
  }

  text
}

// Returns none if a backslash doesn't begin an escape.
pub fn unescape(text: [u8]) -> List<u8>? {
  var bytes = List<u8>(), at = 0
  while at < text.size {
    (byte, size): (u8, Int) = match text[at..] {
      ['\\', 'r', ..] => ('\r', 2)
      ['\\', 'n', ..] => ('\n', 2)
      ['\\', '\\', ..] => ('\\', 2)
      ['\\', 'x', high, low, ..] => (u8(16 * (try high.to_digit(16)) + (try low.to_digit(16))), 4)
      ['\\', ..] => return none
      else => (text[at], 1)
    }

    bytes.push(byte)
    at += size
  }

  bytes
}

expect escape("G1 \\\r\n\x11é") == `G1 \\\r\n\x11\xc3\xa9`
expect unescape(`\xC3\xa9 é`) == copy "é é".bytes

test "any bytes come back from one printable line" (bytes: List<u8>) {
  expect escape(bytes).bytes.all(byte => byte is ' '..='~')
  expect unescape(escape(bytes)) == bytes
}

test "a broken escape is refused" { expect unescape(each(`\`, `a\t`, `\x1`, `\xg0`)) is none }

fn line(baud: Baud, format: Str) -> LineSettings {
  LineSettings { baud, format: Format.parse(format) else panic("not a format") }
}

// Sends one byte on an otherwise idle line, and returns the characters that are received.
fn receive(sending: LineSettings, byte: u8, listening: LineSettings) -> List<Character> {
  sent = Transmission(sending, byte, 1)
  var receiver = Receiver(listening), received = List<Character>(), now = 1
  _ = receiver.observe(0, true)
  loop {
    is_sending = now < sent.end
    if receiver.observe(now, not is_sending or sent.level_at(now)) is some(samples) {
      received.push(listening.format.decode(samples))
    }

    now = if is_sending {
      min(sent.next_edge(now), receiver.next_sample else sent.end)
    } else {
      receiver.next_sample else return received
    }
  }
}

test "matching settings carry a byte" (settings: LineSettings, byte: u8) {
  fitted = u8.wrap(Int(byte) % (1 << settings.format.data_bits))
  expect receive(settings, fitted, settings) == [Character { byte: fitted }]
}

test "an eight-bit receiver takes a parity bit for data" {
  expect receive(line(9600, "7E1"), 'X', line(9600, "8N1")) == [Character { byte: 0xD8 }]
}

test "the wrong parity is noticed, and leaves the data alone" {
  expect receive(line(9600, "7E1"), 'X', line(9600, "7O1"))
    == [Character { byte: 'X', has_parity_error: true }]
}

// On the wire, 0x41 is 0 10000010 1.
test "at twice the speed, each bit is read twice" {
  expect receive(line(4800, "8N1"), 0x41, line(9600, "8N1"))
    == [Character { byte: 0x06, has_framing_error: true }, Character { byte: 0xFE }]
}

// Each sample falls between two bits, so it reads bits 1, 3, 5 and so on.
test "at half the speed, every other bit is read" {
  expect receive(line(9600, "8N1"), 0x44, line(4800, "8N1")) == [Character { byte: 0xFD }]
}

test "a start bit that's over before it's sampled is ignored" {
  expect receive(line(9600, "8N1"), 0xFF, line(4800, "8N1")).is_empty()

  // Here the line falls again two bits later, and that's taken for the start.
  expect receive(line(9600, "8N1"), 0x41, line(4800, "8N1")) == [Character { byte: 0xFE }]
}

test "a clock that's 4% off works, and one that's 7% off doesn't" {
  expect receive(line(9600, "8N1"), 0x55, line(9984, "8N1")) == [Character { byte: 0x55 }]
  expect receive(line(9600, "8N1"), 0x55, line(10_272, "8N1")) != [Character { byte: 0x55 }]
}

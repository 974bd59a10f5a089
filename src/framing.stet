// How a character is laid out as bits: a start bit of 0, the data from its lowest bit up, perhaps a
// parity bit, and stop bits of 1.

pub table Parity | letter: Str {
  off            | "N"
  even           | "E"
  odd            | "O"
  mark           | "M"
  space          | "S"
}

pub type DataBits = Int where 5 <= it <= 8
pub type StopBits = Int where 1 <= it <= 2
pub data Format { data_bits: DataBits, parity: Parity, stop_bits: StopBits }

// The levels of the line during one character. Bit 0 is the first on the wire.
pub type Bits = u16

// What a receiver makes of the bits that it sampled.
pub data Character { byte: u8, has_parity_error: Bool = false, has_framing_error: Bool = false }

pub fn Character.is_sound(self) -> Bool { not @has_parity_error and not @has_framing_error }

// Reads the usual short form, such as 8N1 or 7E2.
pub fn Format.parse(text: Str) -> Format? {
  if text.size != 3 or not text.bytes.is_ascii() { return none }
  Format {
    data_bits: try DataBits.of(try text[..1].to_int()),
    parity: try Parity.all.first_where(parity => parity.letter == text[1..2].upper_ascii()),
    stop_bits: try StopBits.of(try text[2..].to_int()),
  }
}

pub Format is Shown {
  fn text(self) -> Text { "{@data_bits}{@parity.letter}{@stop_bits}" }
}

// The position of the first stop bit, which is the last bit that a receiver samples.
pub fn Format.stop_position(self) -> Int {
  1 + @data_bits + if @parity is :off { 0 } else { 1 }
}

pub fn Format.bit_count(self) -> Int {
  claim result == @layout(0).size

  @stop_position() + @stop_bits
}

pub fn Format.can_hold(self, byte: u8) -> Bool {
  claim result == (byte < (1 << @data_bits))

  (u16(byte) >> @data_bits) == 0
}

// The levels of the line during a character, in the order that they're sent.
pub spec fn Format.layout(self, byte: u8) -> [Bool] {
  [false] + bits_of(byte)[..@data_bits] + parity_bits(@parity, byte) + [true, true][..@stop_bits]
}

pub spec fn bits_of(byte: u8) -> [Bool] {
  [
    (byte & 1) != 0,
    (byte & 2) != 0,
    (byte & 4) != 0,
    (byte & 8) != 0,
    (byte & 16) != 0,
    (byte & 32) != 0,
    (byte & 64) != 0,
    (byte & 128) != 0,
  ]
}

// Even parity makes the number of 1s even, counting the parity bit itself.
spec fn parity_bits(parity: Parity, byte: u8) -> [Bool] {
  ones = bits_of(byte).count(bit => bit)
  match parity {
    :off => []
    :even => [(ones + 1) % 2 == 0]
    :odd => [(ones + 1) % 2 == 1]
    :mark => [true]
    :space => [false]
  }
}

pub fn is_set(bits: Bits, position: Int) -> Bool {
  require 0 <= position < 16

  ((bits >> position) & 1) == 1
}

// The bits after the last stop bit are 1, like the idle line.
pub fn Format.encode(self, byte: u8) -> Bits {
  require @can_hold(byte)
  claim every position in 0..16 {
    is_set(result, position) == (@layout(byte).get(position) else true)
  }

  claim not is_set(result, 0)
  claim @decode(result) == Character { byte }

  parity: Bits = if parity_bit(@parity, byte) is some(true) { 1 } else { 0 }
  (Bits(byte) << 1) | (parity << (1 + @data_bits)) | (Bits(0xFFFF) <<% @stop_position())
}

// A character with an error still has its data bits, as in a real receiver.
pub fn Format.decode(self, bits: Bits) -> Character {
  claim every at in 0..8 {
    bits_of(result.byte)[at] == (at < @data_bits and is_set(bits, 1 + at))
  }

  claim result.has_parity_error
    == (parity_bits(@parity, result.byte) is [bit] and bit != is_set(bits, 1 + @data_bits))
  claim result.has_framing_error == not is_set(bits, @layout(0).size - @stop_bits)

  byte = u8.wrap((bits >> 1) & ((Bits(1) << @data_bits) - 1))
  Character {
    byte,
    has_parity_error: parity_bit(@parity, byte) is some(bit)
      and bit != is_set(bits, 1 + @data_bits),
    has_framing_error: not is_set(bits, @stop_position()),
  }
}

fn parity_bit(parity: Parity, byte: u8) -> Bool? {
  claim parity_bits(parity, byte) == if result is some(bit) { [bit] } else { [] }

  match parity {
    :off => none
    :even => byte.count_ones() % 2 == 1
    :odd => byte.count_ones() % 2 == 0
    :mark => true
    :space => false
  }
}

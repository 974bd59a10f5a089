// Turns characters into timed bits, and samples timed bits to get characters. A level of true is a
// 1, which is also the level of an idle line.
import ./framing { Bits, Character, Format, is_set }
import ./ticks { Ticks }

pub type Baud = Int where 50 <= it <= 115_200
pub data LineSettings { baud: Baud, format: Format }

pub LineSettings is Shown {
  fn text(self) -> Text { "{@baud} {@format}" }
}

// This is exact at the standard speeds. At any other, it's less than 0.015% too long.
pub fn LineSettings.half_bit(self) -> Ticks {
  claim 2 * result * @baud >= ticks.second
  claim 2 * (result - 1) * @baud < ticks.second
  claim result > 0

  ticks.second.ceil_div(2 * @baud)
}

// One character on its way out.
pub type Transmission { start: Ticks, bit_time: Ticks, bits: Bits, pub readonly end: Ticks }

pub fn Transmission.new(line: LineSettings, byte: u8, start: Ticks) -> Transmission {
  require line.format.can_hold(byte)

  // A character is never sent faster than its speed allows.
  claim (result.end - start) * line.baud >= line.format.bit_count() * ticks.second

  bit_time = 2 * line.half_bit()
  end = start + line.format.bit_count() * bit_time
  Transmission { start, bit_time, bits: line.format.encode(byte), end }
}

// At the instant between two bits, the line has the level of the later one.
pub fn Transmission.level_at(self, now: Ticks) -> Bool {
  require @start <= now < @end

  is_set(@bits, (now - @start) / @bit_time)
}

// When the level next changes, or else when the character ends.
pub fn Transmission.next_edge(self, now: Ticks) -> Ticks {
  require @start <= now < @end

  var position = (now - @start) / @bit_time
  level = is_set(@bits, position)
  while @start + position * @bit_time < @end and is_set(@bits, position) == level { position += 1 }
  @start + position * @bit_time
}

// Waits for the line to fall, and then samples it in the middle of each bit, from the start bit to
// the first stop bit.
pub type Receiver {
  line: LineSettings,
  // This starts as false, so that a line that's already low isn't taken for a start bit.
  last_level: Bool = false,
  pub readonly next_sample: Ticks? = none,
  samples: Bits = 0,
  sample_count: Int = 0,
}

pub fn Receiver.new(line: LineSettings) -> Receiver { Receiver { line } }

// Call this whenever the line's level changes, and at `next_sample`. Returns the samples of a
// character, once they're complete.
pub fn Receiver.observe(edit self, now: Ticks, level: Bool) -> Bits? {
  // What the line does between two samples has no effect on the character.
  claim if old @next_sample is some(due) and now < due {
    result is none and self == Receiver { ..old self, last_level: level }
  }

  has_fallen = @last_level and not level
  @last_level = level
  due = @next_sample else {
    if has_fallen { @begin_character(now) }
    return none
  }

  if now < due { return none }
  if level { @samples |= Bits(1) << @sample_count }
  is_false_start = @sample_count == 0 and level
  is_complete = @sample_count == @line.format.stop_position()
  @sample_count += 1
  @next_sample = if is_false_start or is_complete { none } else { due + 2 * @line.half_bit() }
  if is_complete { @samples } else { none }
}

fn Receiver.begin_character(edit self, now: Ticks) {
  @next_sample = now + @line.half_bit()
  @samples = 0
  @sample_count = 0
}

// Nothing calls this, which is here for its claim: a waiting receiver with the sender's settings
// gets exactly the byte that was sent, with no error. It's waiting again before the character ends,
// so the same holds for the next one.
pub fn matching_settings_carry(edit receiver: Receiver, byte: u8, start: Ticks) -> Bool {
  require receiver.last_level and receiver.next_sample is none
  require receiver.line.format.can_hold(byte)
  claim result

  line = receiver.line
  sent = Transmission(line, byte, start)
  if receiver.observe(start, sent.level_at(start)) is not none { return false }

  for position in 0..=line.format.stop_position() {
    invariant receiver.line == line and receiver.sample_count == position
    invariant receiver.next_sample == start + line.half_bit() + position * sent.bit_time
    invariant receiver.samples == first_bits(sent.bits, position)

    now = receiver.next_sample else return false
    if not (start <= now < sent.end) { return false }
    proof one_more_bit(sent.bits, position)
    if receiver.observe(now, sent.level_at(now)) is some(samples) {
      proof later_bits_are_ignored(line.format, sent.bits)
      is_waiting = receiver.last_level and receiver.next_sample is none
      return is_waiting and line.format.decode(samples) == Character { byte }
    }
  }

  false
}

fn first_bits(bits: Bits, count: Int) -> Bits {
  require 0 <= count < 16

  bits & ((Bits(1) << count) - 1)
}

proof fn one_more_bit(bits: Bits, count: Int) {
  require 0 <= count < 15
  claim first_bits(bits, count + 1)
    == if is_set(bits, count) {
      first_bits(bits, count) | (Bits(1) << count)
    } else {
      first_bits(bits, count)
    }
}

proof fn later_bits_are_ignored(format: Format, bits: Bits) {
  claim format.decode(first_bits(bits, format.stop_position() + 1)) == format.decode(bits)
  claim is_set(bits, format.stop_position()) == not format.decode(bits).has_framing_error
}

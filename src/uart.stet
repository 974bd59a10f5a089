// Turns characters into timed bits, and samples timed bits to get characters. A level of true is a
// 1, which is also the level of an idle line.
import ./framing { Bits, Character, Format, is_set }
import ./ticks { Ticks }

pub const min_baud = 50
pub const max_baud = 115_200

pub type Baud = Int where min_baud <= it <= max_baud
pub data LineSettings { baud: Baud, format: Format }

pub LineSettings is Shown {
  fn text(self) -> Text { "{@baud} {@format}" }
}

// At a speed that isn't exact, this is less than 0.0025% too long.
pub fn LineSettings.half_bit(self) -> Ticks {
  claim 2 * result * @baud >= ticks.second
  claim 2 * (result - 1) * @baud < ticks.second
  claim result > 0
  claim if 4_752_000_000 % @baud == 0 { 2 * result * @baud == ticks.second }
  claim 2 * result * @baud * 40_000 < ticks.second * 40_001

  ticks.second.ceil_div(2 * @baud)
}

pub spec fn LineSettings.character_time(self) -> Int { @format.bit_count() * (2 * @half_bit()) }

// One character on its way out.
pub type Transmission {
  pub readonly start: Ticks,
  bit_time: Ticks,
  bits: Bits,
  pub readonly end: Ticks,
  pub readonly line: ProofOnly<LineSettings>,
  pub readonly byte: ProofOnly<u8>,
}
  claim @line.format.can_hold(@byte) and @bits == @line.format.encode(@byte)
  claim @bit_time == 2 * @line.half_bit() and @end == @start + @line.character_time()
  claim @start < @arrival() < @end

// The middle of the first stop bit, when a receiver with the same settings has the character.
pub spec fn Transmission.arrival(self) -> Int {
  @start + @line.half_bit() + @line.format.stop_position() * @bit_time
}

pub fn Transmission.new(line: LineSettings, byte: u8, start: Ticks) -> Transmission {
  require line.format.can_hold(byte)
  claim result.line == line and result.byte == byte and result.start == start

  // A character is never sent faster than its speed allows.
  claim (result.end - start) * line.baud >= line.format.bit_count() * ticks.second

  bit_time = 2 * line.half_bit()
  Transmission {
    start,
    bit_time,
    bits: line.format.encode(byte),
    end: start + line.format.bit_count() * bit_time,
    line: proof_only(line),
    byte: proof_only(byte),
  }
}

// Each bit of the character's layout lasts for one bit time. At the instant between two bits, the
// line has the level of the later one.
pub spec fn Transmission.level(self, now: Int) -> Bool {
  opaque
  @line.format.layout(@byte).get((now - @start) / (2 * @line.half_bit())) else true
}

pub fn Transmission.level_at(self, now: Ticks) -> Bool {
  require @start <= now < @end
  claim result == @level(now)

  is_set(@bits, (now - @start) / @bit_time)
}

// When the level next changes, or else when the character ends.
pub fn Transmission.next_edge(self, now: Ticks) -> Ticks {
  require @start <= now < @end
  claim now < result <= @end
  claim every time in now..result { @level(time) == @level(now) }

  var position = (now - @start) / @bit_time
  spec first = position
  level = is_set(@bits, position)
  while @start + position * @bit_time < @end and is_set(@bits, position) == level {
    invariant 0 <= first <= position <= @line.format.bit_count()

    position += 1
  }

  prove every time in now..@start + position * @bit_time { @level(time) == @level(now) } by {
    level_is_a_bit(self, now)
    level_is_a_bit(self, time)
    prove first <= (time - @start) / @bit_time < position
  }

  @start + position * @bit_time
}

proof fn level_is_a_bit(sent: Transmission, now: Int) {
  require sent.start <= now < sent.end
  claim 0 <= (now - sent.start) / sent.bit_time < sent.line.format.bit_count()
  claim sent.level(now) == is_set(sent.bits, (now - sent.start) / sent.bit_time)
}

// Waits for the line to fall, and then samples it in the middle of each bit, from the start bit to
// the first stop bit.
pub type Receiver {
  pub readonly line: LineSettings,
  // This starts as false, so that a line that's already low isn't taken for a start bit.
  pub readonly last_level: Bool = false,
  pub readonly next_sample: Ticks? = none,
  samples: Bits = 0,
  sample_count: Int = 0,
  fell_at: ProofOnly<Ticks> = proof_only(0),
}
  // Each sample is due in the middle of its bit, counting from when the line fell.
  claim if @next_sample is some(due) {
    0 <= @sample_count <= @line.format.stop_position()
      and due == @fell_at + @line.half_bit() + @sample_count * (2 * @line.half_bit())
  }

pub fn Receiver.new(line: LineSettings) -> Receiver { Receiver { line } }

// The rule of sampling: how a receiver changes when the line is at `level`. The type's claim says
// when each sample is due.
pub spec fn Receiver.has_observed(self, before: Receiver, now: Ticks, level: Bool) -> Bool {
  if @line != before.line or @last_level != level { return false }
  due = before.next_sample else {
    if level or not before.last_level { return @next_sample is none }
    return @next_sample is not none and @fell_at == now and @sample_count == 0 and @samples == 0
  }

  if now < due { return self == Receiver { ..before, last_level: level } }
  is_false_start = before.sample_count == 0 and level
  if is_false_start or before.completed(now, level) is not none { return @next_sample is none }
  @next_sample is not none
    and @fell_at == before.fell_at
    and @sample_count == before.sample_count + 1
    and @samples == with_bit(before.samples, before.sample_count, level)
}

// The samples of a character, if the one that's due is of its first stop bit.
pub spec fn Receiver.completed(self, now: Ticks, level: Bool) -> Bits? {
  is_last = @sample_count == @line.format.stop_position()
  if is_last and @next_sample is some(due) and now >= due {
    with_bit(@samples, @sample_count, level)
  } else {
    none
  }
}

spec fn with_bit(bits: Bits, position: Int, level: Bool) -> Bits {
  if level and 0 <= position < 16 { bits | (Bits(1) << position) } else { bits }
}

// Call this whenever the line's level changes, and at `next_sample`. Returns the samples of a
// character, once they're complete.
pub fn Receiver.observe(edit self, now: Ticks, level: Bool) -> Bits? {
  claim @has_observed(old self, now, level) and result == (old self).completed(now, level)

  // What the line does between two samples has no effect on the character.
  claim if old @next_sample is some(due) and now < due {
    result is none and self == Receiver { ..old self, last_level: level }
  }

  has_fallen = @last_level and not level
  @last_level = level
  due = @next_sample else {
    if has_fallen { @begin_character(now) }
    return none
  }

  if now < due { return none }
  if level { @samples |= Bits(1) << @sample_count }
  is_false_start = @sample_count == 0 and level
  is_complete = @sample_count == @line.format.stop_position()
  @sample_count += 1
  @next_sample = if is_false_start or is_complete { none } else { due + 2 * @line.half_bit() }
  if is_complete { @samples } else { none }
}

fn Receiver.begin_character(edit self, now: Ticks) {
  @next_sample = now + @line.half_bit()
  @samples = 0
  @sample_count = 0
  @fell_at = proof_only(now)
}

// Whether a receiver that has looked at the line at `now` is in step with the sender. It has the
// bits so far of the character that's on its way, or else it's waiting for the next.
pub spec fn Receiver.is_following(self, sending: Transmission?, now: Int) -> Bool {
  opaque

  claim if result and sending is some(sent) and now < sent.arrival() {
    @next_sample is some(due) and due <= sent.arrival()
  }

  if sending is some(sent) and now < sent.arrival() {
    @next_sample is some(due)
      and now < due <= sent.arrival()
      and @fell_at == sent.start
      and @samples == first_bits(sent.bits, @sample_count)
  } else {
    @next_sample is none and @last_level
  }
}

// A receiver with the sender's settings stays in step, if it takes each sample when it's due. It
// gets each byte as it was sent, with no error, and gets nothing else.
pub proof fn matching_settings_carry(
  before: Receiver,
  was: Transmission?,
  then: Ticks,
  after: Receiver,
  sending: Transmission?,
  now: Ticks,
) {
  require before.is_following(was, then) and then < now <= (before.next_sample else now)
  require if was is some(sent) { sent.line == before.line and sent.start <= then }
  require if was is some(sent) and now < sent.end {
    sending == was
  } else {
    if sending is some(next) { next.line == before.line and next.start == now }
  }

  require after.has_observed(before, now, after.last_level)
  require after.last_level == if sending is some(sent) { sent.level(now) } else { true }

  claim after.is_following(sending, now)
  claim if was is some(sent) and now == sent.arrival() {
    before.completed(now, after.last_level) is some(samples)
      and before.line.format.decode(samples) == Character { byte: sent.byte }
  } else {
    before.completed(now, after.last_level) is none
  }

  if sending is some(sent) {
    level_is_a_bit(sent, now)
    if before.next_sample == now {
      prove (now - sent.start) / sent.bit_time == before.sample_count
      one_more_bit(sent.bits, before.sample_count)
      later_bits_are_ignored(sent.line.format, sent.bits)
    } else if sent.start == now {
      prove not after.last_level
    } else if then >= sent.arrival() {
      // Once a character has arrived, only its stop bits are left.
      prove sent.line.format.stop_position() <= (now - sent.start) / sent.bit_time
      prove after.last_level  // So the line can't fall.
    }
  }
}

spec fn first_bits(bits: Bits, count: Int) -> Bits {
  if 0 <= count < 16 { bits & ((Bits(1) << count) - 1) } else { bits }
}

proof fn one_more_bit(bits: Bits, count: Int) {
  require 0 <= count < 15
  claim first_bits(bits, count + 1)
    == if is_set(bits, count) {
      first_bits(bits, count) | (Bits(1) << count)
    } else {
      first_bits(bits, count)
    }
}

proof fn later_bits_are_ignored(format: Format, bits: Bits) {
  claim format.decode(first_bits(bits, format.stop_position() + 1)) == format.decode(bits)
  claim is_set(bits, format.stop_position()) == not format.decode(bits).has_framing_error
}

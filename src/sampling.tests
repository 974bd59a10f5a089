// Compares the running cable with the plain model in sampling_model.tests.
import ./cable { Cable }
import ./device { Control, Setup }
import ./framing { Format }
import ./handshake { Handshake }
import ./outbox { Notice }
import ./rig {
  SlowPace, SmallCapacity, TimeSlice, bytes_in, connected, damage_in, fault_count, fitted,
  run_to_next_event, run_to_the_end, setup, varied_text,
}
import ./sampling_model { PortModel, Sent }
import ./ticks { Ticks }
import ./uart { Baud, LineSettings }
import ./wiring { End }

// The standard speeds, and some near 9600 whose bit times are exact too.
const speeds: [Baud] = [50, 110, 300, 2400, 4800, 8800, 9000, 9600, 9900, 10_000, 19_200, 115_200]
type SpeedIndex = Int where 0 <= it < 12

fn model_of(line: LineSettings) -> PortModel {
  Format { data_bits, parity, stop_bits } = line.format
  PortModel { baud: line.baud, data_bits, parity: parity.letter, stop_bits }
}

fn check_both_ways(ports: [(Baud, Format, List<u8>)], slices: [TimeSlice]) {
  lines = ports.map(port => LineSettings { baud: port.0, format: port.1 })
  texts = ports.map(port => fitted(port.2, port.1))
  var cable = connected(Setup { line: lines[0] }, Setup { line: lines[1] })
  for at, end in End.all { cable.send(end, texts[at]) }
  heard = run_to_the_end(edit cable, slices)
  for at, end in End.all {
    expected = sampling_model.sample(model_of(lines[at]), texts[at], model_of(lines[1 - at]))
    notices = heard[1 - at]
    expect bytes_in(notices) == expected.map(character => character.byte)

    // Both ends are told of each bad character, and of where the first one belongs.
    damage_at = sampling_model.first_damage(model_of(lines[at]), texts[at], model_of(lines[1 - at]))
    expect cable.check(end).good == (damage_at else texts[at].size)
    for told in heard {
      places = damage_in(told).filter(damage => damage.end == end).map(damage => damage.place.count)
      expect places.first() == damage_at and places.size <= 1
      expect fault_count(told, :framing, end.other()) == expected.count(one => one.is_stop_wrong)
      expect fault_count(told, :parity, end.other()) == expected.count(one => one.is_parity_wrong)
    }
  }
}

test "each end receives what sampling the other's bits gives, however time is sliced" (
  ports: [(SpeedIndex, Format, List<u8>); 2],
  slices: List<TimeSlice>,
) {
  check_both_ways(ports.map(port => (speeds[port.0], port.1, port.2)), slices)
}

// The speeds that README.md calls exact.
const exact_speeds: List<Int> =
  List.filled_by(115_200 - 49, n => 50 + n).filter(baud => 4_752_000_000 % baud == 0)

// Where one speed is a multiple of the other, samples fall between bits, and any rounding shows.
test "so it does between each exact speed and each whole fraction of it" (formats: [Format; 2]) {
  text = copy "N10 G0 X0".bytes
  for baud in exact_speeds {
    for ratio in 2..=8 {
      if baud % ratio != 0 or baud / ratio < 50 { continue }
      check_both_ways([(baud, formats[0], text), (baud / ratio, formats[1], text)], [])
    }
  }
}

test "so it does for a text with more faults than an outbox would hold" {
  text = List.filled_by(8000, n => u8.wrap(n * n / 7))
  check_both_ways(
    [(50, setup(50, "6E1").line.format, []), (50, setup(50, "8O2").line.format, text)],
    [],
  )
}

// Watches when each of the sender's characters starts, and when each arrives at the machine.
type Probe {
  cable: Cable,
  queued: List<u8> = [],
  sent: List<Sent> = [],
  arrivals: List<Ticks> = [],
  heard: List<List<Notice>> = [[], []],
}

fn Probe.look(edit self) {
  if @sent.size < @queued.size - @cable.plugged(:sender).unsent_count() {
    @sent.push(Sent { start: @cable.now(), byte: @queued[@sent.size] })
  }

  if @arrivals.size < @cable.plugged(:machine).received_count { @arrivals.push(@cable.now()) }

  // A caller that left its notices unread would be treated as paused.
  for at, end in End.all { @heard[at].append(@cable.take_notices(end)) }
}

fn Probe.run_for(edit self, time: Ticks) {
  until = @cable.now() + time
  while run_to_next_event(edit @cable, until) { @look() }
}

// A sender that's stalled for good is reminded of it for ever, so this can't wait for silence.
fn Probe.run_until_done(edit self) {
  loop {
    count = @sent.size
    @run_for(60 * ticks.second)
    if @sent.size == count and @cable.plugged(:machine).buffer.bytes.is_empty() {
      return @run_for(ticks.second)
    }
  }
}

type Burst = Int where 1 <= it <= 40
type Percent = Int where 40 <= it <= 250

// A wait is in the sender's half bits, and a few ticks more to try the edges of a tie.
type Step =
  | send(first_byte: u8, Burst)
  | wait(half_bits: u8, extra: u8)
  | set_control(Control, Bool)

fn is_xon_or_xoff(handshake: Handshake, byte: u8) -> Bool {
  handshake is :xon_xoff and byte is 0x11 | 0x13
}

fn Probe.take_step(edit self, step: Step) {
  Setup { line, handshake, .. } = @cable.plugged(:sender).setup
  match step {
    :send(first_byte, count) => {
      bytes = varied_text(line.format, count, first_byte)
      text = bytes.filter(byte => not is_xon_or_xoff(handshake, byte))
      @cable.send(:sender, text)
      @queued.extend(text)
    }
    :wait(half_bits, extra) => @run_for(half_bits * line.half_bit() + extra)
    :set_control(control, is_raised) => @cable.set_control(:machine, control, is_raised)
  }

  @look()
}

fn check_against_model(line: LineSettings, machine: Setup, steps: [Step]) {
  var probe = Probe { cable: connected(Setup { line, handshake: machine.handshake }, machine) }
  for step in steps { probe.take_step(step) }
  for control in Control.all { probe.take_step(:set_control(control, true)) }
  probe.run_until_done()

  // Only a garbled XON or XOFF can leave the sender waiting.
  if machine.handshake is not :xon_xoff { expect probe.sent.size == probe.queued.size }
  length = sampling_model.character_time(model_of(line))
  for at in 1..probe.sent.size {
    expect probe.sent[at].start - probe.sent[at - 1].start >= length
  }

  sampled = sampling_model.sample_in_ticks(model_of(line), probe.sent, model_of(machine.line))
  expected = sampled.filter(one => {
    one.is_stop_wrong or one.is_parity_wrong or not is_xon_or_xoff(machine.handshake, one.byte)
  })

  gap = machine.pace.map(pace => ticks.second.ceil_div(pace)) else 0
  kept = sampling_model.buffered(expected, machine.buffer_size, gap)
  expect probe.arrivals == expected.map(one => one.time)
  expect bytes_in(probe.heard[Int(End.machine)]) == kept
  for told in probe.heard {
    expect fault_count(told, :framing, :machine) == expected.count(one => one.is_stop_wrong)
    expect fault_count(told, :parity, :machine) == expected.count(one => one.is_parity_wrong)
    expect fault_count(told, :overrun, :machine) == expected.size - kept.size
  }
}

test "at any two speeds, and with gaps on the line, what arrives and when follows from sampling" (
  line: LineSettings,
  listening: LineSettings,
  buffer_size: SmallCapacity,
  pace: SlowPace?,
  steps: List<Step>,
) {
  for handshake in Handshake.all {
    check_against_model(line, Setup { line: listening, handshake, buffer_size, pace }, steps)
  }
}

// Two speeds that are drawn apart are seldom close enough for a bit's rounding to matter.
test "so it does at speeds that are close, with a machine that can't keep up" (
  line: LineSettings,
  percent: Percent,
  format: Format,
  steps: List<Step>,
) {
  baud: Baud = (line.baud * percent / 100).clamp(50, 115_200)
  slow = Setup { line: LineSettings { baud, format }, buffer_size: 16, pace: baud / 40 }
  for handshake in Handshake.all {
    check_against_model(line, Setup { ..slow, handshake }, steps)
  }
}

test "so it does when a handshake stops a long text again and again" {
  format = Format { data_bits: 7, parity: :even, stop_bits: 1 }
  listening = LineSettings { baud: each(9601, 9973, 10_241, 19_211), format }
  machine = Setup { line: listening, handshake: each(Handshake.all), buffer_size: 16, pace: 170 }
  check_against_model(LineSettings { baud: 9601, format }, machine, List.filled(5, :send('G', 40)))
}

test "so it does through a run of faults that's longer than an outbox would hold" {
  machine = Setup { ..setup(115_199, "6M2"), buffer_size: 16 }
  check_against_model(setup(50, "6E1").line, machine, List.filled(209, :send(2, 38)))
}

test "76800 and 86400 baud give the garbage that slower speeds in the same ratio do" {
  (sending, listening, garbage): (Baud, Baud, List<u8>) = each(
    (76_800, 38_400, [0x5D, 0x0A, 0x53, 0x04, 0xFF]),
    (38_400, 19_200, [0x5D, 0x0A, 0x53, 0x04, 0xFF]),
    (86_400, 14_400, [0x84, 0xF8]),
    (57_600, 9600, [0x84, 0xF8]),
  )

  var cable = connected(setup(sending, "8N1"), setup(listening, "8N1"))
  cable.send(:sender, "N10 G0 X0")
  heard = run_to_the_end(edit cable)
  expect bytes_in(heard[Int(End.machine)]) == garbage
  for told in heard { expect fault_count(told, :framing, :machine) == 1 }
}

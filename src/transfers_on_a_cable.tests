// Does what callers can do to a cable, keeps whole copies of what each sends and takes, and
// compares those with what `check` and the `damage` notices say.
import ./cable { Cable }
import ./device { Control, Setup }
import ./framing { Format }
import ./handshake { Handshake }
import ./rig {
  Margins, SlowPace, SmallCapacity, bytes_in, connected, damage_in, run_to_next_event, setup,
  varied_text, with_levels, working_handshakes,
}
import ./ticks { Ticks }
import ./transfer { Damage, Place }
import ./uart { LineSettings }
import ./wiring { End, Wiring }

// Both copies of one transfer. `older` counts the characters ahead of it in the other end's buffer.
type Copies {
  sent: List<u8> = [],
  taken: List<u8> = [],
  older: Int = 0,
  is_older_arriving: Bool = false,
  told: Damage? = none,
}

type Clerk { cable: Cable, copies: List<Copies> = [Copies {}, Copies {}], damage_count: Int = 0 }

fn place_in(text: [u8], count: Int) -> Place {
  before = text[..count]
  line_start = before.find_last('\n').map(at => at + 1) else 0
  Place { count, line: 1 + before.count(byte => byte == '\n'), column: 1 + count - line_start }
}

fn Clerk.start_copies(edit self, from: End) {
  listener = @cable.device(from.other())
  @copies[Int(from)] = Copies {
    older: listener.map(port => port.buffer.bytes.size()) else 0,
    is_older_arriving: listener is some(port) and port.receiver.next_sample is not none,
  }
}

// Returns the damage that this end has just been told of.
fn Clerk.read_notices(edit self, end: End) -> List<Damage> {
  notices = @cable.take_notices(end)
  bytes = bytes_in(notices)
  edit copies = @copies[Int(end.other())]
  port = @cable.plugged(end)
  if copies.is_older_arriving {
    copies.older = bytes.size + port.buffer.bytes.size()
    copies.is_older_arriving = port.receiver.next_sample is not none
  }

  skipped = min(copies.older, bytes.size)
  copies.older -= skipped
  copies.taken.extend(bytes[skipped..])
  damage_in(notices)
}

// `told` has what a caller that has just left was told.
fn Clerk.look(edit self, take told: List<List<Damage>> = []) {
  for end in End.all {
    if @cable.device(end) is not none { told.push(@read_notices(end)) }
  }

  expect told.all(damages => damages == told[0])
  for damage in told[0] {
    expect @copies[Int(damage.end)].told is none
    @copies[Int(damage.end)].told = damage
    @damage_count += 1
  }

  for end in End.all {
    Copies { sent, taken, told: damage, .. } = copy @copies[Int(end)]
    report = @cable.check(end)
    expect report.total == sent.size and report.damage == damage
    expect taken[..report.good] == sent[..report.good]
    if damage is some(Damage { place, .. }) {
      expect report.verdict is :damaged and place == place_in(sent, place.count)
      expect report.good <= place.count
    } else {
      expect report.good == taken.size
      expect report.verdict
        == if sent.is_empty() { :empty } else if taken == sent { :intact } else { :running }
    }
  }
}

fn Clerk.run_for(edit self, time: Ticks) {
  until = @cable.now() + time
  while run_to_next_event(edit @cable, until) { @look() }
}

const diagrams: [Str] = [
  "null-modem",
  "three-wire",
  "looped",
  "straight",
  "sender.txd-sender.rxd machine.txd-machine.rxd",
  "sender.txd-sender.rxd-machine.rxd",
]

type Diagram = Int where 0 <= it < 6
type Burst = Int where 1 <= it <= 20

// A wait is in the sender's half bits.
type Step =
  | send(End, first_byte: u8, Burst)
  | wait(half_bits: u8)
  | set_paused(End, Bool)
  | set_control(End, Control, Bool)
  | begin(End)
  | rewire(Diagram)
  | replug(End, half_bits: u8)

fn Clerk.take_step(edit self, step: Step) {
  half_bit = @cable.plugged(:sender).setup.line.half_bit()
  match step {
    :send(end, first_byte, count) => {
      port = copy @cable.plugged(end).setup
      var bytes = varied_text(port.line.format, count, first_byte)
      for at in 3..count by 5 { bytes[at] = '\n' }
      text = bytes.filter(byte => port.can_send(byte))
      @cable.send(end, text)
      @copies[Int(end)].sent.extend(text)
    }
    :wait(half_bits) => @run_for(half_bits * half_bit)
    :set_paused(end, is_paused) => @cable.set_paused(end, is_paused)
    :set_control(end, control, is_raised) => @cable.set_control(end, control, is_raised)
    :begin(end) => if @cable.begin(end) { @start_copies(end) }
    :rewire(at) => @cable.rewire(Wiring.parse(diagrams[at]))
    :replug(end, half_bits) => {
      port = copy @cable.plugged(end).setup
      @look([damage_in(@cable.unplug(end))])
      (@copies[Int(end.other())].older, @copies[Int(end.other())].is_older_arriving) = (0, false)
      @run_for(half_bits * half_bit)
      @start_copies(end)
      expect @cable.plug(end, port)
    }
  }

  @look()
}

// Takes the steps, lets everything go, and waits until each transfer is settled or stalled.
fn follow(sender: Setup, machine: Setup, steps: [Step]) -> Clerk {
  var clerk = Clerk { cable: connected(sender, machine) }
  for step in steps { clerk.take_step(step) }
  for end in End.all {
    clerk.take_step(:set_paused(end, false))
    for control in Control.all { clerk.take_step(:set_control(end, control, true)) }
  }

  clerk.run_for((30 + 25 * steps.size) * ticks.second)
  for end in End.all {
    port = clerk.cable.plugged(end)
    if clerk.cable.check(end).verdict is :running {
      expect port.is_held() and port.unsent_count() > 0
    }
  }

  clerk
}

type Reader = (SmallCapacity, SlowPace?, Margins)

fn port_of(line: LineSettings, handshake: Handshake, reader: Reader) -> Setup {
  with_levels(Setup { line, handshake, buffer_size: reader.0, pace: reader.1 }, reader.2)
}

test "whatever callers do, a transfer is called just what comparing both copies shows" (
  lines: [LineSettings; 2],
  handshakes: [Handshake; 2],
  readers: [Reader; 2],
  steps: List<Step>,
) {
  // Settings that are drawn apart spoil the first character, so closer ones are tried too.
  for line in [lines[1], LineSettings { ..lines[1], baud: lines[0].baud }, lines[0]] {
    _ = follow(
      port_of(lines[0], handshakes[0], readers[0]),
      port_of(line, handshakes[1], readers[1]),
      steps,
    )
  }
}

test "on a working link that nobody leaves, no transfer is damaged, and each ends up intact" (
  line: LineSettings,
  has_other_stop_bits: Bool,
  readers: [Reader; 2],
  steps: List<Step>,
) {
  stop_bits = if has_other_stop_bits { 3 - line.format.stop_bits } else { line.format.stop_bits }
  other_line = LineSettings { ..line, format: Format { ..line.format, stop_bits } }
  for handshake in working_handshakes {
    clerk = follow(
      port_of(line, handshake, readers[0]),
      port_of(other_line, handshake, readers[1]),
      steps.filter(step => step is not :rewire(_) | :replug(_, _)),
    )

    expect clerk.damage_count == 0
    for end in End.all { expect clerk.cable.check(end).verdict is :empty | :intact }
  }
}

test "a sender that leaves at any moment is told of the first character that won't arrive" {
  text = "N1 Ø\n\nX"
  for tenths_of_ms in 0..900 {
    var clerk = Clerk { cable: connected(setup(1000, "8N1"), setup(1000, "8N1")) }
    clerk.cable.send(:sender, text)
    clerk.copies[0].sent.extend(text)
    clerk.run_for(tenths_of_ms * ticks.second / 10_000)
    clerk.look([damage_in(clerk.cable.unplug(:sender))])
    clerk.run_for(ticks.second)

    Copies { taken, told, .. } = copy clerk.copies[0]
    var good = 0
    while good < taken.size and taken[good] == text[good] { good += 1 }
    expect clerk.cable.check(:sender).good == good
    expect told?.place.count == if good < text.size { some(good) } else { none }
  }
}

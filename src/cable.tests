import ./explain
import ./framing { Format }
import ./rig {
  Margins, SlowPace, SmallCapacity, bytes_in, connected, fault_count, faults_in, millisecond,
  run_to_next_event, setup, varied_text, with_flow, with_levels, working_handshakes,
}
import ./uart { LineSettings }

fn Cable.take_bytes(edit self, end: End) -> List<u8> { bytes_in(@take_notices(end)) }

test "a character arrives in the middle of its stop bit, and is sent at the end of it" {
  var cable = connected(setup(1000, "8N1"), setup(1000, "8N1"))
  cable.send(:sender, "AB")
  cable.run_for(19 * millisecond / 2 - 1)
  expect cable.take_bytes(:machine) == ""
  cable.run_for(1)
  expect cable.take_bytes(:machine) == "A"

  cable.run_for(21 * millisecond / 2 - 1)
  expect cable.take_bytes(:machine) == "B"
  expect not cable.take_notices(:sender).has(:sent(2))
  cable.run_for(1)
  expect cable.take_notices(:sender) == [:sent(2)]
  expect cable.next_event() == ticks.far_future
}

test "a text with a byte that doesn't fit is refused whole" {
  var cable = connected(setup(9600, "7E1"), setup(9600, "7E1"))
  expect cable.send(:sender, "(Ø5)") fails Unsendable { position: 1, byte: 0xC3 }
  cable.run_for(ticks.second)
  expect cable.take_bytes(:machine) == ""
}

test "pulling the plug cuts a character short" {
  var cable = connected(setup(1000, "8N1"), setup(1000, "8N1"))
  cable.send(:sender, [0, 0])
  cable.run_for(5 * millisecond)
  _ = cable.unplug(:sender)
  cable.run_for(ticks.second)
  expect cable.take_bytes(:machine) == [0xF0]
}

type WireIndex = Int where 0 <= it < 4

test "a handshake input follows the output on its wire, and no other" (
  input_wires: [WireIndex?; 6],
  changes: List<(End, Control, Bool)>,
) {
  outputs: List<Text> = ["sender.rts", "sender.dtr", "machine.rts", "machine.dtr"]
  inputs = End.all.flat_map(end => ["cts", "dsr", "dcd"].map(name => (end, copy name)))
  var wires = copy outputs
  for at, (end, name) in inputs {
    if input_wires[at] is some(wire) { wires[wire].add("-{end.name}.{name}") }
  }

  var cable = connected(setup(9600, "8N1"), setup(9600, "8N1"))
  cable.rewire(
    Wiring.parse(wires.filter(wire => wire.has('-')).join(" ") + " sender.txd-machine.rxd")
  )

  var is_raised = Map.of(outputs, output => (output, true)), told = Set<(End, Text)>()
  for (end, control, level) in changes {
    cable.set_control(end, control, level)
    is_raised["{end.name}.{control.name}"] = level
    for listener in End.all {
      for notice in cable.take_notices(listener) {
        :pin(signal, is_on) = notice else continue
        input = (listener, copy signal.name)
        expect if is_on { told.add(input) } else { told.swap_remove(input) }
      }
    }

    for at, input in inputs {
      expect told.has(input)
        == (input_wires[at] is some(wire) and is_raised.get(outputs[wire]) == true)
    }
  }
}

test "a caller that doesn't read is left a bounded account that ends with the truth" {
  var cable = connected(setup(9600, "8N1"), setup(9600, "8N1"))
  for count in 0..20_001 { cable.set_control(:machine, :rts, count % 2 == 1) }
  notices = cable.take_notices(:sender)
  expect notices.size == 4096
  expect notices.last() == :pin(:cts, false)
}

test "a slow machine takes characters at its own pace" {
  var cable = connected(setup(9600, "8N1"), Setup { ..setup(9600, "8N1"), pace: 10 })
  cable.send(:sender, "abcdef")
  cable.run_for(250 * millisecond)
  expect cable.take_bytes(:machine) == "abc"
  cable.run_for(ticks.second)
  expect cable.take_bytes(:machine) == "def"
}

type Step =
  | send(End, first_byte: u8, count: u8)
  | wait(half_bits: u8)
  | set_paused(End, Bool)
  | set_control(End, Control, Bool)
  | read_connection(End)

test "with matching settings and a handshake, all arrives unchanged and in order, both ways" (
  line: LineSettings,
  readers: [(SmallCapacity, SlowPace?, Margins); 2],
  steps: List<Step>,
) {
  for handshake in working_handshakes {
    setups = readers.map(((buffer_size, pace, margins)) => {
      with_levels(Setup { line, handshake, buffer_size, pace }, margins)
    })

    var cable = connected(setups[0], setups[1])
    var sent = List.filled(2, List<u8>()), received = List.filled(2, List<u8>())
    for step in steps {
      match step {
        :send(end, first_byte, count) => {
          bytes = varied_text(line.format, count, first_byte)
          text = bytes.filter(byte => handshake is not :xon_xoff or byte is not 0x11 | 0x13)
          cable.send(end, text)
          sent[Int(end)].extend(text)
        }
        :wait(half_bits) => cable.run_for(half_bits * line.half_bit())
        :set_paused(end, is_paused) => cable.set_paused(end, is_paused)
        :set_control(end, control, is_raised) => cable.set_control(end, control, is_raised)
        :read_connection(end) => received[Int(end)].extend(cable.take_bytes(end))
      }
    }

    // The buffers get time to fill before everything is let go.
    cable.run_for(2000 * line.half_bit())
    for end in End.all {
      cable.set_paused(end, false)
      for control in Control.all { cable.set_control(end, control, true) }
    }

    loop {
      cable.run_for(3600 * ticks.second)
      arrived = End.all.map(end => cable.take_bytes(end))
      if arrived.all(bytes => bytes.is_empty()) { break }
      for at, bytes in arrived { received[at].extend(bytes) }
    }

    expect received == sent.reversed()
  }
}

test "a handshake holds the sender while the machine isn't reading its connection" {
  fast = Setup { ..setup(115_200, "8N1"), handshake: each(working_handshakes) }
  var cable = connected(fast, fast)
  program = List.filled_by(70_000, n => u8(' ' + n % 90))
  cable.send(:sender, program)
  cable.run_for(10 * ticks.second)
  first_part = cable.take_bytes(:machine)
  expect first_part.size == 65_536
  cable.run_for(ticks.second)
  expect first_part + cable.take_bytes(:machine) == program
}

test "a stop lets the character on the wire finish, and holds the next" {
  var cable = connected(with_flow(:rts_cts), with_flow(:off))
  cable.send(:sender, "abc")
  cable.run_for(11 * millisecond)
  cable.set_control(:machine, :rts, false)
  cable.run_for(ticks.second)
  expect cable.take_bytes(:machine) == "ab"
  cable.set_control(:machine, :rts, true)
  cable.run_for(ticks.second)
  expect cable.take_bytes(:machine) == "c"
}

test "XON and XOFF are plain data to a port that doesn't use them" {
  var cable = connected(with_flow(:off), with_flow(:xon_xoff))
  cable.set_paused(:machine, true)
  cable.send(:sender, "x".repeat(12))
  cable.run_for(ticks.second)
  cable.set_paused(:machine, false)
  cable.run_for(ticks.second)
  expect cable.take_bytes(:sender) == "\x13\x11"
}

test "a crossed-over handshake works when it's wired for" {
  var cable = connected(with_flow(:rts_cts), Setup { ..with_flow(:dtr_dsr), pace: 10 })
  cable.rewire(Wiring.parse("sender.txd-machine.rxd machine.dtr-sender.cts"))
  cable.send(:sender, "G1 X5 ".repeat(10))
  cable.run_for(10 * ticks.second)
  expect cable.take_bytes(:machine) == "G1 X5 ".repeat(10)
}

test "without a handshake, each character is either delivered or reported lost" (
  buffer_size: SmallCapacity,
  pace: SlowPace,
  count: u8,
) {
  var cable = connected(with_flow(:off), Setup { ..with_flow(:off, buffer_size), pace })
  cable.send(:sender, List.filled_by(count, n => u8(n)))
  cable.run_for(3600 * ticks.second)
  notices = cable.take_notices(:machine)
  expect bytes_in(notices).is_sorted()
  expect bytes_in(notices).size + fault_count(notices, :overrun, :machine) == count
}

test "a run of faults is reported at once, then each second, and in full on unplugging" {
  var cable = Cable()
  expect cable.plug(:sender, with_flow(:off))
  cable.send(:sender, "x".repeat(1000))
  cable.run_for(2495 * millisecond)
  expect faults_in(cable.unplug(:sender)).map(fault => fault.count) == [1, 100, 100, 49]
}

test "a caller that doesn't read still gets a full count of its faults" {
  var cable = connected(setup(115_200, "8N1"), setup(115_200, "8N1"))
  cable.send(:sender, "x".repeat(100_000))
  cable.run_for(20 * ticks.second)
  [overrun] = faults_in(cable.take_notices(:machine)) else panic("not one report")
  expect overrun.count == 100_000 - 65_536 - 256
  expect overrun.explanation.contains("it isn't reading its connection")
}

// The proof doesn't cover these two kinds of link.
test "a handshake loses nothing between different stop bits, or from a port to itself" (
  line: LineSettings,
  buffer_size: SmallCapacity,
  pace: SlowPace,
  margins: Margins,
) {
  other_line = LineSettings {
    ..line,
    format: Format { ..line.format, stop_bits: 3 - line.format.stop_bits },
  }

  loopback = Wiring.parse("sender.txd-sender.rxd sender.rts-sender.cts sender.dtr-sender.dsr")
  for handshake in working_handshakes {
    sender = with_levels(Setup { line, handshake, buffer_size, pace }, margins)
    text = varied_text(line.format, 100).filter(byte => sender.can_send(byte))
    for is_looped in [false, true] {
      var cable = connected(sender, Setup { ..sender, line: other_line })
      if is_looped { cable.rewire(loopback) }

      // Both buffers fill before anything is taken from them.
      for end in End.all {
        cable.set_paused(end, true)
        if end is :sender or not is_looped { cable.send(end, text) }
      }

      cable.run_for(2000 * line.half_bit())
      for end in End.all { cable.set_paused(end, false) }
      cable.run_for(3600 * ticks.second)
      expect cable.take_bytes(:sender) == text
      expect cable.take_bytes(:machine) == if is_looped { [] } else { text }
    }
  }
}

// Calls `check` with the other port and what a stall would say, at each event while a port is held.
fn Cable.explain_holds(edit self, time: Ticks, check: fn(Device, Text)) {
  until = @now() + time
  while run_to_next_event(edit self, until) {
    for end in End.all {
      if @plugged(end).is_held() {
        check(@plugged(end.other()), explain.stall(@circuit, @plugged(end)))
      }
    }
  }
}

type Burst = Int where 0 <= it <= 60
type Crawl = Int where 10 <= it <= 90

// A stall can come due at any moment of a hold. Each port sends too, so an XON may have to wait.
test "on a working link, every hold is put down to the other port's stop, with its numbers" (
  readers: [(SmallCapacity, Crawl?, Margins); 2],
  has_more_stop_bits: Bool,
  rounds: [(End, Burst, Bool); 4],
) {
  feed_hold: List<(End, Burst, Bool)> = [(:sender, 60, true), (:sender, 0, false)]
  for handshake in working_handshakes {
    setups = readers.map(((buffer_size, pace, margins)) => {
      with_levels(Setup { ..with_flow(handshake, buffer_size), pace }, margins)
    })

    line = setup(1000, if has_more_stop_bits { "8N2" } else { "8N1" }).line
    var cable = connected(setups[0], Setup { ..setups[1], line })
    for (end, count, is_paused) in feed_hold + rounds[..] {
      cable.set_paused(end.other(), is_paused)
      cable.send(end, "X".repeat(count))
      cable.explain_holds(ticks.second / 2, (holder, text) => {
        slowness: Text = match holder.setup.pace {
          _ if holder.is_paused => "it has paused"
          some(pace) => "it takes only {pace} characters a second"
          none => "it has only just resumed"
        }

        chosen = setups[Int(holder.end)]
        held = holder.buffer.bytes.size().with_noun("character", "characters")
        expect text.ends_with(
          ". The {holder.end.name} has asked for a stop at {chosen.stop_level()}, its stop level, "
            + "and asks for more at {chosen.go_level()}, its go level. It now holds {held} in its "
            + "buffer of {chosen.buffer_size}, as {slowness}."
        )
      })
    }
  }
}

// Draws diagrams, and checks what a cable that's wired by one does.
import ./cable { Cable }
import ./device { Control }
import ./rig { TimeSlice, bytes_in, connected, fault_count, run_to_the_end, setup }
import ./wiring { End, Pin, Signal, Wiring }

fn text_of(wires: [List<Pin>]) -> Text {
  wires.map(wire => wire.map(pin => "{pin.end.name}.{pin.signal.name}").join("-")).join(" ")
}

fn pins_of(signals: [Signal]) -> List<Pin> {
  End.all.flat_map(end => signals.map(signal => Pin { end, signal }))
}

// The rules in NOTES.md.
fn has_clear_meaning(wires: [List<Pin>]) -> Bool {
  named = wires.flat_map(wire => wire)
  if named.is_empty() or named.any(pin => named.count(other => other == pin) > 1) { return false }
  wires.all(wire => {
    outputs = wire.count(pin => pin.signal is :txd | :rts | :dtr)
    data_pins = wire.count(pin => pin.signal is :txd | :rxd)
    wire.size > 1
      and (outputs < 2 or outputs == wire.size)
      and (data_pins == 0 or data_pins == wire.size)
  })
}

fn check_reading(wires: [List<Pin>]) {
  wiring = Wiring.parse(text_of(wires)) catch _ {
    expect not has_clear_meaning(wires)
    return
  }

  expect has_clear_meaning(wires)
  for one in pins_of(Signal.all) {
    for other in pins_of(Signal.all) {
      expect wiring.joins(one, other) == wires.any(wire => wire.has(one) and wire.has(other))
    }
  }
}

test "a diagram joins just the pins that it lists, and is refused only if its meaning is unclear" (
  wires: List<List<Pin>>,
) {
  check_reading(wires.filter(wire => not wire.is_empty()))
}

test "so it is for every wire of two or three pins, and for pairs of wires" {
  pins = pins_of(Signal.all)
  for a in pins {
    for b in pins {
      check_reading([[a, b]])
      for c in pins { check_reading([[a, b, c]]) }
      for c in Signal.all {
        check_reading([[a, b], [Pin { end: a.end, signal: c }, Pin { end: b.end, signal: :dcd }]])
      }
    }
  }
}

type Step = send(End, List<u8>) | set_control(End, Control, Bool) | wait(TimeSlice)

// Each pair is an input and the output that it's wired to.
fn wired(sources: [(Pin, Pin)]) -> Cable {
  wires = pins_of([:txd, :rts, :dtr])
    .map(output => [output] + sources.filter(pair => pair.1 == output).map(pair => pair.0))
    .filter(wire => wire.size > 1)
  var cable = connected(setup(9600, "8N1"), setup(9600, "8N1"))
  cable.rewire(Wiring.parse(if wires.is_empty() { "straight" } else { text_of(wires) }))
  cable
}

fn check_signals(sources: [(Pin, Pin)], steps: [Step]) {
  var cable = wired(sources), dropped = Set<Text>(), sent = List.filled(2, List<u8>())
  for step in steps {
    match step {
      :send(end, bytes) => {
        cable.send(end, bytes)
        sent[Int(end)].extend(bytes)
      }
      :set_control(end, control, is_raised) => {
        cable.set_control(end, control, is_raised)
        name = "{end.name}.{control.name}"
        _ = if is_raised { dropped.swap_remove(name) } else { dropped.add(name) }
      }
      :wait(time) => cable.run_for(time)
    }

    for input in pins_of([:cts, :dsr, :dcd]) {
      is_driven = sources.any(pair => pair.0 == input and not dropped.has("{pair.1}"))
      expect cable.plugged(input.end).is_on(input.signal) == is_driven
    }
  }

  heard = run_to_the_end(edit cable)
  for at, end in End.all {
    source = sources.first_where(pair => pair.0 == Pin { end, signal: :rxd })
    expect bytes_in(heard[at]) == (source.map(pair => sent[Int(pair.1.end)]) else [])

    is_heard = sources.any(pair => pair.1 == Pin { end, signal: :txd })
    for told in heard {
      expect fault_count(told, :unheard, end) == if is_heard { 0 } else { sent[at].size }
      expect fault_count(told, :framing, end) == 0
    }
  }
}

// These include a loopback, and one TXD that feeds both RXDs.
const data_sources: [End?] = [none, :sender, :machine]

test "data reaches just the RXDs that its TXD is wired to, and no handshake pin" (
  handshake_sources: [(End, Control)?; 6],
  steps: List<Step>,
) {
  var sources = List<(Pin, Pin)>()
  for at, input in pins_of([:cts, :dsr, :dcd]) {
    (end, control) = handshake_sources[at] else continue
    sources.push((input, Pin { end, signal: if control is :rts { :rts } else { :dtr } }))
  }

  opening: List<Step> = [:send(:sender, "G1 X5"), :send(:machine, "ready")]
  for first in data_sources {
    for second in data_sources {
      var all_sources = copy sources
      for at, input in pins_of([:rxd]) {
        end = [first, second][at] else continue
        all_sources.push((input, Pin { end, signal: :txd }))
      }

      check_signals(all_sources, opening + steps)
    }
  }
}

import ./cable { Cable }
import ./device { Setup }
import ./rig {
  bytes_in, connected, faults_in, millisecond, run_to_the_end, setup, with_flow, working_handshakes,
}
import ./ticks

fn buffered(cable: Cable) -> Size { cable.plugged(:machine).buffer.bytes.size() }

// Fills the machine's buffer and then drains it, a character at a time. Returns what it holds when
// the sender is first held, and when the sender is let go.
fn measure_levels(machine: Setup) -> (Int, Int) {
  var cable = connected(with_flow(machine.handshake), Setup { ..machine, pace: 1 })
  cable.set_paused(:machine, true)
  while not cable.plugged(:sender).is_held() {
    expect buffered(cable) < machine.buffer_size
    cable.send(:sender, "X")
    cable.run_for(ticks.second)
  }

  stop = buffered(cable)
  cable.set_paused(:machine, false)
  cable.run_for(ticks.second / 2)
  while cable.plugged(:sender).is_held() {
    expect buffered(cable) > 0
    cable.run_for(ticks.second)
  }

  (stop, buffered(cable))
}

test "a sender is held from the stop level down to the go level, for each pair of them" {
  (handshake, highest) = each((Handshake.rts_cts, 16), (:dtr_dsr, 16), (:xon_xoff, 13))
  for stop in 1..=highest {
    for go in 0..stop {
      expect measure_levels(Setup { ..with_flow(handshake), levels: Levels { stop, go } })
        == (stop, go)
    }
  }
}

test "a level that's left out is three quarters rounded up, or a quarter rounded down" {
  handshake = each(working_handshakes)
  for (size, stop, go) in [(16, 12, 4), (17, 13, 4), (19, 15, 4), (256, 192, 64)] {
    machine = with_flow(handshake, size)
    expect measure_levels(machine) == (stop, go)
    expect measure_levels(Setup { ..machine, levels: Levels { stop: go + 1 } }) == (go + 1, go)
    expect measure_levels(Setup { ..machine, levels: Levels { go: 0 } }) == (stop, 0)
  }
}

test "the highest stop leaves just enough room, whenever an XOFF has to wait for the line" {
  sender = with_flow(:xon_xoff)
  levels = Levels { stop: max_stop(:xon_xoff, 16) }
  machine = Setup { ..sender, line: setup(1000, "8N2").line, levels }
  var fullest = 0
  for half_bits in 1..400 {
    var cable = connected(sender, machine)
    cable.set_paused(:machine, true)
    cable.send(:sender, "X".repeat(30))
    cable.run_for(half_bits * millisecond / 2 - 1)  // The next command takes a tick.
    cable.send(:machine, "Y")
    cable.run_for(ticks.second)
    fullest = max(fullest, buffered(cable))

    cable.set_paused(:machine, false)
    heard = run_to_the_end(edit cable)[1]
    expect bytes_in(heard) == "X".repeat(30) and faults_in(heard).is_empty()
  }

  expect fullest == 16
}

test "a stop that's over as soon as it's asked for isn't signaled" {
  sender = with_flow(each(Handshake.all))
  var cable = connected(sender, Setup { ..sender, levels: Levels { stop: 1, go: 0 } })
  _ = cable.take_notices(:sender)
  cable.send(:sender, "abc")
  cable.run_for(30 * millisecond)
  expect cable.take_notices(:sender) == [:sent(3)]
}

test "a slow machine's pin drops as the 21st character arrives, and rises as it takes the 16th" {
  sender = Setup { ..setup(9600, "8N1"), handshake: :dtr_dsr }
  machine = Setup { ..sender, buffer_size: 64, pace: 10, levels: Levels { stop: 20, go: 5 } }
  var cable = connected(sender, machine)
  cable.send(:sender, "X".repeat(30))
  for (is_on, taken) in [(false, 1), (true, 16)] {
    while cable.plugged(:machine).received_count < 21 or cable.check(:sender).good < taken {
      expect cable.plugged(:sender).is_on(:dsr) != is_on
      cable.run_for(cable.next_event() - cable.now())
    }

    expect cable.plugged(:sender).is_on(:dsr) == is_on
  }
}

// Does what callers can do to a cable, and keeps its own stopwatch on each port that's waiting.
import ./cable { Cable }
import ./device { Control, Setup }
import ./handshake { Handshake }
import ./rig { connected, run_to_next_event, with_flow, working_handshakes }
import ./ticks { Ticks }
import ./wiring { End, Signal, Wiring }

type Diagram = null_modem | three_wire | looped | straight

type Step =
  | send(End, count: u8)
  | wait(tenths: u8)
  | set_paused(End, Bool)
  | set_control(End, Control, Bool)
  | rewire(Diagram)
  | replug(End, Handshake)

// `pins_on` is what the caller at this end has been told, and `due` is its next stall report.
type Watch { pins_on: Set<Signal> = Set(), due: Ticks? = none }

type Watcher { cable: Cable, watches: List<Watch>, report_count: Int = 0 }

fn Watcher.is_held(self, end: End) -> Bool {
  device = @cable.plugged(end)
  match device.setup.handshake {
    :off => false
    :rts_cts => not @watches[Int(end)].pins_on.has(:cts)
    :dtr_dsr => not @watches[Int(end)].pins_on.has(:dsr)
    // A caller isn't told of an XOFF.
    :xon_xoff => device.is_held()
  }
}

// Returns the stalls that this end has just been told of.
fn Watcher.read_notices(edit self, end: End) -> List<(End, Int)> {
  var stalls = List<(End, Int)>()
  for notice in @cable.take_notices(end) {
    edit pins_on = @watches[Int(end)].pins_on
    if notice is :pin(signal, is_on) {
      _ = if is_on { pins_on.add(signal) } else { pins_on.swap_remove(signal) }
    }

    if notice is :stall(stalled, count, explanation) {
      expect explanation.starts_with("The {stalled.name} is waiting for ")
      stalls.push((stalled, count))
    }
  }

  stalls.sorted_by(stall => Int(stall.0))
}

fn Watcher.check(edit self) {
  ends = End.all.filter(end => @cable.device(end) is not none)
  told = ends.map(end => @read_notices(end))
  var expected = List<(End, Int)>()
  for end in ends {
    at = Int(end)
    waiting = @cable.plugged(end).unsent_count()
    if waiting == 0 or not @is_held(end) {
      @watches[at].due = none
    } else if @watches[at].due is none {
      @watches[at].due = @cable.now() + 2 * ticks.second
    } else if @watches[at].due == @cable.now() {
      expected.push((end, waiting))
      @watches[at].due = @cable.now() + 10 * ticks.second
    }
  }

  for stalls in told { expect stalls == expected }
  @report_count += expected.size
}

fn Watcher.next_due(self) -> Ticks {
  @watches.filter_map(watch => watch.due).min() else ticks.far_future
}

// This stops when a report is due, whether or not the cable means to.
fn Watcher.run_for(edit self, time: Ticks) {
  until = @cable.now() + time
  while run_to_next_event(edit @cable, min(@next_due(), until)) { @check() }
}

fn Watcher.take_step(edit self, step: Step) {
  match step {
    :send(end, count) => @cable.send(end, "x".repeat(count))
    :wait(tenths) => @run_for(tenths * ticks.second / 10)
    :set_paused(end, is_paused) => @cable.set_paused(end, is_paused)
    :set_control(end, control, is_raised) => @cable.set_control(end, control, is_raised)
    :rewire(diagram) => @cable.rewire(Wiring.parse(diagram.name.replace("_", "-")))
    :replug(end, handshake) => {
      _ = @cable.unplug(end)
      @watches[Int(end)] = Watch {}
      @check()
      expect @cable.plug(end, with_flow(handshake))
    }
  }

  @check()
}

// Returns how many stalls there were.
fn watch(sender: Setup, machine: Setup, steps: [Step]) -> Int {
  var watcher = Watcher { cable: connected(sender, machine), watches: List.filled(2, Watch {}) }
  for step in steps { watcher.take_step(step) }
  watcher.run_for(25 * ticks.second)
  watcher.report_count
}

test "both ends are told of each stall when it's due, and of no other" (
  handshakes: [Handshake; 2],
  steps: List<Step>,
) {
  _ = watch(with_flow(handshakes[0]), with_flow(handshakes[1]), steps)
}

test "so they are when both ends start out stalled" (steps: List<Step>) {
  jam: List<Step> = End.all.flat_map(end => [Step.set_paused(end, true), :send(end, 40)])
  for handshake in working_handshakes {
    expect watch(with_flow(handshake), with_flow(handshake), jam + [:wait(30)] + steps) >= 2
  }
}

test "a hold that's lifted in time is no stall, and the next one is timed afresh" {
  hold: List<Step> = [
    :set_control(:machine, :rts, false),
    :wait(19),
    :set_control(:machine, :rts, true),
  ]
  expect watch(with_flow(:rts_cts), with_flow(:off), [Step.send(:sender, 50)] + hold + hold) == 0
}

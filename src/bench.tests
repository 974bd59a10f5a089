import ./framing { Format }
import ./uart { LineSettings }

const start = MonotonicTime.distant_past()
const seat = Seat { cable: "lathe", end: :sender }

const setup = Setup {
  line: LineSettings { baud: 1000, format: Format { data_bits: 8, parity: :off, stop_bits: 1 } },
}

test "a cable is forgotten once its last caller has left" {
  var bench = Bench {}
  machine = Seat { ..seat, end: :machine }
  expect bench.plug(seat, setup, start) and bench.plug(machine, setup, start)
  _ = bench.unplug(seat, start)
  expect bench.cables.size() == 1
  _ = bench.unplug(machine, start)
  expect bench.cables.is_empty()
}

test "a cable that the relay neglects slips, instead of rushing to catch up" {
  var bench = Bench {}
  expect bench.plug(seat, setup, start)
  bench.with_cable(seat, start, cable => cable.send(:sender, "x".repeat(1000)))
  expect bench.with_cable(seat, start + 90ms, cable => cable.plugged(:sender).sent_count) == 9
  expect bench.with_cable(seat, start + 5s, cable => cable.plugged(:sender).sent_count) == 19
}

test "a busy cable is run at intervals, however often its news is collected" {
  var bench = Bench {}
  expect bench.plug(seat, setup, start)
  bench.with_cable(seat, start, cable => cable.send(:sender, "xx"))
  expect bench.collect_news(seat, start + 9ms, true).next_run == start + 10ms
  expect bench.collect_news(seat, start + 11ms, true).next_run == start + 21ms
}

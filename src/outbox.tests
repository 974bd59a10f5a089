import ./faults { FaultKind }
import ./rig { bytes_in, fault_count, setup }
import ./transfer { Place }

fn backed_up() -> Outbox {
  var outbox = Outbox()
  for _ in 0..max_bytes { outbox.add_byte('x') }
  outbox
}

type Event =
  | sent(u8)
  | pin(Signal, Bool)
  | peer(is_there: Bool)
  | wiring(Text)
  | fault(FaultKind, End, count: u8)
  | stall(End, count: u8)
  | damage(End, Text)

// An event's notice, and the subject that it's on.
fn notice_of(event: Event) -> (Notice, Text) {
  match event {
    :sent(count) => (:sent(count), "sent")
    :pin(signal, is_on) => (:pin(signal, is_on), "pin {signal}")
    :peer(is_there) => (:peer(if is_there { setup(9600, "8N1") } else { none }), "peer")
    :wiring(diagram) => (:wiring(diagram), "wiring")
    :fault(kind, end, count) =>
      (:fault(Fault { kind, end, count, explanation: "" }), "fault {kind} {end}")
    :stall(end, count) => (:stall(end, count, ""), "stall {end}")
    :damage(end, explanation) =>
      (:damage(Damage { end, place: Place {}, explanation }), "damage {end}")
  }
}

test "a caller that isn't reading keeps its data, each fault's count, and the last of the rest" (
  events: List<Event>,
) {
  var outbox = backed_up(), latest = Map<Text, Notice>()
  added = events.map(event => notice_of(event))
  for (notice, subject) in added {
    outbox.add(notice)
    latest[subject] = notice
  }

  notices = outbox.take_all()
  expect notices.size == 1 + latest.size
  expect bytes_in(notices).size == max_bytes
  for _, notice in latest {
    if notice is :fault(Fault { kind, end, .. }) {
      expect fault_count(notices, kind, end) == fault_count(added.map(pair => pair.0), kind, end)
    } else {
      expect notices.has(notice)
    }
  }
}

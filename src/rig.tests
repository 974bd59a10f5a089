// Helpers for tests that run a cable directly.
import ./cable { Cable }
import ./device { Setup }
import ./faults { Fault }
import ./framing { Format }
import ./handshake { Handshake }
import ./outbox { Notice }
import ./receive_buffer { Capacity }
import ./uart { Baud, LineSettings }

pub fn setup(baud: Baud, format: Str) -> Setup {
  Setup { line: LineSettings { baud, format: Format.parse(format) else panic("not a format") } }
}

// A character takes 10 ms.
pub fn with_flow(handshake: Handshake, buffer_size: Capacity = 16) -> Setup {
  Setup { ..setup(1000, "8N1"), handshake, buffer_size }
}

pub fn connected(sender: Setup, machine: Setup) -> Cable {
  var cable = Cable()
  expect cable.plug(:sender, sender) and cable.plug(:machine, machine)
  cable
}

pub fn faults_in(notices: [Notice]) -> List<Fault> {
  notices.filter_map(notice => if notice is :fault(fault) { some(fault) } else { none })
}

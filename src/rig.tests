// Helpers for tests that run a cable directly.
import ./cable { Cable }
import ./device { Setup }
import ./faults { Fault, FaultKind }
import ./framing { Format }
import ./handshake { Handshake }
import ./levels { Levels, max_stop }
import ./outbox { Notice }
import ./receive_buffer { Capacity }
import ./ticks { Ticks }
import ./transfer { Damage }
import ./uart { Baud, LineSettings }
import ./wiring { End }

pub const millisecond: Ticks = ticks.second / 1000
pub const working_handshakes: [Handshake] = [:rts_cts, :dtr_dsr, :xon_xoff]

pub type SmallCapacity = Int where 16 <= it <= 40
pub type TimeSlice = Int where 0 <= it <= 3 * ticks.second
pub type SlowPace = Int where 1 <= it <= 20_000

pub fn setup(baud: Baud, format: Str) -> Setup {
  Setup { line: LineSettings { baud, format: Format.parse(format) else panic("not a format") } }
}

// A character takes 10 ms.
pub fn with_flow(handshake: Handshake, buffer_size: Capacity = 16) -> Setup {
  Setup { ..setup(1000, "8N1"), handshake, buffer_size }
}

// How far each level is below the highest that it could be, or none to leave it out. Drawn numbers
// lean toward 0, and so toward the levels that leave the least room.
pub data Margins { stop: u8?, go: u8? }

pub fn with_levels(port: Setup, margins: Margins) -> Setup {
  highest = max_stop(port.handshake, port.buffer_size)
  lowest_go = if margins.go is none { port.go_level() } else { 0 }
  stop = margins.stop.map(margin => highest - margin % (highest - lowest_go))
  stop_level = stop else port.stop_level()
  go = margins.go.map(margin => stop_level - 1 - margin % stop_level)
  Setup { ..port, levels: Levels { stop, go } }
}

pub fn connected(sender: Setup, machine: Setup) -> Cable {
  var cable = Cable()
  expect cable.plug(:sender, sender) and cable.plug(:machine, machine)
  cable
}

pub fn faults_in(notices: [Notice]) -> List<Fault> {
  notices.filter_map(notice => if notice is :fault(fault) { some(fault) } else { none })
}

pub fn damage_in(notices: [Notice]) -> List<Damage> {
  notices.filter_map(notice => if notice is :damage(damage) { some(damage) } else { none })
}

pub fn bytes_in(notices: [Notice]) -> List<u8> {
  var bytes = List<u8>()
  for notice in notices {
    if notice is :received(some_bytes) { bytes.extend(some_bytes) }
  }

  bytes
}

pub fn fault_count(notices: [Notice], kind: FaultKind, end: End) -> Int {
  faults_in(notices)
    .filter(fault => fault.kind == kind and fault.end == end)
    .sum(fault => fault.count)
}

pub fn fitted(bytes: [u8], format: Format) -> List<u8> {
  bytes.map(byte => u8(Int(byte) % (1 << format.data_bits)))
}

// A text in which a lost, repeated or misplaced character shows. The stride is odd, so every byte
// of the format comes up before any repeats, and it changes both high and low bits.
pub fn varied_text(format: Format, size: Size, first_byte: u8 = 0) -> List<u8> {
  stride = 37
  fitted(List.filled_by(size, n => u8.wrap(first_byte + stride * n)), format)
}

// Runs a cable to its next event, but not past `until`. Returns false if it's there already.
pub fn run_to_next_event(edit cable: Cable, until: Ticks) -> Bool {
  if cable.now() == until { return false }
  cable.run_for(min(cable.next_event(), until) - cable.now())
  true
}

// Runs a cable for each of these times, and then until it has nothing left to do. Returns what each
// end is told. They read as it goes, since a caller that doesn't is treated as paused.
pub fn run_to_the_end(edit cable: Cable, slices: [TimeSlice] = []) -> List<List<Notice>> {
  var heard = List.filled(2, List<Notice>()), count = 0
  while count == 0 or count < slices.size or cable.next_event() < ticks.far_future {
    cable.run_for(if slices.get(count) is some(slice) { slice } else { ticks.second })
    for at, end in End.all { heard[at].append(cable.take_notices(end)) }
    count += 1
  }

  heard
}

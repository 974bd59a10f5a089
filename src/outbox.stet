// What a caller has yet to be told, in the order that it happened.
import ./device { Setup }
import ./faults { Fault, FaultKind }
import ./transfer { Damage }
import ./wiring { End, Signal }

// A caller with this much waiting isn't reading its connection.
const max_notices = 4096
const max_bytes = 64 << 10

pub type Notice =
  | received(List<u8>)
  // All that the caller has queued is out, and this many characters in all.
  | sent(Int)
  | pin(Signal, is_on: Bool)
  // Someone is at the other end with this setup, or has left it.
  | peer(Setup?)
  | wiring(Text)
  | fault(Fault)
  | stall(End, unsent_count: Int, explanation: Text)
  | damage(Damage)

// Whether this notice makes the earlier one out of date.
fn Notice.supersedes(self, earlier: Notice) -> Bool {
  match self {
    :received(_) => false
    :sent(_) => earlier is :sent(_)
    :pin(signal, _) => earlier is :pin(other, _) and other == signal
    :peer(_) => earlier is :peer(_)
    :wiring(_) => earlier is :wiring(_)
    :fault(fault) => earlier is :fault(other) and other.is_like(fault)
    :stall(end, _, _) => earlier is :stall(other, _, _) and other == end
    :damage(damage) => earlier is :damage(other) and other.end == damage.end
  }
}

// The characters that these notices pass on.
pub spec fn data_in(notices: [Notice]) -> [u8] {
  notices.flat_map(notice => if notice is :received(bytes) { bytes } else { [] })
}

pub spec fn Notice.faults(self) -> [Fault] {
  if self is :fault(fault) { [fault] } else { [] }
}

// How many characters these notices say went wrong in this way, at this end.
pub spec fn count_in(notices: [Notice], kind: FaultKind, end: End) -> Int {
  notices.sum(notice => if notice is :fault(fault) { fault.count_of(kind, end) } else { 0 })
}

pub type Outbox { pub readonly notices: List<Notice> = [], byte_count: Int = 0 }

pub spec fn Outbox.data(self) -> [u8] { data_in(@notices) }

pub spec fn Outbox.fault_count(self, kind: FaultKind, end: End) -> Int {
  count_in(@notices, kind, end)
}

pub spec fn Outbox.has_stall(self, end: End) -> Bool {
  any notice in @notices { notice is :stall(stalled, _, _) and stalled == end }
}

pub spec fn Outbox.has_sent(self) -> Bool {
  any notice in @notices { notice is :sent(_) }
}

// Whether it has these faults more than before, and still tells of each stall.
pub spec fn Outbox.has_gained(self, before: Outbox, added: [Fault]) -> Bool {
  every end: End {
    (every kind: FaultKind {
      @fault_count(kind, end) == before.fault_count(kind, end) + faults.total(added, kind, end)
    }) and if before.has_stall(end) { @has_stall(end) }
  }
}

pub spec fn Outbox.keeps_reports(self, before: Outbox) -> Bool { @has_gained(before, []) }

pub fn Outbox.new() -> Outbox { Outbox {} }

pub fn Outbox.is_empty(self) -> Bool { @notices.is_empty() }

pub fn Outbox.is_backed_up(self) -> Bool {
  @notices.size >= max_notices or @byte_count >= max_bytes
}

pub fn Outbox.add_byte(edit self, byte: u8) {
  claim @data() == (old self).data() + [byte] and @keeps_reports(old self)
  claim if @has_sent() { (old self).has_sent() }

  @byte_count += 1
  if edit @notices.last() is some(:received(bytes)) {
    bytes.push(byte)
  } else {
    @notices.push(:received([byte]))
  }
}

// Once the outbox is backed up, a notice replaces the last one on its subject. So the other end
// can't make it grow without limit, and the caller still learns how things ended up.
pub fn Outbox.add(edit self, take notice: Notice) {
  // Replacing a notice loses no character, no fault and no word of a stall.
  claim if notice is not :received(_) { @data() == (old self).data() }
  claim @has_gained(old self, notice.faults())
  claim if notice is :stall(end, _, _) { @has_stall(end) }
  claim if @has_sent() { (old self).has_sent() or notice is :sent(_) }

  if @is_backed_up() and @notices.find_last_where(other => notice.supersedes(other)) is some(at) {
    if @notices.remove(at) is :fault(first) and notice is :fault(later) {
      return @notices.push(:fault(Fault { ..first, count: first.count + later.count }))
    }
  }

  @notices.push(notice)
}

// A `sent` that the caller hasn't collected is out of date once it queues more.
pub fn Outbox.withdraw_sent(edit self) {
  claim not @has_sent()
  claim @data() == (old self).data() and @keeps_reports(old self)

  while @notices.find_last_where(notice => notice is :sent(_)) is some(at) {
    invariant @data() == (old self).data() and @keeps_reports(old self)

    _ = @notices.remove(at)
  }
}

pub fn Outbox.take_all(edit self) -> List<Notice> {
  claim result == old @notices and @notices.is_empty() and not @is_backed_up()

  @byte_count = 0
  replace(edit @notices, [])
}

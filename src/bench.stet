// The cables that are in use, which all connections share. A cable exists while someone is plugged
// into it.
import shared_state { SharedState, Table, Visitor }
import ./wiring { End }

pub shared port SharedBench = SharedState<Bench>

pub type Bench { cables: Table<Text, List<End>> = Table() }

// One end of one cable.
pub data Seat { cable: Text, end: End }

fn Bench.visit_tables(edit self, edit visitor: Visitor) { @cables.visit(edit visitor) }

pub fn new() -> SharedState<Bench> { shared_state.new(Bench {}, Bench.visit_tables) }

// Returns false if the seat is taken.
pub fn Bench.plug(edit self, seat: Seat) -> Bool {
  edit ends = @cables.get_or_insert(seat.cable, [])
  if ends.has(seat.end) { return false }
  ends.push(seat.end)
  true
}

pub fn Bench.unplug(edit self, seat: Seat) {
  edit ends = @cables.at_to_edit(seat.cable)
  ends.retain(end => end != seat.end)
  if ends.is_empty() { @cables.remove(seat.cable) }
}

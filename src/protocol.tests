// The cable that a caller gets by writing this name.
fn cable_of(name: [u8]) -> Text {
  :plug(seat, _) =
    parse_command(concat(["plug ", name, " sender 9600 8N1"])) else panic("not a plug")
  seat.cable
}

fn without_spaces(bytes: [u8]) -> List<u8> { bytes.filter(byte => not byte.is_space()) }

// Names that are drawn apart are seldom alike, so these differ in one byte or in how it's written.
test "names that differ in any way are different cables" (before: [u8; 3], after: List<u8>) {
  var names = Set<List<u8>>()
  for code in 0..256 {
    byte = u8(code)
    for spelling in [concat([[byte]]), concat(["{Char(byte)}"]), concat([`\x`, byte.hex(2)])] {
      name = without_spaces(concat([before, spelling, after]))
      if not name.is_empty() { names.add(name) }
    }
  }

  expect Set.of(names.map(name => cable_of(name))).size == names.size
}

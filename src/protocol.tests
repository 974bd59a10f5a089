// The cable that a caller gets by writing this name.
fn cable_of(name: [u8]) -> Text {
  :plug(seat, _) =
    parse_command(concat(["plug ", name, " sender 9600 8N1"])) else panic("not a plug")
  seat.cable
}

fn without_spaces(bytes: [u8]) -> List<u8> { bytes.filter(byte => not byte.is_space()) }

// Names that are drawn apart are seldom alike, so these differ in one byte or in how it's written.
test "names that differ in any way are different cables" (before: [u8; 3], after: List<u8>) {
  var names = Set<List<u8>>()
  for code in 0..256 {
    byte = u8(code)
    for spelling in [concat([[byte]]), concat(["{Char(byte)}"]), concat([`\x`, byte.hex(2)])] {
      name = without_spaces(concat([before, spelling, after]))
      if not name.is_empty() { names.add(name) }
    }
  }

  expect Set.of(names.map(name => cable_of(name))).size == names.size
}

fn reply_to_plug(options: Str) -> Text {
  _ = parse_command("plug lathe machine 9600 8N1 {options}") catch problem {
    return problem.reply()
  }

  "ok"
}

test "a refusal of levels says what's allowed, whatever the order of the options" {
  for (flow, highest) in [("none", 64), ("rts-cts", 64), ("dtr-dsr", 64), ("xon-xoff", 61)] {
    expect reply_to_plug("stop={highest} go={highest - 1} buffer=64 flow={flow}") == "ok"
    refusal = "error with flow={flow} buffer=64, stop is from 1 to {highest} and go is from 0 to "
      + "one below stop, but you have stop={highest + 1} go=16"
    expect reply_to_plug("stop={highest + 1} buffer=64 flow={flow}") == refusal
    expect reply_to_plug("flow={flow} buffer=64 stop={highest + 1}") == refusal
  }
}

test "a level that's no count, or is far out of range, is refused" {
  value =
    each("", "=", "=1.5", "=9223372036854775807", "=-9223372036854775808", "=99999999999999999999")
  expect reply_to_plug("{each("stop", "go")}{value}").starts_with("error ")
}

test "of a level that's given twice, the last counts" {
  expect reply_to_plug("stop=300 stop=200") == "ok"
  expect reply_to_plug("stop=200 stop=300").starts_with("error ")
}

expect reply_to_plug("color=red")
  == "error the options are flow=HANDSHAKE, buffer=SIZE, pace=RATE, stop=COUNT and go=COUNT"

// The cable that a caller gets by writing this name.
fn cable_of(name: [u8]) -> Text {
  :plug(seat, _) =
    parse_command(concat(["plug ", name, " sender 9600 8N1"])) else panic("not a plug")
  seat.cable
}

fn without_spaces(bytes: [u8]) -> List<u8> { bytes.filter(byte => not byte.is_space()) }

// Names that are drawn apart are seldom alike, so these differ in one byte or in how it's written.
test "names that differ in any way are different cables" (before: [u8; 3], after: List<u8>) {
  var names = Set<List<u8>>()
  for code in 0..256 {
    byte = u8(code)
    for spelling in [concat([[byte]]), concat(["{Char(byte)}"]), concat([`\x`, byte.hex(2)])] {
      name = without_spaces(concat([before, spelling, after]))
      if not name.is_empty() { names.add(name) }
    }
  }

  expect Set.of(names.map(name => cable_of(name))).size == names.size
}

fn BadLine.written(self) -> Text {
  var bytes = List<u8>()
  @reply().write_to(edit bytes)
  bytes.utf8_lossy().strip_suffix("\n") else panic("not a whole line")
}

fn reply_to_plug(options: Str) -> Text {
  _ = parse_command("plug lathe machine 9600 8N1 {options}") catch problem {
    return problem.written()
  }

  "ok"
}

test "a refusal of levels says what's allowed, whatever the order of the options" {
  for (flow, highest) in [("none", 64), ("rts-cts", 64), ("dtr-dsr", 64), ("xon-xoff", 61)] {
    expect reply_to_plug("stop={highest} go={highest - 1} buffer=64 flow={flow}") == "ok"
    refusal = "error with flow={flow} buffer=64, stop is from 1 to {highest} and go is from 0 to "
      + "one below stop, but you have stop={highest + 1} go=16"
    expect reply_to_plug("stop={highest + 1} buffer=64 flow={flow}") == refusal
    expect reply_to_plug("flow={flow} buffer=64 stop={highest + 1}") == refusal
  }
}

test "a level that's no count, or is far out of range, is refused" {
  value =
    each("", "=", "=1.5", "=9223372036854775807", "=-9223372036854775808", "=99999999999999999999")
  expect reply_to_plug("{each("stop", "go")}{value}").starts_with("error ")
}

test "of a level that's given twice, the last counts" {
  expect reply_to_plug("stop=300 stop=200") == "ok"
  expect reply_to_plug("stop=200 stop=300").starts_with("error ")
}

expect reply_to_plug("color=red")
  == "error the options are flow=HANDSHAKE, buffer=SIZE, pace=RATE, stop=COUNT and go=COUNT"

// Each number in a `plug`, which goes in place of the `_`, and what its error has to say.
table Setting | words: Str                      | low: Int | high: Int       | allowed: Str {
  speed       | "_ 8N1"                         | 50       | 115_200         | "speed is from 50 to 115200"
  buffer      | "600 8N1 buffer=_"              | 16       | 65_536          | "buffer holds from 16 to 65536"
  pace        | "600 8N1 pace=_"                | 1        | Int.max_value() | "pace is at least 1 "
  stop        | "600 8N1 stop=_ go=0 buffer=99" | 1        | 99              | "stop is from 1 to 99"
  go          | "600 8N1 go=_ stop=30"          | 0        | 29              | "go is from 0 to one below stop"
}

fn Setting.line(self, value: Str) -> Text { "plug lathe machine {@words.replace("_", value)}" }

fn Setting.expect_refusal(self, line: Str, is_whole: Bool) {
  _ = parse_command(line) catch problem {
    expect problem.written().contains(@allowed)
    expect problem.written().contains("whole number") == not is_whole
    return
  }

  panic("{line} was accepted")
}

test "a number is accepted just in its range, and otherwise its error says what's allowed" (
  digits: List<u8>,
  junk: Text,
) {
  huge = "1" + "0".repeat(19) + digits.map(digit => "{digit % 10}").join("")
  for setting in Setting.all {
    (low, high) = (setting.low, setting.high)
    for good in ["{low}", "{high}", "+{low}", "00{high}"] {
      expect parse_command(setting.line(good)) is :plug(_, _)
    }

    for whole in ["{low - 1}", "{i128(high) + 1}", huge, "-{huge}"] {
      setting.expect_refusal(setting.line(whole), is_whole: true)
    }

    for word in ["", "-", "{low}.5", "{huge}x", "x{junk.words().list().join("")}"] {
      setting.expect_refusal(setting.line(word), is_whole: false)
    }

    setting.expect_refusal(
      setting.line("_").replace("=_", "").replace("_ 8N1", ""),
      is_whole: false,
    )
  }
}

test "a short plug that isn't just missing its speed gets the usage" {
  line: Str = each("plug", "plug lathe 9600 8N1", "plug lathe sender 9600")
  expect parse_command(line) fails :invalid("usage: plug CABLE END BAUD FORMAT [OPTION=VALUE ...]")
}

// The errors that a `plug` gets for its settings.
import server/scenarios
import /src/main { plugged_alone, send, with_server }

with scenarios

test "settings that no port has are refused" {
  with_server(() => {
    for settings in ["49 8N1", "115201 8N1", "fast 8N1", "9600 9N1", "9600"] {
      expect send("ann", "plug lathe sender {settings}\n").starts_with("error ")
    }

    for option in ["buffer=15", "buffer=65537", "pace=0", "pace", "flow=fast", "color=red"] {
      expect send("ann", "plug lathe sender 9600 8N1 {option}\n").starts_with("error ")
    }
  })
}

test "levels that can't work are refused, and the other end is told nothing" {
  plug =
    "plug lathe machine 9600 8N1 flow={each("rts-cts", "dtr-dsr", "xon-xoff", "none")} buffer=64"
  with_server(() => {
    _ = send("sender", "plug lathe sender 9600 8N1\n")
    for levels in [
      "stop=20 go=20", "stop=16", "go=48", "stop=100", "stop=0", "go=-1", "stop=many",
    ] {
      expect send("machine", "{plug} {levels}\n").starts_with("error ")
    }

    expect send("sender", "") == ""
    expect send("machine", "{plug} stop=17\n").starts_with("ok\n")
  })
}

// Each pair is the rest of a line that begins with `start`, and the reason that it's refused.
fn expect_refusals(start: Str, refusals: [(Text, Text)]) {
  with_server(() => {
    for (rest, reason) in refusals { expect send("ann", "{start} {rest}\n") == "error {reason}\n" }
    expect send("ann", "plug lathe sender 9600 8N1\n") == plugged_alone
  })
}

test "a bad number gets an error that names its setting and what's allowed, and changes nothing" {
  huge = "99999999999999999999999"
  stops = "with flow=none buffer=256, stop is from 1 to 256"
  expect_refusals("plug lathe sender", [
    ("9600 8N1 stop=", "{stops}, and has to be a whole number"),
    ("9600 8N1 stop=many", "{stops}, and has to be a whole number"),
    ("{huge} 8N1", "a speed is from 50 to 115200"),
    ("9600 8N1 buffer={huge}", "a buffer holds from 16 to 65536 characters"),
    (
      "9600 8N1 pace={huge}",
      "a pace is at least 1 character a second, and at most 9223372036854775807",
    ),
    ("9600 8N1 stop={huge}", stops),
    ("9600 8N1 go={huge}", "go is from 0 to one below stop"),
  ])
}

test "of several bad options the first is named, but the levels come after all the others" {
  buffers = "a buffer holds from 16 to 65536 characters"
  options = "the options are flow=HANDSHAKE, buffer=SIZE, pace=RATE, stop=COUNT and go=COUNT"
  expect_refusals("plug lathe sender 9600 8N1", [
    ("buffer=5 buffer=64", buffers),
    ("stop=many buffer=5", buffers),
    ("stop=many color=red", options),
    ("flow", options),
    ("go=x stop=y", "go is from 0 to one below stop, and has to be a whole number"),
    (
      "stop=many buffer=64 flow=xon-xoff",
      "with flow=xon-xoff buffer=64, stop is from 1 to 61, and has to be a whole number",
    ),
  ])
}

test "of an option that's given twice, the last counts" {
  options = "stop=300 flow=xon-xoff pace=5 buffer=32 flow=rts-cts pace=7 buffer=64 stop=64"
  with_server(() => {
    _ = send("machine", "plug lathe machine 9600 8N1\n")
    expect send("sender", "plug lathe sender 9600 8N1 {options}\n").starts_with("ok\n")
    expect send("machine", "").starts_with("peer 9600 8N1 flow=rts-cts buffer=64 pace=7 stop=64\n")
  })
}

test "the first bad word of a plug is named, but a short one with no end gets the usage" {
  expect_refusals("plug lathe", [
    ("sender 49", "a speed is from 50 to 115200"),
    ("sender 49 9N1", "a speed is from 50 to 115200"),
    ("middle 49", "usage: plug CABLE END BAUD FORMAT [OPTION=VALUE ...]"),
    ("middle 49 9N1", "an end is sender or machine"),
  ])
}

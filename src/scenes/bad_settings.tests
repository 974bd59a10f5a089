// The errors that a `plug` gets for its settings.
import server/scenarios
import /src/main { plugged_alone, send, with_server }

with scenarios

test "settings that no port has are refused" {
  with_server(() => {
    for settings in ["49 8N1", "115201 8N1", "fast 8N1", "9600 9N1", "9600"] {
      expect send("ann", "plug lathe sender {settings}\n").starts_with("error ")
    }

    for option in ["buffer=15", "buffer=65537", "pace=0", "pace", "flow=fast", "color=red"] {
      expect send("ann", "plug lathe sender 9600 8N1 {option}\n").starts_with("error ")
    }
  })
}

test "levels that can't work are refused, and the other end is told nothing" {
  plug =
    "plug lathe machine 9600 8N1 flow={each("rts-cts", "dtr-dsr", "xon-xoff", "none")} buffer=64"
  with_server(() => {
    _ = send("sender", "plug lathe sender 9600 8N1\n")
    for levels in [
      "stop=20 go=20", "stop=16", "go=48", "stop=100", "stop=0", "go=-1", "stop=many",
    ] {
      expect send("machine", "{plug} {levels}\n").starts_with("error ")
    }

    expect send("sender", "") == ""
    expect send("machine", "{plug} stop=17\n").starts_with("ok\n")
  })
}

test "a bad number gets an error that names its setting and what's allowed, and changes nothing" {
  huge = "99999999999999999999999"
  stops = "with flow=none buffer=256, stop is from 1 to 256"
  with_server(() => {
    for (settings, reason) in [
      ("9600 8N1 stop=", "{stops}, and has to be a whole number"),
      ("9600 8N1 stop=many", "{stops}, and has to be a whole number"),
      ("{huge} 8N1", "a speed is from 50 to 115200"),
      ("9600 8N1 buffer={huge}", "a buffer holds from 16 to 65536 characters"),
      (
        "9600 8N1 pace={huge}",
        "a pace is at least 1 character a second, and at most 9223372036854775807",
      ),
      ("9600 8N1 stop={huge}", stops),
      ("9600 8N1 go={huge}", "go is from 0 to one below stop"),
    ] {
      expect send("ann", "plug lathe sender {settings}\n") == "error {reason}\n"
    }

    expect send("ann", "plug lathe sender 9600 8N1\n") == plugged_alone
  })
}

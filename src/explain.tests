import ./cable { Cable }
import ./device { Setup }
import ./faults { FaultKind }
import ./levels { Levels }
import ./rig { connected, damage_in, faults_in, setup, varied_text, with_flow }
import ./transfer { Damage }
import ./uart { LineSettings }
import ./wiring { Wiring }
import ./ticks

// The first explanation of this kind that the sender gets.
fn explanation(edit cable: Cable, kind: FaultKind) -> Text {
  cable.run_for(5 * ticks.second)
  faults_in(cable.take_notices(:sender)).first_where(fault => fault.kind == kind)?.explanation
    else ""
}

// Sends too much to a paused machine.
fn overrun_with(sender: Setup, machine: Setup, diagram: Str = "null-modem") -> Text {
  var cable = connected(sender, machine)
  cable.rewire(Wiring.parse(diagram))
  cable.set_paused(:machine, true)
  cable.send(:sender, "x".repeat(100))
  explanation(edit cable, :overrun)
}

test "a parity error shows the bits, and names each setting that differs" {
  var cable = connected(setup(9600, "8N1"), setup(9600, "7E2"))
  cable.send(:sender, "GX")
  expect explanation(edit cable, :parity)
    == "The machine sampled 0 0001101 0 1 as character 2 (X), which isn't even parity. That's "
      + "because the sender sends at 9600 8N1 and the machine listens at 9600 7E2, which differ in "
      + "character size and parity."
}

test "a framing error with matching settings is put down to plugging in late" {
  var cable = Cable()
  expect cable.plug(:sender, with_flow(:off))
  cable.send(:sender, "AB")

  // The machine starts two bits late, and so takes the lowest bit of B for a stop bit.
  cable.run_for(ticks.second * 3 / 2000)
  expect cable.plug(:machine, with_flow(:off))
  expect explanation(edit cable, :framing).ends_with("in the middle of a character.")
}

test "an overrun says why the buffer filled" {
  var cable = connected(with_flow(:off), Setup { ..with_flow(:off), pace: 1 })
  cable.send(:sender, "x".repeat(100))
  expect explanation(edit cable, :overrun)
    == "The machine lost character 18: its buffer of 16 was full, as it takes only 1 character a "
      + "second. It uses no handshake, so it couldn't ask for a stop."
}

test "an overrun says why the sender didn't stop" {
  (hardware, software) = (with_flow(:rts_cts), with_flow(:xon_xoff))
  expect overrun_with(hardware, hardware) == ""
  expect overrun_with(with_flow(:off), hardware)
    .ends_with("as it has paused. It dropped machine.rts, but the sender uses no handshake.")
  expect overrun_with(hardware, hardware, "looped")
    .ends_with("the sender uses rts-cts and watches sender.cts, which is wired to sender.rts.")
  expect overrun_with(with_flow(:dtr_dsr), hardware)
    .ends_with("the sender uses dtr-dsr and watches sender.dsr, which is wired to machine.dtr.")
  expect overrun_with(hardware, software)
    .contains("It sent XOFF on machine.txd, but the sender uses")
  expect overrun_with(software, software, "sender.txd-machine.rxd")
    .ends_with("watches sender.rxd, which no output is wired to.")
  expect overrun_with(software, Setup { ..software, line: setup(1000, "7E1").line })
    .contains("but the machine sends at 1000 7E1 and the sender listens at 1000 8N1")
}

test "a sender that plugs in after an XOFF is told that it missed it" {
  var cable = connected(with_flow(:xon_xoff), with_flow(:xon_xoff))
  cable.set_paused(:machine, true)
  cable.send(:sender, "x".repeat(100))
  cable.run_for(ticks.second)
  _ = cable.unplug(:sender)
  expect cable.plug(:sender, with_flow(:xon_xoff))
  cable.send(:sender, "x".repeat(100))
  expect explanation(edit cable, :overrun).contains("but the sender missed it")
}

test "a sender is told when nobody can hear it" {
  var cable = connected(with_flow(:off), with_flow(:off))
  cable.rewire(Wiring.parse("straight"))
  cable.send(:sender, "x")
  expect explanation(edit cable, :unheard).ends_with("sender.txd isn't wired to machine.rxd.")

  cable.rewire(Wiring.null_modem())
  _ = cable.unplug(:machine)
  cable.send(:sender, "x")
  expect explanation(edit cable, :unheard).ends_with("nobody is plugged in as the machine.")
}

// Sends a long text, and returns the last explanation of a stall that the sender gets.
fn stall_of(edit cable: Cable) -> Text {
  cable.send(:sender, "x".repeat(100))
  cable.run_for(15 * ticks.second)
  if cable.take_notices(:sender).last() is some(:stall(_, _, text)) { text } else { "" }
}

test "a stall on a pin says what drives the pin, and why it's off" {
  var cable = connected(with_flow(:rts_cts), with_flow(:rts_cts))
  expect stall_of(edit cable) == ""

  cable.set_paused(:machine, true)
  expect stall_of(edit cable)
    == "The sender is waiting for sender.cts, which is wired to machine.rts. The machine has asked "
      + "for a stop at 12, its stop level, and asks for more at 4, its go level. It now holds 12 "
      + "characters in its buffer of 16, as it has paused."
  cable.set_control(:machine, :rts, false)
  expect stall_of(edit cable).ends_with("The machine has dropped that pin by hand.")
  _ = cable.unplug(:machine)
  expect stall_of(edit cable).ends_with("Nobody is plugged in as the machine.")
  cable.rewire(Wiring.parse("three-wire"))
  expect stall_of(edit cable)
    == "The sender is waiting for sender.cts, which no output is wired to."
}

test "a stall counts the characters at the machine's own stop level" {
  (stop, count): (Int, Str) = each((1, "1 character"), (16, "16 characters"))
  machine = Setup { ..with_flow(:rts_cts), levels: Levels { stop, go: 0 } }
  var cable = connected(with_flow(:rts_cts), machine)
  expect stall_of(edit cable) == ""

  cable.set_paused(:machine, true)
  expect stall_of(edit cable).ends_with("holds {count} in its buffer of 16, as it has paused.")
}

test "a stall after an XOFF says why no XON has come" {
  var cable = connected(with_flow(:xon_xoff), with_flow(:xon_xoff))
  cable.set_paused(:machine, true)
  expect stall_of(edit cable).starts_with(
    "The sender is waiting for an XON on sender.rxd, which is wired to machine.txd. The machine has asked"
  )

  for (next, cause) in [
    (with_flow(:xon_xoff), "the XOFF came from an earlier caller."),
    (setup(9600, "8N1"), "which differ in speed."),
    (with_flow(:off), "it has to send the XON as data."),
  ] {
    _ = cable.unplug(:machine)
    expect cable.plug(:machine, next)
    expect stall_of(edit cable).ends_with(cause)
  }

  cable.send(:machine, "\x11")
  expect stall_of(edit cable) == ""
}

test "a stall is put down to a lost XON, if its wire was cut" {
  var cable = connected(with_flow(:xon_xoff), with_flow(:xon_xoff))
  cable.set_paused(:machine, true)
  _ = stall_of(edit cable)
  cable.rewire(Wiring.parse("sender.txd-machine.rxd"))
  cable.set_paused(:machine, false)
  cable.run_for(ticks.second)
  cable.rewire(Wiring.null_modem())
  expect stall_of(edit cable).contains("The machine wants more, so its XON was lost")
}

// The sender plugs in during the seventh bit, and the ten bits after that read as an XOFF.
test "a stall after garbage isn't put down to an earlier caller, if there was none" {
  var cable = Cable()
  expect cable.plug(:machine, with_flow(:xon_xoff))
  cable.send(:machine, [0xA2, 0xA2])
  cable.run_for(ticks.second * 13 / 2000)
  expect cable.plug(:sender, with_flow(:xon_xoff))
  cable.run_for(ticks.second)
  expect stall_of(edit cable).ends_with(
    "The machine wants more. The XOFF was garbage, as the sender plugged in partway through a character."
  )
}

test "three differences read as a list" {
  var cable = connected(setup(4800, "8N1"), setup(9600, "7E2"))
  cable.send(:sender, [0])
  expect explanation(edit cable, :framing).ends_with("differ in speed, character size and parity.")
}

// The machine is still sampling its last character when the sender is told `sent`.
test "a speed that differs is still the cause when the sender has finished and left" {
  var cable = connected(setup(9600, "7E1"), setup(300, "7E1"))
  cable.send(:sender, "N10 G0 X0 Y0\r\n".repeat(5))
  cable.run_for(ticks.second * 75 / 1000)
  expect cable.unplug(:sender).has(:sent(70))
  cable.run_for(ticks.second)
  last = faults_in(cable.take_notices(:machine)).last()?.explanation else ""
  expect last.starts_with("The machine sampled 0 0111111 1 1 as character 3 (~)")
  expect last.ends_with("which differ in speed.")
}

type Change = unplug | replace(LineSettings) | cut_the_wire
type HalfBits = Int where 0 <= it <= 600

// Nothing more is sent after the change, so whoever comes next can't be to blame.
test "a fault is put down to the sender of that character, whatever has changed since" (
  line: LineSettings,
  listening: LineSettings,
  wait: HalfBits,
  change: Change,
) {
  for heard in [listening, line, LineSettings { ..listening, baud: line.baud }] {
    var cable = connected(Setup { line }, Setup { ..with_flow(:rts_cts), line: heard })
    cable.set_paused(:machine, true)
    cable.send(:sender, varied_text(line.format, 40))
    cable.run_for(wait * heard.half_bit())
    if change is :cut_the_wire {
      cable.rewire(Wiring.parse("straight"))
    } else {
      _ = cable.unplug(:sender)
    }

    if change is :replace(next) {
      expect cable.plug(:sender, Setup { line: next, handshake: :rts_cts })
    }

    cable.run_for(2 * ticks.second)
    is_matched = heard == LineSettings {
      ..line,
      format: Format { ..line.format, stop_bits: heard.format.stop_bits },
    }

    for fault in faults_in(cable.take_notices(:machine)) {
      cause: Text = match fault.kind {
        :framing | :parity if is_matched => "in the middle of a character"
        :framing | :parity => "the sender sends at {line} and the machine listens at {heard}"
        :overrun => "but the sender uses no handshake"
        :unheard => "sender.txd isn't wired to machine.rxd"
      }

      expect fault.explanation.contains(cause)
    }
  }
}

// The one damage that both ends are told of in the next second, with its end and place.
fn damage_of(edit cable: Cable) -> Text {
  cable.run_for(ticks.second)
  told = damage_in(cable.take_notices(:sender))
  if cable.device(:machine) is not none { expect damage_in(cable.take_notices(:machine)) == told }
  [damage] = told else panic("not one damage")
  placed(damage)
}

fn placed(damage: Damage) -> Text {
  "{damage.end.name} {damage.place.line} {damage.place.column} {damage.explanation}"
}

fn damage_with(sender: Setup, machine: Setup, text: Str) -> Text {
  var cable = connected(sender, machine)
  cable.send(:sender, text)
  damage_of(edit cable)
}

test "damage by settings that differ says what was sent, and what became of it" {
  expect damage_with(setup(9600, "7E1"), setup(9600, "8N1"), "N30G0\nN50X5\n")
    == `sender 2 4 The sender sent "X", but the machine received "\xd8". That's because the `
      + "sender sends at 9600 7E1 and the machine listens at 9600 8N1, which differ in character "
      + "size and parity."
  expect damage_with(setup(9600, "7O1"), setup(9600, "7E1"), "%").starts_with(
    `sender 1 1 The sender sent "%", but the machine received "%" with a parity error.`
  )
  expect damage_with(setup(9600, "8N1"), setup(9600, "7N1"), "%")
    .contains(`received "%" with a framing error.`)
  expect damage_with(setup(115_200, "8N1"), setup(300, "8N1"), "%")
    == `sender 1 1 The sender sent "%", but the machine's sampling missed it. That's because the `
      + "sender sends at 115200 8N1 and the machine listens at 300 8N1, which differ in speed."
}

test "damage by a handshake names it" {
  expect damage_with(with_flow(:off), with_flow(:xon_xoff), "N1\x11X")
    == `sender 1 3 The sender sent "\x11", but the machine took it for XON. That's because the `
      + "sender's handshake is none and the machine's is xon-xoff."
  expect damage_with(
    setup(1000, "8N1"),
    Setup { ..with_flow(:xon_xoff), line: setup(1000, "5N1").line },
    "3",
  )
    .contains(
      `sent "3", but the machine, which uses xon-xoff, took it for XOFF. That's because the sender sends`
    )

  var cable = connected(with_flow(:off), with_flow(:xon_xoff))
  cable.set_paused(:machine, true)
  cable.send(:sender, "X".repeat(12))
  expect damage_of(edit cable)
    == `machine 1 1 The sender received "\x13", which isn't in what the machine sent. It came from `
      + "the machine's XOFF, as the machine's handshake is xon-xoff and the sender's is none."

  cable.send(:sender, "1234Y")
  expect damage_of(edit cable)
    == `sender 1 17 The sender sent "Y", but the machine lost it: its buffer of 16 was full, as it `
      + "has paused. It sent XOFF on machine.txd, but the sender uses no handshake."
}

test "damage by the wiring names it" {
  var cable = Cable()
  expect cable.plug(:sender, with_flow(:off))
  cable.send(:sender, "%")
  expect damage_of(edit cable)
    == `sender 1 1 The sender sent "%", but it never reached the machine: nobody is plugged in as the machine.`

  cable = connected(with_flow(:off), with_flow(:off))
  cable.send(:sender, "%\n")
  cable.run_for(ticks.second)
  cable.rewire(Wiring.parse("machine.txd-machine.rxd-sender.rxd"))
  cable.send(:machine, "?")
  expect damage_of(edit cable)
    == `sender 2 1 The machine received "?", which isn't in what the sender sent. It came from `
      + "machine.txd, which was wired to machine.rxd."

  cable.rewire(Wiring.parse("straight"))
  cable.send(:machine, "!")
  expect damage_of(edit cable)
    == `machine 1 2 The machine sent "!", but it never reached the sender: machine.txd isn't wired to sender.rxd.`
}

// What a caller is told of damage as it leaves, which the other end is told too, and only once.
fn damage_on_leaving(edit cable: Cable, end: End) -> List<Text> {
  told = damage_in(cable.unplug(end))
  cable.run_for(ticks.second)
  expect damage_in(cable.take_notices(end.other())) == told
  told.map(damage => placed(damage))
}

test "damage by leaving says who left" {
  var held = connected(with_flow(:rts_cts), with_flow(:rts_cts))
  held.set_paused(:machine, true)
  held.send(:sender, "%\nN10 G0 X0 Y0\n")
  held.run_for(ticks.second)

  var cable = copy held
  expect damage_on_leaving(edit cable, :sender) == [
    `sender 2 11 The sender queued "Y", but it was dropped, as the sender left with 3 characters unsent.`,
  ]
  expect damage_on_leaving(edit held, :machine)
    == [`sender 1 1 The sender sent "%", but the machine left without taking it.`]
}

test "a machine that leaves damages a held transfer only if it has received some of it" {
  (first_part, expected): (Str, List<Text>) = each(
    ("", []),
    ("%\n", [`sender 2 1 The sender sent "N", but the machine left without taking it.`]),
  )

  var cable = connected(with_flow(:rts_cts), with_flow(:rts_cts))
  cable.send(:sender, first_part)
  cable.run_for(ticks.second)
  cable.set_control(:machine, :rts, false)
  cable.send(:sender, "N10")
  expect damage_on_leaving(edit cable, :machine) == expected
}

// The last data bit of an X is 0, and is sampled after 8.5 ms.
test "a character that's cut short is damage only if it arrives wrong" {
  (text, tenths_of_ms, expected): (Str, Int, List<Text>) = each(
    (
      "XY",
      84,
      [
        `sender 1 1 The sender sent "X", but the machine received "\xd8". The cable was plugged in, `
          + "unplugged or rewired in the middle of a character. The sender left partway through a "
          + "character, with 1 more character queued.",
      ],
    ),
    (
      "XY",
      86,
      [
        `sender 1 2 The sender queued "Y", but it was dropped, as the sender left with 1 character unsent.`,
      ],
    ),
    ("X", 86, []),
  )

  var cable = connected(with_flow(:off), with_flow(:off))
  cable.send(:sender, text)
  cable.run_for(tenths_of_ms * ticks.second / 10_000)
  expect damage_on_leaving(edit cable, :sender) == expected
}

test "a sender that leaves after `sent` is told what a slower machine is about to make of it" {
  var cable = connected(setup(9600, "8N1"), setup(50, "8N1"))
  cable.send(:sender, "%")
  cable.run_for(ticks.second / 500)
  expect cable.take_notices(:sender).last() == :sent(1)
  [damage] = damage_on_leaving(edit cable, :sender) else panic("not one damage")
  expect damage.starts_with("sender 1 1 ") and damage.ends_with("which differ in speed.")
}

test "a machine that leaves as it lets the sender go is told that the character goes to nobody" {
  var cable = connected(with_flow(:rts_cts), with_flow(:rts_cts))
  cable.set_control(:machine, :rts, false)
  cable.send(:sender, "%")
  cable.set_control(:machine, :rts, true)
  [damage] = damage_on_leaving(edit cable, :machine) else panic("not one damage")
  expect damage.starts_with("sender 1 1 ")
    and damage.ends_with("nobody is plugged in as the machine.")
}

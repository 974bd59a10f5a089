// Reads the lines that callers send, and writes the ones that they're sent.
import server/listener
import ./bench { Seat }
import ./device { Control, Pace, Setup, Unsendable, max_pace, min_pace }
import ./escapes
import ./framing { Format }
import ./handshake { Handshake }
import ./levels { Levels, max_stop }
import ./outbox { Notice }
import ./receive_buffer { Capacity, max_capacity, min_capacity }
import ./transfer { Damage, Report }
import ./uart { Baud, LineSettings, max_baud, min_baud }
import ./wiring { End, Wiring }

pub const max_line_size = 4096

// At four bytes for an escape, this keeps a `data` line within max_line_size too.
const max_data_per_line = 1000

const plug_usage = "usage: plug CABLE END BAUD FORMAT [OPTION=VALUE ...]"
const allowed_speeds = "a speed is from {min_baud} to {max_baud}"
const allowed_buffers = "a buffer holds from {min_capacity} to {max_capacity} characters"

const allowed_paces =
  "a pace is at least {min_pace.with_noun("character")} a second, and at most {max_pace}"

const allowed_go_levels = "go is from 0 to one below stop"

// ---- Commands

pub type Command = plug(Seat, Setup) | unplug | operate(Operation)

// What a caller can do while it's plugged in.
pub type Operation =
  | send(List<u8>)
  | wire(Wiring)
  | set_control(Control, is_raised: Bool)
  | set_paused(Bool)
  | begin
  | check(End)

// `:unknown` is a line that isn't a command at all.
pub type BadLine = unknown | invalid(reason: Text)

pub fn parse_command(line: [u8]) -> Command fails BadLine {
  // Spaces count in the text of a `send`, and it needn't be UTF-8.
  if line.strip_prefix("send ") is some(text) { return :operate(:send(parse_text(text))) }

  // Nor need a cable's name. Escaping makes text of any word, and keeps different words apart.
  words = line.words().map(word => escapes.escape(word))
  match words {
    ["plug", ..] => parse_plug(words[1..])
    ["unplug"] => :unplug
    ["send", ..] => fail BadLine.invalid("usage: send TEXT")
    ["wire", ..] => :operate(:wire(parse_wiring(words[1..])))
    ["raise", ..] => :operate(:set_control(parse_control(words[1..]), true))
    ["drop", ..] => :operate(:set_control(parse_control(words[1..]), false))
    ["pause"] => :operate(:set_paused(true))
    ["resume"] => :operate(:set_paused(false))
    ["begin"] => :operate(:begin)
    ["check", ..] => :operate(:check(parse_checked_end(words[1..])))
    ["unplug" | "pause" | "resume" | "begin", _, ..] => fail BadLine.invalid("usage: {words[0]}")
    else => fail BadLine.unknown
  }
}

fn parse_text(text: [u8]) -> List<u8> fails BadLine {
  escapes.unescape(text) else fail BadLine.invalid(`the escapes are \r, \n, \\ and \xHH`)
}

fn parse_wiring(words: [Text]) -> Wiring fails BadLine {
  Wiring.parse(words.join(" ")) catch problem { fail BadLine.invalid(problem.reason) }
}

fn parse_control(words: [Text]) -> Control fails BadLine {
  Control.from_name(words.join(" ")) else fail BadLine.invalid("you can raise or drop rts or dtr")
}

fn parse_checked_end(words: [Text]) -> End fails BadLine {
  End.from_name(words.join(" ")) else fail BadLine.invalid("usage: check END")
}

// The words are read from left to right, and the first that's wrong or missing gives the error.
fn parse_plug(words: [Text]) -> Command fails BadLine {
  [cable, end_name, ..] = words else fail BadLine.invalid(plug_usage)

  // In a line that's too short, it may be the end that was left out.
  end = End.from_name(end_name) else fail BadLine.invalid(
    if words.size < 4 { plug_usage } else { "an end is sender or machine" }
  )
  baud = parse_speed(words.get(2))
  format = parse_format(words.get(3) else fail BadLine.invalid(plug_usage))
  setup = parse_options(LineSettings { baud, format }, words[4..])
  :plug(Seat { cable, end }, setup)
}

fn parse_speed(text: Str?) -> Baud fails BadLine {
  Baud.of(parse_number(text, allowed_speeds)) else fail BadLine.invalid(allowed_speeds)
}

fn parse_format(text: Str) -> Format fails BadLine {
  Format.parse(text) else fail BadLine.invalid(
    "a format is 5 to 8 data bits, parity N, E, O, M or S, and 1 or 2 stop bits, as in 7E2"
  )
}

// A level as the caller wrote it.
type LevelOption = stop(Str?) | go(Str?)

fn parse_options(line: LineSettings, options: [Text]) -> Setup fails BadLine {
  var setup = Setup { line }, level_options = List<LevelOption>()
  for option in options {
    match option.cut('=') {
      ("flow", some(name)) => setup.handshake = Handshake.parse(name)
        else fail BadLine.invalid("flow is none, rts-cts, dtr-dsr or xon-xoff")
      ("buffer", size) => setup.buffer_size =
        Capacity.of(parse_number(size, allowed_buffers)) else fail BadLine.invalid(allowed_buffers)
      ("pace", pace) => setup.pace =
        Pace.of(parse_number(pace, allowed_paces)) else fail BadLine.invalid(allowed_paces)
      ("stop", count) => level_options.push(:stop(count))
      ("go", count) => level_options.push(:go(count))
      else => fail BadLine.invalid(
        "the options are flow=HANDSHAKE, buffer=SIZE, pace=RATE, stop=COUNT and go=COUNT"
      )
    }
  }

  Setup { ..setup, levels: parse_levels(setup, level_options) }
}

// These are read last, since what's allowed goes by the handshake and the buffer.
fn parse_levels(setup: Setup, options: [LevelOption]) -> Levels fails BadLine {
  Setup { handshake, buffer_size: size, .. } = setup
  allowed_stop_levels =
    "with flow={handshake.label} buffer={size}, stop is from 1 to {max_stop(handshake, size)}"

  var levels = Levels {}
  for option in options {
    match option {
      :stop(count) => levels.stop = parse_number(count, allowed_stop_levels)
      :go(count) => levels.go = parse_number(count, allowed_go_levels)
    }
  }

  if not levels.can_work(handshake, size) {
    fail BadLine.invalid(
      "{allowed_stop_levels} and {allowed_go_levels}, but you have stop={levels.stop_for(size)} "
        + "go={levels.go_for(size)}"
    )
  }

  levels
}

// `allowed` names the setting, and says what it may be.
fn parse_number(text: Str?, allowed: Str) -> Int fails BadLine {
  (text else "").parse_int() catch e {
    fail BadLine.invalid(
      if e is :malformed { "{allowed}, and has to be a whole number" } else { allowed }
    )
  }
}

// ---- Replies

// Each command gets one of these.
pub type Reply =
  | ok
  // The answer to a `check`, and then an `ok`.
  | answer(lines: Text)
  // What a caller is told as it unplugs, and then an `ok`.
  | last_notices(lines: Text)
  | error(reason: Text)

pub const not_plugged_in = Reply.error("plug in first")
pub const already_plugged_in = Reply.error("unplug first")
pub const end_is_taken = Reply.error("that end is taken")
pub const still_sending = Reply.error("wait for sent")

pub fn Reply.write_to(self, edit bytes: List<u8>) {
  match self {
    :ok => bytes.extend("ok\n")
    :answer(lines) | :last_notices(lines) => {
      bytes.extend(lines)
      bytes.extend("ok\n")
    }
    :error(reason) => bytes.extend("error {reason}\n")
  }
}

pub fn BadLine.reply(self) -> Reply {
  match self {
    :unknown => :error("unknown command")
    :invalid(reason) => :error(reason)
  }
}

pub fn unsendable_reply(setup: Setup, refused: Unsendable) -> Reply {
  problem = if setup.handshake.reserves(refused.byte) {
    "would be taken for XON or XOFF"
  } else {
    "doesn't fit in {setup.line.format.data_bits} bits"
  }

  byte = escapes.escape([refused.byte])
  :error("nothing was sent: {byte} at byte {refused.position + 1} {problem}")
}

pub fn check_reply(end: End, report: Report) -> Reply {
  damage = report.damage.map(found => damage_line(found)) else ""
  :answer("transfer {end.name} {report.verdict.name} {report.good} {report.total}\n{damage}")
}

pub fn unplug_reply(notices: [Notice]) -> Reply { :last_notices(notice_lines(notices)) }

// ---- Lines that can come at any time

pub fn notice_lines(notices: [Notice]) -> Text { notices.map(notice => lines_of(notice)).join("") }

fn lines_of(notice: Notice) -> Text {
  match notice {
    :received(bytes) =>
      bytes.chunks(max_data_per_line).map(chunk => "data {escapes.escape(chunk)}\n").join("")
    :sent(count) => "sent {count}\n"
    :pin(signal, is_on) => "pin {signal.name} {on_or_off(is_on)}\n"
    :peer(some(setup)) => "peer {setup_text(setup)}\n"
    :peer(none) => "peer gone\n"
    :wiring(diagram) => "wiring {diagram}\n"
    :fault(fault) => "fault {fault.kind.name} {fault.end.name} {fault.count} {fault.explanation}\n"
    :stall(end, count, explanation) => "stall {end.name} {count} {explanation}\n"
    :damage(damage) => damage_line(damage)
  }
}

fn damage_line(damage: Damage) -> Text {
  "damage {damage.end.name} {damage.place.line} {damage.place.column} {damage.explanation}\n"
}

// In the form that `plug` takes.
fn setup_text(setup: Setup) -> Text {
  "{setup.line} flow={setup.handshake.label} buffer={setup.buffer_size}"
    + option_text("pace", setup.pace)
    + option_text("stop", setup.levels.stop)
    + option_text("go", setup.levels.go)
}

fn option_text(name: Str, given: Int?) -> Text {
  if given is some(value) { " {name}={value}" } else { "" }
}

fn on_or_off(is_on: Bool) -> Str {
  if is_on { "on" } else { "off" }
}

pub fn full_line(unsent_count: Size) -> Text { "full {unsent_count}\n" }

// Returns none if the connection ends without a word.
pub fn goodbye_line(reason: listener.EndReason) -> Text? {
  match reason {
    :full => "bye the relay is full\n"
    :draining => "bye the relay is shutting down\n"
    :idle => "bye you were silent for too long\n"
    :too_long => "bye a line may have {max_line_size} bytes at most\n"
    :stopped(_) | :closed | :aborted => none
  }
}

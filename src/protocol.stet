// Reads the lines that callers send, and writes the ones that they're sent.
import ./bench { Seat }
import ./device { Setup }
import ./escapes
import ./framing { Format }
import ./outbox { Notice }
import ./uart { Baud, LineSettings }
import ./wiring { End }

pub const max_line_size = 4096

// At four bytes for an escape, this keeps a `data` line within max_line_size too.
const max_data_per_line = 1000

pub type Command = plug(Seat, Setup) | unplug | operate(Operation)

// What a caller can do while it's plugged in.
pub type Operation = send(List<u8>)

// `:unknown` is a line that isn't a command at all.
pub type BadLine = unknown | invalid(reason: Text)

pub fn parse_command(line: [u8]) -> Command fails BadLine {
  // Spaces count in the text of a `send`, and it needn't be UTF-8.
  if line.strip_prefix("send ") is some(text) { return :operate(:send(parse_text(text))) }

  match line.utf8_lossy().words().list() {
    ["plug", cable, end, baud, format] => :plug(parse_seat(cable, end), parse_setup(baud, format))
    ["plug", ..] => fail BadLine.invalid("usage: plug CABLE END BAUD FORMAT")
    ["unplug"] => :unplug
    ["send", ..] => fail BadLine.invalid("usage: send TEXT")
    else => fail BadLine.unknown
  }
}

fn parse_text(text: [u8]) -> List<u8> fails BadLine {
  escapes.unescape(text) else fail BadLine.invalid(`the escapes are \r, \n, \\ and \xHH`)
}

fn parse_seat(cable: Str, end: Str) -> Seat fails BadLine {
  Seat { cable, end: End.from_name(end) else fail BadLine.invalid("an end is sender or machine") }
}

fn parse_setup(baud: Str, format: Str) -> Setup fails BadLine {
  line = LineSettings {
    baud: parse_baud(baud) else fail BadLine.invalid("a speed is from 50 to 115200"),
    format: Format.parse(format) else fail BadLine.invalid(
      "a format is 5 to 8 data bits, parity N, E, O, M or S, and 1 or 2 stop bits, as in 7E2"
    ),
  }

  Setup { line }
}

fn parse_baud(text: Str) -> Baud? { Baud.of(try text.to_int()) }

pub fn notice_lines(notices: [Notice]) -> Text { notices.map(notice => lines_of(notice)).join("") }

fn lines_of(notice: Notice) -> Text {
  match notice {
    :received(bytes) =>
      bytes.chunks(max_data_per_line).map(chunk => "data {escapes.escape(chunk)}\n").join("")
    :sent(count) => "sent {count}\n"
  }
}

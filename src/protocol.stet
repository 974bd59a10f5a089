// Reads the lines that callers send.
import ./bench { Seat }
import ./wiring { End }

pub const max_line_size = 4096

pub type Command = plug(Seat) | unplug

// `:unknown` is a line that isn't a command at all.
pub type BadLine = unknown | invalid(reason: Text)

pub fn parse_command(line: [u8]) -> Command fails BadLine {
  match line.utf8_lossy().words().list() {
    ["plug", cable, end] => :plug(parse_seat(cable, end))
    ["plug", ..] => fail BadLine.invalid("usage: plug CABLE END")
    ["unplug"] => :unplug
    else => fail BadLine.unknown
  }
}

fn parse_seat(cable: Str, end: Str) -> Seat fails BadLine {
  Seat { cable, end: End.from_name(end) else fail BadLine.invalid("an end is sender or machine") }
}

// The ways in which a port can say stop and go.
import ./wiring { Signal }

pub const xon: u8 = 0x11
pub const xoff: u8 = 0x13

// A port lowers its `output` to ask for a stop, and sends only while its `input` is on.
pub table Handshake | label: Str | output: Signal? | input: Signal? {
  off               | "none"     | none            | none
  rts_cts           | "rts-cts"  | :rts            | :cts
  dtr_dsr           | "dtr-dsr"  | :dtr            | :dsr
  xon_xoff          | "xon-xoff" | none            | none
}

pub fn Handshake.parse(text: Str) -> Handshake? {
  Handshake.all.first_where(handshake => handshake.label == text)
}

// Whether this byte means stop or go, and so can't be data.
pub fn Handshake.reserves(self, byte: u8) -> Bool {
  self is :xon_xoff and (byte == xon or byte == xoff)
}

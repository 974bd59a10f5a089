// Tests the comparison by itself, with no cable. transfers_on_a_cable.tests has it at work on one.
import ./rig { setup }

fn started(text: [u8]) -> Transfer {
  var transfer = Transfer(Caller { end: :sender, setup: setup(9600, "8N1") })
  transfer.note_queued(text.size)
  for byte in text { transfer.note_started(byte) }
  transfer
}

fn arrival_of(byte: u8) -> Arrival {
  Arrival { samples: 0, character: Character { byte }, is_lost: false }
}

// The other end's buffer has `older` characters to begin with, and it takes none meanwhile.
fn Transfer.receive(edit self, bytes: [u8], older: Size = 0) {
  for at, byte in bytes {
    @source = :text
    @note_arrival(arrival_of(byte), older + at + 1)
  }
}

test "a transfer is intact once all of it has been taken, and runs again when there's more" {
  expect started("").report() == Report { verdict: :empty }

  var transfer = started("G1\n")
  transfer.receive("G1\n", older: 5)
  transfer.note_taken(7)
  expect transfer.report() == Report { verdict: :running, good: 2, total: 3 }
  transfer.note_taken(1)
  expect transfer.report() == Report { verdict: :intact, good: 3, total: 3 }
  transfer.note_queued(1)
  expect transfer.report() == Report { verdict: :running, good: 3, total: 4 }
}

test "the damage is at the first difference, and only what's before it is good" {
  (received, place): (Str, Place) = each(
    ("?1\n\nX5\n", Place { count: 0, line: 1, column: 1 }),
    ("G1?\nX5\n", Place { count: 2, line: 1, column: 3 }),
    ("G1\n\nX?\n", Place { count: 5, line: 3, column: 2 }),
    ("G1\n\nX5\n?", Place { count: 7, line: 4, column: 1 }),
  )

  var transfer = started("G1\n\nX5\n")
  transfer.receive(received)
  transfer.note_taken(received.size)
  expect transfer.report() == Report {
    verdict: :damaged,
    good: place.count,
    total: 7,
    damage: Damage { end: :sender, place },
  }
}

test "the right byte is damage too, if it has an error or isn't kept" {
  sound = arrival_of(0x11)
  var transfer = started([0x11])
  transfer.source = :text
  transfer.note_arrival(
    each(
      Arrival { ..sound, character: Character { byte: 0x11, has_parity_error: true } },
      Arrival { ..sound, character: Character { byte: 0x11, has_framing_error: true } },
      Arrival { ..sound, is_lost: true },
      Arrival { ..sound, is_signal: true },
    ),
    1,
  )

  expect transfer.report().verdict is :damaged
}

test "what was already arriving counts neither for a transfer nor against it" {
  var transfer = started("G")
  transfer.note_arrival(arrival_of(each('G', '?')), 1)
  transfer.note_taken(1)
  expect transfer.report() == Report { verdict: :running, total: 1 }
}

// Compares what one end sends with what the other end receives. It holds only the characters that
// are on the wire or in the other end's buffer, so a long transfer takes no more memory.
import ./byte_queue { ByteQueue }
import ./device { Arrival, Caller }
import ./framing { Character }
import ./wiring { End }

// The place in a program that has `count` characters before it.
pub data Place { count: Int = 0, line: Int = 1, column: Int = 1 }

fn Place.after(self, byte: u8) -> Place {
  if byte == '\n' {
    Place { count: @count + 1, line: @line + 1, column: 1 }
  } else {
    Place { count: @count + 1, line: @line, column: @column + 1 }
  }
}

// `end` is whose transfer it is.
pub data Damage { end: End, place: Place, explanation: Text = "" }

// What made the other end's line fall: one of the transfer's characters, an XON or an XOFF from its
// port, or the other end's own TXD.
pub type Source = text | signal(u8) | echo

// What went wrong at the place of the damage.
pub type Harm =
  | spoiled(sent: u8, Arrival)
  | missed(sent: u8)
  | extra(Arrival, Source)
  // The other caller left without taking this character, which is none if it was still queued.
  | abandoned(sent: u8?)

pub type Verdict = damaged | empty | intact | running

// The answer to a `check`.
pub data Report { verdict: Verdict = :empty, good: Int = 0, total: Int = 0, damage: Damage? = none }

pub type Transfer {
  pub readonly caller: Caller,
  total: Int = 0,
  // The first character that the other end hasn't taken.
  untaken: Place = Place {},
  // The characters from there on that have been started, up to any damage. The first `buffered` of
  // them have arrived, and are behind `ahead` older characters in the other end's buffer.
  under_way: ByteQueue = ByteQueue(),
  buffered: Size = 0,
  ahead: Size = 0,
  // Whether whoever is at the other end now has received any of it.
  has_reached_listener: Bool = false,
  // What the other end is partway through receiving, unless that began before this transfer did.
  pub source: Source? = none,
  pub readonly damage: Damage? = none,
  // This is kept from when the damage is found until it's explained.
  pub readonly harm: Harm? = none,
}

pub fn Transfer.new(caller: Caller) -> Transfer { Transfer { caller } }

pub fn Transfer.report(self) -> Report {
  Report { verdict: @verdict(), good: @untaken.count, total: @total, damage: @damage }
}

fn Transfer.verdict(self) -> Verdict {
  if @damage is not none { return :damaged }
  if @total == 0 { return :empty }
  if @untaken.count == @total { :intact } else { :running }
}

// The characters that have been started, and have yet to arrive.
pub fn Transfer.awaited(self) -> [u8] { @under_way.items()[@buffered..] }

// Whether one is awaited, and the other end isn't partway through any that could be it.
pub fn Transfer.may_be_missing(self) -> Bool {
  @source is not some(:text) and not @awaited().is_empty()
}

pub fn Transfer.needs_checking(self) -> Bool { @harm is not none or @may_be_missing() }

// Where the next character to arrive belongs.
pub fn Transfer.next_place(self) -> Place {
  var place = @untaken
  for byte in @under_way.items()[..@buffered] { place = place.after(byte) }
  place
}

pub fn Transfer.note_queued(edit self, count: Size) { @total += count }

pub fn Transfer.note_started(edit self, byte: u8) {
  if @damage is none { @under_way.extend([byte]) }
}

// `buffer_count` is how many characters the other end's buffer has, now that this one has come.
pub fn Transfer.note_arrival(edit self, arrival: Arrival, buffer_count: Size) {
  source = @source else return
  if source is :text and @awaited().first() is some(sent) {
    if not arrival.is_kept() or arrival.character != (Character { byte: sent }) {
      return @spoil(:spoiled(sent, arrival))
    }

    if @buffered == 0 { @ahead = buffer_count - 1 }
    @buffered += 1
    @has_reached_listener = true
  } else if arrival.is_kept() {
    @spoil(:extra(arrival, source))
  }
}

// The first awaited character can no longer arrive.
pub fn Transfer.note_missed(edit self) { @spoil(:missed(@awaited()[0])) }

// The other end has taken this many characters from its buffer.
pub fn Transfer.note_taken(edit self, count: Size) {
  older = min(count, @ahead)
  @ahead -= older
  for _ in 0..min(count - older, @buffered) {
    @buffered -= 1
    @untaken = @untaken.after(@under_way.pop() else panic("a buffered character isn't under way"))
  }
}

// The other caller is leaving, which drops what's in its buffer and what it's receiving.
pub fn Transfer.lose_listener(edit self) {
  next = @under_way.items().first()
  is_abandoned = @verdict() is :running and (@has_reached_listener or next is not none)
  @under_way = ByteQueue()
  @buffered = 0
  @has_reached_listener = false
  @source = none
  if is_abandoned { @spoil(:abandoned(next)) }
}

// Takes on damage that's still to come. The characters before it can still arrive, and be good.
pub fn Transfer.foresee(edit self, take damage: Damage) {
  require @damage is none
  require @buffered <= damage.place.count - @untaken.count <= @under_way.size()

  @under_way.truncate(damage.place.count - @untaken.count)
  @damage = damage
}

// Nothing that arrives from now on is good, but what's in the buffer still is.
fn Transfer.spoil(edit self, harm: Harm) {
  if @damage is none {
    @damage = Damage { end: @caller.end, place: @next_place() }
    @harm = harm
  }

  @under_way.truncate(@buffered)
}

pub fn Transfer.explain(edit self, take explanation: Text) -> Damage {
  edit damage = @damage else panic("there's no damage to explain")
  damage.explanation = explanation
  @harm = none
  damage
}

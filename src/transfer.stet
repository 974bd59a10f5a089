// Compares what one end sends with what the other end receives. It holds only the characters that
// are on the wire or in the other end's buffer, so a long transfer takes no more memory.
import ./byte_queue { ByteQueue }
import ./device { Arrival, Caller }
import ./framing { Character }
import ./wiring { End }

// The place in a program that has `count` characters before it.
pub data Place { count: Int = 0, line: Int = 1, column: Int = 1 }

fn Place.after(self, byte: u8) -> Place {
  if byte == '\n' {
    Place { count: @count + 1, line: @line + 1, column: 1 }
  } else {
    Place { count: @count + 1, line: @line, column: @column + 1 }
  }
}

// Whether this is the place just after the text. Each newline is the last character of its line.
spec fn Place.follows(self, text: [u8]) -> Bool {
  @count == text.size
    and @line == 1 + text.count(byte => byte == '\n')
    and 1 <= @column <= text.size + 1
    and (every at in text.size + 1 - @column..text.size { text[at] != '\n' })
    and (@column == text.size + 1 or text[text.size - @column] == '\n')
}

// `end` is whose transfer it is.
pub data Damage { end: End, place: Place, explanation: Text = "" }

// What made the other end's line fall: one of the transfer's characters, an XON or an XOFF from its
// port, or the other end's own TXD.
pub type Source = text | signal(u8) | echo

// What went wrong at the place of the damage.
pub type Harm =
  | spoiled(sent: u8, Arrival)
  | missed(sent: u8)
  | extra(Arrival, Source)
  // The other caller left without taking this character, which is none if it was still queued.
  | abandoned(sent: u8?)

pub type Verdict = damaged | empty | intact | running

// The answer to a `check`.
pub data Report { verdict: Verdict = :empty, good: Int = 0, total: Int = 0, damage: Damage? = none }

pub type Transfer {
  pub readonly caller: Caller,
  total: Int = 0,
  // The first character that the other end hasn't taken.
  untaken: Place = Place {},
  // The characters from there on that have been started, up to any damage. The first `buffered` of
  // them have arrived, and are behind `ahead` older characters in the other end's buffer.
  under_way: ByteQueue = ByteQueue(),
  buffered: Size = 0,
  ahead: Size = 0,
  // Whether whoever is at the other end now has received any of it.
  has_reached_listener: Bool = false,
  // What the other end is partway through receiving, unless that began before this transfer did.
  pub source: Source? = none,
  pub readonly damage: Damage? = none,
  // This is kept from when the damage is found until it's explained.
  pub readonly harm: Harm? = none,

  // All that has been started, and all that the other end's buffer has been given.
  started: ProofOnly<List<u8>> = proof_only([]),
  kept: ProofOnly<List<u8>> = proof_only([]),
}
  claim 0 <= @untaken.count and @buffered <= @under_way.size()
  claim @untaken.count + @under_way.size() <= @started.size
  claim @under_way.items() == @started[@untaken.count..@untaken.count + @under_way.size()]
  claim @untaken.follows(@started[..@untaken.count])
  // Until there's damage, nothing is changed, missing or added.
  claim if @damage is none {
    @kept == @started[..@untaken.count + @buffered]
      and @started.size == @untaken.count + @under_way.size()
      and @started.size <= @total
  }
  claim every method {
    if old @damage is some(first) { @damage?.place == first.place }
  }

pub fn Transfer.new(caller: Caller) -> Transfer { Transfer { caller } }

pub fn Transfer.report(self) -> Report {
  claim if result.verdict is :intact {
    @kept == @started and @started.size == result.total and @buffered == 0
  }

  Report { verdict: @verdict(), good: @untaken.count, total: @total, damage: @damage }
}

fn Transfer.verdict(self) -> Verdict {
  if @damage is not none { return :damaged }
  if @total == 0 { return :empty }
  if @untaken.count == @total { :intact } else { :running }
}

// The characters that have been started, and have yet to arrive.
pub fn Transfer.awaited(self) -> [u8] { @under_way.items()[@buffered..] }

// Whether one is awaited, and the other end isn't partway through any that could be it.
pub fn Transfer.may_be_missing(self) -> Bool {
  @source is not some(:text) and not @awaited().is_empty()
}

pub fn Transfer.needs_checking(self) -> Bool { @harm is not none or @may_be_missing() }

// Where the next character to arrive belongs.
pub fn Transfer.next_place(self) -> Place {
  claim result.follows(@started[..@untaken.count + @buffered])

  var place = @untaken
  for byte in @under_way.items()[..@buffered] { place = place.after(byte) }
  place
}

pub fn Transfer.note_queued(edit self, count: Size) { @total += count }

pub fn Transfer.note_started(edit self, byte: u8) {
  require @damage is not none or @untaken.count + @under_way.size() < @total

  @started = proof_only(@started + [byte])
  if @damage is none { @under_way.extend([byte]) }
}

// `buffer_count` is how many characters the other end's buffer has, now that this one has come.
pub fn Transfer.note_arrival(edit self, arrival: Arrival, buffer_count: Size) {
  claim @kept
    == old @kept
      + if old @source is not none and arrival.is_kept() { [arrival.character.byte] } else { [] }

  // A character that's kept with an error, or one of the transfer's that isn't kept, is damage.
  claim if old @source is not none and arrival.is_kept() and not arrival.character.is_sound() {
    @damage is not none
  }

  claim if old @source is some(:text) and not (old self).awaited().is_empty() {
    is_right = arrival.is_kept()
      and arrival.character.is_sound()
      and arrival.character.byte == (old self).awaited()[0]
    (@damage is none) == (old @damage is none and is_right)
  }

  source = @source else return
  if source is :text and @awaited().first() is some(sent) {
    if arrival.is_kept() and arrival.character == (Character { byte: sent }) {
      if @buffered == 0 { @ahead = buffer_count - 1 }
      @buffered += 1
      @has_reached_listener = true
    } else {
      @spoil(:spoiled(sent, arrival))
    }
  } else if arrival.is_kept() {
    @spoil(:extra(arrival, source))
  }

  @kept = proof_only(@kept + if arrival.is_kept() { [arrival.character.byte] } else { [] })
}

// The first awaited character can no longer arrive.
pub fn Transfer.note_missed(edit self) { @spoil(:missed(@awaited()[0])) }

// The other end has taken this many characters from its buffer.
pub fn Transfer.note_taken(edit self, count: Size) {
  older = min(count, @ahead)
  @ahead -= older
  for _ in 0..min(count - older, @buffered) { @take_first() }
}

fn Transfer.take_first(edit self) {
  require @buffered > 0

  @buffered -= 1
  @untaken = @untaken.after(@under_way.pop() else panic("a buffered character isn't under way"))
}

// The other caller is leaving, which drops what's in its buffer and what it's receiving.
pub fn Transfer.lose_listener(edit self) {
  next = @under_way.items().first()
  is_abandoned = @verdict() is :running and (@has_reached_listener or next is not none)
  if is_abandoned { @mark(@untaken, :abandoned(next)) }
  @under_way = ByteQueue()
  @buffered = 0
  @has_reached_listener = false
  @source = none
}

// Takes on damage that's still to come. The characters before it can still arrive, and be good.
pub fn Transfer.foresee(edit self, take damage: Damage) {
  require @damage is none
  require @buffered <= damage.place.count - @untaken.count <= @under_way.size()

  @under_way.truncate(damage.place.count - @untaken.count)
  @damage = damage
}

// Nothing that arrives from now on is good, but what's in the buffer still is.
fn Transfer.spoil(edit self, harm: Harm) {
  claim if old @damage is none { @damage is some(found) and found.place.follows(old @kept) }

  if @damage is none { @mark(@next_place(), harm) }
  @under_way.truncate(@buffered)
}

fn Transfer.mark(edit self, place: Place, harm: Harm) {
  require @damage is none

  @damage = Damage { end: @caller.end, place }
  @harm = harm
}

pub fn Transfer.explain(edit self, take explanation: Text) -> Damage {
  edit damage = @damage else panic("there's no damage to explain")
  damage.explanation = explanation
  @harm = none
  damage
}

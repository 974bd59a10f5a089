// How full a port's buffer is when it asks for a stop, and when it asks for more.
import ./handshake { Handshake }
import ./receive_buffer { Capacity }

// How many characters can still arrive once a port has to send an XOFF. It may wait for one of the
// port's own, and then takes the time of another. With the same stop bits that makes two, as
// `is_xoff_in_time` in link.stet says. If the port's characters have one more stop bit than the
// other end's, a third can start just as the XOFF arrives.
const xoff_room = 3

// The levels that a caller gave. One that it left out goes by the size of its buffer.
pub data Levels { stop: Int? = none, go: Int? = none }

pub fn Levels.stop_for(self, capacity: Capacity) -> Int {
  claim result == (@stop else (3 * capacity).ceil_div(4))

  @stop else (capacity - capacity / 4)
}

pub fn Levels.go_for(self, capacity: Capacity) -> Int {
  claim if @go is some(given) { result == given } else { 4 * result <= capacity < 4 * (result + 1) }

  @go else (capacity / 4)
}

// A pin needs no room, since it drops before the next character starts.
pub fn max_stop(handshake: Handshake, capacity: Capacity) -> Int {
  if handshake is :xon_xoff { capacity - xoff_room } else { capacity }
}

pub fn Levels.can_work(self, handshake: Handshake, capacity: Capacity) -> Bool {
  // A port that's given neither is never refused.
  claim if @stop is none and @go is none { result }

  0 <= @go_for(capacity) < @stop_for(capacity) <= max_stop(handshake, capacity)
}

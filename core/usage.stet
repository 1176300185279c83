// When a member has been in use, in five times that stand in for all of its past legs. They show
// whether a cleaning that's reported late can still be counted exactly.

must only panic explicitly

import ./leg { no_time }

// The least and the greatest of some times. With none, `first` is after `last`.
pub data Span { first: Int = Int.max_value(), last: Int = no_time }

pub fn Span.has(self, time: Int) -> Bool { @first <= time <= @last }

pub spec fn Span.including(self, time: Int) -> Span {
  Span { first: min(@first, time), last: max(@last, time) }
}

fn Span.include(edit self, time: Int) {
  @first = min(@first, time)
  @last = max(@last, time)
}

pub data Usage {
  // When the legs arrived that no cleaning has washed out.
  arrivals: Span = Span {},
  last_departure: Int = no_time,

  // The times at which a cleaning would break a chain that passed through before the latest one.
  closed: Span = Span {},
}

pub fn Usage.note_arrival(edit self, time: Int) { @arrivals.include(time) }
pub fn Usage.note_departure(edit self, time: Int) { @last_departure = time }

// Notes that all that had arrived is washed out.
pub fn Usage.note_cleaning(edit self) {
  claim self == (old self).cleaned()

  if @arrivals.first < @last_departure and @arrivals.first + 1 < @last_departure {
    @closed.include(@arrivals.first + 1)
    @closed.include(@last_departure - 1)
  }

  @arrivals = Span {}
}

pub spec fn Usage.cleaned(self) -> Usage {
  (first, last) = (@arrivals.first + 1, @last_departure - 1)
  closed = if first <= last { @closed.including(first).including(last) } else { @closed }
  Usage { last_departure: @last_departure, closed }
}

// Whether a cleaning at that time has anything to wash out.
pub fn Usage.holds_from_before(self, time: Int) -> Bool { @arrivals.first < time }

// Whether a cleaning at that past time is sure to break no chain that has been folded in, and
// washes out either all that the member holds or none of it. A row doesn't say when each part
// arrived.
pub fn Usage.allows_cleaning(self, time: Int) -> Bool {
  is_idle_since = @last_departure <= time and @arrivals.last < time
  not @closed.has(time) and (is_idle_since or not @holds_from_before(time))
}

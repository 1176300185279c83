// What one member has heard, and what a leg carries from one member to another.

must only panic explicitly

import ./leg { Leg, no_time }

// For each source, the latest departure that has reached a member. A row ends at the last source
// that it has heard from, so a new member doesn't make the other rows grow.
//
// Copies share their memory until one of them changes. A member that sends to a thousand others
// therefore has one copy of its row in transit, and not a thousand.
pub type Row { departures: Frozen<List<Int>> }

// A leg, with its sender's row as it was at the departure.
pub data Parcel { leg: Leg, row: Row }

pub fn Row.new() -> Row {
  claim every source: Size { result.departure(source) == no_time }

  Row { departures: Frozen.of(List<Int>()) }
}

// Returns no_time if nothing from the source has reached this member.
pub fn Row.departure(self, source: Size) -> Int {
  if source < @departures.size { @departures[source] } else { no_time }
}

// The latest departure from the source that a parcel brings, counting the parcel's own.
pub spec fn Parcel.departure(self, source: Size) -> Int {
  heard = @row.departure(source)
  if source == @leg.sender { max(heard, @leg.departs) } else { heard }
}

// Takes in a parcel, and returns whether it had any news.
pub fn Row.receive(edit self, parcel: Parcel) -> Bool {
  claim every source: Size {
    @departure(source) == max((old self).departure(source), parcel.departure(source))
  }

  claim result or identical(self, old self)

  leg = parcel.leg
  sent = parcel.row.departures.value

  // Looking first saves copying a shared row that wouldn't change.
  if @departure(leg.sender) >= leg.departs and not has_news(sent, @departures.value) {
    return false
  }

  @departures.edit_value(known => {
    known.grow_to(max(sent.size, leg.sender + 1), no_time)
    keep_later(edit known, sent)
    known[leg.sender] = max(known[leg.sender], leg.departs)
  })

  true
}

fn has_news(sent: [Int], known: [Int]) -> Bool {
  claim result == (sent.size > known.size or any i in 0..sent.size { sent[i] > known[i] })

  if sent.size > known.size { return true }
  for source, departure in sent {
    if departure > known[source] { return true }
  }

  false
}

simd fn keep_later(edit known: [Int], sent: [Int]) {
  require sent.size <= known.size
  claim every i in 0..sent.size { known[i] == max((old known)[i], sent[i]) }
  claim every i in sent.size..known.size { known[i] == (old known)[i] }

  for source in 0..sent.size { known[source] = max(known[source], sent[source]) }
}

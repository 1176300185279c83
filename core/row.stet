// What one member has heard, and what a leg carries from one member to another.

must only panic explicitly

import ./leg { Leg, no_time }

// For each source, the latest departure that has reached a member. A row ends at the last source
// that it has heard from, so a new member doesn't make the other rows grow.
//
// Copies share their memory until one of them changes. A member that sends to a thousand others
// therefore has one copy of its row in transit, and not a thousand.
pub type Row { departures: Frozen<List<Int>> }

// A leg, with its sender's row as it was at the departure.
pub data Parcel { leg: Leg, row: Row }

pub fn Row.new() -> Row {
  claim every source: Size { result.departure(source) == no_time }

  Row { departures: Frozen.of(List<Int>()) }
}

// Returns no_time if nothing from the source has reached this member.
pub fn Row.departure(self, source: Size) -> Int {
  if source < @departures.size { @departures[source] } else { no_time }
}

// The latest departure from the source that a parcel brings, counting the parcel's own.
pub spec fn Parcel.departure(self, source: Size) -> Int {
  heard = @row.departure(source)
  if source == @leg.sender { max(heard, @leg.departs) } else { heard }
}

// Takes in a parcel, and returns whether it had any news.
pub fn Row.receive(edit self, parcel: Parcel) -> Bool {
  claim every source: Size {
    @departure(source) == max((old self).departure(source), parcel.departure(source))
  }

  claim if result { @room() < (old self).room() } else { identical(self, old self) }

  leg = parcel.leg
  sent = parcel.row.departures.value

  // Looking first saves copying a shared row that wouldn't change.
  if @departure(leg.sender) >= leg.departs and not has_news(sent, @departures.value) {
    return false
  }

  @departures.edit_value(known => {
    known.grow_to(max(sent.size, leg.sender + 1), no_time)
    known.shrink_to_fit()  // Spare room in every row could double the table's memory.
    keep_later(edit known, sent)
    known[leg.sender] = max(known[leg.sender], leg.departs)
  })

  proof news_uses_room((old self).departures.value, @departures.value)
  true
}

// Every piece of news makes this smaller, which is why news can't circulate forever.
pub spec fn Row.room(self) -> Int {
  claim result >= 0

  room_in(@departures.value)
}

// A list has at most 2^56 items, and each can rise fewer than 2^64 times.
spec fn room_in(departures: [Int]) -> Int {
  ((1 << 56) - departures.size) * (1 << 64) + departures.sum(time => Int.max_value() - time)
}

proof fn news_uses_room(before: [Int], after: [Int]) {
  require before.size <= after.size, every i in 0..before.size { before[i] <= after[i] }
  require every time in after { time >= no_time }
  claim room_in(after) <= room_in(before)
  claim before == after or room_in(after) < room_in(before)
  decreases after.size

  if after.size > 0 {
    news_uses_room(before[..min(before.size, after.size - 1)], after[..after.size - 1])
  }
}

fn has_news(sent: [Int], known: [Int]) -> Bool {
  claim result == (sent.size > known.size or any i in 0..sent.size { sent[i] > known[i] })

  if sent.size > known.size { return true }
  for source, departure in sent {
    if departure > known[source] { return true }
  }

  false
}

simd fn keep_later(edit known: [Int], sent: [Int]) {
  require sent.size <= known.size
  claim every i in 0..sent.size { known[i] == max((old known)[i], sent[i]) }
  claim every i in sent.size..known.size { known[i] == (old known)[i] }

  for source in 0..sent.size { known[source] = max(known[source], sent[source]) }
}

// What one member has heard, and what a leg carries from one member to another.
//
// A row maps each source to its latest departure. This is how it's stored:
//
//   Row                   What the fold sees. It takes in parcels, and looks up a source.
//     Layers              Splits the departures in two. For each source, the later one counts.
//       recent            A Departures. It has all of a small row, and a large row's latest news.
//       bulk              A Bulk. Only a large row has one, and it seldom changes.
//         departures      A Departures, with most of the row.
//         edition         A number for just that state of them, which Editions gives out.
//         seen            Other editions that the row has already taken in.
//
// A Departures is the plain store, with a slot or an entry for each source. The layers are only
// there for speed. A contact goes through its sender's recent layer, and skips the bulk if the
// receiver has seen that edition. core/thresholds.stet has the sizes at which all this happens.

must only panic explicitly

import ./bulk { Editions }
import ./layers { Layers }
import ./leg { Leg, no_time }
import ./sparse { Entry }

// For each source, the latest departure that has reached a member.
//
// Copies share their memory until one of them changes. A member that sends to a thousand others
// therefore has one copy of its row in transit, and not a thousand.
pub type Row { layers: Layers }
  claim @layers.is_compact() and @layers.has_few_recent()

// A leg, with its sender's row as it was at the departure.
pub data Parcel { leg: Leg, row: Row }

// Whether the editions bear out each number that the row has, so that skipping one loses no news.
pub spec fn Row.agrees_with(self, editions: Editions) -> Bool {
  opaque

  @layers.agrees_with(editions)
}

pub spec fn all_agree_with(rows: [Row], editions: Editions) -> Bool {
  every row in rows { row.agrees_with(editions) }
}

// Whether each row that agreed with the earlier editions agrees with the later ones.
pub spec fn rows_still_agree(before: Editions, after: Editions) -> Bool {
  every row: Row {
    if row.agrees_with(before) { row.agrees_with(after) }
  }
}

pub fn Row.new() -> Row {
  claim every source: Size { result.departure(source) == no_time }
  claim every editions: Editions { result.agrees_with(editions) }

  Row { layers: Layers.new() }
}

// Returns no_time if nothing from the source has reached this member.
pub fn Row.departure(self, source: Size) -> Int { @layers.get(source) }

// The latest departure from the source that a parcel brings, counting the parcel's own.
pub spec fn Parcel.departure(self, source: Size) -> Int {
  heard = @row.departure(source)
  if source == @leg.sender { max(heard, @leg.departs) } else { heard }
}

// Takes in a parcel, and returns whether it had any news.
pub fn Row.receive(edit self, parcel: Parcel, edit editions: Editions) -> Bool {
  proved require @agrees_with(editions), parcel.row.agrees_with(editions)
  claim @agrees_with(editions) and rows_still_agree(old editions, editions)
  claim every source: Size {
    @departure(source) == max((old self).departure(source), parcel.departure(source))
  }

  claim @room() <= (old self).room() - Int(result)
  claim result or every source: Size { @departure(source) == (old self).departure(source) }

  own = Entry { source: parcel.leg.sender, departure: parcel.leg.departs }
  has_news = @layers.merge(parcel.row.layers, own, edit editions)
  proof news_uses_room(old @layers, @layers, source_count)
  has_news
}

// Keeps the later of the two rows' departures from each source.
pub fn Row.merge(edit self, other: Row, edit editions: Editions) {
  proved require @agrees_with(editions), other.agrees_with(editions)
  claim @agrees_with(editions) and rows_still_agree(old editions, editions)
  claim every source: Size {
    @departure(source) == max((old self).departure(source), other.departure(source))
  }

  _ = @layers.merge(other.layers, none, edit editions)
}

// Every piece of news makes this smaller, which is why news can't circulate forever.
pub spec fn Row.room(self) -> Int {
  claim result >= 0

  room_in(@layers, source_count)
}

// How many values a Size can have.
const source_count = (1 << 56) + 1

// How far the departures from the first sources could still rise.
spec fn room_in(layers: Layers, sources: Int) -> Int {
  opaque

  claim result >= 0

  if not 0 < sources <= source_count { return 0 }
  room_in(layers, sources - 1) + Int.max_value() - layers.get(sources - 1)
}

proof fn news_uses_room(before: Layers, after: Layers, sources: Int) {
  require 0 <= sources <= source_count
  require every source: Size { before.get(source) <= after.get(source) }
  claim room_in(after, sources) <= room_in(before, sources)
  claim every source: Size {
    if source < sources and before.get(source) < after.get(source) {
      room_in(after, sources) < room_in(before, sources)
    }
  }

  decreases sources

  if sources > 0 { news_uses_room(before, after, sources - 1) }
}

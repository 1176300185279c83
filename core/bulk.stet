// The part of a large row that seldom changes. Each state of it is an *edition* with a number of
// its own, so a row that has taken in an edition once can skip it from then on, whoever passes it
// on.

must only panic explicitly

import ./departures { Departures }
import ./sparse { Entry }

// Gives out the numbers. Only the proofs have what each one stands for.
pub type Editions { count: Int, contents: ProofOnly<List<Departures>> }
  claim @count == @contents.size

pub fn Editions.new() -> Editions { Editions { count: 0, contents: proof_only([]) } }

fn Editions.publish(edit self, departures: Departures) -> Int {
  number = @count
  @count += 1
  @contents = proof_only(@contents + [departures])
  number
}

pub type Bulk {
  pub readonly departures: Frozen<Departures>,
  pub readonly edition: Int,

  // Some other editions that have no news for this row.
  seen: List<Int> = [],

  // Whether the departures are just as they came from another member.
  is_borrowed: Bool = false,
}

pub fn Bulk.new(departures: Frozen<Departures>, edit editions: Editions) -> Bulk {
  Bulk { departures, edition: editions.publish(departures.value) }
}

// The same edition, for a member that had no bulk. It shares its memory until it changes.
pub fn Bulk.borrowed(self) -> Bulk {
  Bulk { departures: @departures, edition: @edition, is_borrowed: true }
}

// Keeps the latest departure for each source, which makes a new edition.
pub fn Bulk.merge(edit self, sent: Departures, extra: Entry?, edit editions: Editions) {
  if @is_borrowed { @note_seen(@edition) }
  @departures.edit_value(known => known.merge(sent, extra))
  @edition = editions.publish(@departures.value)
  @is_borrowed = false
}

pub fn Bulk.has_seen(self, edition: Int) -> Bool { edition == @edition or @seen.has(edition) }

// Most editions are soon out of date, and forgetting one only means looking through it again. So a
// full list just starts afresh.
pub fn Bulk.note_seen(edit self, edition: Int) {
  if @seen.size >= @departures.weight() / 32 { @seen.clear() }
  @seen.push(edition)
}

// How many entries may wait beside the bulk. Each contact goes through those, and moving them goes
// through the bulk, so the square root keeps both costs low. The other bound is for memory.
//
// A borrowed bulk comes with the entries that were waiting beside its lender's. It allows more, or
// a member that's washed after each contact could have to copy it each time.
pub fn Bulk.recent_limit(self) -> Int {
  limit = min((@departures.bytes() / 64).isqrt(), @departures.weight() / 16)
  if @is_borrowed { 2 * limit } else { limit }
}

// With more news than this, it's quicker to merge another bulk than to pick the news out of it.
pub fn Bulk.few_news(self) -> Int { @departures.weight() / 256 }

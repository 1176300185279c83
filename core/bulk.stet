// The part of a large row that seldom changes. Each state of it is an *edition* with a number of
// its own, so a row that has taken in an edition once can skip it from then on, whoever passes it
// on. core/row.stet shows where this fits in a row.

must only panic explicitly

import ./departures { Departures }
import ./leg { no_time }
import ./sparse { Entry }
import ./thresholds {
  borrowed_recent_factor, bulk_bytes_per_entry, max_lenders, unions_kept, weight_per_piece_of_news,
  weight_per_recent_entry, weight_per_seen_edition,
}

// Gives out the numbers. Only the proofs have what each one stands for.
pub type Editions {
  count: Int,
  contents: ProofOnly<List<Departures>>,

  // The last few unions that were made. A member that's washed often makes the same ones each time.
  unions: List<Union>,
}
  claim @count == @contents.size
  claim every union in @unions { @is_right(union) }

// An edition with the later of two others' departures from each source.
data Union { first: Int, second: Int, edition: Int, departures: Frozen<Departures> }

pub fn Editions.new() -> Editions { Editions { count: 0, contents: proof_only([]), unions: [] } }

pub spec fn Editions.has(self, edition: Int) -> Bool { 0 <= edition < @contents.size }

// The edition's departure from the source.
pub spec fn Editions.latest(self, edition: Int, source: Size) -> Int {
  if @has(edition) { @contents[edition].latest(source) } else { no_time }
}

pub spec fn Editions.stands_for(self, edition: Int, departures: Departures) -> Bool {
  @has(edition) and every source: Size { @latest(edition, source) == departures.latest(source) }
}

// Whether each earlier number still stands for what it did.
pub spec fn Editions.follows(self, before: Editions) -> Bool {
  before.contents.size <= @contents.size and every edition in 0..before.contents.size {
    identical(@contents[edition], before.contents[edition])
  }
}

spec fn Editions.is_right(self, union: Union) -> Bool {
  @has(union.first)
    and @has(union.second)
    and @stands_for(union.edition, union.departures.value)
    and union.departures.is_compact()
    and every source: Size {
      union.departures.latest(source)
        == max(@latest(union.first, source), @latest(union.second, source))
    }
}

fn Editions.publish(edit self, departures: Departures) -> Int {
  claim @follows(old self) and @stands_for(result, departures)

  number = @count
  @count += 1
  @contents = proof_only(@contents + [departures])
  number
}

fn Editions.union_of(edit self, first: Bulk, second: Bulk) -> Union {
  proved require first.agrees_with(self), second.agrees_with(self)
  claim @follows(old self) and @is_right(result)
  claim result.first == first.edition and result.second == second.edition

  for union in @unions {
    if union.first == first.edition and union.second == second.edition { return union }
  }

  // If one has it all, that's the union. A new number each time would keep members who pass it
  // around from ever knowing it again.
  var edition = first.edition, departures = first.departures
  if not first.departures.has_news_for(second.departures.value) {
    (edition, departures) = (second.edition, second.departures)
  } else if second.departures.has_news_for(first.departures.value) {
    departures.edit_value(known => known.merge(second.departures.value))
    edition = @publish(departures.value)
  }

  union = Union { first: first.edition, second: second.edition, edition, departures }
  if @unions.size == unions_kept { _ = @unions.remove(0) }
  @unions.push(union)
  union
}

pub type Bulk {
  pub readonly departures: Frozen<Departures>,
  pub readonly edition: Int,

  // Some other editions that have no news for this row.
  pub readonly seen: List<Int> = [],
  origin: Origin = :own,
}
  claim @departures.is_compact()

// A borrowed bulk has just the departures of some other members' editions, and shares their memory.
// Once a row merges anything into its bulk, that's its own.
type Origin = own | borrowed(lenders: Int)

// Whether its number stands for its departures.
pub spec fn Bulk.agrees_with(self, editions: Editions) -> Bool {
  editions.stands_for(@edition, @departures.value)
}

pub spec fn Bulk.has_few_seen(self) -> Bool { 32 * @seen.size <= @departures.weight() }

pub fn Bulk.new(departures: Frozen<Departures>, edit editions: Editions) -> Bulk {
  proved require departures.is_compact()

  Bulk { departures, edition: editions.publish(departures.value) }
}

// The same edition, for a member that had no bulk. It shares its memory until it changes.
pub fn Bulk.borrowed(self) -> Bulk {
  Bulk { departures: @departures, edition: @edition, origin: :borrowed(1) }
}

// Whether it's worth looking for a union, which only affects the speed. A bulk that would fill no
// more than half of the recent layer is better off there.
pub fn Bulk.can_borrow(self, other: Bulk) -> Bool {
  @origin is :borrowed(lenders)
    and lenders < max_lenders
    and other.departures.weight() > @recent_limit() / 2
}

// Keeps the latest departure for each source, by sharing the union of the two editions.
pub fn Bulk.borrow(edit self, other: Bulk, edit editions: Editions) {
  proved require @agrees_with(editions), other.agrees_with(editions)
  proved require @origin is :borrowed(lenders) and lenders < max_lenders
  claim editions.follows(old editions) and @agrees_with(editions) and @has_few_seen()
  claim every source: Size {
    @departures.latest(source)
      == max((old @departures).latest(source), other.departures.latest(source))
  }

  claim every edition in @seen { (old self).has_seen(edition) or edition == other.edition }

  // The two go in order, so that it's the same union whichever was heard first.
  union = if @edition < other.edition {
    editions.union_of(self, other)
  } else {
    editions.union_of(other, self)
  }

  @departures = union.departures
  @edition = union.edition
  if edit @origin is :borrowed(lenders) { lenders += 1 }
  @note_seen(union.first)
  @note_seen(union.second)
}

// Keeps the latest departure for each source, which makes a new edition.
pub fn Bulk.merge(edit self, sent: Departures, extra: Entry?, edit editions: Editions) {
  proved require sent.is_compact()
  claim editions.follows(old editions) and @agrees_with(editions) and @has_few_seen()
  claim every source: Size {
    @departures.latest(source)
      == max((old @departures).latest(source), sent.latest_with(extra, source))
  }

  claim every edition in @seen { (old self).has_seen(edition) }

  @departures.edit_value(known => known.merge(sent, extra))
  @origin = :own
  @note_seen(replace(edit @edition, editions.publish(@departures.value)))
}

pub fn Bulk.has_seen(self, edition: Int) -> Bool { edition == @edition or @seen.has(edition) }

// Most editions are soon out of date, and forgetting one only means looking through it again. So a
// full list just starts afresh.
pub fn Bulk.note_seen(edit self, edition: Int) {
  claim @has_few_seen() and every each in @seen { (old @seen).has(each) or each == edition }

  @seen.push(edition)
  if @seen.size > @departures.weight() / weight_per_seen_edition { @seen.clear() }
}

// How many entries may wait beside the bulk. Each contact goes through those, and moving them goes
// through the bulk, so the square root keeps both costs low. The other bound is for memory.
//
// A borrowed bulk comes with the entries that were waiting beside its lenders'. It allows more, or
// a member that's washed after each contact could have to copy it each time.
pub fn Bulk.recent_limit(self) -> Int {
  claim 0 <= 8 * result <= @departures.weight()

  quickest = (@departures.bytes() / bulk_bytes_per_entry).isqrt()
  limit = min(quickest, @departures.weight() / weight_per_recent_entry)
  if @origin is :borrowed(_) { borrowed_recent_factor * limit } else { limit }
}

// With more news than this, it's quicker to merge another bulk than to pick the news out of it.
pub fn Bulk.few_news(self) -> Int { @departures.weight() / weight_per_piece_of_news }

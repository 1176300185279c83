// A departure for each source, in memory that follows how many sources have one, whatever their
// numbers are. Each of a row's two layers keeps its departures in one, as core/row.stet shows.

must only panic explicitly

import ./leg { no_time }
import ./sparse { Entry, is_sorted }
import ./thresholds { bytes_per_source, early_sources, slots_per_weight, small_weight }

// Each of the first sources has a slot in `dense`, which is quick to merge. The others have an
// entry in `sparse` if they've been heard from, and otherwise cost nothing.
pub type Departures { dense: List<Int>, sparse: List<Entry> }
  claim is_sorted(@sparse) and every entry in @sparse { entry.source >= @dense.size }

// The sizes of an Int and an Entry.
const slot_bytes = 8
pub const entry_bytes = 16

// Whether this takes at most 30 bytes for each source that has been heard from. Only the slots need
// counting, since each entry is a real departure from a source of its own.
pub spec fn Departures.is_compact(self) -> Bool { 8 * @dense.size <= 30 * used_slots(@dense) }

// How many sources have been heard from.
pub spec fn Departures.sources(self) -> Int { used_slots(@dense) + @sparse.size }

pub fn Departures.bytes(self) -> Int { slot_bytes * @dense.size + entry_bytes * @sparse.size }

// About how long these take to merge, in entries.
pub fn Departures.weight(self) -> Int { @dense.size / slots_per_weight + @sparse.size }

spec fn used_slots(slots: [Int]) -> Int { slots.count(departure => departure != no_time) }

// Whether there are too many to go through at each contact.
pub fn Departures.is_large(self) -> Bool {
  end = if @sparse.last() is some(last) { last.source + 1 } else { @dense.size }
  @weight() > small_weight and end > early_sources
}

pub fn Departures.new() -> Departures {
  claim every source: Size { result.latest(source) == no_time }
  claim result.is_compact() and result.bytes() == 0

  Departures { dense: [], sparse: [] }
}

pub spec fn Departures.latest(self, source: Size) -> Int {
  claim no_time <= result <= Int.max_value()

  if source < @dense.size { @dense[source] } else { sparse.latest(@sparse, source) }
}

pub spec fn Departures.latest_with(self, extra: Entry?, source: Size) -> Int {
  latest = @latest(source)
  if extra is some(entry) and source == entry.source {
    max(latest, entry.departure)
  } else {
    latest
  }
}

// Returns no_time if the source hasn't been heard from.
pub fn Departures.get(self, source: Size) -> Int {
  claim result == @latest(source)

  if source < @dense.size { @dense[source] } else { sparse.departure_in(@sparse, source) }
}

pub fn Departures.has_news_for(self, known: Departures) -> Bool {
  claim result == any source: Size { @latest(source) > known.latest(source) }

  in_both = min(@dense.size, known.dense.size)
  if is_any_later(@dense[..in_both], known.dense) { return true }
  for source in in_both..@dense.size {
    if @dense[source] > known.get(source) { return true }
  }

  split = sparse.seek(@sparse, 0, known.dense.size)
  @sparse[..split].any(entry => entry.departure > known.dense[entry.source])
    or sparse.has_news(@sparse[split..], known.sparse)
}

// Just the departures that are later than those in both of the others, or none if there are more
// than `limit`.
pub fn Departures.news_for(self, known: Departures, also: Departures, limit: Int) -> Departures? {
  claim if result is some(news) {
    news.is_compact()
      and every source: Size { news.latest(source) == @news_from(source, known, also) }
  }

  claim if result is none {
    any source: Size { @news_from(source, known, also) != no_time }
  }

  var news = List<Entry>(), at: Size = 0
  for source, departure in @dense {
    invariant known.has_passed(at, source) and @is_news_below(source, news, known, also)

    if departure > known.get_next(edit at, source) and departure > also.get(source) {
      if news.size >= limit { return none }
      news.push(Entry { source, departure })
    }
  }

  for done, entry in @sparse {
    invariant known.has_passed(at, @end_of(done))
      and @is_news_below(@end_of(done), news, known, also)

    if entry.departure > known.get_next(edit at, entry.source)
        and entry.departure > also.get(entry.source) {
      if news.size >= limit { return none }
      news.push(entry)
    }
  }

  Departures { dense: [], sparse: news }
}

pub spec fn Departures.news_from(self, source: Size, known: Departures, also: Departures) -> Int {
  latest = @latest(source)
  if latest > max(known.latest(source), also.latest(source)) { latest } else { no_time }
}

// Whether the entries are just the news from the sources below `end`.
spec fn Departures.is_news_below(
  self,
  end: Int,
  entries: [Entry],
  known: Departures,
  also: Departures,
) -> Bool {
  is_sorted(entries)
    and (every entry in entries {
      entry.source < end and entry.departure == @news_from(entry.source, known, also)
    })
    and every source: Size {
      source >= end
        or @news_from(source, known, also) == no_time
        or any entry in entries { entry.source == source }
    }
}

// The source just after the slots and the first entries.
spec fn Departures.end_of(self, entries: Int) -> Int {
  if @sparse.get(entries - 1) is some(last) { last.source + 1 } else { @dense.size }
}

spec fn Departures.has_passed(self, at: Int, source: Int) -> Bool {
  at <= @sparse.size and every i in 0..at { @sparse[i].source < source }
}

// Like `get`, but quicker for sources that are asked for in order. `at` is how many entries that
// has passed.
inline fn Departures.get_next(self, edit at: Size, source: Size) -> Int {
  proved require @has_passed(at, source)
  claim result == @latest(source) and @has_passed(at, source + 1)

  if source < @dense.size { return @dense[source] }
  at = sparse.seek(@sparse, at, source)
  if at == @sparse.size or @sparse[at].source != source { return no_time }
  at += 1
  @sparse[at - 1].departure
}

// Keeps the latest departure for each source, counting those in `sent` and any extra one.
pub fn Departures.merge(edit self, sent: Departures, extra: Entry? = none) {
  claim every source: Size {
    @latest(source) == max((old self).latest(source), sent.latest_with(extra, source))
  }

  claim if (old self).is_compact() and sent.is_compact() { @is_compact() }

  @widen(sent.dense.size)
  keep_later(edit @dense, sent.dense)
  @take_in(sent.sparse)
  if extra is some(entry) { @take_in([entry]) }
  proof slots_stay_used(old @dense, @dense)
  proof slots_stay_used(sent.dense, @dense)

  if @sparse.last() is some(last)
      and slot_bytes * (last.source + 1 - @dense.size) <= bytes_per_source * @sparse.size {
    spec before = self
    @widen(last.source + 1)
    proof entries_use_slots(before.dense, before.sparse, @dense)
  }
}

// Gives a slot to each source below `size`.
fn Departures.widen(edit self, size: Size) {
  claim @dense.size == max(size, old @dense.size)
  claim every source: Size { @latest(source) == (old self).latest(source) }

  if size <= @dense.size { return }
  entries = replace(edit @sparse, [])
  @dense.reserve_exact(size - @dense.size)  // Spare room could double the table's memory.
  @dense.grow_to(size, no_time)
  @take_in(entries)
}

fn Departures.take_in(edit self, entries: [Entry]) {
  proved require is_sorted(entries)
  claim @dense.size == old @dense.size
  claim every source: Size {
    @latest(source) == max((old self).latest(source), sparse.latest(entries, source))
  }

  split = sparse.seek(entries, 0, @dense.size)
  for entry in entries[..split] {
    @dense[entry.source] = max(@dense[entry.source], entry.departure)
  }

  sparse.keep_later(edit @sparse, entries[split..])
}

simd fn is_any_later(sent: [Int], known: [Int]) -> Bool {
  require sent.size <= known.size
  claim result == any i in 0..sent.size { sent[i] > known[i] }

  for source in 0..sent.size {
    if sent[source] > known[source] { return true }
  }

  false
}

simd fn keep_later(edit known: [Int], sent: [Int]) {
  require sent.size <= known.size
  claim every i in 0..sent.size { known[i] == max((old known)[i], sent[i]) }
  claim every i in sent.size..known.size { known[i] == (old known)[i] }

  for source in 0..sent.size { known[source] = max(known[source], sent[source]) }
}

proof fn slots_stay_used(before: [Int], after: [Int]) {
  require before.size <= after.size
  require every i in 0..before.size { before[i] == no_time or after[i] != no_time }
  claim used_slots(before) <= used_slots(after)
  decreases after.size

  if after.size > 0 {
    slots_stay_used(before[..min(before.size, after.size - 1)], after[..after.size - 1])
  }
}

// Each entry that's moved to a slot uses one more.
proof fn entries_use_slots(before: [Int], entries: [Entry], after: [Int]) {
  require before.size <= after.size, is_sorted(entries)
  require every i in 0..before.size { before[i] == no_time or after[i] != no_time }
  require every entry in entries {
    before.size <= entry.source < after.size and after[entry.source] != no_time
  }

  claim used_slots(before) + entries.size <= used_slots(after)
  decreases entries.size

  if entries.last() is some(last) {
    entries_use_slots(before, entries[..entries.size - 1], after[..last.source])
  }
}

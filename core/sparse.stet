// Departures from scattered sources, in a list that's sorted by source. A Map would take three or
// four times the memory, and two of them would be slower to merge.

must only panic explicitly

import ./leg { no_time }

pub data Entry { source: Size, departure: Int } where departure > no_time

pub spec fn is_sorted(entries: [Entry]) -> Bool {
  every j in 0..entries.size {
    every i in 0..j { entries[i].source < entries[j].source }
  }
}

// What a list of entries means: its latest departure from the source, or no_time if it has none.
pub spec fn latest(entries: [Entry], source: Size) -> Int {
  opaque

  claim no_time <= result <= Int.max_value()
  claim every entry in entries { entry.source != source or entry.departure <= result }
  claim result == no_time
    or any entry in entries { entry.source == source and entry.departure == result }

  last = entries.last() else return no_time
  earlier = latest(entries[..entries.size - 1], source)
  if last.source == source { max(earlier, last.departure) } else { earlier }
}

pub fn departure_in(entries: [Entry], source: Size) -> Int {
  proved require is_sorted(entries)
  claim result == latest(entries, source)

  at = seek(entries, 0, source)
  if at < entries.size and entries[at].source == source { entries[at].departure } else { no_time }
}

pub fn has_news(sent: [Entry], known: [Entry]) -> Bool {
  proved require is_sorted(sent), is_sorted(known)
  claim result == any entry in sent { entry.departure > latest(known, entry.source) }

  var at: Size = 0
  for entry in sent {
    at = seek(known, at, entry.source)
    if at == known.size or known[at].source != entry.source { return true }
    if entry.departure > known[at].departure { return true }
    at += 1
  }

  false
}

// Leaves `known` with the later departure for each source that's in either list.
pub fn keep_later(edit known: List<Entry>, sent: [Entry]) {
  proved require is_sorted(known), is_sorted(sent)
  claim is_sorted(known)
  claim every source: Size {
    latest(known, source) == max(latest(old known, source), latest(sent, source))
  }

  var at: Size = 0, added = List<Entry>()
  for done, entry in sent {
    invariant every i in 0..known.size {
      known[i].source == (old known)[i].source
        and known[i].departure
          == max((old known)[i].departure, latest(sent[..done], known[i].source))
    }

    // The sources that `known` lacks are set aside in order, so it's only rebuilt once.
    invariant is_sorted(added) and is_before(added, sent[done..]) and are_apart(known, added)
    invariant every new in added { sent.has(new) }
    invariant every seen in sent[..done] {
      added.has(seen) or any kept in old known { kept.source == seen.source }
    }

    at = seek(known, at, entry.source)
    if at < known.size and known[at].source == entry.source {
      known[at].departure = max(known[at].departure, entry.departure)
      at += 1
    } else {
      added.push(entry)
    }
  }

  if not added.is_empty() { known = interleaved(known, added) }
}

fn interleaved(known: [Entry], added: [Entry]) -> List<Entry> {
  proved require is_sorted(known), is_sorted(added), are_apart(known, added)
  claim is_sorted(result)
  claim every entry: Entry { result.has(entry) == (known.has(entry) or added.has(entry)) }

  var joined = List<Entry>(), copied: Size = 0
  joined.reserve_exact(known.size + added.size)  // Spare room could double the table's memory.
  for done, entry in added {
    invariant is_before(joined, known[copied..]) and is_before(joined, added[done..])
    invariant is_before(known[..copied], added[done..])

    at = seek(known, copied, entry.source)
    joined.extend(known[copied..at])
    joined.push(entry)
    copied = at
  }

  joined.extend(known[copied..])
  joined
}

// Returns the position where the source is or would go, given that it's `start` or later.
pub inline fn seek(entries: [Entry], start: Size, source: Size) -> Size {
  proved require is_sorted(entries), start <= entries.size
  proved require every i in 0..start { entries[i].source < source }
  claim start <= result <= entries.size
  claim every i in 0..entries.size { (i < result) == (entries[i].source < source) }

  // Members who are in touch have mostly the same sources, so a merge seldom has to search.
  if start == entries.size or entries[start].source >= source { return start }

  // If one has heard from some share of the other's, the search is short.
  end = if start + 16 < entries.size and entries[start + 16].source >= source {
    start + 16
  } else {
    entries.size
  }

  start + entries[start..end].partition_point(entry => entry.source < source)
}

spec fn is_before(first: [Entry], second: [Entry]) -> Bool {
  every a in first {
    every b in second { a.source < b.source }
  }
}

spec fn are_apart(first: [Entry], second: [Entry]) -> Bool {
  every a in first {
    every b in second { a.source != b.source }
  }
}

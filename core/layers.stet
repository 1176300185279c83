// Departures in two layers, so that a little news costs little, however many there already are.
//
// Adding a source to a `Departures` takes time in proportion to its size. So once there are many,
// most are in `bulk`, and news gathers in `recent` until there's enough of it to be worth moving.
// core/row.stet shows how the parts fit together.

must only panic explicitly

import ./bulk { Bulk, Editions }
import ./departures { Departures, entry_bytes }
import ./leg { no_time }
import ./sparse { Entry }

// The later of a source's two departures counts. Copies share each layer until one changes it.
pub type Layers { recent: Frozen<Departures>, bulk: Frozen<Bulk>? }
  claim @recent.is_compact() and (@bulk is not some(bulk) or bulk.has_few_seen())

// Whether both layers together take at most 32 bytes for each source that has been heard from.
pub spec fn Layers.is_compact(self) -> Bool {
  bulk = @bulk else return @recent.bytes() <= 32 * @recent.sources()
  bulk.departures.bytes() + 8 * bulk.seen.size + @recent.bytes() <= 32 * bulk.departures.sources()
}

// Whether the recent layer is small enough for that, however many editions come to be seen.
pub spec fn Layers.has_few_recent(self) -> Bool {
  @bulk is not some(bulk) or @recent.bytes() <= 2 * bulk.departures.weight()
}

// Whether the bulk's number stands for it, and each edition that it has seen has no news.
pub spec fn Layers.agrees_with(self, editions: Editions) -> Bool {
  bulk = @bulk else return true
  bulk.agrees_with(editions) and every edition in bulk.seen {
    editions.has(edition)
      and every source: Size { editions.latest(edition, source) <= @get(source) }
  }
}

pub fn Layers.new() -> Layers {
  claim every source: Size { result.get(source) == no_time }
  claim result.has_few_recent() and every editions: Editions { result.agrees_with(editions) }

  Layers { recent: Frozen.of(Departures.new()), bulk: none }
}

// Returns no_time if the source hasn't been heard from.
pub fn Layers.get(self, source: Size) -> Int {
  recent = @recent.get(source)
  if @bulk is some(bulk) { max(recent, bulk.departures.get(source)) } else { recent }
}

// Keeps the latest departure for each source, counting those in `sent` and any extra one. Returns
// whether there was any news.
pub fn Layers.merge(edit self, sent: Layers, extra: Entry?, edit editions: Editions) -> Bool {
  proved require @agrees_with(editions), sent.agrees_with(editions)
  claim every source: Size {
    @get(source)
      == max((old self).get(source), max(sent.get(source), sent.recent.latest_with(extra, source)))
  }

  claim result == any source: Size { @get(source) > (old self).get(source) }
  claim editions.follows(old editions) and @agrees_with(editions)
  claim if (old self).has_few_recent() { @has_few_recent() }

  has_news = if sent.bulk is some(bulk) and not @has_seen(bulk.edition) {
    @merge_unseen(bulk.value, sent.recent.value, extra, edit editions)
  } else {
    @merge_only_news(sent.recent.value, extra)
  }

  if has_news and @is_recent_full() { @move_recent(edit editions) }
  has_news
}

fn Layers.has_seen(self, edition: Int) -> Bool { @bulk is some(bulk) and bulk.has_seen(edition) }

// Takes in another's two layers, when its bulk is an edition that this hasn't seen. It uses the
// cheapest way that applies.
fn Layers.merge_unseen(
  edit self,
  bulk: Bulk,
  recent: Departures,
  extra: Entry?,
  edit editions: Editions,
) -> Bool {
  proved require @agrees_with(editions), bulk.agrees_with(editions), recent.is_compact()
  claim every source: Size {
    @get(source) == max(
      (old self).get(source),
      max(bulk.departures.latest(source), recent.latest_with(extra, source)),
    )
  }

  claim result == any source: Size { @get(source) > (old self).get(source) }
  claim editions.follows(old editions) and @agrees_with(editions)
  claim if not result and (old self).has_few_recent() { @has_few_recent() }

  // Sharing a union doesn't show whether it had any news, so the extra departure has to be some.
  if @is_news(extra) and @bulk is some(own) and own.can_borrow(bulk) {
    @share_union(bulk, recent, extra, edit editions)
    return true
  }

  if @find_news(bulk.departures.value, @bulk?.few_news() else 0) is some(news) {
    return @take_few_news(news, bulk.edition, recent, extra)
  }

  if @bulk is none {
    @borrow_bulk(bulk, recent, extra)
  } else {
    @merge_into_bulk(bulk, recent, extra, edit editions)
  }

  true
}

// This bulk is borrowed, so its union with the other may have been made already, and can be shared.
inline fn Layers.share_union(
  edit self,
  bulk: Bulk,
  recent: Departures,
  extra: Entry?,
  edit editions: Editions,
) {
  proved require @agrees_with(editions), bulk.agrees_with(editions), recent.is_compact()
  proved require @bulk is some(own) and own.can_borrow(bulk)

  if edit @bulk is some(own) { own.edit_value(known => known.borrow(bulk, edit editions)) }
  _ = @merge_only_news(recent, extra)
}

// The other bulk had only a little news, which goes in the recent layer. That leaves this bulk's
// edition as it is, or all who hear from it would look again. Returns whether there was any news.
inline fn Layers.take_few_news(
  edit self,
  news: Departures,
  edition: Int,
  recent: Departures,
  extra: Entry?,
) -> Bool {
  proved require news.is_compact(), recent.is_compact()

  has_news = @merge_into_recent(news)
  if edit @bulk is some(own) { own.edit_value(known => known.note_seen(edition)) }
  @merge_only_news(recent, extra) or has_news
}

// A row that has no bulk shares the other's, and copies nothing.
inline fn Layers.borrow_bulk(edit self, bulk: Bulk, recent: Departures, extra: Entry?) {
  proved require recent.is_compact()

  @bulk = Frozen.of(bulk.borrowed())
  _ = @merge_into_recent(recent, extra)
}

// With much news, this bulk has to be rewritten anyway, so both recent layers go into it too.
inline fn Layers.merge_into_bulk(
  edit self,
  bulk: Bulk,
  recent: Departures,
  extra: Entry?,
  edit editions: Editions,
) {
  proved require @agrees_with(editions), bulk.agrees_with(editions), recent.is_compact()
  proved require @bulk is not none

  if edit @bulk is some(own) {
    own.edit_value(known => {
      known.merge(bulk.departures.value, none, edit editions)
      known.merge(recent, extra, edit editions)
      known.note_seen(bulk.edition)
    })
  }

  @move_recent(edit editions)
}

fn Layers.is_news(self, extra: Entry?) -> Bool {
  extra is some(entry) and entry.departure > @get(entry.source)
}

// The departures that are later than those in both layers, or none if there are more than `limit`.
fn Layers.find_news(self, sent: Departures, limit: Int) -> Departures? {
  claim if result is some(news) {
    news.is_compact() and every source: Size {
      news.latest(source)
        == if sent.latest(source) > @get(source) { sent.latest(source) } else { no_time }
    }
  }

  claim if result is none {
    any source: Size { sent.latest(source) > @get(source) }
  }

  bulk = @bulk?.departures else @recent
  sent.news_for(bulk.value, @recent.value, limit)
}

// Merges just the departures that are news into the recent layer, so that it doesn't fill up with
// what the bulk already has. Returns whether there were any.
inline fn Layers.merge_only_news(edit self, sent: Departures, extra: Entry?) -> Bool {
  proved require sent.is_compact()
  claim every source: Size {
    @get(source) == max((old self).get(source), sent.latest_with(extra, source))
  }

  claim result == any source: Size { @get(source) > (old self).get(source) }
  claim identical(@bulk, old @bulk) and (result or identical(self, old self))

  if @bulk is none { return @merge_into_recent(sent, extra) }
  news = @find_news(sent, Int.max_value()) else panic("no row has so many departures")
  @merge_into_recent(news, if @is_news(extra) { extra } else { none })
}

// Merges all of the departures into the recent layer, without looking at the bulk. Returns whether
// that changed the layer.
inline fn Layers.merge_into_recent(edit self, sent: Departures, extra: Entry? = none) -> Bool {
  proved require sent.is_compact()
  claim every source: Size {
    @recent.latest(source) == max((old @recent).latest(source), sent.latest_with(extra, source))
  }

  claim result == any source: Size { @recent.latest(source) > (old @recent).latest(source) }
  claim identical(@bulk, old @bulk) and (result or identical(self, old self))

  // Looking first saves copying a shared layer that wouldn't change.
  has_news = extra is some(entry) and entry.departure > @recent.get(entry.source)
    or sent.has_news_for(@recent.value)
  if has_news { @recent.edit_value(recent => recent.merge(sent, extra)) }
  has_news
}

fn Layers.is_recent_full(self) -> Bool {
  bulk = @bulk else return @recent.is_large()
  @recent.bytes() > entry_bytes * bulk.recent_limit()
}

fn Layers.move_recent(edit self, edit editions: Editions) {
  proved require @agrees_with(editions)
  claim every source: Size { @get(source) == (old self).get(source) }
  claim editions.follows(old editions) and @agrees_with(editions) and @has_few_recent()

  if @recent.bytes() == 0 { return }
  recent = replace(edit @recent, Frozen.of(Departures.new()))
  if edit @bulk is some(bulk) {
    bulk.edit_value(known => known.merge(recent.value, none, edit editions))
  } else {
    @bulk = Frozen.of(Bulk.new(recent, edit editions))
  }
}

// Departures in two layers, so that a little news costs little, however many there already are.
//
// Adding a source to a `Departures` takes time in proportion to its size. So once there are many,
// most are in `bulk`, and news gathers in `recent` until there's enough of it to be worth moving.

must only panic explicitly

import ./departures { Departures }
import ./leg { no_time }
import ./sparse { Entry }

// The later of a source's two departures counts. Copies share each layer until one changes it.
pub type Layers { recent: Frozen<Departures>, bulk: Frozen<Departures>? }
  claim @recent.is_compact() and (@bulk is not some(bulk) or bulk.is_compact())

// There's no bulk until the departures weigh more than this.
const small_weight = 384

// Whether both layers together take at most 32 bytes for each source that has been heard from.
pub spec fn Layers.is_compact(self) -> Bool {
  bulk = @bulk else return @recent.bytes() <= 32 * @recent.sources()
  bulk.bytes() + @recent.bytes() <= 32 * bulk.sources()
}

pub fn Layers.new() -> Layers {
  claim every source: Size { result.get(source) == no_time }
  claim result.is_compact()

  Layers { recent: Frozen.of(Departures.new()), bulk: none }
}

// Returns no_time if the source hasn't been heard from.
pub fn Layers.get(self, source: Size) -> Int {
  recent = @recent.get(source)
  if @bulk is some(bulk) { max(recent, bulk.get(source)) } else { recent }
}

// Keeps the latest departure for each source, counting those in `sent` and any extra one. Returns
// whether there was any news.
pub fn Layers.merge(edit self, sent: Layers, extra: Entry?) -> Bool {
  var has_news = false
  if sent.bulk is some(bulk) {
    if @news_in(bulk.value, @recent_limit()) is some(news) {
      has_news = @add(news)
    } else if edit @bulk is some(own) {
      // With so much news, it's quicker to leave out the recent layer.
      own.edit_value(known => {
        known.merge(bulk.value)
        known.merge(sent.recent.value, extra)
      })

      @move_recent()
      return true
    } else {
      @bulk = bulk
      has_news = true
    }
  }

  if @add_news(sent.recent.value, extra) { has_news = true }
  if has_news and @is_recent_full() { @move_recent() }
  has_news
}

// The departures that are later than those here, or none if there are more than `limit`.
fn Layers.news_in(self, sent: Departures, limit: Int) -> Departures? {
  bulk = @bulk else @recent
  sent.news_for(bulk.value, @recent.value, limit)
}

// Like `add`, but it leaves out what the bulk already has.
inline fn Layers.add_news(edit self, sent: Departures, extra: Entry?) -> Bool {
  if @bulk is none { return @add(sent, extra) }
  news = @news_in(sent, Int.max_value()) else panic("no row has so many departures")
  is_extra_news = extra is some(entry) and entry.departure > @get(entry.source)
  @add(news, if is_extra_news { extra } else { none })
}

// Merges the departures into the recent layer, and returns whether that changed it.
inline fn Layers.add(edit self, sent: Departures, extra: Entry? = none) -> Bool {
  // Looking first saves copying a shared layer that wouldn't change.
  has_news = extra is some(entry) and entry.departure > @recent.get(entry.source)
    or sent.has_news_for(@recent.value)
  if has_news { @recent.edit_value(recent => recent.merge(sent, extra)) }
  has_news
}

// How many entries may wait beside the bulk. Moving them then costs about as much for each as a
// small row does.
fn Layers.recent_limit(self) -> Int {
  if @bulk is some(bulk) { bulk.weight() / 256 } else { 0 }
}

fn Layers.is_recent_full(self) -> Bool {
  if @bulk is none {
    @recent.weight() > small_weight
  } else {
    @recent.bytes() > 16 * @recent_limit()
  }
}

fn Layers.move_recent(edit self) {
  if @recent.bytes() == 0 { return }
  recent = replace(edit @recent, Frozen.of(Departures.new()))
  if edit @bulk is some(bulk) {
    bulk.edit_value(known => known.merge(recent.value))
  } else {
    @bulk = recent
  }
}

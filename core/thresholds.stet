// The numbers that decide how a row is stored. None of them can change an answer.
//
// Several are in terms of a Departures' *weight*, which is about how long it takes to merge,
// counted in entries.

// These keep a row within 32 bytes for each source
//
// On average, a source with a slot takes at most 30 bytes of a bulk, and adds under 1/2 to its
// weight. One with an entry takes 16, and adds 1. For each 1 of that weight, the recent layer takes
// at most 2 bytes, and the editions that were seen 1/4. So a source never takes more than 31.1.
//
// The claims write out their own numbers, so a change here that broke the bound would fail a proof.

// Sources get slots once those would take no more than this for each. An entry is several times as
// slow to merge, so slots are worth having even when little over a quarter of them are used.
pub const bytes_per_source = 30

// Slots are merged many at a time, so this many weigh as much as one entry.
pub const slots_per_weight = 8

// A bulk remembers one edition, of 8 bytes, for this much of its weight.
pub const weight_per_seen_edition = 32

// One entry may wait beside a bulk for this much of its weight, and a few times as many may if the
// bulk is borrowed. Together they allow 4 * 16 / 32 bytes for each 1 of weight.
pub const weight_per_recent_entry = 32
pub const borrowed_recent_factor = 4

// These only tune the speed
//
// No proof depends on their exact values, so judge a change by the scripts in test/.

// A row that weighs no more than this is quick to go through at each contact, and needs no bulk.
pub const small_weight = 64

// Nor does a row whose sources are all among this many first members. It will soon have slots for
// them, which are quick enough.
pub const early_sources = 4096

// Going through one recent entry is taken to cost as much as rewriting this many bytes of a bulk.
pub const bulk_bytes_per_entry = 64

// Another bulk's news is picked out of it if there's at most one piece for this much of the
// receiver's weight. With more, it's quicker to merge the two bulks.
pub const weight_per_piece_of_news = 256

// A borrowed bulk is the union of at most this many members' editions.
pub const max_lenders = 8

// A union is as large as a row, and isn't counted in the 32 bytes, so few are kept. They have to
// outnumber the lenders, or a member would push out its first union before it could use it again.
pub const unions_kept = 16

// Why a late cleaning that's accepted changes only what its own member holds. None of this is
// compiled.

part of heard

proof fn late_cleaning_keeps_chains<Member: Key + Ordered + Copy + Owned>(
  before: Table<Member>,
  after: Table<Member>,
  member: Member,
  at: Int,
  source: Member,
  listener: Member,
) {
  spec history = before.snapshot.history
  spec cleaning = Cleaning { member: Size(before.numbering.position(member) else 0), at }
  spec from = Size(before.numbering.position(source) else 0)

  require after.time() == before.time(),
    before.numbering.has(member),
    before.numbering.has(source),
    before.numbering.has(listener)
  require after.given().has_added([member], before.given())
  require after.snapshot.history == history.with_cleaning(cleaning)
  require not is_too_late(history, cleaning, before.time())

  claim every departure: Int {
    after.could_reach(source, departure, listener, :ever_reached)
      == before.could_reach(source, departure, listener, :ever_reached)
  }

  claim every departure: Int {
    listener == member
      or after.could_reach(source, departure, listener, :still_held)
        == before.could_reach(source, departure, listener, :still_held)
  }

  prove every last in history.legs {
    every departure: Int {
      last.departs > before.time()
        or after.snapshot.history.carries(from, departure, last)
          == history.carries(from, departure, last)
    }
  } by {
    if last.departs <= before.time() {
      lateness.harmless_cleaning_changes_nothing(
        history,
        cleaning,
        before.time(),
        from,
        departure,
        last,
      )
    }
  }
}

// Folds legs and cleanings into a row for each member, as the clock moves past them. This module
// takes them in, and core/ledger.stet has the steps that fold them.

must only panic explicitly

import ./accuracy
import ./chains { History }
import ./lateness { is_too_late }
import ./ledger { Ledger }
import ./leg { Chaining, Cleaning, Leg, no_time }
import ./row { Row }
import ./snapshot { Snapshot }
import ./usage { Usage }
import ./washed { Rows, Washed }

// The clock starts just after no_time, so that a member's knowledge of itself is always a real
// time.
pub const start_time = no_time + 1

pub type Fold {
  // Every departure and cleaning by this time has been folded in, and no more legs can be added.
  pub readonly now: Int,

  // Snapshots share these, so they're only copied if one is still in use when they change.
  pub readonly rows: Frozen<Rows>,
  ledger: Ledger,

  // Only the proofs have this. The running program keeps no past leg or cleaning.
  pub readonly history: ProofOnly<History>,
}
  claim @now >= start_time
  claim @ledger.is_folded(@rows.value, @history, @now)

pub fn Fold.new(chaining: Chaining) -> Fold {
  claim result.history.chaining == chaining and result.now == start_time
  claim result.rows.held.is_empty()
    and result.history.legs.is_empty()
    and result.history.cleanings.is_empty()

  spec history = History { chaining, legs: [], cleanings: [] }
  Fold {
    now: start_time,
    rows: Frozen.of(Rows { held: [], washed: Washed.new() }),
    ledger: Ledger.new(chaining),
    history: proof_only(history),
  }
}

// The new member gets the next number.
pub fn Fold.add_member(edit self) {
  claim @rows.held.size == old @rows.held.size + 1
  claim @now == old @now and @history == old @history

  @rows.edit_value(rows => rows.held.push(Row.new()))
  @ledger.usages.push(Usage {})
}

pub fn Fold.add(edit self, leg: Leg) {
  require @now < leg.departs
  require leg.sender < @rows.held.size, leg.receiver < @rows.held.size
  claim @history == (old @history).with_leg(leg)
  claim @now == old @now and @rows.held.size == old @rows.held.size

  spec longer = @history.with_leg(leg)
  proof future_keeps_the_past(self, longer)
  @ledger.queues.add_leg(leg)
  @history = proof_only(longer)
}

pub fn Fold.clean(edit self, cleaning: Cleaning) {
  require @now < cleaning.at, cleaning.member < @rows.held.size
  claim @history == (old @history).with_cleaning(cleaning)
  claim @now == old @now and @rows.held.size == old @rows.held.size

  spec longer = @history.with_cleaning(cleaning)
  proof future_keeps_the_past(self, longer)
  @ledger.queues.add_cleaning(cleaning)
  @history = proof_only(longer)
}

// Whether a cleaning that isn't ahead of the clock could still be counted exactly.
pub fn Fold.can_clean_late(self, cleaning: Cleaning) -> Bool {
  require cleaning.at <= @now, cleaning.member < @rows.held.size
  claim result == (cleaning.at > start_time and not is_too_late(@history, cleaning, @now))

  proof if cleaning.at > start_time {
    lateness.usage_decides_lateness(
      @history,
      cleaning,
      @ledger.usages[cleaning.member],
      @ledger.queues.parcels(),
      @now,
    )
  }

  cleaning.at > start_time and @ledger.usages[cleaning.member].allows_cleaning(cleaning.at)
}

// Counts a cleaning that isn't ahead of the clock, just as if it had been added in time.
pub fn Fold.clean_late(edit self, cleaning: Cleaning) {
  require cleaning.at <= @now, cleaning.member < @rows.held.size, @can_clean_late(cleaning)
  claim @history == (old @history).with_cleaning(cleaning)
  claim @now == old @now and @rows.held.size == old @rows.held.size

  spec before = self
  spec parcels = @ledger.queues.parcels()
  is_washed = @ledger.usages[cleaning.member].holds_from_before(cleaning.at)
  if is_washed {
    members = [cleaning.member]
    @rows.edit_value(rows => @ledger.wash(edit rows, members))
  }

  proof lateness.late_cleaning_keeps_accuracy(
    @history, cleaning, @now, is_washed, before.rows.value, @rows.value, parcels,
  )
  proof lateness.late_cleaning_keeps_usages(
    @history, cleaning, @now, is_washed, before.ledger.usages, @ledger.usages, parcels,
  )
  @history = proof_only(@history.with_cleaning(cleaning))
}

// Moves the clock forward. It does nothing if the clock is already at that time or past it.
pub fn Fold.advance_to(edit self, time: Int) {
  claim terminates
  claim @now == max(old @now, time)
  claim @history == old @history and @rows.held.size == old @rows.held.size

  if time <= @now { return }

  // In a server's request, each edit_value copies the list, so one call covers all the instants.
  @rows.edit_value(rows => @ledger.fold_until(edit rows, @now, time, @history))
  @now = time
}

pub fn Fold.snapshot(self) -> Snapshot {
  claim result.now == @now
    and result.history == @history
    and result.rows.held.size == @rows.held.size

  Snapshot.new(@now, @rows, @history)
}

// A leg or a cleaning that's ahead of the clock makes no difference to what has been folded in.
proof fn future_keeps_the_past(fold: Fold, longer: History) {
  spec (history, rows, now) = (fold.history, fold.rows.value, fold.now)
  spec parcels = fold.ledger.queues.parcels()

  require history.has_same_past(longer, now), longer.is_among(rows.held.size)

  claim fold.ledger.accounts_for(rows, longer, now, now, now)

  accuracy.future_keeps_accuracy(history, longer, rows.held, rows.washed, parcels, now)
  lateness.future_keeps_usages(history, longer, fold.ledger.usages, parcels, now)
}

// Has the generic code proved for each kind of member that README.md names. A generic function is
// only proved for the types that something calls it with, so `use_everything` has to call each one.
// Users can't import this file.

import ./heard { Chaining, Contact, Table, Tracker }

pub data Host { rack: Int, name: Text }
Host is Ordered

pub fn for_ints(chaining: Chaining, contact: Contact<Int>) { use_everything(chaining, contact) }
pub fn for_texts(chaining: Chaining, contact: Contact<Text>) { use_everything(chaining, contact) }

pub fn for_tuples(chaining: Chaining, contact: Contact<(Text, Int)>) {
  use_everything(chaining, contact)
}

pub fn for_records(chaining: Chaining, contact: Contact<Host>) { use_everything(chaining, contact) }

fn use_everything<Member: Key + Ordered + Copy + Owned>(
  chaining: Chaining,
  contact: Contact<Member>,
) {
  (source, listener, at) = (contact.from, contact.to, contact.at)
  var tracker = Tracker<Member>.new(chaining)
  tracker.add_member(source)
  tracker.add(contact)
  tracker.clean(listener, at)
  tracker.advance_to(at)

  table = tracker.table_at(at)
  _ = table.members()
  _ = table.affected_by(source, at)
  _ = table.holders_of(source, at)
  _ = table.latest_held(source, listener)
  _ = table.known_to_all()
  _ = table.known_to([listener])

  // The laws that are ordinary functions are called.
  _ = heard.add_in_two_orders<Member>(chaining, [:contact(contact)], [:contact(contact)], at)
  _ = heard.late_cleaning_spares_the_rest(edit tracker, listener, at, source, listener)
  _ = heard.keep_table(table)

  departure = table.latest_departure(source, listener) else return
  if source == listener { return }

  // The laws that are lemmas are cited, which has each proved for this type of member. No proof
  // here needs them, so `stet prove --prune` would remove this block if it had no comment.
  proof {
    heard.nothing_is_heard_early(table, source, listener, departure)
    heard.order_never_matters(table, table, source, listener, at, [listener])
    heard.repeats_never_matter(table, [listener], [listener, listener])
    heard.nothing_outlasts_a_cleaning(table, source, listener)
    heard.nothing_is_passed_on_after_a_cleaning(table, source, departure)
    heard.only_a_cleaning_forgets(table, source, listener, departure)
    heard.late_cleaning_is_accepted(tracker, listener, at)
  }
}

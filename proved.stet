// Has the generic code proved for each kind of member that README.md names. A generic function is
// only proved for the types that something calls it with, so `use_everything` has to call each one.
// Users can't import this file.

import ./heard { Chaining, Contact, Table, Tracker }

pub data Host { rack: Int, name: Text }
Host is Ordered

pub fn for_ints(chaining: Chaining, contact: Contact<Int>) { use_everything(chaining, contact) }
pub fn for_texts(chaining: Chaining, contact: Contact<Text>) { use_everything(chaining, contact) }

pub fn for_tuples(chaining: Chaining, contact: Contact<(Text, Int)>) {
  use_everything(chaining, contact)
}

pub fn for_records(chaining: Chaining, contact: Contact<Host>) { use_everything(chaining, contact) }

fn use_everything<Member: Key + Ordered + Copy + Owned>(
  chaining: Chaining,
  contact: Contact<Member>,
) {
  var tracker = Tracker<Member>.new(chaining)
  tracker.add_member(contact.from)
  tracker.add(contact)
  tracker.clean(contact.to, contact.at)
  tracker.advance_to(contact.at)
  table = tracker.table_at(contact.at)
  _ = heard.keep_table(table)
  _ = table.members()
  _ = table.affected_by(contact.from, contact.at)
  _ = table.holders_of(contact.from, contact.at)
  _ = table.latest_held(contact.from, contact.to)
  _ = table.known_to_all()
  _ = table.known_to([contact.to])
  _ = heard.late_cleaning_spares_the_rest(
    edit tracker,
    contact.to,
    contact.at,
    contact.from,
    contact.to,
  )
  _ = heard.add_in_two_orders<Member>(
    chaining,
    [:contact(contact)],
    [:contact(contact)],
    contact.at,
  )

  // No proof here needs this law. Citing it has it proved for this type of member.
  proof heard.order_never_matters(table, table, contact.from, contact.to, contact.at, [contact.to])

  // The law about a group's repeats is cited for the same reason.
  proof heard.repeats_never_matter(table, [contact.to], [contact.to, contact.to])

  // So is the one about which late cleanings are accepted.
  proof heard.late_cleaning_is_accepted(tracker, contact.to, contact.at)
  if table.latest_departure(contact.from, contact.to) is some(departure)
      and contact.from != contact.to {
    // The same goes for this one.
    proof heard.nothing_is_heard_early(table, contact.from, contact.to, departure)

    // And for the law about what a cleaned member holds.
    proof heard.nothing_outlasts_a_cleaning(table, contact.from, contact.to)

    // And for the one about members who haven't been cleaned.
    proof heard.only_a_cleaning_forgets(table, contact.from, contact.to, departure)

    // And for the one about what a cleaned member passes on.
    proof heard.nothing_is_passed_on_after_a_cleaning(table, contact.from, departure)
  }
}

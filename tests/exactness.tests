// Compares the package's answers with an exact search.

import heard { Chaining, Contact, Table, Tracker }
import random
import ./search { Cleaning, Latest }

// There are few members and times, so that contacts often chain and tie.
type Who = Int where 0 <= it < 5
type Ticks = Int where 0 <= it <= 3
type Offset = Int where -1 <= it <= 4
type CleaningOffset = Int where -5 <= it <= 4

// A step's time is an offset from the tracker's clock, so some steps are too late.
type Step =
  | add(from: Who, to: Who, offset: Offset, transit: Ticks, is_mutual: Bool)
  | clean(Who, CleaningOffset)
  | join(Who)
  | advance(Offset)
  | ask(Offset)

// All that the user has told the tracker.
data Told<Member: Key + Ordered + Copy + Owned> {
  chaining: Chaining,
  members: Set<Member> = Set(),
  contacts: List<Contact<Member>> = [],
  cleanings: List<Cleaning<Member>> = [],
}

// A tracker, with all that it has accepted. Giving both at once keeps them in step.
data Trial<Member: Key + Ordered + Copy + Owned> { tracker: Tracker<Member>, told: Told<Member> }

fn Trial.new(chaining: Chaining) -> Trial<Member> {
  Trial { tracker: Tracker<Member>.new(chaining), told: Told<Member> { chaining } }
}

fn Trial.add_member(edit self, member: Member) {
  @tracker.add_member(member)
  @told.members.add(member)
}

fn Trial.add(edit self, contact: Contact<Member>) {
  @tracker.add(contact)
  @told.members.extend([contact.from, contact.to])
  @told.contacts.push(contact)
}

// Gives the tracker a cleaning, and checks that it's refused just when it should be.
fn Trial.try_cleaning(edit self, cleaning: Cleaning<Member>) {
  (at, now) = (cleaning.at, @tracker.now())
  is_refused = at <= now
    and (not @told.members.has(cleaning.member)
      or search.is_too_late(@told.chaining, @told.contacts, @told.cleanings, cleaning, now))

  if is_refused {
    expect @tracker.clean(cleaning.member, at) fails heard.LateCleaning { .. }
  } else {
    @tracker.clean(cleaning.member, at)
    @told.members.add(cleaning.member)
    @told.cleanings.push(cleaning)
  }

  expect @tracker.now() == now
}

// Advances to `time`, and checks every answer in the table.
fn Trial.expect_exact_at(edit self, time: Int) {
  expect_exact(@tracker.table_at(time), @told, time)
}

fn expect_exact<Member: Key + Ordered + Copy + Owned>(
  table: Table<Member>,
  told: Told<Member>,
  time: Int,
) {
  members = told.members.keys().sorted()
  expect table.time() == time
  expect table.members() == members

  found = told.search_among(members, time)
  found.expect_departures(table, listeners: members)
  for since in time - 4..=time + 1 { found.expect_recalls(table, since) }
  expect table.known_to_all().into_list() == found.known_to(members)
  group = members.last_items(2)
  found.expect_known_to(table, group)
  found.expect_known_to(table, group + group.reversed() + group)
}

// What the search finds for some members, in sorted order. Leaving out idle ones saves time.
data Found<Member: Key + Ordered + Copy + Owned> { members: List<Member>, latest: Latest<Member> }

fn Told.search_among(self, members: [Member], time: Int) -> Found<Member> {
  latest = search.latest_departures(@chaining, @contacts, @cleanings, members, time)
  Found { members, latest }
}

fn Found.expect_departures(self, table: Table<Member>, listeners: [Member]) {
  for source in @members {
    for listener in listeners {
      expect table.latest_departure(source, listener) == @latest.reached.get((source, listener))
      expect table.latest_held(source, listener) == @latest.held.get((source, listener))
    }
  }
}

fn Found.expect_recalls(self, table: Table<Member>, since: Int) {
  for source in @members {
    expect table.affected_by(source, since) == @listeners(source, since, @latest.reached)
    expect table.holders_of(source, since) == @listeners(source, since, @latest.held)
  }
}

fn Found.expect_known_to(self, table: Table<Member>, group: [Member]) {
  expect table.known_to(group).into_list() == @known_to(group)
}

fn Found.listeners(
  self,
  source: Member,
  since: Int,
  latest: Map<(Member, Member), Int>,
) -> List<Member> {
  @members.filter(listener => latest.get((source, listener)) is some(t) and t >= since)
}

fn Found.known_to(self, group: [Member]) -> List<(Member, Int)> {
  @members.filter_map(source => {
    departures = group.filter_map(listener => @latest.held.get((source, listener)))
    if departures.size == group.size { (source, try departures.min()) } else { none }
  })
}

// Each of these gives different members for different numbers, and they sort in another order.
fn int_member(n: Int) -> Int {
  if n % 2 == 0 { n } else { -n }
}

// These would run together if case, spaces or the spelling of an accent were ignored.
const lookalikes: List<Text> = ["vat", "Vat", "vat ", "", "v\u{e2}t", "va\u{302}t"]

fn text_member(n: Int) -> Text { lookalikes.get(n) else "a tank with a long name, number {n}" }
fn tuple_member(n: Int) -> (Text, Int) { (text_member(n / 2), -(n % 2)) }

data Host { rack: Int, name: Text }
Host is Ordered

fn record_member(n: Int) -> Host { Host { rack: n % 2, name: text_member(n / 2) } }

test "any mix of calls agrees with the search" (chaining: Chaining, steps: List<Step>) {
  expect_exact_steps(chaining, steps, int_member)
  expect_exact_steps(chaining, steps, text_member)
  expect_exact_steps(chaining, steps, tuple_member)
  expect_exact_steps(chaining, steps, record_member)
}

fn expect_exact_steps<Member: Key + Ordered + Copy + Owned>(
  chaining: Chaining,
  steps: [Step],
  member: fn(Int) -> Member,
) {
  var trial = Trial<Member>.new(chaining), now = 0
  var kept = List<(Table<Member>, Told<Member>, Int)>()
  trial.tracker.advance_to(now)
  for step in steps {
    match step {
      :add(from, to, offset, transit, is_mutual) => {
        contact = Contact<Member> {
          from: member(from),
          to: member(to),
          at: now + offset,
          transit,
          is_mutual,
        }

        if offset > 0 {
          trial.add(contact)
        } else {
          expect trial.tracker.add(contact) fails :too_late(_, _)
        }
      }
      :clean(who, offset) => {
        trial.try_cleaning(Cleaning { member: member(who), at: now + offset })
      }
      :join(who) => trial.add_member(member(who))
      :advance(offset) => {
        trial.tracker.advance_to(now + offset)
        now += max(offset, 0)
      }
      :ask(offset) => if offset >= 0 {
        now += offset
        table = trial.tracker.table_at(now)
        expect_exact(table, trial.told, now)
        kept.push((table, trial.told, now))
      } else {
        expect trial.tracker.table_at(now + offset) fails heard.AlreadyPast { .. }
      }
    }

    expect trial.tracker.now() == now
  }

  trial.expect_exact_at(now + 7)

  // Tables share memory with their tracker, but nothing that it has done since shows in them.
  for (table, told_then, time) in kept { expect_exact(table, told_then, time) }
}

// Generated lists are short, so this makes longer ones, with many contacts at each instant.
fn busy_contacts<Member: Owned>(
  edit rng: random.Rng,
  member: fn(Int) -> Member,
) -> List<Contact<Member>> {
  members = 2 + rng.below(24)
  instants = 1 + rng.below(4)
  List.filled_by(rng.below(60), _ => Contact<Member> {
    from: member(rng.below(members)),
    to: member(rng.below(members)),
    at: rng.below(instants),
    transit: if rng.below(4) == 0 { 1 + rng.below(2) } else { 0 },
    is_mutual: rng.below(5) == 0,
  })
}

// Cleans members that the contacts name, while those are under way. A third of the lists are empty.
fn busy_cleanings<Member: Key + Copy + Owned>(
  edit rng: random.Rng,
  contacts: [Contact<Member>],
) -> List<Cleaning<Member>> {
  List.filled_by(rng.below(3) * contacts.size / 4, _ => {
    contact = contacts[rng.below(contacts.size)]
    Cleaning<Member> { member: contact.to, at: contact.at + rng.below(3) }
  })
}

test "busy instants agree with the search, in any order" (chaining: Chaining, seed: u32) {
  expect_exact_when_busy(chaining, seed, int_member)
}

test "busy instants agree with the search for Texts too" (chaining: Chaining, seed: u32) {
  expect_exact_when_busy(chaining, seed, text_member)
}

fn expect_exact_when_busy<Member: Key + Ordered + Copy + Owned>(
  chaining: Chaining,
  seed: u32,
  member: fn(Int) -> Member,
) {
  var rng = random.new(seed), trial = Trial<Member>.new(chaining)
  var contacts = busy_contacts(edit rng, member)
  var cleanings = busy_cleanings(edit rng, contacts)
  rng.shuffle(edit contacts)
  rng.shuffle(edit cleanings)
  for position, contact in contacts {
    if cleanings.get(position) is some(cleaning) { trial.try_cleaning(cleaning) }
    trial.add(contact)
  }

  for time in [0, 2, 5] { trial.expect_exact_at(time) }
}

// Generated lists seldom use a member on both sides of a late cleaning, or clean it several times.
test "a stream whose cleanings are reported late agrees with the search" (
  chaining: Chaining,
  seed: u32,
) {
  var rng = random.new(seed), trial = Trial<Int>.new(chaining)
  members = 2 + rng.below(5)
  for now in 0..20 {
    for _ in 0..rng.below(3) {
      contact = Contact<Int> {
        from: rng.below(members),
        to: rng.below(members),
        at: now + rng.below(3),
        transit: rng.below(2) * rng.below(4),
        is_mutual: rng.below(8) == 0,
      }

      trial.add(contact)
    }

    (kept, told_then) = (trial.tracker.table_at(now), trial.told)
    lateness = rng.below(if rng.below(3) == 0 { 20 } else { 5 }) - 1
    trial.try_cleaning(Cleaning { member: rng.below(members), at: now - lateness })

    trial.expect_exact_at(now)
    expect_exact(kept, told_then, now)
  }
}

// Where a member comes among the others decides how the departures from it are stored.
test "members who are scattered among idle ones agree with the search" (
  chaining: Chaining,
  seed: u32,
) {
  var rng = random.new(seed), trial = Trial<Int>.new(chaining)
  contacts = busy_contacts(edit rng, n => n)
  cleanings = busy_cleanings(edit rng, contacts)
  active = Set.of(contacts.flat_map(contact => [contact.from, contact.to])).keys().sorted()
  var members = active + List.filled_by(rng.below(200), n => -1 - n)
  rng.shuffle(edit members)
  for member in members { trial.add_member(member) }
  for contact in contacts { trial.add(contact) }
  for cleaning in cleanings { trial.try_cleaning(cleaning) }

  for time in [0, 2, 5] {
    table = trial.tracker.table_at(time)
    found = trial.told.search_among(active, time)
    found.expect_departures(table, listeners: active)
    found.expect_recalls(table, since: 0)
    for member in active {
      found.expect_known_to(table, active.last_items(1) + [member])
    }
  }
}

// A row is only kept in two layers once it has many sources, and they aren't among the first
// members. The hubs pass such rows around, and lose them to cleanings.
test "hubs that hear from many farms agree with the search" (chaining: Chaining, seed: u32) {
  var rng = random.new(seed), trial = Trial<Int>.new(chaining)
  (hubs, farms) = (4, 200)
  for idle in 1..=4100 { trial.add_member(-idle) }
  for member in 0..hubs + farms { trial.add_member(member) }
  for now in 0..12 {
    var contacts = List.filled_by(rng.below(4), _ => Contact<Int> {
      from: rng.below(hubs),
      to: rng.below(hubs),
      at: now,
      transit: rng.below(2) * rng.below(4),
      is_mutual: rng.below(4) == 0,
    })

    to = rng.below(hubs)
    for _ in 0..if now < 2 { 100 } else { rng.below(4) } {
      contacts.push(Contact { from: hubs + rng.below(farms), to, at: now })
    }

    for contact in contacts { trial.add(contact) }

    trial.tracker.advance_to(now)
    cleaning = Cleaning<Int> { member: rng.below(hubs), at: now + rng.below(3) - 1 }
    if rng.below(3) == 0 { trial.try_cleaning(cleaning) }
  }

  active = List.filled_by(hubs + farms, member => member)
  found = trial.told.search_among(active, 13)
  found.expect_departures(trial.tracker.table_at(13), listeners: active[..hubs])
}

test "every three contacts among three members and two instants agree with the search" {
  chaining = each(Chaining.all)
  choices = List.filled_by(24, n => Contact<Int> {
    from: n % 3,
    to: (n % 3 + 1 + n / 3 % 2) % 3,
    at: n / 6 % 2,
    transit: n / 12,
  })

  // The members are interchangeable, so the first contact is always from 0 to 1.
  for first in choices.filter(contact => contact.from == 0 and contact.to == 1) {
    for second in choices {
      for third in choices {
        var trial = Trial<Int>.new(chaining)
        for contact in [first, second, third] { trial.add(contact) }

        for time in 0..=2 { trial.expect_exact_at(time) }
      }
    }
  }
}

// Member 0 tells the vat at 0, so that it has something to lose. The other contacts include the
// vat's to itself, and leave and arrive before, at and after its cleaning.
test "every two contacts around a cleaning agree with the search" {
  chaining = each(Chaining.all)
  vat = 1
  choices = List.filled_by(54, n => Contact<Int> {
    from: n % 3,
    to: 1 + n / 3 % 2,
    at: 1 + n / 6 % 3,
    transit: n / 18,
  })

  for position, first in choices {
    for second in choices[position..] {
      var trial = Trial<Int>.new(chaining)
      trial.try_cleaning(Cleaning { member: vat, at: 2 })
      for contact in [Contact<Int> { from: 0, to: vat, at: 0 }, first, second] {
        trial.add(contact)
      }

      for time in [2, 3, 5] { trial.expect_exact_at(time) }
    }
  }
}

// Member 0 tells the vat at 0. The other contacts leave and arrive before, at and after the first
// cleaning, which is reported at 3. Another is then reported at 6, for each time up to then.
test "every two contacts around two late cleanings agree with the search" {
  chaining = each(Chaining.all)
  vat = 1
  choices = [(0, vat), (vat, vat), (vat, 2)].flat_map(((from, to)) => {
    List.filled_by(8, n => Contact<Int> { from, to, at: 1 + n % 4, transit: 2 * (n / 4) })
  })

  for position, first in choices {
    for second in choices[position..] {
      var trial = Trial<Int>.new(chaining)
      for contact in [Contact<Int> { from: 0, to: vat, at: 0 }, first, second] {
        trial.add(contact)
      }

      trial.tracker.advance_to(3)
      trial.try_cleaning(Cleaning { member: vat, at: 2 })
      trial.expect_exact_at(3)
      trial.tracker.advance_to(6)
      for at in 0..=6 {
        var later = copy trial
        later.try_cleaning(Cleaning { member: vat, at })
        later.expect_exact_at(6)
      }
    }
  }
}

// Runs large inputs whose answers are known, and prints how long each took. It also checks that
// contacts at one instant aren't far slower than contacts that are spread out, and that keeping a
// table isn't far slower than asking it and letting it go.

import heard { Chaining, Contact, Tracker }
import random
import ./shared/measure { WrongAnswer, expect_time_under }

const line_size = 2000
const log_size = 50_000

// A line takes two to four times as long at one instant as it does over many, and hundreds of times
// as long without a route. Keeping tables adds little to a replay, unless they hold the unfinished
// contacts. Comparing two loads leaves out the speed of the machine.
const max_slowdown = 30

// Streams random contacts, ten to an instant, and ends with a relay that has to reach everyone.
fn long_stream(chaining: Chaining, members: Size, contacts: Size) -> Bool {
  var tracker = Tracker<Int>.new(chaining), rng = random.new(1)
  for n in 0..contacts {
    from = rng.below(members)
    to = rng.below(members)
    tracker.add(Contact { from, to, at: n / 10, transit: rng.below(3) * 50 })
    tracker.advance_to(n / 10 - 1)
  }

  start = contacts
  for from in 0..members - 1 {
    tracker.add(Contact { from, to: from + 1, at: start + from })
  }

  tracker.table_at(start + members).known_to_all().get(0) == start
}

// A line of contacts at one instant, which is given in a random order.
fn line_at_one_instant(members: Size, is_mutual: Bool) -> Bool {
  var tracker = Tracker<Int>.new(:any_hops), rng = random.new(2)
  var senders = List.filled_by(members - 1, n => n)
  rng.shuffle(edit senders)
  for from in senders {
    tracker.add(Contact { from, to: from + 1, at: 0, is_mutual })
  }

  tracker.table_at(0).known_to_all().size == if is_mutual { members } else { 1 }
}

// The same line, with an instant for each contact.
fn line_over_time(members: Size) -> Bool {
  var tracker = Tracker<Int>.new(:any_hops)
  for from in 0..members - 1 { tracker.add(Contact { from, to: from + 1, at: from }) }
  tracker.table_at(members).known_to_all().size == 1
}

// Everyone sends to everyone in two rounds, and the whole of each round is in transit at once.
fn broadcast(members: Size) -> Bool {
  var tracker = Tracker<Int>.new(:one_hop)
  for at in [0, 10] {
    for from in 0..members {
      for to in 0..members { tracker.add(Contact { from, to, at, transit: 5 }) }
    }

    tracker.advance_to(at)
  }

  known = tracker.table_at(15).known_to_all()
  known.size == members and known.all((_, time) => time == 10)
}

// A log with one contact a day. Those that haven't arrived are either waiting or in transit.
fn daily_log(days: Size, is_in_transit: Bool) -> Tracker<Int> {
  var tracker = Tracker<Int>.new(:one_hop)
  for day in 1..=days {
    at = if is_in_transit { day - days - 1 } else { day }
    tracker.add(Contact { from: 0, to: 1, at, transit: day - at })
  }

  tracker
}

// Checks that each day brings news, keeping just the last answer.
fn replay_with_answers(days: Size, is_in_transit: Bool) -> Bool {
  var tracker = daily_log(days, is_in_transit)
  for day in 1..=days {
    before = tracker.table_at(day - 1).latest_departure(0, 1)
    if tracker.table_at(day).latest_departure(0, 1) == before { return false }
  }

  true
}

// The same, but yesterday's table is still in use when today's is made.
fn replay_with_tables(days: Size, is_in_transit: Bool) -> Bool {
  var tracker = daily_log(days, is_in_transit)
  for day in 1..=days {
    yesterday = tracker.table_at(day - 1)
    today = tracker.table_at(day)
    if today.latest_departure(0, 1) == yesterday.latest_departure(0, 1) { return false }
  }

  true
}

fn run<E>(load: Str, is_right: fn() -> Bool fails E) -> ignorable Duration {
  start = Clock.monotonic()
  if not is_right() { fail WrongAnswer { load } }
  elapsed = Clock.monotonic() - start
  Console.print("{load}: {elapsed.ms()} ms")
  elapsed
}

// Takes the best of three runs, since other work on the machine can hold up any one of them.
fn expect_similar_times<E>(
  baseline: Str,
  is_baseline_right: fn() -> Bool fails E,
  load: Str,
  is_load_right: fn() -> Bool fails E,
) {
  var baseline_time = forever, load_time = forever
  for _ in 0..3 {
    baseline_time = min(baseline_time, run(baseline, is_baseline_right))
    load_time = min(load_time, run(load, is_load_right))
  }

  expect_time_under(baseline_time * max_slowdown, load, load_time)
}

fn expect_quick_instant(load: Str, is_mutual: Bool) {
  expect_similar_times(
    "a line over time",
    () => line_over_time(line_size),
    "{load} at one instant",
    () => line_at_one_instant(line_size, is_mutual),
  )
}

fn expect_cheap_tables(load: Str, is_in_transit: Bool) {
  expect_similar_times(
    "{load}, keeping answers",
    () => replay_with_answers(log_size, is_in_transit),
    "{load}, keeping tables",
    () => replay_with_tables(log_size, is_in_transit),
  )
}

fn main() {
  for chaining in Chaining.all {
    run(
      "1,000 members, 1,000,000 contacts, {chaining}",
      () => long_stream(chaining, 1000, 1_000_000),
    )
  }

  expect_quick_instant("a line", is_mutual: false)
  expect_quick_instant("a mutual line", is_mutual: true)
  expect_cheap_tables("a log that's waiting", is_in_transit: false)
  expect_cheap_tables("a log that's in transit", is_in_transit: true)
  run("700 members all sending to each other", () => broadcast(700))
}

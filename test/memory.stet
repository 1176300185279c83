// Checks the answers to large inputs, and the memory and time that they take. A process's peak
// memory never goes down, so this script runs each load in a new copy of itself.

import exec
import heard { Chaining, Contact, Tracker }
import unix { Process }

type Load = lot_then_shops | stream | one_hop_stream
data Usage { bytes: Int, cpu: Duration }

data WrongAnswer {}
data NotMeasured {}
data TooLarge { load: Load, size: Int, bytes: Int, limit: Int }
data TooSlow { load: Load, ms: Int, limit_ms: Int }

const megabyte = 1_000_000

// Member 0 is a lot that's sent to every shop.
fn lot_to_shops(shops: Int) -> Bool {
  var tracker = Tracker<Int>.new(:any_hops)
  tracker.add_member(0)
  for shop in 1..=shops { tracker.add_member(shop) }
  for shop in 1..=shops {
    tracker.add(Contact { from: 0, to: shop, at: 1, transit: 2 })
  }

  on_the_road = tracker.table_at(2).affected_by(0, since: 1)
  table = tracker.table_at(3)
  on_the_road == [0]
    and table.affected_by(0, since: 1).size == shops + 1
    and table.known_to_all().into_list() == [(0, 1)]
}

// Ten members pass news around a ring. Only under :one_hop do these contacts go through the queue
// of those in transit.
fn stream(contacts: Int, chaining: Chaining) -> Bool {
  var tracker = Tracker<Int>.new(chaining)
  for at in 1..=contacts {
    tracker.add(Contact { from: at % 10, to: (at + 1) % 10, at })
    tracker.advance_to(at - 1)
  }

  table = tracker.table_at(contacts)
  table.latest_departure(0, 1) == contacts and table.latest_departure(1, 0) == contacts - 9
}

fn run_here(load: Load, size: Int) {
  is_right = match load {
    :lot_then_shops => lot_to_shops(size)
    :stream => stream(size, :any_hops)
    :one_hop_stream => stream(size, :one_hop)
  }

  if not is_right { fail WrongAnswer {} }
  :ok(user_micros, system_micros, bytes) = Process.resource_usage() else fail NotMeasured {}
  Console.print("{bytes} {(user_micros + system_micros) / 1000}")
}

fn measure(load: Load, size: Int) -> Usage {
  :ok(script) = Process.program_path() else fail NotMeasured {}
  printed = exec.output(exec.any_program(script, [load.name, "{size}"]))
  [bytes, ms] = printed.words().filter_map(word => word.to_int()) else fail NotMeasured {}
  Console.print("{load} of {size.with_commas()}: {bytes / megabyte} MB, {ms} ms")
  Usage { bytes, cpu: Duration.from_ms(ms) }
}

fn expect_memory_under(limit: Int, load: Load, size: Int) -> ignorable Usage {
  usage = measure(load, size)
  if usage.bytes >= limit { fail TooLarge { load, size, bytes: usage.bytes, limit } }
  usage
}

// The small size comes first, since memory that grew with the square of the members would fill the
// machine at the large one. The time is the processor's, which other work doesn't add to.
fn expect_recall_fits(load: Load, time_limit: Duration = 3s) {
  expect_memory_under(10 * megabyte, load, 10_000)
  usage = expect_memory_under(200 * megabyte, load, 200_000)
  if usage.cpu >= time_limit {
    fail TooSlow { load, ms: usage.cpu.ms(), limit_ms: time_limit.ms() }
  }
}

// Keeping a single byte for each contact would be over the limit.
fn expect_steady_stream(load: Load) {
  expect_memory_under(measure(load, 100_000).bytes + 4 * megabyte, load, 10_000_000)
}

fn main() {
  if Env.args() is [name, size] {
    run_here(Load.from_name(name) else fail NotMeasured {}, size.to_int() else fail NotMeasured {})
    return
  }

  expect_recall_fits(:lot_then_shops)
  expect_steady_stream(:stream)
  expect_steady_stream(:one_hop_stream)
}

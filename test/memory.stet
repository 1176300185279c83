// Checks how much memory large inputs take, and their answers. A process's peak memory never goes
// down, so this script runs each load in a new copy of itself, which prints what it used.

import exec
import heard { Chaining, Contact, Tracker }
import unix { Process }

type Load = stream | one_hop_stream
data Usage { bytes: Int, cpu: Duration }

data WrongAnswer {}
data NotMeasured {}
data TooLarge { load: Load, size: Int, bytes: Int, limit: Int }

const megabyte = 1_000_000

// Ten members pass news around a ring. Only under :one_hop do these contacts go through the queue
// of those in transit.
fn stream(contacts: Int, chaining: Chaining) -> Bool {
  var tracker = Tracker<Int>.new(chaining)
  for at in 1..=contacts {
    tracker.add(Contact { from: at % 10, to: (at + 1) % 10, at })
    tracker.advance_to(at - 1)
  }

  table = tracker.table_at(contacts)
  table.latest_departure(0, 1) == contacts and table.latest_departure(1, 0) == contacts - 9
}

fn run_here(load: Load, size: Int) {
  is_right = match load {
    :stream => stream(size, :any_hops)
    :one_hop_stream => stream(size, :one_hop)
  }

  if not is_right { fail WrongAnswer {} }
  :ok(user_micros, system_micros, bytes) = Process.resource_usage() else fail NotMeasured {}
  Console.print("{bytes} {(user_micros + system_micros) / 1000}")
}

fn measure(load: Load, size: Int) -> Usage {
  :ok(script) = Process.program_path() else fail NotMeasured {}
  printed = exec.output(exec.any_program(script, [load.name, "{size}"]))
  [bytes, ms] = printed.words().filter_map(word => word.to_int()) else fail NotMeasured {}
  Console.print("{load} of {size.with_commas()}: {bytes / megabyte} MB, {ms} ms")
  Usage { bytes, cpu: Duration.from_ms(ms) }
}

fn expect_memory_under(limit: Int, load: Load, size: Int) -> ignorable Usage {
  usage = measure(load, size)
  if usage.bytes >= limit { fail TooLarge { load, size, bytes: usage.bytes, limit } }
  usage
}

// Keeping a single byte for each contact would be over the limit.
fn expect_steady_stream(load: Load) {
  expect_memory_under(measure(load, 100_000).bytes + 4 * megabyte, load, 10_000_000)
}

fn main() {
  if Env.args() is [name, size] {
    run_here(Load.from_name(name) else fail NotMeasured {}, size.to_int() else fail NotMeasured {})
    return
  }

  expect_steady_stream(:stream)
  expect_steady_stream(:one_hop_stream)
}

// What the scripts that run large loads have in common: the limits, how they measure a load, and
// how they fail. It's in a folder of its own because it isn't a script.

import unix { Process }

pub const megabyte = 1_000_000

// These are NOTES.md's limits on a recall. It has the longer time if it has a hub, which is a
// member that hears from all the others.
pub const recall_size = 200_000
pub const recall_memory = 200 * megabyte
pub const recall_time = 3s
pub const recall_time_with_hub = 8s

pub data WrongAnswer { load: Text }
pub data NotMeasured {}
pub data TooLarge { load: Text, bytes: Int, limit: Int }
pub data TooSlow { load: Text, ms: Int, limit_ms: Int }

// A process's peak memory, and its time on the processor, which other work doesn't add to.
pub data Cost { bytes: Int, cpu: Duration }

pub fn cost_so_far() -> Cost {
  :ok(user_micros, system_micros, bytes) = Process.resource_usage() else fail NotMeasured {}
  Cost { bytes, cpu: 1us * (user_micros + system_micros) }
}

pub fn expect_memory_under(limit: Int, load: Str, bytes: Int) {
  if bytes >= limit { fail TooLarge { load, bytes, limit } }
}

pub fn expect_time_under(limit: Duration, load: Str, time: Duration) {
  if time >= limit { fail TooSlow { load, ms: time.ms(), limit_ms: limit.ms() } }
}

// The farm that makes the nth delivery, when they deliver in a scattered order. Farms that deliver
// in the order that they were named are the easy case, since each goes at the end of a row. These
// land all over it, and a load can still work out which came when.
//
// The stride is a prime, so each farm comes just once, unless `farms` is a multiple of it.
pub fn scattered_farm(n: Int, farms: Int) -> Int {
  stride = 7919
  stride * n % farms
}

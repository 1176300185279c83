// Draws recalls of 200,000 members in which few pairs are joined, and checks that each meets the
// limits in NOTES.md under both chaining rules. In each, every farm sends one delivery through the
// same stages.

import heard { Chaining, Contact, Table, Tracker }
import random
import ./shared/measure { NotMeasured, WrongAnswer, scattered_farm }

// The stage's stations take the deliveries in turn. One that's washed is washed after each. The
// contacts that bring them may be mutual, and may stay in transit while others are sent.
data Stage { stations: Int, is_washed: Bool, is_mutual: Bool = false, transit: Int = 0 }

// If the farms are scattered, they're all named first, and then deliver in another order.
data Recall { stages: List<Stage>, is_scattered: Bool }

const farms = measure.recall_size
const draws = 8

// Each delivery has this long to itself.
const period = 10

// Nobody hears from all the farms, and only the last stage may go unwashed.
fn draw_shared_stations(edit rng: random.Rng) -> Recall {
  count = 1 + rng.below(4)
  stages = List.filled_by(count, n => Stage {
    stations: 2 + rng.below(if rng.below(4) == 0 { 1000 } else { 6 }),
    is_washed: n < count - 1 or rng.below(2) == 0,
  })

  Recall { stages, is_scattered: rng.below(2) == 0 }
}

// Depots keep all that they hear, and pass it on after each delivery, perhaps through a tanker. Any
// of the plants can come to hear from all the farms.
fn draw_relays(edit rng: random.Rng) -> Recall {
  depots = [1, 1, 2, 5, 20, 500][rng.below(6)]
  var stages: List<Stage> = [Stage { stations: depots, is_washed: false }]
  if rng.below(3) == 0 {
    stages.push(Stage { stations: 1, is_washed: rng.below(2) == 0 })
  }

  stages.push(Stage {
    stations: 1 + rng.below(2),
    is_washed: rng.below(3) == 0,
    is_mutual: depots <= 2 and rng.below(2) == 0,
    transit: period * [0, 1, 100][rng.below(3)],
  })

  Recall { stages, is_scattered: rng.below(2) == 0 }
}

fn Recall.farm(self, delivery: Int) -> Int {
  if @is_scattered { scattered_farm(delivery, farms) } else { delivery }
}

// The station that takes a delivery at a stage. Stations have negative numbers.
fn Recall.station(self, delivery: Int, stage: Int) -> Int {
  -1 - stage - @stages.size * (delivery % @stages[stage].stations)
}

fn Recall.replay(self, chaining: Chaining) -> Table<Int> {
  var tracker = Tracker<Int>.new(chaining)
  if @is_scattered {
    for farm in 0..farms { tracker.add_member(farm) }
  }

  for delivery in 0..farms {
    var from = @farm(delivery)
    for position, stage in @stages {
      (to, at) = (@station(delivery, position), period * delivery + position)
      tracker.add(Contact { from, to, at, transit: stage.transit, is_mutual: stage.is_mutual })
      if stage.is_washed { tracker.clean(to, at: at + stage.transit + 2) }
      from = to
    }

    tracker.advance_to(period * (delivery + 1) - 1)
  }

  // A mutual contact may bring deliveries back after a station's wash, so each gets a last one.
  end = period * farms + @stages.sum(stage => stage.transit)
  for position, stage in @stages {
    if stage.is_washed {
      for n in 0..stage.stations { tracker.clean(@station(n, position), at: end) }
    }
  }

  tracker.table_at(end)
}

// Each delivery has reached its stations, and those that aren't washed still hold it.
fn Recall.check(self, table: Table<Int>) {
  for delivery in 0..farms {
    for position, stage in @stages {
      (farm, station) = (@farm(delivery), @station(delivery, position))
      if table.latest_departure(farm, station) != period * delivery
          or (table.latest_held(farm, station) is none) != stage.is_washed {
        fail WrongAnswer { load: "{self}" }
      }
    }
  }
}

fn expect_fits(recall: Recall, time_limit: Duration) {
  Console.print("{recall}")
  for chaining in Chaining.all {
    start = measure.cost_so_far()
    recall.check(recall.replay(chaining))
    end = measure.cost_so_far()
    time = end.cpu - start.cpu
    Console.print("  {chaining}: {time.ms()} ms, and at most {end.bytes / measure.megabyte} MB")
    measure.expect_memory_under(measure.recall_memory, "{recall}", end.bytes)
    measure.expect_time_under(time_limit, "{recall}", time)
  }
}

// To draw other recalls, pass a seed.
fn main() {
  var rng =
    random.new(if Env.args() is [seed] { seed.to_int() else fail NotMeasured {} } else { 1 })
  for _ in 0..draws {
    expect_fits(draw_shared_stations(edit rng), measure.recall_time)
  }

  for _ in 0..draws {
    expect_fits(draw_relays(edit rng), measure.recall_time_with_hub)
  }
}

// Runs the large loads that README.md lists, and checks their answers, their memory and their time.
// A process's peak memory never goes down, so this script runs each load in a new copy of itself.

import exec
import heard { Chaining, Contact, Tracker }
import unix { Process }
import ./shared/measure {
  Cost, NotMeasured, WrongAnswer, cost_so_far, expect_memory_under, expect_time_under, megabyte,
  recall_memory, recall_size, recall_time, recall_time_with_hub, scattered_farm,
}

type Load =
  | lot_then_shops
  | shops_then_lot
  | lots_on_pallets
  | group_then_idle
  | idle_then_group
  | farms_to_depot
  | relaying_depot
  | trucking_depot
  | repeating_depot
  | washed_plant
  | shuttling_tanker
  | repeated_group
  | four_tanks
  | nine_stations
  | washed_tanks
  | tanks_washed_late
  | washed_depot
  | stream
  | cleaned_stream
  | stream_cleaned_late

// Member 0 is a lot that's sent to every shop.
fn lot_to_shops(shops: Int, chaining: Chaining, is_lot_first: Bool) -> Bool {
  var tracker = Tracker<Int>.new(chaining)
  if is_lot_first { tracker.add_member(0) }
  for shop in 1..=shops { tracker.add_member(shop) }
  for shop in 1..=shops {
    tracker.add(Contact { from: 0, to: shop, at: 1, transit: 2 })
  }

  on_the_road = tracker.table_at(2).affected_by(0, since: 1)
  table = tracker.table_at(3)
  on_the_road == [0]
    and table.affected_by(0, since: 1).size == shops + 1
    and table.known_to_all().into_list() == [(0, 1)]
}

// Each lot goes from one of twenty tanks to a pallet of its own.
fn lots_on_pallets(lots: Int, chaining: Chaining) -> Bool {
  var tracker = Tracker<Text>.new(chaining)
  for lot in 1..=lots {
    tracker.add(Contact { from: "tank {lot % 20}", to: "lot {lot}", at: lot })
    tracker.add(Contact { from: "lot {lot}", to: "pallet {lot}", at: lot + 1 })
    tracker.advance_to(lot)
  }

  table = tracker.table_at(lots + 1)
  table.affected_by("tank 0", since: 1).size == 1 + 2 * (lots / 20)
    and table.latest_departure("tank 0", "pallet {lots}") == lots
    and table.latest_departure("tank 1", "pallet {lots}") is none
    and table.known_to_all().is_empty()
}

// A small group all hear from each other, among 200 times as many members who have no contacts.
// They do so at one instant, which takes :any_hops.
fn group_among_idle(idle: Int, is_group_first: Bool) -> Bool {
  var tracker = Tracker<Int>.new(:any_hops)
  group = List.filled_by(idle / 200, n => idle + 1 + n)
  if is_group_first {
    for member in group { tracker.add_member(member) }
  }

  for member in 1..=idle { tracker.add_member(member) }
  for from in group[..group.size - 1] {
    tracker.add(Contact { from, to: from + 1, at: 1, is_mutual: true })
  }

  table = tracker.table_at(1)
  table.known_to(group).into_list() == group.map(member => (member, 1))
    and table.known_to_all().is_empty()
}

// A depot hears from every farm, in a scattered order, and then tells a shop.
fn farms_to_depot(farms: Int, chaining: Chaining) -> Bool {
  var tracker = Tracker<Int>.new(chaining)
  (depot, shop, end) = (-1, -2, farms + 1)
  for farm in 0..farms { tracker.add_member(farm) }
  for n in 0..farms {
    tracker.add(Contact { from: scattered_farm(n, farms), to: depot, at: n + 1 })
  }

  tracker.add(Contact { from: depot, to: shop, at: end })

  known = tracker.table_at(end).known_to([shop])
  known.size == farms + 2
    and known.count((farm, time) => farm == scattered_farm(time - 1, farms) and time < end) == farms
    and known.get(depot) == end
    and known.get(shop) == end
}

// A depot hears from every farm, in a scattered order, and tells a plant after each.
fn relaying_depot(farms: Int, chaining: Chaining, transit: Int) -> Bool {
  var tracker = Tracker<Int>.new(chaining)
  (depot, plant) = (-1, -2)
  for farm in 0..farms { tracker.add_member(farm) }
  for n in 0..farms {
    tracker.add(Contact { from: scattered_farm(n, farms), to: depot, at: 2 * n })
    tracker.add(Contact { from: depot, to: plant, at: 2 * n + 1, transit })
    tracker.advance_to(2 * n + 1)
  }

  table = tracker.table_at(2 * farms + 2)
  second_farm = scattered_farm(1, farms)
  table.affected_by(second_farm, since: 0) == [plant, depot, second_farm]
    and table.latest_departure(second_farm, plant) == 2
    and table.latest_departure(depot, plant) == 2 * farms - 1
    and table.known_to([plant]).size == farms + 2
}

// A depot hears from every farm at once, and then has nothing new to tell the plant.
fn repeating_depot(farms: Int, chaining: Chaining) -> Bool {
  var tracker = Tracker<Int>.new(chaining)
  (depot, plant) = (-1, -2)
  for farm in 0..farms { tracker.add_member(farm) }
  for farm in 0..farms { tracker.add(Contact { from: farm, to: depot, at: 0 }) }
  for n in 0..farms {
    tracker.add(Contact { from: depot, to: plant, at: 2 * n + 1 })
    tracker.advance_to(2 * n + 1)
  }

  table = tracker.table_at(2 * farms + 2)
  table.latest_departure(farms / 2, plant) == 0
    and table.latest_departure(depot, plant) == 2 * farms - 1
    and table.known_to([plant]).size == farms + 2
}

// Three depots take the farms in turn, and each passes on all that it has heard to a plant. That's
// washed after every round, so each round brings it all back.
fn washed_plant(farms: Int, chaining: Chaining) -> Bool {
  var tracker = Tracker<Int>.new(chaining)
  plant = -4
  for farm in 0..farms { tracker.add_member(farm) }
  for n in 0..farms {
    depot = -1 - n % 3
    tracker.add(Contact { from: scattered_farm(n, farms), to: depot, at: 3 * n })
    tracker.add(Contact { from: depot, to: plant, at: 3 * n + 1 })
    if n % 3 == farms % 3 { tracker.clean(plant, at: 3 * n) }
    tracker.advance_to(3 * n + 2)
  }

  is_all_held = tracker.table_at(3 * farms).known_to([plant]).size == farms + 4
  tracker.clean(plant, at: 3 * farms)
  table = tracker.table_at(3 * farms)
  is_all_held
    and table.known_to([plant]).size == 1
    and table.latest_departure(scattered_farm(1, farms), plant) == 3
}

// A tanker fetches each delivery from a depot, meets a plant that has all the earlier ones, and is
// washed.
fn shuttling_tanker(farms: Int, chaining: Chaining) -> Bool {
  var tracker = Tracker<Int>.new(chaining)
  (depot, tanker, plant) = (-1, -2, -3)
  for n in 0..farms {
    tracker.add(Contact { from: n, to: depot, at: 4 * n })
    tracker.add(Contact { from: depot, to: tanker, at: 4 * n + 1 })
    tracker.add(Contact { from: tanker, to: plant, at: 4 * n + 2, is_mutual: true })
    tracker.clean(tanker, at: 4 * n + 3)
    tracker.advance_to(4 * n + 3)
  }

  table = tracker.table_at(4 * farms)
  table.known_to([plant]).size == farms + 3
    and table.affected_by(20, since: 0) == [plant, tanker, depot, 20]
    and table.holders_of(20, since: 0) == [plant, depot, 20]
}

// A depot hears from every farm, and is asked about once for each, as the log's receivers would be.
fn repeated_group(farms: Int, chaining: Chaining) -> Bool {
  var tracker = Tracker<Int>.new(chaining)
  (depot, stranger, end) = (0, -1, 10 * farms)
  for farm in 1..=farms { tracker.add(Contact { from: farm, to: depot, at: farm }) }

  table = tracker.table_at(end)
  group = List.filled(farms, depot)
  known = table.known_to(group)
  is_stranger_refused = {
    _ = table.known_to(group + [stranger])
    false
  } catch _ {
    true
  }

  known.size == farms + 1
    and known.all((member, time) => time == if member == depot { end } else { member })
    and is_stranger_refused
}

// Each delivery goes into one of four tanks, whose numbers are negative.
fn four_tanks(deliveries: Int, chaining: Chaining) -> Bool {
  var tracker = Tracker<Int>.new(chaining)
  for n in 0..deliveries {
    tracker.add(Contact { from: n, to: -1 - n % 4, at: n })
    tracker.advance_to(n)
  }

  table = tracker.table_at(deliveries)
  table.affected_by(20, since: 0) == [-1, 20] and table.known_to([-1]).size == deliveries / 4 + 1
}

// Each delivery goes through nine stations to four lots of its own, and they're then all washed.
fn nine_stations(deliveries: Int, chaining: Chaining) -> Bool {
  var tracker = Tracker<Text>.new(chaining)
  stations = List.filled_by(9, s => "station {s + 1}")
  for n in 0..deliveries {
    tracker.add(Contact { from: "delivery {n}", to: stations[0], at: 100 * n })
    for s in 1..9 {
      tracker.add(Contact { from: stations[s - 1], to: stations[s], at: 100 * n + s })
    }

    for lot in 0..4 {
      tracker.add(Contact { from: stations[8], to: "lot {n}.{lot}", at: 100 * n + 9 })
    }

    for station in stations { tracker.clean(station, at: 100 * n + 50) }
    tracker.advance_to(100 * n + 99)
  }

  table = tracker.table_at(100 * deliveries)
  holders: List<Text> = ["delivery 20", "lot 20.0", "lot 20.1", "lot 20.2", "lot 20.3"]
  table.members().size == 5 * deliveries + 9
    and table.affected_by("delivery 20", since: 0) == holders + stations
    and table.holders_of("delivery 20", since: 0) == holders
}

// Each delivery goes through one of twenty tanks to its own lot, and the tank is then washed. A
// late wash is reported once the clock has passed it.
fn washed_tanks(deliveries: Int, chaining: Chaining, is_late: Bool) -> Bool {
  var tracker = Tracker<Text>.new(chaining)
  for n in 1..=deliveries {
    tank = "tank {n % 20}"
    tracker.add(Contact { from: "delivery {n}", to: tank, at: 4 * n })
    tracker.add(Contact { from: tank, to: "lot {n}", at: 4 * n + 1 })
    if is_late { tracker.advance_to(4 * n + 3) }
    tracker.clean(tank, at: 4 * n + 2)
    tracker.advance_to(4 * n + 2)
  }

  table = tracker.table_at(4 * deliveries + 3)
  table.affected_by("delivery 20", since: 0) == ["delivery 20", "lot 20", "tank 0"]
    and table.holders_of("delivery 20", since: 0) == ["delivery 20", "lot 20"]
    and table.affected_by("tank 0", since: 0).size == 1 + deliveries / 20
    and table.known_to_all().is_empty()
}

// A depot hears from every farm, in a scattered order, and sends a truck and is washed after each.
// All of the trucks are on the road at once, but none carries more than its own farm's milk.
// Each leaves at the instant that its milk comes, which takes :any_hops.
fn washed_depot(farms: Int) -> Bool {
  var tracker = Tracker<Int>.new(:any_hops)
  (depot, shop, end) = (-1, -2, 4 * farms)
  for farm in 0..farms { tracker.add_member(farm) }
  for n in 0..farms {
    tracker.add(Contact { from: scattered_farm(n, farms), to: depot, at: 2 * n })
    tracker.add(Contact { from: depot, to: shop, at: 2 * n, transit: 2 * farms })
    tracker.clean(depot, at: 2 * n + 1)
  }

  table = tracker.table_at(end)
  table.known_to([shop]).size == farms + 2
    and table.known_to([depot]).into_list() == [(depot, end)]
    and table.latest_departure(scattered_farm(1, farms), depot) == 2
}

// Ten members pass news around a ring. Only under :one_hop do these contacts go through the queue
// of those in transit.
fn stream(contacts: Int, chaining: Chaining) -> Bool {
  var tracker = Tracker<Int>.new(chaining)
  for at in 1..=contacts {
    tracker.add(Contact { from: at % 10, to: (at + 1) % 10, at })
    tracker.advance_to(at - 1)
  }

  table = tracker.table_at(contacts)
  table.latest_departure(0, 1) == contacts and table.latest_departure(1, 0) == contacts - 9
}

// The same ring, but each member is cleaned once it has passed the news on.
fn cleaned_stream(rounds: Int, chaining: Chaining, is_late: Bool) -> Bool {
  var tracker = Tracker<Int>.new(chaining)
  for n in 1..=rounds {
    tracker.add(Contact { from: n % 10, to: (n + 1) % 10, at: 2 * n })
    if is_late { tracker.advance_to(2 * n + 1) }
    tracker.clean(n % 10, at: 2 * n + 1)
    tracker.advance_to(2 * n)
  }

  table = tracker.table_at(2 * rounds + 1)
  table.latest_departure(1, 0) == 2 * rounds - 18
    and table.latest_held(1, 0) is none
    and table.latest_held(2, 1) == 2 * rounds - 16
}

fn run_here(load: Load, size: Int, chaining: Chaining) {
  is_right = match load {
    :lot_then_shops => lot_to_shops(size, chaining, is_lot_first: true)
    :shops_then_lot => lot_to_shops(size, chaining, is_lot_first: false)
    :lots_on_pallets => lots_on_pallets(size / 2, chaining)
    :group_then_idle => group_among_idle(size, is_group_first: true)
    :idle_then_group => group_among_idle(size, is_group_first: false)
    :farms_to_depot => farms_to_depot(size, chaining)
    :relaying_depot => relaying_depot(size, chaining, transit: 0)
    :trucking_depot => relaying_depot(size, chaining, transit: 3)
    :repeating_depot => repeating_depot(size, chaining)
    :washed_plant => washed_plant(size, chaining)
    :shuttling_tanker => shuttling_tanker(size, chaining)
    :repeated_group => repeated_group(size, chaining)
    :four_tanks => four_tanks(size, chaining)
    :nine_stations => nine_stations(size / 5, chaining)
    :washed_tanks => washed_tanks(size / 2, chaining, is_late: false)
    :tanks_washed_late => washed_tanks(size / 2, chaining, is_late: true)
    :washed_depot => washed_depot(size)
    :stream => stream(size, chaining)
    :cleaned_stream => cleaned_stream(size, chaining, is_late: false)
    :stream_cleaned_late => cleaned_stream(size, chaining, is_late: true)
  }

  if not is_right { fail WrongAnswer { load: load.name } }
  cost = cost_so_far()
  Console.print("{cost.bytes} {cost.cpu.micros()}")
}

// Runs the load under each chaining rule, and returns the most that either took.
fn cost_of(load: Load, size: Int) -> Cost {
  (a, b) = (cost_under(:any_hops, load, size), cost_under(:one_hop, load, size))
  Cost { bytes: max(a.bytes, b.bytes), cpu: max(a.cpu, b.cpu) }
}

fn cost_under(chaining: Chaining, load: Load, size: Int) -> Cost {
  :ok(script) = Process.program_path() else fail NotMeasured {}
  printed = exec.output(exec.any_program(script, [load.name, "{size}", chaining.name]))
  [bytes, micros] = printed.words().filter_map(word => word.to_int()) else fail NotMeasured {}
  Console.print(
    "{load} of {size.with_commas()}, {chaining}: {bytes / megabyte} MB, {micros / 1000} ms"
  )
  Cost { bytes, cpu: 1us * micros }
}

fn expect_load_fits(memory_limit: Int, load: Load, size: Int) -> ignorable Cost {
  cost = cost_of(load, size)
  expect_memory_under(memory_limit, "{load} of {size}", cost.bytes)
  cost
}

// The small size comes first, since memory that grew with the square of the members would fill the
// machine at the large one.
fn expect_recall_fits(load: Load, time_limit: Duration = recall_time) -> ignorable Cost {
  expect_load_fits(recall_memory / 20, load, recall_size / 20)
  cost = expect_load_fits(recall_memory, load, recall_size)
  expect_time_under(time_limit, load.name, cost.cpu)
  cost
}

// A fast machine can meet a limit even with time that grows with the square of the members. So this
// also lets each member take only five times as long as it does in a recall of a twentieth the
// size.
fn expect_recall_scales(load: Load) {
  expect_recall_fits(load, min(recall_time, cost_of(load, recall_size / 20).cpu * 20 * 5))
}

// The loads differ only in the order that they name their members, and the first is the cheaper.
fn expect_either_order_fits(first: Load, second: Load) {
  limit = 2 * expect_recall_fits(first).bytes
  expect_memory_under(limit, second.name, expect_recall_fits(second).bytes)
}

// Keeping a single byte for each contact or cleaning would be over the limit.
fn expect_steady_stream(load: Load, size: Int) {
  expect_load_fits(cost_of(load, 100_000).bytes + 4 * megabyte, load, size)
}

fn main() {
  if Env.args() is [name, size, rule] {
    run_here(
      Load.from_name(name) else fail NotMeasured {},
      size.to_int() else fail NotMeasured {},
      Chaining.from_name(rule) else fail NotMeasured {},
    )
    return
  }

  expect_either_order_fits(:lot_then_shops, :shops_then_lot)
  expect_recall_fits(:lots_on_pallets)
  expect_either_order_fits(:group_then_idle, :idle_then_group)
  expect_recall_fits(:farms_to_depot, recall_time_with_hub)
  expect_recall_fits(:relaying_depot, recall_time_with_hub)
  expect_recall_fits(:trucking_depot, recall_time_with_hub)
  expect_recall_fits(:repeating_depot, recall_time_with_hub)
  expect_recall_fits(:washed_plant, recall_time_with_hub)
  expect_recall_fits(:shuttling_tanker, recall_time_with_hub)
  expect_recall_fits(:repeated_group, recall_time_with_hub)
  expect_recall_scales(:four_tanks)
  expect_recall_scales(:nine_stations)
  expect_recall_fits(:washed_tanks)
  expect_recall_fits(:tanks_washed_late)
  expect_recall_fits(:washed_depot, recall_time_with_hub)
  expect_steady_stream(:stream, 10_000_000)
  expect_steady_stream(:cleaned_stream, 5_000_000)
  expect_steady_stream(:stream_cleaned_late, 5_000_000)
}

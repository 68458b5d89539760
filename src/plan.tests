import json
import keys
import server/row_ids { Id }
import server/scenarios { Reply, wait }
import ./access { Departures, Trucks }
import ./airport { Airport }
import ./fluid/tank { Tank }
import ./holds { FlightAtDispatch, FlightNow, Outstanding }
import ./mornings
import ./order_model { Order }
import ./plan_model { Morning, Shown, Vehicle }
import ./planning/outlook { Outlook }
import ./scenes {
  add_departure, add_full_truck, add_truck, add_truck_at_45_percent, admin, band,
  load_at_45_percent, minutes_of, move_departure, period, planned_top_up, set_canceled,
  set_forecast, set_service, set_table, spray, today, with_frost, with_storm,
}

with scenarios
with Keys, keys.KeyChecks = scenes.fake_keys()

fn current_plan() -> Reply { admin().get("/plan") }

fn first_problem() -> Text { current_plan().text_at("departures.0.problem") }

test "an assignment ends when a reading, the forecast or the table puts the truck out of range" {
  with_storm(() => {
    // With a bay, the truck would be remixed for a late spray.
    _ = admin().patch("/airport", `{"refill_bays":0}`)
    truck = add_full_truck("A", concentrate: 450, water: 550)
    _ = add_departure("XY1", "09:25")
    expect current_plan().int_at("departures.0.sprays.0.truck_id") == truck

    _ = match each(0..4) {
      0 => admin().post("/trucks/{truck}/readings", `{"percent":39.9}`)
      1 => admin().post("/trucks/{truck}/readings", `{"percent":50.1}`)
      2 => set_forecast([period("09:00", "09:25", -5), period("09:25", "12:00", -15)])
      else => set_table([band(-10, 5, 46, 50)])
    }

    expect first_problem() == "no_fluid_in_time"
    expect current_plan().int_at("departures.0.sprays.size") == 0
  })
}

test "every waiting departure is covered, or has a reason" {
  with_storm(() => {
    truck = add_full_truck("A", concentrate: 450, water: 550)
    _ = set_table([band(-10, 5, 40, 50)])
    for time in ["10:00", "12:00", "23:00"] { _ = add_departure("XY1", time) }
    set_canceled(add_departure("XY2", "09:30"), true)

    shown = current_plan()
    expect shown.int_at("covered") == 1 and shown.int_at("uncovered") == 2
    expect shown.text_at("departures.1.problem") == "no_range"
    expect shown.text_at("departures.2.problem") == "no_forecast"
    expect admin().get("/plan?until={today("10:00")}").int_at("departures.size") == 1

    set_service(truck, false)
    expect first_problem() == "no_truck_free"
  })
}

test "an overdue flight goes by the weather that it will really leave in" {
  with_storm(() => {
    mild = add_full_truck("A", concentrate: 450, water: 550)
    strong = add_full_truck("B", concentrate: 600, water: 400)
    flight = add_departure("XY1", "08:00")
    expect current_plan().int_at("departures.0.sprays.0.truck_id") == mild
    expect current_plan().json_at("departures.0.sprays.0.is_late") == "true"

    wait(175m)
    _ = move_departure(flight, "11:00")
    expect first_problem() == "ranges_conflict"
    wait(5m)
    expect current_plan().int_at("departures.0.sprays.0.truck_id") == strong
  })
}

test "a late flight's mixture needn't suit the minutes before it's due" {
  with_storm(() => {
    _ = add_full_truck("A", concentrate: 450, water: 550)
    strong = add_full_truck("B", concentrate: 600, water: 400)
    _ = add_departure("XY1", "12:00")
    wait(175m)
    expect current_plan().int_at("departures.0.sprays.0.truck_id") == strong
    expect current_plan().json_at("departures.0.sprays.0.is_late") == "true"
  })
}

test "a flight that can't be sprayed in time is sprayed late, unless another needs the truck" {
  with_frost(() => {
    _ = (add_truck("A", 4000), add_departure("XY1", "09:25"))
    (alone, first) = (current_plan(), "departures.0.sprays.0")
    expect minutes_of(alone, "visits.0") == (0, 20) and minutes_of(alone, first) == (20, 30)
    expect ["liters", "percent", "needs_top_up", "is_late"].map(
      name => alone.json_at("{first}.{name}")
    ) == ["150.000", "45.00", "true", "true"]

    _ = add_departure("XY2", "09:35")
    both = current_plan()
    expect minutes_of(both, "visits.0") == (0, 20)
    expect minutes_of(both, "departures.1.sprays.0") == (20, 30)
    expect first_problem() == "no_fluid_in_time"
  })
}

test "a second chance needs a mixture that suits the weather until its window closes" {
  with_frost(() => {
    _ = set_forecast([period("09:00", "09:28", -5), period("09:28", "12:00", -15)])
    _ = (add_truck("A", 4000), add_departure("XY1", "09:25"))
    expect first_problem() == "no_fluid_in_time"

    _ = set_table([band(-10, 0, 40, 50), band(-25, -10, 48, 65)])
    expect current_plan().json_at("departures.0.min_percent") == "48.0"
    expect current_plan().json_at("departures.0.sprays.0.percent") == "49.00"
  })
}

test "a late flight's window has time for a top-up, however long that takes" {
  with_frost(() => {
    _ = admin().patch("/airport", `{"refill_minutes":25}`)
    _ = (add_truck("A", 4000), add_departure("XY1", "08:55"))
    shown = current_plan()
    expect minutes_of(shown, "visits.0") == (0, 25)
    expect minutes_of(shown, "departures.0.sprays.0") == (25, 35)
  })
}

test "a flight that's more than three hours overdue takes no fluid, but can still be sprayed" {
  with_frost(() => {
    _ = admin().patch("/airport", `{"refill_bays":0}`)
    truck = add_truck("A", 4000)
    _ = admin().post("/trucks/{truck}/loads", `{"concentrate_liters":67.5,"water_liters":82.5}`)
    (forgotten, _) = (add_departure("XY1", "05:55"), add_departure("XY2", "09:35"))
    expect first_problem() == "needs_new_time"
    expect current_plan().int_at("departures.1.sprays.size") == 1

    _ = move_departure(forgotten, "06:05")
    expect current_plan().int_at("departures.0.sprays.size") == 1
    expect current_plan().text_at("departures.1.problem") == "no_fluid_in_time"

    _ = set_forecast([])
    expect move_departure(forgotten, "05:55").text_at("status") == "waiting"
    expect first_problem() == "needs_new_time"
    expect spray(truck, forgotten, 150).status() == 201
    expect current_plan().int_at("departures.size") == 1
  })
}

test "a flight that two trucks share stays in the plan until it's finished" {
  with_storm(() => {
    a = add_full_truck("A", concentrate: 450, water: 550)
    b = add_full_truck("B", concentrate: 450, water: 550)
    flight = add_departure("XY1", "09:25", "wide_body")
    expect current_plan().json_at("departures.0.sprays.0.is_partial") == "true"
    expect current_plan().json_at("departures.0.sprays.1.is_partial") == "false"

    _ = spray(a, flight, 1000, is_partial: true)
    expect current_plan().json_at("departures.0.sprays.0.liters") == "50.000"
    _ = spray(b, flight, 50, is_partial: true)
    expect current_plan().json_at("departures.0.liters") == "1050.000"
    _ = spray(b, flight, 10)
    expect current_plan().int_at("departures.size") == 0
  })
}

test "a flight is shared among four sprays, but not five" {
  with_frost(() => {
    _ = admin().patch("/airport", `{"refill_bays":0}`)
    fleet = ["A", "B", "C", "D", "E"].map(name => add_truck_at_45_percent(name, liters: 30))
    _ = add_departure("XY1", "09:40")
    expect first_problem() == "no_fluid_in_time"
    expect current_plan().int_at("departures.0.sprays.size") == 0

    load_at_45_percent(fleet[0], liters: 30)
    sprays = json.decode<Shown>(current_plan().body).departures[0].sprays
    expect sprays.map(each => each.liters) == [60, 30, 30, 30]
  })
}

test "a truck is filled once for two flights that one mixture suits, and drains nothing" {
  with_storm(() => {
    _ = set_table([band(-10, 5, 40, 50), band(-25, -10, 50, 60)])
    _ = add_truck("A", 4000)
    _ = (add_departure("XY1", "11:58"), add_departure("XY2", "12:02"))

    shown = current_plan()
    expect shown.int_at("covered") == 2 and shown.int_at("visits.size") == 1
    expect shown.json_at("visits.0.top_up.drain_liters") == "0.000"
    expect shown.json_at("visits.0.top_up.tank_after.percent") == "50.00"
  })
}

fn follow_visit(shown: Reply, visit: Int) {
  path = "/trucks/{shown.int_at("visits.{visit}.truck_id")}"
  amounts = planned_top_up(shown, visit).map(liters => json.decode<Liters>(liters))
  [drain, concentrate, water] = amounts else panic("there are three")

  if drain > 0 {
    expect admin().post("{path}/drains", json.object().put("liters", drain).finish()).status()
      == 201
  }

  body = json.object().put("concentrate_liters", concentrate).put("water_liters", water).finish()
  expect admin().post("{path}/loads", body).json_at("tank_after")
    == shown.json_at("visits.{visit}.top_up.tank_after")
}

test "crews who follow the plan spray the whole rush in range" {
  with_storm(() => {
    _ = (add_truck("empty", 1400), add_full_truck("weak", concentrate: 333, water: 1067))
    for n in 0..6 { _ = add_departure("XY{n}", "12:30") }

    shown = current_plan()
    expect shown.int_at("covered") == 6 and shown.int_at("visits.size") == 2
    expect shown.text_at("visits.0.ends_at") == shown.text_at("visits.1.starts_at")
    expect shown.json_at("departures.0.sprays.0.needs_top_up") == "true"
    for visit in 0..2 { follow_visit(shown, visit) }
    expect current_plan().int_at("covered") == 6 and current_plan().int_at("visits.size") == 0

    for n in 0..6 {
      truck = shown.int_at("departures.{n}.sprays.0.truck_id")
      expect spray(truck, shown.int_at("departures.{n}.id"), 450).json_at("is_out_of_range")
        == "false"
    }

    expect current_plan().int_at("departures.size") == 0
  })
}

// ## Drawn mornings

fn truck_from(vehicle: Vehicle) -> Truck {
  concentrate = vehicle.fluid.concentrate()
  var tank = Tank(Liters.units(vehicle.capacity))
  if vehicle.fluid.volume > 0 {
    tank =
      tank.after_load(Liters.units(concentrate), Liters.units(vehicle.fluid.volume - concentrate))
  }

  Truck {
    id: Id<Trucks>(vehicle.id),
    name: "T{vehicle.id}",
    is_in_service: vehicle.is_in_service,
    tank,
    checked_in_at: vehicle.check_in?.since,
    target_percent: vehicle.check_in?.target,
  }
}

fn consumption_from(morning: Morning) -> Consumption {
  rates = morning.estimates.map(((size, weather), amount) => {
    json.object()
      .put("size", size)
      .put("weather", weather)
      .put("liters_per_flight", Liters.units(amount))
      .put("flights_learned_from", 0)
      .finish()
  })

  json.decode<Consumption>(`{"items":[` + rates.join(",") + "]}")
}

fn outstanding_from(order: Order, morning: Morning) -> Outstanding {
  flight = morning.flights.first_where(each => each.id == order.flight) else panic("it's waiting")
  Outstanding {
    id: order.id,
    departure_id: Id<Departures>(order.flight),
    truck_id: Id<Trucks>(order.truck),
    liters: Liters.units(order.amount),
    starts_at: order.starts_at,
    ends_at: order.starts_at + 1m * morning.spray_minutes,
    made_for: FlightAtDispatch {
      round: 1,
      size: flight.size,
      departs_at: flight.departs_at,
      weather: order.weather,
    },
    flight: FlightNow {
      status: :waiting,
      round: 1,
      size: flight.size,
      departs_at: flight.departs_at,
    },
    is_flagged_since: order.has_flight_changed,
    relies_on_void_spray: false,
    previous_done_at: order.done_before,
  }
}

fn facts_from(morning: Morning) -> Facts {
  Facts {
    now: morning.now,
    airport: Airport {
      refill_bays: morning.bays,
      refill_minutes: morning.refill_minutes,
      spray_minutes: morning.spray_minutes,
      window_minutes: morning.window_minutes,
    },
    outlook: Outlook { bands: morning.bands, periods: morning.periods },
    trucks: morning.vehicles.map(truck_from),
    orders: morning.orders
      .map(order => outstanding_from(order, morning))
      .sorted_by(order => order.starts_at),
  }
}

fn judged_plan(morning: Morning) -> Shown {
  situation = Situation {
    facts: facts_from(morning),
    until: morning.now + 24h,
    consumption: consumption_from(morning),
    departures: morning.flights.map(flight => Departure {
      id: Id<Departures>(flight.id),
      flight: "XY{flight.id}",
      size: flight.size,
      departs_at: flight.departs_at,
      status: :waiting,
      round: 1,
      sprayed_liters: Liters.units(flight.sprayed),
      had_out_of_range_spray: false,
    }),
  }

  held = Map.of_pairs(situation.facts.review().held.map((id, reason) => (id, copy reason.name)))
  expect held == order_model.standings(morning).held
  morning.judge(json.encode(situation.plan()))
}

test "the reply for any morning keeps the rules" (seed: u64) {
  _ = judged_plan(mornings.draw(seed))
}

test "the reply keeps the rules when the weather turns during a rush" (seed: u64) {
  // A morning is cheap, and few of them need one mixture for both sides of the turn.
  for n in 0..20 { _ = judged_plan(mornings.draw_front(seed +% u64(n))) }
}

test "the drawn mornings reach every kind of answer" {
  var seen = Map<Text, Int>()
  for seed in 0..200 {
    morning = mornings.draw(u64(seed))
    shown = judged_plan(morning)
    if shown.visits.any(visit => visit.starts_at < morning.now) { seen.increment("checked in") }
    if shown.visits.any(visit => visit.top_up.drain_liters > 0) { seen.increment("drained") }
    if morning.second_chances_in(shown).size > 0 { seen.increment("second chance") }
    for flight in shown.departures {
      seen.increment(flight.problem else "in {flight.sprays.size} sprays")
      if flight.sprays.any(each => each.is_late) { seen.increment("late") }
      if flight.sprays.any(each => each.needs_top_up) { seen.increment("topped up") }
    }
  }

  expect seen.size == 15 and seen.all((_, count) => count >= 5)
}

test "the reply keeps the rules when trucks have orders" (seed: u64) {
  for n in 0..20 { _ = judged_plan(mornings.draw_with_orders(seed +% u64(n))) }
}

test "the drawn orders are held for every reason, and have other sprays among them" {
  var seen = Map<Text, Int>()
  for seed in 0..300 {
    morning = mornings.draw_with_orders(u64(seed))
    shown = judged_plan(morning)
    for _, reason in order_model.standings(morning).held { seen.increment(reason) }
    for flight in shown.departures {
      if flight.is_ordered() { seen.increment("ordered, shared: {flight.sprays.size > 1}") }
      for each in flight.sprays {
        if flight.is_ordered() or not shown.is_among_orders(each) { continue }
        has_visit = shown.visits.any(visit => visit.truck_id == each.truck_id)
        seen.increment("fitted in, before a visit: {has_visit}")
      }
    }
  }

  expect seen.size == 9 and seen.all((_, count) => count >= 20)
}

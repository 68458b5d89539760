import keys
import tasks
import server/scenarios { Reply, wait }
import ./fluid/mixture { Liters }
import ./plan_model
import ./scenes {
  add_crew, add_departure, add_part_full_truck, add_truck_at_45_percent, admin, dispatch_for,
  dispatched, load_at_45_percent, minutes_of, move_departure, period, set_canceled, set_forecast,
  set_frost_all_day, set_service, set_weather_all_day, spray, status_of, void, with_frost,
}

with scenarios
with Keys, keys.KeyChecks = scenes.fake_keys()

// Each order's status, or its reason if it's held.
fn standings(query: Str = "") -> List<Text> {
  listed = json.decode<List<OrderView>>(admin().get("/orders{query}").json_at("items"))
  expect listed.all(order => (order.status is :held) == (order.reason is not none))
  listed.map(order => copy (order.reason?.name else order.status.name))
}

fn change_flight(flight: Int, changes: Str) {
  expect admin().patch("/departures/{flight}", changes).status() == 200
}

// The truck and the liters of each spray that the plan gives its first flight, with no orders.
fn planned_afresh() -> List<(Int, Liters)> {
  flight = json.decode<plan_model.Shown>(admin().get("/plan").body).departures[0]
  expect not flight.is_ordered() and flight.liters == flight.sprays.sum(each => each.liters)
  flight.sprays.map(each => (each.truck_id, each.liters))
}

// Truck A has 1,000 liters, and an order at minute 10 for a flight at 40.
fn with_one_order(scene: fn(Int, Int)) {
  with_frost(() => {
    (truck, flight) = (add_truck_at_45_percent("A", liters: 1000), add_departure("XY1", "09:40"))
    expect dispatched() == [(truck, 10, 150)]
    scene(truck, flight)
  })
}

test "an order is held for as long as it can't be carried out" {
  with_one_order((truck, flight) => {
    reading = admin().post("/trucks/{truck}/readings", `{"percent":39}`)
    expect standings() == ["out_of_range"]
    void(reading)
    expect standings() == ["open"]

    for periods in [[period("09:00", "17:00", -15, "frost")], List<Text>()] {
      _ = set_forecast(periods)
      expect standings() == ["out_of_range"]
      set_frost_all_day(-5)
      expect standings() == ["open"]
    }

    _ = admin().put("/trucks/{truck}/visit", `{"target_percent":45}`)
    expect standings() == ["truck_away"]
    _ = admin().delete("/trucks/{truck}/visit")
    expect standings() == ["open"]

    _ = move_departure(flight, "09:45")
    expect standings() == ["flight_changed"]
    for time in ["09:40", "09:35"] {
      _ = move_departure(flight, time)
      expect standings() == ["open"]
    }

    _ = admin().post("/departures/{flight}/respray", "")
    expect standings() == ["flight_changed"]
  })
}

test "a flight has changed while it's canceled, has another size, or has a newly flagged spray" {
  with_one_order((truck, flight) => {
    for changes in [`{"is_canceled":true}`, `{"size":"regional"}`] {
      change_flight(flight, changes)
      expect standings() == ["flight_changed"]
      change_flight(flight, `{"is_canceled":false,"size":"narrow_body"}`)
      expect standings() == ["open"]
    }

    weak = add_part_full_truck("B", concentrate: 100, water: 900)
    void(spray(weak, flight, 10))
    expect standings() == ["open"]
    _ = spray(weak, flight, 10)
    expect standings() == ["flight_changed"]
    expect dispatched() == [(truck, 10, 150)] and standings() == ["withdrawn", "open"]
  })
}

test "withdrawn orders stay withdrawn, and their flight is planned afresh" {
  with_one_order((truck, flight) => {
    expect add_crew("ann").delete("/departures/{flight}/orders").status() == 403
    expect admin().delete("/departures/99/orders").status() == 404
    expect admin().delete("/departures/{flight}/orders").status() == 204
    expect standings() == ["withdrawn"] and not admin().get("/plan").contains("order_id")
    expect dispatched() == [(truck, 10, 150)] and standings() == ["withdrawn", "open"]
  })
}

test "orders are listed by start, in pages, for a truck or a status" {
  with_one_order((a, _) => {
    b = add_truck_at_45_percent("B", liters: 2000)
    (_, early) = (add_departure("XY2", "09:45"), add_departure("XY3", "09:30"))
    expect dispatched() == [(b, 0, 150), (b, 15, 150)]
    _ = admin().delete("/departures/{early}/orders")
    set_service(b, false)

    expect standings() == ["withdrawn", "open", "truck_away"]
    expect standings("?status=held") == ["truck_away"] and standings("?status=done").is_empty()
    expect standings("?truck_id={a}&status=open") == ["open"]
    expect standings("?truck_id=&status=withdrawn") == ["withdrawn"]

    first = add_crew("ann").get("/orders?limit=2")
    expect first.text_at("items.0.flight") == "XY3"
      and first.int_at("items.0.departure_id") == early
    expect standings("?after={first.text_at("next")}") == ["truck_away"]
  })
}

test "an order is held once delays would carry it into weather that its mixture doesn't suit" {
  with_frost(() => {
    _ = set_forecast([
      period("09:00", "09:31", -5, "frost"),
      period("09:31", "17:00", -15, "frost"),
    ])
    truck = add_truck_at_45_percent("A", liters: 1000)
    _ = (add_departure("XY1", "09:25"), add_departure("XY2", "09:30"))
    expect dispatched() == [(truck, 0, 150), (truck, 10, 150)]

    wait(15m)
    expect standings() == ["open", "open"]
    wait(7m)
    expect standings() == ["open", "out_of_range"]
    shown = admin().get("/plan")
    expect minutes_of(shown, "departures.0.sprays.0") == (0, 23)
    expect shown.text_at("departures.1.problem") == "ranges_conflict"
  })
}

// ## Recording

test "a spray that takes too much holds its truck's next order, until it's voided" {
  with_frost(() => {
    _ = admin().patch("/airport", `{"refill_bays":0}`)
    a = add_truck_at_45_percent("A", liters: 310)
    (first, _) = (add_departure("XY1", "09:40"), add_departure("XY2", "10:00"))
    expect dispatched() == [(a, 10, 150), (a, 30, 150)]
    b = add_truck_at_45_percent("B", liters: 1000)

    entry = spray(a, first, 165)
    expect status_of(first) == "sprayed" and standings() == ["done", "not_enough_fluid"]
    shown = admin().get("/plan")
    expect shown.int_at("departures.0.sprays.0.truck_id") == b
    expect shown.json_at("departures.0.sprays.0.liters") == "155.000"

    void(entry)
    expect standings() == ["open", "open"]
    _ = spray(a, first, 165)
    expect dispatched() == [(b, 30, 155)] and standings() == ["done", "withdrawn", "open"]
  })
}

// Trucks A and B have orders for 100 and 50 liters of one flight.
fn with_shared_flight(scene: fn(Int, Int, Int)) {
  with_frost(() => {
    _ = admin().patch("/airport", `{"refill_bays":0}`)
    (a, b) = (add_truck_at_45_percent("A", liters: 100), add_truck_at_45_percent("B", liters: 80))
    flight = add_departure("XY1", "09:40")
    expect dispatched() == [(a, 10, 100), (b, 10, 50)]
    scene(a, b, flight)
  })
}

test "only the last share finishes a flight" {
  with_shared_flight((a, b, flight) => {
    first = spray(b, flight, 50)
    expect first.json_at("is_partial") == "true" and status_of(flight) == "waiting"
    shown = admin().get("/plan")
    expect shown.int_at("departures.0.sprays.size") == 1
    expect shown.int_at("departures.0.sprays.0.truck_id") == a
    expect shown.json_at("departures.0.liters") == "100.000"

    _ = spray(a, flight, 100)
    expect status_of(flight) == "sprayed" and standings() == ["done", "done"]
    expect admin().get("/departures/{flight}").json_at("sprayed_liters") == "150.000"

    // The flight isn't waiting, so the order doesn't come back.
    void(first)
    expect standings() == ["done", "done"]
  })
}

test "one of two held shares isn't enough to finish the flight" {
  with_shared_flight((a, b, flight) => {
    set_service(a, false)
    expect standings() == ["truck_away", "other_share"]
    expect admin().get("/plan").text_at("departures.0.problem") == "no_fluid_in_time"

    expect spray(b, flight, 50).json_at("is_partial") == "true"
    expect standings() == ["truck_away", "done"] and status_of(flight) == "waiting"
    _ = admin().delete("/departures/{flight}/orders")
    set_service(a, true)
    expect standings() == ["withdrawn", "done"]
  })
}

test "of two shares that are recorded at once, just one finishes the flight" {
  with_shared_flight((a, b, flight) => {
    flags = simulate(only: [], () => {
      tasks.map([a, b], truck => spray(truck, flight, 50).json_at("is_partial"))
    })

    expect flags.sorted() == ["false", "true"]
    expect status_of(flight) == "sprayed" and standings() == ["done", "done"]
  })
}

test "a truck with no order can't finish a flight that another has one for" {
  with_one_order((_, flight) => {
    other = add_truck_at_45_percent("B", liters: 500)
    expect spray(other, flight, 150).json_at("is_partial") == "true"
    expect status_of(flight) == "waiting" and standings() == ["open"]
  })
}

test "a spray and a dispatch that arrive together never leave a sprayed flight with an order" {
  with_frost(() => {
    (_, b) = (add_truck_at_45_percent("A", liters: 500), add_truck_at_45_percent("B", liters: 1000))
    flight = add_departure("XY1", "09:40")
    simulate(only: [], () => {
      tasks.each_index(2, i => _ = if i == 0 { dispatch_for(60) } else { spray(b, flight, 150) })
    })

    expect standings() == if status_of(flight) == "sprayed" { [] } else { ["open"] }
  })
}

test "a flagged spray doesn't do an order" {
  with_one_order((truck, flight) => {
    set_frost_all_day(-15)
    _ = spray(truck, flight, 150)
    expect standings() == ["flight_changed"]
  })
}

test "a void doesn't bring an order back once its flight has been dispatched again" {
  with_one_order((truck, flight) => {
    entry = spray(truck, flight, 100, is_partial: true)
    expect dispatched() == [(truck, 10, 50)]
    if each(false, true) { _ = admin().delete("/departures/{flight}/orders") }
    void(entry)
    expect standings()[0] == "done"
  })
}

test "a void doesn't bring back a share once the flight's other orders have been deleted" {
  with_shared_flight((a, b, flight) => {
    entry = spray(b, flight, 50)
    expect admin().delete("/departures/{flight}/orders").status() == 204
    void(entry)
    expect standings() == ["withdrawn", "done"]

    shown = admin().get("/plan")
    expect shown.json_at("departures.0.liters") == "150.000" and not shown.contains("order_id")
    expect shown.int_at("departures.0.sprays.size") == 2
    for i, (truck, liters) in [(a, "100.000"), (b, "50.000")] {
      expect shown.int_at("departures.0.sprays.{i}.truck_id") == truck
      expect shown.json_at("departures.0.sprays.{i}.liters") == liters
    }
  })
}

test "a void doesn't bring back a share once a dispatch has withdrawn the other" {
  with_shared_flight((a, b, flight) => {
    entry = spray(b, flight, 50)
    set_service(a, false)
    expect dispatched().is_empty()
    void(entry)
    expect standings() == ["withdrawn", "done"]

    shown = admin().get("/plan")
    expect shown.text_at("departures.0.problem") == "no_fluid_in_time"
    expect shown.json_at("departures.0.liters") == "150.000"
  })
}

test "a void brings back a share if only an earlier dispatch's orders were withdrawn" {
  with_shared_flight((a, b, flight) => {
    _ = admin().delete("/departures/{flight}/orders")
    expect dispatched() == [(a, 10, 100), (b, 10, 50)]
    void(spray(b, flight, 50))
    expect standings() == ["withdrawn", "withdrawn", "open", "open"]
  })
}

test "a void brings back an order if only another flight's was withdrawn" {
  with_frost(() => {
    truck = add_truck_at_45_percent("A", liters: 1000)
    (first, second) = (add_departure("XY1", "09:40"), add_departure("XY2", "10:00"))
    expect dispatched() == [(truck, 10, 150), (truck, 30, 150)]
    _ = admin().delete("/departures/{second}/orders")
    void(spray(truck, first, 150))
    expect standings() == ["open", "withdrawn"]
  })
}

test "a void and a withdrawal that arrive together never leave one share by itself" {
  with_shared_flight((_, b, flight) => {
    entry = spray(b, flight, 50)
    simulate(only: [], () => {
      tasks.each_index(2, i => {
        if i == 0 { void(entry) } else { _ = admin().delete("/departures/{flight}/orders") }
      })
    })

    expect standings() is ["withdrawn", "withdrawn" | "done"]
    expect admin().get("/plan").json_at("departures.0.liters") == "150.000"
  })
}

test "a dispatch for one minute orders the spray that follows an overrun" {
  with_one_order((truck, _) => {
    wait(25m)
    _ = add_departure("XY2", "09:50")
    expect dispatched(1) == [(truck, 26, 150)]
  })
}

test "an order that overruns, or is done late, delays its truck's next" {
  with_frost(() => {
    truck = add_truck_at_45_percent("A", liters: 1000)
    (flight, _) = (add_departure("XY1", "09:25"), add_departure("XY2", "09:30"))
    expect dispatched() == [(truck, 0, 150), (truck, 10, 150)]
    (first, second) = ("departures.0.sprays.0", "departures.1.sprays.0")

    wait(5m)
    early = admin().get("/plan")
    expect minutes_of(early, first) == (0, 10) and minutes_of(early, second) == (10, 20)

    wait(17m)
    late = admin().get("/plan")
    expect minutes_of(late, first) == (0, 23) and minutes_of(late, second) == (23, 33)
    expect late.json_at("{first}.is_late") == "false" and late.json_at("{second}.is_late") == "true"

    _ = spray(truck, flight, 150)
    wait(3m)
    expect minutes_of(admin().get("/plan"), first) == (22, 32)
  })
}

// ## Sprays that an order relied on

test "an order for the rest of a flight is held once the spray before it is void" {
  with_shared_flight((a, b, flight) => {
    entry = spray(a, flight, 100)
    set_service(b, false)
    c = add_truck_at_45_percent("C", liters: 1000)
    expect dispatched() == [(c, 10, 50)]

    void(entry)
    expect standings() == ["done", "withdrawn", "flight_changed"]
    expect planned_afresh() == [(c, 150)] and dispatched() == [(c, 10, 150)]
    expect standings() == ["done", "withdrawn", "withdrawn", "open"]
  })
}

test "a share is held if another stays done with a void spray" {
  with_shared_flight((a, b, flight) => {
    for entry in [spray(b, flight, 50), spray(a, flight, 100)] { void(entry) }
    expect standings() == ["flight_changed", "done"]
    expect planned_afresh() == [(a, 100), (b, 50)]
  })
}

test "a share that's voided while its flight is canceled stays done, and holds the other" {
  with_shared_flight((a, b, flight) => {
    entry = spray(a, flight, 100)
    set_canceled(flight, true)
    void(entry)
    set_canceled(flight, false)
    expect standings() == ["done", "flight_changed"]
    expect planned_afresh() == [(a, 100), (b, 50)]
  })
}

test "a share that used less than was ordered holds nothing, and nor does one that comes back" {
  with_shared_flight((a, _, flight) => {
    entry = spray(a, flight, 90)
    expect standings() == ["done", "open"]
    void(entry)
    expect standings() == ["open", "open"]
  })
}

test "an order doesn't rely on a spray that didn't count at its dispatch" {
  with_frost(() => {
    (a, flight) = (add_truck_at_45_percent("A", liters: 1000), add_departure("XY1", "09:40"))
    entry = spray(a, flight, 100, is_partial: true)
    weak = add_part_full_truck("B", concentrate: 100, water: 900)
    match each(0..3) {
      0 => void(entry)
      1 => _ = spray(weak, flight, 10)
      else => _ = admin().post("/departures/{flight}/respray", "")
    }

    expect dispatched() == [(a, 10, 150)]
    void(entry)
    void(spray(add_truck_at_45_percent("C", liters: 100), flight, 100))
    expect standings() == ["open"]
  })
}

test "a void and a dispatch that arrive together never leave a flight short" {
  with_frost(() => {
    (a, flight) = (add_truck_at_45_percent("A", liters: 1000), add_departure("XY1", "09:40"))
    entry = spray(a, flight, 100, is_partial: true)
    simulate(only: [], () => {
      tasks.each_index(2, i => if i == 0 { void(entry) } else { _ = dispatched() })
    })

    expect admin().get("/plan").json_at("departures.0.liters") == "150.000"
  })
}

// ## The weather that an order was made for

test "an order for frost is held in heavy snow, and one for heavy snow stands in frost" {
  with_frost(() => {
    (a, _) = (add_truck_at_45_percent("A", liters: 4000), add_departure("XY1", "09:40"))
    expect dispatched() == [(a, 10, 150)]
    set_weather_all_day("heavy_snow")
    expect standings() == ["flight_changed"] and planned_afresh() == [(a, 1200)]

    set_weather_all_day("frost")
    expect standings() == ["open"]
      and admin().get("/plan").json_at("departures.0.liters") == "150.000"

    set_weather_all_day("heavy_snow")
    expect dispatched() == [(a, 10, 1200)]
    set_weather_all_day("frost")
    expect standings() == ["withdrawn", "open"]
    expect admin().get("/plan").json_at("departures.0.liters") == "1200.000"
  })
}

test "an order is held if its flight is moved into worse weather, or is overdue in it" {
  with_one_order((_, flight) => {
    _ = set_forecast([
      period("09:00", "09:38", -5, "light_snow"),
      period("09:38", "09:45", -5, "frost"),
      period("09:45", "17:00", -5, "light_snow"),
    ])
    expect standings() == ["open"]
    if each(true, false) { _ = move_departure(flight, "09:35") } else { wait(45m) }
    expect standings() == ["flight_changed"]
  })
}

// ## Standing in for a held order

test "a stand-in finishes a flight while its order is held, but not once that's open again" {
  with_one_order((a, flight) => {
    b = add_truck_at_45_percent("B", liters: 1000)
    set_service(a, false)
    entry = spray(b, flight, 140)
    expect entry.json_at("is_partial") == "false" and status_of(flight) == "sprayed"
    expect admin().get("/capacity").json_at("by_size.1.liters_per_flight") == "147.000"

    set_service(a, true)
    expect standings() == ["flight_changed"]
    void(entry)
    expect standings() == ["open"]
    expect spray(b, flight, 150).json_at("is_partial") == "true" and status_of(flight) == "waiting"
  })
}

test "a truck with a held share finishes the flight by spraying all of the held shares" {
  with_shared_flight((a, b, flight) => {
    set_service(a, false)
    load_at_45_percent(b, liters: 100)
    short = spray(b, flight, 149)
    expect short.json_at("is_partial") == "true"
    void(short)

    expect spray(b, flight, 150).json_at("is_partial") == "false" and status_of(flight) == "sprayed"
    expect standings() == ["flight_changed", "done"]
    expect dispatched().is_empty() and standings() == ["withdrawn", "done"]
  })
}

test "a stand-in with no share of its own finishes a shared flight with any liters" {
  with_shared_flight((a, _, flight) => {
    set_service(a, false)
    entry = spray(add_truck_at_45_percent("C", liters: 1000), flight, 120)
    expect entry.json_at("is_partial") == "false" and status_of(flight) == "sprayed"
    expect admin().get("/capacity").json_at("by_size.1.liters_per_flight") == "140.000"
    expect standings() == ["flight_changed", "flight_changed"]
    expect dispatched().is_empty() and standings() == ["withdrawn", "withdrawn"]
  })
}

test "a truck whose held order is the flight's only one finishes it with any liters" {
  with_one_order((a, flight) => {
    set_service(a, false)
    expect spray(a, flight, 140).json_at("is_partial") == "false"
  })
}

test "a stand-in that races the ordered truck's return never finishes the flight of an open order" {
  with_one_order((a, flight) => {
    b = add_truck_at_45_percent("B", liters: 1000)
    set_service(a, false)
    simulate(only: [], () => {
      tasks.each_index(2, i => if i == 0 {
        set_service(a, true)
      } else {
        _ = spray(b, flight, 150)
      })
    })

    expect standings() == if status_of(flight) == "sprayed" { ["flight_changed"] } else { ["open"] }
  })
}

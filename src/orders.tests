import keys
import server/scenarios { Reply, wait }
import ./scenes {
  add_crew, add_departure, add_truck_at_45, admin, dispatched, minutes_of, move_departure, period,
  set_forecast, set_frost_all_day, spray, with_frost,
}

with scenarios
with Keys, keys.KeyChecks = scenes.fake_keys()

// Each order's status, or its reason if it's held.
fn standings(query: Str = "") -> List<Text> {
  listed = json.decode<List<OrderView>>(admin().get("/orders{query}").json_at("items"))
  expect listed.all(order => (order.status is :held) == (order.reason is not none))
  listed.map(order => copy (order.reason?.name else order.status.name))
}

fn void(entry: Reply) {
  expect admin().post("/entries/{entry.int_at("id")}/void", "").status() == 200
}

fn change_flight(flight: Int, changes: Str) {
  expect admin().patch("/departures/{flight}", changes).status() == 200
}

// Truck A has 1,000 liters, and an order at minute 10 for a flight at 40.
fn with_one_order(scene: fn(Int, Int)) {
  with_frost(() => {
    (truck, flight) = (add_truck_at_45("A", 1000), add_departure("XY1", "09:40"))
    expect dispatched() == [(truck, 10, 150)]
    scene(truck, flight)
  })
}

test "an order is held for as long as it can't be carried out" {
  with_one_order((truck, flight) => {
    reading = admin().post("/trucks/{truck}/readings", `{"percent":39}`)
    expect standings() == ["out_of_range"]
    void(reading)
    expect standings() == ["open"]

    for periods in [[period("09:00", "17:00", -15, "frost")], List<Text>()] {
      _ = set_forecast(periods)
      expect standings() == ["out_of_range"]
      set_frost_all_day(-5)
      expect standings() == ["open"]
    }

    _ = admin().put("/trucks/{truck}/visit", `{"target_percent":45}`)
    expect standings() == ["truck_away"]
    _ = admin().delete("/trucks/{truck}/visit")
    expect standings() == ["open"]

    _ = move_departure(flight, "09:45")
    expect standings() == ["flight_changed"]
    for time in ["09:40", "09:35"] {
      _ = move_departure(flight, time)
      expect standings() == ["open"]
    }

    _ = admin().post("/departures/{flight}/respray", "")
    expect standings() == ["flight_changed"]
  })
}

test "a flight has changed while it's canceled, has another size, or has a newly flagged spray" {
  with_one_order((truck, flight) => {
    for changes in [`{"is_canceled":true}`, `{"size":"regional"}`] {
      change_flight(flight, changes)
      expect standings() == ["flight_changed"]
      change_flight(flight, `{"is_canceled":false,"size":"narrow_body"}`)
      expect standings() == ["open"]
    }

    weak = scenes.add_truck_with("B", 100, 900)
    void(spray(weak, flight, 10))
    expect standings() == ["open"]
    _ = spray(weak, flight, 10)
    expect standings() == ["flight_changed"]
    expect dispatched() == [(truck, 10, 150)] and standings() == ["withdrawn", "open"]
  })
}

test "withdrawn orders stay withdrawn, and their flight is planned afresh" {
  with_one_order((truck, flight) => {
    expect add_crew("ann").delete("/departures/{flight}/orders").status() == 403
    expect admin().delete("/departures/99/orders").status() == 404
    expect admin().delete("/departures/{flight}/orders").status() == 204
    expect standings() == ["withdrawn"] and not admin().get("/plan").contains("order_id")
    expect dispatched() == [(truck, 10, 150)] and standings() == ["withdrawn", "open"]
  })
}

test "orders are listed by start, in pages, for a truck or a status" {
  with_one_order((a, _) => {
    b = add_truck_at_45("B", 2000)
    (_, early) = (add_departure("XY2", "09:45"), add_departure("XY3", "09:30"))
    expect dispatched() == [(b, 0, 150), (b, 15, 150)]
    _ = admin().delete("/departures/{early}/orders")
    _ = admin().patch("/trucks/{b}", `{"is_in_service":false}`)

    expect standings() == ["withdrawn", "open", "truck_away"]
    expect standings("?status=held") == ["truck_away"] and standings("?status=done").is_empty()
    expect standings("?truck_id={a}&status=open") == ["open"]
    expect standings("?truck_id=&status=withdrawn") == ["withdrawn"]

    first = add_crew("ann").get("/orders?limit=2")
    expect first.text_at("items.0.flight") == "XY3"
      and first.int_at("items.0.departure_id") == early
    expect standings("?after={first.text_at("next")}") == ["truck_away"]
  })
}

test "an order is held once delays would carry it into weather that its mixture doesn't suit" {
  with_frost(() => {
    _ = set_forecast([
      period("09:00", "09:31", -5, "frost"),
      period("09:31", "17:00", -15, "frost"),
    ])
    truck = add_truck_at_45("A", 1000)
    _ = (add_departure("XY1", "09:25"), add_departure("XY2", "09:30"))
    expect dispatched() == [(truck, 0, 150), (truck, 10, 150)]

    wait(15m)
    expect standings() == ["open", "open"]
    wait(7m)
    expect standings() == ["open", "out_of_range"]
    shown = admin().get("/plan")
    expect minutes_of(shown, "departures.0.sprays.0") == (0, 23)
    expect shown.text_at("departures.1.problem") == "ranges_conflict"
  })
}

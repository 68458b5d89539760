import keys
import tasks
import server/scenarios
import ./scenes {
  add_crew, add_departure, add_full_truck, add_truck, add_truck_at_45_percent, admin, dispatch_for,
  dispatched, load_at_45_percent, minutes_of, today, with_frost,
}

with scenarios
with Keys, keys.KeyChecks = scenes.fake_keys()

test "dispatched sprays keep their trucks" {
  with_frost(() => {
    a = add_truck_at_45_percent("A", liters: 1000)
    b = add_truck_at_45_percent("B", liters: 2000)
    for time in ["09:40", "09:45", "10:00", "11:30"] { _ = add_departure("XY1", time) }
    expect add_crew("ann").post("/dispatch", `{"minutes":60}`).status() == 403
    expect dispatch_for(0).status() == 400 and dispatch_for(61).status() == 400
    expect dispatched() == [(a, 10, 150), (b, 15, 150), (a, 30, 150)]
    expect dispatched().is_empty()

    _ = admin().post("/trucks/{b}/drains", `{"liters":1500}`)
    shown = admin().get("/plan")
    for i, truck in [a, b, a] {
      expect shown.int_at("departures.{i}.sprays.0.truck_id") == truck
      expect shown.int_at("departures.{i}.sprays.0.order_id") == i + 1
    }

    expect not shown.json_at("departures.3.sprays.0").contains("order_id")
    expect admin().get("/orders?truck_id={a}").int_at("items.size") == 2
  })
}

test "only sprays that are near and need no top-up are ordered, and no other takes their fluid" {
  with_frost(() => {
    (a, _) = (add_truck("A", 4000), add_departure("XY1", "10:00"))
    expect dispatched().is_empty()
    load_at_45_percent(a, liters: 200)
    expect dispatched(20).is_empty() and dispatched() == [(a, 30, 150)]
    ordered = admin().get("/plan").json_at("departures.0")

    _ = add_departure("XY2", "09:35")
    expect admin().get("/plan").int_at("departures.0.sprays.size") == 0
    expect admin().get("/plan?until={today("09:45")}").text_at("departures.0.problem")
      == "no_fluid_in_time"

    load_at_45_percent(a, liters: 100)
    shown = admin().get("/plan")
    expect minutes_of(shown, "departures.0.sprays.0") == (5, 15)
    expect not shown.json_at("departures.0").contains("order_id")
    expect shown.json_at("departures.1") == ordered
  })
}

test "a shared flight isn't ordered while one of its shares needs a top-up" {
  with_frost(() => {
    _ = (add_full_truck("A", concentrate: 45, water: 55), add_truck("B", 60))
    _ = add_departure("XY1", "09:35")
    shown = admin().get("/plan")
    expect [0, 1].map(i => shown.json_at("departures.0.sprays.{i}.needs_top_up"))
      == ["false", "true"]
    expect dispatched().is_empty()
  })
}

test "dispatches that arrive together order each flight once" {
  with_frost(() => {
    _ = (add_truck_at_45_percent("A", liters: 1000), add_truck_at_45_percent("B", liters: 2000))
    for time in ["09:40", "09:45", "10:00"] { _ = add_departure("XY1", time) }
    expect tasks.map_index(4, _ => dispatched().size).sorted() == [0, 0, 0, 3]
  })
}

import keys
import tasks
import server/scenarios { Reply, wait }
import ./scenes {
  add_departure, add_part_full_truck, add_truck, admin, load, minutes_of, planned_top_up,
  set_service, with_frost, with_storm,
}

with scenarios
with Keys, keys.KeyChecks = scenes.fake_keys()

fn arrive(truck: Int) -> Reply {
  admin().put("/trucks/{truck}/visit", `{"target_percent":45}`)
}

test "only one truck gets the last bay, and a load or a check-out frees it" {
  with_storm(() => {
    fleet = ["A", "B", "C"].map(name => add_truck(name, 1000))
    statuses = tasks.map_index(3, i => arrive(fleet[i]).status())
    expect statuses.sorted() == [204, 409, 409]

    first = statuses.find(204) else panic("one got in")
    (inside, second, third) = (fleet[first], fleet[(first + 1) % 3], fleet[(first + 2) % 3])
    expect arrive(inside).status() == 204
    _ = load(admin(), inside, 450, 550)
    expect arrive(second).status() == 204 and arrive(third).text_at("code") == "station_full"
    expect admin().delete("/trucks/{second}/visit").status() == 204
    expect arrive(third).status() == 204
  })
}

test "a visit that's under way keeps its time, and isn't over until the load is recorded" {
  with_storm(() => {
    truck = add_truck("A", 1000)
    _ = add_departure("XY1", "09:35")
    _ = arrive(truck)
    arrived_at = admin().get("/trucks/{truck}").text_at("visit.since")

    wait(15m)
    expect admin().get("/plan").text_at("visits.0.starts_at") == arrived_at
    expect admin().get("/plan").int_at("covered") == 1

    wait(7m)
    overdue = admin().get("/plan")
    expect overdue.text_at("departures.0.sprays.0.starts_at").starts_with("2027-03-01T09:23")
    expect overdue.json_at("departures.0.sprays.0.needs_top_up") == "true"
  })
}

test "a truck that breaks down in a bay holds it until it leaves or is mended" {
  with_frost(() => {
    (broken, next) = (add_truck("A", 4000), add_truck("B", 4000))
    _ = add_departure("XY1", "11:00")
    _ = arrive(broken)
    set_service(broken, false)
    expect admin().get("/plan").int_at("visits.size") == 0
    expect admin().get("/plan").text_at("departures.0.problem") == "no_fluid_in_time"

    remedy = each("second bay", "check-out", "repair")
    match remedy {
      "second bay" => _ = admin().patch("/airport", `{"refill_bays":2}`)
      "check-out" => _ = admin().delete("/trucks/{broken}/visit")
      else => set_service(broken, true)
    }

    (shown, truck) = (admin().get("/plan"), if remedy == "repair" { broken } else { next })
    expect shown.int_at("departures.0.sprays.0.truck_id") == truck
    expect shown.int_at("visits.size") == 1 and shown.int_at("visits.0.truck_id") == truck
    expect minutes_of(shown, "visits.0") == (0, 20)
    expect planned_top_up(shown) == ["0.000", "1800.000", "2200.000"]
    expect arrive(truck).status() == 204
  })
}

test "a truck that's at the station when it closes isn't assigned until it checks out" {
  with_storm(() => {
    truck = add_truck("A", 1000)
    _ = load(admin(), truck, 225, 275)
    _ = add_departure("XY1", "09:25")
    _ = arrive(truck)
    _ = admin().patch("/airport", `{"refill_bays":0}`)
    expect admin().get("/plan").text_at("departures.0.problem") == "no_truck_free"

    _ = admin().delete("/trucks/{truck}/visit")
    expect admin().get("/plan").int_at("covered") == 1
  })
}

fn load_part(truck: Int, fluid: Str, liters: Str) -> Reply {
  admin().post("/trucks/{truck}/loads", "\{\"{fluid}_liters\":{liters},\"is_partial\":true\}")
}

test "a partial load keeps the bay, and the plan shows what's left to load" {
  with_frost(() => {
    (first, second) = (add_truck("A", 4000), add_truck("B", 4000))
    _ = (add_departure("XY1", "10:00"), arrive(first))
    expect load_part(first, "concentrate", "1800").status() == 201
    expect admin().get("/books").json_at("concentrate_liters.loaded") == "1800.000"
    expect arrive(second).text_at("code") == "station_full"

    shown = admin().get("/plan")
    expect shown.int_at("visits.0.truck_id") == first
    expect planned_top_up(shown) == ["0.000", "0.000", "2200.000"]

    expect admin().post("/trucks/{first}/loads", `{"water_liters":2200}`).status() == 201
    expect arrive(second).status() == 204
  })
}

test "a crew that loads what the plan shows, in either order, isn't told to drain any of it" {
  with_frost(() => {
    // This leaves part of a milliliter of concentrate.
    truck = add_part_full_truck("A", concentrate: 1000, water: 1100)
    _ = (admin().post("/trucks/{truck}/drains", `{"liters":150}`), arrive(truck))
    var left = planned_top_up(admin().get("/plan"))

    parts = [(1, "concentrate"), (2, "water")]
    for (position, fluid) in each(parts, [parts[1], parts[0]]) {
      expect load_part(truck, fluid, left[position]).status() == 201
      left[position] = "0.000"
      expect planned_top_up(admin().get("/plan")) == left
    }
  })
}

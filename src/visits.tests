import keys
import tasks
import server/scenarios { Reply, wait }
import ./scenes { add_departure, add_truck, admin, load, with_storm }

with scenarios
with Keys, keys.KeyChecks = scenes.fake_keys()

fn arrive(truck: Int) -> Reply {
  admin().put("/trucks/{truck}/visit", `{"target_percent":45}`)
}

test "only one truck gets the last bay, and a load or a check-out frees it" {
  with_storm(() => {
    fleet = ["A", "B", "C"].map(name => add_truck(name, 1000))
    statuses = tasks.map_index(3, i => arrive(fleet[i]).status())
    expect statuses.sorted() == [204, 409, 409]

    first = statuses.find(204) else panic("one got in")
    (inside, second, third) = (fleet[first], fleet[(first + 1) % 3], fleet[(first + 2) % 3])
    expect arrive(inside).status() == 204
    _ = load(admin(), inside, 450, 550)
    expect arrive(second).status() == 204 and arrive(third).text_at("code") == "station_full"
    expect admin().delete("/trucks/{second}/visit").status() == 204
    expect arrive(third).status() == 204
  })
}

test "a visit that's under way keeps its time, and isn't over until the load is recorded" {
  with_storm(() => {
    truck = add_truck("A", 1000)
    _ = add_departure("XY1", "09:35")
    _ = arrive(truck)
    arrived_at = admin().get("/trucks/{truck}").text_at("visit.since")

    wait(15m)
    expect admin().get("/plan").text_at("visits.0.starts_at") == arrived_at
    expect admin().get("/plan").int_at("covered") == 1

    wait(7m)
    overdue = admin().get("/plan")
    expect overdue.text_at("departures.0.sprays.0.starts_at").starts_with("2027-03-01T09:23")
    expect overdue.json_at("departures.0.sprays.0.needs_top_up") == "true"
  })
}

test "a truck that breaks down in a bay holds up the next, and sprays nothing" {
  with_storm(() => {
    (broken, next) = (add_truck("A", 1000), add_truck("B", 1000))
    _ = arrive(broken)
    _ = admin().patch("/trucks/{broken}", `{"is_in_service":false}`)
    _ = add_departure("XY1", "11:00")

    shown = admin().get("/plan")
    expect shown.int_at("departures.0.sprays.0.truck_id") == next
    expect shown.text_at("visits.0.starts_at").starts_with("2027-03-01T09:20")
  })
}

test "a truck that's at the station when it closes isn't assigned until it checks out" {
  with_storm(() => {
    truck = add_truck("A", 1000)
    _ = load(admin(), truck, 225, 275)
    _ = add_departure("XY1", "09:25")
    _ = arrive(truck)
    _ = admin().patch("/airport", `{"refill_bays":0}`)
    expect admin().get("/plan").text_at("departures.0.problem") == "no_truck_free"

    _ = admin().delete("/trucks/{truck}/visit")
    expect admin().get("/plan").int_at("covered") == 1
  })
}

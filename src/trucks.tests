import keys
import tasks
import server/scenarios { Reply, kill, start }
import ./scenes {
  add_crew, add_departure, add_truck, add_truck_at_45_percent, admin, dispatched, load, minutes_of,
  planned_top_up, request_void, set_capacity, set_service, spray, top_up_amounts, void, with_frost,
  with_server,
}

with scenarios
with Keys, keys.KeyChecks = scenes.fake_keys()

test "a truck needs a name of its own, and a capacity in whole liters" {
  with_server(() => {
    expect admin().post("/trucks", `{"name":"A","capacity_liters":4000}`).status() == 201
    expect admin().post("/trucks", `{"name":"A","capacity_liters":5000}`).status() == 409
    expect admin().post("/trucks", `{"name":"B","capacity_liters":0}`).status() == 400
    expect admin().post("/trucks", `{"name":"B","capacity_liters":10.5}`).status() == 400
  })
}

test "a truck starts empty, and can be renamed or taken out of service" {
  with_server(() => {
    (id, _) = (add_truck("A", 4000), add_truck("B", 5000))
    expect admin().get("/trucks/{id}").json_at("tank")
      == `{"liters":0.000,"concentrate_liters":0.000,"percent":null}`

    set_service(id, false)
    expect admin().patch("/trucks/{id}", `{"name":"C"}`).status() == 200
    expect admin().patch("/trucks/{id}", `{"name":"B"}`).status() == 409
    expect admin().patch("/trucks/{id}", `{"capacity_liters":1}`).status() == 200
    expect admin().get("/trucks/99").status() == 404

    fleet = admin().get("/trucks")
    expect fleet.int_at("items.size") == 2 and fleet.text_at("items.0.name") == "C"
    expect fleet.json_at("items.0.is_in_service") == "false"
  })
}

// ## Changing a capacity

fn capacity_of(truck: Int) -> Text { admin().get("/trucks/{truck}").json_at("capacity_liters") }

fn liters_and_percent(reply: Reply, path: Str) -> List<Text> {
  ["liters", "percent"].map(name => reply.json_at("{path}.{name}"))
}

fn advised_top_up(truck: Int) -> List<Text> {
  top_up_amounts(admin().get("/trucks/{truck}/top-up"))
}

// What no change of capacity may alter, by rule 11 of NOTES.md.
fn records_of(truck: Int) -> List<Text> {
  var records = ["/trucks/{truck}/entries", "/orders", "/books"].map(path => admin().get(path).body)
  records.push(admin().get("/trucks/{truck}").json_at("tank"))
  records
}

test "a larger tank has a larger top-up, and the same fluid, log and books" {
  with_frost(() => {
    truck = add_truck_at_45_percent("A", liters: 1000)
    expect advised_top_up(truck) == ["0.000", "1350.000", "1650.000"]

    reply = set_capacity(truck, 6000)
    expect reply.status() == 200 and reply.json_at("capacity_liters") == "6000.000"
    expect liters_and_percent(reply, "tank") == ["1000.000", "45.00"]

    kill()
    start([])
    expect admin().get("/trucks/{truck}").body == reply.body
    expect advised_top_up(truck) == ["0.000", "2250.000", "2750.000"]
    expect admin().get("/trucks/{truck}/entries").int_at("items.size") == 1
    books = admin().get("/books")
    expect books.json_at("concentrate_liters.loaded") == "450.000"
    expect books.json_at("concentrate_liters.remaining") == "450.000"
  })
}

test "a larger tank takes a load that was too much" {
  with_frost(() => {
    truck = add_truck_at_45_percent("A", liters: 1000)
    expect load(admin(), truck, 1800, 2200).status() == 409
    _ = set_capacity(truck, 6000)
    entry = load(admin(), truck, 1800, 2200)
    expect entry.status() == 201
    expect liters_and_percent(entry, "tank_after") == ["5000.000", "45.00"]
  })
}

test "a smaller tank limits top-ups, loads and readings" {
  with_frost(() => {
    truck = add_truck_at_45_percent("A", liters: 1000)
    expect set_capacity(truck, 3000).status() == 200
    expect advised_top_up(truck) == ["0.000", "900.000", "1100.000"]
    expect load(admin(), truck, 0, 2001).status() == 409
    expect admin().post("/trucks/{truck}/readings", `{"percent":45,"liters":3001}`).status() == 409
    expect liters_and_percent(load(admin(), truck, 900, 1100), "tank_after")
      == ["3000.000", "45.00"]
  })
}

test "only a dispatcher changes a capacity, and a refused request changes nothing" {
  with_server(() => {
    (a, _) = (add_truck("A", 4000), add_truck("B", 4000))
    path = "/trucks/{a}"
    expect add_crew("ann").patch(path, `{"capacity_liters":5000}`).status() == 403
    for value in ["0", "2500.5", "-1", "100001", "null"] {
      expect admin().patch(path, `{"capacity_liters":` + value + "}").status() == 400
    }

    expect set_capacity(99, 5000).status() == 404
    expect admin().patch(path, `{"capacity_liters":5000,"name":"B"}`).status() == 409
    expect capacity_of(a) == "4000.000"

    expect admin().patch(path, `{"capacity_liters":5000,"name":"C"}`).status() == 200
    expect capacity_of(a) == "5000.000" and admin().get(path).text_at("name") == "C"
    expect admin().patch(path, `{"name":"D"}`).status() == 200 and capacity_of(a) == "5000.000"
  })
}

test "a change takes just the capacities that a new truck may have" {
  with_server(() => {
    truck = add_truck("A", 4000)
    for i, value in ["1", "100000", "5000.0", "5e3", `"5000"`, "5000.0001", "0.999", "1e30", "[]"] {
      field = `"capacity_liters":` + value
      registered = admin().post("/trucks", "\{\"name\":\"T{i}\",{field}}").status()
      changed = admin().patch("/trucks/{truck}", "\{{field}}").status()
      expect (registered, changed) is (201, 200) | (400, 400)
    }
  })
}

test "a checked-in truck keeps its visit, and loads what fills its new tank" {
  with_frost(() => {
    truck = add_truck("A", 4000)
    _ = admin().put("/trucks/{truck}/visit", `{"target_percent":45}`)
    _ = add_departure("XY1", "10:00")
    (visit, before) = (admin().get("/trucks/{truck}").json_at("visit"), admin().get("/plan"))
    expect planned_top_up(before) == ["0.000", "1800.000", "2200.000"]

    expect set_capacity(truck, 2000).json_at("visit") == visit
    after = admin().get("/plan")
    expect planned_top_up(after) == ["0.000", "900.000", "1100.000"]
    for time in ["visits.0.starts_at", "visits.0.ends_at"] {
      expect after.text_at(time) == before.text_at(time)
    }

    // The crew has loaded all of the concentrate, and then the tank turns out to be half the size.
    _ = admin().post("/trucks/{truck}/loads", `{"concentrate_liters":900,"is_partial":true}`)
    expect set_capacity(truck, 1000).json_at("visit") == visit
    expect planned_top_up(admin().get("/plan")) == ["450.000", "0.000", "550.000"]
  })
}

test "an order stays as it is when its truck's capacity changes" {
  with_frost(() => {
    (truck, _) = (add_truck_at_45_percent("A", liters: 1000), add_departure("XY1", "09:40"))
    expect dispatched() == [(truck, 10, 150)]
    before = records_of(truck)
    expect set_capacity(truck, 2000).status() == 200 and records_of(truck) == before
    expect admin().get("/orders").text_at("items.0.status") == "open"
    expect minutes_of(admin().get("/plan"), "departures.0.sprays.0") == (10, 20)
  })
}

test "a capacity can come down to what's on board, and no further" {
  with_frost(() => {
    truck = add_truck_at_45_percent("A", liters: 1000)
    extra = admin().post("/trucks/{truck}/loads", `{"water_liters":0.001}`)
    (shown, before) = (admin().get("/trucks/{truck}").body, records_of(truck))
    refused =
      admin().patch("/trucks/{truck}", `{"capacity_liters":1000,"name":"B","is_in_service":false}`)
    expect refused.status() == 409 and refused.text_at("code") == "over_capacity"
    expect admin().get("/trucks/{truck}").body == shown and records_of(truck) == before

    void(extra)
    expect set_capacity(truck, 1000).status() == 200
    expect advised_top_up(truck) == ["0.000", "0.000", "0.000"]
  })
}

test "a void doesn't bring back an earlier capacity" {
  with_server(() => {
    (truck, liters) = (add_truck("A", 4000), each(2000, 6000))
    (first, second) = (load(admin(), truck, 450, 550), load(admin(), truck, 0, 100))
    _ = set_capacity(truck, liters)
    for (entry, left) in [(second, "1000.000"), (first, "0.000")] {
      void(entry)
      expect capacity_of(truck) == "{liters}.000"
      expect admin().get("/trucks/{truck}").json_at("tank.liters") == left
    }
  })
}

test "a void is refused while it would put back more than the tank holds" {
  with_frost(() => {
    (truck, flight) = (add_truck_at_45_percent("A", liters: 1000), add_departure("XY1", "09:40"))
    _ = dispatched()
    taken = match each("spray", "drain", "reading") {
      "spray" => spray(truck, flight, 150)
      "drain" => admin().post("/trucks/{truck}/drains", `{"liters":150}`)
      else => admin().post("/trucks/{truck}/readings", `{"percent":45,"liters":850}`)
    }

    expect set_capacity(truck, 999).status() == 200
    before = records_of(truck)
    refused = request_void(admin(), taken)
    expect refused.status() == 409 and refused.text_at("code") == "over_capacity"
    expect records_of(truck) == before and capacity_of(truck) == "999.000"

    _ = set_capacity(truck, 1000)
    void(taken)
    expect capacity_of(truck) == "1000.000"
    expect admin().get("/trucks/{truck}").json_at("tank.liters") == "1000.000"
    expect admin().get("/orders").text_at("items.0.status") == "open"
  })
}

test "of a smaller tank and more fluid that arrive together, just one is accepted" {
  with_server(() => {
    truck = add_truck_at_45_percent("A", liters: 3000)
    drain = admin().post("/trucks/{truck}/drains", `{"liters":2000}`)
    is_void = each(false, true)
    replies = simulate(only: [], () => tasks.map_index(2, i => match i {
      0 => set_capacity(truck, 2000)
      else => if is_void { request_void(admin(), drain) } else { load(admin(), truck, 900, 1100) }
    }))

    shown = (capacity_of(truck), admin().get("/trucks/{truck}").json_at("tank.liters"))
    match (replies[0].status(), replies[1].status()) {
      (200, 409) => expect shown == ("2000.000", "1000.000")
      (409, status) => {
        expect status == if is_void { 200 } else { 201 }
        expect shown == ("4000.000", "3000.000")
      }
      else => panic("one has to be refused")
    }
  })
}

import keys
import server/scenarios
import ./scenes {
  add_departure, add_full_truck, add_truck, admin, band, load, set_frost_all_day, set_service,
  set_table, spray, today, with_frost, with_server, with_storm,
}

with scenarios
with Keys, keys.KeyChecks = scenes.fake_keys()

test "only fluid that's in range, in a truck that's in service, counts toward more planes" {
  with_storm(() => {
    mild = add_full_truck("A", concentrate: 900, water: 1100)
    strong = add_full_truck("B", concentrate: 600, water: 400)
    set_service(add_full_truck("C", concentrate: 900, water: 1100), false)

    now = admin().get("/capacity")
    expect now.json_at("usable_liters") == "2000.000"
    expect now.json_at("trucks_out_of_range") == "[{strong}]"
    expect [0, 1, 2].map(size => now.int_at("by_size.{size}.planes")) == [8, 4, 1]

    later = admin().get("/capacity?at={today("12:00")}")
    expect later.int_at("by_size.1.planes") == 2
    expect later.json_at("trucks_out_of_range") == "[{mild}]"
  })
}

test "there's no answer without a forecast and a range" {
  with_storm(() => {
    truck = add_full_truck("A", concentrate: 900, water: 1100)
    _ = set_table([band(-10, 5, 40, 50)])
    for path in ["/capacity", "/trucks/{truck}/top-up"] {
      expect admin().get("{path}?at={today("23:00")}").text_at("code") == "no_forecast"
      expect admin().get("{path}?at={today("12:00")}").text_at("code") == "no_range"
    }
  })
}

test "a weak truck is usable once its crew has followed the top-up" {
  with_storm(() => {
    truck = add_full_truck("A", concentrate: 0, water: 1000)
    advice = admin().get("/trucks/{truck}/top-up")
    expect advice.json_at("drain_liters") == "450.000"
    expect advice.json_at("concentrate_liters") == "450.000"

    _ = admin().post("/trucks/{truck}/drains", `{"liters":450}`)
    expect load(admin(), truck, 450, 0).json_at("tank_after") == advice.json_at("tank_after")
    expect admin().get("/capacity").json_at("usable_liters") == "1000.000"
  })
}

test "a truck on the end of a range stays in it when more of the same mixture is loaded" {
  with_storm(() => {
    truck = add_truck("A", 4000)
    _ = load(admin(), truck, 800, 1200)
    expect admin().post("/trucks/{truck}/drains", `{"liters":378.541}`).status() == 201
    if each(true, false) {
      _ = load(admin(), truck, 400, 600)
    } else {
      _ = (load(admin(), truck, 400, 0), load(admin(), truck, 0, 600))
    }

    expect admin().get("/capacity").json_at("usable_liters") == "2621.459"
    expect spray(truck, add_departure("XY1", "09:30"), 400).json_at("is_out_of_range") == "false"
  })
}

// It's left with exactly 1,000 liters of concentrate in 1,800.
fn add_truck_at_five_ninths(name: Str, capacity: Int) -> Int {
  truck = add_truck(name, capacity)
  _ = (load(admin(), truck, 1600, 1400), admin().post("/trucks/{truck}/drains", `{"liters":1000}`))
  _ = (load(admin(), truck, 600, 400), admin().post("/trucks/{truck}/drains", `{"liters":1200}`))
  truck
}

test "a truck that several loads leave at exactly 50% is in range, and a weaker one isn't" {
  with_server(() => {
    _ = set_table([band(-10, 0, 40, 50), band(-20, -10, 50, 60)])
    set_frost_all_day(-15)

    // The first two loads fill the smaller tank.
    capacity = each(4000, 3000)
    (a, b) = (add_truck_at_five_ninths("A", capacity), add_truck_at_five_ninths("B", capacity))
    expect load(admin(), a, 0, 200).json_at("tank_after.concentrate_liters") == "1000.000"
    _ = admin().post("/trucks/{b}/loads", `{"water_liters":200.001}`)

    shown = admin().get("/capacity")
    expect shown.json_at("trucks_out_of_range") == "[{b}]"
      and shown.int_at("by_size.1.planes") == 13
    expect spray(a, add_departure("XY1", "09:20"), 150).json_at("is_out_of_range") == "false"
  })
}

test "part of a milliliter over a range is let in only if the load fills the tank" {
  with_frost(() => {
    (full, roomy) = (add_truck("A", 1000), add_truck("B", 4000))
    for truck in [full, roomy] {
      path = "/trucks/{truck}"
      _ = (load(admin(), truck, 500, 250), admin().post("{path}/drains", `{"liters":749}`))
      _ = admin().post("{path}/loads", `{"concentrate_liters":499.334,"water_liters":499.666}`)
      expect admin().get(path).json_at("tank")
        == `{"liters":1000.000,"concentrate_liters":500.000,"percent":50.00}`
    }

    shown = admin().get("/capacity")
    expect shown.json_at("trucks_out_of_range") == "[{roomy}]"
    expect shown.int_at("by_size.1.planes") == 6
  })
}

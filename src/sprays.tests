import json
import keys
import tasks
import server/scenarios { Reply }
import ./scenes {
  add_crew, add_departure, add_full_truck, add_part_full_truck, add_truck_at_45_percent, admin,
  band, load, move_departure, period, request_void, set_canceled, set_forecast, set_frost_all_day,
  set_table, spray, status_of, void, with_frost, with_server, with_storm,
}

with scenarios
with Keys, keys.KeyChecks = scenes.fake_keys()

test "a spray draws on the tank and finishes the departure, until it's voided" {
  with_storm(() => {
    truck = add_full_truck("A", concentrate: 450, water: 550)
    flight = add_departure("XY1", "09:30")
    expect spray(truck, flight, 1001).text_at("code") == "not_enough_fluid"
    expect spray(truck, 99, 400).status() == 404

    entry = spray(truck, flight, 400)
    expect entry.json_at("is_out_of_range") == "false" and entry.text_at("weather") == "light_snow"
    expect admin().get("/books").json_at("concentrate_liters.sprayed") == "180.000"
    expect status_of(flight) == "sprayed"

    void(entry)
    expect status_of(flight) == "waiting"
  })
}

test "a departure waits after a partial spray, and again once a respray is ordered" {
  with_storm(() => {
    truck = add_full_truck("A", concentrate: 450, water: 550)
    flight = add_departure("XY1", "09:30")
    expect spray(truck, flight, 100, is_partial: true).status() == 201
    expect status_of(flight) == "waiting"
    expect spray(truck, flight, 200).status() == 201
    expect status_of(flight) == "sprayed"
    expect admin().get("/departures/{flight}").json_at("sprayed_liters") == "300.000"

    again = admin().post("/departures/{flight}/respray", "")
    expect again.text_at("status") == "waiting" and again.json_at("sprayed_liters") == "0.000"
  })
}

test "a canceled flight takes a spray or a respray, and stays canceled until it's restored" {
  with_frost(() => {
    (truck, flight) = (add_truck_at_45_percent("A", liters: 1000), add_departure("XY1", "09:40"))
    set_canceled(flight, true)
    expect spray(truck, flight, 150).status() == 201
    shown = admin().get("/departures/{flight}")
    expect shown.text_at("status") == "canceled" and shown.json_at("sprayed_liters") == "150.000"
    set_canceled(flight, false)
    expect status_of(flight) == "sprayed"

    set_canceled(flight, true)
    again = admin().post("/departures/{flight}/respray", "")
    expect again.text_at("status") == "canceled" and again.json_at("sprayed_liters") == "0.000"
    set_canceled(flight, false)
    expect status_of(flight) == "waiting"
  })
}

test "a spray that's out of range is booked, and the aircraft has to be sprayed afresh" {
  with_storm(() => {
    good = add_full_truck("A", concentrate: 450, water: 550)
    weak = add_full_truck("B", concentrate: 200, water: 800)
    flight = add_departure("XY1", "09:30")
    _ = spray(good, flight, 300)
    expect spray(weak, flight, 100).json_at("is_out_of_range") == "true"
    expect admin().get("/trucks/{weak}").json_at("tank.liters") == "900.000"
    expect status_of(flight) == "waiting"

    _ = spray(good, flight, 400)
    shown = admin().get("/departures/{flight}")
    expect shown.text_at("status") == "sprayed" and shown.json_at("sprayed_liters") == "400.000"
    expect shown.json_at("had_out_of_range_spray") == "true"
  })
}

test "a spray is recorded even with no forecast" {
  with_server(() => {
    truck = add_full_truck("A", concentrate: 450, water: 550)
    flight = add_departure("XY1", "09:30")
    expect not spray(truck, flight, 400).contains("is_out_of_range")
    expect status_of(flight) == "sprayed"
  })
}

test "a spray is flagged where the table has no range for the forecast temperature" {
  with_frost(() => {
    set_frost_all_day(-30)
    truck = add_part_full_truck("A", concentrate: 0, water: 1000)
    flight = add_departure("XY1", "09:20")
    entry = spray(truck, flight, 150)
    expect entry.status() == 201 and entry.json_at("tank_after.liters") == "850.000"
    expect status_of(flight) == "waiting" and entry.json_at("is_out_of_range") == "true"
    expect admin().get("/plan").text_at("departures.0.problem") == "no_range"

    _ = set_forecast([])
    _ = spray(truck, flight, 150)
    expect status_of(flight) == "sprayed"
  })
}

test "sprays that are recorded at once never take more than the tank has" {
  with_storm(() => {
    truck = add_full_truck("A", concentrate: 450, water: 550)
    flights = ["XY1", "XY2", "XY3"].map(flight => add_departure(flight, "09:30"))
    statuses = tasks.map_index(3, i => spray(truck, flights[i], 400).status())
    expect statuses.sorted() == [201, 201, 409]
    expect admin().get("/trucks/{truck}").json_at("tank.liters") == "200.000"
  })
}

// ## Starting again

test "a flight that's delayed into colder weather starts again, and its spray stays on the books" {
  with_frost(() => {
    truck = add_part_full_truck("A", concentrate: 450, water: 550)
    flight = add_departure("XY1", "09:20")
    entry = spray(truck, flight, 150)
    learned = admin().get("/consumption").body
    expect move_departure(flight, "10:00").text_at("status") == "sprayed"

    delayed = move_departure(flight, "14:00")
    expect delayed.text_at("status") == "waiting" and delayed.json_at("sprayed_liters") == "0.000"
    plan = admin().get("/plan")
    expect plan.int_at("covered") == 1 and plan.json_at("departures.0.sprays.0.percent") == "60.00"

    expect move_departure(flight, "10:00").text_at("status") == "waiting"
    expect admin().get("/trucks/{truck}/entries?kind=spray").json_at("items") == "[{entry.body}]"
    expect admin().get("/books").json_at("concentrate_liters.sprayed") == "67.500"
    expect admin().get("/consumption").body == learned
  })
}

fn set_warmer_band_from(percent: Str) {
  warmer = `{"from_celsius":-10,"below_celsius":0,"max_percent":50,"min_percent":` + percent + "}"
  expect set_table([warmer, band(-25, -10, 55, 65)]).status() == 204
}

test "a new table or forecast only starts a flight again if it's still to come" {
  with_frost(() => {
    truck = add_part_full_truck("A", concentrate: 450, water: 550)
    flights = ["08:50", "09:20"].map(time => add_departure("XY1", time))
    for flight in flights { _ = spray(truck, flight, 150) }
    set_warmer_band_from("45")
    expect flights.map(status_of) == ["sprayed", "sprayed"]

    match each(0..3) {
      0 => set_warmer_band_from("45.1")
      1 => set_frost_all_day(-15)
      else => set_frost_all_day(-30)
    }

    expect flights.map(status_of) == ["sprayed", "waiting"]
  })
}

test "a spray that had no forecast is judged when one comes, even if it's partial" {
  with_frost(() => {
    _ = set_forecast([])
    weak = add_part_full_truck("A", concentrate: 450, water: 550)
    strong = add_part_full_truck("B", concentrate: 600, water: 400)
    flight = add_departure("XY1", "09:20")
    _ = (spray(weak, flight, 50, is_partial: true), spray(strong, flight, 100))
    expect move_departure(flight, "09:30").text_at("status") == "sprayed"
    set_frost_all_day(-15)
    expect status_of(flight) == "waiting"
  })
}

test "voiding a flagged spray only brings back an earlier one that still suits the weather" {
  with_frost(() => {
    good = add_part_full_truck("A", concentrate: 450, water: 550)
    weak = add_part_full_truck("B", concentrate: 200, water: 800)
    flight = add_departure("XY1", "09:20")
    _ = spray(good, flight, 150)
    mistake = spray(weak, flight, 150)

    (celsius, status) = each((-5, "sprayed"), (-15, "waiting"))
    set_frost_all_day(celsius)
    expect request_void(add_crew("ann"), mistake).status() == 200
    expect status_of(flight) == status
  })
}

test "a spray that arrives together with a change never leaves its flight sprayed" {
  with_frost(() => {
    truck = add_part_full_truck("A", concentrate: 450, water: 550)
    flight = add_departure("XY1", "09:20")
    (sprayer, change) = (each(0..2), each(0..3))
    _ = tasks.map_index(2, i => {
      if i == sprayer {
        expect spray(truck, flight, 150).status() == 201
      } else {
        match change {
          0 => expect move_departure(flight, "14:00").status() == 200
          1 => set_frost_all_day(-15)
          else => set_warmer_band_from("45.1")
        }
      }
    })

    expect status_of(flight) == "waiting"
  })
}

// ## Readings

fn take_reading(truck: Int, percent: Int, liters: Int? = none) -> Reply {
  body = json.object().put("percent", percent).put("liters", liters).finish()
  reply = admin().post("/trucks/{truck}/readings", body)
  expect reply.status() == 201
  reply
}

test "a weak reading calls back the flights to come that were sprayed since the last one" {
  with_frost(() => {
    _ = set_forecast([period("08:00", "12:00", -5, "frost")])
    truck = add_truck_at_45_percent("A", liters: 1000)
    flights = ["09:20", "09:25", "08:55"].map(time => add_departure("XY1", time))
    _ = (spray(truck, flights[0], 150), take_reading(truck, 45))
    for flight in flights[1..] { _ = spray(truck, flight, 150) }

    weak = take_reading(truck, 20)
    expect flights.map(status_of) == ["sprayed", "waiting", "sprayed"]
    expect admin().get("/departures/{flights[1]}").json_at("sprayed_liters") == "0.000"
    expect not admin().get("/trucks/{truck}/entries").body.contains(`"is_out_of_range":true`)
    expect admin().get("/books").json_at("concentrate_liters")
      == `{"loaded":450.000,"sprayed":202.500,"drained":0.000,"remaining":110.000,"corrections":137.500}`

    void(weak)
    expect status_of(flights[1]) == "waiting"
  })
}

test "a reading calls nothing back if it's in range, follows a load, or finds the tank empty" {
  with_frost(() => {
    trucks = ["A", "B", "C"].map(name => add_truck_at_45_percent(name, liters: 1000))
    flights = ["XY1", "XY2", "XY3"].map(name => add_departure(name, "09:20"))
    for i, truck in trucks { _ = spray(truck, flights[i], 150) }

    _ = take_reading(trucks[0], 40)
    _ = (load(admin(), trucks[1], 0, 500), take_reading(trucks[1], 28))
    _ = take_reading(trucks[2], 0, liters: 0)
    expect flights.map(status_of) == ["sprayed", "sprayed", "sprayed"]
  })
}

test "a reading that's too strong looks back past a drain, and past a void load or reading" {
  with_frost(() => {
    (truck, flight) = (add_truck_at_45_percent("A", liters: 1000), add_departure("XY1", "09:20"))
    _ = (spray(truck, flight, 100, is_partial: true), spray(truck, flight, 50))
    _ = admin().post("/trucks/{truck}/drains", `{"liters":10}`)
    void(load(admin(), truck, 0, 500))
    void(take_reading(truck, 45))

    _ = take_reading(truck, 51)
    expect status_of(flight) == "waiting"
      and admin().get("/departures/{flight}").int_at("round") == 2
  })
}

test "a reading doesn't look back past one of 0 liters, unless that's void" {
  with_frost(() => {
    (truck, flight) = (add_truck_at_45_percent("A", liters: 1000), add_departure("XY1", "09:20"))
    _ = spray(truck, flight, 150)
    (empty, weak) = (take_reading(truck, 45, liters: 0), take_reading(truck, 20, liters: 850))
    expect status_of(flight) == "sprayed"

    for reading in [weak, empty] { void(reading) }
    _ = take_reading(truck, 20)
    expect status_of(flight) == "waiting"
  })
}

test "a new table judges a spray by the strength that it was booked with, and not a later reading" {
  with_frost(() => {
    (truck, flight) = (add_truck_at_45_percent("A", liters: 1000), add_departure("XY1", "09:20"))
    _ = (spray(truck, flight, 150), take_reading(truck, 41))
    set_warmer_band_from("43")
    expect status_of(flight) == "sprayed"
    set_warmer_band_from("46")
    expect status_of(flight) == "waiting"
  })
}

test "a reading doesn't call a flight back for a spray that no longer counts" {
  with_frost(() => {
    a = add_truck_at_45_percent("A", liters: 1000)
    b = add_truck_at_45_percent("B", liters: 1000)
    flight = add_departure("XY1", "09:20")
    entry = spray(a, flight, 150)
    match each(0..3) {
      0 => void(entry)
      1 => _ = spray(add_part_full_truck("C", concentrate: 100, water: 900), flight, 10)
      else => _ = admin().post("/departures/{flight}/respray", "")
    }

    _ = (spray(b, flight, 150), take_reading(a, 20))
    expect status_of(flight) == "sprayed"
  })
}

test "a spray and a weak reading that arrive together never leave the flight sprayed" {
  with_frost(() => {
    (truck, flight) = (add_truck_at_45_percent("A", liters: 1000), add_departure("XY1", "09:20"))
    simulate(only: [], () => {
      tasks.each_index(
        2,
        i => _ = if i == 0 { spray(truck, flight, 150) } else { take_reading(truck, 20) },
      )
    })

    expect status_of(flight) == "waiting"
  })
}

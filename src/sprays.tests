import keys
import tasks
import server/scenarios
import ./scenes {
  add_departure, add_filled_truck, add_truck_with, admin, set_forecast, set_frost_all_day, spray,
  with_frost, with_server, with_storm,
}

with scenarios
with Keys, keys.KeyChecks = scenes.fake_keys()

fn status_of(departure: Int) -> Text { admin().get("/departures/{departure}").text_at("status") }

test "a spray draws on the tank and finishes the departure, until it's voided" {
  with_storm(() => {
    (truck, flight) = (add_filled_truck("A", 450, 550), add_departure("XY1", "09:30"))
    expect spray(truck, flight, 1001).text_at("code") == "not_enough_fluid"
    expect spray(truck, 99, 400).status() == 404

    entry = spray(truck, flight, 400)
    expect entry.json_at("is_out_of_range") == "false" and entry.text_at("weather") == "light_snow"
    expect admin().get("/books").json_at("concentrate_liters.sprayed") == "180.000"
    expect status_of(flight) == "sprayed"

    expect admin().post("/entries/{entry.int_at("id")}/void", "").status() == 200
    expect status_of(flight) == "waiting"
  })
}

test "a departure waits after a partial spray, and again once a respray is ordered" {
  with_storm(() => {
    (truck, flight) = (add_filled_truck("A", 450, 550), add_departure("XY1", "09:30"))
    expect spray(truck, flight, 100, is_partial: true).status() == 201
    expect status_of(flight) == "waiting"
    expect spray(truck, flight, 200).status() == 201
    expect status_of(flight) == "sprayed"
    expect admin().get("/departures/{flight}").json_at("sprayed_liters") == "300.000"

    again = admin().post("/departures/{flight}/respray", "")
    expect again.text_at("status") == "waiting" and again.json_at("sprayed_liters") == "0.000"
  })
}

test "a spray that's out of range is booked, and the aircraft has to be sprayed afresh" {
  with_storm(() => {
    (good, weak) = (add_filled_truck("A", 450, 550), add_filled_truck("B", 200, 800))
    flight = add_departure("XY1", "09:30")
    _ = spray(good, flight, 300)
    expect spray(weak, flight, 100).json_at("is_out_of_range") == "true"
    expect admin().get("/trucks/{weak}").json_at("tank.liters") == "900.000"
    expect status_of(flight) == "waiting"

    _ = spray(good, flight, 400)
    shown = admin().get("/departures/{flight}")
    expect shown.text_at("status") == "sprayed" and shown.json_at("sprayed_liters") == "400.000"
    expect shown.json_at("had_out_of_range_spray") == "true"
  })
}

test "a spray is recorded even with no forecast" {
  with_server(() => {
    (truck, flight) = (add_filled_truck("A", 450, 550), add_departure("XY1", "09:30"))
    expect not spray(truck, flight, 400).contains("is_out_of_range")
    expect status_of(flight) == "sprayed"
  })
}

test "a spray is flagged where the table has no range for the forecast temperature" {
  with_frost(() => {
    set_frost_all_day(-30)
    (truck, flight) = (add_truck_with("A", 0, 1000), add_departure("XY1", "09:20"))
    entry = spray(truck, flight, 150)
    expect entry.status() == 201 and entry.json_at("tank_after.liters") == "850.000"
    expect status_of(flight) == "waiting" and entry.json_at("is_out_of_range") == "true"
    expect admin().get("/plan").text_at("departures.0.problem") == "no_range"

    _ = set_forecast([])
    _ = spray(truck, flight, 150)
    expect status_of(flight) == "sprayed"
  })
}

test "sprays that are recorded at once never take more than the tank has" {
  with_storm(() => {
    truck = add_filled_truck("A", 450, 550)
    flights = ["XY1", "XY2", "XY3"].map(flight => add_departure(flight, "09:30"))
    statuses = tasks.map_index(3, i => spray(truck, flights[i], 400).status())
    expect statuses.sorted() == [201, 201, 409]
    expect admin().get("/trucks/{truck}").json_at("tank.liters") == "200.000"
  })
}

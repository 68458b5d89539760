import keys
import server/scenarios
import ./scenes { add_departure, add_full_truck, admin, spray, void, with_storm }

with scenarios
with Keys, keys.KeyChecks = scenes.fake_keys()

fn learned(size: AircraftSize = :narrow_body, weather: Weather = :light_snow) -> PositiveLiters {
  json.decode<Consumption>(admin().get("/consumption").body).liters_for(size, weather)
}

test "the estimate follows the latest twenty flights of that size in that weather" {
  with_storm(() => {
    truck = add_full_truck("A", concentrate: 9000, water: 11_000)
    expect learned() == 450
    _ = spray(truck, add_departure("first", "09:30"), 2300)
    for n in 0..19 { _ = spray(truck, add_departure("XY{n}", "09:30"), 300) }
    expect learned() == 400

    _ = spray(truck, add_departure("last", "09:30"), 300)
    expect learned() == 300
    expect learned(size: :regional) == 240 and learned(weather: :frost) == 150
  })
}

test "a flight counts once it's finished, with every truck's share, and a respray counts apart" {
  with_storm(() => {
    a = add_full_truck("A", concentrate: 900, water: 1100)
    b = add_full_truck("B", concentrate: 900, water: 1100)
    flight = add_departure("XY1", "09:30")
    _ = spray(a, flight, 250, is_partial: true)
    expect learned() == 450

    _ = spray(a, flight, 250)
    _ = spray(b, flight, 250)
    expect learned() == 550

    _ = admin().post("/departures/{flight}/respray", "")
    _ = spray(b, flight, 600)
    expect learned() == 600
  })
}

test "nothing is learned from a spray that's void or out of range" {
  with_storm(() => {
    good = add_full_truck("A", concentrate: 450, water: 550)
    weak = add_full_truck("B", concentrate: 200, water: 800)
    void(spray(good, add_departure("XY1", "09:30"), 900))
    _ = spray(weak, add_departure("XY2", "09:30"), 900)
    expect learned() == 450
  })
}

test "the weather that a crew saw overrides the forecast" {
  with_storm(() => {
    truck = add_full_truck("A", concentrate: 450, water: 550)
    flight = add_departure("XY1", "09:30")
    body = json.object().put("departure_id", flight).put("liters", 300).put("weather", "frost")
    _ = admin().post("/trucks/{truck}/sprays", body.finish())
    expect learned() == 450 and learned(weather: :frost) == 200
  })
}

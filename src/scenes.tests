// Helpers for tests that run the real server beside an empty database, on a simulated network and
// clock. The clock starts just after 09:00 UTC on 2027-03-01.
import json
import keys { FakeKeys }
import sql
import server/db { Schema }
import server/scenarios { Reply, TestClient, as_user }
import server/test_db
import ./database
import ./fluid/mixture { Liters }
import ./main

const admin_token: Str = "the admin's token for tests"

// The test database accepts any client, so its password is empty.
pub fn fake_keys() -> FakeKeys {
  FakeKeys.with_keys([("DATABASE_URL", "".bytes), ("ADMIN_TOKEN", admin_token.bytes)])
}

pub fn with_server(scene: fn()) { test_db.run(main.main, database.Migrations.steps, scene) }

// As another program would, with none of the routes' checks.
pub fn write_directly(statement: sql.Statement) {
  with db.Pool = db.new_pool(), db.Db = test_db.of_scene() {
    db.transaction(tx => tx.execute(statement))
  }
}

fn with_token(name: Str, token: Str) -> TestClient {
  as_user(name).with_header("authorization", "Bearer {token}")
}

pub fn admin() -> TestClient { with_token("admin", admin_token) }

pub fn add_crew(name: Str) -> TestClient {
  body = json.object().put("name", name).put("role", "crew").finish()
  id = admin().post("/accounts", body).int_at("id")
  with_token(name, admin().post("/accounts/{id}/token", "").text_at("token"))
}

pub fn add_truck(name: Str, capacity: Int) -> Int {
  body = json.object().put("name", name).put("capacity_liters", capacity).finish()
  admin().post("/trucks", body).int_at("id")
}

pub fn set_capacity(truck: Int, liters: Int) -> Reply {
  admin().patch("/trucks/{truck}", json.object().put("capacity_liters", liters).finish())
}

pub fn set_service(truck: Int, is_in_service: Bool) {
  body = json.object().put("is_in_service", is_in_service).finish()
  expect admin().patch("/trucks/{truck}", body).status() == 200
}

pub fn load(client: TestClient, truck: Int, concentrate: Int, water: Int) -> Reply {
  body = json.object().put("concentrate_liters", concentrate).put("water_liters", water).finish()
  client.post("/trucks/{truck}/loads", body)
}

// Turns a time such as "10:30" into a timestamp on the scene's first day.
pub fn today(time: Str) -> Text { "2027-03-01T{time}:00Z" }

// When a plan's visit or spray starts and ends, in whole minutes from 09:00.
pub fn minutes_of(plan: Reply, path: Str) -> (Int, Int) {
  (minute_at(plan, "{path}.starts_at"), minute_at(plan, "{path}.ends_at"))
}

pub fn minute_at(reply: Reply, path: Str) -> Int {
  dawn = json.decode<Moment>(json.quote(today("09:00")))
  (json.decode<Moment>(reply.json_at(path)) - dawn).seconds() / 60
}

pub fn band(from: Int, below: Int, min_percent: Int, max_percent: Int) -> Text {
  json.object()
    .put("from_celsius", from)
    .put("below_celsius", below)
    .put("min_percent", min_percent)
    .put("max_percent", max_percent)
    .finish()
}

pub fn period(starts: Str, ends: Str, celsius: Int, weather: Str = "light_snow") -> Text {
  json.object()
    .put("starts_at", today(starts))
    .put("ends_at", today(ends))
    .put("celsius", celsius)
    .put("weather", weather)
    .finish()
}

pub fn set_table(bands: [Text]) -> Reply {
  admin().put("/temperature-table", `{"bands":[` + bands.join(",") + "]}")
}

pub fn set_forecast(periods: [Text]) -> Reply {
  admin().put("/forecast", `{"periods":[` + periods.join(",") + "]}")
}

pub fn add_departure(flight: Str, time: Str, size: Str = "narrow_body") -> Int {
  body = json.object().put("flight", flight).put("size", size).put("departs_at", today(time))
  admin().post("/departures", body.finish()).int_at("id")
}

pub fn move_departure(departure: Int, time: Str) -> Reply {
  admin().patch("/departures/{departure}", json.object().put("departs_at", today(time)).finish())
}

pub fn set_canceled(departure: Int, is_canceled: Bool) {
  body = json.object().put("is_canceled", is_canceled).finish()
  expect admin().patch("/departures/{departure}", body).status() == 200
}

pub fn status_of(departure: Int) -> Text {
  admin().get("/departures/{departure}").text_at("status")
}

// It snows lightly all day. Departures need 40% to 50% until noon, and 55% to 65% after that.
pub fn with_storm(scene: fn()) {
  with_server(() => {
    expect set_table([band(-10, 5, 40, 50), band(-25, -10, 55, 65)]).status() == 204
    expect set_forecast([period("09:00", "12:00", -5), period("12:00", "23:00", -15)]).status()
      == 204
    scene()
  })
}

// It's the same, but there's frost until 17:00, so a narrow-body needs 150 liters.
pub fn with_frost(scene: fn()) {
  with_server(() => {
    expect set_table([band(-10, 0, 40, 50), band(-25, -10, 55, 65)]).status() == 204
    periods = [period("09:00", "12:00", -5, "frost"), period("12:00", "17:00", -15, "frost")]
    expect set_forecast(periods).status() == 204
    scene()
  })
}

pub fn set_frost_all_day(celsius: Int) {
  expect set_forecast([period("09:00", "17:00", celsius, "frost")]).status() == 204
}

pub fn set_weather_all_day(weather: Str) {
  expect set_forecast([period("09:00", "17:00", -5, weather)]).status() == 204
}

// The amounts below are in liters. Label them in a call, so that a reader can tell which is which.
const usual_capacity = 4000

pub fn add_part_full_truck(name: Str, concentrate: Int, water: Int) -> Int {
  truck = add_truck(name, usual_capacity)
  expect load(admin(), truck, concentrate, water).status() == 201
  truck
}

// Its tank is just large enough for this load.
pub fn add_full_truck(name: Str, concentrate: Int, water: Int) -> Int {
  truck = add_truck(name, concentrate + water)
  expect load(admin(), truck, concentrate, water).status() == 201
  truck
}

pub fn add_truck_at_45_percent(name: Str, liters: Int) -> Int {
  truck = add_truck(name, usual_capacity)
  load_at_45_percent(truck, liters)
  truck
}

pub fn load_at_45_percent(truck: Int, liters: Int) {
  body = json.object()
    .put("concentrate_liters", Liters.units(450 * liters))
    .put("water_liters", Liters.units(550 * liters))
  expect admin().post("/trucks/{truck}/loads", body.finish()).status() == 201
}

pub fn spray(truck: Int, departure: Int, liters: Int, is_partial: Bool = false) -> Reply {
  body = json.object().put("departure_id", departure).put("liters", liters)
  admin().post("/trucks/{truck}/sprays", body.put("is_partial", is_partial).finish())
}

pub fn request_void(client: TestClient, entry: Reply) -> Reply {
  client.post("/entries/{entry.int_at("id")}/void", "")
}

pub fn void(entry: Reply) { expect request_void(admin(), entry).status() == 200 }

// The liters to drain, and then of concentrate and of water to load. `prefix` leads to the top-up.
pub fn top_up_amounts(reply: Reply, prefix: Str = "") -> List<Text> {
  ["drain", "concentrate", "water"].map(name => reply.json_at("{prefix}{name}_liters"))
}

pub fn planned_top_up(plan: Reply, visit: Int = 0) -> List<Text> {
  top_up_amounts(plan, "visits.{visit}.top_up.")
}

pub fn dispatch_for(minutes: Int) -> Reply {
  admin().post("/dispatch", json.object().put("minutes", minutes).finish())
}

// Dispatches, and returns each new order's truck, the minute when it starts, and its liters.
pub fn dispatched(minutes: Int = 60) -> List<(Int, Int, Liters)> {
  reply = dispatch_for(minutes)
  expect reply.status() == 200
  List.filled_by(
    reply.int_at("orders.size"),
    i => (
      reply.int_at("orders.{i}.truck_id"),
      minute_at(reply, "orders.{i}.starts_at"),
      json.decode<Liters>(reply.json_at("orders.{i}.liters")),
    ),
  )
}

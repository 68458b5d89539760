// Whatever happens between a dispatch and its sprays, a flight is never planned less than it needs,
// and a stand-in that follows the plan finishes it. This knows nothing of when an order is held or
// a spray is partial, so it doesn't share a gap in those rules.
import json { Json }
import keys
import random { Rng }
import server/scenarios { Reply }
import ./fluid/mixture { Liters }
import ./mornings { pick }
import ./scenes {
  add_departure, add_truck, add_truck_at_45_percent, admin, dispatched, request_void, set_service,
  set_weather_all_day, status_of, with_frost,
}

with scenarios
with Keys, keys.KeyChecks = scenes.fake_keys()

const trucks: List<Int> = [1, 2, 3]
const spare_truck = 4

// One flight, from when it's listed until it's sprayed. `sprays` are its entries.
data Turnaround { flight: Int, needs: Liters = 150, sprays: List<Reply> = [] }

// An order, or a spray in the plan.
data Task is Json { truck_id: Int, liters: Liters }

// Crews spray just what they're told to. They report other weather than the forecast's, so that
// what's learned doesn't change what a flight needs.
fn Turnaround.carry_out(edit self, task: Task) {
  body = json.object().put("departure_id", @flight).put("liters", task.liters)
  entry =
    admin().post("/trucks/{task.truck_id}/sprays", body.put("weather", "freezing_rain").finish())
  @sprays.push(entry)
}

fn Turnaround.carry_out_an_order(edit self, edit rng: Rng) {
  open = json.decode<List<Task>>(admin().get("/orders?status=open").json_at("items"))
  if rng.choice(open) is some(order) { @carry_out(order) }
}

fn Turnaround.change_weather(edit self, edit rng: Rng) {
  (weather, liters) = pick(edit rng, [("frost", 150), ("light_snow", 450), ("heavy_snow", 1200)])
  set_weather_all_day(weather)
  @needs = Liters(liters)
}

fn Turnaround.step(edit self, edit rng: Rng) {
  match rng.below(11) {
    0 | 1 => @carry_out_an_order(edit rng)
    2..=4 => if rng.choice(@sprays) is some(entry) { _ = request_void(admin(), entry) }
    5 => _ = admin().delete("/departures/{@flight}/orders")
    6 => set_service(pick(edit rng, trucks), false)
    7 => @change_weather(edit rng)
    else => _ = dispatched()
  }
}

fn Turnaround.expect_enough(self) {
  flight = admin().get("/departures/{@flight}")
  if flight.text_at("status") != "waiting" { return }
  planned = json.decode<Liters>(admin().get("/plan").json_at("departures.0.liters"))
  expect json.decode<Liters>(flight.json_at("sprayed_liters")) + planned >= @needs
}

fn Turnaround.finish_with_spare_truck(edit self) {
  for truck in trucks { set_service(truck, false) }
  set_service(spare_truck, true)
  @carry_out(json.decode<Task>(admin().get("/plan").json_at("departures.0.sprays.0")))
  set_service(spare_truck, false)
}

// No truck has enough for the flight by itself.
fn follow_a_flight(name: Str, edit rng: Rng) {
  for truck in trucks {
    set_service(truck, true)
    level = json.object().put("percent", 45).put("liters", pick(edit rng, [60, 100, 140]))
    expect admin().post("/trucks/{truck}/readings", level.finish()).status() == 201
  }

  set_weather_all_day("frost")
  var turnaround = Turnaround { flight: add_departure(name, "09:40") }
  expect dispatched().size > 1
  turnaround.carry_out_an_order(edit rng)
  for _ in 0..10 {
    turnaround.step(edit rng)
    turnaround.expect_enough()
  }

  if status_of(turnaround.flight) == "waiting" { turnaround.finish_with_spare_truck() }
  expect status_of(turnaround.flight) == "sprayed"
}

test "a flight is always planned enough fluid, and a stand-in that follows the plan finishes it" (
  seed: u64,
) {
  set_time_limit(5m)
  with_frost(() => {
    var rng = random.new(seed)
    _ = admin().patch("/airport", `{"refill_bays":0}`)
    for truck in trucks { expect add_truck("T{truck}", 4000) == truck }
    expect add_truck_at_45_percent("Spare", liters: 4000) == spare_truck
    set_service(spare_truck, false)
    for n in 0..3 { follow_a_flight("XY{n}", edit rng) }
  })
}

// Tests that cover every route.
import server/access_test { Customer }
import server/request_search { Seed }
import server/scenarios { anonymous }
import ./scenes { add_crew, add_departure, add_full_truck, admin, spray, with_server, with_storm }

with scenarios
with Keys, KeyChecks = scenes.fake_keys()

test "only dispatchers hand out tokens, and a new token ends the last one" {
  with_server(() => {
    ann = add_crew("ann")
    expect anonymous().post("/accounts/2/token", "").status() == 401
    expect ann.post("/accounts/2/token", "").status() == 403
    expect admin().post("/accounts/2/token", "").status() == 201
    expect ann.post("/accounts/2/token", "").status() == 401
  })
}

fn set_up_crew(name: Str) -> Customer {
  crew = add_crew(name)
  truck = add_full_truck(name, concentrate: 450, water: 550)
  flight = add_departure(name, "10:00")
  _ = add_departure(name, "13:00")
  _ = spray(truck, flight, 100, is_partial: true)
  _ = scenes.dispatch_for(60)
  _ = crew.post("/trucks/{truck}/drains", `{"liters":10}`)
  _ = crew.post("/trucks/{truck}/loads", `{"concentrate_liters":1,"water_liters":1}`)
  _ = crew.post("/trucks/{truck}/readings", `{"percent":44,"liters":800}`)
  _ = scenes.set_capacity(truck, 900)
  Customer {
    people: [admin(), crew],
    refused: [
      (
        crew,
        "POST PUT PATCH DELETE /* except /trucks/:id/loads /trucks/:id/drains /trucks/:id/readings /trucks/:id/sprays /trucks/:id/visit /entries/:id/void",
      ),
    ],
  }
}

test "strangers get nothing, and crews only record their own kind of work" {
  set_time_limit(10m)
  access_test.run(with_storm, set_up_crew, [:shared("/*")])
}

test "no sequence of requests breaks a rule of the database, panics or gets a 500" (seed: Seed) {
  set_time_limit(10m)
  request_search.run(with_storm, seed, set_up_crew)
}

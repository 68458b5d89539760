import keys
import server/scenarios
import ./scenes { add_truck, admin, with_server }

with scenarios
with Keys, keys.KeyChecks = scenes.fake_keys()

test "a truck needs a name of its own, and a capacity in whole liters" {
  with_server(() => {
    expect admin().post("/trucks", `{"name":"A","capacity_liters":4000}`).status() == 201
    expect admin().post("/trucks", `{"name":"A","capacity_liters":5000}`).status() == 409
    expect admin().post("/trucks", `{"name":"B","capacity_liters":0}`).status() == 400
    expect admin().post("/trucks", `{"name":"B","capacity_liters":10.5}`).status() == 400
  })
}

test "a truck starts empty, and can be renamed or taken out of service" {
  with_server(() => {
    (id, _) = (add_truck("A", 4000), add_truck("B", 5000))
    expect admin().get("/trucks/{id}").json_at("tank")
      == `{"liters":0.000,"concentrate_liters":0.000,"percent":null}`

    expect admin().patch("/trucks/{id}", `{"is_in_service":false}`).status() == 200
    expect admin().patch("/trucks/{id}", `{"name":"C"}`).status() == 200
    expect admin().patch("/trucks/{id}", `{"name":"B"}`).status() == 409
    expect admin().patch("/trucks/{id}", `{"capacity_liters":1}`).status() == 400
    expect admin().get("/trucks/99").status() == 404

    fleet = admin().get("/trucks")
    expect fleet.int_at("items.size") == 2 and fleet.text_at("items.0.name") == "C"
    expect fleet.json_at("items.0.is_in_service") == "false"
  })
}

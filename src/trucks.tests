import keys
import server/scenarios
import ./scenes { admin, with_server }

with scenarios
with Keys, keys.KeyChecks = scenes.fake_keys()

test "a truck needs a name of its own, and a capacity in whole liters" {
  with_server(() => {
    expect admin().post("/trucks", `{"name":"A","capacity_liters":4000}`).status() == 201
    expect admin().post("/trucks", `{"name":"A","capacity_liters":5000}`).status() == 409
    expect admin().post("/trucks", `{"name":"B","capacity_liters":0}`).status() == 400
    expect admin().post("/trucks", `{"name":"B","capacity_liters":10.5}`).status() == 400
  })
}

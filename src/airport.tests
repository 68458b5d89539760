import keys
import server/scenarios
import ./scenes { admin, with_server }

with scenarios
with Keys, keys.KeyChecks = scenes.fake_keys()

test "settings change one at a time, and a spray has to fit in its window" {
  with_server(() => {
    expect admin().patch("/airport", `{"refill_bays":2}`).status() == 200
    expect admin().patch("/airport", `{"spray_minutes":31}`).status() == 400
    expect admin().patch("/airport", `{"refill_minutes":0}`).status() == 400
    expect admin().get("/airport").body
      == `{"refill_bays":2,"refill_minutes":20,"spray_minutes":10,"window_minutes":30}`
  })
}

// Tests of who may call what.
import server/scenarios { anonymous }
import ./scenes { add_crew, admin, with_server }

with scenarios
with Keys, KeyChecks = scenes.fake_keys()

test "only dispatchers hand out tokens, and a new token ends the last one" {
  with_server(() => {
    ann = add_crew("ann")
    expect anonymous().post("/accounts/2/token", "").status() == 401
    expect ann.post("/accounts/2/token", "").status() == 403
    expect admin().post("/accounts/2/token", "").status() == 201
    expect ann.post("/accounts/2/token", "").status() == 401
  })
}

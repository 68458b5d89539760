import keys
import server/scenarios
import ./scenes { add_departure, admin, set_canceled, status_of, today, with_server }

with scenarios
with Keys, keys.KeyChecks = scenes.fake_keys()

test "departures are listed in order, and can be delayed or canceled" {
  with_server(() => {
    (first, second) = (add_departure("XY1", "10:00"), add_departure("XY2", "10:30"))
    delayed = admin().patch("/departures/{first}", `{"departs_at":"2027-03-01T12:00:00+01:00"}`)
    expect delayed.text_at("status") == "waiting" and delayed.text_at("size") == "narrow_body"
    expect admin().get("/departures").text_at("items.0.flight") == "XY2"
    expect admin().get("/departures?since={today("11:00")}").json_at("items") == "[{delayed.body}]"

    set_canceled(second, true)
    expect status_of(second) == "canceled"
    expect admin().get("/departures?status=waiting").json_at("items") == "[{delayed.body}]"
  })
}

test "a departure that's sent twice is listed once" {
  with_server(() => {
    body = `{"flight":"XY1","size":"regional","departs_at":"2027-03-01T10:00:00Z"}`
    expect admin().post("/departures", body).status() == 201
    expect admin().post("/departures", body).text_at("code") == "already_listed"
  })
}

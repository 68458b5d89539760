import error
import keys
import server/scenarios
import ./scenes { add_truck, admin, load, with_server, write_directly }

with scenarios
with Keys, keys.KeyChecks = scenes.fake_keys()

test "the books add up for each truck and for the fleet, with corrections apart" {
  with_server(() => {
    (a, b) = (add_truck("A", 4000), add_truck("B", 4000))
    _ = load(admin(), a, 1000, 1000)
    _ = load(admin(), b, 600, 400)
    _ = admin().post("/trucks/{a}/drains", `{"liters":400}`)
    _ = admin().post("/trucks/{b}/readings", `{"percent":55}`)

    books = admin().get("/books")
    expect books.json_at("concentrate_liters")
      == `{"loaded":1600.000,"sprayed":0.000,"drained":200.000,"remaining":1350.000,"corrections":50.000}`
    expect books.json_at("trucks.1.concentrate_liters")
      == `{"loaded":600.000,"sprayed":0.000,"drained":0.000,"remaining":550.000,"corrections":50.000}`
  })
}

test "the database refuses books that don't add up, or that disagree with the log" {
  with_server(() => {
    _ = load(admin(), add_truck("A", 4000), 1000, 1000)
    write_directly("update truck set name = 'B'")
    expect write_directly("update truck set volume = 1999") fails error.Error { .. }
    expect write_directly("update truck set capacity = 1999") fails error.Error { .. }
    expect write_directly("update truck set loaded = 1001, sprayed = 1") fails error.Error { .. }
    expect write_directly("delete from entry") fails error.Error { .. }
  })
}

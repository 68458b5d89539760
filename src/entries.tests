import keys
import tasks
import server/scenarios { kill, start }
import ./scenes { add_crew, add_departure, add_truck, admin, load, request_void, with_server }

with scenarios
with Keys, keys.KeyChecks = scenes.fake_keys()

fn liters_in(truck: Int) -> Text { admin().get("/trucks/{truck}").json_at("tank.liters") }

test "loads, drains and readings set the mixture, which outlasts a restart" {
  with_server(() => {
    (ann, truck) = (add_crew("ann"), add_truck("A", 4000))
    expect load(ann, truck, 1200, 800).json_at("tank_after.percent") == "60.00"

    drain = ann.post("/trucks/{truck}/drains", `{"liters":500}`)
    expect drain.json_at("concentrate_liters") == "300.000" and drain.int_at("recorded_by") == 2

    reading = ann.post("/trucks/{truck}/readings", `{"percent":58}`)
    expect reading.json_at("correction_liters") == "30.000"

    kill()
    start([])
    expect ann.get("/trucks/{truck}").json_at("tank")
      == `{"liters":1500.000,"concentrate_liters":870.000,"percent":58.00}`
    expect ann.get("/trucks/{truck}/entries").int_at("items.size") == 3
    expect ann.get("/trucks/{truck}/entries?kind=reading").json_at("items") == "[{reading.body}]"
  })
}

test "an entry that can't be true is refused, and changes nothing" {
  with_server(() => {
    (ann, truck) = (add_crew("ann"), add_truck("A", 4000))
    expect load(ann, truck, 2000, 2001).text_at("code") == "over_capacity"
    expect load(ann, truck, 100_000, 100_000).text_at("code") == "over_capacity"
    expect load(ann, truck, 0, 0).text_at("code") == "no_fluid"
    expect load(ann, truck, -1, 10).status() == 400
    expect load(ann, 99, 1, 1).status() == 404
    expect ann.post("/trucks/{truck}/drains", `{"liters":1}`).text_at("code") == "not_enough_fluid"
    expect ann.post("/trucks/{truck}/readings", `{"percent":100.1}`).status() == 400
    expect ann.get("/trucks/{truck}/entries").int_at("items.size") == 0
    expect liters_in(truck) == "0.000"
  })
}

test "crews who load one truck at once neither overfill it nor lose a load" {
  with_server(() => {
    (ann, truck) = (add_crew("ann"), add_truck("A", 3500))
    statuses = tasks.map_index(4, _ => load(ann, truck, 500, 500).status())
    expect statuses.sorted() == [201, 201, 201, 409]
    expect liters_in(truck) == "3000.000"
  })
}

test "a load that's retried with its key counts once, whatever fails" {
  set_time_limit(5m)
  with_server(() => {
    (ann, truck) = (add_crew("ann").with_header("idempotency-key", "k"), add_truck("A", 4000))
    _ = simulate(() => load(ann, truck, 500, 500))
    expect load(ann, truck, 500, 500).status() == 201
    expect liters_in(truck) == "1000.000"
  })
}

test "any entry that's sent several times at once with one key counts once" {
  with_server(() => {
    (ann, truck) = (add_crew("ann"), add_truck("A", 4000))
    _ = (load(ann, truck, 500, 500), add_departure("XY1", "09:30"))
    (kind, body, left) = each(
      ("loads", `{"water_liters":100}`, "1100.000"),
      ("drains", `{"liters":100}`, "900.000"),
      ("sprays", `{"departure_id":1,"liters":100}`, "900.000"),
      ("readings", `{"percent":45,"liters":800}`, "800.000"),
    )

    retrier = ann.with_header("idempotency-key", "k")
    replies = tasks.map_index(3, _ => retrier.post("/trucks/{truck}/{kind}", body))
    last = retrier.post("/trucks/{truck}/{kind}", body)
    expect last.status() == 201 and replies.all(reply => reply.body == last.body)
    expect ann.get("/trucks/{truck}/entries").int_at("items.size") == 2 and liters_in(truck) == left
  })
}

test "a load isn't lost to a check-in, a check-out or a new name that's saved at the same time" {
  with_server(() => {
    (ann, truck) = (add_crew("ann"), add_truck("A", 4000))
    statuses = tasks.map_index(5, i => match i {
      0 => ann.put("/trucks/{truck}/visit", `{"target_percent":45}`).status()
      1 => admin().patch("/trucks/{truck}", `{"name":"B"}`).status()
      2 => ann.delete("/trucks/{truck}/visit").status()
      else => load(ann, truck, 500, 500).status()
    })

    expect statuses == [204, 200, 204, 201, 201]
    expect liters_in(truck) == "2000.000" and ann.get("/trucks/{truck}").text_at("name") == "B"
  })
}

test "voiding entries, latest first, puts the tank back as it was" {
  with_server(() => {
    (ann, truck, other) = (add_crew("ann"), add_truck("A", 4000), add_truck("B", 4000))
    first = load(ann, truck, 600, 400)
    second = ann.post("/trucks/{truck}/readings", `{"percent":6,"liters":900}`)
    _ = load(ann, other, 1, 1)
    expect request_void(ann, first).text_at("code") == "not_latest"

    for _ in 0..2 {
      expect request_void(ann, second).json_at("is_void") == "true"
      expect ann.get("/trucks/{truck}").json_at("tank") == first.json_at("tank_after")
    }

    expect request_void(ann, first).status() == 200
    expect liters_in(truck) == "0.000" and liters_in(other) == "2.000"
    expect ann.get("/trucks/{truck}/entries").int_at("items.size") == 2
  })
}

test "a void that races a load never loses the load" {
  with_server(() => {
    (ann, truck) = (add_crew("ann"), add_truck("A", 4000))
    mistake = load(ann, truck, 500, 500)
    replies = tasks.map_index(2, i => {
      if i == 0 { request_void(ann, mistake) } else { load(ann, truck, 10, 10) }
    })

    expect liters_in(truck) == if replies[0].status() == 200 { "20.000" } else { "1020.000" }
  })
}

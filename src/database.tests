import keys
import sql { Sql }
import server/scenarios
import server/test_db
import ./main
import ./scenes { admin }

with scenarios
with Keys, keys.KeyChecks = scenes.fake_keys()

// Each flight was sprayed at 45%, and is named for what has happened since.
const old_rows: Sql = """
  insert into band values (-10, 0, 45, 50), (-25, -10, 55, 65);
  insert into forecast_period values
    ('2027-03-01 06:00Z', '2027-03-01 12:00Z', -15, 'frost'),
    ('2027-03-01 12:00Z', '2027-03-01 13:00Z', -10, 'frost'),
    ('2027-03-01 13:00Z', '2027-03-01 14:00Z', -30, 'frost');
  insert into truck (name, capacity) values ('A', 4000);
  insert into departure (flight, size, departs_at) values
    ('left', 'regional', '2027-03-01 07:00Z'),
    ('colder', 'regional', '2027-03-01 11:00Z'),
    ('voided', 'regional', '2027-03-01 11:10Z'),
    ('flagged', 'regional', '2027-03-01 11:20Z'),
    ('suited', 'regional', '2027-03-01 12:00Z'),
    ('no band', 'regional', '2027-03-01 13:00Z'),
    ('no forecast', 'regional', '2027-03-01 14:00Z');
  insert into entry (
    truck_id, kind, liters, concentrate, recorded_by, capacity, volume, mixture_parts,
    mixture_whole, loaded, sprayed, drained, corrections, departure_id, round, size, is_partial,
    is_void, is_out_of_range)
  select 1, 'spray', 0.001, 0, 1, 4000, 0, 45, 100, 0, 0, 0, 0, id, 1, size, false,
    flight = 'voided', nullif(flight = 'flagged', false)
  from departure
  """

test "an upgrade starts again just the flights to come whose sprays the table rules out" {
  test_db.run(main.main, Migrations.steps[..14], inserts: [old_rows], () => {
    listed = admin().get("/departures")
    expect List.filled_by(7, i => listed.int_at("items.{i}.round")) == [1, 2, 1, 1, 1, 2, 1]
    expect admin().get("/departures?status=sprayed").int_at("items.size") == 3
  })
}

// Each flight has its own truck, a spray and then an order, and is named for that spray. There's no
// forecast, so an order that has no other reason to be held is `out_of_range`.
const old_orders: Sql = """
  insert into departure (flight, size, departs_at)
  select name, 'regional', '2027-03-01 09:40Z'
  from unnest(array['counts', 'void', 'void and whole', 'void and flagged', 'void and retyped']) name;
  insert into truck (name, capacity) select flight, 4000 from departure order by id;
  insert into entry (
    truck_id, kind, liters, concentrate, recorded_by, capacity, volume, mixture_parts,
    mixture_whole, loaded, sprayed, drained, corrections, departure_id, round, size, is_partial,
    is_void, is_out_of_range)
  select least(n, 5), 'spray', 0.001, 0, 1, 4000, 0, 45, 100, 0, 0, 0, 0, least(n, 5), 1,
    'regional', n <> 3, n between 2 and 5, n = 4
  from generate_series(1, 6) n;
  insert into spray_order (
    departure_id, truck_id, liters, starts_at, ends_at, round, size, departs_at, last_entry_id,
    last_order_id)
  select id, id, 50, '2027-03-01 09:10Z', '2027-03-01 09:20Z', 1, size, departs_at, 6, 0
  from departure order by id
  """

fn orders_with_changed_flights() -> List<Int> {
  listed = admin().get("/orders")
  [1, 2, 3, 4, 5].filter(id => listed.text_at("items.{id - 1}.reason") == "flight_changed")
}

test "an order from before an upgrade is held if a void spray may have counted at its dispatch" {
  test_db.run(main.main, Migrations.steps[..16], inserts: [old_orders], () => {
    expect orders_with_changed_flights() == [2]
    expect admin().post("/entries/1/void", "").status() == 200
    expect orders_with_changed_flights() == [1, 2]
  })
}

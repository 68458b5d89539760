import keys
import sql { Sql }
import server/scenarios
import server/test_db
import ./main
import ./scenes { admin }

with scenarios
with Keys, keys.KeyChecks = scenes.fake_keys()

// Each flight was sprayed at 45%, and is named for what has happened since.
const old_rows: Sql = """
  insert into band values (-10, 0, 45, 50), (-25, -10, 55, 65);
  insert into forecast_period values
    ('2027-03-01 06:00Z', '2027-03-01 12:00Z', -15, 'frost'),
    ('2027-03-01 12:00Z', '2027-03-01 13:00Z', -10, 'frost'),
    ('2027-03-01 13:00Z', '2027-03-01 14:00Z', -30, 'frost');
  insert into truck (name, capacity) values ('A', 4000);
  insert into departure (flight, size, departs_at) values
    ('left', 'regional', '2027-03-01 07:00Z'),
    ('colder', 'regional', '2027-03-01 11:00Z'),
    ('voided', 'regional', '2027-03-01 11:10Z'),
    ('flagged', 'regional', '2027-03-01 11:20Z'),
    ('suited', 'regional', '2027-03-01 12:00Z'),
    ('no band', 'regional', '2027-03-01 13:00Z'),
    ('no forecast', 'regional', '2027-03-01 14:00Z');
  insert into entry (
    truck_id, kind, liters, concentrate, recorded_by, capacity, volume, mixture_parts,
    mixture_whole, loaded, sprayed, drained, corrections, departure_id, round, size, is_partial,
    is_void, is_out_of_range)
  select 1, 'spray', 0.001, 0, 1, 4000, 0, 45, 100, 0, 0, 0, 0, id, 1, size, false,
    flight = 'voided', nullif(flight = 'flagged', false)
  from departure
  """

test "an upgrade starts again just the flights to come whose sprays the table rules out" {
  test_db.run(main.main, Migrations.steps[..14], inserts: [old_rows], () => {
    listed = admin().get("/departures")
    expect List.filled_by(7, i => listed.int_at("items.{i}.round")) == [1, 2, 1, 1, 1, 2, 1]
    expect admin().get("/departures?status=sprayed").int_at("items.size") == 3
  })
}

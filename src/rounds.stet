// Which sprays count toward deicing a flight, and when it has to start again. A flight is sprayed
// in rounds. Starting again begins a new one, so the earlier sprays stop counting on it, and stay
// in the log as they are.
import sql { Row }
import server/db { Tx }
import server/http { SignedIn }
import server/row_ids { Id }
import ./access { Departures, Entries, Trucks }
import ./fluid/mixture { Mixture, Percent }
import ./saved_outlook

// ## Which sprays count

// The sprays that were out of range when they were recorded.
pub fn flagged_sprays() -> sql.Rows<Entries> {
  access.entries().where("is_out_of_range and not is_void")
}

// The sprays that count in their own round. A flagged one doesn't, and it spoils those before it.
pub fn counted_sprays() -> sql.Rows<Entries> {
  access.entries().where("""
    kind = 'spray' and not is_void and not exists (
      select 1 from {flagged_sprays()} bad
      where bad.departure_id = entry.departure_id and bad.round = entry.round
        and bad.id >= entry.id)
    """)
}

data FlightSprays is Row { departure_id: Int, sprays: List<Int> }

// Returns the ids of the sprays that count on each of these flights now, if it has any.
pub fn sprays_counted_on(edit tx: Tx, flights: [Id<Departures>]) -> Map<Int, List<Int>> {
  found = tx.all<FlightSprays>("""
    select flight.id as departure_id, array_agg(spray.id) as sprays
    from {access.departures()} flight join {counted_sprays()} spray
      on spray.departure_id = flight.id and spray.round = flight.round
    where flight.id = any({flights}) group by flight.id
    """)
  Map.of(found, each => (each.departure_id, each.sprays))
}

// ## Starting again

pub fn start_again(caller: SignedIn<Text>, edit tx: Tx, flights: [Id<Departures>]) {
  tx.execute(
    "update {access.departures_for_crew(caller)} set round = round + 1 where id = any({flights})"
  )
}

// The next three keep rule 7 of NOTES.md. One of them has to follow, in the same transaction, any
// change to which sprays count or to what they're judged by.

// For a new table or forecast.
pub fn recheck_every_flight(caller: SignedIn<Text>, edit tx: Tx) {
  coats = coats_on_coming_flights(edit tx, counted_sprays())
  start_unsuited_again(caller, edit tx, coats)
}

// For a flight that has changed, or whose spoiled sprays count again.
pub fn recheck_flight(caller: SignedIn<Text>, edit tx: Tx, flight: Id<Departures>) {
  coats = coats_on_coming_flights(edit tx, counted_sprays().where("departure_id = {flight}"))
  start_unsuited_again(caller, edit tx, coats)
}

// Judges a truck's latest sprays by the strength that a reading has found, and not by what the
// books had. It looks back as far as a load, which changed the fluid, or an earlier reading, which
// has already spoken for the sprays before it.
pub fn recheck_after_reading(
  caller: SignedIn<Text>,
  edit tx: Tx,
  truck: Id<Trucks>,
  reading: Int,
  found: Percent,
) {
  sprays = counted_sprays().where("""
    truck_id = {truck} and id > (
      select max(earlier.id) from {access.entries()} earlier
      where earlier.truck_id = {truck} and earlier.id < {reading}
        and earlier.kind in ('load', 'reading') and not earlier.is_void)
    """)
  booked = coats_on_coming_flights(edit tx, sprays)
  as_found = booked.map(coat => Coat { ..coat, mixture: Mixture.from_percent(found) })
  start_unsuited_again(caller, edit tx, as_found)
}

// What one spray has left on a flight.
data Coat is Row { departure_id: Id<Departures>, departs_at: Moment, mixture: Mixture }

// Returns a coat for each of these sprays that's in the current round of a flight still to come.
fn coats_on_coming_flights(edit tx: Tx, sprays: sql.Rows<Entries>) -> List<Coat> {
  tx.all<Coat>("""
    select spray.departure_id, flight.departs_at, spray.mixture_parts, spray.mixture_whole
    from {access.departures()} flight join {sprays} spray
      on spray.departure_id = flight.id and spray.round = flight.round
    where flight.departs_at > {Clock.now()}
    """)
}

// Starts a flight again if a spray of one of its coats would now be flagged.
fn start_unsuited_again(caller: SignedIn<Text>, edit tx: Tx, coats: [Coat]) {
  if coats.is_empty() { return }

  expected = saved_outlook.load(edit tx)
  unsuited = coats.filter(coat => expected.rules_out(coat.mixture, coat.departs_at) == true)
  start_again(caller, edit tx, unsuited.map(coat => coat.departure_id))
}

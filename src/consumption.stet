// Learns from the log how much each size of aircraft uses in each kind of weather.
import json { Json }
import server/db { Tx }
import server/http { SignedIn }
import server/verbs { Verbs }
import ./planning/aircraft { AircraftSize }
import ./planning/estimate { PositiveLiters }
import ./planning/outlook { Weather }
import ./rounds

pub fn add_routes(edit router: http.Router<Text>) {
  router.query("GET /consumption", show_consumption)
}

data Rate is Json {
  size: AircraftSize,
  weather: Weather,
  liters_per_flight: PositiveLiters,
  flights_learned_from: Int,
}

// There's a rate for every size in every kind of weather.
pub type Consumption { items: List<Rate> }
pub Consumption is Json

pub fn Consumption.liters_for(self, size: AircraftSize, weather: Weather) -> PositiveLiters {
  @items.first_where(rate => rate.size == size and rate.weather == weather)?.liters_per_flight
    else panic("every pair has a rate")
}

pub fn learn(edit tx: Tx) -> Consumption {
  var items = List<Rate>()
  for size in AircraftSize.all {
    for weather in Weather.all {
      recent = recent_flights(edit tx, size, weather)
      liters_per_flight = estimate.liters_per_flight(size, weather, recent)
      items.push(Rate { size, weather, liters_per_flight, flights_learned_from: recent.size })
    }
  }

  Consumption { items }
}

// Returns what each flight used in all, however many trucks sprayed it. It's filed under the size
// and the weather of the first spray that wasn't partial.
fn recent_flights(edit tx: Tx, size: AircraftSize, weather: Weather) -> List<PositiveLiters> {
  sprays = rounds.counted_sprays()
  tx.all<PositiveLiters>("""
    select (
      select coalesce(sum(part.liters), 0) from {sprays} part
      where part.departure_id = finish.departure_id and part.round = finish.round)
    from {sprays} finish
    where finish.size = {size} and finish.weather = {weather} and finish.id = (
      select min(part.id) from {sprays} part
      where part.departure_id = finish.departure_id and part.round = finish.round
        and not part.is_partial)
    order by finish.id desc limit {estimate.flights_remembered}
    """)
}

fn show_consumption(_: SignedIn<Text>, edit tx: Tx) -> Consumption { learn(edit tx) }

// Crews record the fluid that they used on a flight.
import json { Json }
import server/db { Tx }
import server/http { Created, SignedIn }
import server/row_ids { Id }
import server/verbs { Verbs }
import ./access { Departures, Trucks }
import ./departures
import ./entries { EntryView, SprayDetails }
import ./fluid/mixture { Volume }
import ./orders
import ./planning/outlook { Weather }
import ./saved_outlook
import ./trucks

pub fn add_routes(edit router: http.Router<Text>) {
  router.change("POST /trucks/:id/sprays", record_spray)
}

data NewSpray is Json {
  departure_id: Id<Departures>,
  liters: Volume,
  weather: Weather?,  // What the crew saw, if that isn't what was forecast.
  is_partial: Bool = false,
}

// A spray with the wrong mixture has still happened, so it's flagged and not refused.
fn record_spray(
  caller: SignedIn<Text>,
  edit tx: Tx,
  id: Id<Trucks>,
  new: NewSpray,
) -> Created<EntryView> {
  truck = trucks.find(edit tx, id)
  departure = departures.find(edit tx, new.departure_id)
  expected = saved_outlook.load(edit tx)
  leaves_at = departures.leaves_at(departure.departs_at, Clock.now())
  ordered = orders.trucks_ordered_to(edit tx, departure.id)

  // Which orders are held depends on the whole fleet, so that's only read if it could matter.
  is_partial = new.is_partial
    or (ordered.any(other => other != truck.id)
      and orders.load_facts(edit tx, Clock.now())
        .leaves_a_share(departure.id, truck.id, new.liters))

  details = SprayDetails {
    liters: new.liters,
    departure_id: departure.id,
    round: departure.round,
    size: departure.size,
    weather: new.weather else expected.period_at(leaves_at)?.weather,
    is_partial,
    is_out_of_range: expected.rules_out(truck.tank.mixture, leaves_at),
  }

  entry = entries.record(caller, edit tx, truck, :spray(details))
  if ordered.has(truck.id) and details.is_out_of_range != true {
    orders.mark_done(caller, edit tx, truck.id, departure.id, entry.id, entry.recorded_at)
  }

  Created(entry)
}

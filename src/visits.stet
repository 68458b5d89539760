// Crews check in at the refill station, so that the plan keeps a visit that's under way. Recording
// a load ends the visit, unless it's partial.
import error
import json { Json }
import server/db { Tx }
import server/http { SignedIn }
import server/row_ids { Id }
import server/verbs { Verbs }
import ./access { Trucks }
import ./airport
import ./fluid/mixture { Percent }
import ./trucks { Truck }

pub fn add_routes(edit router: http.Router<Text>) {
  router.change("PUT /trucks/:id/visit", check_in)
  router.change("DELETE /trucks/:id/visit", check_out)
}

data CheckIn is Json { target_percent: Percent }

// A second check-in changes the target, and keeps the time of the first.
fn check_in(caller: SignedIn<Text>, edit tx: Tx, id: Id<Trucks>, wanted: CheckIn) {
  truck = trucks.find(edit tx, id)
  if truck.visit() is none {
    occupied = trucks.all(edit tx).count(other => other.visit() is not none)
    if occupied >= airport.load(edit tx).refill_bays {
      fail error.conflict("Every bay is taken.", code: "station_full")
    }
  }

  arrived = Truck {
    ..truck,
    checked_in_at: truck.checked_in_at else Clock.now(),
    target_percent: wanted.target_percent,
  }

  tx.save(access.trucks_for_crew(caller), truck, arrived)
}

fn check_out(caller: SignedIn<Text>, edit tx: Tx, id: Id<Trucks>) {
  truck = trucks.find(edit tx, id)
  tx.save(access.trucks_for_crew(caller), truck, truck.checked_out())
}

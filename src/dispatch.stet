// Turns the plan's next sprays into orders, so that they stay with their crews.
import json { Json }
import server/db { Tx }
import server/http { Staff }
import server/verbs { Verbs }
import ./departures { Departure }
import ./holds { FlightAtDispatch }
import ./orders { NewOrder, OrderView }
import ./plan { Situation }
import ./plan_view { DepartureView }

pub fn add_routes(edit router: http.Router<Text>) {
  // The plan has to be made inside the transaction, where it can't be given to another thread.
  router.with(http.Options { cpu: 3s }, group => group.change("POST /dispatch", dispatch))
}

type Lead = Int where 1 <= it <= 60

data Wanted is Json { minutes: Lead }
data Dispatched is Json { orders: List<OrderView> }

fn dispatch(staff: Staff<Text>, edit tx: Tx, wanted: Wanted) -> Dispatched {
  now = Clock.now()
  situation = plan.load_situation(edit tx, now)
  orders.withdraw(staff, edit tx, situation.facts.review().held.keys())

  // Held orders take no time or fluid, so the plan is the same without them.
  var new = List<NewOrder>()
  for i, planned in situation.plan().departures {
    new.append(orders_for(situation, situation.departures[i], planned, now + 1m * wanted.minutes))
  }

  Dispatched { orders: orders.give(staff, edit tx, new.sorted_by(order => order.starts_at)) }
}

// A flight's sprays are ordered together or not at all.
fn orders_for(
  situation: Situation,
  departure: Departure,
  planned: DepartureView,
  last_start: Moment,
) -> List<NewOrder> {
  is_ready = planned.sprays.all(spray => {
    spray.order_id is none and spray.starts_at <= last_start and not spray.needs_top_up
  })

  if not is_ready { return [] }
  leaves_at = departures.leaves_at(departure.departs_at, situation.facts.now)
  forecast = situation.facts.outlook.period_at(leaves_at)
  planned.sprays.map(spray => NewOrder {
    departure_id: departure.id,
    truck_id: spray.truck_id,
    liters: spray.liters,
    starts_at: spray.starts_at,
    ends_at: spray.ends_at,
    made_for: FlightAtDispatch {
      round: departure.round,
      size: departure.size,
      departs_at: departure.departs_at,
      weather: some(forecast?.weather else panic("a flight with sprays has a forecast")),
    },
  })
}

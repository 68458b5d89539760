import ./fluid/mixture { Liters }
import ./fluid/tank { Tank }
import ./planning/outlook { Band, Period }
import ./planning/times { minute }

// It's for 100 liters, and its id is made of its flight's and its truck's. Flights leave at 60.
fn order_of(flight: Int, truck: Int, starts: Int) -> Outstanding {
  Outstanding {
    id: 10 * flight + truck,
    departure_id: Id<Departures>(flight),
    truck_id: Id<Trucks>(truck),
    liters: 100,
    starts_at: minute(starts),
    ends_at: minute(starts + 10),
    made_for: FlightAtDispatch {
      round: 1,
      size: :regional,
      departs_at: minute(60),
      weather: :frost,
    },
    flight: FlightNow { status: :waiting, round: 1, size: :regional, departs_at: minute(60) },
    is_flagged_since: false,
    relies_on_void_spray: false,
    previous_done_at: none,
  }
}

// The trucks have these liters, of a mixture that suits the weather until minute 300.
fn facts_of(levels: [Int], orders: [Outstanding], now: Moment = minute(0)) -> Facts {
  Facts {
    now,
    airport: Airport { refill_bays: 1, refill_minutes: 20, spray_minutes: 10, window_minutes: 30 },
    outlook: Outlook {
      bands: [Band { from_celsius: -10, below_celsius: 0, min_percent: 40, max_percent: 50 }],
      periods: [
        Period { starts_at: minute(0), ends_at: minute(300), celsius: -5, weather: :frost },
      ],
    },
    trucks: List.filled_by(levels.size, id => Truck {
      id: Id<Trucks>(id),
      name: "T{id}",
      is_in_service: true,
      tank: Tank(1000).after(:reading(45, Liters(levels[id]))),
      checked_in_at: none,
      target_percent: none,
    }),
    orders: orders.sorted_by(order => (order.starts_at, order.id)),
  }
}

fn Facts.held(self) -> List<(Int, Reason)> {
  @review().held.map((id, reason) => (id, reason)).sorted_by(((id, _)) => id)
}

fn Facts.spans(self) -> List<Span> { @review().rosters[0].map(slot => slot.span) }

test "a held order has the first reason that fits" {
  var facts = facts_of([99, 100], [order_of(1, 0, 30), order_of(1, 1, 30)])
  expect facts.held() == [(10, :not_enough_fluid), (11, :other_share)]
  facts.outlook.bands.clear()
  expect facts.held() == [(10, :out_of_range), (11, :out_of_range)]
  facts.trucks[0].is_in_service = false
  expect facts.held() == [(10, :truck_away), (11, :out_of_range)]
  for edit order in facts.orders { order.flight.status = :canceled }
  expect facts.held() == [(10, :flight_changed), (11, :flight_changed)]
}

test "a truck that has never been filled is short of fluid, and not out of range" {
  var facts = facts_of([0], [order_of(1, 0, 30)])
  facts.trucks[0].tank = Tank(1000)
  expect facts.held() == [(10, :not_enough_fluid)]
}

test "a new time holds an order unless its window contains all of it" {
  departs = each(39, 40, 59, 61)
  var moved = order_of(1, 0, 30)
  moved.flight.departs_at = minute(departs)
  expect facts_of([100], [moved]).held().is_empty() == (40 <= departs <= 60)

  // This one was late when it was dispatched.
  expect facts_of([100], [order_of(1, 0, 55)]).held().is_empty()
}

test "only worse weather holds an order, and not one that doesn't know what it was made for" {
  weathers: List<Weather> = [:frost, :light_snow, :moderate_snow, :heavy_snow, :freezing_rain]
  (then, now) = (each(0..5), each(0..5))
  var facts = facts_of([100], [order_of(1, 0, 30)])
  facts.orders[0].made_for.weather = weathers[then]
  facts.outlook.periods[0].weather = weathers[now]
  expect facts.held() == if now > then { [(10, :flight_changed)] } else { [] }

  facts.orders[0].made_for.weather = none
  expect facts.held().is_empty()
}

test "an order is held once its flight is more than three hours overdue" {
  expect facts_of([100], [order_of(1, 0, 30)], minute(240)).held().is_empty()
  expect facts_of([100], [order_of(1, 0, 30)], minute(240) + 1us).held() == [(10, :flight_changed)]
}

test "an order only overruns once its time is up" {
  orders = [order_of(1, 0, 30), order_of(2, 0, 40)]
  expect facts_of([200], orders, minute(40) - 1s).spans()
    == [Span(minute(30), 10m), Span(minute(40), 10m)]
  expect facts_of([200], orders, minute(40)).spans()
    == [Span(minute(30), 11m), Span(minute(41), 10m)]
}

test "a share that's held for another's sake takes no time or fluid" {
  orders = [order_of(1, 0, 30), order_of(2, 0, 35), order_of(1, 1, 50)]
  expect facts_of([100, 100], orders).held() == [(20, :not_enough_fluid)]
  expect facts_of([100, 0], orders).held() == [(10, :other_share), (11, :not_enough_fluid)]
  expect facts_of([100, 0], orders).spans() == [Span(minute(35), 10m)]
}

test "a truck's earlier order keeps its fluid, even from a flight that began sooner" {
  orders = [order_of(1, 0, 30), order_of(2, 1, 40), order_of(1, 1, 50)]
  expect facts_of([100, 100], orders).held() == [(10, :other_share), (11, :not_enough_fluid)]
}

test "trucks that take two flights in opposite orders do as many as they can" {
  orders = [order_of(1, 0, 30), order_of(2, 0, 40), order_of(2, 1, 30), order_of(1, 1, 40)]
  expect facts_of([200, 200], orders).spans() == [Span(minute(30), 10m), Span(minute(40), 10m)]
  expect facts_of([100, 100], orders).held() == [(10, :not_enough_fluid), (11, :not_enough_fluid)]
}

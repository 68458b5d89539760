// What README.md and NOTES.md say of the orders that are neither done nor withdrawn, with none of
// the service's code. Fluid is in milliliters.
import ./fluid/mixture { Percent }
import ./plan_model { Morning }
import ./planning/outlook { Weather }

// `done_before` is when the last of its truck's earlier orders was done.
pub data Order {
  id: Int,
  flight: Int,
  truck: Int,
  amount: Int,
  starts_at: Moment,
  weather: Weather?,
  has_flight_changed: Bool = false,
  done_before: Moment? = none,
}

pub data Expected {
  order: Order,
  starts_at: Moment,
  ends_at: Moment,
  least: Percent,
  most: Percent,
}

pub data Standings { open: List<Expected> = [], held: Map<Int, Text> = Map() }

type Hold = flight_changed | truck_away | out_of_range | not_enough_fluid

const mildest_first: List<Weather> = [
  :frost,
  :light_snow,
  :moderate_snow,
  :heavy_snow,
  :freezing_rain,
]

fn rank_of(weather: Weather) -> Int { mildest_first.find(weather) else panic("it's listed") }

// Judges every order by a guess at which others are open, until the guess is borne out.
pub fn standings(morning: Morning) -> Standings {
  var guess = List<Order>()
  for _ in 0..=morning.orders.size {
    var found = Standings {}
    for order in morning.orders {
      found.open.push(judge(morning, order, guess) catch hold {
        found.held[order.id] = hold.name
        continue
      })
    }

    stuck = morning.orders.filter(order => found.held.has(order.id)).map(order => order.flight)
    for order in morning.orders {
      if stuck.has(order.flight) { _ = found.held.get_or_insert(order.id, "other_share") }
    }

    found.open.retain(each => not stuck.has(each.order.flight))
    open = found.open.map(each => each.order)
    if open == guess { return found }
    guess = open
  }

  panic("these orders wait for each other in a cycle")
}

fn judge(morning: Morning, order: Order, open: [Order]) -> Expected {
  flight =
    morning.flights.first_where(each => each.id == order.flight) else fail Hold.flight_changed
  if order.has_flight_changed or morning.now - flight.departs_at > 180m { fail Hold.flight_changed }

  leaves_at = max(flight.departs_at, morning.now)
  forecast = morning.periods.first_where(each => each.starts_at <= leaves_at < each.ends_at)
  if forecast is some(period)
      and order.weather is some(then)
      and rank_of(then) < rank_of(period.weather) {
    fail Hold.flight_changed
  }

  vehicle = morning.vehicles.first_where(each => each.id == order.truck) else panic("it's listed")
  if vehicle.check_in is not none or not vehicle.is_in_service { fail Hold.truck_away }

  queue = (
    open.filter(other => other.truck == order.truck and other.id != order.id) + [order]
  ).sorted_by(each => (each.starts_at, each.id))
  var starts_at = order.starts_at, ends_at: Moment? = none, left = vehicle.fluid.volume
  for each in queue {
    starts_at = [some(each.starts_at), each.done_before, ends_at].filter_map(at => at).max()
      else panic("it has a start")
    has_overrun = morning.now - starts_at >= 1m * morning.spray_minutes
    ends_at = if has_overrun { morning.now + 1m } else { starts_at + 1m * morning.spray_minutes }
    left -= each.amount
    if each.id == order.id { break }
  }

  end = ends_at else panic("it's in the queue")
  need = morning.need_until(flight, max(end, flight.departs_at)) catch _ { fail Hold.out_of_range }
  if vehicle.fluid.volume > 0 and not vehicle.fluid.is_between(need.least, need.most) {
    fail Hold.out_of_range
  }

  if left < 0 { fail Hold.not_enough_fluid }
  Expected { order, starts_at, ends_at: end, least: need.least, most: need.most }
}

// What the log should come to, by README.md and NOTES.md. Each answer replays it from the start,
// with none of the service's code. Fluid is in milliliters.
import ./fluid/mixture { Percent }
import ./order_model { Order }
import ./plan_model { CheckIn, Flight, Fluid, Morning, Vehicle }
import ./planning/aircraft { AircraftSize }
import ./planning/outlook { Band, Period, Weather }

// Trucks have the ids from 1 up, and the station has its first settings.
pub const truck_count = 3
pub const first_capacity = 20_000_000

pub data Spray {
  flight: Int,
  round: Int,
  size: AircraftSize,
  weather: Weather?,
  amount: Int,
  is_partial: Bool,
  is_out_of_range: Bool,
  fluid: Fluid,
}

pub type Deed =
  | load(concentrate: Int, water: Int, is_partial: Bool)
  | drain(Int)
  | reading(Percent, Int?)
  | spray(Spray)

// `capacity` is the truck's when the entry was made.
pub data Record { id: Int, truck: Int, deed: Deed, capacity: Int, is_void: Bool = false }

pub data Listing {
  id: Int,
  size: AircraftSize,
  departs_at: Moment,
  round: Int = 1,
  is_canceled: Bool = false,
}

// An order, with its flight, that flight's coat and weather, and the size of the log, as they were
// at its dispatch.
pub data Given {
  id: Int,
  dispatch: Int,
  flight: Listing,
  coat: Coat,
  weather: Weather?,
  log_size: Size,
  truck: Int,
  amount: Int,
  starts_at: Moment,
  fate: Fate = :outstanding,
}

pub type Fate = outstanding | withdrawn | done(entry: Int, at: Moment)

pub data History {
  bands: List<Band>,
  periods: List<Period> = [],
  starting_figures: Map<(AircraftSize, Weather), Int>,
  flights: List<Listing> = [],
  changed_capacities: Map<Int, Int> = Map(),
  out_of_service: Set<Int> = Set(),
  check_ins: Map<Int, CheckIn> = Map(),
  log: List<Record> = [],
  orders: List<Given> = [],
}

pub fn History.period_at(self, at: Moment) -> Period? {
  @periods.first_where(period => period.starts_at <= at < period.ends_at)
}

pub fn History.band_at(self, at: Moment) -> Band? {
  period = try @period_at(at)
  @bands.first_where(band => band.from_celsius <= period.celsius < band.below_celsius)
}

// Where there's a forecast temperature, a spray needs a band that allows it.
pub fn History.would_flag(self, fluid: Fluid, at: Moment) -> Bool {
  is_allowed = @band_at(at) is some(band) and fluid.is_between(band.min_percent, band.max_percent)
  @period_at(at) is not none and not is_allowed
}

// ## Tanks

pub data Account {
  fluid: Fluid = Fluid {},
  loaded: Int = 0,
  sprayed: Int = 0,
  drained: Int = 0,
  corrections: Int = 0,
}

pub fn History.capacity_of(self, truck: Int) -> Int {
  @changed_capacities.get(truck) else first_capacity
}

pub fn fluid_after(fluid: Fluid, deed: Deed, capacity: Int) -> Fluid {
  match deed {
    :load(concentrate, water, _) => fluid.mixed_with(concentrate, water, capacity)
    :drain(amount) => fluid.without(amount)
    :spray(spray) => fluid.without(spray.amount)
    :reading(percent, level) => Fluid {
      volume: level else fluid.volume,
      parts: percent.units,
      whole: 1000,
    }
  }
}

pub fn History.account_of(self, truck: Int) -> Account {
  var account = Account {}
  for record in @log {
    if record.truck != truck or record.is_void { continue }
    fluid = fluid_after(account.fluid, record.deed, record.capacity)
    gone = account.fluid.concentrate() - fluid.concentrate()
    account.fluid = fluid
    match record.deed {
      :load(concentrate, _, _) => account.loaded += concentrate
      :drain(_) => account.drained += gone
      :spray(_) => account.sprayed += gone
      :reading(_, _) => account.corrections += gone
    }
  }

  account
}

// Whether the truck's fluid would still fit in its tank without this entry.
pub fn History.fits_without(self, entry: Record) -> Bool {
  rest = History { ..self, log: @log.filter(record => record.id != entry.id) }
  rest.account_of(entry.truck).fluid.volume <= @capacity_of(entry.truck)
}

// ## Departures

// One round of spraying on one aircraft. `finish` is the entry that finished it.
pub data Coat {
  amount: Int = 0,
  entries: List<Int> = [],
  fluids: List<Fluid> = [],
  finish: (Int, Spray)? = none,
  was_spoiled: Bool = false,
}

fn History.coats(self) -> Map<(Int, Int), Coat> {
  var coats = Map<(Int, Int), Coat>()
  for record in @log {
    :spray(spray) = record.deed else continue
    if record.is_void { continue }

    edit coat = coats.get_or_insert((spray.flight, spray.round), Coat {})
    if spray.is_out_of_range {
      coat = Coat { was_spoiled: true }
    } else {
      coat.amount += spray.amount
      coat.entries.push(record.id)
      coat.fluids.push(spray.fluid)
      if coat.finish is none and not spray.is_partial { coat.finish = (record.id, spray) }
    }
  }

  coats
}

pub fn History.coat_of(self, flight: Listing) -> Coat {
  @coats().get((flight.id, flight.round)) else Coat {}
}

pub fn History.status_of(self, flight: Listing) -> Str {
  if flight.is_canceled { return "canceled" }
  if @coat_of(flight).finish is none { "waiting" } else { "sprayed" }
}

// Whatever has just happened, no flight that's still to come keeps a spray that would be flagged.
pub fn History.start_unsuited_again(edit self, now: Moment) {
  for i in 0..@flights.size {
    flight = @flights[i]
    is_unsuited = @coat_of(flight).fluids.any(fluid => @would_flag(fluid, flight.departs_at))
    if flight.departs_at > now and is_unsuited { @flights[i].round += 1 }
  }
}

// The truck is about to log a reading, which speaks for all that it has sprayed of that fluid.
pub fn History.call_back(edit self, truck: Int, found: Fluid, now: Moment) {
  var same_fluid = List<Int>()
  for record in @log {
    if record.truck != truck or record.is_void { continue }
    match record.deed {
      :load(_, _, _) | :reading(_, _) => same_fluid.clear()
      :spray(_) | :drain(_) => same_fluid.push(record.id)
    }
  }

  for i in 0..@flights.size {
    flight = @flights[i]
    had_some = @coat_of(flight).entries.any(entry => same_fluid.has(entry))
    is_unsuited = found.volume > 0 and @would_flag(found, flight.departs_at)
    if flight.departs_at > now and had_some and is_unsuited { @flights[i].round += 1 }
  }
}

// ## Learning

// What each finished flight of this size used in this weather, oldest first.
pub fn History.finished(self, size: AircraftSize, weather: Weather) -> List<Int> {
  var found = List<(Int, Int)>()
  for _, coat in @coats() {
    (entry, spray) = coat.finish else continue
    if spray.size == size and spray.weather == weather { found.push((entry, coat.amount)) }
  }

  found.sorted().map(((_, amount)) => amount)
}

pub fn History.estimate(self, size: AircraftSize, weather: Weather) -> Int {
  var amounts = copy @finished(size, weather).last_items(20)
  while amounts.size < 3 { amounts.push(@starting_figures[(size, weather)]) }
  amounts.sum().ceil_div(amounts.size).round_up(1000)
}

// ## Orders

// The spray is about to be logged.
pub fn History.leaves_a_share(self, truck: Int, spray: Spray, now: Moment) -> Bool {
  shares = @orders.filter(order => order.flight.id == spray.flight and order.fate is :outstanding)
  if shares.all(order => order.truck == truck) { return false }

  reasons = order_model.standings(@morning(now)).held
  held = shares.filter(order => reasons.has(order.id))
  shares.any(order => order.truck != truck and not reasons.has(order.id))
    or (held.any(order => order.truck == truck) and spray.amount < held.sum(order => order.amount))
}

pub fn History.do_order(edit self, truck: Int, spray: Spray, entry: Int, at: Moment) {
  for edit order in @orders {
    is_its_own = order.flight.id == spray.flight and order.truck == truck
    if is_its_own and order.fate is :outstanding and not spray.is_out_of_range {
      order.fate = :done(entry, at)
    }
  }
}

// The entry has just been voided.
pub fn History.undo_order(edit self, entry: Int) {
  i = @orders.find_where(order => order.fate is :done(by, _) and by == entry) else return
  (flight, dispatch) = (@orders[i].flight.id, @orders[i].dispatch)
  is_latest = @orders.all(other => other.flight.id != flight or other.dispatch <= dispatch)
  shares = @orders.filter(other => other.flight.id == flight and other.dispatch == dispatch)
  if shares.any(share => share.fate is :withdrawn) { return }
  if is_latest and @status_of(@listing_of(flight)) == "waiting" { @orders[i].fate = :outstanding }
}

pub fn History.listing_of(self, flight: Int) -> Listing {
  @flights.first_where(listing => listing.id == flight) else panic("it's listed")
}

fn History.has_lost_a_spray(self, given: Given) -> Bool {
  shares = @orders.filter(other => {
    other.flight.id == given.flight.id and other.dispatch == given.dispatch
  })

  @log.filter(record => record.is_void).any(record => {
    given.coat.entries.has(record.id)
      or shares.any(share => share.fate is :done(by, _) and by == record.id)
  })
}

fn History.order_from(self, given: Given) -> Order {
  (then, now) = (given.flight, @listing_of(given.flight.id))
  is_flagged = @log[given.log_size..].any(record => {
    not record.is_void
      and record.deed is :spray(spray)
      and spray.flight == now.id
      and spray.is_out_of_range
  })

  is_moved =
    now.departs_at != then.departs_at and not (10m <= now.departs_at - given.starts_at <= 30m)
  earlier = @orders.filter(other => {
    other.truck == given.truck and (other.starts_at, other.id) < (given.starts_at, given.id)
  })

  Order {
    id: given.id,
    flight: now.id,
    truck: given.truck,
    amount: given.amount,
    starts_at: given.starts_at,
    weather: given.weather,
    has_flight_changed: now.round != then.round
      or now.size != then.size
      or is_flagged
      or is_moved
      or @has_lost_a_spray(given),
    done_before: earlier
      .filter_map(other => if other.fate is :done(_, at) { at } else { none })
      .max(),
  }
}

// ## Planning

pub fn History.morning(self, now: Moment) -> Morning {
  var estimates = Map<(AircraftSize, Weather), Int>()
  for (size, weather), _ in @starting_figures {
    estimates[(size, weather)] = @estimate(size, weather)
  }

  waiting = @flights.filter(flight => @status_of(flight) == "waiting")
  Morning {
    now,
    bays: 1,
    refill_minutes: 20,
    spray_minutes: 10,
    window_minutes: 30,
    bands: @bands,
    periods: @periods,
    estimates,
    vehicles: List.filled_by(truck_count, i => Vehicle {
      id: i + 1,
      capacity: @capacity_of(i + 1),
      fluid: @account_of(i + 1).fluid,
      is_in_service: not @out_of_service.has(i + 1),
      check_in: @check_ins.get(i + 1),
    }),
    flights: waiting.sorted_by(flight => flight.departs_at).map(flight => Flight {
      id: flight.id,
      size: flight.size,
      departs_at: flight.departs_at,
      sprayed: @coat_of(flight).amount,
    }),
    orders: @orders.filter(order => order.fate is :outstanding).map(order => @order_from(order)),
  }
}

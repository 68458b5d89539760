// Draws mixed histories, sends them to the server, and compares its answers with the model's.
import json { Json }
import keys
import random { Rng }
import server/scenarios { Reply, wait }
import ./fluid/mixture { Liters, Percent, Tenths }
import ./history_model {
  Deed, Given, History, Listing, Record, Spray, first_capacity, fluid_after, truck_count,
}
import ./mornings { pick }
import ./order_model
import ./plan_model { CheckIn, Shown }
import ./planning/aircraft { AircraftSize }
import ./planning/outlook { Band, Period, Weather }
import ./scenes {
  add_truck, admin, dispatch_for, set_canceled, set_capacity, set_forecast, set_service, set_table,
  with_server,
}

with scenarios
with Keys, keys.KeyChecks = scenes.fake_keys()

const bands: List<Band> = [
  Band { from_celsius: -10, below_celsius: 5, min_percent: 40, max_percent: 50 },
  Band { from_celsius: -25, below_celsius: -10, min_percent: 45, max_percent: 60 },
]

// There are few of everything, so that entries often meet on one flight or one estimate.
data Shift { rng: Rng, sizes: List<AircraftSize>, weathers: List<Weather>, history: History }

fn Shift.new(seed: u64, sizes: [AircraftSize], weathers: [Weather]) -> Shift {
  _ = set_table(bands.map(band => json.encode(band)))
  starting_figures =
    Map.of(rates(), rate => ((rate.size, rate.weather), rate.liters_per_flight.units))
  var shift = Shift {
    rng: random.new(seed),
    sizes,
    weathers,
    history: History { bands, starting_figures },
  }

  shift.change_forecast()

  // The last truck starts out too weak for any weather.
  for truck in 1..=truck_count {
    expect add_truck("T{truck}", first_capacity / 1000) == truck
    concentrate = if truck < truck_count { 7_000_000 } else { 3_000_000 }
    shift.record(truck, :load(concentrate, 8_000_001, false))
  }

  for _ in 0..3 { shift.add_flight() }
  shift
}

fn Shift.add_flight(edit self, at: Moment? = none) {
  (name, size) = ("XY{@history.flights.size}", pick(edit @rng, @sizes))
  departs_at = at else @draw_time()
  body = json.object().put("flight", name).put("size", size).put("departs_at", departs_at)
  id = admin().post("/departures", body.finish()).int_at("id")
  @history.flights.push(Listing { id, size, departs_at })
}

// ## Steps

fn Shift.step(edit self) {
  truck = @rng.between(1, truck_count)
  flight = @rng.below(@history.flights.size)
  match @rng.below(25) {
    0..=8 => @spray(truck, flight)
    9 => @record(truck, :load(@draw_amount(), @draw_amount(), @rng.below(2) == 0))
    10 => @record(truck, :drain(@draw_amount()))
    11 => @record(truck, :reading(@draw_percent(), pick(edit @rng, [none, none, some(15_000_000)])))
    12..=14 => @void()
    15 | 16 => @respray(flight)
    17 => @change_flight(flight)
    18 => @change_forecast()
    19 => @check_in(truck)
    20 => @set_service(truck, @rng.below(3) > 0)
    21 => @change_table()
    22 | 23 => @change_capacity(truck)
    else => wait(20m)
  }

  @history.start_unsuited_again(Clock.now())
}

fn Shift.draw_amount(edit self) -> Int { pick(edit @rng, [1, 100_000, @rng.between(1, 600_000)]) }

fn Shift.draw_percent(edit self) -> Percent {
  Tenths.units(pick(edit @rng, [399, 450, 470, 500, 501]))
}

fn Shift.draw_time(edit self) -> Moment { Clock.now().round_down(20m) + 20m * @rng.between(-1, 6) }

fn Shift.spray(edit self, truck: Int, flight: Size, amount: Int? = none) {
  listing = @history.flights[flight]
  leaves_at = max(listing.departs_at, Clock.now())
  fluid = @history.account_of(truck).fluid
  seen: Weather? = if @rng.below(4) == 0 { pick(edit @rng, @weathers) } else { none }
  spray = Spray {
    flight: listing.id,
    round: listing.round,
    size: listing.size,
    weather: seen else @history.period_at(leaves_at)?.weather,
    amount: amount else @draw_amount(),
    is_partial: @rng.below(5) < 2,
    is_out_of_range: @history.would_flag(fluid, leaves_at),
    fluid,
  }

  @record(truck, :spray(spray), seen)
}

fn send(truck: Int, deed: Deed, seen: Weather?) -> Reply {
  body = json.object()
  (kind, filled) = match deed {
    :load(concentrate, water, is_partial) => (
      "loads",
      body
        .put("concentrate_liters", Liters.units(concentrate))
        .put("water_liters", Liters.units(water))
        .put("is_partial", is_partial),
    )
    :drain(amount) => ("drains", body.put("liters", Liters.units(amount)))
    :reading(percent, level) => (
      "readings",
      body.put("percent", percent).put("liters", level.map(amount => Liters.units(amount))),
    )
    :spray(spray) => (
      "sprays",
      body
        .put("departure_id", spray.flight)
        .put("liters", Liters.units(spray.amount))
        .put("is_partial", spray.is_partial)
        .put("weather", seen),
    )
  }

  admin().post("/trucks/{truck}/{kind}", filled.finish())
}

fn Shift.record(edit self, truck: Int, deed: Deed, seen: Weather? = none) {
  (before, capacity) = (@history.account_of(truck).fluid, @history.capacity_of(truck))
  has_no_fluid = before.volume == 0 and deed is :reading(_, none)
  after = fluid_after(before, deed, capacity)
  could_happen = 0 <= after.volume <= capacity and not has_no_fluid

  reply = send(truck, deed, seen)
  expect reply.status() == if could_happen { 201 } else { 409 }
  if could_happen {
    var booked = deed
    if edit booked is :spray(spray) {
      spray.is_partial = spray.is_partial or @history.leaves_a_share(truck, spray, Clock.now())
      expect reply.json_at("is_partial") == "{spray.is_partial}"
      at = json.decode<Moment>(reply.json_at("recorded_at"))
      @history.do_order(truck, spray, reply.int_at("id"), at)
    }

    if deed is :reading(_, _) { @history.call_back(truck, after, Clock.now()) }
    @history.log.push(Record { id: reply.int_at("id"), truck, deed: booked, capacity })
    if deed is :load(_, _, false) { _ = @history.check_ins.swap_remove(truck) }
  }
}

// It's one of the last few entries, which may be void already, or have a later one on its truck.
fn Shift.void(edit self) { @void_at(@history.log.size - 1 - @rng.below(3)) }

fn Shift.void_at(edit self, chosen: Size) {
  record = @history.log[chosen]
  is_latest = @history.log[chosen + 1..].all(later => later.truck != record.truck or later.is_void)
  is_allowed = record.is_void or (is_latest and @history.fits_without(record))
  expect admin().post("/entries/{record.id}/void", "").status()
    == if is_allowed { 200 } else { 409 }
  if is_allowed and not record.is_void {
    @history.log[chosen].is_void = true
    @history.undo_order(record.id)
  }
}

fn Shift.respray(edit self, flight: Size) {
  expect admin().post("/departures/{@history.flights[flight].id}/respray", "").status() == 200
  @history.flights[flight].round += 1
}

fn Shift.change_flight(edit self, flight: Size) {
  var listing = @history.flights[flight]
  change = match @rng.below(3) {
    0 => {
      listing.size = pick(edit @rng, @sizes)
      json.object().put("size", listing.size)
    }
    1 => {
      listing.departs_at = @draw_time()
      json.object().put("departs_at", listing.departs_at)
    }
    else => {
      listing.is_canceled = not listing.is_canceled
      json.object().put("is_canceled", listing.is_canceled)
    }
  }

  expect admin().patch("/departures/{listing.id}", change.finish()).status() == 200
  @history.flights[flight] = listing
}

fn Shift.check_in(edit self, truck: Int) {
  target: Percent = Tenths(@rng.between(44, 52))
  reply = admin().put("/trucks/{truck}/visit", json.object().put("target_percent", target).finish())
  has_bay = @history.check_ins.all((other, _) => other == truck)
  expect reply.status() == if has_bay { 204 } else { 409 }
  if not has_bay { return }

  since = @history.check_ins.get(truck)?.since
    else json.decode<Moment>(admin().get("/trucks/{truck}").json_at("visit.since"))
  @history.check_ins[truck] = CheckIn { since, target }
}

fn Shift.set_service(edit self, truck: Int, is_in_service: Bool) {
  set_service(truck, is_in_service)
  if is_in_service {
    _ = @history.out_of_service.swap_remove(truck)
  } else {
    @history.out_of_service.add(truck)
  }
}

// It's often as small as the fluid allows, or a liter smaller.
fn Shift.change_capacity(edit self, truck: Int) {
  volume = @history.account_of(truck).fluid.volume
  least = volume.ceil_div(1000)
  liters = max(1, pick(edit @rng, [least - 1, least, least, @rng.between(15_000, 30_000)]))
  fits = volume <= liters * 1000
  expect set_capacity(truck, liters).status() == if fits { 200 } else { 409 }
  if fits { @history.changed_capacities[truck] = liters * 1000 }
}

// Some hours have no forecast, and some are too cold for the table.
fn Shift.change_forecast(edit self) {
  var periods = List<Period>()
  for hour in 0..4 {
    starts_at = Clock.now().round_down(1h) + 1h * hour
    celsius = Tenths(pick(edit @rng, [-5, -5, -10, -15, -15, -30]))
    weather = pick(edit @rng, @weathers)
    if @rng.below(8) > 0 {
      periods.push(Period { starts_at, ends_at: starts_at + 1h, celsius, weather })
    }
  }

  expect set_forecast(periods.reversed().map(period => json.encode(period))).status() == 204
  @history.periods = periods
}

// Each band may start a little stronger than it first did, or be left out.
fn Shift.change_table(edit self) {
  var changed = List<Band>()
  for band in bands {
    min_percent = band.min_percent + Tenths(pick(edit @rng, [0, 0, 2, 5]))
    if @rng.below(8) > 0 { changed.push(Band { ..band, min_percent }) }
  }

  expect set_table(changed.map(band => json.encode(band))).status() == 204
  @history.bands = changed
}

// ## Steps for orders

fn Shift.step_with_orders(edit self) {
  outstanding = @history.orders.filter(order => order.fate is :outstanding)
  match (@rng.below(16), @rng.choice(outstanding)) {
    (0..=2, _) => @dispatch(pick(edit @rng, [1, 15, 60, 60]))
    (3..=5, some(order)) => @spray(order.truck, order.flight.id - 1)
    (6, some(order)) => @withdraw(order.flight.id)
    (3..=6, none) => @add_flight()

    // With so little, trucks have to share flights.
    (7 | 8, _) => @record(@rng.between(1, truck_count), :reading(47, 60_000 * @rng.between(1, 9)))
    (9, _) => @void()
    (10, _) => wait(7m)
    else => @step()
  }

  @history.start_unsuited_again(Clock.now())
}

data ShownOrder is Json {
  id: Int,
  departure_id: Int,
  truck_id: Int,
  liters: Liters,
  starts_at: Moment,
  status: Text,
  reason: Text?,
}

fn Shift.dispatch(edit self, minutes: Int) {
  // This goes by the plan's clock, since a spray after an overrun starts just a minute from then.
  shown = compare_plan(@history)
  last_start = shown.as_of + 1m * minutes
  ready = shown.departures.filter(flight => {
    not flight.is_ordered()
      and flight.sprays.all(spray => spray.starts_at <= last_start and not spray.needs_top_up)
  })

  held = order_model.standings(@history.morning(Clock.now())).held
  for edit order in @history.orders {
    if held.has(order.id) { order.fate = :withdrawn }
  }

  new = json.decode<List<ShownOrder>>(dispatch_for(minutes).json_at("orders"))
  expect new.map(order => order.starts_at).is_sorted()
  expect new.map(order => (order.departure_id, order.truck_id, order.liters.units)).sorted()
    == ready
      .flat_map(flight => flight.sprays.map(spray => {
        (flight.id, spray.truck_id, spray.liters.units)
      }))
      .sorted()

  dispatch = @history.orders.size
  for order in new {
    flight = @history.listing_of(order.departure_id)
    @history.orders.push(Given {
      id: order.id,
      dispatch,
      flight,
      coat: @history.coat_of(flight),
      weather: @history.period_at(max(flight.departs_at, shown.as_of))?.weather,
      log_size: @history.log.size,
      truck: order.truck_id,
      amount: order.liters.units,
      starts_at: order.starts_at,
    })
  }

  // The new orders can be carried out, and so can all of those that could before.
  expect order_model.standings(@history.morning(Clock.now())).held.is_empty()
}

fn Shift.withdraw(edit self, flight: Int) {
  expect admin().delete("/departures/{flight}/orders").status() == 204
  for edit order in @history.orders {
    if order.flight.id == flight and order.fate is :outstanding { order.fate = :withdrawn }
  }
}

// ## Comparing

data Rate is Json {
  size: AircraftSize,
  weather: Weather,
  liters_per_flight: Liters,
  flights_learned_from: Int,
}

fn rates() -> List<Rate> {
  json.decode<List<Rate>>(admin().get("/consumption").json_at("items"))
}

fn milliliters(reply: Reply, path: Str) -> Int { json.decode<Liters>(reply.json_at(path)).units }

fn compare_books(history: History) {
  books = admin().get("/books")
  for i in 0..truck_count {
    account = history.account_of(i + 1)
    expect ["loaded", "sprayed", "drained", "remaining", "corrections"].map(
      name => milliliters(books, "trucks.{i}.concentrate_liters.{name}")
    )
      == [
        account.loaded,
        account.sprayed,
        account.drained,
        account.fluid.concentrate(),
        account.corrections,
      ]
  }
}

fn compare_tanks(history: History) {
  fleet = admin().get("/trucks")
  for i in 0..truck_count {
    expect milliliters(fleet, "items.{i}.capacity_liters") == history.capacity_of(i + 1)
    expect milliliters(fleet, "items.{i}.tank.liters") == history.account_of(i + 1).fluid.volume
  }
}

fn compare_departures(history: History) {
  listed = admin().get("/departures")
  for i, flight in history.flights.sorted_by(flight => flight.departs_at) {
    coat = history.coat_of(flight)
    expect listed.int_at("items.{i}.id") == flight.id
    expect listed.text_at("items.{i}.status") == history.status_of(flight)
    expect listed.int_at("items.{i}.round") == flight.round
    expect milliliters(listed, "items.{i}.sprayed_liters") == coat.amount
    expect listed.json_at("items.{i}.had_out_of_range_spray") == "{coat.was_spoiled}"
  }
}

fn compare_estimates(history: History) {
  for rate in rates() {
    expect rate.flights_learned_from == min(history.finished(rate.size, rate.weather).size, 20)
    expect rate.liters_per_flight.units == history.estimate(rate.size, rate.weather)
  }
}

fn compare_orders(history: History) {
  listed = json.decode<List<ShownOrder>>(admin().get("/orders").json_at("items"))
  held = order_model.standings(history.morning(Clock.now())).held
  expected = history.orders.sorted_by(order => (order.starts_at, order.id))
  expect listed.size == expected.size
  for i, order in expected {
    shown = listed[i]
    expect (shown.id, shown.truck_id, shown.liters.units, shown.starts_at)
      == (order.id, order.truck, order.amount, order.starts_at)
    expect shown.reason == held.get(order.id)
      and shown.status == match order.fate {
        :outstanding => if held.has(order.id) { "held" } else { "open" }
        :withdrawn => "withdrawn"
        :done(_, _) => "done"
      }
  }
}

fn compare_plan(history: History) -> Shown {
  plan = admin().get("/plan")
  history.morning(json.decode<Moment>(plan.json_at("as_of"))).judge(plan.body)
}

fn compare_count_of_planes(history: History) {
  (reply, morning) = (admin().get("/capacity"), history.morning(Clock.now()))
  (some(period), some(band)) = (history.period_at(morning.now), history.band_at(morning.now)) else {
    expect reply.status() == 409
    return
  }

  usable = morning.vehicles
    .filter(
      each => each.is_in_service and each.fluid.is_between(band.min_percent, band.max_percent)
    )
    .sum(each => each.fluid.volume)
  for i, size in AircraftSize.all {
    expect reply.int_at("by_size.{i}.planes") == usable / history.estimate(size, period.weather)
  }
}

// What depends on the estimates takes many statements, so it's only compared every few steps.
fn Shift.run(edit self, steps: Int) {
  for step in 1..=steps {
    @step()
    compare_departures(@history)
    if step % 8 == 0 {
      compare_books(@history)
      compare_tanks(@history)
      compare_estimates(@history)
      _ = compare_plan(@history)
      compare_count_of_planes(@history)
    }
  }
}

test "any mix of sprays, voids and resprays gives the model's answers" (seed: u64) {
  set_time_limit(5m)
  with_server(() => {
    var shift = Shift(seed, [:regional, :wide_body], [:frost, :heavy_snow])
    shift.run(40)
  })
}

test "a long history gives them too, once flights are being forgotten" {
  set_time_limit(5m)
  with_server(() => {
    var shift = Shift(1, [:narrow_body], [:light_snow])
    shift.run(800)
    while shift.history.finished(:narrow_body, :light_snow).size < 25 { shift.run(40) }
  })
}

test "a history that's full of readings calls back the same flights as the model" {
  set_time_limit(5m)
  with_server(() => {
    var shift = Shift(1, [:narrow_body], [:frost]), called_back = 0
    for _ in 0..90 {
      shift.change_forecast()
      shift.history.start_unsuited_again(Clock.now())
      shift.add_flight()
      truck = shift.rng.between(1, truck_count)
      shift.record(truck, :reading(47, shift.history.capacity_of(truck)))
      shift.spray(truck, shift.history.flights.size - 1, amount: 100)
      for _ in 0..shift.rng.below(5) { shift.step() }

      rounds = shift.history.flights.sum(each => each.round)
      level = pick(edit shift.rng, [none, none, some(0), some(1000)])
      shift.record(truck, :reading(shift.draw_percent(), level))
      called_back += shift.history.flights.sum(each => each.round) - rounds
      compare_departures(shift.history)
    }

    expect called_back >= 5
  })
}

fn Shift.run_with_orders(edit self, steps: Int) {
  for _ in 0..steps {
    @step_with_orders()
    compare_orders(@history)
  }

  compare_departures(@history)
  _ = compare_plan(@history)
}

test "any mix of dispatches, sprays and changes gives the model's orders" (seed: u64) {
  set_time_limit(5m)
  with_server(() => {
    var shift = Shift(seed, [:regional, :narrow_body], [:frost, :frost, :light_snow])
    shift.run_with_orders(40)
  })
}

test "a long history of orders gives them too" {
  set_time_limit(5m)
  with_server(() => {
    var shift = Shift(1, [:regional, :narrow_body], [:frost, :frost, :light_snow])
    for _ in 0..10 {
      shift.change_forecast()
      shift.run_with_orders(40)
    }

    orders = shift.history.orders
    expect orders.count(order => order.fate is :done(_, _)) >= 10
    expect orders.count(order => order.fate is :withdrawn) >= 10
  })
}

// No truck has enough for the new flight by itself. It's canceled at the end, to free their fluid.
fn Shift.share_a_flight(edit self) {
  for truck in 1..=truck_count {
    @set_service(truck, true)
    @record(truck, :reading(47, pick(edit @rng, [60_000, 100_000])))
  }

  @add_flight(at: Clock.now().round_down(1m) + 15m)
  flight = @history.flights.size - 1
  @dispatch(60)
  log_size = @history.log.size
  for _ in 0..8 {
    (truck, sprays) = (@rng.between(1, truck_count), @history.log.size - log_size)
    match if sprays == 0 { 0 } else { @rng.below(11) } {
      0 | 1 => @spray(truck, flight, amount: 30_000)
      2..=4 => @void_at(log_size + @rng.below(sprays))
      5 => @withdraw(flight + 1)
      6 => @set_service(truck, false)
      7 => @dispatch(60)
      8 => @stand_in(truck, flight)
      else => {
        @withdraw(flight + 1)
        @dispatch(60)
      }
    }

    compare_orders(@history)
  }

  _ = compare_plan(@history)
  @cancel(flight)
}

// The next truck breaks down, and this one sprays all that's ordered, or a milliliter less.
fn Shift.stand_in(edit self, truck: Int, flight: Size) {
  ordered = @history.orders
    .filter(order => order.flight.id == flight + 1 and order.fate is :outstanding)
    .sum(order => order.amount)
  if ordered == 0 { return }

  @set_service(truck % truck_count + 1, false)
  @record(truck, :reading(47, ordered))
  @spray(truck, flight, amount: ordered - @rng.below(min(ordered, 2)))
}

fn Shift.cancel(edit self, flight: Size) {
  set_canceled(flight + 1, true)
  @history.flights[flight].is_canceled = true
}

test "shares that are sprayed, withdrawn and voided in any order give the model's orders" {
  set_time_limit(5m)
  with_server(() => {
    var shift = Shift(1, [:narrow_body], [:frost])
    starts_at = Clock.now().round_down(1h)
    frost = Period { starts_at, ends_at: starts_at + 4h, celsius: -5, weather: :frost }
    expect set_forecast([json.encode(frost)]).status() == 204
    shift.history.periods = [frost]
    for flight in 0..shift.history.flights.size { shift.cancel(flight) }
    for _ in 0..25 { shift.share_a_flight() }

    // Some orders were left done by a void, beside a share that was withdrawn.
    (orders, log) = (shift.history.orders, shift.history.log)
    kept = orders.filter(order => {
      order.fate is :done(entry, _) and log.any(record => record.id == entry and record.is_void)
    })

    expect kept.any(order => {
      orders.any(other => other.dispatch == order.dispatch and other.fate is :withdrawn)
    })

    // Some were for the rest of a flight, after a spray that was then voided.
    expect orders.any(
      order => log.any(record => record.is_void and order.coat.entries.has(record.id))
    )
  })
}

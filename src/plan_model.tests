// Judges the JSON of a plan by README.md and NOTES.md, with none of the planner's code. Fluid is in
// milliliters.
import json { Json }
import ./fluid/mixture { Liters, Percent, ShownPercent }
import ./order_model { Expected, Order }
import ./planning/aircraft { AircraftSize }
import ./planning/outlook { Band, Period, Weather }

// ## What's known

// Its strength is `parts` out of `whole`.
pub data Fluid { volume: Int = 0, parts: Int = 0, whole: Int = 1 }

pub fn Fluid.concentrate(self) -> Int { Int(i128(@volume) * @parts / @whole) }

pub fn Fluid.without(self, amount: Int) -> Fluid { Fluid { ..self, volume: @volume - amount } }

pub fn Fluid.mixed_with(self, concentrate: Int, water: Int, capacity: Int) -> Fluid {
  if concentrate + water == 0 { return self }
  volume = @volume + concentrate + water
  (parts, whole) = (i128(@volume) * @parts + i128(concentrate) * @whole, i128(volume) * @whole)
  milliliters = Int(parts / @whole)
  if volume == capacity and milliliters % (capacity / 1000) == 0 {
    return Fluid { volume, parts: milliliters, whole: volume }
  }

  var divisor = whole, rest = parts
  while rest > 0 { rest = replace(edit divisor, rest) % rest }
  if whole / divisor <= 10.pow(14) {
    Fluid { volume, parts: Int(parts / divisor), whole: Int(whole / divisor) }
  } else {
    Fluid { volume, parts: Int(parts * 1000 / @whole) * 10 + 5, whole: volume * 10_000 }
  }
}

pub fn Fluid.is_between(self, least: Percent, most: Percent) -> Bool {
  least.units * @whole <= 1000 * @parts <= most.units * @whole
}

pub data CheckIn { since: Moment, target: Percent }

pub data Vehicle {
  id: Int,
  capacity: Int,
  fluid: Fluid = Fluid {},
  is_in_service: Bool = true,
  check_in: CheckIn? = none,
}

pub data Flight { id: Int, size: AircraftSize, departs_at: Moment, sprayed: Int }

// The flights are those that are waiting, by time and then by id. Periods end on whole minutes.
pub data Morning {
  now: Moment,
  bays: Int,
  refill_minutes: Int,
  spray_minutes: Int,
  window_minutes: Int,
  bands: List<Band>,
  periods: List<Period>,
  estimates: Map<(AircraftSize, Weather), Int>,
  vehicles: List<Vehicle>,
  flights: List<Flight>,
  orders: List<Order> = [],
}

// ## What's sent

pub data Shown {
  as_of: Moment,
  covered: Int,
  uncovered: Int,
  departures: List<ShownFlight>,
  visits: List<ShownVisit>,
}

pub Shown is Json

pub data ShownFlight {
  id: Int,
  problem: Text?,
  liters: Liters?,
  min_percent: Percent?,
  max_percent: Percent?,
  sprays: List<ShownSpray>,
}

pub data ShownSpray {
  truck_id: Int,
  starts_at: Moment,
  ends_at: Moment,
  liters: Liters,
  percent: ShownPercent,
  needs_top_up: Bool,
  is_partial: Bool,
  is_late: Bool,
  order_id: Int?,
}

pub fn ShownFlight.is_ordered(self) -> Bool { @sprays.any(spray => spray.order_id is not none) }

pub data ShownVisit { truck_id: Int, starts_at: Moment, ends_at: Moment, top_up: ShownTopUp }
pub data ShownTank { liters: Liters, concentrate_liters: Liters }

pub data ShownTopUp {
  drain_liters: Liters,
  concentrate_liters: Liters,
  water_liters: Liters,
  tank_after: ShownTank,
}

// ## What each flight needs

pub data Need { opens: Moment, closes: Moment, amount: Int, least: Percent, most: Percent }
pub type Problem = needs_new_time | no_forecast | no_range | ranges_conflict

fn Morning.need_of(self, flight: Flight) -> Need {
  if @now - flight.departs_at > 180m { fail Problem.needs_new_time }
  @need_until(flight, if @can_be_on_time(flight) { flight.departs_at } else { @late_end() })
}

fn Morning.can_be_on_time(self, flight: Flight) -> Bool {
  @now + 1m * @spray_minutes <= flight.departs_at
}

// What it would need if it were planned as a late flight, where it has that second chance.
fn Morning.late_need_of(self, flight: Flight) -> Need? {
  if not @can_be_on_time(flight) or flight.departs_at > @late_end() { return none }
  @need_until(flight, @late_end()) catch _ { return none }
}

// Looks at the forecast for every minute in which the flight might leave.
pub fn Morning.need_until(self, flight: Flight, closes: Moment) -> Need {
  var at = max(@now, flight.departs_at), least: Percent = 0, most: Percent = 100
  var estimate: Int? = none
  while at <= closes {
    period = @periods.first_where(each => each.starts_at <= at < each.ends_at)
      else fail Problem.no_forecast
    band = @bands.first_where(each => each.from_celsius <= period.celsius < each.below_celsius)
      else fail Problem.no_range
    least = max(least, band.min_percent)
    most = min(most, band.max_percent)
    if least > most { fail Problem.ranges_conflict }
    if estimate is none { estimate = @estimates.get((flight.size, period.weather)) }
    at = at.round_down(1m) + 1m
  }

  whole = estimate else panic("the window doesn't close before the flight can leave")
  amount = if flight.sprayed < whole { whole - flight.sprayed } else { whole }
  Need { opens: max(@now, flight.departs_at - 1m * @window_minutes), closes, amount, least, most }
}

fn Morning.late_end(self) -> Moment {
  @now + 1m * max(@window_minutes, @refill_minutes + @spray_minutes)
}

// A truck takes its flights in order of urgency, and second chances after them all. So a second
// chance shows in a spray that's late, or that its truck does out of turn after its orders.
pub fn Morning.second_chances_in(self, shown: Shown) -> Set<Int> {
  var turns = Map<Int, Int>(), taken = Set<Int>()
  for turn, (flight, planned, _) in @queue(shown) {
    turns[flight.id] = turn
    if @can_be_on_time(flight) and planned.sprays.any(spray => spray.is_late) {
      taken.add(flight.id)
    }
  }

  for _ in @flights {
    known = taken.size
    for vehicle in @vehicles {
      var last_turn = 0
      for step in shown.steps_of(vehicle.id) {
        :spray(spray, flight) = step else continue
        if shown.is_among_orders(spray) { continue }
        if turns[flight.id] < last_turn { taken.add(flight.id) }
        last_turn = if taken.has(flight.id) { turns.size } else { turns[flight.id] }
      }
    }

    if taken.size == known { break }
  }

  taken
}

// Flights take their turns by when their windows close.
fn Morning.queue(self, shown: Shown) -> List<(Flight, ShownFlight, Need)> {
  var queue = List<(Flight, ShownFlight, Need)>()
  for i, flight in @flights {
    if shown.departures[i].is_ordered() { continue }
    queue.push((flight, shown.departures[i], @need_of(flight) catch _ { continue }))
  }

  queue.sorted_by(((_, _, need)) => need.closes)
}

// ## Judging

pub fn Morning.judge(self, reply: Str) -> Shown {
  shown = json.decode<Shown>(reply)
  expect shown.departures.map(each => each.id) == @flights.map(flight => flight.id)
  expect shown.covered == shown.departures.count(each => not each.sprays.is_empty())
  expect shown.covered + shown.uncovered == @flights.size

  (late, open) = (@second_chances_in(shown), order_model.standings(self).open)
  for i, flight in @flights {
    orders = open.filter(each => each.order.flight == flight.id)
    expect shown.departures[i].is_ordered() == not orders.is_empty()
    if orders.is_empty() {
      @judge_flight(flight, shown.departures[i], late.has(flight.id))
    } else {
      judge_ordered(flight, shown.departures[i], orders)
    }
  }

  for vehicle in @vehicles { _ = @carry_out(vehicle, shown) }
  @judge_station(shown)
  @judge_shortfalls(shown, late)
  shown
}

fn Morning.judge_flight(self, flight: Flight, shown: ShownFlight, is_second_chance: Bool) {
  var need = @need_of(flight) catch problem {
    expect shown.problem == problem.name and shown.sprays.is_empty()
    return
  }

  if is_second_chance {
    need = @late_need_of(flight) else panic("it has no second chance")
  }

  expect shown.liters?.units == need.amount
  expect shown.min_percent == need.least and shown.max_percent == need.most
  expect shown.sprays.sum(spray => spray.liters.units)
    == if shown.problem is none { need.amount } else { 0 }
  expect shown.sprays.size <= 4 and shown.sprays.map(spray => spray.starts_at).is_sorted()

  for i, spray in shown.sprays {
    expect @vehicles.any(vehicle => vehicle.id == spray.truck_id) and spray.liters > 0
    expect need.opens <= spray.starts_at and spray.ends_at <= need.closes
    expect spray.ends_at - spray.starts_at == 1m * @spray_minutes
    expect spray.is_late == (spray.ends_at > flight.departs_at)
    expect spray.is_partial == (i < shown.sprays.size - 1)
  }
}

fn judge_ordered(flight: Flight, shown: ShownFlight, orders: [Expected]) {
  expect shown.problem is none and shown.liters?.units == orders.sum(each => each.order.amount)
  expect shown.min_percent == orders.map(each => each.least).min()
  expect shown.max_percent == orders.map(each => each.most).max()
  expect shown.sprays.size == orders.size and shown.sprays.map(spray => spray.starts_at).is_sorted()

  for each in orders {
    i = shown.sprays.find_where(spray => spray.order_id == each.order.id) else panic("it's shown")
    spray = shown.sprays[i]
    expect spray.truck_id == each.order.truck and spray.liters.units == each.order.amount
    expect spray.starts_at == each.starts_at and spray.ends_at == each.ends_at
    expect spray.is_late == (spray.ends_at > flight.departs_at) and not spray.needs_top_up
    expect spray.is_partial == (i < shown.sprays.size - 1)
  }
}

// It's an order, or comes before one of its truck's.
pub fn Shown.is_among_orders(self, spray: ShownSpray) -> Bool {
  @departures.any(
    flight => flight.is_ordered() and flight.sprays.any(order => {
      order.truck_id == spray.truck_id and spray.starts_at <= order.starts_at
    })
  )
}

type Step = spray(ShownSpray, ShownFlight) | visit(ShownVisit)

// One truck's sprays and visits, by the clock.
fn Shown.steps_of(self, truck: Int) -> List<Step> {
  var steps = @visits.filter(visit => visit.truck_id == truck).map(visit => Step.visit(visit))
  for flight in @departures {
    for spray in flight.sprays {
      if spray.truck_id == truck { steps.push(:spray(spray, flight)) }
    }
  }

  steps.sorted_by(step => match step {
    :spray(spray, _) => spray.starts_at
    :visit(visit) => visit.starts_at
  })
}

// A truck that's checked in and out of service holds its bay for the whole plan.
fn Morning.open_bays(self) -> Int {
  var open = @bays
  for vehicle in @vehicles {
    if vehicle.check_in is not none and not vehicle.is_in_service and open > 0 { open -= 1 }
  }

  open
}

fn Morning.can_use(self, vehicle: Vehicle) -> Bool {
  vehicle.is_in_service and (vehicle.check_in is none or @open_bays() > 0)
}

// Follows the plan as this truck's crew would, and returns what's left in its tank.
fn Morning.carry_out(self, vehicle: Vehicle, shown: Shown) -> Fluid {
  steps = shown.steps_of(vehicle.id)
  var fluid = vehicle.fluid, free_at = @now, is_topped_up = false
  if not @can_use(vehicle) {
    expect steps.is_empty()
  } else if vehicle.check_in is some(check_in) {
    [:visit(visit), ..] = steps else panic("a visit that's under way comes first")
    free_at = @start_of(check_in)
    expect @has_queue() or visit.starts_at == free_at
    expect visit.top_up.tank_after.concentrate_liters.units * 1000
      == vehicle.capacity * check_in.target.units
  }

  // Only an order can have begun already.
  if steps.first() is some(:spray(first, _)) and first.order_id is not none {
    free_at = min(free_at, first.starts_at)
  }

  for step in steps {
    match step {
      :visit(visit) => {
        expect free_at <= visit.starts_at
        expect visit.ends_at - visit.starts_at == 1m * @refill_minutes
        amounts = visit.top_up
        expect amounts.drain_liters.units <= fluid.volume
        fluid = fluid.without(amounts.drain_liters.units).mixed_with(
          amounts.concentrate_liters.units, amounts.water_liters.units, vehicle.capacity,
        )
        expect fluid.volume == vehicle.capacity == amounts.tank_after.liters.units
        expect fluid.concentrate() == amounts.tank_after.concentrate_liters.units
        free_at = visit.ends_at
        is_topped_up = true
      }
      :spray(spray, flight) => {
        expect free_at <= spray.starts_at and spray.liters.units <= fluid.volume
        expect @now <= spray.starts_at or spray.order_id is not none
        expect fluid.is_between(flight.min_percent else 100, flight.max_percent else 0)
        expect (spray.percent.units * fluid.whole - 10_000 * fluid.parts).abs() * 2 <= fluid.whole
        expect spray.needs_top_up == is_topped_up
        fluid = fluid.without(spray.liters.units)
        free_at = spray.ends_at
      }
    }
  }

  // No truck is sent to the station for nothing: it sprays some of each top-up before the next.
  for i, step in steps {
    is_under_way = i == 0 and vehicle.check_in is not none
    if step is :visit(_) and not is_under_way { expect steps.get(i + 1) is some(:spray(_, _)) }
  }

  fluid
}

// A visit that overruns is expected to end in a minute.
fn Morning.start_of(self, check_in: CheckIn) -> Moment {
  max(check_in.since + 1m * @refill_minutes, @now + 1m) - 1m * @refill_minutes
}

// More trucks are checked in than there are bays, since some have been closed.
fn Morning.has_queue(self) -> Bool { @vehicles.count(each => each.check_in is not none) > @bays }

fn Morning.judge_station(self, shown: Shown) {
  starts = shown.visits.map(visit => visit.starts_at)
  expect starts.is_sorted()
  for at in starts {
    expect starts.count(other => other <= at < other + 1m * @refill_minutes) <= @open_bays()
  }
}

// ## Whether a reason is true

// Each flight is owed what the earlier ones left, so none is made late or left out for nothing.
fn Morning.judge_shortfalls(self, shown: Shown, late: Set<Int>) {
  var earlier = Set.of(shown.departures.filter(each => each.is_ordered()).map(each => each.id))
  everyone = Set.of(@flights.map(flight => flight.id))
  for (flight, planned, need) in @queue(shown) {
    if late.has(flight.id) {
      _ = @judge_shortfall(need, earlier, shown)
    } else if planned.problem is some(problem) {
      expect problem == @judge_shortfall(need, earlier, shown)
      if @late_need_of(flight) is some(second) {
        _ = @judge_shortfall(second, everyone, shown, is_second_chance: true)
      }
    } else {
      earlier.add(flight.id)
    }
  }
}

// Expects that the trucks couldn't meet the need after the earlier flights, and returns why not.
fn Morning.judge_shortfall(
  self,
  need: Need,
  earlier: Set<Int>,
  shown: Shown,
  is_second_chance: Bool = false,
) -> Str {
  var has_time = false, on_hand = List<Int>()
  for vehicle in @vehicles {
    if not @can_use(vehicle) { continue }
    has_visit = shown.visits.any(visit => visit.truck_id == vehicle.id)
    if @has_gap(need, earlier, vehicle, shown) and not (is_second_chance and has_visit) {
      has_time = true
      spare = spare_on_board(earlier, vehicle, shown)
      expect spare < need.amount or not vehicle.fluid.is_between(need.least, need.most)
    }

    (free_at, fluid) = @state_after(earlier, vehicle, shown)
    if not @can_finish(need, free_at) { continue }

    has_time = true
    if fluid is some(left) and left.is_between(need.least, need.most) { on_hand.push(left.volume) }
    if vehicle.capacity >= need.amount { expect not @has_time_to_fill(need, free_at, shown) }
  }

  expect on_hand.sorted().last_items(4).sum() < need.amount
  if has_time { "no_fluid_in_time" } else { "no_truck_free" }
}

// The truck is idle for long enough before one of its orders, whatever it does for these flights.
fn Morning.has_gap(self, need: Need, flights: Set<Int>, vehicle: Vehicle, shown: Shown) -> Bool {
  var free_at = @now, has_been_idle = false
  for step in shown.steps_of(vehicle.id) {
    :spray(spray, flight) = step else continue
    if not flights.has(flight.id) { continue }
    ends_at = max(free_at, need.opens) + 1m * @spray_minutes
    if ends_at <= min(spray.starts_at, need.closes) { has_been_idle = true }
    if has_been_idle and spray.order_id is not none { return true }
    free_at = spray.ends_at
  }

  false
}

// The least that these flights left of the fluid on board. One that's shown after a top-up may have
// had some of it, until a later flight put the top-up first.
fn spare_on_board(flights: Set<Int>, vehicle: Vehicle, shown: Shown) -> Int {
  vehicle.fluid.volume - shown.steps_of(vehicle.id).sum(step => match step {
    :spray(spray, flight)
      if flights.has(flight.id)
        and vehicle.fluid.is_between(flight.min_percent else 100, flight.max_percent else 0) =>
          spray.liters.units
    else => 0
  })
}

// When a truck is done with these flights, and what it has left. That's none if a top-up may have
// been added for another flight, since the reply doesn't say which flight a top-up is for.
fn Morning.state_after(
  self,
  flights: Set<Int>,
  vehicle: Vehicle,
  shown: Shown,
) -> (Moment, Fluid?) {
  var free_at = @now, used_later = 0, has_top_up = false
  for i, step in shown.steps_of(vehicle.id) {
    match step {
      :visit(visit) if i == 0 and vehicle.check_in is not none => free_at = visit.ends_at
      :visit(_) => has_top_up = true
      :spray(spray, flight) if flights.has(flight.id) => free_at = spray.ends_at
      :spray(spray, _) => used_later += spray.liters.units
    }
  }

  if has_top_up and used_later > 0 { return (free_at, none) }
  at_end = @carry_out(vehicle, shown)
  (free_at, Fluid { ..at_end, volume: at_end.volume + used_later })
}

fn Morning.can_finish(self, need: Need, free_at: Moment) -> Bool {
  max(free_at, need.opens) + 1m * @spray_minutes <= need.closes
}

// A bay stays empty for long enough, and soon enough, even with the whole plan's visits booked.
fn Morning.has_time_to_fill(self, need: Need, free_at: Moment, shown: Shown) -> Bool {
  (starts, length) = (shown.visits.map(visit => visit.starts_at), 1m * @refill_minutes)
  chances = starts.map(start => max(start + length, free_at)) + [free_at]
  chances.any(at => {
    @can_finish(need, at + length)
      and starts.count(other => other < at + length and at < other + length) < @open_bays()
  })
}

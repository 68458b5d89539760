// Decides which orders can be carried out, and when. The answer is never stored, so no order can
// stay open past the reading, the forecast or the minute that allowed it.
import json { Json }
import sql { Row }
import server/row_ids { Id }
import ./access { Departures, Trucks }
import ./airport { Airport }
import ./departures
import ./fluid/mixture { Mixture, StrengthRange, Volume }
import ./planning/aircraft { AircraftSize }
import ./planning/calendar { Span }
import ./planning/outlook { Outlook, Weather }
import ./trucks { Truck }

pub type Reason = flight_changed | truck_away | out_of_range | not_enough_fluid | other_share
pub Reason is Json

// What an order was made for. The weather is none for an order from before that was recorded.
pub data FlightAtDispatch { round: Int, size: AircraftSize, departs_at: Moment, weather: Weather? }
pub FlightAtDispatch is Row

pub data FlightNow { status: departures.Status, round: Int, size: AircraftSize, departs_at: Moment }

// It's read from the same row as a FlightAtDispatch, so its columns need other names.
pub FlightNow is Row {
  round as "round_now"
  size as "size_now"
  departs_at as "departs_at_now"
}

// An order that's neither done nor withdrawn. Its times are those that the dispatch gave it.
pub data Outstanding {
  id: Int,
  departure_id: Id<Departures>,
  truck_id: Id<Trucks>,
  liters: Volume,
  starts_at: Moment,
  ends_at: Moment,
  made_for: FlightAtDispatch,
  flight: FlightNow,

  // What has happened since the dispatch. orders.stet works these out, and says why they matter.
  is_flagged_since: Bool,
  relies_on_void_spray: Bool,
  previous_done_at: Moment?,
} where liters > 0

pub Outstanding is Row

// The morning as it stands, which both orders and plans go by. The orders are by start, and then by
// id. A flight has at most one for each truck.
pub data Facts {
  now: Moment,
  airport: Airport,
  outlook: Outlook,
  trucks: List<Truck>,
  orders: List<Outstanding>,
}

// An open order, with its expected time, what's on board, and the strengths that suit it.
pub data Slot { order: Outstanding, span: Span, mixture: Mixture, range: StrengthRange }

// There's a roster of open orders for each truck, in the same order as the trucks.
pub data Review { rosters: List<List<Slot>>, held: Map<Int, Reason> }

pub fn Facts.review(self) -> Review {
  // Rule 8 of NOTES.md.
  claim @can_carry_out_all(result.rosters)

  var rosters = List.filled(@trucks.size, List<Slot>()), held = Map<Int, Reason>()
  for shares in flights_in_turn(@orders) {
    invariant @can_carry_out_all(rosters)

    var changes = List<(Size, List<Slot>)>()
    for order in shares {
      invariant every change in changes {
        change.0 < @trucks.size and @can_carry_out(@trucks[change.0], change.1)
      }

      position = @trucks.find_where(truck => truck.id == order.truck_id)
        else panic("an order's truck is in the fleet")
      roster = @roster_with(order, @trucks[position], rosters[position]) catch reason {
        held[order.id] = reason
        continue
      }

      changes.push((position, roster))
    }

    if changes.size == shares.size {
      for (position, roster) in changes { rosters[position] = roster }
    } else {
      for order in shares { _ = held.get_or_insert(order.id, :other_share) }
    }
  }

  Review { rosters, held }
}

// Fails with a Reason unless the truck can carry out this order as well as those that it has.
fn Facts.roster_with(self, new: Outstanding, truck: Truck, roster: [Slot]) -> List<Slot> {
  proved require @orders.has(new) and new.truck_id == truck.id and @can_carry_out(truck, roster)
  claim if succeeds { @can_carry_out(truck, result) }

  position = roster.count(slot => (slot.order.starts_at, slot.order.id) < (new.starts_at, new.id))
  var slots = copy roster[..position]
  slots.push(@slot_after(slots, new, truck))
  for later in roster[position..] { slots.push(@slot_after(slots, later.order, truck)) }
  slots
}

fn Facts.slot_after(self, earlier: [Slot], order: Outstanding, truck: Truck) -> Slot {
  proved require @orders.has(order) and order.truck_id == truck.id
  claim if succeeds { @allows(result, truck) and result.order == order }
  claim if succeeds and earlier.last() is some(last) { last.span.ends_at <= result.span.starts_at }
  claim if succeeds {
    earlier.sum(slot => slot.order.liters) + order.liters <= truck.tank.volume
  }

  if @has_flight_changed(order) { fail Reason.flight_changed }
  if not truck.is_in_service or truck.visit() is not none { fail Reason.truck_away }

  span = @expected_span(order, earlier.last()?.span)
  leaves_at = departures.leaves_at(order.flight.departs_at, @now)
  range = @outlook.range_through(leaves_at, span.ends_at) catch _ { fail Reason.out_of_range }

  // An empty tank has no strength.
  if truck.tank.volume > 0 and not range.admits(truck.tank.mixture) { fail Reason.out_of_range }
  if earlier.sum(slot => slot.order.liters) + order.liters > truck.tank.volume {
    fail Reason.not_enough_fluid
  }

  Slot { order, span, mixture: truck.tank.mixture, range }
}

fn Facts.has_flight_changed(self, order: Outstanding) -> Bool {
  (flight, made_for) = (order.flight, order.made_for)
  opens_at = @airport.window_opens_at(flight.departs_at)
  is_in_window = opens_at <= order.starts_at and order.ends_at <= flight.departs_at
  flight.status is not :waiting
    or departures.is_forgotten(flight.departs_at, @now)
    or flight.round != made_for.round
    or order.is_flagged_since
    or order.relies_on_void_spray
    or flight.size != made_for.size
    or (flight.departs_at != made_for.departs_at and not is_in_window)
    or @has_weather_worsened(order)
}

fn Facts.has_weather_worsened(self, order: Outstanding) -> Bool {
  ordered = order.made_for.weather else return false
  leaves_at = departures.leaves_at(order.flight.departs_at, @now)
  forecast = @outlook.period_at(leaves_at) else return false
  Int(forecast.weather) > Int(ordered)
}

fn Facts.expected_span(self, order: Outstanding, previous: Span?) -> Span {
  var starts_at = order.starts_at
  if order.previous_done_at is some(done_at) { starts_at = max(starts_at, done_at) }
  if previous is some(span) { starts_at = max(starts_at, span.ends_at) }

  ends_at = starts_at + 1m * @airport.spray_minutes
  Span { starts_at, ends_at: if ends_at > @now { ends_at } else { @now + 1m } }
}

// ## Finishing a flight

// Whether a spray has to be booked as partial, for the sake of another truck's order.
pub fn Facts.leaves_a_share(
  self,
  flight: Id<Departures>,
  truck: Id<Trucks>,
  liters: Volume,
) -> Bool {
  shares = @orders.filter(order => order.departure_id == flight)
  others = shares.filter(order => order.truck_id != truck)
  if others.is_empty() { return false }

  // Rule 10 of NOTES.md.
  held = @review().held
  if others.any(order => not held.has(order.id)) { return true }

  // All of the shares are held. A crew that has one may only have done its own.
  others.size < shares.size and liters < shares.sum(order => order.liters)
}

// ## Whose turn it is

// Groups the orders by flight, since a flight's are open or held together. Where it can, it puts a
// flight after those that come before it on any of its trucks, so that it's judged by the time and
// the fluid that they really take.
fn flights_in_turn(orders: [Outstanding]) -> List<List<Outstanding>> {
  claim every shares in result { shares.all(order => orders.has(order)) }

  var waits_for = Map<Int, List<Int>>(), latest = Map<Int, Int>()
  for order in orders {
    (flight, truck) = (order.departure_id.value, order.truck_id.value)
    edit earlier = waits_for.get_or_insert(flight, [])
    if latest.get(truck) is some(other) { earlier.push(other) }
    latest[truck] = flight
  }

  shares = orders.group_by(order => order.departure_id.value)
  var turns = List<Int>()
  for flight, _ in shares { give_turn(flight, edit waits_for, edit turns) }
  turns.map(flight => shares[flight])
}

// A flight leaves `waits_for` as soon as it's reached, so it gets one turn, even in a cycle.
// allow(deep-input): it only goes deeper through flights that start between one flight's shares
fn give_turn(flight: Int, edit waits_for: Map<Int, List<Int>>, edit turns: List<Int>) {
  decreases waits_for.size
  claim waits_for.size <= (old waits_for).size

  earlier = waits_for.swap_remove(flight) else return
  for other in earlier { give_turn(other, edit waits_for, edit turns) }
  turns.push(flight)
}

// ## What it means that orders can be carried out

pub spec fn Facts.can_carry_out_all(self, rosters: [List<Slot>]) -> Bool {
  rosters.size == @trucks.size and every i, roster in rosters { @can_carry_out(@trucks[i], roster) }
}

pub spec fn Facts.can_carry_out(self, truck: Truck, roster: [Slot]) -> Bool {
  roster.sum(slot => slot.order.liters) <= truck.tank.volume
    and roster.all(slot => @allows(slot, truck))
    and every later in 0..roster.size {
      every earlier in 0..later { roster[earlier].span.ends_at <= roster[later].span.starts_at }
    }
}

pub spec fn Facts.allows(self, slot: Slot, truck: Truck) -> Bool {
  (order, span) = (slot.order, slot.span)
  leaves_at = max(order.flight.departs_at, @now)
  @orders.has(order)
    and order.flight.status is :waiting
    and not order.relies_on_void_spray
    and if order.made_for.weather is some(ordered)
        and @outlook.period_at(leaves_at) is some(period) {
          Int(period.weather) <= Int(ordered)
        }
    and @now <= order.flight.departs_at + 3h
    and order.truck_id == truck.id
    and truck.is_in_service
    and truck.visit() is none
    and order.starts_at <= span.starts_at
    and span.starts_at + 1m * @airport.spray_minutes <= span.ends_at
    and @now < span.ends_at
    and slot.mixture == truck.tank.mixture
    and slot.range.admits(slot.mixture)
    and every at: Moment {
      if leaves_at <= at <= max(leaves_at, span.ends_at) { @outlook.allows(slot.range, at) }
    }
}

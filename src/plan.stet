// Plans the waiting departures around the open orders. A plan is never stored, so no assignment can
// outlast the reading, the forecast or the table that allowed it.
import server/db { Tx }
import server/http { SignedIn }
import server/verbs { Verbs }
import ./consumption { Consumption }
import ./departures { Departure }
import ./fluid/mixture { Liters, StrengthRange }
import ./holds { Facts, Slot }
import ./orders
import ./plan_view { DepartureView, Need, PlanView, SprayView }
import ./planning/calendar { Span }
import ./planning/itinerary { Itinerary }
import ./planning/job { Chance, Job, LateTerms }
import ./planning/planner
import ./planning/station { Station }
import ./planning/tankful { Reserved }
import ./trucks { Truck }

part proofs/plan

pub fn add_routes(edit router: http.Router<Text>) { router.read("GET /plan", show_plan) }

data Horizon is http.Query { until: Moment? }

fn show_plan(_: SignedIn<Text>, request: http.Request, horizon: Horizon) -> PlanView {
  now = Clock.now()
  situation = db.snapshot(tx => load_situation(edit tx, now, horizon.until))
  request.compute(() => situation.plan())
}

// What a plan is made from. `facts` has the orders even of flights that are after `until`.
pub data Situation {
  facts: Facts,
  until: Moment,
  consumption: Consumption,
  departures: List<Departure>,
}

pub fn load_situation(edit tx: Tx, now: Moment, horizon: Moment? = none) -> Situation {
  until = horizon else (now + 24h)
  Situation {
    facts: orders.load_facts(edit tx, now),
    until,
    consumption: consumption.learn(edit tx),
    departures: departures.waiting_until(edit tx, until),
  }
}

pub fn Situation.plan(self) -> PlanView {
  claim result.departures.size == @departures.size
  claim every i, view in result.departures { view.is_about(@departures[i]) }

  // Rules 1, 8 and 9 of NOTES.md.
  claim if @has_distinct_ids() {
    every view in result.departures {
      every spray in view.sprays {
        if spray.order_id is none { @is_in_range(view, spray) } else { @is_as_ordered(view, spray) }
      }
    }
  }

  // Rule 4.
  claim every at: Moment {
    visiting = result.visits.count(visit => visit.covers(at))
    visiting == 0 or visiting + @broken_in_bays() <= @facts.airport.refill_bays
  }

  claim every visit in result.visits {
    visit.ends_at == visit.starts_at + 1m * @facts.airport.refill_minutes
  }

  // Rule 5.
  claim if @has_distinct_ids() {
    every view in result.departures {
      if view.problem is none { @is_covered(view) } else { view.sprays.is_empty() }
    }
  }

  // A forgotten flight takes no fluid, and no other is treated as one.
  claim every view in result.departures {
    if view.departs_at + 3h < @facts.now {
      view.problem == "needs_new_time" and view.sprays.is_empty()
    } else {
      view.problem != "needs_new_time"
    }
  }

  rosters = @facts.review().rosters
  ordered = rosters.flat_map(roster => roster).group_by(slot => slot.order.departure_id.value)

  var needs = List<Need>(), jobs = List<Job>()
  for position, departure in @departures {
    invariant needs.size == position
    invariant every i, need in needs {
      match need {
        :unknown(listed, _) | :forgotten(listed) => listed == @departures[i]
        :ordered(listed, slots) => listed == @departures[i] and @are_open(slots, listed.id.value)
        :job(listed, job) => listed == @departures[i] and @suits(job, listed) and jobs.has(job)
      }
    }

    invariant every i, need in needs {
      (need is :forgotten(_)) == (@departures[i].departs_at + 3h < @facts.now)
    }

    invariant every job in jobs {
      any i in 0..position { job.departure == @departures[i].id.value }
    }

    invariant if @has_distinct_ids() { planner.has_one_job_each(jobs) }

    if departures.is_forgotten(departure.departs_at, @facts.now) {
      needs.push(:forgotten(departure))
      continue
    }

    if ordered.get(departure.id.value) is some(slots) {
      needs.push(:ordered(departure, slots))
      continue
    }

    job = @job_for(departure) catch unknown {
      needs.push(:unknown(departure, unknown))
      continue
    }

    needs.push(:job(departure, job))
    jobs.push(job)
  }

  var refills = Station(@open_bays(), 1m * @facts.airport.refill_minutes)
  fleet = @starting_fleet(rosters, edit refills)
  plan = planner.make_plan(fleet, refills, jobs)
  reply = PlanView(@facts.now, @until, @facts.trucks, needs, plan)
  proof visits_last_their_time(reply.visits, plan, 1m * @facts.airport.refill_minutes)
  proof shown_sprays_keep_to_jobs(self, needs, jobs, plan, reply.departures)
  reply
}

// There's no telling when a truck that has broken down in a bay will leave it.
fn Situation.open_bays(self) -> Size {
  blocked = @facts.trucks.count(truck => not truck.is_in_service and truck.visit() is not none)
  max(@facts.airport.refill_bays - blocked, 0)
}

// Returns the trucks that are in service, and books any visits of theirs that are under way.
fn Situation.starting_fleet(self, rosters: [List<Slot>], edit refills: Station) -> List<Itinerary> {
  proved require @facts.can_carry_out_all(rosters)
  claim planner.is_booked(result, refills)
  claim refills.bay_count() == (old refills).bay_count()
  claim refills.visit_length == (old refills).visit_length
  claim every planned in result { planned.sprays().is_empty() and @has_truck_for(planned) }

  // Rule 9 of NOTES.md. An itinerary keeps its other work clear of the orders that it starts with.
  claim every planned in result { @has_orders_of(rosters, planned) }

  // Each truck that can be used is there once, so none is planned twice over or left idle.
  claim every id: Int {
    result.count(planned => planned.truck == id) == @facts.trucks.count(
      truck => truck.id.value == id and is_usable(truck, refills.bay_count())
    )
  }

  // A visit that overruns always has a minute to go, so no spray is due before its load is
  // recorded.
  earliest_start = @facts.now + 1m - 1m * @facts.airport.refill_minutes

  var fleet = List<Itinerary>()
  prove every at: Moment { refills.trucks_at(at) >= 0 } by {
    station.never_more_trucks_than_bays(refills, at)
  }

  for done, truck in @facts.trucks {
    invariant every id: Int {
      fleet.count(planned => planned.truck == id) == @facts.trucks[..done].count(
        each => each.id.value == id and is_usable(each, (old refills).bay_count())
      )
    }

    invariant planner.is_booked(fleet, refills)
    invariant every planned in fleet { @has_orders_of(rosters, planned) }
    invariant every planned in fleet { planned.sprays().is_empty() and @has_truck_for(planned) }

    if not truck.is_in_service { continue }
    reserved = rosters[done].map(slot => Reserved { span: slot.span, liters: slot.order.liters })
    var planned = Itinerary(truck.id.value, truck.tank, @facts.now, reserved)
    if truck.visit() is some(visit) {
      // If no bay is open, there's no telling when this truck will be back.
      span = refills.book(max(visit.since, earliest_start)) else continue
      planned = Itinerary.at_station(truck.id.value, truck.tank, span, visit.target_percent)
    }

    fleet.push(planned)
  }

  fleet
}

spec fn is_usable(truck: Truck, bays: Int) -> Bool {
  truck.is_in_service and (truck.visit() is none or bays > 0)
}

// It starts from the tank of a truck that's in service.
spec fn Situation.has_truck_for(self, planned: Itinerary) -> Bool {
  (id, tank, _, _) = planned.start()
  @facts.trucks.any(truck => truck.id.value == id and truck.is_in_service and truck.tank == tank)
}

// It sets aside the time and the fluid of each of its truck's open orders.
spec fn Situation.has_orders_of(self, rosters: [List<Slot>], planned: Itinerary) -> Bool {
  (id, _, _, reserved) = planned.start()
  rosters.size == @facts.trucks.size and any i, roster in rosters {
    @facts.trucks[i].id.value == id and reserved.size == roster.size and every j, slot in roster {
      reserved[j].span == slot.span and reserved[j].liters == slot.order.liters
    }
  }
}

fn Situation.job_for(self, departure: Departure) -> Job {
  claim if succeeds { @suits(result, departure) }

  length = 1m * @facts.airport.spray_minutes
  due_at = departure.departs_at
  is_late = due_at < @facts.now + length
  window = if is_late {
    @late_window(due_at)
  } else {
    Span { starts_at: @facts.airport.window_opens_at(due_at), ends_at: due_at }
  }

  // Once a late flight is due, it might leave at any time in its window, so its mixture has to suit
  // all of them.
  leaves_at = departures.leaves_at(due_at, @facts.now)
  conditions = @facts.outlook.conditions_at(leaves_at)
  range = @facts.outlook.range_through(leaves_at, window.ends_at)

  expected = @consumption.liters_for(departure.size, conditions.weather)
  liters = liters_to_finish(expected, departure.sprayed_liters)
  var chance = Chance.only
  if not is_late and @late_terms(due_at) is some(late) { chance = :first(late) }
  Job { departure: departure.id.value, window, length, liters, range, chance }
}

// The terms of a second chance. It's none if the flight isn't due soon enough, or no mixture would
// suit it as a late one.
fn Situation.late_terms(self, due_at: Moment) -> LateTerms? {
  if due_at > @late_deadline() { return none }
  window = @late_window(due_at)
  range = @facts.outlook.range_through(due_at, window.ends_at) catch _ { return none }
  LateTerms { window, range }
}

fn Situation.late_window(self, due_at: Moment) -> Span {
  opens_at = @facts.airport.window_opens_at(due_at)
  Span { starts_at: max(@facts.now, opens_at), ends_at: @late_deadline() }
}

// A late flight's window ends here, which leaves time for a top-up and then a spray.
fn Situation.late_deadline(self) -> Moment {
  airport = @facts.airport
  @facts.now + 1m * max(airport.window_minutes, airport.refill_minutes + airport.spray_minutes)
}

// A flight that has used up its estimate and still isn't finished is allowed as much again.
fn liters_to_finish(expected: Liters, sprayed: Liters) -> Liters {
  if sprayed < expected { expected - sprayed } else { expected }
}

// ## What the claims mean

// The table's primary key sees to this, but a proof can't see what a query returns.
spec fn Situation.has_distinct_ids(self) -> Bool {
  every a in 0..@departures.size {
    every b in 0..@departures.size { a == b or @departures[a].id != @departures[b].id }
  }
}

spec fn Situation.broken_in_bays(self) -> Int {
  @facts.trucks.count(truck => truck.visit() is not none and not truck.is_in_service)
}

// The table allows `range` when the flight is due, or now if that's past, and from then until
// `end`.
spec fn Situation.allows_until(
  self,
  range: StrengthRange,
  departs_at: Moment,
  end: Moment,
) -> Bool {
  first = max(departs_at, @facts.now)
  every at: Moment {
    if first <= at <= max(first, end) { @facts.outlook.allows(range, at) }
  }
}

spec fn Situation.is_in_range(self, view: DepartureView, spray: SprayView) -> Bool {
  min_percent = view.min_percent else return false
  max_percent = view.max_percent else return false
  if not (min_percent.units * 10 <= spray.percent.units <= max_percent.units * 10) { return false }

  range = StrengthRange { min_percent, max_percent }
  @allows_until(range, view.departs_at, spray.ends_at) and any truck in @facts.trucks {
    truck.id.value == spray.truck_id
      and truck.is_in_service
      and (spray.needs_top_up or range.admits(truck.tank.mixture))
  }
}

// It has its order's flight, truck and liters, and that truck can spray it with what's on board.
spec fn Situation.is_as_ordered(self, view: DepartureView, spray: SprayView) -> Bool {
  any order in @facts.orders {
    spray.order_id == order.id
      and view.id.value == order.departure_id.value
      and spray.truck_id == order.truck_id.value
      and spray.liters == order.liters
      and order.starts_at <= spray.starts_at
      and spray.starts_at + 1m * @facts.airport.spray_minutes <= spray.ends_at
      and any truck in @facts.trucks {
        truck.id == order.truck_id
          and truck.is_in_service
          and truck.visit() is none
          and any range: StrengthRange {
            range.admits(truck.tank.mixture)
              and @allows_until(range, order.flight.departs_at, spray.ends_at)
          }
      }
  }
}

// They're open orders for this flight.
spec fn Situation.are_open(self, slots: [Slot], departure: Int) -> Bool {
  every slot in slots {
    slot.order.departure_id.value == departure
      and @facts.trucks.any(truck => @facts.allows(slot, truck))
  }
}

spec fn Situation.is_covered(self, view: DepartureView) -> Bool {
  view.liters is some(liters)
    and 0 < liters.units == plan_view.total(view.sprays)
    and view.sprays.all(spray => spray.order_id is not none or @is_in_time(view, spray))
}

spec fn Situation.is_in_time(self, view: DepartureView, spray: SprayView) -> Bool {
  spray.ends_at == spray.starts_at + 1m * @facts.airport.spray_minutes
    and @is_within_window(view.departs_at, spray.starts_at, spray.ends_at)
}

spec fn Situation.is_within_window(self, departs_at: Moment, from: Moment, until: Moment) -> Bool {
  window = 1m * @facts.airport.window_minutes
  with_top_up = 1m * @facts.airport.refill_minutes + 1m * @facts.airport.spray_minutes
  is_on_time = @facts.now + 1m * @facts.airport.spray_minutes <= departs_at and until <= departs_at
  is_late = @facts.now <= from and max(departs_at, until) <= @facts.now + max(window, with_top_up)
  departs_at - window <= from and (is_on_time or is_late)
}

spec fn Situation.suits(self, job: Job, departure: Departure) -> Bool {
  @terms_suit(job, departure)
    and if job.as_late() is some(second) { @terms_suit(second, departure) }
}

spec fn Situation.terms_suit(self, job: Job, departure: Departure) -> Bool {
  job.departure == departure.id.value
    and job.length == 1m * @facts.airport.spray_minutes
    and @is_within_window(departure.departs_at, job.window.starts_at, job.window.ends_at)
    and @allows_until(job.range, departure.departs_at, job.window.ends_at)
}

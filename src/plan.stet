// Plans the waiting departures. A plan is never stored, so no assignment can outlast the reading,
// the forecast or the table that allowed it.
import server/db { Tx }
import server/http { SignedIn }
import server/verbs { Verbs }
import ./airport { Airport }
import ./consumption { Consumption }
import ./departures { Departure }
import ./fluid/mixture { Liters }
import ./plan_view { PlanView, Need }
import ./planning/itinerary { Itinerary, Job }
import ./planning/outlook { Outlook }
import ./planning/planner
import ./planning/station { Span, Station }
import ./trucks { Truck }
import ./weather

pub fn add_routes(edit router: http.Router<Text>) { router.read("GET /plan", show_plan) }

data Horizon is http.Query { until: Moment? }

fn show_plan(_: SignedIn<Text>, request: http.Request, horizon: Horizon) -> PlanView {
  now = Clock.now()
  situation = db.snapshot(tx => load_situation(edit tx, now, horizon.until else (now + 24h)))
  request.compute(() => situation.plan())
}

data Situation {
  now: Moment,
  until: Moment,
  airport: Airport,
  outlook: Outlook,
  consumption: Consumption,
  trucks: List<Truck>,
  departures: List<Departure>,
}

fn load_situation(edit tx: Tx, now: Moment, until: Moment) -> Situation {
  Situation {
    now,
    until,
    airport: airport.load(edit tx),
    outlook: weather.load_outlook(edit tx),
    consumption: consumption.learn(edit tx),
    trucks: trucks.all(edit tx),
    departures: departures.waiting_until(edit tx, until),
  }
}

fn Situation.plan(self) -> PlanView {
  var needs = List<Need>(), jobs = List<Job>()
  for departure in @departures {
    job = @job_for(departure) catch unknown {
      needs.push(:unknown(departure, unknown))
      continue
    }

    needs.push(:job(departure, job))
    jobs.push(job)
  }

  var refills = Station(@airport.refill_bays, 1m * @airport.refill_minutes)
  fleet = @starting_fleet(edit refills)
  PlanView(@now, @until, @trucks, needs, planner.make_plan(fleet, refills, jobs))
}

// Books the visits that are under way, and returns the trucks that are in service.
fn Situation.starting_fleet(self, edit refills: Station) -> List<Itinerary> {
  claim planner.is_booked(result, refills)
  claim refills.bay_count() == (old refills).bay_count()
  claim refills.visit_length == (old refills).visit_length
  claim every planned in result { planned.sprays().is_empty() and @has_truck_for(planned) }

  // A visit that overruns always has a minute to go, so no spray is due before its load is
  // recorded.
  earliest_start = @now + 1m - 1m * @airport.refill_minutes

  var fleet = List<Itinerary>()
  prove every at: Moment { refills.trucks_at(at) >= 0 } by {
    station.never_more_trucks_than_bays(refills, at)
  }

  for truck in @trucks {
    invariant planner.is_booked(fleet, refills)
    invariant every planned in fleet { planned.sprays().is_empty() and @has_truck_for(planned) }

    var planned = Itinerary(truck.id.value, truck.tank, @now)
    if truck.visit() is some(visit) {
      // If the station has closed, there's no telling when this truck will be back.
      span = refills.book(max(visit.since, earliest_start)) else continue
      planned = Itinerary.at_station(truck.id.value, truck.tank, span, visit.target_percent)
    }

    if truck.is_in_service { fleet.push(planned) }
  }

  fleet
}

// It starts from the tank of a truck that's in service.
spec fn Situation.has_truck_for(self, planned: Itinerary) -> Bool {
  (id, tank, _) = planned.start()
  @trucks.any(truck => truck.id.value == id and truck.is_in_service and truck.tank == tank)
}

fn Situation.job_for(self, departure: Departure) -> Job {
  length = 1m * @airport.spray_minutes
  window_length = 1m * @airport.window_minutes

  // If it's too late to be on time, the flight gets a whole window from now. It might leave at any
  // time in that, so its mixture has to suit all of them.
  is_late = departure.departs_at < @now + length
  window = Span(if is_late { @now } else { departure.departs_at - window_length }, window_length)
  leaves_at = departure.leaves_at(@now)
  conditions = @outlook.conditions_at(leaves_at)
  range = @outlook.range_through(leaves_at, window.ends_at)

  expected = @consumption.liters_for(departure.size, conditions.weather)
  liters = liters_to_finish(expected, departure.sprayed_liters)
  Job { departure: departure.id.value, window, length, liters, range }
}

// A flight that has used up its estimate and still isn't finished is allowed as much again.
fn liters_to_finish(expected: Liters, sprayed: Liters) -> Liters {
  if sprayed < expected { expected - sprayed } else { expected }
}

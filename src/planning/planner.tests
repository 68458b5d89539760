import random
import /src/fluid/mixture { Liters, Mixture, StrengthRange, Tenths }
import /src/fluid/tank { Tank }
import ./calendar { Span }
import ./job { LateTerms }
import ./tankful { Reserved }
import ./times { minute }

const mild = StrengthRange { min_percent: 40, max_percent: 50 }
const cool = StrengthRange { min_percent: 48, max_percent: 55 }
const cold = StrengthRange { min_percent: 55, max_percent: 65 }

fn filled(liters: Volume) -> Tank { Tank(1000).after(:reading(45, liters)) }

// A spray takes 10 minutes, within 30 of `opens`. A visit to the station takes 20.
data Flight { opens: Int, liters: Int, range: StrengthRange = mild }
data Morning { tanks: List<Tank>, bays: Size, flights: List<Flight> }

fn Morning.jobs(self) -> List<Job> {
  List.filled_by(@flights.size, departure => {
    flight = @flights[departure]
    window = Span(minute(flight.opens), 30m)
    Job { departure, window, length: 10m, liters: Liters(flight.liters), range: flight.range }
  })
}

fn Morning.plan_for(self, jobs: [Job]) -> Plan {
  fleet = List.filled_by(@tanks.size, truck => Itinerary(truck, @tanks[truck], minute(0)))
  make_plan(fleet, Station(@bays, 20m), jobs)
}

fn Morning.plan(self) -> Plan {
  plan = @plan_for(@jobs())
  @carry_out(plan)
  plan
}

// Follows a plan as the crews would, in floats, with none of the planner's own arithmetic.
fn Morning.carry_out(self, plan: Plan) {
  var received = List.filled(@flights.size, Liters(0))
  for planned in plan.itineraries {
    start = @tanks[planned.truck]
    var now = minute(0), liters: Liters = start.volume
    var strength = F64(start.mixture.parts) / F64(start.mixture.whole)
    for tankful in planned.tankfuls() {
      if tankful.visit is some(visit) {
        expect now <= visit.span.starts_at and visit.span.ends_at == visit.span.starts_at + 20m
        now = visit.span.ends_at
        kept = liters - visit.top_up.drain
        liters = kept + visit.top_up.concentrate + visit.top_up.water
        strength = (F64(kept) * strength + F64(visit.top_up.concentrate)) / F64(liters)
        expect kept >= 0 and liters <= start.capacity
      }

      for spray in tankful.sprays {
        flight = @flights[spray.departure]
        expect max(now, minute(flight.opens)) <= spray.span.starts_at
        now = spray.span.starts_at + 10m
        expect spray.span.ends_at == now and now <= minute(flight.opens + 30)

        // The books round by up to a milliliter at each top-up, which is 0.0001% of a tank.
        rounding = 0.0001 * F64(planned.tankfuls().size)
        expect strength * 100.0 >= F64(flight.range.min_percent) - rounding
        expect strength * 100.0 <= F64(flight.range.max_percent) + rounding
        expect spray.liters <= liters
        liters -= spray.liters
        received[spray.departure] += spray.liters
      }
    }
  }

  for departure, flight in @flights {
    expect received[departure]
      == Liters(if plan.shortfalls.has(departure) { 0 } else { flight.liters })
  }

  visits = plan.visits()
  for visit in visits {
    expect visits.count(other => other.starts_at <= visit.starts_at < other.ends_at) <= @bays
  }
}

fn Plan.visits(self) -> List<Span> {
  @itineraries.flat_map(planned => planned.tankfuls().filter_map(tankful => tankful.visit?.span))
}

fn rush(opens: Int, count: Size, liters: Int) -> List<Flight> {
  List.filled(count, Flight { opens, liters })
}

test "no truck is topped up while the fleet has enough" {
  plan = Morning {
    tanks: [filled(1000), filled(400), filled(0)],
    bays: 1,
    flights: rush(60, 3, 400),
  }.plan()

  expect plan.shortfalls.is_empty() and plan.visits().is_empty()
}

test "empty trucks take turns at one bay before the rush" {
  plan = Morning { tanks: List.filled(3, filled(0)), bays: 1, flights: rush(60, 9, 300) }.plan()
  expect plan.shortfalls.is_empty()
  expect plan.visits().map(visit => visit.starts_at) == [minute(0), minute(20), minute(40)]
}

test "trucks that would run dry in the rush fill up before it" {
  plan = Morning { tanks: List.filled(3, filled(350)), bays: 1, flights: rush(60, 9, 300) }.plan()
  expect plan.shortfalls.is_empty() and plan.visits().size == 3
}

test "a full truck is remixed when it turns colder" {
  flights: List<Flight> = [
    Flight { opens: 60, liters: 100, range: cold },
    Flight { opens: 0, liters: 100 },
  ]
  plan = Morning { tanks: [filled(1000)], bays: 1, flights }.plan()
  expect plan.shortfalls.is_empty()
  expect plan.itineraries[0].tankfuls()[1].visit is some(visit) and visit.top_up.drain > 0
}

test "trucks share an aircraft that needs more than a tank" {
  plan = Morning { tanks: List.filled(3, filled(1000)), bays: 0, flights: rush(0, 1, 2500) }.plan()
  expect plan.shortfalls.is_empty()
}

test "a flight that can't be finished leaves the fluid for the next" {
  plan =
    Morning { tanks: [filled(500)], bays: 0, flights: rush(0, 1, 600) + rush(10, 1, 500) }.plan()
  expect plan.shortfalls == Map.of_pairs([(0, Shortfall.no_fluid_in_time)])
}

test "a flight is left out if every truck is busy, or there are none" {
  busy = Morning { tanks: [filled(1000)], bays: 1, flights: rush(0, 4, 100) }.plan()
  expect busy.shortfalls == Map.of_pairs([(3, Shortfall.no_truck_free)])
  expect Morning { tanks: [], bays: 1, flights: rush(0, 1, 100) }.plan().shortfalls.size == 1
}

fn random_morning(seed: u64) -> Morning {
  var rng = random.new(seed)
  tanks = List.filled_by(1 + rng.below(8), _ => {
    Tank(1000)
      .after(:reading(Tenths.units(350 + rng.below(350)), Liters.units(rng.below(1_000_001))))
  })

  flights = List.filled_by(rng.below(60), _ => {
    opens = rng.below(48) * 5
    liters = 1 + rng.below(if rng.below(10) == 0 { 2500 } else { 400 })
    Flight { opens, liters, range: [mild, cool, cold][(opens + rng.below(60)) / 100] }
  })

  Morning { tanks, bays: rng.below(4), flights }
}

test "the plan for any morning can be carried out" (seed: u64) { _ = random_morning(seed).plan() }

// Each spray, with its truck, its mixture and whether that needs a top-up.
fn Plan.sprays_except(self, departures: Set<Int>) -> List<(Int, Spray, Mixture, Bool)> {
  @itineraries.flat_map(planned => planned.tankfuls().flat_map(tankful => {
    others = tankful.sprays.filter(spray => not departures.has(spray.departure))
    others.map(spray => (planned.truck, spray, tankful.tank.mixture, tankful.visit is not none))
  }))
}

test "second chances change no other flight's sprays, and no problem that they don't solve" (
  seed: u64,
) {
  morning = random_morning(seed)
  jobs = morning.jobs().map(job => {
    Job {
      ..job,
      chance: :first(LateTerms { window: Span(job.window.starts_at, 50m), range: job.range }),
    }
  })

  (without, plan) = (morning.plan(), morning.plan_for(jobs))
  expect plan.sprays_except(plan.late) == without.sprays_except(Set())
  expect without.shortfalls.size == plan.shortfalls.size + plan.late.size
  expect without.shortfalls.all(
    (departure, problem) => plan.late.has(departure) or plan.shortfalls.get(departure) == problem
  )
}

// The one truck has an order for 100 liters at minute 40.
fn plan_around_order(liters: Volume, jobs: [Job]) -> Plan {
  order = Reserved { span: Span(minute(40), 10m), liters: 100 }
  make_plan([Itinerary(0, filled(liters), minute(0), [order])], Station(1, 20m), jobs)
}

fn job_within(departure: Int, opens: Int, closes: Int, range: StrengthRange = mild) -> Job {
  window = Span { starts_at: minute(opens), ends_at: minute(closes) }
  Job { departure, window, length: 10m, liters: 200, range }
}

test "a flight gets the time before an order, though a more urgent one waits for a top-up" {
  plan = plan_around_order(300, [job_within(0, 20, 80, cold), job_within(1, 25, 85)])
  expect plan.shortfalls.is_empty() and plan.visits() == [Span(minute(50), 20m)]
  expect plan.sprays_except(Set()).map(((_, spray, _, _)) => spray.span.starts_at)
    == [minute(25), minute(70)]
}

test "a flight that would take an order's fluid or its time is told which" {
  expect plan_around_order(299, [job_within(0, 0, 30)]).shortfalls[0] is :no_fluid_in_time
  expect plan_around_order(300, [job_within(0, 31, 59)]).shortfalls[0] is :no_truck_free
}

test "a second chance may go before an order" {
  late = LateTerms { window: Span(minute(0), 30m), range: mild }
  jobs = [job_within(0, 0, 12), Job { ..job_within(1, 0, 15), chance: :first(late) }]
  expect plan_around_order(500, jobs).late == Set.of([1])
}

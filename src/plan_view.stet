// A plan as it's sent: each departure's sprays, and the visits to the station in order.
import json { Json }
import server/row_ids { Id }
import ./access { Departures }
import ./departures { Departure }
import ./fluid/mixture { Liters, Percent, ShownPercent }
import ./planning/itinerary { Job }
import ./planning/outlook { Unknown }
import ./planning/planner { Plan }
import ./readiness { TopUpView }
import ./trucks { Truck }

// A waiting departure, with its job or the reason that it has none.
pub type Need = job(Departure, Job) | unknown(Departure, Unknown)

pub type PlanView {
  as_of: Moment,
  until: Moment,
  covered: Int,
  uncovered: Int,
  departures: List<DepartureView>,
  visits: List<VisitView>,
}

pub PlanView is Json

data DepartureView {
  id: Id<Departures>,
  flight: Text,
  departs_at: Moment,
  problem: Text?,
  liters: Liters? = none,
  min_percent: Percent? = none,
  max_percent: Percent? = none,
  sprays: List<SprayView> = [],
}

data SprayView {
  truck_id: Int,
  truck: Text,
  starts_at: Moment,
  ends_at: Moment,
  liters: Liters,
  percent: ShownPercent,
  needs_top_up: Bool,
  is_partial: Bool = true,
  is_late: Bool = false,
}

data VisitView { truck_id: Int, truck: Text, starts_at: Moment, ends_at: Moment, top_up: TopUpView }

pub fn PlanView.new(
  as_of: Moment,
  until: Moment,
  fleet: [Truck],
  needs: [Need],
  plan: Plan,
) -> PlanView {
  names = Map.of(fleet, truck => (truck.id.value, truck.name))
  sprays = sprays_by_departure(plan, names)
  views = needs.map(need => match need {
    :unknown(departure, unknown) => DepartureView(departure, unknown.name)
    :job(departure, job) => DepartureView {
      ..DepartureView(departure, plan.shortfalls.get(job.departure)?.name),
      liters: job.liters,
      min_percent: job.range.min_percent,
      max_percent: job.range.max_percent,
      sprays: in_order(sprays.get(job.departure) else [], departure),
    }
  })

  covered = views.count(view => view.problem is none)
  PlanView {
    as_of,
    until,
    covered,
    uncovered: views.size - covered,
    departures: views,
    visits: visits(plan, names),
  }
}

fn DepartureView.new(departure: Departure, problem: Str?) -> DepartureView {
  DepartureView {
    id: departure.id,
    flight: departure.flight,
    departs_at: departure.departs_at,
    problem,
  }
}

type Names = Map<Int, trucks.Name>

fn sprays_by_departure(plan: Plan, names: Names) -> Map<Int, List<SprayView>> {
  var sprays = Map<Int, List<SprayView>>()
  for planned in plan.itineraries {
    for tankful in planned.tankfuls() {
      for spray in tankful.sprays {
        sprays.get_or_insert(spray.departure, []).push(SprayView {
          truck_id: planned.truck,
          truck: name_of(planned.truck, names),
          starts_at: spray.span.starts_at,
          ends_at: spray.span.ends_at,
          liters: spray.liters,
          percent: tankful.tank.mixture.shown_percent(),
          needs_top_up: tankful.visit is not none,
        })
      }
    }
  }

  sprays
}

// Sorts one departure's sprays, and marks the one that finishes it and any that hold it up.
fn in_order(take sprays: List<SprayView>, departure: Departure) -> List<SprayView> {
  sprays.sort_by(spray => spray.starts_at)
  for edit spray in sprays { spray.is_late = spray.ends_at > departure.departs_at }

  if edit sprays.last() is some(last) { last.is_partial = false }
  sprays
}

fn visits(plan: Plan, names: Names) -> List<VisitView> {
  var found = List<VisitView>()
  for planned in plan.itineraries {
    for tankful in planned.tankfuls() {
      visit = tankful.visit else continue
      found.push(VisitView {
        truck_id: planned.truck,
        truck: name_of(planned.truck, names),
        starts_at: visit.span.starts_at,
        ends_at: visit.span.ends_at,
        top_up: TopUpView(visit.top_up, tankful.tank),
      })
    }
  }

  found.sorted_by(visit => visit.starts_at)
}

fn name_of(truck: Int, names: Names) -> Text {
  names.get(truck) else panic("a plan only has trucks of the fleet")
}

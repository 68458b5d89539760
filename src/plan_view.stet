// A plan as it's sent: each departure's sprays, and the visits to the station in order.
import json { Json }
import server/row_ids { Id }
import ./access { Departures }
import ./departures { Departure }
import ./fluid/mixture { Liters, Percent, ShownPercent }
import ./holds { Slot }
import ./planning/itinerary { Itinerary }
import ./planning/job { Job, Spray, total_for }
import ./planning/outlook { Unknown }
import ./planning/planner { Plan, as_planned, fluid_for, trucks_at_station }
import ./planning/tankful { Tankful }
import ./readiness { TopUpView }
import ./trucks { Truck }

// A waiting departure, with its job, its open orders or the reason that it has neither.
pub type Need =
  | job(Departure, Job)
  | ordered(Departure, List<Slot>)
  | unknown(Departure, Unknown)
  | forgotten(Departure)

pub type PlanView {
  as_of: Moment,
  until: Moment,
  covered: Int,
  uncovered: Int,
  pub readonly departures: List<DepartureView>,
  pub readonly visits: List<VisitView>,
}

pub PlanView is Json

pub data DepartureView {
  id: Id<Departures>,
  flight: Text,
  departs_at: Moment,
  problem: Text?,
  liters: Liters? = none,
  min_percent: Percent? = none,
  max_percent: Percent? = none,
  sprays: List<SprayView> = [],
}

pub data SprayView {
  truck_id: Int,
  truck: Text,
  starts_at: Moment,
  ends_at: Moment,
  liters: Liters,
  percent: ShownPercent,
  needs_top_up: Bool,
  is_partial: Bool = true,
  is_late: Bool = false,
  order_id: Int? = none,
}

pub data VisitView {
  truck_id: Int,
  truck: Text,
  starts_at: Moment,
  ends_at: Moment,
  top_up: TopUpView,
}

pub fn PlanView.new(
  as_of: Moment,
  until: Moment,
  fleet: [Truck],
  needs: [Need],
  plan: Plan,
) -> PlanView {
  claim result.departures.size == needs.size
  claim every i, view in result.departures { view.shows(needs[i], plan) }
  claim result.covered == result.departures.count(view => view.problem is none)
  claim result.uncovered == result.departures.count(view => view.problem is not none)

  claim every visit in result.visits { visit.is_in(plan) }
  claim every at: Moment {
    result.visits.count(visit => visit.covers(at)) == trucks_at_station(plan.itineraries, at)
  }

  names = Map.of(fleet, truck => (truck.id.value, truck.name))
  sprays = sprays_by_departure(plan, names)
  views = needs.map(need => match need {
    :unknown(departure, unknown) => DepartureView(departure, unknown.name)
    :forgotten(departure) => DepartureView(departure, "needs_new_time")
    :ordered(departure, slots) => DepartureView.ordered(departure, slots, names)
    :job(departure, job) => DepartureView {
      ..DepartureView(departure, plan.shortfalls.get(job.departure)?.name),
      liters: job.liters,
      min_percent: as_planned(job, plan.late).range.min_percent,
      max_percent: as_planned(job, plan.late).range.max_percent,
      sprays: in_order(sprays.get(job.departure) else [], departure),
    }
  })

  covered = views.count(view => view.problem is none)
  PlanView {
    as_of,
    until,
    covered,
    uncovered: views.size - covered,
    departures: views,
    visits: visits(plan, names),
  }
}

fn DepartureView.new(departure: Departure, problem: Str?) -> DepartureView {
  DepartureView {
    id: departure.id,
    flight: departure.flight,
    departs_at: departure.departs_at,
    problem,
  }
}

type Names = Map<Int, trucks.Name>

fn DepartureView.ordered(departure: Departure, slots: [Slot], names: Names) -> DepartureView {
  claim result.is_about(departure) and result.shows_orders(slots)

  sprays = slots.map(slot => SprayView {
    truck_id: slot.order.truck_id.value,
    truck: name_of(slot.order.truck_id.value, names),
    starts_at: slot.span.starts_at,
    ends_at: slot.span.ends_at,
    liters: slot.order.liters,
    percent: slot.mixture.shown_percent(),
    needs_top_up: false,
    order_id: slot.order.id,
  })

  // A share that ends later may have a narrower range, which the others needn't keep to.
  first = slots.min_by(slot => slot.span.ends_at) else panic("an ordered flight has an order")
  DepartureView {
    ..DepartureView(departure, none),
    liters: sprays.sum(spray => spray.liters),
    min_percent: first.range.min_percent,
    max_percent: first.range.max_percent,
    sprays: in_order(sprays, departure),
  }
}

fn sprays_by_departure(plan: Plan, names: Names) -> Map<Int, List<SprayView>> {
  claim are_all_in(result, plan)
  claim every departure: Int {
    listed_for(result, departure) == fluid_for(plan.itineraries, departure)
  }

  var sprays = Map<Int, List<SprayView>>()
  for i, planned in plan.itineraries {
    invariant every departure: Int {
      listed_for(sprays, departure) == fluid_for(plan.itineraries[..i], departure)
    }

    for j, tankful in planned.tankfuls() {
      invariant every departure: Int {
        listed_for(sprays, departure)
          == fluid_for(plan.itineraries[..i], departure)
            + total_for(planned.all()[..j].flat_map(each => each.sprays), departure)
      }

      spec before = sprays
      for k, spray in tankful.sprays {
        invariant are_all_in(sprays, plan)
        invariant every departure: Int {
          listed_for(sprays, departure)
            == listed_for(before, departure) + total_for(tankful.sprays[..k], departure)
        }

        sprays.get_or_insert(spray.departure, []).push(SprayView {
          truck_id: planned.truck,
          truck: name_of(planned.truck, names),
          starts_at: spray.span.starts_at,
          ends_at: spray.span.ends_at,
          liters: spray.liters,
          percent: tankful.tank.mixture.shown_percent(),
          needs_top_up: tankful.visit is not none,
        })
      }
    }
  }

  sprays
}

// Sorts one departure's sprays, and marks the one that finishes it and any that hold it up.
fn in_order(take sprays: List<SprayView>, departure: Departure) -> List<SprayView> {
  claim total(result) == total(old sprays) and result.size == (old sprays).size
  claim every spray in result {
    spray.is_late == (spray.ends_at > departure.departs_at)
      and (old sprays).any(given => given.unmarked() == spray.unmarked())
  }

  sprays.sort_by(spray => spray.starts_at)
  for edit spray in sprays { spray.is_late = spray.ends_at > departure.departs_at }

  if edit sprays.last() is some(last) { last.is_partial = false }
  sprays
}

fn visits(plan: Plan, names: Names) -> List<VisitView> {
  claim every visit in result { visit.is_in(plan) }
  claim every at: Moment {
    result.count(visit => visit.covers(at)) == trucks_at_station(plan.itineraries, at)
  }

  var found = List<VisitView>()
  for i, planned in plan.itineraries {
    invariant every visit in found { visit.is_in(plan) }

    for j, tankful in planned.tankfuls() {
      invariant every at: Moment {
        found.count(visit => visit.covers(at))
          == trucks_at_station(plan.itineraries[..i], at)
            + planned.all()[..j].filter_map(each => each.visit?.span).count(span => span.covers(at))
      }

      visit = tankful.visit else continue
      found.push(VisitView {
        truck_id: planned.truck,
        truck: name_of(planned.truck, names),
        starts_at: visit.span.starts_at,
        ends_at: visit.span.ends_at,
        top_up: TopUpView(visit.top_up, tankful.tank),
      })
    }
  }

  found.sorted_by(visit => visit.starts_at)
}

fn name_of(truck: Int, names: Names) -> Text {
  names.get(truck) else panic("a plan only has trucks of the fleet")
}

// ## What it means to show a plan faithfully

pub spec fn DepartureView.shows(self, need: Need, plan: Plan) -> Bool {
  match need {
    :unknown(departure, unknown) =>
      @is_about(departure) and @problem == unknown.name and @sprays.is_empty()
    :forgotten(departure) =>
      @is_about(departure) and @problem == "needs_new_time" and @sprays.is_empty()
    :ordered(departure, slots) => @is_about(departure) and @shows_orders(slots)
    :job(departure, job) => @is_about(departure)
      and @problem == plan.shortfalls.get(job.departure)?.name
      and @liters == job.liters
      and @min_percent == as_planned(job, plan.late).range.min_percent
      and @max_percent == as_planned(job, plan.late).range.max_percent
      and total(@sprays) == fluid_for(plan.itineraries, job.departure)
      and every spray in @sprays {
        spray.is_in(plan, job.departure) and spray.is_late == (spray.ends_at > @departs_at)
      }
  }
}

pub spec fn DepartureView.shows_orders(self, slots: [Slot]) -> Bool {
  @problem is none
    and @liters is some(liters)
    and 0 < liters.units == total(@sprays)
    and @sprays.size == slots.size
    and every spray in @sprays {
      slots.any(slot => spray.shows_order(slot)) and spray.is_late == (spray.ends_at > @departs_at)
    }
}

pub spec fn SprayView.shows_order(self, slot: Slot) -> Bool {
  @order_id == slot.order.id
    and @truck_id == slot.order.truck_id.value
    and @liters == slot.order.liters
    and @starts_at == slot.span.starts_at
    and @ends_at == slot.span.ends_at
    and @percent == slot.mixture.shown_percent()
    and not @needs_top_up
}

pub spec fn DepartureView.is_about(self, departure: Departure) -> Bool {
  @id == departure.id and @flight == departure.flight and @departs_at == departure.departs_at
}

// In milliliters.
pub spec fn total(sprays: [SprayView]) -> Int { sprays.sum(spray => spray.liters.units) }

pub spec fn SprayView.is_in(self, plan: Plan, departure: Int) -> Bool {
  any planned in plan.itineraries {
    planned.truck == @truck_id and any tankful in planned.all() {
      any spray in tankful.sprays { spray.departure == departure and @shows(spray, tankful) }
    }
  }
}

pub spec fn SprayView.shows(self, spray: Spray, tankful: Tankful) -> Bool {
  @starts_at == spray.span.starts_at
    and @ends_at == spray.span.ends_at
    and @liters == spray.liters
    and @percent == tankful.tank.mixture.shown_percent()
    and @needs_top_up == (tankful.visit is not none)
    and @order_id is none
}

spec fn SprayView.unmarked(self) -> SprayView {
  SprayView { ..self, is_partial: true, is_late: false }
}

spec fn are_all_in(sprays: Map<Int, List<SprayView>>, plan: Plan) -> Bool {
  every departure, listed in sprays { listed.all(spray => spray.is_in(plan, departure)) }
}

spec fn listed_for(sprays: Map<Int, List<SprayView>>, departure: Int) -> Int {
  if sprays.get(departure) is some(listed) { total(listed) } else { 0 }
}

pub spec fn VisitView.covers(self, at: Moment) -> Bool { @starts_at <= at < @ends_at }

pub spec fn VisitView.is_in(self, plan: Plan) -> Bool {
  any planned in plan.itineraries {
    planned.truck == @truck_id and any tankful in planned.all() {
      tankful.visit is some(visit)
        and @starts_at == visit.span.starts_at
        and @ends_at == visit.span.ends_at
        and @top_up.drain_liters == visit.top_up.drain
        and @top_up.concentrate_liters == visit.top_up.concentrate
        and @top_up.water_liters == visit.top_up.water
    }
  }
}

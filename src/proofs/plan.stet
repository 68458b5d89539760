// Lemmas that carry the planner's claims over to the reply.
part of plan

proof fn visits_last_their_time(
  visits: [plan_view.VisitView],
  plan: planner.Plan,
  length: calendar.Length,
) {
  require every visit in visits { visit.is_in(plan) }
  require every truck in plan.itineraries {
    every span in truck.visits() { span.lasts(length) }
  }

  claim every visit in visits { visit.ends_at == visit.starts_at + length }
}

spec fn Situation.accepts(self, view: DepartureView, spray: SprayView) -> Bool {
  if spray.order_id is none {
    @is_in_range(view, spray) and @is_in_time(view, spray)
  } else {
    @is_as_ordered(view, spray)
  }
}

proof fn shown_sprays_keep_to_jobs(
  situation: Situation,
  needs: [Need],
  jobs: [Job],
  plan: planner.Plan,
  views: [DepartureView],
) {
  require views.size == needs.size and every i, view in views { view.shows(needs[i], plan) }
  require every need in needs {
    if need is :job(departure, job) { situation.suits(job, departure) and jobs.has(job) }
  }

  require every need in needs {
    if need is :ordered(departure, slots) { situation.are_open(slots, departure.id.value) }
  }

  require every planned in plan.itineraries { situation.has_truck_for(planned) }
  require planner.keeps_to_jobs(plan.itineraries, jobs, plan.late)

  claim if planner.has_one_job_each(jobs) {
    every view in views {
      every spray in view.sprays { situation.accepts(view, spray) and spray.liters > 0 }
    }
  }

  if not planner.has_one_job_each(jobs) { return }
  prove every i, view in views {
    every spray in view.sprays { situation.accepts(view, spray) and spray.liters > 0 }
  } by {
    if needs[i] is :job(departure, job) {
      shown_spray_keeps_to_job(
        situation,
        plan,
        departure,
        planner.as_planned(job, plan.late),
        view,
        spray,
      )
    }
  }
}

proof fn shown_spray_keeps_to_job(
  situation: Situation,
  plan: planner.Plan,
  departure: Departure,
  job: Job,
  view: DepartureView,
  shown: SprayView,
) {
  require situation.terms_suit(job, departure) and view.is_about(departure)
  require view.min_percent == job.range.min_percent and view.max_percent == job.range.max_percent
  require shown.is_in(plan, job.departure)
  require every planned in plan.itineraries {
    situation.has_truck_for(planned) and every spray in planned.sprays() {
      spray.departure != job.departure or spray.keeps_to(job)
    }
  }

  claim situation.accepts(view, shown) and shown.liters > 0

  prove every planned in plan.itineraries {
    every j, tankful in planned.all() {
      every spray in tankful.sprays {
        if planned.truck == shown.truck_id
            and spray.departure == job.departure
            and shown.shows(spray, tankful) {
          situation.accepts(view, shown) and shown.liters > 0
        }
      }
    }
  } by {
    prove planned.sprays().has(spray)
    prove spray.keeps_to(job)
    prove j == 0 or tankful.visit is not none
    mixture.shown_percent_stays_in_range(job.range, tankful.tank.mixture)
  }
}

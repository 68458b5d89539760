// Assigns trucks to jobs, most urgent first, and adds top-ups as they're needed. It's greedy, so it
// can leave out a job that a cleverer plan would cover.
import /src/fluid/mixture { Volume }
import ./itinerary { Itinerary }
import ./job { Job, Spray, total_for }
import ./station { Station, never_more_trucks_than_bays }

// There's only room for so many trucks around one aircraft.
const max_sprays = 4

pub type Shortfall = no_truck_free | no_fluid_in_time

// `shortfalls` has the departure of each job that isn't covered, and `late` has that of each job
// that took its second chance.
pub data Plan { itineraries: List<Itinerary>, shortfalls: Map<Int, Shortfall>, late: Set<Int> }

// Returns the job with the window and the range that its sprays keep to.
pub fn as_planned(job: Job, late: Set<Int>) -> Job {
  if late.has(job.departure) and job.as_late() is some(second) { second } else { job }
}

// The milliliters that these trucks spray on a departure.
pub spec fn fluid_for(fleet: [Itinerary], departure: Int) -> Int {
  fleet.sum(truck => total_for(truck.sprays(), departure))
}

pub spec fn trucks_at_station(fleet: [Itinerary], at: Moment) -> Int {
  fleet.sum(truck => truck.visits_at(at))
}

// Every visit lasts its full time, and has a place of its own in the calendar.
pub spec fn is_booked(fleet: [Itinerary], station: Station) -> Bool {
  fleet.all(truck => truck.visits().all(visit => visit.lasts(station.visit_length)))
    and every at: Moment { trucks_at_station(fleet, at) <= station.trucks_at(at) }
}

pub spec fn has_one_job_each(jobs: [Job]) -> Bool {
  every a in 0..jobs.size {
    every b in 0..jobs.size { a == b or jobs[a].departure != jobs[b].departure }
  }
}

// Every spray keeps to a job. If each departure has one job, that's on the terms that `late` says.
pub spec fn keeps_to_jobs(fleet: [Itinerary], jobs: [Job], late: Set<Int>) -> Bool {
  every truck in fleet {
    every spray in truck.sprays() {
      any job in jobs {
        spray.keeps_to(as_planned(job, late))
          or (spray.keeps_to(job) and not has_one_job_each(jobs))
      }
    }
  }
}

// A job gets all of its fluid, or else none and a reason.
spec fn is_all_or_nothing(
  fleet: [Itinerary],
  jobs: [Job],
  shortfalls: Map<Int, Shortfall>,
) -> Bool {
  every job in jobs {
    fluid_for(fleet, job.departure)
      == if shortfalls.has(job.departure) { 0 } else { job.liters.units }
  }
}

pub fn make_plan(take fleet: List<Itinerary>, take station: Station, jobs: [Job]) -> Plan {
  proved require is_booked(fleet, station)
  proved require every truck in fleet { truck.sprays().is_empty() }

  claim result.itineraries.size == (old fleet).size
  claim every i, truck in result.itineraries { truck.start() == (old fleet)[i].start() }

  claim keeps_to_jobs(result.itineraries, jobs, result.late)
  claim if has_one_job_each(jobs) {
    is_all_or_nothing(result.itineraries, jobs, result.shortfalls)
  }

  claim if has_one_job_each(jobs) {
    every job in jobs {
      if result.shortfalls.get(job.departure) is some(:no_truck_free) {
        every truck in result.itineraries { truck.is_too_late_for(job) }
      }
    }
  }

  claim every truck in result.itineraries {
    every visit in truck.visits() { visit.lasts((old station).visit_length) }
  }

  claim every at: Moment {
    trucks_at_station(result.itineraries, at) <= (old station).bay_count()
  }

  var draft = Draft { fleet, station }, shortfalls = Map<Int, Shortfall>()
  spec first = draft
  queue = jobs.sorted_by(job => job.window.ends_at)
  prove if has_one_job_each(jobs) { has_one_job_each(queue) }
  for position, job in queue {
    invariant draft.continues(first)
    invariant every truck in draft.fleet {
      every spray in truck.sprays() { jobs.any(each => spray.keeps_to(each)) }
    }

    invariant if has_one_job_each(jobs) {
      every i, each in queue {
        fluid_for(draft.fleet, each.departure)
          == if i >= position or shortfalls.has(each.departure) { 0 } else { each.liters.units }
      }
    }

    invariant if has_one_job_each(jobs) {
      every i in position..queue.size { not shortfalls.has(queue[i].departure) }
    }

    invariant if has_one_job_each(jobs) {
      every each in queue {
        if shortfalls.get(each.departure) is some(:no_truck_free) {
          every truck in draft.fleet { truck.is_too_late_for(each) }
        }
      }
    }

    if draft.cover(job, queue[position + 1..]) { continue }
    has_time = draft.fleet.any(truck => truck.has_time_for(job) or truck.has_gap_for(job))
    shortfalls[job.departure] = if has_time { :no_fluid_in_time } else { :no_truck_free }
  }

  late = draft.give_second_chances(queue, edit shortfalls)
  prove every at: Moment { draft.station.trucks_at(at) <= draft.station.bay_count() } by {
    never_more_trucks_than_bays(draft.station, at)
  }

  Plan { itineraries: draft.fleet, shortfalls, late }
}

data Draft { fleet: List<Itinerary>, station: Station }

// It has the same trucks and the same station, and what it has added is booked.
spec fn Draft.continues(self, before: Draft) -> Bool {
  @fleet.size == before.fleet.size
    and @station.bay_count() == before.station.bay_count()
    and @station.visit_length == before.station.visit_length
    and (is_booked(@fleet, @station) or not is_booked(before.fleet, before.station))
    and every i, truck in @fleet {
      truck.start() == before.fleet[i].start() and truck.free_at() >= before.fleet[i].free_at()
    }
}

spec fn Draft.only_adds_to(self, before: Draft) -> Bool {
  @fleet.size == before.fleet.size
    and every i, truck in @fleet { truck.only_adds_to(before.fleet[i]) }
}

// Any sprays that it has added are for this job, and come to this many milliliters.
spec fn Draft.adds(self, before: Draft, job: Job, amount: Int) -> Bool {
  @fleet.size == before.fleet.size
    and (every i, truck in @fleet {
      every spray in truck.sprays() { before.fleet[i].sprays().has(spray) or spray.keeps_to(job) }
    })
    and every departure: Int {
      fluid_for(@fleet, departure)
        == fluid_for(before.fleet, departure) + if departure == job.departure { amount } else { 0 }
    }
}

// Tries again for the jobs that were left out, once every other has its sprays. Returns the
// departures that it covers.
fn Draft.give_second_chances(
  edit self,
  jobs: [Job],
  edit shortfalls: Map<Int, Shortfall>,
) -> Set<Int> {
  proved require keeps_to_jobs(@fleet, jobs, Set())
  proved require if has_one_job_each(jobs) { is_all_or_nothing(@fleet, jobs, shortfalls) }

  claim @continues(old self) and keeps_to_jobs(@fleet, jobs, result)
  claim if has_one_job_each(jobs) { is_all_or_nothing(@fleet, jobs, shortfalls) }

  // No other flight's sprays change, and no visit does.
  claim @only_adds_to(old self)

  // A problem is either solved or left as it was.
  claim every departure: Int {
    shortfalls.get(departure)
      == if result.has(departure) { none } else { (old shortfalls).get(departure) }
  }

  var late = Set<Int>()
  for job in jobs {
    invariant @continues(old self) and keeps_to_jobs(@fleet, jobs, late)
    invariant @only_adds_to(old self)
    invariant if has_one_job_each(jobs) { is_all_or_nothing(@fleet, jobs, shortfalls) }
    invariant every departure: Int {
      shortfalls.get(departure)
        == if late.has(departure) { none } else { (old shortfalls).get(departure) }
    }

    if not shortfalls.has(job.departure) { continue }
    second = job.as_late() else continue
    proof no_fluid_means_no_sprays(@fleet, job.departure)

    // These windows all close together, so a mixture for this job suits the later ones too.
    if not @cover(second, upcoming: []) { continue }
    _ = shortfalls.swap_remove(job.departure)
    late.add(job.departure)
  }

  late
}

proof fn no_fluid_means_no_sprays(fleet: [Itinerary], departure: Int) {
  claim if fluid_for(fleet, departure) == 0 {
    every truck in fleet {
      every spray in truck.sprays() { spray.departure != departure or spray.liters == 0 }
    }
  }
}

spec fn could_cover(truck: Itinerary, job: Job) -> Bool {
  truck.could_do(job) or truck.could_fit_in(job)
}

// Plans all of the job, or else none of it, since half a spray only wastes fluid.
fn Draft.cover(edit self, job: Job, upcoming: [Job]) -> Bool {
  claim @continues(old self)
  claim if result { @adds(old self, job, job.liters.units) } else { self == old self }
  claim if job.chance is :second { @only_adds_to(old self) }

  // It's never left out if one truck could do all of it with the fluid that it has.
  claim result or not (old @fleet).any(truck => could_cover(truck, job))

  var rest = job, checkpoint: Draft? = none
  for round in 0..max_sprays {
    invariant rest == Job { ..job, liters: rest.liters }
    invariant @continues(old self) and @adds(old self, job, job.liters.units - rest.liters.units)
    invariant if job.chance is :second { @only_adds_to(old self) }
    invariant if checkpoint is some(before) {
      before == old self
    } else {
      self == old self and rest == job
    }

    invariant round == 0 or not (old @fleet).any(truck => could_cover(truck, job))

    offer = @best_offer(rest) else break
    is_enough = offer.spray.liters == rest.liters
    if not is_enough and checkpoint is none { checkpoint = copy self }

    @accept(offer, rest, upcoming)
    if is_enough { return true }
    rest = Job { ..rest, liters: rest.liters - offer.spray.liters }
  }

  if take checkpoint is some(before) { self = before }
  false
}

// A spray goes before one of the truck's orders, or after all of its work, perhaps with a top-up.
type Way = in_gap | next | with_stop

// A spray that one truck could do for a job, and how.
data Offer { truck: Size, spray: Spray, way: Way, liters_left: Volume }

// Prefers the largest spray, then one with no top-up, and then the earliest. Ties go to the
// emptiest truck, so that trucks run dry one after another and not all at once.
fn Draft.best_offer(self, job: Job) -> Offer? {
  claim if @fleet.any(truck => could_cover(truck, job)) { result?.spray.liters == job.liters }

  var offers = List<Offer>()
  for truck, planned in @fleet {
    invariant every offer in offers { offer.spray.liters <= job.liters }
    invariant if @fleet[..truck].any(each => could_cover(each, job)) {
      offers.any(offer => offer.spray.liters == job.liters)
    }

    liters_left = planned.liters_left()
    if planned.spray_in_gap(job) is some(spray) {
      offers.push(Offer { truck, spray, way: :in_gap, liters_left })
    }

    if planned.next_spray(job) is some(spray) {
      offers.push(Offer { truck, spray, way: :next, liters_left })
    }
  }

  if not offers.any(offer => offer.spray.liters == job.liters) {
    for truck, planned in @fleet {
      spray = planned.spray_with_stop(job, @station) else continue
      offers.push(Offer { truck, spray, way: :with_stop, liters_left: planned.liters_left() })
    }
  }

  offers.min_by(offer => {
    (-offer.spray.liters, offer.way is :with_stop, offer.spray.span.starts_at, offer.liters_left)
  })
}

fn Draft.accept(edit self, offer: Offer, job: Job, upcoming: [Job]) {
  claim @continues(old self) and @adds(old self, job, offer.spray.liters.units)
  claim if job.chance is :second { @only_adds_to(old self) }

  edit truck = @fleet[offer.truck]
  if offer.way is :with_stop { truck.add_stop(job, upcoming, edit @station) }
  taken = if offer.way is :in_gap { truck.fit_in(job) } else { truck.add_next_spray(job) }
  if taken != offer.spray { panic("a truck does what it offered") }
}

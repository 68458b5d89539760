// Assigns trucks to jobs, most urgent first, and adds top-ups as they're needed. It's greedy, so it
// can leave out a job that a cleverer plan would cover.
import /src/fluid/mixture { Volume }
import ./itinerary { Itinerary, Job, Spray }
import ./station { Station }

// There's only room for so many trucks around one aircraft.
const max_shares = 4

pub type Shortfall = no_truck_free | no_fluid_in_time

// `shortfalls` has the departure of each job that isn't covered.
pub data Plan { itineraries: List<Itinerary>, shortfalls: Map<Int, Shortfall> }

pub fn make_plan(take fleet: List<Itinerary>, take station: Station, jobs: [Job]) -> Plan {
  var draft = Draft { fleet, station }, shortfalls = Map<Int, Shortfall>()
  queue = jobs.sorted_by(job => job.window.ends_at)
  for position, job in queue {
    if draft.cover(job, queue[position + 1..]) { continue }
    has_time = draft.fleet.any(truck => truck.has_time_for(job))
    shortfalls[job.departure] = if has_time { :no_fluid_in_time } else { :no_truck_free }
  }

  Plan { itineraries: draft.fleet, shortfalls }
}

data Draft { fleet: List<Itinerary>, station: Station }

// Plans all of the job, or else none of it, since half a spray only wastes fluid.
fn Draft.cover(edit self, job: Job, upcoming: [Job]) -> Bool {
  var rest = job, checkpoint: Draft? = none
  for _ in 0..max_shares {
    offer = @best_offer(rest) else break
    is_enough = offer.share.liters == rest.liters
    if not is_enough and checkpoint is none { checkpoint = copy self }

    @accept(offer, rest, upcoming)
    if is_enough { return true }
    rest = Job { ..rest, liters: rest.liters - offer.share.liters }
  }

  if take checkpoint is some(before) { self = before }
  false
}

data Offer { truck: Size, share: Spray, needs_stop: Bool, liters_left: Volume }

// Prefers the largest share, then one with no top-up, and then the earliest. Ties go to the
// emptiest truck, so that trucks run dry one after another and not all at once.
fn Draft.best_offer(self, job: Job) -> Offer? {
  var offers = List<Offer>()
  for truck, planned in @fleet {
    share = planned.offer(job) else continue
    offers.push(Offer { truck, share, needs_stop: false, liters_left: planned.liters_left() })
  }

  if not offers.any(offer => offer.share.liters == job.liters) {
    for truck, planned in @fleet {
      share = planned.offer_with_stop(job, @station) else continue
      offers.push(Offer { truck, share, needs_stop: true, liters_left: planned.liters_left() })
    }
  }

  offers.min_by(offer => {
    (-offer.share.liters, offer.needs_stop, offer.share.span.starts_at, offer.liters_left)
  })
}

fn Draft.accept(edit self, offer: Offer, job: Job, upcoming: [Job]) {
  edit truck = @fleet[offer.truck]
  if offer.needs_stop { truck.add_stop(job, upcoming, edit @station) }
  if truck.take_share(job) != offer.share { panic("a truck does what it offered") }
}

// What one truck is planned to do: a series of tankfuls, with a visit to the station between them.
import /src/fluid/mixture { Percent, StrengthRange, Volume }
import /src/fluid/tank { Tank }
import /src/fluid/top_up
import ./calendar { Span }
import ./job { Job, Spray, adds_one }
import ./station { Station }
import ./tankful { Reserved, Tankful, Visit, fit_together }

pub type Itinerary {
  pub readonly truck: Int,
  is_checked_in: Bool = false,
  earlier: List<Tankful> = [],
  current: Tankful,
}
  claim @all()[0].visit is none
  claim every i in 1..@all().size { @all()[i].follows(@all()[i - 1]) }

pub spec fn Itinerary.all(self) -> [Tankful] { @earlier + [@current] }

pub spec fn Itinerary.sprays(self) -> [Spray] { @all().flat_map(tankful => tankful.sprays) }

pub spec fn Itinerary.visits(self) -> [Span] { @all().filter_map(tankful => tankful.visit?.span) }

pub spec fn Itinerary.visits_at(self, at: Moment) -> Int {
  @visits().count(visit => visit.covers(at))
}

// Which truck it's for, what that has on board, from when, and its open orders.
pub spec fn Itinerary.start(self) -> (Int, Tank, Moment, List<Reserved>) {
  (@truck, @all()[0].tank, @all()[0].ready_at, @all()[0].orders)
}

// The visits and sprays of `before` are all still there, with the same fluid.
pub spec fn Itinerary.only_adds_to(self, before: Itinerary) -> Bool {
  before.all().size <= @all().size
    and every i, tankful in before.all() { @all()[i].only_adds_to(tankful) }
}

pub spec fn Itinerary.free_at(self) -> Moment { @current.free_at() }

pub fn Itinerary.new(
  truck: Int,
  tank: Tank,
  now: Moment,
  orders: List<Reserved> = [],
) -> Itinerary {
  proved require fit_together(orders, tank)
  claim result.start() == (truck, tank, now, orders)
  claim result.sprays().is_empty() and result.visits().is_empty()

  Itinerary { truck, current: Tankful(none, tank, now, orders) }
}

// For a truck that's being filled to `target` already.
pub fn Itinerary.at_station(
  truck: Int,
  on_arrival: Tank,
  span: Span,
  target: Percent,
) -> Itinerary {
  claim result.start() == (truck, on_arrival, span.starts_at, [])
  claim result.sprays().is_empty() and result.visits() == [span]

  amounts = top_up.rest_of(on_arrival, target)
  Itinerary {
    truck,
    is_checked_in: true,
    earlier: [Tankful(none, on_arrival, span.starts_at)],
    current: Tankful(Visit { span, top_up: amounts }, amounts.applied_to(on_arrival), span.ends_at),
  }
}

pub fn Itinerary.tankfuls(self) -> List<Tankful> {
  claim result == @all()

  @earlier + [@current]
}

pub fn Itinerary.liters_left(self) -> Volume { @current.left }

pub spec fn Itinerary.is_too_late_for(self, job: Job) -> Bool {
  max(@free_at(), job.window.starts_at) + job.length > job.window.ends_at
}

// It has the time, and enough of the right mixture, for the whole job.
pub spec fn Itinerary.could_do(self, job: Job) -> Bool {
  not @is_too_late_for(job)
    and job.range.admits(@current.tank.mixture)
    and @current.left >= job.liters
}

// The same, but in idle time before one of its orders, and with the fluid on board.
pub spec fn Itinerary.could_fit_in(self, job: Job) -> Bool {
  first = @all()[0]
  job.chance is not :second
    and job.range.admits(first.tank.mixture)
    and first.left >= job.liters
    and first.has_gap_for(job)
}

pub fn Itinerary.has_time_for(self, job: Job) -> Bool {
  claim result == not @is_too_late_for(job)

  job.earliest_spray(@current.free_at(), @current.tank.capacity) is not none
}

// Returns the spray that `add_next_spray` would add.
pub fn Itinerary.next_spray(self, job: Job) -> Spray? { @current.next_spray(job) }

pub fn Itinerary.add_next_spray(edit self, job: Job) -> Spray? {
  claim if result is some(added) {
    @sprays() == (old self).sprays() + [added] and added.keeps_to(job)
  }

  claim @start() == (old self).start() and @visits() == (old self).visits()
  claim @free_at() >= (old self).free_at() and @only_adds_to(old self)

  @current.add_next_spray(job)
}

// The fluid that the truck has now, which is what its orders use.
fn Itinerary.on_board(self) -> read Tankful {
  if @earlier.is_empty() { @current } else { @earlier[0] }
}

pub fn Itinerary.has_gap_for(self, job: Job) -> Bool {
  @on_board().first_spray_in_gap(job, @current.tank.capacity) is not none
}

// Returns the spray that `fit_in` would add.
pub fn Itinerary.spray_in_gap(self, job: Job) -> Spray? {
  claim if @could_fit_in(job) { result?.liters == job.liters }

  // It would change what a planned visit has to load.
  if job.chance is :second and not @earlier.is_empty() { return none }
  @on_board().spray_in_gap(job)
}

// Adds a spray for the job in the idle time before or between the truck's orders.
pub fn Itinerary.fit_in(edit self, job: Job) -> Spray? {
  claim if result is some(added) {
    adds_one(@sprays(), (old self).sprays(), added) and added.keeps_to(job)
  }

  claim @start() == (old self).start() and @visits() == (old self).visits()
  claim @free_at() == (old self).free_at()
  claim if job.chance is :second { @only_adds_to(old self) }

  if @spray_in_gap(job) is none { return none }
  if @earlier.is_empty() { return @current.fit_in(job) }

  spray = try @earlier[0].fit_in(job)
  spec fitted = @earlier
  for i in 1..@earlier.size {
    invariant @earlier.size == fitted.size and @earlier[0] == fitted[0]
    invariant every j in 1..fitted.size { @earlier[j].is_like(fitted[j]) }
    invariant every j in 1..i { @earlier[j].follows(@earlier[j - 1]) }

    @earlier[i].make_up_for(@earlier[i - 1])
  }

  @current.make_up_for(@earlier[@earlier.size - 1])
  proof only_first_gains(@all(), (old self).all(), spray)
  spray
}

proof fn only_first_gains(after: [Tankful], before: [Tankful], added: Spray) {
  require after.size == before.size > 0 and adds_one(after[0].sprays, before[0].sprays, added)
  require every i in 1..after.size { after[i].sprays == before[i].sprays }
  claim adds_one(after.flat_map(each => each.sprays), before.flat_map(each => each.sprays), added)

  rest = before[1..].flat_map(each => each.sprays)
  prove after[1..].flat_map(each => each.sprays) == rest
  prove before.flat_map(each => each.sprays) == before[0].sprays + rest
  prove after.flat_map(each => each.sprays) == after[0].sprays + rest
}

// Its last visit is only planned. One that's under way keeps the mixture that its crew is loading.
fn Itinerary.can_remix(self) -> Bool {
  @earlier.size > if @is_checked_in { 1 } else { 0 }
}

// Returns the spray that the truck could do after `add_stop`.
pub fn Itinerary.spray_with_stop(self, job: Job, station: Station) -> Spray? {
  @current.find_stop(job, station, @can_remix())?.spray
}

// Plans a top-up for the job, if there's time for one. Its mixture suits as many of the upcoming
// jobs as it can.
pub fn Itinerary.add_stop(edit self, job: Job, upcoming: [Job], edit station: Station) {
  claim @start() == (old self).start() and @sprays() == (old self).sprays()
  claim @free_at() >= (old self).free_at()
  claim if job.chance is :second { @only_adds_to(old self) }

  // The truck and the calendar gain the same visit, if any.
  claim every at: Moment {
    @visits_at(at) - (old self).visits_at(at) == station.trucks_at(at) - (old station).trucks_at(at)
  }

  claim every visit in @visits() {
    (old self).visits().has(visit) or visit.lasts(station.visit_length)
  }

  claim station.bay_count() == (old station).bay_count()
  claim station.visit_length == (old station).visit_length

  stop = @current.find_stop(job, station, @can_remix()) else return
  range = narrow(stop.range, upcoming)
  match stop.place {
    :before(position) => {
      span = station.book(@current.free_before(position)) else panic("the station had an opening")
      @insert_visit(position, span, range)
    }
    :same_visit => @remix(range)
  }
}

fn Itinerary.remix(edit self, range: StrengthRange) {
  proved require @current.sprays.all(spray => spray.range.includes(range))
  claim @start() == (old self).start() and @sprays() == (old self).sprays()
  claim @visits() == (old self).visits() and @free_at() == (old self).free_at()

  previous = @earlier.last() else panic("there's been a visit")
  visit = @current.visit else panic("a later tankful begins with a visit")
  @current = previous.topped_up(visit.span, range, @current.sprays)
}

fn Itinerary.insert_visit(edit self, position: Size, span: Span, range: StrengthRange) {
  require position <= @current.sprays.size
  proved require @current.has_break_for(position, span, range)
  claim @start() == (old self).start() and @sprays() == (old self).sprays()
  claim @visits() == (old self).visits() + [span] and @free_at() >= (old self).free_at()
  claim if position == (old self).current.sprays.size { @only_adds_to(old self) }

  next = @current.split(position, span, range)
  @earlier.push(replace(edit @current, next))
}

// Stops short of a range that's one exact strength, which a crew couldn't be expected to hit.
fn narrow(range: StrengthRange, upcoming: [Job]) -> StrengthRange {
  claim range.includes(result)

  var narrowed = range
  for job in upcoming {
    shared = narrowed.shared_with(job.range) else break
    if shared.min_percent == shared.max_percent { break }
    narrowed = shared
  }

  narrowed
}

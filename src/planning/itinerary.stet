// What one truck is planned to do: a series of tankfuls, with a visit to the station between them.
import /src/fluid/mixture { Liters, Percent, StrengthRange, Volume }
import /src/fluid/tank { Tank }
import /src/fluid/top_up { TopUp }
import ./calendar { Calendar, Length, Span }
import ./station { Station }

// The spraying that a departure still needs. It takes `length`, and has to be within `window`.
pub data Job {
  departure: Int,
  window: Span,
  length: Length,
  liters: Liters,
  range: StrengthRange,
  chance: Chance = :only,
} where liters > 0

// A job that's left out on its first chance is tried again on the late terms. On that second
// chance, it has to leave a truck's other work as it is.
pub type Chance = only | first(LateTerms) | second

// What a job has to keep to instead, if it can't be done in time.
pub data LateTerms { window: Span, range: StrengthRange }

// Returns the job on its second chance, if it has one left.
pub fn Job.as_late(self) -> Job? {
  :first(late) = @chance else return none
  Job { ..self, window: late.window, range: late.range, chance: :second }
}

// What one truck does of a job, which may be all of it.
pub data Spray { departure: Int, span: Span, liters: Volume, range: StrengthRange }

pub spec fn Spray.keeps_to(self, job: Job) -> Bool {
  @departure == job.departure
    and @range == job.range
    and @liters > 0
    and @span.lasts(job.length)
    and job.window.starts_at <= @span.starts_at
    and @span.ends_at <= job.window.ends_at
}

// The milliliters that go on one departure.
pub spec fn total_for(sprays: [Spray], departure: Int) -> Int {
  sprays.sum(spray => if spray.departure == departure { spray.liters.units } else { 0 })
}

// `after` has the sprays of `before`, and `added` somewhere among them.
pub spec fn adds_one(after: [Spray], before: [Spray], added: Spray) -> Bool {
  before.all(spray => after.has(spray))
    and after.all(spray => spray == added or before.has(spray))
    and every departure: Int {
      total_for(after, departure) == total_for(before, departure) + total_for([added], departure)
    }
}

// Returns as much of the job as a truck with this fluid could do, as early as it could.
fn Job.earliest_spray(self, free_at: Moment, available: Volume) -> Spray? {
  span = Span(max(free_at, @window.starts_at), @length)
  if available == 0 or span.ends_at > @window.ends_at { return none }
  Spray { departure: @departure, span, liters: min(@liters, available), range: @range }
}

// ## Tankfuls

pub data Visit { span: Span, top_up: TopUp }

// The time and the fluid that an open order takes. The planner works around it.
pub data Reserved { span: Span, liters: Volume } where liters > 0

pub spec fn fit_together(orders: [Reserved], tank: Tank) -> Bool {
  calendar.are_in_turn(orders.map(order => order.span))
    and orders.sum(order => order.liters) <= tank.volume
}

pub type Tankful {
  pub readonly visit: Visit?,  // It's none for the fluid that the truck has now.
  pub readonly tank: Tank,     // As it is before these sprays.
  pub readonly sprays: List<Spray>,
  pub readonly orders: List<Reserved> = [],
  busy: Calendar = Calendar(),  // The orders, and the sprays that are fitted in before the last.
  ready_at: Moment,
  left: Volume,
}
  claim every spray in @sprays { spray.range.admits(@tank.mixture) }
  claim @sprays.sum(spray => spray.liters) + @orders.sum(order => order.liters) + @left
    == @tank.volume
  claim every i in 1..@sprays.size { @sprays[i - 1].span.ends_at <= @sprays[i].span.starts_at }
  claim if @visit is some(visit) { visit.span.ends_at == @ready_at and @orders.is_empty() }
  claim if @sprays.first() is some(first) { @ready_at <= first.span.starts_at }
  claim @visit is none or @tank.volume == @tank.capacity

  // No spray delays an order.
  claim every spray in @sprays { @orders.all(order => spray.span.is_apart_from(order.span)) }
  claim every order in @orders { @busy.booked.has(order.span) }
  claim every span in @busy.booked { span.ends_at <= @clear_at() }
  claim every spray in @sprays {
    @busy.booked.has(spray.span) or @clear_at() <= spray.span.starts_at
  }

fn Tankful.new(visit: Visit?, tank: Tank, ready_at: Moment, orders: [Reserved] = []) -> Tankful {
  proved require fit_together(orders, tank)
  proved require if visit is some(planned) {
    planned.span.ends_at == ready_at and orders.is_empty() and tank.volume == tank.capacity
  }

  left = tank.volume - orders.sum(order => order.liters)
  busy = Calendar(orders.map(order => order.span))
  Tankful { visit, tank, sprays: [], orders, busy, ready_at, left }
}

// The truck comes to the station once `previous` is done, and this is the fluid that the top-up
// makes of what it had left.
spec fn Tankful.follows(self, previous: Tankful) -> Bool {
  visit = @visit else return false
  previous.free_at() <= visit.span.starts_at
    and previous.orders.all(order => order.span.ends_at <= visit.span.starts_at)
    and visit.top_up.makes(@tank, previous.tank, previous.left)
}

spec fn Tankful.only_adds_to(self, before: Tankful) -> Bool {
  @visit == before.visit
    and @tank == before.tank
    and every spray in before.sprays { @sprays.has(spray) }
}

// When the truck is ready, and done with any orders.
fn Tankful.clear_at(self) -> Moment {
  if @orders.last() is some(last) { max(@ready_at, last.span.ends_at) } else { @ready_at }
}

// When the truck has finished its orders, and all that comes before the spray at `position`.
fn Tankful.free_before(self, position: Size) -> Moment {
  if position == 0 { @clear_at() } else { max(@clear_at(), @sprays[position - 1].span.ends_at) }
}

fn Tankful.free_at(self) -> Moment { @free_before(@sprays.size) }

fn Tankful.next_spray(self, job: Job) -> Spray? {
  if job.range.admits(@tank.mixture) { job.earliest_spray(@free_at(), @left) } else { none }
}

fn Tankful.add_next_spray(edit self, job: Job) -> Spray? {
  claim if result is some(added) {
    @sprays == old @sprays + [added] and added.keeps_to(job)
  } else {
    @sprays == old @sprays
  }

  spray = try @next_spray(job)
  @sprays.push(spray)
  @left -= spray.liters
  spray
}

// Returns as much of the job as this fluid could do in the first gap before an order.
fn Tankful.first_spray_in_gap(self, job: Job, available: Volume) -> Spray? {
  claim if @has_gap_for(job) and available > 0 { result?.liters == min(job.liters, available) }

  from = max(@ready_at, job.window.starts_at)
  if from >= @clear_at() { return none }
  gap = @busy.first_opening(from, job.length).span
  if gap.ends_at <= @clear_at() { job.earliest_spray(gap.starts_at, available) } else { none }
}

// It's idle for long enough within the job's window, and before its last order.
spec fn Tankful.has_gap_for(self, job: Job) -> Bool {
  any at: Moment {
    max(@ready_at, job.window.starts_at) <= at < @clear_at()
      and at + job.length <= min(@clear_at(), job.window.ends_at)
      and @busy.is_free(at, job.length)
  }
}

fn Tankful.spray_in_gap(self, job: Job) -> Spray? {
  spray = try @first_spray_in_gap(job, @left)
  if job.range.admits(@tank.mixture) { spray } else { none }
}

fn Tankful.fit_in(edit self, job: Job) -> Spray? {
  claim result == (old self).spray_in_gap(job)
  claim @visit == old @visit and @tank == old @tank and @ready_at == old @ready_at
  claim @orders == old @orders and @free_at() == (old self).free_at()
  claim if result is some(added) {
    adds_one(@sprays, old @sprays, added)
      and added.keeps_to(job)
      and @left + added.liters == old @left < @tank.volume
  } else {
    self == old self
  }

  spray = try @spray_in_gap(job)
  _ = @busy.book(max(@ready_at, job.window.starts_at), job.length)
  position = @sprays.find_where(next => spray.span.ends_at <= next.span.starts_at) else @sprays.size
  @sprays.insert(position, spray)
  @left -= spray.liters
  spray
}

// What `previous` leaves may have changed since this tankful's visit was planned. The top-up makes
// up for that, so the sprays after it keep their mixture, to a milliliter of concentrate.
fn Tankful.make_up_for(edit self, previous: Tankful) {
  require @tank.capacity == previous.tank.capacity
  claim @is_like(old self)
  claim @visit is some(visit) and visit.top_up.makes(@tank, previous.tank, previous.left)

  visit = @visit else panic("a later tankful begins with a visit")
  on_arrival = previous.tank.after_spray(previous.tank.volume - previous.left)
  amounts = visit.top_up.adjusted_to(on_arrival, @tank)
  @tank = amounts.applied_to(on_arrival)
  @visit = Visit { ..visit, top_up: amounts }
}

// It differs only in its top-up, and the fluid that that makes.
spec fn Tankful.is_like(self, before: Tankful) -> Bool {
  @visit?.span == before.visit?.span
    and @sprays == before.sprays
    and @orders == before.orders
    and @ready_at == before.ready_at
    and @left == before.left
    and @tank.concentrate() == before.tank.concentrate()
}

// A top-up, and the spray that it would allow. Any mixture in `range` suits that spray and the
// others after the top-up.
data Stop { place: Place, range: StrengthRange, spray: Spray }

// It's a new visit before the spray at `position`, or the visit that the tankful begins with.
type Place = before(position: Size) | same_visit

// Finds the latest break that has time for a visit. It looks back past sprays that are already
// planned, so that a truck fills up before a rush if it would run dry in the middle of it. If that
// leads back to a visit that can still be changed, it's given another mixture.
fn Tankful.find_stop(self, job: Job, station: Station, can_remix: Bool) -> Stop? {
  claim if result is some(stop) {
    match stop.place {
      :before(position) => position <= @sprays.size
        and station.earliest_visit(@free_before(position)) is some(visit)
        and @has_break_for(position, visit, stop.range)
      :same_visit => can_remix and @sprays.all(spray => spray.range.includes(stop.range))
    }
  }

  claim if job.chance is :second and result is some(stop) { stop.place == :before(@sprays.size) }

  var range = job.range, available: Volume = @tank.capacity
  if job.earliest_spray(@free_at(), available) is none { return none }

  last_visit = try station.earliest_visit(@free_at())
  if job.earliest_spray(last_visit.ends_at, available) is some(spray) {
    return Stop { place: :before(@sprays.size), range, spray }
  }

  // An earlier top-up would change the fluid of the sprays after it.
  if job.chance is :second { return none }

  for position, next in reverse @sprays {
    range = try range.shared_with(next.range)
    available -= next.liters
    place: Place = if position == 0 and can_remix {
      :same_visit
    } else if station.has_visit_between(@free_before(position), next.span.starts_at) {
      :before(position)
    } else {
      continue
    }

    return Stop { place, range, spray: try job.earliest_spray(@free_at(), available) }
  }

  none
}

// A visit would be clear of the sprays on both sides, and `range` suits all those after it.
spec fn Tankful.has_break_for(self, position: Size, span: Span, range: StrengthRange) -> Bool {
  position <= @sprays.size
    and @free_before(position) <= span.starts_at
    and (position == @sprays.size or span.ends_at <= @sprays[position].span.starts_at)
    and every spray in @sprays[position..] { spray.range.includes(range) }
}

// Ends this tankful just before the spray at `position`. Returns the next, which begins with a
// top-up to `range`, and has the rest of the sprays.
fn Tankful.split(edit self, position: Size, span: Span, range: StrengthRange) -> Tankful {
  require position <= @sprays.size
  proved require @has_break_for(position, span, range)

  claim result.follows(self) and result.visit?.span == span
  claim @sprays + result.sprays == old @sprays
  claim @visit == old @visit and @tank == old @tank and @ready_at == old @ready_at
  claim @orders == old @orders

  // The top-up fits on top of what the earlier sprays leave.
  claim result.visit is some(visit)
    and visit.top_up.drain <= @left
    and @left - visit.top_up.drain + visit.top_up.concentrate + visit.top_up.water == @tank.capacity

  moved = @sprays.split_off(position)
  @left += moved.sum(spray => spray.liters)
  @topped_up(span, range, moved)
}

// Returns the tankful that a top-up to `range` would make of what this one leaves.
fn Tankful.topped_up(self, span: Span, range: StrengthRange, take sprays: List<Spray>) -> Tankful {
  proved require every spray in sprays { spray.range.includes(range) }
  proved require every i in 1..sprays.size {
    sprays[i - 1].span.ends_at <= sprays[i].span.starts_at
  }

  proved require if sprays.first() is some(first) { span.ends_at <= first.span.starts_at }

  claim result.sprays == old sprays and result.visit?.span == span
  claim if @free_at() <= span.starts_at { result.follows(self) }

  on_arrival = @tank.after_spray(@tank.volume - @left)
  amounts = top_up.calculate(on_arrival, range)
  tank = amounts.applied_to(on_arrival)
  left = tank.volume - sprays.sum(spray => spray.liters)
  Tankful { visit: Visit { span, top_up: amounts }, tank, sprays, ready_at: span.ends_at, left }
}

// ## Itineraries

pub type Itinerary {
  pub readonly truck: Int,
  is_checked_in: Bool = false,
  earlier: List<Tankful> = [],
  current: Tankful,
}
  claim @all()[0].visit is none
  claim every i in 1..@all().size { @all()[i].follows(@all()[i - 1]) }

pub spec fn Itinerary.all(self) -> [Tankful] { @earlier + [@current] }

pub spec fn Itinerary.sprays(self) -> [Spray] { @all().flat_map(tankful => tankful.sprays) }

pub spec fn Itinerary.visits(self) -> [Span] { @all().filter_map(tankful => tankful.visit?.span) }

pub spec fn Itinerary.visits_at(self, at: Moment) -> Int {
  @visits().count(visit => visit.covers(at))
}

// Which truck it's for, what that has on board, from when, and its open orders.
pub spec fn Itinerary.start(self) -> (Int, Tank, Moment, List<Reserved>) {
  (@truck, @all()[0].tank, @all()[0].ready_at, @all()[0].orders)
}

// The visits and sprays of `before` are all still there, with the same fluid.
pub spec fn Itinerary.only_adds_to(self, before: Itinerary) -> Bool {
  before.all().size <= @all().size
    and every i, tankful in before.all() { @all()[i].only_adds_to(tankful) }
}

pub spec fn Itinerary.free_at(self) -> Moment { @current.free_at() }

pub fn Itinerary.new(
  truck: Int,
  tank: Tank,
  now: Moment,
  orders: List<Reserved> = [],
) -> Itinerary {
  proved require fit_together(orders, tank)
  claim result.start() == (truck, tank, now, orders)
  claim result.sprays().is_empty() and result.visits().is_empty()

  Itinerary { truck, current: Tankful(none, tank, now, orders) }
}

// For a truck that's being filled to `target` already.
pub fn Itinerary.at_station(
  truck: Int,
  on_arrival: Tank,
  span: Span,
  target: Percent,
) -> Itinerary {
  claim result.start() == (truck, on_arrival, span.starts_at, [])
  claim result.sprays().is_empty() and result.visits() == [span]

  amounts = top_up.rest_of(on_arrival, target)
  Itinerary {
    truck,
    is_checked_in: true,
    earlier: [Tankful(none, on_arrival, span.starts_at)],
    current: Tankful(Visit { span, top_up: amounts }, amounts.applied_to(on_arrival), span.ends_at),
  }
}

pub fn Itinerary.tankfuls(self) -> List<Tankful> {
  claim result == @all()

  @earlier + [@current]
}

pub fn Itinerary.liters_left(self) -> Volume { @current.left }

pub spec fn Itinerary.is_too_late_for(self, job: Job) -> Bool {
  max(@free_at(), job.window.starts_at) + job.length > job.window.ends_at
}

// It has the time, and enough of the right mixture, for the whole job.
pub spec fn Itinerary.could_do(self, job: Job) -> Bool {
  not @is_too_late_for(job)
    and job.range.admits(@current.tank.mixture)
    and @current.left >= job.liters
}

// The same, but in idle time before one of its orders, and with the fluid on board.
pub spec fn Itinerary.could_fit_in(self, job: Job) -> Bool {
  first = @all()[0]
  job.chance is not :second
    and job.range.admits(first.tank.mixture)
    and first.left >= job.liters
    and first.has_gap_for(job)
}

pub fn Itinerary.has_time_for(self, job: Job) -> Bool {
  claim result == not @is_too_late_for(job)

  job.earliest_spray(@current.free_at(), @current.tank.capacity) is not none
}

// Returns the spray that `add_next_spray` would add.
pub fn Itinerary.next_spray(self, job: Job) -> Spray? { @current.next_spray(job) }

pub fn Itinerary.add_next_spray(edit self, job: Job) -> Spray? {
  claim if result is some(added) {
    @sprays() == (old self).sprays() + [added] and added.keeps_to(job)
  }

  claim @start() == (old self).start() and @visits() == (old self).visits()
  claim @free_at() >= (old self).free_at() and @only_adds_to(old self)

  @current.add_next_spray(job)
}

// The fluid that the truck has now, which is what its orders use.
fn Itinerary.on_board(self) -> read Tankful {
  if @earlier.is_empty() { @current } else { @earlier[0] }
}

pub fn Itinerary.has_gap_for(self, job: Job) -> Bool {
  @on_board().first_spray_in_gap(job, @current.tank.capacity) is not none
}

// Returns the spray that `fit_in` would add.
pub fn Itinerary.spray_in_gap(self, job: Job) -> Spray? {
  claim if @could_fit_in(job) { result?.liters == job.liters }

  // It would change what a planned visit has to load.
  if job.chance is :second and not @earlier.is_empty() { return none }
  @on_board().spray_in_gap(job)
}

// Adds a spray for the job in the idle time before or between the truck's orders.
pub fn Itinerary.fit_in(edit self, job: Job) -> Spray? {
  claim if result is some(added) {
    adds_one(@sprays(), (old self).sprays(), added) and added.keeps_to(job)
  }

  claim @start() == (old self).start() and @visits() == (old self).visits()
  claim @free_at() == (old self).free_at()
  claim if job.chance is :second { @only_adds_to(old self) }

  if @spray_in_gap(job) is none { return none }
  if @earlier.is_empty() { return @current.fit_in(job) }

  spray = try @earlier[0].fit_in(job)
  spec fitted = @earlier
  for i in 1..@earlier.size {
    invariant @earlier.size == fitted.size and @earlier[0] == fitted[0]
    invariant every j in 1..fitted.size { @earlier[j].is_like(fitted[j]) }
    invariant every j in 1..i { @earlier[j].follows(@earlier[j - 1]) }

    @earlier[i].make_up_for(@earlier[i - 1])
  }

  @current.make_up_for(@earlier[@earlier.size - 1])
  proof only_first_gains(@all(), (old self).all(), spray)
  spray
}

proof fn only_first_gains(after: [Tankful], before: [Tankful], added: Spray) {
  require after.size == before.size > 0 and adds_one(after[0].sprays, before[0].sprays, added)
  require every i in 1..after.size { after[i].sprays == before[i].sprays }
  claim adds_one(after.flat_map(each => each.sprays), before.flat_map(each => each.sprays), added)

  rest = before[1..].flat_map(each => each.sprays)
  prove after[1..].flat_map(each => each.sprays) == rest
  prove before.flat_map(each => each.sprays) == before[0].sprays + rest
  prove after.flat_map(each => each.sprays) == after[0].sprays + rest
}

// Its last visit is only planned. One that's under way keeps the mixture that its crew is loading.
fn Itinerary.can_remix(self) -> Bool {
  @earlier.size > if @is_checked_in { 1 } else { 0 }
}

// Returns the spray that the truck could do after `add_stop`.
pub fn Itinerary.spray_with_stop(self, job: Job, station: Station) -> Spray? {
  @current.find_stop(job, station, @can_remix())?.spray
}

// Plans a top-up for the job, if there's time for one. Its mixture suits as many of the upcoming
// jobs as it can.
pub fn Itinerary.add_stop(edit self, job: Job, upcoming: [Job], edit station: Station) {
  claim @start() == (old self).start() and @sprays() == (old self).sprays()
  claim @free_at() >= (old self).free_at()
  claim if job.chance is :second { @only_adds_to(old self) }

  // The truck and the calendar gain the same visit, if any.
  claim every at: Moment {
    @visits_at(at) - (old self).visits_at(at) == station.trucks_at(at) - (old station).trucks_at(at)
  }

  claim every visit in @visits() {
    (old self).visits().has(visit) or visit.lasts(station.visit_length)
  }

  claim station.bay_count() == (old station).bay_count()
  claim station.visit_length == (old station).visit_length

  stop = @current.find_stop(job, station, @can_remix()) else return
  range = narrow(stop.range, upcoming)
  match stop.place {
    :before(position) => {
      span = station.book(@current.free_before(position)) else panic("the station had an opening")
      @insert_visit(position, span, range)
    }
    :same_visit => @remix(range)
  }
}

fn Itinerary.remix(edit self, range: StrengthRange) {
  proved require @current.sprays.all(spray => spray.range.includes(range))
  claim @start() == (old self).start() and @sprays() == (old self).sprays()
  claim @visits() == (old self).visits() and @free_at() == (old self).free_at()

  previous = @earlier.last() else panic("there's been a visit")
  visit = @current.visit else panic("a later tankful begins with a visit")
  @current = previous.topped_up(visit.span, range, @current.sprays)
}

fn Itinerary.insert_visit(edit self, position: Size, span: Span, range: StrengthRange) {
  require position <= @current.sprays.size
  proved require @current.has_break_for(position, span, range)
  claim @start() == (old self).start() and @sprays() == (old self).sprays()
  claim @visits() == (old self).visits() + [span] and @free_at() >= (old self).free_at()
  claim if position == (old self).current.sprays.size { @only_adds_to(old self) }

  next = @current.split(position, span, range)
  @earlier.push(replace(edit @current, next))
}

// Stops short of a range that's one exact strength, which a crew couldn't be expected to hit.
fn narrow(range: StrengthRange, upcoming: [Job]) -> StrengthRange {
  claim range.includes(result)

  var narrowed = range
  for job in upcoming {
    shared = narrowed.shared_with(job.range) else break
    if shared.min_percent == shared.max_percent { break }
    narrowed = shared
  }

  narrowed
}

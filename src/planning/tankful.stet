// The fluid that a truck has from one visit to the station until the next, and what it's used for.
import /src/fluid/mixture { StrengthRange, Volume }
import /src/fluid/tank { Tank }
import /src/fluid/top_up { TopUp }
import ./calendar { Calendar, Span }
import ./job { Job, Spray, adds_one }
import ./station { Station }

pub data Visit { span: Span, top_up: TopUp }

// The time and the fluid that an open order takes. The planner works around it.
pub data Reserved { span: Span, liters: Volume } where liters > 0

pub spec fn fit_together(orders: [Reserved], tank: Tank) -> Bool {
  calendar.are_in_turn(orders.map(order => order.span))
    and orders.sum(order => order.liters) <= tank.volume
}

pub type Tankful {
  pub readonly visit: Visit?,  // It's none for the fluid that the truck has now.
  pub readonly tank: Tank,     // As it is before these sprays.
  pub readonly sprays: List<Spray>,
  pub readonly orders: List<Reserved> = [],
  busy: Calendar = Calendar(),  // The orders, and the sprays that are fitted in before the last.
  internal readonly ready_at: Moment,
  internal readonly left: Volume,
}
  claim every spray in @sprays { spray.range.admits(@tank.mixture) }
  claim @sprays.sum(spray => spray.liters) + @orders.sum(order => order.liters) + @left
    == @tank.volume
  claim every i in 1..@sprays.size { @sprays[i - 1].span.ends_at <= @sprays[i].span.starts_at }
  claim if @visit is some(visit) { visit.span.ends_at == @ready_at and @orders.is_empty() }
  claim if @sprays.first() is some(first) { @ready_at <= first.span.starts_at }
  claim @visit is none or @tank.volume == @tank.capacity

  // No spray delays an order.
  claim every spray in @sprays { @orders.all(order => spray.span.is_apart_from(order.span)) }
  claim every order in @orders { @busy.booked.has(order.span) }
  claim every span in @busy.booked { span.ends_at <= @clear_at() }
  claim every spray in @sprays {
    @busy.booked.has(spray.span) or @clear_at() <= spray.span.starts_at
  }

internal fn Tankful.new(
  visit: Visit?,
  tank: Tank,
  ready_at: Moment,
  orders: [Reserved] = [],
) -> Tankful {
  proved require fit_together(orders, tank)
  proved require if visit is some(planned) {
    planned.span.ends_at == ready_at and orders.is_empty() and tank.volume == tank.capacity
  }

  left = tank.volume - orders.sum(order => order.liters)
  busy = Calendar(orders.map(order => order.span))
  Tankful { visit, tank, sprays: [], orders, busy, ready_at, left }
}

// The truck comes to the station once `previous` is done, and this is the fluid that the top-up
// makes of what it had left.
internal spec fn Tankful.follows(self, previous: Tankful) -> Bool {
  visit = @visit else return false
  previous.free_at() <= visit.span.starts_at
    and previous.orders.all(order => order.span.ends_at <= visit.span.starts_at)
    and visit.top_up.makes(@tank, previous.tank, previous.left)
}

internal spec fn Tankful.only_adds_to(self, before: Tankful) -> Bool {
  @visit == before.visit
    and @tank == before.tank
    and every spray in before.sprays { @sprays.has(spray) }
}

// When the truck is ready, and done with any orders.
fn Tankful.clear_at(self) -> Moment {
  if @orders.last() is some(last) { max(@ready_at, last.span.ends_at) } else { @ready_at }
}

// When the truck has finished its orders, and all that comes before the spray at `position`.
internal fn Tankful.free_before(self, position: Size) -> Moment {
  if position == 0 { @clear_at() } else { max(@clear_at(), @sprays[position - 1].span.ends_at) }
}

internal fn Tankful.free_at(self) -> Moment { @free_before(@sprays.size) }

// ## Adding a spray

internal fn Tankful.next_spray(self, job: Job) -> Spray? {
  if job.range.admits(@tank.mixture) { job.earliest_spray(@free_at(), @left) } else { none }
}

internal fn Tankful.add_next_spray(edit self, job: Job) -> Spray? {
  claim if result is some(added) {
    @sprays == old @sprays + [added] and added.keeps_to(job)
  } else {
    @sprays == old @sprays
  }

  spray = try @next_spray(job)
  @sprays.push(spray)
  @left -= spray.liters
  spray
}

// Returns as much of the job as this fluid could do in the first gap before an order.
internal fn Tankful.first_spray_in_gap(self, job: Job, available: Volume) -> Spray? {
  claim if @has_gap_for(job) and available > 0 { result?.liters == min(job.liters, available) }

  from = max(@ready_at, job.window.starts_at)
  if from >= @clear_at() { return none }
  gap = @busy.first_opening(from, job.length).span
  if gap.ends_at <= @clear_at() { job.earliest_spray(gap.starts_at, available) } else { none }
}

// It's idle for long enough within the job's window, and before its last order.
internal spec fn Tankful.has_gap_for(self, job: Job) -> Bool {
  any at: Moment {
    max(@ready_at, job.window.starts_at) <= at < @clear_at()
      and at + job.length <= min(@clear_at(), job.window.ends_at)
      and @busy.is_free(at, job.length)
  }
}

internal fn Tankful.spray_in_gap(self, job: Job) -> Spray? {
  spray = try @first_spray_in_gap(job, @left)
  if job.range.admits(@tank.mixture) { spray } else { none }
}

internal fn Tankful.fit_in(edit self, job: Job) -> Spray? {
  claim result == (old self).spray_in_gap(job)
  claim @visit == old @visit and @tank == old @tank and @ready_at == old @ready_at
  claim @orders == old @orders and @free_at() == (old self).free_at()
  claim if result is some(added) {
    adds_one(@sprays, old @sprays, added)
      and added.keeps_to(job)
      and @left + added.liters == old @left < @tank.volume
  } else {
    self == old self
  }

  spray = try @spray_in_gap(job)
  _ = @busy.book(max(@ready_at, job.window.starts_at), job.length)
  position = @sprays.find_where(next => spray.span.ends_at <= next.span.starts_at) else @sprays.size
  @sprays.insert(position, spray)
  @left -= spray.liters
  spray
}

// ## Topping up

// What `previous` leaves may have changed since this tankful's visit was planned. The top-up makes
// up for that, so the sprays after it keep their mixture, to a milliliter of concentrate.
internal fn Tankful.make_up_for(edit self, previous: Tankful) {
  require @tank.capacity == previous.tank.capacity
  claim @is_like(old self)
  claim @visit is some(visit) and visit.top_up.makes(@tank, previous.tank, previous.left)

  visit = @visit else panic("a later tankful begins with a visit")
  on_arrival = previous.tank.after_spray(previous.tank.volume - previous.left)
  amounts = visit.top_up.adjusted_to(on_arrival, @tank)
  @tank = amounts.applied_to(on_arrival)
  @visit = Visit { ..visit, top_up: amounts }
}

// It differs only in its top-up, and the fluid that that makes.
internal spec fn Tankful.is_like(self, before: Tankful) -> Bool {
  @visit?.span == before.visit?.span
    and @sprays == before.sprays
    and @orders == before.orders
    and @ready_at == before.ready_at
    and @left == before.left
    and @tank.concentrate() == before.tank.concentrate()
}

// A top-up, and the spray that it would allow. Any mixture in `range` suits that spray and the
// others after the top-up.
internal data Stop { place: Place, range: StrengthRange, spray: Spray }

// It's a new visit before the spray at `position`, or the visit that the tankful begins with.
internal type Place = before(position: Size) | same_visit

// Finds the latest break that has time for a visit. It looks back past sprays that are already
// planned, so that a truck fills up before a rush if it would run dry in the middle of it. If that
// leads back to a visit that can still be changed, it's given another mixture.
internal fn Tankful.find_stop(self, job: Job, station: Station, can_remix: Bool) -> Stop? {
  claim if result is some(stop) {
    match stop.place {
      :before(position) => position <= @sprays.size
        and station.earliest_visit(@free_before(position)) is some(visit)
        and @has_break_for(position, visit, stop.range)
      :same_visit => can_remix and @sprays.all(spray => spray.range.includes(stop.range))
    }
  }

  claim if job.chance is :second and result is some(stop) { stop.place == :before(@sprays.size) }

  var range = job.range, available: Volume = @tank.capacity
  if job.earliest_spray(@free_at(), available) is none { return none }

  last_visit = try station.earliest_visit(@free_at())
  if job.earliest_spray(last_visit.ends_at, available) is some(spray) {
    return Stop { place: :before(@sprays.size), range, spray }
  }

  // An earlier top-up would change the fluid of the sprays after it.
  if job.chance is :second { return none }

  for position, next in reverse @sprays {
    range = try range.shared_with(next.range)
    available -= next.liters
    place: Place = if position == 0 and can_remix {
      :same_visit
    } else if station.has_visit_between(@free_before(position), next.span.starts_at) {
      :before(position)
    } else {
      continue
    }

    return Stop { place, range, spray: try job.earliest_spray(@free_at(), available) }
  }

  none
}

// A visit would be clear of the sprays on both sides, and `range` suits all those after it.
internal spec fn Tankful.has_break_for(
  self,
  position: Size,
  span: Span,
  range: StrengthRange,
) -> Bool {
  position <= @sprays.size
    and @free_before(position) <= span.starts_at
    and (position == @sprays.size or span.ends_at <= @sprays[position].span.starts_at)
    and every spray in @sprays[position..] { spray.range.includes(range) }
}

// Ends this tankful just before the spray at `position`. Returns the next, which begins with a
// top-up to `range`, and has the rest of the sprays.
internal fn Tankful.split(edit self, position: Size, span: Span, range: StrengthRange) -> Tankful {
  require position <= @sprays.size
  proved require @has_break_for(position, span, range)

  claim result.follows(self) and result.visit?.span == span
  claim @sprays + result.sprays == old @sprays
  claim @visit == old @visit and @tank == old @tank and @ready_at == old @ready_at
  claim @orders == old @orders

  moved = @sprays.split_off(position)
  @left += moved.sum(spray => spray.liters)
  @topped_up(span, range, moved)
}

// Returns the tankful that a top-up to `range` would make of what this one leaves.
internal fn Tankful.topped_up(
  self,
  span: Span,
  range: StrengthRange,
  take sprays: List<Spray>,
) -> Tankful {
  proved require every spray in sprays { spray.range.includes(range) }
  proved require every i in 1..sprays.size {
    sprays[i - 1].span.ends_at <= sprays[i].span.starts_at
  }

  proved require if sprays.first() is some(first) { span.ends_at <= first.span.starts_at }

  claim result.sprays == old sprays and result.visit?.span == span
  claim if @free_at() <= span.starts_at { result.follows(self) }

  on_arrival = @tank.after_spray(@tank.volume - @left)
  amounts = top_up.calculate(on_arrival, range)
  tank = amounts.applied_to(on_arrival)
  left = tank.volume - sprays.sum(spray => spray.liters)
  Tankful { visit: Visit { span, top_up: amounts }, tank, sprays, ready_at: span.ends_at, left }
}

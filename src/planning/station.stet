// The refill station's calendar.

// It includes its start, but not its end.
pub data Span { starts_at: Moment, ends_at: Moment } where starts_at <= ends_at

pub type Length = Duration where it > 0s

pub fn Span.new(starts_at: Moment, length: Length) -> Span {
  Span { starts_at, ends_at: starts_at + length }
}

pub spec fn Span.covers(self, at: Moment) -> Bool { @starts_at <= at < @ends_at }

pub spec fn Span.lasts(self, length: Length) -> Bool { @ends_at == @starts_at + length }

type Bay { visits: List<Span> = [] }
  // Its visits are in order, and no two overlap.
  claim every later in 0..@visits.size {
    every earlier in 0..later { @visits[earlier].ends_at <= @visits[later].starts_at }
  }

// A free span, and where it would go among a bay's visits.
data Opening { span: Span, position: Size }

fn Bay.first_opening(self, from: Moment, length: Length) -> Opening {
  claim result.span.starts_at >= from and result.span.lasts(length)
  claim result.position <= @visits.size
  claim every i in 0..result.position { @visits[i].ends_at <= result.span.starts_at }
  claim every i in result.position..@visits.size { result.span.ends_at <= @visits[i].starts_at }

  var span = Span(from, length)
  for position, visit in @visits {
    if span.ends_at <= visit.starts_at { return Opening { span, position } }
    if visit.ends_at > span.starts_at { span = Span(visit.ends_at, length) }
  }

  Opening { span, position: @visits.size }
}

fn Bay.book(edit self, from: Moment, length: Length) -> Span {
  claim result == (old self).first_opening(from, length).span
  claim every at: Moment {
    @trucks_at(at) == (old self).trucks_at(at) + if result.covers(at) { 1 } else { 0 }
  }

  opening = @first_opening(from, length)
  @visits.insert(opening.position, opening.span)
  opening.span
}

spec fn Bay.trucks_at(self, at: Moment) -> Int { @visits.count(visit => visit.covers(at)) }

pub type Station { bays: List<Bay>, pub readonly visit_length: Length }

pub spec fn Station.bay_count(self) -> Int { @bays.size }

// How many visits the calendar has at this moment.
pub spec fn Station.trucks_at(self, at: Moment) -> Int { @bays.sum(bay => bay.trucks_at(at)) }

pub proof fn never_more_trucks_than_bays(station: Station, at: Moment) {
  claim 0 <= station.trucks_at(at) <= station.bay_count()

  prove every bay in station.bays { 0 <= bay.trucks_at(at) <= 1 }
}

pub fn Station.new(bays: Size, visit_length: Length) -> Station {
  claim result.bay_count() == bays and result.visit_length == visit_length

  Station { bays: List.filled(bays, Bay {}), visit_length }
}

// Returns the visit that `book` would give, or none if the station has no bays.
pub fn Station.earliest_visit(self, from: Moment) -> Span? {
  @bays[try @soonest_bay(from)].first_opening(from, @visit_length).span
}

pub fn Station.has_visit_between(self, from: Moment, until: Moment) -> Bool {
  // Most of a truck's breaks are too short to be worth a search.
  from + @visit_length <= until and @earliest_visit(from) is some(visit) and visit.ends_at <= until
}

pub fn Station.book(edit self, from: Moment) -> Span? {
  claim result == (old self).earliest_visit(from)
  claim (result is none) == (@bay_count() == 0)
  claim if result is some(visit) { visit.starts_at >= from and visit.lasts(@visit_length) }

  // The calendar gains this visit, and loses none.
  claim every at: Moment {
    @trucks_at(at)
      == (old self).trucks_at(at) + if result is some(visit) and visit.covers(at) { 1 } else { 0 }
  }

  claim @bay_count() == (old self).bay_count() and @visit_length == old @visit_length

  bay = try @soonest_bay(from)
  @bays[bay].book(from, @visit_length)
}

fn Station.soonest_bay(self, from: Moment) -> Size? {
  @bays.find_min_by(bay => bay.first_opening(from, @visit_length).span.starts_at)
}

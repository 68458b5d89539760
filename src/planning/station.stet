// The refill station's calendar.
import ./calendar { Calendar, Length, Span }

pub type Station { bays: List<Calendar>, pub readonly visit_length: Length }

pub spec fn Station.bay_count(self) -> Int { @bays.size }

// How many visits the calendar has at this moment.
pub spec fn Station.trucks_at(self, at: Moment) -> Int { @bays.sum(bay => bay.count_at(at)) }

pub proof fn never_more_trucks_than_bays(station: Station, at: Moment) {
  claim 0 <= station.trucks_at(at) <= station.bay_count()

  prove every bay in station.bays { 0 <= bay.count_at(at) <= 1 }
}

pub fn Station.new(bays: Size, visit_length: Length) -> Station {
  claim result.bay_count() == bays and result.visit_length == visit_length

  Station { bays: List.filled(bays, Calendar()), visit_length }
}

// Returns the visit that `book` would give, or none if the station has no bays.
pub fn Station.earliest_visit(self, from: Moment) -> Span? {
  @bays[try @soonest_bay(from)].first_opening(from, @visit_length).span
}

pub fn Station.has_visit_between(self, from: Moment, until: Moment) -> Bool {
  // Most of a truck's breaks are too short to be worth a search.
  from + @visit_length <= until and @earliest_visit(from) is some(visit) and visit.ends_at <= until
}

pub fn Station.book(edit self, from: Moment) -> Span? {
  claim result == (old self).earliest_visit(from)
  claim (result is none) == (@bay_count() == 0)
  claim if result is some(visit) { visit.starts_at >= from and visit.lasts(@visit_length) }

  // The calendar gains this visit, and loses none.
  claim every at: Moment {
    @trucks_at(at)
      == (old self).trucks_at(at) + if result is some(visit) and visit.covers(at) { 1 } else { 0 }
  }

  claim @bay_count() == (old self).bay_count() and @visit_length == old @visit_length

  bay = try @soonest_bay(from)
  @bays[bay].book(from, @visit_length)
}

fn Station.soonest_bay(self, from: Moment) -> Size? {
  @bays.find_min_by(bay => bay.first_opening(from, @visit_length).span.starts_at)
}

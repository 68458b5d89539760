// Spans of time, and the bookings of something that can only do one thing at once.

// It includes its start, but not its end.
pub data Span { starts_at: Moment, ends_at: Moment } where starts_at <= ends_at

pub type Length = Duration where it > 0s

pub fn Span.new(starts_at: Moment, length: Length) -> Span {
  Span { starts_at, ends_at: starts_at + length }
}

pub spec fn Span.covers(self, at: Moment) -> Bool { @starts_at <= at < @ends_at }

pub spec fn Span.lasts(self, length: Length) -> Bool { @ends_at == @starts_at + length }

pub spec fn Span.is_apart_from(self, other: Span) -> Bool {
  @ends_at <= other.starts_at or other.ends_at <= @starts_at
}

// They're in order, and no two overlap.
pub spec fn are_in_turn(spans: [Span]) -> Bool {
  every later in 0..spans.size {
    every earlier in 0..later { spans[earlier].ends_at <= spans[later].starts_at }
  }
}

pub type Calendar { pub readonly booked: List<Span> }
  claim are_in_turn(@booked)

pub fn Calendar.new(take booked: List<Span> = []) -> Calendar {
  proved require are_in_turn(booked)
  claim result.booked == old booked

  Calendar { booked }
}

// A free span, and where it would go among those that are booked.
pub data Opening { span: Span, position: Size }

pub fn Calendar.first_opening(self, from: Moment, length: Length) -> Opening {
  claim result.span.starts_at >= from and result.span.lasts(length)
  claim result.position <= @booked.size
  claim every i in 0..result.position { @booked[i].ends_at <= result.span.starts_at }
  claim every i in result.position..@booked.size { result.span.ends_at <= @booked[i].starts_at }
  claim every at: Moment {
    if from <= at < result.span.starts_at { not @is_free(at, length) }
  }

  var span = Span(from, length)
  for position, taken in @booked {
    if span.ends_at <= taken.starts_at { return Opening { span, position } }
    if taken.ends_at > span.starts_at { span = Span(taken.ends_at, length) }
  }

  Opening { span, position: @booked.size }
}

pub fn Calendar.book(edit self, from: Moment, length: Length) -> Span {
  claim result == (old self).first_opening(from, length).span
  claim every at: Moment {
    @count_at(at) == (old self).count_at(at) + if result.covers(at) { 1 } else { 0 }
  }

  claim @booked.has(result) and every span in old @booked { @booked.has(span) }
  claim every span in @booked { span == result or (old @booked).has(span) }

  opening = @first_opening(from, length)
  @booked.insert(opening.position, opening.span)
  opening.span
}

pub spec fn Calendar.count_at(self, at: Moment) -> Int { @booked.count(span => span.covers(at)) }

pub spec fn Calendar.is_free(self, from: Moment, length: Length) -> Bool {
  @booked.all(span => span.ends_at <= from or from + length <= span.starts_at)
}

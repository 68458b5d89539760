// What a departure needs from the trucks, and the sprays that meet that need.
import /src/fluid/mixture { Liters, StrengthRange, Volume }
import ./calendar { Length, Span }

// The spraying that a departure still needs. It takes `length`, and has to be within `window`.
pub data Job {
  departure: Int,
  window: Span,
  length: Length,
  liters: Liters,
  range: StrengthRange,
  chance: Chance = :only,
} where liters > 0

// A job that's left out on its first chance is tried again on the late terms. On that second
// chance, it has to leave a truck's other work as it is.
pub type Chance = only | first(LateTerms) | second

// What a job has to keep to instead, if it can't be done in time.
pub data LateTerms { window: Span, range: StrengthRange }

// Returns the job on its second chance, if it has one left.
pub fn Job.as_late(self) -> Job? {
  :first(late) = @chance else return none
  Job { ..self, window: late.window, range: late.range, chance: :second }
}

// What one truck does of a job, which may be all of it.
pub data Spray { departure: Int, span: Span, liters: Volume, range: StrengthRange }

pub spec fn Spray.keeps_to(self, job: Job) -> Bool {
  @departure == job.departure
    and @range == job.range
    and @liters > 0
    and @span.lasts(job.length)
    and job.window.starts_at <= @span.starts_at
    and @span.ends_at <= job.window.ends_at
}

// The milliliters that go on one departure.
pub spec fn total_for(sprays: [Spray], departure: Int) -> Int {
  sprays.sum(spray => if spray.departure == departure { spray.liters.units } else { 0 })
}

// `after` has the sprays of `before`, and `added` somewhere among them.
pub spec fn adds_one(after: [Spray], before: [Spray], added: Spray) -> Bool {
  before.all(spray => after.has(spray))
    and after.all(spray => spray == added or before.has(spray))
    and every departure: Int {
      total_for(after, departure) == total_for(before, departure) + total_for([added], departure)
    }
}

// Returns as much of the job as a truck with this fluid could do, as early as it could.
internal fn Job.earliest_spray(self, free_at: Moment, available: Volume) -> Spray? {
  span = Span(max(free_at, @window.starts_at), @length)
  if available == 0 or span.ends_at > @window.ends_at { return none }
  Spray { departure: @departure, span, liters: min(@liters, available), range: @range }
}

// The forecast and the airline's temperature table, which together say what may be sprayed when.
import json { Json }
import sql { Row }
import /src/fluid/mixture { Mixture, Percent, StrengthRange, Tenths }

pub type Celsius = Tenths where -100 <= it <= 100

// From mildest to worst, since they're compared by position.
pub type Weather = frost | light_snow | moderate_snow | heavy_snow | freezing_rain
pub Weather is Json
pub Weather is Row

// A row of the temperature table. It covers `from_celsius`, but not `below_celsius`.
pub data Band {
  from_celsius: Celsius,
  below_celsius: Celsius,
  min_percent: Percent,
  max_percent: Percent,
}
  where from_celsius < below_celsius and min_percent <= max_percent,
    "needs from_celsius < below_celsius and min_percent <= max_percent"

pub Band is Json
pub Band is Row

// A part of the forecast. It covers `starts_at`, but not `ends_at`.
pub data Period { starts_at: Moment, ends_at: Moment, celsius: Celsius, weather: Weather }
  where starts_at < ends_at, "must end after it starts"

pub Period is Json
pub Period is Row

pub data Outlook { bands: List<Band>, periods: List<Period> }
pub data Conditions { celsius: Celsius, weather: Weather, range: StrengthRange }
pub type Unknown = no_forecast | no_range | ranges_conflict

pub fn Outlook.period_at(self, at: Moment) -> Period? {
  @periods.first_where(period => period.starts_at <= at < period.ends_at)
}

// A gap in the forecast or the table is never filled from its neighbors.
pub fn Outlook.conditions_at(self, at: Moment) -> Conditions {
  claim if succeeds {
    any period in @periods {
      period.starts_at <= at < period.ends_at and period.celsius == result.celsius
    }
  }

  claim if succeeds {
    any band in @bands {
      band.from_celsius <= result.celsius < band.below_celsius
        and band.min_percent == result.range.min_percent
        and band.max_percent == result.range.max_percent
    }
  }

  // It only gives up for a gap that's really there.
  claim (fails Unknown.no_forecast)
    == not @periods.any(period => period.starts_at <= at < period.ends_at)
  claim if fails and @period_at(at) is some(period) {
    not @bands.any(band => band.from_celsius <= period.celsius < band.below_celsius)
  }

  period = @period_at(at) else fail Unknown.no_forecast
  band = @bands.first_where(row => row.from_celsius <= period.celsius < row.below_celsius)
    else fail Unknown.no_range
  range = StrengthRange { min_percent: band.min_percent, max_percent: band.max_percent }
  Conditions { celsius: period.celsius, weather: period.weather, range }
}

// Whether a spray is out of range for a flight that leaves at this moment. It's none if there's no
// forecast to go by.
pub fn Outlook.rules_out(self, sprayed: Mixture, at: Moment) -> Bool? {
  claim (result is none) == not @periods.any(period => period.starts_at <= at < period.ends_at)

  // With a forecast, a spray passes only on the table's word, and fails only for want of it.
  claim if @period_at(at) is some(period) {
    bands = @bands.filter(band => band.from_celsius <= period.celsius < band.below_celsius)
    if result is some(false) {
      bands.any(band => band.admits(sprayed))
    } else {
      bands.is_empty() or bands.any(band => not band.admits(sprayed))
    }
  }

  if @period_at(at) is none { return none }
  conditions = @conditions_at(at) catch _ { return true }
  not conditions.range.admits(sprayed)
}

spec fn Band.admits(self, sprayed: Mixture) -> Bool {
  StrengthRange { min_percent: @min_percent, max_percent: @max_percent }.admits(sprayed)
}

// The forecast has a temperature for this moment, and the table accepts all of `range` at it.
pub spec fn Outlook.allows(self, range: StrengthRange, at: Moment) -> Bool {
  any period in @periods {
    period.starts_at <= at < period.ends_at and @table_allows(range, period.celsius)
  }
}

spec fn Outlook.table_allows(self, range: StrengthRange, celsius: Celsius) -> Bool {
  any band in @bands {
    band.from_celsius <= celsius < band.below_celsius
      and band.min_percent <= range.min_percent
      and range.max_percent <= band.max_percent
  }
}

// Returns the strengths that are in range at every moment from `first` to `last`, including both.
pub fn Outlook.range_through(self, first: Moment, last: Moment) -> StrengthRange {
  claim if succeeds { @conditions_at(first).range.includes(result) }
  claim every at: Moment {
    if succeeds and first <= at <= last { @allows(result, at) }
  }

  at_first = @conditions_at(first).range
  var range = at_first
  for period in @periods {
    invariant @allows(range, first)

    if first < period.ends_at <= last {
      range =
        range.shared_with(@conditions_at(period.ends_at).range) else fail Unknown.ranges_conflict
    }
  }

  prove every at: Moment {
    if first <= at <= last { @allows(range, at) }
  } by {
    allowed_between_changes(self, range, first, at)
  }

  range
}

// The temperature only changes where a period ends, so those are the only moments to look at.
proof fn allowed_between_changes(
  outlook: Outlook,
  range: StrengthRange,
  first: Moment,
  at: Moment,
) {
  require first <= at and outlook.allows(range, first)
  require every period in outlook.periods {
    if first < period.ends_at <= at { outlook.allows(range, period.ends_at) }
  }

  decreases at.micros() - first.micros()
  claim outlook.allows(range, at)

  covering = outlook.periods.first_where(period => {
    period.starts_at <= first < period.ends_at and outlook.table_allows(range, period.celsius)
  })

  if covering is some(period) and period.ends_at <= at {
    allowed_between_changes(outlook, range, period.ends_at, at)
  }
}

pub fn bands_overlap(bands: [Band]) -> Bool {
  sorted = bands.sorted_by(band => band.from_celsius)
  any i in 1..sorted.size { sorted[i].from_celsius < sorted[i - 1].below_celsius }
}

pub fn periods_overlap(periods: [Period]) -> Bool {
  sorted = periods.sorted_by(period => period.starts_at)
  any i in 1..sorted.size { sorted[i].starts_at < sorted[i - 1].ends_at }
}

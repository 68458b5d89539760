fn outlook_with(celsius: Celsius) -> Outlook {
  Outlook {
    bands: [
      Band { from_celsius: -10, below_celsius: 5, min_percent: 40, max_percent: 50 },
      Band { from_celsius: -25, below_celsius: -10, min_percent: 55, max_percent: 65 },
    ],
    periods: [
      Period { starts_at: Moment.epoch(), ends_at: Moment.epoch() + 1h, celsius, weather: :frost },
    ],
  }
}

test "a band covers its colder end, and nothing past the table has a range" {
  expect outlook_with(-10).conditions_at(Moment.epoch()).range.min_percent == 40
  expect outlook_with(-10.1).conditions_at(Moment.epoch()).range.min_percent == 55
  expect outlook_with(-25.1).conditions_at(Moment.epoch()) fails :no_range
  expect outlook_with(5).conditions_at(Moment.epoch()) fails :no_range
}

test "a forecast says nothing before it starts or once it ends" {
  expect outlook_with(0).conditions_at(Moment.epoch() - 1s) fails :no_forecast
  expect outlook_with(0).conditions_at(Moment.epoch() + 1h) fails :no_forecast
}

test "a stretch of time needs a strength that suits all of it" {
  (start, front) = (Moment.epoch(), Moment.epoch() + 1h)
  var cooling = outlook_with(0)
  expect cooling.range_through(start, front - 1s).max_percent == 50
  expect cooling.range_through(start, front) fails :no_forecast

  cooling.periods.push(Period {
    starts_at: front,
    ends_at: front + 1h,
    celsius: -15,
    weather: :frost,
  })

  expect cooling.range_through(start, front) fails :ranges_conflict

  cooling.bands[1].min_percent = 48
  expect cooling.range_through(start, front) == StrengthRange { min_percent: 48, max_percent: 50 }
}

// Books a visit of 20 minutes from each of these minutes, and returns the minutes when they start.
fn starts_of(bays: Size, wanted: [Int]) -> List<Int> {
  var station = Station(bays, 20m), starts = List<Int>()
  for minute in wanted {
    from = Moment.epoch() + 1m * minute
    promised = station.earliest_visit(from)
    expect station.book(from) == promised
    if promised is some(visit) { starts.push(visit.starts_at.seconds() / 60) }
  }

  starts
}

test "trucks take turns at the bays" {
  expect starts_of(1, [0, 0, 0]) == [0, 20, 40]
  expect starts_of(2, [0, 5, 0, 0]) == [0, 5, 20, 25]
}

test "a visit goes between two others only if it fits" {
  expect starts_of(1, [0, 40, 0]) == [0, 40, 20]
  expect starts_of(1, [0, 39, 0]) == [0, 39, 59]
}

test "a station with no bays books nothing" { expect starts_of(0, [0]).is_empty() }

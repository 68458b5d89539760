import /src/fluid/mixture { Liters }
import /src/fluid/top_up { TopUp }
import ./times { minute }

const mild = StrengthRange { min_percent: 40, max_percent: 50 }
const cold = StrengthRange { min_percent: 55, max_percent: 65 }

fn job(opens: Int, range: StrengthRange = mild) -> Job {
  Job { departure: 1, window: Span(minute(opens), 30m), length: 10m, liters: 400, range }
}

fn half_full() -> Itinerary { Itinerary(1, Tank(1000).after_load(225, 275), minute(0)) }

test "a truck sprays one aircraft at a time, with what it has" {
  var truck = half_full()
  expect truck.next_spray(job(0, cold)) is none
  expect truck.add_next_spray(job(0))?.liters == 400
  expect truck.add_next_spray(job(0)) is some(rest)
    and rest.liters == 100
    and rest.span.starts_at == minute(10)
  expect truck.add_next_spray(job(0)) is none
}

test "a stop goes after the last spray if there's time" {
  var truck = half_full(), bays = Station(1, 20m)
  _ = truck.add_next_spray(job(60))
  truck.add_stop(job(120, cold), [], edit bays)
  expect truck.tankfuls()[1].visit == Visit {
    span: Span(minute(70), 20m),
    top_up: TopUp { drain: 0, concentrate: 555, water: 345 },
  }
}

test "a stop goes before a rush, if one mixture suits all of it" {
  var truck = half_full(), bays = Station(1, 20m)
  _ = truck.add_next_spray(job(60))
  expect truck.spray_with_stop(job(60, cold), bays) is none

  expected = truck.spray_with_stop(job(60), bays)
  truck.add_stop(job(60), [], edit bays)
  expect truck.add_next_spray(job(60)) == expected and truck.liters_left() == 200
  expect truck.tankfuls().map(tankful => tankful.sprays.size) == [0, 2]
  expect truck.tankfuls()[1].visit?.span == Span(minute(0), 20m)
}

test "a planned top-up gets another mixture, even if there's no time for a second visit" {
  var truck = Itinerary(1, Tank(1000), minute(0)), bays = Station(1, 20m)
  truck.add_stop(job(10), [], edit bays)
  _ = truck.add_next_spray(job(10))

  stronger = job(10, StrengthRange { min_percent: 48, max_percent: 55 })
  expected = truck.spray_with_stop(stronger, bays)
  truck.add_stop(stronger, [], edit bays)
  expect expected?.liters == 400 and truck.add_next_spray(stronger) == expected
  expect truck.tankfuls().filter_map(tankful => tankful.visit?.top_up)
    == [TopUp { drain: 0, concentrate: 490, water: 510 }]
  expect bays.earliest_visit(minute(0)) == Span(minute(20), 20m)
}

test "a top-up that's under way keeps its mixture" {
  var bays = Station(1, 20m)
  span = bays.book(minute(0)) else panic("there's a bay")
  var truck = Itinerary.at_station(1, Tank(1000), span, 45)
  _ = truck.add_next_spray(job(10))
  expect truck.spray_with_stop(job(10, StrengthRange { min_percent: 48, max_percent: 55 }), bays)
    is none
}

test "a top-up suits later jobs too, as far as one mixture can" {
  overlapping = job(0, StrengthRange { min_percent: 46, max_percent: 56 })
  touching = job(0, StrengthRange { min_percent: 50, max_percent: 60 })
  expect narrow(mild, [overlapping, job(0, cold)])
    == StrengthRange { min_percent: 46, max_percent: 50 }
  expect narrow(mild, [touching]) == mild
}

// ## Open orders

// It has 500 liters, and an order for 100 of them at each of these minutes.
fn with_orders(starts: [Int]) -> Itinerary {
  orders = starts.map(start => Reserved { span: Span(minute(start), 10m), liters: 100 })
  Itinerary(1, Tank(1000).after_load(225, 275), minute(0), orders)
}

test "a truck's next spray leaves its orders their time and their fluid" {
  var truck = with_orders([0, 10])
  expect truck.add_next_spray(job(0)) is some(spray)
    and spray.liters == 300
    and spray.span.starts_at == minute(20)
}

test "a stop comes after the last order, however long the truck is idle before it" {
  var truck = with_orders([0, 60]), bays = Station(1, 20m)
  expect truck.spray_with_stop(job(60), bays) is none
  truck.add_stop(job(90), [], edit bays)
  expect truck.tankfuls()[1].visit == Visit {
    span: Span(minute(70), 20m),
    top_up: TopUp { drain: 0, concentrate: 315, water: 385 },
  }
}

fn small_job(opens: Int) -> Job { Job { ..job(opens), liters: 50 } }

test "a spray goes before or between orders only if it fits" {
  var truck = with_orders([10, 29, 49])
  expect truck.spray_in_gap(job(0, cold)) is none
  expect truck.fit_in(small_job(25))?.span == Span(minute(39), 10m)
  expect truck.spray_in_gap(small_job(1)) is none and not truck.has_gap_for(small_job(1))
  expect truck.fit_in(job(0)) is some(rest)
    and rest.liters == 150
    and rest.span.ends_at == minute(10)
  expect truck.tankfuls()[0].sprays.map(spray => spray.liters) == [150, 50]
}

test "a top-up makes up for a spray that's fitted in before it, and keeps its mixture" {
  var truck = with_orders([30]), bays = Station(1, 20m)
  truck.add_stop(job(60), [], edit bays)
  _ = truck.add_next_spray(job(60))
  if each(false, true) { truck.add_stop(job(120, cold), [], edit bays) }

  before = truck.tankfuls().map(tankful => (tankful.tank.volume, tankful.tank.mixture))
  expect truck.spray_in_gap(Job { ..small_job(0), chance: :second }) is none
  expect truck.fit_in(small_job(0))?.liters == 50
  expect truck.tankfuls()[1].visit?.top_up == TopUp { drain: 0, concentrate: 292.5, water: 357.5 }
  expect truck.tankfuls().map(tankful => (tankful.tank.volume, tankful.tank.mixture)) == before
}

test "every later top-up makes up for a spray that's fitted in, down to the milliliter" {
  // Water alone leaves the first top-up short of the middle, with part of a milliliter to spare.
  tank = Tank(1000).after_load(800, 100)
  var truck = Itinerary(1, tank, minute(0), [Reserved { span: Span(minute(30), 10m), liters: 350 }])
  var bays = Station(1, 20m)
  exact = StrengthRange { min_percent: 55, max_percent: 55 }
  for later in [job(60), job(120, exact)] {
    truck.add_stop(later, [], edit bays)
    expect truck.add_next_spray(later) is not none
  }

  strong = StrengthRange { min_percent: 80, max_percent: 90 }
  expect truck.fit_in(Job { ..job(0, strong), liters: Liters(each(1..10)) }) is not none

  // A crew that follows the plan has just the fluid that it shows.
  var followed = tank.after_spray(350)
  for tankful in truck.tankfuls() {
    if tankful.visit is some(visit) { followed = visit.top_up.applied_to(followed) }
    expect followed.mixture == tankful.tank.mixture
    followed = followed.after_spray(tankful.sprays.sum(spray => spray.liters))
  }

  expect exact.admits(followed.mixture)
}

import ./tank { Capacity, Event }

const fifty_to_sixty = StrengthRange { min_percent: 50, max_percent: 60 }

fn top_up_of(concentrate: Volume, water: Volume) -> TopUp {
  calculate(Tank(1000).after_load(concentrate, water), fifty_to_sixty)
}

test "it aims for the middle of the range" {
  expect calculate(Tank(1000), fifty_to_sixty) == TopUp { drain: 0, concentrate: 550, water: 450 }
  expect top_up_of(100, 300) == TopUp { drain: 0, concentrate: 450, water: 150 }
}

test "it settles for the end of the range rather than drain" {
  expect top_up_of(100, 500) == TopUp { drain: 0, concentrate: 400, water: 0 }
  expect top_up_of(600, 100) == TopUp { drain: 0, concentrate: 0, water: 300 }
  expect top_up_of(500, 500) == TopUp { drain: 0, concentrate: 0, water: 0 }
}

test "it drains a tank that can't reach the range otherwise" {
  expect top_up_of(250, 750) == TopUp { drain: 400, concentrate: 400, water: 0 }
  expect top_up_of(0, 1000) == TopUp { drain: 550, concentrate: 550, water: 0 }
  expect top_up_of(1000, 0) == TopUp { drain: 450, concentrate: 0, water: 450 }
}

test "the largest tank is topped up without overflow" {
  before = Tank(100_000).after(each(Event.load(99_000.001, 999.998), :load(999.998, 99_000.001)))
  expect calculate(before, fifty_to_sixty).applied_to(before).concentrate() == 55_000
}

test "any tank can be brought to one exact strength" (
  liters: u16,
  level: Volume,
  found: Percent,
  wanted: Percent,
) {
  capacity: Capacity = Liters(Int(liters) + 1)
  before = Tank(capacity).after(:reading(found, min(level, capacity)))
  range = StrengthRange { min_percent: wanted, max_percent: wanted }
  after = calculate(before, range).applied_to(before)
  expect after.concentrate() * 1000 == capacity * wanted.units
}

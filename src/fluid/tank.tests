fn half_and_half() -> Tank { Tank(4000).after(:load(1000, 1000)) }

test "loads mix with what's left in the tank" {
  tank = half_and_half().after(:spray(1000)).after(:load(1500, 500)).after(:drain(300))
  expect tank.volume == 2700 and tank.mixture.shown_percent() == 66.67
  expect tank.loaded == 2500 and tank.sprayed == 500 and tank.drained == 200
  expect tank.concentrate() == 1800 and tank.corrections == 0
}

test "a reading replaces the mixture, and the difference is a correction" {
  weaker = half_and_half().after(:reading(45, none))
  expect weaker.concentrate() == 900 and weaker.corrections == 100

  fuller = half_and_half().after(:reading(50, 2400))
  expect fuller.volume == 2400 and fuller.corrections == -200
}

test "what can't have happened is refused" {
  expect half_and_half().after(:load(1000, 1000)).room() == 0
  expect half_and_half().after(:load(1000, 1000.001)) fails :over_capacity
  expect half_and_half().after(:reading(50, 4000.001)) fails :over_capacity
  expect half_and_half().after(:spray(2000)).sprayed == 1000
  expect half_and_half()
    .after(each(Event.spray(2000.001), :drain(2000.001))) fails :not_enough_fluid
  expect half_and_half().after(each(Event.load(0, 0), :spray(0), :drain(0))) fails :no_fluid
  expect Tank(4000).after(:reading(50, none)) fails :no_fluid
}

test "many tiny sprays neither change the strength nor lose concentrate" {
  var tank = Tank(10).after(:load(0.523, 0.477))
  for _ in 0..1000 {
    expect StrengthRange { min_percent: 52.3, max_percent: 52.3 }.admits(tank.mixture)
    tank = tank.after(:spray(0.001))
  }

  expect tank.sprayed == 0.523
}

test "a mixture that only rounds to the end of a range is outside it" {
  range = StrengthRange { min_percent: 50, max_percent: 60 }
  expect not range.admits(Tank(4000).after(:load(1999.999, 2000.001)).mixture)
  expect not range.admits(Tank(4000).after(:load(2400.001, 1599.999)).mixture)
}

test "a mixture that's too fine to keep exactly stays outside a range that it's just over" {
  // Each turn leaves it nearer to 50%, and soon by far less than a microliter.
  var tank = Tank(100_000).after(:load(49_999.001, 49_999))
  for _ in 0..5 {
    tank = tank.after_drain(tank.volume - 0.007).after(:load(49_999.003, 49_999.003))
    expect StrengthRange { min_percent: 50, max_percent: 60 }.admits(tank.mixture)
    expect not StrengthRange { min_percent: 40, max_percent: 50 }.admits(tank.mixture)
  }
}

// Some milliliters are drawn, and then whole liters are loaded, in one entry or two.
data Refill { drawn: u16, liters: u16, way: Way }
type Way = together | concentrate_first | water_first

test "a tank that's only ever given one strength keeps exactly that strength" (
  percent: Percent,
  refills: List<Refill>,
) {
  var tank = Tank(100_000).after(:reading(percent, 100))
  for refill in refills {
    tank = tank.after_spray(min(Liters.units(refill.drawn), tank.volume))
    liters = min(Int(refill.liters), tank.room().units / 1000)
    concentrate: Volume = Liters.units(liters * percent.units)
    water: Volume = Liters(liters) - concentrate
    loads: List<Event> = match refill.way {
      :together => [:load(concentrate, water)]
      :concentrate_first => [:load(concentrate, 0), :load(0, water)]
      :water_first => [:load(0, water), :load(concentrate, 0)]
    }

    for load in loads {
      if load != :load(0, 0) { tank = tank.after(load) }
    }

    expect StrengthRange { min_percent: percent, max_percent: percent }.admits(tank.mixture)
  }
}

// In lots of 200 liters. The tank is drained until it has `kept`, and is then loaded.
type Lots = Int where 1 <= it <= 5
data Turn { kept: Lots, concentrate: Lots, water: Lots }

test "loads that come to exactly 50% are there, and a milliliter more is outside" (
  turns: [Turn; 3],
) {
  // The strength is `parts` out of `whole`, which nothing rounds.
  var tank = Tank(2000).after(:load(0, 2000)), parts = 0, whole = 1
  for turn in turns {
    kept = min(turn.kept, tank.volume.units / 200_000)
    water = min(turn.water, 10 - kept - turn.concentrate)
    tank = tank.after_drain(tank.volume - Liters(200 * kept))
      .after_load(Liters(200 * turn.concentrate), Liters(200 * water))
    parts = kept * parts + turn.concentrate * whole
    whole *= kept + turn.concentrate + water
  }

  // It keeps `whole` deciliters, and gets as much of each fluid as it has of the other.
  left = tank.after_drain(tank.volume - Liters.units(100 * whole))
  (concentrate, water) = (Liters.units(100 * (whole - parts)), Liters.units(100 * parts))
  half = StrengthRange { min_percent: 50, max_percent: 50 }
  expect half.admits(left.after_load(concentrate, water).mixture)
  expect not half.admits(left.after_load(concentrate + 0.001, water).mixture)
  expect not half.admits(left.after_load(concentrate, water + 0.001).mixture)
}

test "the concentrate is within a milliliter an event of a model in floats" (events: List<Event>) {
  var tank = Tank(100_000), volume = 0.0, concentrate = 0.0
  for event in events {
    tank = tank.after(event) catch _ { continue }
    match event {
      :load(added, water) => {
        concentrate += F64(added)
        volume += F64(added) + F64(water)
      }
      :spray(liters) | :drain(liters) => {
        concentrate -= F64(liters) * concentrate / volume
        volume -= F64(liters)
      }
      :reading(percent, level) => {
        if level is some(liters) { volume = F64(liters) }
        concentrate = volume * F64(percent) / 100.0
      }
    }

    expect (F64(tank.concentrate()) - concentrate).abs() <= 0.001 * F64(events.size)
  }
}

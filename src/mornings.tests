// Draws mornings for plan_model.tests to judge.
import random { Rng }
import ./fluid/mixture { Tenths }
import ./order_model { Order }
import ./plan_model { CheckIn, Flight, Fluid, Morning, Vehicle }
import ./planning/aircraft { AircraftSize }
import ./planning/outlook { Band, Period, Weather }

pub fn pick<T: Copy>(edit rng: Rng, choices: [T]) -> T {
  rng.choice(choices) else panic("there's a choice")
}

// Times are mostly multiples of five minutes, so that many things start just as others end.
pub fn draw(seed: u64) -> Morning {
  var rng = random.new(seed)
  dawn = Moment.epoch() + 24h
  now = dawn + pick(edit rng, [0s, 0s, 1us, 59s])
  spray_minutes = pick(edit rng, [1, 5, 10, 10, 25])
  slots = pick(edit rng, [6, 24, 48])

  var estimates = Map<(AircraftSize, Weather), Int>()
  for size in AircraftSize.all {
    for weather in Weather.all {
      estimates[(size, weather)] = 50_000 * rng.between(1, if size is :wide_body { 60 } else { 10 })
    }
  }

  // A flight that was due at `dawn - 3h` is as overdue as one can be and still be planned.
  shifts: List<Duration> = [0s, 0s, 0s, 0s, 0s, 0s, 1s, 1s, -2h, -3h, -12h]
  flights = List.filled_by(rng.below(30), id => Flight {
    id: 100 - id,
    size: pick(edit rng, AircraftSize.all),
    departs_at: dawn + 5m * rng.between(-3, slots) + pick(edit rng, shifts),
    sprayed: pick(edit rng, [0, 0, 0, 1, 100_000, 250_000]),
  })

  Morning {
    now,
    bays: pick(edit rng, [0, 1, 1, 2, 3]),
    refill_minutes: pick(edit rng, [1, 5, 20, 20, 45]),
    spray_minutes,
    window_minutes: spray_minutes + pick(edit rng, [0, 5, 20, 20, 50]),
    bands: draw_bands(edit rng),
    periods: draw_periods(edit rng, dawn),
    estimates,
    vehicles: List.filled_by(rng.below(12), id => draw_vehicle(edit rng, 10 + id, dawn)),
    flights: flights.sorted_by(flight => (flight.departs_at, flight.id)),
  }
}

// It turns colder or milder in the middle of a rush. There are too few trucks to give each mixture
// its own, and there may be time for several visits beforehand.
pub fn draw_front(seed: u64) -> Morning {
  var rng = random.new(seed), morning = draw(seed)
  turns_at = morning.now.round_down(1m) + 15m * rng.between(2, 12)
  morning.periods = [turns_at - 24h, turns_at].map(starts_at => Period {
    starts_at,
    ends_at: starts_at + 24h,
    celsius: Tenths(pick(edit rng, [-8, -12, -12, -18])),
    weather: :frost,
  })

  morning.vehicles.truncate(rng.between(1, 2))
  morning.flights.truncate(6)
  for edit flight in morning.flights { flight.departs_at = turns_at + 1m * rng.between(-10, 10) }
  morning.flights.sort_by(flight => (flight.departs_at, flight.id))
  morning
}

// A few trucks have orders, with gaps between them, and most can be carried out. All trucks take
// their flights in the same order, though not at the same pace.
pub fn draw_with_orders(seed: u64) -> Morning {
  var rng = random.new(seed), morning = draw(seed)
  dawn = morning.now.round_down(1m)
  if rng.below(4) > 0 {
    turns_at = dawn + 15m * rng.between(2, 16)
    morning.periods = [
      Period { starts_at: dawn, ends_at: turns_at, celsius: -8, weather: :frost },
      Period { starts_at: turns_at, ends_at: dawn + 24h, celsius: -12, weather: :frost },
    ]
  }

  morning.vehicles.truncate(rng.between(1, 4))
  for edit vehicle in morning.vehicles {
    volume = vehicle.capacity / pick(edit rng, [1, 1, 2])
    fluid = Fluid { volume, parts: 45, whole: 100 }
    if rng.below(5) > 0 {
      vehicle = Vehicle { id: vehicle.id, capacity: vehicle.capacity, fluid }
    }
  }

  var clocks = morning.vehicles.map(_ => dawn + 5m * rng.between(-6, 6))
  for flight in copy morning.flights {
    if rng.below(3) > 0 { continue }
    has_flight_changed = rng.below(10) == 0
    weather = pick(edit rng, Weather.all)
    for i, vehicle in copy morning.vehicles {
      if rng.below(morning.vehicles.size) > 0 { continue }
      morning.orders.push(Order {
        id: morning.orders.size,
        flight: flight.id,
        truck: vehicle.id,
        amount: 50_000 * rng.between(1, 4),
        starts_at: clocks[i],
        weather,
        has_flight_changed,
        done_before: if rng.below(8) == 0 { morning.now - 5m * rng.below(3) } else { none },
      })

      clocks[i] += 1m * morning.spray_minutes + pick(edit rng, [0m, 0m, 5m, 10m, 25m, 50m])
    }
  }

  morning
}

// Colder bands are stronger. Neighbors may overlap, touch or conflict, and one may be missing.
fn draw_bands(edit rng: Rng) -> List<Band> {
  var bands = List<Band>()
  for n in 0..4 {
    least = 55 - 5 * n
    band = Band {
      from_celsius: Tenths(5 * n - 20),
      below_celsius: Tenths(5 * n - 15),
      min_percent: Tenths(least),
      max_percent: Tenths(least + pick(edit rng, [0, 4, 5, 10, 15, 20])),
    }

    if rng.below(16) > 0 { bands.push(band) }
  }

  bands
}

fn draw_periods(edit rng: Rng, dawn: Moment) -> List<Period> {
  var periods = List<Period>(), starts_at = dawn - 5m * rng.below(3), degrees = -rng.below(20) - 1
  while starts_at < dawn + 4h {
    ends_at = starts_at + pick(edit rng, [1m, 5m, 15m, 30m, 60m])
    weather = pick(edit rng, Weather.all)
    if rng.below(15) > 0 {
      periods.push(Period { starts_at, ends_at, celsius: Tenths(degrees), weather })
    }

    starts_at = ends_at
    degrees = (degrees + rng.between(-4, 4)).clamp(-20, -1)
  }

  periods
}

fn draw_vehicle(edit rng: Rng, id: Int, dawn: Moment) -> Vehicle {
  capacity = 1000 * pick(edit rng, [1, 300, 500, 777, 777, 1000, 4000])
  volume = pick(edit rng, [0, capacity, capacity, capacity / 2, rng.below(capacity)])

  // It's often on the end of a range, or within a milliliter of it.
  parts = volume * pick(edit rng, [0, 40, 45, 50, 52, 55, 60, 100]) / 100 + rng.between(-1, 1)
  concentrate = parts.clamp(0, volume)
  check_in = CheckIn {
    since: dawn - 5m * rng.below(8),
    target: Tenths.units(rng.between(400, 600)),
  }

  Vehicle {
    id,
    capacity,
    fluid: Fluid {}.mixed_with(concentrate, volume - concentrate, capacity),
    is_in_service: rng.below(6) > 0,
    check_in: if rng.below(5) == 0 { check_in } else { none },
  }
}

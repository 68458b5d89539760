// How much fluid a flight is expected to use.
import /src/fluid/mixture { Liters, milliliters_per_liter }
import ./aircraft { AircraftSize }
import ./outlook { Weather }

// An estimate follows this many of the latest flights, so it keeps up with a storm.
pub const flights_remembered = 20

// Below this many flights, the starting figure stands in for the missing ones.
const flights_trusted = 3

pub type PositiveLiters = Liters where it > 0

// Rough figures, which only matter until the airline's own flights replace them.
fn starting_figure(size: AircraftSize, weather: Weather) -> PositiveLiters {
  for_frost: Liters = match size {
    :regional => 80
    :narrow_body => 150
    :wide_body => 350
  }

  factor = match weather {
    :frost => 1
    :light_snow => 3
    :moderate_snow => 5
    :heavy_snow | :freezing_rain => 8
  }

  for_frost * factor
}

// Returns the mean of what recent flights used, rounded up to a liter.
pub fn liters_per_flight(
  size: AircraftSize,
  weather: Weather,
  recent: [PositiveLiters],
) -> PositiveLiters {
  missing = max(flights_trusted - recent.size, 0)
  total = recent.sum() + starting_figure(size, weather) * missing
  Liters(total.units.ceil_div((recent.size + missing) * milliliters_per_liter))
}

expect liters_per_flight(:narrow_body, :light_snow, []) == 450
expect liters_per_flight(:narrow_body, :light_snow, [750]) == 550
expect liters_per_flight(:wide_body, :heavy_snow, [100, 100, 101]) == 101
expect liters_per_flight(:regional, :frost, [0.001, 0.001, 0.001]) == 1

// Works out what fills a tank with a mixture that's in range.
import ./mixture { Liters, Mixture, Percent, StrengthRange, Volume }
import ./tank { Tank }

// The crew drains first, and then loads.
pub data TopUp { drain: Volume, concentrate: Volume, water: Volume }

// Fills the tank as near to the middle of the range as it can, which leaves room for error in the
// crew's meters. It only drains if the range is out of reach otherwise.
pub fn calculate(tank: Tank, range: StrengthRange) -> TopUp {
  claim result.fits(tank)
  claim result.applied_to(tank).volume == tank.capacity
  claim range.admits(result.applied_to(tank).mixture)

  least = concentrate_when_full(tank, range.min_percent)
  most = concentrate_when_full(tank, range.max_percent)
  aim = (least + most).div(2, :down)
  kept = volume_to_keep(tank, least, aim, most)

  room = tank.capacity - kept
  concentrate = (aim - tank.mixture.concentrate_in(kept)).clamp(0, room)
  top_up = TopUp { drain: tank.volume - kept, concentrate, water: room - concentrate }
  proof full_tank_is_in_range(top_up.applied_to(tank), range)
  top_up
}

proof fn full_tank_is_in_range(tank: Tank, range: StrengthRange) {
  require tank.volume == tank.capacity
  require tank.concentrate() >= concentrate_when_full(tank, range.min_percent)
  require not has_more_than(
    tank.mixture,
    tank.volume,
    concentrate_when_full(tank, range.max_percent),
  )
  claim range.admits(tank.mixture)
}

fn concentrate_when_full(tank: Tank, percent: Percent) -> Volume {
  claim result.units * 1000 == tank.capacity.units * percent.units

  Liters.units(tank.capacity.units / 1000 * percent.units)
}

// If the tank has more concentrate or more water than a full one may, keeps only as much as lets it
// reach `aim`.
fn volume_to_keep(tank: Tank, least: Volume, aim: Volume, most: Volume) -> Volume {
  require least <= aim <= most <= tank.capacity
  claim result <= tank.volume
  claim not has_more_than(tank.mixture, result, most)
  claim result - tank.mixture.concentrate_in(result) <= tank.capacity - least

  (parts, whole) = (tank.mixture.parts, tank.mixture.whole)
  if has_more_than(tank.mixture, tank.volume, most) {
    return Liters.units(aim.units * whole / parts)
  }

  if tank.concentrate() + tank.room() < least {
    return Liters.units((tank.capacity - aim).units * whole / (whole - parts))
  }

  tank.volume
}

// This doesn't round, since part of a milliliter too much is still out of range.
fn has_more_than(fluid: Mixture, volume: Volume, concentrate: Volume) -> Bool {
  volume.units * fluid.parts > concentrate.units * fluid.whole
}

pub fn TopUp.fits(self, tank: Tank) -> Bool {
  @drain <= tank.volume and tank.volume - @drain + @concentrate + @water <= tank.capacity
}

pub fn TopUp.applied_to(self, tank: Tank) -> Tank {
  require @fits(tank)

  drained = tank.after_drain(@drain)
  if @concentrate + @water == 0 { drained } else { drained.after_load(@concentrate, @water) }
}

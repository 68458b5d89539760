// Works out what fills a tank with a mixture that's in range.
import ./mixture {
  Liters, Mixture, Percent, StrengthRange, Volume, compare_by_floor, tenth_of_a_percent_of,
}
import ./tank { Tank }

// The crew drains first, and then loads.
pub data TopUp { drain: Volume, concentrate: Volume, water: Volume }

// Fills the tank as near to the middle of the range as it can, which leaves room for error in the
// crew's meters. It only drains if the range is out of reach otherwise.
pub fn calculate(tank: Tank, range: StrengthRange) -> TopUp {
  claim result.fills(tank)
  claim result.applied_to(tank).volume == tank.capacity
  claim range.admits(result.applied_to(tank).mixture)

  // No fluid is wasted: it drains only if it has to, and then just enough to reach the middle.
  claim (result.drain > 0) == is_out_of_reach(tank, range)
  claim if result.drain > 0 { result.water == 0 or result.concentrate <= 0.001 }

  // It only misses the middle if it drains nothing, and loads only what brings it nearer.
  claim if result.applied_to(tank).concentrate().units < middle(tank, range) {
    result.drain == 0 and result.water == 0
  }

  claim if result.applied_to(tank).concentrate().units > middle(tank, range) {
    result.drain == 0 and result.concentrate == 0
  }

  least = concentrate_when_full(tank, range.min_percent)
  most = concentrate_when_full(tank, range.max_percent)
  aim = (least + most).div(2, :down)
  kept = volume_to_keep(tank, least, aim, most)

  // This keeps the search short.
  proof reach_in_liters(tank, range, least, most)

  room = tank.capacity - kept
  concentrate = (aim - tank.mixture.concentrate_in(kept)).clamp(0, room)
  proof range_of_full_tank(tank, range)
  TopUp { drain: tank.volume - kept, concentrate, water: room - concentrate }
}

// What's left to do for a crew that's filling the tank to `target`.
pub fn rest_of(tank: Tank, target: Percent) -> TopUp {
  claim result.fills(tank)
  claim StrengthRange { min_percent: target, max_percent: target }.admits(
    result.applied_to(tank).mixture
  )

  // If loading alone can finish the job, nothing is drained and just what's missing is loaded.
  spec missing = tank.capacity.units * target.units / 1000 - tank.concentrate().units
  claim if tank.room() > 0 and 0 <= missing <= tank.room().units {
    result.drain == 0 and result.concentrate.units == missing
  }

  fill_to(tank, concentrate_when_full(tank, target))
}

// Fills the tank so that it has just this much concentrate, to the milliliter.
fn fill_to(tank: Tank, wanted: Volume) -> TopUp {
  require wanted <= tank.capacity

  // `volume_to_keep` would drain a tank that's over by just part of a milliliter, as when its crew
  // has loaded all of the concentrate first. There's no need to. A tank that a load has filled is
  // in range if its whole milliliters are.
  needs_only_water = tank.room() > 0 and tank.concentrate() == wanted
  if needs_only_water {
    return TopUp { drain: 0, concentrate: 0, water: tank.room() }
  }

  // No other amount will do, so it's the least and the most as well as the aim.
  kept = volume_to_keep(tank, least: wanted, aim: wanted, most: wanted)
  concentrate = wanted - tank.mixture.concentrate_in(kept)
  TopUp { drain: tank.volume - kept, concentrate, water: tank.capacity - kept - concentrate }
}

// The milliliters of concentrate in a full tank that's in the middle of the range.
spec fn middle(tank: Tank, range: StrengthRange) -> Int {
  tank.capacity.units * (range.min_percent.units + range.max_percent.units) / 2000
}

// It's still too strong when it's filled with water, or too weak when it's filled with concentrate.
spec fn is_out_of_reach(tank: Tank, range: StrengthRange) -> Bool {
  opaque
  room = tank.capacity.units - tank.volume.units
  tank.excess(0, room, range.max_percent) > 0 or tank.excess(room, 0, range.min_percent) < 0
}

proof fn reach_in_liters(tank: Tank, range: StrengthRange, least: Volume, most: Volume) {
  require least.units * 1000 == tank.capacity.units * range.min_percent.units
  require most.units * 1000 == tank.capacity.units * range.max_percent.units
  claim is_out_of_reach(tank, range)
    == (has_more_than(tank.mixture, tank.volume, most) or tank.concentrate() + tank.room() < least)
}

// A crew is never told to drain a tank that any load, full or not, would have brought into range.
pub proof fn no_load_would_do_instead(
  tank: Tank,
  range: StrengthRange,
  concentrate: Volume,
  water: Volume,
) {
  require 0 < tank.volume + concentrate + water <= tank.capacity
  require is_out_of_reach(tank, range)
  claim tank.excess(concentrate.units, water.units, range.max_percent) > 0
    or tank.excess(concentrate.units, water.units, range.min_percent) < 0
}

proof fn range_of_full_tank(tank: Tank, range: StrengthRange) {
  claim if tank.volume == tank.capacity {
    range.admits(tank.mixture)
      == (range.spans(tank.concentrate(), tank.capacity)
        and not has_more_than(
          tank.mixture,
          tank.volume,
          concentrate_when_full(tank, range.max_percent),
        ))
  }

  // Without these steps, the proof takes a long search.
  if tank.volume < tank.capacity { return }
  (scale, floor) = (tenth_of_a_percent_of(tank.capacity), tank.concentrate().units)
  compare_by_floor(tank.mixture.parts, tank.mixture.whole, floor, scale)
  prove range.spans(tank.concentrate(), tank.capacity)
    == (range.min_percent.units * scale <= floor <= range.max_percent.units * scale)
}

fn concentrate_when_full(tank: Tank, percent: Percent) -> Volume {
  claim result.units * 1000 == tank.capacity.units * percent.units

  Liters.units(tenth_of_a_percent_of(tank.capacity) * percent.units)
}

// If the tank has more concentrate or more water than a full one may, keeps only as much as lets it
// reach `aim`.
fn volume_to_keep(tank: Tank, least: Volume, aim: Volume, most: Volume) -> Volume {
  require least <= aim <= most <= tank.capacity
  claim result <= tank.volume
  claim not has_more_than(tank.mixture, result, most)
  claim result - tank.mixture.concentrate_in(result) <= tank.capacity - least
  claim (result < tank.volume)
    == (has_more_than(tank.mixture, tank.volume, most) or tank.concentrate() + tank.room() < least)
  claim if result < tank.volume {
    0 <= aim - tank.mixture.concentrate_in(result) <= tank.capacity - result
  }

  (parts, whole) = (tank.mixture.parts, tank.mixture.whole)
  if has_more_than(tank.mixture, tank.volume, most) {
    return Liters.units(Int(i128(aim.units) * whole / parts))
  }

  if tank.concentrate() + tank.room() < least {
    return Liters.units(Int(i128((tank.capacity - aim).units) * whole / (whole - parts)))
  }

  tank.volume
}

// This doesn't round, since part of a milliliter too much is still out of range.
fn has_more_than(fluid: Mixture, volume: Volume, concentrate: Volume) -> Bool {
  i128(volume.units) * fluid.parts > i128(concentrate.units) * fluid.whole
}

pub fn TopUp.fills(self, tank: Tank) -> Bool {
  @drain <= tank.volume and tank.volume - @drain + @concentrate + @water == tank.capacity
}

// `after` has the fluid that this would leave in `before`, once that's down to `left`.
pub spec fn TopUp.makes(self, after: Tank, before: Tank, left: Volume) -> Bool {
  if @drain > left { return false }
  kept: Volume = left - @drain
  after.capacity == before.capacity
    and after.volume == kept + @concentrate + @water
    and if @concentrate + @water == 0 {
      after.mixture == before.mixture
    } else {
      after.concentrate() == before.mixture.concentrate_in(kept) + @concentrate
        and after.mixture.is_filled_from(before.mixture, kept, @concentrate, after.volume)
    }
}

// This was meant to make `planned`, but the truck will now arrive with `tank`. Returns the top-up
// that leaves as much concentrate, to the milliliter.
pub fn TopUp.adjusted_to(self, tank: Tank, planned: Tank) -> TopUp {
  require @concentrate + @water <= tank.capacity
  require planned.volume == planned.capacity == tank.capacity
  claim result.fills(tank)
  claim result.applied_to(tank).concentrate() == planned.concentrate()
  claim every range: StrengthRange {
    if range.admits(planned.mixture) { range.admits(result.applied_to(tank).mixture) }
  }

  wanted = planned.concentrate()
  prove every range: StrengthRange {
    if range.admits(planned.mixture) {
      range.spans(wanted, tank.capacity)
        and if tank.room() == 0
            and tank.concentrate() == wanted
            and not has_more_than(tank.mixture, tank.volume, wanted) {
              range.admits(tank.mixture)
            }
    }
  } by {
    range_of_full_tank(planned, range)
    range_of_full_tank(tank, range)
  }

  // First it drains just enough to make room for the load that was planned. That keeps no more of
  // the old fluid than the plan did, so loading can nearly always make up the rest. If it can't, as
  // when an earlier top-up's adjustment has moved the strength a little, `fill_to` drains more.
  for_room = max(@concentrate + @water - tank.room(), 0)
  rest = fill_to(tank.after_drain(for_room), wanted)
  TopUp { ..rest, drain: for_room + rest.drain }
}

pub fn TopUp.applied_to(self, tank: Tank) -> Tank {
  require @fills(tank)
  claim @makes(result, tank, tank.volume)
  claim every range: StrengthRange {
    if @concentrate + @water > 0 {
      range.admits(result.mixture) == range.spans(result.concentrate(), tank.capacity)
    }
  }

  drained = tank.after_drain(@drain)
  if @concentrate + @water == 0 { drained } else { drained.after_load(@concentrate, @water) }
}

// Amounts of fluid and their strength. Strength is the concentrate's share of the volume.
import sql { Row }

pub type Liters = Decimal(3)

// Several times the largest deicing truck.
const max_liters = 100_000

// An amount that one tank could hold.
pub type Volume = Liters where 0 <= it <= Liters(max_liters)

pub type Tenths = Decimal(1)
pub type Percent = Tenths where 0 <= it <= 100

// The `units` of Liters are milliliters, and those of a Percent are tenths of a percent. Claims and
// specs don't use these names, so that they'd catch a slip in one. Their 1000 is 100% in tenths,
// unless they say otherwise.
pub const milliliters_per_liter = 1000
const microliters_per_milliliter = 1000
const tenths_in_100_percent = 1000

pub fn is_whole_liters(volume: Volume) -> Bool { volume.units % milliliters_per_liter == 0 }

// The milliliters in 0.1% of this volume. In whole liters, that's a whole number.
pub fn tenth_of_a_percent_of(volume: Volume) -> Int {
  require is_whole_liters(volume)

  volume.units / tenths_in_100_percent
}

// This leaves room in an Int to work out a percentage.
const max_whole = 100_000_000_000_000

pub data Mixture { parts: Int, whole: Int } where 0 <= parts <= whole and 1 <= whole <= max_whole

pub Mixture is Row {
  parts as "mixture_parts"
  whole as "mixture_whole"
}

pub fn Mixture.from_percent(percent: Percent) -> Mixture {
  Mixture { parts: percent.units, whole: tenths_in_100_percent }
}

// Rounds down to a milliliter.
pub fn Mixture.concentrate_in(self, volume: Volume) -> Volume {
  claim result <= volume
  claim result.units * @whole <= volume.units * @parts < (result.units + 1) * @whole

  Liters.units(Int(i128(volume.units) * @parts / @whole))
}

// The same, but to a microliter. Any Percent of any Volume is a whole number of those.
fn Mixture.microliters_in(self, volume: Volume) -> Int {
  // Here, 1000 is the microliters in a milliliter.
  claim result * @whole <= volume.units * 1000 * @parts < (result + 1) * @whole
  claim result / 1000 == @concentrate_in(volume).units

  Int(i128(volume.units) * microliters_per_milliliter * @parts / @whole)
}

// The strength of `volume`, which is `kept` of this mixture, some `concentrate`, and water.
pub fn Mixture.blended(self, kept: Volume, concentrate: Volume, volume: Volume) -> Mixture {
  require 0 < volume and kept + concentrate <= volume
  claim result.concentrate_in(volume) == @concentrate_in(kept) + concentrate
  claim result.stands_for(kept.units * @parts + concentrate.units * @whole, volume.units * @whole)

  parts = i128(kept.units) * @parts + i128(concentrate.units) * @whole
  whole = i128(volume.units) * @whole
  (top, bottom) = lowest_terms(parts, whole)
  if bottom <= max_whole {
    exact = Mixture { parts: Int(top), whole: Int(bottom) }
    proof stands_for_its_equal(exact, parts, whole)
    return exact
  }

  // The concentrate is between two microliters, where no range ends, so it's put halfway.
  microliters = @microliters_in(kept) + concentrate.units * microliters_per_milliliter
  all_microliters = volume.units * microliters_per_milliliter

  // A whole number of them would have fitted above.
  prove not are_equal(microliters, all_microliters, parts, whole)

  // So halfway is on the same side of every Percent as the exact strength.
  proof compare_by_floor(parts, whole, microliters, volume.units)
  Mixture { parts: 2 * microliters + 1, whole: 2 * all_microliters }
}

// The same, for a load that fills its tank. If that's less than a milliliter of concentrate over
// some Percent, it's taken to be that Percent, or no top-up could hit one exact strength.
pub fn Mixture.filled(self, kept: Volume, concentrate: Volume, volume: Volume) -> Mixture {
  require 0 < volume and kept + concentrate <= volume and is_whole_liters(volume)
  claim result.concentrate_in(volume) == @concentrate_in(kept) + concentrate
  claim result.is_filled_from(self, kept, concentrate, volume)
  claim every range: StrengthRange {
    range.admits(result) == range.spans(result.concentrate_in(volume), volume)
  }

  total = @concentrate_in(kept) + concentrate
  is_exactly_a_percent = total.units * tenths_in_100_percent % volume.units == 0
  if is_exactly_a_percent {
    Mixture { parts: total.units, whole: volume.units }
  } else {
    mixture = @blended(kept, concentrate, volume)
    proof compare_by_floor(mixture.parts, mixture.whole, total.units, tenth_of_a_percent_of(volume))
    mixture
  }
}

pub spec fn Mixture.is_filled_from(
  self,
  before: Mixture,
  kept: Volume,
  concentrate: Volume,
  volume: Volume,
) -> Bool {
  opaque
  total = before.concentrate_in(kept).units + concentrate.units
  volume > 0
    and if total * 1000 % volume.units == 0 {
      @parts == total and @whole == volume.units
    } else {
      @stands_for(
        kept.units * before.parts + concentrate.units * before.whole,
        volume.units * before.whole,
      )
    }
}

// It's this fraction, if any Mixture is. If not, it's still on the same side of every Percent.
pub spec fn Mixture.stands_for(self, parts: Int, whole: Int) -> Bool {
  every exact: Mixture {
    if are_equal(exact.parts, exact.whole, parts, whole) { are_equal(@parts, @whole, parts, whole) }
  }
    and every percent: Percent {
      (@parts * 1000 >= percent.units * @whole) == (parts * 1000 >= percent.units * whole)
        and (@parts * 1000 <= percent.units * @whole) == (parts * 1000 <= percent.units * whole)
    }
}

proof fn stands_for_its_equal(mixture: Mixture, parts: Int, whole: Int) {
  require whole > 0 and mixture.parts * whole == parts * mixture.whole
  claim mixture.stands_for(parts, whole)
}

// The fraction is `floor` out of `1000 * scale`, once it's rounded down. Any Percent is a whole
// number of those, so that's nearly enough to compare the two.
pub proof fn compare_by_floor(parts: Int, whole: Int, floor: Int, scale: Int) {
  require whole > 0 and scale > 0
  require floor * whole <= parts * 1000 * scale < (floor + 1) * whole
  claim every percent: Percent {
    (parts * 1000 >= percent.units * whole) == (floor >= percent.units * scale)
      and (parts * 1000 <= percent.units * whole)
        == (floor < percent.units * scale
          or (floor == percent.units * scale and floor * whole == parts * 1000 * scale))
  }
}

// This is Euclid's algorithm, since `gcd` only takes an Int.
// allow(deep-input): the numbers at least halve in every two steps
fn lowest_terms(parts: i128, whole: i128) -> (i128, i128) {
  require 0 <= parts <= whole and whole > 0
  decreases parts
  claim 0 <= result.0 <= result.1 and 0 < result.1 <= whole
  claim result.0 * whole == parts * result.1
  claim every top: Int {
    every bottom: Int {
      if are_equal(top, bottom, parts, whole) { result.0 <= top and result.1 <= bottom }
    }
  }

  if parts == 0 { return (0, 1) }
  (times, remainder) = (whole / parts, whole % parts)
  (rest, reduced) = lowest_terms(remainder, parts)
  prove every top: Int {
    every bottom: Int {
      if are_equal(top, bottom, parts, whole) {
        reduced <= top and times * reduced + rest <= bottom
      }
    }
  } by {
    if are_equal(top, bottom, parts, whole) {
      prove are_equal(bottom - times * top, top, remainder, parts)
    }
  }

  (reduced, times * reduced + rest)
}

spec fn are_equal(top: Int, bottom: Int, parts: Int, whole: Int) -> Bool {
  opaque
  bottom > 0 and top * whole == parts * bottom
}

pub type ShownPercent = Decimal(2)

const hundredths_in_100_percent = 10_000

// For people to read. It's rounded, so no decision goes by it.
pub fn Mixture.shown_percent(self) -> ShownPercent {
  ShownPercent.units((@parts * hundredths_in_100_percent + @whole / 2) / @whole)
}

// The strengths that may be sprayed, including both ends.
pub data StrengthRange { min_percent: Percent, max_percent: Percent }
  where min_percent <= max_percent

pub fn StrengthRange.admits(self, mixture: Mixture) -> Bool {
  scaled = mixture.parts * tenths_in_100_percent
  @min_percent.units * mixture.whole <= scaled <= @max_percent.units * mixture.whole
}

pub spec fn StrengthRange.spans(self, concentrate: Volume, volume: Volume) -> Bool {
  @min_percent.units * volume.units <= concentrate.units * 1000 <= @max_percent.units * volume.units
}

pub fn StrengthRange.includes(self, other: StrengthRange) -> Bool {
  @min_percent <= other.min_percent and other.max_percent <= @max_percent
}

pub fn StrengthRange.shared_with(self, other: StrengthRange) -> StrengthRange? {
  min_percent = max(@min_percent, other.min_percent)
  max_percent = min(@max_percent, other.max_percent)
  if min_percent <= max_percent { StrengthRange { min_percent, max_percent } } else { none }
}

// Other claims rely on `admits`, so this ties it to percentages as people compare them.
pub proof fn range_admits_its_percentages(range: StrengthRange, percent: Percent) {
  claim range.admits(Mixture.from_percent(percent))
    == (range.min_percent <= percent <= range.max_percent)
}

// Rounding never shows a mixture that's in range as if it were outside.
pub proof fn shown_percent_stays_in_range(range: StrengthRange, mixture: Mixture) {
  require range.admits(mixture)
  claim range.min_percent.units * 10
    <= mixture.shown_percent().units
    <= range.max_percent.units * 10
}

// Amounts of fluid and their strength. Strength is the concentrate's share of the volume.
import sql { Row }

pub type Liters = Decimal(3)

// Several times the largest deicing truck.
const max_liters = 100_000

// An amount that one tank could hold.
pub type Volume = Liters where 0 <= it <= Liters(max_liters)

pub type Tenths = Decimal(1)
pub type Percent = Tenths where 0 <= it <= 100

// A fraction, which is fine enough to count the microliters in the largest tank.
pub data Mixture { parts: Int, whole: Int }
  where 0 <= parts <= whole and 1 <= whole <= max_liters * 1_000_000

pub Mixture is Row {
  parts as "mixture_parts"
  whole as "mixture_whole"
}

pub fn Mixture.from_percent(percent: Percent) -> Mixture {
  Mixture { parts: percent.units, whole: 1000 }
}

// Rounds down to a milliliter.
pub fn Mixture.concentrate_in(self, volume: Volume) -> Volume {
  claim result <= volume
  claim result.units * @whole <= volume.units * @parts < (result.units + 1) * @whole

  Liters.units(Int(i128(volume.units) * @parts / @whole))
}

// The same, but to a microliter. Any Percent of any Volume is a whole number of those.
pub fn Mixture.microliters_in(self, volume: Volume) -> Int {
  claim result * @whole <= volume.units * 1000 * @parts < (result + 1) * @whole
  claim result / 1000 == @concentrate_in(volume).units

  Int(i128(volume.units) * 1000 * @parts / @whole)
}

pub type ShownPercent = Decimal(2)

// For people to read. It's rounded, so no decision goes by it.
pub fn Mixture.shown_percent(self) -> ShownPercent {
  ShownPercent.units((@parts * 10_000 + @whole / 2) / @whole)
}

// The strengths that may be sprayed, including both ends.
pub data StrengthRange { min_percent: Percent, max_percent: Percent }
  where min_percent <= max_percent

pub fn StrengthRange.admits(self, mixture: Mixture) -> Bool {
  @min_percent.units * mixture.whole <= mixture.parts * 1000 <= @max_percent.units * mixture.whole
}

pub fn StrengthRange.includes(self, other: StrengthRange) -> Bool {
  @min_percent <= other.min_percent and other.max_percent <= @max_percent
}

pub fn StrengthRange.shared_with(self, other: StrengthRange) -> StrengthRange? {
  min_percent = max(@min_percent, other.min_percent)
  max_percent = min(@max_percent, other.max_percent)
  if min_percent <= max_percent { StrengthRange { min_percent, max_percent } } else { none }
}

// Other claims rely on `admits`, so this ties it to percentages as people compare them.
pub proof fn range_admits_its_percentages(range: StrengthRange, percent: Percent) {
  claim range.admits(Mixture.from_percent(percent))
    == (range.min_percent <= percent <= range.max_percent)
}

// Rounding never shows a mixture that's in range as if it were outside.
pub proof fn shown_percent_stays_in_range(range: StrengthRange, mixture: Mixture) {
  require range.admits(mixture)
  claim range.min_percent.units * 10
    <= mixture.shown_percent().units
    <= range.max_percent.units * 10
}

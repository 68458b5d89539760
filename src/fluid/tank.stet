// What's in one truck's tank, and the account of all the concentrate that has been through it.
import sql { Row }
import ./mixture {
  Liters, Mixture, Percent, StrengthRange, Volume, compare_by_floor, is_whole_liters,
  tenth_of_a_percent_of,
}

// Whole liters, so that any Percent of a full tank is a whole number of milliliters.
pub type Capacity = Volume
  where it >= 1 and is_whole_liters(it), "must be whole liters, and at least 1"

pub type Tank {
  pub readonly capacity: Capacity,
  pub readonly volume: Volume = 0,
  pub readonly mixture: Mixture = Mixture { parts: 0, whole: 1 },

  // Totals of concentrate. A correction is positive if a reading found some missing.
  pub readonly loaded: Liters = 0,
  pub readonly sprayed: Liters = 0,
  pub readonly drained: Liters = 0,
  pub readonly corrections: Liters = 0,
}
  claim @volume <= @capacity
  claim @loaded == @sprayed + @drained + @mixture.concentrate_in(@volume) + @corrections

pub Tank is Row

// What a crew records. A reading may come with the level that the tank's gauge shows.
pub type Event =
  | load(concentrate: Volume, water: Volume)
  | spray(Volume)
  | drain(Volume)
  | reading(percent: Percent, level: Volume?)

pub type Refusal = over_capacity | not_enough_fluid | no_fluid

pub fn Tank.new(capacity: Capacity) -> Tank { Tank { capacity } }

pub fn Tank.concentrate(self) -> Volume { @mixture.concentrate_in(@volume) }

pub fn Tank.room(self) -> Volume { @capacity - @volume }

// The same fluid and books, in a tank of another size.
pub fn Tank.with_capacity(self, capacity: Capacity) -> Tank {
  claim succeeds == (@volume <= capacity)
  claim if succeeds { result.capacity == capacity }

  // Rule 11 of NOTES.md.
  claim if succeeds { result.volume == @volume and result.mixture == @mixture }
  claim if succeeds { result.loaded == @loaded and result.sprayed == @sprayed }
  claim if succeeds {
    result.drained == @drained and result.corrections == @corrections
  }

  if @volume > capacity { fail Refusal.over_capacity }
  Tank { ..self, capacity }
}

// Returns why the event can't have happened to this tank, if it can't.
pub fn Tank.refusal(self, event: Event) -> Refusal? {
  // Nothing that could have happened is refused.
  claim (result is none) == match event {
    :load(concentrate, water) => @volume < @volume + concentrate + water <= @capacity
    :spray(liters) | :drain(liters) => 0 < liters <= @volume
    :reading(_, some(level)) => level <= @capacity
    :reading(_, none) => @volume > 0
  }

  match event {
    :load(concentrate, water) if concentrate + water > @room() => :over_capacity
    :load(concentrate, water) if concentrate + water == 0 => :no_fluid
    :spray(liters) | :drain(liters) if liters > @volume => :not_enough_fluid
    :spray(liters) | :drain(liters) if liters == 0 => :no_fluid
    :reading(_, some(level)) if level > @capacity => :over_capacity
    :reading(_, none) if @volume == 0 => :no_fluid
    else => none
  }
}

pub fn Tank.after(self, event: Event) -> Tank {
  claim succeeds == (@refusal(event) is none)

  // Only a reading makes a correction, so none can hide a loss by rounding.
  claim if succeeds and event is not :reading(_, _) { result.corrections == @corrections }

  // Each total moves only for its own kind of event. Since the books add up, it moves by just as
  // much as the concentrate in the tank.
  claim if succeeds and event is not :load(_, _) { result.loaded == @loaded }
  claim if succeeds and event is not :spray(_) { result.sprayed == @sprayed }
  claim if succeeds and event is not :drain(_) { result.drained == @drained }

  claim if succeeds {
    result.capacity == @capacity and @is_changed_by(event, result)
  }

  if @refusal(event) is some(refusal) { fail refusal }
  match event {
    :load(concentrate, water) => @after_load(concentrate, water)
    :spray(liters) => @after_spray(liters)
    :drain(liters) => @after_drain(liters)
    :reading(percent, level) => @after_reading(percent, level else @volume)
  }
}

// What an event does to the fluid.
spec fn Tank.is_changed_by(self, event: Event, after: Tank) -> Bool {
  match event {
    :load(concentrate, water) => after.volume == @volume + concentrate + water
      and after.concentrate() == @concentrate() + concentrate
    :spray(liters) | :drain(liters) =>
      after.volume == @volume - liters and after.mixture == @mixture
    :reading(percent, level) => after.volume == (level else @volume)
      and after.mixture.parts * 1000 == percent.units * after.mixture.whole
  }
}

// Compares a percentage with the exact strength that this load would leave. It's positive if the
// fluid would be stronger, and negative if it would be weaker.
pub spec fn Tank.excess(self, concentrate: Int, water: Int, percent: Percent) -> Int {
  parts = @volume.units * @mixture.parts + concentrate * @mixture.whole
  whole = (@volume.units + concentrate + water) * @mixture.whole
  parts * 1000 - percent.units * whole
}

pub fn Tank.after_load(self, concentrate: Volume, water: Volume) -> Tank {
  require 0 < @volume + concentrate + water <= @capacity
  claim result.loaded == @loaded + concentrate
  claim result.concentrate() == @concentrate() + concentrate
  claim result.volume == @volume + concentrate + water

  // The strength is kept exactly where it can be, so that the next load starts from the truth.
  claim if result.volume == @capacity {
    result.mixture.is_filled_from(@mixture, @volume, concentrate, @capacity)
  } else {
    result.mixture.stands_for(
      @volume.units * @mixture.parts + concentrate.units * @mixture.whole,
      result.volume.units * @mixture.whole,
    )
  }

  // A tank that has just been filled is in range if its whole milliliters are.
  claim every range: StrengthRange {
    if result.volume == @capacity {
      range.admits(result.mixture) == range.spans(result.concentrate(), @capacity)
    }
  }

  // Rounding never takes a mixture out of a range, and only brings one in if it's a full tank's
  // and has less than a milliliter too much concentrate.
  claim every range: StrengthRange {
    if @excess(concentrate.units, water.units, range.min_percent) >= 0
        and @excess(concentrate.units, water.units, range.max_percent) <= 0 {
      range.admits(result.mixture)
    } else {
      not range.admits(result.mixture)
        or (result.volume == @capacity
          and result.concentrate().units * 1000 == @capacity.units * range.max_percent.units)
    }
  }

  volume = @volume + concentrate + water
  mixture = if volume == @capacity {
    proof compare_by_floor(
      @volume.units * @mixture.parts + concentrate.units * @mixture.whole,
      volume.units * @mixture.whole,
      @concentrate().units + concentrate.units,
      tenth_of_a_percent_of(volume),
    )
    @mixture.filled(@volume, concentrate, volume)
  } else {
    @mixture.blended(@volume, concentrate, volume)
  }

  Tank { ..self, volume, mixture, loaded: @loaded + concentrate }
}

pub fn Tank.after_spray(self, liters: Volume) -> Tank {
  require liters <= @volume
  claim result.mixture == @mixture and result.volume == @volume - liters

  Tank { ..self, volume: @volume - liters, sprayed: @sprayed + @concentrate_drawn_with(liters) }
}

pub fn Tank.after_drain(self, liters: Volume) -> Tank {
  require liters <= @volume
  claim result.mixture == @mixture and result.volume == @volume - liters

  Tank { ..self, volume: @volume - liters, drained: @drained + @concentrate_drawn_with(liters) }
}

// This goes by what's left, so rounding doesn't build up over many sprays.
fn Tank.concentrate_drawn_with(self, liters: Volume) -> Liters {
  require liters <= @volume

  @concentrate() - @mixture.concentrate_in(@volume - liters)
}

fn Tank.after_reading(self, percent: Percent, volume: Volume) -> Tank {
  require volume <= @capacity
  claim result.loaded == @loaded and result.sprayed == @sprayed and result.drained == @drained

  mixture = Mixture.from_percent(percent)
  missing = @concentrate() - mixture.concentrate_in(volume)
  Tank { ..self, volume, mixture, corrections: @corrections + missing }
}

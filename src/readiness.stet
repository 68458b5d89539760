// What the trucks could spray with the fluid that they have, and what would top one up.
import error
import json { Json }
import server/db { Tx }
import server/http { SignedIn }
import server/row_ids { Id }
import server/verbs { Verbs }
import ./access { Trucks }
import ./consumption
import ./fluid/mixture { Liters, Percent, Volume }
import ./fluid/tank { Tank }
import ./fluid/top_up { TopUp }
import ./planning/aircraft { AircraftSize }
import ./planning/outlook { Celsius, Conditions, Weather }
import ./saved_outlook
import ./trucks { Contents }

pub fn add_routes(edit router: http.Router<Text>) {
  router.query("GET /capacity", show_capacity)
  router.query("GET /trucks/:id/top-up", show_top_up)
}

// The time whose forecast applies, which is now if it's left out.
data When is http.Query { at: Moment? }

fn load_conditions(edit tx: Tx, when: When) -> Conditions {
  expected = saved_outlook.load(edit tx)
  expected.conditions_at(when.at else Clock.now()) catch unknown {
    message: error.Sentence = match unknown {
      :no_forecast => "There's no forecast for that time."
      :no_range => "The temperature table doesn't cover the forecast temperature."
      :ranges_conflict => panic("one moment has one range")
    }

    fail error.conflict(message, code: "{unknown}")
  }
}

pub data ConditionsView {
  celsius: Celsius,
  weather: Weather,
  min_percent: Percent,
  max_percent: Percent,
}

pub ConditionsView is Json

pub fn ConditionsView.new(conditions: Conditions) -> ConditionsView {
  ConditionsView {
    celsius: conditions.celsius,
    weather: conditions.weather,
    min_percent: conditions.range.min_percent,
    max_percent: conditions.range.max_percent,
  }
}

// ## How many more planes

data PlaneCount is Json { size: AircraftSize, liters_per_flight: Liters, planes: Int }

data FleetCapacity is Json {
  conditions: ConditionsView,
  usable_liters: Liters,
  by_size: List<PlaneCount>,
  trucks_out_of_range: List<Id<Trucks>>,
}

fn show_capacity(_: SignedIn<Text>, edit tx: Tx, when: When) -> FleetCapacity {
  conditions = load_conditions(edit tx, when)
  var usable_liters: Liters = 0, trucks_out_of_range = List<Id<Trucks>>()
  for truck in trucks.all(edit tx) {
    if not truck.is_in_service or truck.tank.volume == 0 { continue }
    if conditions.range.admits(truck.tank.mixture) {
      usable_liters += truck.tank.volume
    } else {
      trucks_out_of_range.push(truck.id)
    }
  }

  rates = consumption.learn(edit tx)
  by_size = AircraftSize.all.map(size => {
    liters_per_flight = rates.liters_for(size, conditions.weather)
    PlaneCount { size, liters_per_flight, planes: usable_liters.units / liters_per_flight.units }
  })

  FleetCapacity {
    conditions: ConditionsView(conditions),
    usable_liters,
    by_size,
    trucks_out_of_range,
  }
}

// ## One truck's top-up

pub data TopUpView {
  drain_liters: Volume,
  concentrate_liters: Volume,
  water_liters: Volume,
  tank_after: Contents,
}

pub TopUpView is Json

pub fn TopUpView.new(amounts: TopUp, after: Tank) -> TopUpView {
  TopUpView {
    drain_liters: amounts.drain,
    concentrate_liters: amounts.concentrate,
    water_liters: amounts.water,
    tank_after: Contents(after),
  }
}

fn show_top_up(_: SignedIn<Text>, edit tx: Tx, id: Id<Trucks>, when: When) -> TopUpView {
  truck = trucks.find(edit tx, id)
  amounts = top_up.calculate(truck.tank, load_conditions(edit tx, when).range)
  TopUpView(amounts, amounts.applied_to(truck.tank))
}

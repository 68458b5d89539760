// The account of all concentrate, for each truck and for the fleet.
import json { Json }
import server/db { Tx }
import server/http { SignedIn }
import server/row_ids { Id }
import server/verbs { Verbs }
import ./access { Trucks }
import ./fluid/mixture { Liters }
import ./fluid/tank { Tank }
import ./trucks

pub fn add_routes(edit router: http.Router<Text>) { router.query("GET /books", show_books) }

// In liters of concentrate.
data Balance is Json {
  loaded: Liters,
  sprayed: Liters,
  drained: Liters,
  remaining: Liters,
  corrections: Liters,
}

fn Balance.new(tanks: [Tank]) -> Balance {
  claim result.loaded == result.sprayed + result.drained + result.remaining + result.corrections

  // No amount is shown under another's name.
  claim result.loaded == tanks.sum(tank => tank.loaded)
  claim result.sprayed == tanks.sum(tank => tank.sprayed)
  claim result.drained == tanks.sum(tank => tank.drained)
  claim result.corrections == tanks.sum(tank => tank.corrections)

  var total = Balance { loaded: 0, sprayed: 0, drained: 0, remaining: 0, corrections: 0 }
  for tank in tanks {
    total.loaded += tank.loaded
    total.sprayed += tank.sprayed
    total.drained += tank.drained
    total.remaining += tank.concentrate()
    total.corrections += tank.corrections
  }

  total
}

data TruckBalance is Json { id: Id<Trucks>, name: Text, concentrate_liters: Balance }
data Books is Json { concentrate_liters: Balance, trucks: List<TruckBalance> }

fn show_books(_: SignedIn<Text>, edit tx: Tx) -> Books {
  fleet = trucks.all(edit tx)
  Books {
    concentrate_liters: Balance(fleet.map(truck => truck.tank)),
    trucks: fleet.map(truck => {
      TruckBalance { id: truck.id, name: truck.name, concentrate_liters: Balance([truck.tank]) }
    }),
  }
}

// The fleet, and each truck's tank as it is now.
import error
import json { Json }
import sql { Row }
import server/db { Tx }
import server/http { Created, SignedIn, Staff }
import server/row_ids { Id }
import server/verbs { Verbs }
import ./access { Trucks }
import ./fluid/mixture { Percent, ShownPercent, Volume }
import ./fluid/tank { Capacity, Tank }

pub fn add_routes(edit router: http.Router<Text>) {
  router.query("GET /trucks", list_trucks)
  router.change("POST /trucks", register_truck)
  router.query("GET /trucks/:id", show_truck)
  router.change("PATCH /trucks/:id", change_truck)
}

pub data Truck {
  id: Id<Trucks>,
  name: Name,
  is_in_service: Bool,
  tank: Tank,
  checked_in_at: Moment?,
  target_percent: Percent?,
}

pub Truck is Row

pub type Name = Text where 1 <= it.char_count() <= 100

// A visit to the refill station that's under way.
pub data OpenVisit { since: Moment, target_percent: Percent }

pub fn Truck.visit(self) -> OpenVisit? {
  OpenVisit { since: try @checked_in_at, target_percent: try @target_percent }
}

pub fn Truck.checked_out(self) -> Truck {
  Truck { ..self, checked_in_at: none, target_percent: none }
}

pub fn all(edit tx: Tx) -> List<Truck> {
  tx.all<Truck>("select * from {access.trucks()} order by id")
}

pub fn find(edit tx: Tx, id: Id<Trucks>) -> Truck {
  error.found(tx.find<Truck>(access.trucks(), id))
}

// An empty tank has no strength.
pub data Contents { liters: Volume, concentrate_liters: Volume, percent: ShownPercent? }
pub Contents is Json { writes_null = true }

pub fn Contents.new(tank: Tank) -> Contents {
  Contents {
    liters: tank.volume,
    concentrate_liters: tank.concentrate(),
    percent: if tank.volume > 0 { tank.mixture.shown_percent() } else { none },
  }
}

data TruckView is Json {
  id: Id<Trucks>,
  name: Text,
  is_in_service: Bool,
  capacity_liters: Capacity,
  tank: Contents,
  visit: OpenVisit?,
}

fn Truck.view(self) -> TruckView {
  TruckView {
    id: @id,
    name: @name,
    is_in_service: @is_in_service,
    capacity_liters: @tank.capacity,
    tank: Contents(@tank),
    visit: @visit(),
  }
}

data Fleet is Json { items: List<TruckView> }

fn list_trucks(_: SignedIn<Text>, edit tx: Tx) -> Fleet {
  Fleet { items: all(edit tx).map(truck => truck.view()) }
}

fn show_truck(_: SignedIn<Text>, edit tx: Tx, id: Id<Trucks>) -> TruckView {
  find(edit tx, id).view()
}

data NewTruck is Json { name: Name, capacity_liters: Capacity }

fn register_truck(staff: Staff<Text>, edit tx: Tx, new: NewTruck) -> Created<TruckView> {
  added = tx.execute_one<Truck>("""
    insert into {access.trucks_for_staff(staff)} (name, capacity)
    values ({new.name}, {new.capacity_liters})
    on conflict (name) do nothing returning *
    """)
  truck = added else fail error.conflict("Another truck has that name.", code: "name_taken")
  Created(truck.view())
}

data TruckChanges is Json { name: Name, is_in_service: Bool, capacity_liters: Capacity }

fn change_truck(
  staff: Staff<Text>,
  edit tx: Tx,
  id: Id<Trucks>,
  patch: http.Patch<TruckChanges>,
) -> TruckView {
  truck = find(edit tx, id)
  wanted = patch.applied_to(TruckChanges {
    name: truck.name,
    is_in_service: truck.is_in_service,
    capacity_liters: truck.tank.capacity,
  })

  resized = truck.tank.with_capacity(wanted.capacity_liters) catch _ {
    fail error.conflict(
      "There's more than that in the tank. Record a drain or a reading first.",
      code: "over_capacity",
    )
  }

  changed = Truck { ..truck, name: wanted.name, is_in_service: wanted.is_in_service, tank: resized }
  tx.save(access.trucks_for_staff(staff), truck, changed)
  changed.view()
}

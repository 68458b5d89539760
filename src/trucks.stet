// The routes for the fleet.
import error
import json { Json }
import sql { Row }
import server/db { Tx }
import server/http { Created, Staff }
import server/row_ids { Id }
import server/verbs { Verbs }
import ./access { Trucks }

pub fn add_routes(edit router: http.Router<Text>) { router.change("POST /trucks", register_truck) }

type Name = Text where 1 <= it.char_count() <= 100
type Capacity = Int where 1 <= it <= 100_000

data NewTruck is Json { name: Name, capacity_liters: Capacity }
data Truck is Json, Row { id: Id<Trucks>, name: Text, is_in_service: Bool }

fn register_truck(staff: Staff<Text>, edit tx: Tx, new: NewTruck) -> Created<Truck> {
  added = tx.execute_one<Truck>("""
    insert into {access.trucks_for_staff(staff)} (name, capacity)
    values ({new.name}, {new.capacity_liters})
    on conflict (name) do nothing returning *
    """)
  Created(added else fail error.conflict("Another truck has that name.", code: "name_taken"))
}

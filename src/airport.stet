// The size of the refill station, and how long things take.
import json { Json }
import sql { Row }
import server/db { Tx }
import server/http { SignedIn, Staff }
import server/row
import server/verbs { Verbs }
import ./access

pub fn add_routes(edit router: http.Router<Text>) {
  router.query("GET /airport", show_airport)
  router.change("PATCH /airport", change_airport)
}

pub type Bays = Int where 0 <= it <= 100
pub type Minutes = Int where 1 <= it <= 1440

pub data Airport {
  refill_bays: Bays,
  refill_minutes: Minutes,  // This includes the drive.
  spray_minutes: Minutes,
  window_minutes: Minutes,  // How long before a departure its spraying may start.
} where spray_minutes <= window_minutes, "needs spray_minutes <= window_minutes"

pub Airport is Json
pub Airport is Row

// The earliest that spraying may start, for a flight that's due then.
pub fn Airport.window_opens_at(self, departs_at: Moment) -> Moment {
  departs_at - 1m * @window_minutes
}

pub fn load(edit tx: Tx) -> Airport {
  row.required(tx.one<Airport>("select * from {access.airport()}"))
}

fn show_airport(_: SignedIn<Text>, edit tx: Tx) -> Airport { load(edit tx) }

fn change_airport(staff: Staff<Text>, edit tx: Tx, patch: http.Patch<Airport>) -> Airport {
  wanted = patch.applied_to(load(edit tx))
  tx.must_change("""
    update {access.airport_for_staff(staff)}
    set refill_bays = {wanted.refill_bays}, refill_minutes = {wanted.refill_minutes},
      spray_minutes = {wanted.spray_minutes}, window_minutes = {wanted.window_minutes}
    """)
  wanted
}

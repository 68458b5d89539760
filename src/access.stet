// Who is calling, and which rows they may reach. The service is for one airline at one airport, so
// everyone who is signed in sees the same rows. Crews record what happens to the tanks, and
// dispatchers, who are the library's "staff", may change everything else too.

import json { Json }
import keys
import sql { Row }
import server/auth
import server/http { SignedIn, Staff }
import server/row_ids { Id }
import server/tables

// ## Callers

// In order of rank, since the library knows a role by its number.
pub type Role = crew | dispatcher
pub Role is Json
pub Role is Row

// The first migration adds this account, which is a dispatcher.
const admin_id: Str = "1"

data TokenOwner is Row { id: Int, role: Role }

// The admin's token is a setting. Every other is stored, as its hash.
pub fn sign_in(request: http.SignInRequest, admin_token: keys.Key) -> auth.SignIn<Text> {
  proof = auth.verify_key("ADMIN_TOKEN", request.bearer(), admin_token) catch e {
    return auth.key_unavailable(e)
  }

  if proof is not none {
    return auth.by_proof_lookup(proof, _ => :found(copy admin_id, Int(Role.dispatcher)))
  }

  auth.by_hash(request.bearer(), hash => {
    owner = Accounts.whole().find_by_token<TokenOwner>("token_hash", hash) else return :unknown
    :found("{owner.id}", Int(owner.role))
  })
}

pub fn account_id(caller: SignedIn<Text>) -> Int {
  caller.id.to_int() else panic("sign_in only gives out the ids of accounts")
}

// ## Tables

pub type Accounts {}

Accounts is tables.OfMember {
  name = "account"
  member_column = "id"
}

pub fn accounts_for_staff(staff: Staff<Text>) -> sql.Writable<Accounts, sql.Everyone> {
  Accounts.whole().for_staff(staff)
}

pub type Trucks {}
Trucks is tables.Shared { name = "truck" }

pub Trucks is row_ids.Table {
  Key = Int
  fn column() -> row_ids.Column { Trucks.whole().ids_in("id") }
}

pub fn trucks() -> sql.Rows<Trucks> { Trucks.rows().read_only() }

pub fn trucks_for_staff(_: Staff<Text>) -> sql.Writable<Trucks, sql.Everyone> { Trucks.rows() }

// For recording what has happened to a truck.
pub fn trucks_for_crew(_: SignedIn<Text>) -> sql.Writable<Trucks, sql.Everyone> { Trucks.rows() }

pub type Entries {}
Entries is tables.Shared { name = "entry" }

pub fn entries() -> sql.Rows<Entries> { Entries.rows().read_only() }

pub fn entries_for_crew(_: SignedIn<Text>) -> sql.Writable<Entries, sql.Everyone> { Entries.rows() }

pub type Bands {}
Bands is tables.Shared { name = "band" }

pub fn bands() -> sql.Rows<Bands> { Bands.rows().read_only() }

pub fn bands_for_staff(_: Staff<Text>) -> sql.Writable<Bands, sql.Everyone> { Bands.rows() }

pub type Periods {}
Periods is tables.Shared { name = "forecast_period" }

pub fn periods() -> sql.Rows<Periods> { Periods.rows().read_only() }

pub fn periods_for_staff(_: Staff<Text>) -> sql.Writable<Periods, sql.Everyone> { Periods.rows() }

pub type Departures {}
Departures is tables.Shared { name = "departure" }

pub Departures is row_ids.Table {
  Key = Int
  fn column() -> row_ids.Column { Departures.whole().ids_in("id") }
}

pub fn departures() -> sql.Rows<Departures> { Departures.rows().read_only() }

pub fn departures_for_staff(_: Staff<Text>) -> sql.Writable<Departures, sql.Everyone> {
  Departures.rows()
}

// For starting a flight again, which a crew's void can call for too.
pub fn departures_for_crew(_: SignedIn<Text>) -> sql.Writable<Departures, sql.Everyone> {
  Departures.rows()
}

pub type Orders {}

Orders is tables.Shared {
  name = "spray_order"
  fixed = ["departure_id", "truck_id", "liters", "starts_at"]
}

pub fn orders() -> sql.Rows<Orders> { Orders.rows().read_only() }

pub fn orders_for_staff(_: Staff<Text>) -> sql.Writable<Orders, sql.Everyone> { Orders.rows() }

// For marking an order as done, and undoing that.
pub fn orders_for_crew(_: SignedIn<Text>) -> sql.Writable<Orders, sql.Everyone> { Orders.rows() }

pub type AirportRow {}
AirportRow is tables.Shared { name = "airport" }

pub fn airport() -> sql.Rows<AirportRow> { AirportRow.rows().read_only() }

pub fn airport_for_staff(_: Staff<Text>) -> sql.Writable<AirportRow, sql.Everyone> {
  AirportRow.rows()
}

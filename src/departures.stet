// The flights that need spraying.
import error
import json { Json }
import sql { Row }
import server/db { Page, Tx }
import server/http { Created, SignedIn, Staff }
import server/owned
import server/row_ids { Id }
import server/verbs { Verbs }
import ./access { Departures }
import ./planning/aircraft { AircraftSize }

pub fn add_routes(edit router: http.Router<Text>) {
  router.query("GET /departures", list_departures)
  router.change("POST /departures", schedule_departure)
  router.query("GET /departures/:id", show_departure)
  router.change("PATCH /departures/:id", change_departure)
}

pub type Flight = Text where 1 <= it.char_count() <= 100

pub type Status = waiting | canceled
pub Status is Row

pub data Departure {
  id: Id<Departures>,
  flight: Flight,
  size: AircraftSize,
  departs_at: Moment,
  status: Status,
}

pub Departure is Json
pub Departure is Row

fn rows() -> sql.Rows<Departure> {
  """
    select id, flight, size, departs_at,
      case when is_canceled then 'canceled' else 'waiting' end as status
    from {access.departures()}
    """
}

pub fn find(edit tx: Tx, id: Id<Departures>) -> Departure {
  error.found(tx.find<Departure>(rows(), id))
}

data Filter is http.Query { status: Status?, since: Moment? }

fn list_departures(
  _: SignedIn<Text>,
  edit tx: Tx,
  filter: Filter,
  paging: owned.Wanted<100>,
) -> Page<Departure> {
  var wanted = rows()
  if filter.status is some(status) { wanted = wanted.where("status = {status}") }
  if filter.since is some(since) { wanted = wanted.where("departs_at >= {since}") }
  tx.page<Departure>(wanted, "departs_at, id", paging.page())
}

fn show_departure(_: SignedIn<Text>, edit tx: Tx, id: Id<Departures>) -> Departure {
  find(edit tx, id)
}

data NewDeparture is Json { flight: Flight, size: AircraftSize, departs_at: Moment }

fn schedule_departure(staff: Staff<Text>, edit tx: Tx, new: NewDeparture) -> Created<Departure> {
  added = tx.execute_one<Id<Departures>>("""
    insert into {access.departures_for_staff(staff)} (flight, size, departs_at)
    values ({new.flight}, {new.size}, {new.departs_at})
    on conflict (flight, departs_at) do nothing returning id
    """)
  id = added else fail error.conflict("That flight is already listed then.", code: "already_listed")
  Created(find(edit tx, id))
}

data DepartureChanges is Json { size: AircraftSize, departs_at: Moment, is_canceled: Bool }

fn change_departure(
  staff: Staff<Text>,
  edit tx: Tx,
  id: Id<Departures>,
  patch: http.Patch<DepartureChanges>,
) -> Departure {
  current = find(edit tx, id)
  wanted = patch.applied_to(DepartureChanges {
    size: current.size,
    departs_at: current.departs_at,
    is_canceled: current.status is :canceled,
  })

  tx.must_change("""
    update {access.departures_for_staff(staff)}
    set size = {wanted.size}, departs_at = {wanted.departs_at}, is_canceled = {wanted.is_canceled}
    where id = {id}
    """)
  find(edit tx, id)
}

// The flights that need spraying.
import error
import json { Json }
import sql { Row }
import server/db { Page, Tx }
import server/http { Created, SignedIn, Staff }
import server/owned
import server/row_ids { Id }
import server/verbs { Verbs }
import ./access { Departures }
import ./fluid/mixture { Liters }
import ./planning/aircraft { AircraftSize }
import ./rounds

pub fn add_routes(edit router: http.Router<Text>) {
  router.query("GET /departures", list_departures)
  router.change("POST /departures", schedule_departure)
  router.query("GET /departures/:id", show_departure)
  router.change("PATCH /departures/:id", change_departure)
  router.change("POST /departures/:id/respray", order_respray)
}

pub type Flight = Text where 1 <= it.char_count() <= 100

pub type Status = waiting | sprayed | canceled
pub Status is Row

pub data Departure {
  id: Id<Departures>,
  flight: Flight,
  size: AircraftSize,
  departs_at: Moment,
  status: Status,

  // Starting again begins a new round, and the fields below are about the current one.
  round: Int,
  sprayed_liters: Liters,
  had_out_of_range_spray: Bool,
}

pub Departure is Json
pub Departure is Row

// A flight that's more than three hours overdue has probably left, and nobody closed it.
pub fn is_forgotten(departs_at: Moment, now: Moment) -> Bool { departs_at < now - 3h }

// A flight that's overdue will leave in the present weather, and not that of its scheduled time.
pub fn leaves_at(departs_at: Moment, now: Moment) -> Moment { max(departs_at, now) }

// The status comes from the log, so it follows a spray that's voided.
pub fn rows() -> sql.Rows<Departure> {
  sprays = rounds.counted_sprays()
  """
    select id, flight, size, departs_at, round,
      case
        when is_canceled then 'canceled'
        when exists (
          select 1 from {sprays} spray
          where spray.departure_id = departure.id and spray.round = departure.round
            and not spray.is_partial) then 'sprayed'
        else 'waiting'
      end as status,
      (select coalesce(sum(spray.liters), 0) from {sprays} spray
        where spray.departure_id = departure.id and spray.round = departure.round
      ) as sprayed_liters,
      exists (
        select 1 from {rounds.flagged_sprays()} spray
        where spray.departure_id = departure.id and spray.round = departure.round
      ) as had_out_of_range_spray
    from {access.departures()}
    """
}

pub fn find(edit tx: Tx, id: Id<Departures>) -> Departure {
  error.found(tx.find<Departure>(rows(), id))
}

// This includes those that are overdue, by however long.
pub fn waiting_until(edit tx: Tx, until: Moment) -> List<Departure> {
  tx.all<Departure>("""
    select * from {rows()} listed where status = 'waiting' and departs_at <= {until}
    order by departs_at, id
    """)
}

data Filter is http.Query { status: Status?, since: Moment? }

fn list_departures(
  _: SignedIn<Text>,
  edit tx: Tx,
  filter: Filter,
  paging: owned.Wanted<100>,
) -> Page<Departure> {
  var wanted = rows()
  if filter.status is some(status) { wanted = wanted.where("status = {status}") }
  if filter.since is some(since) { wanted = wanted.where("departs_at >= {since}") }
  tx.page<Departure>(wanted, "departs_at, id", paging.page())
}

fn show_departure(_: SignedIn<Text>, edit tx: Tx, id: Id<Departures>) -> Departure {
  find(edit tx, id)
}

data NewDeparture is Json { flight: Flight, size: AircraftSize, departs_at: Moment }

fn schedule_departure(staff: Staff<Text>, edit tx: Tx, new: NewDeparture) -> Created<Departure> {
  added = tx.execute_one<Id<Departures>>("""
    insert into {access.departures_for_staff(staff)} (flight, size, departs_at)
    values ({new.flight}, {new.size}, {new.departs_at})
    on conflict (flight, departs_at) do nothing returning id
    """)
  id = added else fail error.conflict("That flight is already listed then.", code: "already_listed")
  Created(find(edit tx, id))
}

data DepartureChanges is Json { size: AircraftSize, departs_at: Moment, is_canceled: Bool }

fn change_departure(
  staff: Staff<Text>,
  edit tx: Tx,
  id: Id<Departures>,
  patch: http.Patch<DepartureChanges>,
) -> Departure {
  current = find(edit tx, id)
  wanted = patch.applied_to(DepartureChanges {
    size: current.size,
    departs_at: current.departs_at,
    is_canceled: current.status is :canceled,
  })

  tx.must_change("""
    update {access.departures_for_staff(staff)}
    set size = {wanted.size}, departs_at = {wanted.departs_at}, is_canceled = {wanted.is_canceled}
    where id = {id}
    """)
  rounds.recheck_flight(http.caller_of_staff(staff), edit tx, id)
  find(edit tx, id)
}

// For an aircraft that has waited too long since it was sprayed.
fn order_respray(staff: Staff<Text>, edit tx: Tx, id: Id<Departures>) -> Departure {
  rounds.start_again(http.caller_of_staff(staff), edit tx, [id])
  find(edit tx, id)
}

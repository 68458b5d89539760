// The sprays that have been handed to crews. The table only says whether an order is done or
// withdrawn, and holds.stet decides whether any other is open or held.
import json { Json }
import sql { Row, Sql }
import server/db { Page, Tx }
import server/http { SignedIn, Staff }
import server/owned
import server/row
import server/row_ids { Id }
import server/verbs { Verbs }
import ./access { Departures, Trucks }
import ./airport
import ./departures
import ./fluid/mixture { Volume }
import ./holds { Facts, FlightAtDispatch, Outstanding, Reason }
import ./rounds
import ./saved_outlook
import ./trucks

pub fn add_routes(edit router: http.Router<Text>) {
  router.query("GET /orders", list_orders)
  router.change("DELETE /departures/:id/orders", withdraw_for_flight)
}

pub type Status = open | held | done | withdrawn

// How an order ended. It has none while it's open or held.
type Outcome = done | withdrawn
Outcome is Row

fn Outcome.status(self) -> Status {
  match self {
    :done => :done
    :withdrawn => :withdrawn
  }
}

data Order is Row {
  id: Int,
  departure_id: Id<Departures>,
  flight: Text,
  truck_id: Id<Trucks>,
  liters: Volume,
  starts_at: Moment,
  outcome: Outcome?,
}

pub data OrderView {
  id: Int,
  departure_id: Id<Departures>,
  flight: Text,
  truck_id: Id<Trucks>,
  liters: Volume,
  starts_at: Moment,
  status: Status,
  reason: Reason?,
}

pub OrderView is Json

fn Order.view(self, status: Status, reason: Reason? = none) -> OrderView {
  OrderView {
    id: @id,
    departure_id: @departure_id,
    flight: @flight,
    truck_id: @truck_id,
    liters: @liters,
    starts_at: @starts_at,
    status,
    reason,
  }
}

fn rows() -> sql.Rows<Order> {
  """
    select spray_order.id, departure_id, flight, truck_id, liters, starts_at, outcome
    from {access.orders()} join {access.departures()} on departure.id = spray_order.departure_id
    """
}

// ## What an order remembers of its dispatch

// A dispatch has no row of its own. Its `number` is the highest id that any order had before it, so
// its orders share that, and a later dispatch has a higher one. Entries after `last_entry_id` were
// recorded since.
data Dispatch { number: Int, last_entry_id: Int }
Dispatch is Row { number as "last_order_id" }

// These compare the dispatches of two orders, which a statement calls `other` and `spray_order`.
const is_same_dispatch: Sql = "other.last_order_id = spray_order.last_order_id"
const is_later_dispatch: Sql = "other.last_order_id > spray_order.last_order_id"

// A `spray` that's flagged after the dispatch spoils what's on the aircraft, which then needs more
// than was ordered.
const is_since_dispatch: Sql =
  "spray.departure_id = spray_order.departure_id and spray.id > spray_order.last_entry_id"

// An order is only for what its flight still needed after the sprays in `relied_on`, and after the
// other shares from its dispatch. So a void `spray` leaves the flight short if it's one of those,
// or if an `other` share stays done by it.
const is_void_and_relied_on: Sql = """
  spray.departure_id = spray_order.departure_id and spray.is_void
    and (spray.id = any(spray_order.relied_on) or {is_same_dispatch})
  """

// A truck can't start an order until it has done the `previous` ones, so one that ran late delays
// it.
const was_done_after_start: Sql = """
  previous.truck_id = spray_order.truck_id and previous.done_at > spray_order.starts_at
    and (previous.starts_at, previous.id) < (spray_order.starts_at, spray_order.id)
  """

fn outstanding(edit tx: Tx) -> List<Outstanding> {
  tx.all<Outstanding>("""
    select spray_order.id, departure_id, truck_id, liters, starts_at, ends_at,
      spray_order.round, spray_order.size, spray_order.departs_at, weather,
      flight.status, flight.round as round_now, flight.size as size_now,
      flight.departs_at as departs_at_now,
      exists (
        select 1 from {rounds.flagged_sprays()} spray where {is_since_dispatch}
      ) as is_flagged_since,
      exists (
        select 1 from {access.entries()} spray
          left join {access.orders()} other on other.done_by = spray.id
        where {is_void_and_relied_on}
      ) as relies_on_void_spray,
      (select max(previous.done_at) from {access.orders()} previous where {was_done_after_start}
      ) as previous_done_at
    from {access.orders()} join {departures.rows()} flight on flight.id = departure_id
    where outcome is null
    order by starts_at, spray_order.id
    """)
}

pub fn load_facts(edit tx: Tx, now: Moment) -> Facts {
  Facts {
    now,
    airport: airport.load(edit tx),
    outlook: saved_outlook.load(edit tx),
    trucks: trucks.all(edit tx),
    orders: outstanding(edit tx),
  }
}

// ## Giving and withdrawing

pub data NewOrder {
  departure_id: Id<Departures>,
  truck_id: Int,
  liters: Volume,
  starts_at: Moment,
  ends_at: Moment,
  made_for: FlightAtDispatch,
}

pub NewOrder is Row

// `relied_on` has the sprays that counted on the flight at the dispatch.
data SavedOrder is Row { order: NewOrder, dispatch: Dispatch, relied_on: List<Int> }

// Saves one dispatch's orders, which have to be ones that their trucks can carry out.
pub fn give(staff: Staff<Text>, edit tx: Tx, new: [NewOrder]) -> List<OrderView> {
  dispatch = row.required(tx.one<Dispatch>("""
    select (select coalesce(max(id), 0) from {access.orders()}) as last_order_id,
      (select coalesce(max(id), 0) from {access.entries()}) as last_entry_id
    """))
  counted = rounds.sprays_counted_on(edit tx, new.map(order => order.departure_id))
  saved = new.map(order => {
    SavedOrder { order, dispatch, relied_on: counted.get(order.departure_id.value) else [] }
  })

  _ = tx.insert_all(access.orders_for_staff(staff), saved)
  given = tx.all<Order>(
    "select * from {rows()} given where id > {dispatch.number} order by starts_at, id"
  )
  given.map(order => order.view(:open))
}

pub fn withdraw(staff: Staff<Text>, edit tx: Tx, ids: [Int]) {
  tx.execute(
    "update {access.orders_for_staff(staff)} set outcome = 'withdrawn' where id = any({ids})"
  )
}

fn withdraw_for_flight(staff: Staff<Text>, edit tx: Tx, id: Id<Departures>) {
  departure = departures.find(edit tx, id)
  tx.execute("""
    update {access.orders_for_staff(staff)} set outcome = 'withdrawn'
    where departure_id = {departure.id} and outcome is null
    """)
}

// ## Carrying out

// The trucks that have an open or held order for this flight.
pub fn trucks_ordered_to(edit tx: Tx, flight: Id<Departures>) -> List<Id<Trucks>> {
  tx.all<Id<Trucks>>(
    "select truck_id from {access.orders()} where departure_id = {flight} and outcome is null"
  )
}

pub fn mark_done(
  caller: SignedIn<Text>,
  edit tx: Tx,
  truck: Id<Trucks>,
  flight: Id<Departures>,
  spray: Int,
  recorded_at: Moment,
) {
  tx.must_change("""
    update {access.orders_for_crew(caller)}
    set outcome = 'done', done_by = {spray}, done_at = {recorded_at}
    where departure_id = {flight} and truck_id = {truck} and outcome is null
    """)
}

// Brings back any order that a spray had done, once that's void. It stays done if its flight isn't
// waiting, has been dispatched again, or has had another share from the same dispatch withdrawn.
pub fn undo(caller: SignedIn<Text>, edit tx: Tx, flight: Id<Departures>, spray: Int) {
  if departures.find(edit tx, flight).status is not :waiting { return }
  tx.execute("""
    update {access.orders_for_crew(caller)} set outcome = null, done_by = null, done_at = null
    where done_by = {spray} and not exists (
      select 1 from {access.orders()} other
      where other.departure_id = {flight}
        and ({is_later_dispatch} or ({is_same_dispatch} and other.outcome = 'withdrawn')))
    """)
}

// ## Listing

data Filter is http.Query { truck_id: Id<Trucks>?, status: Status? }

fn list_orders(
  _: SignedIn<Text>,
  edit tx: Tx,
  filter: Filter,
  paging: owned.Wanted<100>,
) -> Page<OrderView> {
  review = load_facts(edit tx, Clock.now()).review()
  open = Set.of(review.rosters.flat_map(roster => roster.map(slot => slot.order.id)))

  var wanted = rows()
  if filter.truck_id is some(truck) { wanted = wanted.where("truck_id = {truck}") }
  match filter.status {
    some(:open) => wanted = wanted.where("id = any({open.keys()})")
    some(:held) => wanted = wanted.where("id = any({review.held.keys()})")
    some(:done) => wanted = wanted.where("outcome = 'done'")
    some(:withdrawn) => wanted = wanted.where("outcome = 'withdrawn'")
    none => {}
  }

  page = tx.page<Order>(wanted, "starts_at, id", paging.page())
  items = page.items.map(order => match order.outcome {
    some(outcome) => order.view(outcome.status())
    none if open.has(order.id) => order.view(:open)
    none => order.view(:held, review.held[order.id])
  })

  Page { items, next: page.next }
}

// The sprays that have been handed to crews. The table only says whether an order is done or
// withdrawn, and holds.stet decides whether any other is open or held.
import json { Json }
import sql { Row }
import server/db { Page, Tx }
import server/http { SignedIn, Staff }
import server/owned
import server/row
import server/row_ids { Id }
import server/verbs { Verbs }
import ./access { Departures, Trucks }
import ./airport
import ./departures
import ./entries { EntryView }
import ./fluid/mixture { Volume }
import ./holds { Facts, Outstanding, Reason }
import ./planning/aircraft { AircraftSize }
import ./planning/outlook { Weather }
import ./trucks
import ./weather

pub fn add_routes(edit router: http.Router<Text>) {
  router.query("GET /orders", list_orders)
  router.change("DELETE /departures/:id/orders", withdraw_for_flight)
}

pub type Status = open | held | done | withdrawn
pub Status is Row

data Order is Row {
  id: Int,
  departure_id: Id<Departures>,
  flight: Text,
  truck_id: Id<Trucks>,
  liters: Volume,
  starts_at: Moment,
  outcome: Status?,
}

pub data OrderView {
  id: Int,
  departure_id: Id<Departures>,
  flight: Text,
  truck_id: Id<Trucks>,
  liters: Volume,
  starts_at: Moment,
  status: Status,
  reason: Reason?,
}

pub OrderView is Json

fn Order.view(self, status: Status, reason: Reason? = none) -> OrderView {
  OrderView {
    id: @id,
    departure_id: @departure_id,
    flight: @flight,
    truck_id: @truck_id,
    liters: @liters,
    starts_at: @starts_at,
    status,
    reason,
  }
}

fn rows() -> sql.Rows<Order> {
  """
    select spray_order.id, departure_id, flight, truck_id, liters, starts_at, outcome
    from {access.orders()} join {access.departures()} on departure.id = spray_order.departure_id
    """
}

pub fn outstanding(edit tx: Tx) -> List<Outstanding> {
  tx.all<Outstanding>("""
    select given.id, given.departure_id, given.truck_id, given.liters, given.starts_at,
      given.ends_at, given.round as ordered_round, given.size as ordered_size,
      given.departs_at as ordered_departs_at, given.weather as ordered_weather,
      flight.status, flight.round, flight.size, flight.departs_at,
      exists (
        select 1 from {access.entries()} spray
        where spray.departure_id = given.departure_id and spray.id > given.last_entry_id
          and spray.is_out_of_range and not spray.is_void) as is_flagged_since,
      exists (
        select 1 from {access.entries()} spray
        where spray.departure_id = given.departure_id and spray.is_void and (
          spray.id = any(given.relied_on) or given.last_order_id = (
            select share.last_order_id from {access.orders()} share where share.done_by = spray.id))
      ) as relies_on_void_spray,
      (select max(previous.done_at) from {access.orders()} previous
        where previous.truck_id = given.truck_id and previous.done_at > given.starts_at
          and (previous.starts_at, previous.id) < (given.starts_at, given.id)) as previous_done_at
    from {access.orders()} given join {departures.rows()} flight on flight.id = given.departure_id
    where given.outcome is null
    order by given.starts_at, given.id
    """)
}

// ## Giving and withdrawing

// A spray to order, with its flight as it is now.
pub data NewOrder {
  departure_id: Id<Departures>,
  truck_id: Int,
  liters: Volume,
  starts_at: Moment,
  ends_at: Moment,
  round: Int,
  size: AircraftSize,
  departs_at: Moment,
  weather: Weather,
}

pub NewOrder is Row

// The latest ids at a dispatch, which tell what has happened since.
data Marks is Row { last_entry_id: Int, last_order_id: Int }
data MarkedOrder is Row { order: NewOrder, marks: Marks }

// Saves one dispatch's orders, which have to be ones that their trucks can carry out.
pub fn give(staff: Staff<Text>, edit tx: Tx, new: [NewOrder]) -> List<OrderView> {
  marks = row.required(tx.one<Marks>("""
    select (select coalesce(max(id), 0) from {access.entries()}) as last_entry_id,
      (select coalesce(max(id), 0) from {access.orders()}) as last_order_id
    """))
  _ = tx.insert_all(access.orders_for_staff(staff), new.map(order => MarkedOrder { order, marks }))
  tx.execute("""
    update {access.orders_for_staff(staff)} set relied_on = array(
      select spray.id from {entries.effective_sprays()} spray
      where spray.departure_id = spray_order.departure_id and spray.round = spray_order.round)
    where id > {marks.last_order_id}
    """)
  given = tx.all<Order>(
    "select * from {rows()} given where id > {marks.last_order_id} order by starts_at, id"
  )
  given.map(order => order.view(:open))
}

pub fn withdraw(staff: Staff<Text>, edit tx: Tx, ids: [Int]) {
  tx.execute(
    "update {access.orders_for_staff(staff)} set outcome = 'withdrawn' where id = any({ids})"
  )
}

fn withdraw_for_flight(staff: Staff<Text>, edit tx: Tx, id: Id<Departures>) {
  departure = departures.find(edit tx, id)
  tx.execute("""
    update {access.orders_for_staff(staff)} set outcome = 'withdrawn'
    where departure_id = {departure.id} and outcome is null
    """)
}

// ## Carrying out

// The trucks that have an open or held order for this flight.
pub fn trucks_ordered_to(edit tx: Tx, flight: Id<Departures>) -> List<Id<Trucks>> {
  tx.all<Id<Trucks>>(
    "select truck_id from {access.orders()} where departure_id = {flight} and outcome is null"
  )
}

pub fn mark_done(
  caller: SignedIn<Text>,
  edit tx: Tx,
  truck: Id<Trucks>,
  flight: Id<Departures>,
  spray: EntryView,
) {
  tx.must_change("""
    update {access.orders_for_crew(caller)}
    set outcome = 'done', done_by = {spray.id}, done_at = {spray.recorded_at}
    where departure_id = {flight} and truck_id = {truck} and outcome is null
    """)
}

// Brings back any order that a spray had done, once that's void, unless its flight has moved on
// or another share has been withdrawn. The orders of one dispatch have the same `last_order_id`.
pub fn undo(caller: SignedIn<Text>, edit tx: Tx, flight: Id<Departures>, spray: Int) {
  if departures.find(edit tx, flight).status is not :waiting { return }
  tx.execute("""
    update {access.orders_for_crew(caller)} set outcome = null, done_by = null, done_at = null
    where done_by = {spray} and not exists (
      select 1 from {access.orders()} other
      where other.departure_id = {flight} and (
        other.last_order_id >= spray_order.id
        or (other.last_order_id = spray_order.last_order_id and other.outcome = 'withdrawn')))
    """)
}

// ## Listing

data Filter is http.Query { truck_id: Id<Trucks>?, status: Status? }

fn list_orders(
  _: SignedIn<Text>,
  edit tx: Tx,
  filter: Filter,
  paging: owned.Wanted<100>,
) -> Page<OrderView> {
  review = load_facts(edit tx).review()
  open = Set.of(review.rosters.flat_map(roster => roster.map(slot => slot.order.id)))

  var wanted = rows()
  if filter.truck_id is some(truck) { wanted = wanted.where("truck_id = {truck}") }
  match filter.status {
    some(:open) => wanted = wanted.where("id = any({open.keys()})")
    some(:held) => wanted = wanted.where("id = any({review.held.keys()})")
    some(outcome) => wanted = wanted.where("outcome = {outcome}")
    none => {}
  }

  page = tx.page<Order>(wanted, "starts_at, id", paging.page())
  items = page.items.map(order => match order.outcome {
    some(outcome) => order.view(outcome)
    none if open.has(order.id) => order.view(:open)
    none => order.view(:held, review.held[order.id])
  })

  Page { items, next: page.next }
}

pub fn load_facts(edit tx: Tx) -> Facts {
  Facts {
    now: Clock.now(),
    airport: airport.load(edit tx),
    outlook: weather.load_outlook(edit tx),
    trucks: trucks.all(edit tx),
    orders: outstanding(edit tx),
  }
}

// The log of what crews do to each tank. Its fluid only changes here, together with its log.
import error
import json { Json }
import sql { Row }
import server/db { Page, Tx }
import server/http { Created, SignedIn }
import server/owned
import server/row
import server/row_ids { Id }
import server/verbs { Verbs }
import ./access { Departures, Trucks }
import ./fluid/mixture { Liters, Percent, Volume }
import ./fluid/tank { Event, Refusal, Tank }
import ./orders
import ./planning/aircraft { AircraftSize }
import ./planning/outlook { Weather }
import ./rounds
import ./trucks { Contents, Truck }

pub fn add_routes(edit router: http.Router<Text>) {
  router.change("POST /trucks/:id/loads", record_load)
  router.change("POST /trucks/:id/drains", record_drain)
  router.change("POST /trucks/:id/readings", record_reading)
  router.query("GET /trucks/:id/entries", list_entries)
  router.change("POST /entries/:id/void", void_entry)
}

// ## Entries

pub type Kind = load | spray | drain | reading
Kind is Row

// `liters` is the fluid that was moved, and `concentrate` is how much of it was concentrate. For a
// reading, they're the level, if it was given, and the correction.
data Entry is Row {
  id: Int,
  truck_id: Id<Trucks>,
  kind: Kind,
  liters: Volume?,
  concentrate: Liters,
  recorded_at: Moment,
  recorded_by: Int,
  is_void: Bool,
  tank_after: Tank,

  // Only a spray has these.
  departure_id: Id<Departures>?,
  weather: Weather?,
  is_partial: Bool?,
  is_out_of_range: Bool?,
}

pub data EntryView {
  id: Int,
  kind: Kind,
  liters: Volume?,
  concentrate_liters: Liters?,
  correction_liters: Liters?,
  recorded_at: Moment,
  recorded_by: Int,
  is_void: Bool,
  tank_after: Contents,
  departure_id: Id<Departures>?,
  weather: Weather?,
  is_partial: Bool?,
  is_out_of_range: Bool?,
}

pub EntryView is Json

fn Entry.view(self) -> EntryView {
  EntryView {
    id: @id,
    kind: @kind,
    liters: @liters,
    concentrate_liters: if @kind is :reading { none } else { @concentrate },
    correction_liters: if @kind is :reading { @concentrate } else { none },
    recorded_at: @recorded_at,
    recorded_by: @recorded_by,
    is_void: @is_void,
    tank_after: Contents(@tank_after),
    departure_id: @departure_id,
    weather: @weather,
    is_partial: @is_partial,
    is_out_of_range: @is_out_of_range,
  }
}

// ## Recording

// What a crew reports.
pub type NewEntry = load(NewLoad) | spray(SprayDetails) | drain(NewDrain) | reading(NewReading)

data NewLoad is Json {
  concentrate_liters: Volume = 0,
  water_liters: Volume = 0,
  is_partial: Bool = false,  // More is to come, so the truck keeps its bay.
}

// sprays.stet works this out from the crew's request.
pub data SprayDetails {
  liters: Volume,
  departure_id: Id<Departures>,
  round: Int,
  size: AircraftSize,
  weather: Weather?,
  is_partial: Bool,
  is_out_of_range: Bool?,
}

data NewDrain is Json { liters: Volume }
data NewReading is Json { percent: Percent, liters: Volume? }

fn NewEntry.event(self) -> Event {
  match self {
    :load(load) => :load(load.concentrate_liters, load.water_liters)
    :spray(spray) => :spray(spray.liters)
    :drain(drain) => :drain(drain.liters)
    :reading(reading) => :reading(reading.percent, reading.liters)
  }
}

fn NewEntry.ends_visit(self) -> Bool { self is :load(load) and not load.is_partial }

fn NewEntry.spray_details(self) -> SprayDetails? {
  if self is :spray(details) { details } else { none }
}

pub fn record(caller: SignedIn<Text>, edit tx: Tx, truck: Truck, new: NewEntry) -> EntryView {
  (event, before) = (new.event(), truck.tank)
  after = before.after(event) catch refusal { fail explain(refusal) }
  changed = Truck { ..truck, tank: after }
  tx.save(
    access.trucks_for_crew(caller),
    truck,
    if new.ends_visit() { changed.checked_out() } else { changed },
  )

  (change, spray) = (summarize(event, before, after), new.spray_details())
  entry = row.required(tx.execute_one<Entry>("""
    insert into {access.entries_for_crew(caller)} (
      truck_id, kind, liters, concentrate, recorded_by,
      capacity, volume, mixture_parts, mixture_whole, loaded, sprayed, drained, corrections,
      departure_id, round, size, weather, is_partial, is_out_of_range)
    values (
      {truck.id}, {change.kind}, {change.liters}, {change.concentrate}, {access.account_id(caller)},
      {after.capacity}, {after.volume}, {after.mixture.parts}, {after.mixture.whole},
      {after.loaded}, {after.sprayed}, {after.drained}, {after.corrections},
      {spray?.departure_id}, {spray?.round}, {spray?.size}, {spray?.weather},
      {spray?.is_partial}, {spray?.is_out_of_range})
    returning *
    """))
  entry.view()
}

data Change { kind: Kind, liters: Volume?, concentrate: Liters }

fn summarize(event: Event, before: Tank, after: Tank) -> Change {
  // A load adds to the tank, and whatever any other event takes from it is that event's amount.
  taken = before.concentrate() - after.concentrate()
  match event {
    :load(concentrate, water) => Change { kind: :load, liters: concentrate + water, concentrate }
    :spray(liters) => Change { kind: :spray, liters, concentrate: taken }
    :drain(liters) => Change { kind: :drain, liters, concentrate: taken }
    :reading(_, level) => Change { kind: :reading, liters: level, concentrate: taken }
  }
}

fn explain(refusal: Refusal) -> error.Error {
  message: error.Sentence = match refusal {
    :over_capacity => "That's more than the tank holds. If its level is wrong, record a reading."
    :not_enough_fluid => "That's more than is in the tank. If its level is wrong, record a reading."
    :no_fluid => "There's no fluid to record."
  }

  error.conflict(message, code: "{refusal}")
}

fn record_load(
  caller: SignedIn<Text>,
  edit tx: Tx,
  id: Id<Trucks>,
  new: NewLoad,
) -> Created<EntryView> {
  truck = trucks.find(edit tx, id)
  Created(record(caller, edit tx, truck, :load(new)))
}

fn record_drain(
  caller: SignedIn<Text>,
  edit tx: Tx,
  id: Id<Trucks>,
  new: NewDrain,
) -> Created<EntryView> {
  truck = trucks.find(edit tx, id)
  Created(record(caller, edit tx, truck, :drain(new)))
}

fn record_reading(
  caller: SignedIn<Text>,
  edit tx: Tx,
  id: Id<Trucks>,
  new: NewReading,
) -> Created<EntryView> {
  truck = trucks.find(edit tx, id)
  entry = record(caller, edit tx, truck, :reading(new))

  // An empty tank has no strength to go by.
  if new.liters != 0 {
    rounds.recheck_after_reading(caller, edit tx, truck.id, entry.id, new.percent)
  }

  Created(entry)
}

// ## Undoing a mistake

// Each entry builds on the one before it, so only a truck's latest can be voided. It stays in the
// log, and stops counting.
fn void_entry(caller: SignedIn<Text>, edit tx: Tx, id: Int) -> EntryView {
  entry = error.found(tx.find<Entry>(access.entries(), id))
  if entry.is_void { return entry.view() }

  latest = tx.all<Entry>("""
    select * from {access.entries()} where truck_id = {entry.truck_id} and not is_void
    order by id desc limit 2
    """)
  if latest[0].id != id {
    fail error.conflict("Void this truck's later entries first.", code: "not_latest")
  }

  truck = trucks.find(edit tx, entry.truck_id)
  earlier = latest.get(1)?.tank_after else Tank(truck.tank.capacity)

  // The capacity may have changed since then, and a void doesn't undo that.
  restored = earlier.with_capacity(truck.tank.capacity) catch _ {
    fail error.conflict(
      "That would put back more than the tank now holds. If its level is wrong, record a reading.",
      code: "over_capacity",
    )
  }

  tx.save(access.trucks_for_crew(caller), truck, Truck { ..truck, tank: restored })
  tx.must_change("update {access.entries_for_crew(caller)} set is_void = true where id = {id}")

  if entry.departure_id is some(flight) {
    // The sprays that a flagged one had spoiled count again, and the weather may have changed.
    if entry.is_out_of_range == true { rounds.recheck_flight(caller, edit tx, flight) }
    orders.undo(caller, edit tx, flight, id)
  }

  Entry { ..entry, is_void: true }.view()
}

// ## Listing

data Filter is http.Query { kind: Kind? }

fn list_entries(
  _: SignedIn<Text>,
  edit tx: Tx,
  id: Id<Trucks>,
  filter: Filter,
  paging: owned.Wanted<100>,
) -> Page<EntryView> {
  truck = trucks.find(edit tx, id)
  var rows = access.entries().where("truck_id = {truck.id}")
  if filter.kind is some(kind) { rows = rows.where("kind = {kind}") }
  page = tx.page<Entry>(rows, "id desc", paging.page())
  Page { items: page.items.map(entry => entry.view()), next: page.next }
}

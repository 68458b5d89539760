# Deicing Trucks Before Dawn

An HTTP service on Postgres that derives the strength of the fluid in each deicing truck, and schedules top-ups so that the morning's departures can all be sprayed. Crews record loads, sprays, drains and readings. Dispatchers supply the airline's temperature table, the forecast and the departures, and hand the next sprays to crews as orders. It serves one airline at one airport.

## Running it
Build it with `stet build`, and point `DATABASE_URL` at Postgres 14 or later. It creates its own tables, and listens on `HOST` and `PORT`, or 127.0.0.1:8080.

```sh
export ADMIN_TOKEN=$(openssl rand -hex 16)
tmp/main &
until curl -sf 127.0.0.1:8080/healthz; do sleep 1; done

api() { curl -s -w '\n' -X "$1" "127.0.0.1:8080$2" -H "Authorization: Bearer $ADMIN_TOKEN" ${3:+--json "$3"}; }
in_hours() { date -u -d "+$1 hours" +%FT%TZ; }

api PUT /temperature-table '{"bands": [{"from_celsius": -20, "below_celsius": 0, "min_percent": 50, "max_percent": 60}]}'
api PUT /forecast '{"periods": [{"starts_at": "'$(in_hours 0)'", "ends_at": "'$(in_hours 8)'", "celsius": -8, "weather": "light_snow"}]}'
api POST /trucks '{"name": "Ice 1", "capacity_liters": 4000}'
api POST /trucks/1/loads '{"concentrate_liters": 400, "water_liters": 600}'
api POST /departures '{"flight": "XY101", "size": "narrow_body", "departs_at": "'$(in_hours 2)'"}'
api GET /plan
```
At 40%, the truck is too weak. So the plan has it load 1,800 liters of concentrate and 1,200 of water, and then spray XY101 at 55%.

## Routes
Anyone with a token may read. Liters have up to three decimal places, and percentages and degrees have one. Times are RFC 3339. Send an `Idempotency-Key` header to make a write safe to retry. Entries, departures and orders come in pages, by `limit` and `after`.

| To ask | Send |
|-|-|
| How many more planes of each size the fluid on board would spray | `GET /capacity?at=` |
| Which truck sprays which departure, and when each visits the station | `GET /plan?until=` |
| What crews have been told to spray, by start time | `GET /orders?truck_id=&status=` |
| What would fill one truck with the right mixture | `GET /trucks/:id/top-up?at=` |
| Where the concentrate went | `GET /books` |
| What a flight is expected to use | `GET /consumption` |
| What's been recorded | `GET /trucks`, `/trucks/:id`, `/trucks/:id/entries?kind=`, `/departures?status=&since=`, `/departures/:id`, `/temperature-table`, `/forecast`, `/airport` |

| Crews and dispatchers send | With |
|-|-|
| `POST /trucks/:id/loads` | `concentrate_liters`, `water_liters` or both. Add `is_partial` if there's more to come |
| `POST /trucks/:id/sprays` | `departure_id` and `liters`. Add `is_partial` if the aircraft isn't finished, and `weather` if it isn't as forecast |
| `POST /trucks/:id/drains` | `liters` |
| `POST /trucks/:id/readings` | `percent`, and `liters` if the level was read too |
| `POST /entries/:id/void` | Nothing. It undoes a truck's latest entry, if the fluid from before that still fits in the tank |
| `PUT /trucks/:id/visit` | `target_percent`, as a visit to the station begins. The next load that isn't partial ends it, or a `DELETE` |

| Only dispatchers send | With |
|-|-|
| `POST /accounts`, then `POST /accounts/:id/token` | `name`, and a `role` of `crew` or `dispatcher`. A new token ends the last |
| `POST /trucks` | `name` and a whole `capacity_liters` |
| `PATCH /trucks/:id` | `name`, `is_in_service` or `capacity_liters`, which can't be less than what's on board |
| `POST /departures` | `flight`, `departs_at`, and a `size` of `regional`, `narrow_body` or `wide_body` |
| `PATCH /departures/:id` | `departs_at`, `size` or `is_canceled` |
| `POST /departures/:id/respray` | Nothing. The flight is waiting again |
| `POST /dispatch` | `minutes`, from 1 to 60. It withdraws the held orders, and orders each flight whose sprays all start by then with no top-up |
| `DELETE /departures/:id/orders` | Nothing. It withdraws the flight's open and held orders |
| `PUT /temperature-table` | `bands`, as above |
| `PUT /forecast` | `periods`, as above. The `weather` is `frost`, `light_snow`, `moderate_snow`, `heavy_snow` or `freezing_rain` |
| `PATCH /airport` | `refill_bays` (at first 1), `refill_minutes` (20, with the drive), `spray_minutes` (10) or `window_minutes` (30), which is how long before a departure spraying may start |

In a plan, a spray with `needs_top_up` has to wait for its truck's visit, and one with `is_late` ends after the departure time. A departure with no sprays has a `problem`: `needs_new_time` if it's more than three hours overdue, `no_forecast`, `no_range`, `ranges_conflict`, `no_truck_free` or `no_fluid_in_time`. A flight that's still to come is waiting again if a new time, forecast or table rules out what it was sprayed with.

A reading calls such a flight back too, if its truck has sprayed it since the last load or reading, and the strength that was read is out of range for it. That check is made once, when the reading is recorded. A later change of time, forecast or table goes by the strength that the spray was booked with, and so does a spray that only counts again later.

An order keeps its truck and its liters, and shows in the plan as a spray with an `order_id`. It's `open` until its truck's spray makes it `done`, or it's `withdrawn`. While it can't be carried out it's `held`, and its flight is planned afresh. The `reason` is `flight_changed`, `truck_away`, `out_of_range`, `not_enough_fluid` or `other_share`. `flight_changed` includes worse weather than at the dispatch, and the void of a spray that the order relied on.

While another truck has an open order for a flight, a spray on it is booked as partial. If that order is held, a stand-in can finish the flight, but one that has a held share of its own has to spray at least the liters of all the held shares. NOTES.md has the finer rules.

## How exact a strength is
A tank's strength is kept as an exact fraction from one load to the next, with two limits:
- A load that fills the tank, and leaves it less than a milliliter of concentrate over a tenth of a percent, counts as exactly that percentage. Otherwise no top-up could meet a range that's one exact strength.
- A fraction whose denominator would be over 10^14 is rounded, by less than a microliter of concentrate. In whole liters and a tank of 4,000, that takes at least four loads since it was last read or empty.

Later loads start from the rounded strength. So after either, a mixture that's within that much of the end of a range can be judged on the wrong side. So can one from an earlier version, which rounded at every load. A reading puts it right.

## How sure it is
**Proved,** for every calculation that finishes.

Of the tanks:
- A tank never holds more than its capacity. It only refuses an entry that has no fluid, or that would overfill or overdraw it.
- A tank that's given a new capacity keeps its fluid, its mixture and its books. It only refuses one that's less than what's on board.
- Concentrate loaded equals what was sprayed, drained and remains, plus corrections, for each truck and for the fleet. Each entry is booked as its own kind, and a reading sets the strength to what was read.
- One load, from the strength that's stored, gives the exact new strength, apart from the two limits above. Even then, it never takes that out of a range, and only brings it into one by the first limit.
- A top-up fills the tank exactly, with a mixture that's in range.
- The top-up for one truck gets as near to the middle of the range as loading can. It drains only if no load would reach the range, and then just enough to reach the middle. A top-up in a plan may drain more than that, to suit later flights too, or to keep its mixture when a spray is fitted in before it.
- What's left for a checked-in crew to do fills the tank to their target, and has no drain if loading alone would do.

Of judging a spray:
- Where there's a forecast temperature, a mixture passes just if the table has a band for it that allows the mixture.

Of deciding which orders are open:
- An open order's flight is waiting, and at most three hours overdue. Its truck is in service and not checked in.
- The forecast's weather when the flight is due, or now if that's past, is no worse than what's recorded with the order. An order from an earlier version has none recorded.
- The mixture on board suits the flight when it's due, or now if that's past, and every later moment until the order is expected to end.
- A truck has the fluid for all of its open orders together. They never overlap, and none is expected before the start that it was given.

Of the flights in `GET /plan`:
- Every waiting flight that's due by `until` is listed. It has either a problem and no sprays, or sprays that add up to the `liters` shown for it.
- A flight gets `needs_new_time` just when it's more than three hours overdue.
- A flight gets `no_truck_free` only if no truck has time for it after its last order, spray or visit. A truck may still be idle before that, as when it waits for a bay.
- Trying a left-out flight again as a late one changes no other flight's sprays, and no visit that's already planned. If that fails, its problem stays as it was.

Of the sprays and visits in it:
- A spray with an `order_id` has that order's flight, truck and liters. Its truck is in service and not checked in, with a mixture that suits it as above.
- Any other spray is by a truck that's in service, with a mixture that the table allows for the forecast temperature when the flight is due. For a late flight, it also suits every later moment until the spray ends. The mixture is the one on board, or what the planned top-ups make of it.
- Such a spray starts at most `window_minutes` before its departure, and ends by the departure time. Only a flight that's overdue or due soon may be sprayed later, and that spray ends soon too. "Soon" is within `window_minutes` from now, or the time for a visit and a spray if that's longer.
- No other spray overlaps an open order or uses its fluid, and a truck's visits come after its orders.
- A truck's sprays and visits take their full time and never overlap, and it never sprays more than it will have.
- The plan never has more visits at once than there are bays. A bay with a broken truck in it doesn't count.

**Where the proofs stop.** They start from the rows that were read, and end before the reply is turned into JSON. They rely on the database to keep ids unique, and to have one temperature for a moment and one range for a temperature. They show that a plan can be carried out, and not that it covers as many flights as it could.

Nor do they show that a flight's `liters` are enough for it. For a flight with open orders, that's just their sum, so it can count as covered with too little, as when another share used fewer liters than were ordered.

**Checked on every write,** by the database: the fluid fits, the books add up, their totals match the log, no two bands or periods overlap, and a truck has at most one open or held order for a flight.

**Only tested:**
- Reading and saving rows, and the JSON. That includes finding the waiting departures, and the range for one truck's top-up.
- Voiding an entry, saving a spray's flag, partial loads, what's learned, and the count of planes.
- That a change of capacity leaves the log, the orders and a visit alone, and that a void keeps the new capacity.
- That a flight starts again when its spray no longer suits the weather, even in a race or after an upgrade.
- That a reading calls back the flights that it should, and no others.
- That a flight is covered when the trucks have the fluid and the time, if need be by its second chance, that none is made late for nothing, and that a truck sprays some of each planned top-up.
- How many liters a flight needs, that its range is no narrower than it has to be, and that its other problems are the right ones.
- Which sprays a dispatch orders, their exact times, and that the plan shows every open order of a listed flight.
- That an order is held after a respray, a flagged spray, a new size or a time that doesn't suit it, or when another share is held. Also that it's held only when it has to be, and for the right reason.
- That an order is held once a spray that it relied on is void, and that a dispatch records the right weather.
- That a flight gets a truck's idle time before an order, if that has the time and the fluid.
- That a spray does its order and a void undoes that, unless another share was withdrawn, that no spray finishes a flight while another truck has an open order for it, and that a stand-in can if that's held.
- That nothing new is planned in the past, and the visits of trucks that are checked in.
- Who may call what, and races, retries and crashes. That includes dispatches that arrive together.

Three models share no logic with the service. src/plan_model.tests carries out the plans for drawn mornings, and checks their reasons. src/order_model.tests says which orders are open, and when. src/history_model.tests replays drawn histories of sprays, readings, voids, resprays, dispatches and changes, for comparison with the server's answers. src/enough_fluid.tests knows none of the rules for orders, and expects a flight to be planned enough through drawn voids, breakdowns and changes of weather. test/storm.py runs the built server with 100 trucks and 2,000 departures, changes the table and dispatches while crews spray, records many shares at once, and shrinks tanks while they load.

The planner is greedy, so when fluid or trucks are short it can leave out a departure that a cleverer plan would cover. REVIEWS.md has examples.

## The code
src/fluid/ has tanks and top-ups, and src/planning/ has the planner. Neither touches the database, and nor does holds.stet, which decides which orders are open. The rest of src/ is routes, with the tables in database.stet and the roles in access.stet. The claims about a whole plan are in plan.stet, and their lemmas in src/proofs/.

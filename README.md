# Deicing Trucks Before Dawn

During a snowstorm, an airline's operations center needs to know how many more planes its deicing trucks can spray. This HTTP service works out the strength of the fluid in each truck, and plans sprays and top-ups so that the morning's departures can all be sprayed. It serves one airline at one airport, and keeps its data in Postgres.

Crews record their loads, sprays, drains and readings of strength, and each of those is an *entry* in a truck's log. Dispatchers supply the airline's temperature table, the forecast and the departures. They read the *plan*, and *dispatch* its next sprays to the crews as *orders*.

## Trying it
You need Stet, Postgres 14 or later, OpenSSL, GNU date and curl 7.82 or later. Run these steps in one shell, from the project's folder.

**1. Start the server.** `kit/bin/with-database` starts the installed Postgres, with an empty database for each new `DATA` folder, and stops it when the server ends. To use a database of your own, set `DATABASE_URL` to its URL. The server creates its own tables, and listens on `HOST` and `PORT`, or else 127.0.0.1:8080. `ADMIN_TOKEN` signs in the first dispatcher. The server's log will appear among the replies.
```sh
stet build
export ADMIN_TOKEN=$(openssl rand -hex 16)
DATA=$(mktemp -d) kit/bin/with-database tmp/main &
server=$!
until curl -sf 127.0.0.1:8080/healthz; do sleep 1; done

api() { curl -s -w '\n' -X "$1" "127.0.0.1:8080$2" -H "Authorization: Bearer $ADMIN_TOKEN" ${3:+--json "$3"}; }
in_hours() { date -u -d "+$1 hours" +%FT%TZ; }
```

**2. Describe the morning, and ask for the plan.**
```sh
api PUT /temperature-table '{"bands": [{"from_celsius": -20, "below_celsius": 0, "min_percent": 50, "max_percent": 60}]}'
api PUT /forecast '{"periods": [{"starts_at": "'$(in_hours 0)'", "ends_at": "'$(in_hours 8)'", "celsius": -8, "weather": "light_snow"}]}'
api POST /trucks '{"name": "Ice 1", "capacity_liters": 4000}'
api POST /trucks/1/loads '{"concentrate_liters": 400, "water_liters": 600}'
api POST /departures '{"flight": "XY101", "size": "narrow_body", "departs_at": "'$(in_hours 1)'"}'
api GET /plan
```
At 40%, the truck is too weak. So the plan has it visit the refill station now, to load 1,800 liters of concentrate and 1,200 of water. In half an hour it sprays XY101 with 450 liters at 55%, and that spray is marked `needs_top_up`.

**3. Top the truck up.** Its crew checks in at the station, and then records the load.
```sh
api PUT /trucks/1/visit '{"target_percent": 55}'
api POST /trucks/1/loads '{"concentrate_liters": 1800, "water_liters": 1200}'
```
The reply's `tank_after` has 4,000 liters at 55%.

**4. Dispatch the next hour's sprays.**
```sh
api POST /dispatch '{"minutes": 60}'
```
The reply has one `open` order, for truck 1 to spray 450 liters on XY101.

**5. Record the spray, and read the books.**
```sh
api POST /trucks/1/sprays '{"departure_id": 1, "liters": 450}'
api GET /orders
api GET /departures/1
api GET /books
kill $server
```
The order is `done`, and the flight is `sprayed`. Of the 2,200 liters of concentrate that were loaded, the books show 247.5 as sprayed and 1,952.5 as remaining, with nothing drained and no corrections.

## Routes
Anyone with a token may read. Liters have up to three decimal places, and percentages and degrees have one. Times are RFC 3339. Send an `Idempotency-Key` header to make a write safe to retry. Entries, departures and orders come in pages, by `limit` and `after`.

| To ask | Send |
|-|-|
| How many more planes of each size the fluid on board would spray | `GET /capacity?at=` |
| Which truck sprays which departure, and when each visits the station | `GET /plan?until=` |
| What crews have been told to spray, by start time | `GET /orders?truck_id=&status=` |
| What would fill one truck with the right mixture | `GET /trucks/:id/top-up?at=` |
| Where the concentrate went | `GET /books` |
| What a flight is expected to use | `GET /consumption` |
| What's been recorded | `GET /trucks`, `/trucks/:id`, `/trucks/:id/entries?kind=`, `/departures?status=&since=`, `/departures/:id`, `/temperature-table`, `/forecast`, `/airport` |

| Crews and dispatchers send | With |
|-|-|
| `POST /trucks/:id/loads` | `concentrate_liters`, `water_liters` or both. Add `is_partial` if there's more to come |
| `POST /trucks/:id/sprays` | `departure_id` and `liters`. Add `is_partial` if the aircraft isn't finished, and `weather` if it isn't as forecast |
| `POST /trucks/:id/drains` | `liters` |
| `POST /trucks/:id/readings` | `percent`, and `liters` if the level was read too |
| `POST /entries/:id/void` | Nothing. It undoes a truck's latest entry |
| `PUT /trucks/:id/visit` | `target_percent`, as a visit to the station begins. The next load that isn't partial ends it, or a `DELETE` |

| Only dispatchers send | With |
|-|-|
| `POST /accounts`, then `POST /accounts/:id/token` | `name`, and a `role` of `crew` or `dispatcher`. A new token ends the last |
| `POST /trucks` | `name` and a whole `capacity_liters` |
| `PATCH /trucks/:id` | `name`, `is_in_service` or `capacity_liters` |
| `POST /departures` | `flight`, `departs_at`, and a `size` of `regional`, `narrow_body` or `wide_body` |
| `PATCH /departures/:id` | `departs_at`, `size` or `is_canceled` |
| `POST /departures/:id/respray` | Nothing. The flight *starts again*, so its earlier sprays stop counting |
| `POST /dispatch` | `minutes`, from 1 to 60. It withdraws the held orders, and then orders each flight that has no open ones, if its sprays all start by then with no top-up |
| `DELETE /departures/:id/orders` | Nothing. It withdraws the flight's open and held orders |
| `PUT /temperature-table` | `bands`, as above |
| `PUT /forecast` | `periods`, as above. The `weather` is `frost`, `light_snow`, `moderate_snow`, `heavy_snow` or `freezing_rain` |
| `PATCH /airport` | `refill_bays` (at first 1), `refill_minutes` (20, with the drive), `spray_minutes` (10) or `window_minutes` (30), which is how long before a departure spraying may start |

## Plans and orders
In a plan, a spray with `needs_top_up` has to wait for its truck's visit, and one with `is_late` ends after the departure time. A departure with no sprays has a `problem`.

| The problem | What it means |
|-|-|
| `needs_new_time` | The flight is more than three hours overdue. This comes ahead of any other problem. The flight is still `waiting` until it's sprayed or canceled, and crews can still record sprays on it. |
| `no_forecast` | The forecast doesn't cover the time when the flight leaves. |
| `no_range` | The table doesn't cover the forecast temperature. |
| `ranges_conflict` | The flight is late, and no one mixture suits all of the time in which it might leave. It needs a new departure time. |
| `no_truck_free` | No truck has time for the flight, after its more urgent ones or before an order. |
| `no_fluid_in_time` | A truck has the time, but the fluid falls short. |

An order keeps its truck and its liters, and shows in the plan as a spray with an `order_id`. Several trucks may each have a *share* of one flight. An order is `open` until its truck's spray makes it `done`, or it's `withdrawn`. While it can't be carried out it's `held`, with a `reason`. It then takes no time or fluid, its flight is planned afresh, and it's open again if the cause goes.

NOTES.md has the reasons, and the other finer rules.

## What a dispatcher has to watch for
- **A spray never wears off.** A flight stays `sprayed` if it's delayed for hours, if the weather gets worse at the same temperature, or if its size changes. An overdue flight also keeps a partial spray that colder weather has since ruled out. Order a respray.
- **A shared flight can be `sprayed` with too little.** That happens if one share uses less than was ordered, if one is voided after the flight is finished, or if the last share of an undispatched flight is recorded first. Check its `sprayed_liters`.
- **A shared flight can stay `waiting` after all of its shares.** If the last crew to record marks its share `is_partial`, as the plan may, the flight is planned more fluid.
- **Mending a typo can cancel a respray.** If a crew voids a spray and records it again after a respray was ordered, that counts as the respray. Order another.
- **A spray that's recorded after the departure time is judged by the weather then.** So a good one can be flagged as out of range, and a flight that has left can be waiting again.
- **Mistakes skew the estimates.** A mistyped spray stays in the mean for 20 flights unless it's voided, even if a reading mends the level. Weather that's reported only on a partial spray is ignored.
- **The planner is greedy, and can miss a plan that a person would see.** A flight that needs two trucks to be topped up may get neither. A truck may idle for hours and then fill up in the rush, or be kept from an earlier flight by an order or a flight that's far ahead. Filling a truck early or withdrawing the order can help.

## What's proved, and what's only tested
### The three rules
These are the rules of SPEC.md. Each is proved, for every calculation that finishes.
1. **A truck is never assigned when its mixture is out of range.** Every spray in a plan, and every open order, has a truck that's in service, with a mixture that the table allows for the forecast temperature when the flight is due, or now if that's past. If the spray ends later, the mixture suits every moment until then too. It's the mixture on board, or what the planned top-ups make of that.
2. **A top-up always fits in the tank.** It fills the tank exactly, with a mixture that's in range, or at the target of a crew that has checked in.
3. **Liters of concentrate loaded equal those sprayed, drained and remaining, plus corrections.** That holds for each truck and for the fleet. Each entry is booked as its own kind, so only a reading makes a correction.

### What else is proved
- **Tanks.** A tank never holds more than its capacity, and only refuses an entry that has no fluid, or that would overfill or overdraw it. A new capacity keeps its fluid, its mixture and its books, and is only refused if the fluid wouldn't fit.
- **Strengths.** A reading sets the strength to what was read. One load, from the strength that's stored, gives the exact new strength, apart from the two limits below. Even then it never takes that out of a range, and only brings it into one by the first limit. Where there's a forecast, a spray's mixture passes just if the table has a band that allows it.
- **Top-ups.** The top-up for one truck gets as near to the middle of the range as loading can. It drains only if no load would reach the range, and then just enough to reach the middle. One in a plan may drain more, to suit later flights or to keep its mixture. A checked-in crew isn't told to drain if loading alone would do.
- **Open orders.** An open order's flight is waiting and at most three hours overdue, in weather that's no worse than any that's recorded with the order. Its truck isn't checked in, and has the fluid for all of its open orders together. They never overlap, and none is expected before the start that it was given.
- **No flight is forgotten.** A plan lists every waiting flight that's due by `until`, with either a problem and no sprays, or sprays that add up to its `liters`. It gives `needs_new_time` to just those that are over three hours overdue, and `no_truck_free` only if no truck has time after its last order, spray or visit. Trying a left-out flight again as a late one changes no other flight's sprays and no planned visit, and if that fails its problem stays.
- **A plan can be carried out.** A truck's sprays and visits take their full time and never overlap, and it never sprays more than it will have. There are never more visits at once than bays, not counting a bay with a broken truck in it. A spray with an `order_id` has that order's flight, truck and liters. No other spray overlaps an open order or uses its fluid, and a truck's visits come after its orders.
- **Sprays are timely.** One that isn't an order starts at most `window_minutes` before its departure, and ends by then. Only a flight that's overdue or due soon may be sprayed later, and that spray ends soon too. "Soon" is within `window_minutes` from now, or the time for a visit and a spray if that's longer.

### Where the proofs stop
They start from the rows that were read, and end before the reply is turned into JSON. They rely on the database to keep ids unique, and to have one temperature for a moment and one range for a temperature. They show that a plan can be carried out, and not that it covers as many flights as it could.

Nor do they show that a flight's `liters` are enough for it. For a flight with open orders, that's just their sum, so it can count as covered with too little.

The database checks some rules on every write: the fluid fits, the books add up, their totals match the log, no two bands or periods overlap, and a truck has at most one open or held order for a flight.

### How exact a strength is
A tank's strength is kept as an exact fraction from one load to the next, with two limits:
- A load that fills the tank, and leaves it less than a milliliter of concentrate over a tenth of a percent, counts as exactly that percentage. Otherwise no top-up could meet a range that's one exact strength.
- A fraction whose denominator would be over 10^14 is rounded, by less than a microliter of concentrate. In whole liters and a tank of 4,000, that takes at least four loads since it was last read or empty.

Later loads start from the rounded strength. So after either, a mixture that's within that much of the end of a range can be judged on the wrong side. So can one from an earlier version, which rounded at every load. A reading puts it right.

### What's only tested
- **Requests and rows.** Tests cover who may call what, races, retries, crashes, upgrades, the JSON, and reading and saving rows. That includes finding the waiting departures, and the range for one truck's top-up.
- **Entries.** They cover voids, partial loads, saving a spray's flag, what's learned and the count of planes. They also check that a new capacity leaves the log, the orders and a visit alone, and outlasts a void.
- **Starting again.** They check that a flight starts again when its spray no longer suits the weather, and that a reading calls back the flights that it should, and no others.
- **How good a plan is.** They check a flight's liters, its range and its other problems. They expect it to be covered when the trucks have the fluid and the time, if need be before an order or by its second chance, and never to be late for nothing. They also cover the visits of checked-in trucks, that a truck sprays some of each top-up, and that nothing new is planned in the past.
- **Dispatching.** They check which sprays are ordered, their exact times, the weather that's recorded, and that the plan shows every open order of a listed flight.
- **Holding an order.** They check that it's held after a respray, a flagged spray, the void of a spray that it relied on, a new size or an unsuitable time, or when another share is held. They also check that it's held only when it has to be, and for the right reason.
- **Finishing a flight.** They check that a spray does its order, when a void undoes that, and when a spray has to be booked as partial.

Three models share no logic with the service. src/plan_model.tests carries out the plans for drawn mornings, src/order_model.tests says which orders are open, and src/history_model.tests replays drawn histories for comparison with the server's answers. src/enough_fluid.tests knows none of the rules for orders, and expects a flight to be planned enough whatever happens. test/storm.py runs the built server with 100 trucks, 2,000 departures and 32 crews at once.

## The code
Run `stet prove --thorough` for the proofs, and `stet test --thorough --scripts` for the tests.

| Where | What's there |
|-|-|
| src/fluid/ | It has mixtures, tanks and top-ups, and doesn't touch the database. |
| src/planning/ | It has the planner, which doesn't either. That gives each truck an itinerary, which is a series of tankfuls with sprays for jobs. |
| src/holds.stet | It decides which orders are open, from the `Facts` that orders.stet reads. |
| src/plan.stet | It makes a plan from the same facts, and has the claims about a whole plan. Their lemmas are in src/proofs/. |
| src/rounds.stet | It says which sprays count, and when a flight starts again. |
| The rest of src/ | It has the routes, with the tables in database.stet, the roles in access.stet, and the tests' shared helpers in scenes.tests. |

# Reviews

## 2027-01-08: independent review
Read all of the code and its claims, and ran the built server on Postgres. Tried strangers and crews on dispatchers' routes, ten repeats of one key at once, 30 crews at once, odd text and numbers, the years 0 and 9999, and each gap that README.md, NOTES.md or the last closing note names. After 100,000 sprayed flights, a plan takes about a second, and it takes under two with 100,000 overdue ones as well.

### Bugs
Both are fixed.
1. **Adding 50% fluid to 50% fluid puts a truck out of a range of 50% to 60%.** Load 1,000 liters each of concentrate and water into a truck of 4,000, spray 378.541 (100 gallons), and load 500 of each, in one entry or two. The mixture is exactly 50%, and NOTES.md says that a range includes its ends. The truck showed 50.00%, but was counted as out of range. The count of planes fell to 0, and a flight in 20 minutes got `no_fluid_in_time`. With 55% fluid and a range from 55%, a spray from such a truck was flagged, and the aircraft had to be sprayed again.
2. **A plan fills a truck, and then sends it straight back to drain what it has just loaded.** The table has 40% to 50% down to -10°, and 50% to 60% below. There's one empty truck of 4,000 liters, and it turns colder in three hours, with a flight two minutes before that and one two minutes after. One top-up to 50% suits both. The plan had a top-up to 45%, and with no spray between, a second visit that drained 363.637 liters of it. That wastes fluid and 20 minutes of the only bay. It happened in 5 of 150 drawn mornings with bands that touch.

### For the owner to decide
Each of these was seen, and could hurt, but SPEC.md doesn't settle it. Settings are the first ones unless it says otherwise. The owner has since asked for the first five to change, and kept the rest as they are. NOTES.md has the rules.
1. **A flight stays `sprayed` when it's delayed into colder weather.** One was sprayed at 45%, and then moved five hours on, to weather that needs 55%. Nothing flags it, so a dispatcher has to think of ordering a respray. It could go back to waiting, or carry a warning.
2. **Where the table has no range, any spray counts.** Plain water at -30°, which is colder than the table, made a flight `sprayed`. It could stay waiting until a dispatcher accepts it.
3. **A flight that can't be sprayed in time gets no top-up.** With one empty truck and a flight in 25 minutes, the plan says `no_fluid_in_time`, and the truck and the bay stand idle for 15 minutes, until the flight counts as late. With `refill_minutes` at 25, an overdue flight never gets a top-up until it's given a new time. The plan could show the earliest late spray instead.
4. **Old flights that nobody closed take fluid from today's.** Two from a week ago got a truck's 900 liters, and one in 35 minutes got `no_fluid_in_time`. So every flight that leaves unsprayed has to be canceled. They could drop out after some hours.
5. **A truck that's broken down in a bay is always expected to leave in a minute.** After three hours, the plan still sent the next truck there and counted its flight as covered, though its check-in got `station_full`. The bay could count as closed until the broken truck is checked out.
6. **Voiding a load doesn't bring back the visit that it ended.** If the load was entered on the wrong truck, the plan assigns that truck at once, though it's still at the station. Its crew has to check in again. Bringing the visit back would be wrong where the load was only mistyped.
7. **The planner misses some plans that a person would see.**
   - With `window_minutes` at 60, a truck with 300 liters waited 20 minutes for a bay, to fill up for a flight in 52 minutes. One in 55 minutes that needed 240 got `no_truck_free`. A truck is never given a spray ahead of a more urgent flight's. That only loses a flight if the window has time for a visit and two sprays, which it hasn't at first.
   - A flight in 35 minutes needed 1,750 liters, from two trucks of 1,000. One had 900 in range, and the other 950 that were too weak. Remixing the weak one would have covered it, but it got `no_fluid_in_time`.
8. **A spray that's recorded after the departure time is judged by the weather then.** If it has turned colder since, a good spray is flagged, and a flight that has left is waiting again. Crews could send the time of the spray.
9. **A shared flight is finished by whichever spray isn't partial.** The plan had two trucks start together, with 1,000 liters and the last 50. When the second recorded first, the flight was `sprayed` with 50 liters. It could wait for the other share.
10. **Any crew can void anyone's entries,** back to a truck's first, and the entry doesn't say who did. Accounts can't be listed or removed, and a dispatcher can get a token for any of them, even the admin's.

## 2027-01-08: second review, after orders and changes of capacity
Read all of the code and its claims, and ran the built server on Postgres. Tried strangers and crews on the new routes, odd capacities, ten repeats of one dispatch at once, races of a void with a withdrawal and a smaller tank, a kill and a restart, and the gaps that README.md and NOTES.md name. In 926 drawn histories of 30 steps, with time passing, every plan could be carried out, the books added up, and no dispatch held or delayed an open order. With 300 trucks and 6,000 flights, a plan or a dispatch takes 0.4 s. After 50,000 sprayed flights it takes a second, and a dispatch took up to 8 s while crews recorded ten sprays a second.

The settings are those of the cases in TICKET.md, so a flight needs 150 liters. "The shared flight" is case 7's: there are no bays, A has 100 liters and B has 80, and a flight at 40 is dispatched, A for 100 and B for 50.

### Bugs
It's fixed.
1. **A void leaves a 150-liter flight with just 50 liters, if the rest of it has been dispatched again.**
   - Input: on the shared flight, A records 100. B is put out of service, and C is added with 1,000 liters. A dispatch withdraws B's order, and orders C for the other 50. A's spray is then voided.
   - Right answer: the plan gives the flight 150 liters, since nothing has been sprayed and the trucks have plenty. TICKET.md says that once another share has been withdrawn, the voided order stays `done` "and the flight is planned afresh", and it names 50 liters for 150 as the harm. Rule 5 of NOTES.md says that a flight gets all of its fluid, or the plan says why not. Rule 9 keeps C's order as it is, but doesn't excuse the missing 100.
   - What it did: the flight had `sprayed_liters` 0, and the plan counted it as covered, with `liters` 50 and no problem. Another dispatch ordered nothing. C recorded its 50, the flight was `sprayed`, and the estimate for narrow-bodies fell to 117.
   - Case 7 with a dispatch just before the void does the same, with 100 liters. So does a flight with no shares: record a partial 100 on it by mistake, dispatch, and void that. It keeps an order for 50.

### For the owner to decide
Each of these was seen, and follows the rules as they're written, but could hurt. The owner has since asked for 1, 3 and the voiding of both shares in 4 to change, and kept the rest as they are.
1. **A spray by a stand-in truck can't finish the flight, so it's sprayed twice.** A's order was held, with A out of service, and the plan gave B all 150 liters, with `is_partial` false. B recorded that, and it was booked as partial. The next dispatch ordered 150 more, and the estimate rose to 200 once that was recorded. If A came back first, its order was open again. Only another spray can finish the flight. Dispatching before B sprays avoids it. A held order could give way to a spray that covers the flight.
2. **Crews who send the plan's `is_partial` can leave a shared flight waiting.** The plan marks A's share as partial and B's as the last, though they start together. B recorded first, and then A, each as marked. Both were booked as partial, and with fluid to spare the plan gave the flight another 150 liters.
3. **An order keeps its liters when the weather gets worse.** The forecast went from frost to heavy snow at the same temperature. The order stayed open for 150 liters and the flight counted as covered, though a fresh plan gave it 1,200. It could be held, as it is for another size.
4. **A shared flight can come up short in other ways, with no warning.** Deleting its orders has a waiting one planned in full.
   - Both shares were recorded, and A's was voided. The flight stayed `sprayed` with 50 liters. Voiding B's too brought back B's order alone, which is the open question in NOTES.md.
   - A recorded its share, and that was voided while the flight was canceled. Once it was restored, its plan was B's 50 liters.
   - A recorded just 10 of its 100, as partial. Nobody was given the other 90, and B's share made the flight `sprayed` with 60.
5. **A flight stays `sprayed` when its size changes.** A regional that was sprayed with 80 liters became a wide-body. That's right for a typo, but if the aircraft was swapped, the new one hasn't been sprayed.
6. **An order far ahead can cost an earlier flight its spray.** A had 150 liters, and a flight at 85 was dispatched. One added at 60 got `no_fluid_in_time`, while A and the bay stood idle for 55 minutes, since visits come after orders. With the order deleted, both were covered.
7. **A plan can have a visit or a drain that isn't needed.**
   - Two trucks of 1,000 each had 999 liters in range, and a flight in heavy snow needed 1,200. One was sent to the station for 20 minutes to load one liter, so the flight couldn't be dispatched.
   - With `window_minutes` at 90, a spray was fitted in before an order and a planned top-up. The top-up still drained 291 liters, though loading alone would then have reached the range.
8. **A smaller tank can block a void,** which is the other open question in NOTES.md. A had 3,000 liters, sprayed 1,500 and was set to 2,000. The void got 409, and its message says to record a reading, which wouldn't take the spray off its flight. Raising the capacity let the void through.

## 2027-01-08: third review, where the second didn't look
Read all of the code, and ran the built server on Postgres. The second review's bug is still open. Nothing else turned up in these:
- 70 drawn mornings, with crews doing what the plan said every five minutes. Every flight was sprayed, and nothing was refused, flagged or held. One morning had one flight fewer on time than was first planned.
- 9,000 drawn steps of loads, sprays, drains, readings, voids and top-ups, in tanks of 1 to 100,000 liters, compared with exact fractions.
- Two copies on one database, with racing check-ins and forecasts, replaced tokens, and two crews using one key. While connections to the database were being killed, 2,000 retried sprays each counted once. Forecasts that race to replace an empty one can get 409, and a whole one is kept.
- An upgrade from the version of the first review, and then voids of its entries.
- Misspelled fields, odd numbers and times, and paging one row at a time.
- Too little fluid for 5,000 flights and 100 trucks. A plan or a dispatch took about 2 s at most, with up to 20 bays. With 100 bays, tanks of 1,000 liters, a day's window and a new temperature each hour, a plan took 13 s, and a dispatch ran out of its 3 s and got 500.

Settings are the first ones, and tanks hold 4,000 liters. The table has 40% to 50% from -10° to below 0°, and 50% to 60% for the ten degrees below. Unless it says otherwise, the forecast is frost at -5°, fluid is at 45%, and flights are narrow-bodies. Times are minutes from now.

### Bugs
It's fixed.
1. **Rounding at one load puts a truck out of range at the next, though it's at exactly 50%.** It's rare, since the mixture has to land just on the lower end of a range.
   - Input: the forecast is -15°. Load 1,600 liters of concentrate and 1,400 of water, and spray 1,000. Load 600 and 400, and spray 1,200. Load 200 of water.
   - Right answer: the truck has 2,000 liters, and is in range. The second load left 5/9 concentrate, so the 1,800 liters after the spray had exactly 1,000. NOTES.md says that a range includes both ends, and that a load's rounding "never takes a mixture out of a range that it's really in". README.md calls that proved.
   - What it did: the truck showed 50.00%, with 999.999 liters of concentrate, and was listed as out of range. The count of planes was 0, and a flight at 20 was planned late, after a top-up. A spray from the truck was flagged, and its flight stayed `waiting`. A reading of 50% put the truck back in range.

### For the owner to decide
Each of these was seen, and follows the rules as they're written, but could hurt. The owner has since asked for the first to change, and kept the rest as they are.
1. **A reading that finds weak fluid doesn't call back the flight that was just sprayed with it.** A truck sprayed a flight at 20, and its next entry was a reading of 20%. The books took a correction, but the flight stayed `sprayed`, with no flag. Flights that are still to come, and were sprayed since the last load, could start again.
2. **Mending a typo can cancel a respray.** A crew recorded 1,500 liters for 150, and a respray was then ordered. The crew voided its entry and recorded 150. That counted as the respray, so the flight was `sprayed` and left the plan, though nobody had sprayed it again.
3. **A spray never wears off, and worse weather at the same temperature doesn't undo it.** A flight that was sprayed in heavy snow stayed `sprayed` when it was delayed by nearly ten hours. So did one with 150 liters for frost, when the forecast became freezing rain, which needs 1,200. A spray that was recorded on tomorrow's flight still counted the next day. Each needs a dispatcher to think of a respray.
4. **An overdue flight keeps a partial spray that the weather now rules out.** One at -1 had 100 liters at 45%, and the forecast became -15°. The plan gave it just the other 50, at 55%, and it was then `sprayed`. Rule 7 leaves out overdue flights, but one that's still `waiting` could start again.
5. **A flight that needs two top-ups can be left with none for good.** Two trucks of 2,000 liters were empty, and a wide-body at 45 needed 2,800 in heavy snow. It had `no_fluid_in_time` for the two and a half hours that it was followed, and no visit was ever planned. Once one truck was filled without being told to, the plan covered it.
6. **A truck can idle for hours, and then be sent to fill up in the middle of a rush.** It had 2,000 liters, in moderate snow, with a wide-body at 300 and narrow-bodies at 310 and 315. The plan had it visit from 280 to 300, and the last flight got `no_truck_free`. With a full tank all three were covered, and the bay was free until 280.
7. **A flight that's hours away takes another's second chance.** A full truck had flights at 12 and 13, and the second was planned from 10 to 20, as late. When one was added at 600, the second got `no_truck_free`, though the truck was idle from 10 to 570. So on a day when every truck has later work, second chances do little.
8. **The weather that a crew reports on a partial spray is ignored.** 600 liters were recorded as partial with `heavy_snow`, and 600 more with no weather. All 1,200 were learned as frost, whose estimate went from 150 to 500. Between the two, the plan gave the flight the 150 for frost.
9. **One mistyped spray skews the estimate, even after a reading mends the level.** Sprays of 1,500, meant as 150, and then 150 made the estimate 600. It stays in the mean for 20 flights, unless it and all of the truck's later entries are voided.

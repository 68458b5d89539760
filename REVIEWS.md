# Reviews

## 2027-01-08: independent review
Read all of the code and its claims, and ran the built server on Postgres. Tried strangers and crews on dispatchers' routes, ten repeats of one key at once, 30 crews at once, odd text and numbers, the years 0 and 9999, and each gap that README.md, NOTES.md or the last closing note names. After 100,000 sprayed flights, a plan takes about a second, and it takes under two with 100,000 overdue ones as well.

### Bugs
Both are fixed.
1. **Adding 50% fluid to 50% fluid puts a truck out of a range of 50% to 60%.** Load 1,000 liters each of concentrate and water into a truck of 4,000, spray 378.541 (100 gallons), and load 500 of each, in one entry or two. The mixture is exactly 50%, and NOTES.md says that a range includes its ends. The truck showed 50.00%, but was counted as out of range. The count of planes fell to 0, and a flight in 20 minutes got `no_fluid_in_time`. With 55% fluid and a range from 55%, a spray from such a truck was flagged, and the aircraft had to be sprayed again.
2. **A plan fills a truck, and then sends it straight back to drain what it has just loaded.** The table has 40% to 50% down to -10°, and 50% to 60% below. There's one empty truck of 4,000 liters, and it turns colder in three hours, with a flight two minutes before that and one two minutes after. One top-up to 50% suits both. The plan had a top-up to 45%, and with no spray between, a second visit that drained 363.637 liters of it. That wastes fluid and 20 minutes of the only bay. It happened in 5 of 150 drawn mornings with bands that touch.

### For the owner to decide
Each of these was seen, and could hurt, but SPEC.md doesn't settle it. Settings are the first ones unless it says otherwise. The owner has since asked for the first five to change, and kept the rest as they are. NOTES.md has the rules.
1. **A flight stays `sprayed` when it's delayed into colder weather.** One was sprayed at 45%, and then moved five hours on, to weather that needs 55%. Nothing flags it, so a dispatcher has to think of ordering a respray. It could go back to waiting, or carry a warning.
2. **Where the table has no range, any spray counts.** Plain water at -30°, which is colder than the table, made a flight `sprayed`. It could stay waiting until a dispatcher accepts it.
3. **A flight that can't be sprayed in time gets no top-up.** With one empty truck and a flight in 25 minutes, the plan says `no_fluid_in_time`, and the truck and the bay stand idle for 15 minutes, until the flight counts as late. With `refill_minutes` at 25, an overdue flight never gets a top-up until it's given a new time. The plan could show the earliest late spray instead.
4. **Old flights that nobody closed take fluid from today's.** Two from a week ago got a truck's 900 liters, and one in 35 minutes got `no_fluid_in_time`. So every flight that leaves unsprayed has to be canceled. They could drop out after some hours.
5. **A truck that's broken down in a bay is always expected to leave in a minute.** After three hours, the plan still sent the next truck there and counted its flight as covered, though its check-in got `station_full`. The bay could count as closed until the broken truck is checked out.
6. **Voiding a load doesn't bring back the visit that it ended.** If the load was entered on the wrong truck, the plan assigns that truck at once, though it's still at the station. Its crew has to check in again. Bringing the visit back would be wrong where the load was only mistyped.
7. **The planner misses some plans that a person would see.**
   - With `window_minutes` at 60, a truck with 300 liters waited 20 minutes for a bay, to fill up for a flight in 52 minutes. One in 55 minutes that needed 240 got `no_truck_free`. A truck is never given a spray ahead of a more urgent flight's. That only loses a flight if the window has time for a visit and two sprays, which it hasn't at first.
   - A flight in 35 minutes needed 1,750 liters, from two trucks of 1,000. One had 900 in range, and the other 950 that were too weak. Remixing the weak one would have covered it, but it got `no_fluid_in_time`.
8. **A spray that's recorded after the departure time is judged by the weather then.** If it has turned colder since, a good spray is flagged, and a flight that has left is waiting again. Crews could send the time of the spray.
9. **A shared flight is finished by whichever spray isn't partial.** The plan had two trucks start together, with 1,000 liters and the last 50. When the second recorded first, the flight was `sprayed` with 50 liters. It could wait for the other share.
10. **Any crew can void anyone's entries,** back to a truck's first, and the entry doesn't say who did. Accounts can't be listed or removed, and a dispatcher can get a token for any of them, even the admin's.

# Notes

## Open questions
None.

## Rules that must always hold
1. A truck is never assigned when its mixture is outside the airline's range for the forecast temperature. That's the mixture that it will spray, after any top-up, and the temperature at the departure time. With no forecast, or no range for it, no truck is assigned.
2. A top-up always fits in the tank, and leaves the mixture in range.
3. Liters of concentrate loaded equal those sprayed, drained and remaining, plus corrections shown separately.
4. A plan can be carried out: no truck sprays fluid that it won't have or is in two places at once, and no bay of the refill station has two trucks at once. No planned visit needs a bay that a broken truck is in. All of that goes for late sprays too.
5. No waiting departure is forgotten. It gets all of its fluid, in time or marked as late, or the plan says why not.
6. What a crew records counts exactly once, even if crews write at the same time or retry with the same key within a day.
7. A flight that's still to come never shows as `sprayed` with a mixture that the table rules out for its forecast temperature, even if the spray and the change arrive together.
8. An order is `open` only while its truck can carry it out, in service and with enough fluid in range, whatever changes and however much time passes.
9. An order that can be carried out keeps its truck and its liters, and dispatches that arrive together never order the same work twice. No other spray or visit delays it or takes its fluid.
10. A spray never finishes a flight while another truck has an open order for it.
11. Changing a capacity changes no fluid on board, no entry, no order and nothing in the books.
12. A void never brings back a share of a flight after another share from the same dispatch was withdrawn.
13. No open order relies on a void spray, or was made for milder weather.
14. A reading calls back every coming flight whose counted spray it shows was out of range.

## Other rules
- Strength is the concentrate's share of the volume. A range includes both ends, and is compared with the mixture itself, not the rounded percentage that's shown.
- Concentrate is shown and booked rounded down to a milliliter, which doesn't change the strength.
- A band includes `from_celsius` but not `below_celsius`, and a period its start but not its end. Overlaps are refused.
- An entry that would overfill or overdraw a tank, or that has no fluid, gets 409. A reading with `liters` puts a wrong level right.
- A truck's capacity holds until a dispatcher changes it, whatever is voided. A change isn't an entry, and a checked-in truck keeps its visit and its target.
- A capacity below what's on board gets 409 with `over_capacity`, so a drain or a reading has to come first. A void gets the same if the tank had more before that entry than it holds now.
- Entries apply in the order that they're received, and a reading mends any drift.
- A reading is believed over the books. Its correction is positive when it finds less concentrate than the books had, and negative when it finds more.
- Any crew may void an entry, whoever recorded it. It stays in the log, and the one before it can then be voided too. Voiding a load doesn't bring back the visit that it ended.
- A partial load is booked like any other, but doesn't end the visit, and the plan shows what's left to load.
- A spray is judged by the forecast for the departure time, or for the moment when it's recorded if that's later.
- Any spray that isn't partial finishes its flight, even if the plan had other trucks share it. But it's booked as partial if another truck has an open order for the flight. So is one by a truck that shares held orders for it with another, unless it has at least the liters of them all. Orders are judged as they are just before the spray.
- A spray is booked and flagged if it was out of range, or if no band covers the forecast temperature. It and the earlier sprays on that aircraft don't count, so the departure is waiting again. With no forecast, a spray counts.
- After a change to a departure's time, the forecast or the table, a flight that's still to come starts again if one of its counted sprays, partial or not, would now be flagged. That's just as if a respray had been ordered, so changing back doesn't undo it, and entries, their flags, the books and what's been learned stay as they are. The same check follows the void of a flagged spray, since the sprays before it then count again.
- A reading checks its truck's counted sprays, partial or not, since the last load or reading that isn't void. A flight that's still to come starts again in the same way, if a spray of the strength that was read would be flagged on it. Voiding the reading doesn't undo that. A reading of 0 liters calls nothing back, but the next one still only looks back as far as it.
- A top-up fills the tank, as near to the middle of the range as it can. It drains only if the range is out of reach otherwise, and then enough to reach the middle. In a plan, the range is first narrowed to suit the next departures too.
- A truck sprays some of each planned top-up before its next visit. A visit that's under way keeps its crew's target, even if the truck then needs another.
- A canceled flight stays canceled when a respray is ordered.
- The estimate for a size and weather is the mean of its last 20 finished flights, rounded up to a liter. Until there are three, the starting figure stands in for the missing ones. Those figures are in src/planning/estimate.stet.
- After a partial spray, the rest of the estimate is planned, or all of it again if that's used up.
- The count of planes pools the in-range fluid of the trucks in service, for each size by itself. It ignores time and top-ups.
- Apart from its orders, a plan is made afresh for each request, for the next 24 hours unless `until` says otherwise. It doesn't know of a spray until that's recorded.
- The plan is greedy, so it can miss one that a person would see. The most urgent departure, whose window closes soonest, is planned first. It may be shared among up to four sprays, and gets none unless they cover it.
- Apart from orders, the idle time before them and second chances, a truck takes its flights in order of urgency, so it doesn't spray a later one while it waits for a bay. `no_truck_free` means that no truck has time for a flight, after its more urgent ones or before an order, and `no_fluid_in_time` that one has the time, but the fluid falls short.
- A flight that's overdue, or due in less than `spray_minutes`, is late. Its window runs from now for `window_minutes`, or for `refill_minutes` plus `spray_minutes` if that's longer. Its mixture has to suit every moment of that from its departure time on, but not the minutes before. If none does, that's `ranges_conflict`, and it needs a new departure time.
- A flight that's due within that window, and would get `no_fluid_in_time` or `no_truck_free`, has a second chance as a late one. It goes after a truck's other planned work, with a top-up if a bay is still free, or before an order of a truck that has no visit planned. So it never changes another flight's sprays or moves a visit. If it fails, the problem stays. No spray is planned to start more than `window_minutes` before its departure.
- An overdue flight stays in the plan until it's sprayed or canceled. Once it's more than three hours overdue, it has no sprays and the problem `needs_new_time`, ahead of any other. It's still `waiting`, and crews can still record sprays on it.
- A check-in is refused while every bay is taken. A visit that overruns is expected to end in a minute. A truck that's checked in and out of service holds its bay for the whole plan, until its visit ends or it's back in service. With no other bays the station is closed, and a truck that's still checked in isn't planned.

## Other rules, for orders
- A dispatch withdraws every held order, and then goes by the plan for the next 24 hours. A flight with no open orders gets one for each of its sprays, if they all start within `minutes` and none needs a top-up. Withdrawal is final.
- A flight with open orders shows just those, and its `liters` is their sum, whatever has been learned since. Its range is that of the order that ends first. Orders take their time and fluid even if `until` leaves their flight out.
- A truck's orders go by their starts as dispatched. One keeps its start, even once that's past, unless an earlier one ends later or was done later. It lasts `spray_minutes`, and once those have run out it's expected to end in a minute.
- Other sprays may use a truck's idle time before and between its orders, with the fluid that those leave. A flight isn't left out if, after the more urgent ones, one truck could do all of it that way in time.
- A truck's planned visits come after its last open order. If a spray is fitted in before one that's already planned, the top-up drains less or loads more. It and any later ones keep their mixtures, to a milliliter of concentrate.
- An order that can't be carried out is held, with the first reason that fits. It takes no time or fluid, its flight is planned afresh, and it's open again if the cause goes.
  1. `flight_changed`: the flight isn't waiting, or is more than three hours overdue. Or, since the dispatch, it has started again, had a flagged spray that isn't void, or has another size, or another time whose window doesn't contain the order as dispatched. That window is the `window_minutes` before the new time, even if the flight is late. Or a spray that the order relies on is void. Or the forecast's weather for the departure time, or for now if that's later, is worse than it was at the dispatch. An order from before that was recorded isn't held for the weather.
  2. `truck_away`: the truck is out of service or checked in.
  3. `out_of_range`: the mixture on board doesn't suit the departure time, or now if that's later, and every moment from then until the order is expected to end. That includes having no forecast or band. An empty tank has no mixture to be out of range.
  4. `not_enough_fluid`: the truck has too little left after its earlier open orders.
  5. `other_share`: another of the flight's orders is held.
- An order relies on the sprays that counted on its flight at the dispatch, and on any that did another share from that dispatch, while that share stays `done`. A share that used fewer liters than were ordered holds nothing. An order from before this rule also relies on an earlier partial spray that's void, unless the log shows that it didn't count at the dispatch.
- If trucks take shared flights in opposite orders and can't do them all, a flight may be held for the sake of a later order on its truck. It then has the reason that the later one would have had.
- A truck's unflagged spray, partial or not, makes its open or held order for that flight `done`, whatever its liters. Voiding the spray undoes that, if the flight is then waiting and hasn't been dispatched again, and no order that was dispatched with it for that flight has been withdrawn. Otherwise the order stays `done` for good.
- Voiding a flagged spray can make a flight `sprayed` again by an earlier one. Any order that was dispatched in between is then held, since rule 10 is about the moment when a spray is recorded.

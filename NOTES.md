# Notes

## Rules that must always hold
Comments in the code cite these by number.
1. A truck is never assigned when its mixture is outside the airline's range for the forecast temperature. That's the mixture that it will spray, after any top-up, and the temperature at the departure time. With no forecast, or no range for it, no truck is assigned.
2. A top-up always fits in the tank, and leaves the mixture in range.
3. Liters of concentrate loaded equal those sprayed, drained and remaining, plus corrections shown separately.
4. A plan can be carried out: no truck sprays fluid that it won't have or is in two places at once, and no bay of the refill station has two trucks at once. No planned visit needs a bay that a broken truck is in. All of that goes for late sprays too.
5. No waiting departure is forgotten. It gets all of its fluid, in time or marked as late, or the plan says why not.
6. What a crew records counts exactly once, even if crews write at the same time or retry with the same key within a day.
7. A flight that's still to come never shows as `sprayed` with a mixture that the table rules out for its forecast temperature, even if the spray and the change arrive together. A reading calls back every such flight whose counted spray it shows was out of range.
8. An order is `open` only while its truck can carry it out, in service and with enough fluid in range, whatever changes and however much time passes. No open order relies on a void spray, or was made for milder weather.
9. An order that can be carried out keeps its truck and its liters, and dispatches that arrive together never order the same work twice. No other spray or visit delays it or takes its fluid.
10. A spray never finishes a flight while another truck has an open order for it.
11. Changing a capacity changes no fluid on board, no entry, no order and nothing in the books.
12. A void never brings back a share of a flight after another share from the same dispatch was withdrawn.

## Other rules
These are the ones that neither SPEC.md nor README.md gives.

### Tanks and entries
- Strength is the concentrate's share of the volume. A range includes both ends, and is compared with the mixture itself, not the rounded percentage that's shown. Concentrate is shown and booked rounded down to a milliliter, which doesn't change the strength.
- A band includes `from_celsius` but not `below_celsius`, and a period its start but not its end.
- Entries apply in the order that they're received. One that a tank refuses gets 409.
- A reading is believed over the books, so it mends any drift, and one with `liters` puts a wrong level right. Its correction is positive when it finds less concentrate than the books had, and negative when it finds more.
- Any crew may void an entry, whoever recorded it. It stays in the log, and the one before it can then be voided too. Voiding a load doesn't bring back the visit that it ended.
- A truck's capacity holds until a dispatcher changes it, whatever is voided, and a checked-in truck keeps its visit and its target through the change. A capacity below what's on board gets 409 with `over_capacity`. A void gets the same if the tank had more before that entry than it holds now.

### Sprays and starting again
- A spray is judged by the forecast for the departure time, unless that's past. It's booked and flagged if it was out of range, or if no band covers the temperature. It and the earlier sprays on that aircraft then don't count, so the flight is waiting again. With no forecast, a spray counts.
- Any spray that isn't partial finishes its flight. But it's booked as partial if another truck has an open order for the flight. If the flight's orders are all held, a stand-in can finish it, though a truck that shares those orders with another has to spray at least the liters of them all. Orders are judged as they are just before the spray.
- A flight that's still to come starts again if one of its counted sprays, partial or not, would now be flagged. That's checked after a change to the departure, the forecast or the table, and after the void of a flagged spray, since those before it then count again. It goes by the strength that each spray was booked with.
- A reading makes that check once, by the strength that was read, for its truck's counted sprays since the last load or reading that isn't void. A reading of 0 liters calls nothing back, but the next one still only looks back as far as it.
- Starting again isn't undone by changing back, or by voiding the reading. It leaves entries, their flags, the books and what's been learned alone. A canceled flight can be sprayed or start again too, and its status only shows that once it's restored.

### Estimates
- The estimate for a size and weather is the mean of its last 20 finished flights, rounded up to a liter. Until there are three, the starting figure stands in for the missing ones. Those figures are in src/planning/estimate.stet.
- After a partial spray, the rest of the estimate is planned, or all of it again if that's used up.
- The count of planes pools the in-range fluid of the trucks in service, for each size by itself. It ignores time and top-ups.

### Plans
- Apart from its orders, a plan is made afresh for each request, for the next 24 hours unless `until` says otherwise. It doesn't know of a spray until that's recorded.
- The most urgent departure, whose window closes soonest, is planned first. It may be shared among up to four sprays, and gets none unless they cover it. Apart from orders, the idle time before them and second chances, a truck takes its flights in that order, so it doesn't spray a later one while it waits for a bay.
- A flight that's overdue, or due in less than `spray_minutes`, is late. Its window runs from now for `window_minutes`, or for `refill_minutes` plus `spray_minutes` if that's longer. Its mixture has to suit every moment of that from its departure time on, but not the minutes before.
- A flight that's due within that window, and would get `no_fluid_in_time` or `no_truck_free`, has a second chance as a late one. It goes after a truck's other planned work, with a top-up if a bay is still free, or before an order of a truck that has no visit planned.
- A flight with open orders shows just those, whatever has been learned since. Its range is that of the order that ends first. Orders take their time and fluid even if `until` leaves their flight out.
- Other sprays may use a truck's idle time before and between its orders, with the fluid that those leave. A flight isn't left out if, after the more urgent ones, one truck could do all of it that way in time. A top-up that's already planned then drains less or loads more, so that it and any later ones keep their mixtures, to a milliliter of concentrate.

### The refill station
- A planned top-up aims for the middle of a range that's first narrowed to suit the next departures too. Its truck sprays some of it before the next visit.
- A visit that's under way keeps its crew's target, even if the truck then needs another, and after a partial load the plan shows what's left to load.
- A check-in is refused while every bay is taken. A visit that overruns is expected to end in a minute.
- A truck that's checked in and out of service holds its bay for the whole plan, until its visit ends or it's back in service. With no other bays the station is closed, and a truck that's still checked in isn't planned.

### Orders
- A dispatch goes by the plan for the next 24 hours, and gives one order for each spray. Withdrawal is final.
- A truck's orders go by their starts as dispatched. One keeps its start, even once that's past, unless an earlier one ends later or was done later. It lasts `spray_minutes`, and once those have run out it's expected to end in a minute.
- A held order has the first of these reasons that fits.
  1. `flight_changed` has these causes:
     - The flight isn't waiting, or is more than three hours overdue.
     - Since the dispatch, it has started again, has had a flagged spray that isn't void, or has another size.
     - It has another time, whose window doesn't contain the order as dispatched. That window is the `window_minutes` before the new time, even if the flight is late.
     - A spray that the order relies on is void.
     - The forecast's weather for the departure time, or for now if that's later, is worse than it was at the dispatch. An order from before that was recorded isn't held for the weather.
  2. `truck_away` means that the truck is out of service or checked in.
  3. `out_of_range` means that the mixture on board doesn't suit the departure time, or now if that's later, and every moment from then until the order is expected to end. That includes having no forecast or band. An empty tank has no mixture to be out of range.
  4. `not_enough_fluid` means that the truck has too little left after its earlier open orders.
  5. `other_share` means that another of the flight's orders is held.
- If trucks take shared flights in opposite orders and can't do them all, a flight may be held for the sake of a later order on its truck. It then has the reason that the later one would have had.
- An order relies on the sprays that counted on its flight at the dispatch, and on any that did another share from that dispatch, while that share stays `done`. An order from before this rule also relies on an earlier partial spray that's void, unless the log shows that it didn't count at the dispatch.
- A truck's unflagged spray, partial or not, makes its open or held order for that flight `done`, whatever its liters, and using too few holds no other share. Voiding the spray undoes that, if the flight is then waiting and hasn't been dispatched again, and rule 12 allows it. Otherwise the order stays `done` for good.
- Voiding a flagged spray can make a flight `sprayed` again by an earlier one. Any order that was dispatched in between is then held, since rule 10 is about the moment when a spray is recorded.

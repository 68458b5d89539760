# Notes

## Open questions
- **Which way does a correction count?** SPEC.md adds corrections to what was sprayed, drained and remains. So one is positive when a reading finds less concentrate than the books had, and negative when it finds more.
- **May a truck be planned for a flight that it will only suit after a top-up?** Yes. The rule is taken to be about the mixture that it will spray.
- **Which forecast temperature applies?** The one at the departure time, and not while it's being sprayed.
- **Must a late flight's mixture suit the minutes before it's due?** It's taken that it needn't, since the flight won't leave then.
- **What does a flight use before anything has been learned?** The starting figures in src/planning/estimate.stet are guesses, which the airline should check.
- **Can an entry arrive out of order?** It's assumed not. Entries apply in the order that they're received, and a reading mends any drift.

REVIEWS.md has an example and an alternative for each of these:
- **Should a sprayed flight wait again if it's delayed into colder weather?** It stays sprayed until a dispatcher orders a respray.
- **Should a spray count where the table has no range?** It does, even if it's colder than the table goes.
- **Should a flight that can't be sprayed in time still get a top-up?** It gets none unless a spray then fits its window.
- **When should an overdue flight leave the plan?** Only when it's sprayed or canceled, and until then it can take fluid from later ones.
- **Is a bay closed while a broken truck is in it?** No, that truck is expected to leave like any other.
- **Should voiding a load bring back the visit that it ended?** It doesn't, so the crew has to check in again.
- **Is a greedy plan good enough?** It's taken to be, though it misses some that a person would see.
- **Which weather judges a spray that's recorded after the departure time?** That of the moment when it's recorded.
- **Should a shared flight wait for every share?** Any spray that isn't partial finishes it.
- **Who may void an entry?** Any crew, whoever recorded it.

## Rules that must always hold
1. A truck is never assigned when its mixture is outside the airline's range for the forecast temperature. With no forecast, or no range for it, no truck is assigned.
2. A top-up always fits in the tank, and leaves the mixture in range.
3. Liters of concentrate loaded equal those sprayed, drained and remaining, plus corrections shown separately.
4. A plan can be carried out: no truck sprays fluid that it won't have or is in two places at once, and no bay of the refill station has two trucks at once.
5. No waiting departure is forgotten. It gets all of its fluid in time, or the plan says why not.
6. What a crew records counts exactly once, even if crews write at the same time or retry with the same key within a day.

## Other rules
- Strength is the concentrate's share of the volume. A range includes both ends, and is compared with the mixture itself, not the rounded percentage that's shown.
- A load rounds the concentrate in the tank down to a microliter, or to a milliliter if it fills the tank. That never takes a mixture out of a range that it's really in.
- A band includes `from_celsius` but not `below_celsius`, and a period its start but not its end. Overlaps are refused.
- An entry that would overfill or overdraw a tank, or that has no fluid, gets 409. A reading with `liters` puts a wrong level right.
- A reading is believed over the books. A voided entry stays in the log, and the one before it can then be voided too.
- A spray that was out of range is booked and flagged. It and the earlier sprays on that aircraft don't count, so the departure is waiting again. With no forecast or range, a spray counts.
- A top-up fills the tank, as near to the middle of the range as it can. It drains only if the range is out of reach otherwise, and then enough to reach the middle. In a plan, the range is first narrowed to suit the next departures too.
- A truck sprays some of each planned top-up before its next visit. A visit that's under way keeps its crew's target, even if the truck then needs another.
- A canceled flight stays canceled when a respray is ordered.
- The estimate for a size and weather is the mean of its last 20 finished flights, rounded up to a liter. Until there are three, the starting figure stands in for the missing ones.
- After a partial spray, the rest of the estimate is planned, or all of it again if that's used up.
- The count of planes pools the in-range fluid of the trucks in service, for each size by itself. It ignores time and top-ups.
- A plan is made afresh for each request, for the next 24 hours unless `until` says otherwise. It doesn't know of a spray until that's recorded.
- The most urgent departure is planned first. It may be shared among up to four sprays, and gets none unless they cover it.
- A truck takes its flights in order of urgency, so it doesn't spray a later one while it waits for a bay. `no_truck_free` means that no truck has time for a flight after its more urgent ones, and `no_fluid_in_time` that one has the time, but the fluid falls short.
- An overdue departure stays in the plan until it's sprayed or canceled. One that's due in less than `spray_minutes` gets a window from now, and a mixture that suits every moment of it from its departure time on. If none does, that's `ranges_conflict`, and it needs a new departure time.
- A check-in is refused while every bay is taken. A visit that overruns is expected to end in a minute. With no bays the station is closed, and a truck that's still checked in isn't planned.

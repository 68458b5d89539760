# Notes

## Open questions
- **Which way does a correction count?** SPEC.md adds corrections to what was sprayed, drained and remains. So one is positive when a reading finds less concentrate than the books had, and negative when it finds more.
- **May a truck be planned for a flight that it will only suit after a top-up?** Yes. The rule is taken to be about the mixture that it will spray.

## Rules that must always hold
1. A truck is never assigned when its mixture is outside the airline's range for the forecast temperature. With no forecast, or no range for it, no truck is assigned.
2. A top-up always fits in the tank, and leaves the mixture in range.
3. Liters of concentrate loaded equal those sprayed, drained and remaining, plus corrections shown separately.
4. A plan can be carried out: no truck sprays fluid that it won't have or is in two places at once, and no bay of the refill station has two trucks at once.
5. No waiting departure is forgotten. It gets all of its fluid in time, or the plan says why not.
6. What a crew records counts exactly once, even if crews write at the same time or retry with the same key.

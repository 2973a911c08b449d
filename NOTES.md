# Notes

## Open questions
- **Is a ferry that sails through a terminal's circle without stopping a visitor?** The spec defines a terminal only by its circle, so it is one if it stays inside long enough to confirm a crossing. The office should draw circles that keep clear of the fairway.
- **Has a ferry arrived if it's already at a terminal when it's first heard?** Nobody saw it arrive, so no arrival is logged. Its departure is.
- **When did a ferry cross if it did so while it was out of contact?** The event is stamped with the first sentence that shows it on the other side, which may be much later than the crossing. A whole visit made out of contact isn't logged, unless the ferry sends its backlog before its live sentences.

## Rules that must always hold
1. A sentence with a bad checksum or a void fix never moves a boat.
2. A position that wobbles across a terminal's edge adds no events: one real visit gives one arrival and one departure.
3. An event is stamped with a sentence's own time, and never with the server's.
4. A sentence split across reads, a dropped connection, a resent sentence or a restart never invents or repeats an event.
5. An event that the office has seen is never lost or changed.
6. Only a ferry's own equipment can move that ferry, and only the office can read the log.

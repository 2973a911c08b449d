# Notes

## Open question
Should a batch of fixes be limited by the events that it logs? One batch of up to 256 fixes has to be saved within its connection's 16 MB. If it logs about 12,000 events or more, the connection may be reset with no `ERR`, and at about 25,000 a resend failed too. That took 100 to 200 terminals on one circle, with a ferry crossing it at every second fix, so it's been left as it is.

## Rules that must always hold
1. A sentence with a bad checksum or a void fix never moves a boat.
2. A position that wobbles across a terminal's edge adds no events: one real visit gives one arrival and one departure.
3. An event is stamped with a sentence's own time, and never with the server's.
4. A sentence split across reads, a dropped connection, a resent sentence or a restart never invents or repeats an event, even after a layup. A fix that was dropped while in doubt, by a layup or otherwise, counts as never sent.
5. An event or a trip that the office has seen is never lost or changed, except that a lone departure may gain its arrival, `seconds` and `silent_seconds`.
6. Only a ferry's own equipment can move that ferry, and only the office can read the log or the trips, or lay up a ferry.
7. Among sentences otherwise in order, a lone one dated more than `max_gap_seconds` ahead of its neighbors never counts, and costs at most the one fix that was in doubt.
8. Between fresh starts, a ferry's arrivals and departures at a terminal alternate. Each is later than the one before, even across a fresh start.
9. For a ferry that reports in order, at a steady rate, in an unchanged harbor, neither doubt nor the limit on the time between fixes changes any event.
10. Every logged event is in exactly one trip. Two spans that adjoin list just what one span over both would, with the same figures.
11. A trip with `silent_seconds` of 0 had no loss of contact, through both of its crossings.
12. A layup is a fresh start at every terminal. It logs no event and affects no other ferry, and no trip or stay spans it, unless it was saved before layups ended trips. Once `OK` has been sent, it survives a restart or a crash.
13. No layup or later connection goes ahead of a ferry's sentences that were already waiting on the server. It waits, or is refused.

## Other rules
- A fix whose mode is estimated, manual, simulated or not valid is void, even if its status is A. The navigational status is ignored.
- A two-digit year is from 1980 to 2079. Times are kept to the millisecond, and a leap second's sentence is discarded as malformed.
- A sentence counts only once its line has ended, on the connection where it began. A line of over 1,024 bytes is discarded, whatever its length, and the sentences behind it keep their place.
- A caller has 10 seconds for its first line, and a ferry is disconnected after 10 minutes of silence. A disconnection is never an event.
- A fix in doubt is judged by the harbor file as it is when the fix counts. Standard error doesn't report one that's dropped.
- A run that's under way when `confirmation` is edited, or when the server is upgraded, keeps the length that it had.
- Events are numbered in the order that they were confirmed, which may not be the order of their times. If one fix confirms a departure and an arrival, the departure is logged first. Events are kept forever.
- Ferries and terminals are known by their names, so a renamed one starts afresh. The server won't start if two terminals share a name, or a ferry and the office share a token.
- A list of trips is of the log as it stood when the office asked. Events that are logged while it's being sent are left for the next one.
- FROM and TO are compared exactly, however many places their seconds have. An offset needs its colon and its minutes, as RFC 3339 says. A leap second is read as the second after it.

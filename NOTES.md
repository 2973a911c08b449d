# Notes

## Rules that must always hold
1. A sentence with a bad checksum or a void fix never moves a boat.
2. A position that wobbles across a terminal's edge adds no events: one real visit gives one arrival and one departure.
3. An event is stamped with a sentence's own time, and never with the server's.
4. A sentence split across reads, a dropped connection, a resent sentence or a restart never invents or repeats an event, even after a layup. A fix that was dropped while in doubt, by a layup or otherwise, counts as never sent.
5. An event that the office has seen is never lost or changed.
6. Only a ferry's own equipment can move that ferry, and only the office can read the log or the trips, or lay up a ferry.
7. Among sentences otherwise in order, a lone one dated more than `max_gap_seconds` ahead of its neighbors never counts, and costs at most the one fix that was in doubt.
8. Between fresh starts, a ferry's arrivals and departures at a terminal take turns. Each is later than the one before, even across a fresh start. A layup is a fresh start at every terminal.
9. For a ferry that reports in order, at a steady rate, in an unchanged harbor, neither doubt nor the limit on the time between fixes changes any event.
10. Every logged event is in exactly one trip. Two spans that adjoin list just what one span over both would, with the same figures.
11. Once the office has seen a trip, it never changes, except that a lone departure may gain its arrival, `seconds` and `silent_seconds`.
12. A trip with `silent_seconds` of 0 had no loss of contact, through both of its crossings.
13. Laying up a ferry logs no event, and affects no other ferry.
14. Once `OK` has been sent, the layup survives a restart or a crash.
15. No layup or later connection goes ahead of a ferry's sentences that were already waiting on the server. It waits, or is refused.
16. No trip or stay spans a layup, even after a restart or a crash, unless that layup was saved by the release whose layups ended nothing.

## Other rules
- A fix whose mode is estimated, manual, simulated or not valid is void, even if its status is A. The navigational status is ignored.
- A two-digit year is from 1980 to 2079. Times are kept to the millisecond, and a leap second's sentence is discarded as malformed.
- A sentence counts only once its line has ended, on the connection where it began. A line of over 1,024 bytes is discarded, whatever its length, and the sentences behind it keep their place.
- A caller has 10 seconds for its first line, and a ferry is disconnected after 10 minutes of silence. A disconnection is never an event.
- A ferry may have several connections at once. They take turns, and each saves all the lines that it has received before the next one's count. Those that are waiting go in the order that they signed in, whatever their addresses.
- When a connection's sentences can't be saved, every layup or connection of that ferry that's waiting behind them gets `ERR try later` too, and changes nothing. A layup that can't be saved refuses nobody else.
- A layup takes its turn after those connections, so the sentences that the server already has count first. If its turn hasn't come within 10 seconds, it gets `ERR try later` and changes nothing, and those behind it carry on.
- A fix in doubt is judged by the harbor file as it is when the fix counts. Standard error doesn't report one that's dropped.
- A run that's under way when `confirmation` is edited, or when the server is upgraded, keeps the length that it had.
- Each terminal is judged by itself, so a ferry can be at two whose circles overlap. If one fix confirms a departure and an arrival, the departure is logged first.
- Ferries and terminals are known by their names, so a renamed one starts afresh.
- Events are numbered in the order that they were confirmed, which may not be the order of their times. They're kept forever.
- The server won't start if a ferry and the office share a token, or two terminals share a name.
- A list of trips is of the log as it stood when the office asked. Events that are logged while it's being sent are left for the next one.
- FROM and TO are compared exactly, however many places their seconds have. An offset needs its colon and its minutes, as RFC 3339 says. A leap second is read as the second after it.

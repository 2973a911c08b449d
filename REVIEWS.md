# Reviews

## 6 January 2027, after layups (1afab91)
One bug was found, and it takes unusual input. The places and default settings are those of TICKET.md, and a range of times is one fix a second.

### What was tried
All of it ran against the built server, on real sockets.
- A new model, written for this review, agreed with `LOG` and `TRIPS` on 200 random histories (31,515 events). They had overlapping and redrawn circles, outages, wrong times, void fixes, resends, layups, kills and restarts.
- Layups: odd names and spacing, the wrong kind of token, a race with a backlog on an open or a new connection, SIGTERM while one waits, a failed sync and a full disk. Each `OK` that was followed by a restart survived it.
- The edges of `LOG`'s number, of FROM and TO and of the settings; terminals at the pole and on the date line; 10,000 terminals; a reset after a day's backlog; a second server on the same folder; and each data file cut short.

### Bug: a very long bad line lets a layup, or the ferry's next connection, cut into a backlog
**Input.** Tacoma is confirmed at Far by 08:01:59 on 2 January. On one connection it sends sea 08:02:00 to 13:35:19, then a line of 200,000 zero bytes (as a damaged log file might hold), then sea 13:35:20 to 13:36:19 and Pier 13:36:20 to 13:37:19. As soon as all of that has reached the server's machine, either:
- (a) the office lays up Tacoma, and after the `OK` Tacoma sends Far 08:00:00 to 08:00:59 on 5 January; or
- (b) with no layup, Tacoma sends those same Far fixes on a second connection.

**Right answer.** NOTES.md says that a long line is discarded and the connection carries on, that a connection "saves all the lines that it has received before the next one's count", and that before a layup "the sentences that the server already has count first". So (a) should log only the departure from Far at 08:02:00 and the arrival at Pier at 13:36:20. (b) should log those two, and then the departure from Pier and the arrival at Far on 5 January.

**What it did.**
- (a) It sent `OK` within 0.1 seconds, far inside the 10-second limit. It then also logged a departure from Pier and an arrival at Far, both at 08:00:00 on 5 January. That's the sailing that a layup is meant to prevent.
- (b) It logged only the departure from Far and the arrival at Far. The visit to Pier was lost.

**To repeat it,** the whole backlog has to fit in the server's socket buffer. (a) failed in 6 runs of 100 on a new connection. After the connection had first carried a million GGA sentences, which enlarges that buffer, (a) failed in 10 runs of 10, and (b) in 9. A line of 140,000 bytes fails too. One of 100,000 bytes or fewer never did.

### Known gaps, for the owner to decide
README.md or NOTES.md names each of these, so they aren't counted as bugs. Each was seen.
1. **Eleven unsent fixes undo a layup.** Tacoma's link drops at Pier, 11 seconds before it's switched off. It's laid up and moved to Far. Three days later it resends, as README.md tells it to, and then reports from Far. The log gains a trip from Pier to Far of 0 seconds. The office did nothing wrong, and can't tell that fixes are waiting. Should fixes dated before a layup be able to confirm where the ferry is?
2. **A trip or a stay spans a layup.** A ferry leaves Pier, is laid up at sea, and three days later sails to Far. That's one trip of 259,200 seconds. One that's laid up at Pier, heard at Far, laid up again and brought back gets a `stay_seconds` at Pier of 259,200, though it was heard elsewhere meanwhile.
3. **A layup doesn't cure a wrong time.** Two fixes in a backlog, dated a day late, hid the real trip after them. The ferry was then laid up, and its next real trip was ignored too. The office has no way to reset it.
4. **A resend can make scattered wrong times count.** A backlog with two such fixes, a day late and 30 seconds apart, was sent twice, and the ferry's next real trip was ignored. With twelve, the resend logged a departure that never happened.
5. **A layup overtakes a backlog after 10 seconds.** With each sync slowed to 2 seconds, 3,060 waiting fixes were enough. The office got `OK`, and the false sailing was logged later. `ERR try later` would have warned it.
6. **Two live fixes ahead of a backlog discard it.** Two whole trips were lost.
7. **A ferry that reports every 61 seconds logs nothing,** and standard error doesn't say why.
8. **A few bad positions can mislead.** Five wild fixes, 3 seconds apart, logged a trip from Pier to Pier. One fix within the radius, followed by an hour in the margin, dated the arrival an hour early.

# Reviews

## 6 January 2027, after layups (1afab91)
One bug was found, and it takes unusual input. The places and default settings are those of TICKET.md, and a range of times is one fix a second.

### What was tried
All of it ran against the built server, on real sockets.
- A new model, written for this review, agreed with `LOG` and `TRIPS` on 200 random histories (31,515 events). They had overlapping and redrawn circles, outages, wrong times, void fixes, resends, layups, kills and restarts.
- Layups: odd names and spacing, the wrong kind of token, a race with a backlog on an open or a new connection, SIGTERM while one waits, a failed sync and a full disk. Each `OK` that was followed by a restart survived it.
- The edges of `LOG`'s number, of FROM and TO and of the settings; terminals at the pole and on the date line; 10,000 terminals; a reset after a day's backlog; a second server on the same folder; and each data file cut short.

### Bug: a very long bad line lets a layup, or the ferry's next connection, cut into a backlog
**Input.** Tacoma is confirmed at Far by 08:01:59 on 2 January. On one connection it sends sea 08:02:00 to 13:35:19, then a line of 200,000 zero bytes (as a damaged log file might hold), then sea 13:35:20 to 13:36:19 and Pier 13:36:20 to 13:37:19. As soon as all of that has reached the server's machine, either:
- (a) the office lays up Tacoma, and after the `OK` Tacoma sends Far 08:00:00 to 08:00:59 on 5 January; or
- (b) with no layup, Tacoma sends those same Far fixes on a second connection.

**Right answer.** NOTES.md says that a long line is discarded and the connection carries on, that a connection "saves all the lines that it has received before the next one's count", and that before a layup "the sentences that the server already has count first". So (a) should log only the departure from Far at 08:02:00 and the arrival at Pier at 13:36:20. (b) should log those two, and then the departure from Pier and the arrival at Far on 5 January.

**What it did.**
- (a) It sent `OK` within 0.1 seconds, far inside the 10-second limit. It then also logged a departure from Pier and an arrival at Far, both at 08:00:00 on 5 January. That's the sailing that a layup is meant to prevent.
- (b) It logged only the departure from Far and the arrival at Far. The visit to Pier was lost.

**To repeat it,** the whole backlog has to fit in the server's socket buffer. (a) failed in 6 runs of 100 on a new connection. After the connection had first carried a million GGA sentences, which enlarges that buffer, (a) failed in 10 runs of 10, and (b) in 9. A line of 140,000 bytes fails too. One of 100,000 bytes or fewer never did.

### Known gaps, for the owner to decide
README.md or NOTES.md names each of these, so they aren't counted as bugs. Each was seen.
1. **Eleven unsent fixes undo a layup.** Tacoma's link drops at Pier, 11 seconds before it's switched off. It's laid up and moved to Far. Three days later it resends, as README.md tells it to, and then reports from Far. The log gains a trip from Pier to Far of 0 seconds. The office did nothing wrong, and can't tell that fixes are waiting. Should fixes dated before a layup be able to confirm where the ferry is?
2. **A trip or a stay spans a layup.** A ferry leaves Pier, is laid up at sea, and three days later sails to Far. That's one trip of 259,200 seconds. One that's laid up at Pier, heard at Far, laid up again and brought back gets a `stay_seconds` at Pier of 259,200, though it was heard elsewhere meanwhile.
3. **A layup doesn't cure a wrong time.** Two fixes in a backlog, dated a day late, hid the real trip after them. The ferry was then laid up, and its next real trip was ignored too. The office has no way to reset it.
4. **A resend can make scattered wrong times count.** A backlog with two such fixes, a day late and 30 seconds apart, was sent twice, and the ferry's next real trip was ignored. With twelve, the resend logged a departure that never happened.
5. **A layup overtakes a backlog after 10 seconds.** With each sync slowed to 2 seconds, 3,060 waiting fixes were enough. The office got `OK`, and the false sailing was logged later. `ERR try later` would have warned it.
6. **Two live fixes ahead of a backlog discard it.** Two whole trips were lost.
7. **A ferry that reports every 61 seconds logs nothing,** and standard error doesn't say why.
8. **A few bad positions can mislead.** Five wild fixes, 3 seconds apart, logged a trip from Pier to Pier. One fix within the radius, followed by an hour in the margin, dated the arrival an hour early.

## 6 January 2027, a second look (afda542)
Two more bugs were found. Both need a ferry's backlog to be waiting for the disk, and the first takes only ordinary input. The program is the same as in the review above, so its bug and gaps stand. Places, settings and ranges of times are as there.

### What was tried
All of it ran against the built server, on real sockets. Apart from the bugs and gaps below, nothing was wrong. A power loss still hasn't been tried.
- Callers at different addresses, and a failed sync or SIGTERM while another caller waits for its turn.
- Upgrades: four earlier builds each ran random histories up to a random fix, and today's took over their data. `LOG` and `TRIPS` matched today's server alone in all 160, but for the documented nulls. Also going back, which is refused, and kills during the first start on 200,000 old events.
- The data folder behind a link, and removed or replaced while in use; missing data files; and 84 flipped bits, in logs of up to 600,000 events. None gave a wrong answer.
- 8,000 odd first lines, odd tokens and lists of them, other line endings, two talkers at once, a flood of GGA, and 600 strangers with 256 file descriptors.
- 250,000 live fixes on one connection, with memory under 8 MB, while another ferry paused for four minutes partway through a line.

### Bug 1: a caller at another address jumps the queue, so a layup is undone or a visit is lost
**Input.** Tacoma is confirmed at Far by 08:01:59 on 2 January. From 127.0.0.1, it sends sea 08:02:00 to 08:11:59 and closes. On a second connection from there, it sends sea 08:12:00 to 08:12:59 and Pier 08:13:00 to 08:13:59, and closes. As soon as all of that has reached the server's machine, **from 127.0.0.2,** either:
- (a) the office lays up Tacoma, and after the `OK` Tacoma sends Far 08:00:00 to 08:00:59 on 5 January; or
- (b) with no layup, Tacoma sends those same Far fixes on a third connection, as it might after changing networks.

**Right answer.** NOTES.md says that a layup "takes its turn after those connections, so the sentences that the server already has count first", and that each connection "saves all the lines that it has received before the next one's count". So (a) should log only the departure from Far at 08:02:00 and the arrival at Pier at 08:13:00. (b) should log those two, and then the departure from Pier and the arrival at Far on 5 January.

**What it did.**
- (a) It sent `OK` at once. It then also logged a departure from Pier and an arrival at Far, both at 08:00:00 on 5 January. That's the sailing that a layup is meant to prevent.
- (b) It logged only the departure from Far and the arrival at Far. The visit to Pier was lost.

**To repeat it,** the last caller has to come while the first connection is still being saved. On a fast disk, (a) and (b) each failed in 20 runs of 20, and in none of 20 when every caller was at 127.0.0.1. A real office is seldom at its ferry's address. With each sync slowed to 0.1 seconds and a backlog of 3,000 fixes, (a) failed with the callers 0.2 seconds apart, so they needn't sign in at almost the same instant. With that slow sync, it also failed when the second connection began by resending, as README.md advises.

### Bug 2: after one failed save, the caller that's waiting goes ahead, and the resend can't mend it
**Input.** Tacoma is confirmed at Far by 08:01:59 on 2 January. It sends sea 08:02:00 to 08:51:59 and Pier 08:52:00 to 08:52:59. Once that has reached the server's machine, either:
- (a) the office lays up Tacoma; or
- (b) Tacoma sends Far 08:00:00 to 08:00:59 on 5 January, on a second connection.

Every caller is at one address. A single sync fails partway through the backlog (`strace -f -p PID -e inject=fdatasync:error=EIO:when=5`), and the backlog's connection gets `ERR try later`. Tacoma then does as README.md says: it reconnects, resends the backlog, and follows it with those Far fixes.

**Right answer.** By the same two lines of NOTES.md, sentences that the server has received count before the next caller does. README.md says that the server sends `ERR try later` when it's unable to save, and that a ferry "can then reconnect and resend". So in (a) the office shouldn't get `OK` for a layup that went ahead of those sentences. In (b) the log should end up with the visit to Pier, as it did in 10 runs of 10 with no second caller.

**What it did,** in 10 runs of 10 each:
- (a) It sent `OK`, and after the resend logged the false sailing from Pier to Far at 08:00:00 on 5 January.
- (b) It gave the second connection no error, and ignored the resend. The log has only the departure from Far and the arrival at Far.

These end as gaps 1 and 6 above do. But here the server had received everything, in order.

### More known gaps, for the owner to decide
README.md names each of these, so they aren't counted as bugs. Each was seen.

9. **One wrong time can hide a whole visit.** A lone fix at sea, dated 59 seconds after the one before it, was believed. The ferry's real stay of 65 seconds at Pier, just after it, logged nothing.
10. **A small edit of a circle can lose an arrival.** Pier's radius went from 200 to 201 meters, and the ferry's first fixes afterward were five at sea and then ten minutes at Pier. No arrival was logged, and its trip from Far stays open forever.
11. **A quick start after a layup loses a real departure.** A ferry that was switched on at Far and left after ten fixes logged nothing.
12. **Passing through a circle for 11 fixes is a visit,** with an arrival and a departure.
13. **Redrawing a terminal as the oldest data is upgraded invents a departure.** With a data folder from before circles were saved, moving Pier logged a departure for a ferry that never moved.

README.md doesn't name this one, though an owner could want it as it is: an RMC sentence behind an NMEA tag block (`\s:GP0001*5F\$GPRMC,…`) is discarded as malformed, so equipment that tags every line logs nothing. Standard error does report it.

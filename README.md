# Ferry log
A TCP server that keeps a harbor office's log of ferry arrivals and departures. Each boat streams NMEA 0183 sentences to it, and the office asks it for the log, or for a day's trips. The office also tells it when a ferry is laid up.

**Only RMC sentences are read,** from any talker (`$GPRMC`, `$GNRMC` and so on). Every other type, such as GGA, VTG or AIS, is skipped. A sentence behind a tag block (`\s:GP0001*5F\$GPRMC,…`) isn't read either, and nor are lines that end in CR alone.

## Running it
In bash, build it and start it with a token for each ferry and one for the office:

    stet build
    tacoma=$(openssl rand -hex 16) desk=$(openssl rand -hex 16)
    FERRY_TOKENS="Tacoma:$tacoma" OFFICE_TOKENS="desk:$desk" \
      tmp/main --listen 127.0.0.1:10110 --harbor example/harbor.json --data data &

Once it's listening, play a ferry, and then read the log:

    { echo "FERRY $tacoma"; cat example/crossing.nmea; } > /dev/tcp/127.0.0.1/10110
    sleep 1
    { echo "LOG $desk" >&0; cat; } <> /dev/tcp/127.0.0.1/10110

That prints:

    {"number":1,"time":"2027-01-05T08:02:00.000Z","ferry":"Tacoma","event":"departure","terminal":"Colman Dock"}
    {"number":2,"time":"2027-01-05T08:35:00.000Z","ferry":"Tacoma","event":"arrival","terminal":"Bainbridge"}
    END

Each variable is a list of `name:token` pairs with commas between them, and a ferry is logged under its name there. A token with a space in it can't sign in. Tokens travel unencrypted, so carry a public link over a VPN. The log and each ferry's state are kept in the `--data` folder. SIGTERM stops the server.

## The protocol
Lines end in CR LF or LF. A connection's first line says who is calling:

| First line | What follows |
|-|-|
| `FERRY token` | The ferry sends sentences, one to a line. The server doesn't reply. |
| `LOG token` | The server sends every event as a line of JSON, then `END`, and closes. |
| `LOG token 120` | The same, for the events after number 120. |
| `TRIPS token FROM TO` | The server sends each trip that starts in that span as a line of JSON, then `END`, and closes. It takes an office token. |
| `LAYUP token NAME` | The server forgets where that ferry is, sends `OK` once that's saved, and closes. It takes an office token. |

If something's wrong, the server sends one line and closes: `ERR bad first line`, `ERR wrong token`, `ERR unknown ferry`, `ERR can't read the log`, or `ERR try later` when it's full, stopping or unable to save, or a layup's turn hasn't come. A ferry can then reconnect and resend, since a fix counts only if it's later than that ferry's latest one that counted.

A ferry's connections and layups take turns, in the order that they signed in, whatever their addresses. A connection keeps its turn until it has saved all of its lines that have reached the server's machine. If they can't be saved, it gets `ERR try later`, and so does every layup or connection of that ferry that's waiting behind it, which changes nothing. **A caller that signs in after the failure is served as ever,** and so is a connection that was idle at the time, so either can still get ahead of the resend.

**A backlog is ignored once a later fix has counted,** and callers that sign in at almost the same instant may be taken in either order. Nothing is acknowledged, so after a drop, a crash or an `ERR`, the equipment should resend before it sends its live sentences, on the same connection.

A line is discarded if its checksum is wrong or missing, its fix is void, it's malformed, or it's dated more than five minutes ahead of the server's clock. Standard error reports the first of each kind on a connection.

## Wrong times
A ferry's very first fix, its first after a layup, and any fix more than `max_gap_seconds` (60 by default) after its latest one that counted, is **in doubt**, and doesn't count yet. When the ferry's next fix comes:
- If it's no later than the latest that counted, or has the doubtful fix's own time, nothing changes.
- If it's later than the doubtful fix by at most `max_gap_seconds`, both count, in order.
- Otherwise the doubtful fix is dropped as if it had never been sent, and the new one is judged afresh, so it may be in doubt itself.

A fix stays in doubt through a reconnect or a restart.

**Two wrong times that agree are believed,** and the ferry's real fixes are then ignored until they pass them. A time that's ahead by no more than `max_gap_seconds` is believed by itself.

**A dropped fix isn't remembered,** so it's new if it's resent. In a resent backlog the good fixes are too old to change anything, so scattered wrong times that agree then bear each other out, and enough of them log events at those times. A lone one counts on a resend if the ferry has since come within `max_gap_seconds` of it.

## What counts as a crossing
The harbor file lists each terminal's `name`, its center as `latitude` and `longitude` in degrees, and its `radius_meters`. Outside the radius is a margin, which is 50 meters wide unless the terminal sets `margin_meters`.

A crossing is confirmed by a run of **at least 5 fixes over at least 10 seconds**, during which the ferry never goes more than 60 seconds without a fix. The event has the time of the run's first fix.
- For an **arrival**, those fixes are within the radius. A fix in the margin doesn't count, but keeps the run going, so a ferry that berths right on the edge still arrives. A fix beyond the margin ends it.
- For a **departure**, they're beyond the margin, and any fix short of that ends the run.

To change those numbers, add `"confirmation": {"fixes": 5, "seconds": 10, "max_gap_seconds": 60}` beside `"terminals"`. Equipment that reports less than once a minute needs a larger `max_gap_seconds`, or it never confirms anything. The file is read at startup.

Silence is no evidence. In a run's length, the time from one fix to the next, including fixes in the margin, counts for at most `seconds` ÷ (`fixes` − 1), unrounded. That's 2.5 seconds by default.

**Enough wild fixes still look like a trip.** With no good fix between them, that takes 11 that are a second apart, 10 if there's an outage among them, and only 5 if they're all 2.5 seconds apart or more.

It follows that:
- **Sailing through a circle for long enough is a visit,** so draw circles that keep clear of the fairway.
- **A ferry that's first heard at a terminal gets no arrival.** It gets a departure, unless it leaves before a full run has confirmed where it was.
- **A crossing made out of contact is stamped when it's first seen,** which may be much later. A whole visit made out of contact is logged only from a backlog.
- **A ferry that touches the circle and waits in the margin arrives at that first touch,** however much later its run is completed. Stray fixes add up in the same way for one that's moored there, so keep waiting berths beyond the margin.

## Trips
FROM and TO are RFC 3339 times, such as `2027-01-02T08:00:00Z`, or `2027-01-02T00:00:00-08:00` for a local day. A missing or bad time, or a TO that's no later than FROM, gets `ERR bad first line`. After the example above,

    { echo "TRIPS $desk 2027-01-05T00:00:00Z 2027-01-06T00:00:00Z" >&0; cat; } <> /dev/tcp/127.0.0.1/10110

prints:

    {"ferry":"Tacoma","departure":{"number":1,"terminal":"Colman Dock","time":"2027-01-05T08:02:00.000Z","after":"2027-01-05T08:00:20.000Z"},"arrival":{"number":2,"terminal":"Bainbridge","time":"2027-01-05T08:35:00.000Z","after":"2027-01-05T08:02:20.000Z"},"seconds":1980,"silent_seconds":2060,"stay_seconds":null}
    END

A trip starts at its departure, or at its arrival if it has no departure. Those that start at or after FROM and before TO are listed whole, even if they end after TO, or their ferry or terminal is no longer configured. They're in the order of their starts, and then of their first events' numbers.

| Field | What it is |
|-|-|
| `number`, `terminal`, `time` | As in the log. |
| `after` | The time of the ferry's last fix before `time` that was still on the other side: within the radius or the margin for a departure, and outside the radius for an arrival. **The real crossing lies between `after` and `time`.** |
| `seconds` | From the departure to the arrival. It's null unless the trip has both. |
| `silent_seconds` | The time out of contact, from the departure's `after` to the arrival's `time`. That's each step from one fix to the next, in full, that was longer than `max_gap_seconds` as it was set when the later fix counted. It's null unless the trip has both ends. |
| `stay_seconds` | To the departure from the ferry's event just before it, if that's an arrival at the same terminal, even one before FROM, and the ferry wasn't laid up between them. Otherwise it's null. |

Only fixes that counted are used. Durations are worked out exactly, and then rounded down.

Take one ferry's events in the order of their numbers. A departure and the very next event make one trip if that's an arrival, at any terminal, and is no earlier than the departure, and the ferry wasn't laid up after the one was logged and before the other. **Any other event is a trip by itself,** with null for its missing `departure` or `arrival`. That happens when:
- **The ferry is still under way,** or hasn't been heard from since. Its departure gains the arrival later, with `seconds` and `silent_seconds`. Nothing else about a trip ever changes.
- **The ferry was first heard at sea,** or left before a full run had confirmed where it was, so its arrival has no departure.
- **The ferry was laid up** (see below) after its departure, which then stays by itself for good.
- **A terminal started afresh,** as they all do in a layup, so that a crossing wasn't logged. An arrival may then follow an arrival, or a departure a departure.
- **Circles overlap.** A ferry that enters one before it leaves another logs the arrival first, and one that's in two at once logs two arrivals and then two departures. An arrival may also be confirmed after a departure and have an earlier time, if the ferry touched that circle and waited in its margin. The same rule pairs whatever is left, so a departure may go with a later arrival elsewhere.

On a log of a million events, a day's trips took 0.1 seconds, and all of them 30 seconds. Ferries are recorded meanwhile.

**A data folder from the release before trips** carries on, and its events are listed too. An `after` is null if that fix counted before the upgrade, and if a departure's is null, so is `silent_seconds`. The first start indexes the log before it listens, which took 4 seconds for a million events. Going back takes a backup.

## Laying up a ferry
A ferry that's moved with its equipment off would be logged as leaving one terminal and arriving at another in the same second. So when it goes out of service, lay it up:

    { echo "LAYUP $desk Tacoma" >&0; cat; } <> /dev/tcp/127.0.0.1/10110

NAME is the rest of the line, less any spaces or tabs around it, so it can be `Walla Walla`. It has to match a name in `FERRY_TOKENS` exactly. A missing NAME gets `ERR bad first line`, then a token that isn't the office's gets `ERR wrong token`, and then any other name gets `ERR unknown ferry`. None of those changes anything. After `ERR try later`, or no reply, the layup may or may not have been saved, so ask again. A ferry that's already laid up, or has never been heard, also gets `OK`.

The server forgets the ferry's side of every terminal, any run under way and any fix in doubt. When the ferry next reports, it's taken as heard for the first time: every terminal starts afresh, so a full run confirms where it is, and that isn't an event. Nothing more is needed to put it back in service, and its open connections stay open.

- **Lay it up once its equipment is off.** Any run that comes afterward confirms where it is, even one in a backlog that the server hadn't received.
- **Old sentences stay old.** A fix that's no later than the latest that counted before the layup is still ignored, so a resend repeats nothing.
- **It waits for the sentences that the server already has.** If its turn hasn't come within 10 seconds, it gets `ERR try later` and changes nothing. So a ferry that keeps sending faster than its sentences are saved may be refused a layup.
- **It ends a trip or a stay.** The ferry's events on either side of it never make a trip, and `stay_seconds` doesn't run from one to the other.

A data folder from an earlier release carries on. A layup that such a release saved ends no trip or stay, so what was listed stays as it is. Going back takes a backup.

## Editing the harbor file
A terminal **starts afresh** for a ferry, just as a new one does, if it wasn't in the harbor file when that ferry's previous fix counted, or had another center, radius or margin then. No other edit does this. The ferry's side then takes a full run to confirm, and isn't an event.

Events already logged stay, so two arrivals or two departures may follow each other across a fresh start, and only there. Each is still later than the one before.

A data folder from the release before this rule carries on. It has no record of the circles, so the terminals that it knows for a ferry are taken as unchanged until that ferry's next fix counts. Let every ferry report before redrawing one. Going back to that release takes a backup.

## What's proved
**Sentences** (src/nmea.stet and src/feed.stet)
- A line gives a fix exactly when it's a well-formed RMC sentence with the right checksum, status A and a trusted mode. No line can crash the parser.
- The fix has the sentence's own date and time, to the millisecond, and its position, to six places of a minute.
- Only whole lines are parsed, and the reader drops a good one only if it's too long or dated over five minutes ahead.

Fixes are saved in batches. That every fix gets into one, and that they're saved in the order that they arrived, is only tested.

**Turns** (src/turns.stet, src/feed.stet and src/talk.stet)
- A ferry's sentences are read and saved, and its layup is saved, only once the caller has reached the front of that ferry's line, and before it leaves.
- Those who wait in a line are in the order of their numbers, and one who joins takes nobody's turn. When a caller is sent away, only those in front of it are left.
- The search for a connection's next line gives up only when the system has no more input, however long the line is.

That numbers follow the order of signing in, that a failed save sends its caller away, and the 10 seconds are only tested. So it's only tested, as a whole, that nobody goes ahead of sentences that were waiting.

**Times** (src/timeline.stet, which writes out the rule for wrong times)
- When a batch is saved, its ferry is moved by exactly the fixes that the rule counts, and the fix in doubt is saved too. The same fixes count however they're split into batches.
- Resending fixes that have counted or are in doubt changes nothing, in any order.
- Among fixes otherwise in order, a lone one dated more than `max_gap_seconds` ahead of its neighbors is dropped. It costs at most the one fix that was in doubt. It may still count if it's resent (see Wrong times).
- A new ferry that reports in order, with no silence over `max_gap_seconds`, has every fix counted once it has sent two.

**Crossings** (src/watch.stet, which writes out the rule for the fixes that count)
- When a batch is saved, the log gains exactly the crossings that the rule confirms at each terminal, once each, under that ferry and that terminal. No other ferry is moved or logged.
- In the saved log, a ferry's arrivals and departures at a terminal take turns between fresh starts. Each is later than the one before, however the harbor file changes.
- A terminal starts afresh for a ferry exactly when it has been out of the file, or its center, radius or margin has changed, as above, or the ferry is laid up.
- With a given harbor file, fixes give the same crossings however they're split into batches. An arrival has the time of a fix within the radius, and a departure that of one beyond the margin.
- For a ferry that reports at a steady rate, a run with enough fixes is long enough exactly when it spans `seconds` from end to end. The limit on what the time between two fixes counts for makes no difference to it. That limit is never rounded.
- A ferry that stays within the radius and the margin never departs, and arrives once at most.
- A ferry that a full run has confirmed as away does arrive once it has had enough fixes within the radius, in a long enough run, however many in the margin come between them. It has to keep reporting, with no fresh start meanwhile.

Each terminal is proved to use its own radius and margin, but the distance that they're compared with is only tested. So are reading the harbor file, and the log's order between different terminals.

**The log** (src/state.stet)
- No change alters or removes an event, or sets a ferry's time back. These two rules are also checked on every save.
- Events are numbered from 1 with no gaps, and a page that's read for the office has the saved events in order, with none skipped.

Joining the pages and writing them as JSON is only tested. The proofs of turns and numbering start from an empty data folder, and nothing checks a log that's already there.

**Trips** (src/trip.stet and src/voyage.stet)
- Given an event and its ferry's events on either side, the trip and its three durations are as described above. The event either starts a trip or ends the one before, and never both. A later event can only give a lone departure its arrival, `seconds` and `silent_seconds`.
- For a ferry that was first heard since the release that added trips, `after` and `silent_seconds` are as described above, through any edits of the harbor file and any layups. If `silent_seconds` is 0, the ferry never went more than `max_gap_seconds` without a fix, from the earlier of the trip's two `after`s to its arrival.

Finding the events in a span and their neighbors is only tested, and so it's only tested that a list has every trip once, in order, and that adjoining spans agree. So are reading FROM and TO, writing the JSON, and the figures of a ferry that was known before that release.

**Layups** (src/state.stet, src/timeline.stet, src/watch.stet and src/office.stet)
- A layup starts every terminal afresh for that ferry, and drops its fix in doubt. It logs no event, and changes no other ferry.
- Afterward, the ferry logs nothing at a terminal until it has been heard both within the radius and beyond the margin, wherever it was before. A backlog that arrives after the layup counts as being heard, so it can still lead to a sailing that nobody ran.
- Fixes that are later than all that counted before the layup count just as a new ferry's would. Those that counted before it change nothing if they're resent.
- A layup adds one to the ferry's count of them, and saving fixes leaves it alone. Each event is logged with that count, and two whose counts differ never make a trip or a stay.
- `OK` is sent only after that ferry has been laid up and the store has reported a save.

That this save holds the layup, so that it survives a restart or a crash, is only tested. So is looking NAME up in `FERRY_TOKENS`.

**Tokens** (src/talk.stet and src/main.stet)
- A connection moves a ferry only if the token on its first line was found to be that ferry's, and is sent the log or the trips only if its token was found among the office's.
- A connection lays up a ferry only if its token was found among the office's, and then only the ferry that it named.
- Whatever anyone else sends, the reply is one of three fixed `ERR` lines or nothing. That says nothing of timing.

These say who is kept out. That the right caller is served is only tested. So are reading the token and NAME from the first line, handing the two lists of tokens to each connection, and the lookup in Stet's library, which has to find the right owner and refuse a near miss.

The proofs assume that Stet's store and listener work as they're documented, and don't rule out a panic outside the parser.

## What's only tested
Besides the parts named above, that's timeouts, dropped connections, several connections at once, opening an older data folder, and recovery from a crash, a power loss or a full disk.

src/model.tests is a plain model of a whole harbor, with two ferries, overlapping terminals that get redrawn, several settings, uneven times and layups. It pairs its own log into trips. The real server is compared with it on a simulated network and disk, through drops and power losses. test/fleet.py runs the built server with a fleet on real sockets, and test/upgrade.py, test/upgrade_trips.py and test/layups.py run it on data folders that the four earlier releases wrote. test/layups.py also has callers at two addresses, and very long lines. slow/large_log.py lists the trips in a log of a million events. It takes over a minute, so it's run by hand.

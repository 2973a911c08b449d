# Ferry log
This is a TCP server that keeps a harbor office's log of ferry arrivals and departures. Each boat's satellite receiver streams NMEA 0183 sentences to it. The server discards bad data, ignores jitter at a terminal's edge, and logs one arrival and one departure for each real visit. The office asks it for the log or for a day's trips, and tells it when a ferry is laid up, which means taken out of service.

**Only RMC sentences are read,** from any talker (`$GPRMC`, `$GNRMC` and so on). Every other type, such as GGA, VTG or AIS, is skipped.

## Running it
Run this in bash, from the project's folder. It builds the server, and starts it with two terminals, a token for one ferry and a token for the office:

    stet build
    tacoma=$(openssl rand -hex 16) desk=$(openssl rand -hex 16)
    FERRY_TOKENS="Tacoma:$tacoma" OFFICE_TOKENS="desk:$desk" \
      tmp/main --listen 127.0.0.1:10110 --harbor example/harbor.json --data data &
    sleep 1

Play a recorded crossing as the ferry, and then read the log as the office:

    { echo "FERRY $tacoma"; cat example/crossing.nmea; } > /dev/tcp/127.0.0.1/10110
    sleep 1
    { echo "LOG $desk" >&0; cat; } <> /dev/tcp/127.0.0.1/10110

That prints:

    {"number":1,"time":"2027-01-05T08:02:00.000Z","ferry":"Tacoma","event":"departure","terminal":"Colman Dock"}
    {"number":2,"time":"2027-01-05T08:35:00.000Z","ferry":"Tacoma","event":"arrival","terminal":"Bainbridge"}
    END

Ask for that day's trips, lay the ferry up, and stop the server:

    { echo "TRIPS $desk 2027-01-05T00:00:00Z 2027-01-06T00:00:00Z" >&0; cat; } <> /dev/tcp/127.0.0.1/10110
    { echo "LAYUP $desk Tacoma" >&0; cat; } <> /dev/tcp/127.0.0.1/10110
    kill $!

That prints:

    {"ferry":"Tacoma","departure":{"number":1,"terminal":"Colman Dock","time":"2027-01-05T08:02:00.000Z","after":"2027-01-05T08:00:20.000Z"},"arrival":{"number":2,"terminal":"Bainbridge","time":"2027-01-05T08:35:00.000Z","after":"2027-01-05T08:02:20.000Z"},"seconds":1980,"silent_seconds":2060,"stay_seconds":null}
    END
    OK

## What's proved and what's only tested
`stet prove` checks the proofs, and `stet test --scripts` runs the tests. A *fix* is the time and position in one sentence. The rules that are named here are given in full further down.

**Sentences.** It's proved that a line gives a fix exactly when it's a well-formed, trusted RMC sentence with the right checksum, that the fix has the sentence's own time, to the millisecond, and its position, to six places of a minute, and that no line can crash the parser. Only whole lines are parsed, and a good one is dropped only if it's too long or dated too far ahead. It's only tested that every fix is then saved, in the order that it arrived.

**Wrong times.** It's proved that a ferry is moved by exactly the fixes that the rule counts, however they're split into batches, and that a fix in doubt is saved. Resending fixes that have counted or are in doubt changes nothing. Among fixes otherwise in order, a lone one that's dated more than `max_gap_seconds` ahead is dropped, and costs at most the fix that was in doubt. A new ferry that reports in order, with no long silence, has every fix counted once it has sent two.

**Crossings.** It's proved that saving a ferry's fixes logs exactly the crossings that the rule confirms, once each, however they're split into batches, and moves no other ferry. These are proved too:
- An arrival has the time of a fix within the radius, and a departure that of one beyond the margin.
- A ferry that stays within the radius and the margin never departs, and arrives once at most. If it was confirmed as away and keeps reporting, with no fresh start, it does arrive once its run is long enough, however many fixes in the margin it has.
- A ferry's events at a terminal are each later than the one before, and alternate between fresh starts. A terminal starts afresh just when the rules below say.
- For a ferry that reports at a steady rate, a run with enough fixes is long enough exactly when it spans `seconds`.

Each terminal is proved to use its own radius and margin, but the distance that they're compared with is only tested. So are reading the harbor file, and the log's order between different terminals.

**The log.** It's proved, and also checked on every save, that no change alters or removes an event, or sets a ferry's time back. It's proved that events are numbered from 1 with no gaps, and that a page of the log skips none. Joining the pages and writing the JSON are only tested. The proofs of order, alternation and numbering start from an empty data folder, and nothing checks a log that's already there.

**Trips.** Given an event and its ferry's events on either side, it's proved that the trip and its durations follow the rules, that the event is in just one trip, and that a later event can only complete a lone departure. `after` and `silent_seconds` are proved true of the ferry's fixes, so a `silent_seconds` of 0 means that contact was never lost through either crossing. Finding a span's events and their neighbors is only tested, so it's only tested that a list has every trip once, in order. So are reading FROM and TO, the JSON, and the figures of a ferry that was first heard before the release that added trips.

**Layups.** It's proved that a layup forgets what the rules say, logs no event, changes no other ferry, and ends any trip or stay. Afterward the ferry logs nothing at a terminal until it has been heard both within the radius and beyond the margin, even if that's in a backlog. Its new fixes count as a new ferry's would, and those that had already counted change nothing if they're resent. `OK` is sent only once the store has reported a save. It's only tested that the layup then survives a crash, and that NAME is looked up rightly.

**Queuing.** It's proved that a ferry is moved or laid up only in the caller's turn, that those who wait are in the order of the numbers that they were given, that one who joins takes nobody's turn, and that refusing a caller leaves nobody behind it in the queue. The search for a connection's next line gives up only when the system has no more input. It's only tested that those numbers follow the order of signing in, that a failed save refuses its caller, and that a layup waits 10 seconds. So as a whole, it's only tested that nobody goes ahead of a backlog.

**Tokens.** It's proved that a connection moves a ferry only if its token was found to be that ferry's. It reads the log or the trips, or lays up the ferry that it named, only if its token was found among the office's. Anyone else is sent one of three fixed `ERR` lines or nothing, though that says nothing of timing. It's only tested that the right caller is served. So are reading the first line, handing each connection the two lists of tokens, and the lookup in Stet's library.

**The rest is only tested:** timeouts, dropped connections, several connections at once, exit codes 0, 2 and 3, older data folders, and recovery from a crash, a power loss or a failing disk. The tests run the real server on a simulated network and disk, compare it with a plain model of a whole harbor, and run the built program on real sockets. A real power loss hasn't been tried. The proofs assume that Stet's store and listener work as they're documented, and don't rule out a panic outside the parser.

## Rules and limits
NOTES.md has the rules that must always hold, and a few finer points.

### Settings and exit codes
`FERRY_TOKENS` and `OFFICE_TOKENS` are each a list of `name:token` pairs with commas between them, and a ferry is logged under its name there. A token with a space in it can't sign in. Tokens travel unencrypted, so carry a public link over a VPN. The log and each ferry's state are kept in the `--data` folder.

| Exit code | What it means |
|-|-|
| 0 | The server was stopped by SIGTERM. |
| 2 | A flag, a list of tokens or the harbor file is bad. Standard error says which. |
| 3 | Another server is using the data folder. |
| 4 | The data folder is damaged. |
| 1 | Something else failed, such as listening at the address. |

### The protocol
Lines end in CR LF or LF. A connection's first line says who is calling:

| First line | What follows |
|-|-|
| `FERRY token` | The ferry sends sentences, one to a line. The server doesn't reply. |
| `LOG token` | The server sends every event as a line of JSON, then `END`, and closes. |
| `LOG token 120` | It does the same for the events after number 120. |
| `TRIPS token FROM TO` | The server sends each trip that starts in that span as a line of JSON, then `END`, and closes. |
| `LAYUP token NAME` | The server forgets where that ferry is, sends `OK` once that's saved, and closes. |

All but `FERRY` take an office token. If something's wrong, the server sends one line and closes: `ERR bad first line`, `ERR wrong token`, `ERR unknown ferry`, `ERR can't read the log`, or `ERR try later` when it's full, stopping or unable to save, or a layup's turn hasn't come.

A line is discarded if its checksum is wrong or missing, its fix is void, it's malformed, or it's dated more than five minutes ahead of the server's clock. Standard error reports the first of each kind on a connection, and the first fix that's too old to count. A sentence behind a tag block (`\s:GP0001*5F\$GPRMC,…`) isn't read, and nor are lines that end in CR alone.

### Backlogs and queuing
A fix counts only if it's later than that ferry's latest one that counted. So resending is safe, but **a backlog is ignored once a later fix has counted.** Nothing is acknowledged, so after a drop, a crash or an `ERR`, the equipment should resend before it sends its live sentences, on the same connection.

A ferry may have several connections at once. They and its layups take turns in the order that they signed in, whatever their addresses, though callers that sign in at almost the same instant may be taken in either order.
- A connection keeps its turn until it has saved all of its lines that have reached the server's machine.
- If they can't be saved, it gets `ERR try later`. So does every layup or connection of that ferry that's waiting behind it, and those change nothing. **A caller that signs in after the failure is served as ever,** and so is a connection that was idle at the time, so either can still get ahead of the resend.
- A layup whose turn hasn't come within 10 seconds gets `ERR try later` and changes nothing, so a ferry that keeps sending faster than its sentences are saved may be refused a layup. Those behind a layup carry on, even if it's refused or can't be saved.

### What counts as a crossing
The harbor file is read at startup. It lists each terminal's `name`, its center as `latitude` and `longitude` in degrees, and its `radius_meters`. Outside the radius is a margin, which is 50 meters wide unless the terminal sets `margin_meters`. Each terminal is judged by itself, so a ferry can be at two whose circles overlap.

A crossing is confirmed by a run of **at least 5 fixes over at least 10 seconds**, during which the ferry never goes more than 60 seconds without a fix. The event has the time of the run's first fix.
- For an **arrival**, those fixes are within the radius. A fix in the margin doesn't count, but keeps the run going, so a ferry that berths right on the edge still arrives. A fix beyond the margin ends it.
- For a **departure**, they're beyond the margin, and any fix short of that ends the run.

To change those numbers, add `"confirmation": {"fixes": 5, "seconds": 10, "max_gap_seconds": 60}` beside `"terminals"`. Equipment that reports less than once a minute needs a larger `max_gap_seconds`, or it never confirms anything.

Silence is no evidence. In a run's length, the time from one fix to the next, including fixes in the margin, counts for at most `seconds` ÷ (`fixes` − 1), unrounded. That's 2.5 seconds by default. It follows that:
- **Enough wild fixes still look like a trip.** With no good fix between them, that takes 11 that are a second apart, 10 if there's an outage among them, and only 5 if they're all 2.5 seconds apart or more.
- **Sailing through a circle for long enough is a visit,** so draw circles that keep clear of the fairway.
- **A ferry that's first heard at a terminal gets no arrival.** It gets a departure, unless it leaves before a full run has confirmed where it was.
- **A crossing made out of contact is stamped when it's first seen,** which may be much later. A whole visit made out of contact is logged only from a backlog.
- **A ferry that touches the circle and waits in the margin arrives at that first touch,** however much later its run is completed. Stray fixes add up in the same way for one that's moored there, so keep waiting berths beyond the margin.

### Fresh starts
A terminal **starts afresh** for a ferry, just as a new one does, if it wasn't in the harbor file when that ferry's previous fix counted, or had another center, radius or margin then. No other edit does this, but a layup does. The ferry's side then takes a full run to confirm, and isn't an event.

Events already logged stay, so two arrivals or two departures at a terminal may follow each other across a fresh start, and only there. Each is still later than the one before.

### Wrong times
A ferry's very first fix, its first after a layup, and any fix more than `max_gap_seconds` after its latest one that counted, is **in doubt**, and doesn't count yet. It stays in doubt through a reconnect or a restart. When the ferry's next fix comes:
- If it's no later than the latest that counted, or has the doubtful fix's own time, nothing changes.
- If it's later than the doubtful fix by at most `max_gap_seconds`, both count, in order.
- Otherwise the doubtful fix is dropped as if it had never been sent, and the new one is judged afresh, so it may be in doubt itself.

**Two wrong times that agree are believed,** and the ferry's real fixes are then ignored until they pass them, even after a layup. A time that's ahead by no more than `max_gap_seconds` is believed by itself.

**A dropped fix isn't remembered,** so it's new if it's resent. In a resent backlog the good fixes are too old to change anything, so scattered wrong times that agree then bear each other out, and enough of them log events at those times. A lone one counts on a resend if the ferry has since come within `max_gap_seconds` of it.

### Trips
FROM and TO are RFC 3339 times, such as `2027-01-02T08:00:00Z`, or `2027-01-02T00:00:00-08:00` for a local day. A missing or bad time, or a TO that's no later than FROM, gets `ERR bad first line`.

A trip starts at its departure, or at its arrival if it has no departure. Those that start at or after FROM and before TO are listed whole, even if they end after TO, or their ferry or terminal is no longer configured. They're in the order of their starts, and then of their first events' numbers. On a log of a million events, a day's trips took 0.1 seconds, and all of them 30 seconds. Ferries are recorded meanwhile.

| Field | What it is |
|-|-|
| `number`, `terminal`, `time` | These are as in the log. |
| `after` | The time of the ferry's last fix before `time` that was still on the other side: within the radius or the margin for a departure, and outside the radius for an arrival. **The real crossing lies between `after` and `time`.** |
| `seconds` | The time from the departure to the arrival. It's null unless the trip has both. |
| `silent_seconds` | The time out of contact, from the departure's `after` to the arrival's `time`. That's each step from one fix to the next, in full, that was longer than `max_gap_seconds` as it was set when the later fix counted. It's null unless the trip has both ends. |
| `stay_seconds` | The time to the departure from the ferry's event just before it, if that's an arrival at the same terminal, even one before FROM, and the ferry wasn't laid up between them. Otherwise it's null. |

Only fixes that counted are used. Durations are worked out exactly, and then rounded down.

Take one ferry's events in the order of their numbers. A departure and the very next event make one trip if that's an arrival, at any terminal, and is no earlier than the departure, and the ferry wasn't laid up after the one was logged and before the other. **Any other event is a trip by itself,** with null for its missing `departure` or `arrival`. That happens when:
- **The ferry is still under way,** or hasn't been heard from since. Its departure gains the arrival later, with `seconds` and `silent_seconds`. Nothing else about a trip ever changes.
- **The ferry was first heard at sea,** or left before a full run had confirmed where it was, so its arrival has no departure.
- **The ferry was laid up** after its departure, which then stays by itself for good.
- **A terminal started afresh,** so that a crossing wasn't logged.
- **Circles overlap.** A ferry that enters one before it leaves another logs the arrival first, and one that's in two at once logs two arrivals and then two departures. An arrival may also be confirmed after a departure and have an earlier time, if the ferry touched that circle and waited in its margin. The same rule pairs whatever is left, so a departure may go with a later arrival elsewhere.

### Laying up a ferry
A ferry that's moved with its equipment off would be logged as leaving one terminal and arriving at another in the same second. So when it goes out of service, lay it up. The server forgets the ferry's side of every terminal, any run under way and any fix in doubt, and takes its next report as its first. Nothing more is needed to put it back in service, and its open connections stay open.
- **Lay it up once its equipment is off.** The sentences that the server already has count first, but any run that comes afterward confirms where the ferry is, even one in a backlog that the server hadn't received.
- **Old sentences stay old.** A fix that's no later than the latest that counted before the layup is still ignored, so a resend repeats nothing.

NAME is the rest of the line, less any spaces or tabs around it, so it can be `Walla Walla`. It has to match a name in `FERRY_TOKENS` exactly. A missing NAME gets `ERR bad first line`, then a token that isn't the office's gets `ERR wrong token`, and then any other name gets `ERR unknown ferry`. None of those changes anything. After `ERR try later`, or no reply, the layup may or may not have been saved, so ask again. A ferry that's already laid up, or has never been heard, also gets `OK`.

### Older data folders
A data folder from any earlier release carries on, but going back to that release takes a backup.
- **A folder from before fresh starts** has no record of the circles, so the terminals that it knows for a ferry are taken as unchanged until that ferry's next fix counts. Let every ferry report before you redraw one.
- **A folder from before trips** has its events listed as trips too. An `after` is null if that fix counted before the upgrade, and if a departure's is null, so is `silent_seconds`. The first start indexes the log before it listens, which took 4 seconds for a million events.
- **A layup that was saved before layups ended trips** ends no trip or stay, so what was listed stays as it is.

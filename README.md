# Ferry log
A TCP server that keeps a harbor office's log of ferry arrivals and departures. Each boat streams NMEA 0183 sentences to it, and the office asks it for the log.

**Only RMC sentences are read,** from any talker (`$GPRMC`, `$GNRMC` and so on). Every other type, such as GGA, VTG or AIS, is skipped.

## Running it
In bash, build it and start it with a token for each ferry and one for the office:

    stet build
    tacoma=$(openssl rand -hex 16) desk=$(openssl rand -hex 16)
    FERRY_TOKENS="Tacoma:$tacoma" OFFICE_TOKENS="desk:$desk" \
      tmp/main --listen 127.0.0.1:10110 --harbor example/harbor.json --data data &

Once it's listening, play a ferry, and then read the log:

    { echo "FERRY $tacoma"; cat example/crossing.nmea; } > /dev/tcp/127.0.0.1/10110
    sleep 1
    { echo "LOG $desk" >&0; cat; } <> /dev/tcp/127.0.0.1/10110

That prints:

    {"number":1,"time":"2027-01-05T08:02:00.000Z","ferry":"Tacoma","event":"departure","terminal":"Colman Dock"}
    {"number":2,"time":"2027-01-05T08:35:00.000Z","ferry":"Tacoma","event":"arrival","terminal":"Bainbridge"}
    END

Each variable is a list of `name:token` pairs with commas between them, and a ferry is logged under its name there. Tokens travel unencrypted, so carry a public link over a VPN. The log and each ferry's state are kept in the `--data` folder. SIGTERM stops the server.

## The protocol
Lines end in CR LF or LF. A connection's first line says who is calling:

| First line | What follows |
|-|-|
| `FERRY token` | The ferry sends sentences, one to a line. The server doesn't reply. |
| `LOG token` | The server sends every event as a line of JSON, then `END`, and closes. |
| `LOG token 120` | The same, for the events after number 120. |

If something's wrong, the server sends one line and closes: `ERR bad first line`, `ERR wrong token`, `ERR can't read the log`, or `ERR try later` when it's full, stopping or unable to save. A ferry can then reconnect and resend as much as it likes, since a fix counts only if it's later than that ferry's latest one.

A line is discarded if its checksum is wrong or missing, its fix is void, it's malformed, or it's dated more than five minutes ahead of the server's clock. Standard error reports the first of each kind on a connection.

## What counts as a crossing
The harbor file lists each terminal's `name`, its center as `latitude` and `longitude` in degrees, and its `radius_meters`. Outside the radius is a margin, which is 50 meters wide unless the terminal sets `margin_meters`.

A crossing is confirmed by a run of **at least 5 fixes over at least 10 seconds**, with no more than 60 seconds between one and the next. The event has the time of the run's first fix.
- For an **arrival**, those fixes are within the radius. A fix in the margin doesn't count or end the run, so a ferry that berths right on the edge still arrives. A fix beyond the margin ends it.
- For a **departure**, they're beyond the margin, and any fix short of that ends the run.

To change those numbers, add `"confirmation": {"fixes": 5, "seconds": 10, "max_gap_seconds": 60}` beside `"terminals"`. Equipment that reports less than once a minute needs a larger `max_gap_seconds`, or it never confirms anything. The file is read at startup.

## What's proved
- A line gives a fix only if its checksum is right and its status is A, and no line can crash the parser.
- For one ferry and one terminal, arrivals and departures take turns. Given which zone each fix is in (within the radius, in the margin or beyond it), a crossing is confirmed exactly as described above, and has the time of its run's first fix.
- A fix that's no later than its ferry's latest one changes nothing about that ferry, and confirms no crossing.

Two rules are checked on every save: an event is never changed or removed, and a ferry's time never goes back.

The rest is only tested. That includes reading the time and the position from a sentence, working out its zone, passing each crossing on to the log, tokens, split reads, dropped connections, and recovery from a crash, a power loss or a full disk.

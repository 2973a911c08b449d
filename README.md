# Ferry log
A TCP server that keeps a harbor office's log of ferry arrivals and departures. SPEC.md has the brief.

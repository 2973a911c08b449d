// What's known about one ferry. It belongs to the ferry and not to a connection, so a ferry that
// reconnects carries on where it left off.
import server/store
import ./harbor { Harbor }
import ./nmea { Fix }
import ./visit { Crossing, Visit }

pub type Ferry {
  pub readonly latest_fix: Moment? = none,
  visits: Map<Text, Visit> = Map(),  // By the terminal's name.
}

pub Ferry is store.Row

pub fn Ferry.new() -> Ferry { Ferry {} }

pub data TerminalCrossing { terminal: Text, crossing: Crossing }

pub fn Ferry.has_passed(self, time: Moment) -> Bool {
  @latest_fix is some(latest) and time <= latest
}

// Moves the ferry, and returns the crossings that this fix confirms.
pub fn Ferry.follow(edit self, fix: Fix, harbor: Harbor) -> List<TerminalCrossing> {
  // **No repeats.** A fix counts only if it's later than every fix before it.
  spec is_old = old @latest_fix is some(latest) and fix.time <= latest

  claim if is_old { result.is_empty() and identical(self, old self) }
  claim if not is_old { @latest_fix == fix.time }

  if @has_passed(fix.time) { return [] }
  @latest_fix = fix.time

  var found = List<TerminalCrossing>()
  for terminal in harbor.terminals {
    edit visit = @visits.get_or_insert(terminal.name, Visit.new())
    zone = terminal.zone_of(fix.position)
    if visit.observe(zone, fix.time, harbor.confirmation) is some(crossing) {
      found.push(TerminalCrossing { terminal: terminal.name, crossing })
    }
  }

  // A ferry that reappears at another terminal has left the old one first.
  found.sort_by(it => it.crossing.direction is :arrival)
  found
}

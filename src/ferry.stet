// What's known about one ferry. It belongs to the ferry and not to a connection, so a ferry that
// reconnects carries on where it left off.
import server/store
import ./harbor { Harbor }
import ./nmea { Fix }
import ./timeline { Timeline }
import ./visit { Contact, Crossing, Visit }
import ./watch { Watch }

pub type Ferry {
  pub readonly latest_fix: Moment? = none,  // The latest that counted.
  visits: Map<Text, Visit> = Map(),  // By the terminal's name.
  doubtful: Fix? = none,  // It counts only if the next fix agrees with its time.
  silence: Duration = 0s,  // The sum of its steps that were longer than `max_gap_seconds`.
  is_laid_up: Bool = false,  // Until a fix next counts.
  pub readonly layups: Int = 0,  // It leaves out those from the release whose layups ended no trip.
}

pub Ferry is store.Row

pub fn Ferry.new() -> Ferry { Ferry {} }

pub data TerminalCrossing { terminal: Text, crossing: Crossing }

pub fn Ferry.has_passed(self, time: Moment) -> Bool {
  @latest_fix is some(latest) and time <= latest
}

pub fn Ferry.ignores(self, time: Moment) -> Bool { @has_passed(time) or @doubtful?.time == time }

// Takes the ferry's next fix, and returns the crossings that are confirmed now. A jump in time has
// to be borne out by the fix after it, or one wrong time would make the real ones too old to count.
pub fn Ferry.follow(edit self, fix: Fix, harbor: Harbor) -> List<TerminalCrossing> {
  // **Doubt.** The ferry is moved by just the fixes that the rule counts.
  spec counted = (old self).timeline().counted(fix, harbor.confirmation)

  claim identical(@timeline(), (old self).timeline().after(fix, harbor.confirmation))
  claim every name: Text {
    identical(@watch(name), (old self).watch(name).after_all(counted, harbor))
  }

  claim every name: Text {
    crossings_at(result, name) == (old self).watch(name).all_confirmed(counted, harbor)
  }

  claim @layups == old @layups

  // `State.record` relies on this, since it doesn't save a ferry whose fixes were all ignored.
  claim if (old self).ignores(fix.time) { identical(self, old self) }

  if @ignores(fix.time) { return [] }

  max_gap = Duration.from_seconds(harbor.confirmation.max_gap_seconds)
  if @doubtful.take() is some(doubtful) and 0s < fix.time - doubtful.time <= max_gap {
    @is_laid_up = false
    return @count(doubtful, harbor) + @count(fix, harbor)
  }

  if not @is_laid_up and @latest_fix is some(latest) and fix.time - latest <= max_gap {
    return @count(fix, harbor)
  }

  @doubtful = fix
  []
}

// Forgets where the ferry is, and has its next fix doubted as a first one is. `latest_fix` stays,
// or resent sentences would repeat events. So does `silence`, which is a running total.
pub fn Ferry.lay_up(edit self) {
  claim identical(@timeline(), (old self).timeline().laid_up())
  claim every name: Text { identical(@watch(name), (old self).watch(name).laid_up()) }
  claim @layups == old @layups + 1

  self = Ferry { latest_fix: @latest_fix, silence: @silence, is_laid_up: true, layups: @layups + 1 }
}

// Moves the ferry, and returns the crossings that this fix confirms.
fn Ferry.count(edit self, fix: Fix, harbor: Harbor) -> List<TerminalCrossing> {
  // `follow` has turned old fixes away. A fix in doubt was new when it was saved, and nothing
  // counts without clearing it, but no claim says so of every saved Ferry. So this is tested as it
  // runs.
  require not @has_passed(fix.time)

  claim @latest_fix == fix.time
  claim identical(@doubtful, old @doubtful) and @is_laid_up == old @is_laid_up
  claim @layups == old @layups

  // **Every terminal.** Each is judged by the crossing rule, and gives just the crossing that the
  // rule confirms.
  claim every name: Text {
    identical(@watch(name), (old self).watch(name).after(fix, harbor))
  }

  claim every name: Text {
    crossings_at(result, name) == (old self).watch(name).confirmed(fix, harbor)
  }

  // **Departures first.**
  claim every j in 0..result.size {
    every i in 0..j {
      result[i].crossing.direction is :departure or result[j].crossing.direction is :arrival
    }
  }

  max_gap = Duration.from_seconds(harbor.confirmation.max_gap_seconds)
  if @latest_fix is some(latest) and fix.time - latest > max_gap { @silence += fix.time - latest }
  @latest_fix = fix.time

  heard = Contact { time: fix.time, silence: @silence }
  var found = List<TerminalCrossing>()
  for at, terminal in harbor.terminals {
    invariant @latest_fix == fix.time
    invariant every name: Text {
      if harbor.terminals.find_where(it => it.name == name) is some(i) and i < at {
        identical(@watch(name), (old self).watch(name).after(fix, harbor))
          and crossings_at(found, name) == (old self).watch(name).confirmed(fix, harbor)
      } else {
        identical(@visits.get(name), (old @visits).get(name))
          and crossings_at(found, name).is_empty()
      }
    }

    edit visit = @visits.get_or_insert(terminal.name, Visit.new())
    visit.use_circle(terminal.circle())
    zone = terminal.zone_of(fix.position)
    if visit.observe(zone, heard, harbor.confirmation) is some(crossing) {
      found.push(TerminalCrossing { terminal: terminal.name, crossing })
    }
  }

  forget_removed(edit @visits, harbor)

  // A ferry that reappears at another terminal has left the old one first.
  spec unsorted = found
  found.sort_by(it => it.crossing.direction is :arrival)
  prove every name: Text { crossings_at(found, name) == crossings_at(unsorted, name) } by {
    order_is_moot(found, unsorted, name)
  }

  found
}

// Forgets the terminals that have left the harbor file, so that one that's put back is new.
fn forget_removed(edit visits: Map<Text, Visit>, harbor: Harbor) {
  proved require every terminal in harbor.terminals { visits.has(terminal.name) }
  claim every name: Text {
    if harbor.terminals.any(it => it.name == name) {
      identical(visits.get(name), (old visits).get(name))
    } else {
      not visits.has(name)
    }
  }

  // Each terminal has its visit, so the sizes show whether there are any others.
  if visits.size <= harbor.terminals.size {
    proof pigeonhole(harbor.terminals, it => it.name, visits.keys())
    return
  }

  names = Set<Text>.of(harbor.terminals.map(it => it.name))
  visits.retain((name, _) => names.has(name))
}

// ## Terms for the claims

pub spec fn Ferry.timeline(self) -> Timeline {
  Timeline { latest: @latest_fix, doubtful: @doubtful, is_laid_up: @is_laid_up }
}

pub spec fn Ferry.watch(self, terminal: Text) -> Watch {
  fresh = Watch { terminal, latest_fix: @latest_fix, silence: @silence }
  visit = @visits.get(terminal) else return fresh
  Watch { ..fresh, circle: visit.circle, standing: visit.standing() }
}

pub spec fn crossings_at(found: [TerminalCrossing], terminal: Text) -> [Crossing] {
  found.filter(it => it.terminal == terminal).map(it => it.crossing)
}

proof fn order_is_moot(sorted: [TerminalCrossing], found: [TerminalCrossing], terminal: Text) {
  require is_permutation(sorted, found), crossings_at(found, terminal).size <= 1
  claim crossings_at(sorted, terminal) == crossings_at(found, terminal)
}

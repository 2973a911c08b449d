// Decides when one ferry has really crossed the edge of one terminal. Two things keep jitter out of
// the log: a margin around the circle that the ferry has to clear before it has left, and a run of
// fixes that have to agree before any crossing counts.
import json { Json }
import server/store
import ./harbor { Circle }
import ./length { Length }
import ./watch { Standing, Streak }

// Where a fix puts a ferry: within the radius, in the margin just outside it, or beyond both.
pub type Zone = inside | margin | beyond

pub type Side = at_terminal | away
pub type Direction = departure | arrival

// When a fix was taken, and how long its ferry had been out of contact by then, in all. The silence
// between two fixes is the difference between their totals.
pub data Contact { time: Moment, silence: Duration }

// `silence` is the ferry's total at `time`. `after` is its last fix before then on the other side,
// or none if that counted in a release that didn't keep it.
pub data Crossing { direction: Direction, time: Moment, silence: Duration, after: Contact? }

type FixCount = Int where it >= 2, "must be 2 or more, so that one wild fix can't move a ferry"
type Seconds = Int where it >= 0
type GapSeconds = Int where it >= 1

// What it takes to confirm a crossing. README.md explains each setting.
pub data Confirmation is Json {
  fixes: FixCount = 5,
  seconds: Seconds = 10,
  max_gap_seconds: GapSeconds = 60,
}

// Fixes that agree on a side which isn't confirmed yet. `last` is when the ferry was last heard,
// even if that fix was in the margin and didn't count. `silence` and `after` are for its crossing.
data Run {
  side: Side,
  first: Moment,
  last: Moment,
  fixes: Int,
  length: Length,
  silence: Duration = 0s,
  after: Contact? = none,
}

// A run that was saved without its length keeps all of the time that it had by then.
data RunV1 { side: Side, first: Moment, last: Moment, fixes: Int }

RunV1 is store.Row

Run is store.Row {
  version = 2

  fn upgrade(take old: RunV1) -> Run {
    RunV1 { side, first, last, fixes } = old
    Run { side, first, last, fixes, length: Length { whole: last - first } }
  }
}

pub type Visit {
  side: Side? = none,  // This is none until a first run confirms where the ferry is.
  run: Run? = none,
  last_on_side: Contact? = none,  // The margin is on whichever side the ferry was.

  // What those were judged by. A visit that was saved without one is taken to be unchanged.
  pub readonly circle: Circle? = none,
}

pub Visit is store.Row

pub fn Visit.new() -> Visit { Visit {} }

// Starts afresh if the terminal has been redrawn, since what was known of its old edge says nothing
// of the new one.
pub fn Visit.use_circle(edit self, circle: Circle) {
  if @circle is some(earlier) and earlier != circle { self = Visit {} }
  @circle = circle
}

// Takes the ferry's next fix, and returns the crossing that it confirms, if any.
pub fn Visit.observe(edit self, zone: Zone, heard: Contact, needed: Confirmation) -> Crossing? {
  // **The whole rule,** as watch.stet gives it. This settles the result, the side and the run.
  claim @standing() == (old self).standing().after(zone, heard, needed)
  claim result == (old self).standing().crossing(zone, heard, needed)

  // The rest follow from those two, but only while the rule itself is right. They say what the
  // office relies on without using it, so a slip that's made both here and in watch.stet still
  // fails.

  // **One arrival and one departure.** Each change of side is reported, and nothing else is, so
  // arrivals and departures alternate.
  claim (result?.direction == :arrival) == (old @side == :away and @side == :at_terminal)
  claim (result?.direction == :departure) == (old @side == :at_terminal and @side == :away)
  claim if old @side is not none { @side is not none }

  // **Wobble.** A ferry leaves only from beyond the margin, and any fix short of that ends the run
  // that would have confirmed it. A ferry arrives only from within the radius.
  claim if result?.direction == :departure { zone is :beyond }
  claim if zone is not :beyond { @run?.side != :away }
  claim if result?.direction == :arrival { zone is :inside }

  // **Own time.** A crossing has the time of its run's first fix.
  claim if result is some(crossing) { crossing.time == (old @run)?.first }

  if @run is some(run) and heard.time - run.last > Duration.from_seconds(needed.max_gap_seconds) {
    @run = none
  }

  seen: Side = match zone {
    :inside => :at_terminal
    :beyond => :away
    :margin => {
      // An arrival's run carries on, or a ferry that berths right on the edge would never arrive.
      if @run?.side == :away { @run = none }
      if edit @run is some(run) { run = run.heard_at(heard.time, needed) }
      if @side is not none { @last_on_side = heard }
      return none
    }
  }

  if @side == seen {
    @run = none
    @last_on_side = heard
    return none
  }

  run = @extended_run(seen, heard, needed)
  if run.fixes < needed.fixes or run.length.whole < Duration.from_seconds(needed.seconds) {
    @run = run
    return none
  }

  // Nobody saw the ferry cross to the side that it's first found on.
  was_known = @side is not none
  @side = seen
  @run = none
  @last_on_side = heard
  if not was_known { return none }
  direction: Direction = if seen is :at_terminal { :arrival } else { :departure }
  Crossing { direction, time: run.first, silence: run.silence, after: run.after }
}

fn Visit.extended_run(self, side: Side, heard: Contact, needed: Confirmation) -> Run {
  Contact { time, silence } = heard
  if @run is some(run) and run.side == side {
    Run { ..run.heard_at(time, needed), fixes: run.fixes + 1 }
  } else {
    Run {
      side,
      first: time,
      last: time,
      fixes: 1,
      length: Length {},
      silence,
      after: @last_on_side,
    }
  }
}

fn Run.heard_at(self, time: Moment, needed: Confirmation) -> Run {
  Run { ..self, last: time, length: @length.plus(time - @last, needed) }
}

// ## Terms for the claims

pub spec fn Visit.standing(self) -> Standing {
  settled = Standing { side: @side, last_on_side: @last_on_side }
  Run { side, first, last, fixes, length, silence, after } = @run else return settled
  Standing { ..settled, streak: Streak { side, first, last, fixes, length, silence, after } }
}

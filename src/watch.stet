// README.md's crossing rule for one ferry at one terminal, from the fixes that count to crossings.
// None of this runs. The code claims that it follows this rule, and the lemmas say what the rule
// guarantees.
import ./harbor { Circle, Harbor }
import ./length { Length, parts_of, worth }
import ./nmea { Fix }
import ./visit { Confirmation, Contact, Crossing, Side, Zone }

// Fixes that agree on a side which isn't confirmed yet.
pub spec data Streak {
  side: Side,
  first: Moment,
  last: Moment,
  fixes: Int,
  length: Length,
  silence: Duration,
  after: Contact?,
}

// Where a ferry stands with one terminal.
pub spec data Standing { side: Side? = none, streak: Streak? = none, last_on_side: Contact? = none }

// The streak once this fix is counted, even if that makes it long enough.
spec fn Standing.streak_with(self, zone: Zone, heard: Contact, needed: Confirmation) -> Streak? {
  Contact { time, silence } = heard
  max_gap = Duration.from_seconds(needed.max_gap_seconds)
  live: Streak? = if @streak is some(streak) and time - streak.last <= max_gap {
    Streak { ..streak, last: time, length: streak.length.plus(time - streak.last, needed) }
  } else {
    none
  }

  if zone is :margin {
    return if live?.side == :at_terminal { live } else { none }
  }

  side: Side = if zone is :inside { :at_terminal } else { :away }
  if @side == side { return none }
  if live is some(earlier) and earlier.side == side {
    Streak { ..earlier, fixes: earlier.fixes + 1 }
  } else {
    Streak {
      side,
      first: time,
      last: time,
      fixes: 1,
      length: Length {},
      silence,
      after: @last_on_side,
    }
  }
}

// The streak that this fix makes long enough, if any.
spec fn Standing.completed(self, zone: Zone, heard: Contact, needed: Confirmation) -> Streak? {
  streak = @streak_with(zone, heard, needed) else return none
  is_long =
    streak.fixes >= needed.fixes and streak.length.whole >= Duration.from_seconds(needed.seconds)
  if is_long and zone is not :margin { streak } else { none }
}

// Whether a ferry that was on this side is still there.
spec fn is_still_on(side: Side, zone: Zone) -> Bool {
  if side is :at_terminal { zone is :inside | :margin } else { zone is :margin | :beyond }
}

pub spec fn Standing.after(self, zone: Zone, heard: Contact, needed: Confirmation) -> Standing {
  if @completed(zone, heard, needed) is some(streak) {
    return Standing { side: streak.side, last_on_side: heard }
  }

  Standing {
    side: @side,
    streak: @streak_with(zone, heard, needed),
    last_on_side: if @side is some(side) and is_still_on(side, zone) {
      some(heard)
    } else {
      @last_on_side
    },
  }
}

pub spec fn Standing.crossing(self, zone: Zone, heard: Contact, needed: Confirmation) -> Crossing? {
  streak = @completed(zone, heard, needed) else return none
  if @side is none { return none }
  Crossing {
    direction: if streak.side is :at_terminal { :arrival } else { :departure },
    time: streak.first,
    silence: streak.silence,
    after: streak.after,
  }
}

// All that's known of one ferry at the terminal with this name.
pub spec data Watch {
  terminal: Text,
  latest_fix: Moment? = none,
  silence: Duration = 0s,
  circle: Circle? = none,
  standing: Standing = Standing {},
}

// Only new fixes count, so the code never asks this here. It lets the lemmas below hold of any list
// of fixes, in any order.
spec fn Watch.is_news(self, fix: Fix) -> Bool {
  latest = @latest_fix else return true
  fix.time > latest
}

// A step that's longer than `max_gap_seconds` is silence, in full.
spec fn Watch.contact(self, fix: Fix, needed: Confirmation) -> Contact {
  step = fix.time - (@latest_fix else fix.time)
  is_silent = step > Duration.from_seconds(needed.max_gap_seconds)
  Contact { time: fix.time, silence: if is_silent { @silence + step } else { @silence } }
}

// Whether the terminal starts afresh if it next has this circle, or none for being taken out.
pub spec fn Watch.starts_afresh(self, circle: Circle?) -> Bool {
  circle is none or (@circle is not none and @circle != circle)
}

// Where the ferry stands before its next fix is judged in this harbor.
spec fn Watch.standing_in(self, harbor: Harbor) -> Standing {
  if @starts_afresh(harbor.circle_of(@terminal)) { Standing {} } else { @standing }
}

pub spec fn Watch.after(self, fix: Fix, harbor: Harbor) -> Watch {
  if not @is_news(fix) { return self }
  heard = @contact(fix, harbor.confirmation)
  fresh = Watch { terminal: @terminal, latest_fix: fix.time, silence: heard.silence }
  zone = harbor.zone_at(@terminal, fix.position) else return fresh
  Watch {
    ..fresh,
    circle: harbor.circle_of(@terminal),
    standing: @standing_in(harbor).after(zone, heard, harbor.confirmation),
  }
}

// The crossing that this fix confirms, as a list of one or none.
pub spec fn Watch.confirmed(self, fix: Fix, harbor: Harbor) -> [Crossing] {
  if not @is_news(fix) { return [] }
  zone = harbor.zone_at(@terminal, fix.position) else return []
  heard = @contact(fix, harbor.confirmation)
  crossing = @standing_in(harbor).crossing(zone, heard, harbor.confirmation) else return []
  [crossing]
}

pub spec fn Watch.after_all(self, fixes: [Fix], harbor: Harbor) -> Watch {
  claim result.terminal == @terminal

  last = fixes.last() else return self
  @after_all(fixes[..fixes.size - 1], harbor).after(last, harbor)
}

// The crossings that these fixes confirm, in order.
pub spec fn Watch.all_confirmed(self, fixes: [Fix], harbor: Harbor) -> [Crossing] {
  last = fixes.last() else return []
  earlier = fixes[..fixes.size - 1]
  @all_confirmed(earlier, harbor) + @after_all(earlier, harbor).confirmed(last, harbor)
}

// A layup forgets all that was known of the terminal.
pub spec fn Watch.laid_up(self) -> Watch {
  Watch { terminal: @terminal, latest_fix: @latest_fix, silence: @silence }
}

// ## What the rule guarantees

pub spec fn is_in_order(log: [Crossing]) -> Bool {
  every i in 1..log.size { log[i - 1].time < log[i].time }
}

// Whether `log` could be what has been logged so far, so that the next crossing will be later.
pub spec fn Watch.fits(self, log: [Crossing]) -> Bool {
  streak = @standing.streak
  latest = @latest_fix else return log.is_empty() and streak is none
  if streak is some(run) and run.first > latest { return false }

  last = log.last() else return true
  is_in_order(log)
    and last.time <= latest
    and (if streak is some(run) { last.time < run.first } else { true })
}

// **Order.** Each crossing is later than the one before, even across a fresh start.
pub proof fn keeps_order(watch: Watch, log: [Crossing], fixes: [Fix], harbor: Harbor) {
  require watch.fits(log)
  claim watch.after_all(fixes, harbor).fits(log + watch.all_confirmed(fixes, harbor))

  if fixes.size > 0 { keeps_order(watch, log, fixes[..fixes.size - 1], harbor) }
}

// Arrivals and departures alternate in `log` from `start` on, and the ferry is on the side where
// the last of those left it.
pub spec fn Watch.alternates_from(self, log: [Crossing], start: Int) -> Bool {
  if not (0 <= start < log.size) { return start == log.size }
  side: Side = if log[log.size - 1].direction is :arrival { :at_terminal } else { :away }
  @standing.side == side
    and every i in start + 1..log.size { log[i - 1].direction != log[i].direction }
}

// Whether the terminal started afresh on the way to `later`, under one harbor file.
pub spec fn Watch.restarted_by(self, later: Watch) -> Bool {
  later.latest_fix != @latest_fix and @starts_afresh(later.circle)
}

// **Alternation.** Only a fresh start breaks it, and it begins again from there.
pub proof fn keeps_alternation(
  watch: Watch,
  log: [Crossing],
  start: Int,
  fixes: [Fix],
  harbor: Harbor,
) {
  spec later = watch.after_all(fixes, harbor)

  claim if watch.alternates_from(log, start) {
    later.alternates_from(
      log + watch.all_confirmed(fixes, harbor),
      if watch.restarted_by(later) { log.size } else { start },
    )
  }

  if fixes.size > 0 {
    keeps_alternation(watch, log, start, fixes[..fixes.size - 1], harbor)
    circle_is_the_latest(watch, fixes[..fixes.size - 1], harbor)
  }
}

// Nothing changes until a fix counts, and from then on the circle is this harbor's.
proof fn circle_is_the_latest(watch: Watch, fixes: [Fix], harbor: Harbor) {
  spec later = watch.after_all(fixes, harbor)

  claim if later.latest_fix == watch.latest_fix {
    identical(later, watch) and watch.all_confirmed(fixes, harbor).is_empty()
  } else {
    identical(later.circle, harbor.circle_of(watch.terminal))
  }

  claim if watch.latest_fix is some(then) { later.latest_fix is some(now) and then <= now }

  if fixes.size > 0 { circle_is_the_latest(watch, fixes[..fixes.size - 1], harbor) }
}

// **Splits.** Fixes give the same crossings however they're divided among batches and connections.
pub proof fn splits_change_nothing(watch: Watch, fixes: [Fix], more: [Fix], harbor: Harbor) {
  spec midway = watch.after_all(fixes, harbor)

  claim identical(watch.after_all(fixes + more, harbor), midway.after_all(more, harbor))
  claim watch.all_confirmed(fixes + more, harbor)
    == watch.all_confirmed(fixes, harbor) + midway.all_confirmed(more, harbor)

  if more.size > 0 {
    splits_change_nothing(watch, fixes, more[..more.size - 1], harbor)
  }
}

// **Wobble.** While a ferry stays within the radius and the margin, it never departs, and arrives
// once at most.
pub proof fn wobble_adds_nothing(watch: Watch, fixes: [Fix], harbor: Harbor) {
  spec crossings = watch.all_confirmed(fixes, harbor)

  require every fix in fixes { harbor.zone_at(watch.terminal, fix.position) != :beyond }

  claim crossings.size <= if watch.standing_in(harbor).side == :away { 1 } else { 0 }
  claim every crossing in crossings { crossing.direction is :arrival }
  claim (watch.after_all(fixes, harbor).standing_in(harbor).side == :away)
    == (watch.standing_in(harbor).side == :away and crossings.is_empty())

  if fixes.size > 0 { wobble_adds_nothing(watch, fixes[..fixes.size - 1], harbor) }
}

// **No sailing that nobody ran.** Wherever a ferry was before its layup, it logs nothing at a
// terminal unless it's heard on both sides of that one afterward.
pub proof fn move_in_layup_adds_nothing(watch: Watch, fixes: [Fix], side: Side, harbor: Harbor) {
  spec standing = watch.laid_up().after_all(fixes, harbor).standing
  spec across = if side is :away { Zone.inside } else { Zone.beyond }

  require every fix in fixes { harbor.zone_at(watch.terminal, fix.position) != across }

  claim watch.laid_up().all_confirmed(fixes, harbor).is_empty()
  claim standing.side is none or standing.side == side

  if fixes.size > 0 {
    move_in_layup_adds_nothing(watch, fixes[..fixes.size - 1], side, harbor)
  }
}

// **No missed visit.** A ferry that keeps reporting from within the radius and the margin arrives
// once it has had enough fixes within the radius, however many in the margin come between them.
pub proof fn wobble_hides_nothing(watch: Watch, stay: [Fix], harbor: Harbor) {
  require watch.is_settled_away(harbor) and is_stay(watch, stay, harbor)
  require harbor.zone_at(watch.terminal, stay[stay.size - 1].position) == :inside
  require fixes_inside(stay, harbor, watch.terminal) >= harbor.confirmation.fixes
  require is_long_enough(stay, harbor.confirmation)

  claim is_one_arrival(watch.all_confirmed(stay, harbor), stay[0].time)

  stay_is_counted(watch, stay, harbor)
}

// Until a stay is confirmed, its streak has all of its fixes within the radius.
proof fn stay_is_counted(watch: Watch, stay: [Fix], harbor: Harbor) {
  require watch.is_settled_away(harbor) and is_stay(watch, stay, harbor)

  spec (first, last) = (stay[0], stay[stay.size - 1])
  spec fixes = fixes_inside(stay, harbor, watch.terminal)
  spec later = watch.after_all(stay, harbor)
  spec needed = harbor.confirmation

  claim later.latest_fix == last.time and later.standing_in(harbor) == later.standing
  claim if watch.all_confirmed(stay, harbor).is_empty() {
    later.standing.side == :away
      and later.standing.streak is some(streak)
      and streak
        == Streak { ..streak, side: :at_terminal, first: first.time, last: last.time, fixes }
      and streak.length.in_parts(needed) == length_of(stay, needed)
      and streak.length.is_reduced(needed)
      and streak.length.whole <= last.time - first.time
      and (harbor.zone_at(watch.terminal, last.position) != :inside
        or fixes < needed.fixes
        or not is_long_enough(stay, needed))
  } else {
    later.standing.side == :at_terminal
      and later.standing.streak is none
      and is_one_arrival(watch.all_confirmed(stay, harbor), first.time)
  }

  if stay.size > 1 { stay_is_counted(watch, stay[..stay.size - 1], harbor) }
}

spec fn Watch.is_settled_away(self, harbor: Harbor) -> Bool {
  @standing_in(harbor).side == :away and @standing_in(harbor).streak is none
}

spec fn is_one_arrival(crossings: [Crossing], time: Moment) -> Bool {
  crossings.size == 1 and crossings[0].direction is :arrival and crossings[0].time == time
}

// The fixes begin within the radius, never go beyond the margin, and have no long silence.
spec fn is_stay(watch: Watch, fixes: [Fix], harbor: Harbor) -> Bool {
  first = fixes.first() else return false
  max_gap = Duration.from_seconds(harbor.confirmation.max_gap_seconds)
  watch.is_news(first)
    and harbor.zone_at(watch.terminal, first.position) == :inside
    and every i in 1..fixes.size {
      harbor.zone_at(watch.terminal, fixes[i].position) != :beyond
        and 0s < fixes[i].time - fixes[i - 1].time <= max_gap
    }
}

spec fn is_long_enough(fixes: [Fix], needed: Confirmation) -> Bool {
  length_of(fixes, needed) >= parts_of(Duration.from_seconds(needed.seconds), needed)
}

// What the times between these fixes count for, in a Length's parts.
spec fn length_of(fixes: [Fix], needed: Confirmation) -> Int {
  if fixes.size < 2 { return 0 }
  step = fixes[fixes.size - 1].time - fixes[fixes.size - 2].time
  length_of(fixes[..fixes.size - 1], needed) + worth(step, needed)
}

spec fn fixes_inside(fixes: [Fix], harbor: Harbor, terminal: Text) -> Int {
  fixes.count(fix => harbor.zone_at(terminal, fix.position) == :inside)
}

// **Own time.** An arrival has the time of a fix within the radius, and a departure that of one
// beyond the margin. So does a streak that's left to be completed later.
pub proof fn times_come_from_fixes(watch: Watch, fixes: [Fix], harbor: Harbor) {
  require watch.standing.streak is none
  claim every crossing in watch.all_confirmed(fixes, harbor) {
    was_seen(
      fixes,
      harbor,
      watch.terminal,
      if crossing.direction is :arrival { :inside } else { :beyond },
      crossing.time,
    )
  }

  claim if watch.after_all(fixes, harbor).standing.streak is some(streak) {
    was_seen(
      fixes,
      harbor,
      watch.terminal,
      if streak.side is :at_terminal { :inside } else { :beyond },
      streak.first,
    )
  }

  if fixes.size > 0 {
    times_come_from_fixes(watch, fixes[..fixes.size - 1], harbor)
  }
}

spec fn was_seen(fixes: [Fix], harbor: Harbor, terminal: Text, zone: Zone, time: Moment) -> Bool {
  any fix in fixes {
    fix.time == time and harbor.zone_at(terminal, fix.position) == zone
  }
}

// **Steady ferries.** If fixes come at a steady rate, the limit on the time between them decides
// nothing. A streak with enough fixes is long enough exactly when it spans `seconds` end to end.
pub proof fn steady_runs_count_in_full(
  watch: Watch,
  fixes: [Fix],
  pace: Duration,
  next: Contact,
  zone: Zone,
  harbor: Harbor,
) {
  spec needed = harbor.confirmation
  spec seconds = Duration.from_seconds(needed.seconds)

  require is_steady(watch, fixes, pace) and fixes.size > 0
  require next.time - fixes[fixes.size - 1].time == pace

  claim if watch.after_all(fixes, harbor).standing.streak_with(zone, next, needed) is some(streak) {
    streak.fixes < needed.fixes
      or (streak.length.whole >= seconds) == (streak.last - streak.first >= seconds)
  }

  steady_streak_is_measured(watch, fixes, pace, harbor)
  steady_step(watch.after_all(fixes, harbor).standing, zone, next, pace, needed)
}

proof fn steady_streak_is_measured(watch: Watch, fixes: [Fix], pace: Duration, harbor: Harbor) {
  require is_steady(watch, fixes, pace)

  spec later = watch.after_all(fixes, harbor)

  claim if fixes.last() is some(last) { later.latest_fix == last.time }
  claim if later.standing.streak is some(streak) {
    later.latest_fix == streak.last and streak.has_pace(pace, harbor.confirmation)
  }

  if fixes.last() is some(last) {
    earlier = fixes[..fixes.size - 1]
    steady_streak_is_measured(watch, earlier, pace, harbor)
    if harbor.zone_at(watch.terminal, last.position) is some(zone) {
      steady_step(
        watch.after_all(earlier, harbor).standing_in(harbor),
        zone,
        watch.after_all(earlier, harbor).contact(last, harbor.confirmation),
        pace,
        harbor.confirmation,
      )
    }
  }
}

proof fn steady_step(
  standing: Standing,
  zone: Zone,
  heard: Contact,
  pace: Duration,
  needed: Confirmation,
) {
  require pace > 0s
  require if standing.streak is some(streak) {
    streak.has_pace(pace, needed) and heard.time - streak.last == pace
  }

  claim if standing.streak_with(zone, heard, needed) is some(streak) {
    streak.has_pace(pace, needed)
  }
}

// The fixes are `pace` apart, and no streak is under way before them.
spec fn is_steady(watch: Watch, fixes: [Fix], pace: Duration) -> Bool {
  pace > 0s
    and watch.standing.streak is none
    and (fixes.is_empty() or watch.is_news(fixes[0]))
    and every i in 1..fixes.size { fixes[i].time - fixes[i - 1].time == pace }
}

// Either every step has counted in full, or every step has counted for the limit.
spec fn Streak.has_pace(self, pace: Duration, needed: Confirmation) -> Bool {
  @length.is_reduced(needed)
    and @length.whole <= @last - @first
    and if worth(pace, needed) == parts_of(pace, needed) {
      @length.in_parts(needed) == parts_of(@last - @first, needed)
    } else {
      @length.in_parts(needed) >= (@fixes - 1) * worth(pace, needed)
    }
}

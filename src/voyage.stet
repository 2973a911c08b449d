// What a crossing's `after` and `silence` say about all of the fixes that have counted for a ferry,
// through any edits of the harbor file and any layups. None of this runs. The rule in watch.stet
// keeps running totals, and these lemmas compare them with README.md's words.
import ./harbor { Harbor }
import ./nmea { Fix }
import ./visit { Contact, Crossing, Side }
import ./watch { Watch }

// A fix that counted, and the harbor file as it was then. A voyage is all of a ferry's, in order.
pub spec data Counted { fix: Fix, harbor: Harbor, follows_layup: Bool }

spec fn is_in_order(voyage: [Counted]) -> Bool {
  every j in 0..voyage.size {
    every i in 0..j { voyage[i].fix.time < voyage[j].fix.time }
  }
}

spec fn watch_after(voyage: [Counted], terminal: Text) -> Watch {
  claim result.terminal == terminal

  last = voyage.last() else return Watch { terminal }
  last.meets(watch_after(voyage[..voyage.size - 1], terminal)).after(last.fix, last.harbor)
}

// What's left of the watch by the time this fix is judged.
spec fn Counted.meets(self, watch: Watch) -> Watch {
  if @follows_layup { watch.laid_up() } else { watch }
}

spec fn crossings_of(voyage: [Counted], terminal: Text) -> [Crossing] {
  last = voyage.last() else return []
  earlier = voyage[..voyage.size - 1]
  crossings_of(earlier, terminal)
    + last.meets(watch_after(earlier, terminal)).confirmed(last.fix, last.harbor)
}

// ## README.md's words

// Whether the ferry was out of contact on the way to this fix.
spec fn follows_silence(voyage: [Counted], at: Int) -> Bool {
  1 <= at < voyage.size
    and voyage[at].fix.time - voyage[at - 1].fix.time
      > Duration.from_seconds(voyage[at].harbor.confirmation.max_gap_seconds)
}

// The microseconds in all of the long steps that end after `from`, and no later than `to`.
spec fn silence_between(voyage: [Counted], from: Moment, to: Moment) -> Int {
  silence_by(voyage, to) - silence_by(voyage, from)
}

spec fn silence_by(voyage: [Counted], time: Moment) -> Int {
  last = voyage.last() else return 0
  earlier = silence_by(voyage[..voyage.size - 1], time)
  if last.fix.time > time or not follows_silence(voyage, voyage.size - 1) { return earlier }
  earlier + (last.fix.time - voyage[voyage.size - 2].fix.time).micros()
}

spec fn Counted.is_on(self, side: Side, terminal: Text) -> Bool {
  zone = @harbor.zone_at(terminal, @fix.position) else return false
  if side is :at_terminal { zone is not :beyond } else { zone is not :inside }
}

// Whether `after` is the last fix before `time` that was on this side, with the silence by then.
spec fn is_last_on(
  voyage: [Counted],
  terminal: Text,
  side: Side,
  after: Contact,
  time: Moment,
) -> Bool {
  after.time < time
    and after.silence.micros() == silence_by(voyage, after.time)
    and (any it in voyage { it.fix.time == after.time and it.is_on(side, terminal) })
    and every it in voyage {
      not (after.time < it.fix.time < time and it.is_on(side, terminal))
    }
}

// If any fix came between `after` and `time`, a silence ended at `time`.
spec fn is_seen_at_once(voyage: [Counted], after: Moment, time: Moment) -> Bool {
  any at in 1..voyage.size {
    voyage[at].fix.time == time
      and (voyage[at - 1].fix.time == after or follows_silence(voyage, at))
  }
}

spec fn is_true_of(voyage: [Counted], terminal: Text, crossing: Crossing) -> Bool {
  after = crossing.after else return false
  left: Side = if crossing.direction is :departure { :at_terminal } else { :away }
  is_last_on(voyage, terminal, left, after, crossing.time)
    and crossing.silence.micros() == silence_by(voyage, crossing.time)
    and is_seen_at_once(voyage, after.time, crossing.time)
}

// ## What the rule guarantees

// **After.** Each crossing has the last fix before it on the other side, and the right totals.
pub proof fn crossings_are_true(voyage: [Counted], terminal: Text) {
  require is_in_order(voyage)
  claim every crossing in crossings_of(voyage, terminal) { is_true_of(voyage, terminal, crossing) }

  if voyage.size > 0 {
    earlier = voyage[..voyage.size - 1]
    crossings_are_true(earlier, terminal)
    watch_is_true(earlier, terminal)
  }
}

// **Silence.** The difference of two totals is the silence from a departure's `after` to an
// arrival. If that's under a second, the ferry never lost contact from either `after` to the end.
pub proof fn quiet_trip_kept_contact(
  voyage: [Counted],
  from: Text,
  departure: Crossing,
  to: Text,
  arrival: Crossing,
) {
  require is_in_order(voyage) and departure.time <= arrival.time
  require crossings_of(voyage, from).has(departure) and crossings_of(voyage, to).has(arrival)

  claim departure.after is some(left)
    and arrival.after is some(neared)
    and (arrival.silence - left.silence).micros()
      == silence_between(voyage, left.time, arrival.time)
    and if (arrival.silence - left.silence).seconds() == 0 {
      every at in 0..voyage.size {
        not (min(left.time, neared.time) < voyage[at].fix.time <= arrival.time
          and follows_silence(voyage, at))
      }
    }

  crossings_are_true(voyage, from)
  crossings_are_true(voyage, to)
  if departure.after is some(left) { silence_shows(voyage, left.time, arrival.time) }
}

proof fn silence_shows(voyage: [Counted], from: Moment, to: Moment) {
  require from <= to
  claim silence_by(voyage, from) >= 0 and silence_between(voyage, from, to) >= 0
  claim every at in 0..voyage.size {
    if from < voyage[at].fix.time <= to and follows_silence(voyage, at) {
      silence_between(voyage, from, to) > 1_000_000
    }
  }

  if voyage.size > 0 { silence_shows(voyage[..voyage.size - 1], from, to) }
}

// The running total is the whole voyage's silence.
proof fn total_is_true(voyage: [Counted], terminal: Text) {
  require is_in_order(voyage)

  spec watch = watch_after(voyage, terminal)

  claim watch.latest_fix == voyage.last()?.fix.time
  claim if voyage.last() is some(last) {
    0s <= watch.silence <= last.fix.time - voyage[0].fix.time
  } else {
    watch.silence == 0s
  }

  claim every time: Moment {
    if voyage.is_empty() or voyage[voyage.size - 1].fix.time <= time {
      watch.silence.micros() == silence_by(voyage, time)
    }
  }

  if voyage.size > 0 { total_is_true(voyage[..voyage.size - 1], terminal) }
}

// Once the ferry's side is known, so is its last fix there, and a streak would make a true
// crossing.
spec fn is_up_to_date(voyage: [Counted], watch: Watch) -> Bool {
  side = watch.standing.side else return true
  last = voyage.last() else return false
  held = watch.standing.last_on_side else return false
  held.time <= last.fix.time
    and held.silence.micros() == silence_by(voyage, held.time)
    and (any it in voyage { it.fix.time == held.time and it.is_on(side, watch.terminal) })
    and (every it in voyage {
      not (held.time < it.fix.time and it.is_on(side, watch.terminal))
    })
    and if watch.standing.streak is some(streak) {
      streak.side != side
        and streak.last == last.fix.time
        and is_true_of(voyage, watch.terminal, Crossing {
          direction: if side is :away { :arrival } else { :departure },
          time: streak.first,
          silence: streak.silence,
          after: streak.after,
        })
    } else {
      held.time == last.fix.time
    }
}

proof fn watch_is_true(voyage: [Counted], terminal: Text) {
  require is_in_order(voyage)
  claim is_up_to_date(voyage, watch_after(voyage, terminal))

  if voyage.size > 0 {
    earlier = voyage[..voyage.size - 1]
    watch_is_true(earlier, terminal)
    total_is_true(earlier, terminal)
    prove every crossing: Crossing {
      if is_true_of(earlier, terminal, crossing) { is_true_of(voyage, terminal, crossing) }
    }
  }
}

// README.md's rule for which of a ferry's fixes count. None of this runs. The code claims that it
// follows this rule, and the lemmas say what the rule guarantees. watch.stet takes it from there.
import ./nmea { Fix }
import ./visit { Confirmation }

// The time of a ferry's latest fix that counted, the fix that's in doubt, and whether the ferry has
// been laid up since a fix last counted.
pub spec data Timeline { latest: Moment? = none, doubtful: Fix? = none, is_laid_up: Bool = false }

pub spec fn Timeline.ignores(self, fix: Fix) -> Bool {
  (@latest is some(latest) and fix.time <= latest) or @doubtful?.time == fix.time
}

spec fn follows_closely(earlier: Moment?, fix: Fix, needed: Confirmation) -> Bool {
  earlier is some(time) and 0s < fix.time - time <= Duration.from_seconds(needed.max_gap_seconds)
}

// The fixes that count when this one comes, in order.
pub spec fn Timeline.counted(self, fix: Fix, needed: Confirmation) -> [Fix] {
  if @ignores(fix) { return [] }
  if @doubtful is some(doubtful) and follows_closely(doubtful.time, fix, needed) {
    return [doubtful, fix]
  }

  if not @is_laid_up and follows_closely(@latest, fix, needed) { [fix] } else { [] }
}

pub spec fn Timeline.after(self, fix: Fix, needed: Confirmation) -> Timeline {
  if @ignores(fix) { return self }
  if @counted(fix, needed).is_empty() {
    Timeline { ..self, doubtful: fix }
  } else {
    Timeline { latest: fix.time }
  }
}

pub spec fn Timeline.after_all(self, fixes: [Fix], needed: Confirmation) -> Timeline {
  last = fixes.last() else return self
  @after_all(fixes[..fixes.size - 1], needed).after(last, needed)
}

pub spec fn Timeline.all_counted(self, fixes: [Fix], needed: Confirmation) -> [Fix] {
  last = fixes.last() else return []
  earlier = fixes[..fixes.size - 1]
  @all_counted(earlier, needed) + @after_all(earlier, needed).counted(last, needed)
}

pub spec fn Timeline.laid_up(self) -> Timeline { Timeline { latest: @latest, is_laid_up: true } }

// ## What the rule guarantees

// **Splits.** The same fixes count however they're divided among batches and connections.
pub proof fn splits_count_alike(line: Timeline, fixes: [Fix], more: [Fix], needed: Confirmation) {
  spec midway = line.after_all(fixes, needed)

  claim identical(line.after_all(fixes + more, needed), midway.after_all(more, needed))
  claim identical(
    line.all_counted(fixes + more, needed),
    line.all_counted(fixes, needed) + midway.all_counted(more, needed),
  )

  if more.size > 0 {
    splits_count_alike(line, fixes, more[..more.size - 1], needed)
  }
}

// **Resends.** Fixes that have counted or are in doubt change nothing if they come again, in any
// order. One that was dropped is as if it had never been sent.
pub proof fn resends_change_nothing(
  line: Timeline,
  sent: [Fix],
  resent: [Fix],
  needed: Confirmation,
) {
  spec caught_up = line.after_all(sent, needed)

  require every fix in resent {
    caught_up.doubtful?.time == fix.time
      or any earlier in line.all_counted(sent, needed) { earlier.time == fix.time }
  }

  claim identical(caught_up.after_all(resent, needed), caught_up)
  claim caught_up.all_counted(resent, needed).is_empty()

  counted_fixes_are_old(line, sent, needed)
  if resent.size > 0 {
    resends_change_nothing(line, sent, resent[..resent.size - 1], needed)
  }
}

proof fn counted_fixes_are_old(line: Timeline, sent: [Fix], needed: Confirmation) {
  claim every fix in line.all_counted(sent, needed) {
    line.after_all(sent, needed).latest is some(latest) and fix.time <= latest
  }

  if sent.size > 0 { counted_fixes_are_old(line, sent[..sent.size - 1], needed) }
}

// **A lone wrong time** never counts. What follows it counts as if it hadn't been sent, and nor had
// the fix that was in doubt, if there was one.
pub proof fn lone_wrong_time_is_dropped(
  line: Timeline,
  wrong: Fix,
  rest: [Fix],
  needed: Confirmation,
) {
  require rest.size > 0
  require wrong.time - rest[0].time > Duration.from_seconds(needed.max_gap_seconds)
  require line.latest is none or (line.latest is some(latest) and latest < rest[0].time)
  require line.doubtful is none
    or (line.doubtful is some(doubtful) and doubtful.time < rest[0].time)

  spec spared = Timeline { ..line, doubtful: none }

  claim identical(line.all_counted([wrong] + rest, needed), spared.all_counted(rest, needed))
  claim identical(line.after_all([wrong] + rest, needed), spared.after_all(rest, needed))

  if rest.size > 1 {
    lone_wrong_time_is_dropped(line, wrong, rest[..rest.size - 1], needed)
  }
}

// **After a layup,** fixes that are later than all that counted before it count as a new ferry's
// do.
pub proof fn laid_up_counts_as_new(line: Timeline, fixes: [Fix], needed: Confirmation) {
  require every fix in fixes { not line.laid_up().ignores(fix) }

  spec new = Timeline {}.after_all(fixes, needed)

  claim identical(line.laid_up().all_counted(fixes, needed), Timeline {}.all_counted(fixes, needed))
  claim identical(
    line.laid_up().after_all(fixes, needed),
    if new.latest is none { Timeline { ..line.laid_up(), doubtful: new.doubtful } } else { new },
  )

  if fixes.size > 0 { laid_up_counts_as_new(line, fixes[..fixes.size - 1], needed) }
}

// **A layup repeats nothing.** Fixes that counted before it change nothing if they come again.
pub proof fn resends_after_layup_change_nothing(
  line: Timeline,
  sent: [Fix],
  resent: [Fix],
  needed: Confirmation,
) {
  spec laid_up = line.after_all(sent, needed).laid_up()

  require every fix in resent {
    any earlier in line.all_counted(sent, needed) { earlier.time == fix.time }
  }

  claim identical(laid_up.after_all(resent, needed), laid_up)
  claim laid_up.all_counted(resent, needed).is_empty()

  counted_fixes_are_old(line, sent, needed)
  if resent.size > 0 {
    resends_after_layup_change_nothing(line, sent, resent[..resent.size - 1], needed)
  }
}

// **Nothing real is lost.** A ferry that reports in order, with no long silence, has all of its
// fixes counted once it has sent two.
pub proof fn close_fixes_all_count(fixes: [Fix], needed: Confirmation) {
  require fixes.size >= 2
  require every i in 1..fixes.size { follows_closely(fixes[i - 1].time, fixes[i], needed) }

  claim identical(Timeline {}.all_counted(fixes, needed), fixes)
  claim identical(Timeline {}.after_all(fixes, needed), Timeline {
    latest: fixes[fixes.size - 1].time,
  })

  if fixes.size > 2 { close_fixes_all_count(fixes[..fixes.size - 1], needed) }
}

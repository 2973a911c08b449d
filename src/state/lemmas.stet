// The steps in the proof of `State.record`. None of this runs.
part of state

// Whether the log, and a ferry that isn't saved yet, are what the rules make of `before` once these
// fixes have come.
spec fn State.is_partway(
  self,
  before: State,
  name: Text,
  ferry: Ferry,
  done: [Fix],
  harbor: Harbor,
) -> Bool {
  timeline = before.ferry(name).timeline()
  counted = timeline.all_counted(done, harbor.confirmation)
  identical(ferry.timeline(), timeline.after_all(done, harbor.confirmation))
    and (if before.ferry(name).latest_fix is some(latest) {
      ferry.has_passed(latest)
    } else {
      true
    })
    and (every terminal: Text {
      identical(ferry.watch(terminal), before.watch(name, terminal).after_all(counted, harbor))
    })
    and if before.is_numbered() {
      @is_numbered() and every terminal: Text {
        @logged(name, terminal)
          == before.logged(name, terminal)
            + before.watch(name, terminal).all_confirmed(counted, harbor)
      }
    } else {
      true
    }
}

// At every terminal, the fixes that count when `fix` comes carry on from those that had counted.
proof fn one_more_fix(before: State, name: Text, done: [Fix], fix: Fix, harbor: Harbor) {
  spec timeline = before.ferry(name).timeline()
  spec earlier = timeline.all_counted(done, harbor.confirmation)
  spec more = timeline.after_all(done, harbor.confirmation).counted(fix, harbor.confirmation)

  claim every terminal: Text {
    spec start = before.watch(name, terminal)
    spec midway = start.after_all(earlier, harbor)
    identical(start.after_all(earlier + more, harbor), midway.after_all(more, harbor))
      and start.all_confirmed(earlier + more, harbor)
        == start.all_confirmed(earlier, harbor) + midway.all_confirmed(more, harbor)
  } by {
    splits_change_nothing(before.watch(name, terminal), earlier, more, harbor)
  }
}

// If a ferry was moved and logged just as the rule says, its events stay in order and alternate.
proof fn rule_keeps_order(before: State, after: State, name: Text, counted: [Fix], harbor: Harbor) {
  require every terminal: Text {
    identical(after.watch(name, terminal), before.watch(name, terminal).after_all(counted, harbor))
  }

  require every terminal: Text {
    if before.is_numbered() {
      after.logged(name, terminal)
        == before.logged(name, terminal)
          + before.watch(name, terminal).all_confirmed(counted, harbor)
    }
  }

  claim every terminal: Text {
    if before.is_valid() {
      after.watch(name, terminal).fits(after.logged(name, terminal))
    }
  } by {
    keeps_order(before.watch(name, terminal), before.logged(name, terminal), counted, harbor)
  }

  claim every terminal: Text, start: Int {
    if before.is_numbered() { after.keeps_alternation_at(before, name, terminal, start) }
  } by {
    keeps_alternation(
      before.watch(name, terminal),
      before.logged(name, terminal),
      start,
      counted,
      harbor,
    )
  }
}

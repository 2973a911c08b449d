// Saves a ferry's fixes, and logs its crossings.
part of state

// Moves a ferry along these fixes, and logs the crossings that they confirm. Both happen in one
// change, so a crash can't keep one without the other. Returns how many fixes were too old to
// count.
pub fn State.record(edit self, name: Str, fixes: [Fix], harbor: Harbor) -> Size {
  spec timeline = (old self).ferry(name).timeline()
  spec counted = timeline.all_counted(fixes, harbor.confirmation)

  // **Each crossing once.** At every terminal, this ferry's log gains just the crossings that the
  // rule confirms, and the ferry is saved as the rule leaves it.
  claim every terminal: Text {
    if old @is_numbered() {
      @logged(name, terminal)
        == (old self).logged(name, terminal)
          + (old self).watch(name, terminal).all_confirmed(counted, harbor)
    }
  }

  claim every terminal: Text {
    identical(@watch(name, terminal), (old self).watch(name, terminal).after_all(counted, harbor))
  }

  claim identical(@ferry(name).timeline(), timeline.after_all(fixes, harbor.confirmation))

  // **Layups.** Each new event has the ferry's count of them, which only `lay_up` changes.
  claim @ferry(name).layups == (old self).ferry(name).layups
  claim @adds_events_with(old self, (old self).ferry(name).layups)

  // **No other ferry** is moved or logged.
  claim every other: Text {
    if other != name { identical(@ferries.row(other), (old @ferries).row(other)) }
  }

  claim every other: Text, terminal: Text {
    if old @is_numbered() and other != name {
      @logged(other, terminal) == (old self).logged(other, terminal)
    }
  }

  // **The log only grows.**
  claim if old @is_numbered() { @is_numbered() }
  claim @keeps_events_of(old self)

  // `rules` relies on these.
  claim if old @is_valid() { @is_valid() and @keeps_alternation_of(old self) }
  claim if (old self).ferry(name).latest_fix is some(latest) { @ferry(name).has_passed(latest) }

  var ferry = @ferries.get(name) else Ferry.new(), old_fixes: Size = 0
  for at, fix in fixes {
    invariant @is_partway(old self, name, ferry, fixes[..at], harbor)
    invariant if old_fixes == at { identical(ferry, (old self).ferry(name)) }

    proof one_more_fix(old self, name, fixes[..at], fix, harbor)

    if ferry.ignores(fix.time) { old_fixes += 1 }
    found = ferry.follow(fix, harbor)
    @add_events(name, ferry.layups, found)
  }

  if old_fixes < fixes.size { @ferries.put(name, ferry) }
  proof rule_keeps_order(old self, self, name, counted, harbor)
  old_fixes
}

fn State.add_events(edit self, ferry: Str, layups: Int, found: [TerminalCrossing]) {
  claim @adds_events_with(old self, layups)
  claim identical(@ferries, old @ferries) and @keeps_events_of(old self)
  claim if old @is_numbered() { @is_numbered() }
  claim every name: Text, terminal: Text {
    if old @is_numbered() {
      @logged(name, terminal)
        == (old self).logged(name, terminal)
          + if name == ferry { crossings_at(found, terminal) } else { [] }
    }
  }

  for at, TerminalCrossing { terminal, crossing } in found {
    invariant if old @is_numbered() { @is_numbered() }
    invariant every name: Text, place: Text {
      if old @is_numbered() {
        @logged(name, place)
          == (old self).logged(name, place)
            + if name == ferry { crossings_at(found[..at], place) } else { [] }
      }
    }

    Crossing { direction, time, silence, after } = crossing
    @add_event(Event { time, ferry, direction, terminal, silence, after, layups })
  }
}

fn State.add_event(edit self, take event: Event) {
  claim @adds_events_with(old self, (old event).layups)
  claim identical(@ferries, old @ferries) and @keeps_events_of(old self)
  claim if old @is_numbered() { @is_numbered() }
  claim every ferry: Text, terminal: Text {
    if old @is_numbered() {
      @logged(ferry, terminal)
        == (old self).logged(ferry, terminal) + (old event).crossing_of(ferry, terminal)
    }
  }

  @event_count += 1
  @events.insert(@event_count, event)
}

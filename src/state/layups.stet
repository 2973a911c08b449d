// Saves a layup.
part of state

// Has the ferry's next fixes taken as its first. One that has never been heard needs nothing saved.
pub fn State.lay_up(edit self, name: Str) {
  // **Forgotten.** Every terminal starts afresh, no fix is in doubt, and the layup is counted.
  claim every terminal: Text {
    identical(@watch(name, terminal), (old self).watch(name, terminal).laid_up())
  }

  claim if (old @ferries).row(name) is none {
    @ferries.row(name) is none
  } else {
    identical(@ferry(name).timeline(), (old self).ferry(name).timeline().laid_up())
      and @ferry(name).layups == (old self).ferry(name).layups + 1
  }

  // **No event, and no other ferry.**
  claim identical(@events, old @events) and @event_count == old @event_count
  claim every other: Text {
    if other != name { identical(@ferries.row(other), (old @ferries).row(other)) }
  }

  // `rules` relies on this.
  claim if old @is_valid() { @is_valid() and @keeps_alternation_of(old self) }

  _ = @ferries.update(name, ferry => ferry.lay_up())
}

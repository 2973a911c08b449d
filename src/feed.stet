// Takes in the stream of sentences on a ferry's connection. A ferry is sent nothing unless the
// connection is ending, since its equipment may never read.
import tasks
import server/listener
import server/rules
import ./harbor { Harbor }
import ./lines
import ./nmea { Fix }
import ./state { database, State }
import ./turns

const max_batch_size = 256
const idle_timeout = 10m

// Only a later fix counts, so one with a wild date would silence its ferry until that date. This
// leaves room for a server whose clock is a little slow.
const max_time_ahead = 5m

// Why a line that should have been a fix didn't count.
table Discard  | reason: Str {
  bad_checksum | "bad checksum"
  void_fix     | "void fix"
  malformed    | "malformed line"
  in_future    | "dated ahead of this server's clock"
  not_newer    | "no later than the ferry's latest fix"
}

type Feed { ferry: Text, reported: Set<Discard> = Set() }

pub fn receive(edit connection: listener.Connection, ferry: Str, harbor: Harbor) {
  // **Sentences keep their place.** No line is read, or skipped, outside the connection's turn.
  claim before Feed.read_fix(_, _) { turns.has_turn_with(ferry) }

  Log.line("{ferry} connected")
  connection.idle_timeout = idle_timeout
  ticket = turns.take_ticket(ferry)
  var feed = Feed { ferry }
  loop {
    // Closing is the only way to tell the equipment that it should send its backlog again.
    if not feed.take_turn(edit connection, ticket, harbor) {
      return connection.send("ERR try later\n")
    }

    connection.mark_idle()  // A shutdown doesn't wait for the ferry's next sentence.
    if not lines.wait_for_input(edit connection, idle_timeout) { fail listener.EndReason.idle }
  }
}

// Returns whether all that has arrived was saved. If it wasn't, those who are waiting behind this
// connection are refused too.
fn Feed.take_turn(
  edit self,
  edit connection: listener.Connection,
  ticket: turns.Ticket,
  harbor: Harbor,
) -> Bool {
  place = ticket.join_queue()
  if not place.wait_for_turn(forever) {
    place.refuse_those_behind()
    return false
  }

  is_saved = @save_arrived(edit connection, harbor) catch reason {
    if was_cut_off(reason) { place.refuse_those_behind() } else { place.leave() }
    fail reason
  }

  if is_saved { place.leave() } else { place.refuse_those_behind() }
  is_saved
}

// Whether the server ended a connection that may still have had sentences to read. It does that
// when it's short of memory, and by canceling the task when a shutdown runs out of time. Otherwise
// a connection ends only once its input has run out, and by then all of that has been saved.
fn was_cut_off(reason: listener.EndReason) -> Bool { reason is :full or tasks.is_canceled() }

// Saves the lines that have arrived, in batches, so that a backlog doesn't wait for the disk at
// every sentence. It never waits for the ferry, since a dead connection would then hold up the next
// one. Returns false if a batch couldn't be saved.
fn Feed.save_arrived(edit self, edit connection: listener.Connection, harbor: Harbor) -> Bool {
  var fixes = List<Fix>()
  loop {
    while fixes.size < max_batch_size and lines.is_buffered(connection) {
      if @read_fix(edit connection) is some(fix) { fixes.push(fix) }
    }

    if not fixes.is_empty() {
      old_fixes = save(@ferry, fixes, harbor) catch e {
        Log.line("can't save the position of {@ferry}: {e}")
        return false
      }

      if old_fixes > 0 { @report(:not_newer) }
      fixes.clear()
    }

    if not lines.buffer_next(edit connection) { return true }
    connection.mark_idle()
  }
}

fn save(ferry: Str, fixes: [Fix], harbor: Harbor) -> Size {
  claim before State.record(_, name, recorded, judged_by) {
    name == ferry and identical(recorded, fixes) and identical(judged_by, harbor)
  }

  database.change(rules.no_caller(), (state, _) => state.record(ferry, fixes, harbor))
}

// Reads one whole line. If the connection ends partway through one, that part is never looked at.
fn Feed.read_fix(edit self, edit connection: listener.Connection) -> Fix? {
  // **Whole lines.** A fix is what one whole line of this connection says.
  claim before nmea.parse(line) {
    last listener.Connection.read_line(_, _) returned whole and whole == line
  }

  claim if succeeds and result is some(fix) {
    any nmea.parse(_) returned read { identical(read, fix) }
  }

  // A good line is dropped only if it's dated over five minutes ahead of the clock.
  claim if succeeds and result is none {
    after listener.Connection.read_line(_, _) returned line {
      if nmea.parse(line) returns fix {
        any Clock.now() returned now { fix.time - now > 5m }
      }
    }
  }

  line = lines.read(edit connection) else {
    @report(:malformed)
    return none
  }

  if line.is_empty() { return none }
  fix = nmea.parse(line) catch refusal {
    match refusal {
      :other_sentence => {}
      :bad_checksum => @report(:bad_checksum)
      :void_fix => @report(:void_fix)
      :malformed => @report(:malformed)
    }

    return none
  }

  if fix.time > Clock.now() + max_time_ahead {
    @report(:in_future)
    return none
  }

  fix
}

// Reports only a connection's first of each kind, so that a broken receiver can't flood the log.
fn Feed.report(edit self, discard: Discard) {
  if @reported.add(discard) { Log.line("discarding input from {@ferry}: {discard.reason}") }
}

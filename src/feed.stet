// Takes in the stream of sentences on a ferry's connection. A ferry is sent nothing unless the
// connection is ending, since its equipment may never read.
import server/listener
import server/rules
import ./harbor { Harbor }
import ./nmea { Fix }
import ./state { database, State }

const max_line_size = 1_024  // The standard allows 82 bytes, but precise receivers send more.
const max_batch_size = 256
const idle_timeout = 10m

// Only a later fix counts, so one with a wild date would silence its ferry until that date. This
// leaves room for a server whose clock is a little slow.
const max_time_ahead = 5m

// Why a line that should have been a fix didn't count.
table Discard  | reason: Str {
  bad_checksum | "bad checksum"
  void_fix     | "void fix"
  malformed    | "malformed line"
  in_future    | "dated ahead of this server's clock"
  not_newer    | "no later than the ferry's latest fix"
}

type Feed { ferry: Text, reported: Set<Discard> = Set() }

pub fn receive(edit connection: listener.Connection, ferry: Str, harbor: Harbor) {
  Log.line("{ferry} connected")
  connection.idle_timeout = idle_timeout
  var feed = Feed { ferry }
  loop {
    connection.mark_idle()  // A shutdown doesn't wait for the ferry's next sentence.
    fixes = feed.read_batch(edit connection)
    if fixes.is_empty() { continue }
    old_fixes = save(ferry, fixes, harbor) catch e {
      // Closing is the only way to tell the equipment that it should send its backlog again.
      Log.line("can't save the position of {ferry}: {e}")
      return connection.send("ERR try later\n")
    }

    if old_fixes > 0 { feed.report(:not_newer) }
  }
}

fn save(ferry: Str, fixes: [Fix], harbor: Harbor) -> Size {
  claim before State.record(_, name, recorded, judged_by) {
    name == ferry and identical(recorded, fixes) and identical(judged_by, harbor)
  }

  database.change(rules.no_caller(), (state, _) => state.record(ferry, fixes, harbor))
}

// Waits for one line, and takes the others that have already arrived, so that a backlog doesn't
// wait for the disk at every sentence. It never holds a fix while it waits for more.
fn Feed.read_batch(edit self, edit connection: listener.Connection) -> List<Fix> {
  var fixes = List<Fix>()
  loop {
    if @read_fix(edit connection) is some(fix) { fixes.push(fix) }
    if fixes.size == max_batch_size or not connection.buffered().has('\n') { return fixes }
  }
}

// Reads one whole line. If the connection ends partway through one, that part is never looked at.
fn Feed.read_fix(edit self, edit connection: listener.Connection) -> Fix? {
  // **Whole lines.** A fix is what one whole line of this connection says.
  claim before nmea.parse(line) {
    last listener.Connection.read_line(_, _) returned whole and whole == line
  }

  claim if succeeds and result is some(fix) {
    any nmea.parse(_) returned read { identical(read, fix) }
  }

  // A good line is dropped only if it's dated over five minutes ahead of the clock.
  claim if succeeds and result is none {
    after listener.Connection.read_line(_, _) returned line {
      if nmea.parse(line) returns fix {
        any Clock.now() returned now { fix.time - now > 5m }
      }
    }
  }

  line = connection.read_line(max_line_size) catch :too_long {
    connection.skip_line()
    @report(:malformed)
    return none
  }

  if line.is_empty() { return none }
  fix = nmea.parse(line) catch refusal {
    match refusal {
      :other_sentence => {}
      :bad_checksum => @report(:bad_checksum)
      :void_fix => @report(:void_fix)
      :malformed => @report(:malformed)
    }

    return none
  }

  if fix.time > Clock.now() + max_time_ahead {
    @report(:in_future)
    return none
  }

  fix
}

// Reports only a connection's first of each kind, so that a broken receiver can't flood the log.
fn Feed.report(edit self, discard: Discard) {
  if @reported.add(discard) { Log.line("discarding input from {@ferry}: {discard.reason}") }
}

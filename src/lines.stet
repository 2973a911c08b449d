// Reads whole lines from a ferry's connection. A line that's too long is dropped, however long it
// is, and the lines behind it are read as usual.
import tasks
import server/listener

const max_size = 1_024  // The standard allows 82 bytes, but precise receivers send more.

// A line may be longer than the connection's memory, so only this much of one is held while its end
// is looked for. Any amount will do that `read` would still find too long.
const max_held = 2 * max_size

pub fn is_buffered(connection: listener.Connection) -> Bool { connection.buffered().has('\n') }

// Takes the input that the system already has, until a whole line is buffered, and drops any of
// that line beyond `max_held`. Returns false if the input runs out first.
pub fn buffer_next(edit connection: listener.Connection) -> Bool {
  // A turn ends only once the system has had no more input to give.
  claim if succeeds and not result {
    last listener.Connection.wait_for_more_input_or(_, _, _, _) returned end and end is not :input
  }

  // Only part of an unfinished line is dropped, and what's left is still too long to be read, even
  // if its last byte is the CR of its ending.
  claim before listener.Connection.skip(reader, count) {
    not reader.buffered().has('\n') and reader.buffered().size - count > max_size + 1
  }

  while not is_buffered(connection) {
    excess = connection.buffered().size - max_held
    if excess > 0 { connection.skip(excess) }
    if not wait_for_input(edit connection, 0s) { return false }
  }

  true
}

// Returns the next line without its ending. If it's too long, drops it and returns none.
pub fn read(edit connection: listener.Connection) -> List<u8>? {
  connection.read_line(max_size) catch :too_long {
    connection.skip_line()
    return none
  }
}

// Returns whether more input came in time. It may not be a whole line.
pub fn wait_for_input(edit connection: listener.Connection, timeout: Duration) -> Bool {
  connection.wait_for_more_input_or(tasks.Notify.new(), timeout, () => false) is :input
}

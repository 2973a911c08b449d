// ferrylog --listen HOST:PORT [--data DIR]
//
// Keeps a harbor office's log of ferry arrivals and departures. README.md describes the protocol.
import cli
import net
import system
import tasks
import server/config
import server/listener
import server/saved_state
import server/saved_state_disk
import ./state { database }
import ./talk

data Options is cli.Cli {
  listen: net.Address,  // where the ferries and the office connect
  data: cli.File?,      // the folder that holds the log (data by default)
}

fn run_listener(address: net.Address, access: talk.Access) {
  has_listened = listener.serve(
    address.host,
    address.port,
    talk.options,
    port => Console.line("listening on {address.line_with_port(port)}"),
    connection => talk.handle_connection(edit connection, access),
    talk.send_goodbye,
  )
  if not has_listened { tasks.quit(1) }
}

// The exit code is 2 for a bad setting, 3 if the data is in use, 4 if it's damaged, and 1 for any
// other failure.
fn main() {
  system.private_file_modes()  // so that this machine's other users can't read what it saves
  options = cli.read<Options>("ferrylog")
  access = talk.Access { office: config.tokens_from_env("OFFICE_TOKENS") }
  data: Path = options.data?.path() else "data"
  with saved_state.Store = saved_state_disk.open_in(database, data) {
    database.upkeep().run(() => run_listener(options.listen, access))
  }
}

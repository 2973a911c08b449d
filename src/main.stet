// ferrylog --listen HOST:PORT --harbor FILE [--data DIR]
//
// Keeps a harbor office's log of ferry arrivals and departures. README.md describes the protocol.
import cli
import net
import settings
import system
import tasks
import server/config
import server/http
import server/listener
import server/saved_state
import server/saved_state_disk
import ./feed
import ./harbor { Harbor }
import ./nmea
import ./state { database }
import ./talk

// Only a connection reaches the saved state, so the claims of `handle_connection` cover every way
// in. The other two are the store's own upkeep.
claim never uses saved_state.Store except [
  talk.handle_connection,
  http.Upkeep.run,
  saved_state.Database.attend,
]

// Sentences are read in one place, whose claims say that each was a whole line.
claim never uses nmea.parse except [feed.Feed.read_fix]

data Options is cli.Cli {
  listen: net.Address,  // where the ferries and the office connect
  harbor: cli.File,     // the JSON file that lists the terminals
  data: cli.File?,      // the folder that holds the log (data by default)
}

fn read_access() -> talk.Access {
  // Each kind of caller is checked against its own variable's tokens.
  claim if succeeds {
    was_read_from("FERRY_TOKENS", result.ferries) and was_read_from("OFFICE_TOKENS", result.office)
  }

  ferries = config.tokens_from_env("FERRY_TOKENS")
  office = config.tokens_from_env("OFFICE_TOKENS")
  if ferries.overlaps(office) {
    fail config.exit_error(2, "FERRY_TOKENS and OFFICE_TOKENS can't share a token")
  }

  talk.Access { ferries, office }
}

spec fn was_read_from(variable: Str, tokens: config.Tokens) -> Bool {
  any config.tokens_from_env(name) returned read { name == variable and identical(read, tokens) }
}

fn run_listener(address: net.Address, access: talk.Access, harbor: Harbor) {
  has_listened = listener.serve(
    address.host,
    address.port,
    talk.options,
    port => Console.line("listening on {address.line_with_port(port)}"),
    connection => talk.handle_connection(edit connection, access, harbor),
    talk.send_goodbye,
  )
  if not has_listened { tasks.quit(1) }
}

// The exit code is 2 for a bad setting, 3 if the data is in use, 4 if it's damaged, and 1 for any
// other failure.
fn main() {
  system.private_file_modes()  // so that this machine's other users can't read what it saves
  options = cli.read<Options>("ferrylog")
  harbor = settings.json_file<Harbor>(options.harbor.path())
  access = read_access()
  data: Path = options.data?.path() else "data"
  with saved_state.Store = saved_state_disk.open_in(database, data) {
    database.upkeep().run(() => run_listener(options.listen, access, harbor))
  }
}

// Reads a connection's first line, which says who is calling and why, and hands the connection on.
import net
import tasks
import server/auth_throttle
import server/config
import server/listener
import server/saved_state
import ./feed
import ./harbor { Harbor }
import ./office
import ./span { Span }
import ./state { State }
import ./turns

const max_greeting_size = 1_024
const greeting_timeout = 10s

pub const options: listener.Options = listener.Options {
  shutdown_timeout: 4s,
  queues_new_callers: false,  // That queue can start a ferry's connections out of order.
  limits: tasks.Limits { cpu: :per_slice(10s), memory: 16 << 20 },
}

// Who may connect.
pub data Access { ferries: config.Tokens, office: config.Tokens }

type Greeting =
  | ferry(token: Text)
  | log(token: Text, after: Int)
  | trips(token: Text, span: Span)
  | layup(token: Text, ferry: Text)

fn parse_greeting(line: [u8]) -> Greeting? {
  text = try line.utf8()
  match text.words().list() {
    ["FERRY", token] => :ferry(token)
    ["LOG", token] => :log(token, 0)
    ["LOG", token, after] => :log(token, try after.parse_digits(10))
    ["TRIPS", token, from, to] => :trips(token, try span.parse(from, to))
    ["LAYUP", token, _, ..] => :layup(token, after_first_word(after_first_word(text)).trim())
    else => none
  }
}

fn after_first_word(text: Str) -> Str {
  trimmed = text.trim_start()
  trimmed[(trimmed.words().first()?.size else 0)..]
}

pub fn handle_connection(edit connection: listener.Connection, access: Access, harbor: Harbor) {
  // **Only its own token moves a ferry.**
  claim before State.record(_, name, _, _) { has_token_of(name, access.ferries) }

  // **Only the office lays up a ferry,** and only the one that it named.
  claim before office.lay_up(_, _) { has_token_in(access.office) }
  claim before State.lay_up(_, name) { has_token_in(access.office) and was_named(name) }

  // **Nobody jumps the queue.** A ferry is moved or laid up only in the caller's turn with it.
  claim before feed.save(name, _, _) { turns.has_turn_with(name) }
  claim before office.save_layup(name) { turns.has_turn_with(name) }

  // **Only the office's token reads the log.** Anyone else is sent nothing but these fixed lines.
  claim before office.send_log(_, _) { has_token_in(access.office) }
  claim before office.send_trips(_, _) { has_token_in(access.office) }
  claim before listener.Connection.send(_, bytes) {
    has_token_in(access.office)
      or bytes == "ERR bad first line\n"
      or bytes == "ERR wrong token\n"
      or bytes == "ERR try later\n"
  }

  // There's no other way to the saved state, or to the caller.
  claim never uses Net.write except [
    listener.Connection.send,
    listener.Connection.read_line,
    listener.Connection.skip_line,
    listener.Connection.wait_for_more_input_or,
  ]
  claim never uses saved_state.Store except [
    feed.save,
    office.send_log,
    office.send_trips,
    office.save_layup,
  ]

  let_open_connections_go_first()
  connection.mark_idle()  // A shutdown doesn't wait for a caller that hasn't said anything.
  line = tasks.limit_waits(greeting_timeout, () => connection.read_line(max_greeting_size))
  greeting = parse_greeting(line) else return connection.send("ERR bad first line\n")
  match greeting {
    :ferry(token) => {
      ferry = check_token(edit connection, token, access.ferries) else return
      feed.receive(edit connection, ferry, harbor)
    }
    :log(token, after) => {
      if check_token(edit connection, token, access.office) is none { return }
      office.send_log(edit connection, after)
    }
    :trips(token, asked) => {
      if check_token(edit connection, token, access.office) is none { return }
      office.send_trips(edit connection, asked)
    }
    :layup(token, ferry) => {
      if check_token(edit connection, token, access.office) is none { return }
      if not access.ferries.has(ferry) { return connection.send("ERR unknown ferry\n") }
      office.lay_up(edit connection, ferry)
    }
  }
}

// A listener that's been held up accepts its new callers before it hears what the open connections
// were sent meanwhile. A caller whose first line is already here would then never wait, and would
// join the queue ahead of a backlog that came before it. Any sleep, even of no time, is a wait, in
// which the server polls its sockets and runs the connections that have input. `tasks.yield_now`
// won't do, since it waits only once a task has run for a millisecond. test/queuing.py checks this.
fn let_open_connections_go_first() { _ = tasks.sleep(0s) }

// Returns the name of the token's owner, or none after telling the caller that it's refused.
fn check_token(edit connection: listener.Connection, token: Str, tokens: config.Tokens) -> Text? {
  match auth_throttle.verify_token_text(connection.socket, token, tokens) {
    :valid(name) => return name
    :invalid => connection.send("ERR wrong token\n")
    :try_later => connection.send("ERR try later\n")
  }

  none
}

pub fn send_goodbye(socket: net.Conn, reason: listener.EndReason) {
  // The listener calls this for any caller, outside `handle_connection` and its claims.
  claim before Net.write(_, bytes) {
    bytes == "ERR try later\n" or bytes == "ERR bad first line\n"
  }

  match reason {
    :full | :draining => _ = Net.write(socket, "ERR try later\n")
    :too_long => _ = Net.write(socket, "ERR bad first line\n")
    :idle | :stopped(_) | :closed | :aborted => {}
  }
}

// ## Terms for the claims

// The token on the caller's first line is this ferry's.
spec fn has_token_of(ferry: Str, ferries: config.Tokens) -> Bool {
  any auth_throttle.verify_token_text(_, token, tokens) returned :valid(owner) {
    owner == ferry and identical(tokens, ferries) and was_sent(token)
  }
}

// The token on the caller's first line is one of these.
spec fn has_token_in(office_tokens: config.Tokens) -> Bool {
  any auth_throttle.verify_token_text(_, token, tokens) returned :valid(_) {
    identical(tokens, office_tokens) and was_sent(token)
  }
}

spec fn was_named(ferry: Str) -> Bool {
  any parse_greeting(_) returned greeting { greeting is some(:layup(_, named)) and named == ferry }
}

spec fn was_sent(token: Str) -> Bool {
  any parse_greeting(_) returned greeting {
    greeting is some(:ferry(sent) | :log(sent, _) | :trips(sent, _) | :layup(sent, _))
      and sent == token
  }
}

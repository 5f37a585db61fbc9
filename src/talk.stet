// Handles one connection: it signs the client in, and then runs its commands.
import net
import tasks
import server/auth_throttle
import server/config
import server/listener
import server/rate
import ./archive
import ./board { Session }
import ./live
import ./name { Name }
import ./patience { Patience }
import ./protocol { Command }
import ./refusal { Refusal }

const max_line_size = 4_096
const sign_in_time = 30s

// These keep one extension from filling the disk with history, or another's outbox with notices.
const pace = rate.Rate { name: "call changes", n: 600, per: 1m }
const sign_in_pace = rate.Rate { name: "sign-ins", n: 60, per: 1m }

pub const options: listener.Options = listener.Options {
  idle_timeout: sign_in_time,  // This only applies until the client has signed in.
  shutdown_timeout: 4s,
}

// However the connection ends, even in a panic, dropping this signs its session out.
unique type SignedIn { session: Session } cleanup sign_out(session)

fn sign_out(session: Session) -> Text { live.change(board => board.sign_out(session)) }

pub fn handle_connection(edit connection: listener.Connection, tokens: config.Tokens) {
  name = authenticate(edit connection, tokens) else return
  if not rate.spend(sign_in_pace, name, 1) { return connection.send("BYE slow_down\n") }

  signed_in = SignedIn { session: live.change(board => board.sign_in(name)) }
  connection.send("OK {name}\n")

  // A phone may be silent all day. TCP keepalive drops a dead one.
  connection.idle_timeout = forever
  serve(edit connection, signed_in.session) catch reason {
    // The client may still be reading, and is owed the lines that were accepted for it.
    if reason is :closed | :draining {
      connection.send(sign_out(signed_in.session))
      connection.flush()
      connection.mark_idle()
    }

    fail reason
  }
}

// A client gets one try, since it may be guessing, or speaking some other protocol.
fn authenticate(edit connection: listener.Connection, tokens: config.Tokens) -> Name? {
  connection.mark_idle()

  // The idle timeout isn't enough, since each byte starts it again.
  hello = tasks.limit_waits(sign_in_time, () => connection.read_line(max_line_size))
  token = protocol.parse_hello(hello) else {
    connection.send("BYE hello_first\n")
    return none
  }

  match auth_throttle.verify_token_text(connection.socket, token, tokens) {
    :valid(name) => return Name.of(name) else panic("main has checked the names")
    :invalid => connection.send("BYE bad_token\n")
    :try_later => connection.send("BYE try_later\n")
  }

  none
}

fn serve(edit connection: listener.Connection, session: Session) {
  // The only way to wait for the client's input is one that also wakes for the session's output.
  claim never uses network.io except [
    listener.Connection.read_line_or,
    listener.Connection.send,
    listener.Connection.flush,
    listener.Connection.wait_for,
  ]

  claim before listener.Connection.wait_for(_, _, timeout, _) { timeout == 0s }

  var patience = Patience()

  // A second sign-in may have notices waiting already.
  if not send_output(edit connection, session) { return }
  loop {
    reply = {
      line = next_line(edit connection, session) else return
      run(edit connection, session, protocol.parse(line), edit patience)
    } catch Refusal(refusal) {
      "ERR {refusal.name}\n"
    }

    // A command's notices go out before its reply.
    if not send_output(edit connection, session) { return }
    patience.renew_if_no_more_input(edit connection)
    connection.send(reply)
  }
}

// Sends what's in the session's outbox, and returns false if that ended with a goodbye.
fn send_output(edit connection: listener.Connection, session: Session) -> Bool {
  output = live.change(board => board.take_output(session))
  connection.send(output.text)
  not output.is_last
}

// Sends the session's output while it waits, and returns none after a goodbye. A line that's too
// long is dropped a piece at a time, and refused once it ends.
fn next_line(edit connection: listener.Connection, session: Session) -> List<u8>? {
  var is_too_long = false
  loop {
    connection.mark_idle()
    line = connection.read_line_or(
      max_line_size,
      live.output_signal(session),
      () => live.read(board => board.has_output(session)),
    ) catch :too_long {
      connection.skip(max_line_size)
      is_too_long = true
      none
    }

    if line is not none {
      if is_too_long { fail Refusal.too_long }
      return line
    }

    if not send_output(edit connection, session) { return none }
  }
}

// Returns the reply, or the end of one that has been sent in parts.
fn run(
  edit connection: listener.Connection,
  session: Session,
  command: Command,
  edit patience: Patience,
) -> Text {
  if command.is_limited() and not rate.spend(pace, session.name, 1) { fail Refusal.slow_down }

  // These wait for the disk, and `send` holds output back while more commands are waiting.
  if command is :calls(_) | :history(_) { connection.flush() }

  match command {
    :dial(callee) => live.change(board => board.dial(session, callee))
    :operator => live.change(board => board.call_operator(session))
    :ready => live.change(board => board.end_rest(session))
    :act(action, call_id) => live.change(board => board.act(session, action, call_id))
    :say(text, only_to) => live.change(board => board.say(session, text, only_to))
    :quit => live.change(board => board.quit(session))
    :calls(before_id) =>
      archive.list_calls(session, before_id, edit patience, line => connection.send("{line}\n"))
    :history(call_id) =>
      archive.tell_history(session, call_id, edit patience, line => connection.send("{line}\n"))
    :status => return listing(live.read(board => board.status(session)))
    :lot => return listing(live.read(board => board.parking_lot(session)))
    :queue => return listing(live.read(board => board.queued_calls(session)))
    :who => return listing(live.read(board => board.who_is_here(session)))
  }

  "OK\n"
}

fn listing(lines: [Text]) -> Text { lines.map(line => "{line}\n").join("") + "OK\n" }

pub fn send_goodbye(socket: net.Conn, reason: listener.EndReason) {
  match reason {
    :full => _ = Net.write(socket, "BYE full\n")
    :draining => _ = Net.write(socket, "BYE shutdown\n")
    :idle => _ = Net.write(socket, "BYE idle\n")
    :too_long => _ = Net.write(socket, "BYE too_long\n")
    :stopped(_) | :closed | :aborted => {}
  }
}

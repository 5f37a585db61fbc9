// Handles one connection: it signs the client in, and then runs its commands.
import net
import shared_state
import tasks
import server/auth_throttle
import server/config
import server/listener
import ./board { Session, Switchboard }
import ./name { Name }
import ./protocol { Command }
import ./refusal { Refusal }

const max_line_size = 4_096

pub const options: listener.Options = listener.Options {
  idle_timeout: 30s,  // This only applies until the client has signed in.
  shutdown_timeout: 4s,
}

// However the connection ends, even in a panic, dropping this signs its session out.
unique type SignedIn { session: Session } cleanup sign_out(session)

fn sign_out(session: Session) {
  shared_state.change(Switchboard, (board, _) => board.sign_out(session))
}

pub fn handle_connection(edit connection: listener.Connection, tokens: config.Tokens) {
  name = authenticate(edit connection, tokens) else return
  session = shared_state.change(Switchboard, (board, _) => board.sign_in(name))
  signed_in = SignedIn { session }
  connection.send("OK {name}\n")

  // A phone may be silent all day. TCP keepalive drops a dead one.
  connection.idle_timeout = forever
  serve(edit connection, signed_in.session)
}

// A client gets one try, since it may be guessing, or speaking some other protocol.
fn authenticate(edit connection: listener.Connection, tokens: config.Tokens) -> Name? {
  connection.mark_idle()
  token = protocol.parse_hello(connection.read_line(max_line_size)) else {
    connection.send("BYE hello_first\n")
    return none
  }

  match auth_throttle.verify_token_text(connection.socket, token, tokens) {
    :valid(name) => return Name.of(name) else panic("main has checked the names")
    :invalid => connection.send("BYE bad_token\n")
    :try_later => connection.send("BYE try_later\n")
  }

  none
}

fn serve(edit connection: listener.Connection, session: Session) {
  loop {
    connection.mark_idle()
    reply = {
      command = protocol.parse(next_line(edit connection))
      if command is :quit { return connection.send("BYE quit\n") }
      run(session, command)
    } catch Refusal(refusal) {
      "ERR {refusal.name}\n"
    }

    connection.send(reply)
  }
}

fn next_line(edit connection: listener.Connection) -> List<u8> {
  connection.read_line(max_line_size) catch :too_long {
    connection.skip_line()
    fail Refusal.too_long
  }
}

// Returns the reply.
fn run(session: Session, command: Command) -> Text {
  shared_state.read(Switchboard, board => board.check_live(session))
  match command {
    :who =>
      listing(shared_state.read(Switchboard, board => board.signed_in()).map(name => "HERE {name}"))
    :quit => ""
  }
}

fn listing(lines: [Text]) -> Text { lines.map(line => "{line}\n").join("") + "OK\n" }

pub fn send_goodbye(socket: net.Conn, reason: listener.EndReason) {
  match reason {
    :full => _ = Net.write(socket, "BYE full\n")
    :draining => _ = Net.write(socket, "BYE shutdown\n")
    :idle => _ = Net.write(socket, "BYE idle\n")
    :too_long => _ = Net.write(socket, "BYE too_long\n")
    :stopped(_) | :closed | :aborted => {}
  }
}

// A switchboard for text calls. README.md describes its options and its protocol.
import cli
import net
import system
import tasks
import server/config
import server/listener
import server/saved_state
import server/saved_state_disk
import ./archive { database }
import ./board { Board, Policy }
import ./call_queue { CallQueue }
import ./live
import ./moves  // Nothing calls it, but this makes its proofs part of the program's.
import ./name { Name }
import ./outbox { Outboxes }
import ./talk
import ./unsaved { Unsaved }

// An outbox only gets a line that was said, a notice about a call, or a goodbye.
claim never uses Board.tell except [Board.relay, Board.move_call, Board.open_session]
claim never uses Board.relay except [Board.say]
claim never uses Outboxes.add except [Board.tell]
claim never uses Outboxes.push except [Outboxes.add, Outboxes.close]

// Only a command, a sign-out, a timeout, a ring from the queue or a stop moves a call to a new
// stage.
claim never uses Board.move_call except [Board.dial, Board.call_operator, Board.apply, Board.stop]
claim never uses Board.apply except [Board.carry_out, Board.impose]
claim never uses Board.carry_out except [Board.act]

claim never uses Board.impose except [
  Board.leave_calls,
  Board.sound_due_alarms,
  Board.ring_attendants,
]

claim never uses Board.leave_calls except [Board.sign_in, Board.leave]
claim never uses Board.leave except [Board.sign_out, Board.quit]

// Only a sign-in starts a ring again.
claim never uses Board.restart_rings except [Board.sign_in]

// Nothing else changes a place in the queue, or adds to the history.
claim never uses CallQueue.join except [Board.move_call]
claim never uses CallQueue.remove except [Board.move_call]
claim never uses Unsaved.add except [Board.move_call]

data Options is cli.Cli {
  listen: net.Address,     // where extensions connect
  fallback: Name,          // who gets a returning call if its sender has gone or doesn't answer
  attendants: Text?,       // who answers the queue, as in desk,eve
  ring_time: Wait = 30s,   // how long a phone rings
  park_time: Wait = 2m,    // how long a call stays parked before it returns
  queue_time: Wait = 10m,  // how long a call stays in the queue before it ends
}

type Wait = Duration where 1s <= it <= 24h

// The exit code is 2 for a bad setting, 3 if the data is in use, 4 if it's damaged, and 1 for any
// other failure.
fn main() {
  system.private_file_modes()  // so that this machine's other users can't read what it saves
  options = cli.read<Options>("switchboard")
  tokens = config.tokens_from_env("TOKENS")
  if tokens.names().any(name => Name.of(name) is none) {
    fail config.exit_error(2, "a name in TOKENS has to be 1 to 32 of a-z, 0-9, - and _")
  }

  if not tokens.has(options.fallback) { fail config.exit_error(2, "--fallback isn't in TOKENS") }

  attendants: List<Name> = if options.attendants is some(list) {
    parse_attendants(list, tokens)
  } else {
    []
  }

  policy = Policy {
    fallback: options.fallback,
    attendants: Frozen.of(attendants),
    ring_time: options.ring_time,
    park_time: options.park_time,
    queue_time: options.queue_time,
  }

  with saved_state.Store = saved_state_disk.open(database) {
    with live.Switchboard = live.share(Board(policy, database.state().last_call_id)) {
      database.upkeep().run(() => {
        listen(options.listen, tokens)

        // The shutdown has just ended every call.
        archive.save_waiting()
      })
    }
  }
}

fn parse_attendants(list: Str, tokens: config.Tokens) -> List<Name> {
  var attendants = List<Name>()
  for name in list.split(',') {
    if not tokens.has(name) {
      fail config.exit_error(2, "--attendants has to list names in TOKENS")
    }

    if attendants.has(Name(name)) { fail config.exit_error(2, "--attendants repeats a name") }
    attendants.push(Name(name))
  }

  attendants
}

fn listen(address: net.Address, tokens: config.Tokens) {
  has_listened = listener.serve(
    address.host,
    address.port,
    talk.options,
    port => Console.line("listening on {address.line_with_port(port)}"),
    connection => talk.handle_connection(edit connection, tokens),
    talk.send_goodbye,
    background: () => { _ = tasks.all(live.run_alarms, archive.keep_saving) },
  )
  if not has_listened { tasks.quit(1) }
}

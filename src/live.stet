// Shares one Board among the server's tasks. Changes take effect one after another, and each runs
// on a draft, so a command that's refused, or that panics, leaves the board as it was.
import shared_state { SharedState }
import tasks
import server/listener
import ./board { Board, Session }

pub shared port Switchboard = SharedState<Board>

const output_added = tasks.Notify.new()
const alarm_changed = tasks.Notify.new()

// This is woken when there's history to save, and when some has been saved.
pub const history_changed = tasks.Notify.new()

pub fn share(take board: Board) -> SharedState<Board> {
  shared_state.new(board, Board.visit_tables)
}

// This is woken when the session has lines to send.
pub fn output_signal(session: Session) -> tasks.Notify { output_added.derive(session.id) }

pub fn read<R: Owned, E>(look: pure fn(Board) -> R fails E uses nothing) -> R fails E {
  shared_state.read(Switchboard, board => look(board))
}

pub fn change<R: Owned, E>(apply: pure fn(edit Board) -> R fails E uses nothing) -> R fails E {
  is_stopping = listener.is_stopping()
  shared_state.change(Switchboard, (board, tx) => {
    alarm = board.next_alarm()
    progress = saving_progress(board)
    board.now = Clock.monotonic()
    board.date = Clock.now()

    // Any task may be the first to run after the signal, so each change looks for it.
    if is_stopping { board.stop() }
    result = apply(edit board)
    if board.next_alarm() != alarm { tx.wake_all(alarm_changed) }
    if saving_progress(board) != progress { tx.wake_all(history_changed) }
    for session_id in board.take_sessions_to_wake() { tx.wake_all(output_added.derive(session_id)) }

    result
  })
}

// `history_changed` is woken whenever this changes.
fn saving_progress(board: Board) -> (Bool, Int) {
  (board.unsaved.is_empty(), board.unsaved.saved_count)
}

// Moves calls on as their time runs out, until it's canceled. A panic here ends the server, since
// callers would otherwise wait forever.
pub fn run_alarms() {
  while not tasks.is_canceled() {
    change(board => board.sound_due_alarms())
    alarm = read(board => board.next_alarm())
    delay = if alarm is some(time) { time - Clock.monotonic() } else { forever }
    _ = alarm_changed.wait_until(delay, () => read(board => board.next_alarm()) != alarm)
  }
}

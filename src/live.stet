// Shares one Board among the server's tasks. Changes take effect one after another, and each runs
// on a draft, so a command that's refused, or that panics, leaves the board as it was.
import shared_state { SharedState }
import tasks
import ./board { Board, Session }

pub shared port Switchboard = SharedState<Board>

const output_added = tasks.Notify.new()

pub fn share(take board: Board) -> SharedState<Board> {
  shared_state.new(board, Board.visit_tables)
}

// This is woken when the session has lines to send.
pub fn output_signal(session: Session) -> tasks.Notify { output_added.derive(session.id) }

pub fn read<R: Owned, E>(look: pure fn(Board) -> R fails E uses nothing) -> R fails E {
  shared_state.read(Switchboard, board => look(board))
}

pub fn change<R: Owned, E>(apply: pure fn(edit Board) -> R fails E uses nothing) -> R fails E {
  shared_state.change(Switchboard, (board, tx) => {
    result = apply(edit board)
    for session_id in board.take_sessions_to_wake() { tx.wake_all(output_added.derive(session_id)) }

    result
  })
}

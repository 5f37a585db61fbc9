// How long `CALLS` and `HISTORY` wait for the latest history to be saved. A phone's next command
// has to wait for all the requests ahead of it, so those that it sends at once share one allowance.
// Only a failing disk uses that up, and it's whole again once the phone has had all its replies.
import tasks
import server/listener
import ./live

const max_wait = 2s

// Each connection has its own.
pub type Patience { used: Duration = 0s }

pub fn Patience.new() -> Patience { Patience {} }

// Waits for what has happened so far to be saved, and returns false if it hasn't been in time.
pub fn Patience.wait_for_saves(edit self) -> Bool {
  snapshot = live.read(board => board.unsaved.snapshot())
  began = Clock.monotonic()
  is_saved = live.history_changed.wait_until(
    max_wait - @used,
    () => live.read(board => board.unsaved.has_saved_all_in(snapshot)),
  )

  // A sound disk uses none up, or a long run of requests would be cut short there too.
  if not is_saved or live.read(board => board.unsaved.has_failed_since(snapshot)) {
    @used = min(@used + (Clock.monotonic() - began), max_wait)
  }

  is_saved
}

// Call this just before each reply. Requests were sent at once if each arrived before the reply to
// the one before it went out, so with no more input by now, the next starts afresh.
pub fn Patience.renew_if_no_more_input(edit self, edit connection: listener.Connection) {
  if @used > 0s and not has_more_input(edit connection) { @used = 0s }
}

const never_woken = tasks.Notify.new()

// Input isn't read while a request waits, so this has `wait_for` look at the socket, with no wait.
fn has_more_input(edit connection: listener.Connection) -> Bool {
  if connection.buffered_size() == 0 { _ = connection.wait_for(never_woken, 0s, () => false) }
  connection.buffered_size() > 0
}

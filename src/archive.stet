// Keeps the history on disk. Calls don't wait for it: the board queues its records, and one task
// saves them in order, so the phones go on working while the disk is slow or full.
import tasks
import server/marks
import server/rules
import server/saved_state
import server/store
import ./board { Session }
import ./history { Entry, Record }
import ./live
import ./name { Name }
import ./patience { Patience }
import ./refusal { Refusal }

const batch_size = 1_000
const calls_per_page = 100
const retry_delay = 1s

// When someone last came into a call, and whom they found there.
data Part { at: Moment, other: Name }

pub type State {
  pub readonly last_call_id: Int = 0,
  entries: store.Table<(Int, Int), Entry, store.OnDisk> = store.Table(),  // by call and index
  parts: store.Table<(Text, Int), Part, store.OnDisk> = store.Table(),    // by person and call
}

pub State is store.Tables

pub State is saved_state.Stored {
  fn rules(before: State, after: State, edit tx: saved_state.Tx) {
    tx.guard_rule(
      "a saved call's number isn't used again",
      after.last_call_id >= before.last_call_id,
    )
  }
}

pub const database = saved_state.Database<State>.new()

// ## Saving

// A failed save may have gone through, so this has to be safe to repeat.
fn State.add(edit self, record: Record) {
  @last_call_id = max(@last_call_id, record.call_id)
  @entries.put((record.call_id, record.index), record.entry)
  people = record.entry.stage.people()
  for name in record.newcomers {
    other = people.first_where(person => person != name) else panic("nobody is alone in a call")
    @parts.put((name, record.call_id), Part { at: record.entry.at, other })
  }
}

// Saves records until there are none left.
pub fn save_waiting() {
  loop {
    batch = live.read(board => board.unsaved.oldest(batch_size))
    if batch.is_empty() { return }
    database.change(rules.no_caller(), (state, _) => {
      for record in batch { state.add(record) }
    })

    live.change(board => board.unsaved.mark_saved(batch.size))
  }
}

fn has_unsaved() -> Bool { live.read(board => not board.unsaved.is_empty()) }

// Runs until it's canceled.
pub fn keep_saving() {
  while not tasks.is_canceled() {
    if not live.history_changed.wait_until(forever, has_unsaved) { continue }

    save_waiting() catch e {
      if tasks.is_canceled() { return }
      live.change(board => board.unsaved.mark_save_failed())
      Log.line("can't save the history, and will try again: {e}")
      _ = tasks.sleep(retry_delay)
    }
  }
}

// ## Reading

fn read<T: Copy + Owned>(look: pure fn(State) -> T allowing marks.Rows) -> T fails Refusal {
  store.read_state(database.state(), state => look(state)) catch e {
    Log.line("can't read the history: {e}")
    fail Refusal.history_down
  }
}

// Sends a line for each of the latest calls that the session's extension had a part in.
pub fn list_calls<E>(
  session: Session,
  before_id: Int?,
  edit patience: Patience,
  send: fn(Str) fails E,
) {
  live.read(board => board.check_signed_in(session))
  is_complete = patience.wait_for_saves()
  end = before_id else Int.max_value()
  parts = read(state => {
    state.parts.all()
      .under(session.name)
      .before((session.name, end))
      .reversed()
      .limit(calls_per_page)
      .to_list()
  })

  for ((_, call_id), part) in parts { send("CALL {call_id} {part.at} {part.other}") }

  if not is_complete { fail Refusal.history_down }
}

// Sends a call's history, a batch at a time, since a long call can have any number of entries.
pub fn tell_history<E>(
  session: Session,
  call_id: Int,
  edit patience: Patience,
  send: fn(Str) fails E,
) {
  live.read(board => board.check_signed_in(session))
  is_over = live.read(board => board.is_over(call_id))
  is_complete = patience.wait_for_saves()
  if not read(state => state.parts.has((session.name, call_id))) {
    fail if is_complete { Refusal.no_call } else { Refusal.history_down }
  }

  var reader = history.Reader(session.name), start = 0
  loop {
    from = start
    entries = read(
      state => state.entries.all().under(call_id).from((call_id, from)).limit(batch_size).values()
    )
    for entry in entries {
      if reader.read(entry) is some(line) { send("EVENT {line}") }
    }

    if entries.size < batch_size { break }
    start += batch_size
  }

  if not is_complete { fail Refusal.history_down }

  // The server was killed during the call, or before it had saved the call's end.
  if is_over and not reader.has_ended() { send("INTERRUPTED") }
}

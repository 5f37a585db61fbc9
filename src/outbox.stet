// The lines that each session has yet to be sent. Only a session's own task writes to its socket,
// so its lines stay in order, and a slow reader holds up nobody else.
import shared_state { Queue, Table, Visitor }

// With this many bytes waiting, a reader is behind, and lines said to them are refused.
const backlog_size = 64 << 10

// Notices can't be refused, so a reader who lets this much pile up is disconnected.
const max_size = 1 << 20

type Outbox { lines: Queue<Text> = Queue(), size: Int = 0, is_closed: Bool = false }

// If `is_last` is set, the connection ends after this text.
pub data Output { text: Text, is_last: Bool }

pub type Outboxes {
  by_session: Table<Int, Outbox> = Table(),
  to_wake: List<Int> = [],  // the sessions whose outboxes have just stopped being empty
}

pub fn Outboxes.new() -> Outboxes { Outboxes {} }

pub fn Outboxes.visit(edit self, edit visitor: Visitor) {
  @by_session.visit_with_rows(edit visitor, Outbox.visit)
}

fn Outbox.visit(edit self, edit visitor: Visitor) { @lines.visit(edit visitor) }

pub fn Outboxes.open(edit self, session_id: Int) { @by_session.put(session_id, Outbox {}) }

pub fn Outboxes.add(edit self, session_id: Int, line: Str) {
  if @by_session.at(session_id).size > max_size { return @close(session_id, "too_slow") }
  @push(session_id, line)
}

// The lines that are already waiting are still sent, but no later ones.
pub fn Outboxes.close(edit self, session_id: Int, reason: Str) {
  @push(session_id, "BYE {reason}")
  @by_session.at_to_edit(session_id).is_closed = true
}

fn Outboxes.push(edit self, session_id: Int, line: Str) {
  edit outbox = @by_session.at_to_edit(session_id)
  if outbox.is_closed { return }
  if outbox.size == 0 { @to_wake.push(session_id) }
  outbox.lines.push_back(line)
  outbox.size += line.size + 1
}

// If this is true, the next line that's added won't be dropped.
pub fn Outboxes.has_room(self, session_id: Int) -> Bool {
  claim result == @is_keeping_up(session_id)

  outbox = @by_session.at(session_id)
  not outbox.is_closed and outbox.size < backlog_size
}

// This is for claims. It spells out README.md's 64 KB, so that they check `backlog_size` too.
pub spec fn Outboxes.is_keeping_up(self, session_id: Int) -> Bool {
  @by_session.get(session_id) is some(outbox) and not outbox.is_closed and outbox.size < 65_536
}

pub fn Outboxes.has_output(self, session_id: Int) -> Bool { @by_session.at(session_id).size > 0 }

pub fn Outboxes.take_output(edit self, session_id: Int) -> Output {
  edit outbox = @by_session.at_to_edit(session_id)
  var text = ""
  while outbox.lines.pop_front() is some(line) { text.add("{line}\n") }
  outbox.size = 0
  Output { text, is_last: outbox.is_closed }
}

// Returns what was still waiting. It's safe to repeat this.
pub fn Outboxes.remove(edit self, session_id: Int) -> Text {
  if not @by_session.has(session_id) { return "" }
  rest = @take_output(session_id)
  @by_session.remove(session_id)
  rest.text
}

pub fn Outboxes.take_sessions_to_wake(edit self) -> List<Int> { replace(edit @to_wake, []) }

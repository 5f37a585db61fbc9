// The switchboard's live state: who is signed in, the calls in progress, and the lines waiting to
// go out. This file has that state and what always holds of it. Its parts apply the rules in
// stage.stet to each call, and have the rules that span calls.
import shared_state { PriorityQueue, Table, Visitor }
import ./call_queue { CallQueue }
import ./history { Entry, Record }
import ./name { Name }
import ./notice
import ./outbox { Outboxes, Output }
import ./promises
import ./refusal { Refusal }
import ./stage { Action, Cause, Cover, Event, Stage, Timer }
import ./terms {
  are_connected, has_left, is_caller_held_or_swapped_to, is_caller_in_consultation,
  is_caller_left_waiting, is_done_by, is_in_queue, on_hold_with, takes_part,
}
import ./unsaved { Unsaved }

part board_alarms, board_changes, board_commands, board_extensions, board_lists
part board_queue, board_sessions, board_speech, board_terms, board_who

// One sign-in of an extension. The id tells it from a later sign-in that replaces it.
pub data Session { name: Name, id: Int }

data Extension {
  session_id: Int,
  call_ids: List<Int> = [],     // the calls that it has a part in, in the order that it joined them
  ringing_ids: List<Int> = [],  // those that are ringing it, in the order that they began to
  latest_id: Int? = none,       // the last call to take up its line, which may since have ended
  last_offer: Int = 0,          // the number of the queue's latest ring here, or 0 before the first
  rests_until: MonotonicTime = MonotonicTime.distant_past(),
}

type Call { stage: Stage, deadline: MonotonicTime?, entry_count: Int }
  // The proofs in promises.stet take this as given.
  claim @stage.is_valid()
  claim (@deadline is none) == (@stage.timer() is none)

pub data Policy {
  fallback: Name,
  attendants: Frozen<List<Name>>,
  ring_time: Duration,
  park_time: Duration,
  queue_time: Duration,
}

pub type Board {
  policy: Policy,
  // Set both of these before each change. Deadlines use the first, and the history the second.
  pub now: MonotonicTime = MonotonicTime.distant_past(),
  pub date: Moment = Moment.epoch(),
  extensions: Table<Name, Extension> = Table(),  // only those that are signed in
  calls: Table<Int, Call> = Table(),             // only those that haven't ended
  // Each deadline or end of a rest, and the call that it came from. An entry stays until it's due,
  // even if the call has moved on.
  alarms: PriorityQueue<(MonotonicTime, Int)> = PriorityQueue(),
  queue: CallQueue = CallQueue(),
  outboxes: Outboxes = Outboxes(),
  is_stopped: Bool = false,
  session_count: Int = 0,
  offer_count: Int = 0,
  last_call_id: Int,
  pub unsaved: Unsaved = Unsaved(),
}
  // Everyone in a call is signed in, and their extension knows of it. It can only name one call as
  // the one on its line, so nobody is on two.
  claim every id: Int, name: Name {
    is_tracked(@extensions.get(name), name, id, stage_of(@calls, id))
  }

  // The queue has just the calls that are at one of its stages.
  claim every id: Int {
    (@queue.deadline(id) is not none) == is_in_queue(stage_of(@calls, id))
  }

  // A call that's ringing nobody in the queue only times out when its time there is up.
  claim every id: Int {
    if stage_of(@calls, id) is :queued(_, _) { @calls.get(id)?.deadline == @queue.deadline(id) }
  }

  claim every id: Int, name: Name {
    knows_if_rung(@extensions.get(name), name, id, stage_of(@calls, id))
  }

  // No two extensions share an outbox.
  claim every name: Name {
    @extensions.get(name) is not some(mine) or mine.session_id <= @session_count
  }
  claim every a: Name, b: Name {
    if @extensions.get(a) is some(first) and @extensions.get(b) is some(second) {
      a == b or first.session_id != second.session_id
    }
  }

  // A new call can't take the number of one that's in progress.
  claim every id: Int {
    if id > @last_call_id { not @calls.has(id) }
  }

  // After a stop, there's never another call for anyone to have a part in.
  claim every id: Int {
    if @is_stopped { not @calls.has(id) }
  }
  claim every pub method { @is_stopped or not old @is_stopped }

  // Nothing but these three commands puts anyone on a call, and they only put their own sender on.
  claim every pub method except [dial, call_operator, act] {
    takes_no_line(old @calls, @calls, none)
  }

  // Only these can part two people, and but for a stop, only if one of the two is behind it.
  claim every pub method except [act, sign_in, sign_out, quit, stop] {
    parts_nobody(old @calls, @calls, none)
  }

pub fn Board.new(policy: Policy, last_call_id: Int) -> Board { Board { policy, last_call_id } }

pub fn Board.visit_tables(edit self, edit visitor: Visitor) {
  @extensions.visit(edit visitor)
  @calls.visit(edit visitor)
  @alarms.visit(edit visitor)
  @queue.visit(edit visitor)
  @outboxes.visit(edit visitor)
  @unsaved.visit(edit visitor)
}

// ## Looking things up

fn Board.is_live(self, session: Session) -> Bool {
  @extensions.get(session.name)?.session_id == session.id
}

// Every command starts here, since a connection can outlast its session.
pub fn Board.check_signed_in(self, session: Session) {
  if not @is_live(session) { fail Refusal.signed_out }
}

// The call that takes up the session's line, if there is one.
fn Board.call_on_line(self, session: Session) -> Int? {
  claim succeeds == is_signed_in(@extensions, session)
  claim if succeeds {
    every id: Int {
      stage_of(@calls, id).occupies(session.name) == (result == id)
    }
  }

  @check_signed_in(session)
  @line_of(session.name)
}

fn Board.line_of(self, name: Name) -> Int? {
  call_id = try @extensions.at(name).latest_id
  if (try @calls.get(call_id)).stage.occupies(name) { call_id } else { none }
}

pub fn Board.is_over(self, call_id: Int) -> Bool {
  call_id <= @last_call_id and not @calls.has(call_id)
}

// ## Output

fn Board.tell(edit self, name: Name, line: Str) {
  // The line goes into that person's outbox, once and unchanged, and into no other.
  claim before Outboxes.add(_, id, added) {
    (old @extensions).get(name)?.session_id == id and added == line
  }

  claim Outboxes.add.calls.size == 1

  @outboxes.add(@extensions.at(name).session_id, line)
}

pub fn Board.has_output(self, session: Session) -> Bool { @outboxes.has_output(session.id) }

pub fn Board.take_output(edit self, session: Session) -> Output {
  @outboxes.take_output(session.id)
}

pub fn Board.take_sessions_to_wake(edit self) -> List<Int> { @outboxes.take_sessions_to_wake() }

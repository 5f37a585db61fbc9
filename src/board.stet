// The switchboard's live state: who is signed in, the calls in progress, and the lines waiting to
// go out. It applies the rules in stage.stet to each call, and has the rules that span calls.
import shared_state { PriorityQueue, Queue, Table, Visitor }
import ./call_queue { CallQueue }
import ./history { Entry, Record }
import ./name { Name }
import ./notice
import ./outbox { Outboxes, Output }
import ./promises
import ./refusal { Refusal }
import ./stage { Action, Cause, Cover, Event, Stage, Timer }
import ./terms {
  are_connected, held_by, is_done_by, is_in_queue, is_kept_out, is_waiting_caller, takes_part,
}

part board_commands, board_lists, board_queue, board_sessions, board_speech, board_terms, board_who

// With this many records waiting for the disk, no new waits begin, so that none has to be dropped.
const max_unsaved = 100_000

// One sign-in of an extension. The id tells it from a later sign-in that replaces it.
pub data Session { name: Name, id: Int }

data Extension {
  session_id: Int,
  call_ids: List<Int> = [],     // the calls that it has a part in, in the order that it joined them
  ringing_ids: List<Int> = [],  // those that are ringing it, in the order that they began to
  latest_id: Int? = none,       // the last call to take up its line, which may since have ended
  last_offer: Int = 0,          // the number of the queue's latest ring here, or 0 before the first
  rests_until: MonotonicTime = MonotonicTime.distant_past(),
}

type Call { stage: Stage, deadline: MonotonicTime?, entry_count: Int }
  // The proofs in promises.stet take this as given.
  claim @stage.is_valid()
  claim (@deadline is none) == (@stage.timer() is none)

pub data Policy {
  fallback: Name,
  attendants: Frozen<List<Name>>,
  ring_time: Duration,
  park_time: Duration,
  queue_time: Duration,
}

fn Policy.time_for(self, timer: Timer) -> Duration {
  match timer {
    :ring(_) | :ring_back(_) => @ring_time
    :park => @park_time
    :queue => @queue_time
  }
}

pub type Board {
  policy: Policy,
  // Set both of these before each change. Deadlines use the first, and the history the second.
  pub now: MonotonicTime = MonotonicTime.distant_past(),
  pub date: Moment = Moment.epoch(),
  extensions: Table<Name, Extension> = Table(),  // only those that are signed in
  calls: Table<Int, Call> = Table(),             // only those that haven't ended
  // Each deadline or end of a rest, and the call that it came from. An entry stays until it's due,
  // even if the call has moved on.
  alarms: PriorityQueue<(MonotonicTime, Int)> = PriorityQueue(),
  queue: CallQueue = CallQueue(),
  outboxes: Outboxes = Outboxes(),
  is_stopped: Bool = false,
  session_count: Int = 0,
  offer_count: Int = 0,
  last_call_id: Int,
  unsaved: Queue<Record> = Queue(),
  pub readonly saved_count: Int = 0,
  last_failure: Int? = none,  // what `saved_count` was when a save last failed
}
  // Everyone in a call is signed in, and their extension knows of it. It can only name one call as
  // the one on its line, so nobody is on two.
  claim every id: Int, name: Name {
    is_tracked(@extensions.get(name), name, id, stage_of(@calls, id))
  }

  // The queue has just the calls that are at one of its stages.
  claim every id: Int {
    (@queue.deadline(id) is not none) == is_in_queue(stage_of(@calls, id))
  }

  // A call that's ringing nobody in the queue only times out when its time there is up.
  claim every id: Int {
    if stage_of(@calls, id) is :queued(_, _) { @calls.get(id)?.deadline == @queue.deadline(id) }
  }

  claim every id: Int, name: Name {
    knows_if_rung(@extensions.get(name), name, id, stage_of(@calls, id))
  }

  // No two extensions share an outbox.
  claim every name: Name {
    @extensions.get(name) is not some(mine) or mine.session_id <= @session_count
  }
  claim every a: Name, b: Name {
    if @extensions.get(a) is some(first) and @extensions.get(b) is some(second) {
      a == b or first.session_id != second.session_id
    }
  }

  // A new call can't take the number of one that's in progress.
  claim every id: Int {
    if id > @last_call_id { not @calls.has(id) }
  }

  // After a stop, there's never another call for anyone to have a part in.
  claim every id: Int {
    if @is_stopped { not @calls.has(id) }
  }
  claim every pub method { @is_stopped or not old @is_stopped }

  // Nothing but these three commands puts anyone on a call, and they only put their own sender on.
  claim every pub method except [dial, call_operator, act] {
    takes_no_line(old @calls, @calls, none)
  }

  // Only these can part two people, and but for a stop, only if one of the two is behind it.
  claim every pub method except [act, sign_in, sign_out, quit, stop] {
    parts_nobody(old @calls, @calls, none)
  }

pub fn Board.new(policy: Policy, last_call_id: Int) -> Board { Board { policy, last_call_id } }

pub fn Board.visit_tables(edit self, edit visitor: Visitor) {
  @extensions.visit(edit visitor)
  @calls.visit(edit visitor)
  @alarms.visit(edit visitor)
  @queue.visit(edit visitor)
  @outboxes.visit(edit visitor)
  @unsaved.visit(edit visitor)
}

// ## What every command looks up

fn Board.is_live(self, session: Session) -> Bool {
  @extensions.get(session.name)?.session_id == session.id
}

// Every command starts here, since a connection can outlast its session.
fn Board.extension_of(self, session: Session) -> read Extension fails Refusal {
  if not @is_live(session) { fail Refusal.signed_out }
  @extensions.at(session.name)
}

// The call that takes up the session's line, if there is one.
fn Board.call_on_line(self, session: Session) -> Int? {
  claim succeeds == is_signed_in(@extensions, session)
  claim if succeeds {
    every id: Int {
      stage_of(@calls, id).occupies(session.name) == (result == id)
    }
  }

  _ = @extension_of(session)
  @line_of(session.name)
}

fn Board.line_of(self, name: Name) -> Int? {
  call_id = try @extensions.at(name).latest_id
  if (try @calls.get(call_id)).stage.occupies(name) { call_id } else { none }
}

// ## Deadlines

pub fn Board.next_alarm(self) -> MonotonicTime? { @alarms.first()?.0 }

pub fn Board.sound_due_alarms(edit self) {
  claim before Board.impose(_, _, event) { event is :timeout | :offer(_) }

  // An attendant whose rest has just ended is rung too.
  claim if (old self).next_alarm() is some(time) and time <= @now { wastes_nobody(self) }

  while @alarms.first() is some((deadline, call_id)) and deadline <= @now {
    _ = @alarms.pop()
    if @calls.get(call_id)?.deadline == deadline { @impose(call_id, :timeout) }
    @ring_attendants()
  }
}

// Returns the deadline of a call that's moving to a new stage.
fn Board.arm_timer(edit self, call_id: Int, before: Call, after: Stage) -> MonotonicTime? {
  timer = try after.timer()
  if timer == before.stage.timer() { return before.deadline }

  // The alarm that was set when it joined the queue still stands.
  if timer is :queue and @queue.deadline(call_id) is some(time) { return time }

  @set_alarm(call_id, timer)
}

fn Board.set_alarm(edit self, call_id: Int, timer: Timer) -> MonotonicTime {
  deadline = @now + @policy.time_for(timer)
  @alarms.push((deadline, call_id))
  deadline
}

// ## Changing a call

fn Board.cover(self, call: Stage, event: Event) -> Cover {
  claim result.fallback
    == if @extensions.get(@policy.fallback) is none { none } else { @policy.fallback }
  claim if result.attendant is some(name) { @extensions.has(name) and event != :sign_out(name) }
  claim every caller: Name, name: Name {
    if is_waiting_caller(call, caller)
        and can_keep(self, name, caller)
        and event != :sign_out(name) {
      result.attendant is some(keeper) and keeper != caller
    }
  }

  leaver: Name? = if event is :sign_out(name) { name } else { none }
  Cover {
    fallback: if @extensions.has(@policy.fallback) { @policy.fallback } else { none },
    attendant: if call.caller() is some(caller) { @choose_keeper(caller, leaver) } else { none },
  }
}

// Applies an event that isn't a command.
fn Board.impose(edit self, call_id: Int, event: Event) {
  proved require event is not :command(_, _)

  // The queue only rings a free attendant, and only for the earliest call that's ringing nobody.
  proved require if event is :offer(attendant) {
    is_idle(self, attendant) and is_next(self, call_id)
  }

  // No call times out early.
  proved require if event is :timeout {
    @calls.get(call_id)?.deadline is some(time) and time <= @now
  }

  spec was = stage_of(old @calls, call_id)
  claim stage_of(@calls, call_id)
    == outcome(old self, call_id, was.after(event, (old self).cover(was, event)))
  claim has_same_sessions(old @extensions, @extensions)
  claim every id: Int {
    id == call_id or stage_of(@calls, id) == stage_of(old @calls, id)
  }

  claim has_left(stage_of(@calls, call_id), event, @policy.fallback)
  claim cuts_nobody_off(old self, @calls, event)
  claim if event == :reconnect(@policy.fallback) and (old @extensions).has(@policy.fallback) {
    keeps_callers(old @calls, @calls, @policy.fallback)
  }

  claim parts_nobody(
    old @calls,
    @calls,
    if event is :sign_out(name) | :reconnect(name) { name } else { none },
  )
  claim takes_no_line(old @calls, @calls, none)

  call = @calls.at(call_id).stage
  cover = @cover(call, event)
  after = call.after(event, cover) catch _ { panic("only a command can be refused") }

  proof only_the_expected_come_or_go(call, event, cover, after)
  @apply(call_id, event, after)
}

// Takes a call where an event has sent it, unless that's back to the queue with its time used up.
fn Board.apply(edit self, call_id: Int, event: Event, after: Stage) {
  proved require after.is_valid() and @calls.has(call_id)
  proved require every name: Name {
    if takes_part(after, name) { @extensions.has(name) }
  }

  proved require every id: Int, name: Name {
    if after.occupies(name) and stage_of(@calls, id).occupies(name) { id == call_id }
  }

  claim every id: Int {
    stage_of(@calls, id)
      == if id == call_id { outcome(old self, id, after) } else { stage_of(old @calls, id) }
  }

  claim has_same_sessions(old @extensions, @extensions)
  claim Board.move_call.calls.size <= 1

  @track_turns(call_id, event)
  if after is :queued(_, _) and @queue.deadline(call_id) is some(time) and time <= @now {
    @move_call(call_id, :ended, :no_answer)
  } else if after != @calls.at(call_id).stage {  // A keeper may reconnect and still keep it.
    @move_call(call_id, after, event.cause())
  } else if after is :returning(_, to, _) and event == :reconnect(to) {
    // The fallback's new phone gets a whole ring.
    deadline = @set_alarm(call_id, :ring_back(to))
    @calls.at_to_edit(call_id).deadline = deadline
  }
}

proof fn only_the_expected_come_or_go(call: Stage, event: Event, cover: Cover, after: Stage) {
  require call.is_valid() and call.after(event, cover) returns next and next == after

  claim every name: Name {
    if takes_part(after, name) {
      takes_part(call, name)
        or cover.fallback == name
        or cover.attendant == name
        or event == :offer(name)
        or (event is :command(actor, action) and (actor == name or action.invitee() == name))
    }
  }

  claim every name: Name {
    if after.occupies(name) {
      call.occupies(name) or (event is :command(actor, _) and actor == name)
    }
  }

  claim every a: Name, b: Name {
    if are_connected(call, a, b) {
      is_done_by(event, a) or is_done_by(event, b) or are_connected(after, a, b)
    }
  }

  claim has_left(after, event, cover.fallback)
    or (event is :sign_out(name) and cover.attendant == name)

  claim every caller: Name {
    if is_waiting_caller(call, caller) and cover.attendant is some(keeper) and keeper != caller {
      takes_part(after, caller)
        or is_done_by(event, caller)
        or (call is :queued(_, _) and event is :timeout)
    }
  }

  claim every caller: Name {
    if event is :reconnect(name) and cover.fallback == name and caller != name {
      if is_waiting_caller(call, caller) and not is_in_queue(call) {
        is_waiting_caller(after, caller) and not is_in_queue(after)
      }
    }
  }
}

// Every change to a call goes through here. A new call comes from `:ended`, which has nobody in it.
fn Board.move_call(edit self, call_id: Int, after: Stage, cause: Cause) {
  proved require after.is_valid() and call_id <= @last_call_id and not @is_stopped
  proved require every name: Name {
    if takes_part(after, name) { @extensions.has(name) }
  }

  proved require every id: Int, name: Name {
    if after.occupies(name) and stage_of(@calls, id).occupies(name) { id == call_id }
  }

  claim every id: Int {
    stage_of(@calls, id) == if id == call_id { after } else { stage_of(old @calls, id) }
  }

  claim has_same_sessions(old @extensions, @extensions)
  claim every name: Name {
    @extensions.get(name)?.rests_until == (old @extensions).get(name)?.rests_until
  }

  // A call joins the queue at the back, and keeps its place and its deadline until it leaves.
  spec order = (old @queue).call_ids()
  claim @queue.call_ids() == match (order.has(call_id), is_in_queue(after)) {
    (false, true) => order + [call_id]
    (true, false) => order.filter(id => id != call_id)
    else => order
  }

  claim every id: Int {
    if @queue.deadline(id) is some(time) {
      time == ((old @queue).deadline(id) else (@now + @policy.queue_time))
    }
  }

  // Each person is only told their own side of this change.
  claim before Board.tell(_, name, line) {
    any news in notice.for_change(stage_of(old @calls, call_id), after, cause, name) {
      line == news.line(call_id)
    }
  }

  call = @calls.get(call_id) else Call { stage: :ended, deadline: none, entry_count: 0 }
  before = call.stage
  deadline = @arm_timer(call_id, call, after)
  if after is :ended {
    @calls.remove(call_id)
  } else {
    @calls.put(call_id, Call { stage: after, deadline, entry_count: call.entry_count + 1 })
  }

  if after is :queued(_, _) | :offering(_, _, _) {
    @queue.join(call_id, @now + @policy.queue_time)
  } else {
    @queue.remove(call_id)
  }

  newcomers = after.people().filter(person => not before.people().has(person))
  entry = Entry { at: @date, stage: after, cause }
  @unsaved.push_back(Record { call_id, index: call.entry_count, entry, newcomers })

  people = before.people() + newcomers
  prove every name: Name {
    if takes_part(after, name) { people.has(name) }
  }

  prove every name: Name {
    if before.rung() == name or after.rung() == name { people.has(name) }
  }

  track_call(edit @extensions, people, call_id, after)
  prove every name: Name { is_tracked(@extensions.get(name), name, call_id, after) }
  prove every id: Int, name: Name {
    id == call_id or is_tracked(@extensions.get(name), name, id, stage_of(old @calls, id))
  }

  prove every name: Name { knows_if_rung(@extensions.get(name), name, call_id, after) }
  prove every id: Int, name: Name {
    id == call_id or knows_if_rung(@extensions.get(name), name, id, stage_of(old @calls, id))
  }

  prove every id: Int {
    stage_of(@calls, id) == if id == call_id { after } else { stage_of(old @calls, id) }
  }

  for person in people {
    for news in notice.for_change(before, after, cause, person) {
      @tell(person, news.line(call_id))
    }
  }
}

// Brings these people's extensions up to date with a call's new stage.
fn track_call(edit extensions: Table<Name, Extension>, people: [Name], call_id: Int, now: Stage) {
  claim every name: Name {
    follows((old extensions).get(name), extensions.get(name), name, call_id, now)
  }

  claim every name in people { is_tracked(extensions.get(name), name, call_id, now) }
  claim every name in people { knows_if_rung(extensions.get(name), name, call_id, now) }

  for done, person in people {
    invariant every name: Name {
      follows((old extensions).get(name), extensions.get(name), name, call_id, now)
    }

    invariant every name in people[..done] { is_tracked(extensions.get(name), name, call_id, now) }
    invariant every name in people[..done] {
      knows_if_rung(extensions.get(name), name, call_id, now)
    }

    extensions.at_to_edit(person).track(call_id, now, person)
  }
}

fn Extension.track(edit self, call_id: Int, now: Stage, name: Name) {
  claim follows(old self, self, name, call_id, now) and is_tracked(self, name, call_id, now)
  claim knows_if_rung(self, name, call_id, now)

  if now.people().has(name) {
    @call_ids.push_unique(call_id)
  } else {
    @call_ids.retain(id => id != call_id)
  }

  if now.rung() == name {
    @ringing_ids.push_unique(call_id)
  } else {
    @ringing_ids.retain(id => id != call_id)
  }

  if now.occupies(name) { @latest_id = call_id }
}

// ## History

pub fn Board.is_over(self, call_id: Int) -> Bool {
  call_id <= @last_call_id and not @calls.has(call_id)
}

fn Board.check_room_for_history(self) {
  if @unsaved.size() >= max_unsaved { fail Refusal.history_down }
}

pub fn Board.has_unsaved(self) -> Bool { not @unsaved.is_empty() }

// The records stay in the queue until `mark_saved`.
pub fn Board.oldest_unsaved(self, limit: Size) -> List<Record> {
  List.filled_by(min(limit, @unsaved.size()), at => @unsaved.get(at) else panic("it's in range"))
}

pub fn Board.mark_saved(edit self, count: Size) {
  for _ in 0..count { @unsaved.pop_front() }
  @saved_count += count
}

pub fn Board.mark_save_failed(edit self) { @last_failure = @saved_count }

pub fn Board.has_save_failed_since(self, saved_count: Int) -> Bool {
  @last_failure is some(count) and count >= saved_count
}

// What `saved_count` will be once everything so far has been saved.
pub fn Board.record_count(self, session: Session) -> Int {
  _ = @extension_of(session)
  @saved_count + @unsaved.size()
}

// ## Output

fn Board.tell(edit self, name: Name, line: Str) {
  // The line goes into that person's outbox, once and unchanged, and into no other.
  claim before Outboxes.add(_, id, added) {
    (old @extensions).get(name)?.session_id == id and added == line
  }

  claim Outboxes.add.calls.size == 1

  @outboxes.add(@extensions.at(name).session_id, line)
}

pub fn Board.has_output(self, session: Session) -> Bool { @outboxes.has_output(session.id) }

pub fn Board.take_output(edit self, session: Session) -> Output {
  @outboxes.take_output(session.id)
}

pub fn Board.take_sessions_to_wake(edit self) -> List<Int> { @outboxes.take_sessions_to_wake() }

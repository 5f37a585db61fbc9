// The switchboard's live state: who is signed in, the calls in progress, and the lines waiting to
// go out. It applies the rules in stage.stet to each call, and has the rules that span calls.
import shared_state { PriorityQueue, Queue, Table, Visitor }
import ./call_queue { CallQueue }
import ./history { Entry, Record }
import ./name { Name }
import ./notice
import ./outbox { Outboxes, Output }
import ./promises
import ./refusal { Refusal }
import ./stage { Action, Cause, Cover, Event, Stage, Timer }
import ./terms {
  are_connected, held_by, is_done_by, is_in_queue, is_kept_out, is_waiting_caller, takes_part,
}

part board_queue, board_sessions, board_terms, board_who

// With this many records waiting for the disk, no new waits begin, so that none has to be dropped.
const max_unsaved = 100_000

// One sign-in of an extension. The id tells it from a later sign-in that replaces it.
pub data Session { name: Name, id: Int }

data Extension {
  session_id: Int,
  call_ids: List<Int> = [],     // the calls that it has a part in, in the order that it joined them
  ringing_ids: List<Int> = [],  // those that are ringing it, in the order that they began to
  latest_id: Int? = none,       // the last call to take up its line, which may since have ended
  last_offer: Int = 0,          // the number of the queue's latest ring here, or 0 before the first
  rests_until: MonotonicTime = MonotonicTime.distant_past(),
}

type Call { stage: Stage, deadline: MonotonicTime?, entry_count: Int }
  // The proofs in promises.stet take this as given.
  claim @stage.is_valid()
  claim (@deadline is none) == (@stage.timer() is none)

pub data Policy {
  fallback: Name,
  attendants: Frozen<List<Name>>,
  ring_time: Duration,
  park_time: Duration,
  queue_time: Duration,
}

fn Policy.time_for(self, timer: Timer) -> Duration {
  match timer {
    :ring(_) | :ring_back(_) => @ring_time
    :park => @park_time
    :queue => @queue_time
  }
}

pub type Board {
  policy: Policy,
  // Set both of these before each change. Deadlines use the first, and the history the second.
  pub now: MonotonicTime = MonotonicTime.distant_past(),
  pub date: Moment = Moment.epoch(),
  extensions: Table<Name, Extension> = Table(),  // only those that are signed in
  calls: Table<Int, Call> = Table(),             // only those that haven't ended
  // Each deadline or end of a rest, and the call that it came from. An entry stays until it's due,
  // even if the call has moved on.
  alarms: PriorityQueue<(MonotonicTime, Int)> = PriorityQueue(),
  queue: CallQueue = CallQueue(),
  outboxes: Outboxes = Outboxes(),
  is_stopped: Bool = false,
  session_count: Int = 0,
  offer_count: Int = 0,
  last_call_id: Int,
  unsaved: Queue<Record> = Queue(),
  pub readonly saved_count: Int = 0,
  last_failure: Int? = none,  // what `saved_count` was when a save last failed
}
  // Everyone in a call is signed in, and their extension knows of it. It can only name one call as
  // the one on its line, so nobody is on two.
  claim every id: Int, name: Name {
    is_tracked(@extensions.get(name), name, id, stage_of(@calls, id))
  }

  // The queue has just the calls that are at one of its stages.
  claim every id: Int {
    (@queue.deadline(id) is not none) == is_in_queue(stage_of(@calls, id))
  }

  // A call that's ringing nobody in the queue only times out when its time there is up.
  claim every id: Int {
    if stage_of(@calls, id) is :queued(_, _) { @calls.get(id)?.deadline == @queue.deadline(id) }
  }

  claim every id: Int, name: Name {
    knows_if_rung(@extensions.get(name), name, id, stage_of(@calls, id))
  }

  // No two extensions share an outbox.
  claim every name: Name {
    @extensions.get(name) is not some(mine) or mine.session_id <= @session_count
  }
  claim every a: Name, b: Name {
    if @extensions.get(a) is some(first) and @extensions.get(b) is some(second) {
      a == b or first.session_id != second.session_id
    }
  }

  // A new call can't take the number of one that's in progress.
  claim every id: Int {
    if id > @last_call_id { not @calls.has(id) }
  }

  // After a stop, there's never another call for anyone to have a part in.
  claim every id: Int {
    if @is_stopped { not @calls.has(id) }
  }
  claim every pub method { @is_stopped or not old @is_stopped }

  // Nothing but these three commands puts anyone on a call, and they only put their own sender on.
  claim every pub method except [dial, call_operator, act] {
    takes_no_line(old @calls, @calls, none)
  }

  // Only these can part two people, and but for a stop, only if one of the two is behind it.
  claim every pub method except [act, sign_in, sign_out, quit, stop] {
    parts_nobody(old @calls, @calls, none)
  }

pub fn Board.new(policy: Policy, last_call_id: Int) -> Board { Board { policy, last_call_id } }

pub fn Board.visit_tables(edit self, edit visitor: Visitor) {
  @extensions.visit(edit visitor)
  @calls.visit(edit visitor)
  @alarms.visit(edit visitor)
  @queue.visit(edit visitor)
  @outboxes.visit(edit visitor)
  @unsaved.visit(edit visitor)
}

// ## Sessions

fn Board.is_live(self, session: Session) -> Bool {
  @extensions.get(session.name)?.session_id == session.id
}

// Every command starts here, since a connection can outlast its session.
fn Board.extension_of(self, session: Session) -> read Extension fails Refusal {
  if not @is_live(session) { fail Refusal.signed_out }
  @extensions.at(session.name)
}

// ## Commands

// Repeats the latest notice about each of the session's calls.
pub fn Board.status(self, session: Session) -> List<Text> {
  claim if succeeds {
    every line in result {
      any id: Int {
        notice.view(stage_of(@calls, id), session.name) is some(view) and line == view.line(id)
      }
    }
  }

  _ = @extension_of(session)
  @latest_notices(session.name)
}

fn Board.latest_notices(self, name: Name) -> List<Text> {
  @extensions.at(name).call_ids.map(call_id => {
    view = notice.view(@calls.at(call_id).stage, name) else panic("they have a part in it")
    view.line(call_id)
  })
}

// Lists the calls that anyone may pick up.
pub fn Board.parking_lot(self, session: Session) -> List<Text> {
  _ = @extension_of(session)
  @calls.keys().sorted().filter_map(call_id => {
    :parked(caller, keeper) = @calls.at(call_id).stage else return none
    "SPOT {call_id} {caller} keeper={keeper}"
  })
}

pub fn Board.queued_calls(self, session: Session) -> List<Text> {
  _ = @extension_of(session)
  call_ids = @queue.call_ids()
  List.filled_by(call_ids.size, at => {
    caller = @calls.at(call_ids[at]).stage.caller() else panic("a queued call has a caller")
    "PLACE {at + 1} {call_ids[at]} {caller}"
  })
}

pub fn Board.dial(edit self, session: Session, callee: Name) {
  claim if wastes_nobody(old self) { wastes_nobody(self) }
  claim if succeeds { is_signed_in(old @extensions, session) }
  claim takes_no_line(old @calls, @calls, session.name)

  // It rings the person that it names, in a new call, and leaves every other call alone.
  claim if succeeds {
    stage_of(old @calls, @last_call_id) is :ended
      and stage_of(@calls, @last_call_id) == :dialing(session.name, callee)
  }

  claim every id: Int {
    (succeeds and id == @last_call_id) or stage_of(@calls, id) == stage_of(old @calls, id)
  }

  if @call_on_line(session) is not none { fail Refusal.line_in_use }
  if @is_stopped or not @extensions.has(callee) { fail Refusal.away }
  ringing = stage.dial(session.name, callee)
  @check_room_for_history()
  @last_call_id += 1
  @move_call(@last_call_id, ringing, :moved)
}

pub fn Board.call_operator(edit self, session: Session) {
  claim if succeeds { wastes_nobody(self) }
  claim takes_no_line(old @calls, @calls, session.name)
  claim succeeds
    == (is_signed_in(old @extensions, session)
      and (every id: Int { not stage_of(old @calls, id).occupies(session.name) })
      and (any name: Name { can_keep(old self, name, session.name) })
      and not old @is_stopped
      and (old @unsaved).size() < 100_000)

  // It queues a new call. Any other is only moved by the queue's rings and timeouts.
  claim before Board.ring_attendants(board) {
    stage_of(old @calls, board.last_call_id) is :ended
      and stage_of(board.calls, board.last_call_id) is :queued(caller, keeper)
      and caller == session.name
      and can_keep(old self, keeper, caller)
      and every id: Int {
        id == board.last_call_id or stage_of(board.calls, id) == stage_of(old @calls, id)
      }
  }

  claim Board.ring_attendants.calls.size == if succeeds { 1 } else { 0 }

  if @call_on_line(session) is not none { fail Refusal.line_in_use }
  if @is_stopped { fail Refusal.away }
  keeper = @choose_keeper(session.name, none) else fail Refusal.away
  @check_room_for_history()
  @last_call_id += 1
  @move_call(@last_call_id, :queued(session.name, keeper), :moved)
  @ring_attendants()
}

pub fn Board.end_rest(edit self, session: Session) {
  claim succeeds == (is_signed_in(old @extensions, session) and (old @unsaved).size() < 100_000)
  claim if succeeds { wastes_nobody(self) } else { identical(self, old self) }

  _ = @extension_of(session)
  @check_room_for_history()
  @extensions.at_to_edit(session.name).rests_until = @now
  @ring_attendants()
}

pub fn Board.act(edit self, session: Session, action: Action, chosen_id: Int?) {
  claim if succeeds { wastes_nobody(self) }
  claim if succeeds { is_signed_in(old @extensions, session) }
  claim takes_no_line(old @calls, @calls, session.name)
  claim parts_nobody(old @calls, @calls, session.name)

  // It's carried out once, as it was given, and nothing else can refuse it.
  claim Board.carry_out.calls.size == 1
  claim Board.carry_out(session: session, action: action, chosen_id: chosen_id) called
  claim succeeds == (Board.carry_out returned _)
  claim never uses Board.move_call except [Board.carry_out, Board.ring_attendants]
  claim if is_signed_in(old @extensions, session)
      and chosen_id is some(id)
      and action is not :hang_up
      and is_kept_out(stage_of(old @calls, id), session.name) {
    fails :not_now
  }

  @carry_out(session, action, chosen_id)
  @ring_attendants()
}

fn Board.carry_out(edit self, session: Session, action: Action, chosen_id: Int?) {
  claim if succeeds { is_signed_in(old @extensions, session) }
  claim takes_no_line(old @calls, @calls, session.name)
  claim parts_nobody(old @calls, @calls, session.name)

  spec command = Event.command(session.name, action)
  claim cuts_nobody_off(old self, @calls, command)

  // An accepted command moves one call, which is the one that it names, as moves.stet says.
  claim Board.apply.calls.size == if succeeds { 1 } else { 0 }
  claim before Board.apply(_, id, applied, next) {
    (chosen_id is none or chosen_id == id)
      and applied == command
      and stage_of(old @calls, id)
        .after(command, (old self).cover(stage_of(old @calls, id), command)) returns allowed
      and next == allowed
  }

  // The board only refuses what the call allows if someone is away, busy, or the disk is far
  // behind.
  claim if is_signed_in(old @extensions, session)
      and chosen_id is some(id)
      and stage_of(old @calls, id)
        .after(command, (old self).cover(stage_of(old @calls, id), command)) returns next
      and (action.invitee() is not some(name) or (old @extensions).has(name))
      and (not next.occupies(session.name) or every other: Int {
        other == id or not stage_of(old @calls, other).occupies(session.name)
      })
      and (not action.starts_a_wait() or (old @unsaved).size() < 100_000) {
    succeeds
  }

  // No check of the board's comes before the call's own, to give a caller a more telling refusal.
  claim if is_signed_in(old @extensions, session)
      and chosen_id is some(id)
      and action is not :hang_up
      and is_kept_out(stage_of(old @calls, id), session.name) {
    fails :not_now
  }

  on_line = @call_on_line(session)
  call_id = chosen_id else @default_call(session, action) else fail Refusal.no_call
  call = @calls.get(call_id) else fail Refusal.no_call
  event = Event.command(session.name, action)
  cover = @cover(call.stage, event)
  proof promises.no_refusal_tells_who_is_consulted(call.stage, action, cover, session.name)
  after = call.stage.after(event, cover)
  if action.invitee() is some(name) and not @extensions.has(name) { fail Refusal.away }
  if after.occupies(session.name) and on_line is some(id) and id != call_id {
    fail Refusal.line_in_use
  }

  if action.starts_a_wait() { @check_room_for_history() }
  proof only_the_expected_come_or_go(call.stage, event, cover, after)
  @apply(call_id, event, after)
}

// A line goes to all of its listeners or to none of them. With `only_to`, it's refused unless that
// person is the only listener, which protects a line that crosses a swap or a transfer.
pub fn Board.say(edit self, session: Session, text: Str, only_to: Name?) {
  // Only someone who is connected to the speaker is told anything, and it's exactly this line.
  claim before Board.tell(_, name, line) {
    is_signed_in(old @extensions, session) and any id: Int {
      are_connected(stage_of(old @calls, id), session.name, name)
        and line == "SAID {id} {session.name} {text}"
    }
  }

  claim before Board.tell(_, name, _) { only_to is none or only_to == name }

  // Each of them is told if it's accepted, and nobody is if it's refused.
  claim if succeeds {
    every id: Int, name: Name {
      if are_connected(stage_of(old @calls, id), session.name, name) {
        Board.tell(name: name) called
      }
    }
  }

  claim Board.relay.calls.size <= 1
  claim if fails { Board.tell never called }

  // It's only up to `relay` whether a line is refused, if the speaker is connected to anyone.
  claim every id: Int, name: Name {
    if is_signed_in(old @extensions, session)
        and are_connected(stage_of(old @calls, id), session.name, name) {
      Board.relay(call: stage_of(old @calls, id), speaker: session.name, only_to: only_to) called
    }
  }

  claim if fails { Board.relay never returned _ }

  call_id = @call_on_line(session) else fail Refusal.not_connected
  call = @calls.at(call_id).stage
  proof listeners_are_connected(call, session.name)
  @relay(call_id, call, session.name, text, only_to)
}

proof fn listeners_are_connected(call: Stage, speaker: Name) {
  require call.is_valid()

  claim every name: Name {
    call.listeners(speaker).has(name) == are_connected(call, speaker, name)
  }
}

fn Board.relay(edit self, call_id: Int, call: Stage, speaker: Name, text: Str, only_to: Name?) {
  // Only a listener gets the line, and only the one that a private line names.
  claim before Board.tell(_, name, _) { call.listeners(speaker).has(name) }
  claim before Board.tell(_, name, _) { only_to is none or only_to == name }
  claim before Board.tell(_, _, line) { line == "SAID {call_id} {speaker} {text}" }

  // Each of them gets it if it's accepted, and none if it's refused.
  claim if succeeds { Board.tell.calls.size == call.listeners(speaker).size }
  claim if succeeds {
    every listener in call.listeners(speaker) { Board.tell(name: listener) called }
  }

  claim if fails { Board.tell never called }
  claim succeeds
    == (not call.listeners(speaker).is_empty()
      and (only_to is none or (only_to is some(name) and call.listeners(speaker) == [name]))
      and every name in call.listeners(speaker) {
        can_take_a_line(old @extensions, old @outboxes, name)
      })

  listeners = call.listeners(speaker)
  if listeners.is_empty() { fail Refusal.not_connected }
  if only_to is some(name) and listeners != [name] { fail Refusal.not_private }
  if not listeners.all(name => @outboxes.has_room(@extensions.at(name).session_id)) {
    fail Refusal.backlog
  }

  for name in listeners { @tell(name, "SAID {call_id} {speaker} {text}") }
}

// The call that takes up the session's line, if there is one.
fn Board.call_on_line(self, session: Session) -> Int? {
  claim succeeds == is_signed_in(@extensions, session)
  claim if succeeds {
    every id: Int {
      stage_of(@calls, id).occupies(session.name) == (result == id)
    }
  }

  _ = @extension_of(session)
  @line_of(session.name)
}

fn Board.line_of(self, name: Name) -> Int? {
  call_id = try @extensions.at(name).latest_id
  if (try @calls.get(call_id)).stage.occupies(name) { call_id } else { none }
}

// The call that a command is about, if it doesn't give a number.
fn Board.default_call(self, session: Session, action: Action) -> Int? {
  extension = @extension_of(session)
  match action {
    :answer | :reject => extension.ringing_ids.first()
    :pick_up => none
    :resume => {
      held_ids = extension.call_ids.filter(id => @calls.at(id).stage.holder() == session.name)
      held_ids.first_where(id => extension.latest_id == id) else held_ids.first()
    }

    // If that call has just ended, these mustn't fall on some other caller who's on hold.
    :hang_up | :hold | :consult(_) | :swap | :cancel | :merge | :hand_over | :transfer(_) | :park =>
      extension.latest_id
  }
}

// ## Deadlines

pub fn Board.next_alarm(self) -> MonotonicTime? { @alarms.first()?.0 }

pub fn Board.sound_due_alarms(edit self) {
  claim before Board.impose(_, _, event) { event is :timeout | :offer(_) }

  // An attendant whose rest has just ended is rung too.
  claim if (old self).next_alarm() is some(time) and time <= @now { wastes_nobody(self) }

  while @alarms.first() is some((deadline, call_id)) and deadline <= @now {
    _ = @alarms.pop()
    if @calls.get(call_id)?.deadline == deadline { @impose(call_id, :timeout) }
    @ring_attendants()
  }
}

// Returns the deadline of a call that's moving to a new stage.
fn Board.arm_timer(edit self, call_id: Int, before: Call, after: Stage) -> MonotonicTime? {
  timer = try after.timer()
  if timer == before.stage.timer() { return before.deadline }

  // The alarm that was set when it joined the queue still stands.
  if timer is :queue and @queue.deadline(call_id) is some(time) { return time }

  @set_alarm(call_id, timer)
}

fn Board.set_alarm(edit self, call_id: Int, timer: Timer) -> MonotonicTime {
  deadline = @now + @policy.time_for(timer)
  @alarms.push((deadline, call_id))
  deadline
}

// ## Changing a call

fn Board.cover(self, call: Stage, event: Event) -> Cover {
  claim result.fallback
    == if @extensions.get(@policy.fallback) is none { none } else { @policy.fallback }
  claim if result.attendant is some(name) { @extensions.has(name) and event != :sign_out(name) }
  claim every caller: Name, name: Name {
    if is_waiting_caller(call, caller)
        and can_keep(self, name, caller)
        and event != :sign_out(name) {
      result.attendant is some(keeper) and keeper != caller
    }
  }

  leaver: Name? = if event is :sign_out(name) { name } else { none }
  Cover {
    fallback: if @extensions.has(@policy.fallback) { @policy.fallback } else { none },
    attendant: if call.caller() is some(caller) { @choose_keeper(caller, leaver) } else { none },
  }
}

// Applies an event that isn't a command.
fn Board.impose(edit self, call_id: Int, event: Event) {
  proved require event is not :command(_, _)

  // The queue only rings a free attendant, and only for the earliest call that's ringing nobody.
  proved require if event is :offer(attendant) {
    is_idle(self, attendant) and is_next(self, call_id)
  }

  // No call times out early.
  proved require if event is :timeout {
    @calls.get(call_id)?.deadline is some(time) and time <= @now
  }

  spec was = stage_of(old @calls, call_id)
  claim stage_of(@calls, call_id)
    == outcome(old self, call_id, was.after(event, (old self).cover(was, event)))
  claim has_same_sessions(old @extensions, @extensions)
  claim every id: Int {
    id == call_id or stage_of(@calls, id) == stage_of(old @calls, id)
  }

  claim has_left(stage_of(@calls, call_id), event, @policy.fallback)
  claim cuts_nobody_off(old self, @calls, event)
  claim if event == :reconnect(@policy.fallback) and (old @extensions).has(@policy.fallback) {
    keeps_callers(old @calls, @calls, @policy.fallback)
  }

  claim parts_nobody(
    old @calls,
    @calls,
    if event is :sign_out(name) | :reconnect(name) { name } else { none },
  )
  claim takes_no_line(old @calls, @calls, none)

  call = @calls.at(call_id).stage
  cover = @cover(call, event)
  after = call.after(event, cover) catch _ { panic("only a command can be refused") }

  proof only_the_expected_come_or_go(call, event, cover, after)
  @apply(call_id, event, after)
}

// Takes a call where an event has sent it, unless that's back to the queue with its time used up.
fn Board.apply(edit self, call_id: Int, event: Event, after: Stage) {
  proved require after.is_valid() and @calls.has(call_id)
  proved require every name: Name {
    if takes_part(after, name) { @extensions.has(name) }
  }

  proved require every id: Int, name: Name {
    if after.occupies(name) and stage_of(@calls, id).occupies(name) { id == call_id }
  }

  claim every id: Int {
    stage_of(@calls, id)
      == if id == call_id { outcome(old self, id, after) } else { stage_of(old @calls, id) }
  }

  claim has_same_sessions(old @extensions, @extensions)
  claim Board.move_call.calls.size <= 1

  @track_turns(call_id, event)
  if after is :queued(_, _) and @queue.deadline(call_id) is some(time) and time <= @now {
    @move_call(call_id, :ended, :no_answer)
  } else if after != @calls.at(call_id).stage {  // A keeper may reconnect and still keep it.
    @move_call(call_id, after, event.cause())
  } else if after is :returning(_, to, _) and event == :reconnect(to) {
    // The fallback's new phone gets a whole ring.
    deadline = @set_alarm(call_id, :ring_back(to))
    @calls.at_to_edit(call_id).deadline = deadline
  }
}

proof fn only_the_expected_come_or_go(call: Stage, event: Event, cover: Cover, after: Stage) {
  require call.is_valid() and call.after(event, cover) returns next and next == after

  claim every name: Name {
    if takes_part(after, name) {
      takes_part(call, name)
        or cover.fallback == name
        or cover.attendant == name
        or event == :offer(name)
        or (event is :command(actor, action) and (actor == name or action.invitee() == name))
    }
  }

  claim every name: Name {
    if after.occupies(name) {
      call.occupies(name) or (event is :command(actor, _) and actor == name)
    }
  }

  claim every a: Name, b: Name {
    if are_connected(call, a, b) {
      is_done_by(event, a) or is_done_by(event, b) or are_connected(after, a, b)
    }
  }

  claim has_left(after, event, cover.fallback)
    or (event is :sign_out(name) and cover.attendant == name)

  claim every caller: Name {
    if is_waiting_caller(call, caller) and cover.attendant is some(keeper) and keeper != caller {
      takes_part(after, caller)
        or is_done_by(event, caller)
        or (call is :queued(_, _) and event is :timeout)
    }
  }

  claim every caller: Name {
    if event is :reconnect(name) and cover.fallback == name and caller != name {
      if is_waiting_caller(call, caller) and not is_in_queue(call) {
        is_waiting_caller(after, caller) and not is_in_queue(after)
      }
    }
  }
}

// Every change to a call goes through here. A new call comes from `:ended`, which has nobody in it.
fn Board.move_call(edit self, call_id: Int, after: Stage, cause: Cause) {
  proved require after.is_valid() and call_id <= @last_call_id and not @is_stopped
  proved require every name: Name {
    if takes_part(after, name) { @extensions.has(name) }
  }

  proved require every id: Int, name: Name {
    if after.occupies(name) and stage_of(@calls, id).occupies(name) { id == call_id }
  }

  claim every id: Int {
    stage_of(@calls, id) == if id == call_id { after } else { stage_of(old @calls, id) }
  }

  claim has_same_sessions(old @extensions, @extensions)
  claim every name: Name {
    @extensions.get(name)?.rests_until == (old @extensions).get(name)?.rests_until
  }

  // A call joins the queue at the back, and keeps its place and its deadline until it leaves.
  spec order = (old @queue).call_ids()
  claim @queue.call_ids() == match (order.has(call_id), is_in_queue(after)) {
    (false, true) => order + [call_id]
    (true, false) => order.filter(id => id != call_id)
    else => order
  }

  claim every id: Int {
    if @queue.deadline(id) is some(time) {
      time == ((old @queue).deadline(id) else (@now + @policy.queue_time))
    }
  }

  // Each person is only told their own side of this change.
  claim before Board.tell(_, name, line) {
    any news in notice.for_change(stage_of(old @calls, call_id), after, cause, name) {
      line == news.line(call_id)
    }
  }

  call = @calls.get(call_id) else Call { stage: :ended, deadline: none, entry_count: 0 }
  before = call.stage
  deadline = @arm_timer(call_id, call, after)
  if after is :ended {
    @calls.remove(call_id)
  } else {
    @calls.put(call_id, Call { stage: after, deadline, entry_count: call.entry_count + 1 })
  }

  if after is :queued(_, _) | :offering(_, _, _) {
    @queue.join(call_id, @now + @policy.queue_time)
  } else {
    @queue.remove(call_id)
  }

  newcomers = after.people().filter(person => not before.people().has(person))
  entry = Entry { at: @date, stage: after, cause }
  @unsaved.push_back(Record { call_id, index: call.entry_count, entry, newcomers })

  people = before.people() + newcomers
  prove every name: Name {
    if takes_part(after, name) { people.has(name) }
  }

  prove every name: Name {
    if before.rung() == name or after.rung() == name { people.has(name) }
  }

  track_call(edit @extensions, people, call_id, after)
  prove every name: Name { is_tracked(@extensions.get(name), name, call_id, after) }
  prove every id: Int, name: Name {
    id == call_id or is_tracked(@extensions.get(name), name, id, stage_of(old @calls, id))
  }

  prove every name: Name { knows_if_rung(@extensions.get(name), name, call_id, after) }
  prove every id: Int, name: Name {
    id == call_id or knows_if_rung(@extensions.get(name), name, id, stage_of(old @calls, id))
  }

  prove every id: Int {
    stage_of(@calls, id) == if id == call_id { after } else { stage_of(old @calls, id) }
  }

  for person in people {
    for news in notice.for_change(before, after, cause, person) {
      @tell(person, news.line(call_id))
    }
  }
}

// Brings these people's extensions up to date with a call's new stage.
fn track_call(edit extensions: Table<Name, Extension>, people: [Name], call_id: Int, now: Stage) {
  claim every name: Name {
    follows((old extensions).get(name), extensions.get(name), name, call_id, now)
  }

  claim every name in people { is_tracked(extensions.get(name), name, call_id, now) }
  claim every name in people { knows_if_rung(extensions.get(name), name, call_id, now) }

  for done, person in people {
    invariant every name: Name {
      follows((old extensions).get(name), extensions.get(name), name, call_id, now)
    }

    invariant every name in people[..done] { is_tracked(extensions.get(name), name, call_id, now) }
    invariant every name in people[..done] {
      knows_if_rung(extensions.get(name), name, call_id, now)
    }

    extensions.at_to_edit(person).track(call_id, now, person)
  }
}

fn Extension.track(edit self, call_id: Int, now: Stage, name: Name) {
  claim follows(old self, self, name, call_id, now) and is_tracked(self, name, call_id, now)
  claim knows_if_rung(self, name, call_id, now)

  if now.people().has(name) {
    @call_ids.push_unique(call_id)
  } else {
    @call_ids.retain(id => id != call_id)
  }

  if now.rung() == name {
    @ringing_ids.push_unique(call_id)
  } else {
    @ringing_ids.retain(id => id != call_id)
  }

  if now.occupies(name) { @latest_id = call_id }
}

// ## History

pub fn Board.is_over(self, call_id: Int) -> Bool {
  call_id <= @last_call_id and not @calls.has(call_id)
}

fn Board.check_room_for_history(self) {
  if @unsaved.size() >= max_unsaved { fail Refusal.history_down }
}

pub fn Board.has_unsaved(self) -> Bool { not @unsaved.is_empty() }

// The records stay in the queue until `mark_saved`.
pub fn Board.oldest_unsaved(self, limit: Size) -> List<Record> {
  List.filled_by(min(limit, @unsaved.size()), at => @unsaved.get(at) else panic("it's in range"))
}

pub fn Board.mark_saved(edit self, count: Size) {
  for _ in 0..count { @unsaved.pop_front() }
  @saved_count += count
}

pub fn Board.mark_save_failed(edit self) { @last_failure = @saved_count }

pub fn Board.has_save_failed_since(self, saved_count: Int) -> Bool {
  @last_failure is some(count) and count >= saved_count
}

// What `saved_count` will be once everything so far has been saved.
pub fn Board.record_count(self, session: Session) -> Int {
  _ = @extension_of(session)
  @saved_count + @unsaved.size()
}

// ## Output

fn Board.tell(edit self, name: Name, line: Str) {
  // The line goes into that person's outbox, once and unchanged, and into no other.
  claim before Outboxes.add(_, id, added) {
    (old @extensions).get(name)?.session_id == id and added == line
  }

  claim Outboxes.add.calls.size == 1

  @outboxes.add(@extensions.at(name).session_id, line)
}

pub fn Board.has_output(self, session: Session) -> Bool { @outboxes.has_output(session.id) }

pub fn Board.take_output(edit self, session: Session) -> Output {
  @outboxes.take_output(session.id)
}

pub fn Board.take_sessions_to_wake(edit self) -> List<Int> { @outboxes.take_sessions_to_wake() }

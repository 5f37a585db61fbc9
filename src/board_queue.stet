// Who keeps a queued call, and when it rings whom.
part of board

// The leaver is still signed in, until they've left each of their calls.
fn Board.choose_keeper(self, caller: Name, leaver: Name?) -> Name? {
  @policy.attendants.first_where(
    name => @extensions.has(name) and name != caller and leaver != name
  )
}

// This has to follow anything that can queue a call or free an attendant.
fn Board.ring_attendants(edit self) {
  claim wastes_nobody(self)

  // It moves only calls that are in the queue.
  claim every id: Int {
    is_in_queue(stage_of(old @calls, id)) or stage_of(@calls, id) == stage_of(old @calls, id)
  }

  claim before Board.impose(_, _, event) { event is :timeout | :offer(_) }
  claim takes_no_line(old @calls, @calls, none) and parts_nobody(old @calls, @calls, none)
  claim has_same_sessions(old @extensions, @extensions)

  while not @queue.call_ids().is_empty() {
    attendant = @next_attendant() else return
    call_id = @next_in_queue() else return
    @impose(call_id, if @is_due(call_id) { :timeout } else { :offer(attendant) })
  }
}

// Alarms that are due together sound one at a time. So a call's may not have sounded yet, though
// it's too late to ring for it, or its ring is over and it's next in line again.
fn Board.is_due(self, call_id: Int) -> Bool {
  @calls.get(call_id)?.deadline is some(time) and time <= @now
}

fn Board.next_in_queue(self) -> Int? {
  claim if result is some(call_id) {
    is_in_queue(stage_of(@calls, call_id)) and (@is_due(call_id) or is_next(self, call_id))
  } else {
    every id: Int { stage_of(@calls, id) is not :queued(_, _) }
  }

  @queue.call_ids().first_where(id => @calls.at(id).stage is :queued(_, _) or @is_due(id))
}

// The free attendant whom the queue rang longest ago. A tie goes to the first listed.
fn Board.next_attendant(self) -> Name? {
  claim if result is some(name) {
    is_idle(self, name)
  } else {
    every name: Name { not is_idle(self, name) }
  }

  @policy.attendants.filter(name => @is_free(name)).min_by(name => @extensions.at(name).last_offer)
}

fn Board.is_free(self, name: Name) -> Bool {
  claim if @policy.attendants.has(name) { result == is_idle(self, name) }

  extension = @extensions.get(name) else return false
  prove if extension.ringing_ids.first() is some(id) { stage_of(@calls, id).rung() == name }
  extension.ringing_ids.is_empty() and extension.rests_until <= @now and @line_of(name) is none
}

// Sends an attendant whom the queue is ringing to the back of the turns.
fn Board.count_offer(edit self, attendant: Name) {
  claim has_same_sessions(old @extensions, @extensions)

  @offer_count += 1
  @extensions.at_to_edit(attendant).last_offer = @offer_count
}

// The call's ring has been rejected or has run out. If it was ringing an attendant, they rest.
fn Board.start_rest(edit self, call_id: Int) {
  claim has_same_sessions(old @extensions, @extensions)

  name = @calls.at(call_id).stage.rung() else return
  if not @policy.attendants.has(name) { return }
  end = @now + @policy.ring_time
  @extensions.at_to_edit(name).rests_until = end
  @alarms.push((end, call_id))
}

// This is `READY`.
pub fn Board.end_rest(edit self, session: Session) {
  claim succeeds == (is_signed_in(old @extensions, session) and not (old @unsaved).is_full())
  claim if succeeds { wastes_nobody(self) } else { identical(self, old self) }

  @check_signed_in(session)
  @unsaved.check_room()
  @extensions.at_to_edit(session.name).rests_until = @now
  @ring_attendants()
}

// ## What the claims say of the queue

spec fn can_keep(board: Board, name: Name, caller: Name) -> Bool {
  board.policy.attendants.has(name) and board.extensions.has(name) and name != caller
}

// A free attendant, going by the calls themselves and not by what their extension knows of them.
spec fn is_idle(board: Board, name: Name) -> Bool {
  board.policy.attendants.has(name)
    and board.extensions.get(name) is some(extension)
    and extension.rests_until <= board.now
    and every id: Int {
      not stage_of(board.calls, id).occupies(name) and stage_of(board.calls, id).rung() != name
    }
}

// Whether the call is ringing nobody, and every call ahead of it is ringing someone.
spec fn is_next(board: Board, call_id: Int) -> Bool {
  order = board.queue.call_ids()
  stage_of(board.calls, call_id) is :queued(_, _)
    and order.find(call_id) is some(place)
    and every at in 0..place { stage_of(board.calls, order[at]) is :offering(_, _, _) }
}

// The queue's order, once this call has moved to the stage `after`.
spec fn order_after(order: [Int], call_id: Int, after: Stage) -> [Int] {
  match (order.has(call_id), is_in_queue(after)) {
    (false, true) => order + [call_id]
    (true, false) => order.filter(id => id != call_id)
    else => order
  }
}

spec fn wastes_nobody(board: Board) -> Bool {
  every id: Int, name: Name {
    if stage_of(board.calls, id) is :queued(_, _) { not is_idle(board, name) }
  }
}

// Whether each waiting caller who has an attendant left is still in their call, unless they left it
// themselves or their time in the queue is up.
spec fn cuts_nobody_off(before: Board, now: Table<Int, Call>, event: Event) -> Bool {
  every id: Int, caller: Name, attendant: Name {
    if is_caller_left_waiting(stage_of(before.calls, id), caller)
        and can_keep(before, attendant, caller)
        and event != :sign_out(attendant) {
      takes_part(stage_of(now, id), caller)
        or is_done_by(event, caller)
        or is_out_of_time(before, id)
    }
  }
}

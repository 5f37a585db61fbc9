// The words that the board's claims use, as terms.stet has those for one call. They go by the calls
// themselves, and are written apart from the code that they check.
part of board

// ## Calls

spec fn stage_of(calls: Table<Int, Call>, call_id: Int) -> Stage {
  if calls.get(call_id) is some(call) { call.stage } else { :ended }
}

// Where a call ends up, if its own rules send it to `next`.
spec fn outcome(board: Board, call_id: Int, next: Stage) -> Stage {
  if next is :queued(_, _) and is_out_of_time(board, call_id) { :ended } else { next }
}

spec fn is_out_of_time(board: Board, call_id: Int) -> Bool {
  board.queue.deadline(call_id) is some(time) and time <= board.now
}

// Whether everyone who is on a call now was on it before, apart from `actor`.
spec fn takes_no_line(before: Table<Int, Call>, now: Table<Int, Call>, actor: Name?) -> Bool {
  every id: Int, name: Name {
    if stage_of(now, id).occupies(name) { actor == name or stage_of(before, id).occupies(name) }
  }
}

// Whether every two people who were connected still are, unless `actor` is one of them.
spec fn parts_nobody(before: Table<Int, Call>, now: Table<Int, Call>, actor: Name?) -> Bool {
  every id: Int, a: Name, b: Name {
    if are_connected(stage_of(before, id), a, b) {
      actor == a or actor == b or are_connected(stage_of(now, id), a, b)
    }
  }
}

// Whether each held, parked or transferred caller but `actor` still is one, and hasn't been queued.
spec fn keeps_callers(before: Table<Int, Call>, now: Table<Int, Call>, actor: Name) -> Bool {
  every id: Int, caller: Name {
    if is_caller_left_waiting(stage_of(before, id), caller)
        and not is_in_queue(stage_of(before, id)) {
      caller == actor
        or (is_caller_left_waiting(stage_of(now, id), caller)
          and not is_in_queue(stage_of(now, id)))
    }
  }
}

// ## Extensions

spec fn is_signed_in(extensions: Table<Name, Extension>, session: Session) -> Bool {
  extensions.get(session.name) is some(extension) and extension.session_id == session.id
}

spec fn has_same_sessions(before: Table<Name, Extension>, now: Table<Name, Extension>) -> Bool {
  every name: Name { now.get(name)?.session_id == before.get(name)?.session_id }
}

spec fn can_take_a_line(
  extensions: Table<Name, Extension>,
  outboxes: Outboxes,
  name: Name,
) -> Bool {
  extensions.get(name) is some(theirs) and outboxes.is_keeping_up(theirs.session_id)
}

spec fn is_tracked(extension: read Extension?, name: Name, call_id: Int, call: Stage) -> Bool {
  if takes_part(call, name) {
    extension is some(mine)
      and mine.call_ids.has(call_id)
      and (not call.occupies(name) or mine.latest_id == call_id)
  } else {
    true
  }
}

spec fn knows_if_rung(extension: read Extension?, name: Name, call_id: Int, call: Stage) -> Bool {
  extension is not some(mine) or mine.ringing_ids.has(call_id) == (call.rung() == name)
}

// Whether an extension is as it was, in all that isn't about this call.
spec fn follows(
  before: read Extension?,
  after: read Extension?,
  name: Name,
  call_id: Int,
  now: Stage,
) -> Bool {
  was = before else return after is none
  mine = after else return false
  mine.session_id == was.session_id
    and mine.rests_until == was.rests_until
    and (now.occupies(name) or mine.latest_id == was.latest_id)
    and every id in was.call_ids { id == call_id or mine.call_ids.has(id) }
    and every id: Int {
      id == call_id or mine.ringing_ids.has(id) == was.ringing_ids.has(id)
    }
    and (knows_if_rung(after, name, call_id, now) or not knows_if_rung(before, name, call_id, now))
}

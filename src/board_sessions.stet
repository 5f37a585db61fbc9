// Signing in and out, and the stop, which ends every call before everyone is signed out.
part of board

// This replaces any earlier session, so that a dead connection can't lock its owner out.
pub fn Board.sign_in(edit self, name: Name) -> Session {
  claim wastes_nobody(self)
  claim before Board.leave_calls(_, leaver, _) { leaver == name }
  claim parts_nobody(old @calls, @calls, name)
  claim if name == @policy.fallback { keeps_callers(old @calls, @calls, name) }

  if @extensions.has(name) {
    @outboxes.close(@extensions.at(name).session_id, "replaced")
    @leave_calls(name, :reconnect(name))
  }

  @open_session(name)
  @restart_rings(name)
  @ring_attendants()
  Session { name, id: @session_count }
}

// A session only takes over the calls that the one it replaces has left for it, as an attendant or
// the fallback. Those that ring it do so in the order of its notices.
fn Board.open_session(edit self, name: Name) {
  proved require every id: Int {
    has_left(stage_of(@calls, id), :reconnect(name), @policy.fallback)
  }

  claim before Board.tell(_, told, line) {
    told == name and any id: Int {
      notice.view(stage_of(old @calls, id), name) is some(view) and line == view.line(id)
    }
  }

  call_ids: List<Int> = if @extensions.get(name) is some(earlier) { earlier.call_ids } else { [] }
  ringing_ids = call_ids.filter(id => @calls.get(id)?.stage.rung() == name)
  @session_count += 1
  @extensions.put(name, Extension { session_id: @session_count, call_ids, ringing_ids })
  @outboxes.open(@session_count)
  for line in @latest_notices(name) { @tell(name, line) }
}

// Returns the lines that the session hadn't been sent yet. It's safe to repeat this, and it does
// nothing to a later session of the same extension.
pub fn Board.sign_out(edit self, session: Session) -> Text {
  claim before Board.leave(_, leaver) { leaver == session.name }
  claim parts_nobody(old @calls, @calls, session.name)
  claim if is_signed_in(old @extensions, session) {
    not @extensions.has(session.name) and wastes_nobody(self)
  } else {
    identical(@extensions, old @extensions) and identical(@calls, old @calls)
  }

  if @is_live(session) {
    @leave(session.name)
    @ring_attendants()
  }

  @outboxes.remove(session.id)
}

pub fn Board.quit(edit self, session: Session) {
  claim succeeds == is_signed_in(old @extensions, session)
  claim if succeeds { not @extensions.has(session.name) and wastes_nobody(self) }
  claim before Board.leave(_, leaver) { leaver == session.name }
  claim parts_nobody(old @calls, @calls, session.name)

  @check_signed_in(session)
  @outboxes.close(session.id, "quit")
  @leave(session.name)
  @ring_attendants()
}

fn Board.leave(edit self, name: Name) {
  claim not @extensions.has(name) and takes_no_line(old @calls, @calls, none)
  claim before Board.leave_calls(_, leaver, event) { leaver == name and event == :sign_out(name) }
  claim parts_nobody(old @calls, @calls, name)

  @leave_calls(name, :sign_out(name))
  @extensions.remove(name)
}

fn Board.leave_calls(edit self, name: Name, event: Event) {
  proved require event == :sign_out(name) or event == :reconnect(name)

  claim before Board.impose(_, _, imposed) { imposed == event }
  claim takes_no_line(old @calls, @calls, none) and parts_nobody(old @calls, @calls, name)
  claim every id: Int { has_left(stage_of(@calls, id), event, @policy.fallback) }
  claim if event == :reconnect(@policy.fallback) { keeps_callers(old @calls, @calls, name) }

  call_ids = copy @extensions.at(name).call_ids
  for done, call_id in call_ids {
    invariant every id: Int {
      has_left(stage_of(@calls, id), event, @policy.fallback) or call_ids[done..].has(id)
    }

    invariant @extensions.has(name)

    @impose(call_id, event)
  }
}

// Ends every call where it stands, so that the sign-outs that follow have none to pass on. It's
// safe to repeat this.
pub fn Board.stop(edit self) {
  claim @is_stopped
  claim before Board.move_call(_, _, after, cause) { after is :ended and cause is :gone }

  if @is_stopped { return }
  call_ids = @calls.keys().sorted()
  prove every id in call_ids { @calls.has(id) and id <= @last_call_id }
  for done, call_id in call_ids {
    invariant every id: Int { not @calls.has(id) or call_ids[done..].has(id) }

    @end_at_stop(call_id)
  }

  @is_stopped = true
}

// This is only here for its claim, which says just which calls remain. The prover can't work that
// out from `move_call`'s claims inside `stop`'s loop.
fn Board.end_at_stop(edit self, call_id: Int) {
  proved require call_id <= @last_call_id and not @is_stopped

  claim every id: Int { @calls.has(id) == (id != call_id and (old @calls).has(id)) }

  @move_call(call_id, :ended, :gone)
}

// The commands that start a call or act on one.
part of board

pub fn Board.dial(edit self, session: Session, callee: Name) {
  claim if wastes_nobody(old self) { wastes_nobody(self) }
  claim if succeeds { is_signed_in(old @extensions, session) }
  claim takes_no_line(old @calls, @calls, session.name)

  // It rings the person that it names, in a new call, and leaves every other call alone.
  claim if succeeds {
    stage_of(old @calls, @last_call_id) is :ended
      and stage_of(@calls, @last_call_id) == :dialing(session.name, callee)
  }

  claim every id: Int {
    (succeeds and id == @last_call_id) or stage_of(@calls, id) == stage_of(old @calls, id)
  }

  if @call_on_line(session) is not none { fail Refusal.line_in_use }
  if @is_stopped or not @extensions.has(callee) { fail Refusal.away }
  ringing = stage.dial(session.name, callee)
  @unsaved.check_room()
  @last_call_id += 1
  @move_call(@last_call_id, ringing, :moved)
}

pub fn Board.call_operator(edit self, session: Session) {
  claim if succeeds { wastes_nobody(self) }
  claim takes_no_line(old @calls, @calls, session.name)
  claim succeeds
    == (is_signed_in(old @extensions, session)
      and (every id: Int { not stage_of(old @calls, id).occupies(session.name) })
      and (any name: Name { can_keep(old self, name, session.name) })
      and not old @is_stopped
      and not (old @unsaved).is_full())

  // It queues a new call. Any other is only moved by the queue's rings and timeouts.
  claim before Board.ring_attendants(board) {
    stage_of(old @calls, board.last_call_id) is :ended
      and stage_of(board.calls, board.last_call_id) is :queued(caller, keeper)
      and caller == session.name
      and can_keep(old self, keeper, caller)
      and every id: Int {
        id == board.last_call_id or stage_of(board.calls, id) == stage_of(old @calls, id)
      }
  }

  claim Board.ring_attendants.calls.size == if succeeds { 1 } else { 0 }

  if @call_on_line(session) is not none { fail Refusal.line_in_use }
  if @is_stopped { fail Refusal.away }
  keeper = @choose_keeper(session.name, none) else fail Refusal.away
  @unsaved.check_room()
  @last_call_id += 1
  @move_call(@last_call_id, :queued(session.name, keeper), :moved)
  @ring_attendants()
}

pub fn Board.act(edit self, session: Session, action: Action, chosen_id: Int?) {
  claim if succeeds { wastes_nobody(self) }
  claim if succeeds { is_signed_in(old @extensions, session) }
  claim takes_no_line(old @calls, @calls, session.name)
  claim parts_nobody(old @calls, @calls, session.name)

  // It's carried out once, as it was given, and nothing else can refuse it.
  claim Board.carry_out.calls.size == 1
  claim Board.carry_out(session: session, action: action, chosen_id: chosen_id) called
  claim succeeds == (Board.carry_out returned _)
  claim never uses Board.move_call except [Board.carry_out, Board.ring_attendants]
  claim if is_signed_in(old @extensions, session)
      and chosen_id is some(id)
      and action is not :hang_up
      and is_caller_in_consultation(stage_of(old @calls, id), session.name) {
    fails :not_now
  }

  @carry_out(session, action, chosen_id)
  @ring_attendants()
}

fn Board.carry_out(edit self, session: Session, action: Action, chosen_id: Int?) {
  claim if succeeds { is_signed_in(old @extensions, session) }
  claim takes_no_line(old @calls, @calls, session.name)
  claim parts_nobody(old @calls, @calls, session.name)

  spec command = Event.command(session.name, action)
  claim cuts_nobody_off(old self, @calls, command)

  // An accepted command moves one call, which is the one that it names, as moves.stet says.
  claim Board.apply.calls.size == if succeeds { 1 } else { 0 }
  claim before Board.apply(_, id, applied, next) {
    (chosen_id is none or chosen_id == id)
      and applied == command
      and stage_of(old @calls, id)
        .after(command, (old self).cover(stage_of(old @calls, id), command)) returns allowed
      and next == allowed
  }

  // The board only refuses what the call allows if someone is away, busy, or the disk is far
  // behind.
  claim if is_signed_in(old @extensions, session)
      and chosen_id is some(id)
      and stage_of(old @calls, id)
        .after(command, (old self).cover(stage_of(old @calls, id), command)) returns next
      and (action.invitee() is not some(name) or (old @extensions).has(name))
      and (not next.occupies(session.name) or every other: Int {
        other == id or not stage_of(old @calls, other).occupies(session.name)
      })
      and (not action.starts_a_wait() or not (old @unsaved).is_full()) {
    succeeds
  }

  // No check of the board's comes before the call's own, to give a caller a more telling refusal.
  claim if is_signed_in(old @extensions, session)
      and chosen_id is some(id)
      and action is not :hang_up
      and is_caller_in_consultation(stage_of(old @calls, id), session.name) {
    fails :not_now
  }

  on_line = @call_on_line(session)
  call_id = chosen_id else @default_call(session.name, action) else fail Refusal.no_call
  call = @calls.get(call_id) else fail Refusal.no_call
  event = Event.command(session.name, action)
  cover = @cover(call.stage, event)
  proof promises.no_refusal_tells_who_is_consulted(call.stage, action, cover, session.name)
  after = call.stage.after(event, cover)
  if action.invitee() is some(name) and not @extensions.has(name) { fail Refusal.away }
  if after.occupies(session.name) and on_line is some(id) and id != call_id {
    fail Refusal.line_in_use
  }

  if action.starts_a_wait() { @unsaved.check_room() }
  proof promises.nobody_joins_unasked(call.stage, event, cover)
  proof promises.only_i_can_take_up_my_line(call.stage, event, cover)
  proof promises.only_we_can_part_us(call.stage, event, cover)
  proof promises.with_an_attendant_no_caller_is_cut_off(call.stage, event, cover)
  @apply(call_id, event, after)
}

// The call that a command is about, if it doesn't give a number.
fn Board.default_call(self, name: Name, action: Action) -> Int? {
  extension = @extensions.at(name)
  match action {
    :answer | :reject => extension.ringing_ids.first()
    :pick_up => none
    :resume => {
      held_ids = extension.call_ids.filter(id => @calls.at(id).stage.holder() == name)
      held_ids.first_where(id => extension.latest_id == id) else held_ids.first()
    }

    // If that call has just ended, these mustn't fall on some other caller who's on hold.
    :hang_up | :hold | :consult(_) | :swap | :cancel | :merge | :hand_over | :transfer(_) | :park =>
      extension.latest_id
  }
}

// How an event moves a call to a new stage, and what follows from that on the rest of the board.
part of board

fn Board.cover(self, call: Stage, event: Event) -> Cover {
  claim result.fallback
    == if @extensions.get(@policy.fallback) is none { none } else { @policy.fallback }
  claim if result.attendant is some(name) { @extensions.has(name) and event != :sign_out(name) }
  claim every caller: Name, name: Name {
    if is_caller_left_waiting(call, caller)
        and can_keep(self, name, caller)
        and event != :sign_out(name) {
      result.attendant is some(keeper) and keeper != caller
    }
  }

  leaver: Name? = if event is :sign_out(name) { name } else { none }
  Cover {
    fallback: if @extensions.has(@policy.fallback) { @policy.fallback } else { none },
    attendant: if call.caller() is some(caller) { @choose_keeper(caller, leaver) } else { none },
  }
}

// Applies an event that isn't a command.
fn Board.impose(edit self, call_id: Int, event: Event) {
  proved require event is not :command(_, _)

  // The queue only rings a free attendant, and only for the earliest call that's ringing nobody.
  proved require if event is :offer(attendant) {
    is_idle(self, attendant) and is_next(self, call_id)
  }

  // No call times out early.
  proved require if event is :timeout {
    @calls.get(call_id)?.deadline is some(time) and time <= @now
  }

  spec was = stage_of(old @calls, call_id)
  claim stage_of(@calls, call_id)
    == outcome(old self, call_id, was.after(event, (old self).cover(was, event)))
  claim has_same_sessions(old @extensions, @extensions)
  claim every id: Int {
    id == call_id or stage_of(@calls, id) == stage_of(old @calls, id)
  }

  claim has_left(stage_of(@calls, call_id), event, @policy.fallback)
  claim cuts_nobody_off(old self, @calls, event)
  claim if event == :reconnect(@policy.fallback) and (old @extensions).has(@policy.fallback) {
    keeps_callers(old @calls, @calls, @policy.fallback)
  }

  claim parts_nobody(
    old @calls,
    @calls,
    if event is :sign_out(name) | :reconnect(name) { name } else { none },
  )
  claim takes_no_line(old @calls, @calls, none)

  call = @calls.at(call_id).stage
  cover = @cover(call, event)
  after = call.after(event, cover) catch _ { panic("only a command can be refused") }

  proof promises.nobody_joins_unasked(call, event, cover)
  proof promises.only_i_can_take_up_my_line(call, event, cover)
  proof promises.only_we_can_part_us(call, event, cover)
  proof promises.whoever_goes_has_left(call, event, cover)
  proof promises.with_an_attendant_no_caller_is_cut_off(call, event, cover)
  proof promises.the_fallbacks_callers_go_on_waiting(call, event, cover)
  @apply(call_id, event, after)
}

// Takes a call where an event has sent it, unless that's back to the queue with its time used up.
// A call that stays where it was, as one may at a second sign-in, gets no entry in the history.
fn Board.apply(edit self, call_id: Int, event: Event, after: Stage) {
  proved require after.is_valid() and @calls.has(call_id)
  proved require every name: Name {
    if takes_part(after, name) { @extensions.has(name) }
  }

  proved require every id: Int, name: Name {
    if after.occupies(name) and stage_of(@calls, id).occupies(name) { id == call_id }
  }

  claim every id: Int {
    stage_of(@calls, id)
      == if id == call_id { outcome(old self, id, after) } else { stage_of(old @calls, id) }
  }

  claim has_same_sessions(old @extensions, @extensions)
  claim Board.move_call.calls.size <= 1

  if event is :offer(attendant) { @count_offer(attendant) }
  if event is :timeout | :command(_, :reject) { @start_rest(call_id) }
  if after is :queued(_, _) and @queue.deadline(call_id) is some(time) and time <= @now {
    @move_call(call_id, :ended, :no_answer)
  } else if after != @calls.at(call_id).stage {
    @move_call(call_id, after, event.cause())
  }
}

// Every change of a call's stage goes through here. A new call comes from `:ended`, which has
// nobody in it. Only `restart_rings` changes anything else of a call, which is its deadline.
fn Board.move_call(edit self, call_id: Int, after: Stage, cause: Cause) {
  proved require after.is_valid() and call_id <= @last_call_id and not @is_stopped
  proved require every name: Name {
    if takes_part(after, name) { @extensions.has(name) }
  }

  proved require every id: Int, name: Name {
    if after.occupies(name) and stage_of(@calls, id).occupies(name) { id == call_id }
  }

  claim every id: Int {
    stage_of(@calls, id) == if id == call_id { after } else { stage_of(old @calls, id) }
  }

  claim has_same_sessions(old @extensions, @extensions)
  claim every name: Name {
    @extensions.get(name)?.rests_until == (old @extensions).get(name)?.rests_until
  }

  // A call joins the queue at the back, and keeps its place and its deadline until it leaves.
  claim @queue.call_ids() == order_after((old @queue).call_ids(), call_id, after)
  claim every id: Int {
    if @queue.deadline(id) is some(time) {
      time == ((old @queue).deadline(id) else (@now + @policy.queue_time))
    }
  }

  // Each person is only told their own side of this change.
  claim before Board.tell(_, name, line) {
    any news in notice.for_change(stage_of(old @calls, call_id), after, cause, name) {
      line == news.line(call_id)
    }
  }

  call = @calls.get(call_id) else Call { stage: :ended, deadline: none, entry_count: 0 }
  before = call.stage
  newcomers = newcomers_to(before, after)
  people = before.people() + newcomers

  // `extensions_keep_up` needs this, which is slow to prove once the board has changed.
  prove every name: Name {
    if takes_part(before, name) or takes_part(after, name) { people.has(name) }
  }

  deadline = @arm_timer(call_id, call, after)
  moved = Call { stage: after, deadline, entry_count: call.entry_count + 1 }

  // The board's claims only hold again after all three of these, so each is given just its field.
  store_call(edit @calls, call_id, moved)
  place_in_queue(edit @queue, call_id, after, @now + @policy.queue_time)
  track_call(edit @extensions, people, call_id, after)
  proof extensions_keep_up(old self, @calls, @extensions, people, call_id, after)

  entry = Entry { at: @date, stage: after, cause }
  @unsaved.add(Record { call_id, index: call.entry_count, entry, newcomers })
  @announce(people, call_id, before, after, cause)
}

fn newcomers_to(before: Stage, after: Stage) -> List<Name> {
  claim every name: Name {
    result.has(name) == (takes_part(after, name) and not takes_part(before, name))
  }

  after.people().filter(person => not before.people().has(person))
}

fn store_call(edit calls: Table<Int, Call>, call_id: Int, take call: Call) {
  if call.stage is :ended { calls.remove(call_id) } else { calls.put(call_id, call) }
}

// The deadline only counts if the call is joining the queue.
fn place_in_queue(edit queue: CallQueue, call_id: Int, after: Stage, deadline: MonotonicTime) {
  claim queue.call_ids() == order_after((old queue).call_ids(), call_id, after)
  claim every id: Int {
    id == call_id or queue.deadline(id) == (old queue).deadline(id)
  }

  claim queue.deadline(call_id)
    == if is_in_queue(after) { (old queue).deadline(call_id) else deadline } else { none }

  if after is :queued(_, _) | :offering(_, _, _) {
    queue.join(call_id, deadline)
  } else {
    queue.remove(call_id)
  }
}

fn Board.announce(
  edit self,
  people: [Name],
  call_id: Int,
  before: Stage,
  after: Stage,
  cause: Cause,
) {
  for person in people {
    for news in notice.for_change(before, after, cause, person) {
      @tell(person, news.line(call_id))
    }
  }
}

// Who keeps a queued call, and when it rings whom.
part of board

// The leaver is still signed in, until they've left each of their calls.
fn Board.choose_keeper(self, caller: Name, leaver: Name?) -> Name? {
  @policy.attendants.first_where(
    name => @extensions.has(name) and name != caller and leaver != name
  )
}

// This has to follow anything that can queue a call or free an attendant.
fn Board.ring_attendants(edit self) {
  // It moves only calls that are in the queue.
  claim every id: Int {
    is_in_queue(stage_of(old @calls, id)) or stage_of(@calls, id) == stage_of(old @calls, id)
  }

  claim before Board.impose(_, _, event) { event is :timeout | :offer(_) }
  claim takes_no_line(old @calls, @calls, none) and parts_nobody(old @calls, @calls, none)
  claim has_same_sessions(old @extensions, @extensions)

  while not @queue.call_ids().is_empty() {
    attendant = @next_attendant() else return
    call_id = @next_in_queue() else return
    @impose(call_id, if @is_due(call_id) { :timeout } else { :offer(attendant) })
  }
}

// Alarms that are due together sound one at a time. So a call's may not have sounded yet, though
// it's too late to ring for it, or its ring is over and it's next in line again.
fn Board.is_due(self, call_id: Int) -> Bool {
  @calls.get(call_id)?.deadline is some(time) and time <= @now
}

fn Board.next_in_queue(self) -> Int? {
  @queue.call_ids().first_where(id => @calls.at(id).stage is :queued(_, _) or @is_due(id))
}

// The free attendant whom the queue rang longest ago. A tie goes to the first listed.
fn Board.next_attendant(self) -> Name? {
  @policy.attendants.filter(name => @is_free(name)).min_by(name => @extensions.at(name).last_offer)
}

fn Board.is_free(self, name: Name) -> Bool {
  extension = @extensions.get(name) else return false
  extension.ringing_ids.is_empty() and extension.rests_until <= @now and @line_of(name) is none
}

// Notes what an event means for whom the queue rings next.
fn Board.track_turns(edit self, call_id: Int, event: Event) {
  if event is :offer(attendant) {
    @offer_count += 1
    @extensions.at_to_edit(attendant).last_offer = @offer_count
  } else if event is :timeout | :command(_, :reject)
      and @calls.at(call_id).stage.rung() is some(name)
      and @policy.attendants.has(name) {
    end = @now + @policy.ring_time
    @extensions.at_to_edit(name).rests_until = end
    @alarms.push((end, call_id))
  }
}

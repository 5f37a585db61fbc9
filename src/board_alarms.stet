// When each wait runs out.
part of board

fn Policy.time_for(self, timer: Timer) -> Duration {
  match timer {
    :ring(_) | :ring_back(_) => @ring_time
    :park => @park_time
    :queue => @queue_time
  }
}

pub fn Board.next_alarm(self) -> MonotonicTime? { @alarms.first()?.0 }

pub fn Board.sound_due_alarms(edit self) {
  claim before Board.impose(_, _, event) { event is :timeout | :offer(_) }

  // An attendant whose rest has just ended is rung too.
  claim if (old self).next_alarm() is some(time) and time <= @now { wastes_nobody(self) }

  while @alarms.first() is some((deadline, call_id)) and deadline <= @now {
    _ = @alarms.pop()
    if @calls.get(call_id)?.deadline == deadline { @impose(call_id, :timeout) }
    @ring_attendants()
  }
}

// Returns the deadline of a call that's moving to a new stage.
fn Board.arm_timer(edit self, call_id: Int, before: Call, after: Stage) -> MonotonicTime? {
  timer = try after.timer()
  if timer == before.stage.timer() { return before.deadline }

  // The alarm that was set when it joined the queue still stands.
  if timer is :queue and @queue.deadline(call_id) is some(time) { return time }

  @set_alarm(call_id, timer)
}

// Gives each call that's ringing a new session a whole ring time. Only the fallback's can have any,
// which she has taken back from her old one. No stage changes, so there's no notice and no history.
fn Board.restart_rings(edit self, name: Name) {
  claim every id: Int { stage_of(@calls, id) == stage_of(old @calls, id) }

  for call_id in copy @extensions.at(name).ringing_ids {
    deadline = @set_alarm(call_id, :ring_back(name))
    @calls.at_to_edit(call_id).deadline = deadline
  }
}

fn Board.set_alarm(edit self, call_id: Int, timer: Timer) -> MonotonicTime {
  deadline = @now + @policy.time_for(timer)
  @alarms.push((deadline, call_id))
  deadline
}

// What's proved about a single call, for every stage, event and set of names. moves.stet says what
// each event does, and this says what must never come of it.
import ./name { Name }
import ./notice
import ./stage { Cover, Event, Stage }
import ./terms {
  are_connected, has_left, is_caller_in_consultation, is_caller_left_waiting, is_done_by,
  is_in_queue, on_hold_with, takes_part, waits_for,
}

// ## Privacy

pub proof fn a_line_goes_once_to_each_person_connected(call: Stage, speaker: Name, person: Name) {
  require call.is_valid()

  claim call.listeners(speaker).count(name => name == person)
    == if are_connected(call, speaker, person) { 1 } else { 0 }
}

pub proof fn nobody_who_waits_hears_or_is_heard(call: Stage, waiter: Name, other: Name) {
  require call.is_valid() and waits_for(call, waiter) is not none

  claim not call.listeners(other).has(waiter)
  claim call.listeners(waiter).is_empty()
}

pub proof fn nobody_on_hold_is_told_anything(
  before: Stage,
  after: Stage,
  cause: stage.Cause,
  person: Name,
) {
  require before.is_valid() and after.is_valid()
  require on_hold_with(before, person) is not none
    and on_hold_with(after, person) == on_hold_with(before, person)

  claim notice.for_change(before, after, cause, person).is_empty()
}

// So no refusal lets them find out what's going on.
pub proof fn someone_on_hold_can_only_hang_up(
  call: Stage,
  action: stage.Action,
  cover: Cover,
  person: Name,
) {
  require call.is_valid() and on_hold_with(call, person) is not none and action is not :hang_up

  claim call.after(:command(person, action), cover) fails :not_now
}

// This is what `STATUS` repeats. After a swap, it's just what an ordinary call would show.
pub proof fn a_caller_is_shown_only_the_holder(call: Stage, caller: Name, holder: Name) {
  require call.is_valid()

  claim if on_hold_with(call, caller) == holder {
    notice.view(call, caller) == notice.Notice.held(holder)
  }

  claim if is_caller_in_consultation(call, caller) and are_connected(call, caller, holder) {
    notice.view(call, caller) == notice.view(:talking(caller, holder), caller)
  }
}

// However a hold ends, the caller gets one notice, and never an UNANSWERED with a colleague's name.
pub proof fn a_caller_is_never_told_who_did_not_come(
  before: Stage,
  after: Stage,
  cause: stage.Cause,
  caller: Name,
) {
  require before.is_valid() and is_caller_in_consultation(before, caller)

  claim every news in notice.for_change(before, after, cause, caller) {
    news == :ended(cause) or notice.view(after, caller) == news
  }
}

// That goes for a caller who has been swapped back to, and for one who has hung up.
pub proof fn no_refusal_tells_who_is_consulted(
  call: Stage,
  action: stage.Action,
  cover: Cover,
  person: Name,
) {
  require call.is_valid()

  claim if is_caller_in_consultation(call, person) and action is not :hang_up {
    call.after(:command(person, action), cover) fails :not_now
  }

  claim if not takes_part(call, person) and not (action is :pick_up and call is :parked(_, _)) {
    call.after(:command(person, action), cover) fails :no_call
  }
}

pub proof fn only_the_holder_connects_someone_on_hold(
  call: Stage,
  event: Event,
  cover: Cover,
  person: Name,
  other: Name,
) {
  require call.is_valid()
  require call.after(event, cover) succeeds

  claim if on_hold_with(call, person) is some(holder)
      and are_connected(call.after(event, cover), person, other) {
    event is :command(actor, :resume | :swap | :cancel | :merge | :hand_over) and actor == holder
  }
}

pub proof fn leaving_connects_nobody(call: Stage, event: Event, cover: Cover, a: Name, b: Name) {
  require call.is_valid()
  require event is :timeout
    | :sign_out(_)
    | :reconnect(_)
    | :offer(_)
    | :command(_, :hang_up | :reject)
  require call.after(event, cover) succeeds

  claim if are_connected(call.after(event, cover), a, b) { are_connected(call, a, b) }
}

pub proof fn talking_or_waiting_takes_up_my_line(call: Stage, person: Name, other: Name) {
  require are_connected(call, person, other) or waits_for(call, person) is not none

  claim call.occupies(person)
}

// With the lemma above, this pins down `occupies`, which the claims on the board rely on.
pub proof fn so_does_ringing_someone_and_nothing_else(call: Stage, person: Name) {
  require call.is_valid() and waits_for(call, person) is none and call.listeners(person).is_empty()

  claim call.occupies(person)
    == (call is :dialing(ringer, _) | :asking(_, ringer, _) and person == ringer)
}

pub proof fn only_i_can_take_up_my_line(call: Stage, event: Event, cover: Cover) {
  require call.is_valid()
  require call.after(event, cover) succeeds

  claim every person: Name {
    if call.after(event, cover).occupies(person) {
      call.occupies(person) or (event is :command(actor, _) and actor == person)
    }
  }
}

// ## Nobody is stranded

pub proof fn someone_is_responsible(call: Stage, person: Name) {
  require call.is_valid() and call.occupies(person) and call.listeners(person).is_empty()

  // They're waiting for someone else in the call, or ringing someone themselves.
  claim (waits_for(call, person) else call.rung()) is some(other)
    and other != person
    and takes_part(call, other)

  // Only a hold has no time limit.
  claim on_hold_with(call, person) is not none or call.timer() is not none
}

pub proof fn whoever_signs_out_is_gone(call: Stage, leaver: Name, cover: Cover) {
  require call.is_valid() and cover.attendant != leaver

  claim not takes_part(call.after(:sign_out(leaver), cover), leaver)
}

// Unlike the promise above, this covers a second sign-in too.
pub proof fn whoever_goes_has_left(call: Stage, event: Event, cover: Cover) {
  require call.is_valid()
  require call.after(event, cover) succeeds

  claim has_left(call.after(event, cover), event, cover.fallback)
    or (event is :sign_out(name) and cover.attendant == name)
}

pub proof fn nobody_joins_unasked(call: Stage, event: Event, cover: Cover) {
  require call.is_valid()
  require call.after(event, cover) succeeds

  claim every person: Name {
    if takes_part(call.after(event, cover), person) and not takes_part(call, person) {
      cover.fallback == person or cover.attendant == person or match event {
        :command(actor, :pick_up) => actor == person
        :command(_, action) => action.invitee() == person
        :offer(attendant) => attendant == person
        else => false
      }
    }
  }
}

// A colleague who's on hold after a swap is left out: they're let go with the consultation. The
// fallback has no part in the queue.
pub proof fn a_waiting_caller_is_never_cut_off(
  call: Stage,
  event: Event,
  cover: Cover,
  caller: Name,
) {
  require call.is_valid() and call is not :swapped(_, _, _) and not is_in_queue(call)
  require waits_for(call, caller) is some(other) and cover.fallback != other
  require cover.fallback is not none and cover.fallback != caller and not is_done_by(event, caller)
  require call.after(event, cover) succeeds

  claim takes_part(call.after(event, cover), caller)
}

// Unlike the promise above, this covers calls that wait for her, and a caller after a swap.
pub proof fn the_fallback_loses_no_caller_by_reconnecting(
  call: Stage,
  fallback: Name,
  cover: Cover,
  caller: Name,
) {
  require call.is_valid() and not is_in_queue(call)
  require is_caller_left_waiting(call, caller) or is_caller_in_consultation(call, caller)
  require cover.fallback == fallback and caller != fallback

  claim takes_part(call.after(:reconnect(fallback), cover), caller)
}

// The fallback's second sign-in leaves each waiting caller waiting, and outside the queue.
pub proof fn the_fallbacks_callers_go_on_waiting(call: Stage, event: Event, cover: Cover) {
  require call.is_valid()
  require call.after(event, cover) succeeds

  spec after = call.after(event, cover)
  claim every caller: Name {
    if event is :reconnect(name) and cover.fallback == name and caller != name {
      if is_caller_left_waiting(call, caller) and not is_in_queue(call) {
        is_caller_left_waiting(after, caller) and not is_in_queue(after)
      }
    }
  }
}

// Only the caller or the end of the queue time can take them out of the call.
pub proof fn with_an_attendant_no_caller_is_cut_off(call: Stage, event: Event, cover: Cover) {
  require call.is_valid()
  require call.after(event, cover) succeeds

  claim every caller: Name {
    if is_caller_left_waiting(call, caller)
        and cover.attendant is some(keeper)
        and keeper != caller {
      takes_part(call.after(event, cover), caller)
        or is_done_by(event, caller)
        or (call is :queued(_, _) and event is :timeout)
    }
  }
}

// Whoever arranges a call can't lose anyone by it. Only they can go, or whoever they relieve, or
// the colleague in a consultation that they cancel.
pub proof fn arranging_a_call_drops_nobody(
  call: Stage,
  actor: Name,
  action: stage.Action,
  cover: Cover,
  person: Name,
) {
  require call.is_valid() and takes_part(call, person) and action is not :hang_up | :reject
  require call.after(:command(actor, action), cover) succeeds

  claim takes_part(call.after(:command(actor, action), cover), person) or match (action, call) {
    (:hand_over, _) => person == actor
    (:answer, :transferring(_, _, sender)) => sender == person
    (:pick_up, :parked(_, keeper)) | (:answer, :offering(_, _, keeper)) => person == keeper
    (
      :cancel,
      :asking(_, _, colleague) | :consulting(_, _, colleague) | :swapped(_, _, colleague),
    ) => person == colleague
    else => false
  }
}

pub proof fn a_handover_connects_the_other_two(
  call: Stage,
  actor: Name,
  cover: Cover,
  a: Name,
  b: Name,
) {
  require call.is_valid() and call is :consulting(_, _, _) | :swapped(_, _, _)
  require call.after(:command(actor, :hand_over), cover) succeeds

  claim are_connected(call.after(:command(actor, :hand_over), cover), a, b)
    == (a != b and a != actor and b != actor and takes_part(call, a) and takes_part(call, b))
}

pub proof fn only_we_can_part_us(call: Stage, event: Event, cover: Cover) {
  require call.is_valid()
  require call.after(event, cover) succeeds

  claim every a: Name, b: Name {
    if are_connected(call, a, b) and not is_done_by(event, a) and not is_done_by(event, b) {
      are_connected(call.after(event, cover), a, b)
    }
  }
}

pub proof fn whoever_is_dropped_is_told(
  before: Stage,
  after: Stage,
  cause: stage.Cause,
  person: Name,
) {
  require takes_part(before, person) and not takes_part(after, person)

  claim notice.for_change(before, after, cause, person) == [notice.Notice.ended(cause)]
}

// ## Calls find their way back

pub proof fn a_failed_transfer_returns(
  caller: Name,
  target: Name,
  sender: Name,
  failure: Event,
  cover: Cover,
) {
  require Stage.transferring(caller, target, sender).is_valid()
  require failure == :timeout
    or failure == :command(target, :reject)
    or failure == :sign_out(target)

  claim Stage.transferring(caller, target, sender).after(failure, cover)
    == :returning(caller, sender, :transfer)

  claim if cover.fallback is some(name) and name != caller and name != target {
    Stage.transferring(caller, target, sender).after(:sign_out(sender), cover).after(failure, cover)
      == :returning(caller, name, :transfer)
  }
}

pub proof fn a_parked_call_returns(caller: Name, keeper: Name, cover: Cover) {
  require caller != keeper

  claim Stage.parked(caller, keeper).after(:timeout, cover) == :returning(caller, keeper, :park)
  claim if cover.fallback is some(name) and name != caller and name != keeper {
    Stage.parked(caller, keeper).after(:sign_out(keeper), cover).after(:timeout, cover)
      == :returning(caller, name, :park)
  }
}

pub proof fn no_call_bounces_forever(call: Stage, cover: Cover) {
  spec third = call.after(:timeout, cover).after(:timeout, cover).after(:timeout, cover)
  claim third.timer() is none or (third is :queued(_, _) and cover.attendant is not none)
  claim third.after(:timeout, cover).timer() is none
}

// ## The queue

pub proof fn only_an_offer_rings_from_the_queue(call: Stage, event: Event, cover: Cover) {
  require call.is_valid()
  require call.after(event, cover) succeeds

  claim if call.after(event, cover) is :offering(_, rung, _) {
    event == :offer(rung) or (call is :offering(_, already, _) and already == rung)
  }
}

// Attendants change nothing for a call outside the queue, unless it would have ended without them.
pub proof fn the_queue_comes_last(call: Stage, event: Event, cover: Cover) {
  require call.is_valid() and not is_in_queue(call)
  require call.after(event, cover) succeeds

  spec plain = call.after(event, Cover { ..cover, attendant: none })
  claim not is_in_queue(plain)
  claim call.after(event, cover) == plain
    or (plain is :ended
      and call.after(event, cover) is :queued(caller, _)
      and (is_caller_left_waiting(call, caller) or is_caller_in_consultation(call, caller)))
}

pub proof fn a_queued_call_is_left_alone(
  call: Stage,
  actor: Name,
  action: stage.Action,
  cover: Cover,
) {
  require call.is_valid() and is_in_queue(call)

  claim (call.after(:command(actor, action), cover) succeeds)
    == if is_caller_left_waiting(call, actor) {
      action is :hang_up
    } else {
      call is :offering(_, rung, _) and rung == actor and action is :answer | :reject
    }
}

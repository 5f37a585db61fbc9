// The words that the claims use. They're written apart from the code's own, so that a slip in one
// isn't repeated in the other.
import ./name { Name }
import ./stage { Event, Stage }

pub spec fn are_connected(call: Stage, a: Name, b: Name) -> Bool {
  spec is_live =
    call is :talking(_, _) | :consulting(_, _, _) | :swapped(_, _, _) | :conference(_, _, _)
  is_live
    and a != b
    and takes_part(call, a)
    and takes_part(call, b)
    and on_hold_with(call, a) is none
    and on_hold_with(call, b) is none
}

pub spec fn takes_part(call: Stage, person: Name) -> Bool {
  match call {
    :dialing(a, b) | :talking(a, b) | :held(a, b) | :parked(a, b) | :returning(a, b, _) =>
      person == a or person == b
    :asking(a, b, c) | :consulting(a, b, c) | :swapped(a, b, c) | :conference(a, b, c) =>
      person == a or person == b or person == c
    :transferring(a, b, sender) => person == a or person == b or sender == person
    :queued(a, b) => person == a or person == b
    :offering(a, b, c) => person == a or person == b or person == c
    :ended => false
  }
}

pub spec fn is_done_by(event: Event, person: Name) -> Bool {
  event is :command(actor, _) | :sign_out(actor) | :reconnect(actor) and actor == person
}

// Whoever has gone has no part in the call, unless their second session has it as the fallback, or
// keeps it in the queue.
pub spec fn has_left(call: Stage, event: Event, fallback: Name?) -> Bool {
  match (event, call) {
    (:reconnect(name), :parked(caller, _) | :returning(caller, _, _)) if fallback == name =>
      name != caller
    (:reconnect(name), :queued(caller, _)) => name != caller
    (:reconnect(name), :offering(caller, to, _)) => name != caller and name != to
    (:sign_out(name) | :reconnect(name), _) => not takes_part(call, name)
    else => true
  }
}

pub spec fn is_in_queue(call: Stage) -> Bool { call is :queued(_, _) | :offering(_, _, _) }

// ## Who is waiting
//
// These words mostly differ over a consultation. The table says whom each covers at each stage.
//
//                                 held    asking or   swapped    transferring, returning,
//                                         consulting             parked or in the queue
//   on_hold_with                  caller  caller      colleague  -
//   waits_for                     caller  caller      colleague  caller
//   is_caller_left_waiting        caller  caller      -          caller
//   is_caller_in_consultation     -       caller      caller     -
//   is_caller_held_or_swapped_to  caller  caller      caller     -

// Whom the person is on hold with.
pub spec fn on_hold_with(call: Stage, person: Name) -> Name? {
  match call {
    :held(on_hold, holder)
        | :asking(on_hold, holder, _)
        | :consulting(on_hold, holder, _)
        | :swapped(_, holder, on_hold) if person == on_hold => holder
    else => none
  }
}

// Who is responsible for the person, if they've been left to wait.
pub spec fn waits_for(call: Stage, person: Name) -> Name? {
  match call {
    :transferring(caller, other, _) | :parked(caller, other) | :returning(caller, other, _)
      if person == caller => other
    :queued(caller, other) | :offering(caller, other, _) if person == caller => other
    else => on_hold_with(call, person)
  }
}

// A held, parked, transferred or queued caller.
pub spec fn is_caller_left_waiting(call: Stage, person: Name) -> Bool {
  call is not :swapped(_, _, _) and waits_for(call, person) is not none
}

// The caller, while a colleague is being rung or consulted behind their back, or is on hold.
pub spec fn is_caller_in_consultation(call: Stage, person: Name) -> Bool {
  call is :asking(caller, _, _) | :consulting(caller, _, _) | :swapped(caller, _, _)
    and person == caller
}

// The caller from whom `WHO` is hidden.
pub spec fn is_caller_held_or_swapped_to(call: Stage, person: Name) -> Bool {
  (call is :held(caller, _) and person == caller) or is_caller_in_consultation(call, person)
}

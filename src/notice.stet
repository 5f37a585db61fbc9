// What each person is told about a call. Each has a view of its stage, and is told when their own
// view changes, so no command has to remember whom to tell.
import ./name { Name }
import ./stage { Cause, Origin, Stage }

pub type Notice =
  | calling(callee: Name, holding: Name?)
  | ring(from: Name, purpose: Purpose)
  | connected(others: List<Name>, holding: Name?)
  | holding(caller: Name)
  | held(holder: Name)
  | waiting(for_whom: Name)
  | transferring(caller: Name, target: Name)
  | parked(keeper: Name)
  | keeping(caller: Name)
  | queued(keeper: Name)
  | queuing(caller: Name)
  | unanswered(name: Name, cause: Cause)
  | ended(cause: Cause)

pub type Purpose = direct | consultation | transfer(sender: Name?) | returned(Origin) | queue

// How the call looks to one person, or none if they have no part in it.
pub fn view(stage: Stage, person: Name) -> Notice? {
  if not stage.people().has(person) { return none }
  match stage {
    :dialing(caller, callee) if person == caller => :calling(callee, none)
    :dialing(caller, _) => :ring(caller, :direct)
    :talking(_, _) | :conference(_, _, _) => :connected(stage.listeners(person), none)
    :held(caller, holder) => if person == caller { :held(holder) } else { :holding(caller) }
    :asking(caller, holder, _) | :consulting(caller, holder, _) if person == caller => :held(holder)
    :asking(caller, holder, colleague) if person == holder => :calling(colleague, caller)
    :asking(_, holder, _) => :ring(holder, :consultation)
    :swapped(_, holder, colleague) if person == colleague => :held(holder)
    :consulting(on_hold, holder, _) | :swapped(_, holder, on_hold) =>
      :connected(stage.listeners(person), if person == holder { on_hold } else { none })
    :transferring(caller, to, _) | :returning(caller, to, _) if person == caller => :waiting(to)
    :transferring(caller, target, sender) if person == target => :ring(caller, :transfer(sender))
    :transferring(caller, target, _) => :transferring(caller, target)
    :parked(caller, keeper) => if person == caller { :parked(keeper) } else { :keeping(caller) }
    :returning(caller, _, origin) => :ring(caller, :returned(origin))
    :queued(caller, keeper) if person == caller => :queued(keeper)
    :offering(caller, to, _) if person == caller => :waiting(to)
    :offering(caller, to, _) if person == to => :ring(caller, :queue)
    :queued(caller, _) | :offering(caller, _, _) => :queuing(caller)
    :ended => none
  }
}

pub fn for_change(before: Stage, after: Stage, cause: Cause, person: Name) -> List<Notice> {
  now = view(after, person)
  if now == view(before, person) { return [] }
  update = now else return [:ended(cause)]
  if failed_invitee(before, after, cause, person) is some(name) {
    return [:unanswered(name, cause), update]
  }

  [update]
}

// Returns whom this person was trying to bring into the call, if they haven't come.
fn failed_invitee(before: Stage, after: Stage, cause: Cause, person: Name) -> Name? {
  (inviter, invitee) = match before {
    :asking(_, holder, colleague) => (holder, colleague)
    :transferring(_, target, some(sender)) => (sender, target)
    else => return none
  }

  has_failed = cause is :rejected | :no_answer | :gone and not after.people().has(invitee)
  if has_failed and person == inviter { invitee } else { none }
}

pub fn Notice.line(self, call_id: Int) -> Text {
  match self {
    :calling(callee, holding) => "CALLING {call_id} {callee}{option("holding", holding)}"
    :ring(from, :direct) => "RING {call_id} {from}"
    :ring(from, :consultation) => "RING {call_id} {from} for=consultation"
    :ring(from, :transfer(sender)) => "RING {call_id} {from} for=transfer{option("by", sender)}"
    :ring(from, :returned(origin)) => "RING {call_id} {from} returned={origin.name}"
    :ring(from, :queue) => "RING {call_id} {from} for=queue"
    :connected(others, holding) =>
      "CONNECTED {call_id} {others.join(" ")}{option("holding", holding)}"
    :holding(caller) => "HOLDING {call_id} {caller}"
    :held(holder) => "HELD {call_id} {holder}"
    :waiting(name) => "WAITING {call_id} {name}"
    :transferring(caller, target) => "TRANSFERRING {call_id} {caller} to={target}"
    :parked(keeper) => "PARKED {call_id} {keeper}"
    :keeping(caller) => "KEEPING {call_id} {caller}"
    :queued(keeper) => "QUEUED {call_id} {keeper}"
    :queuing(caller) => "QUEUING {call_id} {caller}"
    :unanswered(name, cause) => "UNANSWERED {call_id} {name} {cause.name}"
    :ended(cause) => "ENDED {call_id} {cause.name}"
  }
}

fn option(key: Str, value: Name?) -> Text {
  if value is some(name) { " {key}={name}" } else { "" }
}

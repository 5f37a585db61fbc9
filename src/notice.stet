// What each person is told about a call. Each has a view of its stage, and is told when their own
// view changes, so no command has to remember whom to tell.
import ./name { Name }
import ./stage { Cause, Origin, Stage }

pub type Notice =
  | calling(callee: Name)
  | ring(from: Name, purpose: Purpose)
  | connected(others: List<Name>)
  | holding(caller: Name)
  | held(holder: Name)
  | waiting(for_whom: Name)
  | ended(cause: Cause)

pub type Purpose = direct | returned(Origin)

// How the call looks to one person, or none if they have no part in it.
pub fn view(stage: Stage, person: Name) -> Notice? {
  if not stage.people().has(person) { return none }
  match stage {
    :dialing(caller, callee) if person == caller => :calling(callee)
    :dialing(caller, _) => :ring(caller, :direct)
    :talking(_, _) => :connected(stage.listeners(person))
    :held(caller, holder) => if person == caller { :held(holder) } else { :holding(caller) }
    :returning(caller, to, _) if person == caller => :waiting(to)
    :returning(caller, _, origin) => :ring(caller, :returned(origin))
    :ended => none
  }
}

pub fn for_change(before: Stage, after: Stage, cause: Cause, person: Name) -> List<Notice> {
  now = view(after, person)
  if now == view(before, person) { return [] }
  [now else :ended(cause)]
}

pub fn Notice.line(self, call_id: Int) -> Text {
  match self {
    :calling(callee) => "CALLING {call_id} {callee}"
    :ring(from, :direct) => "RING {call_id} {from}"
    :ring(from, :returned(origin)) => "RING {call_id} {from} returned={origin.name}"
    :connected(others) => "CONNECTED {call_id} {others.join(" ")}"
    :holding(caller) => "HOLDING {call_id} {caller}"
    :held(holder) => "HELD {call_id} {holder}"
    :waiting(name) => "WAITING {call_id} {name}"
    :ended(cause) => "ENDED {call_id} {cause.name}"
  }
}

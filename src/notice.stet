// What each person is told about a call. Each has a view of its stage, and is told when their own
// view changes, so no command has to remember whom to tell.
import ./name { Name }
import ./stage { Cause, Stage }

pub type Notice =
  | calling(callee: Name)
  | ring(from: Name)
  | connected(others: List<Name>)
  | ended(cause: Cause)

// How the call looks to one person, or none if they have no part in it.
pub fn view(stage: Stage, person: Name) -> Notice? {
  if not stage.people().has(person) { return none }
  match stage {
    :dialing(caller, callee) => if person == caller { :calling(callee) } else { :ring(caller) }
    :talking(_, _) => :connected(stage.listeners(person))
    :ended => none
  }
}

pub fn for_change(before: Stage, after: Stage, cause: Cause, person: Name) -> List<Notice> {
  now = view(after, person)
  if now == view(before, person) { return [] }
  [now else :ended(cause)]
}

pub fn Notice.line(self, call_id: Int) -> Text {
  match self {
    :calling(callee) => "CALLING {call_id} {callee}"
    :ring(from) => "RING {call_id} {from}"
    :connected(others) => "CONNECTED {call_id} {others.join(" ")}"
    :ended(cause) => "ENDED {call_id} {cause.name}"
  }
}

// The stages that one call goes through, and the rules for moving between them. Nothing here knows
// about other calls, connections or the clock.
import ./name { Name }
import ./refusal { Refusal }

pub type Stage = dialing(caller: Name, callee: Name) | talking(first: Name, second: Name) | ended

pub type Action = answer | reject | hang_up

pub type Event = command(actor: Name, action: Action) | sign_out(name: Name) | timeout

// Why a call changed.
pub type Cause = dialed | answered | rejected | hung_up | gone | no_answer

pub fn Event.cause(self) -> Cause {
  match self {
    :command(_, :answer) => :answered
    :command(_, :reject) => :rejected
    :command(_, :hang_up) => :hung_up
    :sign_out(_) => :gone
    :timeout => :no_answer
  }
}

// ## Who is doing what

// Everyone who has a part in the call.
pub fn Stage.people(self) -> List<Name> {
  match self {
    :dialing(a, b) | :talking(a, b) => [a, b]
    :ended => []
  }
}

// The people who are connected to each other.
fn Stage.speakers(self) -> List<Name> {
  match self {
    :talking(a, b) => [a, b]
    :dialing(_, _) | :ended => []
  }
}

// Who receives a line from `speaker`. It's empty if they aren't connected to anyone.
pub fn Stage.listeners(self, speaker: Name) -> List<Name> {
  speakers = @speakers()
  if speakers.has(speaker) { speakers.filter(name => name != speaker) } else { [] }
}

// Whose phone is ringing.
pub fn Stage.rung(self) -> Name? {
  match self {
    :dialing(_, callee) => callee
    :talking(_, _) | :ended => none
  }
}

// Whether this call takes up the person's line, so that they can't be on another.
pub fn Stage.occupies(self, person: Name) -> Bool {
  match self {
    :dialing(caller, _) => person == caller
    :talking(_, _) => @people().has(person)
    :ended => false
  }
}

// A wait that has a time limit. Its clock keeps running as long as the call has the same Timer.
pub type Timer = ring(Name)

pub fn Stage.timer(self) -> Timer? { :ring(try @rung()) }

// ## Moving on

pub fn dial(caller: Name, callee: Name) -> Stage {
  if caller == callee { fail Refusal.same_call }
  :dialing(caller, callee)
}

pub fn Stage.after(self, event: Event) -> Stage {
  match event {
    :command(actor, action) => @after_command(actor, action)
    :sign_out(name) => if @people().has(name) { :ended } else { self }
    :timeout => @unanswered()
  }
}

// Where the call goes when nobody takes it.
fn Stage.unanswered(self) -> Stage {
  match self {
    :dialing(_, _) => :ended
    :talking(_, _) | :ended => self
  }
}

fn Stage.after_command(self, actor: Name, action: Action) -> Stage {
  if not @people().has(actor) { fail Refusal.no_call }
  match (action, self) {
    (:answer, :dialing(caller, callee)) if actor == callee => :talking(caller, callee)
    (:reject, _) if @rung() == actor => @unanswered()
    (:hang_up, _) if @occupies(actor) => :ended
    else => fail Refusal.not_now
  }
}

// The stages that one call goes through, and the rules for moving between them. Nothing here knows
// about other calls, connections or the clock.
import ./name { Name }
import ./refusal { Refusal }

// After a call is answered, its `caller` is whoever is being held or passed on, and not necessarily
// the person who dialed.
pub type Stage =
  | dialing(caller: Name, callee: Name)
  | talking(first: Name, second: Name)
  | held(caller: Name, holder: Name)
  | returning(caller: Name, to: Name, origin: Origin)  // ringing its sender, or the fallback
  | ended

// Where a returning call has come back from.
pub type Origin = hold

pub type Action = answer | reject | hang_up | hold | resume

pub type Event = command(actor: Name, action: Action) | sign_out(name: Name) | timeout

// Why a call changed. It's `moved` for a command that just does what it says.
pub type Cause = moved | answered | rejected | hung_up | gone | no_answer

pub fn Event.cause(self) -> Cause {
  match self {
    :command(_, :answer) => :answered
    :command(_, :reject) => :rejected
    :command(_, :hang_up) => :hung_up
    :command(_, :hold | :resume) => :moved
    :sign_out(_) => :gone
    :timeout => :no_answer
  }
}

// ## Who is doing what

// Everyone who has a part in the call.
pub fn Stage.people(self) -> List<Name> {
  match self {
    :dialing(a, b) | :talking(a, b) | :held(a, b) | :returning(a, b, _) => [a, b]
    :ended => []
  }
}

// The people who are connected to each other.
fn Stage.speakers(self) -> List<Name> {
  match self {
    :talking(a, b) => [a, b]
    :dialing(_, _) | :held(_, _) | :returning(_, _, _) | :ended => []
  }
}

// Who receives a line from `speaker`. It's empty if they aren't connected to anyone.
pub fn Stage.listeners(self, speaker: Name) -> List<Name> {
  speakers = @speakers()
  if speakers.has(speaker) { speakers.filter(name => name != speaker) } else { [] }
}

// Whose phone is ringing.
pub fn Stage.rung(self) -> Name? {
  match self {
    :dialing(_, name) | :returning(_, name, _) => name
    :talking(_, _) | :held(_, _) | :ended => none
  }
}

pub fn Stage.is_held_by(self, person: Name) -> Bool {
  self is :held(_, holder) and holder == person
}

// Whether this call takes up the person's line, so that they can't be on another. Holding a call
// doesn't, and nor does being rung.
pub fn Stage.occupies(self, person: Name) -> Bool {
  match self {
    :dialing(caller, _) | :held(caller, _) | :returning(caller, _, _) => person == caller
    :talking(_, _) => @people().has(person)
    :ended => false
  }
}

// A wait that has a time limit. Its clock keeps running as long as the call has the same Timer.
pub type Timer = ring(Name) | ring_back(Name)

pub fn Stage.timer(self) -> Timer? {
  match self {
    :dialing(_, name) => :ring(name)
    :returning(_, name, _) => :ring_back(name)
    :talking(_, _) | :held(_, _) | :ended => none
  }
}

// ## Moving on

pub fn dial(caller: Name, callee: Name) -> Stage {
  if caller == callee { fail Refusal.same_call }
  :dialing(caller, callee)
}

// `fallback` is none while the fallback extension isn't signed in.
pub fn Stage.after(self, event: Event, fallback: Name?) -> Stage {
  match event {
    :command(actor, action) => @after_command(actor, action, fallback)
    :sign_out(name) => if @people().has(name) { @without(name, fallback) } else { self }
    :timeout => @unanswered(fallback)
  }
}

fn Stage.after_command(self, actor: Name, action: Action, fallback: Name?) -> Stage {
  if not @people().has(actor) { fail Refusal.no_call }
  match (action, self) {
    (:answer, :dialing(caller, rung) | :returning(caller, rung, _)) if actor == rung =>
      :talking(caller, actor)
    (:reject, _) if @rung() == actor => @unanswered(fallback)

    // Hanging up never cuts off someone who's on hold. They ring back.
    (:hang_up, :held(caller, holder)) if actor == holder => :returning(caller, actor, :hold)
    (:hang_up, _) if @occupies(actor) => @without(actor, fallback)

    (:hold, :talking(a, b)) => :held(other_of(a, b, actor), actor)
    (:resume, :held(caller, holder)) if actor == holder => :talking(caller, actor)
    else => fail Refusal.not_now
  }
}

// Where the call goes when one of its people has left it.
fn Stage.without(self, leaver: Name, fallback: Name?) -> Stage {
  match self {
    :dialing(_, _) | :talking(_, _) | :ended => :ended
    :held(caller, _) | :returning(caller, _, _) if leaver == caller => :ended
    :held(caller, _) => to_fallback(caller, leaver, :hold, fallback)
    :returning(_, _, _) => @unanswered(fallback)
  }
}

// Where the call goes when nobody takes it.
fn Stage.unanswered(self, fallback: Name?) -> Stage {
  match self {
    :dialing(_, _) => :ended
    :returning(caller, to, origin) => to_fallback(caller, to, origin, fallback)
    :talking(_, _) | :held(_, _) | :ended => self
  }
}

fn to_fallback(caller: Name, in_place_of: Name, origin: Origin, fallback: Name?) -> Stage {
  :returning(caller, stand_in(caller, in_place_of, fallback) else return :ended, origin)
}

// The fallback can't stand in for itself, or look after its own call.
fn stand_in(caller: Name, in_place_of: Name, fallback: Name?) -> Name? {
  if fallback == caller or fallback == in_place_of { none } else { fallback }
}

fn other_of(a: Name, b: Name, person: Name) -> Name {
  if person == a { b } else { a }
}

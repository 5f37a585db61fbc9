// The stages that one call goes through, and the rules for moving between them. Nothing here knows
// about other calls, connections or the clock.
import ./name { Name }
import ./refusal { Refusal }

// After a call is answered, its `caller` is whoever is being held or passed on, and not necessarily
// the person who dialed.
pub type Stage =
  | dialing(caller: Name, callee: Name)
  | talking(first: Name, second: Name)
  | held(caller: Name, holder: Name)
  | asking(caller: Name, holder: Name, colleague: Name)      // held, while the colleague is rung
  | consulting(caller: Name, holder: Name, colleague: Name)  // held, while the others talk
  | swapped(caller: Name, holder: Name, colleague: Name)     // consulting, with the colleague held
  | conference(first: Name, second: Name, third: Name)
  | transferring(caller: Name, target: Name, sender: Name?)  // The sender may have gone.
  | parked(caller: Name, keeper: Name)  // The keeper is whoever parked it, or else the fallback.
  | returning(caller: Name, to: Name, origin: Origin)  // ringing its sender, or the fallback
  | ended
  | queued(caller: Name, keeper: Name)              // in the queue, and ringing nobody
  | offering(caller: Name, to: Name, keeper: Name)  // ringing an attendant, who may be the keeper

// Where a returning call has come back from.
pub type Origin = hold | transfer | park

pub type Action =
  | answer
  | reject
  | hang_up
  | hold
  | resume
  | consult(Name)
  | swap
  | cancel
  | merge
  | hand_over
  | transfer(Name)
  | park
  | pick_up

// The person whom an action brings into the call.
pub fn Action.invitee(self) -> Name? {
  if self is :consult(name) | :transfer(name) { name } else { none }
}

// Limits apply to these actions alone. The others only get a call out of a wait or end it, so they
// can't be repeated for long by themselves, and refusing one could strand a caller.
pub fn Action.starts_a_wait(self) -> Bool {
  match self {
    :hold | :consult(_) | :swap | :transfer(_) | :park => true
    :answer | :reject | :hang_up | :resume | :cancel | :merge | :hand_over | :pick_up => false
  }
}

pub type Event =
  | command(actor: Name, action: Action)
  | sign_out(name: Name)
  // This is a sign-out, with a second session already there as an attendant or the fallback.
  | reconnect(name: Name)
  | timeout
  | offer(attendant: Name)  // The queue rings them.

// Who can take over a caller whom nobody else will. Each is none if no such person is signed in.
pub data Cover {
  fallback: Name?,
  attendant: Name?,  // who would keep the call in the queue
}

// Why a call changed. It's `moved` for a command that just does what it says.
pub type Cause = moved | answered | transferred | picked_up | rejected | hung_up | gone | no_answer

pub fn Event.cause(self) -> Cause {
  match self {
    :command(_, :answer) => :answered
    :command(_, :reject) => :rejected
    :command(_, :hang_up | :cancel) => :hung_up
    :command(_, :hold | :resume | :consult(_) | :swap | :merge | :park) => :moved
    :command(_, :hand_over | :transfer(_)) => :transferred
    :command(_, :pick_up) => :picked_up
    :sign_out(_) | :reconnect(_) => :gone
    :timeout => :no_answer
    :offer(_) => :moved
  }
}

// ## Who is doing what

// Everyone who has a part in the call.
pub fn Stage.people(self) -> List<Name> {
  match self {
    :dialing(a, b) | :talking(a, b) | :held(a, b) | :parked(a, b) | :returning(a, b, _) => [a, b]
    :asking(a, b, c) | :consulting(a, b, c) | :swapped(a, b, c) | :conference(a, b, c) => [a, b, c]
    :transferring(a, b, some(c)) => [a, b, c]
    :transferring(a, b, none) => [a, b]
    :queued(a, b) => [a, b]
    :offering(a, b, c) => if b == c { [a, b] } else { [a, b, c] }
    :ended => []
  }
}

// Who would need someone to take them over, if the others left.
pub fn Stage.caller(self) -> Name? {
  match self {
    :held(caller, _)
      | :asking(caller, _, _)
      | :consulting(caller, _, _)
      | :swapped(caller, _, _)
      | :transferring(caller, _, _)
      | :parked(caller, _)
      | :returning(caller, _, _)
      | :queued(caller, _)
      | :offering(caller, _, _) => caller
    :dialing(_, _) | :talking(_, _) | :conference(_, _, _) | :ended => none
  }
}

// Nobody has two parts in the call.
pub spec fn Stage.is_valid(self) -> Bool {
  people = @people()
  every i in 0..people.size {
    every j in 0..i { people[i] != people[j] }
  }
}

// The people who are connected to each other.
fn Stage.speakers(self) -> List<Name> {
  match self {
    :talking(a, b) | :consulting(_, a, b) | :swapped(a, b, _) => [a, b]
    :conference(a, b, c) => [a, b, c]
    else => []
  }
}

// Who receives a line from `speaker`. It's empty if they aren't connected to anyone.
pub fn Stage.listeners(self, speaker: Name) -> List<Name> {
  speakers = @speakers()
  if speakers.has(speaker) { speakers.filter(name => name != speaker) } else { [] }
}

// Whose phone is ringing.
pub fn Stage.rung(self) -> Name? {
  match self {
    :dialing(_, name) | :asking(_, _, name) | :transferring(_, name, _) | :returning(_, name, _) =>
      name
    :offering(_, name, _) => name
    else => none
  }
}

// Who has put someone on hold.
pub fn Stage.holder(self) -> Name? {
  match self {
    :held(_, name) | :asking(_, name, _) | :consulting(_, name, _) | :swapped(_, name, _) => name
    else => none
  }
}

// Whether this call takes up the person's line, so that they can't be on another. Holding a call
// doesn't, and nor does being rung.
pub fn Stage.occupies(self, person: Name) -> Bool {
  match self {
    :dialing(caller, _)
      | :held(caller, _)
      | :transferring(caller, _, _)
      | :parked(caller, _)
      | :returning(caller, _, _)
      | :queued(caller, _)
      | :offering(caller, _, _) => person == caller
    :asking(caller, holder, _) => person == caller or person == holder
    :talking(_, _) | :consulting(_, _, _) | :swapped(_, _, _) | :conference(_, _, _) =>
      @people().has(person)
    :ended => false
  }
}

// A wait that has a time limit. Its clock keeps running as long as the call has the same Timer.
pub type Timer = ring(Name) | ring_back(Name) | park | queue

pub fn Stage.timer(self) -> Timer? {
  match self {
    :dialing(_, name) | :asking(_, _, name) | :transferring(_, name, _) | :offering(_, name, _) =>
      :ring(name)
    :returning(_, name, _) => :ring_back(name)
    :parked(_, _) => :park
    :queued(_, _) => :queue
    :talking(_, _)
      | :held(_, _)
      | :consulting(_, _, _)
      | :swapped(_, _, _)
      | :conference(_, _, _)
      | :ended => none
  }
}

// ## Moving on

pub fn dial(caller: Name, callee: Name) -> Stage {
  claim if succeeds { result.is_valid() }

  if caller == callee { fail Refusal.same_call }
  :dialing(caller, callee)
}

pub fn Stage.after(self, event: Event, cover: Cover) -> Stage {
  claim if succeeds and @is_valid() { result.is_valid() }

  // Nothing can stop someone from leaving, or time from running out.
  claim if event is not :command(_, _) { succeeds }
  claim if event is :command(actor, :hang_up) and @is_valid() and @occupies(actor) { succeeds }

  match event {
    :command(actor, action) => @after_command(actor, action, cover)
    :reconnect(name) if cover.fallback == name and @taken_back_by(name) is some(next) => next
    :sign_out(name) | :reconnect(name) => if @people().has(name) {
      @without(name, cover)
    } else {
      self
    }
    :timeout => @unanswered(cover)
    :offer(to) => match self {
      :queued(caller, keeper) if to != caller => :offering(caller, to, keeper)
      else => self
    }
  }
}

fn Stage.after_command(self, actor: Name, action: Action, cover: Cover) -> Stage {
  // This is the one thing that someone outside a call can do to it.
  if action is :pick_up and self is :parked(caller, _) and actor != caller {
    return :talking(caller, actor)
  }

  if not @people().has(actor) { fail Refusal.no_call }
  next = if @rung() == actor {
    @after_rung_person(action, cover)
  } else if @holder() == actor {
    @after_holder(action)
  } else if action is :hang_up and @occupies(actor) {
    @without(actor, cover)
  } else if self is :talking(a, b) {
    after_talker(actor, if actor == a { b } else { a }, action)
  } else {
    none
  }

  allowed = next else fail Refusal.not_now

  // This comes last, or a held caller could try names to learn who's being consulted.
  if action.invitee() is some(name) and @people().has(name) { fail Refusal.same_call }
  allowed
}

// Each of the next three says what one role may do, and returns none for anything else.

fn Stage.after_rung_person(self, action: Action, cover: Cover) -> Stage? {
  match (action, self) {
    (:answer, :dialing(caller, rung) | :returning(caller, rung, _)) => :talking(caller, rung)
    (:answer, :asking(caller, holder, colleague)) => :consulting(caller, holder, colleague)
    (:answer, :transferring(caller, target, _)) => :talking(caller, target)
    (:answer, :offering(caller, attendant, _)) => :talking(caller, attendant)
    (:reject, _) => @unanswered(cover)
    else => none
  }
}

fn after_talker(actor: Name, other: Name, action: Action) -> Stage? {
  match action {
    :hold => :held(other, actor)
    :consult(colleague) => :asking(other, actor, colleague)
    :transfer(target) => :transferring(other, target, actor)
    :park => :parked(other, actor)
    else => none
  }
}

fn Stage.after_holder(self, action: Action) -> Stage? {
  match self {
    :held(caller, holder) => match action {
      :resume => :talking(caller, holder)
      :consult(colleague) => :asking(caller, holder, colleague)
      :transfer(target) => :transferring(caller, target, holder)
      :park => :parked(caller, holder)
      :hang_up => :returning(caller, holder, :hold)
      else => none
    }
    :asking(caller, holder, colleague) => match action {
      :hand_over => :transferring(caller, colleague, holder)
      :cancel => :talking(caller, holder)
      :hang_up => :returning(caller, holder, :hold)
      else => none
    }
    :consulting(caller, holder, colleague) => match action {
      :swap => :swapped(caller, holder, colleague)
      :merge => :conference(caller, holder, colleague)
      :hand_over => :talking(caller, colleague)
      :cancel => :talking(caller, holder)
      :hang_up => :returning(caller, holder, :hold)
      else => none
    }
    :swapped(caller, holder, colleague) => match action {
      :swap => :consulting(caller, holder, colleague)
      :merge => :conference(caller, holder, colleague)
      :hand_over => :talking(caller, colleague)
      :cancel => :talking(caller, holder)
      :hang_up => :returning(colleague, holder, :hold)
      else => none
    }
    else => none
  }
}

// Where the call goes when one of its people has left it. This never connects anyone: a holder may
// be halfway through a private line when their colleague leaves.
fn Stage.without(self, leaver: Name, cover: Cover) -> Stage {
  match self {
    :dialing(_, _) | :talking(_, _) | :ended => :ended
    :held(caller, _) | :transferring(caller, _, _) | :parked(caller, _) | :returning(caller, _, _)
      if leaver == caller => :ended
    :held(caller, _) => to_fallback(caller, leaver, :hold, cover)
    :parked(caller, _) =>
      :parked(caller, stand_in(caller, leaver, cover) else return to_queue(caller, cover))
    :transferring(caller, target, _) if leaver != target => :transferring(caller, target, none)
    :transferring(_, _, _) | :returning(_, _, _) => @unanswered(cover)
    :conference(a, b, c) if leaver == a => :talking(b, c)
    :conference(a, b, c) => :talking(a, if leaver == b { c } else { b })

    :asking(caller, holder, _) | :consulting(caller, holder, _) | :swapped(caller, holder, _)
      if leaver == holder => to_fallback(caller, leaver, :hold, cover)
    :asking(caller, holder, colleague) if leaver == caller => :dialing(holder, colleague)
    :consulting(caller, holder, colleague) if leaver == caller => :talking(holder, colleague)
    :swapped(caller, holder, colleague) if leaver == caller => :held(colleague, holder)
    :asking(caller, holder, _) | :consulting(caller, holder, _) => :held(caller, holder)
    :swapped(caller, holder, _) => :talking(caller, holder)

    :queued(caller, _) | :offering(caller, _, _) if leaver == caller => :ended
    :offering(caller, _, keeper) if leaver != keeper => :queued(caller, keeper)
    :offering(caller, to, _) if leaver != to =>
      :offering(caller, to, keeper_for(caller, cover) else return :ended)
    :queued(caller, _) | :offering(caller, _, _) => to_queue(caller, cover)
  }
}

// The fallback's second session stands in for her first, in each call that would go to a fallback.
fn Stage.taken_back_by(self, fallback: Name) -> Stage? {
  match self {
    :parked(_, name) | :returning(_, name, _) if name == fallback => self
    :transferring(caller, name, none) if name == fallback => :returning(caller, name, :transfer)
    _ if @holder() == fallback => :returning(try @caller(), fallback, :hold)
    else => none
  }
}

// Where the call goes when nobody takes it.
fn Stage.unanswered(self, cover: Cover) -> Stage {
  match self {
    :dialing(_, _) => :ended
    :asking(caller, holder, _) => :held(caller, holder)
    :transferring(caller, _, some(sender)) => :returning(caller, sender, :transfer)
    :transferring(caller, target, none) => to_fallback(caller, target, :transfer, cover)
    :parked(caller, keeper) => :returning(caller, keeper, :park)
    :returning(caller, to, origin) => to_fallback(caller, to, origin, cover)
    :offering(caller, _, keeper) => :queued(caller, keeper)
    :queued(_, _) => :ended
    else => self
  }
}

fn to_fallback(caller: Name, in_place_of: Name, origin: Origin, cover: Cover) -> Stage {
  fallback = stand_in(caller, in_place_of, cover) else return to_queue(caller, cover)
  :returning(caller, fallback, origin)
}

// The fallback can't stand in for itself, or look after its own call.
fn stand_in(caller: Name, in_place_of: Name, cover: Cover) -> Name? {
  if cover.fallback == caller or cover.fallback == in_place_of { none } else { cover.fallback }
}

fn to_queue(caller: Name, cover: Cover) -> Stage {
  :queued(caller, keeper_for(caller, cover) else return :ended)
}

// Nor can an attendant keep their own call.
fn keeper_for(caller: Name, cover: Cover) -> Name? {
  if cover.attendant == caller { none } else { cover.attendant }
}

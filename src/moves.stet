// Says exactly what each event does to a call at each stage, and proves that stage.stet does it.
// The tables follow README.md and NOTES.md, one event at a time, and share no code with the rules.
import ./name { Name }
import ./stage { Action, Cover, Origin, Stage }
import ./terms { takes_part }

// Where a command takes the call, or none if it has to be refused.
spec fn commanded(call: Stage, me: Name, action: Action, cover: Cover) -> Stage? {
  match action {
    :answer => match call {
      :dialing(caller, rung) | :transferring(caller, rung, _) | :returning(caller, rung, _)
        if me == rung => :talking(caller, me)
      :asking(caller, holder, rung) if me == rung => :consulting(caller, holder, me)
      :offering(caller, rung, _) if me == rung => :talking(caller, me)
      else => none
    }
    :reject => match call {
      :dialing(_, rung) | :asking(_, _, rung) | :transferring(_, rung, _) | :returning(_, rung, _)
        if me == rung => timed_out(call, cover)
      :offering(caller, rung, keeper) if me == rung => :queued(caller, keeper)
      else => none
    }
    :hang_up => match call {
      // Whoever I have on hold rings me back.
      :held(on_hold, holder)
          | :asking(on_hold, holder, _)
          | :consulting(on_hold, holder, _)
          | :swapped(_, holder, on_hold) if me == holder => :returning(on_hold, me, :hold)

      // Someone who is being rung, has sent the caller away or only keeps them can't hang up.
      :dialing(caller, _)
          | :asking(caller, _, _)
          | :transferring(caller, _, _)
          | :parked(caller, _)
          | :returning(caller, _, _)
          | :queued(caller, _)
          | :offering(caller, _, _) if me != caller => none
      else => if takes_part(call, me) { left_by(call, me, cover) } else { none }
    }
    :hold => if call is :talking(_, _) { :held(try my_caller(call, me), me) } else { none }
    :resume => if call is :held(caller, holder) and me == holder {
      :talking(caller, me)
    } else {
      none
    }
    :consult(name) => if takes_part(call, name) {
      none
    } else {
      :asking(try my_caller(call, me), me, name)
    }
    :transfer(name) => if takes_part(call, name) {
      none
    } else {
      :transferring(try my_caller(call, me), name, me)
    }
    :park => :parked(try my_caller(call, me), me)
    :pick_up => if call is :parked(caller, _) and me != caller {
      :talking(caller, me)
    } else {
      none
    }
    :swap => match call {
      :consulting(caller, holder, colleague) if me == holder => :swapped(caller, me, colleague)
      :swapped(caller, holder, colleague) if me == holder => :consulting(caller, me, colleague)
      else => none
    }
    :cancel => match call {
      :asking(caller, holder, _) | :consulting(caller, holder, _) | :swapped(caller, holder, _)
        if me == holder => :talking(caller, me)
      else => none
    }
    :merge => match call {
      :consulting(caller, holder, colleague) | :swapped(caller, holder, colleague)
        if me == holder => :conference(caller, me, colleague)
      else => none
    }
    :hand_over => match call {
      :asking(caller, holder, colleague) if me == holder => :transferring(caller, colleague, me)
      :consulting(caller, holder, colleague) | :swapped(caller, holder, colleague)
        if me == holder => :talking(caller, colleague)
      else => none
    }
  }
}

// The other person in a call of two, if I'm talking to them or have them on hold.
spec fn my_caller(call: Stage, me: Name) -> Name? {
  match call {
    :talking(other, person) | :held(other, person) if me == person => other
    :talking(person, other) if me == person => other
    else => none
  }
}

// Where the call goes when its time runs out.
spec fn timed_out(call: Stage, cover: Cover) -> Stage {
  match call {
    :dialing(_, _) => :ended
    :asking(caller, holder, _) => :held(caller, holder)
    :parked(caller, keeper) => :returning(caller, keeper, :park)
    :transferring(caller, _, some(sender)) => :returning(caller, sender, :transfer)
    :transferring(caller, rung, none) => last_resort(caller, rung, :transfer, cover)
    :returning(caller, rung, origin) => last_resort(caller, rung, origin, cover)
    :offering(caller, _, keeper) => :queued(caller, keeper)
    :queued(_, _) => :ended
    else => call
  }
}

// Where the call goes when someone signs out.
spec fn left_by(call: Stage, me: Name, cover: Cover) -> Stage {
  if not takes_part(call, me) { return call }
  match call {
    :conference(a, b, c) if me == a => :talking(b, c)
    :conference(a, b, c) if me == b => :talking(a, c)
    :conference(a, b, _) => :talking(a, b)

    // The caller has gone. A holder and a colleague carry on as they were.
    :asking(caller, holder, colleague) if me == caller => :dialing(holder, colleague)
    :consulting(caller, holder, colleague) if me == caller => :talking(holder, colleague)
    :swapped(caller, holder, colleague) if me == caller => :held(colleague, holder)

    // The colleague has gone. The caller and the holder carry on as they were.
    :asking(caller, holder, colleague) | :consulting(caller, holder, colleague)
      if me == colleague => :held(caller, holder)
    :swapped(caller, holder, colleague) if me == colleague => :talking(caller, holder)

    // Whoever was responsible for the caller has gone.
    :held(caller, holder)
        | :asking(caller, holder, _)
        | :consulting(caller, holder, _)
        | :swapped(caller, holder, _) if me == holder => last_resort(caller, me, :hold, cover)
    :parked(caller, keeper) if me == keeper => if cover.fallback is some(name)
        and name != caller
        and name != me {
      :parked(caller, name)
    } else {
      queued_or_ended(caller, cover)
    }
    :transferring(caller, target, sender) if sender == me => :transferring(caller, target, none)
    :transferring(_, rung, _) | :returning(_, rung, _) if me == rung => timed_out(call, cover)

    // An attendant has gone. Only a keeper is replaced, and another attendant's ring goes on.
    :offering(caller, rung, keeper) if me == keeper and me != rung => if cover.attendant
          is some(name)
        and name != caller {
      :offering(caller, rung, name)
    } else {
      :ended
    }
    :queued(caller, keeper) | :offering(caller, _, keeper) if me == keeper =>
      queued_or_ended(caller, cover)
    :offering(caller, rung, keeper) if me == rung => :queued(caller, keeper)

    else => :ended
  }
}

// A second sign-in is a sign-out, except that the fallback is there for the callers whom she
// leaves.
spec fn replaced(call: Stage, me: Name, cover: Cover) -> Stage {
  if cover.fallback != me { return left_by(call, me, cover) }
  match call {
    :held(caller, holder)
        | :asking(caller, holder, _)
        | :consulting(caller, holder, _)
        | :swapped(caller, holder, _) if me == holder => :returning(caller, me, :hold)
    :parked(caller, keeper) if me == keeper => :parked(caller, me)
    :returning(caller, rung, origin) if me == rung => :returning(caller, me, origin)
    :transferring(caller, rung, none) if me == rung => :returning(caller, me, :transfer)
    else => left_by(call, me, cover)
  }
}

spec fn last_resort(caller: Name, missing: Name, origin: Origin, cover: Cover) -> Stage {
  if cover.fallback is some(name) and name != caller and name != missing {
    :returning(caller, name, origin)
  } else {
    queued_or_ended(caller, cover)
  }
}

spec fn queued_or_ended(caller: Name, cover: Cover) -> Stage {
  if cover.attendant is some(name) and name != caller { :queued(caller, name) } else { :ended }
}

pub proof fn a_command_does_what_the_table_says(
  call: Stage,
  me: Name,
  action: Action,
  cover: Cover,
) {
  require call.is_valid()

  claim if commanded(call, me, action, cover) is some(next) {
    call.after(:command(me, action), cover) == next
  } else {
    not (call.after(:command(me, action), cover) succeeds)
  }
}

pub proof fn a_sign_out_does_what_the_table_says(call: Stage, me: Name, cover: Cover) {
  require call.is_valid()

  claim call.after(:sign_out(me), cover) == left_by(call, me, cover)
  claim call.after(:reconnect(me), cover) == replaced(call, me, cover)
}

pub proof fn a_timeout_does_what_the_table_says(call: Stage, cover: Cover) {
  claim call.after(:timeout, cover) == timed_out(call, cover)
}

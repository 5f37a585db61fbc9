// What `WHO` shows of each extension, as the lamps on a desk phone would.
part of board

pub type Lamp = busy | ringing | free

pub fn Board.lamps(self, session: Session) -> List<(Name, Lamp)> {
  claim succeeds == is_signed_in(@extensions, session)

  // It lists each signed-in extension once, in order of name.
  claim if succeeds {
    every name: Name {
      @extensions.has(name) == (any row in result { row.0 == name })
    }
  }

  claim if succeeds {
    every at in 1..result.size { result[at - 1].0 < result[at].0 }
  }

  claim if succeeds {
    every row in result { row.1 == lamp_for(@calls, row.0, session.name) }
  }

  _ = @extension_of(session)
  keys = @extensions.keys()
  prove every name: Name {
    if @extensions.has(name) { keys.has(name) }
  }

  names = keys.sorted()
  prove names.all_distinct(name => name)
  names.map(name => (name, @lamp(name, session.name)))
}

fn Board.lamp(self, name: Name, asker: Name) -> Lamp {
  claim result == lamp_for(@calls, name, asker)

  if @line_of(name) is some(id) and @shown_to(asker, id).occupies(name) {
    :busy
  } else if @extensions.at(name).ringing_ids.any(id => @shown_to(asker, id).rung() == name) {
    :ringing
  } else {
    :free
  }
}

// The lamps mustn't tell a held caller who is being consulted. So their own call looks as it does
// in their history. Nor do they see the queue's rings, which pass over anyone in a consultation.
// That goes for a plain hold too, or the difference would show.
fn Board.shown_to(self, asker: Name, call_id: Int) -> Stage {
  call = @calls.at(call_id).stage
  match call {
    :offering(caller, _, keeper) if @is_held_caller(asker) => :queued(caller, keeper)
    _ if history.kept_out_of(call) == asker => history.seen_by(call, asker)
    else => call
  }
}

// Whether they're on hold as a caller, or have been swapped back to.
fn Board.is_held_caller(self, name: Name) -> Bool {
  claim result == has_holder(@calls, name)

  call = @calls.at(@line_of(name) else return false).stage
  call.holder() is not none and call.caller() == name
}

// ## What the claims say of the lamps

// It goes by the calls themselves, and not by what the extension knows of them.
spec fn lamp_for(calls: Table<Int, Call>, name: Name, asker: Name) -> Lamp {
  spec is_busy = any id: Int {
    stage_of(calls, id).occupies(name) and counts(stage_of(calls, id), name, asker)
  }

  spec is_rung = any id: Int {
    stage_of(calls, id).rung() == name
      and counts(stage_of(calls, id), name, asker)
      and not (is_in_queue(stage_of(calls, id)) and has_holder(calls, asker))
  }

  if is_busy { :busy } else if is_rung { :ringing } else { :free }
}

// If the asker is kept out of a call, it only counts for them and for whoever they're connected to.
spec fn counts(call: Stage, name: Name, asker: Name) -> Bool {
  not is_kept_out(call, asker) or name == asker or are_connected(call, asker, name)
}

spec fn has_holder(calls: Table<Int, Call>, name: Name) -> Bool {
  any id: Int {
    (stage_of(calls, id) is :held(caller, _) and caller == name)
      or is_kept_out(stage_of(calls, id), name)
  }
}

// Take any two offices in which I'm a held caller. Whatever else goes on in them, I'm shown the
// same lamps in both. `Board.lamps` adds only who is signed in.
pub proof fn a_held_caller_sees_no_call(a: Board, b: Board, me: Name) {
  require has_holder(a.calls, me) and has_holder(b.calls, me)

  claim every name: Name { lamp_for(a.calls, name, me) == lamp_for(b.calls, name, me) }
}

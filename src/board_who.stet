// What `WHO` shows of each extension, as the lamps on a desk phone would.
part of board

pub type Lamp = busy | ringing | free

pub fn Board.lamps(self, session: Session) -> List<(Name, Lamp)> {
  claim succeeds == is_signed_in(@extensions, session)

  // It lists each signed-in extension once, in order of name.
  claim if succeeds {
    every name: Name {
      @extensions.has(name) == (any row in result { row.0 == name })
    }
  }

  claim if succeeds {
    every at in 1..result.size { result[at - 1].0 < result[at].0 }
  }

  claim if succeeds {
    every row in result { row.1 == lamp_for(@calls, row.0, session.name) }
  }

  _ = @extension_of(session)
  keys = @extensions.keys()
  prove every name: Name {
    if @extensions.has(name) { keys.has(name) }
  }

  prove every name in keys { @extensions.has(name) }
  prove keys.all_distinct(name => name)
  names = keys.sorted()
  prove every name: Name { names.has(name) == @extensions.has(name) }
  prove names.all_distinct(name => name)
  prove every at in 1..names.size { names[at - 1] < names[at] }
  rows = names.map(name => (name, @lamp(name, session.name)))
  prove rows.size == names.size and every at in 0..names.size { rows[at].0 == names[at] }
  rows
}

fn Board.lamp(self, name: Name, asker: Name) -> Lamp {
  claim result == lamp_for(@calls, name, asker)

  if @line_of(name) is some(id) and @shown_to(asker, id).occupies(name) {
    :busy
  } else if @extensions.at(name).ringing_ids.any(id => @shown_to(asker, id).rung() == name) {
    :ringing
  } else {
    :free
  }
}

// The lamps would tell a caller who is being consulted behind their back. So to them, the call
// looks as it does in their history. Everyone else sees it as it is.
fn Board.shown_to(self, asker: Name, call_id: Int) -> Stage {
  call = @calls.at(call_id).stage
  if history.kept_out_of(call) == asker { history.seen_by(call, asker) } else { call }
}

// ## What the claims say of the lamps

// It goes by the calls themselves, and not by what the extension knows of them.
spec fn lamp_for(calls: Table<Int, Call>, name: Name, asker: Name) -> Lamp {
  if any id: Int {
    counts(stage_of(calls, id), name, asker) and stage_of(calls, id).occupies(name)
  } {
    :busy
  } else if any id: Int {
    counts(stage_of(calls, id), name, asker) and stage_of(calls, id).rung() == name
  } {
    :ringing
  } else {
    :free
  }
}

// If the asker is kept out of a call, it only counts for them and for whoever they're connected to.
spec fn counts(call: Stage, name: Name, asker: Name) -> Bool {
  not is_kept_out(call, asker) or name == asker or are_connected(call, asker, name)
}

// Take two offices that differ only in what goes on behind my back in one call, while I'm on hold
// or after a swap. I'm shown the same lamps in both, so I can't tell whom, if anyone, was
// consulted.
pub proof fn no_lamp_shows_a_consultation(real: Board, plain: Board, call_id: Int, me: Name) {
  require match stage_of(plain.calls, call_id) {
    :held(caller, holder) => caller == me
      and held_by(stage_of(real.calls, call_id), me) == holder
      and is_kept_out(stage_of(real.calls, call_id), me)
    :talking(caller, holder) => caller == me
      and are_connected(stage_of(real.calls, call_id), me, holder)
      and is_kept_out(stage_of(real.calls, call_id), me)
    else => false
  }

  require every id: Int {
    id == call_id or stage_of(real.calls, id) == stage_of(plain.calls, id)
  }

  claim every name: Name {
    lamp_for(real.calls, name, me) == lamp_for(plain.calls, name, me)
  }
}

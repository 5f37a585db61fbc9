// What `WHO` shows of each extension, as the lamps on a desk phone would.
part of board

type Lamp = busy | ringing | free | hidden

pub fn Board.who_is_here(self, session: Session) -> List<Text> {
  @lamps(session).map(((name, lamp)) => "HERE {name} {lamp.name}")
}

fn Board.lamps(self, session: Session) -> List<(Name, Lamp)> {
  claim succeeds == is_signed_in(@extensions, session)

  // It lists each signed-in extension once, in order of name.
  claim if succeeds {
    every name: Name {
      @extensions.has(name) == (any row in result { row.0 == name })
    }
  }

  claim if succeeds {
    every at in 1..result.size { result[at - 1].0 < result[at].0 }
  }

  claim if succeeds {
    every row in result { row.1 == lamp_for(@calls, row.0, session.name) }
  }

  @check_signed_in(session)
  keys = @extensions.keys()
  prove every name: Name {
    if @extensions.has(name) { keys.has(name) }
  }

  names = keys.sorted()
  prove names.all_distinct(name => name)
  prove every name in names { @extensions.has(name) }
  is_hidden = @hides_lamps_from(session.name)
  names.map(name => (name, if is_hidden { Lamp.hidden } else { @lamp(name) }))
}

fn Board.lamp(self, name: Name) -> Lamp {
  claim result == true_lamp(@calls, name)

  if @line_of(name) is not none { return :busy }
  ringing_id = @extensions.at(name).ringing_ids.first() else return :free
  prove stage_of(@calls, ringing_id).rung() == name
  :ringing
}

// Any lamp could tell a held caller whom their holder is asking, in this call or another.
fn Board.hides_lamps_from(self, asker: Name) -> Bool {
  claim result == has_lamps_hidden(@calls, asker)

  call = @calls.at(@line_of(asker) else return false).stage
  call.holder() is not none and call.caller() == asker
}

// ## What the claims say of the lamps

spec fn lamp_for(calls: Table<Int, Call>, name: Name, asker: Name) -> Lamp {
  if has_lamps_hidden(calls, asker) { :hidden } else { true_lamp(calls, name) }
}

// It goes by the calls themselves, and not by what the extension knows of them.
spec fn true_lamp(calls: Table<Int, Call>, name: Name) -> Lamp {
  spec is_busy = any id: Int { stage_of(calls, id).occupies(name) }
  spec is_rung = any id: Int { stage_of(calls, id).rung() == name }
  if is_busy { :busy } else if is_rung { :ringing } else { :free }
}

spec fn has_lamps_hidden(calls: Table<Int, Call>, asker: Name) -> Bool {
  any id: Int { is_caller_held_or_swapped_to(stage_of(calls, id), asker) }
}

// Take any two offices in which I'm a held caller. Whatever else goes on in them, I'm shown the
// same lamps in both. `Board.lamps` adds only who is signed in.
pub proof fn a_held_caller_sees_no_call(a: Board, b: Board, me: Name) {
  require has_lamps_hidden(a.calls, me) and has_lamps_hidden(b.calls, me)

  claim every name: Name { lamp_for(a.calls, name, me) == lamp_for(b.calls, name, me) }
}

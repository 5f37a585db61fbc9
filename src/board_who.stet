// What `WHO` shows of each extension, as the lamps on a desk phone would.
part of board

pub type Lamp = busy | ringing | free | hidden

pub fn Board.lamps(self, session: Session) -> List<(Name, Lamp)> {
  claim succeeds == is_signed_in(@extensions, session)

  // It lists each signed-in extension once, in order of name.
  claim if succeeds {
    every name: Name {
      @extensions.has(name) == (any row in result { row.0 == name })
    }
  }

  claim if succeeds {
    every at in 1..result.size { result[at - 1].0 < result[at].0 }
  }

  claim if succeeds {
    every row in result { row.1 == lamp_for(@calls, row.0, session.name) }
  }

  @check_signed_in(session)
  keys = @extensions.keys()
  prove every name: Name {
    if @extensions.has(name) { keys.has(name) }
  }

  names = keys.sorted()
  prove names.all_distinct(name => name)
  prove every name in names { @extensions.has(name) }
  names.map(name => (name, @lamp(name, session.name)))
}

fn Board.lamp(self, name: Name, asker: Name) -> Lamp {
  claim result == lamp_for(@calls, name, asker)

  if @hides_lamps_from(asker) { return :hidden }
  if @line_of(name) is not none { return :busy }
  ringing_id = @extensions.at(name).ringing_ids.first() else return :free
  prove stage_of(@calls, ringing_id).rung() == name
  :ringing
}

// Any lamp could tell a held caller whom their holder is asking, in this call or another.
fn Board.hides_lamps_from(self, asker: Name) -> Bool {
  claim result == has_lamps_hidden(@calls, asker)

  call = @calls.at(@line_of(asker) else return false).stage
  call.holder() is not none and call.caller() == asker
}

// ## What the claims say of the lamps

// It goes by the calls themselves, and not by what the extension knows of them.
spec fn lamp_for(calls: Table<Int, Call>, name: Name, asker: Name) -> Lamp {
  spec is_busy = any id: Int { stage_of(calls, id).occupies(name) }
  spec is_rung = any id: Int { stage_of(calls, id).rung() == name }
  if has_lamps_hidden(calls, asker) { return :hidden }
  if is_busy { :busy } else if is_rung { :ringing } else { :free }
}

spec fn has_lamps_hidden(calls: Table<Int, Call>, asker: Name) -> Bool {
  any id: Int { is_caller_held_or_swapped_to(stage_of(calls, id), asker) }
}

// Take any two offices in which I'm a held caller. Whatever else goes on in them, I'm shown the
// same lamps in both. `Board.lamps` adds only who is signed in.
pub proof fn a_held_caller_sees_no_call(a: Board, b: Board, me: Name) {
  require has_lamps_hidden(a.calls, me) and has_lamps_hidden(b.calls, me)

  claim every name: Name { lamp_for(a.calls, name, me) == lamp_for(b.calls, name, me) }
}

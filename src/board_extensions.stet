// Keeps each extension's record of its calls in step with the calls themselves.
part of board

// Brings these people's extensions up to date with a call's new stage.
fn track_call(edit extensions: Table<Name, Extension>, people: [Name], call_id: Int, now: Stage) {
  claim every name: Name {
    follows((old extensions).get(name), extensions.get(name), name, call_id, now)
  }

  claim every name in people { is_tracked(extensions.get(name), name, call_id, now) }
  claim every name in people { knows_if_rung(extensions.get(name), name, call_id, now) }

  for done, person in people {
    invariant every name: Name {
      follows((old extensions).get(name), extensions.get(name), name, call_id, now)
    }

    invariant every name in people[..done] { is_tracked(extensions.get(name), name, call_id, now) }
    invariant every name in people[..done] {
      knows_if_rung(extensions.get(name), name, call_id, now)
    }

    extensions.at_to_edit(person).track(call_id, now, person)
  }
}

fn Extension.track(edit self, call_id: Int, now: Stage, name: Name) {
  claim follows(old self, self, name, call_id, now) and is_tracked(self, name, call_id, now)
  claim knows_if_rung(self, name, call_id, now)

  if now.people().has(name) {
    @call_ids.push_unique(call_id)
  } else {
    @call_ids.retain(id => id != call_id)
  }

  if now.rung() == name {
    @ringing_ids.push_unique(call_id)
  } else {
    @ringing_ids.retain(id => id != call_id)
  }

  if now.occupies(name) { @latest_id = call_id }
}

// When one call moves, `track_call` is all that it takes to restore the board's two claims on what
// the extensions know, as long as `people` has everyone whom the move concerns.
proof fn extensions_keep_up(
  was: Board,
  calls: Table<Int, Call>,
  extensions: Table<Name, Extension>,
  people: [Name],
  call_id: Int,
  after: Stage,
) {
  require every id: Int {
    stage_of(calls, id) == if id == call_id { after } else { stage_of(was.calls, id) }
  }

  require every name: Name {
    if takes_part(stage_of(was.calls, call_id), name) or takes_part(after, name) {
      people.has(name)
    }
  }

  // The move puts nobody on a second call.
  require every id: Int, name: Name {
    if after.occupies(name) and stage_of(was.calls, id).occupies(name) { id == call_id }
  }

  // This is what `track_call` claims.
  require every name: Name {
    follows(was.extensions.get(name), extensions.get(name), name, call_id, after)
  }

  require every name in people { is_tracked(extensions.get(name), name, call_id, after) }
  require every name in people { knows_if_rung(extensions.get(name), name, call_id, after) }

  claim every id: Int, name: Name {
    is_tracked(extensions.get(name), name, id, stage_of(calls, id))
  }

  claim every id: Int, name: Name {
    knows_if_rung(extensions.get(name), name, id, stage_of(calls, id))
  }
}

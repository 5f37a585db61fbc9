// Who gets a line that someone says.
part of board

// A line goes to all of its listeners or to none of them. With `only_to`, it's refused unless that
// person is the only listener, which protects a line that crosses a swap or a transfer.
pub fn Board.say(edit self, session: Session, text: Str, only_to: Name?) {
  // Only someone who is connected to the speaker is told anything, and it's exactly this line.
  claim before Board.tell(_, name, line) {
    is_signed_in(old @extensions, session) and any id: Int {
      are_connected(stage_of(old @calls, id), session.name, name)
        and line == "SAID {id} {session.name} {text}"
    }
  }

  claim before Board.tell(_, name, _) { only_to is none or only_to == name }

  // Each of them is told if it's accepted, and nobody is if it's refused.
  claim if succeeds {
    every id: Int, name: Name {
      if are_connected(stage_of(old @calls, id), session.name, name) {
        Board.tell(name: name) called
      }
    }
  }

  claim Board.relay.calls.size <= 1
  claim if fails { Board.tell never called }

  // It's only up to `relay` whether a line is refused, if the speaker is connected to anyone.
  claim every id: Int, name: Name {
    if is_signed_in(old @extensions, session)
        and are_connected(stage_of(old @calls, id), session.name, name) {
      Board.relay(call: stage_of(old @calls, id), speaker: session.name, only_to: only_to) called
    }
  }

  claim if fails { Board.relay never returned _ }

  call_id = @call_on_line(session) else fail Refusal.not_connected
  call = @calls.at(call_id).stage
  proof listeners_are_connected(call, session.name)
  @relay(call_id, call, session.name, text, only_to)
}

proof fn listeners_are_connected(call: Stage, speaker: Name) {
  require call.is_valid()

  claim every name: Name {
    call.listeners(speaker).has(name) == are_connected(call, speaker, name)
  }
}

fn Board.relay(edit self, call_id: Int, call: Stage, speaker: Name, text: Str, only_to: Name?) {
  // Only a listener gets the line, and only the one that a private line names.
  claim before Board.tell(_, name, _) { call.listeners(speaker).has(name) }
  claim before Board.tell(_, name, _) { only_to is none or only_to == name }
  claim before Board.tell(_, _, line) { line == "SAID {call_id} {speaker} {text}" }

  // Each of them gets it if it's accepted, and none if it's refused.
  claim if succeeds { Board.tell.calls.size == call.listeners(speaker).size }
  claim if succeeds {
    every listener in call.listeners(speaker) { Board.tell(name: listener) called }
  }

  claim if fails { Board.tell never called }
  claim succeeds
    == (not call.listeners(speaker).is_empty()
      and (only_to is none or (only_to is some(name) and call.listeners(speaker) == [name]))
      and every name in call.listeners(speaker) {
        can_take_a_line(old @extensions, old @outboxes, name)
      })

  listeners = call.listeners(speaker)
  if listeners.is_empty() { fail Refusal.not_connected }
  if only_to is some(name) and listeners != [name] { fail Refusal.not_private }
  if not listeners.all(name => @outboxes.has_room(@extensions.at(name).session_id)) {
    fail Refusal.backlog
  }

  for name in listeners { @tell(name, "SAID {call_id} {speaker} {text}") }
}

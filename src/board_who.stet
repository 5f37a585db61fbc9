// What `WHO` shows of each extension, as the lamps on a desk phone would.
part of board

pub type Lamp = busy | ringing | free

pub fn Board.lamps(self, session: Session) -> List<(Name, Lamp)> {
  _ = @extension_of(session)
  @extensions.keys().sorted().map(name => (name, @lamp(name, session.name)))
}

fn Board.lamp(self, name: Name, asker: Name) -> Lamp {
  if @line_of(name) is some(id) and @shown_to(asker, id).occupies(name) {
    :busy
  } else if @extensions.at(name).ringing_ids.any(id => @shown_to(asker, id).rung() == name) {
    :ringing
  } else {
    :free
  }
}

// The lamps would tell a caller who is being consulted behind their back. So to them, the call
// looks as it does in their history. Everyone else sees it as it is.
fn Board.shown_to(self, asker: Name, call_id: Int) -> Stage {
  call = @calls.at(call_id).stage
  if history.kept_out_of(call) == asker { history.seen_by(call, asker) } else { call }
}

// The switchboard's live state. A change runs on a draft, so a command that's refused, or that
// panics, leaves the board as it was.
import shared_state { SharedState, Table, Visitor }
import ./name { Name }
import ./refusal { Refusal }

pub shared port Switchboard = SharedState<Board>

// One sign-in of an extension. The id tells it from a later sign-in that replaces it.
pub data Session { name: Name, id: Int }

data Extension { session_id: Int }

pub type Board {
  extensions: Table<Name, Extension> = Table(),  // only those that are signed in
  session_count: Int = 0,
}

fn Board.visit_tables(edit self, edit visitor: Visitor) { @extensions.visit(edit visitor) }

pub fn Board.share(take self) -> SharedState<Board> { shared_state.new(self, Board.visit_tables) }

pub fn Board.new() -> Board { Board {} }

// ## Sessions

// This replaces any earlier session, so that a dead connection can't lock its owner out.
pub fn Board.sign_in(edit self, name: Name) -> Session {
  @session_count += 1
  @extensions.put(name, Extension { session_id: @session_count })
  Session { name, id: @session_count }
}

// It's safe to repeat this, and it does nothing to a later session of the same extension.
pub fn Board.sign_out(edit self, session: Session) {
  if @is_live(session) { @extensions.remove(session.name) }
}

fn Board.is_live(self, session: Session) -> Bool {
  @extensions.get(session.name)?.session_id == session.id
}

pub fn Board.check_live(self, session: Session) {
  if not @is_live(session) { fail Refusal.signed_out }
}

pub fn Board.signed_in(self) -> List<Name> { @extensions.keys().sorted() }

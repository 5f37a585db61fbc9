// What's proved about the lines of a history.
part of history

// ## It says who was connected

// A line begins with `connected` just when people were, and names them all and nobody else. Whoever
// was on hold meanwhile comes after them.
pub proof fn a_line_names_who_was_connected(call: Stage, cause: Cause, a: Name, b: Name, c: Name) {
  require call.is_valid()

  claim describe(call, cause).starts_with("connected")
    == (call is :talking(_, _) | :consulting(_, _, _) | :swapped(_, _, _) | :conference(_, _, _))

  claim if are_connected(call, a, b)
      and (every other: Name { takes_part(call, other) == (other == a or other == b) }) {
    describe(call, cause) == "connected {a} {b}" or describe(call, cause) == "connected {b} {a}"
  }

  claim if are_connected(call, a, b) and held_by(call, c) == a {
    describe(call, cause) == "connected {a} {b} holding={c}"
  }

  claim if call == :conference(a, b, c) { describe(call, cause) == "connected {a} {b} {c}" }
}

// Hiding a consultation never makes up a connection, or hides one that the reader was in.
pub proof fn i_see_my_own_connections(call: Stage, me: Name, a: Name, b: Name) {
  require call.is_valid()

  claim seen_by(call, me).is_valid()
  claim if are_connected(seen_by(call, me), a, b) { are_connected(call, a, b) }
  claim if are_connected(call, me, b) { are_connected(seen_by(call, me), me, b) }
}
